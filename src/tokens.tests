// Ending or replacing a token while its holder is using it.
import keys { KeyChecks }
import tasks
import server/scenarios { Reply, TestClient, wait }
import server/test_db
import ./requests { add_order, for_spur, machine_json, mount_json, put_on, spur, stock_up }
import ./scenes { admin, hire, with_server, with_token }
import ./shops

with scenarios, Keys, KeyChecks = scenes.test_keys()

type Write { method: Text, path: Text, body: Text = "\{}" }

// Sends the write's headers, and ends its body half a second after `meanwhile` has had its reply.
fn hold(client: TestClient, write: Write, meanwhile: fn() -> Reply) -> (Reply, Reply) {
  tasks.all(
    () => {
      wait(500ms)
      meanwhile()
    },
    () => client.with_slow_body(1s).call(write.method, write.path, write.body),
  )
}

fn holder_of(reply: Reply) -> TestClient {
  expect reply.status() == 201
  with_token("holder", reply.text_at("token"))
}

fn works(client: TestClient) -> Bool {
  status = client.get("/orders").status()
  expect status == 200 or status == 401
  status == 200
}

test "an admin whose token is ended or replaced can't finish renewing it" {
  with_server(() => {
    renewal = Write { method: "POST", path: "/accounts/2/token" }
    (ended, held) = hold(hire("Max", "admin"), renewal, () => admin().delete(renewal.path))
    expect (ended.status(), held.status()) == (204, 401) and not held.contains(`"token"`)

    second = holder_of(admin().post(renewal.path, ""))
    (replaced, held_again) = hold(second, renewal, () => admin().post(renewal.path, ""))
    third = holder_of(replaced)
    expect held_again.status() == 401 and works(third)

    fourth = holder_of(third.post(renewal.path, ""))
    expect [second, third, fourth].map(works) == [false, false, true]
    expect fourth.delete(renewal.path).status() == 204 and not works(fourth)
  })
}

test "an ended token can't finish changing a wheel or an order, or adding an admin" {
  with_server(() => {
    (max, tom, eva) = (hire("Max", "admin"), shops.pfauter_and_lorenz(), hire("Eva", "estimator"))
    _ = eva.post("/orders", spur)
    correction = spur.replace("48", "47")
    for (id, client, write) in [
      (3, tom, Write { method: "PUT", path: "/wheels/48", body: `{"copies":9}` }),
      (4, eva, Write { method: "PUT", path: "/orders/1", body: correction }),
      (2, max, Write { method: "POST", path: "/accounts", body: `{"name":"Mo","role":"admin"}` }),
    ] {
      (ended, held) = hold(client, write, () => admin().delete("/accounts/{id}/token"))
      expect (ended.status(), held.status()) == (204, 401)
    }

    expect admin().get("/wheels").json_at("items.3") == `{"teeth":48,"copies":1,"free":1}`
    expect admin().get("/orders/1").int_at("teeth") == 48
    expect admin().get("/accounts").int_at("items.size") == 4
  })
}

test "a stored token still gets 413 for a body that's too large" {
  with_server(() => {
    expect hire("Eva", "estimator").post("/orders", " ".repeat(65_537)).status() == 413
  })
}

// ## Every route that writes

// Returns Max, an admin whose account is 2. Order, machine and cutter 1 are in mount 1, and those
// numbered 2 are free.
fn shop_with_a_mount() -> TestClient {
  (max, tom) = (hire("Max", "admin"), shops.pfauter_and_lorenz())
  for _ in 0..2 { _ = add_order(tom, 48) }
  stock_up(tom, [48, 48, 75, 75, 80, 80, 90, 90])
  expect put_on(tom, for_spur).status() == 201
  max
}

// Each would change that shop.
fn writes() -> List<Write> {
  order = spur.replace("48", "47")
  mount = mount_json(for_spur, order: 2, machine: 2, cutter: 2)
  cutter = `{"name":"New","module_mm":2,"angle_degrees":20}`
  [
    Write { method: "POST", path: "/accounts", body: `{"name":"Mo","role":"admin"}` },
    Write { method: "POST", path: "/accounts/2/token" },
    Write { method: "DELETE", path: "/accounts/3/token" },
    Write { method: "PUT", path: "/wheels/37", body: `{"copies":9}` },
    Write { method: "DELETE", path: "/wheels/37" },
    Write { method: "POST", path: "/cutters", body: cutter },
    Write { method: "DELETE", path: "/cutters/2" },
    Write { method: "POST", path: "/machines", body: machine_json("New") },
    Write { method: "PUT", path: "/machines/2", body: machine_json("New") },
    Write { method: "DELETE", path: "/machines/2" },
    Write { method: "POST", path: "/orders", body: order },
    Write { method: "PUT", path: "/orders/2", body: order },
    Write { method: "DELETE", path: "/orders/2" },
    Write { method: "POST", path: "/mounts", body: mount },
    Write { method: "DELETE", path: "/mounts/1" },
  ]
}

// Returns a method and a path with * for each id, as in "PUT /orders/*".
fn shape(method: Str, path: Str) -> Text {
  parts = path.split('/').map(part => {
    if part.starts_with(":") or part.to_int() is not none { "*" } else { part }
  })

  "{method} {parts.join("/")}"
}

test "those are all of the routes that write" {
  with_server(() => {
    served = scenarios.served_routes().filter(((method, _)) => method != "GET")
    expect served.map(((method, path)) => shape(method, path)).sorted()
      == writes().map(write => shape(write.method, write.path)).sorted()
  })
}

fn all_rows() -> List<List<Text?>> {
  test_db.rows("""
    select account::text from account union all select wheel::text from wheel
    union all select cutter::text from cutter union all select machine::text from machine
    union all select gear_order::text from gear_order union all select mount::text from mount
    order by 1
    """)
}

test "no write that was begun under an earlier token is done" {
  (write, ending) = (each(writes()), each("DELETE", "POST"))
  with_server(() => {
    var when_told = List<List<Text?>>()
    (_, held) = hold(shop_with_a_mount(), write, () => {
      reply = admin().call(ending, "/accounts/2/token", "")
      expect reply.status() < 300
      when_told = all_rows()
      reply
    })

    expect held.status() == 401 and all_rows() == when_told

    // It was refused only for its token.
    max = holder_of(admin().post("/accounts/2/token", ""))
    before = all_rows()
    expect max.call(write.method, write.path, write.body).status() < 300 and all_rows() != before
  })
}

test "of two admins who end each other's tokens at once, only one does" {
  with_server(() => {
    admins = [hire("Max", "admin"), hire("Ada", "admin")]
    statuses = simulate(only: [], () => {
      tasks.map_index(2, i => admins[i].delete("/accounts/{3 - i}/token").status())
    })

    expect statuses.sorted() == [204, 401]
    expect admins.map(works) == statuses.map(status => status == 204)
  })
}
