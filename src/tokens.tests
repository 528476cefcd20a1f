// Ending or replacing a token while its holder is using it.
import keys { KeyChecks }
import tasks
import server/scenarios { Reply, TestClient, wait }
import ./scenes { admin, hire, with_server, with_token }

with scenarios, Keys, KeyChecks = scenes.test_keys()

type Write { method: Text, path: Text, body: Text = "\{}" }

// Sends the write's headers, and ends its body half a second after `meanwhile` has had its reply.
fn hold(client: TestClient, write: Write, meanwhile: fn() -> Reply) -> (Reply, Reply) {
  tasks.all(
    () => {
      wait(500ms)
      meanwhile()
    },
    () => client.with_slow_body(1s).call(write.method, write.path, write.body),
  )
}

fn holder_of(reply: Reply) -> TestClient {
  expect reply.status() == 201
  with_token("holder", reply.text_at("token"))
}

fn works(client: TestClient) -> Bool {
  status = client.get("/orders").status()
  expect status == 200 or status == 401
  status == 200
}

test "an admin whose token is ended or replaced can't finish renewing it" {
  with_server(() => {
    renewal = Write { method: "POST", path: "/accounts/2/token" }
    (ended, held) = hold(hire("Max", "admin"), renewal, () => admin().delete(renewal.path))
    expect (ended.status(), held.status()) == (204, 401) and not held.contains(`"token"`)

    second = holder_of(admin().post(renewal.path, ""))
    (replaced, held_again) = hold(second, renewal, () => admin().post(renewal.path, ""))
    third = holder_of(replaced)
    expect held_again.status() == 401 and works(third)

    fourth = holder_of(third.post(renewal.path, ""))
    expect [second, third, fourth].map(works) == [false, false, true]
    expect fourth.delete(renewal.path).status() == 204 and not works(fourth)
  })
}

test "an ended token can't finish changing a wheel or an order, or adding an admin" {
  with_server(() => {
    (max, tom, eva) =
      (hire("Max", "admin"), scenes.open_shop_with_differential(), hire("Eva", "estimator"))
    _ = scenes.add_order(eva, 48, "104")
    correction = `{"teeth":47,"module_mm":2,"diameter_mm":104}`
    for (id, client, write) in [
      (3, tom, Write { method: "PUT", path: "/wheels/48", body: `{"copies":9}` }),
      (4, eva, Write { method: "PUT", path: "/orders/1", body: correction }),
      (2, max, Write { method: "POST", path: "/accounts", body: `{"name":"Mo","role":"admin"}` }),
    ] {
      (ended, held) = hold(client, write, () => admin().delete("/accounts/{id}/token"))
      expect (ended.status(), held.status()) == (204, 401)
    }

    expect admin().get("/wheels").json_at("items.3") == `{"teeth":48,"copies":1,"free":1}`
    expect admin().get("/orders/1").int_at("teeth") == 48
    expect admin().get("/accounts").int_at("items.size") == 4
  })
}
