import keys { KeyChecks }
import sql
import server/scenarios { Reply, anonymous }
import ./scenes { admin, hire, with_server, with_token }

with scenarios, Keys, KeyChecks = scenes.test_keys()

test "only the admin hands out tokens, and a new token ends the last one" {
  with_server(() => {
    tom = hire("tom", "toolroom")
    expect tom.put("/wheels/40", `{"copies":1}`).status() == 200
    expect anonymous().put("/wheels/40", `{"copies":1}`).status() == 401
    expect tom.post("/accounts", `{"name":"eve","role":"admin"}`).status() == 403
    expect tom.post("/accounts/2/token", "").status() == 403
    expect admin().post("/accounts/2/token", "").status() == 201
    expect tom.put("/wheels/40", `{"copies":1}`).status() == 401
  })
}

test "the admin looks up someone who has left, and ends their token" {
  with_server(() => {
    eva = hire("eva", "estimator")
    expect eva.get("/accounts").status() == 403
    expect admin().get("/accounts").json_at("items.1") == `{"id":2,"name":"eva","role":"estimator"}`
    expect admin().delete("/accounts/2/token").status() == 204
    expect eva.get("/orders").status() == 401
  })
}

test "ending a token again under the same Idempotency-Key ends the newer one" {
  with_server(() => {
    _ = hire("eva", "estimator")
    keyed = admin().with_header("idempotency-key", "k")
    expect keyed.delete("/accounts/2/token").status() == 204

    second = with_token("eva", admin().post("/accounts/2/token", "").text_at("token"))
    expect keyed.delete("/accounts/2/token").status() == 204
    expect second.get("/orders").status() == 401
  })
}

test "the admin is never told that ADMIN_TOKEN was ended or replaced" {
  with_server(() => {
    expect admin().delete("/accounts/1/token").status() == 409
    expect admin().post("/accounts/1/token", "").text_at("code") == "token_is_a_setting"
    expect admin().get("/accounts").status() == 200
  })
}

test "a token that an older build stored for the first admin stops working" {
  stored: Sql = """
    update account set token_hash = sha256('first');
    insert into account (name, role, token_hash) values ('ada', 'admin', sha256('second'))
    """

  scenes.with_old_rows(:before_fixed_admin_token, stored, () => {
    expect with_token("first", "first").get("/accounts").status() == 401
    expect with_token("ada", "second").get("/accounts").status() == 200
    expect admin().get("/accounts").status() == 200
  })
}

type Holder = first_admin | second_admin | toolroom | estimator
type TokenStep = replace | revoke
type Key = no_key | one_key | another_key
type TokenSteps = List<(Holder, TokenStep, Key)> where it.size <= 8

test "a token works until the admin is told that it was ended or replaced" (steps: TokenSteps) {
  with_server(() => {
    // Each holder's tokens, oldest first. Their accounts are 1 to 4.
    var issued: List<List<scenarios.TestClient>> = [
      [admin()],
      [hire("ada", "admin")],
      [hire("tom", "toolroom")],
      [hire("eva", "estimator")],
    ]

    var ended = [0; 4]
    plain = hire("boss", "admin")
    for (holder, step, key) in steps {
      boss = if key == :no_key { plain } else { plain.with_header("idempotency-key", key.name) }
      at = Int(holder)
      path = "/accounts/{at + 1}/token"
      reply = if step == :replace { boss.post(path, "") } else { boss.delete(path) }
      if reply.status() < 300 {
        ended[at] = issued[at].size
        if step == :replace {
          issued[at].push(with_token(holder.name, reply.text_at("token")))
        }
      } else {
        expect holder == :first_admin and reply.status() == 409
      }

      for account, tokens in issued {
        for age, client in tokens {
          expect client.get("/orders").status() == if age < ended[account] { 401 } else { 200 }
        }
      }
    }
  })
}

test "accounts are listed a page at a time" {
  with_server(() => {
    for name in ["Max", "Tom", "Eva"] { _ = hire(name, "estimator") }
    first = admin().get("/accounts?limit=3")
    expect names_in(first) == ["admin", "Max", "Tom"]

    rest = admin().get("/accounts?limit=3&after={first.text_at("next")}")
    expect names_in(rest) == ["Eva"] and not rest.contains(`"next"`)
  })
}

fn names_in(page: Reply) -> List<Text> {
  List.filled_by(page.int_at("items.size"), at => page.text_at("items.{at}.name"))
}

test "an account that doesn't exist has no token to end or replace" {
  with_server(() => {
    expect admin().delete("/accounts/99/token").status() == 404
    expect admin().post("/accounts/99/token", "").status() == 404
  })
}

test "a caller with no token is only told that the server is up" {
  with_server(() => {
    expect anonymous().get("/healthz").status() == 200
    expect anonymous().get("/wheels").status() == 401
  })
}
