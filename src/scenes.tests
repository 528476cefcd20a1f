// Starts the real server for a test, beside a database of its own, and signs in its callers.
import json
import keys { FakeKeys }
import sql
import server/db { Schema }
import server/scenarios { TestClient, as_user }
import server/test_db
import ./database
import ./main

const admin_token: Str = "the admin's token for tests"

// The test database accepts any client, so its password is empty.
pub fn test_keys() -> FakeKeys {
  FakeKeys.with_keys([("DATABASE_URL", "".bytes), ("ADMIN_TOKEN", admin_token.bytes)])
}

pub fn with_server(scene: fn()) { test_db.run(main.main, database.Migrations.steps, scene) }

// Older builds, named for what came next, and how many migrations each had.
pub table OldBuild         | steps: Size {
  before_fixed_admin_token | 11
  before_least_diameter    | 12
  before_helices           | 15
  before_kept_hands        | 21
  before_visible_names     | 21
}

// Starts today's server on rows that an older build stored.
pub fn with_old_rows(build: OldBuild, stored: Sql, scene: fn()) {
  test_db.run(main.main, database.Migrations.steps[..build.steps], inserts: [stored], scene)
}

pub fn with_token(name: Str, token: Str) -> TestClient {
  as_user(name).with_header("authorization", "Bearer {token}")
}

pub fn admin() -> TestClient { with_token("admin", admin_token) }

pub fn hire(name: Str, role: Str) -> TestClient {
  id = admin()
    .post("/accounts", json.object().put("name", name).put("role", role).finish())
    .int_at("id")
  with_token(name, admin().post("/accounts/{id}/token", "").text_at("token"))
}
