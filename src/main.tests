// These tests run the real server beside an empty database, on a simulated network and clock.
import json
import keys { FakeKeys }
import tasks
import server/db { Schema }
import server/scenarios {
  Reply, TestClient, anonymous, as_user, becomes_true, day, kill, start, wait,
}
import server/test_db

with scenarios

const admin_token: Str = "the admin's token for tests"

// The test database accepts any client, so its password is empty.
with Keys, KeyChecks =
  FakeKeys.with_keys([("DATABASE_URL", "".bytes), ("ADMIN_TOKEN", admin_token.bytes)])

fn with_server(scene: fn()) { test_db.run(main, database.Migrations.steps, scene) }

fn with_token(name: Str, token: Str) -> TestClient {
  as_user(name).with_header("authorization", "Bearer {token}")
}

fn admin() -> TestClient { with_token("admin", admin_token) }

fn add_manager(name: Str) -> TestClient {
  body = json.object().text("name", name).text("role", "manager").finish()
  id = admin().post("/accounts", body).int_at("id")
  with_token(name, admin().post("/accounts/{id}/token", "").text_at("token"))
}

test "only staff hand out tokens, and a new token ends the last one" {
  with_server(() => {
    ann = add_manager("ann")
    expect ann.post("/pools", `{"name":"North"}`).status() == 201
    expect anonymous().post("/pools", `{"name":"North"}`).status() == 401
    expect ann.post("/accounts/2/token", "").status() == 403
    expect admin().post("/accounts/2/token", "").status() == 201
    expect ann.post("/pools", `{"name":"South"}`).status() == 401
  })
}

test "a pool needs a name" {
  with_server(() => {
    ann = add_manager("ann")
    expect ann.post("/pools", `{"name":"North"}`).text_at("name") == "North"
    for body in [`{}`, `{"name":""}`, `{"name":"  "}`, `{"name":"a\nb"}`, `{"name":"a\u0000"}`] {
      expect ann.post("/pools", body).status() == 400
    }
  })
}
