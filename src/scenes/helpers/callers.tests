// Those who call the server in a scene: admins, staff and clients' tools.
import json
import server/scenarios { Reply, TestClient, anonymous, as_user }
import server/test_db

pub fn name_and_password(name: Str) -> Text {
  json.object().put("name", name).put("password", "{name}'s password").finish()
}

pub fn log_in(name: Str) -> TestClient {
  as_user(name).with_login(anonymous().post("/login", name_and_password(name)))
}

pub fn admin() -> TestClient { log_in("admin") }

pub fn add_staff(name: Str) -> TestClient {
  expect admin().post("/staff", name_and_password(name)).status() == 201
  log_in(name)
}

pub fn id_of(name: Str) -> Text {
  found = test_db.rows("select name, id from st_member").first_where(row => row[0] == name)
  (found else panic("it has an account"))[1] else panic("it has an id")
}

// The path by which this account is removed.
pub fn path_of(name: Str) -> Text { "/staff/{id_of(name)}" }

pub fn under_key(client: TestClient, key: Str) -> TestClient {
  client.with_header("idempotency-key", key)
}

// Adds a client, and returns the reply that has its key.
pub fn add_client(boss: TestClient, name: Str) -> Reply {
  id = boss.post("/clients", json.object().put("name", name).finish()).int_at("id")
  boss.post("/clients/{id}/keys", `{"label":"live","password":"admin's password"}`)
}

pub fn with_key(name: Str, key: Str) -> TestClient {
  as_user(name).with_header("authorization", "Bearer {key}")
}

// Adds a client, and returns a caller who has its key.
pub fn add_tool(boss: TestClient, name: Str) -> TestClient {
  with_key(name, add_client(boss, name).text_at("key"))
}
