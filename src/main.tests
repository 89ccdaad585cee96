// These tests run the real server beside an empty database, on a simulated network and clock. The
// clock starts on 2027-03-01.
import keys { FakeKeys }
import server/db { Schema }
import server/scenarios { Reply, TestClient, anonymous, as_user }
import server/test_db

with scenarios

const admin_token: Str = "the admin's token for tests"

// The test database accepts any client, so its password is empty.
with Keys, KeyChecks =
  FakeKeys.with_keys([("DATABASE_URL", "".bytes), ("ADMIN_TOKEN", admin_token.bytes)])

fn with_server(scene: fn()) { test_db.run(main, database.Migrations.steps, scene) }

fn admin() -> TestClient {
  as_user("admin").with_header("authorization", "Bearer {admin_token}")
}

// ## Contracts

fn add_contract(
  staff: TestClient,
  id: Str,
  issued_on: Str = "2019-06-15",
  free_rate: Str = "0.10",
  schedule: Str = "[0.07, 0.07, 0.06, 0.06, 0.05, 0.05, 0.04, 0.03]",
) -> Reply {
  staff.post(
    "/contracts",
    "\{\"id\":\"{id}\",\"issued_on\":\"{issued_on}\",\"free_rate\":{free_rate},\"schedule\":{schedule}}",
  )
}

test "a contract number is used once" {
  with_server(() => {
    staff = admin()
    expect add_contract(anonymous(), "A-1").status() == 401
    added = add_contract(staff, "A-1", schedule: "[0.07, 0.06125]")
    expect added.status() == 201 and added.json_at("schedule") == "[0.070000,0.061250]"
    expect add_contract(staff, "A-1").status() == 409
  })
}

test "a contract's terms have to make sense" {
  with_server(() => {
    staff = admin()
    for schedule in ["[0.05, 0.06]", "[7, 6]", "[-0.01]", "[0.0000001]"] {
      expect add_contract(staff, "A-1", schedule: schedule).status() == 400
    }

    expect add_contract(staff, "A-1", free_rate: "10").status() == 400
    expect add_contract(staff, "A/1").status() == 400
    expect add_contract(staff, "A-1", issued_on: "2027-03-02").status() == 422
    expect add_contract(staff, "A-1", issued_on: "2027-03-01", schedule: "[]").status() == 201
  })
}
