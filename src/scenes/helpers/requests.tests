// A helper for each request about a contract. A date or a gross that's left out isn't sent.
import server/scenarios { Reply, TestClient }

pub fn add_contract(
  staff: TestClient,
  id: Str,
  issued_on: Str = "2019-06-15",
  free_rate: Str = "0.10",
  schedule: Str = "[0.07, 0.07, 0.06, 0.06, 0.05, 0.05, 0.04, 0.03]",
) -> Reply {
  staff.post(
    "/contracts",
    "\{\"id\":\"{id}\",\"issued_on\":\"{issued_on}\",\"free_rate\":{free_rate},\"schedule\":{schedule}}",
  )
}

// Adds README.md's contract. Today it has 1,500 free, then 10,000 at 3%, and then 5,000 at 7%.
pub fn add_example(staff: TestClient, id: Str, second_paid_on: Str = "2025-05-01") {
  expect add_contract(staff, id).status() == 201
  expect deposit(staff, id, "10000", on: "2019-06-15").status() == 201
  expect deposit(staff, id, "5000", on: second_paid_on).status() == 201
}

// A JSON object with those of these fields that have a value. An amount goes in just as it's
// spelled, so that a test can send a bad one.
fn change_body(amount_name: Str, amount: Str?, date_name: Str, on: Str?) -> Text {
  var fields = List<Text>()
  if amount is some(spelled) { fields.push("\"{amount_name}\":{spelled}") }
  if on is some(day) { fields.push("\"{date_name}\":\"{day}\"") }
  "\{{fields.join(",")}}"
}

pub fn deposit(staff: TestClient, id: Str, amount: Str, on: Str? = none) -> Reply {
  staff.post("/contracts/{id}/deposits", change_body("amount", amount, "paid_on", on))
}

pub fn withdraw(staff: TestClient, id: Str, gross: Str, on: Str? = none) -> Reply {
  staff.post("/contracts/{id}/withdrawals", change_body("gross", gross, "taken_on", on))
}

pub fn revalue(staff: TestClient, id: Str, value: Str, on: Str? = none) -> Reply {
  staff.post("/contracts/{id}/valuations", change_body("value", value, "valued_on", on))
}

pub fn void(staff: TestClient, id: Str, number: Int) -> Reply {
  staff.post("/contracts/{id}/deposits/{number}/void", "")
}

pub fn surrender(staff: TestClient, id: Str, on: Str? = none, gross: Str? = none) -> Reply {
  staff.post("/contracts/{id}/surrender", change_body("gross", gross, "taken_on", on))
}

pub fn quote(client: TestClient, id: Str, gross: Str, on: Str? = none) -> Reply {
  path = "/contracts/{id}/quote?gross={gross}"
  client.get(if on is some(day) { "{path}&on={day}" } else { path })
}

pub fn surrender_quote(client: TestClient, id: Str, on: Str? = none) -> Reply {
  path = "/contracts/{id}/surrender-quote"
  client.get(if on is some(day) { "{path}?on={day}" } else { path })
}

pub fn value_on(staff: TestClient, id: Str, day: Str) -> Text {
  quote(staff, id, "1", on: day).json_at("account_value")
}

// Any two of these differ, by their kind, their contract or one field.
pub const distinct_changes = [
  ("/contracts/A-1/deposits", `{"amount":1}`),
  ("/contracts/A-1/deposits", `{"amount":2}`),
  ("/contracts/A-1/deposits", `{"amount":1,"paid_on":"2027-03-01"}`),
  ("/contracts/A-1/deposits", `{"amount":1,"schedule":[]}`),
  ("/contracts/A-2/deposits", `{"amount":1}`),
  ("/contracts/A-1/withdrawals", `{"gross":1}`),
  ("/contracts/A-1/withdrawals", `{"gross":2}`),
  ("/contracts/A-1/withdrawals", `{"gross":1,"taken_on":"2027-03-01"}`),
  ("/contracts/A-2/withdrawals", `{"gross":1}`),
  ("/contracts/A-1/valuations", `{"value":100}`),
  ("/contracts/A-1/valuations", `{"value":200}`),
  ("/contracts/A-1/valuations", `{"value":100,"valued_on":"2027-03-01"}`),
]
