// What scenes expect of a reply.
import json
import server/scenarios { Reply, TestClient }
import ./callers { under_key }
import ./requests { deposit, quote, revalue, surrender, surrender_quote, withdraw }

pub fn expect_refusal(reply: Reply, status: Int, code: Str) {
  expect reply.status() == status and reply.text_at("code") == code
}

pub fn expect_unknown_name(reply: Reply, name: Str) {
  expect_refusal(reply, 400, "unknown_name")
  expect reply.text_at("field") == name
}

pub fn field_names(reply: Reply) -> List<Text> {
  json.decode<Map<Text, json.RawJson>>(reply.body).keys()
}

pub fn expect_fields(reply: Reply, fields: [(Str, Str)]) {
  for (name, value) in fields { expect (name, reply.json_at(name)[..]) == (name, value) }
}

// Each draw's amount and rate.
pub fn expect_draws(reply: Reply, draws: [(Str, Str)]) {
  expect reply.int_at("draws.size") == draws.size
  for at, (amount, rate) in draws {
    expect reply.json_at("draws.{at}.amount") == amount and reply.json_at("draws.{at}.rate") == rate
  }
}

pub fn expect_cost(quoted: Reply, allowance_left: Str, charge: Str) {
  expect quoted.json_at("allowance_left") == allowance_left and quoted.json_at("charge") == charge
}

pub fn expect_closed_on(staff: TestClient, id: Str, day: Str) {
  for reply in [
    surrender(under_key(staff, "s-2"), id, on: day),
    deposit(staff, id, "1", on: day),
    revalue(staff, id, "1", on: day),
    withdraw(staff, id, "0.01", on: day),
    quote(staff, id, "1000000000", on: day),
    surrender_quote(staff, id, on: day),
  ] {
    expect_refusal(reply, 409, "surrendered")
  }
}
