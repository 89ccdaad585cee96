// Recording and listing valuations, and the account value that they give.
import /src/main { restart, with_server }
import ./helpers/callers { admin }
import ./helpers/replies { expect_draws, expect_fields, expect_refusal }
import ./helpers/requests {
  add_contract, add_example, deposit, quote, revalue, surrender_quote, value_on, withdraw,
}

with main

test "valuations are numbered and listed as they're recorded, whatever their dates" {
  with_server(() => {
    staff = admin()
    for id in ["A-1", "A-2"] { _ = add_contract(staff, id) }
    path = "/contracts/A-1/valuations"
    first = revalue(staff, "A-1", "1000000000")
    expect first.status() == 201
    expect first.body == `{"number":1,"valued_on":"2027-03-01","value":1000000000.00}`
    second = revalue(staff, "A-1", "0", on: "2019-06-15")
    expect second.body == `{"number":2,"valued_on":"2019-06-15","value":0.00}`

    restart()
    page = staff.get("{path}?limit=1")
    expect page.json_at("items") == "[{first.body}]"
    expect staff.get("{path}?after={page.text_at("next")}").json_at("items") == "[{second.body}]"
    expect staff.get("/contracts/A-2/valuations").int_at("items.size") == 0
  })
}

test "a bad valuation is refused, and saves nothing" {
  with_server(() => {
    staff = admin()
    add_example(staff, "A-1")
    _ = withdraw(staff, "A-1", "1", on: "2026-11-30")
    for value in ["-0.01", "0.001", "1000000000.01", "null"] {
      expect revalue(staff, "A-1", value).status() == 400
    }

    expect_refusal(revalue(staff, "A-1", "1", on: "2027-03-02"), 422, "in_future")
    expect_refusal(revalue(staff, "A-1", "1", on: "2019-06-14"), 422, "before_issue")
    expect_refusal(revalue(staff, "A-1", "1", on: "2026-11-29"), 409, "before_last_withdrawal")
    expect revalue(staff, "A-2", "1").status() == 404
    expect staff.get("/contracts/A-1/valuations").int_at("items.size") == 0
  })
}

// ## Account value and earnings

test "a gain can be withdrawn from the day of its valuation, and comes last and free of charge" {
  with_server(() => {
    staff = admin()
    add_example(staff, "A-1")
    _ = revalue(staff, "A-1", "18000", on: "2026-11-30")
    quoted = quote(staff, "A-1", "17000", on: "2026-12-01")
    expect_fields(quoted, [
      ("account_value", "18000.00"),
      ("valued_on", `"2026-11-30"`),
      ("free", "1500.00"),
    ])
    expect_draws(quoted, [("10000.00", "0.030000"), ("5000.00", "0.070000")])
    expect_fields(quoted, [("earnings", "500.00"), ("charge", "650.00"), ("net", "16350.00")])
    expect_refusal(quote(staff, "A-1", "18000.01", on: "2026-12-01"), 409, "over_balance")
    expect_refusal(quote(staff, "A-1", "17000", on: "2026-11-29"), 409, "over_balance")
    expect_fields(surrender_quote(staff, "A-1", on: "2026-12-01"), [
      ("earnings", "1500.00"),
      ("net", "17350.00"),
    ])
  })
}

test "a loss drops a kept quote, and limits what can be withdrawn" {
  with_server(() => {
    staff = admin()
    add_example(staff, "A-1")
    expect quote(staff, "A-1", "12000", on: "2026-12-01").status() == 200
    _ = revalue(staff, "A-1", "9000", on: "2026-11-30")
    expect_refusal(quote(staff, "A-1", "12000", on: "2026-12-01"), 409, "over_balance")
    expect_refusal(withdraw(staff, "A-1", "9000.01"), 409, "over_balance")
    expect_draws(withdraw(staff, "A-1", "9000"), [("7500.00", "0.030000")])
  })
}

test "the account value goes by dates, and within a day by the order of recording" {
  with_server(() => {
    staff = admin()
    add_example(staff, "A-1")
    _ = revalue(staff, "A-1", "18000", on: "2026-11-30")
    _ = deposit(staff, "A-1", "1000", on: "2026-11-01")
    _ = revalue(staff, "A-1", "14000", on: "2026-10-31")
    _ = deposit(staff, "A-1", "200", on: "2026-11-30")
    expect value_on(staff, "A-1", "2026-11-29") == "15000.00"
    expect value_on(staff, "A-1", "2026-11-30") == "18200.00"

    _ = withdraw(staff, "A-1", "500", on: "2026-11-30")
    expect value_on(staff, "A-1", "2026-11-30") == "17700.00"
    _ = revalue(staff, "A-1", "16000", on: "2026-11-30")
    expect value_on(staff, "A-1", "2026-11-30") == "16000.00"
  })
}

test "a contract shows today's account value, and the date that it rests on" {
  with_server(() => {
    staff = admin()
    expect add_contract(staff, "A-1", schedule: "[0.07]").body
      == `{"id":"A-1","issued_on":"2019-06-15","free_rate":0.100000,"schedule":[0.070000],"account_value":0.00,"valued_on":null,"needs_valuation":false,"surrendered_on":null}`
    _ = deposit(staff, "A-1", "100", on: "2020-01-01")
    expect_fields(staff.get("/contracts/A-1"), [("account_value", "100.00"), ("valued_on", "null")])

    _ = revalue(staff, "A-1", "150", on: "2026-11-30")
    _ = withdraw(staff, "A-1", "20")
    expect_fields(staff.get("/contracts/A-1"), [
      ("account_value", "130.00"),
      ("valued_on", `"2026-11-30"`),
    ])
  })
}
