// Voiding a deposit.
import server/scenarios { TestClient }
import /src/main { restart, with_server }
import ./helpers/callers { add_staff, add_tool, admin, under_key }
import ./helpers/replies {
  expect_cost, expect_draws, expect_fields, expect_refusal, expect_unknown_name,
}
import ./helpers/requests {
  add_example, deposit, quote, revalue, surrender, surrender_quote, void, withdraw,
}

with main

test "a voided deposit stays in the list, and leaves the account value and the quotes" {
  with_server(() => {
    staff = admin()
    add_example(staff, "A-1")
    expect quote(staff, "A-1", "4000", on: "2026-12-01").json_at("charge") == "75.00"
    was = staff.get("/contracts/A-1/deposits").json_at("items.1")
    voided = void(staff, "A-1", 2)
    expect voided.status() == 200
    expect_fields(voided, [("number", "2"), ("amount", "5000.00"), ("voided", "true")])
    expect voided.body == was.replace("false", "true")

    for _ in 0..2 {
      expect_fields(staff.get("/contracts/A-1/deposits"), [
        ("items.0.voided", "false"),
        ("items.1", voided.body),
      ])
      expect staff.get("/contracts/A-1").json_at("account_value") == "10000.00"
      quoted = quote(staff, "A-1", "4000", on: "2026-12-01")
      expect_fields(quoted, [("free", "1000.00"), ("charge", "90.00")])
      expect_draws(quoted, [("3000.00", "0.030000")])
      expect_refusal(quote(staff, "A-1", "10000.01", on: "2026-12-01"), 409, "over_balance")
      restart()
    }
  })
}

test "a mistyped deposit is voided and recorded afresh, and its retry doesn't restore it" {
  with_server(() => {
    staff = admin()
    add_example(staff, "A-1")
    retrying = under_key(staff, "d-1")
    mistyped = deposit(retrying, "A-1", "50000", on: "2026-11-01")
    expect void(retrying, "A-1", 3).status() == 200
    expect deposit(retrying, "A-1", "50000", on: "2026-11-01").body == mistyped.body
    expect deposit(staff, "A-1", "5000", on: "2026-11-01").int_at("number") == 4

    taken = surrender(staff, "A-1", on: "2026-12-01")
    expect_fields(taken, [("gross", "20000.00"), ("free", "2000.00"), ("charge", "860.00")])
    expect_draws(taken, [
      ("10000.00", "0.030000"),
      ("5000.00", "0.070000"),
      ("3000.00", "0.070000"),
    ])
    expect [0, 1, 2].map(at => taken.int_at("draws.{at}.deposit")) == [1, 2, 4]
  })
}

test "a replacement can't be dated before the latest withdrawal, and so loses its age" {
  with_server(() => {
    staff = admin()
    add_example(staff, "A-1")
    expect withdraw(staff, "A-1", "100", on: "2026-12-01").status() == 201
    expect void(staff, "A-1", 2).status() == 200
    expect_refusal(deposit(staff, "A-1", "5500", on: "2025-05-01"), 409, "before_last_withdrawal")
    expect deposit(staff, "A-1", "5500", on: "2026-12-01").status() == 201

    quoted = surrender_quote(staff, "A-1", on: "2027-06-01")
    expect_fields(quoted, [("gross", "15400.00"), ("free", "1450.00"), ("charge", "576.50")])
  })
}

test "once the oldest deposit is voided, the next is drawn first" {
  with_server(() => {
    staff = admin()
    add_example(staff, "A-1")
    expect void(staff, "A-1", 1).status() == 200
    quoted = quote(staff, "A-1", "5000", on: "2026-12-01")
    expect_fields(quoted, [("free", "500.00"), ("draws.0.deposit", "2"), ("charge", "315.00")])
    expect_draws(quoted, [("4500.00", "0.070000")])
  })
}

test "a deposit that was paid after a withdrawal can be voided" {
  with_server(() => {
    staff = admin()
    add_example(staff, "A-1")
    _ = withdraw(staff, "A-1", "4000", on: "2026-07-01")
    _ = deposit(staff, "A-1", "20000", on: "2026-11-01")
    expect void(staff, "A-1", 3).status() == 200
    quoted = quote(staff, "A-1", "1000", on: "2026-12-01")
    expect quoted.json_at("account_value") == "11000.00"
    expect_cost(quoted, "0.00", "30.00")
  })
}

test "a voided deposit holds up no surrender, after which only its own void can be repeated" {
  with_server(() => {
    staff = admin()
    add_example(staff, "A-1")
    voided = void(staff, "A-1", 2)
    taken = surrender(staff, "A-1", on: "2025-04-30")
    expect taken.status() == 201
    expect_fields(taken, [("gross", "10000.00"), ("free", "1000.00"), ("charge", "450.00")])
    expect_draws(taken, [("9000.00", "0.050000")])

    expect void(staff, "A-1", 2).body == voided.body
    expect_refusal(void(staff, "A-1", 1), 409, "surrendered")
    expect void(staff, "A-1", 3).status() == 404
  })
}

test "a void that's malformed or from a key changes nothing, and a colleague's gets the same reply" {
  with_server(() => {
    (boss, ann) = (admin(), add_staff("ann"))
    add_example(boss, "A-1")
    listed = boss.get("/contracts/A-1/deposits").body
    for number in ["3", "0", "-1", "two", "1.0", "99999999999999999999"] {
      expect boss.post("/contracts/A-1/deposits/{number}/void", "").status() == 404
    }

    expect void(boss, "A-2", 2).status() == 404
    path = "/contracts/A-1/deposits/2/void"
    expect_unknown_name(boss.post(path, `{"amount": 100}`), "amount")
    expect_unknown_name(boss.post("{path}?on=2026-12-01", ""), "on")
    expect boss.post(path, "[1]").status() == 400

    tool = add_tool(boss, "planner")
    refused = void(tool, "A-1", 2)
    expect refused.status() == 401 and refused.body == deposit(tool, "A-1", "1").body
    expect boss.get("/contracts/A-1/deposits").body == listed

    (first, second) = (void(boss, "A-1", 2), ann.post(path, "\{}"))
    expect first.status() == 200 and second.status() == 200 and first.body == second.body
  })
}

test "a void that a withdrawal depends on is refused, and changes nothing" {
  // The first draws deposit 1, and the second is free because of deposit 2.
  (gross, number) = each(("1500.01", 1), ("1000.01", 2))
  with_server(() => {
    staff = admin()
    add_example(staff, "A-1")
    expect withdraw(staff, "A-1", gross).status() == 201
    listed = staff.get("/contracts/A-1/deposits").body
    expect_refusal(void(staff, "A-1", number), 409, "deposit_used")
    expect staff.get("/contracts/A-1/deposits").body == listed
  })
}

// ## Valuations in doubt

test "nothing is quoted or paid from a valuation that may include a voided deposit" {
  with_server(() => {
    staff = admin()
    add_example(staff, "A-1")
    _ = deposit(staff, "A-1", "50000", on: "2026-11-01")
    _ = revalue(staff, "A-1", "65000", on: "2026-11-30")
    expect surrender_quote(staff, "A-1", on: "2026-12-01").json_at("gross") == "65000.00"
    expect void(staff, "A-1", 3).status() == 200

    for _ in 0..2 {
      for reply in [
        surrender_quote(staff, "A-1", on: "2026-12-01"),
        quote(staff, "A-1", "100", on: "2026-12-01"),
        quote(staff, "A-1", "70000", on: "2026-12-01"),
        withdraw(staff, "A-1", "100", on: "2026-12-01"),
        surrender(staff, "A-1", on: "2026-12-01"),
      ] {
        expect_refusal(reply, 409, "needs_valuation")
      }

      expect staff.get("/contracts/A-1").json_at("needs_valuation") == "true"
      restart()
    }

    expect quote(staff, "A-1", "4000", on: "2026-11-29").json_at("charge") == "75.00"
    _ = revalue(staff, "A-1", "15000", on: "2026-11-30")
    expect staff.get("/contracts/A-1").json_at("needs_valuation") == "false"
    expect_fields(surrender_quote(staff, "A-1", on: "2026-12-01"), [
      ("gross", "15000.00"),
      ("charge", "545.00"),
    ])
  })
}

fn expect_value_in_doubt(staff: TestClient, id: Str, value: Str) {
  shown = staff.get("/contracts/{id}")
  expect_fields(shown, [("account_value", value), ("needs_valuation", "true")])
}

test "a contract still shows a value that's in doubt, which later deposits and voids move" {
  with_server(() => {
    staff = admin()
    add_example(staff, "A-1")
    _ = revalue(staff, "A-1", "18000", on: "2026-11-30")
    expect void(staff, "A-1", 2).status() == 200
    expect_value_in_doubt(staff, "A-1", "18000.00")
    expect deposit(staff, "A-1", "1000", on: "2026-12-01").status() == 201
    expect_value_in_doubt(staff, "A-1", "19000.00")
    expect void(staff, "A-1", 3).status() == 200
    expect_value_in_doubt(staff, "A-1", "18000.00")
  })
}

test "a replacement isn't paid out on top of a valuation that already had it" {
  with_server(() => {
    staff = admin()
    add_example(staff, "A-1")
    _ = deposit(staff, "A-1", "50000", on: "2026-11-01")
    _ = revalue(staff, "A-1", "20000", on: "2026-11-30")
    taken = withdraw(under_key(staff, "w-1"), "A-1", "100", on: "2026-12-01")
    expect taken.status() == 201 and void(staff, "A-1", 3).status() == 200
    expect deposit(staff, "A-1", "5000", on: "2026-12-01").status() == 201

    expect_refusal(surrender(staff, "A-1", on: "2026-12-01"), 409, "needs_valuation")
    expect_refusal(surrender(staff, "A-1", on: "2026-11-30"), 409, "before_last_withdrawal")
    expect withdraw(under_key(staff, "w-1"), "A-1", "100", on: "2026-12-01").body == taken.body

    _ = revalue(staff, "A-1", "19900", on: "2026-12-01")
    closed = surrender(staff, "A-1", on: "2026-12-01")
    expect closed.status() == 201
    expect_fields(closed, [("gross", "19900.00"), ("free", "1900.00"), ("charge", "860.00")])
    expect staff.get("/contracts/A-1").json_at("needs_valuation") == "false"
  })
}

test "a void puts no valuation in doubt that its deposit follows, and a repeat puts none" {
  with_server(() => {
    staff = admin()
    add_example(staff, "A-1")
    _ = revalue(staff, "A-1", "18000", on: "2026-11-30")
    _ = deposit(staff, "A-1", "1000", on: "2026-11-30")
    _ = deposit(staff, "A-1", "200", on: "2026-12-01")
    expect void(staff, "A-1", 3).status() == 200
    expect_fields(surrender_quote(staff, "A-1", on: "2026-12-01"), [
      ("gross", "18200.00"),
      ("charge", "664.00"),
    ])

    expect void(staff, "A-1", 2).status() == 200
    expect_refusal(surrender_quote(staff, "A-1", on: "2026-12-01"), 409, "needs_valuation")
    _ = revalue(staff, "A-1", "13000", on: "2026-11-29")
    expect_refusal(surrender_quote(staff, "A-1", on: "2026-12-01"), 409, "needs_valuation")

    _ = revalue(staff, "A-1", "13000", on: "2026-11-30")
    quoted = surrender_quote(staff, "A-1", on: "2026-12-01")
    expect_fields(quoted, [
      ("gross", "13200.00"),
      ("free", "1020.00"),
      ("earnings", "1980.00"),
      ("charge", "314.00"),
    ])
    expect_draws(quoted, [("10000.00", "0.030000"), ("200.00", "0.070000")])
    expect_fields(quoted, [("draws.0.deposit", "1"), ("draws.1.deposit", "4")])

    expect void(staff, "A-1", 2).status() == 200
    expect surrender_quote(staff, "A-1", on: "2026-12-01").body == quoted.body
  })
}

test "a doubt comes after the refusals for a date, and a later valuation clears only its own days" {
  with_server(() => {
    staff = admin()
    add_example(staff, "A-1")
    tool = add_tool(staff, "planner")
    for day in ["2026-10-31", "2026-11-30"] { _ = revalue(staff, "A-1", "18000", on: day) }
    expect void(staff, "A-1", 2).status() == 200
    expect_refusal(surrender(staff, "A-1", on: "2027-03-02"), 422, "in_future")
    expect_refusal(surrender(staff, "A-1", on: "2026-11-29"), 409, "before_last_entry")

    _ = revalue(staff, "A-1", "13000", on: "2026-12-15")
    expect staff.get("/contracts/A-1").json_at("needs_valuation") == "false"
    expect quote(tool, "A-1", "1", on: "2026-12-15").json_at("account_value") == "13000.00"
    for day in ["2026-10-31", "2026-12-14"] {
      expect_refusal(quote(tool, "A-1", "1", on: day), 409, "needs_valuation")
      expect_refusal(withdraw(staff, "A-1", "1", on: day), 409, "needs_valuation")
    }
  })
}
