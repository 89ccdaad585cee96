// Surrendering a contract.
import /src/main { restart, with_server }
import ./helpers/callers { add_staff, admin, under_key }
import ./helpers/replies {
  expect_closed_on, expect_draws, expect_fields, expect_refusal, expect_unknown_name, field_names,
}
import ./helpers/requests {
  add_example, deposit, revalue, surrender, surrender_quote, void, withdraw,
}

with main

test "a surrender takes what's left after a loss, and closes the contract for good" {
  with_server(() => {
    (boss, ann) = (admin(), add_staff("ann"))
    add_example(boss, "A-1")
    valued = revalue(under_key(ann, "v-1"), "A-1", "9000", on: "2026-11-30")
    expect surrender_quote(ann, "A-1", on: "2026-12-01").json_at("charge") == "225.00"
    taken = surrender(under_key(ann, "s-1"), "A-1", on: "2026-12-01")
    expect taken.status() == 201
    expect_fields(taken, [
      ("number", "1"),
      ("surrender", "true"),
      ("gross", "9000.00"),
      ("free", "1500.00"),
      ("charge", "225.00"),
    ])
    expect_draws(taken, [("7500.00", "0.030000")])

    for _ in 0..2 {
      expect surrender(under_key(boss, "s-1"), "A-1", on: "2026-12-01").body == taken.body
      expect revalue(under_key(boss, "v-1"), "A-1", "9000", on: "2026-11-30").body == valued.body
      expect_refusal(surrender(under_key(boss, "v-1"), "A-1", on: "2026-12-01"), 409, "key_reused")
      for day in ["2019-01-01", "2026-11-30", "2026-12-01", "2030-01-01"] {
        expect_closed_on(boss, "A-1", day)
      }

      expect_fields(boss.get("/contracts/A-1"), [
        ("account_value", "0.00"),
        ("valued_on", `"2026-11-30"`),
        ("surrendered_on", `"2026-12-01"`),
      ])
      expect boss.get("/contracts/A-1/withdrawals").json_at("items") == "[{taken.body}]"
      expect boss.get("/contracts/A-1/valuations").json_at("items") == "[{valued.body}]"
      expect boss.get("/contracts/A-1/deposits").int_at("items.size") == 2
      restart()
    }
  })
}

test "a surrender can't be dated before any entry, and may be for nothing" {
  with_server(() => {
    staff = admin()
    add_example(staff, "A-1")
    expect_refusal(surrender(staff, "A-1", on: "2027-03-02"), 422, "in_future")
    expect_refusal(surrender(staff, "A-1", on: "2019-06-14"), 422, "before_issue")
    expect_refusal(surrender(staff, "A-1", on: "2025-04-30"), 409, "before_last_entry")
    _ = revalue(staff, "A-1", "0", on: "2026-11-30")
    expect_refusal(surrender(staff, "A-1", on: "2026-11-29"), 409, "before_last_entry")
    expect surrender(staff, "A-1", on: "2026-11-30").body
      == `{"number":1,"taken_on":"2026-11-30","gross":0.00,"free":0.00,"draws":[],"earnings":0.00,"charge":0.00,"surrender":true}`
    expect_closed_on(staff, "A-1", "2026-11-30")
  })
}

test "a surrender may be for more than any withdrawal" {
  with_server(() => {
    staff = admin()
    add_example(staff, "A-1")
    _ = deposit(staff, "A-1", "1000000000", on: "2026-01-01")
    taken = surrender(staff, "A-1", on: "2026-12-01")
    expect_fields(taken, [
      ("gross", "1000015000.00"),
      ("free", "100001500.00"),
      ("charge", "63000545.00"),
    ])
    expect_draws(taken, [
      ("10000.00", "0.030000"),
      ("5000.00", "0.070000"),
      ("899998500.00", "0.070000"),
    ])
  })
}

test "a withdrawal that empties a contract leaves it open, and a surrender needs no date or body" {
  body = each("\{}", "")
  with_server(() => {
    staff = admin()
    add_example(staff, "A-1")
    expect withdraw(staff, "A-1", "15000").json_at("surrender") == "false"
    expect staff.get("/contracts/A-1").json_at("surrendered_on") == "null"
    expect deposit(staff, "A-1", "100").status() == 201

    path = "/contracts/A-1/surrender"
    expect_unknown_name(staff.post("{path}?taken_on=2026-12-01", body), "taken_on")
    expect_unknown_name(staff.post(path, `{"amount":1}`), "amount")
    taken = staff.post(path, body)
    expect taken.status() == 201
    expect_fields(taken, [("number", "2"), ("taken_on", `"2027-03-01"`), ("gross", "100.00")])
  })
}

// ## Surrenders for an agreed gross

test "a mistyped valuation doesn't close a contract for less than was agreed" {
  with_server(() => {
    staff = admin()
    add_example(staff, "A-1")
    _ = revalue(staff, "A-1", "1500", on: "2026-12-01")
    retrying = under_key(staff, "s-1")
    expect_refusal(
      surrender(retrying, "A-1", on: "2026-12-01", gross: "15000"),
      409,
      "gross_differs",
    )
    expect staff.get("/contracts/A-1").json_at("surrendered_on") == "null"
    for gross in ["-1", "1.001", "null", `""`] {
      refused = surrender(staff, "A-1", on: "2026-12-01", gross: gross)
      expect refused.status() == 400 and refused.text_at("field") == "gross"
    }

    _ = revalue(staff, "A-1", "15000", on: "2026-12-01")
    taken = surrender(retrying, "A-1", on: "2026-12-01", gross: "15000")
    expect taken.status() == 201 and taken.json_at("charge") == "545.00"
    expect surrender(retrying, "A-1", on: "2026-12-01", gross: "15000.00").body == taken.body
    expect_refusal(surrender(retrying, "A-1", on: "2026-12-01", gross: "1500"), 409, "key_reused")
    expect_refusal(surrender(retrying, "A-1", on: "2026-12-01"), 409, "key_reused")
    expect_refusal(
      surrender(under_key(staff, "s-2"), "A-1", on: "2026-12-01", gross: "15000"),
      409,
      "surrendered",
    )
  })
}

test "an agreed gross may be more than any withdrawal" {
  with_server(() => {
    staff = admin()
    add_example(staff, "A-1")
    _ = deposit(staff, "A-1", "1000000000", on: "2026-01-01")
    for gross in ["0", "1000015000.01", "5001000000000"] {
      expect_refusal(surrender(staff, "A-1", on: "2026-12-01", gross: gross), 409, "gross_differs")
    }

    taken = surrender(staff, "A-1", on: "2026-12-01", gross: "1000015000")
    expect taken.status() == 201 and taken.json_at("charge") == "63000545.00"
  })
}

test "a body or a gross that can't be read is 400 with no code, and one that's only huge differs" {
  with_server(() => {
    staff = admin()
    add_example(staff, "A-1")
    not_an_object = staff.post("/contracts/A-1/surrender", "[]")
    expect not_an_object.status() == 400 and field_names(not_an_object) == ["error"]

    too_large = surrender(staff, "A-1", gross: "1e30")
    expect too_large.status() == 400 and too_large.text_at("field") == "gross"
    expect not field_names(too_large).has("code")
    expect_refusal(surrender(staff, "A-1", gross: "9999999999999999"), 409, "gross_differs")
  })
}

test "every other refusal comes ahead of a gross that differs, and the gross may be nothing" {
  with_server(() => {
    staff = admin()
    add_example(staff, "A-1")
    _ = withdraw(staff, "A-1", "1", on: "2026-01-01")
    _ = revalue(staff, "A-1", "9000", on: "2026-11-30")
    expect void(staff, "A-1", 2).status() == 200
    expect_refusal(surrender(staff, "A-1", on: "2027-03-02", gross: "1"), 422, "in_future")
    expect_refusal(surrender(staff, "A-1", on: "2019-06-14", gross: "1"), 422, "before_issue")
    expect_refusal(
      surrender(staff, "A-1", on: "2025-12-31", gross: "1"),
      409,
      "before_last_withdrawal",
    )
    expect_refusal(surrender(staff, "A-1", on: "2026-11-29", gross: "1"), 409, "before_last_entry")
    expect_refusal(surrender(staff, "A-1", on: "2026-12-01", gross: "1"), 409, "needs_valuation")

    _ = revalue(staff, "A-1", "0", on: "2026-11-30")
    expect_refusal(surrender(staff, "A-1", on: "2026-12-01", gross: "0.01"), 409, "gross_differs")
    expect surrender(staff, "A-1", on: "2026-12-01", gross: "0").status() == 201
    expect_refusal(surrender(staff, "A-1", on: "2026-12-01", gross: "1"), 409, "surrendered")
  })
}
