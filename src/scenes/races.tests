// Changes to one contract at the same time. Quotes that race a change are in kept_quotes.tests.
import tasks
import server/test_db
import /src/main { with_server }
import ./helpers/callers { add_staff, admin }
import ./helpers/holding { overtaken_change, overtaken_read }
import ./helpers/replies { expect_fields, expect_refusal }
import ./helpers/requests {
  add_example, revalue, surrender, surrender_quote, value_on, void, withdraw,
}

with main

test "withdrawals at the same time share one allowance and one balance" {
  with_server(() => {
    staff = admin()
    add_example(staff, "A-1")
    statuses = tasks.map_index(5, _ => withdraw(staff, "A-1", "4000").status())
    expect statuses.sorted() == [201, 201, 201, 409, 409]
    expect test_db.rows("select concat_ws(' ', sum(free), sum(charge)) from withdrawal")[0][0]
      == "1500.00 335.00"
  })
}

test "a change that races a surrender is paid out with it, or is refused" {
  (entries, body, gross) = each(
    ("deposits", `{"amount":1000}`, "16000.00"),
    ("valuations", `{"value":9000}`, "9000.00"),
    ("withdrawals", `{"gross":1000}`, "14000.00"),
  )

  is_surrender_first = each(true, false)
  with_server(() => {
    staff = admin()
    add_example(staff, "A-1")
    path = "/contracts/A-1/{entries}"
    if is_surrender_first {
      late = overtaken_change(
        () => staff.post(path, body),
        () => surrender(staff, "A-1", on: "2027-03-01"),
      )
      expect_refusal(late, 409, "surrendered")
    } else {
      late = overtaken_change(
        () => surrender(staff, "A-1", on: "2027-03-01"),
        () => staff.post(path, body),
      )
      expect late.json_at("gross") == gross
    }

    expect staff.get("/contracts/A-1").json_at("account_value") == "0.00"
  })
}

test "of several surrenders at the same moment, one is recorded" {
  with_server(() => {
    staff = admin()
    add_example(staff, "A-1")
    replies = tasks.map_index(3, _ => surrender(staff, "A-1", on: "2026-12-01"))
    expect replies.count(reply => reply.status() == 201) == 1
    expect replies.count(reply => reply.status() == 409 and reply.contains("surrendered")) == 2
  })
}

test "whatever overtakes it, a surrender takes just the gross that it names, or changes nothing" {
  // The last leaves the account value as it was.
  (path, body, status, value) = each(
    ("deposits", `{"amount":0.01}`, 201, "15000.01"),
    ("withdrawals", `{"gross":0.01}`, 201, "14999.99"),
    ("valuations", `{"value":1500}`, 201, "1500.00"),
    ("deposits/2/void", "", 200, "10000.00"),
    ("valuations", `{"value":15000}`, 201, "15000.00"),
  )

  with_server(() => {
    staff = admin()
    add_example(staff, "A-1")
    agreed = surrender_quote(staff, "A-1", on: "2027-03-01").json_at("gross")
    late = overtaken_change(
      () => surrender(staff, "A-1", on: "2027-03-01", gross: agreed),
      () => staff.post("/contracts/A-1/{path}", body),
      status,
    )

    if value == agreed {
      expect late.status() == 201 and late.json_at("gross") == agreed
    } else {
      expect_refusal(late, 409, "gross_differs")
      expect_fields(staff.get("/contracts/A-1"), [
        ("account_value", value),
        ("surrendered_on", "null"),
      ])
    }
  })
}

test "of a void and a withdrawal that needs its deposit, whichever comes second is refused" {
  is_void_first = each(true, false)
  with_server(() => {
    staff = admin()
    add_example(staff, "A-1")
    if is_void_first {
      late = overtaken_change(
        () => withdraw(staff, "A-1", "12000"),
        () => void(staff, "A-1", 2),
        status: 200,
      )
      expect_refusal(late, 409, "over_balance")
    } else {
      late = overtaken_change(() => void(staff, "A-1", 2), () => withdraw(staff, "A-1", "12000"))
      expect_refusal(late, 409, "deposit_used")
    }
  })
}

test "colleagues who void one deposit at the same moment get the same reply" {
  with_server(() => {
    staff = [admin(), add_staff("ann"), add_staff("bo")]
    add_example(staff[0], "A-1")
    replies = tasks.map_index(3, at => void(staff[at], "A-1", 2))
    expect replies.all(reply => reply.status() == 200 and reply.body == replies[0].body)
    expect value_on(staff[0], "A-1", "2027-03-01") == "10000.00"
  })
}

test "a quote or a payment that a void overtook doesn't go by the valuation that it put in doubt" {
  path = each("quote?gross=100", "surrender-quote", "withdrawals", "surrender")
  with_server(() => {
    staff = admin()
    add_example(staff, "A-1")
    _ = revalue(staff, "A-1", "18000", on: "2026-11-30")
    target = "/contracts/A-1/{path}"
    late = if path.contains("quote") {
      overtaken_read(() => staff.get(target), () => void(staff, "A-1", 2), status: 200)
    } else {
      body = if path == "withdrawals" { `{"gross":100}` } else { "" }
      overtaken_change(() => staff.post(target, body), () => void(staff, "A-1", 2), status: 200)
    }

    expect_refusal(late, 409, "needs_valuation")
  })
}
