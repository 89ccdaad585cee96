// These tests run the real server beside an empty database, on a simulated network and clock. The
// clock starts on 2027-03-01.
import sql
import tasks
import time { Date }
import server/db { Schema }
import server/scenarios { Reply, TestClient, kill, move_clock, run_command, start }
import server/test_db
import ./dates { date }
import ./scenes/helpers/callers { add_staff, add_tool, admin, under_key }
import ./scenes/helpers/holding { overtaken_change, overtaken_read }
import ./scenes/helpers/replies { expect_closed_on, expect_fields, expect_refusal }
import ./scenes/helpers/requests {
  add_contract, add_example, deposit, distinct_changes, quote, revalue, surrender, surrender_quote,
  value_on, void, withdraw,
}
import ./scenes/helpers/rows { count_entries, run_sql }

with main

const admin_settings: [Str] = ["ADMIN_NAME=admin", "ADMIN_PASSWORD=admin's password"]

pub fn with_server(scene: fn()) {
  test_db.run(main, database.Migrations.steps, settings: admin_settings, scene)
}

// Starts the server on a database that has these rows, and is from before the migration whose
// statement has `upgrade` in it.
fn with_server_from_before(upgrade: Str, inserts: [Sql], scene: fn()) {
  steps = database.Migrations.steps
  count = steps.find_where(step => step.statement().with_placeholders().contains(upgrade))
    else panic("a migration has that")
  test_db.run(main, steps[..count], settings: admin_settings, inserts: inserts, scene)
}

pub fn restart(changed_settings: [Text] = []) {
  kill()
  start(changed_settings)
}

// ## Withdrawals

test "withdrawals at the same time share one allowance and one balance" {
  with_server(() => {
    staff = admin()
    add_example(staff, "A-1")
    statuses = tasks.map_index(5, _ => withdraw(staff, "A-1", "4000").status())
    expect statuses.sorted() == [201, 201, 201, 409, 409]
    expect test_db.rows("select concat_ws(' ', sum(free), sum(charge)) from withdrawal")[0][0]
      == "1500.00 335.00"
  })
}

// This runs many times, and loses a different reply inside `simulate` each time.
test "a retry doesn't withdraw twice, even if a reply is lost" {
  with_server(() => {
    staff = admin()
    add_example(staff, "A-1")
    retrying = under_key(staff, "k")
    _ = simulate(only: [:lost_reply], () => withdraw(retrying, "A-1", "2000"))
    expect withdraw(retrying, "A-1", "2000").json_at("charge") == "15.00"
    expect staff.get("/contracts/A-1/withdrawals").int_at("items.size") == 1
  })
}

// Until the retry, the withdrawal may or may not have been saved, and quotes have to go by which.
test "whatever fails, a withdrawal is saved whole and once, and its old quote isn't sent" {
  set_time_limit(5m)
  with_server(() => {
    staff = admin()
    add_example(staff, "A-1")
    expect quote(staff, "A-1", "2000").json_at("charge") == "15.00"
    retrying = under_key(staff, "k")
    first = simulate(() => withdraw(retrying, "A-1", "2000"))

    is_saved = staff.get("/contracts/A-1/withdrawals").int_at("items.size") == 1
    expect is_saved or first.end is not :status(201)
    expect quote(staff, "A-1", "2000").json_at("charge") == if is_saved { "60.00" } else { "15.00" }

    expect withdraw(retrying, "A-1", "2000").int_at("number") == 1
    expect staff.get("/contracts/A-1/deposits").json_at("items.0.drawn") == "500.00"
    expect quote(staff, "A-1", "2000").json_at("charge") == "60.00"
  })
}

test "a deposit that's retried within a day is recorded once" {
  with_server(() => {
    _ = add_contract(admin(), "A-1")
    first = deposit(under_key(admin(), "k"), "A-1", "100", on: "2027-03-01")
    move_clock(23h + 59m)
    expect deposit(under_key(admin(), "k"), "A-1", "100", on: "2027-03-01").body == first.body
    expect admin().get("/contracts/A-1/deposits").int_at("items.size") == 1
  })
}

test "a history that doesn't add up takes no change" {
  with_server(() => {
    staff = admin()
    add_example(staff, "A-1")
    run_sql("update deposit set drawn = 0.01 where number = 1")

    expect withdraw(staff, "A-1", "100").status() == 500
    expect staff.get("/contracts/A-1/withdrawals").int_at("items.size") == 0
  })
}

test "the database refuses to rewrite a history" {
  with_server(() => {
    staff = admin()
    add_example(staff, "A-1")
    _ = withdraw(staff, "A-1", "2000")
    _ = revalue(staff, "A-1", "13000")
    run_sql("update deposit set drawn = drawn")
    expect run_sql("update contract set free_rate = 1") fails _
    expect run_sql("update withdrawal set charge = 0") fails _
    expect run_sql("delete from withdrawal") fails _
    expect run_sql("insert into withdrawal values ('A-1', 2, '2027-03-01', 0, 0, '[]', 0)") fails _
    expect run_sql("update valuation set value = 0") fails _
    expect run_sql("delete from valuation") fails _
    expect run_sql("delete from deposit") fails _
    expect run_sql("update deposit set drawn = 0") fails _
    expect run_sql("update deposit set drawn = amount + 1") fails _
    expect run_sql("update deposit set amount = amount + 1") fails _
    expect run_sql("update deposit set schedule = '[]'") fails _
    expect run_sql("update deposit set number = number + 2") fails _
    expect run_sql("update deposit set paid_on = '2020-01-01'") fails _
    expect run_sql("update deposit set voided = true where number = 1") fails _
    run_sql("update deposit set voided = true where number = 2")
    expect run_sql("update deposit set voided = false") fails _
    expect run_sql("update deposit set valuations_before_void = 1 where number = 2") fails _
    expect run_sql("update deposit set drawn = 1 where number = 2") fails _
  })
}

// ## Retries by colleagues

test "a colleague's retry gets the first reply, and a client's key gets none of it" {
  with_server(() => {
    (boss, ann, bo) = (admin(), add_staff("ann"), add_staff("bo"))
    add_example(boss, "A-1")
    first = withdraw(under_key(ann, "w-1"), "A-1", "4000", on: "2026-12-01")
    expect first.status() == 201 and first.int_at("number") == 1
    expect first.json_at("free") == "1500.00" and first.json_at("charge") == "75.00"
    for colleague in [bo, boss] {
      again = withdraw(under_key(colleague, "w-1"), "A-1", "4000", on: "2026-12-01")
      expect again.status() == 201 and again.body == first.body
    }

    other = withdraw(under_key(bo, "w-1"), "A-1", "1.00")
    expect_refusal(other, 409, "key_reused")

    tool = add_tool(boss, "planner")
    refused = withdraw(under_key(tool, "w-1"), "A-1", "4000", on: "2026-12-01")
    expect refused.status() == 401
    expect refused.body == withdraw(tool, "A-1", "4000", on: "2026-12-01").body
    expect boss.get("/contracts/A-1/withdrawals").int_at("items.size") == 1
  })
}

test "colleagues who send one deposit at the same moment add it once" {
  with_server(() => {
    staff = [add_staff("ann"), add_staff("bo")]
    add_example(staff[0], "A-1")
    replies = tasks.map_index(2, at => deposit(under_key(staff[at], "d-1"), "A-1", "100"))
    expect replies.all(reply => reply.status() == 201 and reply.int_at("number") == 3)
    expect staff[0].get("/contracts/A-1/deposits").int_at("items.size") == 3
  })
}

test "whoever sends whatever under a used key, it gets the first reply or 409, and adds nothing" {
  with_server(() => {
    senders = [admin(), add_staff("ann"), add_staff("bo")]
    for id in ["A-1", "A-2"] { add_example(senders[0], id) }
    var entries = count_entries()
    for sender in senders {
      for (path, body) in distinct_changes {
        key = "key {entries}"
        first = under_key(sender, key).post(path, body)
        expect first.status() == 201
        entries += 1

        for retrier in senders {
          for (next_path, next_body) in distinct_changes {
            next = under_key(retrier, key).post(next_path, next_body)
            if next_path == path and next_body == body {
              expect next.status() == 201 and next.body == first.body
            } else {
              expect_refusal(next, 409, "key_reused")
            }
          }
        }

        expect count_entries() == entries
      }
    }
  })
}

test "a first reply is kept for a day, through a restart, a later draw and its sender's removal" {
  with_server(() => {
    (boss, ann) = (admin(), add_staff("ann"))
    _ = add_contract(boss, "A-1")
    first = deposit(under_key(ann, "k"), "A-1", "100")
    expect withdraw(boss, "A-1", "100").status() == 201
    expect boss.delete("/staff/{boss.get("/staff").text_at("items.1.id")}").status() == 204
    restart()

    move_clock(23h + 59m)
    expect deposit(under_key(admin(), "k"), "A-1", "100").body == first.body
    move_clock(2m)
    expect deposit(under_key(admin(), "k"), "A-1", "100").int_at("number") == 2
  })
}

test "a refusal doesn't use up its key, a retry may be laid out anew, and a key can't be empty" {
  with_server(() => {
    staff = admin()
    add_example(staff, "A-1")
    (retrying, path) = (under_key(staff, "k"), "/contracts/A-1/withdrawals")
    expect withdraw(retrying, "A-1", "20000").text_at("code") == "over_balance"
    first = retrying.post(path, `{"gross":100,"taken_on":"2027-03-01"}`)
    again = retrying.post(path, `{ "taken_on": "2027-03-01", "gross": 100.00 }`)
    expect again.body == first.body and again.header("x-already-done") == "1"

    empty = withdraw(under_key(staff, " "), "A-1", "100")
    expect_refusal(empty, 400, "odd_key")
    expect staff.get(path).int_at("items.size") == 1
  })
}

// ## Surrenders

test "a change that races a surrender is paid out with it, or is refused" {
  (entries, body, gross) = each(
    ("deposits", `{"amount":1000}`, "16000.00"),
    ("valuations", `{"value":9000}`, "9000.00"),
    ("withdrawals", `{"gross":1000}`, "14000.00"),
  )

  is_surrender_first = each(true, false)
  with_server(() => {
    staff = admin()
    add_example(staff, "A-1")
    path = "/contracts/A-1/{entries}"
    if is_surrender_first {
      late = overtaken_change(
        () => staff.post(path, body),
        () => surrender(staff, "A-1", on: "2027-03-01"),
      )
      expect_refusal(late, 409, "surrendered")
    } else {
      late = overtaken_change(
        () => surrender(staff, "A-1", on: "2027-03-01"),
        () => staff.post(path, body),
      )
      expect late.json_at("gross") == gross
    }

    expect staff.get("/contracts/A-1").json_at("account_value") == "0.00"
  })
}

test "of several surrenders at the same moment, one is recorded" {
  with_server(() => {
    staff = admin()
    add_example(staff, "A-1")
    replies = tasks.map_index(3, _ => surrender(staff, "A-1", on: "2026-12-01"))
    expect replies.count(reply => reply.status() == 201) == 1
    expect replies.count(reply => reply.status() == 409 and reply.contains("surrendered")) == 2
  })
}

test "whatever fails, a surrender is saved whole and once, and its old quote isn't sent" {
  set_time_limit(5m)
  with_server(() => {
    staff = admin()
    add_example(staff, "A-1")
    expect surrender_quote(staff, "A-1", on: "2026-12-01").status() == 200
    first = simulate(() => surrender(under_key(staff, "k"), "A-1", on: "2026-12-01"))

    is_saved = staff.get("/contracts/A-1").json_at("surrendered_on") != "null"
    expect is_saved or first.end is not :status(201)
    expect surrender_quote(staff, "A-1", on: "2026-12-01").status()
      == if is_saved { 409 } else { 200 }

    again = surrender(under_key(staff, "k"), "A-1", on: "2026-12-01")
    expect_fields(again, [("number", "1"), ("gross", "15000.00"), ("charge", "545.00")])
    expect staff.get("/contracts/A-1/deposits").json_at("items.1.drawn") == "3500.00"
  })
}

test "a database from before valuations keeps its withdrawals, and its contracts can be surrendered" {
  inserts: [Sql] = [
    "insert into contract values ('A-1', '2019-06-15', 0.1, '[]')",
    "insert into deposit values ('A-1', 1, '2019-06-15', 1000, 0, '[]')",
    "insert into withdrawal values ('A-1', 1, '2020-01-01', 100, 100, '[]', 0)",
  ]

  with_server_from_before("create table valuation", inserts, () => {
    staff = admin()
    expect staff.get("/contracts/A-1/withdrawals").json_at("items.0")
      == `{"number":1,"taken_on":"2020-01-01","gross":100.00,"free":100.00,"draws":[],"earnings":0.00,"charge":0.00,"surrender":false}`
    expect_fields(surrender(staff, "A-1", on: "2026-12-01"), [("number", "2"), ("gross", "900.00")])
  })
}

// ## Surrenders for an agreed gross

test "whatever overtakes it, a surrender takes just the gross that it names, or changes nothing" {
  // The last leaves the account value as it was.
  (path, body, status, value) = each(
    ("deposits", `{"amount":0.01}`, 201, "15000.01"),
    ("withdrawals", `{"gross":0.01}`, 201, "14999.99"),
    ("valuations", `{"value":1500}`, 201, "1500.00"),
    ("deposits/2/void", "", 200, "10000.00"),
    ("valuations", `{"value":15000}`, 201, "15000.00"),
  )

  with_server(() => {
    staff = admin()
    add_example(staff, "A-1")
    agreed = surrender_quote(staff, "A-1", on: "2027-03-01").json_at("gross")
    late = overtaken_change(
      () => surrender(staff, "A-1", on: "2027-03-01", gross: agreed),
      () => staff.post("/contracts/A-1/{path}", body),
      status,
    )

    if value == agreed {
      expect late.status() == 201 and late.json_at("gross") == agreed
    } else {
      expect_refusal(late, 409, "gross_differs")
      expect_fields(staff.get("/contracts/A-1"), [
        ("account_value", value),
        ("surrendered_on", "null"),
      ])
    }
  })
}

// ## Voids

test "of a void and a withdrawal that needs its deposit, whichever comes second is refused" {
  is_void_first = each(true, false)
  with_server(() => {
    staff = admin()
    add_example(staff, "A-1")
    if is_void_first {
      late = overtaken_change(
        () => withdraw(staff, "A-1", "12000"),
        () => void(staff, "A-1", 2),
        status: 200,
      )
      expect_refusal(late, 409, "over_balance")
    } else {
      late = overtaken_change(() => void(staff, "A-1", 2), () => withdraw(staff, "A-1", "12000"))
      expect_refusal(late, 409, "deposit_used")
    }
  })
}

test "colleagues who void one deposit at the same moment get the same reply" {
  with_server(() => {
    staff = [admin(), add_staff("ann"), add_staff("bo")]
    add_example(staff[0], "A-1")
    replies = tasks.map_index(3, at => void(staff[at], "A-1", 2))
    expect replies.all(reply => reply.status() == 200 and reply.body == replies[0].body)
    expect value_on(staff[0], "A-1", "2027-03-01") == "10000.00"
  })
}

test "whatever fails, a void can be sent again, and the quote from before it isn't sent" {
  set_time_limit(5m)
  with_server(() => {
    staff = admin()
    add_example(staff, "A-1")
    expect value_on(staff, "A-1", "2026-12-01") == "15000.00"
    first = simulate(() => void(staff, "A-1", 2))

    is_saved = staff.get("/contracts/A-1/deposits").json_at("items.1.voided") == "true"
    expect is_saved or first.end is not :status(200)
    expect value_on(staff, "A-1", "2026-12-01") == if is_saved { "10000.00" } else { "15000.00" }

    expect void(staff, "A-1", 2).status() == 200
    expect value_on(staff, "A-1", "2026-12-01") == "10000.00"
  })
}

test "a database from before voids keeps its deposits, and those that nothing depends on can be voided" {
  inserts: [Sql] = [
    "insert into contract values ('A-1', '2019-06-15', 0.1, '[]')",
    "insert into deposit select 'A-1', n, '2020-01-01', 1000, 0, '[]' from generate_series(1, 3) n",
    "insert into withdrawal values ('A-1', 1, '2020-01-01', 200, 200, '[]', 0)",
  ]

  with_server_from_before("add column voided", inserts, () => {
    staff = admin()
    expect staff.get("/contracts/A-1/deposits").json_at("items.0")
      == `{"number":1,"paid_on":"2020-01-01","amount":1000.00,"drawn":0.00,"schedule":[],"voided":false}`
    expect_refusal(void(staff, "A-1", 2), 409, "deposit_used")
    expect void(staff, "A-1", 3).status() == 200
    expect value_on(staff, "A-1", "2020-01-01") == "1800.00"
  })
}

// ## Valuations in doubt

test "a quote or a payment that a void overtook doesn't go by the valuation that it put in doubt" {
  path = each("quote?gross=100", "surrender-quote", "withdrawals", "surrender")
  with_server(() => {
    staff = admin()
    add_example(staff, "A-1")
    _ = revalue(staff, "A-1", "18000", on: "2026-11-30")
    target = "/contracts/A-1/{path}"
    late = if path.contains("quote") {
      overtaken_read(() => staff.get(target), () => void(staff, "A-1", 2), status: 200)
    } else {
      body = if path == "withdrawals" { `{"gross":100}` } else { "" }
      overtaken_change(() => staff.post(target, body), () => void(staff, "A-1", 2), status: 200)
    }

    expect_refusal(late, 409, "needs_valuation")
  })
}

test "a void from before there were doubts puts no valuation in doubt, even if it's repeated" {
  inserts: [Sql] = [
    "insert into contract values ('A-1', '2019-06-15', 0.1, '[]')",
    "insert into deposit select 'A-1', n, '2020-01-01', 1000, 0, '[]', n = 1 from generate_series(1, 2) n",
    "insert into valuation values ('A-1', 1, '2021-01-01', 1200, 2, 0)",
  ]

  with_server_from_before("add column valuations_before_void", inserts, () => {
    staff = admin()
    expect void(staff, "A-1", 1).status() == 200
    expect value_on(staff, "A-1", "2021-01-01") == "1200.00"
    expect void(staff, "A-1", 2).status() == 200
    expect_refusal(surrender_quote(staff, "A-1", on: "2021-01-01"), 409, "needs_valuation")
  })
}

// ## Midnight

// Sets the clock to 23:59 on 2027-03-01, and returns a session that lasts into the next day.
fn staff_before_midnight() -> TestClient {
  move_clock(14h + 59m)
  admin()
}

fn withdraw_after_midnight(staff: TestClient) -> Reply {
  move_clock(2m)
  withdraw(staff, "A-1", "1500")
}

test "a quote with no date isn't refused when the next day's withdrawal overtakes it" {
  with_server(() => {
    staff = staff_before_midnight()
    add_example(staff, "A-1")
    reply = overtaken_read(() => quote(staff, "A-1", "2000"), () => withdraw_after_midnight(staff))
    expect reply.status() == 200
    expect reply.text_at("on") == "2027-03-02" and reply.json_at("charge") == "60.00"
  })
}

test "a change with no date isn't refused when the next day's withdrawal overtakes it" {
  (entries, body, dated) = each(
    ("deposits", `{"amount":100}`, "paid_on"),
    ("withdrawals", `{"gross":100}`, "taken_on"),
    ("valuations", `{"value":100}`, "valued_on"),
    ("surrender", "\{}", "taken_on"),
  )

  with_server(() => {
    staff = staff_before_midnight()
    add_example(staff, "A-1")
    reply = overtaken_change(
      () => staff.post("/contracts/A-1/{entries}", body),
      () => withdraw_after_midnight(staff),
    )

    expect reply.status() == 201
    expect reply.text_at(dated) == "2027-03-02"
  })
}

// ## Time zones

fn set_clock(to: Str) {
  move_clock((time.parse(to) else panic("it's a time")) - Clock.now())
}

test "at 6 pm in Los Angeles it's still today, though not if the zone is unset" {
  with_server(() => {
    set_clock("2026-06-15T01:00:00Z")
    staff = admin()
    add_example(staff, "A-1")
    in_utc = quote(staff, "A-1", "12000")
    expect in_utc.text_at("on") == "2026-06-15" and in_utc.json_at("charge") == "335.00"

    start(["TIME_ZONE=America/Los_Angeles"])
    evening = quote(staff, "A-1", "12000")
    expect evening.text_at("on") == "2026-06-14"
    expect evening.json_at("draws.0.rate") == "0.040000" and evening.json_at("charge") == "435.00"
    early = withdraw(staff, "A-1", "12000", on: "2026-06-15")
    expect_refusal(early, 422, "in_future")

    set_clock("2026-06-15T07:00:00Z")
    expect quote(staff, "A-1", "12000").body == in_utc.body
  })
}

// Has every route that goes by today's date show which day that is.
fn expect_today(staff: TestClient, today: Date) {
  tomorrow = today.plus_days(1) else panic("it has a next day")
  expect quote(staff, "A-1", "1").text_at("on") == "{today}"
  expect surrender_quote(staff, "A-1").text_at("on") == "{today}"
  expect deposit(staff, "A-1", "1").text_at("paid_on") == "{today}"
  expect withdraw(staff, "A-1", "1").text_at("taken_on") == "{today}"
  expect revalue(staff, "A-1", "100").text_at("valued_on") == "{today}"
  expect staff.get("/contracts/A-1").text_at("valued_on") == "{today}"
  expect add_contract(staff, "{today}", issued_on: "{today}").status() == 201

  for early in [
    add_contract(staff, "B-1", issued_on: "{tomorrow}"),
    deposit(staff, "A-1", "1", on: "{tomorrow}"),
    revalue(staff, "A-1", "1", on: "{tomorrow}"),
    surrender(staff, "A-1", on: "{tomorrow}"),
    withdraw(staff, "A-1", "1", on: "{tomorrow}"),
  ] {
    expect_refusal(early, 422, "in_future")
  }
}

test "every route's day turns at the zone's midnight, on either side of UTC and of summer time" {
  (name, day, begins) = each(
    ("UTC", "2027-03-03", "2027-03-03T00:00:00Z"),
    ("America/Los_Angeles", "2027-03-14", "2027-03-14T08:00:00Z"),
    ("America/Los_Angeles", "2027-03-15", "2027-03-15T07:00:00Z"),
    ("Pacific/Pago_Pago", "2028-02-29", "2028-02-29T11:00:00Z"),
    ("Asia/Kathmandu", "2027-03-03", "2027-03-02T18:15:00Z"),
    ("Pacific/Kiritimati", "2028-01-01", "2027-12-31T10:00:00Z"),
  )

  with_server(() => {
    start(["TIME_ZONE={name}"])
    set_clock(begins)
    move_clock(-1m)
    staff = admin()
    add_example(staff, "A-1")
    expect_today(staff, date(day).plus_days(-1) else panic("it has an eve"))
    set_clock(begins)
    expect_today(staff, date(day))
  })
}

test "after a move to an earlier zone, a withdrawal keeps its date and its contract waits for it" {
  with_server(() => {
    set_clock("2026-06-15T01:00:00Z")
    staff = admin()
    add_example(staff, "A-1")
    taken = withdraw(staff, "A-1", "2000")
    expect taken.text_at("taken_on") == "2026-06-15"

    start(["TIME_ZONE=America/Los_Angeles"])
    expect staff.get("/contracts/A-1/withdrawals").json_at("items.0") == taken.body
    expect withdraw(staff, "A-1", "1").text_at("code") == "before_last_withdrawal"
    expect quote(staff, "A-1", "1").text_at("code") == "before_last_withdrawal"
    set_clock("2026-06-15T07:00:00Z")
    expect withdraw(staff, "A-1", "1").text_at("taken_on") == "2026-06-15"
  })
}

test "after a move to an earlier zone, a contract that was surrendered tomorrow is still empty" {
  with_server(() => {
    set_clock("2026-06-15T01:00:00Z")
    staff = admin()
    add_example(staff, "A-1")
    expect surrender(staff, "A-1", on: "2026-06-15").status() == 201

    start(["TIME_ZONE=America/Los_Angeles"])
    expect staff.get("/contracts/A-1").json_at("account_value") == "0.00"
    expect_closed_on(staff, "A-1", "2026-06-14")
  })
}

test "with an unknown zone the server names the setting, and stops before it touches the database" {
  name = each("America/Los_Angles", "America", "+05:00", "../UTC")
  test_db.run(main, [], autostart: false, () => {
    ended = run_command("TIME_ZONE={name}")
    expect ended.exit_code == 2 and ended.stderr.contains("TIME_ZONE")
    expect test_db.rows("select tablename from pg_tables where schemaname = current_schema()")
      .is_empty()
  })
}
