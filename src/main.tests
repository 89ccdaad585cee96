// These tests run the real server beside an empty database, on a simulated network and clock. The
// clock starts on 2027-03-01.
import sql
import time { Date }
import server/db { Schema }
import server/scenarios { Reply, TestClient, kill, move_clock, run_command, start }
import server/test_db
import ./dates { date }
import ./scenes/helpers/callers { admin }
import ./scenes/helpers/holding { overtaken_change, overtaken_read }
import ./scenes/helpers/replies { expect_closed_on, expect_fields, expect_refusal }
import ./scenes/helpers/requests {
  add_contract, add_example, deposit, quote, revalue, surrender, surrender_quote, value_on, void,
  withdraw,
}
import ./scenes/helpers/rows { run_sql }

with main

const admin_settings: [Str] = ["ADMIN_NAME=admin", "ADMIN_PASSWORD=admin's password"]

pub fn with_server(scene: fn()) {
  test_db.run(main, database.Migrations.steps, settings: admin_settings, scene)
}

// Starts the server on a database that has these rows, and is from before the migration whose
// statement has `upgrade` in it.
fn with_server_from_before(upgrade: Str, inserts: [Sql], scene: fn()) {
  steps = database.Migrations.steps
  count = steps.find_where(step => step.statement().with_placeholders().contains(upgrade))
    else panic("a migration has that")
  test_db.run(main, steps[..count], settings: admin_settings, inserts: inserts, scene)
}

pub fn restart(changed_settings: [Text] = []) {
  kill()
  start(changed_settings)
}

// ## Withdrawals

test "a history that doesn't add up takes no change" {
  with_server(() => {
    staff = admin()
    add_example(staff, "A-1")
    run_sql("update deposit set drawn = 0.01 where number = 1")

    expect withdraw(staff, "A-1", "100").status() == 500
    expect staff.get("/contracts/A-1/withdrawals").int_at("items.size") == 0
  })
}

test "the database refuses to rewrite a history" {
  with_server(() => {
    staff = admin()
    add_example(staff, "A-1")
    _ = withdraw(staff, "A-1", "2000")
    _ = revalue(staff, "A-1", "13000")
    run_sql("update deposit set drawn = drawn")
    expect run_sql("update contract set free_rate = 1") fails _
    expect run_sql("update withdrawal set charge = 0") fails _
    expect run_sql("delete from withdrawal") fails _
    expect run_sql("insert into withdrawal values ('A-1', 2, '2027-03-01', 0, 0, '[]', 0)") fails _
    expect run_sql("update valuation set value = 0") fails _
    expect run_sql("delete from valuation") fails _
    expect run_sql("delete from deposit") fails _
    expect run_sql("update deposit set drawn = 0") fails _
    expect run_sql("update deposit set drawn = amount + 1") fails _
    expect run_sql("update deposit set amount = amount + 1") fails _
    expect run_sql("update deposit set schedule = '[]'") fails _
    expect run_sql("update deposit set number = number + 2") fails _
    expect run_sql("update deposit set paid_on = '2020-01-01'") fails _
    expect run_sql("update deposit set voided = true where number = 1") fails _
    run_sql("update deposit set voided = true where number = 2")
    expect run_sql("update deposit set voided = false") fails _
    expect run_sql("update deposit set valuations_before_void = 1 where number = 2") fails _
    expect run_sql("update deposit set drawn = 1 where number = 2") fails _
  })
}

// ## Surrenders

test "a database from before valuations keeps its withdrawals, and its contracts can be surrendered" {
  inserts: [Sql] = [
    "insert into contract values ('A-1', '2019-06-15', 0.1, '[]')",
    "insert into deposit values ('A-1', 1, '2019-06-15', 1000, 0, '[]')",
    "insert into withdrawal values ('A-1', 1, '2020-01-01', 100, 100, '[]', 0)",
  ]

  with_server_from_before("create table valuation", inserts, () => {
    staff = admin()
    expect staff.get("/contracts/A-1/withdrawals").json_at("items.0")
      == `{"number":1,"taken_on":"2020-01-01","gross":100.00,"free":100.00,"draws":[],"earnings":0.00,"charge":0.00,"surrender":false}`
    expect_fields(surrender(staff, "A-1", on: "2026-12-01"), [("number", "2"), ("gross", "900.00")])
  })
}

// ## Voids

test "a database from before voids keeps its deposits, and those that nothing depends on can be voided" {
  inserts: [Sql] = [
    "insert into contract values ('A-1', '2019-06-15', 0.1, '[]')",
    "insert into deposit select 'A-1', n, '2020-01-01', 1000, 0, '[]' from generate_series(1, 3) n",
    "insert into withdrawal values ('A-1', 1, '2020-01-01', 200, 200, '[]', 0)",
  ]

  with_server_from_before("add column voided", inserts, () => {
    staff = admin()
    expect staff.get("/contracts/A-1/deposits").json_at("items.0")
      == `{"number":1,"paid_on":"2020-01-01","amount":1000.00,"drawn":0.00,"schedule":[],"voided":false}`
    expect_refusal(void(staff, "A-1", 2), 409, "deposit_used")
    expect void(staff, "A-1", 3).status() == 200
    expect value_on(staff, "A-1", "2020-01-01") == "1800.00"
  })
}

// ## Valuations in doubt

test "a void from before there were doubts puts no valuation in doubt, even if it's repeated" {
  inserts: [Sql] = [
    "insert into contract values ('A-1', '2019-06-15', 0.1, '[]')",
    "insert into deposit select 'A-1', n, '2020-01-01', 1000, 0, '[]', n = 1 from generate_series(1, 2) n",
    "insert into valuation values ('A-1', 1, '2021-01-01', 1200, 2, 0)",
  ]

  with_server_from_before("add column valuations_before_void", inserts, () => {
    staff = admin()
    expect void(staff, "A-1", 1).status() == 200
    expect value_on(staff, "A-1", "2021-01-01") == "1200.00"
    expect void(staff, "A-1", 2).status() == 200
    expect_refusal(surrender_quote(staff, "A-1", on: "2021-01-01"), 409, "needs_valuation")
  })
}

// ## Midnight

// Sets the clock to 23:59 on 2027-03-01, and returns a session that lasts into the next day.
fn staff_before_midnight() -> TestClient {
  move_clock(14h + 59m)
  admin()
}

fn withdraw_after_midnight(staff: TestClient) -> Reply {
  move_clock(2m)
  withdraw(staff, "A-1", "1500")
}

test "a quote with no date isn't refused when the next day's withdrawal overtakes it" {
  with_server(() => {
    staff = staff_before_midnight()
    add_example(staff, "A-1")
    reply = overtaken_read(() => quote(staff, "A-1", "2000"), () => withdraw_after_midnight(staff))
    expect reply.status() == 200
    expect reply.text_at("on") == "2027-03-02" and reply.json_at("charge") == "60.00"
  })
}

test "a change with no date isn't refused when the next day's withdrawal overtakes it" {
  (entries, body, dated) = each(
    ("deposits", `{"amount":100}`, "paid_on"),
    ("withdrawals", `{"gross":100}`, "taken_on"),
    ("valuations", `{"value":100}`, "valued_on"),
    ("surrender", "\{}", "taken_on"),
  )

  with_server(() => {
    staff = staff_before_midnight()
    add_example(staff, "A-1")
    reply = overtaken_change(
      () => staff.post("/contracts/A-1/{entries}", body),
      () => withdraw_after_midnight(staff),
    )

    expect reply.status() == 201
    expect reply.text_at(dated) == "2027-03-02"
  })
}

// ## Time zones

fn set_clock(to: Str) {
  move_clock((time.parse(to) else panic("it's a time")) - Clock.now())
}

test "at 6 pm in Los Angeles it's still today, though not if the zone is unset" {
  with_server(() => {
    set_clock("2026-06-15T01:00:00Z")
    staff = admin()
    add_example(staff, "A-1")
    in_utc = quote(staff, "A-1", "12000")
    expect in_utc.text_at("on") == "2026-06-15" and in_utc.json_at("charge") == "335.00"

    start(["TIME_ZONE=America/Los_Angeles"])
    evening = quote(staff, "A-1", "12000")
    expect evening.text_at("on") == "2026-06-14"
    expect evening.json_at("draws.0.rate") == "0.040000" and evening.json_at("charge") == "435.00"
    early = withdraw(staff, "A-1", "12000", on: "2026-06-15")
    expect_refusal(early, 422, "in_future")

    set_clock("2026-06-15T07:00:00Z")
    expect quote(staff, "A-1", "12000").body == in_utc.body
  })
}

// Has every route that goes by today's date show which day that is.
fn expect_today(staff: TestClient, today: Date) {
  tomorrow = today.plus_days(1) else panic("it has a next day")
  expect quote(staff, "A-1", "1").text_at("on") == "{today}"
  expect surrender_quote(staff, "A-1").text_at("on") == "{today}"
  expect deposit(staff, "A-1", "1").text_at("paid_on") == "{today}"
  expect withdraw(staff, "A-1", "1").text_at("taken_on") == "{today}"
  expect revalue(staff, "A-1", "100").text_at("valued_on") == "{today}"
  expect staff.get("/contracts/A-1").text_at("valued_on") == "{today}"
  expect add_contract(staff, "{today}", issued_on: "{today}").status() == 201

  for early in [
    add_contract(staff, "B-1", issued_on: "{tomorrow}"),
    deposit(staff, "A-1", "1", on: "{tomorrow}"),
    revalue(staff, "A-1", "1", on: "{tomorrow}"),
    surrender(staff, "A-1", on: "{tomorrow}"),
    withdraw(staff, "A-1", "1", on: "{tomorrow}"),
  ] {
    expect_refusal(early, 422, "in_future")
  }
}

test "every route's day turns at the zone's midnight, on either side of UTC and of summer time" {
  (name, day, begins) = each(
    ("UTC", "2027-03-03", "2027-03-03T00:00:00Z"),
    ("America/Los_Angeles", "2027-03-14", "2027-03-14T08:00:00Z"),
    ("America/Los_Angeles", "2027-03-15", "2027-03-15T07:00:00Z"),
    ("Pacific/Pago_Pago", "2028-02-29", "2028-02-29T11:00:00Z"),
    ("Asia/Kathmandu", "2027-03-03", "2027-03-02T18:15:00Z"),
    ("Pacific/Kiritimati", "2028-01-01", "2027-12-31T10:00:00Z"),
  )

  with_server(() => {
    start(["TIME_ZONE={name}"])
    set_clock(begins)
    move_clock(-1m)
    staff = admin()
    add_example(staff, "A-1")
    expect_today(staff, date(day).plus_days(-1) else panic("it has an eve"))
    set_clock(begins)
    expect_today(staff, date(day))
  })
}

test "after a move to an earlier zone, a withdrawal keeps its date and its contract waits for it" {
  with_server(() => {
    set_clock("2026-06-15T01:00:00Z")
    staff = admin()
    add_example(staff, "A-1")
    taken = withdraw(staff, "A-1", "2000")
    expect taken.text_at("taken_on") == "2026-06-15"

    start(["TIME_ZONE=America/Los_Angeles"])
    expect staff.get("/contracts/A-1/withdrawals").json_at("items.0") == taken.body
    expect withdraw(staff, "A-1", "1").text_at("code") == "before_last_withdrawal"
    expect quote(staff, "A-1", "1").text_at("code") == "before_last_withdrawal"
    set_clock("2026-06-15T07:00:00Z")
    expect withdraw(staff, "A-1", "1").text_at("taken_on") == "2026-06-15"
  })
}

test "after a move to an earlier zone, a contract that was surrendered tomorrow is still empty" {
  with_server(() => {
    set_clock("2026-06-15T01:00:00Z")
    staff = admin()
    add_example(staff, "A-1")
    expect surrender(staff, "A-1", on: "2026-06-15").status() == 201

    start(["TIME_ZONE=America/Los_Angeles"])
    expect staff.get("/contracts/A-1").json_at("account_value") == "0.00"
    expect_closed_on(staff, "A-1", "2026-06-14")
  })
}

test "with an unknown zone the server names the setting, and stops before it touches the database" {
  name = each("America/Los_Angles", "America", "+05:00", "../UTC")
  test_db.run(main, [], autostart: false, () => {
    ended = run_command("TIME_ZONE={name}")
    expect ended.exit_code == 2 and ended.stderr.contains("TIME_ZONE")
    expect test_db.rows("select tablename from pg_tables where schemaname = current_schema()")
      .is_empty()
  })
}
