// What day it is, around midnight and in each time zone.
import time { Date }
import server/scenarios { Reply, TestClient, move_clock, start }
import /src/dates { date }
import /src/main { with_server }
import ./helpers/callers { admin }
import ./helpers/holding { overtaken_change, overtaken_read }
import ./helpers/replies { expect_closed_on, expect_refusal }
import ./helpers/requests {
  add_contract, add_example, deposit, quote, revalue, surrender, surrender_quote, withdraw,
}

with main

// ## Midnight

// Sets the clock to 23:59 on 2027-03-01, and returns a session that lasts into the next day.
fn staff_before_midnight() -> TestClient {
  move_clock(14h + 59m)
  admin()
}

fn withdraw_after_midnight(staff: TestClient) -> Reply {
  move_clock(2m)
  withdraw(staff, "A-1", "1500")
}

test "a quote with no date isn't refused when the next day's withdrawal overtakes it" {
  with_server(() => {
    staff = staff_before_midnight()
    add_example(staff, "A-1")
    reply = overtaken_read(() => quote(staff, "A-1", "2000"), () => withdraw_after_midnight(staff))
    expect reply.status() == 200
    expect reply.text_at("on") == "2027-03-02" and reply.json_at("charge") == "60.00"
  })
}

test "a change with no date isn't refused when the next day's withdrawal overtakes it" {
  (entries, body, dated) = each(
    ("deposits", `{"amount":100}`, "paid_on"),
    ("withdrawals", `{"gross":100}`, "taken_on"),
    ("valuations", `{"value":100}`, "valued_on"),
    ("surrender", "\{}", "taken_on"),
  )

  with_server(() => {
    staff = staff_before_midnight()
    add_example(staff, "A-1")
    reply = overtaken_change(
      () => staff.post("/contracts/A-1/{entries}", body),
      () => withdraw_after_midnight(staff),
    )

    expect reply.status() == 201
    expect reply.text_at(dated) == "2027-03-02"
  })
}

// ## Time zones

fn set_clock(to: Str) {
  move_clock((time.parse(to) else panic("it's a time")) - Clock.now())
}

test "at 6 pm in Los Angeles it's still today, though not if the zone is unset" {
  with_server(() => {
    set_clock("2026-06-15T01:00:00Z")
    staff = admin()
    add_example(staff, "A-1")
    in_utc = quote(staff, "A-1", "12000")
    expect in_utc.text_at("on") == "2026-06-15" and in_utc.json_at("charge") == "335.00"

    start(["TIME_ZONE=America/Los_Angeles"])
    evening = quote(staff, "A-1", "12000")
    expect evening.text_at("on") == "2026-06-14"
    expect evening.json_at("draws.0.rate") == "0.040000" and evening.json_at("charge") == "435.00"
    early = withdraw(staff, "A-1", "12000", on: "2026-06-15")
    expect_refusal(early, 422, "in_future")

    set_clock("2026-06-15T07:00:00Z")
    expect quote(staff, "A-1", "12000").body == in_utc.body
  })
}

// Has every route that goes by today's date show which day that is.
fn expect_today(staff: TestClient, today: Date) {
  tomorrow = today.plus_days(1) else panic("it has a next day")
  expect quote(staff, "A-1", "1").text_at("on") == "{today}"
  expect surrender_quote(staff, "A-1").text_at("on") == "{today}"
  expect deposit(staff, "A-1", "1").text_at("paid_on") == "{today}"
  expect withdraw(staff, "A-1", "1").text_at("taken_on") == "{today}"
  expect revalue(staff, "A-1", "100").text_at("valued_on") == "{today}"
  expect staff.get("/contracts/A-1").text_at("valued_on") == "{today}"
  expect add_contract(staff, "{today}", issued_on: "{today}").status() == 201

  for early in [
    add_contract(staff, "B-1", issued_on: "{tomorrow}"),
    deposit(staff, "A-1", "1", on: "{tomorrow}"),
    revalue(staff, "A-1", "1", on: "{tomorrow}"),
    surrender(staff, "A-1", on: "{tomorrow}"),
    withdraw(staff, "A-1", "1", on: "{tomorrow}"),
  ] {
    expect_refusal(early, 422, "in_future")
  }
}

test "every route's day turns at the zone's midnight, on either side of UTC and of summer time" {
  (name, day, begins) = each(
    ("UTC", "2027-03-03", "2027-03-03T00:00:00Z"),
    ("America/Los_Angeles", "2027-03-14", "2027-03-14T08:00:00Z"),
    ("America/Los_Angeles", "2027-03-15", "2027-03-15T07:00:00Z"),
    ("Pacific/Pago_Pago", "2028-02-29", "2028-02-29T11:00:00Z"),
    ("Asia/Kathmandu", "2027-03-03", "2027-03-02T18:15:00Z"),
    ("Pacific/Kiritimati", "2028-01-01", "2027-12-31T10:00:00Z"),
  )

  with_server(() => {
    start(["TIME_ZONE={name}"])
    set_clock(begins)
    move_clock(-1m)
    staff = admin()
    add_example(staff, "A-1")
    expect_today(staff, date(day).plus_days(-1) else panic("it has an eve"))
    set_clock(begins)
    expect_today(staff, date(day))
  })
}

test "after a move to an earlier zone, a withdrawal keeps its date and its contract waits for it" {
  with_server(() => {
    set_clock("2026-06-15T01:00:00Z")
    staff = admin()
    add_example(staff, "A-1")
    taken = withdraw(staff, "A-1", "2000")
    expect taken.text_at("taken_on") == "2026-06-15"

    start(["TIME_ZONE=America/Los_Angeles"])
    expect staff.get("/contracts/A-1/withdrawals").json_at("items.0") == taken.body
    expect withdraw(staff, "A-1", "1").text_at("code") == "before_last_withdrawal"
    expect quote(staff, "A-1", "1").text_at("code") == "before_last_withdrawal"
    set_clock("2026-06-15T07:00:00Z")
    expect withdraw(staff, "A-1", "1").text_at("taken_on") == "2026-06-15"
  })
}

test "after a move to an earlier zone, a contract that was surrendered tomorrow is still empty" {
  with_server(() => {
    set_clock("2026-06-15T01:00:00Z")
    staff = admin()
    add_example(staff, "A-1")
    expect surrender(staff, "A-1", on: "2026-06-15").status() == 201

    start(["TIME_ZONE=America/Los_Angeles"])
    expect staff.get("/contracts/A-1").json_at("account_value") == "0.00"
    expect_closed_on(staff, "A-1", "2026-06-14")
  })
}
