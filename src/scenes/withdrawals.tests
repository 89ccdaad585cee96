// Recording and listing withdrawals, and the allowance that they use.
import server/scenarios { TestClient }
import server/test_db
import /src/main { with_server }
import ./helpers/callers { admin }
import ./helpers/replies { expect_cost, expect_draws, expect_fields, expect_refusal }
import ./helpers/requests {
  add_contract, add_example, deposit, quote, revalue, surrender_quote, void, withdraw,
}
import ./helpers/rows { run_sql }

with main

test "a withdrawal is saved with its draws, and changes only its own contract" {
  with_server(() => {
    staff = admin()
    for id in ["A-1", "A-2"] { add_example(staff, id, second_paid_on: "2026-05-01") }
    taken = withdraw(staff, "A-1", "12000")
    expect taken.json_at("free") == "1500.00" and taken.json_at("charge") == "335.00"
    expect taken.json_at("draws.1")
      == `{"deposit":2,"paid_on":"2026-05-01","amount":500.00,"completed_years":0,"rate":0.070000,"charge":35.00}`

    expect staff.get("/contracts/A-1/withdrawals").json_at("items.0") == taken.body
    expect staff.get("/contracts/A-1/deposits").json_at("items.1.drawn") == "500.00"
    expect withdraw(staff, "A-1", "3000.01").contains("over_balance")
    expect deposit(staff, "A-1", "1", on: "2027-02-28").contains("before_last_withdrawal")
    expect withdraw(staff, "A-2", "12000").body == taken.body
  })
}

test "a withdrawal is priced on the day that it names, which can't be in the future" {
  with_server(() => {
    staff = admin()
    add_example(staff, "A-1")
    early = withdraw(staff, "A-1", "2000", on: "2027-03-02")
    expect_refusal(early, 422, "in_future")
    expect withdraw(staff, "A-1", "2000", on: "2021-06-15").body
      == `{"number":1,"taken_on":"2021-06-15","gross":2000.00,"free":1000.00,"draws":[{"deposit":1,"paid_on":"2019-06-15","amount":1000.00,"completed_years":2,"rate":0.060000,"charge":60.00}],"earnings":0.00,"charge":60.00,"surrender":false}`

    late = withdraw(staff, "A-1", "1", on: "2021-06-14")
    expect_refusal(late, 409, "before_last_withdrawal")
    expect quote(staff, "A-1", "1", on: "2022-06-14").json_at("allowance_left") == "0.00"
    expect quote(staff, "A-1", "1", on: "2022-06-15").json_at("allowance_left") == "900.00"
  })
}

test "a withdrawal is saved with how many deposits came before it" {
  with_server(() => {
    staff = admin()
    add_example(staff, "A-1")
    for _ in 0..2 {
      expect withdraw(staff, "A-1", "100").status() == 201
      expect deposit(staff, "A-1", "100").status() == 201
    }

    counts = test_db.rows("select deposits_before from withdrawal order by number")
    expect counts.filter_map(row => row[0]) == ["2", "3"]
  })
}

// ## The allowance

// 100,000 is paid in, and 80,000 is taken out in the contract year that ends on 2025-01-14.
fn add_mostly_withdrawn(staff: TestClient) {
  expect add_contract(staff, "B-1", issued_on: "2020-01-15").status() == 201
  expect deposit(staff, "B-1", "100000", on: "2020-01-15").status() == 201
  taken = withdraw(staff, "B-1", "80000", on: "2024-03-01")
  expect taken.json_at("free") == "10000.00" and taken.json_at("charge") == "3500.00"
  expect_draws(taken, [("70000.00", "0.050000")])
}

test "premium that's drawn stops counting toward the allowance at the next anniversary" {
  with_server(() => {
    staff = admin()
    add_mostly_withdrawn(staff)
    quoted = quote(staff, "B-1", "10000", on: "2025-01-15")
    expect_cost(quoted, "3000.00", "350.00")
    expect_draws(quoted, [("7000.00", "0.050000")])
    expect quoted.json_at("net") == "9650.00"

    expect deposit(staff, "B-1", "20000.09", on: "2024-06-01").status() == 201
    expect_cost(quote(staff, "B-1", "10000", on: "2025-01-14"), "2000.00", "400.00")
    expect_cost(quote(staff, "B-1", "10000", on: "2025-01-15"), "5000.00", "250.00")
  })
}

test "premium that was withdrawn free stays in its layer, and is drawn ahead of a later deposit" {
  with_server(() => {
    staff = admin()
    _ = add_contract(staff, "B-1", issued_on: "2010-01-01")
    _ = deposit(staff, "B-1", "100000", on: "2010-01-01")
    for year in 2010..=2019 {
      expect withdraw(staff, "B-1", "10000", on: "{year}-06-01").json_at("free") == "10000.00"
    }

    _ = deposit(staff, "B-1", "100000", on: "2026-12-01")
    quoted = surrender_quote(staff, "B-1", on: "2026-12-02")
    expect_fields(quoted, [("gross", "100000.00"), ("free", "20000.00"), ("charge", "0.00")])
    expect_draws(quoted, [("80000.00", "0.000000")])
    expect quoted.int_at("draws.0.deposit") == 1
  })
}

test "a contract that has had more than its allowance has none left, and goes on working" {
  with_server(() => {
    staff = admin()
    add_mostly_withdrawn(staff)

    // Earlier versions allowed this, since they counted all the premium that was ever paid.
    run_sql("insert into withdrawal values ('B-1', 2, '2025-03-01', 10000, 10000, '[]', 0)")

    expect_cost(quote(staff, "B-1", "1000", on: "2025-04-01"), "0.00", "50.00")
    taken = withdraw(staff, "B-1", "1000", on: "2025-04-01")
    expect taken.json_at("free") == "0.00" and taken.json_at("charge") == "50.00"
    expect staff.get("/contracts/B-1/withdrawals").json_at("items.1")
      == `{"number":2,"taken_on":"2025-03-01","gross":10000.00,"free":10000.00,"draws":[],"earnings":0.00,"charge":0.00,"surrender":false}`

    next_year = quote(staff, "B-1", "5000", on: "2026-01-15")
    expect_cost(next_year, "2900.00", "84.00")
    expect_draws(next_year, [("2100.00", "0.040000")])

    // New premium has to make up the excess before any of it is free.
    expect deposit(staff, "B-1", "70010", on: "2025-05-01").status() == 201
    expect quote(staff, "B-1", "1000", on: "2025-05-01").json_at("allowance_left") == "1.00"

    // Voiding that premium brings the excess back.
    expect void(staff, "B-1", 2).status() == 200
    expect quote(staff, "B-1", "1000", on: "2025-05-01").json_at("allowance_left") == "0.00"
  })
}

test "drawn earnings don't come out of a later year's allowance" {
  with_server(() => {
    staff = admin()
    add_example(staff, "A-1")
    _ = revalue(staff, "A-1", "20000", on: "2025-06-01")
    taken = withdraw(staff, "A-1", "18000", on: "2025-06-01")
    expect_draws(taken, [("10000.00", "0.050000"), ("5000.00", "0.070000")])
    expect_fields(taken, [("free", "1500.00"), ("earnings", "1500.00"), ("charge", "850.00")])
    expect staff.get("/contracts/A-1/withdrawals").json_at("items.0") == taken.body

    _ = deposit(staff, "A-1", "10000", on: "2025-07-01")
    quoted = surrender_quote(staff, "A-1", on: "2025-07-01")
    expect_cost(quoted, "1000.00", "700.00")
    expect_draws(quoted, [("10000.00", "0.070000")])
    expect_fields(quoted, [("gross", "12000.00"), ("earnings", "1000.00")])
  })
}
