// Rows that are edited by hand, and those that an older version left.
import sql
import /src/main { with_server, with_server_from_before }
import ./helpers/callers { admin }
import ./helpers/replies { expect_fields, expect_refusal }
import ./helpers/requests {
  add_example, revalue, surrender, surrender_quote, value_on, void, withdraw,
}
import ./helpers/rows { run_sql }

with main

test "a history that doesn't add up takes no change" {
  with_server(() => {
    staff = admin()
    add_example(staff, "A-1")
    run_sql("update deposit set drawn = 0.01 where number = 1")

    expect withdraw(staff, "A-1", "100").status() == 500
    expect staff.get("/contracts/A-1/withdrawals").int_at("items.size") == 0
  })
}

test "the database refuses to rewrite a history" {
  with_server(() => {
    staff = admin()
    add_example(staff, "A-1")
    _ = withdraw(staff, "A-1", "2000")
    _ = revalue(staff, "A-1", "13000")
    run_sql("update deposit set drawn = drawn")
    expect run_sql("update contract set free_rate = 1") fails _
    expect run_sql("update withdrawal set charge = 0") fails _
    expect run_sql("delete from withdrawal") fails _
    expect run_sql("insert into withdrawal values ('A-1', 2, '2027-03-01', 0, 0, '[]', 0)") fails _
    expect run_sql("update valuation set value = 0") fails _
    expect run_sql("delete from valuation") fails _
    expect run_sql("delete from deposit") fails _
    expect run_sql("update deposit set drawn = 0") fails _
    expect run_sql("update deposit set drawn = amount + 1") fails _
    expect run_sql("update deposit set amount = amount + 1") fails _
    expect run_sql("update deposit set schedule = '[]'") fails _
    expect run_sql("update deposit set number = number + 2") fails _
    expect run_sql("update deposit set paid_on = '2020-01-01'") fails _
    expect run_sql("update deposit set voided = true where number = 1") fails _
    run_sql("update deposit set voided = true where number = 2")
    expect run_sql("update deposit set voided = false") fails _
    expect run_sql("update deposit set valuations_before_void = 1 where number = 2") fails _
    expect run_sql("update deposit set drawn = 1 where number = 2") fails _
  })
}

// ## Upgrades

test "a database from before valuations keeps its withdrawals, and its contracts can be surrendered" {
  inserts: [Sql] = [
    "insert into contract values ('A-1', '2019-06-15', 0.1, '[]')",
    "insert into deposit values ('A-1', 1, '2019-06-15', 1000, 0, '[]')",
    "insert into withdrawal values ('A-1', 1, '2020-01-01', 100, 100, '[]', 0)",
  ]

  with_server_from_before("create table valuation", inserts, () => {
    staff = admin()
    expect staff.get("/contracts/A-1/withdrawals").json_at("items.0")
      == `{"number":1,"taken_on":"2020-01-01","gross":100.00,"free":100.00,"draws":[],"earnings":0.00,"charge":0.00,"surrender":false}`
    expect_fields(surrender(staff, "A-1", on: "2026-12-01"), [("number", "2"), ("gross", "900.00")])
  })
}

test "a database from before voids keeps its deposits, and those that nothing depends on can be voided" {
  inserts: [Sql] = [
    "insert into contract values ('A-1', '2019-06-15', 0.1, '[]')",
    "insert into deposit select 'A-1', n, '2020-01-01', 1000, 0, '[]' from generate_series(1, 3) n",
    "insert into withdrawal values ('A-1', 1, '2020-01-01', 200, 200, '[]', 0)",
  ]

  with_server_from_before("add column voided", inserts, () => {
    staff = admin()
    expect staff.get("/contracts/A-1/deposits").json_at("items.0")
      == `{"number":1,"paid_on":"2020-01-01","amount":1000.00,"drawn":0.00,"schedule":[],"voided":false}`
    expect_refusal(void(staff, "A-1", 2), 409, "deposit_used")
    expect void(staff, "A-1", 3).status() == 200
    expect value_on(staff, "A-1", "2020-01-01") == "1800.00"
  })
}

test "a void from before there were doubts puts no valuation in doubt, even if it's repeated" {
  inserts: [Sql] = [
    "insert into contract values ('A-1', '2019-06-15', 0.1, '[]')",
    "insert into deposit select 'A-1', n, '2020-01-01', 1000, 0, '[]', n = 1 from generate_series(1, 2) n",
    "insert into valuation values ('A-1', 1, '2021-01-01', 1200, 2, 0)",
  ]

  with_server_from_before("add column valuations_before_void", inserts, () => {
    staff = admin()
    expect void(staff, "A-1", 1).status() == 200
    expect value_on(staff, "A-1", "2021-01-01") == "1200.00"
    expect void(staff, "A-1", 2).status() == 200
    expect_refusal(surrender_quote(staff, "A-1", on: "2021-01-01"), 409, "needs_valuation")
  })
}
