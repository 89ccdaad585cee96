// A quote is kept until its contract changes, and one from before a change is never sent.
import settings
import tasks
import zone { Zone }
import server/db { Db }
import server/owned
import server/scenarios { wait }
import server/test_db
import /src/access
import /src/main { with_server }
import /src/money { Usd }
import /src/storage
import ./helpers/callers { add_client, admin }
import ./helpers/holding { overtaken_read }
import ./helpers/replies { expect_refusal }
import ./helpers/requests {
  add_contract, add_example, deposit, quote, revalue, surrender, surrender_quote, void, withdraw,
}
import ./helpers/rows { run_sql }

with main

test "a deposit or a withdrawal drops the contract's quotes" {
  with_server(() => {
    staff = admin()
    add_example(staff, "A-1")
    expect quote(staff, "A-1", "2000").json_at("charge") == "15.00"
    _ = deposit(staff, "A-1", "1000")
    expect quote(staff, "A-1", "2000").json_at("charge") == "12.00"
    _ = withdraw(staff, "A-1", "1600")
    expect quote(staff, "A-1", "2000").json_at("charge") == "60.00"
  })
}

test "a quote is kept until its own contract changes" {
  with_server(() => {
    staff = admin()
    for id in ["A-1", "A-2"] { add_example(staff, id) }
    expect quote(staff, "A-1", "2000").json_at("charge") == "15.00"

    // The server isn't told of this edit, so only a quote that's worked out afresh shows it.
    run_sql("update deposit set drawn = amount where contract_id = 'A-1' and number = 1")

    expect withdraw(staff, "A-2", "100").status() == 201
    add_example(staff, "A-3")
    expect add_client(staff, "planner").status() == 201
    wait(1h)
    expect quote(staff, "A-1", "2000").json_at("charge") == "15.00"
    expect quote(staff, "A-1", "2000.01").json_at("charge") == "35.00"
  })
}

test "yesterday's quote isn't given on an anniversary" {
  with_server(() => {
    staff = admin()
    _ = add_contract(staff, "A-1", free_rate: "0", schedule: "[0.07, 0.06]")
    _ = deposit(staff, "A-1", "100", on: "2026-03-02")
    expect quote(staff, "A-1", "100").json_at("charge") == "7.00"
    expect quote(staff, "A-1", "100", on: "2028-03-02").json_at("charge") == "0.00"
    wait(15h)
    expect quote(admin(), "A-1", "100").json_at("charge") == "6.00"
  })
}

// ## Quotes that a change overtakes

test "an answer that's overtaken by a deposit or a withdrawal is worked out again" {
  with_server(() => {
    staff = admin()
    add_example(staff, "A-1")
    var charges = List<Text>()
    with db.Pool = db.new_pool(),
        Db = test_db.of_scene(),
        settings.Given = settings.give(Zone.new_utc()) {
      charge = storage.read_current(owned.any_tenant<access.OneContract>("A-1"), _ => {
        worked_out = quote(staff, "A-1", "2000").json_at("charge")
        charges.push(worked_out)
        if charges.size == 1 { _ = deposit(staff, "A-1", "1000") }
        if charges.size == 2 { _ = withdraw(staff, "A-1", "1600") }
        worked_out
      })

      expect charges == ["15.00", "12.00", "60.00"] and charge == "60.00"
    }
  })
}

test "the route doesn't send a quote that a deposit overtook" {
  with_server(() => {
    staff = admin()
    add_example(staff, "A-1")
    reply = overtaken_read(() => quote(staff, "A-1", "2000"), () => deposit(staff, "A-1", "1000"))
    expect reply.json_at("charge") == "12.00"
  })
}

test "the route doesn't send a quote that a withdrawal overtook" {
  with_server(() => {
    staff = admin()
    add_example(staff, "A-1")
    reply = overtaken_read(() => quote(staff, "A-1", "2000"), () => withdraw(staff, "A-1", "1500"))
    expect reply.json_at("charge") == "60.00"
  })
}

test "the route neither gives nor refuses a quote by a value that a valuation overtook" {
  (gross, value, status) = each(("12000", "9000", 409), ("17000", "18000", 200))
  with_server(() => {
    staff = admin()
    add_example(staff, "A-1")
    expect overtaken_read(() => quote(staff, "A-1", gross), () => revalue(staff, "A-1", value))
        .status()
      == status
  })
}

test "the route doesn't refuse a quote for want of a deposit that overtook it" {
  with_server(() => {
    staff = admin()
    add_example(staff, "A-1")
    reply = overtaken_read(() => quote(staff, "A-1", "16000"), () => deposit(staff, "A-1", "1000"))
    expect reply.status() == 200 and reply.json_at("charge") == "608.00"
  })
}

test "the route doesn't send a surrender quote that a valuation overtook" {
  with_server(() => {
    staff = admin()
    add_example(staff, "A-1")
    reply = overtaken_read(
      () => surrender_quote(staff, "A-1", on: "2027-03-01"),
      () => revalue(staff, "A-1", "9000"),
    )
    expect reply.json_at("gross") == "9000.00"
  })
}

test "the route doesn't send either kind of quote that a surrender overtook" {
  path = each("/contracts/A-1/quote?gross=1", "/contracts/A-1/surrender-quote")
  with_server(() => {
    staff = admin()
    add_example(staff, "A-1")
    reply = overtaken_read(() => staff.get(path), () => surrender(staff, "A-1", on: "2027-03-01"))
    expect_refusal(reply, 409, "surrendered")
  })
}

test "the route neither gives nor refuses a quote by a deposit whose void overtook it" {
  (path, status) = each(("quote?gross=12000", 409), ("surrender-quote?on=2025-04-30", 200))
  with_server(() => {
    staff = admin()
    add_example(staff, "A-1")
    reply = overtaken_read(
      () => staff.get("/contracts/A-1/{path}"),
      () => void(staff, "A-1", 2),
      status: 200,
    )
    expect reply.status() == status
  })
}

// With no allowance and a 100% rate on the first layer only, a quote's charge shows how much of
// that layer is left.
test "while withdrawals and quotes race, no quote is older than a withdrawal that was answered" {
  with_server(() => {
    staff = admin()
    _ = add_contract(staff, "A-1", free_rate: "0", schedule: "[1]")
    _ = deposit(staff, "A-1", "6")
    _ = staff.post("/contracts/A-1/deposits", `{"amount":100,"schedule":[]}`)
    _ = tasks.map_index(3, _ => {
      for _ in 0..2 {
        _ = quote(staff, "A-1", "50")
        withdrawn = withdraw(staff, "A-1", "1").int_at("number")
        charge = Usd.read(quote(staff, "A-1", "50").json_at("charge")) else panic("it's an amount")
        expect charge <= Usd(6 - withdrawn)
      }
    })
  })
}
