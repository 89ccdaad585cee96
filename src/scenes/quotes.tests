// What a quote says, and how its query is read.
import server/scenarios { anonymous }
import /src/main { with_server }
import ./helpers/callers { add_tool, admin, under_key }
import ./helpers/replies { expect_draws, expect_fields, expect_refusal, expect_unknown_name }
import ./helpers/requests {
  add_contract, add_example, deposit, distinct_changes, quote, revalue, surrender_quote, withdraw,
}
import ./helpers/rows { count_entries }

with main

test "a quote saves nothing, and says what the withdrawal then costs" {
  with_server(() => {
    staff = admin()
    add_example(staff, "A-1", second_paid_on: "2026-05-01")
    quoted = quote(staff, "A-1", "12000")
    expect quoted.body
      == `{"on":"2027-03-01","gross":12000.00,"account_value":15000.00,"valued_on":null,"allowance_left":1500.00,"free":1500.00,"draws":[{"deposit":1,"paid_on":"2019-06-15","amount":10000.00,"completed_years":7,"rate":0.030000,"charge":300.00},{"deposit":2,"paid_on":"2026-05-01","amount":500.00,"completed_years":0,"rate":0.070000,"charge":35.00}],"earnings":0.00,"charge":335.00,"net":11665.00}`

    taken = withdraw(staff, "A-1", "12000")
    for field in ["gross", "free", "draws", "earnings", "charge"] {
      expect quoted.json_at(field) == taken.json_at(field)
    }
  })
}

test "each layer's charge is rounded down before the charges are added up" {
  with_server(() => {
    staff = admin()
    _ = add_contract(staff, "B-1", issued_on: "2026-01-01")
    for amount in ["100.14", "200"] { _ = deposit(staff, "B-1", amount, on: "2026-01-01") }
    quoted = quote(staff, "B-1", "230.29", on: "2026-12-01")
    expect_draws(quoted, [("100.14", "0.070000"), ("100.14", "0.070000")])
    expect_fields(quoted, [("draws.0.charge", "7.00"), ("draws.1.charge", "7.00")])
    expect_fields(quoted, [("free", "30.01"), ("charge", "14.00"), ("net", "216.29")])
  })
}

test "a quote that can't be given says why" {
  with_server(() => {
    staff = admin()
    add_example(staff, "A-1")
    for gross in ["", "0", "-5", "1.001", "ten"] {
      expect quote(staff, "A-1", gross).status() == 400
    }

    expect quote(staff, "A-1", "15000.01").contains("over_balance")
    expect quote(staff, "A-1", "1", on: "2019-06-14").contains("before_issue")
    expect quote(staff, "A-2", "1").status() == 404
    expect quote(anonymous(), "A-1", "1").status() == 401
  })
}

test "staff and keys get the quote for the whole account value, by no name but on" {
  with_server(() => {
    boss = admin()
    add_example(boss, "A-1")
    for asker in [copy boss, add_tool(boss, "planner")] {
      quoted = surrender_quote(asker, "A-1", on: "2026-12-01")
      expect_fields(quoted, [
        ("gross", "15000.00"),
        ("account_value", "15000.00"),
        ("valued_on", "null"),
        ("free", "1500.00"),
        ("earnings", "0.00"),
        ("charge", "545.00"),
        ("net", "14455.00"),
      ])
      expect_draws(quoted, [("10000.00", "0.030000"), ("3500.00", "0.070000")])
      expect quoted.body == quote(asker, "A-1", "15000", on: "2026-12-01").body

      expect_unknown_name(asker.get("/contracts/A-1/surrender-quote?gross=1"), "gross")
      expect_unknown_name(
        asker.get("/contracts/A-1/surrender-quote?on=soon&taken_on=2026-12-01"),
        "taken_on",
      )
      expect surrender_quote(asker, "A-1", on: "soon").status() == 400
    }
  })
}

test "a surrender quote can't be for a day before any entry, but may be for a future one" {
  with_server(() => {
    staff = admin()
    add_example(staff, "A-1")
    expect_refusal(surrender_quote(staff, "A-1", on: "2019-06-14"), 422, "before_issue")
    expect_refusal(surrender_quote(staff, "A-1", on: "2025-04-30"), 409, "before_last_entry")
    expect quote(staff, "A-1", "10000", on: "2025-04-30").status() == 200

    _ = withdraw(staff, "A-1", "1", on: "2026-01-01")
    _ = revalue(staff, "A-1", "0", on: "2026-11-30")
    expect_refusal(surrender_quote(staff, "A-1", on: "2025-04-30"), 409, "before_last_withdrawal")
    expect_refusal(surrender_quote(staff, "A-1", on: "2026-11-29"), 409, "before_last_entry")
    for day in ["2026-11-30", "9999-12-31"] {
      expect_fields(surrender_quote(staff, "A-1", on: day), [
        ("gross", "0.00"),
        ("draws", "[]"),
        ("net", "0.00"),
      ])
    }
  })
}

// ## Names and dates in a query

test "a quote with a misspelled date is refused, even if the right one is kept" {
  with_server(() => {
    boss = admin()
    add_example(boss, "A-1")
    for asker in [copy boss, add_tool(boss, "planner")] {
      expect_unknown_name(
        asker.get("/contracts/A-1/quote?gross=12000&taken_on=2030-01-01"),
        "taken_on",
      )
      expect quote(asker, "A-1", "12000", on: "2030-01-01").json_at("charge") == "25.00"
      expect_unknown_name(
        asker.get("/contracts/A-1/quote?gross=12000&on=2030-01-01&date=2030-01-01"),
        "date",
      )
    }
  })
}

// The names that other routes take, and each way to drop, double or capitalize a byte of a quote's.
fn likely_names() -> List<Text> {
  var names: List<Text> = ["gross", "on", "amount", "paid_on", "id", "limit", "on[]", "on ", "ón"]
  for name in ["gross", "on"] {
    for at in 0..name.size {
      (start, letter, end) = (name[..at], name[at..at + 1], name[at + 1..])
      for slip in ["", letter.repeat(2), letter.upper_ascii()] { names.push("{start}{slip}{end}") }
    }
  }

  names
}

test "a quote goes by all of its query, or names the part that it doesn't know" {
  with_server(() => {
    staff = admin()
    add_example(staff, "A-1")
    path = "/contracts/A-1/quote"
    for name in likely_names() {
      all_escaped = name.bytes.map(byte => "%{Int(byte).hex(2)}").join("")
      for sent in [name.percent_encode(), all_escaped] {
        as_gross = staff.get("{path}?{sent}=12000&on=2030-01-01")
        as_date = staff.get("{path}?gross=12000&{sent}=2030-01-01")
        match name {
          "gross" => expect as_gross.json_at("charge") == "25.00" and as_date.status() == 400
          "on" => expect as_date.json_at("charge") == "25.00" and as_gross.status() == 400
          else => {
            with_no_value = staff.get("{path}?gross=12000&on=2030-01-01&{sent}")
            for reply in [as_date, as_gross, with_no_value] { expect_unknown_name(reply, name) }
          }
        }
      }
    }
  })
}

test "an empty date in either quote is refused, and one that's left out is today" {
  with_server(() => {
    boss = admin()
    add_example(boss, "A-1")
    for asker in [copy boss, add_tool(boss, "planner")] {
      for path in ["quote?gross=12000", "surrender-quote"] {
        expect asker.get("/contracts/A-1/{path}").text_at("on") == "2027-03-01"
      }

      for path in ["quote?gross=12000&on=", "surrender-quote?on=", "surrender-quote?on"] {
        refused = asker.get("/contracts/A-1/{path}")
        expect refused.status() == 400 and refused.text_at("field") == "on"
      }
    }
  })
}

test "however on is filled in, a quote is for the day that it spells, or is refused" {
  with_server(() => {
    staff = admin()
    add_example(staff, "A-1")
    day = "2026-12-01"
    var spellings: List<Text> = [
      "on",
      "%6Fn=",
      "on=%20",
      "on=+",
      "on=null",
      "on=&on=",
      "on&on={day}",
      "on={day}&on=",
    ]
    for size in 0..=day.size { spellings.push("on={day[..size]}") }

    for spelling in spellings {
      for path in [
        "quote?gross=1&{spelling}",
        "quote?{spelling}&gross=1",
        "surrender-quote?{spelling}",
      ] {
        reply = staff.get("/contracts/A-1/{path}")
        if spelling == "on={day}" {
          expect reply.text_at("on") == day
        } else {
          expect (path, reply.status()) == (path, 400) and reply.text_at("field") == "on"
        }
      }
    }
  })
}

test "a change refuses any name in its query, even in a retry or with a bad body" {
  with_server(() => {
    staff = admin()
    for id in ["A-1", "A-2"] { add_example(staff, id) }
    for at, (path, body) in distinct_changes {
      retrying = under_key(staff, "key {at}")
      expect retrying.post("{path}?", body).status() == 201
      entries = count_entries()
      for name in ["taken_on", "paid_on", "valued_on", "on", "gross"] {
        expect_unknown_name(staff.post("{path}?{name}=2026-01-01", body), name)
        expect_unknown_name(retrying.post("{path}?{name}", body), name)
        expect_unknown_name(staff.post("{path}?{name}=1", "[]"), name)
      }

      expect count_entries() == entries
    }
  })
}
