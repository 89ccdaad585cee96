// Recording and listing deposits.
import /src/main { restart, with_server }
import ./helpers/callers { admin }
import ./helpers/requests { add_contract, add_example, deposit }

with main

test "a deposit is dated today and gets the contract's schedule, unless it says otherwise" {
  with_server(() => {
    staff = admin()
    _ = add_contract(staff, "A-1", schedule: "[0.07]")
    expect staff.get("/contracts/A-1").text_at("issued_on") == "2019-06-15"
    expect deposit(staff, "A-1", "100.5").body
      == `{"number":1,"paid_on":"2027-03-01","amount":100.50,"drawn":0.00,"schedule":[0.070000],"voided":false}`
    own = staff.post("/contracts/A-1/deposits", `{"amount":1,"paid_on":"2020-01-01","schedule":[]}`)
    expect own.body
      == `{"number":2,"paid_on":"2020-01-01","amount":1.00,"drawn":0.00,"schedule":[],"voided":false}`

    restart()
    page = staff.get("/contracts/A-1/deposits?limit=1")
    expect staff.get("/contracts/A-1/deposits?after={page.text_at("next")}").json_at("items.0")
      == own.body
  })
}

test "a null date or schedule is taken for one that's left out" {
  with_server(() => {
    staff = admin()
    add_example(staff, "A-1")
    body = `{"amount": 100, "paid_on": null, "schedule": null}`
    added = staff.post("/contracts/A-1/deposits", body)
    expect added.status() == 201 and added.text_at("paid_on") == "2027-03-01"
    expect added.json_at("schedule") == staff.get("/contracts/A-1").json_at("schedule")
  })
}

test "a bad deposit is refused, and saves nothing" {
  with_server(() => {
    staff = admin()
    _ = add_contract(staff, "A-1")
    for amount in ["0", "-1", "0.001", "1000000000.01", "1e30", "null"] {
      expect deposit(staff, "A-1", amount).status() == 400
    }

    expect deposit(staff, "A-1", "1", on: "2027-02-29").status() == 400
    expect deposit(staff, "A-1", "1", on: "2027-03-02").contains("in_future")
    expect deposit(staff, "A-1", "1", on: "2019-06-14").contains("before_issue")
    expect deposit(staff, "A-2", "1").status() == 404
    expect staff.get("/contracts/A-1/deposits").int_at("items.size") == 0
  })
}
