// A change that's sent again is recorded once.
import tasks
import server/scenarios { move_clock }
import /src/main { restart, with_server }
import ./helpers/callers { add_staff, add_tool, admin, under_key }
import ./helpers/replies { expect_fields, expect_refusal }
import ./helpers/requests {
  add_contract, add_example, deposit, distinct_changes, quote, surrender, surrender_quote, value_on,
  void, withdraw,
}
import ./helpers/rows { count_entries }

with main

test "a deposit that's retried within a day is recorded once" {
  with_server(() => {
    _ = add_contract(admin(), "A-1")
    first = deposit(under_key(admin(), "k"), "A-1", "100", on: "2027-03-01")
    move_clock(23h + 59m)
    expect deposit(under_key(admin(), "k"), "A-1", "100", on: "2027-03-01").body == first.body
    expect admin().get("/contracts/A-1/deposits").int_at("items.size") == 1
  })
}

test "a colleague's retry gets the first reply, and a client's key gets none of it" {
  with_server(() => {
    (boss, ann, bo) = (admin(), add_staff("ann"), add_staff("bo"))
    add_example(boss, "A-1")
    first = withdraw(under_key(ann, "w-1"), "A-1", "4000", on: "2026-12-01")
    expect first.status() == 201 and first.int_at("number") == 1
    expect first.json_at("free") == "1500.00" and first.json_at("charge") == "75.00"
    for colleague in [bo, boss] {
      again = withdraw(under_key(colleague, "w-1"), "A-1", "4000", on: "2026-12-01")
      expect again.status() == 201 and again.body == first.body
    }

    other = withdraw(under_key(bo, "w-1"), "A-1", "1.00")
    expect_refusal(other, 409, "key_reused")

    tool = add_tool(boss, "planner")
    refused = withdraw(under_key(tool, "w-1"), "A-1", "4000", on: "2026-12-01")
    expect refused.status() == 401
    expect refused.body == withdraw(tool, "A-1", "4000", on: "2026-12-01").body
    expect boss.get("/contracts/A-1/withdrawals").int_at("items.size") == 1
  })
}

test "colleagues who send one deposit at the same moment add it once" {
  with_server(() => {
    staff = [add_staff("ann"), add_staff("bo")]
    add_example(staff[0], "A-1")
    replies = tasks.map_index(2, at => deposit(under_key(staff[at], "d-1"), "A-1", "100"))
    expect replies.all(reply => reply.status() == 201 and reply.int_at("number") == 3)
    expect staff[0].get("/contracts/A-1/deposits").int_at("items.size") == 3
  })
}

test "whoever sends whatever under a used key, it gets the first reply or 409, and adds nothing" {
  with_server(() => {
    senders = [admin(), add_staff("ann"), add_staff("bo")]
    for id in ["A-1", "A-2"] { add_example(senders[0], id) }
    var entries = count_entries()
    for sender in senders {
      for (path, body) in distinct_changes {
        key = "key {entries}"
        first = under_key(sender, key).post(path, body)
        expect first.status() == 201
        entries += 1

        for retrier in senders {
          for (next_path, next_body) in distinct_changes {
            next = under_key(retrier, key).post(next_path, next_body)
            if next_path == path and next_body == body {
              expect next.status() == 201 and next.body == first.body
            } else {
              expect_refusal(next, 409, "key_reused")
            }
          }
        }

        expect count_entries() == entries
      }
    }
  })
}

test "a first reply is kept for a day, through a restart, a later draw and its sender's removal" {
  with_server(() => {
    (boss, ann) = (admin(), add_staff("ann"))
    _ = add_contract(boss, "A-1")
    first = deposit(under_key(ann, "k"), "A-1", "100")
    expect withdraw(boss, "A-1", "100").status() == 201
    expect boss.delete("/staff/{boss.get("/staff").text_at("items.1.id")}").status() == 204
    restart()

    move_clock(23h + 59m)
    expect deposit(under_key(admin(), "k"), "A-1", "100").body == first.body
    move_clock(2m)
    expect deposit(under_key(admin(), "k"), "A-1", "100").int_at("number") == 2
  })
}

test "a refusal doesn't use up its key, a retry may be laid out anew, and a key can't be empty" {
  with_server(() => {
    staff = admin()
    add_example(staff, "A-1")
    (retrying, path) = (under_key(staff, "k"), "/contracts/A-1/withdrawals")
    expect withdraw(retrying, "A-1", "20000").text_at("code") == "over_balance"
    first = retrying.post(path, `{"gross":100,"taken_on":"2027-03-01"}`)
    again = retrying.post(path, `{ "taken_on": "2027-03-01", "gross": 100.00 }`)
    expect again.body == first.body and again.header("x-already-done") == "1"

    empty = withdraw(under_key(staff, " "), "A-1", "100")
    expect_refusal(empty, 400, "odd_key")
    expect staff.get(path).int_at("items.size") == 1
  })
}

// ## Retries after a failure

// This runs many times, and loses a different reply inside `simulate` each time.
test "a retry doesn't withdraw twice, even if a reply is lost" {
  with_server(() => {
    staff = admin()
    add_example(staff, "A-1")
    retrying = under_key(staff, "k")
    _ = simulate(only: [:lost_reply], () => withdraw(retrying, "A-1", "2000"))
    expect withdraw(retrying, "A-1", "2000").json_at("charge") == "15.00"
    expect staff.get("/contracts/A-1/withdrawals").int_at("items.size") == 1
  })
}

// Until the retry, the withdrawal may or may not have been saved, and quotes have to go by which.
test "whatever fails, a withdrawal is saved whole and once, and its old quote isn't sent" {
  set_time_limit(5m)
  with_server(() => {
    staff = admin()
    add_example(staff, "A-1")
    expect quote(staff, "A-1", "2000").json_at("charge") == "15.00"
    retrying = under_key(staff, "k")
    first = simulate(() => withdraw(retrying, "A-1", "2000"))

    is_saved = staff.get("/contracts/A-1/withdrawals").int_at("items.size") == 1
    expect is_saved or first.end is not :status(201)
    expect quote(staff, "A-1", "2000").json_at("charge") == if is_saved { "60.00" } else { "15.00" }

    expect withdraw(retrying, "A-1", "2000").int_at("number") == 1
    expect staff.get("/contracts/A-1/deposits").json_at("items.0.drawn") == "500.00"
    expect quote(staff, "A-1", "2000").json_at("charge") == "60.00"
  })
}

test "whatever fails, a surrender is saved whole and once, and its old quote isn't sent" {
  set_time_limit(5m)
  with_server(() => {
    staff = admin()
    add_example(staff, "A-1")
    expect surrender_quote(staff, "A-1", on: "2026-12-01").status() == 200
    first = simulate(() => surrender(under_key(staff, "k"), "A-1", on: "2026-12-01"))

    is_saved = staff.get("/contracts/A-1").json_at("surrendered_on") != "null"
    expect is_saved or first.end is not :status(201)
    expect surrender_quote(staff, "A-1", on: "2026-12-01").status()
      == if is_saved { 409 } else { 200 }

    again = surrender(under_key(staff, "k"), "A-1", on: "2026-12-01")
    expect_fields(again, [("number", "1"), ("gross", "15000.00"), ("charge", "545.00")])
    expect staff.get("/contracts/A-1/deposits").json_at("items.1.drawn") == "3500.00"
  })
}

test "whatever fails, a void can be sent again, and the quote from before it isn't sent" {
  set_time_limit(5m)
  with_server(() => {
    staff = admin()
    add_example(staff, "A-1")
    expect value_on(staff, "A-1", "2026-12-01") == "15000.00"
    first = simulate(() => void(staff, "A-1", 2))

    is_saved = staff.get("/contracts/A-1/deposits").json_at("items.1.voided") == "true"
    expect is_saved or first.end is not :status(200)
    expect value_on(staff, "A-1", "2026-12-01") == if is_saved { "10000.00" } else { "15000.00" }

    expect void(staff, "A-1", 2).status() == 200
    expect value_on(staff, "A-1", "2026-12-01") == "10000.00"
  })
}
