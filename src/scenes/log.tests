// What the log says of changes and removals.
import random
import tasks
import server/scenarios { Checkpoint, TestClient, checkpoint }
import server/test_db
import /src/main { with_server }
import ./helpers/callers { add_client, add_staff, admin, id_of, under_key, with_key }
import ./helpers/replies { expect_refusal }
import ./helpers/requests { add_example, quote, revalue, surrender, void, withdraw }

with main

// Each line, from its kind of change on.
fn logged_changes(since: Checkpoint) -> List<Text> {
  since.log_lines().filter_map(line => line.cut_text("saved: ").1.map(rest => copy rest))
}

test "the log says who voided a deposit and who surrendered, but not of a repeat or a refusal" {
  with_server(() => {
    (boss, ann) = (admin(), add_staff("ann"))
    add_example(boss, "A-1")
    key = add_client(boss, "planner").text_at("key")
    since = checkpoint()
    for _ in 0..2 { expect void(ann, "A-1", 2).status() == 200 }
    expect_refusal(withdraw(ann, "A-1", "10000.01"), 409, "over_balance")
    for _ in 0..2 {
      expect surrender(under_key(ann, "s-1"), "A-1", on: "2026-12-01").status() == 201
    }

    expect logged_changes(since) == [
      "void contract A-1 deposit 2 by ann {id_of("ann")}",
      "surrender contract A-1 withdrawal 1 by ann {id_of("ann")}",
    ]

    expect boss.delete("/clients/1/keys/{key}").status() == 404
    expect not since.was_logged(key)
  })
}

test "an unusual name is logged in quotes" {
  with_server(() => {
    ann = add_staff("Ann Lee")
    add_example(ann, "A-1")
    since = checkpoint()
    expect revalue(ann, "A-1", "18000").status() == 201
    expect logged_changes(since)
      == ["valuation contract A-1 valuation 1 by \"Ann Lee\" {id_of("Ann Lee")}"]
  })
}

// Every change that the database holds, in the log's words.
fn saved_changes() -> List<Text> {
  test_db.rows("""
    select concat_ws(' ', kind, 'contract', contract_id, entry, number) from (
      select 'deposit' kind, 'deposit' entry, contract_id, number from deposit
      union all select 'void', 'deposit', contract_id, number from deposit where voided
      union all select 'valuation', 'valuation', contract_id, number from valuation
      union all select case when surrender then 'surrender' else 'withdrawal' end, 'withdrawal',
        contract_id, number from withdrawal) changes
    """)
    .filter_map(row => row[0])
}

// Some are always refused, and others are as the history goes on.
const attempts = [
  ("deposits", `{"amount":100}`),
  ("deposits", `{"amount":100,"paid_on":"2030-01-01"}`),
  ("deposits/1/void", ""),
  ("deposits/2/void", ""),
  ("deposits/3/void", ""),
  ("valuations", `{"value":9000}`),
  ("valuations", `{"value":-1}`),
  ("withdrawals", `{"gross":1}`),
  ("withdrawals", `{"gross":12000}`),
  ("surrender", `{"gross":9000}`),
]

test "whoever sends whatever, and however often, the log gains just the changes that are saved" {
  set_time_limit(5m)
  with_server(() => {
    names = ["admin", "ann", "bo"]
    senders = [admin(), add_staff("ann"), add_staff("bo")]
    var draws = random.new(1), kinds = Set<Text>()
    for id in ["A-1", "A-2", "A-3", "A-4", "A-5", "A-6"] {
      add_example(senders[0], id)
      for _ in 0..25 {
        (path, body) = attempts[draws.below(attempts.size)]
        (at, has_key) = (draws.below(3), draws.below(2) == 0)
        sender = if has_key { under_key(senders[at], "{id} {path}") } else { copy senders[at] }
        (since, before) = (checkpoint(), saved_changes())
        _ = tasks.map_index(1 + draws.below(2), _ => sender.post("/contracts/{id}/{path}", body))

        added = saved_changes().filter(change => not before.has(change))
        expect logged_changes(since).sorted()
          == added.map(change => "{change} by {names[at]} {id_of(names[at])}").sorted()
        for change in added { kinds.add(change.cut(' ').0) }
      }
    }

    expect kinds.size == 5
  })
}

test "whatever fails, a change is logged only if it's saved, and at most once, but always if it's answered" {
  set_time_limit(5m)
  with_server(() => {
    staff = admin()
    add_example(staff, "A-1")
    since = checkpoint()
    first = simulate(() => surrender(under_key(staff, "k"), "A-1", on: "2026-12-01"))

    is_saved = staff.get("/contracts/A-1").json_at("surrendered_on") != "null"
    lines = logged_changes(since).size
    expect lines <= if is_saved { 1 } else { 0 }
    expect lines == 1 or first.end is not :status(201)

    expect surrender(under_key(staff, "k"), "A-1", on: "2026-12-01").status() == 201
    expect logged_changes(since).size == if is_saved { lines } else { 1 }
  })
}

// ## Removals

// The paths by which an admin would repeat the removals that the log names.
fn logged_removals(since: Checkpoint) -> List<Text> {
  since.log_lines().filter_map(line => match line.words().list() {
    [.., id, "was", "removed"] => "/staff/{id}"
    [.., "key", id, "of", "client", client, "was", "revoked"] => "/clients/{client}/keys/{id}"
    else => none
  })
}

// Tries each removal with every id, name and secret that an admin might put in its path.
test "a removal is reported as done, and logged, just when it shuts out the one that it names" {
  with_server(() => {
    boss = admin()
    add_example(boss, "A-1")
    var callers: List<TestClient> = [add_staff("ann")]
    ann_id = boss.get("/staff").text_at("items.1.id")
    var removals: List<Text> = ["/staff/{ann_id}"], words: List<Text> = [ann_id, "ann", "live"]
    for at, name in ["planner", "ledger"] {
      made = add_client(boss, name)
      callers.push(with_key(name, made.text_at("key")))
      removals.push("/clients/{at + 1}/keys/{made.text_at("id")}")
      words.append([made.text_at("id"), made.text_at("id").first_bytes(8), made.text_at("key")])
    }

    var removed = Set<Text>()
    for _ in 0..2 {
      for folder in ["/clients/3/keys", "/clients/2/keys", "/clients/1/keys", "/staff"] {
        for word in words {
          path = "{folder}/{word}"
          names_someone = removals.has(path) and not removed.has(path)
          since = checkpoint()
          expect boss.delete(path).status() == if names_someone { 204 } else { 404 }
          expect logged_removals(since) == if names_someone { [path] } else { [] }
          removed.add(path)
          for at, caller in callers {
            expect quote(caller, "A-1", "1").status()
              == if removed.has(removals[at]) { 401 } else { 200 }
          }
        }
      }
    }
  })
}
