// Logging in, and adding and removing staff and admins.
import tasks
import server/db { Db }
import server/scenarios { TestClient, anonymous, as_user, wait }
import server/test_db
import /src/main { restart, with_server }
import ./helpers/callers {
  add_client, add_staff, admin, log_in, name_and_password, path_of, with_key,
}
import ./helpers/requests { add_contract, add_example, quote }
import ./helpers/rows { run_sql }

with main

test "only an admin adds and removes staff, and a removal ends their session" {
  with_server(() => {
    (boss, ann) = (admin(), add_staff("ann"))
    id = boss.get("/staff").text_at("items.1.id")
    expect ann.post("/staff", name_and_password("bo")).status() == 403
    expect ann.get("/staff").status() == 403 and ann.delete("/staff/{id}").status() == 403
    expect add_contract(ann, "A-1").status() == 201

    expect boss.delete("/staff/{id}").status() == 204
    expect add_contract(ann, "A-2").status() == 401
  })
}

test "a session ends at a new password, at logout and after 12 hours" {
  with_server(() => {
    ann = add_staff("ann")
    changed =
      ann.put("/password", `{"old_password":"ann's password","new_password":"a better one"}`)
    expect changed.status() == 200 and add_contract(ann, "A-1").status() == 401
    expect anonymous().post("/login", name_and_password("ann")).status() == 401

    again = as_user("ann").with_login(changed)
    expect again.post("/logout", "").status() == 204 and add_contract(again, "A-1").status() == 401

    boss = admin()
    wait(11h + 59m)
    expect boss.get("/staff").status() == 200
    wait(2m)
    expect boss.get("/staff").status() == 401
  })
}

// ## Replacing an admin

// Starts the server again with this ADMIN_NAME.
fn restart_with_admin(name: Str) {
  restart(["ADMIN_NAME={name}", "ADMIN_PASSWORD={name}'s password"])
}

fn add_admin(name: Str) -> TestClient {
  restart_with_admin(name)
  log_in(name)
}

test "a new ADMIN_NAME adds an admin, who can shut out the first but not the keys that it made" {
  with_server(() => {
    (first, ann, zoe) = (admin(), add_staff("ann"), add_admin("zoe"))
    add_example(first, "A-1")
    made = add_client(first, "planner")
    tool = with_key("planner", made.text_at("key"))

    expect zoe.delete(path_of("admin")).status() == 204
    expect first.get("/staff").status() == 401
    expect anonymous().post("/login", name_and_password("admin")).status() == 401
    restart_with_admin("admin")
    expect first.get("/staff").status() == 401
    expect anonymous().post("/login", name_and_password("admin")).status() == 401

    expect quote(tool, "A-1", "2000").status() == 200
    expect zoe.delete("/clients/1/keys/{made.text_at("id")}").status() == 204
    expect quote(tool, "A-1", "2000").status() == 401

    for caller in [zoe, ann] { expect caller.delete(path_of("zoe")).status() == 403 }
  })
}

// ## Removals that race

fn create_hold_function() {
  run_sql("""
    create function hold() returns trigger language plpgsql as $$ begin
      perform pg_advisory_xact_lock_shared(1);
      return coalesce(new, old);
    end $$
    """)
}

fn hold_lock_for(span: Duration) {
  with db.Pool = db.new_pool(), Db = test_db.of_scene() {
    db.transaction_no_retry(tx => {
      _ = tx.execute_and_count("select pg_advisory_xact_lock(1)")
      wait(span)
    })
  }
}

// Runs `requests`. For their first second, a write waits if it sets off the trigger function
// `hold`.
fn while_holding<R: Owned>(requests: fn() -> R) -> R {
  (_, replies) = tasks.all(
    () => hold_lock_for(1500ms),
    () => {
      wait(500ms)
      requests()
    },
  )

  replies
}

// Three admins each remove their target, one after another in this order. Returns each one's
// status, and who remains.
fn removals_in_turn(targets: [Int], order: [Int]) -> (List<Int>, List<Bool>) {
  var statuses = List.filled(3, 0), remains = List.filled(3, true)
  for caller in order {
    target = targets[caller]
    if not remains[caller] {
      statuses[caller] = 401
    } else if target == caller {
      statuses[caller] = 403
    } else {
      statuses[caller] = if remains[target] { 204 } else { 404 }
      remains[target] = false
    }
  }

  (statuses, remains)
}

test "admins who remove each other at the same moment take turns, so one remains" {
  set_time_limit(5m)

  // These are all the shapes that it can take, such as a pair and a ring.
  targets = each([0, 1, 2], [0, 1, 0], [0, 0, 0], [0, 0, 1], [1, 0, 2], [1, 0, 0], [1, 2, 0])
  orders = [[0, 1, 2], [0, 2, 1], [1, 0, 2], [1, 2, 0], [2, 0, 1], [2, 1, 0]]
  with_server(() => {
    admins = [admin(), add_admin("yan"), add_admin("zoe")]
    paths = [path_of("admin"), path_of("yan"), path_of("zoe")]
    create_hold_function()
    run_sql("create trigger held before delete on st_member for each row execute function hold()")

    statuses = while_holding(() => {
      tasks.map_index(3, at => Int(admins[at].delete(paths[targets[at]]).status()))
    })

    remains = admins.map(caller => caller.get("/staff").status() == 200)
    expect remains.has(true)
    expect orders.any(order => removals_in_turn(targets, order) == (statuses, remains))
  })
}

fn count_rows() -> Text? {
  test_db.rows("""
    select concat_ws(' ', (select count(*) from contract), (select count(*) from deposit),
      (select count(*) from withdrawal), (select count(*) from valuation),
      (select count(*) from client), (select count(*) from st_key),
      (select count(*) from st_member))
    """)[0][0]
}

test "once an admin's removal is answered, nothing of theirs that was under way is saved" {
  set_time_limit(5m)
  (path, body) = each(
    ("/contracts", `{"id":"A-2","issued_on":"2020-01-01","free_rate":0,"schedule":[]}`),
    ("/contracts/A-1/deposits", `{"amount":100}`),
    ("/contracts/A-1/withdrawals", `{"gross":100}`),
    ("/contracts/A-1/valuations", `{"value":100}`),
    ("/contracts/A-1/surrender", "\{}"),
    ("/clients", `{"name":"mine"}`),
    ("/clients/1/keys", `{"label":"mine","password":"admin's password"}`),
    ("/staff", `{"name":"mine","password":"a way back in"}`),
  )

  with_server(() => {
    (leaver, zoe) = (admin(), add_admin("zoe"))
    add_example(leaver, "A-1")
    _ = add_client(leaver, "planner")
    removal = path_of("admin")
    create_hold_function()
    run_sql("""
      do $$ declare name text; begin
        foreach name in array array['contract', 'deposit', 'withdrawal', 'valuation', 'client', 'st_key', 'st_member'] loop
          execute format('create trigger held before insert on %I for each row execute function hold()', name);
        end loop;
      end $$
      """)

    (under_way, when_removed) = while_holding(
      () => tasks.all(
        () => leaver.post(path, body),
        () => {
          wait(500ms)
          expect zoe.delete(removal).status() == 204
          count_rows()
        },
      )
    )

    expect under_way.status() == 201  // The removal waited for it.
    expect leaver.post(path, body).status() == 401
    expect count_rows() == when_removed
  })
}
