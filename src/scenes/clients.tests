// Clients and their keys.
import tasks
import server/scenarios { move_clock, wait }
import /src/main { with_server }
import ./helpers/callers { add_client, add_tool, admin, under_key, with_key }
import ./helpers/requests { add_example, quote }

with main

test "a key gets quotes until it's revoked" {
  with_server(() => {
    boss = admin()
    add_example(boss, "A-1")
    made = add_client(boss, "planner")
    tool = with_key("planner", made.text_at("key"))
    expect quote(tool, "A-1", "2000").json_at("charge") == "15.00"
    expect quote(with_key("forger", "quote_0123456789abcdef"), "A-1", "2000").status() == 401

    listed = boss.get("/clients/1/keys")
    expect listed.text_at("items.0.id") == made.text_at("id")
      and not listed.contains(made.text_at("key"))
    retrying = under_key(boss, "k")
    for _ in 0..2 {
      expect retrying.delete("/clients/1/keys/{made.text_at("id")}").status() == 204
    }

    expect quote(tool, "A-1", "2000").status() == 401
  })
}

test "revoking a key under the wrong client isn't reported as done" {
  with_server(() => {
    boss = admin()
    made = add_client(boss, "planner")
    _ = add_client(boss, "ledger")
    expect boss.delete("/clients/2/keys/{made.text_at("id")}").status() == 404
  })
}

test "a key outlasts its maker's password, and doesn't expire" {
  with_server(() => {
    boss = admin()
    add_example(boss, "A-1")
    tool = add_tool(boss, "planner")
    change = `{"old_password":"admin's password","new_password":"a better one"}`
    expect boss.put("/password", change).status() == 200
    move_clock(24h * 3_650)
    expect quote(tool, "A-1", "2000").status() == 200
  })
}

test "a key gets 6,000 quotes a minute, which doesn't hold up staff or another key" {
  set_time_limit(5m)
  with_server(() => {
    boss = admin()
    add_example(boss, "A-1")
    busy = add_tool(boss, "busy")
    other = add_tool(boss, "other")

    began = Clock.now()
    statuses = tasks.map_index(6_001, max_tasks: 8, _ => quote(busy, "A-1", "2000").status())
    expect statuses.count(status => status == 200) == 6_000 and statuses.has(429)
    expect quote(other, "A-1", "2000").status() == 200
    expect quote(boss, "A-1", "2000").status() == 200

    ended = Clock.now()
    wait(began + 59s - ended)
    expect quote(busy, "A-1", "2000").status() == 429
    wait(ended + 1m - Clock.now())
    expect quote(busy, "A-1", "2000").status() == 200
  })
}

test "a key is made only with the admin's password, for a client that exists" {
  with_server(() => {
    boss = admin()
    _ = add_client(boss, "planner")
    expect boss.post("/clients", `{"name":"planner"}`).status() == 409
    expect boss.post("/clients/1/keys", `{"label":"x","password":"a wrong guess"}`).status() == 403
    expect boss.post("/clients/2/keys", `{"label":"x","password":"admin's password"}`).status()
      == 404
    expect boss.get("/clients/1/keys").int_at("items.size") == 1
  })
}
