// Who may call each route, and what they can learn from it.
import codec
import json
import server/access_test { Customer }
import server/scenarios { TestClient, anonymous, as_user, checkpoint }
import server/test_db
import server/two_worlds
import /src/main { with_server }
import ./helpers/callers {
  add_client, add_staff, add_tool, admin, name_and_password, under_key, with_key,
}
import ./helpers/requests {
  add_example, deposit, quote, revalue, surrender, surrender_quote, void, withdraw,
}
import ./helpers/rows { count_entries }

with main

test "a key can't record a surrender, or record or list valuations" {
  with_server(() => {
    boss = admin()
    add_example(boss, "A-1")
    tool = add_tool(boss, "planner")
    expect surrender(tool, "A-1", on: "2026-12-01").status() == 401
    expect revalue(tool, "A-1", "1").status() == 401
    expect tool.get("/contracts/A-1/valuations").status() == 401
    expect count_entries() == 2
  })
}

fn set_up_office(name: Str) -> Customer {
  change = json.object()
    .put("old_password", "{name}'s password")
    .put("new_password", "a better one")
    .finish()
  (boss, clerk) = (admin(), as_user(name).with_login(add_staff(name).put("/password", change)))
  tool = add_tool(boss, "{name}'s tool")
  add_example(clerk, name)
  for gross in ["2000", "100"] { _ = withdraw(clerk, name, gross) }
  _ = revalue(clerk, name, "14000", on: "2027-03-01")
  _ = deposit(clerk, name, "100", on: "2027-03-01")
  _ = void(clerk, name, 3)
  next = clerk.get("/contracts/{name}/withdrawals?limit=1").text_at("next")
  _ = clerk.get("/contracts/{name}/withdrawals?after={next}")
  _ = quote(tool, name, "2000")
  _ = surrender_quote(tool, name)
  add_example(clerk, "{name}-closed")
  _ = surrender(clerk, "{name}-closed", gross: "15000")
  Customer {
    people: [boss, clerk, tool],
    refused: [
      (clerk, "/staff/*"),
      (clerk, "/clients/*"),
      (tool, "/* except /contracts/:id/quote /contracts/:id/surrender-quote /login /healthz"),
    ],
  }
}

// This finds each route by itself, including any that are added later.
test "a key can only ask for quotes, and only an admin says who gets in" {
  set_time_limit(5m)
  access_test.run(with_server, set_up_office, [:shared("/*")])
}

// ## Hidden data

test "a stranger can't tell that a contract exists" {
  set_time_limit(5m)
  two_worlds.run(with_server, worlds => {
    staff = admin()
    _ = worlds.secretly(owner: staff, outsiders: [anonymous()], () => {
      add_example(staff, "A-1")
      withdraw(staff, "A-1", "2000")
    })

    worlds.also_get(["/contracts/A-1/quote?gross=2000", "/contracts/A-1/surrender-quote"])
  })
}

// The secret is the date of an earlier year's free withdrawal, which no later quote depends on.
test "a key learns no more of a history than its quotes show" {
  set_time_limit(5m)
  two_worlds.run(with_server, worlds => {
    staff = admin()
    tool = add_tool(staff, "planner")
    add_example(staff, "A-1")
    _ = worlds.secretly_either(
      owner: staff,
      outsiders: [tool, anonymous()],
      () => withdraw(staff, "A-1", "100", on: "2020-01-01"),
      () => withdraw(staff, "A-1", "100", on: "2021-01-01"),
    )

    _ = withdraw(staff, "A-1", "100")
    for outsider in [copy tool, anonymous()] { _ = void(outsider, "A-1", 2) }
    worlds.also_get([
      "/contracts/A-1/quote?gross=2000", "/contracts/A-1/quote?gross=20000",
      "/contracts/A-1/surrender-quote",
    ])
  })
}

// ## Secrets

test "no key or password is stored or logged, even for a request that can be repeated" {
  with_server(() => {
    since = checkpoint()
    boss = admin()
    _ = add_staff("ann")
    add_example(boss, "A-1")
    _ = boss.post("/clients", `{"name":"planner"}`)
    retrying = under_key(boss, "k")
    body = `{"label":"live","password":"admin's password"}`
    key = retrying.post("/clients/1/keys", body).text_at("key")
    expect quote(with_key("planner", key), "A-1", "2000").status() == 200
    expect not retrying.post("/clients/1/keys", body).contains(key)

    // This has the library's tables too, with their bytes in hex.
    tables = test_db.rows("""
      select query_to_xml(format('select t::text from %I t', tablename), false, false, '')::text
      from pg_tables where schemaname = current_schema()
      """)
    stored = tables.filter_map(row => row[0]).join("")
    expect stored.contains("planner")
    for secret in [key[..], "admin's password", "ann's password"] {
      expect since.places_reached(secret).is_empty()
      expect not stored.contains(secret) and not stored.contains(codec.hex(secret))
    }
  })
}

// Has an admin put `secret` in each part of a request that could be logged.
fn misplace(boss: TestClient, method: Str, pattern: Str, secret: Str) {
  right = pattern.replace("/contracts/:id", "/contracts/A-1").replace("/clients/:id", "/clients/1")
  path = right.replace(":number", "1").replace(":id", "1").replace(":key_id", "1")
  escaped = secret.percent_encode()
  for name in [":id", ":number", ":key_id"] {
    for target in [pattern, right[..]].filter(target => target.contains(name)) {
      _ = boss.call(method, target.replace(name, escaped), "")
    }
  }

  _ = boss.call(method, "{path}?{escaped}=1", "")
  _ = boss.call(method, "{path}?on={escaped}&after={escaped}", "")
  if method == "GET" { return }
  _ = under_key(boss, secret).call(method, path, "")
  for field in [secret, "gross", "password"] {
    _ = boss.call(method, path, json.object().put(field, secret).finish())
  }
}

// This finds each route by itself, including any that are added later.
test "no key, session token or password is logged, wherever in a request it's put by mistake" {
  set_time_limit(5m)
  with_server(() => {
    since = checkpoint()
    login = anonymous().post("/login", name_and_password("admin"))
    boss = as_user("admin").with_login(login)
    add_example(boss, "A-1")
    made = add_client(boss, "planner")
    secrets: List<Text> = [made.text_at("key"), login.text_at("token"), "admin's password"]
    for secret in secrets {
      _ = anonymous()
        .post("/login", json.object().put("name", secret).put("password", secret).finish())
      for (method, pattern) in scenarios.served_routes() {
        if pattern != "/logout" { misplace(boss, method, pattern, secret) }
      }
    }

    expect boss.delete("/clients/1/keys/{made.text_at("key")}").status() == 404
    expect boss.delete("/clients/1/keys/{made.text_at("id")}").status() == 204
    expect since.was_logged("DELETE /staff/:id")
    for secret in secrets {
      expect not since.was_logged(secret) and not since.was_logged(secret.percent_encode())
    }
  })
}
