// Runs the real server beside an empty database, on a simulated network and clock, for the tests in
// scenes/. The clock starts on 2027-03-01.
import sql
import server/db { Schema }
import server/scenarios { kill, run_command, start }
import server/test_db

with main

const admin_settings: [Str] = ["ADMIN_NAME=admin", "ADMIN_PASSWORD=admin's password"]

pub fn with_server(scene: fn()) {
  test_db.run(main, database.Migrations.steps, settings: admin_settings, scene)
}

// Starts the server on a database that has these rows, and is from before the migration whose
// statement has `upgrade` in it.
pub fn with_server_from_before(upgrade: Str, inserts: [Sql], scene: fn()) {
  steps = database.Migrations.steps
  count = steps.find_where(step => step.statement().with_placeholders().contains(upgrade))
    else panic("a migration has that")
  test_db.run(main, steps[..count], settings: admin_settings, inserts: inserts, scene)
}

pub fn restart(changed_settings: [Text] = []) {
  kill()
  start(changed_settings)
}

test "with an unknown zone the server names the setting, and stops before it touches the database" {
  name = each("America/Los_Angles", "America", "+05:00", "../UTC")
  test_db.run(main, [], autostart: false, () => {
    ended = run_command("TIME_ZONE={name}")
    expect ended.exit_code == 2 and ended.stderr.contains("TIME_ZONE")
    expect test_db.rows("select tablename from pg_tables where schemaname = current_schema()")
      .is_empty()
  })
}
