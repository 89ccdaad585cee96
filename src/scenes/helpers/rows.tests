// Reaches the scene's database directly.
import sql
import server/db { Db }
import server/test_db

// Runs a statement on the scene's database, and doesn't tell the server.
pub fn run_sql(statement: sql.Statement) {
  with db.Pool = db.new_pool(), Db = test_db.of_scene() { _ = db.execute(statement) }
}

pub fn count_entries() -> Int {
  rows = test_db.rows("""
    select (select count(*) from deposit) + (select count(*) from withdrawal)
      + (select count(*) from valuation)
    """)
  rows[0][0]?.to_int() else panic("it's a count")
}
