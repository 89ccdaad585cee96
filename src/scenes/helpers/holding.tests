// Holds one request inside the database while another overtakes it.
import tasks
import server/db { Db }
import server/scenarios { Reply, wait }
import server/test_db
import ./rows { run_sql }

// Sends `held`, which has to wait for advisory lock 1, and lets it go once `change` is answered
// with `status`.
fn overtaken(held: fn() -> Reply, change: fn() -> Reply, status: Int) -> Reply {
  with db.Pool = db.new_pool(), Db = test_db.of_scene() {
    (_, reply) = tasks.all(
      () => db.transaction_no_retry(tx => {
        _ = tx.execute_and_count("select pg_advisory_xact_lock(1)")
        wait(1s)
        waiting = tx.one<Int>("""
          select count(*) from pg_locks
          where not granted and pg_backend_pid() = any(pg_blocking_pids(pid))
          """)
        expect waiting == 1
        expect change().status() == status
      }),
      () => {
        wait(500ms)
        held()
      },
    )

    reply
  }
}

// Makes a read, and holds it inside its snapshot until `change` has been answered.
pub fn overtaken_read(held: fn() -> Reply, change: fn() -> Reply, status: Int = 201) -> Reply {
  // This has a snapshot wait for a lock as it reads a deposit. Nothing else waits for it.
  run_sql("""
    create policy held on deposit using (
      case when current_setting('transaction_isolation') = 'repeatable read'
        then pg_advisory_xact_lock_shared(1) is not null else true end)
    """)
  run_sql("alter table deposit enable row level security, force row level security")

  overtaken(held, change, status)
}

// Makes a change to a history, and holds it just short of its lock until `change` has been
// answered.
pub fn overtaken_change(held: fn() -> Reply, change: fn() -> Reply, status: Int = 201) -> Reply {
  // A contract's lock is its row in st_group. Only the first to ask for one is held.
  run_sql("""
    create function hold_first() returns trigger language plpgsql as $$ begin
      if pg_try_advisory_xact_lock(2) then perform pg_advisory_xact_lock_shared(1); end if;
      return new;
    end $$
    """)
  run_sql(
    "create trigger held before insert on st_group for each row execute function hold_first()"
  )

  overtaken(held, change, status)
}
