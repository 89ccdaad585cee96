// Keeps each contract's History in the database.
import json
import sql
import time
import server/db { Tx }
import server/db_group
import server/row
import ./access { Contract, Keeper }
import ./history { Deposit, History, Refusal, Terms, Withdrawal }
import ./refusals

fn stored_in(edit stored: History, edit tables: db_group.Tables) {
  tables.required_row("contract (id)", edit stored.terms)
  tables.rows("deposit (contract_id, number)", edit stored.deposits)
  tables.rows("withdrawal (contract_id, number)", edit stored.withdrawals)
}

// The contract's own row replaces these terms, or the change fails with 404.
const not_loaded = History {
  terms: Terms {
    issued_on: time.Date { year: 0, month: 1, day: 1 },
    free_rate: 0,
    schedule: json.AsText([]),
  },
}

// Locks the contract, calls `change` on its history, and saves the difference. Returns what
// `change` does, and the history as it's now stored.
pub fn update(
  edit tx: Tx,
  keeper: Keeper,
  change: pure fn(edit History) -> Int fails Refusal,
) -> (Int, History) {
  db_group.update(edit tx, keeper.history_key(), not_loaded, stored_in, History.adds_up, stored => {
    change(edit stored) catch refusal { fail refusals.to_error(refusal) }
  })
}

data Numbered<Entry> { number: Int, entry: Entry }

Numbered<Entry: sql.Row> is sql.Row

// Reads the contract's history without locking it, so `tx` has to be a snapshot.
pub fn load(edit tx: Tx, contract: Contract) -> History {
  terms = row.required(tx.one<Terms>("select * from {access.terms(contract)}"))
  deposits = tx.all<Numbered<Deposit>>("select * from {access.deposits(contract)}")
  withdrawals = tx.all<Numbered<Withdrawal>>("select * from {access.withdrawals(contract)}")
  History {
    terms,
    deposits: Map.of(deposits, found => (found.number, found.entry)),
    withdrawals: Map.of(withdrawals, found => (found.number, found.entry)),
  }
}

// This goes up with every deposit and withdrawal.
fn revision(contract: Contract) -> Int {
  row.required(db.one<Int>("""
    select (select coalesce(max(number), 0) from {access.deposits(contract)})
      + (select coalesce(max(number), 0) from {access.withdrawals(contract)})
    """))
}

// Calls `work` until it gets through without the contract changing. A snapshot isn't enough, since
// a change can commit while a long history is being worked through.
pub fn read_current<T: Owned, E>(contract: Contract, work: fn() -> T fails E) -> T {
  var before = revision(contract)
  loop {
    answer = work()
    after = revision(contract)
    if after == before { return answer }
    before = after
  }
}
