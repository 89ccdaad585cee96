// Keeps each contract's History in the database.
import json
import sql
import time { Date }
import server/db { Tx }
import server/db_group
import server/row
import ./access { Contract, Keeper }
import ./calendar { today }
import ./change_log
import ./history { Deposit, History, Refusal, Terms, Valuation, Withdrawal }
import ./refusals

fn stored_in(edit stored: History, edit tables: db_group.Tables) {
  tables.required_row("contract (id)", edit stored.terms)
  tables.rows("deposit (contract_id, number)", edit stored.deposits)
  tables.rows("withdrawal (contract_id, number)", edit stored.withdrawals)
  tables.rows("valuation (contract_id, number)", edit stored.valuations)
}

// The contract's own row replaces these terms, or the change fails with 404.
const not_loaded = History {
  terms: Terms {
    issued_on: Date { year: 0, month: 1, day: 1 },
    free_rate: 0,
    schedule: json.AsText([]),
  },
}

// `number` is that of the entry which a change added or voided. A repeat, such as a second void of
// one deposit, succeeds but changes nothing.
pub data Outcome { number: Int, is_repeat: Bool = false }

// Locks the contract, calls `change` with its history and today's date, and saves and logs any
// difference. Returns the entry's number, and the history as it's now stored.
pub fn update(
  edit tx: Tx,
  keeper: Keeper,
  kind: change_log.Kind,
  change: pure fn(edit History, Date) -> Outcome fails Refusal,
) -> (Int, History) {
  key = keeper.history_key()
  loop {
    day = today()
    (outcome, saved) = db_group.update(
      edit tx,
      key,
      not_loaded,
      stored_in,
      History.adds_up,
      stored => keep_rules(edit stored, day, change),
    ) catch Refusal(refusal) {
      // If midnight passed before this got the lock, the history may be a day ahead of `day`.
      if today() != day { continue }
      fail refusals.to_error(refusal)
    }

    if not outcome.is_repeat { change_log.add(edit tx, keeper, kind, outcome.number) }
    return (outcome.number, saved)
  }
}

// `update` makes every change here, so these are proved of each route that calls it, and of any
// that's added later.
fn keep_rules(
  edit stored: History,
  day: Date,
  change: pure fn(edit History, Date) -> Outcome fails Refusal,
) -> Outcome {
  // So `update` logs a change just if it made a difference.
  claim if succeeds { result.is_repeat == identical(stored, old stored) }

  claim if succeeds
      and (old stored).adds_up()
      and (history.voids_nothing(old stored, stored) or (old stored).is_sound()) {
    stored.adds_up()
  }

  claim if (old stored).is_sound() { stored.is_sound() }
  claim every any_day: Date {
    if history.voids_nothing(old stored, stored) and (old stored).is_within_allowance(any_day) {
      stored.is_within_allowance(any_day)
    }
  }

  // A void can bring back an excess that its deposit made up, but never makes a new one.
  claim every any_day: Date {
    if not history.voids_nothing(old stored, stored)
        and (old stored).is_sound()
        and (old stored).was_always_within_allowance() {
      stored.is_within_allowance(any_day)
    }
  }

  // A closed contract never changes, and refuses all but the repeat of a void.
  claim if (old stored).is_closed() { identical(stored, old stored) }
  claim if (old stored).is_closed() and succeeds { (old stored).is_voided(result.number) }

  // What a withdrawal cost never changes, and nor does anything that it was priced from.
  claim stored.terms == (old stored).terms
  claim every number, was in (old stored).withdrawals { stored.withdrawals.get(number) == was }
  claim every number, was in (old stored).valuations { stored.valuations.get(number) == was }
  claim every number, was in (old stored).deposits {
    stored.deposits.get(number) is some(now)
      and now.paid_on == was.paid_on
      and now.amount == was.amount
      and now.schedule == was.schedule
      and now.drawn >= was.drawn
      and (not was.voided or now == was)
  }

  // A deposit is voided only if no withdrawal depends on it.
  claim every number, now in stored.deposits {
    if now.voided and not (old stored).is_voided(number) and (old stored).is_sound() {
      (old stored).can_do_without(number)
    }
  }

  // A void's doubt reaches every valuation that's been recorded.
  claim every number, now in stored.deposits {
    if now.voided and not (old stored).is_voided(number) {
      now.valuations_before_void == stored.valuations.size
    }
  }

  // A new withdrawal costs what a quote would have said, and comes out of the deposits it names.
  claim every number, taken in stored.withdrawals {
    if not (old stored).withdrawals.has(number) {
      history.is_as_quoted(taken, (old stored).quote(taken.wanted(), taken.taken_on))
        and history.is_taken_from(taken, (old stored).deposits, stored.deposits)
    }
  }

  // No deposit is slipped in ahead of a withdrawal that should then have drawn it.
  claim every number, added in stored.deposits {
    if not (old stored).deposits.has(number) {
      every _, taken in (old stored).withdrawals { taken.taken_on <= added.paid_on }
    }
  }

  // Nor is a valuation, which could say that the withdrawal took more than there was.
  claim every number, added in stored.valuations {
    if not (old stored).valuations.has(number) {
      every _, taken in (old stored).withdrawals { taken.taken_on <= added.valued_on }
    }
  }

  // A new field won't compile until it's listed here. Decide what its rules are then.
  History { terms: _, deposits: _, withdrawals: _, valuations: _ } = stored
  change(edit stored, day)
}

data Numbered<Entry> { number: Int, entry: Entry }

Numbered<Entry: sql.Row> is sql.Row

// Reads the contract's history without locking it, so `tx` has to be a snapshot.
pub fn load(edit tx: Tx, contract: Contract) -> History {
  terms = row.required(tx.one<Terms>("select * from {access.terms(contract)}"))
  deposits = tx.all<Numbered<Deposit>>("select * from {access.deposits(contract)}")
  withdrawals = tx.all<Numbered<Withdrawal>>("select * from {access.withdrawals(contract)}")
  valuations = tx.all<Numbered<Valuation>>("select * from {access.valuations(contract)}")
  History {
    terms,
    deposits: Map.of(deposits, found => (found.number, found.entry)),
    withdrawals: Map.of(withdrawals, found => (found.number, found.entry)),
    valuations: Map.of(valuations, found => (found.number, found.entry)),
  }
}

// This goes up with every entry of any kind, and with every void.
fn revision(contract: Contract) -> Int {
  row.required(db.one<Int>("""
    select (select coalesce(max(number), 0) from {access.deposits(contract)})
      + (select count(*) from {access.deposits(contract)} where voided)
      + (select coalesce(max(number), 0) from {access.withdrawals(contract)})
      + (select coalesce(max(number), 0) from {access.valuations(contract)})
    """))
}

// Whether the contract has changed since `seen`, which this brings up to date.
fn has_changed(contract: Contract, edit seen: Int) -> Bool {
  before = seen
  seen = revision(contract)
  seen != before
}

// Calls `work` with today's date until it answers or refuses without the contract changing. A
// snapshot isn't enough, since a change can commit while a long history is being worked through.
pub fn read_current<T: Owned, E>(contract: Contract, work: fn(Date) -> T fails E) -> T {
  var seen = revision(contract)
  loop {
    answer = work(today()) catch failure {
      if has_changed(contract, edit seen) { continue }
      fail failure
    }

    if not has_changed(contract, edit seen) { return answer }
  }
}
