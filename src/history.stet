// A contract's terms, deposits, withdrawals and valuations as one value. This file has the types,
// and its parts have the rules for valuing, quoting and changing it.
part history_value, history_quotes, history_changes, history_withdrawals, history_voids
part history_spec, history_proofs

import json { Json }
import maps
import sql { Row }
import time { Date }
import ./layers { Draw, Layer }
import ./money { Amount, Money, Rate, Usd, Value }
import ./schedules { Schedule }

// `schedule` is for a deposit that doesn't bring its own.
pub data Terms is Row { issued_on: Date, free_rate: Rate, schedule: json.AsText<Schedule> }

// `drawn` is how much of it withdrawals have taken. One that's `voided` counts as never paid.
// `valuations_before_void` says how many valuations had been recorded when it was voided. It's 0 if
// the void is from before that was kept.
pub data Deposit is Row {
  paid_on: Date,
  amount: Amount,
  drawn: Money,
  schedule: json.AsText<Schedule>,
  voided: Bool,
  valuations_before_void: Int = 0,
} where drawn <= amount and (not voided or drawn == 0)

pub Deposit is Json { skip valuations_before_void }

fn Deposit.counts_on(self, day: Date) -> Bool { not @voided and @paid_on <= day }

pub type Draws = distinct List<Draw>
pub Draws is Json { is_saved = true }

// `deposits_before` says how many deposits had been recorded before it, which orders those of its
// own day. It's 0 if the withdrawal is from before that was kept.
pub data Withdrawal is Row {
  taken_on: Date,
  gross: Money,
  free: Money,
  draws: json.AsText<Draws>,
  earnings: Money,
  charge: Money,
  surrender: Bool,
  deposits_before: Int = 0,
} where free <= gross and earnings <= gross - free and (surrender or Amount.of(gross) is not none)

pub Withdrawal is Json { skip deposits_before }

// The cents that it drew from layers.
fn Withdrawal.drawn(self) -> Int { @gross.units - @free.units - @earnings.units }

// The counts say how many of each had been recorded before it, which orders those of its own day.
pub data Valuation is Row {
  valued_on: Date,
  value: Value,
  deposits_before: Int,
  withdrawals_before: Int,
}

// A valuation already includes an entry that's dated earlier, or is dated the same day and was
// recorded earlier.
fn Valuation.includes_deposit(self, number: Int, paid_on: Date) -> Bool {
  (paid_on, number) <= (@valued_on, @deposits_before)
}

fn Valuation.includes_withdrawal(self, number: Int, taken_on: Date) -> Bool {
  (taken_on, number) <= (@valued_on, @withdrawals_before)
}

// Each kind of entry is numbered from 1 as it's recorded.
pub data History {
  terms: Terms,
  deposits: Map<Int, Deposit> = Map(),
  withdrawals: Map<Int, Withdrawal> = Map(),
  valuations: Map<Int, Valuation> = Map(),
}

// `valued_on` is the date of the valuation that it rests on.
pub data AccountValue { amount: Money, valued_on: Date? }

// A withdrawal is for a gross amount, or is a surrender, which is for the whole account value.
pub type Wanted = partial(Amount) | surrender

pub data Quote {
  on: Date,
  gross: Money,
  account_value: Money,  // before this withdrawal, as is `allowance_left`
  valued_on: Date?,
  allowance_left: Money,
  free: Money,
  draws: List<Draw>,
  earnings: Money,
  charge: Money,
  net: Money,
}

pub Quote is Json { writes_null = true }

pub type Refusal =
  | before_issue
  | before_last_withdrawal
  | before_last_entry
  | needs_valuation
  | over_balance
  | in_future
  | history_full
  | surrendered
  | gross_differs
  | unknown_deposit
  | deposit_used

// A contract may have this many entries of each kind, and then a surrender. Each change loads them
// all.
pub const max_entries = 5_000

pub fn History.surrendered_on(self) -> Date? {
  claim (result is not none) == @is_closed()
  claim if result is some(day) {
    any _, taken in @withdrawals { taken.surrender and taken.taken_on == day }
  }

  for _, taken in @withdrawals {
    if taken.surrender { return taken.taken_on }
  }

  none
}
