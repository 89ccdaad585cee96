// What's proved of a history from one change to the next. The program calls none of this.
part of history

pub proof fn new_contract_is_sound(history: History) {
  require history.deposits.is_empty() and history.withdrawals.is_empty()
  require history.valuations.is_empty()
  claim history.is_sound()
  claim every day: Date { history.is_within_allowance(day) }
}

// After the latest withdrawal, the premium can only grow, and a new year has nothing used.
proof fn allowance_lasts(history: History, on: Date, later: Date) {
  spec issued_on = history.terms.issued_on
  claim if history.is_in_order(on) and on <= later {
    history.premium_by(on) <= history.premium_by(later)
      and if year_began(issued_on, on) == year_began(issued_on, later) {
        history.allowance_used_by(later) == history.allowance_used_by(on)
          and history.drawn_in_years_before(later) == history.drawn_in_years_before(on)
      } else {
        history.allowance_used_by(later) == 0
      }
  }
}

proof fn worth_without_valuations(history: History, on: Date) {
  claim if history.valuations.is_empty() and history.is_in_order(on) {
    history.worth_on(on) == history.premium_by(on) - history.total_gross()
  }
}

// After the latest withdrawal, the account value can only grow until there's another valuation.
proof fn worth_lasts(history: History, on: Date, later: Date) {
  spec start = latest_by(history.valuations, on)
  spec later_start = latest_by(history.valuations, later)
  claim if history.is_in_order(on) and on <= later {
    (later_start is some(valuation) and valuation.valued_on > on)
      or (later_start == start and history.worth_on(on) <= history.worth_on(later))
  }

  claim if history.is_in_order(on) and on <= later and history.ends_by(on) {
    later_start == start and history.worth_on(later) == history.worth_on(on)
  }
}

// The open layers cover all the premium that hasn't been withdrawn.
pub proof fn layers_cover_the_balance(history: History, on: Date) {
  claim if history.is_sound() {
    history.premium_by(on) - history.total_gross() <= history.undrawn_by(on)
  }

  prove history.total_free() >= 0 and history.total_earnings() >= 0
}

// However much of a gain has been withdrawn, no allowance is below zero.
pub proof fn allowance_is_never_negative(history: History, on: Date) {
  require history.is_sound()
  claim if history.is_in_order(on) { 0 <= history.allowance_base(on) <= history.premium_by(on) }

  prove 0
    <= history.drawn_in_years_before(on)
    <= history.total_gross() - history.total_free() - history.total_earnings()
}

proof fn totals_fit(history: History, on: Date) {
  require history.is_sound()
  claim 0 <= history.undrawn_by(on) <= history.premium_by(on) <= 5_000 * 100_000_000_000
  claim 0 <= history.worth_on(on) <= 5_001 * 100_000_000_000
  claim 0 <= history.allowance_used_by(on) <= history.total_free() <= history.total_gross()
  claim if not history.is_closed() { history.total_gross() <= 5_000 * 100_000_000_000 }
}

// ## Withdrawals

// `now` is `was` with one more withdrawal, which has this number and is dated no earlier than the
// others. Its draws have been taken from the deposits.
spec fn adds_withdrawal(was: History, now: History, number: Int) -> Bool {
  now.withdrawals.get(number) is some(taken)
    and was.is_open_on(taken.taken_on)
    and adds_only(was.withdrawals, now.withdrawals, number)
    and now.withdrawals.entry_list()
      == was.withdrawals.entry_list() + [MapEntry { key: number, value: taken }]
    and now.terms == was.terms
    and identical(now.valuations, was.valuations)
}

// `left` is what the withdrawal's day had left of its allowance.
proof fn withdrawal_keeps_allowance(was: History, now: History, number: Int, left: Money) {
  require adds_withdrawal(was, now, number)

  spec taken = now.withdrawals[number]
  spec on = taken.taken_on

  require was.is_allowance_left(left, on) and taken.free <= left
  require every day: Date { now.premium_by(day) == was.premium_by(day) }

  claim if taken.free > 0 { now.is_within_allowance(on) }
  claim every day: Date {
    if was.is_within_allowance(day) { now.is_within_allowance(day) }
  }

  prove now.premium_by(on) == was.premium_by(on)
  prove every day: Date {
    now.allowance_used_by(day)
      == was.allowance_used_by(day) + free_by(taken, was.terms.issued_on, day)
  }

  prove every day: Date {
    now.drawn_in_years_before(day)
      == was.drawn_in_years_before(day) + drawn_before(taken, was.terms.issued_on, day)
  }

  prove if taken.free > 0 { now.is_within_allowance(on) }
  prove every day: Date {
    if was.is_within_allowance(day) { now.is_within_allowance(day) }
  } by {
    allowance_lasts(now, on, day)
  }
}

// Its own day's value falls by its gross. No day's falls below zero, and a surrender leaves none.
proof fn withdrawal_lowers_worth(was: History, now: History, number: Int) {
  require adds_withdrawal(was, now, number)

  spec taken = now.withdrawals[number]
  spec on = taken.taken_on

  require number > was.withdrawals.size and taken.gross.units <= was.worth_on(on)
  require if taken.surrender { was.ends_by(on) and taken.gross.units == was.worth_on(on) }
  require every start: Valuation?, day: Date {
    paid_since(now.deposits, start, day) == paid_since(was.deposits, start, day)
  }

  claim if was.is_sound() { now.worth_on(on) == was.worth_on(on) - taken.gross.units }
  claim every day: Date {
    if was.is_sound() {
      now.worth_on(day) >= 0 and (not taken.surrender or day < on or now.worth_on(day) == 0)
    }
  }

  prove every day: Date {
    now.worth_on(day)
      == was.worth_on(day) - taken_after(taken, number, latest_by(was.valuations, day), day)
  }

  prove every day: Date {
    if was.is_sound() {
      now.worth_on(day) >= 0 and (not taken.surrender or day < on or now.worth_on(day) == 0)
    }
  } by {
    worth_lasts(was, on, day)
  }
}

// The totals still add up, only what was paid has been drawn, and the numbers have no gap.
proof fn withdrawal_keeps_records(was: History, now: History, number: Int) {
  require adds_withdrawal(was, now, number)

  spec taken = now.withdrawals[number]
  spec on = taken.taken_on
  spec draws = taken.draws.value.value
  spec limit = if taken.surrender { 5_001 } else { 5_000 }

  require number == was.withdrawals.size + 1 and number <= limit
  require taken.gross.units <= was.worth_on(on)
  require is_taken_from(taken, was.deposits, now.deposits)
  require every at: Int { now.deposits.has(at) == was.deposits.has(at) }
  require now.deposits.size == was.deposits.size
  require every draw in draws {
    was.deposits.get(draw.deposit) is some(deposit) and deposit.paid_on <= on
  }

  require total_premium(now.deposits) == total_premium(was.deposits)
  require total_drawn(now.deposits) + taken.free.units + taken.earnings.units
    == total_drawn(was.deposits) + taken.gross.units

  claim if was.is_balanced() { now.is_balanced() }
  claim if was.draws_only_what_was_paid() { now.draws_only_what_was_paid() }
  claim is_numbered(now.deposits, 5_000) == is_numbered(was.deposits, 5_000)
  claim if is_numbered(was.withdrawals, 5_000) { is_numbered(now.withdrawals, limit) }

  // Without a valuation, the withdrawal came out of premium that isn't voided.
  prove was.premium_by(on) <= total_premium(was.deposits)
  worth_without_valuations(was, on)

  prove every at, deposit in now.deposits {
    deposit.paid_on <= on or deposit.drawn == was.deposits[at].drawn
  } by {
    prove deposit.paid_on <= on or drawn_from(draws, at) == 0
  }

  prove every day: Date {
    if now.is_in_order(day) { on <= day and was.is_in_order(day) }
  }
}

// ## Voids

const last_day = Date { year: 9999, month: 12, day: 31 }

// The number of the last withdrawal by this day that had at least this many cents free.
spec fn last_taken(withdrawals: Map<Int, Withdrawal>, day: Date, free: Int) -> Int? {
  opaque

  claim if result is some(number) {
    withdrawals.get(number) is some(last)
      and last.taken_on <= day
      and last.free.units >= free
      and every at, other in withdrawals {
        other.taken_on > day
          or other.free.units < free
          or not is_older(last.taken_on, number, other.taken_on, at)
      }
  }

  claim if result is none {
    every _, taken in withdrawals { taken.taken_on > day or taken.free.units < free }
  }

  by_then = withdrawals.entry_list()
    .filter(entry => entry.value.taken_on <= day and entry.value.free.units >= free)
  by_then.max_by(entry => (entry.value.taken_on, entry.key))?.key
}

// What was paid before a withdrawal is still there on any later day, apart from that deposit.
proof fn payments_last(
  deposits: Map<Int, Deposit>,
  taken: Withdrawal,
  without: Int,
  start: Valuation?,
  day: Date,
) {
  require taken.taken_on <= day
  claim paid_before(deposits, taken, without, start)
    <= paid_since(deposits, start, day) - part_paid(deposits, without, start, day)
  claim if deposits.get(without) is some(deposit) and deposit.paid_on > taken.taken_on {
    paid_since(deposits, start, taken.taken_on)
      <= paid_since(deposits, start, day) - part_paid(deposits, without, start, day)
  }
}

// A day's value is at least what the last withdrawal left, so it's enough to check the withdrawals.
proof fn worth_without(history: History, without: Int, day: Date) {
  spec start = latest_by(history.valuations, day)
  claim if history.is_sound() and history.can_do_without(without) {
    history.worth_on(day) >= part_paid(history.deposits, without, start, day)
  }

  if not (history.is_sound() and history.can_do_without(without)) { return }
  prove paid_since(history.deposits, start, day) >= part_paid(history.deposits, without, start, day)
  number = last_taken(history.withdrawals, day, 0) else {
    prove taken_since(history.withdrawals, start, day) == 0
    return
  }

  taken = history.withdrawals[number]
  if start is some(from) and not is_valued_by(from, taken.taken_on, number) {
    // The valuation takes in the last withdrawal, and so all of them.
    prove taken_since(history.withdrawals, start, day) == 0
    return
  }

  prove latest_ahead_of(history.valuations, taken.taken_on, number) == start
  prove latest_by(history.valuations, taken.taken_on) == start
  prove taken_since(history.withdrawals, start, day)
    == history.taken_through(number, taken.taken_on, start)
  prove taken_since(history.withdrawals, start, day)
    == taken_since(history.withdrawals, start, taken.taken_on)
  payments_last(history.deposits, taken, without, start, day)
}

// Likewise, a day's allowance is at least what it was for the year's last free amount.
proof fn allowance_without(history: History, without: Int, day: Date) {
  spec base = history.allowance_base(day) - part_paid(history.deposits, without, none, day)
  spec used = history.allowance_used_by(day)
  claim if history.was_always_within_allowance() and history.can_do_without(without) {
    used == 0 or used * 1_000_000 <= base * history.terms.free_rate.units
  }

  if not (history.was_always_within_allowance() and history.can_do_without(without)) { return }
  number = last_taken(history.withdrawals, day, 1) else {
    prove used == 0
    return
  }

  taken = history.withdrawals[number]
  if year_began(history.terms.issued_on, taken.taken_on)
      != year_began(history.terms.issued_on, day) {
    prove used == 0
    return
  }

  prove used == history.free_through(number, taken.taken_on)
  prove used == history.allowance_used_by(taken.taken_on)
  prove history.drawn_in_years_before(day) == history.drawn_in_years_before(taken.taken_on)
  prove history.premium_by(day) == paid_since(history.deposits, none, day)
  prove history.premium_by(taken.taken_on) == paid_since(history.deposits, none, taken.taken_on)
  payments_last(history.deposits, taken, without, none, day)
}

// Erasing a voided deposit's record would change none of the totals that a quote is made from, nor
// whether it's refused, unless the day's valuation is in doubt.
pub fn voided_is_never_paid(edit history: History, number: Int) {
  proved require history.is_voided(number)
  claim not history.deposits.has(number)
  claim every day: Date {
    history.worth_on(day) == (old history).worth_on(day)
      and history.allowance_base(day) == (old history).allowance_base(day)
      and history.undrawn_by(day) == (old history).undrawn_by(day)
  }

  claim every wanted: Wanted, day: Date {
    if not (old history).is_in_doubt_on(day) {
      history.can_give(wanted, day) == (old history).can_give(wanted, day)
    }
  }

  _ = history.deposits.swap_remove(number)
}

// Whatever valuations there are, a quote that's given after a void has lost all of that deposit's
// money. The exception is a contract that can't be valued again.
pub fn voided_money_is_not_quoted(
  edit history: History,
  number: Int,
  wanted: Wanted,
  on: Date,
) -> Quote {
  proved require history.is_sound() and has_room(history.valuations)
  claim if succeeds {
    result.account_value.units
      == (old history).worth_on(on) - part_paid((old history).deposits, number, none, on)
  }

  _ = history.void(number)

  // The value has lost the deposit if that follows the day's valuation, and is in doubt otherwise.
  spec start = latest_by(history.valuations, on)
  spec lost = part_paid((old history).deposits, number, start, on)
  prove history.is_in_doubt_on(on) or lost == part_paid((old history).deposits, number, none, on)
  history.quote(wanted, on)
}

// ## Nothing panics
// The other claims are about calls that return or are refused. On a sound history, every call does.

pub fn account_value_is_answered(history: History, on: Date) -> AccountValue {
  proved require history.is_sound()
  claim never panics
  claim terminates

  proof totals_fit(history, on)
  history.account_value(on)
}

pub fn doubt_is_answered(history: History, on: Date) -> Bool {
  claim never panics
  claim terminates

  history.needs_valuation(on)
}

pub fn quote_is_answered(history: History, wanted: Wanted, on: Date) -> Quote {
  proved require history.is_sound()
  claim never panics
  claim terminates

  proof totals_fit(history, on)
  proof allowance_is_never_negative(history, on)
  history.quote(wanted, on)
}

pub fn deposit_is_answered(
  edit history: History,
  amount: Amount,
  on: Date,
  schedule: Schedule?,
  today: Date,
) -> Int {
  proved require history.is_sound()
  claim never panics
  claim terminates

  history.deposit(amount, on, schedule, today)
}

pub fn valuation_is_answered(edit history: History, value: Value, on: Date, today: Date) -> Int {
  proved require history.is_sound()
  claim never panics
  claim terminates

  history.revalue(value, on, today)
}

pub fn withdrawal_is_answered(
  edit history: History,
  wanted: Wanted,
  on: Date,
  today: Date,
  agreed: Money? = none,
) -> Int {
  proved require history.is_sound()
  claim never panics
  claim terminates

  proof totals_fit(history, on)
  proof allowance_is_never_negative(history, on)
  history.withdraw(wanted, on, today, agreed)
}

pub fn void_is_answered(edit history: History, number: Int) -> Int {
  proved require history.is_sound()
  claim never panics
  claim terminates

  proof totals_fit(history, last_day)
  prove total_premium(history.deposits) <= 5_000 * 100_000_000_000
  history.void(number)
}

// A customer can always leave, whatever the contract is worth and however full it is. If its value
// is in doubt, one valuation is all that it takes.
pub fn surrender_is_accepted(edit history: History, value: Value, today: Date) -> Int {
  proved require history.is_sound() and history.is_open_on(today) and history.ends_by(today)
  claim succeeds

  if history.needs_valuation(today) { _ = valuation_is_answered(edit history, value, today, today) }
  withdrawal_is_answered(edit history, :surrender, today, today)
}
