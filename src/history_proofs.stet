// What's proved of a history from one change to the next. The program calls none of this.
part of history

pub proof fn new_contract_is_sound(history: History) {
  require history.deposits.is_empty() and history.withdrawals.is_empty()
  require history.valuations.is_empty()
  claim history.is_sound()
  claim every day: Date { history.is_within_allowance(day) }
}

// After the latest withdrawal, the premium can only grow, and a new year has nothing used.
proof fn allowance_lasts(history: History, on: Date, later: Date) {
  spec issued_on = history.terms.issued_on
  claim if history.is_in_order(on) and on <= later {
    history.premium_by(on) <= history.premium_by(later)
      and if year_began(issued_on, on) == year_began(issued_on, later) {
        history.allowance_used_by(later) == history.allowance_used_by(on)
          and history.drawn_in_years_before(later) == history.drawn_in_years_before(on)
      } else {
        history.allowance_used_by(later) == 0
      }
  }
}

proof fn worth_without_valuations(history: History, on: Date) {
  claim if history.valuations.is_empty() and history.is_in_order(on) {
    history.worth_on(on) == history.premium_by(on) - history.total_gross()
  }
}

// After the latest withdrawal, the account value can only grow until there's another valuation.
proof fn worth_lasts(history: History, on: Date, later: Date) {
  spec start = latest_by(history.valuations, on)
  spec later_start = latest_by(history.valuations, later)
  claim if history.is_in_order(on) and on <= later {
    (later_start is some(valuation) and valuation.valued_on > on)
      or (later_start == start and history.worth_on(on) <= history.worth_on(later))
  }

  claim if history.is_in_order(on) and on <= later and history.ends_by(on) {
    later_start == start and history.worth_on(later) == history.worth_on(on)
  }
}

// The open layers cover all the premium that hasn't been withdrawn.
pub proof fn layers_cover_the_balance(history: History, on: Date) {
  claim if history.is_sound() {
    history.premium_by(on) - history.total_gross() <= history.undrawn_by(on)
  }

  prove history.total_free() >= 0 and history.total_earnings() >= 0
}

// However much of a gain has been withdrawn, no allowance is below zero.
pub proof fn allowance_is_never_negative(history: History, on: Date) {
  require history.is_sound()
  claim if history.is_in_order(on) { 0 <= history.allowance_base(on) <= history.premium_by(on) }

  prove 0
    <= history.drawn_in_years_before(on)
    <= history.total_gross() - history.total_free() - history.total_earnings()
}

proof fn totals_fit(history: History, on: Date) {
  require history.is_sound()
  claim 0 <= history.undrawn_by(on) <= history.premium_by(on) <= 5_000 * 100_000_000_000
  claim 0 <= history.worth_on(on) <= 5_001 * 100_000_000_000
  claim 0 <= history.allowance_used_by(on) <= history.total_free() <= history.total_gross()
  claim if not history.is_closed() { history.total_gross() <= 5_000 * 100_000_000_000 }
}

// ## Nothing panics
// The other claims are about calls that return or are refused. On a sound history, every call does.

pub fn account_value_is_answered(history: History, on: Date) -> AccountValue {
  proved require history.is_sound()
  claim never panics
  claim terminates

  proof totals_fit(history, on)
  history.account_value(on)
}

pub fn quote_is_answered(history: History, wanted: Wanted, on: Date) -> Quote {
  proved require history.is_sound()
  claim never panics
  claim terminates

  proof totals_fit(history, on)
  proof allowance_is_never_negative(history, on)
  history.quote(wanted, on)
}

pub fn deposit_is_answered(
  edit history: History,
  amount: Amount,
  on: Date,
  schedule: Schedule?,
  today: Date,
) -> Int {
  proved require history.is_sound()
  claim never panics
  claim terminates

  history.deposit(amount, on, schedule, today)
}

pub fn valuation_is_answered(edit history: History, value: Value, on: Date, today: Date) -> Int {
  proved require history.is_sound()
  claim never panics
  claim terminates

  history.revalue(value, on, today)
}

pub fn withdrawal_is_answered(edit history: History, wanted: Wanted, on: Date, today: Date) -> Int {
  proved require history.is_sound()
  claim never panics
  claim terminates

  proof totals_fit(history, on)
  proof allowance_is_never_negative(history, on)
  history.withdraw(wanted, on, today)
}

// A customer can always leave, whatever the contract is worth and however full it is.
pub fn surrender_is_accepted(edit history: History, today: Date) -> Int {
  proved require history.is_sound() and history.is_open_on(today) and history.ends_by(today)
  claim succeeds

  withdrawal_is_answered(edit history, :surrender, today, today)
}
