// What's proved of a history from one change to the next. The program calls none of this.
part of history

pub proof fn new_contract_is_sound(history: History) {
  require history.deposits.is_empty() and history.withdrawals.is_empty()
  require history.valuations.is_empty()
  claim history.is_sound()
  claim every day: Date { history.is_within_allowance(day) }
}

// After the latest withdrawal, the premium can only grow, and a new year has nothing used.
proof fn allowance_lasts(history: History, on: Date, later: Date) {
  spec issued_on = history.terms.issued_on
  claim if history.is_in_order(on) and on <= later {
    history.premium_by(on) <= history.premium_by(later)
      and if year_began(issued_on, on) == year_began(issued_on, later) {
        history.allowance_used_by(later) == history.allowance_used_by(on)
          and history.drawn_in_years_before(later) == history.drawn_in_years_before(on)
      } else {
        history.allowance_used_by(later) == 0
      }
  }
}

proof fn draws_are_within_gross(history: History, day: Date) {
  claim -history.total_free() <= history.drawn_in_years_before(day) <= history.total_gross()
}

// The open layers cover any withdrawal that the balance allows.
pub proof fn layers_cover_the_balance(history: History, on: Date) {
  require history.is_sound()
  claim history.premium_by(on) - history.total_gross() <= history.undrawn_by(on)

  prove history.total_free() >= 0
}

proof fn totals_fit(history: History, on: Date) {
  require history.is_sound()
  claim 0 <= history.undrawn_by(on) <= history.premium_by(on) <= 5_000 * 100_000_000_000
  claim 0 <= history.allowance_used_by(on) <= history.total_free()
  claim history.total_free() <= history.total_gross() <= 5_000 * 100_000_000_000
}

// ## Nothing panics
// The other claims are about calls that return or are refused. On a sound history, every call does.

pub fn quote_is_answered(history: History, wanted: Wanted, on: Date) -> Quote {
  proved require history.is_sound()
  claim never panics
  claim terminates

  proof layers_cover_the_balance(history, on)
  proof totals_fit(history, on)
  proof draws_are_within_gross(history, on)
  history.quote(wanted, on)
}

pub fn deposit_is_answered(
  edit history: History,
  amount: Amount,
  on: Date,
  schedule: Schedule?,
  today: Date,
) -> Int {
  proved require history.is_sound()
  claim never panics
  claim terminates

  history.deposit(amount, on, schedule, today)
}

pub fn valuation_is_answered(edit history: History, value: Value, on: Date, today: Date) -> Int {
  proved require history.is_sound()
  claim never panics
  claim terminates

  history.revalue(value, on, today)
}

pub fn withdrawal_is_answered(edit history: History, wanted: Wanted, on: Date, today: Date) -> Int {
  proved require history.is_sound()
  claim never panics
  claim terminates

  proof layers_cover_the_balance(history, on)
  proof totals_fit(history, on)
  proof draws_are_within_gross(history, on)
  history.withdraw(wanted, on, today)
}
