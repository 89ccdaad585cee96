// What's proved of a history from one change to the next. The program calls none of this.
part of history

pub proof fn new_contract_is_sound(history: History) {
  require history.deposits.is_empty() and history.withdrawals.is_empty()
  claim history.is_sound()
}

// After the latest withdrawal, the premium can only grow, and a new year has nothing used.
proof fn allowance_lasts(history: History, on: Date, later: Date) {
  claim if history.is_open_on(on) and history.is_within_allowance(on) and on <= later {
    history.is_within_allowance(later)
  }
}

// The open layers cover any withdrawal that the balance allows.
pub proof fn layers_cover_the_balance(history: History, on: Date) {
  require history.is_sound()
  claim history.premium_by(on) - history.total_gross() <= history.undrawn_by(on)

  prove history.total_free() >= 0
}

proof fn totals_fit(history: History, on: Date) {
  require history.is_sound()
  claim 0 <= history.undrawn_by(on) <= history.premium_by(on) <= 5_000 * 100_000_000_000
  claim 0 <= history.allowance_used_by(on) <= history.premium_by(on)
}

// ## Nothing panics
// The other claims are about calls that return or are refused. On a sound history, every call does.

pub fn quote_is_answered(history: History, gross: Amount, on: Date) -> Quote {
  proved require history.is_sound()
  claim never panics
  claim terminates

  proof layers_cover_the_balance(history, on)
  proof totals_fit(history, on)
  prove history.is_within_allowance(on)
  history.quote(gross, on)
}

pub fn deposit_is_answered(
  edit history: History,
  amount: Amount,
  on: Date,
  schedule: Schedule?,
  today: Date,
) -> Int {
  proved require history.is_sound()
  claim never panics
  claim terminates

  history.deposit(amount, on, schedule, today)
}

pub fn withdrawal_is_answered(edit history: History, gross: Amount, on: Date, today: Date) -> Int {
  proved require history.is_sound()
  claim never panics
  claim terminates

  proof layers_cover_the_balance(history, on)
  proof totals_fit(history, on)
  prove history.is_within_allowance(on)
  history.withdraw(gross, on, today)
}
