// What's proved of a history from one change to the next. The program calls none of this.
part of history

pub proof fn new_contract_is_sound(history: History) {
  require history.deposits.is_empty() and history.withdrawals.is_empty()
  claim history.is_sound()
}

// After the latest withdrawal, the premium can only grow, and a new year has nothing used.
proof fn allowance_lasts(history: History, on: Date, later: Date) {
  claim if history.is_open_on(on) and history.is_within_allowance(on) and on <= later {
    history.is_within_allowance(later)
  }

  if history.is_open_on(on) and on <= later {
    prove history.premium_by(on) <= history.premium_by(later)
    prove history.allowance_used_by(later) <= history.allowance_used_by(on)
  }
}
