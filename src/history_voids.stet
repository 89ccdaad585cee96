// Voiding a deposit, which is allowed only if every recorded withdrawal stands without it.
part of history

// The cents that had been paid when `taken` was recorded, after `start` and apart from the deposit
// numbered `without`.
fn History.paid_ahead_of(self, taken: Withdrawal, without: Int, start: Valuation?) -> i128 {
  // An old withdrawal has no count. But if it came after that deposit, it came after all the
  // earlier ones too, and if it didn't, it doesn't depend on it.
  last = (taken.taken_on, max(taken.deposits_before, without))

  var cents: i128 = 0
  for number, deposit in @deposits {
    place = (deposit.paid_on, number)
    is_included = start is some(from) and place <= (from.valued_on, from.deposits_before)
    if number != without and not deposit.voided and place <= last and not is_included {
      cents += deposit.amount.units
    }
  }

  cents
}

// Whether the account value would have covered this withdrawal, without that deposit.
fn History.value_covers(self, number: Int, taken: Withdrawal, without: Int) -> Bool {
  start = @latest_valuation(taken.taken_on, ahead_of: number)
  var withdrawn: i128 = 0
  for at, other in @withdrawals {
    place = (other.taken_on, at)
    is_included = start is some(from) and place <= (from.valued_on, from.withdrawals_before)
    if place <= (taken.taken_on, number) and not is_included { withdrawn += other.gross.units }
  }

  withdrawn <= @paid_ahead_of(taken, without, start) + (start?.value.units else 0)
}

// Whether the allowance would have covered this withdrawal's free amount, without that deposit.
fn History.allowance_covers(self, number: Int, taken: Withdrawal, without: Int) -> Bool {
  if taken.free == 0 { return true }

  year = @terms.year_of(taken.taken_on)
  var used: i128 = 0, drawn: i128 = 0
  for at, other in @withdrawals {
    if (other.taken_on, at) > (taken.taken_on, number) { continue }
    if @terms.year_of(other.taken_on) == year {
      used += other.free.units
    } else {
      drawn += other.gross.units - other.free.units - other.earnings.units
    }
  }

  base = @paid_ahead_of(taken, without, none) - drawn
  used <= money.share(Usd.units(Int(base)), @terms.free_rate).units
}

// Whether any withdrawal would have been refused, or priced differently, had this deposit never
// been paid.
fn History.depends_on(self, number: Int, deposit: Deposit) -> Bool {
  deposit.drawn > 0 or @withdrawals.any((at, taken) => {
    taken.taken_on >= deposit.paid_on
      and not (@value_covers(at, taken, without: number)
        and @allowance_covers(at, taken, without: number))
  })
}

// Has the deposit count as never paid, and returns its number.
pub fn History.void(edit self, number: Int) -> Int {
  deposit = @deposits.get(number) else fail Refusal.unknown_deposit
  if deposit.voided { return number }
  if @surrendered_on() is not none { fail Refusal.surrendered }
  if @depends_on(number, deposit) { fail Refusal.deposit_used }

  @deposits[number].voided = true
  number
}
