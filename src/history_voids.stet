// Voiding a deposit, which is allowed only if every recorded withdrawal stands without it.
part of history

// The cents that had been paid when `taken` was recorded, after `start` and apart from the deposit
// numbered `without`.
fn History.paid_ahead_of(self, taken: Withdrawal, without: Int, start: Valuation?) -> i128 {
  claim result == paid_before(@deposits, taken, without, start)
  claim 0 <= result <= total_premium(@deposits)

  // An old withdrawal has no count. But if it came after that deposit, it came after all the
  // earlier ones too, and if it didn't, it doesn't depend on it.
  last = (taken.taken_on, max(taken.deposits_before, without))

  var cents: i128 = 0
  for number, deposit in @deposits {
    place = (deposit.paid_on, number)
    is_included = start is some(from) and from.includes_deposit(number, deposit.paid_on)
    if number != without and not deposit.voided and place <= last and not is_included {
      cents += deposit.amount.units
    }
  }

  cents
}

// The cents that were withdrawn after `start`, up to and including that day's withdrawal `number`.
fn History.withdrawn_through(self, number: Int, on: Date, start: Valuation?) -> i128 {
  claim result == @taken_through(number, on, start)

  var cents: i128 = 0
  for at, taken in @withdrawals {
    place = (taken.taken_on, at)
    is_included = start is some(from) and from.includes_withdrawal(at, taken.taken_on)
    if place <= (on, number) and not is_included { cents += taken.gross.units }
  }

  cents
}

// Up to and including that day's withdrawal `number`, the cents that were free in its contract
// year, and those that earlier years drew from layers.
fn History.free_and_drawn_through(self, number: Int, on: Date) -> (i128, i128) {
  claim if @terms.issued_on <= on { result.0 == @free_through(number, on) }
  claim if @terms.issued_on <= on { result.1 == @drawn_in_years_before(on) }
  claim 0 <= result.0 <= @total_gross() and 0 <= result.1 <= @total_gross()

  year = @terms.year_of(on)
  var free: i128 = 0, drawn: i128 = 0
  for at, taken in @withdrawals {
    if (taken.taken_on, at) > (on, number) { continue }
    if @terms.year_of(taken.taken_on) == year {
      free += taken.free.units
    } else {
      drawn += taken.drawn()
    }
  }

  (free, drawn)
}

// Whether the account value would have covered this withdrawal, without that deposit.
fn History.value_covers(self, number: Int, taken: Withdrawal, without: Int) -> Bool {
  claim result == @had_value_for(number, taken, without)

  start = @latest_valuation(taken.taken_on, ahead_of: number)
  held = @paid_ahead_of(taken, without, start) + (start?.value.units else 0)
  @withdrawn_through(number, taken.taken_on, start) <= held
}

// Whether the allowance would have covered this withdrawal's free amount, without that deposit.
fn History.allowance_covers(self, number: Int, taken: Withdrawal, without: Int) -> Bool {
  claim if @terms.issued_on <= taken.taken_on {
    result == @had_allowance_for(number, taken, without)
  }

  if taken.free == 0 { return true }
  (free, drawn) = @free_and_drawn_through(number, taken.taken_on)
  base = @paid_ahead_of(taken, without, none) - drawn

  // The rate is in millionths. Whole cents fit in a rounded allowance just if they fit unrounded.
  free * 1_000_000 <= base * @terms.free_rate.units
}

// Whether any withdrawal would have been refused, or priced differently, had this deposit never
// been paid.
fn History.depends_on(self, number: Int, deposit: Deposit) -> Bool {
  deposit.drawn > 0 or @withdrawals.any((at, taken) => {
    taken.taken_on >= deposit.paid_on
      and not (@value_covers(at, taken, without: number)
        and @allowance_covers(at, taken, without: number))
  })
}

// Has the deposit count as never paid, and returns its number. Any valuation that may include it is
// then in doubt.
pub fn History.void(edit self, number: Int) -> Int {
  // It's refused only for these reasons.
  claim if (old self).is_sound() {
    succeeds
      == ((old self).is_voided(number)
        or (not (old self).is_closed() and (old self).can_do_without(number)))
  }

  claim if fails or (old self).is_voided(number) or (old self).is_closed() {
    identical(self, old self)
  }

  claim if succeeds { result == number and @is_voided(number) }

  // The deposit stays on the record, and nothing else changes.
  claim identical(self, History { ..old self, deposits: @deposits })
  claim every other: Int {
    other == number or @deposits.get(other) == (old @deposits).get(other)
  }

  claim if succeeds and not (old self).is_voided(number) {
    (old @deposits).get(number) is some(was)
      and was.drawn == 0
      and @deposits.get(number)
        == Deposit { ..was, voided: true, valuations_before_void: @valuations.size }
  }

  // A day's account value loses the deposit only if that follows the day's valuation.
  claim every day: Date {
    if succeeds {
      @worth_on(day)
        == (old self).worth_on(day)
          - part_paid(old @deposits, number, latest_by(@valuations, day), day)
    }
  }

  // It leaves nobody with more than they were worth, or with more free than they were allowed.
  claim if (old self).is_sound() { @is_sound() }
  claim every day: Date {
    if succeeds
        and not (old self).is_voided(number)
        and (old self).is_sound()
        and (old self).was_always_within_allowance() {
      @is_within_allowance(day)
    }
  }

  deposit = @deposits.get(number) else fail Refusal.unknown_deposit
  if deposit.voided { return number }
  if @surrendered_on() is not none { fail Refusal.surrendered }
  if @depends_on(number, deposit) { fail Refusal.deposit_used }

  @deposits[number].voided = true
  @deposits[number].valuations_before_void = @valuations.size
  prove every day: Date {
    if (old self).is_sound() { @worth_on(day) >= 0 }
  } by {
    worth_without(old self, number, day)
  }

  prove every day: Date {
    if (old self).is_sound() and (old self).was_always_within_allowance() {
      @is_within_allowance(day)
    }
  } by {
    allowance_without(old self, number, day)
  }

  prove if (old self).is_sound() { @is_balanced() } by { worth_without_valuations(self, last_day) }

  number
}
