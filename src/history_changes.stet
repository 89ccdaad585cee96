// What every change checks, and the two that only add an entry: a deposit and a valuation.
part of history

fn History.withdrawn(self) -> i128 {
  claim result == @total_gross()

  maps.sum(@withdrawals, taken => taken.gross.units)
}

// Without a valuation, no more has been withdrawn than was deposited. The layers have lost just
// what was drawn.
pub fn History.adds_up(self) -> Bool {
  claim result == @is_balanced()

  (not @valuations.is_empty()
      or @withdrawn()
        <= maps.sum(@deposits, deposit => if deposit.voided { 0 } else { deposit.amount.units }))
    and maps.sum(@deposits, deposit => deposit.drawn.units)
      == maps.sum(@withdrawals, taken => taken.drawn())
}

// A change is refused for its date as a quote is, and also can't be for the future.
fn History.change_refusal(self, on: Date, today: Date) -> Refusal? {
  if on > today and @surrendered_on() is none { :in_future } else { @date_refusal(on) }
}

fn next_number<V>(entries: Map<Int, V>, limit: Int = max_entries) -> Int {
  claim succeeds == (entries.size < limit)
  claim if succeeds { result == entries.size + 1 and not entries.has(result) }

  if entries.size >= limit { fail Refusal.history_full }
  number = entries.size + 1
  if entries.has(number) { panic("entries are numbered from 1, with no gaps") }
  number
}

// Adds a layer, and returns its number. Without a `schedule`, it gets the contract's.
pub fn History.deposit(
  edit self,
  amount: Amount,
  on: Date,
  schedule: Schedule?,
  today: Date,
) -> Int {
  // It's refused only for these reasons.
  claim succeeds == (on <= today and (old self).is_open_on(on) and has_room(old @deposits))
  claim if fails { identical(self, old self) }
  claim if succeeds and (old self).is_balanced() { @is_balanced() }
  claim if (old self).is_sound() { @is_sound() }
  claim every day: Date {
    if (old self).is_within_allowance(day) { @is_within_allowance(day) }
  }

  claim if succeeds {
    @deposits.get(result) == Deposit {
      paid_on: on,
      amount,
      drawn: 0,
      schedule: json.AsText(schedule else @terms.schedule.value),
      voided: false,
    }
  }

  // It adds to its day's account value, even if that day already has a valuation.
  claim if succeeds and (old self).is_sound() {
    @worth_on(on) == (old self).worth_on(on) + amount.units
  }

  // Nothing else changes.
  claim identical(self, History { ..old self, deposits: @deposits })
  claim if succeeds { adds_only(old @deposits, @deposits, result) }

  // It can't slip in ahead of a withdrawal that should then have drawn it.
  claim if succeeds {
    every _, taken in @withdrawals { taken.taken_on <= on }
  }

  if @change_refusal(on, today) is some(refusal) { fail refusal }

  number = next_number(@deposits)
  @deposits[number] = Deposit {
    paid_on: on,
    amount,
    drawn: 0,
    schedule: json.AsText(schedule else @terms.schedule.value),
    voided: false,
  }

  number
}

// Records what the contract was worth on the day `on`, and returns the valuation's number.
pub fn History.revalue(edit self, value: Value, on: Date, today: Date) -> Int {
  // It's refused only for these reasons.
  claim succeeds == (on <= today and (old self).is_open_on(on) and has_room(old @valuations))
  claim if fails { identical(self, old self) }
  claim if succeeds and (old self).is_balanced() { @is_balanced() }
  claim if (old self).is_sound() { @is_sound() }
  claim if succeeds {
    @valuations.get(result) is some(added) and added.valued_on == on and added.value == value
  }

  // It takes in all that has been recorded for its day, including any earlier valuation.
  claim if succeeds and (old self).is_sound() { @worth_on(on) == value.units }
  claim if succeeds and (old self).is_sound() { not @is_in_doubt_on(on) }

  // Nothing else changes, so neither do the layers or the allowance.
  claim identical(self, History { ..old self, valuations: @valuations })
  claim if succeeds { adds_only(old @valuations, @valuations, result) }

  if @change_refusal(on, today) is some(refusal) { fail refusal }

  number = next_number(@valuations)
  @valuations[number] = Valuation {
    valued_on: on,
    value,
    deposits_before: @deposits.size,
    withdrawals_before: @withdrawals.size,
  }

  number
}
