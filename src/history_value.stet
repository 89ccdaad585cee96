// What a contract is worth on a day, and whether a void has put that in doubt.
part of history

// Of several on one date, it's the last that was recorded. `ahead_of` is the number of a withdrawal
// on that day, and leaves out those of the day that were recorded after it.
fn History.latest_valuation(self, on: Date, ahead_of: Int? = none) -> Valuation? {
  claim result == latest_ahead_of(@valuations, on, ahead_of)

  @valuations[try @find_latest_valuation(on, ahead_of)]
}

fn History.find_latest_valuation(self, on: Date, ahead_of: Int? = none) -> Int? {
  claim result == latest_number(@valuations, on, ahead_of)

  var latest: (Date, Int)? = none
  for number, valuation in @valuations {
    invariant if latest is some((day, found)) {
      @valuations.get(found) is some(kept)
        and kept.valued_on == day
        and is_valued_by(kept, on, ahead_of)
    }

    invariant every seen, other in @valuations {
      if not _rest.has(seen) and is_valued_by(other, on, ahead_of) {
        latest is some((day, found)) and not is_older(day, found, other.valued_on, seen)
      }
    }

    place = (valuation.valued_on, number)
    is_too_late = ahead_of is some(taken) and valuation.includes_withdrawal(taken, on)
    if valuation.valued_on <= on
        and not is_too_late
        and (latest is not some(other) or other < place) {
      latest = place
    }
  }

  (_, number) = try latest
  number
}

// The cents that were paid less those that were withdrawn, after `start` and up to that day.
fn History.movement_since(self, start: Valuation?, on: Date) -> i128 {
  claim result == paid_since(@deposits, start, on) - taken_since(@withdrawals, start, on)

  var cents: i128 = 0
  for number, deposit in @deposits {
    is_included = start is some(from) and from.includes_deposit(number, deposit.paid_on)
    if deposit.counts_on(on) and not is_included { cents += deposit.amount.units }
  }

  for number, taken in @withdrawals {
    is_included = start is some(from) and from.includes_withdrawal(number, taken.taken_on)
    if taken.taken_on <= on and not is_included { cents -= taken.gross.units }
  }

  cents
}

// The latest valuation by that day, or else zero, with the deposits and withdrawals that follow it.
pub fn History.account_value(self, on: Date) -> AccountValue {
  claim result.amount.units == @worth_on(on)
  claim result.valued_on == latest_by(@valuations, on)?.valued_on

  start = @latest_valuation(on)
  cents = @movement_since(start, on) + (start?.value.units else 0)
  AccountValue { amount: Usd.units(Int(cents)), valued_on: start?.valued_on }
}

// Whether that day's value rests on a valuation that a void has put in doubt. None is in doubt once
// there's no room for another, or the money could never be taken out.
pub fn History.needs_valuation(self, on: Date) -> Bool {
  claim result == @is_in_doubt_on(on)

  if @valuations.size >= max_entries { return false }
  latest = @find_latest_valuation(on) else return false
  start = @valuations[latest]
  @deposits.any((number, deposit) => {
    deposit.voided
      and latest <= deposit.valuations_before_void
      and start.includes_deposit(number, deposit.paid_on)
  })
}
