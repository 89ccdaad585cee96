// What a withdrawal would cost: the allowance first, then the layers, and then earnings.
part of history

// ## The allowance, from totals in cents

// The first contract year is 1, and each anniversary of the issue begins the next.
fn Terms.year_of(self, day: Date) -> Int {
  claim if day >= @issued_on { schedules.has_completed(@issued_on, day, result - 1) }

  if day < @issued_on { 0 } else { schedules.completed_years(@issued_on, day) + 1 }
}

fn History.paid_by(self, on: Date) -> i128 {
  claim result == @premium_by(on)

  maps.sum(@deposits, deposit => if deposit.counts_on(on) { deposit.amount.units } else { 0 })
}

// What was withdrawn free of charge in the contract year that has this day.
fn History.free_in_year_of(self, on: Date) -> i128 {
  claim if @is_open_on(on) { result == @allowance_used_by(on) }

  maps.sum(@withdrawals, taken => if @terms.year_of(taken.taken_on) == @terms.year_of(on) {
    taken.free.units
  } else {
    0
  })
}

// What withdrawals drew from layers before the contract year that has this day.
fn History.drawn_before_year_of(self, on: Date) -> i128 {
  claim if @is_open_on(on) { result == @drawn_in_years_before(on) }

  maps.sum(@withdrawals, taken => if @terms.year_of(taken.taken_on) < @terms.year_of(on) {
    taken.drawn()
  } else {
    0
  })
}

fn History.allowance_left(self, on: Date) -> Money {
  claim if @is_open_on(on) { @is_allowance_left(result, on) }

  base = Usd.units(Int(@paid_by(on) - @drawn_before_year_of(on)))
  allowance = money.share(base, @terms.free_rate)
  used = Usd.units(Int(@free_in_year_of(on)))

  // More may have been used, by withdrawals that were recorded when the allowance was larger.
  if used < allowance { allowance - used } else { 0 }
}

// ## Quotes

// A closed contract takes no date at all. Nothing may be dated before a recorded withdrawal, since
// that could change what it should have cost.
fn History.date_refusal(self, on: Date) -> Refusal? {
  if @surrendered_on() is not none { return :surrendered }
  if on < @terms.issued_on { return :before_issue }
  if @withdrawals.any((_, taken) => taken.taken_on > on) { return :before_last_withdrawal }
  none
}

fn History.has_entry_after(self, on: Date) -> Bool {
  @deposits.any((_, deposit) => not deposit.voided and deposit.paid_on > on)
    or @valuations.any((_, valuation) => valuation.valued_on > on)
}

// The layers that can be drawn on that day, oldest first.
fn History.open_layers(self, on: Date) -> List<Layer> {
  claim every layer in result {
    @deposits.get(layer.deposit) is some(deposit)
      and not deposit.voided
      and layer.paid_on == deposit.paid_on
      and layer.paid_on <= on
      and layer.left == deposit.amount - deposit.drawn
      and layer.schedule == deposit.schedule.value
  }

  claim every number, deposit in @deposits {
    if is_paid_by(deposit, on) and deposit.drawn < deposit.amount {
      any layer in result { layer.deposit == number }
    }
  }

  claim every later in 0..result.size {
    every earlier in 0..later {
      is_older(
        result[earlier].paid_on,
        result[earlier].deposit,
        result[later].paid_on,
        result[later].deposit,
      )
    }
  }

  // Between them they hold all that was paid by that day and hasn't been drawn.
  claim result.sum(layer => layer.left.units) == @undrawn_by(on)

  var open = List<Layer>()
  for number, deposit in @deposits {
    invariant every layer in open { not _rest.has(layer.deposit) }
    invariant every later in 0..open.size {
      every earlier in 0..later { open[earlier].deposit != open[later].deposit }
    }

    Deposit { paid_on, amount, drawn, schedule, .. } = deposit
    if deposit.counts_on(on) and drawn < amount {
      open.push(Layer { deposit: number, paid_on, left: amount - drawn, schedule: schedule.value })
    }
  }

  open.sort_by(layer => (layer.paid_on, layer.deposit))
  open
}

// Says what it would cost to withdraw what's wanted on the day `on`.
pub fn History.quote(self, wanted: Wanted, on: Date) -> Quote {
  // It's refused only for these reasons.
  claim succeeds == @can_give(wanted, on)
  claim if succeeds { result.on == on }
  claim if succeeds and wanted is :partial(asked) { result.gross == asked }

  // Nobody takes out more than the account value, and a surrender takes exactly all of it.
  claim if succeeds { result.gross <= result.account_value }
  claim if succeeds and wanted is :surrender { result.gross == result.account_value }
  claim if succeeds {
    result.account_value.units == @worth_on(on)
      and result.valued_on == latest_by(@valuations, on)?.valued_on
  }

  // The allowance is used first, and is never exceeded.
  claim if succeeds { @is_allowance_left(result.allowance_left, on) }
  claim if succeeds { result.free == min(result.gross, result.allowance_left) }

  // Every cent is accounted for, and only the draws are charged.
  claim if succeeds {
    result.free + result.draws.sum(draw => draw.amount) + result.earnings == result.gross
  }

  claim if succeeds { result.charge == result.draws.sum(draw => draw.charge) }
  claim if succeeds { result.net + result.charge == result.gross }

  // Each draw is from a deposit that still holds it, and is priced by that deposit's own schedule.
  claim if succeeds {
    every draw in result.draws {
      @deposits.get(draw.deposit) is some(deposit)
        and not deposit.voided
        and draw.paid_on == deposit.paid_on
        and draw.paid_on <= on
        and draw.amount <= deposit.amount - deposit.drawn
        and layers.is_priced(draw, deposit.schedule.value, on)
    }
  }

  // No deposit is listed twice.
  claim if succeeds {
    every later in 0..result.draws.size {
      every earlier in 0..later { result.draws[earlier].deposit != result.draws[later].deposit }
    }
  }

  // A deposit is drawn only if every older one is voided, is empty, or is emptied by this
  // withdrawal.
  claim if succeeds {
    every draw in result.draws {
      every number, older in @deposits {
        if is_older(older.paid_on, number, draw.paid_on, draw.deposit)
            and not older.voided
            and older.drawn < older.amount {
          any other in result.draws {
            other.deposit == number and other.amount == older.amount - older.drawn
          }
        }
      }
    }
  }

  // Earnings are drawn only if the same is true of every deposit that was paid by the day.
  claim if succeeds and result.earnings > 0 {
    every number, deposit in @deposits {
      if is_paid_by(deposit, on) and deposit.drawn < deposit.amount {
        any draw in result.draws {
          draw.deposit == number and draw.amount == deposit.amount - deposit.drawn
        }
      }
    }
  }

  // Without a valuation, a contract is worth its premium less its withdrawals, and has no earnings.
  claim if succeeds and @is_sound() and @valuations.is_empty() {
    result.account_value.units == @premium_by(on) - @total_gross() and result.earnings == 0
  } by {
    worth_without_valuations(self, on)
    layers_cover_the_balance(self, on)
  }

  if @date_refusal(on) is some(refusal) { fail refusal }
  if wanted is :surrender and @has_entry_after(on) { fail Refusal.before_last_entry }
  if @needs_valuation(on) { fail Refusal.needs_valuation }
  AccountValue { amount: account_value, valued_on } = @account_value(on)
  gross: Money = if wanted is :partial(asked) { asked } else { account_value }
  if gross > account_value { fail Refusal.over_balance }

  allowance_left = @allowance_left(on)
  free = min(gross, allowance_left)
  draws = layers.draw_in_order(@open_layers(on), gross - free, on)
  prove draws.sum(draw => draw.charge) <= draws.sum(draw => draw.amount)
  prove every count in 0..=draws.size { 0 <= draws[..count].sum(draw => draw.charge) <= gross }
  charge = draws.sum(draw => draw.charge)
  prove every count in 0..=draws.size {
    0 <= draws[..count].sum(draw => draw.amount) <= draws.sum(draw => draw.amount)
  }

  earnings = gross - free - draws.sum(draw => draw.amount)
  Quote {
    on,
    gross,
    account_value,
    valued_on,
    allowance_left,
    free,
    draws,
    earnings,
    charge,
    net: gross - charge,
  }
}
