// Recording a withdrawal or a surrender.
part of history

// Records a withdrawal just as it's quoted, and returns its number. A surrender closes the
// contract. `agreed` is the gross that the caller expects it to be for.
pub fn History.withdraw(
  edit self,
  wanted: Wanted,
  on: Date,
  today: Date,
  agreed: Money? = none,
) -> Int {
  // It's refused only for these reasons.
  claim succeeds
    == (on <= today
      and (old self).can_give(wanted, on)
      and (old self).has_room_for(wanted)
      and (old self).comes_to(agreed, wanted, on))
  claim if fails { identical(self, old self) }
  claim if succeeds and (old self).is_balanced() { @is_balanced() }
  claim if (old self).is_sound() { @is_sound() }
  claim if succeeds {
    @withdrawals.get(result) is some(taken) and is_as_quoted(taken, (old self).quote(wanted, on))
  }

  claim if succeeds {
    @withdrawals.get(result) is some(taken)
      and taken.wanted() == wanted
      and taken.taken_on == on
      and taken.deposits_before == @deposits.size
  }

  // It's never for a sum that wasn't agreed.
  claim if succeeds and agreed is some(gross) { @withdrawals[result].gross == gross }

  // Only a surrender closes a contract.
  claim if succeeds { @withdrawals[result].surrender == (wanted is :surrender) }
  claim if succeeds { @is_closed() == (wanted is :surrender) }

  // The account value falls by just the gross, and after a surrender it's zero for good.
  claim if succeeds and (old self).is_sound() {
    @worth_on(on) == (old self).worth_on(on) - @withdrawals[result].gross.units
  }

  claim if succeeds and (old self).is_sound() and wanted is :surrender {
    every day: Date { day < on or @worth_on(day) == 0 }
  }

  // Each layer loses just what was drawn from it.
  claim if succeeds {
    is_taken_from(@withdrawals[result], old @deposits, @deposits)
  }

  // Nothing else changes.
  claim @terms == old @terms and identical(@valuations, old @valuations)
  claim every number: Int { @deposits.has(number) == (old @deposits).has(number) }
  claim if succeeds { adds_only(old @withdrawals, @withdrawals, result) }

  // If any of it is free, the year's free amounts are still within its allowance. Nor does it put
  // any other day over.
  claim if succeeds and @withdrawals[result].free > 0 { @is_within_allowance(on) }
  claim every day: Date {
    if (old self).is_within_allowance(day) { @is_within_allowance(day) }
  }

  if @change_refusal(on, today) is some(refusal) { fail refusal }
  quote = @quote(wanted, on)
  surrender = wanted is :surrender
  number = next_number(@withdrawals, limit: if surrender { max_entries + 1 } else { max_entries })
  if agreed is some(gross) and gross != quote.gross { fail Refusal.gross_differs }

  take_draws(edit @deposits, quote.draws)
  @withdrawals[number] = quote.as_withdrawal(surrender, @deposits.size)

  // Why the claims hold is in history_proofs.stet.
  proof withdrawal_keeps_allowance(old self, self, number, quote.allowance_left)
  proof withdrawal_lowers_worth(old self, self, number)
  proof withdrawal_keeps_records(old self, self, number)
  number
}

fn Quote.as_withdrawal(self, surrender: Bool, deposits_before: Int) -> Withdrawal {
  Withdrawal {
    taken_on: @on,
    gross: @gross,
    free: @free,
    draws: json.AsText(Draws(@draws)),
    earnings: @earnings,
    charge: @charge,
    surrender,
    deposits_before,
  }
}

fn take_draws(edit deposits: Map<Int, Deposit>, draws: [Draw]) {
  proved require every draw in draws {
    deposits.get(draw.deposit) is some(deposit)
      and not deposit.voided
      and draw.amount <= deposit.amount - deposit.drawn
  }

  proved require every later in 0..draws.size {
    every earlier in 0..later { draws[earlier].deposit != draws[later].deposit }
  }

  claim never panics
  claim every number, was in old deposits {
    is_drawn_by(was, deposits.get(number), drawn_from(draws, number))
  }

  claim every number: Int { deposits.has(number) == (old deposits).has(number) }
  claim deposits.size == (old deposits).size
  claim every day: Date { premium_in(deposits, day) == premium_in(old deposits, day) }
  claim every start: Valuation?, day: Date {
    paid_since(deposits, start, day) == paid_since(old deposits, start, day)
  }

  claim total_premium(deposits) == total_premium(old deposits)
  claim total_drawn(deposits) == total_drawn(old deposits) + draws.sum(draw => draw.amount).units

  for at, draw in draws {
    invariant every number, was in old deposits {
      is_drawn_by(was, deposits.get(number), drawn_from(draws[..at], number))
    }

    invariant every day: Date { premium_in(deposits, day) == premium_in(old deposits, day) }
    invariant every start: Valuation?, day: Date {
      paid_since(deposits, start, day) == paid_since(old deposits, start, day)
    }

    invariant every ahead in at..draws.size {
      deposits.get(draws[ahead].deposit) == (old deposits).get(draws[ahead].deposit)
    }

    invariant total_premium(deposits) == total_premium(old deposits)
    invariant total_drawn(deposits)
      == total_drawn(old deposits) + draws[..at].sum(done => done.amount).units

    edit deposit =
      deposits.get(draw.deposit) else panic("a quote draws the contract's own deposits")
    deposit.drawn += draw.amount
  }
}
