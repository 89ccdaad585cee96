// The words that the claims about a history are stated in, with totals in cents. They call none of
// the code that they judge, so that one slip can't change both, even where they look like copies.
part of history

// The calendar year of the issue's latest anniversary, which names the contract year.
spec fn year_began(issued_on: Date, day: Date) -> Int {
  is_before_anniversary =
    day.month < issued_on.month or (day.month == issued_on.month and day.day < issued_on.day)
  if is_before_anniversary { day.year - 1 } else { day.year }
}

// Entries of one kind and day are as old as the order in which they were recorded.
spec fn is_older(paid_on: Date, number: Int, other_paid_on: Date, other_number: Int) -> Bool {
  paid_on < other_paid_on or (paid_on == other_paid_on and number < other_number)
}

// A voided deposit counts as never paid, whatever day is asked about.
spec fn is_paid_by(deposit: Deposit, day: Date) -> Bool {
  deposit.paid_on <= day and not deposit.voided
}

// ## Totals

spec fn History.premium_by(self, day: Date) -> Int { premium_in(@deposits, day) }

spec fn premium_in(deposits: Map<Int, Deposit>, day: Date) -> Int {
  deposits.entry_list()
    .sum(entry => if is_paid_by(entry.value, day) { entry.value.amount.units } else { 0 })
}

spec fn History.undrawn_by(self, day: Date) -> Int {
  @deposits.entry_list().sum(entry => {
    if is_paid_by(entry.value, day) {
      entry.value.amount.units - entry.value.drawn.units
    } else {
      0
    }
  })
}

spec fn total_premium(deposits: Map<Int, Deposit>) -> Int {
  deposits.entry_list().sum(entry => if entry.value.voided { 0 } else { entry.value.amount.units })
}

spec fn total_drawn(deposits: Map<Int, Deposit>) -> Int {
  deposits.entry_list().sum(entry => entry.value.drawn.units)
}

spec fn History.total_free(self) -> Int {
  @withdrawals.entry_list().sum(entry => entry.value.free.units)
}

spec fn History.total_earnings(self) -> Int {
  @withdrawals.entry_list().sum(entry => entry.value.earnings.units)
}

spec fn History.total_gross(self) -> Int {
  @withdrawals.entry_list().sum(entry => entry.value.gross.units)
}

// What was withdrawn free of charge from the start of this day's contract year until this day.
spec fn History.allowance_used_by(self, day: Date) -> Int {
  @withdrawals.entry_list().sum(entry => free_by(entry.value, @terms.issued_on, day))
}

spec fn free_by(taken: Withdrawal, issued_on: Date, day: Date) -> Int {
  is_same_year = year_began(issued_on, taken.taken_on) == year_began(issued_on, day)
  if is_same_year and taken.taken_on <= day { taken.free.units } else { 0 }
}

// The premium that this day's allowance is a share of.
spec fn History.allowance_base(self, day: Date) -> Int {
  @premium_by(day) - @drawn_in_years_before(day)
}

spec fn History.drawn_in_years_before(self, day: Date) -> Int {
  @withdrawals.entry_list().sum(entry => drawn_before(entry.value, @terms.issued_on, day))
}

spec fn drawn_before(taken: Withdrawal, issued_on: Date, day: Date) -> Int {
  is_earlier_year = year_began(issued_on, taken.taken_on) < year_began(issued_on, day)
  if is_earlier_year { taken.gross.units - taken.free.units - taken.earnings.units } else { 0 }
}

// ## Account value

// It's dated by this day, and comes before that day's withdrawal if `ahead_of` numbers one.
spec fn is_valued_by(valuation: Valuation, day: Date, ahead_of: Int?) -> Bool {
  if ahead_of is some(number) {
    follows(valuation, day, number > valuation.withdrawals_before)
  } else {
    valuation.valued_on <= day
  }
}

// It's dated by this day, and no other that is has a later date, or the same date and a later
// number.
spec fn is_latest(valuations: Map<Int, Valuation>, number: Int, day: Date, ahead_of: Int?) -> Bool {
  valuations.get(number) is some(latest)
    and is_valued_by(latest, day, ahead_of)
    and every other_number, other in valuations {
      not is_valued_by(other, day, ahead_of)
        or not is_older(latest.valued_on, number, other.valued_on, other_number)
    }
}

spec fn latest_number(valuations: Map<Int, Valuation>, day: Date, ahead_of: Int?) -> Int? {
  opaque

  claim if result is some(number) { is_latest(valuations, number, day, ahead_of) }
  claim if result is none {
    every _, valuation in valuations { not is_valued_by(valuation, day, ahead_of) }
  }

  dated_by_then = valuations.entry_list().filter(entry => is_valued_by(entry.value, day, ahead_of))
  dated_by_then.max_by(entry => (entry.value.valued_on, entry.key))?.key
}

spec fn latest_by(valuations: Map<Int, Valuation>, day: Date) -> Valuation? {
  latest_ahead_of(valuations, day, none)
}

spec fn latest_ahead_of(valuations: Map<Int, Valuation>, day: Date, ahead_of: Int?) -> Valuation? {
  if latest_number(valuations, day, ahead_of) is some(number) {
    valuations.get(number)
  } else {
    none
  }
}

// An entry follows a valuation if it's dated later, or is dated the same day and was recorded
// later.
spec fn follows(valuation: Valuation, dated: Date, is_recorded_later: Bool) -> Bool {
  dated > valuation.valued_on or (dated == valuation.valued_on and is_recorded_later)
}

spec fn paid_since(deposits: Map<Int, Deposit>, start: Valuation?, day: Date) -> Int {
  deposits.entry_list().sum(entry => {
    counts = start is not some(from)
      or follows(from, entry.value.paid_on, entry.key > from.deposits_before)
    if counts and is_paid_by(entry.value, day) { entry.value.amount.units } else { 0 }
  })
}

// What one deposit adds to the premium that was paid after `start` and by this day.
spec fn part_paid(deposits: Map<Int, Deposit>, number: Int, start: Valuation?, day: Date) -> Int {
  deposit = deposits.get(number) else return 0
  counts = start is not some(from) or follows(from, deposit.paid_on, number > from.deposits_before)
  if counts and is_paid_by(deposit, day) { deposit.amount.units } else { 0 }
}

spec fn taken_since(withdrawals: Map<Int, Withdrawal>, start: Valuation?, day: Date) -> Int {
  withdrawals.entry_list().sum(entry => taken_after(entry.value, entry.key, start, day))
}

spec fn taken_after(taken: Withdrawal, number: Int, start: Valuation?, day: Date) -> Int {
  counts =
    start is not some(from) or follows(from, taken.taken_on, number > from.withdrawals_before)
  if counts and taken.taken_on <= day { taken.gross.units } else { 0 }
}

// The day's account value.
spec fn History.worth_on(self, day: Date) -> Int {
  start = latest_by(@valuations, day)
  (start?.value.units else 0)
    + paid_since(@deposits, start, day)
    - taken_since(@withdrawals, start, day)
}

// A void puts in doubt every valuation that's recorded by then and that its deposit doesn't follow.
spec fn History.is_doubted(self, number: Int) -> Bool {
  @valuations.get(number) is some(valuation) and any at, deposit in @deposits {
    deposit.voided
      and number <= deposit.valuations_before_void
      and not follows(valuation, deposit.paid_on, at > valuation.deposits_before)
  }
}

// The day's value rests on such a valuation, and the contract can get another.
spec fn History.is_in_doubt_on(self, day: Date) -> Bool {
  has_room(@valuations)
    and latest_number(@valuations, day, none) is some(number)
    and @is_doubted(number)
}

// ## Quotes and refusals

pub spec fn History.is_closed(self) -> Bool {
  any _, taken in @withdrawals { taken.surrender }
}

spec fn History.is_open_on(self, day: Date) -> Bool { not @is_closed() and @is_in_order(day) }

// The contract has been issued by this day, and has no later withdrawal.
spec fn History.is_in_order(self, day: Date) -> Bool {
  @terms.issued_on <= day and every _, taken in @withdrawals { taken.taken_on <= day }
}

spec fn History.can_give(self, wanted: Wanted, day: Date) -> Bool {
  @is_open_on(day) and not @is_in_doubt_on(day) and match wanted {
    :partial(gross) => gross.units <= @worth_on(day)
    :surrender => @ends_by(day)
  }
}

// What's wanted is for the agreed gross, if there is one.
spec fn History.comes_to(self, agreed: Money?, wanted: Wanted, day: Date) -> Bool {
  gross = agreed else return true
  match wanted {
    :partial(asked) => gross == asked
    :surrender => gross.units == @worth_on(day)
  }
}

// No valuation is dated after this day, and nor is any deposit but a voided one.
spec fn History.ends_by(self, day: Date) -> Bool {
  (every _, deposit in @deposits { deposit.voided or deposit.paid_on <= day })
    and every _, valuation in @valuations { valuation.valued_on <= day }
}

// The limit is NOTES.md's, and is written out so that a change to `max_entries` is noticed.
spec fn has_room<V>(entries: Map<Int, V>) -> Bool { entries.size < 5_000 }

// A surrender may come after the last withdrawal that there's room for.
spec fn History.has_room_for(self, wanted: Wanted) -> Bool {
  if wanted is :surrender { @withdrawals.size <= 5_000 } else { has_room(@withdrawals) }
}

// With what's already been used, `left` is the free rate's share of the base, to the cent below.
// If more than that has been used, nothing is left.
spec fn History.is_allowance_left(self, left: Money, day: Date) -> Bool {
  if not @is_within_allowance(day) { return left == 0 }
  money.is_rounded_down(
    left.units + @allowance_used_by(day),
    @allowance_base(day),
    @terms.free_rate,
  )
}

// ## A sound history

// This holds of a new contract, and every change keeps it.
pub spec fn History.is_sound(self) -> Bool {
  is_numbered(@deposits, 5_000)
    and is_numbered(@withdrawals, if @is_closed() { 5_001 } else { 5_000 })
    and is_numbered(@valuations, 5_000)
    and @is_balanced()
    and @counts_only_what_came_before()
    and @draws_only_what_was_paid()
    and (every _, taken in @withdrawals { @terms.issued_on <= taken.taken_on })
    and every day: Date { @worth_on(day) >= 0 }
}

// No valuation or void takes an entry that's yet to be recorded for an earlier one.
spec fn History.counts_only_what_came_before(self) -> Bool {
  (every _, valuation in @valuations {
    valuation.deposits_before <= @deposits.size
      and valuation.withdrawals_before <= @withdrawals.size
  }) and every _, deposit in @deposits { deposit.valuations_before_void <= @valuations.size }
}

// A deposit that has been drawn was paid by the day of the latest withdrawal.
spec fn History.draws_only_what_was_paid(self) -> Bool {
  every day: Date {
    every _, deposit in @deposits {
      if @is_in_order(day) and deposit.drawn > 0 { deposit.paid_on <= day }
    }
  }
}

spec fn is_numbered<V>(entries: Map<Int, V>, limit: Int) -> Bool {
  entries.size <= limit and every number, _ in entries { 1 <= number <= entries.size }
}

// Without a valuation, no more has been withdrawn than was deposited. Each cent was free, was drawn
// from a layer or was earnings.
spec fn History.is_balanced(self) -> Bool {
  (not @valuations.is_empty() or @total_gross() <= total_premium(@deposits))
    and @total_gross() == total_drawn(@deposits) + @total_free() + @total_earnings()
}

// No more has been free by this day than its allowance. That isn't part of being sound, since a
// contract may have withdrawals that were recorded when the allowance was larger.
pub spec fn History.is_within_allowance(self, day: Date) -> Bool {
  @allowance_used_by(day) == 0
    or @allowance_used_by(day) * 1_000_000 <= @allowance_base(day) * @terms.free_rate.units
}

// ## What a change does

// `number` is a new entry, and every other is as it was.
spec fn adds_only<V: Equal>(was: Map<Int, V>, now: Map<Int, V>, number: Int) -> Bool {
  not was.has(number) and every other: Int { other == number or now.get(other) == was.get(other) }
}

pub spec fn Withdrawal.wanted(self) -> Wanted {
  if not @surrender and Amount.of(@gross) is some(gross) { :partial(gross) } else { :surrender }
}

pub spec fn is_as_quoted(taken: Withdrawal, quote: Quote) -> Bool {
  taken.taken_on == quote.on
    and taken.gross == quote.gross
    and taken.free == quote.free
    and taken.draws.value.value == quote.draws
    and taken.earnings == quote.earnings
    and taken.charge == quote.charge
}

pub spec fn is_taken_from(
  taken: Withdrawal,
  was: Map<Int, Deposit>,
  now: Map<Int, Deposit>,
) -> Bool {
  every number, deposit in was {
    is_drawn_by(deposit, now.get(number), drawn_from(taken.draws.value.value, number))
  }
}

spec fn drawn_from(draws: [Draw], number: Int) -> Int {
  draws.sum(draw => if draw.deposit == number { draw.amount.units } else { 0 })
}

// `now` is the same deposit as `was`, with this many more cents drawn.
spec fn is_drawn_by(was: Deposit, now: Deposit?, cents: Int) -> Bool {
  now is some(deposit)
    and deposit.paid_on == was.paid_on
    and deposit.amount == was.amount
    and deposit.schedule == was.schedule
    and deposit.voided == was.voided
    and deposit.valuations_before_void == was.valuations_before_void
    and deposit.drawn.units == was.drawn.units + cents
}

pub spec fn voids_nothing(was: History, now: History) -> Bool {
  every number, deposit in now.deposits { not deposit.voided or was.is_voided(number) }
}

// ## A withdrawal without one of the deposits

// What's known to have been paid before `taken` was recorded, after `start` and apart from the
// deposit numbered `without`.
spec fn paid_before(
  deposits: Map<Int, Deposit>,
  taken: Withdrawal,
  without: Int,
  start: Valuation?,
) -> Int {
  deposits.entry_list().sum(entry => {
    is_known_before = entry.value.paid_on < taken.taken_on
      or entry.key <= taken.deposits_before
      or entry.key < without
    counts = start is not some(from)
      or follows(from, entry.value.paid_on, entry.key > from.deposits_before)
    if counts
        and is_known_before
        and entry.key != without
        and is_paid_by(entry.value, taken.taken_on) {
      entry.value.amount.units
    } else {
      0
    }
  })
}

// What was withdrawn after `start`, up to and including the withdrawal with this number and day.
spec fn History.taken_through(self, number: Int, day: Date, start: Valuation?) -> Int {
  @withdrawals.entry_list().sum(entry => {
    if is_older(day, number, entry.value.taken_on, entry.key) {
      0
    } else {
      taken_after(entry.value, entry.key, start, day)
    }
  })
}

// What was free in that withdrawal's contract year, up to and including it.
spec fn History.free_through(self, number: Int, day: Date) -> Int {
  @withdrawals.entry_list().sum(entry => {
    if is_older(day, number, entry.value.taken_on, entry.key) {
      0
    } else {
      free_by(entry.value, @terms.issued_on, day)
    }
  })
}

spec fn History.had_value_for(self, number: Int, taken: Withdrawal, without: Int) -> Bool {
  start = latest_ahead_of(@valuations, taken.taken_on, number)
  @taken_through(number, taken.taken_on, start)
    <= (start?.value.units else 0) + paid_before(@deposits, taken, without, start)
}

spec fn History.had_allowance_for(self, number: Int, taken: Withdrawal, without: Int) -> Bool {
  base = paid_before(@deposits, taken, without, none) - @drawn_in_years_before(taken.taken_on)
  taken.free == 0
    or @free_through(number, taken.taken_on) * 1_000_000 <= base * @terms.free_rate.units
}

// Nothing was drawn from this deposit, and each withdrawal since its day had enough account value
// and enough allowance without it.
pub spec fn History.can_do_without(self, without: Int) -> Bool {
  @deposits.get(without) is some(deposit)
    and deposit.drawn == 0
    and every number, taken in @withdrawals {
      if deposit.paid_on <= taken.taken_on {
        @had_value_for(number, taken, without) and @had_allowance_for(number, taken, without)
      }
    }
}

// No withdrawal was recorded under a larger allowance than its day has now.
pub spec fn History.was_always_within_allowance(self) -> Bool {
  every _, taken in @withdrawals { @is_within_allowance(taken.taken_on) }
}

pub spec fn History.is_voided(self, number: Int) -> Bool {
  @deposits.get(number) is some(deposit) and deposit.voided
}
