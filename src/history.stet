// A contract's terms, deposits, withdrawals and valuations as one value, with the rules for quoting
// and changing it.
part history_voids, history_spec, history_proofs

import json { Json }
import maps
import sql { Row }
import time { Date }
import ./layers { Draw, Layer }
import ./money { Amount, Money, Rate, Usd, Value }
import ./schedules { Schedule }

// `schedule` is for a deposit that doesn't bring its own.
pub data Terms is Row { issued_on: Date, free_rate: Rate, schedule: json.AsText<Schedule> }

// `drawn` is how much of it withdrawals have taken. One that's `voided` counts as never paid.
// `valuations_before_void` says how many valuations had been recorded when it was voided. It's 0 if
// the void is from before that was kept.
pub data Deposit is Row {
  paid_on: Date,
  amount: Amount,
  drawn: Money,
  schedule: json.AsText<Schedule>,
  voided: Bool,
  valuations_before_void: Int = 0,
} where drawn <= amount and (not voided or drawn == 0)

pub Deposit is Json { skip valuations_before_void }

fn Deposit.counts_on(self, day: Date) -> Bool { not @voided and @paid_on <= day }

pub type Draws = distinct List<Draw>
pub Draws is Json { is_saved = true }

// `deposits_before` says how many deposits had been recorded before it, which orders those of its
// own day. It's 0 if the withdrawal is from before that was kept.
pub data Withdrawal is Row {
  taken_on: Date,
  gross: Money,
  free: Money,
  draws: json.AsText<Draws>,
  earnings: Money,
  charge: Money,
  surrender: Bool,
  deposits_before: Int = 0,
} where free <= gross and earnings <= gross - free and (surrender or Amount.of(gross) is not none)

pub Withdrawal is Json { skip deposits_before }

// The cents that it drew from layers.
fn Withdrawal.drawn(self) -> Int { @gross.units - @free.units - @earnings.units }

// The counts say how many of each had been recorded before it, which orders those of its own day.
pub data Valuation is Row {
  valued_on: Date,
  value: Value,
  deposits_before: Int,
  withdrawals_before: Int,
}

// A valuation already includes an entry that's dated earlier, or is dated the same day and was
// recorded earlier.
fn Valuation.includes_deposit(self, number: Int, paid_on: Date) -> Bool {
  (paid_on, number) <= (@valued_on, @deposits_before)
}

fn Valuation.includes_withdrawal(self, number: Int, taken_on: Date) -> Bool {
  (taken_on, number) <= (@valued_on, @withdrawals_before)
}

// Each kind of entry is numbered from 1 as it's recorded.
pub data History {
  terms: Terms,
  deposits: Map<Int, Deposit> = Map(),
  withdrawals: Map<Int, Withdrawal> = Map(),
  valuations: Map<Int, Valuation> = Map(),
}

// `valued_on` is the date of the valuation that it rests on.
pub data AccountValue { amount: Money, valued_on: Date? }

// A withdrawal is for a gross amount, or is a surrender, which is for the whole account value.
pub type Wanted = partial(Amount) | surrender

pub data Quote {
  on: Date,
  gross: Money,
  account_value: Money,  // before this withdrawal, as is `allowance_left`
  valued_on: Date?,
  allowance_left: Money,
  free: Money,
  draws: List<Draw>,
  earnings: Money,
  charge: Money,
  net: Money,
}

pub Quote is Json { writes_null = true }

pub type Refusal =
  | before_issue
  | before_last_withdrawal
  | before_last_entry
  | needs_valuation
  | over_balance
  | in_future
  | history_full
  | surrendered
  | gross_differs
  | unknown_deposit
  | deposit_used

// A contract may have this many entries of each kind, and then a surrender. Each change loads them
// all.
pub const max_entries = 5_000

// The first contract year is 1, and each anniversary of the issue begins the next.
fn Terms.year_of(self, day: Date) -> Int {
  claim if day >= @issued_on { schedules.has_completed(@issued_on, day, result - 1) }

  if day < @issued_on { 0 } else { schedules.completed_years(@issued_on, day) + 1 }
}

// ## Totals, in cents

fn History.paid_by(self, on: Date) -> i128 {
  claim result == @premium_by(on)

  maps.sum(@deposits, deposit => if deposit.counts_on(on) { deposit.amount.units } else { 0 })
}

fn History.withdrawn(self) -> i128 {
  claim result == @total_gross()

  maps.sum(@withdrawals, taken => taken.gross.units)
}

// What was withdrawn free of charge in the contract year that has this day.
fn History.free_in_year_of(self, on: Date) -> i128 {
  claim if @is_open_on(on) { result == @allowance_used_by(on) }

  maps.sum(@withdrawals, taken => if @terms.year_of(taken.taken_on) == @terms.year_of(on) {
    taken.free.units
  } else {
    0
  })
}

// What withdrawals drew from layers before the contract year that has this day.
fn History.drawn_before_year_of(self, on: Date) -> i128 {
  claim if @is_open_on(on) { result == @drawn_in_years_before(on) }

  maps.sum(@withdrawals, taken => if @terms.year_of(taken.taken_on) < @terms.year_of(on) {
    taken.drawn()
  } else {
    0
  })
}

// ## Account value

// Of several on one date, it's the last that was recorded. `ahead_of` is the number of a withdrawal
// on that day, and leaves out those of the day that were recorded after it.
fn History.latest_valuation(self, on: Date, ahead_of: Int? = none) -> Valuation? {
  claim result == latest_ahead_of(@valuations, on, ahead_of)

  @valuations[try @find_latest_valuation(on, ahead_of)]
}

fn History.find_latest_valuation(self, on: Date, ahead_of: Int? = none) -> Int? {
  claim result == latest_number(@valuations, on, ahead_of)

  var latest: (Date, Int)? = none
  for number, valuation in @valuations {
    invariant if latest is some((day, found)) {
      @valuations.get(found) is some(kept)
        and kept.valued_on == day
        and is_valued_by(kept, on, ahead_of)
    }

    invariant every seen, other in @valuations {
      if not _rest.has(seen) and is_valued_by(other, on, ahead_of) {
        latest is some((day, found)) and not is_older(day, found, other.valued_on, seen)
      }
    }

    place = (valuation.valued_on, number)
    is_too_late = ahead_of is some(taken) and valuation.includes_withdrawal(taken, on)
    if valuation.valued_on <= on
        and not is_too_late
        and (latest is not some(other) or other < place) {
      latest = place
    }
  }

  (_, number) = try latest
  number
}

// The cents that were paid less those that were withdrawn, after `start` and up to that day.
fn History.movement_since(self, start: Valuation?, on: Date) -> i128 {
  claim result == paid_since(@deposits, start, on) - taken_since(@withdrawals, start, on)

  var cents: i128 = 0
  for number, deposit in @deposits {
    is_included = start is some(from) and from.includes_deposit(number, deposit.paid_on)
    if deposit.counts_on(on) and not is_included { cents += deposit.amount.units }
  }

  for number, taken in @withdrawals {
    is_included = start is some(from) and from.includes_withdrawal(number, taken.taken_on)
    if taken.taken_on <= on and not is_included { cents -= taken.gross.units }
  }

  cents
}

// The latest valuation by that day, or else zero, with the deposits and withdrawals that follow it.
pub fn History.account_value(self, on: Date) -> AccountValue {
  claim result.amount.units == @worth_on(on)
  claim result.valued_on == latest_by(@valuations, on)?.valued_on

  start = @latest_valuation(on)
  cents = @movement_since(start, on) + (start?.value.units else 0)
  AccountValue { amount: Usd.units(Int(cents)), valued_on: start?.valued_on }
}

// Whether that day's value rests on a valuation that a void has put in doubt. None is in doubt once
// there's no room for another, or the money could never be taken out.
pub fn History.needs_valuation(self, on: Date) -> Bool {
  claim result == @is_in_doubt_on(on)

  if @valuations.size >= max_entries { return false }
  latest = @find_latest_valuation(on) else return false
  start = @valuations[latest]
  @deposits.any((number, deposit) => {
    deposit.voided
      and latest <= deposit.valuations_before_void
      and start.includes_deposit(number, deposit.paid_on)
  })
}

// ## Quotes

pub fn History.surrendered_on(self) -> Date? {
  claim (result is not none) == @is_closed()
  claim if result is some(day) {
    any _, taken in @withdrawals { taken.surrender and taken.taken_on == day }
  }

  for _, taken in @withdrawals {
    if taken.surrender { return taken.taken_on }
  }

  none
}

// A closed contract takes no date at all. Nothing may be dated before a recorded withdrawal, since
// that could change what it should have cost.
fn History.date_refusal(self, on: Date) -> Refusal? {
  if @surrendered_on() is not none { return :surrendered }
  if on < @terms.issued_on { return :before_issue }
  if @withdrawals.any((_, taken) => taken.taken_on > on) { return :before_last_withdrawal }
  none
}

fn History.has_entry_after(self, on: Date) -> Bool {
  @deposits.any((_, deposit) => not deposit.voided and deposit.paid_on > on)
    or @valuations.any((_, valuation) => valuation.valued_on > on)
}

fn History.allowance_left(self, on: Date) -> Money {
  claim if @is_open_on(on) { @is_allowance_left(result, on) }

  base = Usd.units(Int(@paid_by(on) - @drawn_before_year_of(on)))
  allowance = money.share(base, @terms.free_rate)
  used = Usd.units(Int(@free_in_year_of(on)))

  // More may have been used, by withdrawals that were recorded when the allowance was larger.
  if used < allowance { allowance - used } else { 0 }
}

// The layers that can be drawn on that day, oldest first.
fn History.open_layers(self, on: Date) -> List<Layer> {
  claim every layer in result {
    @deposits.get(layer.deposit) is some(deposit)
      and not deposit.voided
      and layer.paid_on == deposit.paid_on
      and layer.paid_on <= on
      and layer.left == deposit.amount - deposit.drawn
      and layer.schedule == deposit.schedule.value
  }

  claim every number, deposit in @deposits {
    if is_paid_by(deposit, on) and deposit.drawn < deposit.amount {
      any layer in result { layer.deposit == number }
    }
  }

  claim every later in 0..result.size {
    every earlier in 0..later {
      is_older(
        result[earlier].paid_on,
        result[earlier].deposit,
        result[later].paid_on,
        result[later].deposit,
      )
    }
  }

  // Between them they hold all that was paid by that day and hasn't been drawn.
  claim result.sum(layer => layer.left.units) == @undrawn_by(on)

  var open = List<Layer>()
  for number, deposit in @deposits {
    invariant every layer in open { not _rest.has(layer.deposit) }
    invariant every later in 0..open.size {
      every earlier in 0..later { open[earlier].deposit != open[later].deposit }
    }

    Deposit { paid_on, amount, drawn, schedule, .. } = deposit
    if deposit.counts_on(on) and drawn < amount {
      open.push(Layer { deposit: number, paid_on, left: amount - drawn, schedule: schedule.value })
    }
  }

  open.sort_by(layer => (layer.paid_on, layer.deposit))
  open
}

// Says what it would cost to withdraw what's wanted on the day `on`.
pub fn History.quote(self, wanted: Wanted, on: Date) -> Quote {
  // It's refused only for these reasons.
  claim succeeds == @can_give(wanted, on)
  claim if succeeds { result.on == on }
  claim if succeeds and wanted is :partial(asked) { result.gross == asked }

  // Nobody takes out more than the account value, and a surrender takes exactly all of it.
  claim if succeeds { result.gross <= result.account_value }
  claim if succeeds and wanted is :surrender { result.gross == result.account_value }
  claim if succeeds {
    result.account_value.units == @worth_on(on)
      and result.valued_on == latest_by(@valuations, on)?.valued_on
  }

  // The allowance is used first, and is never exceeded.
  claim if succeeds { @is_allowance_left(result.allowance_left, on) }
  claim if succeeds { result.free == min(result.gross, result.allowance_left) }

  // Every cent is accounted for, and only the draws are charged.
  claim if succeeds {
    result.free + result.draws.sum(draw => draw.amount) + result.earnings == result.gross
  }

  claim if succeeds { result.charge == result.draws.sum(draw => draw.charge) }
  claim if succeeds { result.net + result.charge == result.gross }

  // Each draw is from a deposit that still holds it, and is priced by that deposit's own schedule.
  claim if succeeds {
    every draw in result.draws {
      @deposits.get(draw.deposit) is some(deposit)
        and not deposit.voided
        and draw.paid_on == deposit.paid_on
        and draw.paid_on <= on
        and draw.amount <= deposit.amount - deposit.drawn
        and layers.is_priced(draw, deposit.schedule.value, on)
    }
  }

  // No deposit is listed twice.
  claim if succeeds {
    every later in 0..result.draws.size {
      every earlier in 0..later { result.draws[earlier].deposit != result.draws[later].deposit }
    }
  }

  // A deposit is drawn only if every older one is voided, is empty, or is emptied by this
  // withdrawal.
  claim if succeeds {
    every draw in result.draws {
      every number, older in @deposits {
        if is_older(older.paid_on, number, draw.paid_on, draw.deposit)
            and not older.voided
            and older.drawn < older.amount {
          any other in result.draws {
            other.deposit == number and other.amount == older.amount - older.drawn
          }
        }
      }
    }
  }

  // Earnings are drawn only if the same is true of every deposit that was paid by the day.
  claim if succeeds and result.earnings > 0 {
    every number, deposit in @deposits {
      if is_paid_by(deposit, on) and deposit.drawn < deposit.amount {
        any draw in result.draws {
          draw.deposit == number and draw.amount == deposit.amount - deposit.drawn
        }
      }
    }
  }

  // Without a valuation, a contract is worth its premium less its withdrawals, and has no earnings.
  claim if succeeds and @is_sound() and @valuations.is_empty() {
    result.account_value.units == @premium_by(on) - @total_gross() and result.earnings == 0
  } by {
    worth_without_valuations(self, on)
    layers_cover_the_balance(self, on)
  }

  if @date_refusal(on) is some(refusal) { fail refusal }
  if wanted is :surrender and @has_entry_after(on) { fail Refusal.before_last_entry }
  if @needs_valuation(on) { fail Refusal.needs_valuation }
  AccountValue { amount: account_value, valued_on } = @account_value(on)
  gross: Money = if wanted is :partial(asked) { asked } else { account_value }
  if gross > account_value { fail Refusal.over_balance }

  allowance_left = @allowance_left(on)
  free = min(gross, allowance_left)
  draws = layers.draw_in_order(@open_layers(on), gross - free, on)
  prove draws.sum(draw => draw.charge) <= draws.sum(draw => draw.amount)
  prove every count in 0..=draws.size { 0 <= draws[..count].sum(draw => draw.charge) <= gross }
  charge = draws.sum(draw => draw.charge)
  prove every count in 0..=draws.size {
    0 <= draws[..count].sum(draw => draw.amount) <= draws.sum(draw => draw.amount)
  }

  earnings = gross - free - draws.sum(draw => draw.amount)
  Quote {
    on,
    gross,
    account_value,
    valued_on,
    allowance_left,
    free,
    draws,
    earnings,
    charge,
    net: gross - charge,
  }
}

// ## Changes

// Without a valuation, no more has been withdrawn than was deposited. The layers have lost just
// what was drawn.
pub fn History.adds_up(self) -> Bool {
  claim result == @is_balanced()

  (not @valuations.is_empty()
      or @withdrawn()
        <= maps.sum(@deposits, deposit => if deposit.voided { 0 } else { deposit.amount.units }))
    and maps.sum(@deposits, deposit => deposit.drawn.units)
      == maps.sum(@withdrawals, taken => taken.drawn())
}

// A change is refused for its date as a quote is, and also can't be for the future.
fn History.change_refusal(self, on: Date, today: Date) -> Refusal? {
  if on > today and @surrendered_on() is none { :in_future } else { @date_refusal(on) }
}

fn next_number<V>(entries: Map<Int, V>, limit: Int = max_entries) -> Int {
  claim succeeds == (entries.size < limit)
  claim if succeeds { result == entries.size + 1 and not entries.has(result) }

  if entries.size >= limit { fail Refusal.history_full }
  number = entries.size + 1
  if entries.has(number) { panic("entries are numbered from 1, with no gaps") }
  number
}

// Adds a layer, and returns its number. Without a `schedule`, it gets the contract's.
pub fn History.deposit(
  edit self,
  amount: Amount,
  on: Date,
  schedule: Schedule?,
  today: Date,
) -> Int {
  // It's refused only for these reasons.
  claim succeeds == (on <= today and (old self).is_open_on(on) and has_room(old @deposits))
  claim if fails { identical(self, old self) }
  claim if succeeds and (old self).is_balanced() { @is_balanced() }
  claim if (old self).is_sound() { @is_sound() }
  claim every day: Date {
    if (old self).is_within_allowance(day) { @is_within_allowance(day) }
  }

  claim if succeeds {
    @deposits.get(result) == Deposit {
      paid_on: on,
      amount,
      drawn: 0,
      schedule: json.AsText(schedule else @terms.schedule.value),
      voided: false,
    }
  }

  // It adds to its day's account value, even if that day already has a valuation.
  claim if succeeds and (old self).is_sound() {
    @worth_on(on) == (old self).worth_on(on) + amount.units
  }

  // Nothing else changes.
  claim identical(self, History { ..old self, deposits: @deposits })
  claim if succeeds { adds_only(old @deposits, @deposits, result) }

  // It can't slip in ahead of a withdrawal that should then have drawn it.
  claim if succeeds {
    every _, taken in @withdrawals { taken.taken_on <= on }
  }

  if @change_refusal(on, today) is some(refusal) { fail refusal }

  number = next_number(@deposits)
  @deposits[number] = Deposit {
    paid_on: on,
    amount,
    drawn: 0,
    schedule: json.AsText(schedule else @terms.schedule.value),
    voided: false,
  }

  number
}

// Records what the contract was worth on the day `on`, and returns the valuation's number.
pub fn History.revalue(edit self, value: Value, on: Date, today: Date) -> Int {
  // It's refused only for these reasons.
  claim succeeds == (on <= today and (old self).is_open_on(on) and has_room(old @valuations))
  claim if fails { identical(self, old self) }
  claim if succeeds and (old self).is_balanced() { @is_balanced() }
  claim if (old self).is_sound() { @is_sound() }
  claim if succeeds {
    @valuations.get(result) is some(added) and added.valued_on == on and added.value == value
  }

  // It takes in all that has been recorded for its day, including any earlier valuation.
  claim if succeeds and (old self).is_sound() { @worth_on(on) == value.units }
  claim if succeeds and (old self).is_sound() { not @is_in_doubt_on(on) }

  // Nothing else changes, so neither do the layers or the allowance.
  claim identical(self, History { ..old self, valuations: @valuations })
  claim if succeeds { adds_only(old @valuations, @valuations, result) }

  if @change_refusal(on, today) is some(refusal) { fail refusal }

  number = next_number(@valuations)
  @valuations[number] = Valuation {
    valued_on: on,
    value,
    deposits_before: @deposits.size,
    withdrawals_before: @withdrawals.size,
  }

  number
}

// Records a withdrawal just as it's quoted, and returns its number. A surrender closes the
// contract. `agreed` is the gross that the caller expects it to be for.
pub fn History.withdraw(
  edit self,
  wanted: Wanted,
  on: Date,
  today: Date,
  agreed: Money? = none,
) -> Int {
  // It's refused only for these reasons.
  claim succeeds
    == (on <= today
      and (old self).can_give(wanted, on)
      and (old self).has_room_for(wanted)
      and (old self).comes_to(agreed, wanted, on))
  claim if fails { identical(self, old self) }
  claim if succeeds and (old self).is_balanced() { @is_balanced() }
  claim if (old self).is_sound() { @is_sound() }
  claim if succeeds {
    @withdrawals.get(result) is some(taken) and is_as_quoted(taken, (old self).quote(wanted, on))
  }

  claim if succeeds {
    @withdrawals.get(result) is some(taken)
      and taken.wanted() == wanted
      and taken.taken_on == on
      and taken.deposits_before == @deposits.size
  }

  // It's never for a sum that wasn't agreed.
  claim if succeeds and agreed is some(gross) { @withdrawals[result].gross == gross }

  // Only a surrender closes a contract.
  claim if succeeds { @withdrawals[result].surrender == (wanted is :surrender) }
  claim if succeeds { @is_closed() == (wanted is :surrender) }

  // The account value falls by just the gross, and after a surrender it's zero for good.
  claim if succeeds and (old self).is_sound() {
    @worth_on(on) == (old self).worth_on(on) - @withdrawals[result].gross.units
  }

  claim if succeeds and (old self).is_sound() and wanted is :surrender {
    every day: Date { day < on or @worth_on(day) == 0 }
  }

  // Each layer loses just what was drawn from it.
  claim if succeeds {
    is_taken_from(@withdrawals[result], old @deposits, @deposits)
  }

  // Nothing else changes.
  claim @terms == old @terms and identical(@valuations, old @valuations)
  claim every number: Int { @deposits.has(number) == (old @deposits).has(number) }
  claim if succeeds { adds_only(old @withdrawals, @withdrawals, result) }

  // If any of it is free, the year's free amounts are still within its allowance. Nor does it put
  // any other day over.
  claim if succeeds and @withdrawals[result].free > 0 { @is_within_allowance(on) }
  claim every day: Date {
    if (old self).is_within_allowance(day) { @is_within_allowance(day) }
  }

  if @change_refusal(on, today) is some(refusal) { fail refusal }
  quote = @quote(wanted, on)
  surrender = wanted is :surrender
  number = next_number(@withdrawals, limit: if surrender { max_entries + 1 } else { max_entries })
  if agreed is some(gross) and gross != quote.gross { fail Refusal.gross_differs }

  take_draws(edit @deposits, quote.draws)
  prove every at, deposit in @deposits {
    deposit.paid_on <= on or deposit.drawn == (old @deposits)[at].drawn
  } by {
    prove deposit.paid_on <= on or drawn_from(quote.draws, at) == 0
  }

  @withdrawals[number] = quote.as_withdrawal(surrender, @deposits.size)
  prove @premium_by(on) == (old self).premium_by(on)
  prove every day: Date {
    @allowance_used_by(day)
      == (old self).allowance_used_by(day) + free_by(@withdrawals[number], @terms.issued_on, day)
  }

  prove every day: Date {
    @drawn_in_years_before(day)
      == (old self).drawn_in_years_before(day)
        + drawn_before(@withdrawals[number], @terms.issued_on, day)
  }

  prove if quote.free > 0 { @is_within_allowance(on) }
  prove every day: Date {
    if (old self).is_within_allowance(day) { @is_within_allowance(day) }
  } by {
    allowance_lasts(self, on, day)
  }

  // Without a valuation, the withdrawal came out of premium that isn't voided.
  prove (old self).premium_by(on) <= total_premium(old @deposits)
  proof worth_without_valuations(old self, on)
  prove if (old self).is_balanced() { @is_balanced() }

  spec taken = @withdrawals[number]
  prove every day: Date {
    @worth_on(day)
      == (old self).worth_on(day) - taken_after(taken, number, latest_by(@valuations, day), day)
  }

  prove if (old self).is_sound() { @worth_on(on) == (old self).worth_on(on) - taken.gross.units }
  prove every day: Date {
    if (old self).is_sound() {
      @worth_on(day) >= 0 and (not surrender or day < on or @worth_on(day) == 0)
    }
  } by {
    worth_lasts(old self, on, day)
  }

  prove every day: Date {
    if @is_in_order(day) { on <= day and (old self).is_in_order(day) }
  }

  prove if (old self).draws_only_what_was_paid() { @draws_only_what_was_paid() }
  prove is_numbered(@deposits, 5_000) == is_numbered(old @deposits, 5_000)
  prove if is_numbered(old @withdrawals, 5_000) {
    is_numbered(@withdrawals, if surrender { 5_001 } else { 5_000 })
  }

  number
}

fn Quote.as_withdrawal(self, surrender: Bool, deposits_before: Int) -> Withdrawal {
  Withdrawal {
    taken_on: @on,
    gross: @gross,
    free: @free,
    draws: json.AsText(Draws(@draws)),
    earnings: @earnings,
    charge: @charge,
    surrender,
    deposits_before,
  }
}

fn take_draws(edit deposits: Map<Int, Deposit>, draws: [Draw]) {
  proved require every draw in draws {
    deposits.get(draw.deposit) is some(deposit)
      and not deposit.voided
      and draw.amount <= deposit.amount - deposit.drawn
  }

  proved require every later in 0..draws.size {
    every earlier in 0..later { draws[earlier].deposit != draws[later].deposit }
  }

  claim never panics
  claim every number, was in old deposits {
    is_drawn_by(was, deposits.get(number), drawn_from(draws, number))
  }

  claim every number: Int { deposits.has(number) == (old deposits).has(number) }
  claim deposits.size == (old deposits).size
  claim every day: Date { premium_in(deposits, day) == premium_in(old deposits, day) }
  claim every start: Valuation?, day: Date {
    paid_since(deposits, start, day) == paid_since(old deposits, start, day)
  }

  claim total_premium(deposits) == total_premium(old deposits)
  claim total_drawn(deposits) == total_drawn(old deposits) + draws.sum(draw => draw.amount).units

  for at, draw in draws {
    invariant every number, was in old deposits {
      is_drawn_by(was, deposits.get(number), drawn_from(draws[..at], number))
    }

    invariant every day: Date { premium_in(deposits, day) == premium_in(old deposits, day) }
    invariant every start: Valuation?, day: Date {
      paid_since(deposits, start, day) == paid_since(old deposits, start, day)
    }

    invariant every ahead in at..draws.size {
      deposits.get(draws[ahead].deposit) == (old deposits).get(draws[ahead].deposit)
    }

    invariant total_premium(deposits) == total_premium(old deposits)
    invariant total_drawn(deposits)
      == total_drawn(old deposits) + draws[..at].sum(done => done.amount).units

    edit deposit =
      deposits.get(draw.deposit) else panic("a quote draws the contract's own deposits")
    deposit.drawn += draw.amount
  }
}
