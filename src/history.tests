import ./dates { date }

const terms = Terms {
  issued_on: Date { year: 2019, month: 6, day: 15 },
  free_rate: 0.10,
  schedule: json.AsText([0.07, 0.07, 0.06, 0.06, 0.05, 0.05, 0.04, 0.03]),
}

const today = Date { year: 2027, month: 3, day: 1 }

fn with_deposits(deposits: [(Str, Amount)]) -> History {
  var history = History { terms }
  for (paid_on, amount) in deposits { _ = history.deposit(amount, date(paid_on), none, today) }
  history
}

fn Quote.summary(self) -> Text {
  drawn = @draws.map(draw => ", {draw.amount} from {draw.deposit} costs {draw.charge}").join("")
  "{@free} free{drawn}"
}

test "the allowance comes first, then 2019's deposit at 3%, and then last year's at 7%" {
  history = with_deposits([("2019-06-15", 10_000.00), ("2026-05-01", 5_000.00)])
  on = date("2027-03-01")
  expect history.quote(:partial(1_500.00), on).summary() == "1500.00 free"
  expect history.quote(:partial(1_500.01), on).summary() == "1500.00 free, 0.01 from 1 costs 0.00"

  quote = history.quote(:partial(12_000.00), on)
  expect quote.summary() == "1500.00 free, 10000.00 from 1 costs 300.00, 500.00 from 2 costs 35.00"
  expect quote.charge == 335.00 and quote.net == 11_665.00
}

test "layers go by date, and then by the order in which they were recorded" {
  history = with_deposits([("2026-05-01", 100.00), ("2020-01-01", 100.00), ("2020-01-01", 100.00)])
  expect history.quote(:partial(300.00), date("2027-03-01")).draws.map(draw => draw.deposit)
    == [2, 3, 1]
}

test "a deposit counts only from the day that it's paid" {
  history = with_deposits([("2019-06-15", 100.00), ("2026-05-01", 900.00)])
  expect history.quote(:partial(100.00), date("2026-04-30")).free == 10.00
  expect history.quote(:partial(100.01), date("2026-04-30")) fails :over_balance
  expect history.quote(:partial(100.01), date("2026-05-01")).free == 100.00
}

test "a quote needs an issued contract with money in it, and may be for any later day" {
  expect History { terms }.quote(:partial(0.01), date("2027-03-01")) fails :over_balance
  history = with_deposits([("2019-06-15", 100.00)])
  expect history.quote(:partial(1.00), date("2019-06-14")) fails :before_issue
  expect history.quote(:partial(100.00), date("9999-12-31")).charge == 0
}

test "the allowance is used up within a contract year, and isn't carried into the next" {
  var history = with_deposits([("2019-06-15", 1_000.00)])
  _ = history.withdraw(:partial(60.00), date("2025-06-15"), today)
  expect history.quote(:partial(50.00), date("2026-06-14")).summary()
    == "40.00 free, 10.00 from 1 costs 0.40"
  expect history.quote(:partial(200.00), date("2026-06-15")).free == 100.00

  _ = history.deposit(500.00, date("2026-01-01"), none, today)
  expect history.quote(:partial(200.00), date("2026-06-14")).free == 90.00
}

test "a contract issued on a leap day gets its next allowance on March 1" {
  var history = History {
    terms: Terms { ..terms, issued_on: date("2024-02-29"), free_rate: 0.123456 },
  }

  _ = history.deposit(1_000.00, date("2024-02-29"), none, today)
  _ = history.withdraw(:partial(100.00), date("2024-12-31"), today)
  expect history.quote(:partial(500.00), date("2025-01-01")).free == 23.45
  expect history.quote(:partial(500.00), date("2025-02-28")).free == 23.45
  expect history.quote(:partial(500.00), date("2025-03-01")).free == 123.45
}

test "a withdrawal goes on where the last one stopped, until the money is gone" {
  var history = with_deposits([("2019-06-15", 1_000.00)])
  _ = history.deposit(1_000.00, date("2026-05-01"), [0.09], today)
  _ = history.withdraw(:partial(900.00), today, today)
  expect history.quote(:partial(400.00), today).summary()
    == "0.00 free, 300.00 from 1 costs 9.00, 100.00 from 2 costs 9.00"

  expect history.withdraw(:partial(1_100.01), today, today) fails :over_balance
  _ = history.withdraw(:partial(1_100.00), today, today)
  expect history.quote(:partial(0.01), date("2030-01-01")) fails :over_balance
}

test "nothing is recorded in the future, or before a withdrawal" {
  var history = with_deposits([("2019-06-15", 1_000.00)])
  expect history.deposit(1.00, date("2027-03-02"), none, today) fails :in_future
  expect history.withdraw(:partial(1.00), date("2027-03-02"), today) fails :in_future
  expect history.deposit(1.00, date("2019-06-14"), none, today) fails :before_issue

  _ = history.withdraw(:partial(1.00), date("2026-01-02"), today)
  expect history.deposit(1.00, date("2026-01-01"), none, today) fails :before_last_withdrawal
  expect history.withdraw(:partial(1.00), date("2026-01-01"), today) fails :before_last_withdrawal
  expect history.deposit(1.00, date("2026-01-02"), none, today) == 2
}

test "a full history refuses another deposit, and can still be withdrawn" {
  var history = History { terms }
  for _ in 0..max_entries { _ = history.deposit(1_000_000_000.00, today, none, today) }
  expect history.deposit(1.00, today, none, today) fails :history_full
  expect history.withdraw(:partial(1_000_000_000.00), today, today) == 1
}

test "a withdrawal that's dated before a valuation is taken to be in it, even if it's recorded later" {
  var history = with_deposits([("2019-06-15", 1_000.00)])
  _ = history.revalue(300.00, date("2026-11-30"), today)
  _ = history.withdraw(:partial(900.00), date("2026-11-29"), today)
  expect history.account_value(date("2026-11-29")).amount == 100.00
  expect history.account_value(date("2026-11-30")).amount == 300.00
}

test "earnings are drawn ahead of a deposit that's paid after the day" {
  var history = with_deposits([("2026-05-01", 1_000.00)])
  _ = history.revalue(50.00, date("2026-04-01"), today)
  quote = history.quote(:partial(50.00), date("2026-04-30"))
  expect quote.summary() == "0.00 free" and quote.earnings == 50.00 and quote.charge == 0
}

test "a contract takes 5,000 valuations" {
  var history = History { terms }
  for _ in 0..5_000 { _ = history.revalue(1.00, today, today) }
  expect history.revalue(1.00, today, today) fails :history_full
  expect history.deposit(1.00, today, none, today) == 1
}

// ## Voids

test "a voided deposit is in no layer, allowance or account value, and holds up no surrender" {
  var history =
    with_deposits([("2019-06-15", 700.00), ("2020-01-01", 1_000.00), ("2026-05-01", 50.00)])
  for number in [1, 3] { _ = history.void(number) }
  expect history.account_value(date("2019-12-31")).amount == 0
  for on in [date("2026-04-30"), today] {
    quote = history.quote(:surrender, on)
    expect quote.gross == 1_000.00 and quote.free == 100.00
    expect quote.draws.map(draw => draw.deposit) == [2]
  }
}

test "a deposit that has been drawn can't be voided, even by a cent" {
  var history = with_deposits([("2019-06-15", 1.00), ("2020-01-01", 1_000.00)])
  _ = history.withdraw(:partial(100.11), today, today)
  expect history.void(1) fails :deposit_used
  expect history.void(3) fails :unknown_deposit
}

test "a deposit can be voided only if no cent was free because of it" {
  var history =
    with_deposits([("2019-06-15", 1_000.00), ("2020-01-01", 500.00), ("2020-01-01", 500.00)])
  for _ in 0..2 {
    _ = history.withdraw(:partial(75.00), date("2021-01-01"), today)
  }

  expect history.void(2) == 2
  expect history.void(3) fails :deposit_used

  history = with_deposits([("2019-06-15", 1_000.00), ("2020-01-01", 500.00)])
  _ = history.withdraw(:partial(100.01), today, today)
  expect history.void(2) fails :deposit_used
}

test "a deposit can't be voided if it made up a withdrawal's value, whatever was recorded since" {
  var history = History { terms: Terms { ..terms, free_rate: 0 } }
  _ = history.deposit(1_000.00, date("2019-06-15"), none, today)
  _ = history.revalue(100.00, date("2020-01-01"), today)
  _ = history.deposit(500.00, date("2021-01-01"), none, today)
  _ = history.withdraw(:partial(100.01), today, today)
  _ = history.deposit(500.00, today, none, today)
  _ = history.revalue(900.00, today, today)
  expect history.void(2) fails :deposit_used
  expect history.void(3) == 3
}

test "another deposit makes up for a voided one only if it came before the withdrawal" {
  (is_before, is_old) = (each(true, false), each(true, false))
  var history = with_deposits([("2019-06-15", 1_000.00), ("2027-03-01", 5_000.00)])
  if is_before { _ = history.deposit(500.00, today, none, today) }
  _ = history.withdraw(:partial(150.00), today, today)
  if not is_before { _ = history.deposit(500.00, today, none, today) }
  if is_old { history.withdrawals[1].deposits_before = 0 }

  var other = copy history
  expect other.void(3) == 3
  if is_before and not is_old {
    expect history.void(2) == 2
  } else {
    expect history.void(2) fails :deposit_used
  }
}

test "a voided deposit keeps its number, and its place among the 5,000" {
  var history = History { terms }
  for number in 1..=5_000 {
    expect history.void(history.deposit(1.00, today, none, today)) == number
  }

  expect history.deposit(1.00, today, none, today) fails :history_full
}

test "a contract that can't get another valuation has none in doubt" {
  var history = with_deposits([("2019-06-15", 1_000.00), ("2020-01-01", 500.00)])
  for _ in 0..4_999 { _ = history.revalue(1_500.00, today, today) }
  _ = history.void(2)
  expect history.quote(:surrender, today) fails :needs_valuation

  _ = history.revalue(1_000.00, date("2020-01-01"), today)
  expect history.quote(:surrender, today).gross == 1_500.00
}

// ## A plain model
// It's written from the spec's words, in whole cents and millionths, and shares no code with
// History.

type Millionths = Int where 0 <= it <= 1_000_000
type Day { year: Int, month: Int, day: Int }
type PlainLayer { number: Int, paid_on: Day, paid: Int, left: Int, rates: List<Millionths> }
type PlainWithdrawal { on: Day, gross: Int, free: Int, drawn: Int }

type Movement =
  | paid(PlainLayer)
  | taken(Int, PlainCost)
  | taken_free(Int)
  | valued(Int)
  | doubted(Int)

type Model {
  issued_on: Day,
  free_rate: Millionths,
  rates: List<Millionths>,
  layers: List<PlainLayer> = [],
  withdrawals: List<PlainWithdrawal> = [],
  journal: List<(Day, Movement)> = [],  // in the order of recording
}

// Each draw is a deposit's number, the cents taken from it, and their charge.
type PlainCost { allowance_left: Int, free: Int, draws: List<(Int, Int, Int)>, earnings: Int }

// As in 20270301, so that a year is 10,000.
fn Day.stamp(self) -> Int { @year * 10_000 + @month * 100 + @day }
fn years_between(since: Day, on: Day) -> Int { (on.stamp() - since.stamp()) / 10_000 }
fn part_of(cents: Int, rate: Millionths) -> Int { Int(i128(cents) * rate / 1_000_000) }

fn Model.is_too_early(self, on: Day) -> Bool {
  on.stamp() < @issued_on.stamp() or @withdrawals.any(taken => taken.on.stamp() > on.stamp())
}

fn Model.paid_by(self, on: Day) -> Int {
  @layers.filter(layer => layer.paid_on.stamp() <= on.stamp()).sum(layer => layer.paid)
}

// Replays the journal by date, and returns the cents and the stamp of the last valuation.
fn Model.worth(self, on: Day) -> (Int, Int?) {
  var cents = 0, valued_on: Int? = none
  for (day, movement) in @journal.sorted_by(entry => entry.0.stamp()) {
    if day.stamp() > on.stamp() { break }
    match movement {
      :paid(layer) => cents += layer.paid
      :taken(gross, _) | :taken_free(gross) => cents -= gross
      :valued(value) | :doubted(value) => {
        cents = value
        valued_on = day.stamp()
      }
    }
  }

  (cents, valued_on)
}

fn Model.needs_valuation(self, on: Day) -> Bool {
  last = @journal
    .sorted_by(entry => entry.0.stamp())
    .last_where(
      ((day, movement)) => day.stamp() <= on.stamp() and movement is :valued(_) | :doubted(_)
    )
  last is some((_, :doubted(_)))
}

// Doubts each valuation that a replay by date reaches after that deposit.
fn Model.doubt_after(edit self, number: Int) {
  paid_at =
    @journal.find_where(entry => entry.1 is :paid(layer) and layer.number == number) else return
  paid_on = @journal[paid_at].0.stamp()
  for at in 0..@journal.size {
    (day, movement) = @journal[at]
    if movement is :valued(cents) and (day.stamp(), at) > (paid_on, paid_at) {
      @journal[at] = (day, :doubted(cents))
    }
  }
}

fn Model.refuses(self, gross: Int, on: Day) -> Bool { @is_too_early(on) or gross > @worth(on).0 }

// Returns none if it's refused.
fn Model.withdraw(edit self, gross: Int, on: Day) -> PlainCost? {
  if @refuses(gross, on) { return none }

  used = @withdrawals
    .filter(taken => years_between(@issued_on, taken.on) == years_between(@issued_on, on))
    .sum(taken => taken.free)
  drawn_earlier = @withdrawals
    .filter(taken => years_between(@issued_on, taken.on) < years_between(@issued_on, on))
    .sum(taken => taken.drawn)
  allowance_left = max(part_of(@paid_by(on) - drawn_earlier, @free_rate) - used, 0)
  free = min(gross, allowance_left)

  var unmet = gross - free, draws = List<(Int, Int, Int)>()
  while unmet > 0 {
    open = @layers.filter(layer => layer.left > 0 and layer.paid_on.stamp() <= on.stamp())
    oldest = open.min_by(layer => layer.paid_on.stamp())?.number else break
    edit layer = @layers.first_where(found => found.number == oldest) else panic("it's open")
    cents = min(unmet, layer.left)
    rate = layer.rates.get(years_between(layer.paid_on, on)) else 0
    draws.push((layer.number, cents, part_of(cents, rate)))
    layer.left -= cents
    unmet -= cents
  }

  @withdrawals.push(PlainWithdrawal { on, gross, free, drawn: draws.sum(draw => draw.1) })
  cost = PlainCost { allowance_left, free, draws, earnings: unmet }
  @journal.push((on, :taken(gross, cost)))
  cost
}

fn Model.deposit(edit self, layer: PlainLayer) {
  @layers.push(layer)
  @journal.push((layer.paid_on, :paid(layer)))
}

fn Model.withdraw_all_free(edit self, gross: Int, on: Day) {
  @withdrawals.push(PlainWithdrawal { on, gross, free: gross, drawn: 0 })
  @journal.push((on, :taken_free(gross)))
}

// Records everything again but that deposit. Returns none if a withdrawal then comes out
// differently.
fn Model.without(self, number: Int) -> Model? {
  var twin = Model { issued_on: @issued_on, free_rate: @free_rate, rates: @rates }
  for (day, movement) in @journal {
    match movement {
      :paid(layer) => if layer.number != number { twin.deposit(layer) }
      :valued(_) | :doubted(_) => twin.journal.push((day, movement))
      :taken(gross, was) => {
        now = try twin.withdraw(gross, day)
        if now.free != was.free or now.draws != was.draws { return none }
      }
      :taken_free(gross) => {
        if twin.refuses(gross, day) { return none }
        twin.withdraw_all_free(gross, day)
      }
    }
  }

  twin
}

// Contracts are issued, and steps land, around one day in June, the end of February and the new
// year.
const days_of_year = [(1, 1), (2, 28), (2, 29), (3, 1), (6, 14), (6, 15), (6, 16), (12, 31)]

type DayOfYear = Int where 0 <= it < 8
type Cents = Int where 1 <= it <= 100_000

// `all_free` is a withdrawal that was recorded under a larger allowance, so it may be over this
// one.
type Kind = deposit | deposit_with_schedule | withdrawal | all_free | valuation | void
type Step { kind: Kind, cents: Cents, day: DayOfYear, starts_year: Bool }

// With this as today, no step is refused for being in the future.
const never_future = Date { year: 9999, month: 12, day: 31 }

fn to_day(on: Date) -> Day { Day { year: on.year, month: on.month, day: on.day } }

fn to_schedule(rates: [Millionths]) -> Schedule {
  rates.map(rate => Rate(money.Fraction.units(rate)))
}

// An entry can change the value of any later day, and mustn't change an earlier one's.
fn expect_same_worth(history: History, model: Model, year: Int) {
  for (month, day) in days_of_year {
    value = history.account_value(Date.of(year, month, day) else continue)
    valued_on = value.valued_on.map(on => to_day(on).stamp())
    expect (value.amount.units, valued_on) == model.worth(Day { year, month, day })
    expect history.needs_valuation(Date { year, month, day })
      == model.needs_valuation(Day { year, month, day })
  }
}

// Surrenders copies of both, so that the steps can go on.
fn expect_same_surrender(take history: History, take model: Model, on: Date) {
  day = to_day(on)
  if model.is_too_early(day) or model.journal.any(entry => entry.0.stamp() > day.stamp()) {
    expect history.withdraw(:surrender, on, on) fails _
    return
  }

  if model.needs_valuation(day) {
    expect history.withdraw(:surrender, on, on) fails :needs_valuation
    return
  }

  (cents, _) = model.worth(day)
  cost = model.withdraw(cents, day) else panic("the whole value can be withdrawn")
  number = history.withdraw(:surrender, on, on)
  taken = history.withdrawals[number]
  expect taken.gross.units == cents and taken.charge.units == cost.draws.sum(draw => draw.2)
  expect taken.free.units == cost.free and taken.earnings.units == cost.earnings
  expect history.adds_up() and history.surrendered_on() == on
  expect history.account_value(date("9999-12-31")).amount == 0
}

// The deposit is voided just if the model can do without it, and the model then forgets it.
fn expect_same_void(edit history: History, edit model: Model, number: Int) {
  var doubting = copy model
  doubting.doubt_after(number)
  twin = doubting.without(number) else {
    expect history.void(number) fails :deposit_used
    return
  }

  _ = history.void(number) catch refusal {
    // The model doesn't price a withdrawal that was all free under a larger allowance.
    paid_on = model.layers.first_where(layer => layer.number == number)?.paid_on else fail refusal
    expect model.journal.any(
      ((day, movement)) => movement is :taken_free(_) and day.stamp() >= paid_on.stamp()
    )
    return
  }

  model = twin
}

// Without `own_rates`, the deposit gets the contract's.
fn expect_same_deposit(
  edit history: History,
  edit model: Model,
  cents: Int,
  on: Date,
  own_rates: List<Millionths>?,
) {
  if model.is_too_early(to_day(on)) { return expect_too_early(edit history, cents, on) }

  schedule = own_rates.map(rates => to_schedule(rates))
  number = history.deposit(Usd.units(cents), on, schedule, never_future)
  rates = own_rates else model.rates
  model.deposit(PlainLayer { number, paid_on: to_day(on), paid: cents, left: cents, rates })
}

fn expect_same_valuation(edit history: History, edit model: Model, cents: Int, on: Date) {
  if model.is_too_early(to_day(on)) { return expect_too_early(edit history, cents, on) }

  _ = history.revalue(Usd.units(cents), on, never_future)
  model.journal.push((to_day(on), :valued(cents)))
}

fn expect_too_early(edit history: History, cents: Int, on: Date) {
  expect history.deposit(Usd.units(cents), on, none, never_future) fails _
  expect history.revalue(Usd.units(cents), on, never_future) fails _
}

fn expect_same_withdrawal(edit history: History, edit model: Model, cents: Int, on: Date) {
  wanted: Wanted = :partial(Usd.units(cents))
  priced = if model.needs_valuation(to_day(on)) { none } else { model.withdraw(cents, to_day(on)) }
  cost = priced else {
    expect history.withdraw(wanted, on, never_future) fails _
    return
  }

  charge = cost.draws.sum(draw => draw.2)
  quote = history.quote(wanted, on)
  expect quote.allowance_left.units == cost.allowance_left
  expect quote.net.units == cents - charge

  number = history.withdraw(wanted, on, never_future)
  taken = history.withdrawals[number]
  expect taken.free.units == cost.free and taken.charge.units == charge
  expect taken.earnings.units == cost.earnings
  expect cost.draws
    == taken.draws.value.value.map(draw => (draw.deposit, draw.amount.units, draw.charge.units))
}

// Puts the withdrawal straight into the history, since today's rule might not give that much free.
fn add_all_free(edit history: History, edit model: Model, cents: Int, on: Date) {
  if model.refuses(cents, to_day(on)) { return }

  model.withdraw_all_free(cents, to_day(on))
  history.withdrawals[model.withdrawals.size] = Withdrawal {
    taken_on: on,
    gross: Usd.units(cents),
    free: Usd.units(cents),
    draws: json.AsText(Draws([])),
    earnings: 0,
    charge: 0,
    surrender: false,
  }
}

// Takes each step in both a History and the model, with its cents multiplied by `scale`.
fn expect_agreement(take model: Model, own_rates: List<Millionths>, scale: Int, steps: [Step]) {
  issued = model.issued_on
  var history = History {
    terms: Terms {
      issued_on: Date { year: issued.year, month: issued.month, day: issued.day },
      free_rate: money.Fraction.units(model.free_rate),
      schedule: json.AsText(to_schedule(model.rates)),
    },
  }

  var year = issued.year
  for step in steps {
    if step.starts_year { year += 1 }
    (month, day) = days_of_year[step.day]
    on = Date.of(year, month, day) else continue  // February 29 in a common year
    cents = step.cents * scale
    match step.kind {
      :deposit => expect_same_deposit(edit history, edit model, cents, on, none)
      :deposit_with_schedule => expect_same_deposit(edit history, edit model, cents, on, own_rates)
      :withdrawal => expect_same_withdrawal(edit history, edit model, cents, on)
      :all_free => add_all_free(edit history, edit model, cents, on)
      :valuation => expect_same_valuation(edit history, edit model, cents, on)
      :void => if not history.deposits.is_empty() {
        expect_same_void(edit history, edit model, step.cents % history.deposits.size + 1)
      }
    }

    expect history.adds_up()
    expect_same_worth(history, model, year)
    expect_same_surrender(history, model, on)
  }
}

test "any deposits, voids, valuations and withdrawals cost what a plain model says" (
  steps: List<Step>,
) {
  model = Model {
    issued_on: Day { year: 2019, month: 6, day: 15 },
    free_rate: 100_000,
    rates: [70_000, 70_000, 60_000, 60_000, 50_000, 50_000, 40_000, 30_000],
  }

  expect_agreement(model, [90_000, 20_000], 1, steps)
}

// Entries on one day, and amounts that are only just covered, are rare in generated steps.
test "after any four steps over two days, a void goes by what the model can do without" {
  moves: List<(Kind, Cents)> = [
    (:deposit, 100),
    (:withdrawal, 25),
    (:withdrawal, 100),
    (:valuation, 25),
  ]
  model = Model {
    issued_on: Day { year: 2019, month: 6, day: 15 },
    free_rate: 250_000,
    rates: [70_000],
  }

  first = Step { kind: :deposit, cents: 100, day: 6, starts_year: false }

  // The days are either side of an anniversary.
  for choice in 0..8.pow(4) {
    var steps: List<Step> = [first]
    for at in 0..4 {
      digit = choice / 8.pow(at) % 8
      (kind, cents) = moves[digit / 2]
      steps.push(Step { kind, cents, day: 4 + digit % 2, starts_year: at == 0 })
    }

    for cents in 1..=4 {
      voids = [cents, cents + 1].map(pick => Step { ..first, kind: :void, cents: pick })
      expect_agreement(model, [], 1, steps + voids)
    }
  }
}

type Rates = List<Millionths> where it.size <= 100

test "the plain model agrees under any terms, up to the largest amounts" (
  issued: DayOfYear,
  free_rate: Millionths,
  rates: Rates,
  own_rates: Rates,
  is_large: Bool,
  steps: List<Step>,
) {
  (month, day) = days_of_year[issued]
  model = Model {
    issued_on: Day { year: 2020, month, day },
    free_rate,
    rates: rates.sorted().reversed(),
  }

  scale = if is_large { 1_000_000 } else { 1 }
  expect_agreement(model, own_rates.sorted().reversed(), scale, steps)
}
