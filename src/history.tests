import ./dates { date }

const terms = Terms {
  issued_on: Date { year: 2019, month: 6, day: 15 },
  free_rate: 0.10,
  schedule: [0.07, 0.07, 0.06, 0.06, 0.05, 0.05, 0.04, 0.03],
}

const today = Date { year: 2027, month: 3, day: 1 }

fn with_deposits(deposits: [(Str, Amount)]) -> History {
  var history = History { terms }
  for (paid_on, amount) in deposits { _ = history.deposit(amount, date(paid_on), none, today) }
  history
}

fn Quote.summary(self) -> Text {
  drawn = @draws.map(draw => ", {draw.amount} from {draw.deposit} costs {draw.charge}").join("")
  "{@free} free{drawn}"
}

test "the allowance comes first, then 2019's deposit at 3%, and then last year's at 7%" {
  history = with_deposits([("2019-06-15", 10_000.00), ("2026-05-01", 5_000.00)])
  on = date("2027-03-01")
  expect history.quote(1_500.00, on).summary() == "1500.00 free"
  expect history.quote(1_500.01, on).summary() == "1500.00 free, 0.01 from 1 costs 0.00"

  quote = history.quote(12_000.00, on)
  expect quote.summary() == "1500.00 free, 10000.00 from 1 costs 300.00, 500.00 from 2 costs 35.00"
  expect quote.charge == 335.00 and quote.net == 11_665.00
}

test "layers go by date, and then by the order in which they were recorded" {
  history = with_deposits([("2026-05-01", 100.00), ("2020-01-01", 100.00), ("2020-01-01", 100.00)])
  expect history.quote(300.00, date("2027-03-01")).draws.map(draw => draw.deposit) == [2, 3, 1]
}

test "a deposit counts only from the day that it's paid" {
  history = with_deposits([("2019-06-15", 100.00), ("2026-05-01", 900.00)])
  expect history.quote(100.00, date("2026-04-30")).free == 10.00
  expect history.quote(100.01, date("2026-04-30")) fails :over_balance
  expect history.quote(100.01, date("2026-05-01")).free == 100.00
}

test "a quote needs an issued contract with money in it, and may be for any later day" {
  expect History { terms }.quote(0.01, date("2027-03-01")) fails :over_balance
  history = with_deposits([("2019-06-15", 100.00)])
  expect history.quote(1.00, date("2019-06-14")) fails :before_issue
  expect history.quote(100.00, date("9999-12-31")).charge == 0
}

test "the allowance is used up within a contract year, and isn't carried into the next" {
  var history = with_deposits([("2019-06-15", 1_000.00)])
  _ = history.withdraw(60.00, date("2025-06-15"), today)
  expect history.quote(50.00, date("2026-06-14")).summary() == "40.00 free, 10.00 from 1 costs 0.40"
  expect history.quote(200.00, date("2026-06-15")).free == 100.00

  _ = history.deposit(500.00, date("2026-01-01"), none, today)
  expect history.quote(200.00, date("2026-06-14")).free == 90.00
}

test "a withdrawal goes on where the last one stopped, until the money is gone" {
  var history = with_deposits([("2019-06-15", 1_000.00)])
  _ = history.deposit(1_000.00, date("2026-05-01"), [0.09], today)
  _ = history.withdraw(900.00, today, today)
  expect history.quote(400.00, today).summary()
    == "0.00 free, 300.00 from 1 costs 9.00, 100.00 from 2 costs 9.00"

  expect history.withdraw(1_100.01, today, today) fails :over_balance
  _ = history.withdraw(1_100.00, today, today)
  expect history.quote(0.01, date("2030-01-01")) fails :over_balance
}

test "nothing is recorded in the future, or before a withdrawal" {
  var history = with_deposits([("2019-06-15", 1_000.00)])
  expect history.deposit(1.00, date("2027-03-02"), none, today) fails :in_future
  expect history.withdraw(1.00, date("2027-03-02"), today) fails :in_future
  expect history.deposit(1.00, date("2019-06-14"), none, today) fails :before_issue

  _ = history.withdraw(1.00, date("2026-01-02"), today)
  expect history.deposit(1.00, date("2026-01-01"), none, today) fails :before_last_withdrawal
  expect history.withdraw(1.00, date("2026-01-01"), today) fails :before_last_withdrawal
  expect history.deposit(1.00, date("2026-01-02"), none, today) == 2
}

test "a full history refuses another deposit, and can still be withdrawn" {
  var history = History { terms }
  for _ in 0..max_entries { _ = history.deposit(1_000_000_000.00, today, none, today) }
  expect history.deposit(1.00, today, none, today) fails :history_full
  expect history.withdraw(1_000_000_000.00, today, today) == 1
}
