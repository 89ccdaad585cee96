import ./dates { date }

const terms = Terms {
  issued_on: Date { year: 2019, month: 6, day: 15 },
  free_rate: 0.10,
  schedule: [0.07, 0.07, 0.06, 0.06, 0.05, 0.05, 0.04, 0.03],
}

fn with_deposits(deposits: [(Str, Amount)]) -> History {
  var history = History { terms }
  for at, (paid_on, amount) in deposits {
    history.deposits[at + 1] = Deposit {
      paid_on: date(paid_on),
      amount,
      drawn: 0,
      schedule: terms.schedule,
    }
  }

  history
}

fn Quote.summary(self) -> Text {
  drawn = @draws.map(draw => ", {draw.amount} from {draw.deposit} costs {draw.charge}").join("")
  "{@free} free{drawn}"
}

test "the allowance comes first, then 2019's deposit at 3%, and then last year's at 7%" {
  history = with_deposits([("2019-06-15", 10_000.00), ("2026-05-01", 5_000.00)])
  on = date("2027-03-01")
  expect history.quote(1_500.00, on).summary() == "1500.00 free"
  expect history.quote(1_500.01, on).summary() == "1500.00 free, 0.01 from 1 costs 0.00"

  quote = history.quote(12_000.00, on)
  expect quote.summary() == "1500.00 free, 10000.00 from 1 costs 300.00, 500.00 from 2 costs 35.00"
  expect quote.charge == 335.00 and quote.net == 11_665.00
}

test "layers go by date, and then by the order in which they were recorded" {
  history = with_deposits([("2026-05-01", 100.00), ("2020-01-01", 100.00), ("2020-01-01", 100.00)])
  expect history.quote(300.00, date("2027-03-01")).draws.map(draw => draw.deposit) == [2, 3, 1]
}

test "a deposit counts only from the day that it's paid" {
  history = with_deposits([("2019-06-15", 100.00), ("2026-05-01", 900.00)])
  expect history.quote(100.00, date("2026-04-30")).free == 10.00
  expect history.quote(100.01, date("2026-04-30")) fails :over_balance
  expect history.quote(100.01, date("2026-05-01")).free == 100.00
}

test "a quote needs an issued contract with money in it, and may be for any later day" {
  expect History { terms }.quote(0.01, date("2027-03-01")) fails :over_balance
  history = with_deposits([("2019-06-15", 100.00)])
  expect history.quote(1.00, date("2019-06-14")) fails :before_issue
  expect history.quote(100.00, date("9999-12-31")).charge == 0
}
