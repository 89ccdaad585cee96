// A schedule gives a deposit's surrender charge rate for each year of its age.
import time { Date }
import ./money { Rate }

// The first rate applies until a year has been completed. After the last, there's no charge.
pub type Schedule = List<Rate>
  where it.size <= 100 and never_rises(it),
    "must have at most 100 rates, and none above the one before it"

fn never_rises(rates: [Rate]) -> Bool {
  every year in 1..rates.size { rates[year] <= rates[year - 1] }
}

// `on` has reached that many anniversaries of `since`, and not the next. In a common year, February
// 29 has its anniversary on March 1.
pub spec fn has_completed(since: Date, on: Date, years: Int) -> Bool {
  has_reached(since, on, years) and not has_reached(since, on, years + 1)
}

spec fn has_reached(since: Date, on: Date, years: Int) -> Bool {
  if on.year != since.year + years { return on.year > since.year + years }
  on.month > since.month or (on.month == since.month and on.day >= since.day)
}

pub fn completed_years(since: Date, on: Date) -> Size {
  require since <= on
  claim has_completed(since, on, result)

  since.months_until(on) / 12
}

pub fn rate_after(schedule: Schedule, years: Size) -> Rate {
  claim result == if years < schedule.size { schedule[years] } else { 0 }

  schedule.get(years) else 0
}

// Nobody pays a higher rate for having waited.
pub proof fn waiting_never_costs_more(
  schedule: Schedule,
  paid_on: Date,
  sooner: Date,
  later: Date,
) {
  require paid_on <= sooner <= later
  claim rate_after(schedule, completed_years(paid_on, later))
    <= rate_after(schedule, completed_years(paid_on, sooner))
}
