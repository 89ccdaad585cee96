// A schedule gives a deposit's surrender charge rate for each year of its age.
import ./money { Rate }

// The first rate applies until a year has been completed. After the last, there's no charge.
pub type Schedule = List<Rate>
  where it.size <= 100 and never_rises(it),
    "must have at most 100 rates, and none above the one before it"

fn never_rises(rates: [Rate]) -> Bool {
  every year in 1..rates.size { rates[year] <= rates[year - 1] }
}
