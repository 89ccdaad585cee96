// Exact amounts of money, and rates.

pub type Usd = Decimal(2)
pub type Money = Usd where 0 <= it

// The size of one deposit or withdrawal.
pub type Amount = Usd where 0.01 <= it <= 1_000_000_000

// What a valuation may say that a contract is worth.
pub type Value = Usd where 0 <= it <= 1_000_000_000

// 0.07 is 7%.
pub type Fraction = Decimal(6)
pub type Rate = Fraction where 0 <= it <= 1

// Returns `amount` times `rate`, rounded down to the cent.
pub fn share(amount: Money, rate: Rate) -> Money {
  claim is_rounded_down(result.units, amount.units, rate)
  claim result <= amount

  amount.mul(rate, :down) else panic("a share is no larger than the whole")
}

// The exact product of `cents` and `rate` is at least `rounded`, and is less than a cent more.
pub spec fn is_rounded_down(rounded: Int, cents: Int, rate: Fraction) -> Bool {
  rounded * 1_000_000 <= cents * rate.units < (rounded + 1) * 1_000_000
}

expect share(100.00, 0.07) == 7.00
expect share(0.14, 0.07) == 0.00
expect share(199.99, 0.06125) == 12.24
expect share(5_000_000_000_000.01, 1) == 5_000_000_000_000.01
