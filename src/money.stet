// Exact amounts of money, and rates.

pub type Usd = Decimal(2)
pub type Money = Usd where 0 <= it

// The size of one deposit or withdrawal.
pub type Amount = Usd where 0.01 <= it <= 1_000_000_000

// 0.07 is 7%.
pub type Fraction = Decimal(6)
pub type Rate = Fraction where 0 <= it <= 1
