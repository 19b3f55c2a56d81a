// Amounts of fruit.

// Any amount, such as a total or what's left, which may be zero.
pub type Tonnes = Decimal(1)

// An amount that the officer enters: a crop, a load or the weekly capacity.
pub type Tonnage = Tonnes where 0 < it <= 100_000
