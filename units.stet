// The quantities that the package works in. They're exact decimals, so that fractions of an item
// add up exactly and a run gives the same answers on every machine.

pub type PerHour = Decimal(3)
pub type Hundredths = Decimal(2)

// Items per hour. The highest is one item each microsecond, the finest step of a release time.
pub type Rate = PerHour where 0 <= it <= 3_600_000_000

pub type Percent = Hundredths where 0 <= it <= 100

// The time from one report to the next.
pub type Period = Duration where it > 0s

// Fractions of an item are counted in parts. The smallest rate, 0.001 items an hour, earns one
// part each microsecond, so every rate earns a whole number of parts in every Duration.
pub const parts_per_item = 3_600_000_000_000
