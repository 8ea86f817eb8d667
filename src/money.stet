// Every amount is a whole number of cents.

// A billion dollars. At this size, a wage times a rate in millionths still fits in an Int.
pub const max_cents = 100_000_000_000

pub type Cents = Int where 0 <= it <= max_cents

// Both ends are included.
pub data WageRange { from: Cents, to: Cents } where from <= to, "can't end before it starts"
