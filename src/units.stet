// The ranges of the numbers that a caller supplies. They're far beyond any real barge, and are here
// so that all the arithmetic can be done in whole numbers without overflow.

pub type Length = Int where 1 <= it <= 200_000
pub type Distance = Int where 0 <= it <= 200_000
pub type Offset = Int where -200_000 <= it <= 200_000
pub type Kilograms = Int where 0 <= it <= 1_000_000_000

// Millimeters of rise in each meter. One degree is about 17, and 45 degrees is 1,000.
pub type Slope = Int where 1 <= it <= 100_000

// A time on the caller's clock. It may count from midnight, or from 1970.
pub type Minute = Int where 0 <= it <= 1_000_000_000

// The time of a tide reading or a shower. Last night's are negative, counting from midnight.
pub type ForecastMinute = Int where -1_000_000_000 <= it <= 1_000_000_000

// How far ahead a departure, a trip's end or one advance can be, which is a month. Looking ahead
// holds each minute of it in memory.
export const max_wait_minutes = 44_640

// The longest time between two readings of the tide that a straight line is drawn across.
export const max_tide_gap_minutes = 60

pub const microns_per_mm = 1000
pub const mm_per_meter = 1000
pub const grams_per_kg = 1000
pub const mm3_per_ml = 1000

// Divides, and rounds away from zero.
pub fn divide_outward(amount: i128, divisor: i128) -> i128 {
  require divisor > 0
  claim if amount >= 0 {
    result >= 0 and (result - 1) * divisor < amount <= result * divisor
  } else {
    result < 0 and result * divisor <= amount < (result + 1) * divisor
  }

  size = (amount.abs() + divisor - 1) / divisor
  if amount < 0 { -size } else { size }
}
