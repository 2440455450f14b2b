// The most that a listing should overstate its usable picture, as a percentage.
pub type Hundredths = Decimal(2)

pub type Target = Hundredths
  where 0 <= it <= 10_000, "must be a number from 0 to 10000 in whole hundredths"

pub const loosest: Target = 10_000

// An overstatement is judged as it's written. A scene with no usable area has none.
pub fn is_met(target: Target, overstatement: F64?) -> Bool {
  percent = overstatement else return true
  Hundredths.read(percent.to_fixed(2)) is some(written) and written <= target
}

// A sum of areas is off by less than this share of itself, in whatever order it's added up.
pub const rounding = 1e-11

// Returns the ratio of listed to usable area at which the written overstatement passes the target.
pub fn area_ratio(target: Target) -> F64 { 1 + (F64(target) + 0.005) / 100 }

pub data Verdict { target: Target, is_met: Bool }
