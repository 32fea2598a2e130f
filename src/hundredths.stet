// The one way that reports round. Totals are added up exactly, and rounded last.

pub type Hundredths = Decimal(2)

pub const micros_per_second = 1_000_000

// Rounds to the nearest hundredth, and a half upward.
pub fn ratio(part: i128, whole: i128) -> Hundredths {
  require part >= 0, whole > 0

  claim (2 * result.units - 1) * whole <= 200 * part < (2 * result.units + 1) * whole

  Hundredths.units(Int((200 * part + whole) / (2 * whole)))
}

pub fn seconds(micros: i128) -> Hundredths {
  require micros >= 0

  ratio(micros, micros_per_second)
}

expect ratio(2, 3) == 0.67 and ratio(1, 200) == 0.01 and ratio(1, 201) == 0
