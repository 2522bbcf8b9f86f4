// Frequencies, and how ranges of them meet.
import json { Json }

// A frequency in MHz, exact to 1 kHz. The radio spectrum ends at 3 THz.
pub type Mhz = Decimal(3) where 0 <= it <= 3_000_000

// The frequencies from `low` to `high`, including both.
pub data Range { low: Mhz, high: Mhz } where low <= high, "low is above high"

pub Range is Json

pub Range is Shown {
  fn text(self) -> Text {
    "{@low.text().without_trailing_zeros()} to {@high.text().without_trailing_zeros()} MHz"
  }
}

pub spec fn Range.contains(self, frequency: Mhz) -> Bool { @low <= frequency <= @high }

// Whether any frequency is in both ranges. A shared edge is enough.
pub fn Range.touches(self, other: Range) -> Bool {
  claim result == any frequency: Mhz { @contains(frequency) and other.contains(frequency) }

  @low <= other.high and other.low <= @high
}

pub fn Range.span_khz(self) -> Int { @high.units - @low.units }

// How much spectrum is in both ranges. Ranges that only share an edge have none in common.
pub fn Range.overlap_khz(self, other: Range) -> Int {
  claim 0 <= result <= min(@span_khz(), other.span_khz())
  claim (result > 0) == (max(@low, other.low) < min(@high, other.high))

  max(min(@high.units, other.high.units) - max(@low.units, other.low.units), 0)
}
