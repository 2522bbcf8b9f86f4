// The interference that reaches one radio. It depends on what that radio hears, and never on what
// the others hear of it, so nothing here is given another radio's readings.
import ./spectrum { Mhz, Range }
import ./survey { Dbm }

// A radio that's heard, on a channel that overlaps the listener's.
pub data Interferer {
  source: Text,
  heard_dbm: Dbm,  // The listener's reading, as it was surveyed.
  overlap_mhz: Mhz,
  dbm: F64,  // The part of that power that falls inside the listener's channel.
}

pub fn milliwatts(dbm: F64) -> F64 { F64(10).pow(dbm / 10.0) }

fn to_dbm(power_mw: F64) -> F64 { 10.0 * power_mw.log10() }

// The fraction of a source's power that falls in a listener's range. We take the power to be spread
// evenly over the source's range, with none outside it.
pub fn share(source: Range, listener: Range) -> F64 {
  F64(source.overlap_khz(listener)) / F64(source.span_khz())
}

// Lists what interferes with a listener, strongest first. `placed` has every radio's range.
pub fn interferers(
  hears: Map<Text, Dbm>,
  own: Range,
  placed: Map<Text, Range>,
) -> List<Interferer> {
  // Nothing is invented: each entry is one of the listener's own readings.
  claim every entry in result {
    identical(hears.get(entry.source), some(entry.heard_dbm))
      and placed.get(entry.source) is some(range)
      and own.overlap_khz(range) > 0
  }

  // Nothing is hidden.
  claim every source, _ in hears {
    if placed.get(source) is some(range) and own.overlap_khz(range) > 0 {
      any entry in result { entry.source == source }
    }
  }

  var found = List<Interferer>()
  for source, heard_dbm in hears {
    range = placed.get(source) else panic("a valid survey only names its own radios")
    overlap = own.overlap_khz(range)
    if overlap == 0 { continue }
    dbm = heard_dbm + to_dbm(share(range, own))
    found.push(Interferer { source, heard_dbm, overlap_mhz: Mhz.units(overlap), dbm })
  }

  found.sort_by(entry => -entry.dbm)
  found
}

// Adds up the powers. Silence has no value in dBm, so it's none.
pub fn total_dbm(entries: [Interferer]) -> F64? {
  if entries.is_empty() { return none }

  var power_mw = 0.0
  for entry in entries { power_mw += milliwatts(entry.dbm) }
  to_dbm(power_mw)
}
