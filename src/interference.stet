// The interference that reaches one radio. It depends on what that radio hears, and never on what
// the others hear of it, so nothing here is given another radio's readings.
import ./spectrum { Mhz, Range }
import ./survey { Dbm }

// A radio that's heard, on a channel that overlaps the listener's.
pub data Interferer {
  source: Text,
  heard_dbm: Dbm,  // The listener's reading, as it was surveyed.
  overlap_mhz: Mhz,
  dbm: F64,  // The part of that power that falls inside the listener's channel.
}

pub fn milliwatts(dbm: F64) -> F64 { F64(10).pow(dbm / 10.0) }

fn to_dbm(power_mw: F64) -> F64 { 10.0 * power_mw.log10() }

// The fraction of a source's power that falls in a listener's range. We take the power to be spread
// evenly over the source's range, with none outside it.
pub fn share(source: Range, listener: Range) -> F64 {
  F64(source.overlap_khz(listener)) / F64(source.span_khz())
}

// The README's formulas, for the claims. They call none of the code in this file.
pub spec fn is_measured(entry: Interferer, source: Range, listener: Range) -> Bool {
  opaque

  shared_khz =
    min(source.high.units, listener.high.units) - max(source.low.units, listener.low.units)
  entry.overlap_mhz.units == shared_khz
    and identical(
      entry.dbm,
      entry.heard_dbm
        + 10.0 * (F64(shared_khz) / F64(source.high.units - source.low.units)).log10(),
    )
}

spec fn summed_mw(entries: [Interferer]) -> F64 {
  last = entries.last() else return 0.0
  summed_mw(entries[..entries.size - 1]) + F64(10).pow(last.dbm / 10.0)
}

pub spec fn is_total_of(total: F64?, entries: [Interferer]) -> Bool {
  opaque

  if entries.size == 0 { return total is none }
  total is some(dbm) and identical(dbm, 10.0 * summed_mw(entries).log10())
}

spec fn is_reading(
  entry: Interferer,
  hears: Map<Text, Dbm>,
  own: Range,
  placed: Map<Text, Range>,
) -> Bool {
  identical(hears.get(entry.source), some(entry.heard_dbm))
    and placed.get(entry.source) is some(range)
    and own.overlap_khz(range) > 0
    and is_measured(entry, range, own)
}

// Lists what interferes with a listener, strongest first. `placed` has every radio's range.
pub fn interferers(
  hears: Map<Text, Dbm>,
  own: Range,
  placed: Map<Text, Range>,
) -> List<Interferer> {
  // Nothing is invented: each entry is one of the listener's own readings.
  claim every entry in result { is_reading(entry, hears, own, placed) }

  // Nothing is counted twice.
  claim result.all_distinct(entry => entry.source)

  // Nothing is hidden.
  claim every source, _ in hears {
    if placed.get(source) is some(range) and own.overlap_khz(range) > 0 {
      any entry in result { entry.source == source }
    }
  }

  var found = List<Interferer>()
  for source, heard_dbm in hears {
    invariant every entry in found { is_reading(entry, hears, own, placed) }
    invariant found.all_distinct(entry => entry.source)
    invariant every entry in found { not _rest.has(entry.source) }

    range = placed.get(source) else panic("a valid survey only names its own radios")
    if own.overlap_khz(range) > 0 { found.push(measure(source, heard_dbm, range, own)) }
  }

  found.sort_by(entry => -entry.dbm)
  found
}

fn measure(source: Str, heard_dbm: Dbm, range: Range, own: Range) -> Interferer {
  proved require own.overlap_khz(range) > 0
  claim result.source == source and identical(result.heard_dbm, heard_dbm)
  claim is_measured(result, range, own)

  dbm = heard_dbm + to_dbm(share(range, own))
  Interferer { source, heard_dbm, overlap_mhz: Mhz.units(own.overlap_khz(range)), dbm }
}

// Adds up the powers. Silence has no value in dBm, so it's none.
pub fn total_dbm(entries: [Interferer]) -> F64? {
  claim is_total_of(result, entries)

  if entries.is_empty() { return none }

  var power_mw = 0.0
  for at, entry in entries {
    invariant identical(power_mw, summed_mw(entries[..at]))

    power_mw += milliwatts(entry.dbm)
  }

  to_dbm(power_mw)
}
