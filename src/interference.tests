import ./samples { range }

fn placed() -> Map<Text, Range> {
  Map.of_pairs([
    ("same", range(5170, 5190)),
    ("adjacent", range(5190, 5210)),
    ("wide", range(5170, 5250)),
    ("offset", range(5180, 5200)),
  ])
}

fn heard(own: Range, hears: [(Text, Dbm)]) -> List<Text> {
  interferers(Map.of_pairs(hears), own, placed())
    .map(entry => "{entry.source} {entry.overlap_mhz} {entry.dbm.to_fixed(2)}")
}

fn total(hears: [(Text, Dbm)]) -> Text? {
  total_dbm(interferers(Map.of_pairs(hears), range(5170, 5190), placed()))
    .map(dbm => dbm.to_fixed(2))
}

test "a listener gets the part of each source's power that's in its channel, strongest first" {
  hears: List<(Text, Dbm)> = [
    ("wide", -60.0),
    ("adjacent", -30.0),
    ("offset", -60.0),
    ("same", -70.0),
  ]
  expect heard(range(5170, 5190), hears)
    == ["offset 10.000 -63.01", "wide 20.000 -66.02", "same 20.000 -70.00"]
}

test "a wide listener gets all of a narrow source's power" {
  expect heard(range(5170, 5250), [("same", -60.0)]) == ["same 20.000 -60.00"]
  expect heard(range(5170, 5330), [("wide", -60.0)]) == ["wide 80.000 -60.00"]
}

test "powers are added, and not their decibels" {
  expect total([("same", -60.0), ("offset", -60.0)]) == "-58.24"
  expect total([("same", -200.0)]) == "-200.00"
  expect total([("adjacent", 30.0)]) is none
}
