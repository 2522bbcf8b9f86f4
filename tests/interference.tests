// The interference that a plan reports.
import channel_planner { Dbm, plan }
import ../src/samples { pinned, survey_of }

test "only the radio that hears the other suffers from it" {
  radios = [pinned("loud", 36, 20, [("meek", -92.0)]), pinned("meek", 36, 20, [("loud", -40.0)])]
  [loud, meek, deaf] = plan(survey_of(radios + [pinned("deaf", 36, 20)])).assignments
    else panic("there are three radios")

  expect loud.interference_dbm.map(dbm => dbm.to_fixed(3)) == "-92.000"
  expect meek.interference_dbm.map(dbm => dbm.to_fixed(3)) == "-40.000"
  expect deaf.interference_dbm is none
}

test "a hundred faint sources are each listed once, and add up" {
  sources = List.filled_by(100, at => pinned("ap{at}", 36, 20))
  hears: List<(Text, Dbm)> = sources.map(source => (source.name, -120.0))
  given = plan(survey_of([pinned("a", 36, 20, hears)] + sources)).assignments[0]
  expect given.interferers.map(entry => entry.source) == sources.map(source => source.name)
  expect given.interference_dbm.map(dbm => dbm.to_fixed(3)) == "-100.000"
}
