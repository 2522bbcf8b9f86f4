// Before and after, as a caller of the library sees it.
import channel_planner { Channel, Dbm, Limit, Radio, Range, Survey, Tuning, compare, plan }
import random
import ../src/helpers { channels_of }
import ../src/model
import ../src/samples { mixed_survey, narrow_survey, pinned, radio, radio_on, range }

fn is_close(a: F64, b: F64) -> Bool { (a - b).abs() <= 1e-9 * b }

test "a forbidden setting is still on the air, a new radio is silent, and the rest is unknown" {
  found = compare(mixed_survey())
  expect found.changes.map(change => change.status)
    == [:forced, :forced, :kept, :new, :forced, :kept]
  expect found.changes.map(change => change.before)
    == [:dbm(-50.0), :quiet, :quiet, :unknown, :unknown, :unknown]
  expect found.changes.filter_map(change => change.speed_ratio?.to_fixed(3))
    == ["25.130", "1.000", "0.569"]
  expect found.retuned() == 3 and found.known_speeds() == 3
  expect found.mean_speed_ratio()?.to_fixed(3) == "2.427"
}

test "a setting that only another band lists is unknown, to whoever hears it however faintly" {
  var survey = narrow_survey([
    Radio { ..radio_on("stray", 36, 20, [("deaf", -50.0)]), band: "6" },
    pinned("listener", 36, 20, [("stray", -200.0)]),
    pinned("deaf", 36, 20, [("listener", -60.0)]),
  ])

  survey.channels.push(Channel { band: "6", number: 1, width: 20, range: range(5945, 5965) })
  expect compare(survey).changes.map(change => change.before) == [:unknown, :unknown, :dbm(-60.0)]
}

test "there's no average of no speeds" {
  expect compare(narrow_survey([])).mean_speed_ratio() is none
  expect compare(narrow_survey([radio("a")])).mean_speed_ratio() is none
}

test "a comparison is refused as a plan is" {
  expect compare(narrow_survey([radio("a"), radio("a")])) fails :repeated_radio(_)
  expect compare(mixed_survey(), Tuning {
    max_retunes: :at_most(2),
  }) fails channel_planner.Conflicts { .. }
}

test "a comparison has the plan, and the model's figures" (seed: Int, client_dbm: Dbm) {
  var rng = random.new(seed)
  survey = model.upset_survey(edit rng, 1 + rng.below(4))
  tuning = Tuning { client_dbm, max_retunes: each(none, some(Limit.forced)) }
  found = compare(survey, tuning)
  expect found.plan == plan(survey, tuning) and found.changes.size == survey.radios.size

  channels = channels_of(found.plan)
  expect found.retuned() == model.retunings(survey, channels)
  for at, change in found.changes {
    given = survey.radios[at]
    expect change.radio == given.name and change.was == given.current
    expect change.now == channels[at].setting()
    expect (change.status == :new) == (given.current is none)
    expect (change.status == :kept) == model.is_on(given, channels[at])
    expect (change.status == :forced) == model.is_forced(survey, given)

    after = model.interference_mw(survey, channels, at)
    expect is_close(change.after_dbm.map(dbm => model.mw(dbm)) else 0.0, after)
    before = model.interference_today_mw(survey, given) else {
      expect change.before == :unknown and change.speed_ratio is none
      continue
    }

    expect if change.before is :dbm(dbm) {
      is_close(model.mw(dbm), before)
    } else {
      change.before == :quiet and before == 0.0
    }

    was = model.speed(change.was?.width else 0, before, client_dbm)
    now = model.speed(change.now.width, after, client_dbm)
    expect change.speed_ratio is some(ratio) and is_close(ratio, now / was)
  }
}

test "the extremes that a survey allows have finite speeds" {
  (heard, client_dbm): (Dbm, Dbm) = (each(-200.0, 30.0), each(-200.0, 30.0))
  channels = [
    Channel { number: 1, width: 1, range: Range { low: 0, high: 0.001 } },
    Channel { number: 2, width: Int.max_value(), range: range(0, 3_000_000) },
  ]

  radios = [radio_on("a", 1, 1, [("b", heard)]), radio_on("b", 2, Int.max_value(), [("a", heard)])]
  found = compare(Survey { channels, forbidden: [], radios }, Tuning { client_dbm })
  expect found.mean_speed_ratio() is some(mean) and mean.is_finite() and mean > 0.0
}
