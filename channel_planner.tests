import random
import ./src/helpers { channels_of, numbers, planned, tune_to }
import ./src/model
import ./src/samples {
  narrow_survey, pinned, quiet_rooms, radio, radio_on, range, survey_by_primary, survey_of,
}

test "a radio on its own gets the widest channel that's clear" {
  expect numbers(survey_of([radio("a")])) == [42]
  expect numbers(survey_of([radio("a")], [range(5170, 5171)])) == [46]
  expect numbers(survey_of([])).is_empty()
}

test "only the radio that hears the other suffers from it" {
  radios = [pinned("loud", 36, 20, [("meek", -92.0)]), pinned("meek", 36, 20, [("loud", -40.0)])]
  [loud, meek, deaf] = plan(survey_of(radios + [pinned("deaf", 36, 20)])).assignments
    else panic("there are three radios")

  expect loud.interference_dbm.map(dbm => dbm.to_fixed(3)) == "-92.000"
  expect meek.interference_dbm.map(dbm => dbm.to_fixed(3)) == "-40.000"
  expect deaf.interference_dbm is none
}

test "a hundred faint sources are each listed once, and add up" {
  sources = List.filled_by(100, at => pinned("ap{at}", 36, 20))
  hears: List<(Text, Dbm)> = sources.map(source => (source.name, -120.0))
  given = plan(survey_of([pinned("a", 36, 20, hears)] + sources)).assignments[0]
  expect given.interferers.map(entry => entry.source) == sources.map(source => source.name)
  expect given.interference_dbm.map(dbm => dbm.to_fixed(3)) == "-100.000"
}

test "a radio avoids one that it would drown, even if it can't hear that one" {
  expect numbers(survey_of([radio("loud"), pinned("meek", 36, 20, [("loud", -40.0)])])) == [46, 36]
}

test "a radio shares with a faint neighbor, unless its clients are faint too" {
  survey = survey_of([radio("a", [("b", -78.0)]), pinned("b", 36, 20)])
  expect numbers(survey) == [42, 36]
  expect numbers(survey, Tuning { client_dbm: -80.0 }) == [46, 36]
}

test "a radio isn't retuned for nothing" {
  survey = survey_of([radio_on("a", 48, 20)], [range(5175, 5175), range(5215, 5215)])
  expect numbers(survey) == [48] and not plan(survey).assignments[0].is_changed
}

test "a new width on the same channel number is a change" {
  var survey = survey_by_primary([radio_on("a", 36, 20)])
  survey.channels.retain(channel => channel.number == 36)
  given = plan(survey).assignments[0]
  expect given.channel.width == 80 and given.is_changed
}

test "a radio isn't given a new width for next to nothing" {
  // Clients this faint gain well under 1% from a wider channel.
  (number, width) = (each(36, 44), each(20, 40, 80))
  survey = survey_by_primary([radio_on("a", number, width)])
  given = plan(survey, Tuning { client_dbm: -120.0 }).assignments[0]
  expect given.channel.number == number and given.channel.width == width and not given.is_changed
}

test "there's no plan for a broken pin or a mistaken survey" {
  expect plan(survey_of([pinned("a", 42, 80)], [range(5249, 5300)])) fails Conflicts { .. }
  expect plan(survey_of([radio("a", [("b", -50.0)])])) fails :hears_unknown(_, _)
}

test "a caller can tell a band with no channels from one that's all forbidden" {
  survey = survey_of([Radio { name: "a", band: "5g" }, radio("b")], [range(5000, 6000)])
  _ = plan(survey) catch Conflicts(found) {
    expect found.all.map(conflict => conflict.cause) == [Cause.no_listed_channel, :no_clear_channel]
    return
  }

  panic("neither radio has a channel")
}

test "a plan keeps the model's rules, and reports the model's interference" (seed: Int) {
  var rng = random.new(seed)
  survey = model.ruled_survey(edit rng, 1 + rng.below(6), 1 + rng.below(5))
  stuck = survey.radios.filter(each => model.allowed(survey, each).is_empty())
  found = plan(survey) catch Conflicts(conflicts) {
    expect conflicts.all.map(each => each.radio) == stuck.map(each => each.name)
    return
  }

  expect stuck.is_empty() and found.assignments.size == survey.radios.size
  for at, given in found.assignments {
    expect model.allowed(survey, survey.radios[at]).has(given.channel)
    expect given.is_changed != model.is_on(survey.radios[at], given.channel)
    expected = model.interference_mw(survey, channels_of(found), at)
    reported = given.interference_dbm.map(dbm => model.mw(dbm)) else 0.0
    expect (reported - expected).abs() <= 1e-9 * expected
  }
}

test "a plan never scores worse than today's settings" (seed: Int) {
  var rng = random.new(seed)
  var survey = model.open_survey(edit rng, 12, 6)

  // A good start and a hasty search are the likeliest to end up worse.
  today = planned(survey, Tuning { effort: 20 })
  tune_to(edit survey, today)

  expect model.score(survey, planned(survey, Tuning { effort: 1, seed }))
    >= model.score(survey, today) - model.tolerance(survey)
}

// Four radios are planned in full, and forty are annealed.
test "nor does a plan with pins, bans, bands and a partial change" (seed: Int) {
  var rng = random.new(seed)
  var survey = model.lawful_survey(edit rng, each(4, 40))
  client_dbm: Dbm = if rng.chance(0.5) { -60.0 } else { -90.0 }
  today = planned(survey, Tuning { client_dbm, effort: 10 })
  tune_to(edit survey, today)

  found = planned(survey, Tuning { client_dbm, effort: u32(rng.below(3)), seed })
  expect model.score(survey, found, client_dbm)
    >= model.score(survey, today, client_dbm) - model.tolerance(survey)
  for at, channel in found { expect model.allowed(survey, survey.radios[at]).has(channel) }
}

test "nor does it score worse than fitting in the one radio that needs a setting" (seed: Int) {
  var rng = random.new(seed)
  var survey = model.open_survey(edit rng, 12, 6)
  today = planned(survey, Tuning { effort: 20 })
  tune_to(edit survey, today)

  // It's new, or it's on a setting that isn't listed.
  survey.radios[rng.below(12)].current = each(none, some(Setting { channel: 99, width: 20 }))
  found = planned(survey, Tuning { effort: 1, seed })
  expect model.score(survey, found) >= model.score(survey, today) - model.tolerance(survey)
}

test "no wing of a building pays for another's gain" (seed: Int) {
  // There are three wings of eight radios, and none hears another.
  var rng = random.new(seed)
  var survey = model.open_survey(edit rng, 24, 6)
  wing_of = Map.of_pairs(List.filled_by(24, at => (survey.radios[at].name, at / 8)))
  for edit each in survey.radios {
    wing = wing_of.get(each.name)
    each.hears.retain((source, _) => wing_of.get(source) == wing)
  }

  // Two are well planned already, and the third has much to gain.
  var today = planned(survey, Tuning { effort: 20 })
  for at in 16..24 { today[at] = survey.channels[0] }
  tune_to(edit survey, today)

  found = planned(survey, Tuning { effort: 3, seed })
  for first in 0..24 by 8 {
    wing = Survey { ..survey, radios: copy survey.radios[first..first + 8] }
    expect model.score(wing, found[first..first + 8])
      >= model.score(wing, today[first..first + 8]) - model.tolerance(wing)
  }
}

test "new radios take the free channel, and their neighbors stay where they are" {
  var radios = List<Radio>()
  for at in 0..30 {
    radios.push(radio_on("old{at}", 36, 20, [("new{at}", -50.0)]))
    radios.push(radio("new{at}", [("old{at}", -50.0)]))
  }

  expect numbers(narrow_survey(radios)) == List.filled_by(60, at => [36, 40][at % 2])
}

test "a swap that helps is made, and rooms that are already quiet aren't retuned with it" {
  // Swapping a and b gets a away from the pin. Neither gains by moving alone.
  var radios: List<Radio> = [
    radio_on("a", 36, 20, [("b", -60.0), ("pin", -60.0)]),
    radio_on("b", 40, 20, [("a", -60.0)]),
    pinned("pin", 36, 20),
  ]

  radios.append(quiet_rooms(each(50, 1000)))
  found = plan(narrow_survey(radios), Tuning { effort: 200 })
  expect found.assignments.filter(given => given.is_changed).map(given => given.radio) == ["a", "b"]
}

test "two loud neighbors split the band" {
  radios = [radio_on("a", 36, 20, [("b", -50.0)]), radio_on("b", 40, 20, [("a", -50.0)])]
  expect numbers(survey_of(radios)).sorted() == [38, 46]
}

test "a small change gets the best plan that there is" (seed: Int) {
  var rng = random.new(seed)
  survey = model.ruled_survey(edit rng, 1 + rng.below(5), 1 + rng.below(4))
  best = model.best_score(survey)
  found = plan(survey) catch Conflicts(_) {
    expect best == -F64.infinity()
    return
  }

  expect found.is_best
  expect (model.score(survey, channels_of(found)) - best).abs() < model.tolerance(survey)
}

test "a change that's too large to try in full keeps its pins and bans, and repeats" {
  var rng = random.new(each(0..5))
  var survey = model.open_survey(edit rng, 20, 8)
  survey.channels.push(Channel { number: 99, width: 160, range: range(6000, 6160) })
  survey.forbidden.push(range(6160, 6200))
  for edit each in survey.radios[..5] { each.pinned = each.current is not none }

  found = plan(survey, Tuning { effort: 20 })
  expect not found.is_best and found == plan(survey, Tuning { effort: 20 })
  for at, channel in channels_of(found) {
    expect model.allowed(survey, survey.radios[at]).has(channel)
  }
}

test "the extremes that a survey allows can be planned" {
  (heard, client_dbm): (Dbm, Dbm) = (each(-200.0, 30.0), each(-200.0, 30.0))
  channels = [
    Channel { number: Int.min_value(), width: 1, range: Range { low: 0, high: 0.001 } },
    Channel { number: Int.max_value(), width: Int.max_value(), range: range(0, 3_000_000) },
  ]

  radios = [radio("a", [("b", heard)]), radio("b", [("a", heard)])]
  found = plan(Survey { channels, forbidden: [], radios }, Tuning { client_dbm })
  expect found.assignments.all(
    given => given.interference_dbm.map(dbm => dbm.is_finite()) else true
  )
}
