// The plans that a search has to match or beat, however hasty it is.
import channel_planner { Dbm, Limit, Setting, Survey, Tuning }
import random
import ../src/helpers { planned, tune_to }
import ../src/model
import ../src/samples { channel, corridor }

// A survey with several new or forced radios, and nearly always too many plans to try them all.
fn survey_with_newcomers(edit rng: random.Rng) -> Survey {
  if rng.chance(0.5) { return model.upset_survey(edit rng, 20) }

  var survey = corridor(12 + rng.below(12), 3 + rng.below(2), 2 + rng.below(4))
  for edit each in survey.radios {
    if rng.chance(0.1) { each.current = channel(36 + 4 * rng.below(5), 20).setting() }
  }

  survey
}

fn score_within(survey: Survey, tuning: Tuning, max_retunes: Limit?) -> F64 {
  model.score(survey, planned(survey, Tuning { ..tuning, max_retunes }))
}

test "a plan never scores worse than today's settings" (seed: Int) {
  var rng = random.new(seed)
  var survey = model.open_survey(edit rng, 12, 6)

  // A good start and a hasty search are the likeliest to end up worse.
  today = planned(survey, Tuning { effort: 20 })
  tune_to(edit survey, today)

  expect model.score(survey, planned(survey, Tuning { effort: 1, seed }))
    >= model.score(survey, today) - model.tolerance(survey)
}

// Four radios are planned in full, and forty are annealed.
test "nor does a plan with pins, bans, bands and a partial change" (seed: Int) {
  var rng = random.new(seed)
  var survey = model.lawful_survey(edit rng, each(4, 40))
  client_dbm: Dbm = if rng.chance(0.5) { -60.0 } else { -90.0 }
  today = planned(survey, Tuning { client_dbm, effort: 10 })
  tune_to(edit survey, today)

  found = planned(survey, Tuning { client_dbm, effort: u32(rng.below(3)), seed })
  expect model.score(survey, found, client_dbm)
    >= model.score(survey, today, client_dbm) - model.tolerance(survey)
  for at, channel in found { expect model.allowed(survey, survey.radios[at]).has(channel) }
}

test "nor does it score worse than fitting in the one radio that needs a setting" (seed: Int) {
  var rng = random.new(seed)
  var survey = model.open_survey(edit rng, 12, 6)
  today = planned(survey, Tuning { effort: 20 })
  tune_to(edit survey, today)

  // It's new, or it's on a setting that isn't listed.
  survey.radios[rng.below(12)].current = each(none, some(Setting { channel: 99, width: 20 }))
  found = planned(survey, Tuning { effort: 1, seed })
  expect model.score(survey, found) >= model.score(survey, today) - model.tolerance(survey)
}

test "however hasty the search, it does as well as the best single retuning" (seed: Int) {
  var rng = random.new(seed)
  survey = model.lawful_survey(edit rng, 16)
  today = survey.radios.filter_map(each => model.today(survey, each))
  tuning = Tuning { effort: u32(rng.below(2)), seed, max_retunes: :at_most(1 + rng.below(3)) }
  score = model.score(survey, planned(survey, tuning))
  for at, each in survey.radios {
    for channel in model.allowed(survey, each) {
      var rival = copy today
      rival[at] = channel
      expect score >= model.score(survey, rival) - model.tolerance(survey)
    }
  }
}

test "however hasty the search, no one more move within the limit would help" (seed: Int) {
  var rng = random.new(seed)
  survey = model.upset_survey(edit rng, 16)
  most = model.forced_names(survey).size + rng.below(4)
  found = planned(survey, Tuning { effort: 1, seed, max_retunes: :at_most(most) })
  score = model.score(survey, found)
  for at, each in survey.radios {
    for channel in model.allowed(survey, each) {
      var rival = copy found
      rival[at] = channel
      if model.retunings(survey, rival) > most { continue }
      expect score >= model.score(survey, rival) - model.tolerance(survey)
    }
  }
}

test "no plan scores worse than the one with just the forced retunings" (seed: Int) {
  var rng = random.new(seed)
  survey = survey_with_newcomers(edit rng)
  tuning = Tuning { effort: u32(rng.below(8)), seed }
  most = model.forced_names(survey).size + rng.below(12)
  floor = score_within(survey, tuning, Limit.forced) - model.tolerance(survey)
  expect score_within(survey, tuning, Limit.at_most(most)) >= floor
  expect score_within(survey, tuning, none) >= floor
}

test "a limit that the unlimited plan fits costs nothing" (seed: Int) {
  var rng = random.new(seed)
  (survey, effort) = if each(true, false) {
    (model.upset_survey(edit rng, 30), u32(rng.below(4)))
  } else {
    (survey_with_newcomers(edit rng), u32(rng.below(8)))
  }

  tuning = Tuning { effort, seed }
  unlimited = planned(survey, tuning)
  floor = model.score(survey, unlimited) - model.tolerance(survey)
  (forced, needed) = (model.forced_names(survey).size, model.retunings(survey, unlimited))
  if needed <= forced { expect score_within(survey, tuning, Limit.forced) >= floor }
  for most in [forced + rng.below(12), needed + rng.below(2)] {
    if needed <= most {
      expect score_within(survey, tuning, Limit.at_most(most)) >= floor
    }
  }
}

test "no wing of a building pays for another's gain, with any limit or none" (seed: Int) {
  // There are three wings of eight radios, and none hears another.
  var rng = random.new(seed)
  var survey = model.open_survey(edit rng, 24, 6)
  wing_of = Map.of_pairs(List.filled_by(24, at => (survey.radios[at].name, at / 8)))
  for edit each in survey.radios {
    wing = wing_of.get(each.name)
    each.hears.retain((source, _) => wing_of.get(source) == wing)
  }

  // Two are well planned already, and the third has much to gain.
  var today = planned(survey, Tuning { effort: 20 })
  for at in 16..24 { today[at] = survey.channels[0] }
  tune_to(edit survey, today)

  max_retunes = each(none, some(Limit.at_most(rng.below(25))))
  found = planned(survey, Tuning { effort: 3, seed, max_retunes })
  for first in 0..24 by 8 {
    wing = Survey { ..survey, radios: copy survey.radios[first..first + 8] }
    expect model.score(wing, found[first..first + 8])
      >= model.score(wing, today[first..first + 8]) - model.tolerance(wing)
  }
}
