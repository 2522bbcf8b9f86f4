// A plan keeps the pins, bans and bands, or else there's no plan.
import channel_planner { Cause, Channel, Conflicts, Radio, Tuning, plan }
import random
import ../src/helpers { channels_of }
import ../src/model
import ../src/samples { pinned, radio, range, survey_of }

test "there's no plan for a broken pin or a mistaken survey" {
  expect plan(survey_of([pinned("a", 42, 80)], [range(5249, 5300)])) fails Conflicts { .. }
  expect plan(survey_of([radio("a", [("b", -50.0)])])) fails :hears_unknown(_, _)
}

test "a caller can tell a band with no channels from one that's all forbidden" {
  survey = survey_of([Radio { name: "a", band: "5g" }, radio("b")], [range(5000, 6000)])
  _ = plan(survey) catch Conflicts(found) {
    expect found.all.map(conflict => conflict.cause) == [Cause.no_listed_channel, :no_clear_channel]
    return
  }

  panic("neither radio has a channel")
}

test "a plan keeps the model's rules, and reports the model's interference" (seed: Int) {
  var rng = random.new(seed)
  survey = model.ruled_survey(edit rng, 1 + rng.below(6), 1 + rng.below(5))
  stuck = survey.radios.filter(each => model.allowed(survey, each).is_empty())
  found = plan(survey) catch Conflicts(conflicts) {
    expect conflicts.all.map(each => each.radio) == stuck.map(each => each.name)
    return
  }

  expect stuck.is_empty() and found.assignments.size == survey.radios.size
  for at, given in found.assignments {
    expect model.allowed(survey, survey.radios[at]).has(given.channel)
    expect given.is_changed != model.is_on(survey.radios[at], given.channel)
    expected = model.interference_mw(survey, channels_of(found), at)
    reported = given.interference_dbm.map(dbm => model.mw(dbm)) else 0.0
    expect (reported - expected).abs() <= 1e-9 * expected
  }
}

test "a change that's too large to try in full keeps its pins and bans, and repeats" {
  var rng = random.new(each(0..5))
  var survey = model.open_survey(edit rng, 20, 8)
  survey.channels.push(Channel { number: 99, width: 160, range: range(6000, 6160) })
  survey.forbidden.push(range(6160, 6200))
  for edit each in survey.radios[..5] { each.pinned = each.current is not none }

  found = plan(survey, Tuning { effort: 20 })
  expect not found.is_best and found == plan(survey, Tuning { effort: 20 })
  for at, channel in channels_of(found) {
    expect model.allowed(survey, survey.radios[at]).has(channel)
  }
}
