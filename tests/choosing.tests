// Which channels the planner chooses, as it weighs width against interference.
import channel_planner { Channel, Conflicts, Dbm, Range, Survey, Tuning, plan }
import random
import ../src/helpers { channels_of, numbers }
import ../src/model
import ../src/samples { pinned, radio, radio_on, range, survey_by_primary, survey_of }

test "a radio on its own gets the widest channel that's clear" {
  expect numbers(survey_of([radio("a")])) == [42]
  expect numbers(survey_of([radio("a")], [range(5170, 5171)])) == [46]
  expect numbers(survey_of([])).is_empty()
}

test "a radio avoids one that it would drown, even if it can't hear that one" {
  expect numbers(survey_of([radio("loud"), pinned("meek", 36, 20, [("loud", -40.0)])])) == [46, 36]
}

test "a radio shares with a faint neighbor, unless its clients are faint too" {
  survey = survey_of([radio("a", [("b", -78.0)]), pinned("b", 36, 20)])
  expect numbers(survey) == [42, 36]
  expect numbers(survey, Tuning { client_dbm: -80.0 }) == [46, 36]
}

test "two loud neighbors split the band" {
  radios = [radio_on("a", 36, 20, [("b", -50.0)]), radio_on("b", 40, 20, [("a", -50.0)])]
  expect numbers(survey_of(radios)).sorted() == [38, 46]
}

test "a new width on the same channel number is a change" {
  var survey = survey_by_primary([radio_on("a", 36, 20)])
  survey.channels.retain(channel => channel.number == 36)
  given = plan(survey).assignments[0]
  expect given.channel.width == 80 and given.is_changed
}

test "a small change gets the best plan that there is" (seed: Int) {
  var rng = random.new(seed)
  survey = model.ruled_survey(edit rng, 1 + rng.below(5), 1 + rng.below(4))
  best = model.best_score(survey)
  found = plan(survey) catch Conflicts(_) {
    expect best == -F64.infinity()
    return
  }

  expect found.is_best
  expect (model.score(survey, channels_of(found)) - best).abs() < model.tolerance(survey)
}

test "the extremes that a survey allows can be planned" {
  (heard, client_dbm): (Dbm, Dbm) = (each(-200.0, 30.0), each(-200.0, 30.0))
  channels = [
    Channel { number: Int.min_value(), width: 1, range: Range { low: 0, high: 0.001 } },
    Channel { number: Int.max_value(), width: Int.max_value(), range: range(0, 3_000_000) },
  ]

  radios = [radio("a", [("b", heard)]), radio("b", [("a", heard)])]
  found = plan(Survey { channels, forbidden: [], radios }, Tuning { client_dbm })
  expect found.assignments.all(
    given => given.interference_dbm.map(dbm => dbm.is_finite()) else true
  )
}
