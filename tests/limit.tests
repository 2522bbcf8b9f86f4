// The limit on retunings, as a caller of the library sees it.
import channel_planner { Channel, Conflicts, Dbm, Radio, Survey, Tuning, plan }
import random
import ../src/helpers { changes, channels_of, conflicts, within }
import ../src/model
import ../src/samples {
  crossed, narrow_survey, pairs, pinned, radio, radio_on, range, survey_with_ban,
}

// x is on a forbidden channel, and y on an unlisted one.
fn two_forced() -> Survey {
  survey_with_ban([
    radio_on("a", 36, 20, [("b", -50.0)]),
    pinned("b", 36, 20, [("a", -50.0)]),
    radio_on("x", 44, 20, [("b", -70.0)]),
    radio_on("y", 99, 20, [("b", -70.0)]),
    radio("n", [("b", -70.0)]),
  ])
}

test "the limit is spent on the loudest neighbors first" {
  survey = narrow_survey([
    radio_on("c", 36, 20, [("d", -80.0)]),
    pinned("d", 36, 20, [("c", -80.0)]),
    radio_on("a", 36, 20, [("b", -50.0)]),
    pinned("b", 36, 20, [("a", -50.0)]),
  ])

  expect changes(survey, within(each(:at_most(0), :forced))).is_empty()
  expect changes(survey, within(:at_most(1))) == ["a 40/20"]
  expect changes(survey, within(:at_most(each(2, 9)))) == ["c 40/20", "a 40/20"]
}

test "a new width counts against the limit, and setting up a new radio doesn't" {
  var survey = narrow_survey([radio_on("a", 36, 20)])
  survey.channels[1] = Channel { number: 36, width: 40, range: range(5170, 5210) }
  expect changes(survey, within(:at_most(0))).is_empty()
  expect changes(survey, within(:at_most(1))) == ["a 36/40"]
  expect changes(Survey { ..survey, radios: [radio("a")] }, within(:at_most(0))) == ["a 36/40"]
}

test "forced retunings count against the limit" {
  needed: List<Text> = ["x 40/20", "y 40/20", "n 40/20"]
  expect changes(two_forced(), within(each(:at_most(2), :forced))) == needed
  expect changes(two_forced(), within(:at_most(3))) == ["a 40/20"] + needed
}

test "if more are forced than the limit allows, each is a conflict" {
  reason = "is being replanned, but it has to be retuned"
  expect conflicts(() => plan(two_forced(), within(:at_most(1)))) == [
    "x {reason}: 2 are forced, and the limit is 1",
    "y {reason}: 2 are forced, and the limit is 1",
  ]
  expect conflicts(() => plan(narrow_survey([radio_on("a", 36, 40)]), within(:at_most(0))))
    == ["a {reason}: 1 is forced, and the limit is 0"]
}

test "mistakes and other conflicts come first, and alone" {
  var survey = two_forced()
  survey.radios[2].pinned = true
  banned = "touches the forbidden range 5215 to 5220 MHz"
  expect conflicts(() => plan(survey, within(:at_most(0))))
    == ["x is pinned, but channel 44 at 20 MHz (5210 to 5230 MHz) {banned}"]

  survey.radios.push(radio("a"))
  expect plan(survey, within(:at_most(0))) fails :repeated_radio(_)
}

test "a small change gets the best plan within the limit, or the forced radios" (seed: Int) {
  var rng = random.new(seed)
  survey = model.upset_survey(edit rng, 1 + rng.below(5))
  most = rng.below(5)
  best = model.best_score(survey, most)
  found = plan(survey, within(:at_most(most))) catch Conflicts(refused) {
    expect best == -F64.infinity()
    expect refused.all.map(each => each.radio) == model.forced_names(survey)
    return
  }

  expect found.is_best and model.retunings(survey, channels_of(found)) <= most
  expect (model.score(survey, channels_of(found)) - best).abs() < model.tolerance(survey)
}

test "a large change keeps the limit and the rules, and repeats" (seed: Int) {
  var rng = random.new(seed)
  survey = model.upset_survey(edit rng, 30)
  most = model.forced_names(survey).size + rng.below(6)
  tuning = Tuning { effort: u32(rng.below(4)), seed, max_retunes: :at_most(most) }
  found = plan(survey, tuning)
  expect model.retunings(survey, channels_of(found)) <= most and found == plan(survey, tuning)
  for at, channel in channels_of(found) {
    expect model.allowed(survey, survey.radios[at]).has(channel)
  }
}

test "a large change spends the limit on its loudest pairs" {
  survey = narrow_survey(pairs(List.filled_by(30, at => Dbm(F64(at) - 89.0))))
  moved = changes(survey, Tuning { effort: each(0, 2000), max_retunes: :at_most(3) })
  expect moved.map(change => change[1..]).sorted() == ["28 40/20", "29 40/20", "30 40/20"]
}

test "a swap is made if the limit has room for both of its halves" {
  expect changes(narrow_survey(crossed()), within(:at_most(1))).is_empty()

  survey = narrow_survey(pairs(List.filled(each(0, 30), Dbm(-90.0))) + crossed())
  expect changes(survey, within(:at_most(2))) == ["a 40/20", "b 36/20"]
}

// Cutting down keeps the swap with the higher cost to undo, and building up sees no swap at all.
test "the better of two swaps is made, though the other's halves are harder to part" {
  tight: List<Radio> = [
    radio_on("c", 36, 20, [("d", -10.0), ("p", -70.0)]),
    radio_on("d", 40, 20, [("c", -10.0), ("q", -70.0)]),
  ]

  survey = narrow_survey(pairs(List.filled(30, Dbm(-90.0))) + tight + crossed())
  expect changes(survey, Tuning { seed: each(0..3), max_retunes: :at_most(2) })
    == ["a 40/20", "b 36/20"]
}

test "two changes that beat a swap between them are made in its place" {
  survey = narrow_survey(pairs(List.filled(30, Dbm(-90.0)) + [-65.0, -65.0]) + crossed())
  moved = changes(survey, Tuning { seed: each(0..3), max_retunes: :at_most(2) })
  expect moved.map(change => change[1..]).sorted() == ["31 40/20", "32 40/20"]
}
