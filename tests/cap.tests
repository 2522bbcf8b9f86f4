// The cap on a channel's width, as a caller of the library sees it.
import channel_planner { Channel, Conflicts, Limit, Radio, Survey, Tuning, Width, compare, plan }
import random
import ../src/helpers { channels_of, conflicts, planned }
import ../src/model
import ../src/samples { channel, nested_survey, pinned, radio, radio_on, range }

fn capped(cap: Width) -> Tuning { Tuning { max_width: cap } }

fn settings(survey: Survey, tuning: Tuning) -> List<Text> {
  planned(survey, tuning).map(given => "{given.number}/{given.width}")
}

test "a radio on its own gets the widest channel that fits the cap" {
  survey = nested_survey([radio("a")])
  expect settings(survey, capped(each(20, 39))) == ["36/20"]
  expect settings(survey, capped(each(40, 79))) == ["38/40"]
  expect settings(survey, capped(each(80, 500))) == ["42/80"]
  expect settings(survey, Tuning {}) == ["42/80"]
}

test "a radio that's too wide is forced to a channel that fits, and today's figures are known" {
  survey = nested_survey(
    [radio_on("a", 42, 80, [("b", -50.0)]), radio_on("b", 38, 40, [("a", -70.0)])],
    [channel(46, 40)],
  )

  found = compare(survey, capped(40))
  expect channels_of(found.plan) == [channel(46, 40), channel(38, 40)] and found.plan.is_best
  expect found.changes.map(change => change.status) == [:forced, :kept]
  expect found.changes.all(change => change.after_dbm is none)
  expect found.changes[0].before == :dbm(-50.0) and found.known_speeds() == 2
}

test "the cap goes by a channel's width and not its range, in every band" {
  low_band = [
    Channel { band: "2.4", number: 1, width: 20, range: range(2401, 2423) },
    Channel { band: "2.4", number: 3, width: 40, range: range(2401, 2443) },
  ]

  survey = nested_survey([radio("a"), Radio { name: "g", band: "2.4" }], low_band)
  expect settings(survey, capped(20)) == ["36/20", "1/20"]

  slim = Channel { number: 50, width: 160, range: range(5250, 5260) }
  expect settings(nested_survey([radio("a")], [slim]), capped(20)) == ["36/20"]
}

test "a radio that's pinned or outside the change stays wider than the cap" {
  radios = [pinned("a", 42, 80), radio_on("b", 42, 80), radio_on("c", 42, 80)]
  survey = Survey { ..nested_survey(radios), replan: Set.of(["a", "c"]) }
  tuning = Tuning { max_width: 40, max_retunes: each(none, some(Limit.at_most(1))) }
  expect settings(survey, tuning) == ["42/80", "42/80", "38/40"]
  expect compare(survey, tuning).changes.map(change => change.status) == [:kept, :kept, :forced]
  expect settings(Survey { ..survey, replan: Set<Text>() }, capped(1))
    == ["42/80", "42/80", "42/80"]
}

test "a radio whose clear channels are all too wide is a conflict, in order among the others" {
  radios = [
    radio("a"),
    pinned("b", 99, 20),
    pinned("fine", 46, 40),
    Radio { name: "c", band: "6" },
    Radio { name: "d", band: "banned" },
  ]

  more = [
    channel(46, 40),
    Channel { band: "6", number: 3, width: 40, range: range(5945, 5985) },
    Channel { ..channel(38, 40), band: "banned" },
  ]

  // As with other conflicts, the limit isn't mentioned.
  survey = nested_survey(radios + [radio_on("e", 46, 40)], more, [range(5175, 5180)])
  tuning = Tuning { max_width: 25, max_retunes: each(none, some(Limit.at_most(0))) }
  expect conflicts(() => plan(survey, tuning)) == [
    "a is being replanned, but no clear channel is narrow enough: the cap is 25 MHz",
    "b is pinned, but channel 99 at 20 MHz isn't among the channels",
    "c is being replanned, but no clear channel is narrow enough in band 6: the cap is 25 MHz",
    "d is being replanned, but no channel in band banned is clear of the forbidden ranges",
    "e is being replanned, but no clear channel is narrow enough: the cap is 25 MHz",
  ]
}

test "a retuning that the cap forces counts against the limit" {
  survey = nested_survey([radio_on("a", 36, 20), radio_on("b", 42, 80)])
  expect settings(survey, Tuning { max_width: 40, max_retunes: each(:forced, Limit.at_most(1)) })
    == ["36/20", "38/40"]
  expect settings(survey, Tuning { max_width: 40, max_retunes: :at_most(2) }) == ["38/40", "38/40"]
  expect conflicts(() => plan(survey, Tuning { max_width: 40, max_retunes: :at_most(0) }))
    == ["b is being replanned, but it has to be retuned: 1 is forced, and the limit is 0"]
}

test "a small change gets the best plan within the cap and the limit, or conflicts" (seed: Int) {
  var rng = random.new(seed)
  survey = model.upset_survey(edit rng, 1 + rng.below(5))
  (cap, most): (Width, Size) = (each(19, 20, 40, 79), rng.below(7))
  stuck = survey.radios.filter(each => model.allowed(survey, each, cap).is_empty())
  forced = survey.radios.filter(each => model.is_forced(survey, each, cap))
  best = model.best_score(survey, most, cap)
  found = compare(survey, Tuning {
    max_width: cap,
    max_retunes: :at_most(most),
  }) catch Conflicts(refused) {
    named = if stuck.is_empty() { forced } else { stuck }
    expect best == -F64.infinity()
    expect refused.all.map(each => each.radio) == named.map(each => each.name)
    return
  }

  expect found.plan.is_best
  expect (model.score(survey, channels_of(found.plan)) - best).abs() < model.tolerance(survey)
  expect found.changes.filter(change => change.status == :forced).map(change => change.radio)
    == forced.map(each => each.name)
}

test "a large change keeps the cap and the rules, with or without a limit" (seed: Int) {
  var rng = random.new(seed)
  var survey = model.upset_survey(edit rng, 40)
  survey.channels.push(Channel { band: "other", number: 99, width: 20, range: range(6000, 6020) })
  cap: Width = if rng.chance(0.5) { 20 } else { 40 }
  most = model.forced_names(survey, cap).size + rng.below(4)
  max_retunes = each(none, some(Limit.at_most(most)))
  tuning = Tuning { effort: u32(rng.below(4)), seed, max_retunes, max_width: cap }
  found = planned(survey, tuning)
  expect max_retunes is none or model.retunings(survey, found) <= most
  for at, given in found {
    expect model.allowed(survey, survey.radios[at], cap).has(given)
  }
}

test "a cap that every listed channel fits changes nothing" (seed: Int) {
  var rng = random.new(seed)
  survey = model.upset_survey(edit rng, if rng.chance(0.5) { 4 } else { 30 })
  widest = survey.channels.map(each => each.width).max() else panic("there are channels")
  tuning = Tuning {
    effort: 1,
    seed,
    max_retunes: if rng.chance(0.5) { Limit.forced } else { none },
  }

  expect compare(survey, Tuning { ..tuning, max_width: widest }) == compare(survey, tuning)
}
