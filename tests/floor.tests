// Allowing more retunings than the forced ones never gets a worse plan.
import channel_planner { Comparison, Limit, Survey, Tuning, compare }
import random
import ../src/helpers { planned }
import ../src/model
import ../src/samples { channel, corridor }

// The radios take this many channels in turn, and none has any interference.
fn takes_turns(found: Comparison, channel_count: Int) -> Bool {
  every at, change in found.changes {
    change.now == channel(36 + 4 * (at % channel_count), 20).setting() and change.after_dbm is none
  }
}

test "new radios at the end of a corridor don't retune the rest of it" {
  max_retunes = each(none, some(Limit.at_most(60)))
  (radio_count, channel_count, new_count) = each((50, 4, 2), (12, 3, 3))
  found = compare(corridor(radio_count, channel_count, new_count), Tuning { max_retunes })
  expect found.retuned() == 0 and takes_turns(found, channel_count)
}

test "nor do radios that a cap forces" {
  var survey = corridor(50, 4, 0)
  survey.channels.push(channel(42, 80))
  for edit wide in survey.radios[..2] { wide.current = channel(42, 80).setting() }

  found = compare(survey, Tuning { max_width: 20 })
  expect found.count(:forced) == 2 and found.count(:kept) == 48 and takes_turns(found, 4)
}

test "new radios aren't left drowning each other" {
  found = compare(corridor(100, 3, 4))
  expect found.retuned() == 0 and takes_turns(found, 3)
}

// A survey with several new or forced radios, and nearly always too many plans to try them all.
fn needy_survey(edit rng: random.Rng) -> Survey {
  if rng.chance(0.5) { return model.upset_survey(edit rng, 20) }

  var survey = corridor(12 + rng.below(12), 3 + rng.below(2), 2 + rng.below(4))
  for edit each in survey.radios {
    if rng.chance(0.1) { each.current = channel(36 + 4 * rng.below(5), 20).setting() }
  }

  survey
}

test "no plan scores worse than the forced one, or than the unlimited one if it fits" (seed: Int) {
  var rng = random.new(seed)
  survey = needy_survey(edit rng)
  effort = u32(rng.below(8))
  least = survey.radios.count(each => model.is_forced(survey, each))
  most = least + rng.below(12)
  limits: List<Limit?> = [Limit.forced, Limit.at_most(most), none]
  plans = limits.map(max_retunes => planned(survey, Tuning { effort, seed, max_retunes }))
  [forced, limited, unlimited] =
    plans.map(channels => model.score(survey, channels)) else panic("there are three limits")
  tolerance = model.tolerance(survey)
  expect limited >= forced - tolerance and unlimited >= forced - tolerance

  needed = model.retunings(survey, plans[2])
  if needed <= least { expect forced >= unlimited - tolerance }
  if needed <= most { expect limited >= unlimited - tolerance }
}
