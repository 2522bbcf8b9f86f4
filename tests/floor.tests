// Allowing more retunings than the forced ones never gets a worse plan.
import channel_planner { Comparison, Limit, Tuning, compare }
import ../src/samples { channel, corridor }

// The radios take this many channels in turn, and none has any interference.
fn takes_turns(found: Comparison, channel_count: Int) -> Bool {
  every at, change in found.changes {
    change.now == channel(36 + 4 * (at % channel_count), 20).setting() and change.after_dbm is none
  }
}

test "new radios at the end of a corridor don't retune the rest of it" {
  max_retunes = each(none, some(Limit.at_most(60)))
  (radio_count, channel_count, new_count) = each((50, 4, 2), (12, 3, 3))
  found = compare(corridor(radio_count, channel_count, new_count), Tuning { max_retunes })
  expect found.retuned() == 0 and takes_turns(found, channel_count)
}

test "nor do radios that a cap forces" {
  var survey = corridor(50, 4, 0)
  survey.channels.push(channel(42, 80))
  for edit wide in survey.radios[..2] { wide.current = channel(42, 80).setting() }

  found = compare(survey, Tuning { max_width: 20 })
  expect found.count(:forced) == 2 and found.count(:kept) == 48 and takes_turns(found, 4)
}

test "new radios aren't left drowning each other" {
  found = compare(corridor(100, 3, 4))
  expect found.retuned() == 0 and takes_turns(found, 3)
}
