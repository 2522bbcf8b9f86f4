// A radio is only retuned if it has to be, or if that gains something.
import channel_planner { Comparison, Limit, Radio, Tuning, compare, plan }
import ../src/helpers { changes, numbers }
import ../src/samples {
  channel, corridor, crossed, narrow_survey, pairs, pinned, quiet_rooms, radio, radio_on, range,
  survey_by_primary, survey_of,
}

// The radios take this many channels in turn, and none has any interference.
fn takes_turns(found: Comparison, channel_count: Int) -> Bool {
  every at, change in found.changes {
    change.now == channel(36 + 4 * (at % channel_count), 20).setting() and change.after_dbm is none
  }
}

test "a radio isn't retuned for nothing" {
  survey = survey_of([radio_on("a", 48, 20)], [range(5175, 5175), range(5215, 5215)])
  expect numbers(survey) == [48] and not plan(survey).assignments[0].is_changed
}

test "a radio isn't given a new width for next to nothing" {
  // Clients this faint gain well under 1% from a wider channel.
  (number, width) = (each(36, 44), each(20, 40, 80))
  survey = survey_by_primary([radio_on("a", number, width)])
  given = plan(survey, Tuning { client_dbm: -120.0 }).assignments[0]
  expect given.channel.number == number and given.channel.width == width and not given.is_changed
}

test "new radios take the free channel, and their neighbors stay where they are" {
  var radios = List<Radio>()
  for at in 0..30 {
    radios.push(radio_on("old{at}", 36, 20, [("new{at}", -50.0)]))
    radios.push(radio("new{at}", [("old{at}", -50.0)]))
  }

  expect numbers(narrow_survey(radios)) == List.filled_by(60, at => [36, 40][at % 2])
}

test "new radios at the end of a corridor don't retune the rest of it" {
  max_retunes = each(none, some(Limit.at_most(60)))
  (radio_count, channel_count, new_count) = each((50, 4, 2), (12, 3, 3))
  found = compare(corridor(radio_count, channel_count, new_count), Tuning { max_retunes })
  expect found.retuned() == 0 and takes_turns(found, channel_count)
}

test "nor do radios that a cap forces" {
  var survey = corridor(50, 4, 0)
  survey.channels.push(channel(42, 80))
  for edit wide in survey.radios[..2] { wide.current = channel(42, 80).setting() }

  found = compare(survey, Tuning { max_width: 20 })
  expect found.count(:forced) == 2 and found.count(:kept) == 48 and takes_turns(found, 4)
}

test "new radios aren't left drowning each other" {
  found = compare(corridor(100, 3, 4))
  expect found.retuned() == 0 and takes_turns(found, 3)
}

test "a swap that helps is made, and rooms that are already quiet aren't retuned with it" {
  // Swapping a and b gets a away from the pin. Neither gains by moving alone.
  var radios: List<Radio> = [
    radio_on("a", 36, 20, [("b", -60.0), ("pin", -60.0)]),
    radio_on("b", 40, 20, [("a", -60.0)]),
    pinned("pin", 36, 20),
  ]

  radios.append(quiet_rooms(each(50, 1000)))
  found = plan(narrow_survey(radios), Tuning { effort: 200 })
  expect found.assignments.filter(given => given.is_changed).map(given => given.radio) == ["a", "b"]
}

test "what's left of a limit isn't spent on rooms that are already quiet" {
  // Parting the loud pair gains more than the swap, and leaves too little of a limit of 2 for it.
  tuning = Tuning { effort: 200, seed: each(0..3) }
  survey = narrow_survey(pairs([-50.0]) + crossed() + quiet_rooms(30))
  expect changes(survey, Tuning { ..tuning, max_retunes: :at_most(2) }).size == 1
  expect changes(survey, Tuning { ..tuning, max_retunes: :at_most(9) }).size == 3
}
