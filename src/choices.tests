import ./helpers { conflicts }
import ./samples { channel, pinned, radio, radio_on, range, survey_by_primary, survey_of }

fn allowed_numbers(survey: Survey) -> List<List<Int>> {
  for_each_radio(survey, none).map(channels => channels.map(each => each.number))
}

test "a wide channel is ruled out by a ban on any part of it" {
  expect allowed_numbers(survey_of([radio("a")], [range(5215, 5216)])) == [[36, 40, 48, 38]]
  expect allowed_numbers(survey_of([radio("a")], [range(5175, 5175)])) == [[40, 44, 48, 46]]
  expect allowed_numbers(survey_of([radio("a")], [range(5250, 5350)])) == [[36, 40, 44, 38]]
}

test "a radio that's pinned or outside the change has only its own setting" {
  radios = [pinned("a", 38, 40), radio_on("b", 44, 20), radio_on("c", 44, 20)]
  survey = Survey { ..survey_of(radios), replan: Set.of(["a", "c"]) }
  expect allowed_numbers(survey) == [[38], [44], [36, 40, 44, 48, 38, 46, 42]]
  expect allowed_numbers(Survey { ..survey, replan: Set<Text>() }) == [[38], [44], [44]]
}

test "a pin is held to its own width, where one number has several" {
  expect for_each_radio(survey_by_primary([pinned("a", 36, 40)], [range(5220, 5221)]), none)
    == [[Channel { number: 36, width: 40, range: range(5170, 5210) }]]

  banned = "touches the forbidden range 5220 to 5221 MHz"
  expect conflicts(
    () => for_each_radio(survey_by_primary([pinned("a", 36, 80)], [range(5220, 5221)]), none)
  ) == ["a is pinned, but channel 36 at 80 MHz (5170 to 5250 MHz) {banned}"]
}

test "a radio only has the channels of its band" {
  var survey = survey_of([Radio { name: "a", band: "6" }, pinned("b", 36, 20)])
  survey.channels.push(Channel { ..channel(36, 20), band: "6", range: range(6120, 6140) })
  expect for_each_radio(survey, none) == [[survey.channels[7]], [survey.channels[0]]]
}

test "a radio that's being replanned may start from any setting" {
  survey = survey_of([radio_on("a", 36, 20), radio_on("b", 99, 20)], [range(5170, 5215)])
  expect allowed_numbers(survey) == [[48], [48]]
}

test "every conflict is reported, with its cause" {
  radios = [
    pinned("a", 42, 80),
    pinned("fine", 36, 20),
    radio_on("b", 48, 20),
    pinned("c", 36, 40),
    radio("d"),
    Radio { name: "e", band: "7" },
    Radio { name: "f", band: "6" },
  ]

  var survey = survey_of(radios, [range(1, 2), range(5240, 5300)])
  survey.replan = Set.of(["e", "f"])
  survey.channels.push(Channel { ..channel(52, 20), band: "6" })
  banned = "touches the forbidden range 5240 to 5300 MHz"
  expect conflicts(() => for_each_radio(survey, none)) == [
    "a is pinned, but channel 42 at 80 MHz (5170 to 5250 MHz) {banned}",
    "b is outside the change, but channel 48 at 20 MHz (5230 to 5250 MHz) {banned}",
    "c is pinned, but channel 36 at 40 MHz isn't among the channels",
    "d is outside the change, but it has no current setting to keep",
    "e is being replanned, but no channel is listed in band 7",
    "f is being replanned, but no channel in band 6 is clear of the forbidden ranges",
  ]
}

test "a pin can't borrow a setting from another band" {
  expect conflicts(
    () => for_each_radio(survey_of([Radio { ..pinned("a", 36, 20), band: "6" }]), none)
  ) == ["a is pinned, but channel 36 at 20 MHz isn't among the channels in band 6"]
}
