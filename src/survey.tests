import random
import ./samples { radio, range, survey_of }

const sample = """
  \{
    "channels": [
      \{"band": "5", "channel": 36, "width": 20, "range": \{"low": 5170, "high": 5190}},
      \{"band": "5", "channel": 36, "width": 40, "range": \{"low": 5170, "high": 5210}}
    ],
    "forbidden": [\{"low": 5250.5, "high": 5350}],
    "radios": [
      \{"name": "hall", "band": "5", "current": \{"channel": 36, "width": 20}, "pinned": true},
      \{"name": "lab", "band": "5", "hears": \{"hall": -61.5}}
    ],
    "replan": ["lab"]
  }
  """

// Returns what's wrong with the sample once `from` is replaced by `to`.
fn refusal(from: Str, to: Str) -> Text? {
  Survey.from_json(sample.replace(from, to)).validate() catch e { return "{e}" }
  none
}

test "a survey is read with each direction as it was measured" {
  survey = Survey.from_json(sample)
  survey.validate()
  expect survey.forbidden == [Range { low: 5250.5, high: 5350 }]
  expect survey.radios[0].pinned and survey.radios[0].current == survey.channels[0].setting()
  expect survey.radios[0].hears.is_empty() and survey.radios[1].hears.get("hall") == -61.5
}

test "names have to be distinct and known" {
  expect refusal(`"name": "lab"`, `"name": "hall"`) == "two radios are named hall"
  expect refusal(`"hall": -`, `"lab": -`) == "lab hears itself"
  expect refusal(`"hall": -`, `"hal": -`) == "lab hears hal, which isn't among the radios"
  expect refusal(`["lab"]`, `["lap"]`) == "replan names lap, which isn't among the radios"
}

test "a setting has one range in each band" {
  expect refusal(`"width": 40`, `"width": 20`) == "channel 36 at 20 MHz in band 5 is listed twice"
  expect refusal(`"5", "channel": 36, "width": 40`, `"6", "channel": 36, "width": 20`) is none
}

test "the first ban below 100 MHz is a mistake, if any channel is from 1,000 MHz up" {
  bans = [range(0, 100), range(5, 6), range(2, 3)]
  var survey = survey_of([radio("a")], bans)
  survey.replan = each(none, some(Set.of(["a"])))
  survey.channels = [Channel { number: 1, width: 2, range: Range { low: 999.999, high: 1002 } }]
  survey.validate()

  survey.channels.push(Channel { band: "unused", number: 1, width: 2, range: range(1000, 1002) })
  expect survey.validate() fails :ban_too_low(Range { low: 5, high: 6 })
}

test "any other mistake is reported ahead of such a ban" {
  (from, to) = each(
    (`"width": 40`, `"width": 20`),
    (`"name": "lab"`, `"name": "hall"`),
    (`"hall": -`, `"lab": -`),
    (`"hall": -`, `"hal": -`),
    (`["lab"]`, `["lap"]`),
  )
  var survey = Survey.from_json(sample.replace(from, to))
  survey.forbidden.push(range(5, 6))
  survey.validate() catch mistake {
    expect refusal(from, to) == "{mistake}"
    return
  }

  panic("the survey has two mistakes")
}

test "a field that's misspelled, repeated, missing or out of range is refused" {
  (from, to) = each(
    (`"pinned"`, `"pined"`),
    (`"pinned": true`, `"pinned": true, "pinned": false`),
    (`"hall": -61.5`, `"hall": -61.5, "hall": -90`),
    (`"forbidden": [{"low": 5250.5, "high": 5350}],`, ""),
    (`["lab"]`, "null"),
    ("-61.5", "61.5"),
    ("-61.5", `"NaN"`),
    (`"width": 40`, `"width": 0`),
    ("5210", "5170"),
    (`"name": "hall"`, `"name": ""`),
  )
  expect Survey.from_json(sample.replace(from, to)) fails json.Error { .. }
}

// Pieces of a radio's name, as JSON may write them and as a message should show them.
const name_pieces: List<(Text, Text)> = [
  ("a", "a"),
  (`\u0062`, "b"),
  ("é", "é"),
  (`\u00e9`, "é"),
  (`\ud83d\udce1`, "📡"),
  (" : ", " : "),
  (".hears.*, [0]", ".hears.*, [0]"),
  ("x".repeat(120), "x".repeat(120)),
  (`\"`, `\x22`),
  (`\\`, `\x5c`),
  (`\n`, `\x0a`),
  (`\u001b`, `\x1b`),
]

const bad_readings: List<(Text, Text)> = [
  ("30.1", "must be from -200 to 30 dBm"),
  ("-201", "must be from -200 to 30 dBm"),
  (`"NaN"`, "must be from -200 to 30 dBm"),
  ("1e999", "is out of range"),
  ("null", "is null"),
  (`"loud"`, "must be a number"),
  ("true", "must be a number"),
  ("[-70]", "must be a number"),
  (`{"other": -70}`, "must be a number"),
]

test "any bad reading is named in full, and on one line, however it's written" (seed: Int) {
  var rng = random.new(seed), written = "heard", shown = "heard"
  for _ in 0..rng.below(5) {
    piece = name_pieces[rng.below(name_pieces.size)]
    written.add(piece.0)
    shown.add(piece.1)
  }

  gap = ["", " ", "\t\r\n "][rng.below(3)]
  key = "\"{written}\"{gap}:{gap}"
  (value, reason) = if rng.chance(0.2) {
    ("-70,{gap}{key}-71", Text("appears twice"))
  } else {
    bad_readings[rng.below(bad_readings.size)]
  }

  var readings = List.filled_by(rng.below(4), at => "\"other{at}\": -60")
  readings.insert(rng.below(readings.size + 1), key + value)
  var radios = List.filled_by(rng.below(12), at => "\{\"name\": \"other{at}\"}")
  place = "radios[{radios.size}].hears"
  radios.push(`{"name": "lab", "hears": {` + readings.join(",{gap}") + "}}")
  byte_order_mark = if rng.chance(0.2) { "\u{feff}" } else { "" }
  text = byte_order_mark + `{"channels": [], "forbidden": [], "radios": [` + radios.join(",") + "]}"

  _ = Survey.from_json(text) catch e {
    message = "{e}"
    expect message.contains(shown) and not message.contains("other")
    expect message.contains(place) and message.ends_with(reason)
    expect message.contains(", line ") == gap.contains("\n")
    expect message.bytes.all(byte => byte >= ' ')
    return
  }

  panic("the reading is bad")
}
