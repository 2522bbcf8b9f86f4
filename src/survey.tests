const sample = """
  \{
    "channels": [
      \{"band": "5", "channel": 36, "width": 20, "range": \{"low": 5170, "high": 5190}},
      \{"band": "5", "channel": 36, "width": 40, "range": \{"low": 5170, "high": 5210}}
    ],
    "forbidden": [\{"low": 5250.5, "high": 5350}],
    "radios": [
      \{"name": "hall", "band": "5", "current": \{"channel": 36, "width": 20}, "pinned": true},
      \{"name": "lab", "band": "5", "hears": \{"hall": -61.5}}
    ],
    "replan": ["lab"]
  }
  """

// Returns what's wrong with the sample once `from` is replaced by `to`.
fn refusal(from: Str, to: Str) -> Text? {
  Survey.from_json(sample.replace(from, to)).validate() catch e { return "{e}" }
  none
}

test "a survey is read with each direction as it was measured" {
  survey = Survey.from_json(sample)
  survey.validate()
  expect survey.forbidden == [Range { low: 5250.5, high: 5350 }]
  expect survey.radios[0].pinned and survey.radios[0].current == survey.channels[0].setting()
  expect survey.radios[0].hears.is_empty() and survey.radios[1].hears.get("hall") == -61.5
}

test "names have to be distinct and known" {
  expect refusal(`"name": "lab"`, `"name": "hall"`) == "two radios are named hall"
  expect refusal(`"hall": -`, `"lab": -`) == "lab hears itself"
  expect refusal(`"hall": -`, `"hal": -`) == "lab hears hal, which isn't among the radios"
  expect refusal(`["lab"]`, `["lap"]`) == "replan names lap, which isn't among the radios"
}

test "a setting has one range in each band" {
  expect refusal(`"width": 40`, `"width": 20`) == "channel 36 at 20 MHz in band 5 is listed twice"
  expect refusal(`"5", "channel": 36, "width": 40`, `"6", "channel": 36, "width": 20`) is none
}

test "a field that's misspelled, repeated, missing or out of range is refused" {
  (from, to) = each(
    (`"pinned"`, `"pined"`),
    (`"pinned": true`, `"pinned": true, "pinned": false`),
    (`"hall": -61.5`, `"hall": -61.5, "hall": -90`),
    (`"forbidden": [{"low": 5250.5, "high": 5350}],`, ""),
    (`["lab"]`, "null"),
    ("-61.5", "61.5"),
    ("-61.5", `"NaN"`),
    (`"width": 40`, `"width": 0`),
    ("5210", "5170"),
    (`"name": "hall"`, `"name": ""`),
  )
  expect Survey.from_json(sample.replace(from, to)) fails json.Error { .. }
}
