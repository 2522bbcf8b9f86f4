// These tests run the real main on a simulated machine.
import channel_planner { Channel, Mhz, Plan, Radio, Range }
import random
import server/scenarios { CommandResult, run_command, start_command }
import ../model
import ../samples {
  channel, corridor, mixed_survey, narrow_channels, narrow_survey, nested_survey, pinned, radio,
  radio_on, range, survey_with_ban,
}

const office_bytes: [u8] = embed "../../examples/office.json"
const small_bytes: [u8] = embed "../../examples/small.json"

fn office() -> Text { office_bytes.utf8_lossy() }

fn with_tool(scene: fn()) {
  scenarios.run(main, autostart: false, files: [("office.json", office())], scene)
}

fn run_on(survey: Survey, arguments: Str) -> CommandResult {
  run_command(arguments, input: json.encode(survey))
}

fn run_edited(from: Str, to: Str, arguments: Str = "") -> CommandResult {
  run_command(arguments, input: office().replace(from, to))
}

// Runs on four channels and no bans, with the rest of the survey's fields as they're written here.
fn run_on_fields(fields: Str, arguments: Str = "") -> CommandResult {
  channels = json.encode(narrow_channels(4))
  run_command(arguments, input: `{"channels": ` + channels + `, "forbidden": [], ` + fields + "}")
}

fn first_row(survey: Survey, arguments: Str) -> Text {
  run_on(survey, arguments).stdout.lines()[1].words().list().join(" ")
}

fn refused(message: Str) -> CommandResult {
  CommandResult { exit_code: 2, stderr: "channel-plan: {message}\n" }
}

// This has too many plans to try them all, so the search's options matter.
fn crowd() -> Survey {
  var rng = random.new(1)
  model.open_survey(edit rng, 30, 8)
}

fn plan_crowd(arguments: Str) -> Plan {
  json.decode<Plan>(run_command("--json {arguments}", input: json.encode(crowd())).stdout)
}

// A corridor of 50 with no interference, in which r10 and r31 are forced and r20 is new.
fn corridor_with_gaps() -> Survey {
  var survey = corridor(50, 4, 0)
  for at in [10, 31] { survey.radios[at].current = channel(99, 20).setting() }
  survey.radios[20].current = none
  survey
}

// A new radio, four channels from 5170 to 5250 MHz, and this ban.
fn banning(low: Mhz, high: Mhz) -> Survey {
  Survey { channels: narrow_channels(4), forbidden: [Range { low, high }], radios: [radio("r0")] }
}

// The channels are all in band 5, and the one radio is new and in this band.
fn lab_in(band: Str, forbidden: [Range] = []) -> Survey {
  channels = narrow_channels(4).map(listed => Channel { ..listed, band: "5" })
  Survey { channels, forbidden: copy forbidden, radios: [Radio { name: "lab", band }] }
}

fn lab_is_stuck(reason: Str) -> CommandResult {
  conflict = "channel-plan: conflict: lab is being replanned, but {reason}\n"
  CommandResult { exit_code: 1, stderr: conflict + "channel-plan: no plan can keep the rules\n" }
}

fn mixed_table(verdict: Str) -> Text {
  """
    radio  status  was    now       before      after     speed
    a      forced  44/20  36/20  -50.0 dBm  -70.0 dBm  +2413.0%
    b      forced  44/20  40/20       none       none      0.0%
    p      kept    36/20  36/20       none  -80.0 dBm    -43.1%
    n      new     none   40/20    unknown       none   unknown
    u      forced  99/20  40/20    unknown       none   unknown
    k      kept    36/20  36/20    unknown       none   unknown

    Retuned 3 of 6 radios (3 forced), and set up 1. {verdict}
    Estimated speed: +142.7% on average, over 3 of 6 radios.

    """
}

const office_plan = """
  radio  channel   width  status   interference  mostly from
  lobby       36  20 MHz  kept        -96.0 dBm  attic
  lab         46  40 MHz  changed          none
  cafe        40  20 MHz  changed     -86.0 dBm  attic
  attic       42  80 MHz  kept        -88.0 dBm  lab

  Changed 2 of 4 radios. No plan scores higher.

  """

// --- Plans ---

test "the README's first survey gets the plan that it shows" with scenarios {
  stdout = """
    radio  channel   width  status   interference  mostly from
    hall        36  20 MHz  kept        -85.0 dBm  cafe
    lab         40  20 MHz  changed          none
    cafe        36  20 MHz  changed          none

    Changed 2 of 3 radios. No plan scores higher.

    """

  with_tool(() => {
    expect run_command("", input: small_bytes.utf8_lossy()) == CommandResult { stdout }
  })
}

test "a survey is planned from a file or from standard input" with scenarios {
  with_tool(() => {
    expect run_command("office.json") == CommandResult { stdout: office_plan }
    expect run_command(each("", "-"), input: office()) == CommandResult { stdout: office_plan }
  })
}

test "the table gives a radio's total interference, and its strongest source" with scenarios {
  with_tool(() => {
    table = run_edited(`{"lab": -88}`, `{"lab": -91, "lobby": -88}`).stdout
    expect table.contains("attic       42  80 MHz  kept        -86.2 dBm  lobby\n")
  })
}

test "--json prints the library's plan" with scenarios {
  with_tool(() => {
    printed = run_command("office.json --json").stdout
    expect json.decode<Plan>(printed) == channel_planner.plan(Survey.from_json(office()))

    document = json.parse(printed)
    lab = document.at("assignments").item(1)
    expect lab.at("radio").text() == "lab" and lab.at("channel").at("channel").int() == 46
    expect printed.contains(`"interference_dbm": null`)
  })
}

test "a plan that was searched for isn't called the best there is" with scenarios {
  with_tool(() => {
    table = run_command("--effort {each(0, 1)}", input: json.encode(crowd())).stdout
    expect table.ends_with(" of 30 radios. This is the best plan found.\n")
  })
}

test "a ban that could be in MHz is taken as it is" with scenarios {
  low_channel = Channel { number: 1, width: 2, range: range(902, 904) }
  with_tool(() => {
    expect first_row(banning(5170, 5225), "") == "r0 48 20 MHz changed none"
    expect first_row(banning(0, 100), "") == "r0 36 20 MHz changed none"
    expect first_row(banning(2474, 2500), "") == "r0 36 20 MHz changed none"
    expect first_row(Survey { ..banning(5.17, 5.225), channels: [low_channel] }, "")
      == "r0 1 2 MHz changed none"
  })
}

test "a survey with no radios gets an empty plan" with scenarios {
  stdout = """
    radio  channel  width  status  interference  mostly from

    Changed 0 of 0 radios. No plan scores higher.

    """

  with_tool(() => {
    expect run_on_fields(`"radios": []`) == CommandResult { stdout }

    compared = run_on_fields(`"radios": []`, "--compare")
    expect compared.exit_code == 0
      and compared.stdout.lines().last_items(2) == [
        "Retuned 0 of 0 radios (0 forced), and set up 0. No plan scores higher.",
        "Estimated speed: unknown.",
      ]
  })
}

// --- Options that tune the search ---

test "strong clients get wider channels" with scenarios {
  with_tool(() => {
    expect run_command("office.json --client-dbm 0").stdout.contains("cafe        42  80 MHz")
  })
}

test "--effort and --seed each reach the search" with scenarios {
  with_tool(() => {
    hasty = plan_crowd("--effort 1")
    reseeded = plan_crowd("--effort 1 --seed -7")
    longer = plan_crowd("--effort 3")
    expect hasty != reseeded and hasty != longer

    expect hasty == channel_planner.plan(crowd(), Tuning { effort: 1, seed: 0 })
    expect reseeded == channel_planner.plan(crowd(), Tuning { effort: 1, seed: -7 })
    expect longer == channel_planner.plan(crowd(), Tuning { effort: 3, seed: 0 })
  })
}

// --- The limit and the cap ---

test "--max-retunes limits the plan, and the verdict says so" with scenarios {
  survey = narrow_survey([
    radio_on("c", 36, 20, [("d", -80.0)]),
    pinned("d", 36, 20, [("c", -80.0)]),
    radio_on("a", 36, 20, [("b", -50.0)]),
    pinned("b", 36, 20, [("a", -50.0)]),
  ])

  limits = [("0", 0), ("forced", 0), ("1", 1), ("2", 2), ("9", 2), ("99999999999999999999", 2)]
  with_tool(() => {
    for (limit, changed) in limits {
      expect run_on(survey, "--max-retunes {limit}").stdout
        .ends_with("\nChanged {changed} of 4 radios. No plan within the limit scores higher.\n")
    }

    expect run_on(crowd(), "--max-retunes 3 --effort 1").stdout
      .ends_with(" of 30 radios. This is the best plan found.\n")
  })
}

test "new and forced radios fill the gaps in a corridor, under any limit that allows it"
    with scenarios {
  limit =
    each("", "--max-retunes forced", "--max-retunes 2", "--max-retunes 002", "--max-retunes 3")
  with_tool(() => {
    result = run_on(corridor_with_gaps(), "--json {limit}")
    found = json.decode<Plan>(result.stdout)
    changed = found.assignments.filter(given => given.is_changed)
    expect result.exit_code == 0 and not found.is_best
    expect changed.map(given => given.radio) == ["r10", "r20", "r31"]
    expect changed.map(given => given.channel)
      == [channel(44, 20), channel(36, 20), channel(48, 20)]
    expect found.assignments.all(given => given.interference_dbm is none)
  })
}

test "--max-width caps the plan, at a width that needn't be listed" with scenarios {
  survey = nested_survey([radio("a")])
  with_tool(() => {
    expect first_row(survey, "--max-width {each(20, 39)}") == "a 36 20 MHz changed none"
    for cap in ["40", "79", "0000000000000000000000040"] {
      expect first_row(survey, "--max-width {cap}") == "a 38 40 MHz changed none"
    }

    for arguments in ["--max-width 80", "--max-width 500", ""] {
      expect first_row(survey, arguments) == "a 42 80 MHz changed none"
    }
  })
}

test "a cap of any length is exact, even beside the widest channel that can be listed"
    with scenarios {
  widest = Channel { number: 1, width: Int.max_value(), range: range(0, 9000) }
  survey = Survey { ..nested_survey([radio("a")]), channels: [widest] }
  with_tool(() => {
    for cap in ["9223372036854775807", "9223372036854775808", "9".repeat(100)] {
      expect run_on(survey, "--max-width {cap}") == run_on(survey, "")
    }

    expect run_on(survey, "--max-width 9223372036854775806").stderr
      .contains("the cap is 9223372036854775806 MHz")
  })
}

test "the verdict keeps its words under a cap" with scenarios {
  pair = nested_survey(
    [radio_on("a", 42, 80, [("b", -50.0)]), radio_on("b", 38, 40, [("a", -70.0)])],
    [channel(46, 40)],
  )

  stdout = """
    radio  channel   width  status   interference  mostly from
    a           46  40 MHz  changed          none
    b           38  40 MHz  kept             none

    Changed 1 of 2 radios. No plan scores higher.

    """

  with_tool(() => {
    expect run_on(pair, "--max-width 40") == CommandResult { stdout }
    expect run_on(pair, "--max-width 40 --max-retunes forced").stdout
      .ends_with("\nChanged 1 of 2 radios. No plan within the limit scores higher.\n")
    expect run_on(nested_survey([radio_on("a", 36, 20)]), "--max-width 20").stdout
      .ends_with("\nChanged 0 of 1 radio. No plan scores higher.\n")
  })
}

// --- Comparisons ---

test "--compare shows each radio before and after, with or without a limit" with scenarios {
  with_tool(() => {
    expect run_on(mixed_survey(), "--compare --max-retunes 3")
      == CommandResult { stdout: mixed_table("No plan within the limit scores higher.") }
    expect run_on(mixed_survey(), "--compare")
      == CommandResult { stdout: mixed_table("No plan scores higher.") }
  })
}

test "--compare shows what a wider channel buys, unless the radio is new" with scenarios {
  var survey = narrow_survey([radio_on("a", 36, 20)])
  survey.channels[1] = Channel { number: 36, width: 40, range: range(5170, 5210) }
  widened = """
    radio  status  was    now    before  after   speed
    a      chosen  36/20  36/40    none   none  +82.8%

    Retuned 1 of 1 radio (0 forced), and set up 0. No plan within the limit scores higher.
    Estimated speed: +82.8% on average, over 1 of 1 radio.

    """

  with_tool(() => {
    expect run_on(survey, "--compare --max-retunes 1").stdout == widened

    table = run_on(Survey { ..survey, radios: [radio("a")] }, "--compare --max-retunes 0").stdout
    expect table.contains("none  36/40") and table.ends_with("\nEstimated speed: unknown.\n")
  })
}

test "--compare shows widening to the cap as chosen, and narrowing to it as forced" with scenarios {
  with_tool(() => {
    expect first_row(nested_survey([radio_on("a", 36, 20)]), "--max-width 40 --compare")
      == "a chosen 36/20 38/40 none none +82.8%"
    expect first_row(nested_survey([radio_on("a", 42, 80)]), "--max-width 40 --compare")
      == "a forced 42/80 38/40 none none -44.8%"
  })
}

test "--compare shows a plan under both a cap and a limit" with scenarios {
  stdout = """
    radio  status  was    now       before      after    speed
    lobby  kept    36/20  36/20  -96.0 dBm  -96.0 dBm     0.0%
    lab    forced  52/20  40/20       none       none     0.0%
    cafe   new     none   44/20    unknown  -86.0 dBm  unknown
    attic  kept    42/80  42/80       none  -88.0 dBm   -12.1%

    Retuned 1 of 4 radios (1 forced), and set up 1. No plan within the limit scores higher.
    Estimated speed: -4.2% on average, over 3 of 4 radios.

    """

  with_tool(() => {
    expect run_command("office.json --max-width 20 --compare --max-retunes forced")
      == CommandResult { stdout }
  })
}

test "--compare shows a radio whose setting is null as new" with scenarios {
  with_tool(() => {
    result = run_on_fields(`"radios": [{"name": "lab", "current": null}]`, "--compare")
    expect result.exit_code == 0 and result.stdout.contains("\nlab    new     none  36/20 ")
  })
}

test "--compare adds to the JSON, and keeps none and unknown apart" with scenarios {
  with_tool(() => {
    var printed = json.parse(run_on(mixed_survey(), "--json --compare").stdout).tree()
    comparison = printed.remove("comparison") else panic("there's no comparison")
    expect printed == json.parse(run_on(mixed_survey(), "--json").stdout).tree()

    radios = comparison.at("radios")
    expect radios.item(1).json()
      == `{"radio":"b","status":"forced","was":{"channel":44,"width":20},`
        + `"now":{"channel":40,"width":20},"before_dbm":null,"after_dbm":null,"speed_ratio":1}`
    expect radios.item(3).json()
      == `{"radio":"n","status":"new","was":null,"now":{"channel":40,"width":20},`
        + `"before_dbm":"unknown","after_dbm":null,"speed_ratio":"unknown"}`

    found = channel_planner.compare(mixed_survey())
    expect radios.item(0).at("before_dbm").float() == -50.0
    expect radios.item(0).at("after_dbm").float() == -70.0
    expect radios.item(0).at("speed_ratio").float() == found.changes[0].speed_ratio
    expect comparison.at("mean_speed_ratio").float() == found.mean_speed_ratio()
    expect ["retuned", "forced", "set_up", "known_speeds"].map(name => comparison.at(name).int())
      == [3, 3, 1, 3]
  })
}

test "--compare never changes the plan, or the conflicts" with scenarios {
  arguments = "--effort 2 --seed 5 --client-dbm -70 {each("", "--max-retunes 4")}"
  with_tool(() => {
    expect plan_crowd("{arguments} --compare") == plan_crowd(arguments)
    expect run_on(mixed_survey(), "--max-retunes 2 --compare")
      == run_on(mixed_survey(), "--max-retunes 2")
  })
}

// --- Conflicts ---

test "broken pins are reported, with no plan" with scenarios {
  banned = "touches the forbidden range 5180 to 5185 MHz"
  stderr = """
    channel-plan: conflict: lobby is pinned, but channel 36 at 20 MHz (5170 to 5190 MHz) {banned}
    channel-plan: conflict: attic is outside the change, but channel 42 at 80 MHz (5170 to 5250 MHz) {banned}
    channel-plan: no plan can keep the rules

    """

  with_tool(() => {
    expect run_edited(`5250.001, "high": 5350`, `5180, "high": 5185`)
      == CommandResult { exit_code: 1, stderr }
  })
}

test "--json prints conflicts, with no plan" with scenarios {
  message = "lobby is pinned, but channel 37 at 20 MHz isn't among the channels"
  expected = `{"conflicts":[{"radio":"lobby","role":"pinned","message":"` + message + `"}]}`
  with_tool(() => {
    expect run_edited(`36, "width": 20}`, `37, "width": 20}`, "--json")
      == CommandResult { exit_code: 1, stdout: json.pretty(expected) + "\n" }
  })
}

test "--json lists every conflict, each with its own role" with scenarios {
  with_tool(() => {
    result = run_edited("5250.001", "5000", "--json")
    conflicts = json.parse(result.stdout).at("conflicts")
    listed = List.filled_by(4, at => {
      (conflicts.item(at).at("radio").text(), conflicts.item(at).at("role").text())
    })

    expect result.exit_code == 1
    expect listed
      == [("lobby", "pinned"), ("lab", "free"), ("cafe", "free"), ("attic", "not_requested")]
  })
}

test "a band with no channels isn't blamed on the bans, or on the cap" with scenarios {
  arguments = each("", "--max-width 10")
  all_banned = [range(5000, 6000)]
  with_tool(() => {
    expect run_on(lab_in("5g"), arguments) == lab_is_stuck("no channel is listed in band 5g")
    expect run_on(lab_in(""), arguments) == lab_is_stuck("no channel is listed without a band")
    expect run_on(lab_in("5g", all_banned), arguments) == run_on(lab_in("5g"), arguments)
    expect run_on(lab_in("5", all_banned), arguments)
      == lab_is_stuck("no channel in band 5 is clear of the forbidden ranges")
  })
}

test "a cap that no clear channel fits is reported as a conflict, with no plan" with scenarios {
  survey = nested_survey([radio("a")], [channel(46, 40)], [range(5175, 5180)])
  message = "a is being replanned, but no clear channel is narrow enough: the cap is 20 MHz"
  stderr = "channel-plan: conflict: {message}\nchannel-plan: no plan can keep the rules\n"
  with_tool(() => {
    expect first_row(survey, "--max-width 40") == "a 46 40 MHz changed none"
    expect run_on(survey, "--max-width 20") == CommandResult { exit_code: 1, stderr }

    result = run_on(survey, "--max-width 20 --json")
    expect result.exit_code == 1
    expect json.parse(result.stdout).at("conflicts").item(0).at("message").text() == message
  })
}

test "too low a limit is reported as conflicts, with no plan" with scenarios {
  survey = survey_with_ban([radio_on("x", 44, 20), radio("n"), radio_on("y", 99, 20)])
  reason = "is being replanned, but it has to be retuned: 2 are forced, and the limit is 1"
  stderr = """
    channel-plan: conflict: x {reason}
    channel-plan: conflict: y {reason}
    channel-plan: no plan can keep the rules

    """

  with_tool(() => {
    expect run_on(survey, "--max-retunes 1") == CommandResult { exit_code: 1, stderr }

    result = run_on(survey, "--max-retunes 1 --json")
    expect result.exit_code == 1
    expect json.parse(result.stdout).at("conflicts").item(1).at("message").text() == "y {reason}"
  })
}

test "so it is in a survey with too many plans to try" with scenarios {
  reason = "is being replanned, but it has to be retuned: 2 are forced, and the limit is 1"
  stderr = """
    channel-plan: conflict: r10 {reason}
    channel-plan: conflict: r31 {reason}
    channel-plan: no plan can keep the rules

    """

  with_tool(() => {
    expect run_on(corridor_with_gaps(), "--max-retunes 1") == CommandResult { exit_code: 1, stderr }
  })
}

// --- Bad input ---

test "bad input exits with 2, and says what's wrong" with scenarios {
  with_tool(() => {
    expect run_command("x") == refused(`"x": no such file or folder`)
    expect run_edited(`"lab": -55`, `"lap": -55`)
      == refused("bad survey: lobby hears lap, which isn't among the radios")
    expect run_edited("-55", "55") == refused(
      `bad survey: "radios[0].hears.*, line 15": the reading of lab must be from -200 to 30 dBm`
    )
    expect run_command("office.json --client-dbm 60").exit_code == 2
    expect run_command("office.json --effort -1").exit_code == 2
  })
}

test "a bad reading names the radio that's heard" with scenarios {
  (reading, reason) = each(
    ("55", "must be from -200 to 30 dBm"),
    (`"loud"`, "must be a number"),
    (`-70,"cafe":-71`, "appears twice"),
  )
  radios = [radio("lab", [("hall", -60.0), ("cafe", -70.0)]), radio("hall"), radio("cafe")]
  input = json.encode(Survey { channels: narrow_channels(4), forbidden: [], radios })
    .replace("-70", reading)
  with_tool(() => {
    expect run_command("", input: input)
      == refused(`bad survey: "radios[0].hears.*": ` + "the reading of cafe {reason}")
  })
}

test "a reading that isn't JSON is a syntax error, which names no radio" with scenarios {
  with_tool(() => {
    result = run_on_fields(`"radios": [{"name": "lab", "hears": {"cafe": NaN}}, {"name": "cafe"}]`)
    expect result.exit_code == 2
    expect result.stderr.contains("must be JSON") and result.stderr.contains("at byte")
    expect not result.stderr.contains("lab") and not result.stderr.contains("cafe")
  })
}

test "a null pin is refused, and so is a name that's twice in replan" with scenarios {
  (fields, place, reason) = each(
    (`"radios": [{"name": "lab", "pinned": null}]`, "radios[0].pinned", "is null"),
    (`"radios": [{"name": "lab"}], "replan": ["lab", "lab"]`, "replan[1]", "appears twice"),
  )
  with_tool(() => {
    result = run_on_fields(fields)
    expect result.exit_code == 2
      and result.stderr.contains(place)
      and result.stderr.contains(reason)
  })
}

test "a ban that was typed in GHz is refused" with scenarios {
  reason = "ends below 100 MHz: frequencies are in MHz"
  with_tool(() => {
    expect run_on(banning(5.17, 5.225), each("", "--json", "--compare"))
      == refused("bad survey: the forbidden range 5.17 to 5.225 MHz {reason}")
    expect run_on(banning(0, 99.999), "")
      == refused("bad survey: the forbidden range 0 to 99.999 MHz {reason}")
  })
}

test "such a ban is reported ahead of a broken pin" with scenarios {
  broken = Survey { ..banning(5170, 5180), radios: [pinned("hall", 36, 20)] }
  mistaken = Survey { ..broken, forbidden: broken.forbidden + [Range { low: 5.25, high: 5.35 }] }
  reason = "ends below 100 MHz: frequencies are in MHz"
  with_tool(() => {
    expect run_on(mistaken, "--json")
      == refused("bad survey: the forbidden range 5.25 to 5.35 MHz {reason}")

    result = run_on(broken, "--json")
    conflicts = json.parse(result.stdout).at("conflicts")
    expect result.exit_code == 1
    expect conflicts.item(0).at("radio").text() == "hall" and not conflicts.item(1).has_value()
  })
}

test "a limit that isn't digits or forced is a bad option" with scenarios {
  with_tool(() => {
    for limit in ["-1", "1.5", "many", "+3", "Forced", ""] {
      result = run_command("office.json --max-retunes={limit}")
      expect result.exit_code == 2 and result.stdout.is_empty()
    }
  })
}

test "a cap that isn't digits, or is 0, is a bad option" with scenarios {
  with_tool(() => {
    for cap in ["0", "000", "-20", "+40", "40.5", "wide", "4_0", "99999999999999999999x", ""] {
      result = run_command("office.json --max-width={cap}")
      expect result.exit_code == 2 and result.stdout.is_empty()
      expect result.stderr.contains("must be a whole number from 1")
    }

    expect run_command("office.json --max-width -20").exit_code == 2
  })
}

// --- Help and output ---

test "--help describes the cap" with scenarios {
  with_tool(() => {
    expect run_command("--help").stdout.contains("--max-width N    choose only channels")
  })
}

test "--help gives the defaults" with scenarios {
  with_tool(() => {
    help = run_command("--help").stdout
    expect help.contains("wider channels (-60 by default)")
    expect help.contains("each radio (2000 by default)")
  })
}

test "a radio's name can't send control characters to the terminal" with scenarios {
  with_tool(() => {
    result = run_edited("lobby", `lob\u001bby`, each("", "--compare"))
    expect result.exit_code == 0 and not result.stdout.has(27)
  })
}

test "a reader that goes away ends the tool with 141" with scenarios {
  with_tool(() => {
    process = start_command("office.json")
    process.close_output()
    expect process.wait_for_exit(1m) == 141
  })
}
