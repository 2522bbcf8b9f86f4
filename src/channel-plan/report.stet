// Writes a plan for people or programs to read.
import channel_planner {
  Assignment, Change, Comparison, Conflicts, Plan, Role, Setting, Status, Tuning,
}
import format
import json { Json, RawJson }
import unicode

pub fn plan_table(plan: Plan, tuning: Tuning) -> Text {
  var rows: List<List<Text>> = [
    ["radio", "channel", "width", "status", "interference", "mostly from"],
  ]
  for given in plan.assignments { rows.push(row(given)) }

  changed = plan.assignments.count(given => given.is_changed)
  quality = verdict(plan.is_best, tuning.max_retunes is not none)
  unicode.format_table(rows, [:left, :right, :right, :left, :right])
    + "\nChanged {changed} of {plan.assignments.size.with_noun("radio", "radios")}. {quality}\n"
}

table verdict(is_best: Bool, has_limit: Bool) -> Str {
  true  | false => "No plan scores higher."
  true  | true  => "No plan within the limit scores higher."
  false | _     => "This is the best plan found."
}

fn row(given: Assignment) -> List<Text> {
  [
    given.radio,
    "{given.channel.number}",
    "{given.channel.width} MHz",
    if given.is_changed { "changed" } else { "kept" },
    interference_text(given.interference_dbm),
    if given.interferers.first() is some(strongest) { strongest.source } else { "" },
  ]
}

fn interference_text(total: F64?) -> Text {
  if total is some(dbm) { "{dbm.to_fixed(1)} dBm" } else { "none" }
}

pub fn comparison_table(found: Comparison, tuning: Tuning) -> Text {
  var rows: List<List<Text>> = [["radio", "status", "was", "now", "before", "after", "speed"]]
  for change in found.changes { rows.push(change_row(change)) }

  radios = found.changes.size.with_noun("radio", "radios")
  counts = "({found.count(:forced)} forced), and set up {found.count(:new)}"
  quality = verdict(found.plan.is_best, tuning.max_retunes is not none)
  speed = match found.mean_speed_ratio() {
    some(mean) => "{percent_text(mean)} on average, over {found.known_speeds()} of {radios}"
    none => "unknown"
  }

  unicode.format_table(rows, [:left, :left, :left, :left, :right, :right, :right])
    + "\nRetuned {found.retuned()} of {radios} {counts}. {quality}\nEstimated speed: {speed}.\n"
}

fn change_row(change: Change) -> List<Text> {
  before: Text = match change.before {
    :unknown => "unknown"
    :quiet => interference_text(none)
    :dbm(dbm) => interference_text(dbm)
  }

  [
    change.radio,
    change.status.name,
    if change.was is some(setting) { setting_text(setting) } else { "none" },
    setting_text(change.now),
    before,
    interference_text(change.after_dbm),
    if change.speed_ratio is some(ratio) { percent_text(ratio) } else { "unknown" },
  ]
}

fn setting_text(setting: Setting) -> Text { "{setting.channel}/{setting.width}" }

fn percent_text(ratio: F64) -> Text {
  digits = ((ratio - 1.0).abs() * 100.0).to_fixed(1)
  sign = if digits == "0.0" { "" } else if ratio > 1.0 { "+" } else { "-" }
  "{sign}{digits}%"
}

expect [1.125, 0.97, 1.0, 1.0004, 0.9996, 0.9994].map(ratio => percent_text(ratio))
  == ["+12.5%", "-3.0%", "0.0%", "0.0%", "0.0%", "-0.1%"]

pub fn plan_json(plan: Plan) -> Text { json.pretty(json.encode(plan)) + "\n" }

// In JSON, null always means none, as it does in a plan. So what can't be known is "unknown".
fn figure(known: F64?) -> RawJson {
  if known is some(number) { json.encode_raw(number) } else { json.encode_raw(Text("unknown")) }
}

data ChangeEntry {
  radio: Text,
  status: Status,
  was: Setting?,
  now: Setting,
  before_dbm: RawJson?,
  after_dbm: F64?,
  speed_ratio: RawJson,
}

data ComparisonEntry {
  radios: List<ChangeEntry>,
  retuned: Int,
  forced: Int,
  set_up: Int,
  mean_speed_ratio: RawJson,
  known_speeds: Int,
}

data ComparedPlan { plan: format.Flat<Plan>, comparison: ComparisonEntry }

ChangeEntry is Json { writes_null = true }
ComparedPlan is Json

pub fn comparison_json(found: Comparison) -> Text {
  comparison = ComparisonEntry {
    radios: found.changes.map(change => change_entry(change)),
    retuned: found.retuned(),
    forced: found.count(:forced),
    set_up: found.count(:new),
    mean_speed_ratio: figure(found.mean_speed_ratio()),
    known_speeds: found.known_speeds(),
  }

  json.pretty(json.encode(ComparedPlan { plan: format.Flat(found.plan), comparison })) + "\n"
}

fn change_entry(change: Change) -> ChangeEntry {
  ChangeEntry {
    radio: change.radio,
    status: change.status,
    was: change.was,
    now: change.now,
    before_dbm: match change.before {
      :unknown => figure(none)
      :quiet => none
      :dbm(dbm) => figure(dbm)
    },
    after_dbm: change.after_dbm,
    speed_ratio: figure(change.speed_ratio),
  }
}

data ConflictEntry { radio: Text, role: Role, message: Text }
data ConflictList { conflicts: List<ConflictEntry> }

ConflictList is Json

pub fn conflicts_json(conflicts: Conflicts) -> Text {
  entries = conflicts.all.map(each => ConflictEntry {
    radio: each.radio,
    role: each.role,
    message: "{each}",
  })

  json.pretty(json.encode(ConflictList { conflicts: entries })) + "\n"
}
