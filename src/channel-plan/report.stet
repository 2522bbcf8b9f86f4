// Writes a plan for people or programs to read.
import channel_planner { Assignment, Conflicts, Plan, Role, Tuning }
import json { Json }
import unicode

pub fn plan_table(plan: Plan, tuning: Tuning) -> Text {
  var rows: List<List<Text>> = [
    ["radio", "channel", "width", "status", "interference", "mostly from"],
  ]
  for given in plan.assignments { rows.push(row(given)) }

  changed = plan.assignments.count(given => given.is_changed)
  quality = verdict(plan.is_best, tuning.max_retunes is not none)
  unicode.format_table(rows, [:left, :right, :right, :left, :right])
    + "\nChanged {changed} of {plan.assignments.size.with_noun("radio", "radios")}. {quality}\n"
}

table verdict(is_best: Bool, has_limit: Bool) -> Str {
  true  | false => "No plan scores higher."
  true  | true  => "No plan within the limit scores higher."
  false | _     => "This is the best plan found."
}

fn row(given: Assignment) -> List<Text> {
  [
    given.radio,
    "{given.channel.number}",
    "{given.channel.width} MHz",
    if given.is_changed { "changed" } else { "kept" },
    if given.interference_dbm is some(dbm) { "{dbm.to_fixed(1)} dBm" } else { "none" },
    if given.interferers.first() is some(strongest) { strongest.source } else { "" },
  ]
}

pub fn plan_json(plan: Plan) -> Text { json.pretty(json.encode(plan)) + "\n" }

data ConflictEntry { radio: Text, role: Role, message: Text }
data ConflictList { conflicts: List<ConflictEntry> }

ConflictList is Json

pub fn conflicts_json(conflicts: Conflicts) -> Text {
  entries = conflicts.all.map(each => ConflictEntry {
    radio: each.radio,
    role: each.role,
    message: "{each}",
  })

  json.pretty(json.encode(ConflictList { conflicts: entries })) + "\n"
}
