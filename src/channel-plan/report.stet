// Writes a plan for people or programs to read.
import channel_planner { Assignment, Conflicts, Plan, Role }
import json { Json }
import unicode

pub fn plan_table(plan: Plan) -> Text {
  var rows: List<List<Text>> = [
    ["radio", "channel", "width", "status", "interference", "mostly from"],
  ]
  for given in plan.assignments { rows.push(row(given)) }

  changed = plan.assignments.count(given => given.is_changed)
  quality = if plan.is_best { "No plan scores higher." } else { "This is the best plan found." }
  unicode.format_table(rows, [:left, :right, :right, :left, :right])
    + "\nChanged {changed} of {plan.assignments.size.with_noun("radio", "radios")}. {quality}\n"
}

fn row(given: Assignment) -> List<Text> {
  [
    given.radio,
    "{given.channel.number}",
    "{given.channel.width} MHz",
    if given.is_changed { "changed" } else { "kept" },
    if given.interference_dbm is some(dbm) { "{dbm.to_fixed(1)} dBm" } else { "none" },
    if given.interferers.first() is some(strongest) { strongest.source } else { "" },
  ]
}

pub fn plan_json(plan: Plan) -> Text { json.pretty(json.encode(plan)) + "\n" }

data ConflictEntry { radio: Text, role: Role, message: Text }
data ConflictList { conflicts: List<ConflictEntry> }

ConflictList is Json

pub fn conflicts_json(conflicts: Conflicts) -> Text {
  entries = conflicts.all.map(each => ConflictEntry {
    radio: each.radio,
    role: each.role,
    message: "{each}",
  })

  json.pretty(json.encode(ConflictList { conflicts: entries })) + "\n"
}
