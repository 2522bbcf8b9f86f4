// Finds a channel for a new radio, next to one that's pinned.
import channel_planner { Channel, Radio, Range, Setting, Survey }

fn main() {
  channels = [
    Channel { number: 1, width: 20, range: Range { low: 2401, high: 2423 } },
    Channel { number: 6, width: 20, range: Range { low: 2426, high: 2448 } },
    Channel { number: 13, width: 20, range: Range { low: 2461, high: 2483 } },
  ]

  radios = [
    Radio { name: "hall", current: Setting { channel: 1, width: 20 }, pinned: true },
    Radio { name: "lab", hears: Map.of_pairs([("hall", -52.0)]) },
  ]

  forbidden = [Range { low: 2474, high: 2500 }]
  plan = channel_planner.plan(Survey { channels, forbidden, radios })
  for given in plan.assignments { Console.print("{given.radio}: {given.channel.setting()}") }
}
