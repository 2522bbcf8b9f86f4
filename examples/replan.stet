// Finds a channel for a new radio, next to one that's pinned.
import /src/planner
import /src/spectrum { Range }
import /src/survey { Channel, Radio, Setting, Survey }

fn main() {
  channels = [
    Channel { number: 1, width: 20, range: Range { low: 2401, high: 2423 } },
    Channel { number: 6, width: 20, range: Range { low: 2426, high: 2448 } },
    Channel { number: 13, width: 20, range: Range { low: 2461, high: 2483 } },
  ]

  radios = [
    Radio { name: "hall", current: Setting { channel: 1, width: 20 }, pinned: true },
    Radio { name: "lab", hears: Map.of_pairs([("hall", -52.0)]) },
  ]

  plan = planner.plan(Survey { channels, forbidden: [Range { low: 2474, high: 2500 }], radios })
  for given in plan.assignments { Console.print("{given.radio}: {given.channel.setting()}") }
}
