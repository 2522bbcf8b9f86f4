# Channel planner

This is a library and a small command for network installers. Given a survey of how strongly a
building's wireless radios hear each other, it chooses a channel and width for each one, and reports
the interference that remains. It keeps out of forbidden frequencies, and leaves pinned radios
alone. [NOTES.md](NOTES.md) has the rules that must always hold, and some finer points.

## A first plan

This survey has three channels, of which 52 is forbidden. The hall's radio is pinned, the lab's is
on the forbidden channel, and the cafe's is new.

    $ cat examples/small.json
    {
      "channels": [
        {"channel": 36, "width": 20, "range": {"low": 5170, "high": 5190}},
        {"channel": 40, "width": 20, "range": {"low": 5190, "high": 5210}},
        {"channel": 52, "width": 20, "range": {"low": 5250, "high": 5270}}
      ],
      "forbidden": [{"low": 5250, "high": 5350}],
      "radios": [
        {"name": "hall", "current": {"channel": 36, "width": 20}, "pinned": true,
         "hears": {"lab": -55, "cafe": -85}},
        {"name": "lab", "current": {"channel": 52, "width": 20},
         "hears": {"hall": -58, "cafe": -50}},
        {"name": "cafe", "hears": {"lab": -52}}
      ]
    }

Build the command from the top of this folder, and give it the survey.

    $ stet build src/channel-plan/main.stet -o tmp/channel-plan
    $ tmp/channel-plan examples/small.json
    radio  channel   width  status   interference  mostly from
    hall        36  20 MHz  kept        -85.0 dBm  cafe
    lab         40  20 MHz  changed          none
    cafe        36  20 MHz  changed          none

    Changed 2 of 3 radios. No plan scores higher.

The lab leaves the forbidden channel, and the cafe shares with the hall, which barely hears it. The
cafe doesn't hear the hall at all, so it has no interference of its own. A new radio is always shown
as changed.

## Writing a survey

A survey is JSON. Frequencies and widths are in MHz, and a frequency has up to three decimals.
Unknown and repeated fields are refused. [examples/office.json](examples/office.json) is a larger
one, with several widths and a partial change, and the examples below use it.

| Field | Meaning |
|-|-|
| `channels` | Each `channel` and `width` that may be used, with its `range` (`low` and `high`) and an optional `band`. |
| `forbidden` | The ranges that no channel may touch, even at an edge. Write `[]` if there are none. |
| `radios` | Each radio's `name`, and optionally its `band`, `current` setting, `pinned` and `hears`. |
| `replan` | The names of the radios to change. Leave it out to change all that aren't pinned. |

`hears` says how strongly *this* radio receives each other one, from -200 to 30 dBm. A radio that
it leaves out isn't heard, whatever that radio hears in return. If a reading is out of range, isn't
a number or is repeated, the message names the radio that's heard. A `band` is any label, and a
radio only gets channels with the same label, or with none if it has none.

A forbidden range whose `high` is below 100 is a mistake, if any channel's `low` is 1,000 or more,
since a ban that's typed in GHz would ban nothing. Any other mistake is reported ahead of it. No
other slip of units is caught.

A *conflict* is a radio that has to stay where it is, but whose setting touches a forbidden range,
isn't among its band's channels or is missing. It's also a radio to replan whose band has no listed
channel, no clear one, or none that fits the cap. The planner lists them all, and offers no plan.

## The command

With no file, the command reads standard input. `--json` prints the whole plan, with every
interferer, or the conflicts. `--client-dbm`, `--effort` and `--seed` tune the search, as "How it
chooses" explains.

It exits with 0 for a plan, 1 for conflicts, 2 for a bad survey or option, and 3 if its output
couldn't be written. Like other commands, it ends quietly with 141 if a pipe's reader has gone.

### Capping the width

`--max-width N` has the planner choose only channels of at most N MHz, in every band. N is a whole
number from 1, and needn't be a listed width. The cap goes by a channel's `width`, and not by the
size of its range.

    $ tmp/channel-plan examples/office.json --max-width 20
    radio  channel   width  status   interference  mostly from
    lobby       36  20 MHz  kept        -96.0 dBm  attic
    lab         40  20 MHz  changed          none
    cafe        44  20 MHz  changed     -86.0 dBm  attic
    attic       42  80 MHz  kept        -88.0 dBm  lab

    Changed 2 of 4 radios. No plan scores higher.

A radio that's being replanned has to be retuned if it's wider than the cap today, and is a conflict
if all of its band's clear channels are too wide. A radio that's pinned or outside the change keeps
its setting however wide that is, as the attic does here. The score is the same, and the closing
verdict and `is_best` speak of the plans that the cap allows.

### Limiting the retunings

A *retuning* gives a radio that has a setting another channel or width. Setting up a *new* radio,
which has none, isn't one. A retuning is *forced* if the radio is being replanned, and its setting
is forbidden, is wider than the cap or isn't among its band's channels.

`--max-retunes N` allows at most N retunings, forced ones included, and spends them where they raise
the score most. `--max-retunes forced` allows just the forced ones. If more than N are forced, each
of those radios is a conflict, and there's no plan. Mistakes and other conflicts come first, and are
reported alone. Under a limit, `is_best` in the JSON means that no plan within it scores higher.

### Before and after

`--compare` shows what the plan changes, and what that buys. It never changes the plan.

    $ tmp/channel-plan examples/office.json --compare --max-retunes forced
    radio  status  was    now       before      after    speed
    lobby  kept    36/20  36/20  -96.0 dBm  -96.0 dBm     0.0%
    lab    forced  52/20  46/40       none       none   +82.8%
    cafe   new     none   40/20    unknown  -86.0 dBm  unknown
    attic  kept    42/80  42/80       none  -88.0 dBm   -12.1%

    Retuned 1 of 4 radios (1 forced), and set up 1. No plan within the limit scores higher.
    Estimated speed: +17.1% on average, over 3 of 4 radios.

A radio is `kept`, `new`, `forced`, or `chosen` for any other retuning. `before` and `after` are its
interference today and in the plan, and `speed` is the change in its estimated speed. The average is
the geometric mean of the speed ratios that are known.

Today, each radio is on its current setting, even a forbidden one, and new radios are silent. An
unlisted setting has no known range. So `before` and `speed` are `unknown` for a new radio, a radio
on an unlisted setting, and any radio that hears one on an unlisted setting.

With `--json`, the plan gains a `comparison`, with nothing rounded. There `null` always means none,
and a figure that can't be known is `"unknown"`.

| Field | Meaning |
|-|-|
| `radios` | Each `radio`, with its `status`, `was`, `now`, `before_dbm`, `after_dbm` and `speed_ratio`, in which 1.125 is +12.5%. |
| `retuned`, `forced`, `set_up` | How many radios are retuned, how many of those are forced, and how many are new. |
| `mean_speed_ratio`, `known_speeds` | The average, and how many radios it's over. |

## The library

Add this folder to your project with `stet add DIR wifi/channel_planner`, and write
`import wifi/channel_planner`. The scope, here `wifi`, is yours to choose. `channel_planner.plan`
does no input or output. It returns a `Plan`, or fails with `Conflicts` or a `Mistake`. This is
[examples/replan.stet](examples/replan.stet), which is inside the package and so needs no scope:

```stet
// Finds a channel for a new radio, next to one that's pinned.
import channel_planner { Channel, Radio, Range, Setting, Survey }

fn main() {
  channels = [
    Channel { number: 1, width: 20, range: Range { low: 2401, high: 2423 } },
    Channel { number: 6, width: 20, range: Range { low: 2426, high: 2448 } },
    Channel { number: 13, width: 20, range: Range { low: 2461, high: 2483 } },
  ]

  radios = [
    Radio { name: "hall", current: Setting { channel: 1, width: 20 }, pinned: true },
    Radio { name: "lab", hears: Map.of_pairs([("hall", -52.0)]) },
  ]

  forbidden = [Range { low: 2474, high: 2500 }]
  plan = channel_planner.plan(Survey { channels, forbidden, radios })
  for given in plan.assignments { Console.print("{given.radio}: {given.channel.setting()}") }
}
```

To limit the retunings, pass `Tuning { max_retunes: :at_most(20) }` or `:forced` after the survey.
To cap the width, pass `Tuning { max_width: 40 }`.

`channel_planner.compare` takes the same arguments, and returns a `Comparison`, with the `plan` and
a `Change` for each radio. Its methods `retuned`, `count`, `mean_speed_ratio` and `known_speeds` sum
those up. Other languages can run the command with `--json`.

## How it chooses

A radio's interference is the sum of the powers that it hears, each scaled by the share of the
source's range that overlaps its own. Leakage outside a channel's range isn't modeled, so supply
wider ranges if it matters. The planner estimates each radio's speed by Shannon's formula,

    speed = width × log(1 + client signal / (noise + interference))

with noise of -95 dBm in each 20 MHz, and maximizes the sum of the speeds' logarithms, less 0.01 for
each radio that it retunes. So it won't starve one radio for a small gain elsewhere. The client
signal is -60 dBm by default. Raise it to favor width, or lower it to favor quiet.

If there are at most 200,000 possible plans, the planner tries them all. Otherwise it makes a random
search, which may miss the best plan. A higher `--effort` searches for longer, and another `--seed`
may find another plan. The same survey and options always give the same plan. A limit adds to the
search, so even one that's never reached may get a better plan than none.

## Time and memory

These figures are for replanning a whole building that's made as test/building.py makes it,
with 90 to 100 readings for each radio, at the default effort.

| Run | 1,000 radios | 10,000 radios |
|-|-|-|
| No radio is new or forced | 12 s, 21 MB | 204 s, 210 MB |
| About a third are forced | 17 s, 21 MB | 218 s, 210 MB |
| None is forced, and the limit is a fifth of the radios | 23 s, 27 MB | 254 s, 260 MB |

Two or more new or forced radios may make a run up to twice as slow, and a limit may make it up to
three times as slow. Those bounds were only measured, and aren't proved or tested. A limit has taken
about 3.3 times as long on a contrived survey, with two channels and two hubs that 1,000 radios
hear.

## What's proved, and what's tested

A radio's *allowed* channels are those of its band that touch no forbidden range. If it's being
replanned, they also have to fit the cap. If it's pinned or outside the change, only its current
setting can be allowed, and the cap doesn't apply.

These are proved of `plan`, for every survey, tuning, limit and cap on which it finishes without a
panic:
- Each radio gets one of the supplied channels of its band, and no part of it touches a forbidden
  range.
- A radio that's pinned or outside the change keeps its channel and width. A radio is marked as
  changed exactly when its channel or its width is new.
- No radio that's being replanned ends up wider than the cap.
- No plan retunes more radios than the limit.
- A survey with a mistake, such as a radio that's listed twice, always fails with a `Mistake`. So
  does any with a ban that ends below 100 MHz and a channel from 1,000 MHz up.
- Otherwise, if some radios have no allowed channel, there's no plan. The conflicts name just those
  radios, once each and in order, with a true reason. So a pin on a forbidden frequency is named,
  and the forbidden ranges are only blamed if one touches a channel of that radio's band.
- Otherwise, if more retunings are forced than the limit allows, there's no plan. The conflicts name
  just the forced radios, in order, each with the number forced and the limit.
- Every other survey gets a plan. So there's one whenever any could keep the rules, the cap and the
  limit.
- A radio's listed interferers are just the radios that it hears on overlapping channels, once
  each, with the listener's own reading. Each one's overlap and power are as described above, and
  the radio's total is the sum of those powers and nothing else.
- If every radio is on an allowed channel today, the plan never scores worse than changing nothing.
  Under a limit of 1 or more, it also does at least as well as any single retuning.
- If just one radio is new or forced, the plan never scores worse than giving that one its best
  channel and leaving the others alone.
- With no limit, or any limit that gets a plan, the plan never scores worse than the one with just
  the forced retunings, for the same survey and other options.
- If `is_best` is true, no plan that keeps the rules, the cap and the limit scores higher. The
  command then says that no plan scores higher. "This is the best plan found" makes no such promise.

These are proved of `compare`, when it returns a comparison:
- Its plan is the one that `plan` makes, and each radio's `status`, `was`, `now` and `after` are
  true of that plan.
- A radio's `before` is the total of its own readings of the radios that overlap it today, and of
  nothing else. It and the speed are unknown in just the cases that "Before and after" lists. The
  values of the speeds, their average and the counts are only tested.

It's also proved that the command hands `--max-retunes`, `--max-width`, `--client-dbm`, `--effort`
and `--seed` to the planner just as it parsed them.

The proofs have these limits:
- They take each channel's range as it's supplied, and nothing checks it against the width. If a
  range is entered too narrow, the real channel may touch a forbidden frequency.
- The score in them is the one in [src/scoring.stet](src/scoring.stet). It's the formula above, with
  each power cut to whole attowatts and each logarithm to billionths, and it uses only the
  listener's readings. The figures in dBm are proved to be the formulas' floating-point values.
  That both are close to the exact values is only tested.
- They begin at a `Survey` and end at a `Plan`, a `Comparison` or conflicts. Reading JSON and
  options, printing and the exit codes are only tested.

The rest is only tested, mostly against a slow model. The tests check:
- That a change of at most 200,000 plans is tried in full, and how good a larger one's plan is.
- That a limited plan never scores worse than the one made without a limit, if that fits, and how
  well a large change spends its limit.
- That a cap that every listed channel fits gives the very same plan as no cap.
- How well several new or forced radios are fitted in. That's what keeps them from needlessly
  retuning their neighbors.
- That a part of the building that's out of earshot of the rest isn't made worse for their sake.
- That the effort and the seed affect the search, and that the same ones give the same plan.
- That interferers are listed strongest first, and which mistake a bad survey is refused for.
- That the planner finishes, and without a panic.

The limits on single values, such as a reading's range in dBm, are checked at run time as a survey
is read or built.
