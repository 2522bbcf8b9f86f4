# Reviews

## 2027-01-06, after `--max-width`

**No bug found.** Three things are left for the owner to decide, below.

### What was tried
All of it went through the built command.
- 8,000 random surveys of 1 to 30 radios, with pins, bans, bands, ties, lopsided hearing, caps and
  limits. Plans, conflicts and comparisons all agreed with a separate model, which also tried every
  plan where there were under 3,000. No retuning was needless.
- Surveys built from a plan with no interference: lines, grids, shared rooms and random graphs of up
  to 300 radios. The search found such a plan in all but the densest random graph (100 radios, 8
  channels, 30 neighbors each).
- Odd input: caps and limits of 40 digits, the extremes of every value, nulls, repeated and unknown
  fields, a fourth decimal, a file cut short or given twice, and control characters in names.
- One option changed at a time, on up to 10,000 radios. No limit made a run much more than twice as
  slow.

### For the owner to decide
1. **A capped plan can keep a wider channel, and doesn't point that out.** This is the open question
   in NOTES.md. One radio on 42/80 that's pinned, or left out of `replan`, stays there under
   `--max-width 20`. The run exits with 0 and ends "No plan scores higher." Only its row shows the
   width, so someone who takes a capped plan to mean a capped building would be wrong. Should it be
   a conflict, or get a warning?

2. **A limit that leaves almost nothing to choose still costs a full search.** These runs are on
   10,000 radios, made as test/building.py makes them. The three long ones ran side by side.

   | Run | Time | The same plan from | Time |
   |-|-|-|-|
   | No options | 213 s | | |
   | `--max-retunes 0`, which allows just one plan | 210 s | `"replan": []` | 3 s |
   | `--max-width 40 --max-retunes forced`, with one radio on 42/80 | 254 s | That cap, and that radio alone in `replan` | 2 s |

   That's within the "three times as slow" that the limit's ticket allows, so it isn't counted as a
   bug. But the smallest repair takes minutes, and is only called "the best plan found". Should such
   runs be quick?

3. **The search can miss by a lot on a small survey.** README.md says that it may miss the best
   plan. On 400 random surveys of 5 to 12 radios:
   - `--max-retunes 2` found the best plan in 399. The other had ten radios that all hear each other
     at -50 to -25 dBm. Its plan freed one radio of interference, where the best frees two: +175% in
     average speed, against +444%. Seeds 1 to 9 all found the best.
   - With no limit, another seed, a cap or an unreached limit beat the default plan in 139, by at
     most about 9% in average speed. So when caps are compared, a small difference may be the
     search's luck: one survey of 12 radios got 5% more under `--max-width 40` than with no cap.

   Is that close enough, or should a small survey, which takes under a second, get a longer search?

## 2027-01-06, a second look

**One bug found.** It breaks none of the ten rules in NOTES.md.

### Bug: adding two radios can retune a whole building for no gain
**Input.** A corridor has 50 radios and four 20 MHz channels. Each radio hears the three on either
side at -55 dBm. The first two are new, and the other 48 take the channels in turn, so none of them
has any interference today. Pipe this Python script's output into `channel-plan --compare`:

```python
import json
n, k, new = 50, 4, 2
channels = [{"channel": 36 + 4*c, "width": 20, "range": {"low": 5170 + 20*c, "high": 5190 + 20*c}}
            for c in range(k)]
radios = [{"name": f"r{i}", "hears": {f"r{j}": -55 for j in range(n) if 0 < abs(i - j) < k}}
          for i in range(n)]
for i in range(new, n):
    radios[i]["current"] = {"channel": 36 + 4 * (i % k), "width": 20}
print(json.dumps({"channels": channels, "forbidden": [], "radios": radios}))
```

**The right answer** puts r0 on 36 and r1 on 40, and retunes nothing. That leaves no interference,
and `--max-retunes 0` finds it. Each retuning drops clients and lowers the score, and README.md says
that "several new radios are fitted in without needlessly retuning their neighbors". README.md does
let the search miss the best plan, but these retunings buy nothing, by the program's own figures.

**The program** retunes all 48 working radios, and each one's row shows `none`, `none` and `0.0%`:

    radio  status  was    now     before  after    speed
    r0     new     none   40/20  unknown   none  unknown
    r1     new     none   48/20  unknown   none  unknown
    r2     chosen  44/20  36/20     none   none     0.0%
    r3     chosen  48/20  44/20     none   none     0.0%
    ...
    Retuned 48 of 50 radios (0 forced), and set up 2. This is the best plan found.
    Estimated speed: 0.0% on average, over 48 of 50 radios.

**How far it goes.**
- It isn't one unlucky seed. Of seeds 0 to 99, 86 retune 24, 36 or 48 radios. Ten times the default
  effort still retunes 24.
- Forced radios set it off too. Start r0 and r1 on a banned channel, or on 42/80 under
  `--max-width 20`, and it makes 50 retunings where 2 give the same speeds.
- The smallest case seen has `n, k, new = 12, 3, 3`. It retunes 6 of the 9 working radios.
- It's uncommon. With two to four new radios side by side, at every place along ten corridors,
  about 1 survey in 100 had it, and always with the new radios at the start. It also showed on
  grids with a quarter of the radios new, at random. A 400-radio grid got 202 needless retunings.
- It happens with lopsided readings that fade with distance, too. Twelve offices were planned with a
  long search, and then four neighbors were made new. In 2 of 240 tries, the plan retuned 38 and 46
  of the 46 working radios, and changed the average speed by under 0.1% against retuning none.

### What else was tried, with no bug found
- The library, added to another project: `plan` and `compare` with caps and limits, conflicts, a
  mistake, an empty survey, and a survey and a plan written to JSON and read back.
- A survey reached through links, a slow FIFO, /dev/stdin and a name that isn't UTF-8. Also a
  folder, closed input and output, and the command piped into itself.
- A byte order mark, CRLF, UTF-16, a reading or a pin repeated under an escaped name, exponents,
  quoted numbers, NaN, repeated options, and names with emoji, direction marks or JSON in them.
- Times for a room of 200 radios, a hub that 1,000 hear, one-way chains of 3,000, and a change on
  either side of 200,000 plans among 1,000 radios that all hear each other. The longest took 25 s,
  and no limit made a run much more than twice as slow.

### For the owner to decide
1. **The search can leave two new radios drowning each other, when it needn't.** This is the gap
   in the first review's third question, on a larger survey. With `n, k, new = 100, 3, 4` in the
   script above, r2 and r3 share a channel at -55 dBm. `--max-retunes 0` finds a plan with no
   interference, and both runs take under 0.1 s. Should so quick a search go on for longer?

2. **A ban in the wrong unit bans nothing, with no warning.** A forbidden range of 5.21 to 5.3,
   meant as GHz, is read as MHz, as README.md says. The plan then uses a channel that 5210 to 5300
   rules out, and exits with 0. Should a ban that's nowhere near any listed channel get a warning?
