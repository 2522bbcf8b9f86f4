# Reviews

## 2027-01-06, after `--max-width`

**No bug found.** Three things are left for the owner to decide, below.

### What was tried
All of it went through the built command.
- 8,000 random surveys of 1 to 30 radios, with pins, bans, bands, ties, lopsided hearing, caps and
  limits. Plans, conflicts and comparisons all agreed with a separate model, which also tried every
  plan where there were under 3,000. No retuning was needless.
- Surveys built from a plan with no interference: lines, grids, shared rooms and random graphs of up
  to 300 radios. The search found such a plan in all but the densest random graph (100 radios, 8
  channels, 30 neighbors each).
- Odd input: caps and limits of 40 digits, the extremes of every value, nulls, repeated and unknown
  fields, a fourth decimal, a file cut short or given twice, and control characters in names.
- One option changed at a time, on up to 10,000 radios. No limit made a run much more than twice as
  slow.

### For the owner to decide
1. **A capped plan can keep a wider channel, and doesn't point that out.** This is the open question
   in NOTES.md. One radio on 42/80 that's pinned, or left out of `replan`, stays there under
   `--max-width 20`. The run exits with 0 and ends "No plan scores higher." Only its row shows the
   width, so someone who takes a capped plan to mean a capped building would be wrong. Should it be
   a conflict, or get a warning?

2. **A limit that leaves almost nothing to choose still costs a full search.** These runs are on
   10,000 radios, made as test/building.py makes them. The three long ones ran side by side.

   | Run | Time | The same plan from | Time |
   |-|-|-|-|
   | No options | 213 s | | |
   | `--max-retunes 0`, which allows just one plan | 210 s | `"replan": []` | 3 s |
   | `--max-width 40 --max-retunes forced`, with one radio on 42/80 | 254 s | That cap, and that radio alone in `replan` | 2 s |

   That's within the "three times as slow" that the limit's ticket allows, so it isn't counted as a
   bug. But the smallest repair takes minutes, and is only called "the best plan found". Should such
   runs be quick?

3. **The search can miss by a lot on a small survey.** README.md says that it may miss the best
   plan. On 400 random surveys of 5 to 12 radios:
   - `--max-retunes 2` found the best plan in 399. The other had ten radios that all hear each other
     at -50 to -25 dBm. Its plan freed one radio of interference, where the best frees two: +175% in
     average speed, against +444%. Seeds 1 to 9 all found the best.
   - With no limit, another seed, a cap or an unreached limit beat the default plan in 139, by at
     most about 9% in average speed. So when caps are compared, a small difference may be the
     search's luck: one survey of 12 radios got 5% more under `--max-width 40` than with no cap.

   Is that close enough, or should a small survey, which takes under a second, get a longer search?
