# Notes

## Open questions about the spec
1. **Does a channel that only shares an edge with a forbidden range "touch" it?** We say yes, as
   the safer reading. So forbidding 5250 to 5350 MHz also rules out a channel that ends at 5250.
   To keep that channel, start the range at 5250.001.
2. **What if a radio outside the requested change is already in a forbidden range?** It can't move,
   and a plan can't list it there. So we treat it as a broken pin: a conflict, and no plan. The
   same goes if its setting is missing or isn't among the channels, since its range is unknown. The
   alternative is to plan the rest with a warning, so that one stray radio can't block every change.
3. **Which channels can a radio use?** The spec doesn't say, but a 2.4 GHz radio can't take a 5 GHz
   channel, and channel numbers repeat between bands. So channels and radios may name a band, and a
   radio only gets channels of its own band.
4. **Should a channel's range be checked against its width?** We take the range as it's given. So
   if an 80 MHz channel is mistyped as 5170 to 5190, a ban on 5200 to 5250 doesn't rule it out.
   Refusing a range that's narrower than its width would catch that, but would also refuse a table
   of occupied bandwidths, such as 18 MHz for a 20 MHz channel.
5. **How much should retuning a radio cost?** We charge 1% of one radio's speed. So replanning a
   well-planned building can retune a third of its radios to gain under 1% on average. The
   alternative is a higher cost, or an option for it. Until then, `replan` limits what may change.
6. **Which languages do installers call the library from?** We assume Stet. Others can run the
   command with `--json`. The alternative is to export `plan` to Python, C or JavaScript.

## Rules that must always hold
1. No radio in my plan touches a forbidden frequency, with any part of its channel.
2. Radios that I pinned, or didn't ask to change, keep exactly their channel and width.
3. If a pin breaks the rules, I'm told about the conflict and get no plan. If nothing conflicts, I
   get a plan.
4. Every radio gets one channel and width, from those that I supplied.
5. The interference reported for a radio comes from what that radio hears, and from all of it. What
   others hear of it is never averaged in or mirrored.
6. If today's settings are allowed, the plan never scores worse than they do. If just one radio is
   new or has to move, the plan never scores worse than fitting it in and leaving the rest alone.

## Other rules
- A pin wins if `replan` names the same radio. An empty `replan` changes nothing, and just reports
  today's interference.
- Pinned radios that overlap each other aren't a conflict. Their interference is reported.
- A radio that's being replanned may start from any setting, even an unlisted or forbidden one.
- A new width on the same channel number is a change, and costs as much as any other retuning. A
  radio that had no setting is shown as changed, but that costs nothing.
- Channels that only share an edge don't interfere with each other.
- A survey has a mistake if it lists a radio or a band's channel and width twice, if a radio hears
  itself, or if it names a radio that isn't listed. Only the first mistake is reported.
- A part of the building that's out of earshot of the rest, such as a band, is only retuned if that
  raises its own score, or if one of its radios needs a new setting.
- The same survey and options always give the same plan.
