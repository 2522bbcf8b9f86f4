# Notes

## Rules that must always hold
1. No radio in my plan touches a forbidden frequency, with any part of its channel.
2. Radios that I pinned, or didn't ask to change, keep exactly their channel and width.
3. If a pin breaks the rules, I'm told about the conflict and get no plan. If nothing conflicts, I
   get a plan.
4. Every radio gets one channel and width, from those that I supplied.
5. The interference reported for a radio comes from what that radio hears, and from all of it. What
   others hear of it is never averaged in or mirrored.
6. If today's settings are allowed, the plan never scores worse than they do. If just one radio is
   new or has to move, the plan never scores worse than fitting it in and leaving the rest alone.
7. No plan retunes more radios than my limit, and every other rule holds under any limit. The limit
   costs me a plan only when more than that many are forced.
8. Allowing more retunings than the forced ones never gets me a worse score than allowing just
   those.
9. The planner never chooses a channel wider than my cap.
10. A radio's `before` comes from today's settings and its own readings alone, and a figure that
    can't be known is never shown.
11. A survey with a ban that ends below 100 MHz, and a channel from 1,000 MHz up, never gets a plan.
12. A conflict only blames the forbidden ranges if one touches a channel of that radio's band.

## Other rules
- A pin wins if `replan` names the same radio. An empty `replan` changes nothing, and just reports
  today's interference.
- Pinned radios that overlap each other aren't a conflict. Their interference is reported.
- A radio whose band has no listed channel, or no clear one of any width, gets that conflict, and
  not the cap's.
- Channels that only share an edge don't interfere with each other.
- A survey has a mistake if it lists a radio or a band's channel and width twice, if a radio hears
  itself, or if it names a radio that isn't listed. Only the first mistake is reported.
- A `current` of `null` means that the radio is new. A `pinned` or a `replan` of `null` is refused,
  and so is a `replan` that names a radio twice.
- A reading that isn't JSON at all, such as a bare `NaN`, is a syntax error. Its message gives the
  place in the file, and names no radio.
- The number in a limit or a cap is written in digits alone, however many. So `+40` is a bad option,
  and `040` is 40.
- A part of the building that's out of earshot of the rest, such as a band, is only retuned if that
  raises its own score, or if one of its radios needs a new setting.
- A limited plan is called the best within the limit just where every plan would be tried without
  one. A larger survey's is "the best plan found", even under a limit of 0.
- A comparison looks up today's setting in the radio's own band. A radio that hears one on an
  unlisted setting has an unknown `before`, however faint that one is, and whatever its band.
