// The hard rules: which channels each radio may be given, and why one may be given none.
// A `cap` is the widest channel that the planner may choose, or none if any width will do.
import ./spectrum { Range }
import ./survey { Channel, Radio, Setting, Survey, Width, in_band }

pub table Role  | label: Str {
  pinned        | "pinned"
  not_requested | "outside the change"
  free          | "being replanned"
}

// A radio that can't be given any channel without breaking a rule, or the limit on retunings.
pub data Conflict { radio: Text, band: Text, role: Role, cause: Cause }

pub type Cause =
  | no_setting
  | unlisted_setting(Setting)
  | forbidden(channel: Channel, by: Range)
  | no_listed_channel  // Its band has no channels at all.
  | no_clear_channel
  | over_cap(Width)  // Its band has clear channels, but they're all wider than this.
  | over_limit(forced: Size, limit: Size)  // More retunings are forced than the limit allows.

// Every conflict in a survey, in the order of its radios.
pub data Conflicts { all: List<Conflict> }

pub Conflict is Shown {
  fn text(self) -> Text {
    reason = match @cause {
      :no_setting => "it has no current setting to keep"
      :unlisted_setting(setting) => "{setting} isn't among the channels{in_band(@band)}"
      :forbidden(channel, by) =>
        "{channel.setting()} ({channel.range}) touches the forbidden range {by}"
      :no_listed_channel if @band.is_empty() => "no channel is listed without a band"
      :no_listed_channel => "no channel is listed in band {@band}"
      :no_clear_channel => "no channel{in_band(@band)} is clear of the forbidden ranges"
      :over_cap(cap) => "no clear channel is narrow enough{in_band(@band)}: the cap is {cap} MHz"
      :over_limit(forced, limit) => {
        verb = if forced == 1 { "is" } else { "are" }
        "it has to be retuned: {forced} {verb} forced, and the limit is {limit}"
      }
    }

    "{@radio} is {@role.label}, but {reason}"
  }
}

// The rules in the spec's words. The code below never calls these.
pub spec fn must_stay(survey: Survey, radio: Radio) -> Bool {
  radio.pinned or (survey.replan is some(names) and not names.has(radio.name))
}

pub spec fn is_clear(survey: Survey, range: Range) -> Bool {
  every banned in survey.forbidden { range.high < banned.low or banned.high < range.low }
}

pub spec fn is_current(radio: Radio, channel: Channel) -> Bool {
  radio.current is some(now) and now.channel == channel.number and now.width == channel.width
}

spec fn is_too_wide(width: Width, cap: Width?) -> Bool { cap is some(most) and width > most }

// The planner doesn't choose the channel of a radio that has to stay, so the cap leaves it alone.
pub spec fn may_use(survey: Survey, cap: Width?, radio: Radio, channel: Channel) -> Bool {
  channel.band == radio.band
    and is_clear(survey, channel.range)
    and (is_current(radio, channel) or not must_stay(survey, radio))
    and (must_stay(survey, radio) or not is_too_wide(channel.width, cap))
}

pub spec fn usable_by(survey: Survey, cap: Width?, radio: Radio) -> [Channel] {
  survey.channels.filter(channel => may_use(survey, cap, radio, channel))
}

pub spec fn is_stuck(survey: Survey, cap: Width?, radio: Radio) -> Bool {
  every channel in survey.channels { not may_use(survey, cap, radio, channel) }
}

spec fn is_role_of(survey: Survey, radio: Radio, role: Role) -> Bool {
  (role == :pinned) == radio.pinned and (role != :free) == must_stay(survey, radio)
}

spec fn is_true_of(survey: Survey, cap: Width?, radio: Radio, cause: Cause) -> Bool {
  match cause {
    :no_setting => must_stay(survey, radio) and radio.current is none
    :unlisted_setting(setting) => must_stay(survey, radio)
      and radio.current == setting
      and (every channel in survey.channels {
        channel.band != radio.band or not is_current(radio, channel)
      })
    :forbidden(channel, by) => must_stay(survey, radio)
      and survey.channels.has(channel)
      and channel.band == radio.band
      and is_current(radio, channel)
      and survey.forbidden.has(by)
      and max(by.low, channel.range.low) <= min(by.high, channel.range.high)
    :no_listed_channel => not must_stay(survey, radio)
      and (every channel in survey.channels { channel.band != radio.band })
    :no_clear_channel => not must_stay(survey, radio)
      and (any channel in survey.channels { channel.band == radio.band })
      and (every channel in survey.channels {
        channel.band != radio.band or not is_clear(survey, channel.range)
      })
    :over_cap(most) => not must_stay(survey, radio)
      and cap == most
      and (any channel in survey.channels {
        channel.band == radio.band and is_clear(survey, channel.range)
      })
      and (every channel in survey.channels {
        channel.band != radio.band or not is_clear(survey, channel.range) or channel.width > most
      })
    :over_limit(_, _) => false  // The limit has nothing to do with a radio that's stuck.
  }
}

spec fn describes(survey: Survey, cap: Width?, radio: Radio, conflict: Conflict) -> Bool {
  conflict.radio == radio.name
    and conflict.band == radio.band
    and is_role_of(survey, radio, conflict.role)
    and is_true_of(survey, cap, radio, conflict.cause)
}

// There's one conflict for each of these radios that's stuck, in order, and what it says is true.
pub spec fn lists_stuck(
  survey: Survey,
  cap: Width?,
  radios: [Radio],
  conflicts: [Conflict],
) -> Bool {
  stuck = radios.filter(radio => is_stuck(survey, cap, radio))
  conflicts.size == stuck.size
    and every at, radio in stuck { describes(survey, cap, radio, conflicts[at]) }
}

// A cap rules nothing out for a radio that has to stay, or if every listed channel fits it.
pub proof fn cap_only_rules_out_wider(survey: Survey, cap: Width, radio: Radio) {
  require must_stay(survey, radio) or every channel in survey.channels { channel.width <= cap }
  claim usable_by(survey, cap, radio) == usable_by(survey, none, radio)
}

// A pin wins over a request to replan the same radio.
pub fn role_of(survey: Survey, radio: Radio) -> Role {
  claim is_role_of(survey, radio, result)

  if radio.pinned { return :pinned }
  if survey.replan is some(names) and not names.has(radio.name) { :not_requested } else { :free }
}

// Returns the channels that each radio may be given. A radio that has to stay gets only its own.
pub fn for_each_radio(survey: Survey, cap: Width?) -> List<List<Channel>> {
  claim fails == any radio in survey.radios { is_stuck(survey, cap, radio) }
  claim if fails Conflicts(found) { lists_stuck(survey, cap, survey.radios, found.all) }
  claim if succeeds {
    result == survey.radios.map(radio => usable_by(survey, cap, radio))
  }

  all = survey.radios.map(radio => allowed_channels(survey, cap, radio))
  var conflicts = List<Conflict>()
  for at, radio in survey.radios {
    invariant lists_stuck(survey, cap, survey.radios[..at], conflicts)

    prove all[at].is_empty() == is_stuck(survey, cap, radio)
    if all[at].is_empty() { conflicts.push(explain(survey, cap, radio)) }
  }

  if not conflicts.is_empty() { fail Conflicts { all: conflicts } }
  all
}

pub fn allowed_channels(survey: Survey, cap: Width?, radio: Radio) -> List<Channel> {
  claim result == usable_by(survey, cap, radio)

  is_free = role_of(survey, radio) == :free
  widest = cap else Int.max_value()
  survey.channels.filter(channel => {
    channel.band == radio.band
      and (if is_free { channel.width <= widest } else { radio.is_on(channel) })
      and not survey.forbidden.any(banned => banned.touches(channel.range))
  })
}

// Says why a radio has no allowed channel.
fn explain(survey: Survey, cap: Width?, radio: Radio) -> Conflict {
  proved require is_stuck(survey, cap, radio)
  claim describes(survey, cap, radio, result)

  role = role_of(survey, radio)
  cause = if role == :free {
    why_it_cannot_move(survey, cap, radio)
  } else {
    why_it_cannot_stay(survey, radio)
  }

  Conflict { radio: radio.name, band: radio.band, role, cause }
}

// The bans or the cap are only to blame if the radio would have a channel without them.
fn why_it_cannot_move(survey: Survey, cap: Width?, radio: Radio) -> Cause {
  if not survey.channels.any(channel => channel.band == radio.band) { return :no_listed_channel }
  most = cap else return :no_clear_channel
  if allowed_channels(survey, none, radio).is_empty() { :no_clear_channel } else { :over_cap(most) }
}

fn why_it_cannot_stay(survey: Survey, radio: Radio) -> Cause {
  setting = radio.current else return :no_setting
  channel = survey.listed_channel(radio) else return :unlisted_setting(setting)
  banned = survey.forbidden.first_where(range => range.touches(channel.range))
    else panic("a listed setting is only refused for touching a forbidden range")
  :forbidden(channel: channel, by: banned)
}
