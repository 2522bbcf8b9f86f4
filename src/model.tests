// A slow, plain version of the README's rules and score, which calls none of the planner's code,
// and random surveys to compare the two on.
import random
import ./samples { range }
import ./spectrum { Range }
import ./survey { Channel, Radio, Setting, Survey, Width }

fn mhz(channel: Channel) -> (F64, F64) {
  (F64(channel.range.low.units) / 1000.0, F64(channel.range.high.units) / 1000.0)
}

pub fn mw(dbm: F64) -> F64 { F64(10).pow(dbm / 10.0) }

pub fn is_on(radio: Radio, channel: Channel) -> Bool {
  radio.current == Setting { channel: channel.number, width: channel.width }
}

pub fn retunings(survey: Survey, plan: [Channel]) -> Int {
  var count = 0
  for at, radio in survey.radios {
    if radio.current is not none and not is_on(radio, plan[at]) { count += 1 }
  }

  count
}

fn is_over(channel: Channel, cap: Width?) -> Bool { cap is some(most) and channel.width > most }

pub fn allowed(survey: Survey, radio: Radio, cap: Width? = none) -> List<Channel> {
  is_requested = survey.replan.map(names => names.has(radio.name)) else true
  survey.channels.filter(channel => {
    is_banned = survey.forbidden.any(ban => {
      max(ban.low, channel.range.low) <= min(ban.high, channel.range.high)
    })

    may_move = is_requested and not radio.pinned
    if may_move and is_over(channel, cap) { return false }
    channel.band == radio.band and not is_banned and (may_move or is_on(radio, channel))
  })
}

// The channel that a radio is on today, forbidden or not, if it's listed.
pub fn today(survey: Survey, radio: Radio) -> Channel? {
  survey.channels.first_where(channel => channel.band == radio.band and is_on(radio, channel))
}

pub fn is_forced(survey: Survey, radio: Radio, cap: Width? = none) -> Bool {
  is_requested = survey.replan.map(names => names.has(radio.name)) else true
  if radio.pinned or not is_requested or radio.current is none { return false }
  channel = today(survey, radio) else return true
  if is_over(channel, cap) { return true }
  survey.forbidden.any(ban => max(ban.low, channel.range.low) <= min(ban.high, channel.range.high))
}

pub fn forced_names(survey: Survey, cap: Width? = none) -> List<Text> {
  survey.radios.filter(radio => is_forced(survey, radio, cap)).map(radio => radio.name)
}

pub fn interference_mw(survey: Survey, plan: [Channel], listener: Size) -> F64 {
  (own_low, own_high) = mhz(plan[listener])
  var total = 0.0
  for at, source in survey.radios {
    dbm = survey.radios[listener].hears.get(source.name) else continue
    (low, high) = mhz(plan[at])
    total += mw(dbm) * max(0.0, min(high, own_high) - max(low, own_low)) / (high - low)
  }

  total
}

// A radio's interference today, or none if it can't be known.
pub fn interference_today_mw(survey: Survey, listener: Radio) -> F64? {
  var radios = [listener] + survey.radios.filter(other => {
    other.current is not none and listener.hears.has(other.name)
  })

  var channels = List<Channel>()
  for radio in radios { channels.push(try today(survey, radio)) }
  interference_mw(Survey { ..survey, radios }, channels, 0)
}

pub fn speed(width: Int, interference: F64, client_dbm: F64) -> F64 {
  F64(width) * (mw(client_dbm) / (mw(-95.0) * F64(width) / 20.0 + interference)).log1p()
}

pub fn score(survey: Survey, plan: [Channel], client_dbm: F64 = -60.0) -> F64 {
  var total = 0.0
  for at, radio in survey.radios {
    total += speed(plan[at].width, interference_mw(survey, plan, at), client_dbm).ln()
    if radio.current is not none and not is_on(radio, plan[at]) { total -= 0.01 }
  }

  total
}

// The planner rounds each power to an attowatt, which is 3.2 millionths of the noise in 20 MHz,
// so its scores can differ from the model's by about this much for each reading.
pub fn tolerance(survey: Survey) -> F64 {
  4e-6 * F64(1 + survey.radios.sum(radio => radio.hears.size))
}

// Channels overlap in part or share edges, hearing is lopsided, and nothing is forbidden or pinned.
// Each width has its own numbering, so a number alone doesn't name a channel.
pub fn open_survey(edit rng: random.Rng, radio_count: Size, channel_count: Size) -> Survey {
  var channels = List<Channel>(), radios = List<Radio>()
  for _ in 0..channel_count {
    (low, width) = (5000 + 10 * rng.below(10), 20 << rng.below(3))
    number = channels.count(earlier => earlier.width == width)
    channels.push(Channel { number, width, range: range(low, low + width) })
  }

  for at in 0..radio_count {
    var radio = Radio { name: "ap{at}" }
    if rng.chance(0.9) { radio.current = channels[rng.below(channel_count)].setting() }
    for other in 0..radio_count {
      if other != at and rng.chance(0.6) { radio.hears["ap{other}"] = -100.0 + 60.0 * rng.float() }
    }

    radios.push(radio)
  }

  Survey { channels, forbidden: [], radios }
}

// The same, with some bans, pins, a second band and a partial change. Many of these conflict.
pub fn ruled_survey(edit rng: random.Rng, radio_count: Size, channel_count: Size) -> Survey {
  var survey = open_survey(edit rng, radio_count, channel_count), requested = Set<Text>()
  for _ in 0..rng.below(3) {
    low = 4980 + 5 * rng.below(44)
    survey.forbidden.push(range(low, low + 5 * rng.below(3)))
  }

  survey.channels.push(Channel { ..survey.channels[0], band: "other", range: range(5100, 5120) })
  for edit radio in survey.radios {
    radio.pinned = rng.chance(0.2)
    if rng.chance(0.1) { radio.band = "other" }
    if rng.chance(0.7) { requested.add(radio.name) }
  }

  if rng.chance(0.5) { survey.replan = requested }
  survey
}

// A survey with bans, pins, two bands and often a partial change, in which every radio's current
// setting is allowed. Both bands use the same numbers, for different ranges.
pub fn lawful_survey(edit rng: random.Rng, radio_count: Size) -> Survey {
  var survey = ruled_survey(edit rng, radio_count, 6)
  for at in 1..4 {
    survey.channels.push(Channel { ..survey.channels[at], band: "other", range: low_range(at) })
  }

  // No ban reaches this far, so each band has a clear channel.
  survey.channels.push(Channel { number: 99, width: 20, range: range(6000, 6020) })
  for at in 0..radio_count {
    radio = survey.radios[at]
    clear = allowed(Survey { ..survey, replan: none }, Radio { ..radio, pinned: false })
    survey.radios[at].current = clear[rng.below(clear.size)].setting()
  }

  survey
}

// The same, but some radios are new, and some are on a setting that's unlisted or may be forbidden.
pub fn upset_survey(edit rng: random.Rng, radio_count: Size) -> Survey {
  var survey = lawful_survey(edit rng, radio_count)
  for at in 0..radio_count {
    given = survey.radios[at]
    if allowed(survey, Radio { ..given, current: none }).is_empty() { continue }
    match rng.below(6) {
      0 => survey.radios[at].current = none
      1 => survey.radios[at].current = Setting { channel: 77, width: 20 }
      2 => survey.radios[at].current = survey.channels[rng.below(6)].setting()
      else => {}
    }
  }

  survey
}

fn low_range(at: Int) -> Range { range(2400 + 10 * at, 2422 + 10 * at) }

// The highest score of all the plans that begin with `chosen`, and keep the limit and the cap.
pub fn best_score(
  survey: Survey,
  limit: Int = Int.max_value(),
  cap: Width? = none,
  chosen: [Channel] = [],
) -> F64 {
  radio = survey.radios.get(chosen.size) else {
    return if retunings(survey, chosen) <= limit { score(survey, chosen) } else { -F64.infinity() }
  }

  var best = -F64.infinity()
  for channel in allowed(survey, radio, cap) {
    best = max(best, best_score(survey, limit, cap, chosen + [channel]))
  }

  best
}
