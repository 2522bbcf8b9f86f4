// The terms that the promises in channel_planner.stet are written in. Only claims use these.
import ../channel_planner { Assignment, Plan, Tuning }
import ./choices { is_clear, is_current, may_use, usable_by }
import ./interference { is_measured, is_total_of }
import ./limit { allowance }
import ./scoring { Problem }
import ./survey { Channel, Radio, Survey, Width }

// A radio's interferers are exactly the radios that it hears on an overlapping channel, each with
// its own reading of them. No other radio's readings come into it.
pub spec fn reports_what_it_hears(radio: Radio, given: Assignment, all: [Assignment]) -> Bool {
  (every entry in given.interferers {
    identical(radio.hears.get(entry.source), some(entry.heard_dbm))
  })
    and (every other in all {
      is_listed = any entry in given.interferers { entry.source == other.radio }
      is_listed
        == (radio.hears.has(other.radio)
          and given.channel.range.overlap_khz(other.channel.range) > 0)
    })
}

// Each source is listed once, with the part of its reading that the two channels share, and the
// total is the sum of those entries and of nothing else.
pub spec fn adds_up(given: Assignment, all: [Assignment]) -> Bool {
  given.interferers.all_distinct(entry => entry.source)
    and (every entry in given.interferers {
      any other in all {
        other.radio == entry.source and is_measured(entry, other.channel.range, given.channel.range)
      }
    })
    and is_total_of(given.interference_dbm, given.interferers)
}

pub spec fn is_pinned_on_a_ban(survey: Survey, radio: Radio) -> Bool {
  radio.pinned and any channel in survey.channels {
    channel.band == radio.band
      and radio.current == channel.setting()
      and any banned in survey.forbidden { banned.touches(channel.range) }
  }
}

pub spec fn has_banned_channel(survey: Survey, band: Str) -> Bool {
  any channel in survey.channels { channel.band == band and not is_clear(survey, channel.range) }
}

pub spec fn problem_of(survey: Survey, tuning: Tuning) -> Problem {
  Problem {
    radios: survey.radios,
    choices: survey.radios.map(radio => usable_by(survey, tuning.max_width, radio)),
    client_dbm: tuning.client_dbm,
  }
}

// These channels, one for each radio, keep every rule.
pub spec fn is_lawful(survey: Survey, cap: Width?, channels: [Channel]) -> Bool {
  channels.size == survey.radios.size and every at, radio in survey.radios {
    survey.channels.has(channels[at]) and may_use(survey, cap, radio, channels[at])
  }
}

pub spec fn is_today(survey: Survey, cap: Width?, channels: [Channel]) -> Bool {
  is_lawful(survey, cap, channels)
    and every at, radio in survey.radios { is_current(radio, channels[at]) }
}

// Every radio is on today's setting but one, which has none that it may keep.
pub spec fn is_today_but_for(
  survey: Survey,
  cap: Width?,
  newcomer: Int,
  channels: [Channel],
) -> Bool {
  is_lawful(survey, cap, channels) and every at, radio in survey.radios {
    if at == newcomer {
      every channel in usable_by(survey, cap, radio) { not is_current(radio, channel) }
    } else {
      is_current(radio, channels[at])
    }
  }
}

// These channels retune no more radios than the tuning allows.
pub spec fn keeps_limit(survey: Survey, tuning: Tuning, channels: [Channel]) -> Bool {
  given = tuning.max_retunes else return true
  problem_of(survey, tuning).retunings(channels) <= allowance(given, survey, tuning.max_width)
}

pub spec fn channels_in(plan: Plan) -> [Channel] { plan.assignments.map(given => given.channel) }
