// Sets a plan beside today's settings, to show which changes are needed and what they buy.
import ./board
import ./choices { is_current }
import ./interference { Interferer, is_measured, is_total_of }
import ./limit { is_forced, must_retune }
import ./spectrum { Range }
import ./survey { Channel, Dbm, Radio, Setting, Survey, Width }

pub type Status =
  | kept
  | new     // It had no setting.
  | forced  // Its setting is forbidden, unlisted or wider than the cap.
  | chosen  // It's retuned for any other reason.

// A radio's interference today.
pub type Before =
  | unknown  // It's new, or it or a radio that it hears is on an unlisted setting.
  | quiet    // Nothing that it hears overlaps its channel.
  | dbm(F64)

pub data Change {
  radio: Text,
  status: Status,
  was: Setting?,  // This is none for a new radio.
  now: Setting,
  before: Before,
  after_dbm: F64?,    // This is none if nothing that the radio hears overlaps its new channel.
  speed_ratio: F64?,  // Its estimated speed in the plan over today's. It's unknown if `before` is.
}

// The rules in the owner's words. The code below never calls these.
spec fn is_on_today(survey: Survey, name: Str, range: Range) -> Bool {
  any radio in survey.radios {
    radio.name == name and any channel in survey.channels {
      channel.band == radio.band and is_current(radio, channel) and channel.range == range
    }
  }
}

spec fn is_unlisted(survey: Survey, name: Str) -> Bool {
  any radio in survey.radios {
    radio.name == name and radio.current is not none and every channel in survey.channels {
      channel.band != radio.band or not is_current(radio, channel)
    }
  }
}

spec fn is_unknowable(survey: Survey, radio: Radio) -> Bool {
  radio.current is none
    or is_unlisted(survey, radio.name)
    or any source, _ in radio.hears { is_unlisted(survey, source) }
}

// There's one entry for each radio that this one hears on a range that overlaps its own today, with
// its own reading, and there's no other.
spec fn is_heard_today(survey: Survey, radio: Radio, own: Range, entries: [Interferer]) -> Bool {
  is_on_today(survey, radio.name, own)
    and entries.all_distinct(entry => entry.source)
    and (every entry in entries {
      identical(radio.hears.get(entry.source), some(entry.heard_dbm)) and any range: Range {
        is_on_today(survey, entry.source, range)
          and own.overlap_khz(range) > 0
          and is_measured(entry, range, own)
      }
    })
    and (every source: Text, range: Range {
      if radio.hears.has(source)
          and is_on_today(survey, source, range)
          and own.overlap_khz(range) > 0 {
        any entry in entries { entry.source == source }
      }
    })
}

spec fn is_before_of(survey: Survey, radio: Radio, before: Before) -> Bool {
  opaque

  if before is :unknown { return is_unknowable(survey, radio) }
  total: F64? = if before is :dbm(dbm) { dbm } else { none }
  not is_unknowable(survey, radio) and any own: Range, entries: List<Interferer> {
    is_heard_today(survey, radio, own, entries) and is_total_of(total, entries)
  }
}

pub spec fn is_change_of(
  survey: Survey,
  cap: Width?,
  radio: Radio,
  channel: Channel,
  change: Change,
) -> Bool {
  change.radio == radio.name
    and change.was == radio.current
    and change.now.channel == channel.number
    and change.now.width == channel.width
    and (change.status == :new) == (radio.current is none)
    and (change.status == :kept) == is_current(radio, channel)
    and (change.status == :forced) == is_forced(survey, cap, radio)
    and is_before_of(survey, radio, change.before)
    and (change.speed_ratio is none) == is_unknowable(survey, radio)
}

// Where the radios are today. A new radio is silent, so it's in neither field.
pub type Today { ranges: Map<Text, Range>, unlisted: Set<Text> }

pub spec fn Today.describes(self, survey: Survey) -> Bool {
  (every name: Text, range: Range {
    (@ranges.get(name) == range) == is_on_today(survey, name, range)
  })
    and (every name: Text { @unlisted.has(name) == is_unlisted(survey, name) })
    and (every radio in survey.radios {
      (radio.current is not none) == (@ranges.has(radio.name) or @unlisted.has(radio.name))
        and not (@ranges.has(radio.name) and @unlisted.has(radio.name))
    })
}

pub fn Today.new(survey: Survey) -> Today {
  proved require survey.is_valid()
  claim result.describes(survey)

  var today = Today { ranges: Map(), unlisted: Set() }
  for radio in survey.radios {
    if radio.current is none { continue }
    match survey.listed_channel(radio) {
      some(channel) => today.ranges[radio.name] = channel.range
      none => today.unlisted.add(radio.name)
    }
  }

  today
}

fn Today.interference(self, radio: Radio, survey: ProofOnly<Survey>) -> Before {
  proved require @describes(survey) and survey.radios.any(each => identical(each, radio))
  claim is_before_of(survey, radio, result) and (result is :unknown) == is_unknowable(survey, radio)

  own = @ranges.get(radio.name) else return :unknown
  if radio.hears.any((source, _) => @unlisted.has(source)) { return :unknown }

  on_air = radio.hears.filter((source, _) => @ranges.has(source))
  entries = interference.interferers(on_air, own, @ranges)
  prove is_heard_today(survey, radio, own, entries)
  if interference.total_dbm(entries) is some(dbm) { :dbm(dbm) } else { :quiet }
}

// Describes one radio's move to this channel, on which it has this interference.
pub fn change_of(
  survey: Survey,
  cap: Width?,
  today: Today,
  radio: Radio,
  channel: Channel,
  after_dbm: F64?,
  client_dbm: Dbm,
) -> Change {
  proved require today.describes(survey) and survey.radios.any(each => identical(each, radio))
  proved require survey.channels.has(channel) and choices.may_use(survey, cap, radio, channel)
  claim is_change_of(survey, cap, radio, channel, result) and identical(result.after_dbm, after_dbm)

  before = today.interference(radio, proof_only(survey))
  speed = speed_of(channel.width, after_dbm, client_dbm)
  Change {
    radio: radio.name,
    status: status_of(survey, cap, radio, channel),
    was: radio.current,
    now: channel.setting(),
    before,
    after_dbm,
    speed_ratio: speed_today(radio, before, client_dbm).map(was => speed / was),
  }
}

fn status_of(survey: Survey, cap: Width?, radio: Radio, channel: Channel) -> Status {
  if radio.current is none { return :new }
  if radio.is_on(channel) { return :kept }
  if must_retune(survey, cap, radio) { :forced } else { :chosen }
}

fn speed_today(radio: Radio, before: Before, client_dbm: Dbm) -> F64? {
  width = (try radio.current).width
  match before {
    :unknown => none
    :quiet => speed_of(width, none, client_dbm)
    :dbm(dbm) => speed_of(width, dbm, client_dbm)
  }
}

fn speed_of(width: Width, interference_dbm: F64?, client_dbm: Dbm) -> F64 {
  heard = interference_dbm.map(dbm => board.attowatts(dbm)) else 0.0
  board.speed(board.attowatts(client_dbm), width, heard)
}
