// Sets a plan beside today's settings, to show which changes are needed and what they buy.
import ./board
import ./interference
import ./limit { must_retune }
import ./spectrum { Range }
import ./survey { Channel, Dbm, Radio, Setting, Survey, Width }

pub type Status =
  | kept
  | new     // It had no setting.
  | forced  // Its setting is forbidden or unlisted.
  | chosen  // It's retuned for any other reason.

// A radio's interference today.
pub type Before =
  | unknown  // It's new, or it or a radio that it hears is on an unlisted setting.
  | quiet    // Nothing that it hears overlaps its channel.
  | dbm(F64)

pub data Change {
  radio: Text,
  status: Status,
  was: Setting?,  // This is none for a new radio.
  now: Setting,
  before: Before,
  after_dbm: F64?,    // This is none if nothing that the radio hears overlaps its new channel.
  speed_ratio: F64?,  // Its estimated speed in the plan over today's. It's unknown if `before` is.
}

// Where the radios are today. A new radio is silent, so it's in neither field.
pub type Today { ranges: Map<Text, Range>, unlisted: Set<Text> }

pub fn Today.new(survey: Survey) -> Today {
  var today = Today { ranges: Map(), unlisted: Set() }
  for radio in survey.radios {
    setting = radio.current else continue
    match survey.channels.first_where(
      each => each.band == radio.band and each.setting() == setting
    ) {
      some(channel) => today.ranges[radio.name] = channel.range
      none => today.unlisted.add(radio.name)
    }
  }

  today
}

fn Today.interference(self, radio: Radio) -> Before {
  own = @ranges.get(radio.name) else return :unknown
  if radio.hears.any((source, _) => @unlisted.has(source)) { return :unknown }

  on_air = radio.hears.filter((source, _) => @ranges.has(source))
  :dbm(interference.total_dbm(interference.interferers(on_air, own, @ranges)) else return :quiet)
}

// Describes one radio's move to this channel, on which it has this interference.
pub fn change_of(
  survey: Survey,
  today: Today,
  radio: Radio,
  channel: Channel,
  after_dbm: F64?,
  client_dbm: Dbm,
) -> Change {
  before = today.interference(radio)
  speed = speed_of(channel.width, after_dbm, client_dbm)
  Change {
    radio: radio.name,
    status: status_of(survey, radio, channel),
    was: radio.current,
    now: channel.setting(),
    before,
    after_dbm,
    speed_ratio: speed_today(radio, before, client_dbm).map(was => speed / was),
  }
}

fn status_of(survey: Survey, radio: Radio, channel: Channel) -> Status {
  setting = radio.current else return :new
  if setting == channel.setting() { return :kept }
  if must_retune(survey, radio) { :forced } else { :chosen }
}

fn speed_today(radio: Radio, before: Before, client_dbm: Dbm) -> F64? {
  width = (try radio.current).width
  match before {
    :unknown => none
    :quiet => speed_of(width, none, client_dbm)
    :dbm(dbm) => speed_of(width, dbm, client_dbm)
  }
}

fn speed_of(width: Width, interference_dbm: F64?, client_dbm: Dbm) -> F64 {
  heard = interference_dbm.map(dbm => board.attowatts(dbm)) else 0.0
  board.speed(board.attowatts(client_dbm), width, heard)
}
