// What the installer supplies: the channels, the local rules, the radios and what each one hears.
import json { Json }
import ./spectrum { Range }

// A received power. The limits are far beyond any real reading, and catch a missing minus sign.
pub type Dbm = F64 where -200.0 <= it <= 30.0, "must be from -200 to 30 dBm"

// A channel's nominal width in MHz, which decides how much data it carries.
pub type Width = Int where it >= 1

pub type Name = Text where not it.is_empty(), "can't be blank"

// What's entered into an access point.
pub data Setting { channel: Int, width: Width }

// The frequencies that a radio of this band occupies when it has this channel and width.
pub data Channel { band: Text = "", number: Int, width: Width, range: Range }
  where range.low < range.high, "a channel's range can't be empty"

pub data Radio {
  name: Name,
  band: Text = "",
  current: Setting? = none,  // A new radio has no setting yet.
  pinned: Bool = false,
  hears: Map<Text, Dbm> = Map(),  // How strongly this radio receives each of the others.
}

pub data Survey {
  channels: List<Channel>,
  forbidden: List<Range>,  // This has no default, so that the rules can't be left out by accident.
  radios: List<Radio>,
  replan: Set<Text>? = none,  // The radios to change. None means all of them.
}

pub Setting is Json
pub Channel is Json { number as "channel" }

// A null in place of an empty `replan` must not be taken as a request to change every radio.
pub Survey is Json { null_is_none = false }

// A mistake that leaves the survey without one clear meaning.
pub type Mistake =
  | repeated_channel(Channel)
  | repeated_radio(Text)
  | hears_itself(Text)
  | hears_unknown(listener: Text, source: Text)
  | replans_unknown(Text)
  | ban_too_low(Range)  // It's so far below the channels that it was probably typed in GHz.

pub Mistake is Shown {
  fn text(self) -> Text {
    match self {
      :repeated_channel(channel) => "{channel.setting()}{in_band(channel.band)} is listed twice"
      :repeated_radio(name) => "two radios are named {name}"
      :hears_itself(name) => "{name} hears itself"
      :hears_unknown(listener, source) => "{listener} hears {source}, which isn't among the radios"
      :replans_unknown(name) => "replan names {name}, which isn't among the radios"
      :ban_too_low(range) =>
        "the forbidden range {range} ends below 100 MHz: frequencies are in MHz"
    }
  }
}

pub Setting is Shown {
  fn text(self) -> Text { "channel {@channel} at {@width} MHz" }
}

// The words that name a band in a message, if it has a name.
pub fn in_band(band: Str) -> Text {
  if band.is_empty() { "" } else { " in band {band}" }
}

pub fn Channel.setting(self) -> Setting { Setting { channel: @number, width: @width } }

// Whether the channel has the radio's setting today. This doesn't look at their bands.
internal fn Radio.is_on(self, channel: Channel) -> Bool { @current == channel.setting() }

// The channel that a radio is on today, unless it's new or its band doesn't list its setting.
internal fn Survey.listed_channel(self, radio: Radio) -> Channel? {
  @channels.first_where(channel => channel.band == radio.band and radio.is_on(channel))
}

// Reads a survey file. Unknown fields are refused, since a misspelled "pinned" would free a radio.
pub fn Survey.from_json(text: [u8]) -> Survey fails json.Error {
  json.decode_strict<Survey>(text) catch e {
    source = misread_source(text, e) else fail e
    fail json.Error { ..e, reason: "the reading of {source} {e.reason}" }
  }
}

// The radio that's heard, if the error is in a reading. The error's message hides that name, and
// its `path` has it cut short and still escaped, so it's read from the text before the value.
fn misread_source(text: [u8], error: json.Error) -> Text? {
  if not error.logged_path().contains(".hears.*") { return none }

  // Any quote inside the name follows a backslash.
  close = try text[..try error.offset].find_last('"')
  var open = try text[..close].find_last('"')
  while text[..open].ends_with(`\`) { open = try text[..open].find_last('"') }
  json.unquote(try text[open..close + 1].utf8())
}

spec fn has_name(radios: [Radio], name: Str) -> Bool {
  any radio in radios { radio.name == name }
}

pub spec fn has_distinct_names(radios: [Radio]) -> Bool {
  every later in 0..radios.size {
    every earlier in 0..later { radios[earlier].name != radios[later].name }
  }
}

spec fn has_distinct_settings(channels: [Channel]) -> Bool {
  every later in 0..channels.size {
    every earlier in 0..later {
      (a, b) = (channels[earlier], channels[later])
      a.band != b.band or a.number != b.number or a.width != b.width
    }
  }
}

spec fn hears_only_others(radios: [Radio], radio: Radio) -> Bool {
  every source, _ in radio.hears { source != radio.name and has_name(radios, source) }
}

spec fn has_bans_in_mhz(survey: Survey) -> Bool {
  (every channel in survey.channels { channel.range.low < 1000 })
    or (every banned in survey.forbidden { banned.high >= 100 })
}

pub spec fn Survey.is_valid(self) -> Bool {
  has_distinct_settings(@channels)
    and has_distinct_names(@radios)
    and (every radio in @radios { hears_only_others(@radios, radio) })
    and (if @replan is some(names) {
      every name in names { has_name(@radios, name) }
    })
    and has_bans_in_mhz(self)
}

// Fails with the survey's first mistake, if it has any.
pub fn Survey.validate(self) fails Mistake {
  claim succeeds == @is_valid()

  check_channels(@channels)
  names = distinct_names(@radios)
  check_readings(@radios, names)
  if @replan is some(requested) {
    for name in requested {
      if not names.has(name) { fail Mistake.replans_unknown(name) }
    }
  }

  check_bans(self)
}

fn check_readings(radios: [Radio], names: Set<Text>) {
  proved require every name: Text { names.has(name) == has_name(radios, name) }
  claim succeeds == every radio in radios { hears_only_others(radios, radio) }

  for radio in radios {
    for source, _ in radio.hears {
      if source == radio.name { fail Mistake.hears_itself(source) }
      if not names.has(source) {
        fail Mistake.hears_unknown(listener: radio.name, source: source)
      }
    }
  }
}

// A ban that's typed in GHz would ban nothing. Its unit isn't guessed, since a wrong guess would
// be just as silent.
fn check_bans(survey: Survey) {
  claim succeeds == has_bans_in_mhz(survey)

  if not survey.channels.any(channel => channel.range.low >= 1000) { return }
  if survey.forbidden.first_where(range => range.high < 100) is some(range) {
    fail Mistake.ban_too_low(range)
  }
}

// A setting with two ranges could be allowed by one of them and forbidden by the other.
fn check_channels(channels: [Channel]) {
  claim succeeds == has_distinct_settings(channels)

  var seen = Set<(Text, Setting)>()
  for at, channel in channels {
    invariant every band: Text, setting: Setting {
      seen.has((band, setting)) == any earlier in 0..at {
        channels[earlier].band == band and channels[earlier].setting() == setting
      }
    }

    key = (channel.band, channel.setting())
    if seen.has(key) { fail Mistake.repeated_channel(channel) }
    seen.add(key)
  }
}

fn distinct_names(radios: [Radio]) -> Set<Text> {
  claim succeeds == has_distinct_names(radios)
  claim if succeeds {
    every name: Text { result.has(name) == has_name(radios, name) }
  }

  var names = Set<Text>()
  for radio in radios {
    if names.has(radio.name) { fail Mistake.repeated_radio(radio.name) }
    names.add(radio.name)
  }

  names
}
