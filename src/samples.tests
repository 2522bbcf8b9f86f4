// Small surveys that the tests share.
import ./spectrum { Mhz, Range }
import ./survey { Channel, Dbm, Radio, Setting, Survey }

pub fn range(low: Int, high: Int) -> Range {
  Range { low: Mhz.units(low * 1000), high: Mhz.units(high * 1000) }
}

// The Wi-Fi channel that's centered on this number in the 5 GHz band.
pub fn channel(number: Int, width: Int) -> Channel {
  center = 5000 + 5 * number
  Channel { number, width, range: range(center - width / 2, center + width / 2) }
}

// This many 20 MHz channels side by side: 36, 40 and so on.
pub fn narrow_channels(count: Size) -> List<Channel> {
  List.filled_by(count, at => channel(36 + 4 * at, 20))
}

// A survey of 5170 to 5250 MHz, as four 20 MHz channels, two of 40 and one of 80.
pub fn survey_of(radios: [Radio], forbidden: [Range] = []) -> Survey {
  settings = [(36, 20), (40, 20), (44, 20), (48, 20), (38, 40), (46, 40), (42, 80)]
  channels = settings.map(((number, width)) => channel(number, width))
  Survey { channels, forbidden: copy forbidden, radios: copy radios }
}

// Two channels that don't overlap, 36 and 40.
pub fn narrow_survey(radios: [Radio]) -> Survey {
  Survey { ..survey_of(radios), channels: narrow_channels(2) }
}

// The same, and channel 44, which is forbidden.
pub fn survey_with_ban(radios: [Radio]) -> Survey {
  Survey { ..survey_of(radios, [range(5215, 5220)]), channels: narrow_channels(3) }
}

// One channel of each width, all from 5170 MHz: 36/20, 38/40 and 42/80.
pub fn nested_survey(radios: [Radio], more: [Channel] = [], forbidden: [Range] = []) -> Survey {
  channels = [channel(36, 20), channel(38, 40), channel(42, 80)]
  Survey { ..survey_of(radios, forbidden), channels: channels + more }
}

// The spectrum of `survey_of`, with each wide channel named by its primary, as many installers do.
// So each of 36, 40, 44 and 48 is listed at 20, 40 and 80 MHz.
pub fn survey_by_primary(radios: [Radio], forbidden: [Range] = []) -> Survey {
  var channels = List<Channel>()
  for at, number in [36, 40, 44, 48] {
    for width in [20, 40, 80] {
      low = 5170 + 20 * at / width * width
      channels.push(Channel { number, width, range: range(low, low + width) })
    }
  }

  Survey { ..survey_of(radios, forbidden), channels }
}

// It has a radio of each kind: forced by a ban, kept, new, unlisted, and hearing an unlisted one.
pub fn mixed_survey() -> Survey {
  survey_with_ban([
    radio_on("a", 44, 20, [("b", -50.0), ("p", -70.0)]),
    radio_on("b", 44, 20, [("p", -70.0)]),
    pinned("p", 36, 20, [("n", -70.0), ("a", -80.0)]),
    radio("n", [("a", -60.0)]),
    radio_on("u", 99, 20, [("p", -70.0)]),
    pinned("k", 36, 20, [("u", -60.0)]),
  ])
}

// Radios r0, r1 and so on stand in a row, and take channels 36, 40 and so on in turn. Each hears as
// far as it can without hearing its own channel. The first `new_count` have no setting.
pub fn corridor(radio_count: Size, channel_count: Size, new_count: Size) -> Survey {
  var radios = List.filled_by(radio_count, at => {
    var hears = List<(Text, Dbm)>()
    for other in 0..radio_count {
      if 0 < (at - other).abs() < channel_count { hears.push(("r{other}", -55.0)) }
    }

    radio_on("r{at}", 36 + 4 * (at % channel_count), 20, hears)
  })

  for edit added in radios[..new_count] { added.current = none }
  Survey { channels: narrow_channels(channel_count), forbidden: [], radios }
}

// Each room has two radios that hear each other, on channels 36 and 40.
pub fn quiet_rooms(count: Size) -> List<Radio> {
  var radios = List<Radio>()
  for at in 0..count {
    radios.push(radio_on("left{at}", 36, 20, [("right{at}", -50.0)]))
    radios.push(radio_on("right{at}", 40, 20, [("left{at}", -50.0)]))
  }

  radios
}

// Pairs of radios on channel 36, in which each hears its partner this strongly.
pub fn pairs(readings: [Dbm]) -> List<Radio> {
  var radios = List<Radio>()
  for at, dbm in readings {
    radios.push(radio_on("a{at + 1}", 36, 20, [("b{at + 1}", dbm)]))
    radios.push(radio_on("b{at + 1}", 36, 20, [("a{at + 1}", dbm)]))
  }

  radios
}

// a and b gain much by swapping, and each loses by moving alone.
pub fn crossed() -> List<Radio> {
  [
    radio_on("a", 36, 20, [("b", -40.0), ("p", -60.0)]),
    radio_on("b", 40, 20, [("a", -40.0), ("q", -60.0)]),
    pinned("p", 36, 20),
    pinned("q", 40, 20),
  ]
}

pub fn radio(name: Str, hears: [(Text, Dbm)] = []) -> Radio {
  Radio { name, hears: Map.of_pairs(hears) }
}

pub fn radio_on(name: Str, number: Int, width: Int, hears: [(Text, Dbm)] = []) -> Radio {
  Radio { ..radio(name, hears), current: Setting { channel: number, width } }
}

pub fn pinned(name: Str, number: Int, width: Int, hears: [(Text, Dbm)] = []) -> Radio {
  Radio { ..radio_on(name, number, width, hears), pinned: true }
}
