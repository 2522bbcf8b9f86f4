// Reports each radio's chosen channel, with the interference that remains on it.
import ../channel_planner { Assignment }
import ./choices { is_current }
import ./interference
import ./promises { adds_up, reports_what_it_hears }
import ./spectrum { Range }
import ./survey { Channel, Radio, has_distinct_names }

pub fn assign(radios: [Radio], channels: [Channel]) -> List<Assignment> {
  proved require has_distinct_names(radios)
  claim result.size == radios.size
  claim result.map(given => given.channel) == channels[..radios.size]
  claim every at, radio in radios {
    result[at].radio == radio.name
      and result[at].channel == channels[at]
      and result[at].is_changed != is_current(radio, channels[at])
  }

  claim every at, radio in radios { reports_what_it_hears(radio, result[at], result) }
  claim every given in result { adds_up(given, result) }

  var placed = Map<Text, Range>()
  for at, radio in radios {
    invariant every earlier in 0..at { placed.get(radios[earlier].name) == channels[earlier].range }
    invariant every name, range in placed {
      any earlier in 0..at {
        radios[earlier].name == name and channels[earlier].range == range
      }
    }

    placed[radio.name] = channels[at].range
  }

  all = List.filled_by(radios.size, at => assignment(radios[at], channels[at], placed))

  prove every name, range in placed {
    any other in all { other.radio == name and other.channel.range == range }
  }

  all
}

fn assignment(radio: Radio, channel: Channel, placed: Map<Text, Range>) -> Assignment {
  interferers = interference.interferers(radio.hears, channel.range, placed)
  Assignment {
    radio: radio.name,
    channel,
    is_changed: not radio.is_on(channel),
    interference_dbm: interference.total_dbm(interferers),
    interferers,
  }
}
