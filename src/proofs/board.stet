// What the board's links mean, and the lemmas about them.
part of board

spec fn finds_each(radios: [Radio], positions: Map<Text, Size>) -> Bool {
  (every at, radio in radios { positions.get(radio.name) == at })
    and (every name, at in positions { at < radios.size and radios[at].name == name })
}

spec fn can_hear(radios: [Radio], listener: Int, source: Int) -> Bool {
  0 <= listener < radios.size
    and 0 <= source < radios.size
    and radios[listener].hears.has(radios[source].name)
}

// This power is the listener's own reading of the source.
spec fn is_reading(radios: [Radio], listener: Int, source: Int, attowatts: F64) -> Bool {
  0 <= listener < radios.size
    and 0 <= source < radios.size
    and radios[listener].hears.get(radios[source].name) is some(dbm)
    and identical(attowatts, in_attowatts(dbm))
}

spec fn links_to(links: [Link], radio: Int) -> Bool {
  any link in links { link.radio == radio }
}

// There's one link for each radio that the listener hears, and no other.
spec fn lists_sources(radios: [Radio], listener: Int, links: [Link]) -> Bool {
  opaque

  links.all_distinct(link => link.radio)
    and (every link in links { is_reading(radios, listener, link.radio, link.attowatts) })
    and (every source in 0..radios.size {
      if can_hear(radios, listener, source) { links_to(links, source) }
    })
}

// There's one link for each of the first `count` radios that hears the source, and no other.
spec fn lists_listeners(radios: [Radio], source: Int, links: [Link], count: Int) -> Bool {
  opaque

  links.all_distinct(link => link.radio)
    and (every link in links {
      link.radio < count and is_reading(radios, link.radio, source, link.attowatts)
    })
    and (every listener in 0..count {
      if can_hear(radios, listener, source) { links_to(links, listener) }
    })
}

proof fn one_more_listener(radios: [Radio], source: Int, links: [Link], link: Link) {
  require lists_listeners(radios, source, links, link.radio)
  require is_reading(radios, link.radio, source, link.attowatts)
  claim lists_listeners(radios, source, links + [link], link.radio + 1)
}

proof fn no_more_listeners(radios: [Radio], source: Int, links: [Link], count: Int) {
  require lists_listeners(radios, source, links, count), not can_hear(radios, count, source)
  claim lists_listeners(radios, source, links, count + 1)
}
