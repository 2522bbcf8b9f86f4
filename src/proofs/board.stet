// What the board's links mean, and the lemmas about them.
part of board

spec fn finds_each(radios: [Radio], positions: Map<Text, Size>) -> Bool {
  (every at, radio in radios { positions.get(radio.name) == at })
    and (every name, at in positions { at < radios.size and radios[at].name == name })
}

spec fn can_hear(radios: [Radio], listener: Int, source: Int) -> Bool {
  0 <= listener < radios.size
    and 0 <= source < radios.size
    and radios[listener].hears.has(radios[source].name)
}

// This power is the listener's own reading of the source.
spec fn is_reading(radios: [Radio], listener: Int, source: Int, attowatts: F64) -> Bool {
  0 <= listener < radios.size
    and 0 <= source < radios.size
    and radios[listener].hears.get(radios[source].name) is some(dbm)
    and identical(attowatts, in_attowatts(dbm))
}

spec fn links_to(links: [Link], radio: Int) -> Bool {
  any link in links { link.radio == radio }
}

// There's one link for each radio that the listener hears, and no other.
spec fn lists_sources(radios: [Radio], listener: Int, links: [Link]) -> Bool {
  opaque

  links.all_distinct(link => link.radio)
    and (every link in links { is_reading(radios, listener, link.radio, link.attowatts) })
    and (every source in 0..radios.size {
      if can_hear(radios, listener, source) { links_to(links, source) }
    })
}

// There's one link for each of the first `count` radios that hears the source, and no other.
spec fn lists_listeners(radios: [Radio], source: Int, links: [Link], count: Int) -> Bool {
  opaque

  links.all_distinct(link => link.radio)
    and (every link in links {
      link.radio < count and is_reading(radios, link.radio, source, link.attowatts)
    })
    and (every listener in 0..count {
      if can_hear(radios, listener, source) { links_to(links, listener) }
    })
}

spec fn is_choice(choice: Choice, radio: Radio, channel: Channel) -> Bool {
  choice.range == channel.range
    and choice.width == channel.width
    and choice.cost == retuning_points(radio, channel)
}

spec fn is_node(problem: Problem, at: Int, node: Node) -> Bool {
  0 <= at < problem.radios.size == problem.choices.size
    and node.choices.size == problem.choices[at].size
    and (every pick, choice in node.choices {
      is_choice(choice, problem.radios[at], problem.choices[at][pick])
    })
    and lists_sources(problem.radios, at, node.sources)
    and lists_listeners(problem.radios, at, node.listeners, problem.radios.size)
    and not can_hear(problem.radios, at, at)
}

spec fn is_current_pick(problem: Problem, at: Int, pick: Size?) -> Bool {
  0 <= at < problem.radios.size == problem.choices.size and match pick {
    some(found) => found < problem.choices[at].size
      and is_current(problem.radios[at], problem.choices[at][found])
    none => not problem.choices[at].any(channel => is_current(problem.radios[at], channel))
  }
}

// The state has the plan's channel for this radio.
spec fn is_placed(problem: Problem, plan: [Channel], at: Int, state: State) -> Bool {
  problem.has_radio(plan, at)
    and at < problem.choices.size
    and problem.choices[at].get(state.pick) == plan[at]
    and is_choice(state.choice, problem.radios[at], plan[at])
}

// It also has the interference and the points that the plan gives the radio.
spec fn is_state(problem: Problem, plan: [Channel], at: Int, state: State) -> Bool {
  is_placed(problem, plan, at, state)
    and state.interference == problem.interference_at(plan, at)
    and state.points == problem.points_at(plan, at)
}

spec fn heard_over(link: Link, states: [State], own: Range) -> Int {
  source = states.get(link.radio) else return 0
  part_received(link.attowatts, source.choice.range, own)
}

spec fn term_at(terms: [Int], at: Int) -> Int { terms.get(at) else 0 }

// A sum over some links is the sum over every radio, if the others add nothing.
proof fn sum_over_links(links: [Link], terms: [Int]) {
  require links.all_distinct(link => link.radio), every link in links { link.radio < terms.size }
  require every at, term in terms { term == 0 or links_to(links, at) }
  claim links.sum(link => term_at(terms, link.radio)) == terms.sum()
  decreases links.size

  if links.last() is some(last) {
    rest = links[..links.size - 1]
    fewer = terms.with_item_at(last.radio, 0)
    sum_over_links(rest, fewer)
  }
}

proof fn sources_add_up(
  problem: Problem,
  plan: [Channel],
  states: [State],
  at: Int,
  links: [Link],
  own: Range,
) {
  require problem.radios.size == plan.size == states.size,
    0 <= at < plan.size,
    own == plan[at].range
  require lists_sources(problem.radios, at, links), not can_hear(problem.radios, at, at)
  require every other, state in states { other == at or state.choice.range == plan[other].range }
  claim links.sum(link => heard_over(link, states, own)) == problem.interference_at(plan, at)

  terms = range_list(0, problem.radios.size).map(source => problem.heard_from(plan, at, source))
  sum_over_links(links, terms)
  sum_same(links, link => heard_over(link, states, own), link => term_at(terms, link.radio))
}

// When a radio moves, another's interference only changes by what it hears of that one.
proof fn one_source_moves(problem: Problem, plan: [Channel], radio: Int, to: Channel, at: Int) {
  require 0 <= radio < plan.size == problem.radios.size, 0 <= at < plan.size, at != radio

  spec next = plan.with_item_at(radio, to)
  claim problem.interference_at(next, at) - problem.heard_from(next, at, radio)
    == problem.interference_at(plan, at) - problem.heard_from(plan, at, radio)

  sum_differs_at(
    range_list(0, problem.radios.size),
    radio,
    source => problem.heard_from(next, at, source),
    source => problem.heard_from(plan, at, source),
  )
}

spec fn rise_at(problem: Problem, plan: [Channel], next: [Channel], at: Int) -> Int {
  problem.points_at(next, at) - problem.points_at(plan, at)
}

// A move only changes the points of the radio itself, and of those that hear it.
proof fn score_after_move(
  problem: Problem,
  plan: [Channel],
  radio: Int,
  to: Channel,
  links: [Link],
) {
  require 0 <= radio < plan.size == problem.radios.size, not can_hear(problem.radios, radio, radio)
  require lists_listeners(problem.radios, radio, links, plan.size)

  spec next = plan.with_item_at(radio, to)
  claim problem.score(next) - problem.score(plan)
    == rise_at(problem, plan, next, radio)
      + links.sum(link => rise_at(problem, plan, next, link.radio))

  rises = range_list(0, plan.size).map(at => rise_at(problem, plan, next, at))
  prove rises.sum() == problem.score(next) - problem.score(plan)
  others = rises.with_item_at(radio, 0)

  // Of the other radios, only those that hear this one gain or lose any points.
  prove every at in 0..plan.size { others[at] == 0 or links_to(links, at) }

  sum_over_links(links, others)
  sum_same(
    links,
    link => rise_at(problem, plan, next, link.radio),
    link => term_at(others, link.radio),
  )
}

proof fn listeners_are_others(problem: Problem, radio: Int, node: Node) {
  require is_node(problem, radio, node)
  claim node.listeners.all_distinct(link => link.radio)
  claim every link in node.listeners {
    link.radio != radio and is_reading(problem.radios, link.radio, radio, link.attowatts)
  }

  claim every at in 0..problem.radios.size {
    if can_hear(problem.radios, at, radio) { links_to(node.listeners, at) }
  }
}

// Adjusting a listener's interference by one link gives what the new plan would.
proof fn listener_follows(
  problem: Problem,
  plan: [Channel],
  radio: Int,
  to: Channel,
  link: Link,
  state: State,
) {
  require plan.size == problem.radios.size, link.radio != radio
  require is_reading(problem.radios, link.radio, radio, link.attowatts)
  require is_state(problem, plan, link.radio, state)
  claim problem.interference_at(plan.with_item_at(radio, to), link.radio)
    == state.interference
      + part_received(link.attowatts, to.range, state.choice.range)
      - part_received(link.attowatts, plan[radio].range, state.choice.range)

  one_source_moves(problem, plan, radio, to, link.radio)
}
