// A plan in the making, with its score. Trying a change only visits that radio's neighbors.
//
// The score weighs width against interference. Each radio's speed is estimated by Shannon's
// formula, and the score is the sum of the speeds' logarithms. So halving one radio's speed costs
// as much as doubling another's gains, and it never pays to drown a radio for a small gain.
import ./interference { milliwatts, share }
import ./scoring { in_attowatts, part_received, retuning_points, speed_points }
import ./spectrum { Range }
import ./survey { Channel, Dbm, Radio, Width, has_distinct_names }

part proofs/board

// Scores and powers are whole numbers, so that a million moves and their reversals leave no error.
pub const points_per_unit = 1e9
const attowatts_per_mw = 1e15

const noise_per_mhz = milliwatts(-95.0) * attowatts_per_mw / 20.0  // -95 dBm in 20 MHz is typical.

// Retuning a radio drops its clients for a moment, so it has to gain about 1% of one radio's speed.
const change_cost = 10_000_000

data Choice { range: Range, width: Width, cost: Int }
data Link { radio: Size, attowatts: F64 }

data Node {
  choices: List<Choice>,
  sources: List<Link> = [],    // The radios that this one hears.
  listeners: List<Link> = [],  // The radios that hear this one.
}

data State { pick: Size, choice: Choice, interference: i128 = 0, points: Int = 0 }

pub type Board {
  client_attowatts: F64,
  nodes: List<Node>,
  states: List<State>,
  pub readonly score: Int = 0,
}

// Starts each radio on its current setting if that's among its choices, or else on the first.
pub fn Board.new(radios: [Radio], choices: [List<Channel>], client_dbm: Dbm) -> Board {
  proved require has_distinct_names(radios)

  var nodes = List<Node>(), states = List<State>()
  for at, radio in radios {
    node = Node { choices: choices[at].map(channel => choice_for(radio, channel)) }
    pick = choices[at].find_where(channel => radio.current == channel.setting()) else 0
    states.push(State { pick, choice: node.choices[pick] })
    nodes.push(node)
  }

  link(edit nodes, radios)
  var board = Board { client_attowatts: attowatts(client_dbm), nodes, states }
  for at in 0..radios.size { board.put(at, board.state_on(at, board.states[at].pick)) }
  board
}

fn choice_for(radio: Radio, channel: Channel) -> Choice {
  claim result.range == channel.range and result.width == channel.width
  claim result.cost == retuning_points(radio, channel)

  is_change = radio.current is some(setting) and setting != channel.setting()
  Choice {
    range: channel.range,
    width: channel.width,
    cost: if is_change { change_cost } else { 0 },
  }
}

fn link(edit nodes: [Node], radios: [Radio]) {
  proved require nodes.size == radios.size and has_distinct_names(radios)
  proved require every node in nodes { node.listeners.is_empty() }
  claim nodes.size == radios.size
  claim every at, node in nodes {
    node.choices == (old nodes)[at].choices
      and lists_sources(radios, at, node.sources)
      and lists_listeners(radios, at, node.listeners, radios.size)
  }

  positions = positions_of(radios)
  for listener in 0..radios.size {
    invariant nodes.size == radios.size
    invariant every at, node in nodes { node.choices == (old nodes)[at].choices }
    invariant every at in 0..listener { lists_sources(radios, at, nodes[at].sources) }
    invariant every at, node in nodes { lists_listeners(radios, at, node.listeners, listener) }

    sources = sources_of(radios, listener, positions)
    add_listener(edit nodes, listener, sources, proof_only(radios))
    nodes[listener].sources = sources
  }
}

fn positions_of(radios: [Radio]) -> Map<Text, Size> {
  proved require has_distinct_names(radios)
  claim finds_each(radios, result)

  var positions = Map<Text, Size>()
  for at, radio in radios {
    invariant finds_each(radios[..at], positions)

    positions[radio.name] = at
  }

  positions
}

fn sources_of(radios: [Radio], listener: Size, positions: Map<Text, Size>) -> List<Link> {
  proved require listener < radios.size and finds_each(radios, positions)
  claim lists_sources(radios, listener, result)

  hears = radios[listener].hears
  var sources = List<Link>()
  for name, dbm in hears {
    invariant sources.all_distinct(link => link.radio)
    invariant every link in sources {
      is_reading(radios, listener, link.radio, link.attowatts)
        and not _rest.has(radios[link.radio].name)
    }

    invariant every at, radio in radios {
      if hears.has(radio.name) and not _rest.has(radio.name) { links_to(sources, at) }
    }

    source = positions.get(name) else panic("a valid survey only names its own radios")
    sources.push(Link { radio: source, attowatts: attowatts(dbm) })
  }

  sources
}

// Tells each of a listener's sources that it's heard, and how strongly.
fn add_listener(
  edit nodes: [Node],
  listener: Size,
  sources: [Link],
  radios: ProofOnly<List<Radio>>,
) {
  proved require listener < nodes.size == radios.size and lists_sources(radios, listener, sources)
  proved require every at, node in nodes { lists_listeners(radios, at, node.listeners, listener) }
  claim nodes.size == radios.size
  claim every at, node in nodes {
    node.choices == (old nodes)[at].choices
      and identical(node.sources, (old nodes)[at].sources)
      and lists_listeners(radios, at, node.listeners, listener + 1)
  }

  for done, link in sources {
    invariant nodes.size == radios.size
    invariant every at, node in nodes {
      node.choices == (old nodes)[at].choices and identical(node.sources, (old nodes)[at].sources)
    }

    invariant every at, node in nodes {
      count = if links_to(sources[..done], at) { listener + 1 } else { listener }
      lists_listeners(radios, at, node.listeners, count)
    }

    prove not links_to(sources[..done], link.radio)
    prove every at in 0..nodes.size {
      links_to(sources[..done + 1], at) == (at == link.radio or links_to(sources[..done], at))
    }

    spec before = nodes[link.radio].listeners
    nodes[link.radio].listeners.push(Link { radio: listener, attowatts: link.attowatts })
    proof one_more_listener(
      radios,
      link.radio,
      before,
      nodes[link.radio].listeners.last() else link,
    )
  }

  prove every at, node in nodes { lists_listeners(radios, at, node.listeners, listener + 1) } by {
    if not links_to(sources, at) { no_more_listeners(radios, at, node.listeners, listener) }
  }
}

fn attowatts(dbm: Dbm) -> F64 {
  claim identical(result, in_attowatts(dbm))

  milliwatts(dbm) * attowatts_per_mw
}

fn Link.received(self, source: Range, listener: Range) -> Int {
  claim result == part_received(@attowatts, source, listener)

  if source.overlap_khz(listener) == 0 { return 0 }
  (@attowatts * share(source, listener)).to_int() else panic("30 dBm is 1e18 attowatts, which fits")
}

pub fn Board.radio_count(self) -> Size { @nodes.size }
pub fn Board.choice_count(self, radio: Size) -> Size { @nodes[radio].choices.size }
pub fn Board.pick(self, radio: Size) -> Size { @states[radio].pick }
pub fn Board.picks(self) -> List<Size> { @states.map(state => state.pick) }

// How much the score would rise if the radio took this choice.
pub fn Board.gain(self, radio: Size, pick: Size) -> Int {
  (before, after) = (@states[radio], @state_on(radio, pick))
  var gain = after.points - before.points
  for link in @nodes[radio].listeners {
    listener = @listener_after(link, before.choice.range, after.choice.range) else continue
    gain += listener.points - @states[link.radio].points
  }

  gain
}

pub fn Board.move(edit self, radio: Size, pick: Size) {
  (before, after) = (@states[radio], @state_on(radio, pick))
  @put(radio, after)
  for at in 0..@nodes[radio].listeners.size {
    link = @nodes[radio].listeners[at]
    listener = @listener_after(link, before.choice.range, after.choice.range) else continue
    @put(link.radio, listener)
  }
}

fn Board.put(edit self, radio: Size, state: State) {
  @score += state.points - @states[radio].points
  @states[radio] = state
}

// The state that a radio would have on this choice, with the others where they are.
fn Board.state_on(self, radio: Size, pick: Size) -> State {
  choice = @nodes[radio].choices[pick]
  var interference: i128 = 0
  for link in @nodes[radio].sources {
    interference += link.received(@states[link.radio].choice.range, choice.range)
  }

  State { pick, choice, interference, points: @points(choice, interference) }
}

// A listener's state after its source moves between two ranges, or none if it wouldn't notice.
fn Board.listener_after(self, link: Link, from: Range, to: Range) -> State? {
  state = @states[link.radio]
  change = link.received(to, state.choice.range) - link.received(from, state.choice.range)
  if change == 0 { return none }

  interference = state.interference + change
  State { ..state, interference, points: @points(state.choice, interference) }
}

fn Board.points(self, choice: Choice, interference: i128) -> Int {
  claim result == speed_points(@client_attowatts, choice.width, interference) - choice.cost

  width = F64(choice.width)
  speed = width * (@client_attowatts / (noise_per_mhz * width + F64(interference))).log1p()
  points = (speed.ln() * points_per_unit).to_int() else panic("a speed is positive and finite")
  points - choice.cost
}
