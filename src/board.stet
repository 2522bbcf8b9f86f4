// A plan in the making, with its score. Trying a change only visits that radio's neighbors.
//
// The score weighs width against interference. Each radio's speed is estimated by Shannon's
// formula, and the score is the sum of the speeds' logarithms. So halving one radio's speed costs
// as much as doubling another's gains, and it never pays to drown a radio for a small gain.
import ./choices { is_current }
import ./interference { milliwatts, share }
import ./scoring { Problem, in_attowatts, part_received, retuning_points, speed_points }
import ./spectrum { Range }
import ./survey { Channel, Dbm, Radio, Width, has_distinct_names }

part proofs/board

// Scores and powers are whole numbers, so that a million moves and their reversals leave no error.
pub const points_per_unit = 1e9
const attowatts_per_mw = 1e15

const noise_per_mhz = milliwatts(-95.0) * attowatts_per_mw / 20.0  // -95 dBm in 20 MHz is typical.

// Retuning a radio drops its clients for a moment, so it has to gain about 1% of one radio's speed.
const change_cost = 10_000_000

data Choice { range: Range, width: Width, cost: Int }
data Link { radio: Size, attowatts: F64 }

data Node {
  choices: List<Choice>,
  sources: List<Link> = [],    // The radios that this one hears.
  listeners: List<Link> = [],  // The radios that hear this one.
}

data State { pick: Size, choice: Choice, interference: i128 = 0, points: Int = 0 }

fn State.is_retuned(self) -> Bool { @choice.cost > 0 }

// The part of a board that no move changes.
type Layout {
  client_attowatts: F64,
  nodes: List<Node>,
  current_picks: List<Size?>,  // Which of each radio's choices is today's setting, if any is.
  problem: ProofOnly<Problem>,
}
  claim identical(@client_attowatts, in_attowatts(@problem.client_dbm))
  claim @nodes.size == @current_picks.size == @problem.radios.size == @problem.choices.size
  claim every at, node in @nodes { is_node(@problem, at, node) }
  claim every at, pick in @current_picks { is_current_pick(@problem, at, pick) }

pub type Board {
  layout: Layout,
  states: List<State>,
  pub readonly score: Int,
  pub readonly retunings: Int,
  pub readonly plan: ProofOnly<List<Channel>>,  // The channel that each radio is on.
}
  claim @states.size == @plan.size == @layout.nodes.size
  claim every at, state in @states { is_state(@layout.problem, @plan, at, state) }

  // After any number of moves, the running score is the one that the survey gives this plan.
  claim @score == @layout.problem.score(@plan)
  claim @retunings == @layout.problem.retunings(@plan)

pub spec fn Board.problem(self) -> Problem { @layout.problem }
pub spec fn Board.picked(self) -> [Size] { @states.map(state => state.pick) }

// Starts each radio on its current setting if that's among its choices, or else on the first.
pub fn Board.new(radios: [Radio], choices: [List<Channel>], client_dbm: Dbm) -> Board {
  proved require choices.size == radios.size and has_distinct_names(radios)
  proved require every radio in radios { not radio.hears.has(radio.name) }
  claim identical(result.problem(), Problem { radios, choices, client_dbm })
  claim every at, radio in radios {
    if choices[at].any(channel => is_current(radio, channel)) { is_current(radio, result.plan[at]) }
  }

  layout = Layout(radios, choices, client_dbm)
  var states = List<State>()
  spec var plan = List<Channel>()
  for at in 0..radios.size {
    invariant states.size == plan.size == at

    pick = layout.current_picks[at] else 0
    states.push(State { pick, choice: layout.nodes[at].choices[pick] })
    spec plan = plan + [choices[at][pick]]
  }

  Board.scored(layout, states, proof_only(plan))
}

// Works out the interference and the points of radios that have been placed.
fn Board.scored(
  take layout: Layout,
  take states: List<State>,
  plan: ProofOnly<List<Channel>>,
) -> Board {
  proved require states.size == plan.size == layout.nodes.size
  proved require every at, state in states { is_placed(layout.problem, plan, at, state) }
  claim identical(result.layout, layout) and result.plan == plan

  var score = 0, retunings = 0
  for at in 0..layout.nodes.size {
    invariant score == range_list(0, at).sum(done => layout.problem.points_at(plan, done))

    prove plan.with_item_at(at, layout.problem.choices[at][states[at].pick]) == plan
    states[at] = layout.state_on(states, at, states[at].pick, plan)
    score += states[at].points
    retunings += Int(states[at].is_retuned())
  }

  Board { layout, states, score, retunings, plan }
}

fn Layout.new(radios: [Radio], choices: [List<Channel>], client_dbm: Dbm) -> Layout {
  proved require choices.size == radios.size and has_distinct_names(radios)
  proved require every radio in radios { not radio.hears.has(radio.name) }
  claim identical(result.problem, Problem { radios, choices, client_dbm })

  var nodes =
    List.filled_by(radios.size, at => Node { choices: choices_for(radios[at], choices[at]) })
  link(edit nodes, radios)
  current_picks: List<Size?> =
    List.filled_by(radios.size, at => choices[at].find_where(channel => radios[at].is_on(channel)))
  spec problem = Problem { radios, choices, client_dbm }
  Layout {
    client_attowatts: attowatts(client_dbm),
    nodes,
    current_picks,
    problem: proof_only(problem),
  }
}

fn choices_for(radio: Radio, channels: [Channel]) -> List<Choice> {
  claim result.size == channels.size
  claim every at, choice in result { is_choice(choice, radio, channels[at]) }

  channels.map(channel => choice_for(radio, channel))
}

fn choice_for(radio: Radio, channel: Channel) -> Choice {
  claim result.range == channel.range and result.width == channel.width
  claim result.cost == retuning_points(radio, channel)

  is_change = radio.current is not none and not radio.is_on(channel)
  Choice {
    range: channel.range,
    width: channel.width,
    cost: if is_change { change_cost } else { 0 },
  }
}

fn link(edit nodes: [Node], radios: [Radio]) {
  proved require nodes.size == radios.size and has_distinct_names(radios)
  proved require every node in nodes { node.listeners.is_empty() }
  claim nodes.size == radios.size
  claim every at, node in nodes {
    node.choices == (old nodes)[at].choices
      and lists_sources(radios, at, node.sources)
      and lists_listeners(radios, at, node.listeners, radios.size)
  }

  positions = positions_of(radios)
  for listener in 0..radios.size {
    invariant every at in 0..listener { lists_sources(radios, at, nodes[at].sources) }

    sources = sources_of(radios, listener, positions)
    add_listener(edit nodes, listener, sources, proof_only(radios))
    nodes[listener].sources = sources
  }
}

fn positions_of(radios: [Radio]) -> Map<Text, Size> {
  proved require has_distinct_names(radios)
  claim finds_each(radios, result)

  var positions = Map<Text, Size>()
  for at, radio in radios { positions[radio.name] = at }

  positions
}

fn sources_of(radios: [Radio], listener: Size, positions: Map<Text, Size>) -> List<Link> {
  proved require listener < radios.size and finds_each(radios, positions)
  claim lists_sources(radios, listener, result)

  hears = radios[listener].hears
  var sources = List<Link>()
  for name, dbm in hears {
    invariant sources.all_distinct(link => link.radio)
    invariant every link in sources {
      is_reading(radios, listener, link.radio, link.attowatts)
        and not _rest.has(radios[link.radio].name)
    }

    invariant every at, radio in radios {
      if hears.has(radio.name) and not _rest.has(radio.name) { links_to(sources, at) }
    }

    source = positions.get(name) else panic("a valid survey only names its own radios")
    sources.push(Link { radio: source, attowatts: attowatts(dbm) })
  }

  sources
}

// Tells each of a listener's sources that it's heard, and how strongly.
fn add_listener(
  edit nodes: [Node],
  listener: Size,
  sources: [Link],
  radios: ProofOnly<List<Radio>>,
) {
  proved require listener < nodes.size == radios.size and lists_sources(radios, listener, sources)
  proved require every at, node in nodes { lists_listeners(radios, at, node.listeners, listener) }
  claim nodes.size == radios.size
  claim every at, node in nodes {
    node.choices == (old nodes)[at].choices
      and identical(node.sources, (old nodes)[at].sources)
      and lists_listeners(radios, at, node.listeners, listener + 1)
  }

  for done, link in sources {
    invariant every at, node in nodes {
      count = if links_to(sources[..done], at) { listener + 1 } else { listener }
      lists_listeners(radios, at, node.listeners, count)
    }

    nodes[link.radio].listeners.push(Link { radio: listener, attowatts: link.attowatts })
  }
}

pub fn attowatts(dbm: F64) -> F64 {
  claim identical(result, in_attowatts(dbm))

  milliwatts(dbm) * attowatts_per_mw
}

fn Link.received(self, source: Range, listener: Range) -> Int {
  claim result == part_received(@attowatts, source, listener)

  if source.overlap_khz(listener) == 0 { return 0 }
  (@attowatts * share(source, listener)).to_int() else panic("30 dBm is 1e18 attowatts, which fits")
}

pub fn Board.radio_count(self) -> Size { @layout.nodes.size }
pub fn Board.choice_count(self, radio: Size) -> Size { @layout.nodes[radio].choices.size }
pub fn Board.source_count(self, radio: Size) -> Size { @layout.nodes[radio].sources.size }
pub fn Board.listener_count(self, radio: Size) -> Size { @layout.nodes[radio].listeners.size }
pub fn Board.pick(self, radio: Size) -> Size { @states[radio].pick }

// Every radio that has more than one choice is listed, in order.
pub spec fn are_movable(problem: Problem, movable: [Size]) -> Bool {
  (every radio in movable { radio < problem.choices.size })
    and (every later in 0..movable.size {
      every at in 0..later { movable[at] < movable[later] }
    })
    and (every radio, choices in problem.choices { choices.size <= 1 or movable.has(radio) })
}

pub fn Board.movable_radios(self) -> List<Size> {
  claim are_movable(@problem(), result)

  var movable = List<Size>()
  for radio in 0..@radio_count() {
    if @choice_count(radio) > 1 { movable.push(radio) }
  }

  movable
}

// A newcomer is a radio that's new or forced: today's setting isn't among its choices. Every plan
// changes it, so trying another of its choices takes no more of a limit.
pub fn Board.is_newcomer(self, radio: Size) -> Bool { @layout.current_picks[radio] is none }

pub fn Board.newcomers(self) -> List<Size> {
  claim every at in result { at < @plan.size }
  claim every at, radio in @problem().radios {
    result.has(at) == not @problem().choices[at].any(channel => is_current(radio, channel))
  }

  var found = List<Size>()
  for radio in 0..@radio_count() {
    if @is_newcomer(radio) { found.push(radio) }
  }

  found
}

pub fn Board.movable_newcomers(self) -> List<Size> {
  @movable_radios().filter(radio => @is_newcomer(radio))
}

// How many of the radios that hear this one overlap its channel.
pub fn Board.overlapped_listener_count(self, radio: Size) -> Int {
  range = @states[radio].choice.range
  @layout.nodes[radio].listeners.count(
    link => @states[link.radio].choice.range.overlap_khz(range) > 0
  )
}

// The radio that this one hears best, of those that are on this pick and have as many choices. In
// one band, that's a radio that it could trade places with.
pub fn Board.loudest_on(self, radio: Size, pick: Size) -> Size? {
  var loudest: Link? = none
  for link in @layout.nodes[radio].sources {
    if @pick(link.radio) != pick or @choice_count(link.radio) != @choice_count(radio) { continue }
    if link.attowatts > (loudest?.attowatts else 0.0) { loudest = link }
  }

  loudest?.radio
}

// The radios that this one hears.
pub fn Board.sources(self, radio: Size) -> List<Size> {
  @layout.nodes[radio].sources.map(link => link.radio)
}

pub fn Board.picks(self) -> List<Size> {
  claim @problem().has_picks(result) and @problem().plan_of(result) == @plan
  claim result == @picked()

  @states.map(state => state.pick)
}

// The plan that there would be if the radio took this choice.
pub spec fn Board.plan_with(self, radio: Int, pick: Int) -> [Channel] {
  choices = @problem().choices.get(radio) else return @plan
  channel = choices.get(pick) else return @plan
  @plan.with_item_at(radio, channel)
}

// How much the score would rise if the radio took this choice.
pub fn Board.gain(self, radio: Size, pick: Size) -> Int {
  claim result == @problem().score(@plan_with(radio, pick)) - @score

  (before, after) = (@states[radio], @layout.state_on(@states, radio, pick, @plan))
  spec problem = @problem()
  spec to = problem.choices[radio][pick]
  spec next = @plan.with_item_at(radio, to)
  spec links = @layout.nodes[radio].listeners
  proof score_after_move(problem, @plan, radio, to, links)
  proof listeners_are_others(problem, radio, @layout.nodes[radio])

  var gain = after.points - before.points
  for done, link in @layout.nodes[radio].listeners {
    invariant gain
      == rise_at(problem, @plan, next, radio)
        + links[..done].sum(each => rise_at(problem, @plan, next, each.radio))

    state = @states[link.radio]
    proof listener_follows(problem, @plan, radio, to, link, state)
    listener =
      @layout.listener_after(state, link, before.choice.range, after.choice.range) else continue
    gain += listener.points - state.points
  }

  gain
}

pub fn Board.move(edit self, radio: Size, pick: Size) {
  claim identical(@problem(), (old self).problem())
  claim @plan == (old self).plan_with(radio, pick) and @retunings <= old @retunings + 1
  claim radio < @plan.size and @picked() == (old self).picked().with_item_at(radio, pick)

  (before, after) = (@states[radio], @layout.state_on(@states, radio, pick, @plan))
  spec problem = @problem()
  spec plan = @plan
  spec to = problem.choices[radio][pick]
  spec next = plan.with_item_at(radio, to)
  spec links = @layout.nodes[radio].listeners
  proof score_after_move(problem, plan, radio, to, links)
  proof listeners_are_others(problem, radio, @layout.nodes[radio])

  proof scoring.retunings_after_move(problem, plan, radio, to)

  @score += after.points - before.points
  @retunings += Int(after.is_retuned()) - Int(before.is_retuned())
  @states[radio] = after
  for done, link in @layout.nodes[radio].listeners {
    invariant @score
      == old @score
        + rise_at(problem, plan, next, radio)
        + links[..done].sum(each => rise_at(problem, plan, next, each.radio))
    invariant @states.size == plan.size
    invariant every at, state in @states {
      state.pick == if at == radio { pick } else { (old @states)[at].pick }
    }

    // The radios that have been updated follow the new plan, and the rest still follow the old one.
    invariant every at, state in @states {
      if at == radio or links_to(links[..done], at) {
        is_state(problem, next, at, state)
      } else {
        is_state(problem, plan, at, state)
      }
    }

    prove not links_to(links[..done], link.radio)
    prove every at in 0..plan.size {
      links_to(links[..done + 1], at) == (at == link.radio or links_to(links[..done], at))
    }

    state = @states[link.radio]
    proof listener_follows(problem, plan, radio, to, link, state)
    listener =
      @layout.listener_after(state, link, before.choice.range, after.choice.range) else continue
    @score += listener.points - state.points
    @states[link.radio] = listener
  }

  prove every at, state in @states { is_state(problem, next, at, state) } by {
    if at != radio { one_source_moves(problem, plan, radio, to, at) }
  }

  @plan = proof_only(next)
}

// The state that a radio would have on this choice, with the others where they are.
fn Layout.state_on(
  self,
  states: [State],
  radio: Size,
  pick: Size,
  plan: ProofOnly<List<Channel>>,
) -> State {
  proved require states.size == plan.size == @nodes.size
  proved require every at, state in states { is_placed(@problem, plan, at, state) }
  claim radio < plan.size and pick < @problem.choices[radio].size and result.pick == pick
  claim is_state(@problem, plan.with_item_at(radio, @problem.choices[radio][pick]), radio, result)

  choice = @nodes[radio].choices[pick]
  spec links = @nodes[radio].sources
  var interference: i128 = 0
  for done, link in @nodes[radio].sources {
    invariant interference == links[..done].sum(each => heard_over(each, states, choice.range))

    interference += link.received(states[link.radio].choice.range, choice.range)
  }

  spec next = plan.with_item_at(radio, @problem.choices[radio][pick])
  proof sources_add_up(@problem, next, states, radio, links, choice.range)
  State { pick, choice, interference, points: @points(choice, interference) }
}

// A listener's state after its source moves between two ranges, or none if it wouldn't notice.
fn Layout.listener_after(self, state: State, link: Link, from: Range, to: Range) -> State? {
  change = link.received(to, state.choice.range) - link.received(from, state.choice.range)
  if change == 0 { return none }

  interference = state.interference + change
  State { ..state, interference, points: @points(state.choice, interference) }
}

fn Layout.points(self, choice: Choice, interference: i128) -> Int {
  claim result == speed_points(@client_attowatts, choice.width, interference) - choice.cost

  estimate = speed(@client_attowatts, choice.width, F64(interference))
  points = (estimate.ln() * points_per_unit).to_int() else panic("a speed is positive and finite")
  points - choice.cost
}

// Shannon's formula, with both powers in attowatts.
pub fn speed(client: F64, width: Width, interference: F64) -> F64 {
  F64(width) * (client / (noise_per_mhz * F64(width) + interference)).log1p()
}
