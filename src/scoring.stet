// What a plan's score means, worked out from the survey alone. Only claims use this. It follows the
// README's formulas and calls none of the board's code, so that one slip can't change both.
import ./choices { is_current }
import ./spectrum { Range }
import ./survey { Channel, Radio }

const noise_attowatts_per_mhz = F64(10).pow(-95.0 / 10.0) * 1e15 / 20.0

pub spec fn in_attowatts(dbm: F64) -> F64 { F64(10).pow(dbm / 10.0) * 1e15 }

// The whole attowatts of a source's power that fall in a listener's range.
pub spec fn part_received(attowatts: F64, source: Range, listener: Range) -> Int {
  opaque

  shared_khz =
    min(source.high.units, listener.high.units) - max(source.low.units, listener.low.units)
  if shared_khz <= 0 { return 0 }
  (attowatts * (F64(shared_khz) / F64(source.high.units - source.low.units))).to_int() else 0
}

// The logarithm of a radio's speed, in billionths.
pub spec fn speed_points(client_attowatts: F64, width: Int, interference: Int) -> Int {
  opaque

  // A proof's numbers have no limit, but no survey that fits in memory gets near this one.
  if not i128.min_value() <= interference <= i128.max_value() { return 0 }
  unwanted = noise_attowatts_per_mhz * F64(width) + F64(i128(interference))
  ((F64(width) * (client_attowatts / unwanted).log1p()).ln() * 1e9).to_int() else 0
}

// A new channel or a new width is a retuning. Setting up a new radio isn't.
pub spec fn is_retuning(radio: Radio, channel: Channel) -> Bool {
  radio.current is not none and not is_current(radio, channel)
}

// Retuning costs 0.01.
pub spec fn retuning_points(radio: Radio, channel: Channel) -> Int {
  if is_retuning(radio, channel) { 10_000_000 } else { 0 }
}

// What's being solved. A plan is a list with a channel for each radio.
pub spec data Problem { radios: List<Radio>, choices: List<List<Channel>>, client_dbm: F64 }

pub spec fn Problem.has_radio(self, plan: [Channel], at: Int) -> Bool {
  0 <= at < @radios.size and at < plan.size
}

// This only looks at the listener's reading of the source, and never at the other direction.
pub spec fn Problem.heard_from(self, plan: [Channel], listener: Int, source: Int) -> Int {
  if not @has_radio(plan, listener) or not @has_radio(plan, source) { return 0 }
  dbm = @radios[listener].hears.get(@radios[source].name) else return 0
  part_received(in_attowatts(dbm), plan[source].range, plan[listener].range)
}

pub spec fn Problem.interference_at(self, plan: [Channel], listener: Int) -> Int {
  opaque

  range_list(0, @radios.size).sum(source => @heard_from(plan, listener, source))
}

pub spec fn Problem.points_at(self, plan: [Channel], at: Int) -> Int {
  if not @has_radio(plan, at) { return 0 }
  speed_points(in_attowatts(@client_dbm), plan[at].width, @interference_at(plan, at))
    - retuning_points(@radios[at], plan[at])
}

pub spec fn Problem.score(self, plan: [Channel]) -> Int {
  opaque

  range_list(0, @radios.size).sum(at => @points_at(plan, at))
}

pub spec fn Problem.is_retuned(self, plan: [Channel], at: Int) -> Bool {
  @has_radio(plan, at) and is_retuning(@radios[at], plan[at])
}

pub spec fn Problem.retunings(self, plan: [Channel]) -> Int {
  opaque

  range_list(0, @radios.size).count(at => @is_retuned(plan, at))
}

pub spec fn Problem.is_within(self, plan: [Channel], limit: Size?) -> Bool {
  if limit is some(most) { @retunings(plan) <= most } else { true }
}

// The search names a plan by the position of each radio's channel among its choices.
pub spec fn Problem.has_picks(self, picks: [Size]) -> Bool {
  picks.size == @choices.size and every at, pick in picks { pick < @choices[at].size }
}

pub spec fn Problem.plan_of(self, picks: [Size]) -> [Channel] {
  require @has_picks(picks)

  range_list(0, picks.size).map(at => @choices[at][picks[at]])
}

pub spec fn Problem.scores(self, picks: [Size], score: Int) -> Bool {
  @has_picks(picks) and @score(@plan_of(picks)) == score
}

pub spec fn Problem.reaches(self, picks: [Size], score: Int) -> Bool {
  @has_picks(picks) and @score(@plan_of(picks)) >= score
}

// These picks score at least as well as the rival ones.
pub spec fn Problem.matches(self, picks: [Size], rival: [Size]) -> Bool {
  @has_picks(rival) and @reaches(picks, @score(@plan_of(rival)))
}

pub spec fn Problem.fits(self, picks: [Size], limit: Size?) -> Bool {
  @has_picks(picks) and @is_within(@plan_of(picks), limit)
}

pub spec fn Problem.is_best(self, picks: [Size], limit: Size?) -> Bool {
  every rival: List<Size> {
    if @fits(rival, limit) { @reaches(picks, @score(@plan_of(rival))) }
  }
}

// Each radio has one of its choices.
pub spec fn Problem.permits(self, plan: [Channel]) -> Bool {
  plan.size == @choices.size and every at, channel in plan { @choices[at].has(channel) }
}

pub proof fn best_beats_any_plan(
  problem: Problem,
  picks: [Size],
  limit: Size?,
  rival: List<Channel>,
) {
  require problem.is_best(picks, limit), problem.permits(rival), problem.is_within(rival, limit)
  require every channels in problem.choices { channels.size <= 1 << 48 }
  claim problem.reaches(picks, problem.score(rival))

  rival_picks =
    range_list(0, rival.size).map(at => Size(problem.choices[at].find(rival[at]) else 0))
  prove problem.has_picks(rival_picks) and problem.plan_of(rival_picks) == rival

  // `is_best` speaks of picks that fit, and these do.
  prove problem.fits(rival_picks, limit)
}

// A move only changes whether that one radio is retuned.
pub proof fn retunings_after_move(problem: Problem, plan: [Channel], radio: Int, to: Channel) {
  require problem.has_radio(plan, radio)

  spec next = plan.with_item_at(radio, to)
  claim problem.retunings(next) - Int(problem.is_retuned(next, radio))
    == problem.retunings(plan) - Int(problem.is_retuned(plan, radio))

  count_differs_at(
    range_list(0, problem.radios.size),
    radio,
    at => problem.is_retuned(next, at),
    at => problem.is_retuned(plan, at),
  )
}
