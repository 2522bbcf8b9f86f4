// Looks for the plan with the highest score. It only picks among each radio's allowed choices, so
// nothing here can break a rule, and `find` never returns a worse plan than it started from.
//
// A run begins with the *starting plan*, which is today's with the newcomers fitted in. If there
// are few enough plans, it tries them all. Otherwise it makes these, in this order:
//
// 1. The *annealed plan* takes no notice of any limit.
// 2. The *forced plan* only changes the newcomers. It wins if the limit has no retunings to spare.
// 3. The *unlimited plan* is the forced one, with those of annealing's changes that improve on it.
//    It wins if there's no limit.
// 4. The *limited plan* is only made under any other limit, and then it wins.
//
// The first three don't depend on the limit. That's why allowing more retunings than the forced
// ones never scores worse, and why a limit that the unlimited plan fits costs nothing.
import graph
import random
import ./best { Best }
import ./board { Board, are_movable, points_per_unit }
import ./choices { is_current }
import ./scoring { Problem }
import ./survey { Channel, Dbm, Radio, has_distinct_names }
import ./work { WorkBudget }

part within_limit, walk, proofs/search

// Trying this many plans takes up to about 20 s for each thousand radios that hear those that move.
const max_plans_to_try = 200_000

// Annealing starts hot enough to move a radio through a loud neighbor's channel, and ends at the
// cost of one retuning. A cooler start, such as 0.7, often misses the best plan.
const first_temperature = 4.0 * points_per_unit
const last_temperature = 0.01 * points_per_unit

// A smaller change is annealed several times, until it has had as much work as this many radios.
// For a few radios, many short runs find the best plan far more often than one long run does.
const radios_to_anneal = 100

pub data Found { picks: List<Size>, is_best: Bool }

// A newcomer starts on an arbitrary choice, which nobody should move to avoid. So the newcomers are
// fitted in first, around the others.
pub fn starting_board(radios: [Radio], allowed: [List<Channel>], client_dbm: Dbm) -> Board {
  proved require allowed.size == radios.size and has_distinct_names(radios)
  proved require every radio in radios { not radio.hears.has(radio.name) }
  claim identical(result.problem(), Problem { radios, choices: allowed, client_dbm })
  claim every at, radio in radios {
    if allowed[at].any(channel => is_current(radio, channel)) {
      is_current(radio, result.plan[at])
    } else {
      is_at_best(result.problem(), result.plan, at)
    }
  }

  var board = Board(radios, allowed, client_dbm)
  climb(edit board, board.newcomers())
  board
}

pub fn find(take board: Board, effort: u32, seed: Int, limit: Size? = none) -> Found {
  proved require board.problem().is_within(board.plan, limit)
  claim board.problem().reaches(result.picks, board.score)
  claim board.problem().fits(result.picks, limit)
  claim if result.is_best { board.problem().is_best(result.picks, limit) }
  claim if not result.is_best and limit is some(most) and board.retunings < most {
    beats_any_move(board.problem(), board.plan, result.picks)
  }

  claim result.is_best == has_few_plans(board)
  claim if not result.is_best {
    floor = Floors(board, effort, seed).forced
    board.problem().matches(result.picks, floor)
      and if limit is some(most) and most == board.retunings { result.picks == floor }
  }

  if has_few_plans(board) { return Found { picks: try_all(board, limit), is_best: true } }

  // Only the last arm needs the board again, so the others don't copy it.
  picks = match limit {
    none => Floors(board, effort, seed).unlimited
    some(most) if most == board.retunings => Floors(board, effort, seed).forced
    some(most) => limited_plan(board, most, Floors(board, effort, seed), effort, seed)
  }

  Found { picks, is_best: false }
}

// The plans for the tightest limit and for none. Every run finds the same two, whatever its own
// limit, and does at least as well as each one that fits it.
pub data Floors { forced: List<Size>, unlimited: List<Size> }

// The board has to start with its newcomers fitted in, and no other retuned.
pub fn Floors.new(take board: Board, effort: u32, seed: Int) -> Floors {
  spec problem = (old board).problem()
  claim problem.fits(result.forced, Size((old board).retunings))
  claim problem.reaches(result.forced, (old board).score)
  claim problem.matches(result.unlimited, result.forced)

  annealed = annealed_plan(board, effort, seed)

  // A lone newcomer has been given its best choice already, so the starting plan is the forced one.
  if board.movable_newcomers().size < 2 {
    return Floors { forced: board.picks(), unlimited: annealed }
  }

  tightest = Size(board.retunings)
  move_all(edit board, forced_plan(board, annealed, effort, seed))
  var forced = Best(board, tightest), unlimited = Best(board, none)

  // Annealing's changes are only kept where they beat the forced plan.
  move_all(edit board, annealed)
  undo_useless_changes(edit board, forced.picks)
  climb(edit board, board.movable_radios())
  unlimited.keep_if_better(board)

  // Those changes may all be to newcomers, and then they make a better forced plan too.
  forced.keep_if_better(board)

  // The forced plan is either as it was, or the same as the one that was just offered to both.
  prove unlimited.score >= forced.score
  Floors { forced: forced.picks, unlimited: unlimited.picks }
}

// Annealing can end somewhere worse than it began, so each run has to beat the best so far.
fn annealed_plan(take board: Board, effort: u32, seed: Int) -> List<Size> {
  claim (old board).problem().reaches(result, (old board).score)

  movable = board.movable_radios()
  climb(edit board, movable)
  var best = Best(board, none), rng = random.new(seed)
  for _ in 0..radios_to_anneal.ceil_div(movable.size) {
    invariant identical(best.problem, board.problem()) and best.score >= (old board).score

    anneal(edit board, movable, effort, edit rng)
    climb(edit board, movable)
    undo_useless_changes(edit board, best.picks)
    climb(edit board, movable)
    best.keep_if_better(board)
  }

  best.picks
}

// Looks for the best settings for the newcomers alone. The board has to hold the starting plan.
fn forced_plan(take board: Board, annealed: [Size], effort: u32, seed: Int) -> List<Size> {
  spec problem = (old board).problem()
  claim problem.reaches(result, (old board).score)
  claim problem.fits(result, Size((old board).retunings))

  budget = Budget { limit: Size(board.retunings), start: board.picks() }
  var best = Best(board, budget.limit)

  move_all(edit board, annealed)
  best.keep_if_better(board)
  work = WorkBudget.for_forced_plan(board)

  cut_to_limit(edit board, budget)
  best.keep_if_better(board)

  take_walks(edit board, edit best, budget, board.movable_newcomers(), work, effort, seed)
  climb_winner(edit board, edit best, budget)
  best.picks
}

// Spends a limit that has retunings to spare. The board has to hold the starting plan.
fn limited_plan(
  take board: Board,
  limit: Size,
  floors: Floors,
  effort: u32,
  seed: Int,
) -> List<Size> {
  spec problem = (old board).problem()
  proved require board.retunings < limit
  claim problem.reaches(result, (old board).score) and problem.fits(result, limit)
  claim if problem.fits(floors.forced, limit) { problem.matches(result, floors.forced) }
  claim beats_any_move(problem, (old board).plan, result)

  budget = Budget { limit, start: floors.forced }
  var best = Best(board, limit)

  // Building up from today's settings suits changes that each pay alone.
  moves = make_best_move(edit board, board.movable_radios())
  best.keep_if_better(board)
  spend_on(edit board, budget, moves)
  best.keep_if_better(board)

  move_all(edit board, floors.forced)
  best.keep_if_better(board)

  move_all(edit board, floors.unlimited)
  best.keep_if_better(board)
  work = WorkBudget.for_limited_plan(board)

  // Cutting the unlimited plan down keeps changes that only pay when they're made together.
  cut_to_limit(edit board, budget)
  best.keep_if_better(board)

  take_walks(edit board, edit best, budget, board.movable_radios(), work, effort, seed)
  climb_winner(edit board, edit best, budget)
  best.picks
}

// No change to just one radio of the plan scores higher than these picks.
pub spec fn beats_any_move(problem: Problem, plan: [Channel], picks: [Size]) -> Bool {
  plan.size == problem.choices.size and every radio, channels in problem.choices {
    every channel in channels {
      problem.reaches(picks, problem.score(plan.with_item_at(radio, channel)))
    }
  }
}

// Tries `effort` random moves for each radio. It accepts a loss less and less often as it cools,
// which lets neighbors get out of each other's way where no single move would help.
fn anneal(edit board: Board, movable: [Size], effort: u32, edit rng: random.Rng) {
  claim identical(board.problem(), (old board).problem())

  for round in 0..effort {
    temperature = cooled(first_temperature, round, effort)
    for radio in movable {
      pick = rng.below(board.choice_count(radio))
      gain = board.gain(radio, pick)
      if gain >= 0 or rng.float() < (F64(gain) / temperature).exp() { board.move(radio, pick) }
    }
  }
}

fn cooled(first: F64, round: u32, effort: u32) -> F64 {
  progress = F64(round) / F64(effort)
  first * (last_temperature / first).pow(progress)
}

// Annealing shuffles every radio, even where there was nothing to gain. This puts back each group
// of changes that doesn't raise the score, so that it can't ride on another's gain, or cancel it.
fn undo_useless_changes(edit board: Board, before: [Size]) {
  claim identical(board.problem(), (old board).problem())

  after = board.picks()
  for _, group in changed_groups(board, before) {
    score = board.score
    for radio in group { board.move(radio, before[radio]) }
    if board.score >= score { continue }
    for radio in group { board.move(radio, after[radio]) }
  }
}

// Groups the radios that have changed, so that no radio's speed depends on more than one group.
fn changed_groups(board: Board, before: [Size]) -> Map<Size, List<Size>> {
  is_changed = List.filled_by(board.radio_count(), radio => board.pick(radio) != before[radio])
  var joined = graph.UnionFind()
  for listener in 0..is_changed.size {
    felt = (board.sources(listener) + [listener]).filter(radio => is_changed[radio])
    for radio in felt { _ = joined.union(felt[0], radio) }
  }

  var groups = Map<Size, List<Size>>()
  for radio in 0..is_changed.size {
    if is_changed[radio] { groups.get_or_insert(joined.find(radio), []).push(radio) }
  }

  groups
}

pub fn has_few_plans(board: Board) -> Bool {
  var count = 1
  for radio in 0..board.radio_count() {
    count *= board.choice_count(radio)
    if count > max_plans_to_try { return false }
  }

  true
}

// Counts through every plan like an odometer, even those over the limit. The starting plan wins a
// tie.
fn try_all(take board: Board, limit: Size? = none) -> List<Size> {
  proved require board.problem().is_within(board.plan, limit)
  claim (old board).problem().reaches(result, (old board).score)
  claim (old board).problem().fits(result, limit) and (old board).problem().is_best(result, limit)

  movable = board.movable_radios()
  start = board.picks()
  spec problem = board.problem()
  prove every rival: List<Size> {
    if problem.has_picks(rival) { rival == start or is_ahead(problem, start, rival, start) }
  } by {
    all_are_ahead_at_first(problem, start, rival)
  }

  var best = Best(board, limit)
  while advance(edit board, movable, start) {
    invariant identical(best.problem, board.problem()) and best.score >= (old board).score

    // Every plan within the limit has been matched or beaten, or is still to come.
    invariant every rival: List<Size> {
      if problem.fits(rival, limit) {
        problem.score(problem.plan_of(rival)) <= best.score
          or is_ahead(problem, start, rival, board.picked())
      }
    }

    prove problem.plan_of(board.picked()) == board.plan
    best.keep_if_better(board)
  }

  best.picks
}

// Moves to the next plan. Returns false once every radio has come back to where it started.
fn advance(edit board: Board, movable: [Size], start: [Size]) -> Bool {
  spec problem = (old board).problem()
  spec before = (old board).picked()
  proved require are_movable(problem, movable) and problem.has_picks(start)
  claim identical(board.problem(), problem)

  // No plan is skipped.
  claim every rival: List<Size> {
    if is_ahead(problem, start, rival, before) {
      result and (rival == board.picked() or is_ahead(problem, start, rival, board.picked()))
    }
  }

  for done, radio in movable {
    invariant problem.has_picks(board.picked()) and problem.has_picks(before)
    invariant every at in 0..start.size {
      if done == movable.size or at < movable[done] {
        is_last_turn(problem, start, before, at) and board.picked()[at] == start[at]
      } else {
        board.picked()[at] == before[at]
      }
    }

    next = (board.pick(radio) + 1) % board.choice_count(radio)
    prove next
      == if before[radio] + 1 == problem.choices[radio].size { 0 } else { before[radio] + 1 }
    board.move(radio, next)
    if next != start[radio] {
      prove every rival: List<Size> {
        if is_ahead(problem, start, rival, before) {
          rival == board.picked() or is_ahead(problem, start, rival, board.picked())
        }
      } by {
        none_is_skipped(problem, start, rival, before, board.picked(), radio)
      }

      return true
    }
  }

  false
}

// No other choice for this radio would raise the plan's score.
spec fn is_at_best(problem: Problem, plan: [Channel], radio: Int) -> Bool {
  0 <= radio < plan.size == problem.choices.size and every channel in problem.choices[radio] {
    problem.score(plan.with_item_at(radio, channel)) <= problem.score(plan)
  }
}

// Moves these radios to their best choices, one at a time, until no single move helps. The score
// is a whole number that rises with each move, so this ends.
fn climb(edit board: Board, radios: [Size]) {
  claim identical(board.problem(), (old board).problem())
  claim board.score >= old board.score
  claim every radio in radios { is_at_best(board.problem(), board.plan, radio) }
  claim every at, channel in board.plan { radios.has(at) or channel == (old board).plan[at] }

  loop {
    before = board.score
    spec plan = board.plan
    for done, radio in radios {
      invariant board.score >= before
      invariant if board.score == before {
        board.plan == plan
          and every earlier in radios[..done] { is_at_best(board.problem(), plan, earlier) }
      }

      move_to_best(edit board, radio)
    }

    if board.score == before { return }
  }
}

fn move_to_best(edit board: Board, radio: Size) {
  claim identical(board.problem(), (old board).problem())
  claim board.score >= old board.score
  claim every at, channel in board.plan { at == radio or channel == (old board).plan[at] }
  claim if board.score == old board.score {
    board.plan == (old board).plan and is_at_best(board.problem(), board.plan, radio)
  }

  best = best_move(board, radio)
  if best.gain > 0 { board.move(radio, best.pick) }
}

data Move { radio: Size, pick: Size, gain: Int }

spec fn is_foretold(board: Board, move: Move) -> Bool {
  move.gain == 0
    or move.gain == board.problem().score(board.plan_with(move.radio, move.pick)) - board.score
}

spec fn gains_at_most(board: Board, radio: Int, gain: Int) -> Bool {
  0 <= radio < board.plan.size and every channel in board.problem().choices[radio] {
    board.problem().score(board.plan.with_item_at(radio, channel)) <= board.score + gain
  }
}

// The radio's best choice, which is the one that it has if no other would raise the score.
fn best_move(board: Board, radio: Size) -> Move {
  claim result.radio == radio and result.gain >= 0 and is_foretold(board, result)
  claim gains_at_most(board, radio, result.gain)

  var best = board.pick(radio), best_gain = 0
  for pick in 0..board.choice_count(radio) {
    // Gains are exact, so a move that's foretold to help can't lower the score.
    invariant best_gain == 0
      or best_gain == board.problem().score(board.plan_with(radio, best)) - board.score

    gain = board.gain(radio, pick)
    if gain > best_gain { (best, best_gain) = (pick, gain) }
  }

  Move { radio, pick: best, gain: best_gain }
}
