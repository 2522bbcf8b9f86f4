// Looks for the best plan within a limit on retunings, when there are too many to try them all.
// It proposes plans in several ways, and `keep_if_better` alone decides which one is returned.
part of search

// What may be spent, and on which radios.
data Budget {
  limit: Size,
  start: List<Size>,  // The picks that retune only the forced radios.
}

// Whether the radio has been retuned by choice.
fn Budget.is_spent_on(self, board: Board, radio: Size) -> Bool {
  not board.is_newcomer(radio) and board.pick(radio) != @start[radio]
}

// Whether moving the radio would take one more retuning.
fn Budget.is_needed_by(self, board: Board, radio: Size) -> Bool {
  not board.is_newcomer(radio) and board.pick(radio) == @start[radio]
}

// No change to just one radio of the plan scores higher than these picks.
pub spec fn beats_any_move(problem: Problem, plan: [Channel], picks: [Size]) -> Bool {
  plan.size == problem.choices.size and every radio, channels in problem.choices {
    every channel in channels {
      problem.reaches(picks, problem.score(plan.with_item_at(radio, channel)))
    }
  }
}

// The board has to start with only the forced radios retuned.
fn improve_within(
  take board: Board,
  limit: Size,
  floors: Floors,
  effort: u32,
  seed: Int,
) -> List<Size> {
  spec problem = (old board).problem()
  proved require board.retunings <= limit
  claim problem.reaches(result, (old board).score) and problem.fits(result, limit)
  claim if problem.fits(floors.forced, limit) { problem.matches(result, floors.forced) }
  claim if (old board).retunings < limit { beats_any_move(problem, (old board).plan, result) }

  budget = Budget { limit, start: floors.forced }
  has_spare = board.retunings < limit
  movable = board.movable_radios()
  var best = Best(board, limit)
  moves = make_best_move(edit board, movable)
  best.keep_if_better(board)

  // Building up from today's settings suits changes that each pay alone.
  spend_on(edit board, budget, moves)
  best.keep_if_better(board)

  move_all(edit board, floors.forced)
  best.keep_if_better(board)
  spec floor = best.score
  move_all(edit board, floors.unlimited)
  best.keep_if_better(board)
  work = if has_spare {
    WorkBudget.for_limited_plan(board, movable)
  } else {
    WorkBudget.for_forced_plan(board, movable)
  }

  // Cutting the unlimited plan down keeps changes that only pay when they're made together.
  cut_to_limit(edit board, budget)
  settle(edit board, budget, movable)
  best.keep_if_better(board)

  var rng = random.new(seed)
  runs = if effort == 0 { 0 } else { radios_to_anneal.ceil_div(movable.size) }
  for _ in 0..runs {
    invariant identical(best.problem, problem) and best.limit == limit and best.score >= floor

    move_all(edit board, budget.start)
    anneal_within(edit board, budget, effort, work, rng.below(Int.max_value()))
    settle(edit board, budget, movable)
    undo_useless_changes(edit board, budget.start)
    best.keep_if_better(board)
  }

  // Only the winner is climbed all the way, which keeps a hasty search quick.
  move_all(edit board, best.picks)
  climb_within(edit board, budget, movable)
  best.keep_if_better(board)
  best.picks
}

// Makes the one move that raises the score most, if any does. Returns the moves that it chose
// among.
fn make_best_move(edit board: Board, movable: [Size]) -> List<Move> {
  proved require are_movable(board.problem(), movable)
  claim identical(board.problem(), (old board).problem())
  claim board.retunings <= old board.retunings + 1
  claim every radio in 0..board.plan.size {
    gains_at_most(old board, radio, board.score - old board.score)
  }

  moves = helpful_moves(board, movable)
  if moves.max_by(move => move.gain) is some(move) { board.move(move.radio, move.pick) }
  moves
}

// The best move of each of these radios that has one that raises the score.
fn helpful_moves(board: Board, radios: [Size]) -> List<Move> {
  claim every move in result { move.gain > 0 and is_foretold(board, move) }
  claim every radio in radios { is_matched(board, radio, result) }

  var moves = List<Move>()
  for radio in radios {
    move = best_move(board, radio)
    if move.gain > 0 { moves.push(move) }
  }

  moves
}

// One of these moves gains as much as any that the radio could make.
spec fn is_matched(board: Board, radio: Int, moves: [Move]) -> Bool {
  gains_at_most(board, radio, 0) or any move in moves { gains_at_most(board, radio, move.gain) }
}

fn move_all(edit board: Board, picks: [Size]) {
  claim identical(board.problem(), (old board).problem())
  claim if board.problem().has_picks(picks) { board.plan == board.problem().plan_of(picks) }

  for radio, pick in picks {
    invariant every done in 0..radio { board.pick(done) == picks[done] }

    if pick != board.pick(radio) { board.move(radio, pick) }
  }
}

fn gains_more(a: Move, b: Move) -> Bool { a.gain > b.gain }

// Puts back the radios whose retuning buys least. Each one changes what the others buy, so only
// half of the excess is put back before they're weighed again.
fn cut_to_limit(edit board: Board, budget: Budget) {
  claim identical(board.problem(), (old board).problem())

  while board.retunings > budget.limit {
    var returns = List<Move>()
    for radio, pick in budget.start {
      if budget.is_spent_on(board, radio) {
        returns.push(Move { radio, pick, gain: board.gain(radio, pick) })
      }
    }

    returns.sort_with(gains_more)
    for move in returns[..(board.retunings - budget.limit).ceil_div(2)] {
      board.move(move.radio, move.pick)
    }
  }
}

// Climbs until no single move within the limit helps, and every group of changes pays its way.
fn climb_within(edit board: Board, budget: Budget, movable: [Size]) {
  claim identical(board.problem(), (old board).problem())

  loop {
    (score, retunings) = (board.score, board.retunings)
    settle(edit board, budget, movable)
    if board.retunings < budget.limit {
      waiting = movable.filter(radio => budget.is_needed_by(board, radio))
      spend_on(edit board, budget, helpful_moves(board, waiting))
    }

    if board.score == score { undo_useless_changes(edit board, budget.start) }
    if board.score == score and board.retunings == retunings { return }
  }
}

// Gives each radio that's changing anyway its best choice.
fn settle(edit board: Board, budget: Budget, movable: [Size]) {
  claim identical(board.problem(), (old board).problem())

  for radio in movable {
    if not budget.is_needed_by(board, radio) { move_to_best(edit board, radio) }
  }
}

// Retunes the radios that gain most, while the limit lasts.
fn spend_on(edit board: Board, budget: Budget, take moves: List<Move>) {
  claim identical(board.problem(), (old board).problem())

  var queue = Heap.of(moves, gains_more), requeued = Set<Size>()
  while board.retunings < budget.limit and queue.pop(gains_more) is some(queued) {
    // An earlier move may have taken some of this one's gain. It only loses its place once, or in
    // a crowded room every move would have the whole queue weighed again.
    move = best_move(board, queued.radio)
    if move.gain == 0 { continue }
    if move.gain < queued.gain and requeued.add(move.radio) {
      queue.push(move, gains_more)
    } else {
      board.move(move.radio, move.pick)
    }
  }
}
