// The ways of improving a plan within a limit on retunings, which `forced_plan` and `limited_plan`
// are made of.
part of search

// How many retunings may be made, and the plan that they start from.
data Budget {
  limit: Size,
  start: List<Size>,  // The picks that retune only the forced radios.
}

// Whether the radio has been retuned by choice.
fn Budget.is_spent_on(self, board: Board, radio: Size) -> Bool {
  not board.is_newcomer(radio) and board.pick(radio) != @start[radio]
}

// Whether moving the radio would take one more retuning.
fn Budget.is_needed_by(self, board: Board, radio: Size) -> Bool {
  not board.is_newcomer(radio) and board.pick(radio) == @start[radio]
}

// Makes the one move that raises the score most, if any does. Returns the moves that it chose
// among.
fn make_best_move(edit board: Board, movable: [Size]) -> List<Move> {
  proved require are_movable(board.problem(), movable)
  claim identical(board.problem(), (old board).problem())
  claim board.retunings <= old board.retunings + 1
  claim every radio in 0..board.plan.size {
    gains_at_most(old board, radio, board.score - old board.score)
  }

  moves = helpful_moves(board, movable)
  if moves.max_by(move => move.gain) is some(move) { board.move(move.radio, move.pick) }
  moves
}

// The best move of each of these radios that has one that raises the score.
fn helpful_moves(board: Board, radios: [Size]) -> List<Move> {
  claim every move in result { move.gain > 0 and is_foretold(board, move) }
  claim every radio in radios { is_matched(board, radio, result) }

  var moves = List<Move>()
  for radio in radios {
    move = best_move(board, radio)
    if move.gain > 0 { moves.push(move) }
  }

  moves
}

// One of these moves gains as much as any that the radio could make.
spec fn is_matched(board: Board, radio: Int, moves: [Move]) -> Bool {
  gains_at_most(board, radio, 0) or any move in moves { gains_at_most(board, radio, move.gain) }
}

fn move_all(edit board: Board, picks: [Size]) {
  claim identical(board.problem(), (old board).problem())
  claim if board.problem().has_picks(picks) { board.plan == board.problem().plan_of(picks) }

  for radio, pick in picks {
    invariant every done in 0..radio { board.pick(done) == picks[done] }

    if pick != board.pick(radio) { board.move(radio, pick) }
  }
}

fn gains_more(a: Move, b: Move) -> Bool { a.gain > b.gain }

// Puts back the radios whose retuning buys least. Each one changes what the others buy, so only
// half of the excess is put back before they're weighed again. Then the rest are settled.
fn cut_to_limit(edit board: Board, budget: Budget) {
  claim identical(board.problem(), (old board).problem())

  while board.retunings > budget.limit {
    var returns = List<Move>()
    for radio, pick in budget.start {
      if budget.is_spent_on(board, radio) {
        returns.push(Move { radio, pick, gain: board.gain(radio, pick) })
      }
    }

    returns.sort_with(gains_more)
    for move in returns[..(board.retunings - budget.limit).ceil_div(2)] {
      board.move(move.radio, move.pick)
    }
  }

  settle(edit board, budget, board.movable_radios())
}

// Only the best plan so far is climbed all the way, which keeps a hasty search quick.
fn climb_winner(edit board: Board, edit best: Best, budget: Budget) {
  proved require identical(best.problem, board.problem())
  claim best.is_no_worse_than(old best)

  move_all(edit board, best.picks)
  climb_within(edit board, budget)
  best.keep_if_better(board)
}

// Climbs until no single move within the limit helps, and every group of changes pays its way.
fn climb_within(edit board: Board, budget: Budget) {
  claim identical(board.problem(), (old board).problem())

  movable = board.movable_radios()
  loop {
    (score, retunings) = (board.score, board.retunings)
    settle(edit board, budget, movable)
    if board.retunings < budget.limit {
      waiting = movable.filter(radio => budget.is_needed_by(board, radio))
      spend_on(edit board, budget, helpful_moves(board, waiting))
    }

    if board.score == score { undo_useless_changes(edit board, budget.start) }
    if board.score == score and board.retunings == retunings { return }
  }
}

// Gives each radio that's changing anyway its best choice.
fn settle(edit board: Board, budget: Budget, movable: [Size]) {
  claim identical(board.problem(), (old board).problem())

  for radio in movable {
    if not budget.is_needed_by(board, radio) { move_to_best(edit board, radio) }
  }
}

// Retunes the radios that gain most, while the limit lasts.
fn spend_on(edit board: Board, budget: Budget, take moves: List<Move>) {
  claim identical(board.problem(), (old board).problem())

  var queue = Heap.of(moves, gains_more), requeued = Set<Size>()
  while board.retunings < budget.limit and queue.pop(gains_more) is some(queued) {
    // An earlier move may have taken some of this one's gain. It only loses its place once, or in
    // a crowded room every move would have the whole queue weighed again.
    move = best_move(board, queued.radio)
    if move.gain == 0 { continue }
    if move.gain < queued.gain and requeued.add(move.radio) {
      queue.push(move, gains_more)
    } else {
      board.move(move.radio, move.pick)
    }
  }
}
