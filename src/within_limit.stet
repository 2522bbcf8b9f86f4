// Looks for the best plan within a limit on retunings, when there are too many to try them all.
// It proposes plans in several ways, and `keep_if_better` alone decides which one is returned.
part of search

// What may be spent, and on which radios.
data Budget {
  limit: Size,
  start: List<Size>,        // The picks that retune only the forced radios.
  is_optional: List<Bool>,  // Whether it's our choice to retune each radio or not.
}

fn Budget.new(board: Board, limit: Size) -> Budget {
  is_optional = List.filled_by(board.radio_count(), radio => board.could_be_retuned(radio))
  Budget { limit, start: board.picks(), is_optional }
}

// Whether the radio has been retuned by choice.
fn Budget.is_spent_on(self, board: Board, radio: Size) -> Bool {
  @is_optional[radio] and board.pick(radio) != @start[radio]
}

// Whether moving the radio would take one more retuning.
fn Budget.is_needed_by(self, board: Board, radio: Size) -> Bool {
  @is_optional[radio] and board.pick(radio) == @start[radio]
}

data Best { picks: List<Size>, score: Int }

fn Best.keep_if_better(edit self, board: Board, limit: Size) {
  if board.retunings <= limit and board.score > @score {
    (@picks, @score) = (board.picks(), board.score)
  }
}

// The board has to start with only the forced radios retuned.
fn improve_within(take board: Board, limit: Size, effort: u32, seed: Int) -> List<Size> {
  budget = Budget(board, limit)
  movable = movable_radios(board)
  unlimited = improve(board, effort, seed)
  var best = Best { picks: board.picks(), score: board.score }
  moves = helpful_moves(board, movable)
  if moves.max_by(move => move.gain) is some(move) { board.move(move.radio, move.pick) }
  best.keep_if_better(board, limit)

  // Building up from today's settings suits changes that each pay alone.
  spend_on(edit board, budget, moves)
  best.keep_if_better(board, limit)

  move_all(edit board, unlimited)
  best.keep_if_better(board, limit)

  // A limit may only make a run three times as slow, and work is a rough measure of time. So
  // annealing gets somewhat less than it had without the limit.
  work_per_round = movable.sum(radio => board.work_to_move(radio)) * 3 / 4

  // Cutting the unlimited plan down keeps changes that only pay when they're made together.
  cut_to_limit(edit board, budget)
  settle(edit board, budget, movable)
  best.keep_if_better(board, limit)

  var rng = random.new(seed)
  runs = if effort == 0 { 0 } else { radios_to_anneal.ceil_div(movable.size) }
  for _ in 0..runs {
    move_all(edit board, budget.start)
    anneal_within(edit board, budget, effort, work_per_round, rng.below(Int.max_value()))
    settle(edit board, budget, movable)
    undo_useless_changes(edit board, budget.start)
    best.keep_if_better(board, limit)
  }

  // Only the winner is climbed all the way, which keeps a hasty search quick.
  move_all(edit board, best.picks)
  climb_within(edit board, budget, movable)
  best.keep_if_better(board, limit)
  best.picks
}

// The best move of each of these radios that has one that raises the score.
fn helpful_moves(board: Board, radios: [Size]) -> List<Move> {
  var moves = List<Move>()
  for radio in radios {
    move = best_move(board, radio)
    if move.gain > 0 { moves.push(move) }
  }

  moves
}

fn move_all(edit board: Board, picks: [Size]) {
  for radio, pick in picks {
    if pick != board.pick(radio) { board.move(radio, pick) }
  }
}

fn gains_more(a: Move, b: Move) -> Bool { a.gain > b.gain }

// Puts back the radios whose retuning buys least. Each one changes what the others buy, so only
// half of the excess is put back before they're weighed again.
fn cut_to_limit(edit board: Board, budget: Budget) {
  while board.retunings > budget.limit {
    var returns = List<Move>()
    for radio, pick in budget.start {
      if budget.is_spent_on(board, radio) {
        returns.push(Move { radio, pick, gain: board.gain(radio, pick) })
      }
    }

    returns.sort_with(gains_more)
    for move in returns[..(board.retunings - budget.limit).ceil_div(2)] {
      board.move(move.radio, move.pick)
    }
  }
}

// Climbs until no single move within the limit helps, and every group of changes pays its way.
fn climb_within(edit board: Board, budget: Budget, movable: [Size]) {
  loop {
    (score, retunings) = (board.score, board.retunings)
    settle(edit board, budget, movable)
    if board.retunings < budget.limit {
      waiting = movable.filter(radio => budget.is_needed_by(board, radio))
      spend_on(edit board, budget, helpful_moves(board, waiting))
    }

    if board.score == score { undo_useless_changes(edit board, budget.start) }
    if board.score == score and board.retunings == retunings { return }
  }
}

// Gives each radio that's changing anyway its best choice.
fn settle(edit board: Board, budget: Budget, movable: [Size]) {
  for radio in movable {
    if not budget.is_needed_by(board, radio) { move_to_best(edit board, radio) }
  }
}

// Retunes the radios that gain most, while the limit lasts.
fn spend_on(edit board: Board, budget: Budget, take moves: List<Move>) {
  var queue = Heap.of(moves, gains_more), requeued = Set<Size>()
  while board.retunings < budget.limit and queue.pop(gains_more) is some(queued) {
    // An earlier move may have taken some of this one's gain. It only loses its place once, or in
    // a crowded room every move would have the whole queue weighed again.
    move = best_move(board, queued.radio)
    if move.gain == 0 { continue }
    if move.gain < queued.gain and requeued.add(move.radio) {
      queue.push(move, gains_more)
    } else {
      board.move(move.radio, move.pick)
    }
  }
}
