// Looks for the best plan within a limit on retunings, when there are too many to try them all.
// It proposes plans in several ways, and `keep_if_better` alone decides which one is returned.
part of search

// What may be spent, and on which radios.
data Budget {
  limit: Size,
  start: List<Size>,        // The picks that retune only the forced radios.
  is_optional: List<Bool>,  // Whether it's our choice to retune each radio or not.
}

fn Budget.new(board: Board, limit: Size) -> Budget {
  is_optional = List.filled_by(board.radio_count(), radio => board.could_be_retuned(radio))
  Budget { limit, start: board.picks(), is_optional }
}

// Whether the radio has been retuned by choice.
fn Budget.is_spent_on(self, board: Board, radio: Size) -> Bool {
  @is_optional[radio] and board.pick(radio) != @start[radio]
}

// Whether moving the radio would take one more retuning.
fn Budget.is_needed_by(self, board: Board, radio: Size) -> Bool {
  @is_optional[radio] and board.pick(radio) == @start[radio]
}

data Best { picks: List<Size>, score: Int }

fn Best.keep_if_better(edit self, board: Board, limit: Size) {
  if board.retunings <= limit and board.score > @score {
    (@picks, @score) = (board.picks(), board.score)
  }
}

// The board has to start with only the forced radios retuned.
fn improve_within(take board: Board, limit: Size, effort: u32, seed: Int) -> List<Size> {
  budget = Budget(board, limit)
  unlimited = improve(board, effort, seed)
  var best = Best { picks: board.picks(), score: board.score }
  make_best_move(edit board)
  best.keep_if_better(board, limit)

  move_all(edit board, unlimited)
  if board.retunings <= limit and board.score >= best.score { return unlimited }

  // Cutting the unlimited plan down keeps changes that only pay when they're made together.
  cut_to_limit(edit board, budget)
  polish(edit board, budget)
  best.keep_if_better(board, limit)

  // Building up from today's settings suits changes that each pay alone.
  move_all(edit board, budget.start)
  polish(edit board, budget)
  best.keep_if_better(board, limit)

  best.picks
}

// Makes the one move that raises the score most, if any does.
fn make_best_move(edit board: Board) {
  var best: Move? = none
  for radio in 0..board.radio_count() {
    move = best_move(board, radio)
    if move.gain > (best?.gain else 0) { best = move }
  }

  if best is some(move) { board.move(move.radio, move.pick) }
}

fn move_all(edit board: Board, picks: [Size]) {
  for radio, pick in picks {
    if pick != board.pick(radio) { board.move(radio, pick) }
  }
}

fn gains_more(a: Move, b: Move) -> Bool { a.gain > b.gain }

// Puts back the radios whose retuning buys least. Each one changes what the others buy, so only
// half of the excess is put back before they're weighed again.
fn cut_to_limit(edit board: Board, budget: Budget) {
  while board.retunings > budget.limit {
    var returns = List<Move>()
    for radio, pick in budget.start {
      if budget.is_spent_on(board, radio) {
        returns.push(Move { radio, pick, gain: board.gain(radio, pick) })
      }
    }

    returns.sort_with(gains_more)
    for move in returns[..(board.retunings - budget.limit).ceil_div(2)] {
      board.move(move.radio, move.pick)
    }
  }
}

fn polish(edit board: Board, budget: Budget) {
  climb_within(edit board, budget)
  score = board.score
  retunings = board.retunings
  undo_useless_changes(edit board, budget.start)
  if board.score != score or board.retunings != retunings { climb_within(edit board, budget) }
}

// Climbs until no single move within the limit helps.
fn climb_within(edit board: Board, budget: Budget) {
  movable = movable_radios(board)
  loop {
    before = board.score
    for radio in movable {
      if not budget.is_needed_by(board, radio) { move_to_best(edit board, radio) }
    }

    spend_the_rest(edit board, budget, movable)
    if board.score == before { return }
  }
}

// Retunes the radios that gain most, while the limit lasts.
fn spend_the_rest(edit board: Board, budget: Budget, movable: [Size]) {
  if board.retunings >= budget.limit { return }

  waiting = movable.filter(radio => budget.is_needed_by(board, radio))
  moves = waiting.map(radio => best_move(board, radio)).filter(move => move.gain > 0)
  var queue = Heap.of(moves, gains_more)
  while board.retunings < budget.limit and queue.pop(gains_more) is some(queued) {
    // An earlier move may have taken this one's gain. It only loses its place if that's much of
    // it, or in a crowded room every move would have the whole queue weighed again.
    move = best_move(board, queued.radio)
    if move.gain > queued.gain * 3 / 4 {
      board.move(move.radio, move.pick)
    } else if move.gain > 0 {
      queue.push(move, gains_more)
    }
  }
}
