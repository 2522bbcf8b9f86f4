// Looks for the best plan within a limit on retunings, when there are too many to try them all.
part of search

// The board has to start with only the forced radios retuned.
fn improve_within(take board: Board, limit: Size, effort: u32, seed: Int) -> List<Size> {
  unlimited = improve(board, effort, seed)
  if board.retunings < limit { make_best_move(edit board) }
  best = board.picks()
  best_score = board.score

  move_all(edit board, unlimited)
  if board.retunings <= limit and board.score >= best_score { return unlimited }
  best
}

// Makes the one move that raises the score most, if any does.
fn make_best_move(edit board: Board) {
  var best: Move? = none
  for radio in 0..board.radio_count() {
    move = best_move(board, radio)
    if move.gain > (best?.gain else 0) { best = move }
  }

  if best is some(move) { board.move(move.radio, move.pick) }
}

fn move_all(edit board: Board, picks: [Size]) {
  for radio, pick in picks {
    if pick != board.pick(radio) { board.move(radio, pick) }
  }
}
