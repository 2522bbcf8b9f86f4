// Looks for the plan with the highest score. It only picks among each radio's allowed choices, so
// nothing here can break a rule, and no step ever returns a worse board than it was given.
import ./board { Board }

// Moves one radio at a time to its best choice, until no single move helps. The score is a whole
// number that rises with each move, so this ends.
pub fn climb(edit board: Board) {
  movable = movable_radios(board)
  loop {
    before = board.score
    for radio in movable { move_to_best(edit board, radio) }
    if board.score == before { return }
  }
}

fn move_to_best(edit board: Board, radio: Size) {
  var best = board.pick(radio), best_gain = 0
  for pick in 0..board.choice_count(radio) {
    gain = board.gain(radio, pick)
    if gain > best_gain { (best, best_gain) = (pick, gain) }
  }

  if best_gain > 0 { board.move(radio, best) }
}

fn movable_radios(board: Board) -> List<Size> {
  var movable = List<Size>()
  for radio in 0..board.radio_count() {
    if board.choice_count(radio) > 1 { movable.push(radio) }
  }

  movable
}
