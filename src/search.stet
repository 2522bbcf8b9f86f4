// Looks for the plan with the highest score. It only picks among each radio's allowed choices, so
// nothing here can break a rule, and no step ever returns a worse board than it was given.
import ./board { Board }

// A change with at most this many possible plans takes a fraction of a second to try in full.
const max_plans_to_try = 200_000

pub data Found { picks: List<Size>, is_best: Bool }

pub fn find(take board: Board) -> Found {
  if has_few_plans(board) { return Found { picks: try_all(board), is_best: true } }

  climb(edit board)
  Found { picks: board.picks(), is_best: false }
}

fn has_few_plans(board: Board) -> Bool {
  var count = 1
  for radio in 0..board.radio_count() {
    count *= board.choice_count(radio)
    if count > max_plans_to_try { return false }
  }

  true
}

// Counts through every plan like an odometer. The starting plan wins a tie.
fn try_all(take board: Board) -> List<Size> {
  movable = movable_radios(board)
  start = board.picks()
  var best = copy start, best_score = board.score
  while advance(edit board, movable, start) {
    if board.score <= best_score { continue }
    best_score = board.score
    for radio in movable { best[radio] = board.pick(radio) }
  }

  best
}

// Moves to the next plan. Returns false once every radio has come back to where it started.
fn advance(edit board: Board, movable: [Size], start: [Size]) -> Bool {
  for radio in movable {
    next = (board.pick(radio) + 1) % board.choice_count(radio)
    board.move(radio, next)
    if next != start[radio] { return true }
  }

  false
}

// Moves one radio at a time to its best choice, until no single move helps. The score is a whole
// number that rises with each move, so this ends.
fn climb(edit board: Board) {
  movable = movable_radios(board)
  loop {
    before = board.score
    for radio in movable { move_to_best(edit board, radio) }
    if board.score == before { return }
  }
}

fn move_to_best(edit board: Board, radio: Size) {
  var best = board.pick(radio), best_gain = 0
  for pick in 0..board.choice_count(radio) {
    gain = board.gain(radio, pick)
    if gain > best_gain { (best, best_gain) = (pick, gain) }
  }

  if best_gain > 0 { board.move(radio, best) }
}

fn movable_radios(board: Board) -> List<Size> {
  var movable = List<Size>()
  for radio in 0..board.radio_count() {
    if board.choice_count(radio) > 1 { movable.push(radio) }
  }

  movable
}
