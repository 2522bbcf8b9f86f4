import ./helpers { open_board }
import ./samples { narrow_survey, pairs }

// How many moves of the first radio each of three rounds pays for.
fn moves_in_rounds(take work: WorkBudget, board: Board) -> List<Int> {
  var counts = List.filled(3, 0)
  for edit count in counts {
    work.start_round(board)
    while not work.is_round_over() {
      work.charge(0)
      count += 1
    }
  }

  counts
}

// Each of 20 radios has two links and overlaps its one listener, so moving it takes 8 + 2 + 8.
fn overlapping_pairs() -> Board { open_board(narrow_survey(pairs(List.filled(10, -50.0)))) }

test "a round of the limited walk gets three quarters of annealing's work" {
  board = overlapping_pairs()
  work = WorkBudget.for_limited_plan(board)
  expect moves_in_rounds(work, board) == [15, 15, 15]
}

test "the forced walk gets less, pays for landings, and pays back what it overspends" {
  // A round has 20 × (8 + 2) to spend, and a move takes 18 + 8 / 2.
  board = overlapping_pairs()
  work = WorkBudget.for_forced_plan(board)
  expect moves_in_rounds(work, board) == [10, 9, 9]
}
