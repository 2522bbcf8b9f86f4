// The best plan that a search has come across. A search only proposes plans, by setting them out on
// a board, and `keep_if_better` alone decides which one wins.
import ./board { Board, are_movable }
import ./scoring { Problem }

pub type Best {
  pub readonly picks: List<Size>,
  pub readonly score: Int,
  pub readonly limit: Size?,  // A plan with more retunings than this can't win.
  pub readonly problem: ProofOnly<Problem>,
  movable: List<Size>,
}
  claim @problem.scores(@picks, @score) and @problem.fits(@picks, @limit)
  claim are_movable(@problem, @movable)

// It's still for the same problem and limit, and scores at least as well.
pub spec fn Best.is_no_worse_than(self, earlier: Best) -> Bool {
  identical(@problem, earlier.problem) and @limit == earlier.limit and @score >= earlier.score
}

// Starts with the plan that's on the board.
pub fn Best.new(board: Board, limit: Size?) -> Best {
  proved require board.problem().is_within(board.plan, limit)
  claim identical(result.problem, board.problem()) and result.limit == limit
  claim result.score == board.score

  Best {
    picks: board.picks(),
    score: board.score,
    limit,
    problem: proof_only(board.problem()),
    movable: board.movable_radios(),
  }
}

// Takes the board's plan if it's within the limit and scores higher. So the earlier wins a tie.
pub fn Best.keep_if_better(edit self, board: Board) {
  proved require identical(@problem, board.problem())
  claim @is_no_worse_than(old self)
  claim if @problem.is_within(board.plan, @limit) { @score >= board.score }
  claim @score == old @score or @score == board.score

  if board.score <= @score or (@limit is some(most) and board.retunings > most) { return }
  @score = board.score
  save_picks(edit @picks, board, @movable)
}

// Only a movable radio's pick can differ, so this is quick however large the building is.
fn save_picks(edit picks: [Size], board: Board, movable: [Size]) {
  proved require board.problem().has_picks(picks) and are_movable(board.problem(), movable)
  claim board.problem().scores(picks, board.score) and picks == board.picked()

  for done, radio in movable {
    invariant board.problem().has_picks(picks)
    invariant every earlier in 0..done { picks[movable[earlier]] == board.pick(movable[earlier]) }

    picks[radio] = board.pick(radio)
  }
}
