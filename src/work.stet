// How much a walk (walk.stet) may do. A step can move any radio, and some take far longer than
// others, so a round is an amount of work and not a number of steps. Work is a rough measure of
// time that's the same on every machine, and its unit is one visit to a link between two radios.
//
// A round of plain annealing weighs one move of each radio, and a walk's round is sized against
// that. Changing any number here changes which plans are found.
import ./board { Board }

// Weighing a move visits each of the radio's links, and has about this much else to do.
const work_to_begin_move = 8

// A listener whose interference changes takes this much more, as its speed is worked out again.
const work_to_update_listener = 8

// Work only roughly follows time, so a walk's round gets somewhat less than annealing's had.
const percent_of_annealing = 75

pub type WorkBudget {
  per_round: Int,
  counts_landings: Bool,  // Whether a move also pays for the listeners that the radio lands on.
  movable: List<Size>,
  prices: List<Int>,  // What it takes to move each radio, as of the start of this round.
  left: Int = 0,      // What one round overspends comes out of the next.
}

// A limit may make a run three times as slow, which leaves this walk about as long as annealing
// took. The board has to hold the unlimited plan.
pub fn WorkBudget.for_limited_plan(board: Board) -> WorkBudget {
  movable = board.movable_radios()
  per_round = share_of_annealing(board, movable)
  WorkBudget {
    per_round,
    counts_landings: false,
    movable,
    prices: List.filled(board.radio_count(), 0),
  }
}

// Even a run with no limit looks for the forced plan, and may only be twice as slow for it. So this
// budget is stricter in two ways. It counts landings, and it gives no more than annealing would
// have had with no overlaps, since its plan may have far more of them than it had along the way.
// The board has to hold the annealed plan.
pub fn WorkBudget.for_forced_plan(board: Board) -> WorkBudget {
  movable = board.movable_radios()
  without_overlaps = movable.sum(radio => work_to_visit(board, radio))
  per_round = min(share_of_annealing(board, movable), without_overlaps)
  WorkBudget {
    per_round,
    counts_landings: true,
    movable,
    prices: List.filled(board.radio_count(), 0),
  }
}

pub fn WorkBudget.start_round(edit self, board: Board) {
  @left += @per_round
  for radio in @movable {
    @prices[radio] = work_to_move(board, radio)
    if @counts_landings { @prices[radio] += work_to_land(board, radio) }
  }
}

// Pays for weighing a move of this radio, or for making one.
pub fn WorkBudget.charge(edit self, radio: Size) { @left -= @prices[radio] }

pub fn WorkBudget.is_round_over(self) -> Bool { @left <= 0 }

fn share_of_annealing(board: Board, movable: [Size]) -> Int {
  movable.sum(radio => work_to_move(board, radio)) * percent_of_annealing / 100
}

// A move visits the radio's links, and updates the listeners that it overlapped where it was.
fn work_to_move(board: Board, radio: Size) -> Int {
  work_to_visit(board, radio) + work_to_update_listener * board.overlapped_listener_count(radio)
}

fn work_to_visit(board: Board, radio: Size) -> Int {
  work_to_begin_move + board.source_count(radio) + board.listener_count(radio)
}

// On average, a radio that moves lands on one choice's share of its listeners, and updates those.
fn work_to_land(board: Board, radio: Size) -> Int {
  work_to_update_listener * board.listener_count(radio) / board.choice_count(radio)
}
