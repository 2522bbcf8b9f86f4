// Annealing that never goes over the limit. Once the limit is spent, one radio can only be retuned
// if another is put back, so a step here may move several, and they're kept or undone together.
part of search

// This share of the steps have a radio trade places with a neighbor. Moving one at a time, they'd
// have to pass through each other, with a limit's worth of easier gains in the way.
const swap_share = 0.3

// With swaps there's less need of heat, and a hotter start spends more of its time on noise.
const first_walk_temperature = 1.0 * points_per_unit

type Walk {
  rng: random.Rng,
  work: List<Int>,  // What it takes to move each radio, as of the start of this round.
  work_left: Int = 0,
  chosen: Set<Size> = Set(),       // The radios that have been retuned by choice.
  trail: List<(Size, Size)> = [],  // Each radio that this step has moved, and the pick that it had.
}

// How much a walk may do in each round, given a board with the plan that annealing made. Work is
// only a rough measure of time, so the walk gets somewhat less than annealing had.
fn work_for_round(board: Board, movable: [Size], has_spare: Bool) -> Int {
  // A limit may make a run three times as slow.
  work = movable.sum(radio => board.work_to_move(radio)) * 3 / 4
  if has_spare { return work }

  // Every run makes the walk that has no retunings to spare, and may only be twice as slow for it.
  // Radios may overlap far more in the plan than they did as it was annealed.
  min(work, movable.sum(radio => board.least_work_to_move(radio)))
}

// A round is an amount of work and not a number of steps, since a step can move any radio, and some
// take far longer than others. The board has to be at the budget's start.
fn anneal_within(edit board: Board, budget: Budget, effort: u32, work_per_round: Int, seed: Int) {
  claim identical(board.problem(), (old board).problem())

  movable = board.movable_radios()
  newcomers = board.movable_newcomers()
  has_spare = board.retunings < budget.limit
  if newcomers.is_empty() and not has_spare { return }

  var walk = Walk { rng: random.new(seed), work: List.filled(board.radio_count(), 0) }
  for round in 0..effort {
    temperature = cooled(first_walk_temperature, round, effort)
    for radio in movable { walk.work[radio] = board.work_to_move(radio) }

    // This walk has less time to spare as well (see `work_for_round`), so it counts all its work.
    if not has_spare {
      for radio in movable { walk.work[radio] += board.work_to_land(radio) }
    }

    walk.work_left += work_per_round
    while walk.work_left > 0 {
      radio = walk.next_radio(if has_spare { movable } else { newcomers }, newcomers)
      walk.step(edit board, budget, radio, temperature)
    }
  }
}

// Half of the steps go to the radios that are changing anyway, however few of the building they
// are.
fn Walk.next_radio(edit self, all: [Size], newcomers: [Size]) -> Size {
  changing = newcomers.size + @chosen.size
  if changing == 0 or @rng.chance(0.5) { return all[@rng.below(all.size)] }

  at = @rng.below(changing)
  if at < newcomers.size { newcomers[at] } else { @chosen.key_at(at - newcomers.size) }
}

fn Walk.step(edit self, edit board: Board, budget: Budget, radio: Size, temperature: F64) {
  claim identical(board.problem(), (old board).problem())

  // The lowest score that this step may end on. It's the same test that `anneal` makes.
  floor = F64(board.score) + temperature * @rng.float().ln()
  var last = radio, pick = Size(@rng.below(board.choice_count(radio)))
  @trail.clear()
  if @rng.chance(swap_share) and board.loudest_on(radio, pick) is some(neighbor) {
    vacated = board.pick(radio)
    @move(edit board, budget, radio, pick)
    (last, pick) = (neighbor, vacated)
  }

  @work_left -= @work[last]
  if F64(board.score + board.gain(last, pick)) >= floor {
    @move(edit board, budget, last, pick)
    while board.retunings > budget.limit {
      // Putting back one of this step's own radios would waste the step.
      other = @chosen.key_at(@rng.below(@chosen.size))
      if @chosen.size > 2 and (other == radio or other == last) { continue }
      @move(edit board, budget, other, budget.start[other])
    }

    if F64(board.score) >= floor { return }
  }

  for (moved, before) in reverse copy @trail { @move(edit board, budget, moved, before) }
}

fn Walk.move(edit self, edit board: Board, budget: Budget, radio: Size, pick: Size) {
  claim identical(board.problem(), (old board).problem())

  @trail.push((radio, board.pick(radio)))
  @work_left -= @work[radio]
  board.move(radio, pick)
  if budget.is_spent_on(board, radio) { @chosen.add(radio) } else { @chosen.swap_remove(radio) }
}
