// Annealing that never goes over the limit. Once the limit is spent, one radio can only be retuned
// if another is put back, so a step here may move several, and they're kept or undone together.
part of search

// This share of the steps have a radio trade places with a neighbor. Moving one at a time, they'd
// have to pass through each other, with a limit's worth of easier gains in the way.
const swap_share = 0.3

// With swaps there's less need of heat, and a hotter start spends more of its time on noise.
const first_walk_temperature = 1.0 * points_per_unit

type Walk {
  rng: random.Rng,
  work: WorkBudget,
  chosen: Set<Size> = Set(),       // The radios that have been retuned by choice.
  trail: List<(Size, Size)> = [],  // Each radio that this step has moved, and the pick that it had.
}

// The board has to be at the budget's start.
fn anneal_within(edit board: Board, budget: Budget, effort: u32, take work: WorkBudget, seed: Int) {
  claim identical(board.problem(), (old board).problem())

  movable = board.movable_radios()
  newcomers = board.movable_newcomers()
  has_spare = board.retunings < budget.limit
  if newcomers.is_empty() and not has_spare { return }

  var walk = Walk { rng: random.new(seed), work }
  for round in 0..effort {
    temperature = cooled(first_walk_temperature, round, effort)
    walk.work.start_round(board, movable)
    while not walk.work.is_round_over() {
      radio = walk.next_radio(if has_spare { movable } else { newcomers }, newcomers)
      walk.step(edit board, budget, radio, temperature)
    }
  }
}

// Half of the steps go to the radios that are changing anyway, however few of the building they
// are.
fn Walk.next_radio(edit self, all: [Size], newcomers: [Size]) -> Size {
  changing = newcomers.size + @chosen.size
  if changing == 0 or @rng.chance(0.5) { return all[@rng.below(all.size)] }

  at = @rng.below(changing)
  if at < newcomers.size { newcomers[at] } else { @chosen.key_at(at - newcomers.size) }
}

fn Walk.step(edit self, edit board: Board, budget: Budget, radio: Size, temperature: F64) {
  claim identical(board.problem(), (old board).problem())

  // The lowest score that this step may end on. It's the same test that `anneal` makes.
  floor = F64(board.score) + temperature * @rng.float().ln()
  var last = radio, pick = Size(@rng.below(board.choice_count(radio)))
  @trail.clear()
  if @rng.chance(swap_share) and board.loudest_on(radio, pick) is some(neighbor) {
    vacated = board.pick(radio)
    @move(edit board, budget, radio, pick)
    (last, pick) = (neighbor, vacated)
  }

  @work.charge(last)
  if F64(board.score + board.gain(last, pick)) >= floor {
    @move(edit board, budget, last, pick)
    while board.retunings > budget.limit {
      // Putting back one of this step's own radios would waste the step.
      other = @chosen.key_at(@rng.below(@chosen.size))
      if @chosen.size > 2 and (other == radio or other == last) { continue }
      @move(edit board, budget, other, budget.start[other])
    }

    if F64(board.score) >= floor { return }
  }

  for (moved, before) in reverse copy @trail { @move(edit board, budget, moved, before) }
}

fn Walk.move(edit self, edit board: Board, budget: Budget, radio: Size, pick: Size) {
  claim identical(board.problem(), (old board).problem())

  @trail.push((radio, board.pick(radio)))
  @work.charge(radio)
  board.move(radio, pick)
  if budget.is_spent_on(board, radio) { @chosen.add(radio) } else { @chosen.swap_remove(radio) }
}
