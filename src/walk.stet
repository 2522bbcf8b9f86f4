// Annealing that never goes over the limit. Once the limit is spent, one radio can only be retuned
// if another is put back, so a step here may move several, and they're kept or undone together.
part of search

// This share of the steps have a radio trade places with a neighbor. Moving one at a time, they'd
// have to pass through each other, with a limit's worth of easier gains in the way.
const swap_share = 0.3

// With swaps there's less need of heat, and a hotter start spends more of its time on noise.
const first_walk_temperature = 1.0 * points_per_unit

type Walk {
  rng: random.Rng,
  work: WorkBudget,
  chosen: Set<Size> = Set(),       // The radios that have been retuned by choice.
  trail: List<(Size, Size)> = [],  // Each radio that this step has moved, and the pick that it had.
}

// Walks from the budget's start, as many times as plain annealing runs, and offers each result. A
// step begins at one of `radios`, which can't be empty. Every walk gets its own copy of `work`.
fn take_walks(
  edit board: Board,
  edit best: Best,
  budget: Budget,
  radios: [Size],
  work: WorkBudget,
  effort: u32,
  seed: Int,
) {
  proved require identical(best.problem, board.problem())
  claim identical(board.problem(), (old board).problem()) and best.is_no_worse_than(old best)

  if effort == 0 { return }

  movable = board.movable_radios()
  var rng = random.new(seed)
  for _ in 0..radios_to_anneal.ceil_div(movable.size) {
    move_all(edit board, budget.start)
    var walk = Walk { rng: random.new(rng.below(Int.max_value())), work }
    walk.anneal(edit board, budget, radios, effort)
    settle(edit board, budget, movable)
    undo_useless_changes(edit board, budget.start)
    best.keep_if_better(board)
  }
}

fn Walk.anneal(edit self, edit board: Board, budget: Budget, radios: [Size], effort: u32) {
  claim identical(board.problem(), (old board).problem())

  newcomers = board.movable_newcomers()
  for round in 0..effort {
    temperature = cooled(first_walk_temperature, round, effort)
    @work.start_round(board)
    while not @work.is_round_over() {
      radio = @next_radio(radios, newcomers)
      @step(edit board, budget, radio, temperature)
    }
  }
}

// Half of the steps go to the radios that are changing anyway, however few of the building they
// are.
fn Walk.next_radio(edit self, all: [Size], newcomers: [Size]) -> Size {
  changing = newcomers.size + @chosen.size
  if changing == 0 or @rng.chance(0.5) { return all[@rng.below(all.size)] }

  at = @rng.below(changing)
  if at < newcomers.size { newcomers[at] } else { @chosen.key_at(at - newcomers.size) }
}

fn Walk.step(edit self, edit board: Board, budget: Budget, radio: Size, temperature: F64) {
  claim identical(board.problem(), (old board).problem())

  // The lowest score that this step may end on. It's the same test that `anneal` makes.
  floor = F64(board.score) + temperature * @rng.float().ln()
  var last = radio, pick = Size(@rng.below(board.choice_count(radio)))
  @trail.clear()
  if @rng.chance(swap_share) and board.loudest_on(radio, pick) is some(neighbor) {
    vacated = board.pick(radio)
    @move(edit board, budget, radio, pick)
    (last, pick) = (neighbor, vacated)
  }

  @work.charge(last)
  if F64(board.score + board.gain(last, pick)) >= floor {
    @move(edit board, budget, last, pick)
    while board.retunings > budget.limit {
      // Putting back one of this step's own radios would waste the step.
      other = @chosen.key_at(@rng.below(@chosen.size))
      if @chosen.size > 2 and (other == radio or other == last) { continue }
      @move(edit board, budget, other, budget.start[other])
    }

    if F64(board.score) >= floor { return }
  }

  for (moved, before) in reverse copy @trail { @move(edit board, budget, moved, before) }
}

fn Walk.move(edit self, edit board: Board, budget: Budget, radio: Size, pick: Size) {
  claim identical(board.problem(), (old board).problem())

  @trail.push((radio, board.pick(radio)))
  @work.charge(radio)
  board.move(radio, pick)
  if budget.is_spent_on(board, radio) { @chosen.add(radio) } else { @chosen.swap_remove(radio) }
}
