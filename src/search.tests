import ./helpers { open_board }
import ./model
import ./samples { radio, survey_of }
import ./survey { Dbm, Survey }

fn score(survey: Survey, picks: [Size]) -> F64 {
  model.score(survey, picks.map(pick => survey.channels[pick]))
}

test "annealing comes within 1% of each radio's speed in the best plan" {
  var rng = random.new(each(0..10))
  survey = model.open_survey(edit rng, 6, 6)
  best = score(survey, try_all(open_board(survey)))
  expect score(survey, annealed_plan(open_board(survey), 2000, 0)) > best - 6.0 * 0.01
}

test "within a limit, it comes as close to the best plan that keeps it" {
  var rng = random.new(each(0..10))
  survey = model.open_survey(edit rng, 6, 6)
  limit = Size(each(2, 4))
  best = score(survey, try_all(open_board(survey), limit))
  floors = Floors(open_board(survey), 200, 0)
  expect score(survey, limited_plan(open_board(survey), limit, floors, 200, 0)) > best - 6.0 * 0.01
}

// Each radio hears the eight around it. Four channels are just enough to keep them all apart.
fn grid(side: Int) -> Survey {
  survey_of(List.filled_by(side * side, at => {
    var hears = List<(Text, Dbm)>()
    for other in 0..side * side {
      distance = max((at / side - other / side).abs(), (at % side - other % side).abs())
      if distance == 1 { hears.push(("ap{other}", -50.0)) }
    }

    radio("ap{at}", hears)
  }))
}

fn is_quiet(survey: Survey, picks: [Size]) -> Bool {
  plan = picks.map(pick => survey.channels[pick])
  List.filled_by(plan.size, at => model.interference_mw(survey, plan, at)).all(mw => mw == 0.0)
}

test "annealing finds a floor's interference-free plan, which climbing misses" {
  survey = grid(6)
  expect not is_quiet(survey, find(open_board(survey), 0, 0).picks)
  expect is_quiet(survey, find(open_board(survey), 2000, 0).picks)
}

test "changes are judged together if one radio feels them both" {
  survey = survey_of([
    radio("a"),
    radio("b"),
    radio("between", [("a", -50.0), ("b", -50.0)]),
    radio("c", [("between", -50.0)]),
    radio("d", [("c", -50.0)]),
  ])

  var board = open_board(survey)
  before = board.picks()
  for at in [0, 1, 3, 4] { board.move(at, 1) }

  expect changed_groups(board, before).values() == [[0, 1], [3, 4]]
}

// Radios that hear nothing, and have these numbers of choices.
fn board_with(counts: [Size]) -> Board {
  radios = List.filled_by(counts.size, at => radio("ap{at}"))
  choices = counts.map(count => List.filled_by(count, at => samples.channel(at, 20)))
  Board(radios, choices, -60.0)
}

test "every plan is tried if there are at most 200,000" {
  expect find(board_with([400, 1, 500]), 0, 0).is_best
  expect not find(board_with([3, 163, 409]), 0, 0).is_best  // This has 200,001.

  // This has 2^64, which mustn't wrap around to none.
  expect not find(board_with(List.filled(64, Size(2))), 0, 0).is_best
}

test "the starting plan wins a tie" {
  var board = board_with([3, 3])
  board.move(1, 2)
  expect try_all(board) == [0, 2]
}

test "annealing never does worse than climbing alone" (seed: Int) {
  var rng = random.new(seed)
  survey = model.open_survey(edit rng, 60, 6)
  var climbed = open_board(survey)
  climb(edit climbed, climbed.movable_radios())
  expect score(survey, annealed_plan(open_board(survey), 1, seed))
    >= score(survey, climbed.picks()) - model.tolerance(survey)
}

test "however hasty the search, moving one more radio wouldn't help" (seed: Int) {
  var rng = random.new(seed)
  survey = model.open_survey(edit rng, 12, 6)
  picks = annealed_plan(open_board(survey), u32(rng.below(3)), seed)
  limit = score(survey, picks) + model.tolerance(survey)
  for at in 0..12 {
    for pick in 0..6 {
      var moved = copy picks
      moved[at] = pick
      expect score(survey, moved) <= limit
    }
  }
}
