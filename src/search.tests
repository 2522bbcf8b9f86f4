import ./model
import ./samples { radio, survey_of }
import ./survey { Dbm, Survey }

fn open_board(survey: Survey) -> Board {
  Board(survey.radios, survey.radios.map(_ => survey.channels), -60.0)
}

fn score(survey: Survey, picks: [Size]) -> F64 {
  model.score(survey, picks.map(pick => survey.channels[pick]))
}

test "annealing comes within 1% of each radio's speed in the best plan" {
  var rng = random.new(each(0..10))
  survey = model.open_survey(edit rng, 6, 6)
  best = score(survey, try_all(open_board(survey)))
  expect score(survey, improve(open_board(survey), 2000, 0)) > best - 6.0 * 0.01
}

// Each radio hears the eight around it. Four channels are just enough to keep them all apart.
fn grid(side: Int) -> Survey {
  survey_of(List.filled_by(side * side, at => {
    var hears = List<(Text, Dbm)>()
    for other in 0..side * side {
      distance = max((at / side - other / side).abs(), (at % side - other % side).abs())
      if distance == 1 { hears.push(("ap{other}", -50.0)) }
    }

    radio("ap{at}", hears)
  }))
}

fn is_quiet(survey: Survey, picks: [Size]) -> Bool {
  plan = picks.map(pick => survey.channels[pick])
  List.filled_by(plan.size, at => model.interference_mw(survey, plan, at)).all(mw => mw == 0.0)
}

test "annealing finds a floor's interference-free plan, which climbing misses" {
  survey = grid(6)
  expect not is_quiet(survey, find(open_board(survey), 0, 0).picks)
  expect is_quiet(survey, find(open_board(survey), 2000, 0).picks)
}
