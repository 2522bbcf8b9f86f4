import random
import ./helpers { open_board }
import ./model
import ./samples { radio, radio_on, survey_by_primary, survey_of }

test "a radio starts on its own channel and width, or else on its first choice" {
  (number, width) = (each(36, 48), each(20, 40, 80))
  survey = survey_by_primary([radio_on("a", number, width), radio_on("b", 48, 160), radio("c")])
  picks = open_board(survey).picks()
  expect survey.radios[0].current == survey.channels[picks[0]].setting()
  expect picks[1..] == [0, 0]
}

test "after any moves, the score is the model's, and each gain was foretold" (
  seed: Int,
  client_dbm: Dbm,
) {
  var rng = random.new(seed)
  survey = model.open_survey(edit rng, 6, 5)
  var board = open_board(survey, client_dbm)
  for _ in 0..20 {
    expected = model.score(survey, board.picks().map(pick => survey.channels[pick]), client_dbm)
    expect (F64(board.score) / points_per_unit - expected).abs() < model.tolerance(survey)

    (moved, pick) = (rng.below(6), rng.below(5))
    foretold = board.score + board.gain(moved, pick)
    board.move(moved, pick)
    expect board.score == foretold and board.pick(moved) == pick
  }
}

test "the score is the model's under pins, bans, bands and a partial change" (seed: Int) {
  var rng = random.new(seed)
  survey = model.lawful_survey(edit rng, 8)
  allowed = survey.radios.map(each => model.allowed(survey, each))
  var board = Board(survey.radios, allowed, -60.0)
  for at, each in survey.radios { expect model.is_on(each, allowed[at][board.pick(at)]) }

  for _ in 0..10 {
    expected = model.score(survey, List.filled_by(8, at => allowed[at][board.pick(at)]))
    expect (F64(board.score) / points_per_unit - expected).abs() < model.tolerance(survey)

    moved = rng.below(8)
    board.move(moved, rng.below(allowed[moved].size))
  }
}

test "a faint source still counts after twenty of the loudest have come and gone" {
  var radios = List.filled_by(20, at => radio("loud{at}"))
  hears: List<(Text, Dbm)> = radios.map(loud => (loud.name, 30.0))
  radios.append([radio("faint"), radio("listener", hears + [("faint", -100.0)])])

  var board = open_board(survey_of(radios))
  for at in 0..20 { board.move(at, 1) }

  quiet = open_board(survey_of(radios[..21] + [radio("listener", [("faint", -100.0)])]))
  expect board.score == quiet.score and board.gain(20, 1) > 0
}

test "after any moves, the retunings are the model's" (seed: Int) {
  var rng = random.new(seed)
  var survey = model.open_survey(edit rng, 6, 3)
  survey.radios[0] = radio_on("ap0", 99, 20)
  var board = open_board(survey)
  for _ in 0..20 {
    expect board.retunings
      == model.retunings(survey, board.picks().map(pick => survey.channels[pick]))
    board.move(rng.below(6), rng.below(3))
  }
}
