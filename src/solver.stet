// Hands a survey to the search, and reads back its answer. The search speaks of boards and picks,
// so the proof steps here put its claims into the terms of the promises that `plan` makes.
import ../channel_planner { Tuning, plan }
import ./choices
import ./limit { allowance, forced_radios, is_forced }
import ./promises { channels_in, is_lawful, is_today, is_today_but_for, keeps_limit, problem_of }
import ./scoring
import ./search
import ./survey { Channel, Survey }

pub data Solution { channels: List<Channel>, is_best: Bool }

// Picks one of each radio's `allowed` channels, and retunes at most `most` radios.
pub fn solve(survey: Survey, tuning: Tuning, allowed: [List<Channel>], most: Size?) -> Solution {
  spec cap = tuning.max_width
  spec problem = problem_of(survey, tuning)
  proved require survey.is_valid() and allowed == problem.choices
  proved require match tuning.max_retunes {
    some(given) => most is some(count)
      and count == allowance(given, survey, cap) >= forced_radios(survey, cap).size
    none => most is none
  }

  claim is_lawful(survey, cap, result.channels) and keeps_limit(survey, tuning, result.channels)

  // These four are the promises that `plan` makes about the score.
  claim every today: List<Channel> {
    if is_today(survey, cap, today) { problem.score(result.channels) >= problem.score(today) }
  }

  claim every newcomer: Int, rival: List<Channel> {
    if is_today_but_for(survey, cap, newcomer, rival) {
      problem.score(result.channels) >= problem.score(rival)
    }
  }

  claim every today: List<Channel>, at: Int, channel: Channel {
    if most is some(count)
        and count >= 1
        and is_today(survey, cap, today)
        and 0 <= at < today.size
        and problem.choices[at].has(channel) {
      problem.score(result.channels) >= problem.score(today.with_item_at(at, channel))
    }
  }

  claim every rival: List<Channel> {
    if result.is_best and is_lawful(survey, cap, rival) and keeps_limit(survey, tuning, rival) {
      problem.score(result.channels) >= problem.score(rival)
    }
  }

  // `plan_has_a_floor` carries this over to `plan`.
  claim {
    start = search.starting_board(survey.radios, allowed, tuning.client_dbm)
    result.is_best == search.has_few_plans(start)
      and if not result.is_best {
        floors = search.Floors(start, tuning.effort, tuning.seed)
        rests_on(floors.forced, survey, tuning, result.channels)
      }
  }

  board = search.starting_board(survey.radios, allowed, tuning.client_dbm)
  prove identical(board.problem(), problem)
  prove every today: List<Channel> {
    if is_today(survey, cap, today) { today == board.plan }
  }

  prove every newcomer: Int, rival: List<Channel> {
    if is_today_but_for(survey, cap, newcomer, rival) { board.score >= problem.score(rival) }
  } by {
    if is_today_but_for(survey, cap, newcomer, rival) {
      prove every at in 0..rival.size { at == newcomer or board.plan[at] == rival[at] }
      if 0 <= newcomer < rival.size {
        prove rival == board.plan.with_item_at(newcomer, rival[newcomer])
      }
    }
  }

  prove every at, radio in survey.radios {
    is_forced(survey, cap, radio) == scoring.is_retuning(radio, board.plan[at])
  }

  proof limit.forced_are_retuned(survey, cap, problem, board.plan)
  spec fitted = board.plan
  found = search.find(board, tuning.effort, tuning.seed, most)
  channels = List.filled_by(survey.radios.size, at => allowed[at][found.picks[at]])
  prove channels == problem.plan_of(found.picks)
  prove every rival: List<Channel> {
    if is_lawful(survey, cap, rival) { problem.permits(rival) }
  }

  prove every rival: List<Channel> {
    if found.is_best and problem.permits(rival) and problem.is_within(rival, most) {
      problem.score(channels) >= problem.score(rival)
    }
  } by {
    scoring.best_beats_any_plan(problem, found.picks, most, rival)
  }

  prove every today: List<Channel>, at: Int, channel: Channel {
    if most is some(count)
        and count >= 1
        and is_today(survey, cap, today)
        and 0 <= at < today.size
        and problem.choices[at].has(channel) {
      problem.score(channels) >= problem.score(today.with_item_at(at, channel))
    }
  } by {
    prove today == fitted and problem.retunings(today) == 0
    scoring.retunings_after_move(problem, today, at, channel)
  }

  Solution { channels, is_best: found.is_best }
}

// The plan with just the forced retunings is the floor, and any other scores at least as well.
spec fn rests_on(floor: [Size], survey: Survey, tuning: Tuning, channels: [Channel]) -> Bool {
  problem = problem_of(survey, tuning)
  problem.has_picks(floor) and {
    (score, least) = (problem.score(channels), problem.score(problem.plan_of(floor)))
    if tuning.max_retunes is some(:forced) { score == least } else { score >= least }
  }
}

// A plan is called the best just where every plan is tried. Any other is held to a floor that's the
// same under every limit. `more_retunings_never_score_worse` follows from this.
pub proof fn plan_has_a_floor(survey: Survey, tuning: Tuning) {
  claim if plan(survey, tuning) returns found {
    allowed = choices.for_each_radio(survey, tuning.max_width)
    start = search.starting_board(survey.radios, allowed, tuning.client_dbm)
    found.is_best == search.has_few_plans(start)
      and if not found.is_best {
        floors = search.Floors(start, tuning.effort, tuning.seed)
        rests_on(floors.forced, survey, tuning, channels_in(found))
      }
  }
}
