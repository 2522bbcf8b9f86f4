// The library's entry point: `plan` takes a survey, and returns a channel and width for each radio.
// `compare` also sets that plan beside today's settings.

pub module

import json { Json }
import ./src/assignments
import ./src/choices { is_clear, is_current, is_stuck, lists_stuck, must_stay }
import ./src/comparison { Today, is_change_of }
import ./src/interference
import ./src/limit { allowance, forced_radios, lists_forced }
import ./src/promises {
  adds_up, channels_in, has_banned_channel, is_lawful, is_pinned_on_a_ban, is_today,
  is_today_but_for, keeps_limit, problem_of, reports_what_it_hears,
}
import ./src/solver
import ./src/spectrum
import ./src/survey

// What a caller supplies.
pub type Survey = survey.Survey
pub type Radio = survey.Radio
pub type Channel = survey.Channel
pub type Setting = survey.Setting
pub type Name = survey.Name
pub type Width = survey.Width
pub type Dbm = survey.Dbm
pub type Range = spectrum.Range
pub type Mhz = spectrum.Mhz
pub type Limit = limit.Limit

// What it gets back, in a plan or in place of one.
pub type Interferer = interference.Interferer
pub type Mistake = survey.Mistake
pub type Conflicts = choices.Conflicts
pub type Conflict = choices.Conflict
pub type Role = choices.Role
pub type Cause = choices.Cause
pub type Change = comparison.Change
pub type Status = comparison.Status
pub type Before = comparison.Before

pub data Tuning {
  // How strongly a radio hears its own clients. Strong clients can bear more interference, so a
  // higher value favors wide channels, and a lower one favors quiet ones.
  client_dbm: Dbm = -60.0,

  // How many random moves to try for each radio, when there are too many plans to try them all.
  effort: u32 = 2000,
  seed: Int = 0,

  // How many radios may be retuned. Setting up a new radio doesn't count.
  max_retunes: Limit? = none,

  // The widest channel that may be chosen, in MHz. A radio that's pinned or outside the change
  // keeps its setting, however wide that is.
  max_width: Width? = none,
}

pub data Assignment {
  radio: Text,
  channel: Channel,
  is_changed: Bool,        // This is true for a radio that had no setting, too.
  interference_dbm: F64?,  // This is none if nothing that the radio hears overlaps its channel.
  interferers: List<Interferer>,
}

pub data Plan {
  assignments: List<Assignment>,  // These are in the order of the survey's radios.
  // Whether every possible plan was tried, so that none within the limit and the cap scores higher.
  is_best: Bool,
}

// A plan, set beside today's settings.
pub data Comparison {
  plan: Plan,
  changes: List<Change>,  // There's one for every radio, in the survey's order.
}

pub fn Comparison.count(self, status: Status) -> Int {
  @changes.count(change => change.status == status)
}

pub fn Comparison.retuned(self) -> Int { @count(:forced) + @count(:chosen) }

pub fn Comparison.known_speeds(self) -> Int {
  @changes.count(change => change.speed_ratio is not none)
}

// The geometric mean of the speed ratios that are known, if any is.
pub fn Comparison.mean_speed_ratio(self) -> F64? {
  logs = @changes.filter_map(change => change.speed_ratio?.ln())
  if logs.is_empty() { none } else { (logs.sum() / F64(logs.size)).exp() }
}

pub Plan is Json
pub Assignment is Json { writes_null = true }

// Fails with a `Mistake` if the survey has no clear meaning, or with `Conflicts` if
// no plan could keep the rules. The same survey and tuning always give the same plan.
pub fn plan(survey: Survey, tuning: Tuning = Tuning {}) -> Plan fails Mistake | Conflicts {
  spec cap = tuning.max_width
  claim if succeeds { result.assignments.size == survey.radios.size }
  claim if succeeds {
    every at, radio in survey.radios {
      given = result.assignments[at]
      given.radio == radio.name
        and survey.channels.has(given.channel)
        and given.channel.band == radio.band
        and is_clear(survey, given.channel.range)
        and (is_current(radio, given.channel) or not must_stay(survey, radio))
        and given.is_changed != is_current(radio, given.channel)
        and reports_what_it_hears(radio, given, result.assignments)
        and adds_up(given, result.assignments)
    }
  }

  claim if succeeds { keeps_limit(survey, tuning, channels_in(result)) }

  // The planner never chooses a channel that's wider than the cap. A radio only ends up on one if
  // it was there already, and wasn't the planner's to move.
  claim if succeeds and cap is some(widest) {
    every at, radio in survey.radios {
      given = result.assignments[at]
      given.channel.width <= widest or (must_stay(survey, radio) and not given.is_changed)
    }
  }

  // A valid survey gets a plan unless some radio has no allowed channel, or more are forced than
  // the limit allows, and then it gets conflicts. Any other survey is refused for its mistake.
  spec has_conflict = any radio in survey.radios { is_stuck(survey, cap, radio) }
  spec is_over_limit = tuning.max_retunes is some(given)
    and forced_radios(survey, cap).size > allowance(given, survey, cap)
  claim succeeds == (survey.is_valid() and not has_conflict and not is_over_limit)
  claim if not survey.is_valid() { fails Mistake(_) }
  claim if survey.is_valid() and (has_conflict or is_over_limit) { fails Conflicts(_) }
  claim if fails Conflicts(conflicts) {
    if has_conflict {
      lists_stuck(survey, cap, survey.radios, conflicts.all)
    } else {
      tuning.max_retunes is some(given)
        and lists_forced(survey, cap, allowance(given, survey, cap), conflicts.all)
    }
  }

  // The limit never costs a plan if there's any that keeps both it and the rules.
  claim every rival: List<Channel> {
    if survey.is_valid() and is_lawful(survey, cap, rival) and keeps_limit(survey, tuning, rival) {
      succeeds
    }
  }

  // No pin on a forbidden frequency gets by: there's no plan, and a conflict names the radio.
  claim if survey.is_valid() {
    every radio in survey.radios {
      if is_pinned_on_a_ban(survey, radio) {
        fails Conflicts(conflicts)
          and any conflict in conflicts.all { conflict.radio == radio.name }
      }
    }
  }

  // A conflict only blames the forbidden ranges if one touches a channel of that radio's band.
  claim if fails Conflicts(conflicts) {
    every conflict in conflicts.all {
      if conflict.cause is :no_clear_channel | :forbidden(_, _) {
        has_banned_channel(survey, conflict.band)
      }
    }
  }

  // A ban that may have been typed in GHz would ban nothing, so it never gets a plan.
  claim every banned in survey.forbidden {
    every channel in survey.channels {
      if banned.high < 100 and channel.range.low >= 1000 { fails Mistake(_) }
    }
  }

  // If today's settings are allowed, the plan never scores worse than they do.
  spec problem = problem_of(survey, tuning)
  claim if succeeds {
    every today: List<Channel> {
      if is_today(survey, cap, today) { problem.score(channels_in(result)) >= problem.score(today) }
    }
  }

  // If just one radio needs a setting, no way of fitting it in among today's beats the plan.
  claim if succeeds {
    every newcomer: Int, rival: List<Channel> {
      if is_today_but_for(survey, cap, newcomer, rival) {
        problem.score(channels_in(result)) >= problem.score(rival)
      }
    }
  }

  // If today's settings are allowed, a limit of 1 or more does as well as any single retuning.
  claim if succeeds and tuning.max_retunes is some(:at_most(count)) and count >= 1 {
    every today: List<Channel>, at: Int, channel: Channel {
      if is_today(survey, cap, today)
          and 0 <= at < today.size
          and problem.choices[at].has(channel) {
        problem.score(channels_in(result)) >= problem.score(today.with_item_at(at, channel))
      }
    }
  }

  // A plan that's said to be the best scores as well as any that keeps the rules and the limit.
  claim if succeeds and result.is_best {
    every rival: List<Channel> {
      if is_lawful(survey, cap, rival) and keeps_limit(survey, tuning, rival) {
        problem.score(channels_in(result)) >= problem.score(rival)
      }
    }
  }

  survey.validate()
  allowed = choices.for_each_radio(survey, tuning.max_width)
  most = tuning.max_retunes.map(given => limit.resolve(given, survey, tuning.max_width))
  solved = solver.solve(survey, tuning, allowed, most)
  Plan { assignments: assignments.assign(survey.radios, solved.channels), is_best: solved.is_best }
}

// With any limit or with none, the plan scores at least as well as with just the forced retunings.
pub proof fn more_retunings_never_score_worse(survey: Survey, tuning: Tuning) {
  spec problem = problem_of(survey, tuning)
  claim if plan(survey, tuning) returns found
      and plan(survey, Tuning { ..tuning, max_retunes: :forced }) returns floor {
    problem.score(channels_in(found)) >= problem.score(channels_in(floor))
  }

  solver.plan_has_a_floor(survey, tuning)
  solver.plan_has_a_floor(survey, Tuning { ..tuning, max_retunes: :forced })
}

// Makes the same plan as `plan`, or fails as it does, and shows what the plan changes.
pub fn compare(survey: Survey, tuning: Tuning = Tuning {}) -> Comparison fails Mistake | Conflicts {
  claim if succeeds {
    any plan(surveyed, tuned) returned made {
      identical((surveyed, tuned, made), (survey, tuning, result.plan))
    }
  }

  claim if succeeds {
    result.changes.size == result.plan.assignments.size == survey.radios.size
      and every at, radio in survey.radios {
        given = result.plan.assignments[at]
        is_change_of(survey, tuning.max_width, radio, given.channel, result.changes[at])
          and identical(result.changes[at].after_dbm, given.interference_dbm)
      }
  }

  found = plan(survey, tuning)
  today = Today(survey)
  changes = List.filled_by(survey.radios.size, at => {
    given = found.assignments[at]
    comparison.change_of(
      survey,
      tuning.max_width,
      today,
      survey.radios[at],
      given.channel,
      given.interference_dbm,
      tuning.client_dbm,
    )
  })

  Comparison { plan: found, changes }
}
