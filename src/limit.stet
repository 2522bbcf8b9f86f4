// The limit on retunings, and the radios that have to be retuned whatever it is.
import ./choices { Conflict, Conflicts, is_current, may_use, must_stay }
import ./promises { is_lawful }
import ./scoring { Problem, is_retuning }
import ./survey { Channel, Radio, Survey, Width }

// How many radios a plan may retune, counting those that are forced.
pub type Limit = forced | at_most(Size)

pub Limit is Shown {
  fn text(self) -> Text {
    match self {
      :forced => "forced"
      :at_most(count) => "{count}"
    }
  }
}

pub Limit is FromText {
  misfit = "must be a whole number from 0, or forced"

  // No survey has more radios than a Size can count, so any larger limit means the same.
  fn read(text: Str) -> Limit? {
    if text == "forced" { :forced } else { :at_most(try text.bytes.parse_size_clamped()) }
  }
}

// The rules in the owner's words. The code below never calls these.
pub spec fn is_forced(survey: Survey, cap: Width?, radio: Radio) -> Bool {
  radio.current is not none and not must_stay(survey, radio) and every channel in survey.channels {
    not (is_current(radio, channel) and may_use(survey, cap, radio, channel))
  }
}

pub spec fn forced_radios(survey: Survey, cap: Width?) -> [Radio] {
  survey.radios.filter(radio => is_forced(survey, cap, radio))
}

pub spec fn allowance(limit: Limit, survey: Survey, cap: Width?) -> Int {
  match limit {
    :forced => forced_radios(survey, cap).size
    :at_most(count) => count
  }
}

// There's one conflict for each forced radio, in order, and it has the right numbers.
pub spec fn lists_forced(survey: Survey, cap: Width?, most: Int, conflicts: [Conflict]) -> Bool {
  forced = forced_radios(survey, cap)
  conflicts.size == forced.size and every at, radio in forced {
    conflicts[at].radio == radio.name
      and conflicts[at].band == radio.band
      and conflicts[at].role == :free
      and conflicts[at].cause is :over_limit(count, limit)
      and count == forced.size
      and limit == most
  }
}

// Returns the number of retunings that the limit allows, or fails if more than that are forced.
pub fn resolve(limit: Limit, survey: Survey, cap: Width?) -> Size {
  claim fails == (forced_radios(survey, cap).size > allowance(limit, survey, cap))
  claim if fails Conflicts(found) {
    lists_forced(survey, cap, allowance(limit, survey, cap), found.all)
  }

  claim if succeeds { result == allowance(limit, survey, cap) }

  // It only fails if every plan that keeps the rules is over the limit.
  claim every problem: Problem, rival: List<Channel> {
    if fails and identical(problem.radios, survey.radios) and is_lawful(survey, cap, rival) {
      problem.retunings(rival) > allowance(limit, survey, cap)
    }
  } by {
    forced_are_retuned(survey, cap, problem, rival)
  }

  forced = survey.radios.filter(radio => must_retune(survey, cap, radio))
  :at_most(most) = limit else return forced.size
  if forced.size <= most { return most }

  fail Conflicts {
    all: forced.map(radio => Conflict {
      radio: radio.name,
      band: radio.band,
      role: :free,
      cause: :over_limit(forced: forced.size, limit: most),
    }),
  }
}

pub fn must_retune(survey: Survey, cap: Width?, radio: Radio) -> Bool {
  claim result == is_forced(survey, cap, radio)

  radio.current is not none
    and choices.role_of(survey, radio) == :free
    and not choices.allowed_channels(survey, cap, radio).any(channel => radio.is_on(channel))
}

// A plan that retunes every forced radio has at least that many retunings, and has no more if it
// retunes no other.
pub proof fn forced_are_retuned(survey: Survey, cap: Width?, problem: Problem, plan: [Channel]) {
  require identical(problem.radios, survey.radios), plan.size == survey.radios.size
  require every at, radio in survey.radios {
    if is_forced(survey, cap, radio) { is_retuning(radio, plan[at]) }
  }

  claim problem.retunings(plan) >= forced_radios(survey, cap).size
  claim if every at, radio in survey.radios {
    is_forced(survey, cap, radio) == is_retuning(radio, plan[at])
  } {
    problem.retunings(plan) == forced_radios(survey, cap).size
  }

  count_forced(survey, cap, problem, plan, plan.size)
}

proof fn count_forced(survey: Survey, cap: Width?, problem: Problem, plan: [Channel], size: Int) {
  require identical(problem.radios, survey.radios), 0 <= size <= plan.size == survey.radios.size
  require every at, radio in survey.radios {
    if is_forced(survey, cap, radio) { is_retuning(radio, plan[at]) }
  }

  spec retuned = range_list(0, size).count(at => problem.is_retuned(plan, at))
  spec forced = survey.radios[..size].count(radio => is_forced(survey, cap, radio))
  claim retuned >= forced
  claim if every at, radio in survey.radios {
    is_forced(survey, cap, radio) == is_retuning(radio, plan[at])
  } {
    retuned == forced
  }

  decreases size

  if size > 0 { count_forced(survey, cap, problem, plan, size - 1) }
}
