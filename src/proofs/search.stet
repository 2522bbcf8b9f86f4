// Why `try_all` misses no plan. It counts like an odometer, with a wheel for each radio.
part of search

// How many steps a radio's wheel has turned from where it started.
spec fn turns(problem: Problem, start: [Size], picks: [Size], radio: Int) -> Int {
  require problem.has_picks(start), problem.has_picks(picks), 0 <= radio < picks.size

  steps = picks[radio] - start[radio]
  if steps < 0 { steps + problem.choices[radio].size } else { steps }
}

spec fn is_last_turn(problem: Problem, start: [Size], picks: [Size], radio: Int) -> Bool {
  require problem.has_picks(start), problem.has_picks(picks), 0 <= radio < picks.size

  turns(problem, start, picks, radio) == problem.choices[radio].size - 1
}

// The count has yet to reach `rival`: on the last wheel where the two differ, it's further on.
spec fn is_ahead(problem: Problem, start: [Size], rival: [Size], picks: [Size]) -> Bool {
  opaque

  problem.has_picks(start)
    and problem.has_picks(rival)
    and problem.has_picks(picks)
    and any radio in 0..picks.size {
      turns(problem, start, rival, radio) > turns(problem, start, picks, radio)
        and every later in radio + 1..picks.size { rival[later] == picks[later] }
    }
}

// The last of the first `count` radios on which two plans differ, or -1.
spec fn last_difference(a: [Size], b: [Size], count: Int) -> Int {
  require 0 <= count <= a.size, count <= b.size
  claim -1 <= result < count and (result == -1 or a[result] != b[result])
  claim every later in result + 1..count { a[later] == b[later] }

  if count == 0 or a[count - 1] != b[count - 1] { return count - 1 }
  last_difference(a, b, count - 1)
}

proof fn all_are_ahead_at_first(problem: Problem, start: [Size], rival: [Size]) {
  require problem.has_picks(start), problem.has_picks(rival)
  claim rival == start or is_ahead(problem, start, rival, start)
}

// One wheel turns a step, and those before it go from their last turn back to their first.
proof fn none_is_skipped(
  problem: Problem,
  start: [Size],
  rival: [Size],
  picks: [Size],
  next: [Size],
  radio: Int,
) {
  require problem.has_picks(start), problem.has_picks(picks), problem.has_picks(next)
  require 0 <= radio < picks.size
  require every at in 0..radio {
    is_last_turn(problem, start, picks, at) and next[at] == start[at]
  }

  require turns(problem, start, next, radio) == turns(problem, start, picks, radio) + 1
  require every at in radio + 1..picks.size { next[at] == picks[at] }
  claim if is_ahead(problem, start, rival, picks) {
    rival == next or is_ahead(problem, start, rival, next)
  }

  unfold is_ahead(problem, start, rival, picks)
  unfold is_ahead(problem, start, rival, next)
  if is_ahead(problem, start, rival, picks) {
    at = last_difference(rival, next, next.size)
    if at >= 0 {
      prove turns(problem, start, rival, at) > turns(problem, start, next, at)
    }
  }
}
