// Why what a search found in one model is true of any that's alike.
part of search

pub proof fn carries_over(
  one: Model,
  other: Model,
  verdict: Verdict,
  depth: Size,
  side_finding: Finding?,
) {
  require are_alike(one, other)
  claim if is_true_of(one, verdict) { is_true_of(other, verdict) }
  claim if has_no_deadlock_under(one, depth) { has_no_deadlock_under(other, depth) }
  claim if is_true_side_finding(one, verdict, depth, side_finding) {
    is_true_side_finding(other, verdict, depth, side_finding)
  }

  prove every schedule: List<Size> {
    ends_in_deadlock(one, schedule) == ends_in_deadlock(other, schedule) and every flaw: Flaw {
      ends_at(one, schedule, flaw) == ends_at(other, schedule, flaw)
    }
  } by {
    ends_alike(one, other, schedule)
  }
}

proof fn ends_alike(one: Model, other: Model, schedule: [Size]) {
  require are_alike(one, other)
  claim ends_in_deadlock(one, schedule) == ends_in_deadlock(other, schedule)
  claim every flaw: Flaw {
    ends_at(one, schedule, flaw) == ends_at(other, schedule, flaw)
  }

  runs_alike(one, other, schedule)
  if run(one, schedule) is some(state) {
    stands_alike(one, other, state)
    is_stuck_alike(one, other, state)
  }
}
