// Why a search's outcome stays true when its model is given new names and lines.
part of app

proof fn stays_true(before: Model, after: Model, progress: Progress) {
  require are_alike(before, after) and progress.is_true_of(before)
  claim progress.is_true_of(after)

  if progress is :ended(outcome) {
    carries_over(before, after, outcome.verdict, outcome.depth, outcome.side_finding)
  }
}
