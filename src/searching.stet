// The life of a search: how it starts, goes on and ends, and how what it found is loaded.
part of app

pub type Progress = not_started | running(Search, Sequel) | ended(Outcome)

// What becomes of the history when a search ends. One that a reload started leaves it alone.
pub type Sequel = load_schedule | keep_place

// No schedule of fewer than `depth` steps reaches a deadlock. `side_finding` is for the "Also"
// line.
pub data Outcome { verdict: Verdict, side_finding: Finding?, state_count: Size, depth: Size }

pub fn Progress.side_finding(self) -> read Finding? {
  :ended(outcome) = self else return none
  outcome.side_finding
}

pub spec fn Progress.is_true_of(self, model: Model) -> Bool {
  :ended(outcome) = self else return true
  is_true_of(model, outcome.verdict)
    and has_no_deadlock_under(model, outcome.depth)
    and is_true_side_finding(model, outcome.verdict, outcome.depth, outcome.side_finding)
}

// A search that's already running goes on, and loads its schedule even if a reload started it.
pub fn App.start_search(edit self) {
  claim @progress is :running(_, :load_schedule)

  if edit @progress is :running(_, sequel) {
    sequel = :load_schedule
  } else {
    @progress = :running(@new_search(@history.model), :load_schedule)
  }
}

fn App.new_search(self, model: Model) -> Search {
  Search(model, @max_states else search.default_max_states(model))
}

// Does one slice of the search's work. If that ends it, its sequel follows.
pub fn App.continue_search(edit self) {
  // A search that was canceled, or has ended, is never taken up again.
  claim if old @progress is not :running(_, _) { identical(self, old self) }

  // One that's running ends, or gets nearer to its end.
  claim if old @progress is :running(before, _) {
    @progress is :ended(_)
      or (@progress is :running(after, _) and after.work_left() < before.work_left())
  }

  // One that a reload started loses no step, and doesn't move the user.
  claim if old @progress is :running(_, :keep_place) {
    @history == old @history and @selected == old @selected
  }

  :running(current, sequel) = edit @progress else return
  should_load = sequel is :load_schedule
  verdict = current.advance(current.slice_size()) else return
  @end_search(verdict)
  if should_load { _ = @load_verdict() }
}

pub fn App.cancel_search(edit self) {
  claim if old @progress is :running(_, _) {
    @progress is :ended(Outcome { verdict: :canceled, .. })
  }

  if @progress is :running(_, _) { @end_search(:canceled) }
}

fn App.end_search(edit self, take verdict: Verdict) {
  proved require @progress is :running(current, _) and is_true_of(current.model, verdict)
  proved require if @progress is :running(current, _) and verdict is :deadlock(schedule) {
    schedule.size == current.depth()
  }

  :running(ended, _) = @progress else panic("a search is running")
  side_finding = ended.side_finding(verdict)
  outcome = Outcome {
    verdict,
    side_finding,
    state_count: ended.state_count(),
    depth: ended.depth(),
  }

  proof stays_true(ended.model, @history.model, :ended(outcome))
  @progress = :ended(outcome)
}

// Loads the schedule of the last search's verdict. Returns false if it doesn't have one.
pub fn App.load_verdict(edit self) -> Bool {
  :ended(outcome) = @progress else return false
  schedule = outcome.verdict.schedule() else return false
  @load(copy schedule)
  true
}

// Loads the schedule of the last search's side finding. Returns false if there's none.
pub fn App.load_side_finding(edit self) -> Bool {
  claim identical(@progress, old @progress)
  claim if @progress is :ended(Outcome { side_finding: some(found), .. }) {
    result and @history.schedule[..@history.at] == found.schedule
  } else {
    not result and identical(self, old self)
  }

  finding = @progress.side_finding() else return false
  @load(finding.schedule)
  true
}
