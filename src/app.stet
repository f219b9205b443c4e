// The state of the interface, and what the user can do to it. It knows nothing about the screen.
import ./history { History }
import ./model { Model, are_alike }
import ./notices
import ./search {
  Finding, Search, Verdict, carries_over, has_no_deadlock_under, is_true_side_finding, is_true_of,
}

pub type Progress = not_started | running(Search, Sequel) | ended(Outcome)

// What becomes of the history when a search ends. One that a reload started leaves it alone.
pub type Sequel = load_schedule | keep_place

// No schedule of fewer than `depth` steps reaches a deadlock. `side_finding` is for the "Also"
// line.
pub data Outcome { verdict: Verdict, side_finding: Finding?, state_count: Size, depth: Size }

pub fn Progress.side_finding(self) -> read Finding? {
  :ended(outcome) = self else return none
  outcome.side_finding
}

pub spec fn Progress.is_true_of(self, model: Model) -> Bool {
  :ended(outcome) = self else return true
  is_true_of(model, outcome.verdict)
    and has_no_deadlock_under(model, outcome.depth)
    and is_true_side_finding(model, outcome.verdict, outcome.depth, outcome.side_finding)
}

pub type Dialog = closed | help | examples(selected: Size) | problem(report: Text)

// Where the model came from. Its name can't tell, since a file may have an example's name.
pub type Origin = file | example

// `notice` answers the last key, if that needs an answer. `moment` goes up whenever another state
// is shown, even one with the same step number.
pub type App {
  pub readonly name: Text,
  pub readonly origin: Origin,
  pub readonly history: History,
  pub readonly moment: Int = 0,
  pub readonly failed_reloads: Int = 0,
  pub readonly selected: Size = 0,
  pub readonly progress: Progress = :not_started,
  pub readonly max_states: Size? = none,
  pub is_playing: Bool = false,
  pub dialog: Dialog = :closed,
  pub notice: Text = "",
}
  // A verdict and its side finding are always true of the model that's on the screen.
  claim @progress.is_true_of(@history.model)

  // A search that's running may still have the names and lines from before a reload.
  claim if @progress is :running(current, _) { are_alike(current.model, @history.model) }

  // Whatever is done while a search that was asked for runs, it stays one that was asked for, and
  // when it ends with a schedule, that's the one on the screen. An example drops the search.
  claim every pub method {
    if old @progress is :running(_, :load_schedule) {
      match @progress {
        :running(_, sequel) => sequel is :load_schedule
        :ended(Outcome {
          verdict: :deadlock(found) | :flawed(Finding { schedule: found, .. }),
          ..,
        }) => @history.schedule[..@history.at] == found
        :ended(_) | :not_started => true
      }
    }
  }

  // No other search will replace the user's steps.
  claim every pub method except [start_search] {
    if @progress is :running(_, :load_schedule) { old @progress is :running(_, :load_schedule) }
  }

pub fn App.new(
  name: Str,
  take model: Model,
  max_states: Size? = none,
  origin: Origin = :file,
) -> App {
  App { name, origin, history: History(model), max_states }
}

// Starts afresh with another model, so no steps, search or verdict carry over.
pub fn App.open(edit self, name: Str, take model: Model, origin: Origin) {
  self = App { name, origin, history: History(model), moment: @moment + 1, max_states: @max_states }
}

// Shows the file's model as it now is, and keeps what it can of the work that was done on the file.
pub fn App.reload(edit self, name: Str, take model: Model) {
  claim @history.model == old model and @origin is :file

  // An example's steps and verdict aren't the file's.
  claim if old @origin is :example { @history.schedule.is_empty() and @progress is :not_started }

  // Nothing is lost if the file is unchanged, or has only new names and lines.
  claim if old @origin is :file
      and (old @history.model == old model or are_alike(old @history.model, old model)) {
    @history.schedule == old @history.schedule
      and @history.at == old @history.at
      and identical(@progress, old @progress)
  }

  // Any edit leaves the steps that still run, and sets the rest aside. It leaves a search or a
  // verdict exactly if there was one.
  claim if old @origin is :file {
    @history.keeps_what_runs(old @history)
      and (@progress is :not_started) == (old @progress is :not_started)
  }

  // The chosen thread stays chosen, if it's still there.
  claim if old @origin is :file and old @selected < @thread_count() { @selected == old @selected }

  if @origin is :example {
    @open(name, model, :file)
    @notice = notices.reloaded
    return
  }

  is_alike = @history.model.runs_like(model)
  if is_alike {
    proof stays_true(@history.model, model, @progress)
  } else {
    @begin_moment()

    // What was found in the old model may be false of this one.
    match @progress {
      :not_started => {}
      :running(_, sequel) => @progress = :running(@new_search(model), sequel)
      :ended(_) => @progress = :running(@new_search(model), :keep_place)
    }
  }

  steps_before = @history.schedule.size
  @history.replay_in(model)
  @selected = min(@selected, @thread_count() - 1)
  @notice = notices.steps_after_reload(@history, steps_before, is_alike)
}

pub fn App.report_failed_reload(edit self, report: Str) {
  @failed_reloads += 1
  @dialog = :problem(report)
}

proof fn stays_true(before: Model, after: Model, progress: Progress) {
  require are_alike(before, after) and progress.is_true_of(before)
  claim progress.is_true_of(after)

  if progress is :ended(outcome) {
    carries_over(before, after, outcome.verdict, outcome.depth, outcome.side_finding)
  }
}

pub fn App.thread_count(self) -> Size { @history.model.threads.size }

// The selection goes round from either end to the other.
pub fn App.select_by(edit self, offset: Int) {
  @selected = (@selected + offset).floor_mod(@thread_count())
}

pub fn App.step(edit self, thread: Size) {
  if thread >= @thread_count() {
    @notice = notices.no_such_thread(thread)
    return
  }

  @selected = thread
  if @history.step(thread) {
    @begin_moment()
  } else {
    @notice = notices.refused_step(@history, thread)
  }
}

pub fn App.move_by(edit self, steps: Int) {
  @history.move_by(steps)
  @follow_history()
}

// Selects the thread that took the step that's now shown, so that it's in view.
fn App.follow_history(edit self) {
  @selected = @history.schedule[..@history.at].last() else 0
  @begin_moment()
}

// What was said about the last state may not be true of this one.
fn App.begin_moment(edit self) {
  @moment += 1
  @notice.clear()
}

// Plays the steps that lie ahead, or all of them again if there are none.
pub fn App.play(edit self) {
  if @history.is_at_end() { @move_by(-@history.at) }
  @is_playing = not @history.is_at_end()
  if not @is_playing { @notice = notices.no_steps_to_play }
}

pub fn App.play_next(edit self) {
  @move_by(1)
  if @history.is_at_end() { @is_playing = false }
}

// A search that's already running goes on, and loads its schedule even if a reload started it.
pub fn App.start_search(edit self) {
  claim @progress is :running(_, :load_schedule)

  if edit @progress is :running(_, sequel) {
    sequel = :load_schedule
  } else {
    @progress = :running(@new_search(@history.model), :load_schedule)
  }
}

fn App.new_search(self, model: Model) -> Search {
  Search(model, @max_states else search.default_max_states(model))
}

// Does one slice of the search's work. If that ends it, its sequel follows.
pub fn App.continue_search(edit self) {
  // A search that was canceled, or has ended, is never taken up again.
  claim if old @progress is not :running(_, _) { identical(self, old self) }

  // One that's running ends, or gets nearer to its end.
  claim if old @progress is :running(before, _) {
    @progress is :ended(_)
      or (@progress is :running(after, _) and after.work_left() < before.work_left())
  }

  // One that a reload started loses no step, and doesn't move the user.
  claim if old @progress is :running(_, :keep_place) {
    @history == old @history and @selected == old @selected
  }

  :running(current, sequel) = edit @progress else return
  should_load = sequel is :load_schedule
  verdict = current.advance(current.slice_size()) else return
  @end_search(verdict)
  if should_load { _ = @load_verdict() }
}

pub fn App.cancel_search(edit self) {
  claim if old @progress is :running(_, _) {
    @progress is :ended(Outcome { verdict: :canceled, .. })
  }

  if @progress is :running(_, _) { @end_search(:canceled) }
}

fn App.end_search(edit self, take verdict: Verdict) {
  proved require @progress is :running(running, _)
    and is_true_of(running.model, verdict)
    and if verdict is :deadlock(schedule) { schedule.size == running.depth() } else { true }

  :running(current, _) = @progress else panic("a search is running")
  side_finding = current.side_finding(verdict)
  outcome = Outcome {
    verdict,
    side_finding,
    state_count: current.state_count(),
    depth: current.depth(),
  }

  proof stays_true(current.model, @history.model, :ended(outcome))
  @progress = :ended(outcome)
}

// Loads the schedule of the last search's verdict. Returns false if it doesn't have one.
pub fn App.load_verdict(edit self) -> Bool {
  :ended(outcome) = @progress else return false
  schedule = outcome.verdict.schedule() else return false
  @load(copy schedule)
  true
}

// Loads the schedule of the last search's side finding. Returns false if there's none.
pub fn App.load_side_finding(edit self) -> Bool {
  claim identical(@progress, old @progress)
  claim if @progress is :ended(Outcome { side_finding: some(found), .. }) {
    result and @history.schedule[..@history.at] == found.schedule
  } else {
    not result and identical(self, old self)
  }

  finding = @progress.side_finding() else return false
  @load(finding.schedule)
  true
}

fn App.load(edit self, schedule: [Size]) {
  @history.load(schedule)
  @follow_history()
  @is_playing = false
}
