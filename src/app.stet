// The state of the interface. Its parts have what the user can do to it, and view.stet draws it.
part reloading, searching, stepping, proofs/app

import ./history { History }
import ./model { Model, are_alike }
import ./notices
import ./search {
  Finding, Search, Verdict, carries_over, has_no_deadlock_under, is_true_side_finding, is_true_of,
}

pub type Dialog = closed | help | examples(selected: Size) | problem(report: Text)

// Where the model came from. Its name can't tell, since a file may have an example's name.
pub type Origin = file | example

// `notice` answers the last key, if that needs an answer.
//
// The screen remembers how far each text is scrolled, by a name. `moment` and `failed_reloads` are
// only here to go in those names, so that a new text starts at its top. `moment` names the
// explanation, and goes up whenever another state is shown, even one with the same step number.
// `failed_reloads` names the report under "Not reloaded", which is new even if it reads the same.
pub type App {
  pub readonly name: Text,
  pub readonly origin: Origin,
  pub readonly history: History,
  pub readonly moment: Int = 0,
  pub readonly failed_reloads: Int = 0,
  pub readonly selected: Size = 0,
  pub readonly progress: Progress = :not_started,
  pub readonly max_states: Size? = none,
  pub is_playing: Bool = false,
  pub dialog: Dialog = :closed,
  pub notice: Text = "",
}
  // A verdict and its side finding are always true of the model that's on the screen.
  claim @progress.is_true_of(@history.model)

  // A search that's running may still have the names and lines from before a reload.
  claim if @progress is :running(current, _) { are_alike(current.model, @history.model) }

  // Whatever is done while a search that was asked for runs, it stays one that was asked for, and
  // when it ends with a schedule, that's the one on the screen. An example drops the search.
  claim every pub method {
    if old @progress is :running(_, :load_schedule) {
      match @progress {
        :running(_, sequel) => sequel is :load_schedule
        :ended(Outcome {
          verdict: :deadlock(found) | :flawed(Finding { schedule: found, .. }),
          ..,
        }) => @history.schedule[..@history.at] == found
        :ended(_) | :not_started => true
      }
    }
  }

  // No other search will replace the user's steps.
  claim every pub method except [start_search] {
    if @progress is :running(_, :load_schedule) { old @progress is :running(_, :load_schedule) }
  }

pub fn App.new(
  name: Str,
  take model: Model,
  max_states: Size? = none,
  origin: Origin = :file,
) -> App {
  App { name, origin, history: History(model), max_states }
}

// Starts afresh with another model, so no steps, search or verdict carry over.
pub fn App.open(edit self, name: Str, take model: Model, origin: Origin) {
  self = App { name, origin, history: History(model), moment: @moment + 1, max_states: @max_states }
}

pub fn App.thread_count(self) -> Size { @history.model.threads.size }

// What was said about the last state may not be true of this one.
fn App.begin_moment(edit self) {
  @moment += 1
  @notice.clear()
}
