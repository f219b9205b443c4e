// The line that says how the search is going, or how it ended.
import extra/term_ui as ui
import extra/tui { Color, Style }
import ./app { Outcome, Progress }

pub fn show(progress: Progress) {
  (message, color) = wording(progress)

  // The text takes its style from the column. Reversing it again would undo that.
  style = Style { color, reverse: true }
  ui.column(padding: (1, 0), style: style, () => ui.text(message))
}

fn wording(progress: Progress) -> (Text, Color) {
  match progress {
    :not_started => ("Not searched yet. Press s to try every ordering.", :usual)
    :running(search) => {
      so_far = "{states(search.state_count())}, {steps(search.depth())} deep"
      ("Searching: {so_far}. Esc cancels.", :cyan)
    }
    :ended(outcome) => outcome_wording(outcome)
  }
}

fn outcome_wording(outcome: Outcome) -> (Text, Color) {
  covered = states(outcome.state_count)
  ruled_out = if outcome.depth > 0 { " No deadlock in under {steps(outcome.depth)}." } else { "" }
  match outcome.verdict {
    :deadlock([]) => ("Deadlock at the start, before any step.", :red)
    :deadlock(schedule) =>
      ("Deadlock in {steps(schedule.size)}, and no shorter schedule has one.", :red)
    :deadlock_free => {
      count = outcome.state_count.with_commas()
      ("Free of deadlock: every reachable state was covered, {count} in all.", :green)
    }
    :fault(schedule) => {
      error = "the model has an error after {steps(schedule.size)}"
      ("Inconclusive: {error}, which may hide a deadlock.", :yellow)
    }
    :limit_reached => ("Inconclusive: stopped at the limit of {covered}.{ruled_out}", :yellow)
    :canceled => ("Inconclusive: canceled after {covered}.{ruled_out}", :yellow)
  }
}

fn states(count: Int) -> Text { count.with_noun("state", "states") }
fn steps(count: Int) -> Text { count.with_noun("step", "steps") }
