// The line that says how the search is going, or how it ended, and the line below it.
import extra/term_ui as ui
import extra/tui { Color, Style }
import ./app { Outcome, Progress }
import ./search { Finding }

pub fn show(progress: Progress) {
  claim ui.text called
  claim before ui.text(shown) { is_worded_truly(shown, progress) }

  // Nothing else can be taken for an all clear.
  claim before ui.text(shown) {
    shown.contains("Free of deadlock") == is_proved_free(progress)
  }

  (message, color) = wording(progress)
  line(message, color)
}

// Draws the "Also" line.
pub fn show_side_finding(progress: Progress) {
  finding = progress.side_finding() else return
  flaw = match finding.flaw {
    :error => "an error"
    :stuck => "a thread stuck for good"
  }

  line("Also {flaw} after {steps(finding.schedule.size)}. Press a to load it.", :yellow)
}

fn line(message: Str, color: Color) {
  // The text takes its style from the column. Reversing it again would undo that.
  style = Style { color, reverse: true }
  ui.column(padding: (1, 0), style: style, () => ui.text(message))
}

// The message opens with the verdict, and its number of steps is the one that the search proved.
spec fn is_worded_truly(message: [u8], progress: Progress) -> Bool {
  match progress {
    :not_started => message.starts_with("Not searched")
    :running(_, _) => message.starts_with("Searching")
    :ended(outcome) => match outcome.verdict {
      :deadlock([]) => message.starts_with("Deadlock at the start")
      :deadlock(schedule) => message.starts_with("Deadlock in " + counted_steps(schedule.size))
      :deadlock_free => message.starts_with("Free of deadlock")
      :flawed(Finding { flaw: :stuck, schedule }) => message.starts_with("No deadlock, but")
        and message.ends_with("stuck for good after " + counted_steps(schedule.size) + ".")
      :flawed(Finding { flaw: :error, .. }) => message.starts_with("Inconclusive")
      :limit_reached | :canceled => message.starts_with("Inconclusive")
        and (outcome.depth == 0
          or message.ends_with("No deadlock in under " + counted_steps(outcome.depth) + "."))
    }
  }
}

spec fn counted_steps(count: Int) -> [u8] {
  decimal_with_commas(count) + if count == 1 { " step" } else { " steps" }
}

spec fn is_proved_free(progress: Progress) -> Bool {
  progress is :ended(outcome) and outcome.verdict is :deadlock_free
}

fn wording(progress: Progress) -> (Text, Color) {
  claim is_worded_truly(result.0, progress)
  claim result.0.contains("Free of deadlock") == is_proved_free(progress)
  claim (result.1 is :green) == is_proved_free(progress)
  claim if progress is :ended(outcome)
      and outcome.verdict is :flawed(Finding { flaw: :stuck, .. }) {
    result.1 is :red
  }

  match progress {
    :not_started => ("Not searched yet. Press s to try every ordering.", :usual)
    :running(search, _) => {
      so_far = "{states(search.state_count())}, {steps(search.depth())} deep"
      ("Searching: {so_far}. Esc cancels.", :cyan)
    }
    :ended(outcome) => outcome_wording(outcome)
  }
}

fn outcome_wording(outcome: Outcome) -> (Text, Color) {
  covered = states(outcome.state_count)
  ruled_out = if outcome.depth > 0 { " No deadlock in under {steps(outcome.depth)}." } else { "" }
  match outcome.verdict {
    :deadlock([]) => ("Deadlock at the start, before any step.", :red)
    :deadlock(schedule) =>
      ("Deadlock in {steps(schedule.size)}, and no shorter schedule has one.", :red)
    :deadlock_free => {
      count = outcome.state_count.with_commas()
      ("Free of deadlock: every reachable state was covered, {count} in all.", :green)
    }
    :flawed(Finding { flaw: :error, schedule }) => {
      error = "the model has an error after {steps(schedule.size)}"
      ("Inconclusive: {error}, which may hide a deadlock.", :yellow)
    }
    :flawed(Finding { flaw: :stuck, schedule }) =>
      ("No deadlock, but a thread can be stuck for good after {steps(schedule.size)}.", :red)
    :limit_reached => ("Inconclusive: stopped at the limit of {covered}.{ruled_out}", :yellow)
    :canceled => ("Inconclusive: canceled after {covered}.{ruled_out}", :yellow)
  }
}

fn states(count: Int) -> Text { count.with_noun("state", "states") }
fn steps(count: Int) -> Text { count.with_noun("step", "steps") }
