// The words of every notice, which answers a key on the bottom line.
import ./history { History }
import ./scene { Scene }

pub const no_steps_to_play = "There are no steps to play yet."
pub const no_schedule_to_load = "No search has found a schedule to load."
pub const no_side_finding = "There's nothing to load: no search has an extra finding."
pub const no_file_to_reload = "There's no file to reload. Name one on the command line."
pub const reloaded = "Reloaded."

pub fn no_such_thread(thread: Size) -> Text { "There's no thread {thread + 1}." }

pub fn refused_step(history: History, thread: Size) -> Text {
  scene = Scene(history)
  "{scene.name(thread)} {scene.trouble(thread) else "has finished."}"
}

// Says what a reload did to a history that had `steps_before` steps.
pub fn steps_after_reload(history: History, steps_before: Size, is_alike: Bool) -> Text {
  steps = history.schedule.size
  place = "Reloaded, at step {history.at} of {steps}."
  difference = (steps - steps_before).abs().with_noun("step", "steps")
  if steps > steps_before { return "{place} Brought back {difference}." }
  if steps < steps_before {
    return "{place} Dropped {difference}, since step {steps + 1} can't be taken now."
  }

  if steps == 0 { return reloaded }
  if is_alike { place } else { "{place} The model changed, so these steps may differ." }
}
