// The state of the interface, and what the user can do to it. It knows nothing about the screen.
import ./history { History }
import ./model { Model }
import ./scene { Scene }

// `notice` answers the last key, if that needs an answer.
pub type App {
  pub readonly name: Text,
  pub readonly history: History,
  pub readonly selected: Size = 0,
  pub notice: Text = "",
}

pub fn App.new(name: Str, take model: Model) -> App { App { name, history: History(model) } }

pub fn App.thread_count(self) -> Size { @history.model.threads.size }

// The selection goes round from either end to the other.
pub fn App.select_by(edit self, offset: Int) {
  @selected = (@selected + offset).floor_mod(@thread_count())
}

pub fn App.step(edit self, thread: Size) {
  if thread >= @thread_count() {
    @notice = "There's no thread {thread + 1}."
    return
  }

  @selected = thread
  if not @history.step(thread) {
    scene = Scene(@history)
    @notice = "{scene.name(thread)} {scene.trouble(thread) else "has finished."}"
  }
}

// Moves through the history, and selects the thread that took the last step, so that it's in view.
pub fn App.move_by(edit self, steps: Int) {
  @history.move_by(steps)
  @selected = @history.schedule[..@history.at].last() else 0
}
