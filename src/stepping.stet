// Choosing a thread, taking its step, and moving through the history.
part of app

// The selection goes round from either end to the other.
pub fn App.select_by(edit self, offset: Int) {
  @selected = (@selected + offset).floor_mod(@thread_count())
}

pub fn App.step(edit self, thread: Size) {
  if thread >= @thread_count() {
    @notice = notices.no_such_thread(thread)
    return
  }

  @selected = thread
  if @history.step(thread) {
    @begin_moment()
  } else {
    @notice = notices.refused_step(@history, thread)
  }
}

pub fn App.move_by(edit self, steps: Int) {
  @history.move_by(steps)
  @follow_history()
}

fn App.load(edit self, schedule: [Size]) {
  @history.load(schedule)
  @follow_history()
  @is_playing = false
}

// Selects the thread that took the step that's now shown, so that it's in view.
fn App.follow_history(edit self) {
  @selected = @history.schedule[..@history.at].last() else 0
  @begin_moment()
}

// Plays the steps that lie ahead, or all of them again if there are none.
pub fn App.play(edit self) {
  if @history.is_at_end() { @move_by(-@history.at) }
  @is_playing = not @history.is_at_end()
  if not @is_playing { @notice = notices.no_steps_to_play }
}

pub fn App.play_next(edit self) {
  @move_by(1)
  if @history.is_at_end() { @is_playing = false }
}
