// What becomes of the steps and the search when the file is read again.
part of app

// Shows the file's model as it now is, and keeps what it can of the work that was done on the file.
pub fn App.reload(edit self, name: Str, take model: Model) {
  claim @history.model == old model and @origin is :file

  // An example's steps and verdict aren't the file's.
  claim if old @origin is :example { @history.schedule.is_empty() and @progress is :not_started }

  // Nothing is lost if the file is unchanged, or has only new names and lines.
  claim if old @origin is :file
      and (old @history.model == old model or are_alike(old @history.model, old model)) {
    @history.schedule == old @history.schedule
      and @history.at == old @history.at
      and identical(@progress, old @progress)
  }

  // Any edit leaves the steps that still run, and sets the rest aside. It leaves a search or a
  // verdict exactly if there was one.
  claim if old @origin is :file {
    @history.keeps_what_runs(old @history)
      and (@progress is :not_started) == (old @progress is :not_started)
  }

  // The chosen thread stays chosen, if it's still there.
  claim if old @origin is :file and old @selected < @thread_count() { @selected == old @selected }

  if @origin is :example {
    @open(name, model, :file)
    @notice = notices.reloaded
    return
  }

  is_alike = @history.model.runs_like(model)
  if is_alike {
    proof stays_true(@history.model, model, @progress)
  } else {
    @begin_moment()

    // What was found in the old model may be false of this one.
    match @progress {
      :not_started => {}
      :running(_, sequel) => @progress = :running(@new_search(model), sequel)
      :ended(_) => @progress = :running(@new_search(model), :keep_place)
    }
  }

  steps_before = @history.schedule.size
  @history.replay_in(model)
  @selected = min(@selected, @thread_count() - 1)
  @notice = notices.steps_after_reload(@history, steps_before, is_alike)
}

pub fn App.report_failed_reload(edit self, report: Str) {
  @failed_reloads += 1
  @dialog = :problem(report)
}
