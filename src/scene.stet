// Puts one moment of a run into words: what each thread holds, and who is stuck on what.
import ./history { History }
import ./machine { StepError, Holder, State, Status }
import ./model { Instruction, Model, Thread, max_value }
import ./stuck { lock_holder_awaited_by }

// One is made for each screen, so nothing here may go through the history's steps.
pub type Scene { history: read History }

pub fn Scene.new(history: History) -> Scene {
  claim result.model() == history.model and result.state() == history.state()
  claim identical(result.history, history)

  Scene { history }
}

pub fn Scene.model(self) -> read Model { @history.model }

pub fn Scene.state(self) -> read State { @history.state() }

pub fn Scene.status(self, thread: Size) -> Status { machine.status(@model(), @state(), thread) }

pub fn Scene.name(self, thread: Size) -> Str { @model().threads[thread].name }

pub fn Scene.holdings(self, thread: Size) -> List<Text> {
  var held = List<Text>()
  for lock, holder in @state().holders {
    if holder == Holder(thread) { held.push(@model().locks[lock]) }
  }

  for index, semaphore in @model().semaphores {
    count = @history.ledger.permits_held(index, thread)
    if count > 0 {
      held.push(if count == 1 { semaphore.name } else { "{semaphore.name}×{count}" })
    }
  }

  held
}

// Says in a few words whether the thread can move, or what it's waiting for.
pub fn Scene.summary(self, thread: Size) -> Text {
  match @status(thread) {
    :ready => if @next(thread).operation is :wake(_) { "ready to wake" } else { "ready" }
    :finished => "finished"
    :error(_) => "error"
    :blocked => match @next(thread).operation {
      :lock(lock) | :relock(lock) => "waits for {@model().locks[lock]}"
      :wait(semaphore) => "waits for {@model().semaphores[semaphore].name}"
      :wake(condvar) => "waits for {@model().condvars[condvar]}"
      else => "waits until {@model().threads[thread].text_of(@next(thread)).trim_prefix("await ")}"
    }
  }
}

// Says why the thread can't take its next step, in words that follow its name. Returns none if it
// can, or has finished.
pub fn Scene.trouble(self, thread: Size) -> Text? {
  reason = match @status(thread) {
    :ready | :finished => return none
    :blocked => @summary(thread) + @obstacle(thread)
    :error(error) => error_text(@model(), error)
  }

  "{reason} (line {@next(thread).source_line}).{@lost_notify_note(thread) else ""}"
}

fn Scene.lost_notify_note(self, thread: Size) -> Text? {
  :wake(condvar) = @next(thread).operation else return none
  step = try @history.lost_notify(condvar)
  " The notify at step {step + 1} woke nobody."
}

fn Scene.next(self, thread: Size) -> read Instruction {
  machine.next_instruction(@model(), @state(), thread) else panic("the thread hasn't finished")
}

fn Scene.obstacle(self, thread: Size) -> Text {
  match @next(thread).operation {
    :lock(lock) | :relock(lock) => {
      holder = @state().holders[lock] else panic("a free lock blocks nobody")
      if holder == thread { return ", which it already holds" }
      if @status(holder) is :finished {
        return ", but {@name(holder)} finished without unlocking it"
      }

      ", held by {@name(holder)}"
    }
    :wait(semaphore) => {
      holders = @names_where(other => @history.ledger.permits_held(semaphore, other) > 0)
      if not holders.is_empty() { return ", held by {holders}" }
      @who_can("signal", "signals", code => code.has(:signal(semaphore)))
    }
    :wake(condvar) => @who_can("notify", "notifies", code => code.notifies(condvar))
    :wait_until(condition) => {
      values =
        condition.counters.map(at => "{@model().counters[at].name} is {@state().counters[at]}")
      if values.is_empty() { ", which is never true" } else { ", but {in_words(values)}" }
    }
    else => panic("nothing else blocks")
  }
}

// Names the threads whose code could end a wait.
fn Scene.who_can(self, verb: Str, verb_with_s: Str, is_helper: fn(Thread) -> Bool) -> Text {
  helpers = @names_where(thread => is_helper(@model().threads[thread]))
  if helpers.is_empty() { return ", which no thread {verb_with_s}" }
  ", which only {helpers} can {verb}"
}

fn error_text(model: Model, error: StepError) -> Text {
  match error {
    :not_holder(lock) => "would unlock {model.locks[lock]}, which it doesn't hold"
    :sleep_without_lock(condvar, lock) =>
      "would wait on {model.condvars[condvar]}, but doesn't hold {model.locks[lock]}"
    :too_many_permits(semaphore) =>
      "would give {model.semaphores[semaphore].name} more than {max_value} permits"
    :out_of_range(counter, value) =>
      "would set {model.counters[counter].name} to {value}, outside -{max_value} to {max_value}"
  }
}

// Returns each ring of two or more threads in which every one waits for a lock that the next holds.
pub fn Scene.cycles(self) -> List<List<Size>> {
  var cycles = List<List<Size>>(), visited = Set<Size>()
  for first in 0..@model().threads.size {
    var chain = List<Size>(), next: Size? = first
    while next is some(thread) and visited.add(thread) {
      chain.push(thread)
      next = lock_holder_awaited_by(@model(), @state(), thread)
    }

    if next is some(repeated) and chain.find(repeated) is some(start) and chain.size - start > 1 {
      cycles.push(chain[start..])
    }
  }

  cycles
}

fn Scene.names_where(self, is_wanted: fn(Size) -> Bool) -> Text {
  var names = List<Text>()
  for index, thread in @model().threads {
    if is_wanted(index) { names.push(thread.name) }
  }

  in_words(names)
}

// Joins the items as in "a, b and c".
fn in_words(items: [Text]) -> Text {
  List.filled_by(items.size, at => separator_before(at, items.size) + items[at]).join("")
}

pub fn separator_before(at: Size, count: Size) -> Str {
  if at == 0 { "" } else if at == count - 1 { " and " } else { ", " }
}
