// Why an inquiry finds the threads that are stuck, and why those stay stuck.
part of stuck

spec fn is_running(model: Model, state: State, thread: Size) -> Bool {
  not has_to_wait(model, state, thread) and not has_finished(model, state, thread)
}

spec fn needs(model: Model, state: State, thread: Size, help: Help) -> Bool {
  opaque

  wait = upcoming(model, state, thread) else return false
  match help {
    :unlock_by(holder) => blocker(model, state, thread) == holder
    :permit(semaphore) => wait.operation == :wait(semaphore)
    :wakeup(condvar) => wait.operation == :wake(condvar)
    :change(counter) => wait.operation is :wait_until(condition) and condition.counters.has(counter)
  }
}

// It has the waits of the first `threads` threads, and no others.
spec fn lists_needs(model: Model, state: State, waiters: Waiters, threads: Size) -> Bool {
  every help: Help {
    every thread: Size {
      waiters.has(help, thread)
        == (thread < threads
          and has_to_wait(model, state, thread)
          and needs(model, state, thread, help))
    }
  }
}

// Each unfinished thread is a suspect or is live, and `waiters` still has each suspect's needs.
spec fn Inquiry.is_true_of(self, model: Model, state: State) -> Bool {
  opaque

  @is_suspect.size == model.threads.size
    and (every thread, is_suspect in @is_suspect {
      if is_suspect {
        has_to_wait(model, state, thread)
      } else {
        has_finished(model, state, thread) or @live.has(thread)
      }
    })
    and (every thread in @live {
      thread < model.threads.size
        and not has_finished(model, state, thread)
        and not is_stuck(model, state, thread)
    })
    and every help: Help {
      every thread, is_suspect in @is_suspect {
        if is_suspect {
          @waiters.has(help, thread) == needs(model, state, thread, help)
        }
      }
    }
}

spec fn Inquiry.is_done_with(self, model: Model, state: State, helper: Size) -> Bool {
  every thread, is_suspect in @is_suspect {
    not (is_suspect and is_helper(model, state, helper, thread))
  }
}

// All that has changed is that some suspects who were waiting for these offers are now live.
spec fn Inquiry.follows(self, before: Inquiry, offers: [Help]) -> Bool {
  @is_suspect.size == before.is_suspect.size
    and @suspects + @live.size == before.suspects + before.live.size
    and @live.size >= before.live.size
    and (every at, thread in @live {
      if at < before.live.size {
        thread == before.live[at]
      } else {
        before.is_helped(thread, offers)
      }
    })
    and (every thread, is_suspect in @is_suspect {
      if is_suspect {
        before.is_suspect[thread]
      } else {
        not before.is_suspect[thread] or @live.has(thread)
      }
    })
    and every help: Help {
      every thread, is_suspect in @is_suspect {
        if is_suspect {
          @waiters.has(help, thread) == before.waiters.has(help, thread)
        }
      }
    }
}

spec fn Inquiry.is_helped(self, thread: Size, offers: [Help]) -> Bool {
  @is_suspect.get(thread) == true and any help in offers { @waiters.has(help, thread) }
}

proof fn clears_rightly(model: Model, state: State, before: Inquiry, helper: Size, after: Inquiry) {
  require before.is_true_of(model, state)
    and before.live.has(helper)
    and helper < model.threads.size
  require after.follows(before, model.offers[helper])
  require every help in model.offers[helper] { after.waiters.count(help) == 0 }
  claim after.is_true_of(model, state) and after.is_done_with(model, state, helper)

  prove every thread: Size {
    is_helper(model, state, helper, thread)
      == any help in model.offers[helper] { needs(model, state, thread, help) }
  } by {
    helps_by_offers(model, state, helper, thread)
  }

  prove every thread: Size {
    if is_helper(model, state, helper, thread) { not is_stuck(model, state, thread) }
  } by {
    has_no_live_helper(model, state, helper, thread)
  }
}

proof fn helps_by_offers(model: Model, state: State, helper: Size, thread: Size) {
  require helper < model.threads.size
  claim is_helper(model, state, helper, thread)
    == any help in model.offers[helper] { needs(model, state, thread, help) }

  offers = model.offers[helper]
  code = model.threads[helper]
  prove offers.has(:unlock_by(helper))
  if upcoming(model, state, thread) is some(wait) {
    prove every instruction in code.instructions {
      could_end(instruction.operation, wait.operation)
        == (help_from(instruction.operation) is some(help) and needs(model, state, thread, help))
    }
  }
}

proof fn stuck_threads_wait(model: Model, state: State) {
  claim every thread: Size {
    if is_stuck(model, state, thread) {
      thread < model.threads.size and has_to_wait(model, state, thread)
    }
  }
}

proof fn has_no_live_helper(model: Model, state: State, helper: Size, thread: Size) {
  claim if is_stuck(model, state, thread) and is_helper(model, state, helper, thread) {
    has_finished(model, state, helper) or is_stuck(model, state, helper)
  }
}

// This names the group for the prover to try.
proof fn group_is_stuck(model: Model, state: State, group: List<Size>) {
  require is_beyond_help(model, state, group)
  claim every thread in group { is_stuck(model, state, thread) }
}

proof fn suspects_are_stuck(model: Model, state: State, inquiry: Inquiry, group: List<Size>) {
  require inquiry.is_true_of(model, state)
  require every helper in inquiry.live { inquiry.is_done_with(model, state, helper) }
  require every thread: Size {
    group.has(thread) == (inquiry.is_suspect.get(thread) == true)
  }

  claim every thread: Size { group.has(thread) == is_stuck(model, state, thread) }

  group_is_stuck(model, state, group)
}

proof fn stays_stuck(model: Model, before: State, mover: Size, after: State, thread: Size) {
  require mover < model.threads.size and step(model, before, mover) == after
  require is_stuck(model, before, thread)
  claim mover != thread and is_stuck(model, after, thread)

  prove every group: List<Size> {
    if is_beyond_help(model, before, group) { is_beyond_help(model, after, group) }
  } by {
    stays_beyond_help(model, before, mover, after, group)
  }
}

proof fn stays_beyond_help(model: Model, before: State, mover: Size, after: State, group: [Size]) {
  require mover < model.threads.size and step(model, before, mover) == after
  require is_beyond_help(model, before, group)
  claim is_beyond_help(model, after, group)

  prove every thread in group { waits_alike(model, before, after, thread) } by {
    keeps_its_wait(model, before, mover, after, thread)
  }
}

spec fn waits_alike(model: Model, before: State, after: State, thread: Size) -> Bool {
  has_to_wait(model, after, thread) and every helper in 0..model.threads.size {
    is_helper(model, after, helper, thread) == is_helper(model, before, helper, thread)
  }
}

// Only a helper's step can end a wait.
proof fn keeps_its_wait(model: Model, before: State, mover: Size, after: State, thread: Size) {
  require mover < model.threads.size and step(model, before, mover) == after
  require has_to_wait(model, before, thread) and not is_helper(model, before, mover, thread)
  claim waits_alike(model, before, after, thread)

  if upcoming(model, before, thread) is some(wait) and wait.operation is :wait_until(condition) {
    ignores_other_counters(condition, before.counters, after.counters)
  }
}

// A group that's beyond help is so in any model that's alike.
pub proof fn is_stuck_alike(one: Model, other: Model, state: State) {
  require are_alike(one, other)
  claim has_stuck_thread(one, state) == has_stuck_thread(other, state)

  // Each thread has the same helpers in both.
  prove every helper: Size {
    every thread: Size {
      is_helper(one, state, helper, thread) == is_helper(other, state, helper, thread)
    }
  }

  prove every group: List<Size> {
    is_beyond_help(one, state, group) == is_beyond_help(other, state, group)
  }
}
