// Who holds one semaphore's permits. A model can't always say whose permit a signal returns, so
// this follows the convention in README.md.

// `taken` has each thread that holds any, with the steps at which it took them, oldest first.
pub type Loans { taken: Map<Size, Deque<Size>> = Map() }
  claim every _, steps in @taken { steps.size > 0 }

pub fn Loans.new() -> Loans { Loans {} }

pub fn Loans.held_by(self, thread: Size) -> Size { @taken.get(thread)?.size else 0 }

pub spec fn Loans.total(self) -> Int { @taken.values().sum(steps => steps.size) }

pub fn Loans.wait(edit self, thread: Size, step: Size) {
  claim @total() == (old self).total() + 1

  @taken.get_or_insert(thread, Deque()).push_back(step)
}

// Gives back the thread's own oldest permit, or else the one that has been held longest, if any.
pub fn Loans.signal(edit self, thread: Size) {
  claim @total() == max((old self).total() - 1, 0)

  holder = if @taken.has(thread) { thread } else { @longest_holder() else return }
  edit steps = @taken.get(holder) else panic("a holder has taken a permit")
  steps.pop_front()
  if steps.is_empty() { @taken.swap_remove(holder) }
}

fn Loans.longest_holder(self) -> Size? {
  claim (result is none) == @taken.is_empty()

  var oldest: (Size, Size)? = none
  for thread, steps in @taken {
    if oldest is some((_, earliest)) and earliest < steps[0] { continue }
    oldest = (thread, steps[0])
  }

  (try oldest).0
}
