// Who holds one semaphore's permits. A model can't always say whose permit a signal returns, so
// this follows the convention in README.md.

// `takers` has the thread that took each permit, oldest first. The loans are worked out again for
// each screen, so a thread's own signal doesn't search it, and leaves a stale entry to be skipped.
pub type Loans { takers: Deque<Size> = Deque(), accounts: Map<Size, Account> = Map() }
  claim every thread: Size {
    @takers.count(taker => taker == thread)
      == if @accounts.get(thread) is some(account) { account.held + account.stale } else { 0 }
  }

// A thread's first `stale` entries in `takers` have been given back, and it holds the rest.
data Account { held: Size = 0, stale: Size = 0 }

pub fn Loans.new() -> Loans { Loans {} }

pub fn Loans.held_by(self, thread: Size) -> Size { @accounts.get(thread)?.held else 0 }

pub spec fn Loans.total(self) -> Int { @accounts.values().sum(account => account.held) }

pub fn Loans.wait(edit self, thread: Size) {
  claim @total() == (old self).total() + 1

  @takers.push_back(thread)
  @accounts.get_or_insert(thread, Account {}).held += 1
}

// Gives back the thread's own oldest permit, or else the one that has been held longest, if any.
pub fn Loans.signal(edit self, thread: Size) {
  claim @total() == max((old self).total() - 1, 0)

  if edit @accounts.get(thread) is some(own) and own.held > 0 {
    own.held -= 1
    own.stale += 1
    return
  }

  while @takers.pop_front() is some(taker) {
    edit account = @accounts.get(taker) else panic("a wait opens an account")
    if account.stale == 0 {
      account.held -= 1
      return
    }

    account.stale -= 1
  }
}
