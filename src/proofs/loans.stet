// Why the permits that are held and those that are free add up after every step.
part of loans

proof fn steps_keep_permits(history: History, steps: Size) {
  require steps <= history.schedule.size
  claim if ledger_after(history.model, history.schedule[..steps]) is some(ledger) {
    permits_add_up(history, steps, ledger)
  }

  decreases steps

  if steps > 0 {
    steps_keep_permits(history, steps - 1)
    prove run(history.model, history.schedule[..steps]) == history.states[steps]
  }
}
