# A producer waits for room while it holds the lock.
mutex buffer
semaphore room = 2, items = 0

thread producer {
  loop {
    lock buffer
    wait room
    unlock buffer
    signal items
  }
}

thread consumer {
  loop {
    wait items
    lock buffer
    signal room
    unlock buffer
  }
}
