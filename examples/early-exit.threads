# A worker leaves its loop and forgets to unlock.
mutex queue
counter jobs = 2

thread worker1 {
  loop {
    lock queue
    if jobs == 0 { break }
    jobs -= 1
    unlock queue
    work job
  }
}

thread worker2 {
  loop {
    lock queue
    if jobs == 0 { break }
    jobs -= 1
    unlock queue
    work job
  }
}
