# A notify comes between a test and its wait.
mutex m
condvar c
counter n

thread waiter {
  if n == 0 {
    lock m
    wait c, m
    unlock m
  }
}

thread sender {
  lock m
  n = 1
  notify c
  unlock m
}
