# A consumer's notify can wake the other consumer.
mutex m
condvar c
counter n

thread p {
  loop {
    lock m
    while n == 1 { wait c, m }
    n = 1
    notify c
    unlock m
  }
}

thread c1 {
  loop {
    lock m
    while n == 0 { wait c, m }
    n = 0
    notify c
    unlock m
  }
}

thread c2 {
  loop {
    lock m
    while n == 0 { wait c, m }
    n = 0
    notify c
    unlock m
  }
}
