# A sleeper keeps the lock that its notifier needs.
mutex m
condvar c
counter n
mutex outer

thread get {
  lock outer
  lock m
  while n == 0 { wait c, m }
  unlock m
  unlock outer
}

thread put {
  lock outer
  lock m
  n = 1
  notify c
  unlock m
  unlock outer
}

thread logger {
  loop { work }
}
