# Two threads each raise a flag and wait for the other.
counter left_wants, right_wants

thread left {
  loop {
    left_wants = 1
    await right_wants == 0
    work critical
    left_wants = 0
  }
}

thread right {
  loop {
    right_wants = 1
    await left_wants == 0
    work critical
    right_wants = 0
  }
}
