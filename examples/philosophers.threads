# Five diners each take the left fork, then the right.
mutex fork1, fork2, fork3, fork4, fork5

thread plato {
  loop {
    lock fork1
    lock fork2
    work eat
    unlock fork2
    unlock fork1
  }
}

thread hypatia {
  loop {
    lock fork2
    lock fork3
    work eat
    unlock fork3
    unlock fork2
  }
}

thread kant {
  loop {
    lock fork3
    lock fork4
    work eat
    unlock fork4
    unlock fork3
  }
}

thread hume {
  loop {
    lock fork4
    lock fork5
    work eat
    unlock fork5
    unlock fork4
  }
}

thread arendt {
  loop {
    lock fork5
    lock fork1
    work eat
    unlock fork1
    unlock fork5
  }
}
