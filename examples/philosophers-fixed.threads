# The same diners, with only four seats at the table.
mutex fork1, fork2, fork3, fork4, fork5
semaphore seats = 4

thread plato {
  loop {
    wait seats
    lock fork1
    lock fork2
    work eat
    unlock fork2
    unlock fork1
    signal seats
  }
}

thread hypatia {
  loop {
    wait seats
    lock fork2
    lock fork3
    work eat
    unlock fork3
    unlock fork2
    signal seats
  }
}

thread kant {
  loop {
    wait seats
    lock fork3
    lock fork4
    work eat
    unlock fork4
    unlock fork3
    signal seats
  }
}

thread hume {
  loop {
    wait seats
    lock fork4
    lock fork5
    work eat
    unlock fork5
    unlock fork4
    signal seats
  }
}

thread arendt {
  loop {
    wait seats
    lock fork5
    lock fork1
    work eat
    unlock fork1
    unlock fork5
    signal seats
  }
}
