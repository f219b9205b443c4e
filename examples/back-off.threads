# Opposite lock orders, made safe by backing off.
mutex a, b

thread first {
  loop {
    lock a
    if trylock b { break }
    unlock a
  }
  work both
  unlock b
  unlock a
}

thread second {
  loop {
    lock b
    if trylock a { break }
    unlock b
  }
  work both
  unlock a
  unlock b
}
