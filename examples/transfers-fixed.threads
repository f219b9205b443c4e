# The same transfers, locking in one agreed order.
mutex checking, savings
counter in_checking = 100, in_savings = 50

thread to_savings {
  lock checking
  lock savings
  if in_checking >= 30 {
    in_checking -= 30
    in_savings += 30
  }
  unlock savings
  unlock checking
}

thread to_checking {
  lock checking
  lock savings
  if in_savings >= 60 {
    in_savings -= 60
    in_checking += 60
  }
  unlock savings
  unlock checking
}
