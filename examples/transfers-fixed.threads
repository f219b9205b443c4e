# The same transfers, both locking in one agreed order.
mutex alice, bob
counter alice_cash = 100, bob_cash = 50

thread alice_pays_bob {
  lock alice
  lock bob
  if alice_cash >= 30 {
    alice_cash -= 30
    bob_cash += 30
  }
  unlock bob
  unlock alice
}

thread bob_pays_alice {
  lock alice
  lock bob
  if bob_cash >= 60 {
    bob_cash -= 60
    alice_cash += 60
  }
  unlock bob
  unlock alice
}
