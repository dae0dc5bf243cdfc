import ./units { max_energy }

test "a full store spills only what the work left over" {
  var store = Store.new(10, 9)
  store.settle(7, 4)
  expect (store.charge, store.harvested, store.used, store.spilled) == (10, 7, 4, 2)
}

test "work can use the charge and the same tick's harvest together" {
  var store = Store.new(10, 3)
  store.settle(2, 5)
  expect store.charge == 0 and store.spilled == 0
}

test "a store that shrinks pays for the work first, and books the rest as spilled" {
  var store = Store.new(10, 9)
  store.settle(1, 2, capacity: 5)
  expect (store.capacity, store.charge, store.used, store.spilled) == (5, 5, 2, 3)
}

test "the accounts stay exact beyond 64 bits" {
  var store = Store.new(max_energy, 0)
  for _ in 0..100 { store.settle(max_energy, 1) }
  expect store.harvested == i128(max_energy) * 100
  expect store.spilled == i128(max_energy) * 99 - 100
}
