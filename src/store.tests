import ./units { max_energy }

test "a full store spills only what the work left over" {
  var store = Store.new(10, 9)
  book_tick(edit store, 7, 4, 10)
  expect (store.charge, store.harvested, store.used, store.spilled) == (10, 7, 4, 2)
}

test "work can use the charge and the same tick's harvest together" {
  var store = Store.new(10, 3)
  book_tick(edit store, 2, 5, 10)
  expect store.charge == 0 and store.spilled == 0
}

test "a store that shrinks pays for the work first, and books the rest as spilled" {
  var store = Store.new(10, 9)
  book_tick(edit store, 1, 2, 5)
  expect (store.capacity, store.charge, store.used, store.spilled) == (5, 5, 2, 3)
}

test "the accounts stay exact beyond 64 bits" {
  var store = Store.new(max_energy, 0)
  for _ in 0..100 { book_tick(edit store, max_energy, 1, max_energy) }
  expect store.harvested == i128(max_energy) * 100
  expect store.spilled == i128(max_energy) * 99 - 100
}
