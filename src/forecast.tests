fn Forecast.observe_all(edit self, trace: [Energy]) {
  for harvest in trace { @observe(harvest) }
}

test "the first day fills the table with each slot's mean, as the slot ends" {
  var forecast = Forecast.new(3, 2, 4, [])
  forecast.observe_all([0, 0, 10, 21, 6])
  expect forecast.expected == [0, 15, 0]
  forecast.observe(2)
  expect forecast.expected == [0, 15, 4]
  expect (forecast.now, forecast.slot, forecast.ticks_left) == (6, 0, 2)
}

test "the first days count equally, and later ones for a fixed part" {
  var forecast = Forecast.new(1, 1, 3, [])
  forecast.observe_all([30, 60, 90])
  expect forecast.expected == [60]
  forecast.observe(0)
  expect forecast.expected == [40]
}

test "a guess counts as one day" {
  var forecast = Forecast.new(2, 1, 4, [100, 8])
  forecast.observe(50)
  expect forecast.expected == [75, 8]
}

test "a memory of one day expects today to be like yesterday" {
  var forecast = Forecast.new(2, 1, 1, [100, 8])
  forecast.observe_all([50, 9, 3])
  expect forecast.expected == [3, 9]
}

test "the table reaches nothing under lasting snow, and recovers after the thaw" {
  var forecast = Forecast.new(1, 1, 4, [1000])
  for _ in 0..30 { forecast.observe(0) }
  expect forecast.expected == [0]
  for _ in 0..30 { forecast.observe(1000) }
  expect forecast.expected == [1000]
}

test "a slot can be full of the largest harvest" {
  var forecast = Forecast.new(1, 100, 4, [])
  for _ in 0..100 { forecast.observe(max_energy) }
  expect forecast.expected == [max_energy]
}

test "the first days can all have the largest harvest" {
  var forecast = Forecast.new(1, 1, max_tick, [max_energy])
  for _ in 0..100 { forecast.observe(max_energy) }
  expect forecast.expected == [max_energy]
}
