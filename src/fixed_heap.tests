test "jobs come out by deadline and then by arrival, however pushes and pops are mixed" (
  deadlines: List<u8?>,
) {
  var heap = FixedHeap.new(), plain = List<Pending>()
  heap.make_room(deadlines.size)
  for serial, deadline in deadlines + List<u8?>.filled(deadlines.size, none) {
    if deadline is some(tick) {
      job = Pending { deadline: tick % 8, serial, id: -serial, left: 5, kind: :routine }
      heap.push(job)
      plain.push(job)
      plain.sort_by(other => other.deadline)
    } else if not plain.is_empty() {
      heap.pop()
      plain.remove(0)
    }

    expect heap.first() == plain.first() and heap.size == plain.size
  }
}

test "a job that replaces the first one goes to its own place" {
  var heap = FixedHeap.new()
  heap.make_room(2)
  for serial in 0..2 {
    heap.push(Pending { deadline: 3, serial, id: 0, left: 5, kind: :routine })
  }

  heap.replace_first(Pending { deadline: 4, serial: 2, id: 0, left: 5, kind: :routine })
  expect heap.first()?.serial == 1 and heap.size == 2
}
