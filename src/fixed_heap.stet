// A heap of jobs whose room is made in advance, so that a tick can add to it. A `push` on the
// standard library's heap can't be shown not to allocate.

must only panic explicitly

import ./queue { Pending, comes_first }

pub type FixedHeap { slots: List<Pending> = [], pub readonly size: Size = 0 }
  claim @size <= @slots.size
  claim is_heap(@slots[..@size], comes_first)

// What a new slot holds. It's never read.
const unused = Pending { deadline: 0, serial: 0, id: 0, left: 1, kind: :routine }

pub fn FixedHeap.new() -> FixedHeap {
  claim result.size == 0

  FixedHeap {}
}

pub spec fn FixedHeap.items(self) -> [Pending] { @slots[..@size] }

pub spec fn FixedHeap.room(self) -> Int { @slots.size }

// Lets it hold at least this many jobs in all.
pub fn FixedHeap.make_room(edit self, jobs: Size) {
  claim @room() >= jobs and @items() == (old self).items()

  @slots.grow_to(jobs, unused)
}

pub fn FixedHeap.unordered(self) -> [Pending] { @slots[..@size] }

pub fn FixedHeap.first(self) -> Pending? {
  claim result == @items().first()

  @slots[..@size].first()
}

pub fn FixedHeap.push(edit self, job: Pending) {
  proved require @size < @room()
  claim is_permutation(@items(), (old self).items() + [job])
  claim @size == old @size + 1 and @room() == (old self).room()

  @slots[@size] = job
  @size += 1
  raise_last(edit @slots[..@size])
}

// Removes the first job.
pub fn FixedHeap.pop(edit self) {
  proved require @size > 0
  claim is_permutation(@items(), (old self).items()[1..])
  claim @size == old @size - 1 and @room() == (old self).room()

  @size -= 1
  @slots[0] = @slots[@size]
  lower_first(edit @slots[..@size])
}

pub fn FixedHeap.replace_first(edit self, job: Pending) {
  proved require @size > 0
  claim is_permutation(@items(), [job] + (old self).items()[1..])
  claim @size == old @size and @room() == (old self).room()

  @slots[0] = job
  lower_first(edit @slots[..@size])
}

// Keeps only the jobs that pass the test.
pub inline fn FixedHeap.retain(edit self, is_kept: pure fn(Pending) -> Bool) {
  claim is_permutation(@items(), (old self).items().filter(is_kept))
  claim @room() == (old self).room()

  var kept: Size = 0
  for at in 0..@size {
    // The slots from `at` on are untouched.
    invariant kept <= at and @slots[at..] == (old @slots)[at..]

    // Those before `kept` are a heap of the jobs that have passed so far.
    invariant is_heap(@slots[..kept], comes_first)
    invariant is_permutation(@slots[..kept], (old @slots)[..at].filter(is_kept))

    job = @slots[at]
    spec earlier = @slots[..kept]
    prove job == (old @slots)[at] and (old @slots)[..at + 1] == (old @slots)[..at] + [job]
    proof filter_join((old @slots)[..at], [job], is_kept)
    if is_kept(job) {
      @slots[kept] = job
      kept += 1
      prove @slots[..kept] == earlier + [job]
      raise_last(edit @slots[..kept])
      prove is_permutation(@slots[..kept], earlier + [job])
    }
  }

  @size = kept
}

// Moves the last job up to its place.
fn raise_last(edit jobs: [Pending]) {
  proved require jobs.size > 0 and is_heap(jobs[..jobs.size - 1], comes_first)
  claim is_heap(jobs, comes_first) and is_permutation(jobs, old jobs)

  var at = jobs.size - 1
  while at > 0 and comes_first(jobs[at], jobs[parent(at)]) {
    invariant every i in 1..jobs.size { i == at or not comes_first(jobs[i], jobs[parent(i)]) }
    invariant is_heap_without(jobs, at)
    decreases at

    jobs.swap(at, parent(at))
    at = parent(at)
  }
}

// Moves the first job down to its place.
fn lower_first(edit jobs: [Pending]) {
  proved require every i in 3..jobs.size { not comes_first(jobs[i], jobs[parent(i)]) }
  claim is_heap(jobs, comes_first) and is_permutation(jobs, old jobs)

  var at = 0
  while 2 * at + 1 < jobs.size {
    invariant every i in 1..jobs.size {
      parent(i) == at or not comes_first(jobs[i], jobs[parent(i)])
    }

    invariant is_heap_without(jobs, at)
    decreases jobs.size - at

    var child = 2 * at + 1
    if child + 1 < jobs.size and comes_first(jobs[child + 1], jobs[child]) { child += 1 }
    if not comes_first(jobs[child], jobs[at]) { break }
    jobs.swap(at, child)
    at = child
  }
}

fn parent(at: Size) -> Size { (at - 1) / 2 }

// No child of the job at `at` comes before that job's parent.
spec fn is_heap_without(jobs: [Pending], at: Int) -> Bool {
  every i in 3..jobs.size {
    (i - 1) / 2 != at or not comes_first(jobs[i], jobs[(at - 1) / 2])
  }
}
