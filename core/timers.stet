// A set of deadlines, at most one for each id, that can be moved and canceled.
//
// It's a heap that knows where each id is. A deadline moves with nearly every message, and a plain
// Heap would fill up with stale ones. Ids index a list, so keep them dense.

// With four children to a node, the heap is half as deep, and they share about one cache line.
const fan_out = 4
const unset: u32 = 0xffff_ffff

type Timer { due: Moment, id: u32 }

pub type Timers { heap: List<Timer> = [], positions: List<u32> = [] }

pub fn Timers.new() -> Timers { Timers {} }

// Returns the id that's due first, and when.
pub fn Timers.first(self) -> (u32, Moment)? {
  timer = try @heap.first()
  (timer.id, timer.due)
}

pub fn Timers.next_due(self) -> Moment? { @heap.first()?.due }

pub fn Timers.due(self, id: u32) -> Moment? { @heap[try @position(id)].due }

// Removes the id that's due first and returns it, if it's due by `now`.
pub fn Timers.pop_due(edit self, now: Moment) -> u32? {
  (id, due) = try @first()
  if due > now { return none }
  @cancel(id)
  id
}

// Sets an id's deadline, in place of any that it had.
pub fn Timers.set(edit self, id: u32, due: Moment) {
  timer = Timer { due, id }
  if @position(id) is some(at) { return @settle(at, timer) }
  @positions.grow_to(Int(id) + 1, unset)
  @heap.push(timer)
  @settle(@heap.size - 1, timer)
}

// Removes an id's deadline, if it has one.
pub fn Timers.cancel(edit self, id: u32) {
  at = @position(id) else return
  @positions[id] = unset
  last = @heap.pop() else panic("an id with a position is in the heap")
  if at < @heap.size { @settle(at, last) }
}

// Hands an id's deadline to a lower id that has none.
pub fn Timers.rename(edit self, from: u32, to: u32) {
  require to < from, @position(to) is none

  at = @position(from) else return
  @positions[from] = unset
  @place(at, Timer { due: @heap[at].due, id: to })
}

fn Timers.position(self, id: u32) -> Int? {
  at = try @positions.get(id)
  if at == unset { none } else { Int(at) }
}

// Stores `timer` in the hole at `start`, after moving the hole up or down to where it belongs.
fn Timers.settle(edit self, start: Int, timer: Timer) {
  var hole = start
  while hole > 0 {
    parent = (hole - 1) / fan_out
    if @heap[parent].due <= timer.due { break }
    @place(hole, @heap[parent])
    hole = parent
  }

  while @earliest_child(hole) is some(child) and @heap[child].due < timer.due {
    @place(hole, @heap[child])
    hole = child
  }

  @place(hole, timer)
}

fn Timers.earliest_child(self, parent: Int) -> Int? {
  first = parent * fan_out + 1
  if first >= @heap.size { return none }
  var best = first
  for child in first + 1..min(first + fan_out, @heap.size) {
    if @heap[child].due < @heap[best].due { best = child }
  }

  best
}

fn Timers.place(edit self, at: Int, timer: Timer) {
  @heap[at] = timer
  @positions[timer.id] = u32(at)
}
