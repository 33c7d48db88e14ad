// A set of deadlines, at most one for each id, that can be moved and canceled.
//
// It's a heap that knows where each id is. A deadline moves with nearly every message, and a plain
// Heap would fill up with stale ones. Ids index a list, so keep them dense.

// With four children to a node, the heap is half as deep, and they share about one cache line.
const fan_out = 4
const unset: u32 = 0xffff_ffff

type Timer { due: Moment, id: u32 }

// This is apart from Timers so that its methods can leave a hole in the heap.
type Tree { heap: List<Timer> = [], positions: List<u32> = [] }

pub type Timers { tree: Tree = Tree {} }
  claim @tree.is_indexed() and @tree.is_ordered()

pub fn Timers.new() -> Timers {
  claim every id: u32 { result.due(id) is none }

  Timers {}
}

// Returns the id that's due first, and when.
pub fn Timers.first(self) -> (u32, Moment)? {
  claim if result is some((id, due)) { @due(id) == due }
  claim every id: u32 {
    if @due(id) is some(due) { result is some((_, earliest)) and earliest <= due }
  }

  timer = try @tree.heap.first()
  (timer.id, timer.due)
}

pub fn Timers.next_due(self) -> Moment? { (try @first()).1 }

pub fn Timers.due(self, id: u32) -> Moment? { @tree.due(id) }

// Removes the id that's due first and returns it, if it's due by `now`.
pub fn Timers.pop_due(edit self, now: Moment) -> u32? {
  claim if result is some(id) { (old self).due(id) is some(due) and due <= now }
  claim every id: u32 {
    @due(id) == if result == id { none } else { (old self).due(id) }
  }

  claim every id: u32 {
    if result is none and @due(id) is some(due) { due > now }
  }

  (id, due) = try @first()
  if due > now { return none }
  @cancel(id)
  id
}

// Sets an id's deadline, in place of any that it had.
pub fn Timers.set(edit self, id: u32, due: Moment) {
  claim @due(id) == due
  claim every other: u32 { other == id or @due(other) == (old self).due(other) }

  timer = Timer { due, id }
  if @tree.position(id) is some(at) { return @tree.settle(at, timer) }
  if @tree.heap.size == unset { panic("a timer's position has to fit in 32 bits") }
  @tree.positions.grow_to(Int(id) + 1, unset)
  @tree.heap.push(timer)
  @tree.settle(@tree.heap.size - 1, timer)
}

// Removes an id's deadline, if it has one.
pub fn Timers.cancel(edit self, id: u32) {
  claim @due(id) is none
  claim every other: u32 { other == id or @due(other) == (old self).due(other) }

  at = @tree.position(id) else return
  @tree.positions[id] = unset
  last = @tree.heap.pop() else panic("an id with a position is in the heap")
  if at < @tree.heap.size { @tree.settle(at, last) }
}

// Hands an id's deadline to a lower id that has none.
pub fn Timers.rename(edit self, from: u32, to: u32) {
  require to < from, @tree.position(to) is none
  claim @due(to) == (old self).due(from) and @due(from) is none
  claim every other: u32 {
    other == from or other == to or @due(other) == (old self).due(other)
  }

  at = @tree.position(from) else return
  @tree.positions[from] = unset
  @tree.place(at, Timer { due: @tree.heap[at].due, id: to })
}

fn Tree.due(self, id: u32) -> Moment? { @heap.get(try @position(id))?.due }

fn Tree.position(self, id: u32) -> Int? {
  at = try @positions.get(id)
  if at == unset { none } else { Int(at) }
}

// Stores `timer` in the hole at `start`, after moving the hole up or down to where it belongs.
fn Tree.settle(edit self, start: Int, timer: Timer) {
  proved require @is_indexed_around(start, timer.id), @is_ordered_around(start)
  claim @is_indexed() and @is_ordered() and @due(timer.id) == timer.due
  claim @agrees_with(old self, timer.id)

  var hole = start
  while hole > 0 {
    // The prover finds this by itself, but it's why both loops work.
    invariant @is_indexed_around(hole, timer.id), @is_ordered_around(hole)

    parent = (hole - 1) / fan_out
    if @heap[parent].due <= timer.due { break }
    @place(hole, @heap[parent])
    hole = parent
  }

  while @earliest_child(hole) is some(child) and @heap[child].due < timer.due {
    invariant @is_indexed_around(hole, timer.id), @is_ordered_around(hole)
    invariant hole == 0 or @heap[parent_of(hole)].due <= timer.due

    @place(hole, @heap[child])
    hole = child
  }

  @place(hole, timer)
}

fn Tree.earliest_child(self, parent: Size) -> Int? {
  claim if result is some(best) { 0 < best < @heap.size and parent_of(best) == parent }
  claim every child in 1..@heap.size {
    if parent_of(child) == parent { result is some(best) and @heap[best].due <= @heap[child].due }
  }

  first = parent * fan_out + 1
  if first >= @heap.size { return none }
  var best = first
  for child in first + 1..min(first + fan_out, @heap.size) {
    if @heap[child].due < @heap[best].due { best = child }
  }

  best
}

fn Tree.place(edit self, at: Int, timer: Timer) {
  @heap[at] = timer
  @positions[timer.id] = u32(at)
}

// The rest is only for proofs.

spec fn parent_of(child: Int) -> Int { (child - 1) / fan_out }

// Each timer's id has its position, and no other id has one.
spec fn Tree.is_indexed(self) -> Bool {
  @heap.size <= unset
    and (every at, timer in @heap { timer.id < @positions.size and @positions[timer.id] == at })
    and every id, at in @positions { at == unset or (at < @heap.size and @heap[at].id == id) }
}

spec fn Tree.is_ordered(self) -> Bool {
  every child in 1..@heap.size { @heap[parent_of(child)].due <= @heap[child].due }
}

// The same two, while the timer for the id `moving` is out of the heap and has left a hole.
spec fn Tree.is_indexed_around(self, hole: Int, moving: u32) -> Bool {
  0 <= hole < @heap.size <= unset
    and moving < @positions.size
    and (every at, timer in @heap {
      at == hole
        or (timer.id != moving and timer.id < @positions.size and @positions[timer.id] == at)
    })
    and every id, at in @positions {
      id == moving or at == unset or (at != hole and at < @heap.size and @heap[at].id == id)
    }
}

spec fn Tree.is_ordered_around(self, hole: Int) -> Bool {
  every child in 1..@heap.size {
    if parent_of(child) == hole {
      hole == 0 or @heap[parent_of(hole)].due <= @heap[child].due
    } else {
      child == hole or @heap[parent_of(child)].due <= @heap[child].due
    }
  }
}

spec fn Tree.agrees_with(self, before: Tree, moving: u32) -> Bool {
  every id: u32 { id == moving or @due(id) == before.due(id) }
}
