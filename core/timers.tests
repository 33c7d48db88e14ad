import random

fn at(seconds: Int) -> Moment { Moment.epoch() + seconds * 1s }

test "a timer isn't due early, and fires once" {
  var timers = Timers.new()
  timers.set(7, at(10))
  expect timers.pop_due(at(10) - 1us) is none
  expect timers.pop_due(at(10)) == 7
  expect timers.pop_due(at(99)) is none
}

// Generated lists are too short to build a deep heap, so this draws its steps from a seed.
test "timers agree with a map that's searched from the start" (seed: u32) {
  var rng = random.new(seed), timers = Timers.new(), model = Map<u32, Moment>()
  for _ in 0..600 {
    id = u32(rng.below(120))
    time = at(rng.below(50))
    match rng.below(5) {
      0 => {
        timers.cancel(id)
        model.swap_remove(id)
      }
      1 => if timers.pop_due(time) is some(fired) {
        expect model.values().min() is some(due) and due <= time and model.swap_remove(fired) == due
      } else {
        expect model.all((_, due) => due > time)
      }
      else => {
        timers.set(id, time)
        model[id] = time
      }
    }

    expect timers.next_due() == model.values().min() and timers.tree.heap.size == model.size
  }
}
