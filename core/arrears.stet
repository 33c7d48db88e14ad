// What the loaders owe to saves, for the loads that they've made while checkpoints were due.
//
// Taking turns isn't enough. Each wake brings a checkpoint of its own, so saves need more turns
// than loads to catch up, and they get three for two. And any number can come due during a slow
// load, so they also get as much time. Both are bounded, so sleepers are still loaded.

pub type Arrears { time: Duration = 0s, half_saves: Int = 0 }

pub fn Arrears.new() -> Arrears { Arrears {} }

pub fn Arrears.note_load(edit self, time: Duration) {
  @time += time
  @half_saves += 3
}

pub fn Arrears.note_save(edit self, time: Duration) {
  @time -= time
  @half_saves -= 2
}

// Adds what a loader noted in one batch. Saves that got more than their share owe nothing back.
pub fn Arrears.add(edit self, batch: Arrears) {
  @time = max(@time + batch.time, 0s)
  @half_saves = max(@half_saves + batch.half_saves, 0)
}

pub fn Arrears.is_save_owed(self) -> Bool { @time > 0s or @half_saves >= 2 }
