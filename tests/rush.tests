// How checkpoints and a long line of sleepers share the loaders.

import dormant { Settings, Storage }
import ./rig { Disk, Seen, Witness, pause, runtime }
import ./rig_fleet { Fleet, Sync, ample, run, send_all }

with Seen = Witness {}, Storage = dormant.memory_storage()

const morning = Settings { ..ample, checkpoint_interval: 1s, shortest_stay: 1s, longest_stay: 1m }

// Sends one batch to the sleepers, while bands 1 to `regulars` get a message after each `gap`.
fn rush(sleepers: Size, regulars: Size, gap: Duration, time: Duration, disk: Disk) {
  end = Clock.now() + time
  syncs = List.filled_by(regulars, index => (1 + index, Sync {}))
  send_all(syncs)
  pause(1ms)
  Seen.set_disk(disk)
  send_all(List.filled_by(sleepers, index => (-1 - index, Sync {})))
  while Clock.now() + gap <= end {
    pause(gap)
    send_all(syncs)
  }
}

fn longest_time_unsaved(device: Int, start: Moment) -> Duration {
  times = [0s].list() + Seen.save_times(device, start) + [Clock.now() - start]
  var longest = 0s
  for index in 1..times.size { longest = max(longest, times[index] - times[index - 1]) }
  longest
}

test "a band has its checkpoints while 4,000 sleepers are loaded" with Fleet = runtime(morning) {
  start = Clock.now()
  run(1, 1, () => rush(4000, 1, 100ms, 25s, Disk { load_time: 5ms }))
  expect longest_time_unsaved(1, start) <= 2s
  expect Seen.sightings().messages.size == 4001
}

type Loaders = Int where 1 <= it <= 3
type Regulars = Int where 1 <= it <= 20
type LoadMs = Int where 1 <= it <= 8
type QuickMs = Int where 0 <= it <= 2
type StayMs = Int where 20 <= it <= 600  // This keeps the regulars awake.

test "however quick saves compare with loads, checkpoints keep up with any line of sleepers" (
  loaders: Loaders,
  most_regulars: Regulars,
  load: LoadMs,
  save: QuickMs,
  stay: StayMs,
) {
  // The regulars' saves take up to a tenth of a loader's time.
  regulars = if save == 0 { most_regulars } else { min(most_regulars, 4 / save) }
  start = Clock.now()
  disk = Disk { load_time: load * 1ms, save_time: save * 1ms }
  settings = Settings { ..morning, checkpoint_interval: 40ms, shortest_stay: stay * 1ms }
  with Fleet = runtime(settings) {
    run(1, loaders, () => rush(300, regulars, 10ms, 600ms, disk))
  }

  // Loads have the first interval to themselves, and all that they woke are then due together.
  limit = 80ms + 40ms * save / load
  for device in 1..=regulars { expect longest_time_unsaved(device, start) <= limit }
}

type SlowMs = Int where 1 <= it <= 20

test "sleepers are loaded even if checkpoints are always due" (
  loaders: Loaders,
  load: SlowMs,
  save: SlowMs,
) with Fleet = runtime(Settings { ..morning, checkpoint_interval: 1us }) {
  disk = Disk { load_time: each(0, load) * 1ms, save_time: save * 1ms }
  time_for_each = 2 * disk.load_time + 3 * disk.save_time
  run(1, loaders, () => rush(10, 20, 3 * disk.save_time, 10 * time_for_each, disk))
  expect Seen.sightings().messages.size == 30
}
