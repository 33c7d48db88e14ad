// How checkpoints and a long line of sleepers share the loaders.

import dormant { Settings, Storage }
import ./fleet { Conditions, Fleet, Sync, Watch, Watcher, ample, new_fleet, run, send_all }
import ./rig { pause }

with Watch = Watcher {}, Storage = dormant.memory_storage()

const morning = Settings { ..ample, checkpoint_interval: 1s, shortest_stay: 1s, longest_stay: 1m }

// Sends one batch to the sleepers, while bands 1 to `steady` get a message after each `gap`.
fn rush(sleepers: Size, steady: Size, gap: Duration, time: Duration, conditions: Conditions) {
  end = Clock.now() + time
  syncs = List.filled_by(steady, index => (1 + index, Sync {}))
  send_all(syncs)
  pause(1ms)
  Watch.set_conditions(conditions)
  send_all(List.filled_by(sleepers, index => (-1 - index, Sync {})))
  while Clock.now() + gap <= end {
    pause(gap)
    send_all(syncs)
  }
}

fn longest_time_unsaved(device: Int, start: Moment) -> Duration {
  times = [start].list() + (Watch.seen().save_times.get(device) else []) + [Clock.now()]
  var longest = 0s
  for index in 1..times.size { longest = max(longest, times[index] - times[index - 1]) }
  longest
}

test "a band has its checkpoints while 4,000 sleepers are loaded" with Fleet = new_fleet(morning) {
  start = Clock.now()
  run(1, 1, () => rush(4000, 1, 100ms, 25s, Conditions { load_time: 5ms }))
  expect longest_time_unsaved(1, start) <= 2s
  expect Watch.seen().messages.size == 4001
}

type Loaders = Int where 1 <= it <= 3
type Steady = Int where 1 <= it <= 20
type LoadMs = Int where 1 <= it <= 8
type QuickMs = Int where 0 <= it <= 2
type StayMs = Int where 20 <= it <= 600  // This keeps the steady bands awake.

test "however quick saves compare with loads, checkpoints keep up with any line of sleepers" (
  loaders: Loaders,
  most_steady: Steady,
  load: LoadMs,
  save: QuickMs,
  stay: StayMs,
) {
  // The steady bands' saves take up to a tenth of a loader's time.
  steady = if save == 0 { most_steady } else { min(most_steady, 4 / save) }
  start = Clock.now()
  conditions = Conditions { load_time: load * 1ms, save_time: save * 1ms }
  settings = Settings { ..morning, checkpoint_interval: 40ms, shortest_stay: stay * 1ms }
  with Fleet = new_fleet(settings) {
    run(1, loaders, () => rush(300, steady, 10ms, 600ms, conditions))
  }

  // Loads have the first interval to themselves, and all that they woke are then due together.
  limit = 80ms + 40ms * save / load
  for device in 1..=steady { expect longest_time_unsaved(device, start) <= limit }
}

type SlowMs = Int where 1 <= it <= 20

test "sleepers are loaded even if checkpoints are always due" (
  loaders: Loaders,
  load: SlowMs,
  save: SlowMs,
) with Fleet = new_fleet(Settings { ..morning, checkpoint_interval: 1us }) {
  conditions = Conditions { load_time: each(0, load) * 1ms, save_time: save * 1ms }
  time_for_each = 2 * conditions.load_time + 3 * conditions.save_time
  run(1, loaders, () => rush(10, 20, 3 * conditions.save_time, 10 * time_for_each, conditions))
  expect Watch.seen().messages.size == 30
}
