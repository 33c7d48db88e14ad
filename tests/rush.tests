// How checkpoints and a long line of sleepers share the loaders.

import dormant { Settings, Storage }
import ./fleet { Conditions, Fleet, Sync, Watch, Watcher, ample, new_fleet, run, send_all }
import ./rig { pause }

with Watch = Watcher {}, Storage = dormant.memory_storage()

const morning = Settings { ..ample, checkpoint_interval: 1s, shortest_stay: 1s, longest_stay: 1m }

// Sends one batch to the sleepers, while bands 1 to `steady` get a message after each `gap`.
fn rush(sleepers: Size, steady: Size, gap: Duration, time: Duration, conditions: Conditions) {
  end = Clock.now() + time
  syncs = List.filled_by(steady, index => (1 + index, Sync {}))
  send_all(syncs)
  pause(1us)
  Watch.set_conditions(conditions)
  send_all(List.filled_by(sleepers, index => (-1 - index, Sync {})))
  while Clock.now() + gap <= end {
    pause(gap)
    send_all(syncs)
  }
}

fn longest_time_unsaved(device: Int, start: Moment) -> Duration {
  times = [start].list() + (Watch.seen().save_times.get(device) else []) + [Clock.now()]
  var longest = 0s
  for index in 1..times.size { longest = max(longest, times[index] - times[index - 1]) }
  longest
}

test "a band has its checkpoints while 4,000 sleepers are loaded" with Fleet = new_fleet(morning) {
  start = Clock.now()
  run(1, 1, () => rush(4000, 1, 100ms, 25s, Conditions { load_time: 5ms }))
  expect longest_time_unsaved(1, start) <= 2s
  expect Watch.seen().messages.size == 4001
}
