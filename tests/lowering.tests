// How long mail and reminders wait while a lower cap comes into force.

import dormant { Storage }
import ./fleet {
  Conditions, Fleet, Sync, Watch, Watcher, ample, new_fleet, run, send, sync_in_order,
}
import ./rig { pause, pause_until }

with Watch = Watcher {}, Storage = dormant.memory_storage()

// Sends a message that takes 10 ms after each `gap`, to the hundred bands up to `last` in rotation.
fn keep_sending(last: Int, gap: Duration, end: Moment) {
  var sent = 0
  while Fleet.now() < end {
    send(last - sent % 100, Sync { handling_time: 10ms })
    sent += 1
    pause(gap)
  }
}

// The actors come to fit at about 11 s.
test "lowering the cap under traffic holds up no message or reminder"
    with Fleet = new_fleet(ample) {
  start = Fleet.now()
  run(4, 2, () => {
    sync_in_order(1, 1, Sync { reminder: start + each(3s, 11_100ms) })
    sync_in_order(2, 2000)
    expect Fleet.now() < start + 1s
    pause_until(start + 1s)
    Watch.set_conditions(Conditions { load_time: 20ms, save_time: 20ms })
    Fleet.set_cap(1_000_000)
    keep_sending(2000, 5ms, start + 30s)
    expect Watch.seen().reminder_delays is [delay] and delay <= 50ms
    expect Watch.seen().longest_wait <= 50ms and Fleet.status().cap == 1_000_000
  })
}
