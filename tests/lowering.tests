// How long mail and reminders wait while a lower cap comes into force.

import dormant { Settings, Storage }
import ./rig { Disk, Seen, Sightings, Witness, pause, pause_until, runtime }
import ./rig_fleet { Fleet, Sync, ample, run, send, send_all, sync_in_order }

with Seen = Witness {}, Storage = dormant.memory_storage()

// Sends a message every 5 ms, to the `count` bands up to `last` in rotation.
fn keep_sending(last: Int, count: Int, handling_time: Duration, end: Moment) {
  var sent = 0
  while Fleet.now() < end {
    send(last - sent % count, Sync { handling_time })
    sent += 1
    pause(5ms)
  }
}

// The actors come to fit at about 11 s.
test "lowering the cap under traffic holds up no message or reminder" with Fleet = runtime(ample) {
  start = Fleet.now()
  run(4, 2, () => {
    sync_in_order(1, 1, Sync { reminder: start + each(3s, 11_100ms) })
    sync_in_order(2, 2000)
    expect Fleet.now() < start + 1s
    pause_until(start + 1s)
    Seen.set_disk(Disk { delay: 20ms })
    Fleet.set_cap(1_000_000)
    keep_sending(2000, 100, 10ms, start + 30s)
    expect Seen.sightings().reminder_delays is [delay] and delay <= 50ms
    expect Seen.sightings().longest_wait <= 50ms and Fleet.status().cap == 1_000_000
  })
}

type Bands = Int where 1 <= it <= 60
type Largest = Int where 1 <= it <= 12
type Few = Int where 1 <= it <= 4
type Percent = Int where 0 <= it <= 100

// The sizes are in bands. `turns` is how many run at once, and there are twice as many workers.
data Evening { largest: Largest, excess: Bands, turns: Few, loaders: Few, reminder: Percent }

const storage_time = 10ms

fn Evening.play(self, is_low_from_start: Bool) -> Sightings {
  room = 20 + (@turns + @loaders + 2) * @largest
  (bands, cap) = (room + @excess, 1000 * room)
  settings = Settings {
    ..ample,
    max_awake_bytes: if is_low_from_start { cap } else { ample.max_awake_bytes },
    max_actor_bytes: 1000 * @largest - dormant.bookkeeping_bytes,
  }

  with Seen = Witness {}, Storage = dormant.memory_storage(), Fleet = runtime(settings) {
    pause(1ms)  // Both runs then start on a tick of the simulated clock.
    (start, time) = (Fleet.now() + 1s, bands * storage_time / @loaders)
    run(2 * @turns, @loaders, () => {
      sync_in_order(1, 1, Sync { reminder: start + 10ms + time * @reminder / 100 })
      sync_in_order(2, bands - 20)
      pause(1ms)
      sync_in_order(bands - 19, bands)
      pause_until(start)
      Seen.set_disk(Disk { delay: storage_time })
      Fleet.set_cap(cap)
      keep_sending(bands, 20, @turns * 5ms, start + time)
      expect Fleet.status().cap == cap
      pause(10s)
    })

    Seen.sightings()
  }
}

test "a lowered cap comes into force, and delays nothing much more than if it had been all along" (
  evening: Evening,
) {
  (low, lowered) = (evening.play(is_low_from_start: true), evening.play(is_low_from_start: false))
  expect lowered.messages == low.messages
  expect lowered.longest_wait <= low.longest_wait + 3 * storage_time
  expect lowered.reminder_delays[0] <= low.reminder_delays[0] + 3 * storage_time
}

test "reminders that come together needn't wait for two more sleeps each"
    with Fleet = runtime(ample) {
  start = Fleet.now()
  run(4, 2, () => {
    sync_in_order(1, 50, Sync { reminder: start + 3s })
    pause(1ms)
    sync_in_order(51, 1000)
    Seen.set_disk(Disk { delay: 20ms })
    Fleet.set_cap(100_000)

    // That's the time for 50 loads and 50 saves, and one save that was under way.
    pause_until(start + 3s + 1021ms)
    expect Seen.sightings().reminder_delays.size == 50
  })
}

test "a lower cap comes into force even if it has too little room for the traffic"
    with Fleet = runtime(ample) {
  run(8, 2, () => {
    sync_in_order(1, 100)
    Seen.set_disk(Disk { delay: 1ms })
    slow = Sync { handling_time: 20ms }
    send_all(
      each(
        List.filled_by(1000, index => (101 + index, slow)),
        List.filled_by(10, index => (1 + index, Sync { ..slow, busy_until: Fleet.now() + 1h })),
      )
    )
    pause(10ms)
    Fleet.set_cap(40_000)
    pause(1s)
    expect Fleet.status().cap == 40_000 and Fleet.status().held_mail > 0
  })
}
