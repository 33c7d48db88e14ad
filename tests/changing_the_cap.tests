// What `set_cap` does, and how long mail and reminders wait while a lower cap comes into force.

import dormant { CapTooSmall, NotClosed, Settings, Storage }
import ./rig { Disk, Seen, Sightings, Witness, pause, pause_until, runtime, stored_actor }
import ./rig_bands { Bands, running, steady, stored }
import ./rig_fleet { Fleet, Pedometer, Sync, ample, run, send, send_all, sync_in_order }

with Seen = Witness {}, Storage = dormant.memory_storage()

// Who sleeps for a new cap, with one worker and one loader.

// Every band counts as 1,000 bytes, even at its largest.
fn capped_at(cap: Size) -> Settings {
  Settings { max_awake_bytes: cap, max_actor_bytes: 744, shortest_stay: 60s }
}

fn send_to_a_hundred(sync: Sync = Sync {}) {
  for device in 1..=100 {
    send(device, sync)
    pause(1ms)
  }
}

// Returns how many steps and reminders a device's stored band has had.
fn stored_tally(device: Int) -> (Int, Int)? {
  band = try stored_actor<Pedometer>(device)
  (band.steps, band.reminders_had)
}

fn saved_devices() -> List<Int> { Storage.save.calls.map(call => call.args.device) }

test "a lower cap puts the earliest bedtimes to sleep until the rest fit"
    with Fleet = runtime(capped_at(1_000_000)) {
  start = Fleet.now()
  run(1, 1, () => {
    send_to_a_hundred()
    pause_until(start + 1s)
    Fleet.set_cap(40_000)
    pause_until(start + 2s)
    status = Fleet.status()
    expect status.cap == 40_000 and status.awake == 40 and status.awake_bytes == 40_000
    expect status.counts.sleeps == 60 and status.peak_awake_bytes == 100_000
    expect saved_devices() == List.filled_by(60, index => index + 1)
    send(1)
    dormant.flush(Fleet, 1s)
    expect stored_tally(1) == (2, 0)
  })
}

test "a lower cap that the actors already fit moves no bedtime"
    with Fleet = runtime(capped_at(1_000_000)) {
  start = Fleet.now()
  run(1, 1, () => {
    send_to_a_hundred()
    pause_until(start + 1s)
    Fleet.set_cap(500_000)
    pause_until(start + 2s)
    status = Fleet.status()
    expect status.cap == 500_000 and status.awake == 100 and status.counts.sleeps == 0
    pause_until(start + 60s - 1us)
    expect saved_devices().is_empty()
    pause(2us)
    expect saved_devices() == [1] and Fleet.status().counts.sleeps == 1
  })
}

test "a handler raises the cap, and a device that was waiting gets the room"
    with Fleet = runtime(capped_at(1000)) {
  start = Fleet.now()
  run(1, 1, () => {
    send(1, Sync { handling_time: 1ms, busy_until: start + 2s })
    pause_until(start + 10ms)
    send(2, Sync { reminder: start + 1h })
    pause_until(start + 499ms)
    expect Fleet.status().counts.wakes == 1
    send(1, Sync { new_cap: 10_000 })
    pause_until(start + 510ms)

    // The reminder shows that band 2's message has been handled.
    status = Fleet.status()
    expect status.reminders == 1 and status.awake == 2 and status.counts.sleeps == 0
  })
}

test "a cap with no room for one actor is refused, and the latest that's accepted holds"
    with Fleet = runtime(capped_at(1_000_000)) {
  run(1, 1, () => {
    expect Fleet.set_cap(999) fails CapTooSmall { cap: 999, least: 1000 }
    expect Fleet.set_cap(0) fails CapTooSmall { cap: 0, least: 1000 }
    expect Fleet.status().cap == 1_000_000
    Fleet.set_cap(1000)
    Fleet.set_cap(10_000)
    send_to_a_hundred()
    status = Fleet.status()
    expect status.cap == 10_000 and status.awake == 10 and status.peak_awake_bytes == 10_000
    dormant.flush(Fleet, 1s)
    for device in 1..=100 { expect stored_tally(device) == (1, 0) }
  })
}

test "saved actors sleep for a lower cap without another save, and get their reminders"
    with Fleet = runtime(capped_at(1_000_000)) {
  start = Fleet.now()
  run(1, 1, () => {
    send_to_a_hundred(Sync { reminder: start + 30s })
    pause_until(start + 500ms)
    dormant.flush(Fleet, 100ms)
    expect saved_devices().size == 100
    pause_until(start + 1s)
    Fleet.set_cap(40_000)
    pause_until(start + 3s)
    expect Fleet.status().counts.sleeps == 60 and saved_devices().size == 100
    Fleet.set_cap(1_000_000)
    pause_until(start + 30s - 1us)
    expect Fleet.status().awake == 40 and Fleet.status().reminders == 100
    pause(2us)
    expect Fleet.status().awake == 100 and Fleet.status().held_mail == 0
    expect dormant.close(Fleet, 1s).is_empty()
    for device in 1..=100 { expect stored_tally(device) == (1, 1) }
  })
}

test "raising the cap lets a close get further" with Fleet = runtime(capped_at(1000)) {
  run(1, 1, () => {
    send(7, Sync { jams: true })
    pause(1ms)
    send(2)
    expect dormant.close(Fleet, 1s) fails NotClosed { devices: [2, 7], .. }
    Fleet.set_cap(10_000)
    expect dormant.close(Fleet, 1s) fails NotClosed { devices: [7], .. }
    expect stored_tally(2) == (1, 0)
  })
}

// Changing the cap while the storage is slow or down.

const band_bytes = 1000 + dormant.bookkeeping_bytes

// Wakes these devices in order, 2 ms apart.
fn wake_in_order(count: Size) {
  for device in 0..count {
    dormant.send(Bands, device, :number(1))
    pause(2ms)
  }
}

test "a lower cap isn't in force while saves fail, and then no more sleep than it takes"
    with Bands = runtime(steady) {
  running(() => {
    wake_in_order(100)
    Seen.set_disk(Disk { can_save: false })
    Bands.set_cap(40 * band_bytes)
    pause(1s)
    expect Bands.status().awake_bytes == 100 * band_bytes and Bands.status().cap == 140 * band_bytes
    Seen.set_disk(Disk {})
    pause(2s)
    expect Bands.status().awake == 40 and Bands.status().cap == 40 * band_bytes
    for device in 0..100 { expect stored(device).is_empty() == (device >= 60) }
  })
}

test "raising the cap again calls off the sleeps that failed, and their bedtimes are as before"
    with Bands = runtime(steady) {
  start = Bands.now()
  running(() => {
    wake_in_order(10)
    Seen.set_disk(Disk { can_save: false })
    Bands.set_cap(band_bytes)
    pause(1s)
    Bands.set_cap(10 * band_bytes)
    Seen.set_disk(Disk {})
    pause_until(start + 11s)
  })

  for device in 0..10 {
    expect Seen.save_times(device, start) == [10s + 1ms + device * 2ms]
  }
}

test "a second cap calls off the sleeps that a loader had taken and not begun"
    with Bands = runtime(steady) {
  running(() => {
    wake_in_order(100)

    // After these quick saves, the loaders take large batches.
    dormant.flush(Bands, 1s)
    for device in 0..100 { dormant.send(Bands, device, :number(2)) }
    pause(1s)
    Seen.set_disk(Disk { delay: 10ms })
    Bands.set_cap(band_bytes)
    pause(each(5ms, 25ms))
    Bands.set_cap(90 * band_bytes)
    pause(2s)
    expect Bands.status().counts.sleeps == 10 and Bands.status().cap == 90 * band_bytes
  })
}

test "reminders and mail don't wait for all of the slow saves that a lower cap needs"
    with Bands = runtime(steady) {
  start = Bands.now()
  running(() => {
    dormant.send(Bands, 0, :remind(5, 1s))
    wake_in_order(100)
    dormant.send(Bands, 99, :take_up(0))
    pause(1ms)
    Seen.set_disk(Disk { delay: 100ms })
    Bands.set_cap(10 * band_bytes)
    dormant.send(Bands, 99, :number(2))
    pause(2ms)
    expect Seen.numbers(99) == [1, 2]

    // It waits for a loader to finish one save, and then for its own load.
    pause_until(start + 1200ms)
    expect Seen.numbers(0) == [1, -5] and stored(0) == [1] and Bands.status().awake > 80
  })
}

test "a lower cap comes into force even if sleepers are always in line"
    with Bands = runtime(steady) {
  running(() => {
    wake_in_order(100)
    Seen.set_disk(Disk { delay: 10ms })
    Bands.set_cap(10 * band_bytes)
    for device in 100..1000 { dormant.send(Bands, device, :number(1)) }
    pause(2s)
    expect Bands.status().cap == 10 * band_bytes and Bands.status().held_mail > 0
  })
}

// Lowering the cap under traffic.

// Sends a message every 5 ms, to the `count` bands up to `last` in rotation.
fn keep_sending(last: Int, count: Int, handling_time: Duration, end: Moment) {
  var sent = 0
  while Fleet.now() < end {
    send(last - sent % count, Sync { handling_time })
    sent += 1
    pause(5ms)
  }
}

// The actors come to fit at about 11 s.
test "lowering the cap under traffic holds up no message or reminder" with Fleet = runtime(ample) {
  start = Fleet.now()
  run(4, 2, () => {
    sync_in_order(1, 1, Sync { reminder: start + each(3s, 11_100ms) })
    sync_in_order(2, 2000)
    expect Fleet.now() < start + 1s
    pause_until(start + 1s)
    Seen.set_disk(Disk { delay: 20ms })
    Fleet.set_cap(1_000_000)
    keep_sending(2000, 100, 10ms, start + 30s)
    expect Seen.sightings().reminder_delays is [delay] and delay <= 50ms
    expect Seen.sightings().longest_wait <= 50ms and Fleet.status().cap == 1_000_000
  })
}

type Excess = Int where 1 <= it <= 60
type Largest = Int where 1 <= it <= 12
type Few = Int where 1 <= it <= 4
type Percent = Int where 0 <= it <= 100

// The sizes are in bands. `turns` is how many run at once, and there are twice as many workers.
data Evening { largest: Largest, excess: Excess, turns: Few, loaders: Few, reminder: Percent }

const storage_time = 10ms

fn Evening.play(self, is_low_from_start: Bool) -> Sightings {
  room = 20 + (@turns + @loaders + 2) * @largest
  (bands, cap) = (room + @excess, 1000 * room)
  settings = Settings {
    ..ample,
    max_awake_bytes: if is_low_from_start { cap } else { ample.max_awake_bytes },
    max_actor_bytes: 1000 * @largest - dormant.bookkeeping_bytes,
  }

  with Seen = Witness {}, Storage = dormant.memory_storage(), Fleet = runtime(settings) {
    pause(1ms)  // Both runs then start on a tick of the simulated clock.
    (start, time) = (Fleet.now() + 1s, bands * storage_time / @loaders)
    run(2 * @turns, @loaders, () => {
      sync_in_order(1, 1, Sync { reminder: start + 10ms + time * @reminder / 100 })
      sync_in_order(2, bands - 20)
      pause(1ms)
      sync_in_order(bands - 19, bands)
      pause_until(start)
      Seen.set_disk(Disk { delay: storage_time })
      Fleet.set_cap(cap)
      keep_sending(bands, 20, @turns * 5ms, start + time)
      expect Fleet.status().cap == cap
      pause(10s)
    })

    Seen.sightings()
  }
}

test "a lowered cap comes into force, and delays nothing much more than if it had been all along" (
  evening: Evening,
) {
  (low, lowered) = (evening.play(is_low_from_start: true), evening.play(is_low_from_start: false))
  expect lowered.messages == low.messages
  expect lowered.longest_wait <= low.longest_wait + 3 * storage_time
  expect lowered.reminder_delays[0] <= low.reminder_delays[0] + 3 * storage_time
}

test "reminders that come together needn't wait for two more sleeps each"
    with Fleet = runtime(ample) {
  start = Fleet.now()
  run(4, 2, () => {
    sync_in_order(1, 50, Sync { reminder: start + 3s })
    pause(1ms)
    sync_in_order(51, 1000)
    Seen.set_disk(Disk { delay: 20ms })
    Fleet.set_cap(100_000)

    // That's the time for 50 loads and 50 saves, and one save that was under way.
    pause_until(start + 3s + 1021ms)
    expect Seen.sightings().reminder_delays.size == 50
  })
}

test "a lower cap comes into force even if it has too little room for the traffic"
    with Fleet = runtime(ample) {
  run(8, 2, () => {
    sync_in_order(1, 100)
    Seen.set_disk(Disk { delay: 1ms })
    slow = Sync { handling_time: 20ms }
    send_all(
      each(
        List.filled_by(1000, index => (101 + index, slow)),
        List.filled_by(10, index => (1 + index, Sync { ..slow, busy_until: Fleet.now() + 1h })),
      )
    )
    pause(10ms)
    Fleet.set_cap(40_000)
    pause(1s)
    expect Fleet.status().cap == 40_000 and Fleet.status().held_mail > 0
  })
}
