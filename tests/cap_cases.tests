// Examples of changing the cap, with one worker and one loader. Every actor counts as 1,000 bytes.

import dormant { CapTooSmall, NotClosed, Settings, Storage }
import ./rig { Seen, Witness, pause, pause_until, runtime, stored_actor }
import ./rig_fleet { Fleet, Pedometer, Sync, run, send }

with Seen = Witness {}, Storage = dormant.memory_storage()

// Every band counts as 1,000 bytes, even at its largest.
fn capped_at(cap: Size) -> Settings {
  Settings { max_awake_bytes: cap, max_actor_bytes: 744, shortest_stay: 60s }
}

fn send_to_a_hundred(sync: Sync = Sync {}) {
  for device in 1..=100 {
    send(device, sync)
    pause(1ms)
  }
}

// Returns how many steps and reminders a device's stored band has had.
fn stored_tally(device: Int) -> (Int, Int)? {
  band = try stored_actor<Pedometer>(device)
  (band.steps, band.reminders_had)
}

fn saved_devices() -> List<Int> { Storage.save.calls.map(call => call.args.device) }

test "a lower cap puts the earliest bedtimes to sleep until the rest fit"
    with Fleet = runtime(capped_at(1_000_000)) {
  start = Fleet.now()
  run(1, 1, () => {
    send_to_a_hundred()
    pause_until(start + 1s)
    Fleet.set_cap(40_000)
    pause_until(start + 2s)
    status = Fleet.status()
    expect status.cap == 40_000 and status.awake == 40 and status.awake_bytes == 40_000
    expect status.counts.sleeps == 60 and status.peak_awake_bytes == 100_000
    expect saved_devices() == List.filled_by(60, index => index + 1)
    send(1)
    dormant.flush(Fleet, 1s)
    expect stored_tally(1) == (2, 0)
  })
}

test "a lower cap that the actors already fit moves no bedtime"
    with Fleet = runtime(capped_at(1_000_000)) {
  start = Fleet.now()
  run(1, 1, () => {
    send_to_a_hundred()
    pause_until(start + 1s)
    Fleet.set_cap(500_000)
    pause_until(start + 2s)
    status = Fleet.status()
    expect status.cap == 500_000 and status.awake == 100 and status.counts.sleeps == 0
    pause_until(start + 60s - 1us)
    expect saved_devices().is_empty()
    pause(2us)
    expect saved_devices() == [1] and Fleet.status().counts.sleeps == 1
  })
}

test "a handler raises the cap, and a device that was waiting gets the room"
    with Fleet = runtime(capped_at(1000)) {
  start = Fleet.now()
  run(1, 1, () => {
    send(1, Sync { handling_time: 1ms, busy_until: start + 2s })
    pause_until(start + 10ms)
    send(2, Sync { reminder: start + 1h })
    pause_until(start + 499ms)
    expect Fleet.status().counts.wakes == 1
    send(1, Sync { new_cap: 10_000 })
    pause_until(start + 510ms)

    // The reminder shows that band 2's message has been handled.
    status = Fleet.status()
    expect status.reminders == 1 and status.awake == 2 and status.counts.sleeps == 0
  })
}

test "a cap with no room for one actor is refused, and the latest that's accepted holds"
    with Fleet = runtime(capped_at(1_000_000)) {
  run(1, 1, () => {
    expect Fleet.set_cap(999) fails CapTooSmall { cap: 999, least: 1000 }
    expect Fleet.set_cap(0) fails CapTooSmall { cap: 0, least: 1000 }
    expect Fleet.status().cap == 1_000_000
    Fleet.set_cap(1000)
    Fleet.set_cap(10_000)
    send_to_a_hundred()
    status = Fleet.status()
    expect status.cap == 10_000 and status.awake == 10 and status.peak_awake_bytes == 10_000
    dormant.flush(Fleet, 1s)
    for device in 1..=100 { expect stored_tally(device) == (1, 0) }
  })
}

test "saved actors sleep for a lower cap without another save, and get their reminders"
    with Fleet = runtime(capped_at(1_000_000)) {
  start = Fleet.now()
  run(1, 1, () => {
    send_to_a_hundred(Sync { reminder: start + 30s })
    pause_until(start + 500ms)
    dormant.flush(Fleet, 100ms)
    expect saved_devices().size == 100
    pause_until(start + 1s)
    Fleet.set_cap(40_000)
    pause_until(start + 3s)
    expect Fleet.status().counts.sleeps == 60 and saved_devices().size == 100
    Fleet.set_cap(1_000_000)
    pause_until(start + 30s - 1us)
    expect Fleet.status().awake == 40 and Fleet.status().reminders == 100
    pause(2us)
    expect Fleet.status().awake == 100 and Fleet.status().held_mail == 0
    expect dormant.close(Fleet, 1s).is_empty()
    for device in 1..=100 { expect stored_tally(device) == (1, 1) }
  })
}

test "raising the cap lets a close get further" with Fleet = runtime(capped_at(1000)) {
  run(1, 1, () => {
    send(7, Sync { jams: true })
    pause(1ms)
    send(2)
    expect dormant.close(Fleet, 1s) fails NotClosed { devices: [2, 7], .. }
    Fleet.set_cap(10_000)
    expect dormant.close(Fleet, 1s) fails NotClosed { devices: [7], .. }
    expect stored_tally(2) == (1, 0)
  })
}
