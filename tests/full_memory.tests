// What a failed save, a bad band or one that's too large costs the others, when memory is full.

import dormant { NotClosed, Settings, Storage }
import tasks
import ./rig { Disk, Seen, Witness, pause, runtime }
import ./rig_bands { Bands, room_for, roomy, running, stored }
import ./rig_fleet { Fleet, Sync, ample, run, send, send_all, sync_in_order }

with Seen = Witness {}, Storage = dormant.memory_storage()

const room_for_a_thousand = Settings { ..ample, max_awake_bytes: 1_000_000, max_actor_bytes: 744 }

// Has saves fail for 20 ms, while band 1,001 needs room.
fn fill_and_fail(new_cap: Size? = none) {
  sync_in_order(1, 1000)
  Seen.set_disk(Disk { can_save: false })
  send(1001)
  pause(20ms)
  if new_cap is some(cap) { Fleet.set_cap(cap) }
  Seen.set_disk(Disk {})
  pause(1s)
  expect Seen.sightings().messages.has(1001)
}

test "after a brief outage in full memory, one band sleeps to make room for one"
    with Fleet = runtime(room_for_a_thousand) {
  run(4, 2, () => {
    fill_and_fail()
    expect Fleet.status().awake == 1000 and Fleet.status().counts.sleeps == 1
  })
}

test "none sleeps if the cap is raised before the outage ends"
    with Fleet = runtime(room_for_a_thousand) {
  run(4, 2, () => {
    fill_and_fail(new_cap: 100_000_000)
    expect Fleet.status().counts.sleeps == 0
  })
}

test "a flush doesn't wait for the later mail of a band that got its bedtime back"
    with Fleet =
      runtime(Settings { ..room_for_a_thousand, checkpoint_interval: each(none, some(1m)) }) {
  run(4, 2, () => {
    fill_and_fail()
    send(500, Sync { handling_time: 50ms })
    _ = tasks.all(
      () => expect dormant.flush(Fleet, 1s) succeeds,
      () => {
        pause(10ms)
        expect send(500, Sync { handling_time: 3s }) succeeds
      },
    )
  })
}

const room_for_ten_largest = Settings { ..ample, max_awake_bytes: 100_000 }

// Sends one batch to bands 1 to `last`, with the bad band's message first.
fn send_to_all(last: Size, bad: Int, trouble: Sync) {
  others = List.filled_by(last, index => (1 + index, Sync {})).filter(pair => pair.0 != bad)
  send_all([(bad, trouble)].list() + others)
}

test "a band that grows and can't be packed stops no other's mail"
    with Fleet = runtime(room_for_ten_largest) {
  run(4, 2, () => {
    sync_in_order(1, 91)
    send_to_all(200, bad: 91, trouble: Sync { new_size: each(2000, 9744), jams: true })
    pause(1s)
    expect Seen.sightings().messages.size == 200 and Fleet.status().held_mail == 0
    expect Fleet.status().peak_awake_bytes <= 100_000
    expect dormant.close(Fleet, 1s) fails NotClosed { devices: [91], .. }
  })
}

test "nor does it just after the cap was lowered"
    with Fleet = runtime(Settings { ..ample, max_awake_bytes: 10_000_000 }) {
  run(4, 2, () => {
    sync_in_order(1, 100)
    Fleet.set_cap(100_000)
    send_to_all(200, bad: 91, trouble: Sync { new_size: each(2000, 9744), jams: true })
    pause(1s)
    expect Seen.sightings().messages.size == 200 and Fleet.status().held_mail == 0
  })
}

test "a band that grows and always has mail stops no other's"
    with Fleet = runtime(room_for_ten_largest) {
  run(4, 2, () => {
    sync_in_order(1, 91)
    trouble = Sync { new_size: 2000, handling_time: 10ms, busy_until: Fleet.now() + 10s }
    send_to_all(200, bad: 91, trouble: trouble)
    pause(3s)
    messages = Seen.sightings().messages
    expect messages.values().sum() - messages[91] == 90 + 199
  })
}

type Trouble = jammed | busy | both
type AnyCap = Int where 10 <= it <= 80
type RoomyCap = Int where 40 <= it <= 50
type Awake = Int where 1 <= it <= 60
type Growth = Int where 0 <= it <= 9744
type Few = Int where 1 <= it <= 3

// The caps are in bands. A slow report outlasts any wait for a retry.
test "one bad band stops no other once the cap has room for four, whatever it was before" (
  first_cap: AnyCap,
  cap: RoomyCap,
  is_set_first: Bool,
  bad: Awake,
  size: Growth,
  trouble: Trouble,
  has_slow_reports: Bool,
  workers: Few,
  loaders: Few,
)
    with Fleet = runtime(Settings {
      ..ample,
      max_awake_bytes: 1000 * first_cap,
      retry_delay: 10us,
      checkpoint_interval: each(none, some(30ms)),
    }) {
  run(workers, loaders, () => {
    sync_in_order(1, 60)
    if has_slow_reports { Seen.delay_reports(Int.max_value(), 5ms) }
    Seen.set_disk(Disk { save_time: 1ms })
    if is_set_first { Fleet.set_cap(1000 * cap) }
    send_to_all(70, bad, Sync {
      new_size: size,
      jams: trouble is not :busy,
      handling_time: 10ms,
      busy_until: if trouble is :jammed { none } else { Fleet.now() + 1h },
    })

    pause(20ms)
    Fleet.set_cap(1000 * cap)
    pause(2s)
    messages = Seen.sightings().messages
    expect messages.values().sum() - messages[bad] == 59 + 69
  })
}

test "a sleeper gets its mail while the actors that fill memory get theirs faster than a save"
    with Bands = runtime(room_for(3)) {
  Seen.set_disk(Disk { delay: 50ms })
  running(() => {
    for tick in 0..100 {
      for device in 0..3 { dormant.send(Bands, device, :number(tick)) }
      if tick == 50 { dormant.send(Bands, 9, :number(1)) }
      pause(20ms)
    }

    expect Seen.numbers(9) == [1]
  })
}

test "an actor that outgrows its limit is reported, and still saved"
    with Bands = runtime(room_for(1)) {
  running(() => {
    dormant.send(Bands, 7, :number(1))
    dormant.send(Bands, 7, :take_up(5000))
    dormant.send(Bands, 8, :number(1))
  })

  expect Seen.problems() == ["device 7 takes 5000 bytes, over max_actor_bytes"]
  expect stored(7) == [1] and stored(8) == [1]
}

test "an actor that wakes too large is reported before it runs"
    with Bands = runtime(Settings { ..roomy, max_actor_bytes: 999 }) {
  running(() => dormant.send(Bands, 7, :take_up(10)))
  expect Seen.problems() == ["device 7 takes 1000 bytes, over max_actor_bytes"]
}
