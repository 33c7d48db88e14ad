// What a flush waits for, and what it doesn't.

import codec
import dormant { NotFlushed, Reminder, Settings, Storage }
import tasks
import ./rig { Disk, Seen, Witness, pause, pause_until, runtime }
import ./rig_bands { Bands, beside_threads, running, steady, stored }

with Seen = Witness {}, Storage = dormant.memory_storage()

// Returns the devices that the flush failed with, if it did.
fn unflushed(timeout: Duration) -> List<Int> {
  dormant.flush(Bands, timeout) catch failure { return failure.devices }
  []
}

fn time_to_flush() -> Duration {
  start = Clock.now()
  expect dormant.flush(Bands, 1h) succeeds
  Clock.now() - start
}

test "a flush saves a thousand bands and leaves them awake, while another stays busy"
    with Bands = runtime(steady) {
  start = Bands.now()
  running(() => {
    dormant.send(Bands, 2000, :count_up(0, 1999))
    for step in 0..5 {
      for device in 1..=1000 { dormant.send(Bands, device, :timed(step, 0s)) }
    }

    expect time_to_flush() < 1s and stored(2000).has(0)
    for device in 1..=1000 { expect stored(device) == [0, 1, 2, 3, 4] }
    expect time_to_flush() < 10ms and Bands.status().awake == 1001
    for device in 1..=1000 { expect Seen.save_times(device, start).size == 1 }
    pause(3s)
  })
}

test "a flush that runs out of time names the devices that it's waiting for, and drops nothing" {
  limit: Size? = each(none, some(Size(0)))
  Seen.set_disk(Disk { broken: [13] })
  with Bands = runtime(Settings { ..steady, max_stalled_mail: limit }) {
    running(() => {
      for device in [13, 7, 2] { dormant.send(Bands, device, :number(1)) }
      dormant.send(Bands, 7, :jam)
      expected: List<Int> = if limit is none { [7, 13] } else { [7] }
      expect unflushed(1s) == expected and stored(2) == [1]
      expect dormant.send(Bands, 7, :number(2)) succeeds
      Seen.set_disk(Disk { clears_jams: true })
      expect unflushed(1s) == [] and stored(7) == [1, 2] and stored(13) + Seen.returned(13) == [1]
    })
  }
}

const impatient = Settings { ..steady, max_stalled_mail: 0 }

test "a flush waits for the report that hands a message back, even if that began first"
    with Bands = runtime(impatient) {
  if each(true, false) {
    Seen.set_disk(Disk { broken: [13] })
  } else {
    expect Storage.save(13, 1, "junk") is :saved
  }

  Seen.delay_reports(1, 300ms)
  head_start = each(0ms, 100ms)
  running(() => {
    for device in [2, 13] { dormant.send(Bands, device, :number(1)) }
    if head_start > 0s { pause(head_start) }
    expect time_to_flush() == 300ms - head_start and stored(2) == [1]
  })
}

test "a device is named once, with mail in two reports and in the runtime"
    with Bands = runtime(impatient) {
  Seen.set_disk(Disk { broken: [13] })
  Seen.delay_reports(2, 300ms)
  running(() => {
    for number in 0..3 {
      dormant.send(Bands, 13, :number(number))
      expect unflushed(10ms) == [13]
    }

    expect time_to_flush() == 280ms and Seen.returned(13) == [0, 1, 2]
  })
}

test "a flush doesn't wait for later mail that's slow, stalled or being reported" {
  Seen.set_disk(Disk { broken: [13], delay: 10ms })
  with Bands = runtime(each(steady, impatient)) {
    running(() => {
      // Two of these are still in their turns when the flush begins.
      for device in 0..6 {
        dormant.send(Bands, device, :timed(1, Int(device >= 4) * 100ms))
        pause(20ms)
      }

      Seen.delay_reports(1, 1m)
      _ = tasks.all(
        () => expect time_to_flush() <= 100ms,
        () => {
          pause(1ms)
          for device in [13, 0, 1, 2, 3, 4, 5] { dormant.send(Bands, device, :timed(2, 1m)) }
        },
      )

      Seen.set_disk(Disk {})
    })
  }
}

test "later mail stops waiting for a checkpoint when the flush runs out of time"
    with Bands = runtime(steady) {
  running(() => {
    for device in 0..50 { dormant.send(Bands, device, :number(1)) }
    pause(1s)
    Seen.set_disk(Disk { delay: 1s })
    _ = tasks.all(
      () => expect unflushed(1500ms).size == 48,
      () => {
        pause(1ms)
        for device in 0..50 { dormant.send(Bands, device, :number(2)) }
      },
    )

    // Each loader has one actor.
    pause(100ms)
    expect Bands.status().held_mail == 2
  })
}

test "a flush doesn't wait for a reminder" with Bands = runtime(steady) {
  Seen.set_disk(Disk { broken: [13], can_save: false })
  running(() => {
    for device in [7, 13] { Bands.remind(Reminder { device, name: 1, due: Bands.now() }) }
    pause(1s)
    expect Seen.numbers(7) == [-1] and unflushed(0s) == []
    Seen.set_disk(Disk {})
  })
}

type Job = load | checkpoint | sleep

test "neither flushes nor mail change the waits before retries" with Bands = runtime(steady) {
  job = each(Job.all)
  Seen.set_disk(Disk { can_load: job is not :load, can_save: false })
  running(() => {
    dormant.send(Bands, 7, :timed(0, 0s))
    first_try = Bands.now() + Int(job is :sleep) * 10s
    if job is :sleep { pause_until(first_try + 1ms) }
    for number in 1..=100 {
      expect unflushed(7ms) == [7]
      dormant.send(Bands, 7, :timed(number, 0s))
    }

    expect Seen.problem_times().map(time => time - first_try) == [0ms, 50ms, 150ms, 350ms]
    Seen.set_disk(Disk {})
    expect unflushed(1s) == [] and Bands.now() == first_try + 750ms
  })
}

test "the checkpoint that a failed flush asked for is retried until it works"
    with Bands = runtime(steady) {
  start = Bands.now()
  Seen.set_disk(Disk { can_save: false })
  running(() => {
    dormant.send(Bands, 1, :timed(1, 0s))
    expect unflushed(100ms) == [1]
    pause_until(start + 200ms)
    Seen.set_disk(Disk {})
    pause_until(start + 1s)
    expect Seen.problem_times().map(time => time - start) == [0ms, 50ms, 150ms]
    expect Seen.save_times(1, start) == [350ms] and Bands.status().awake == 1
    expect Bands.status().counts == dormant.Counts { wakes: 1, failed_saves: 3, checkpoints: 1 }
  })
}

test "a flush waits for one retry if an earlier run's late save has taken its version"
    with Bands = runtime(steady) {
  // A band with the number 100.
  late_save = codec.from_hex("6400000000000000" + "404b4c0000000000" + "6200000000000000" + "01")
  start = Bands.now()
  running(() => {
    dormant.send(Bands, 1, :timed(1, 0s))
    pause_until(start + 1s)
    expect late_save is some(bytes) and Storage.save(1, 1, bytes) is :saved
    expect unflushed(1s) == [] and Bands.now() == start + 1050ms
    expect stored(1) == [1] and Storage.load(1) is :found(2, _)
  })

  expect Seen.problems() == ["couldn't save device 1 yet: the storage has a later version"]
}

test "flushes overlap each other and a close" with Bands = runtime(steady) {
  Seen.set_disk(Disk { delay: 10ms })
  beside_threads(() => {
    for device in 0..6 { dormant.send(Bands, device, :number(1)) }
    close_after = each(0ms, 25ms, 45ms)
    _ = tasks.map_index(5, task => if task == 0 {
      pause(close_after)
      expect dormant.close(Bands, 1s) succeeds
    } else {
      pause(task * 10ms)
      expect unflushed(1ms) != [] and unflushed(1s) == []
      for device in 0..6 { expect stored(device) == [1] }
    })

    expect unflushed(0s) == [] and Storage.save.calls.size == 6
  })
}

expect "{NotFlushed { devices: [7, 13] }}" == "the runtime didn't flush in time (devices: 7, 13)"
