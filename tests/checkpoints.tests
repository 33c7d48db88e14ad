// When an actor that stays awake is saved, and what that leaves alone.

import dormant { Settings, Storage }
import tasks
import ./rig { Disk, Seen, Witness, pause, pause_until, runtime }
import ./rig_bands { Bands, beside_threads, room_for, running, steady, stored }

with Seen = Witness {}, Storage = dormant.memory_storage()

fn with_interval(interval: Duration?, settings: Settings = steady) -> Settings {
  Settings { ..settings, checkpoint_interval: interval }
}

test "a steady band is saved an interval after its oldest unsaved turn, and not again to sleep" {
  interval = each(some(1s), none)
  saves: List<Duration> = if interval is none { [11_500ms] } else { [1000ms, 2200ms] }
  with Bands = runtime(with_interval(interval)) {
    start = Bands.now()
    running(() => {
      for step in 0..6 {
        pause_until(start + step * 300ms)
        dormant.send(Bands, 1, :timed(step, 0s))
        expect stored(1).size == if step >= 4 and interval is not none { 4 } else { 0 }
      }

      pause_until(start + 11_500ms - 1us)
      expect Bands.status().awake == 1
      pause(2us)
      checkpoints = if interval is none { 0 } else { 2 }
      expect Bands.status().counts == dormant.Counts { wakes: 1, sleeps: 1, checkpoints }
    })

    expect Seen.save_times(1, start) == saves and stored(1).size == 6
  }
}

test "an actor that slept without a save wakes as it was, and can be saved again"
    with Bands = runtime(with_interval(1s)) {
  running(
    () => for number in 0..3 {
      dormant.send(Bands, 1, :number(number))
      pause(1m)
      expect Bands.status().awake == 0
    }
  )

  expect stored(1) == [0, 1, 2] and Storage.save.calls.map(call => call.args.version) == [1, 2, 3]
}

test "an actor that always has mail is saved between turns, and keeps its room"
    with Bands = runtime(with_interval(100ms, room_for(1))) {
  start = Bands.now()
  running(() => {
    dormant.send(Bands, 1, :count_up(0, 1999))
    pause(10ms)
    dormant.send(Bands, 2, :number(1))
    pause_until(start + 1999ms)
    expect Seen.save_times(1, start).size >= 15 and Bands.status().counts.sleeps == 0
    expect Seen.numbers(2).is_empty()
    pause(10ms)
    expect Seen.numbers(1) == List.filled_by(2000, number => number) and Seen.numbers(2) == [1]
  })

  expect Bands.status().peak_awake_bytes <= room_for(1).max_awake_bytes
}

test "mail neither waits for a failed checkpoint's retry nor moves it"
    with Bands = runtime(with_interval(1s)) {
  start = Bands.now()
  Seen.set_disk(Disk { can_save: false })
  running(() => {
    for number, time in [0ms, 1100ms] {
      pause_until(start + time)
      dormant.send(Bands, 1, :timed(number, 0s))
      pause(1us)
      expect Seen.numbers(1).last() == number
    }

    has_flush = each(false, true)
    _ = tasks.all(
      () => if has_flush {
        pause_until(start + 1160ms)
        expect dormant.flush(Bands, 1s) succeeds
        expect Bands.now() == start + 1350ms
      },
      () => {
        pause_until(start + 1200ms)
        Seen.set_disk(Disk {})
      },
    )

    pause(5s)
    expect Seen.problems() == List.filled(3, "couldn't save device 1 yet: full")
    expect Seen.problem_times().map(time => time - start) == [1000ms, 1050ms, 1150ms]
    expect Seen.save_times(1, start) == [1350ms] and stored(1) == [0, 1]
    expect Bands.status().counts == dormant.Counts { wakes: 1, failed_saves: 3, checkpoints: 1 }
  })
}

test "an actor that has no room for its next turn still has its checkpoint" {
  // This has room for one band at its largest, beside a small one.
  cramped = Settings { ..steady, max_awake_bytes: 1010 + 2 * dormant.bookkeeping_bytes }
  with Bands = runtime(with_interval(100ms, cramped)) {
    start = Bands.now()
    running(() => {
      dormant.send(Bands, 1, :take_up(10))
      pause(1ms)
      dormant.send(Bands, 2, :count_up(0, 300))
      pause(1ms)
      dormant.send(Bands, 1, :number(1))
      pause(200ms)
      expect Seen.save_times(1, start) == [100ms] and Seen.numbers(1).is_empty()
      pause(200ms)
    })
  }

  expect stored(1) == [1]
}

test "while the storage hangs, actors whose checkpoints haven't begun still get their mail"
    with Bands = runtime(with_interval(1s)) {
  running(() => {
    for device in 0..50 { dormant.send(Bands, device, :number(0)) }
    pause(500ms)
    Seen.set_disk(Disk { delay: 20s })
    for number in 1..=3 {
      pause(1s)
      for device in 4..50 { dormant.send(Bands, device, :number(number)) }
      pause(100ms)
      expect Bands.status().held_mail == 0
    }

    Seen.set_disk(Disk {})
  })
}

test "a close doesn't wait for a failed checkpoint's retry"
    with Bands = runtime(with_interval(1s)) {
  Seen.set_disk(Disk { can_save: false })
  beside_threads(() => {
    dormant.send(Bands, 1, :number(1))
    pause(5s)
    Seen.set_disk(Disk {})
    expect dormant.close(Bands, 1ms) succeeds
  })

  expect stored(1) == [1] and Bands.status().counts.checkpoints == 0
}
