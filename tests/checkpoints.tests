// When an actor that stays awake is saved, and what that leaves alone.

import dormant { Settings, Storage }
import tasks
import ./rig { Disk, Seen, Witness, pause, pause_until, runtime }
import ./rig_bands { Bands, beside_threads, room_for, running, steady, stored }
import ./rig_fleet { Fleet, Sync, ample, run, send_all }

with Seen = Witness {}, Storage = dormant.memory_storage()

fn with_interval(interval: Duration?, settings: Settings = steady) -> Settings {
  Settings { ..settings, checkpoint_interval: interval }
}

test "a steady band is saved an interval after its oldest unsaved turn, and not again to sleep" {
  interval = each(some(1s), none)
  saves: List<Duration> = if interval is none { [11_500ms] } else { [1000ms, 2200ms] }
  with Bands = runtime(with_interval(interval)) {
    start = Bands.now()
    running(() => {
      for step in 0..6 {
        pause_until(start + step * 300ms)
        dormant.send(Bands, 1, :timed(step, 0s))
        expect stored(1).size == if step >= 4 and interval is not none { 4 } else { 0 }
      }

      pause_until(start + 11_500ms - 1us)
      expect Bands.status().awake == 1
      pause(2us)
      checkpoints = if interval is none { 0 } else { 2 }
      expect Bands.status().counts == dormant.Counts { wakes: 1, sleeps: 1, checkpoints }
    })

    expect Seen.save_times(1, start) == saves and stored(1).size == 6
  }
}

test "an actor that slept without a save wakes as it was, and can be saved again"
    with Bands = runtime(with_interval(1s)) {
  running(
    () => for number in 0..3 {
      dormant.send(Bands, 1, :number(number))
      pause(1m)
      expect Bands.status().awake == 0
    }
  )

  expect stored(1) == [0, 1, 2] and Storage.save.calls.map(call => call.args.version) == [1, 2, 3]
}

test "an actor that always has mail is saved between turns, and keeps its room"
    with Bands = runtime(with_interval(100ms, room_for(1))) {
  start = Bands.now()
  running(() => {
    dormant.send(Bands, 1, :count_up(0, 1999))
    pause(10ms)
    dormant.send(Bands, 2, :number(1))
    pause_until(start + 1999ms)
    expect Seen.save_times(1, start).size >= 15 and Bands.status().counts.sleeps == 0
    expect Seen.numbers(2).is_empty()
    pause(10ms)
    expect Seen.numbers(1) == List.filled_by(2000, number => number) and Seen.numbers(2) == [1]
  })

  expect Bands.status().peak_awake_bytes <= room_for(1).max_awake_bytes
}

test "mail neither waits for a failed checkpoint's retry nor moves it"
    with Bands = runtime(with_interval(1s)) {
  start = Bands.now()
  Seen.set_disk(Disk { can_save: false })
  running(() => {
    for number, time in [0ms, 1100ms] {
      pause_until(start + time)
      dormant.send(Bands, 1, :timed(number, 0s))
      pause(1us)
      expect Seen.numbers(1).last() == number
    }

    has_flush = each(false, true)
    _ = tasks.all(
      () => if has_flush {
        pause_until(start + 1160ms)
        expect dormant.flush(Bands, 1s) succeeds
        expect Bands.now() == start + 1350ms
      },
      () => {
        pause_until(start + 1200ms)
        Seen.set_disk(Disk {})
      },
    )

    pause(5s)
    expect Seen.problems() == List.filled(3, "couldn't save device 1 yet: full")
    expect Seen.problem_times().map(time => time - start) == [1000ms, 1050ms, 1150ms]
    expect Seen.save_times(1, start) == [1350ms] and stored(1) == [0, 1]
    expect Bands.status().counts == dormant.Counts { wakes: 1, failed_saves: 3, checkpoints: 1 }
  })
}

test "an actor that has no room for its next turn still has its checkpoint" {
  // This has room for one band at its largest, beside a small one.
  cramped = Settings { ..steady, max_awake_bytes: 1010 + 2 * dormant.bookkeeping_bytes }
  with Bands = runtime(with_interval(100ms, cramped)) {
    start = Bands.now()
    running(() => {
      dormant.send(Bands, 1, :take_up(10))
      pause(1ms)
      dormant.send(Bands, 2, :count_up(0, 300))
      pause(1ms)
      dormant.send(Bands, 1, :number(1))
      pause(200ms)
      expect Seen.save_times(1, start) == [100ms] and Seen.numbers(1).is_empty()
      pause(200ms)
    })
  }

  expect stored(1) == [1]
}

test "while the storage hangs, actors whose checkpoints haven't begun still get their mail"
    with Bands = runtime(with_interval(1s)) {
  running(() => {
    for device in 0..50 { dormant.send(Bands, device, :number(0)) }
    pause(500ms)
    Seen.set_disk(Disk { delay: 20s })
    for number in 1..=3 {
      pause(1s)
      for device in 4..50 { dormant.send(Bands, device, :number(number)) }
      pause(100ms)
      expect Bands.status().held_mail == 0
    }

    Seen.set_disk(Disk {})
  })
}

test "a close doesn't wait for a failed checkpoint's retry"
    with Bands = runtime(with_interval(1s)) {
  Seen.set_disk(Disk { can_save: false })
  beside_threads(() => {
    dormant.send(Bands, 1, :number(1))
    pause(5s)
    Seen.set_disk(Disk {})
    expect dormant.close(Bands, 1ms) succeeds
  })

  expect stored(1) == [1] and Bands.status().counts.checkpoints == 0
}

// How checkpoints and a long line of sleepers share the loaders.

const morning = Settings { ..ample, checkpoint_interval: 1s, shortest_stay: 1s, longest_stay: 1m }

// Sends one batch to the sleepers, while bands 1 to `regulars` get a message after each `gap`.
fn rush(sleepers: Size, regulars: Size, gap: Duration, time: Duration, disk: Disk) {
  end = Clock.now() + time
  syncs = List.filled_by(regulars, index => (1 + index, Sync {}))
  send_all(syncs)
  pause(1ms)
  Seen.set_disk(disk)
  send_all(List.filled_by(sleepers, index => (-1 - index, Sync {})))
  while Clock.now() + gap <= end {
    pause(gap)
    send_all(syncs)
  }
}

fn longest_time_unsaved(device: Int, start: Moment) -> Duration {
  times = [0s].list() + Seen.save_times(device, start) + [Clock.now() - start]
  var longest = 0s
  for index in 1..times.size { longest = max(longest, times[index] - times[index - 1]) }
  longest
}

test "a band has its checkpoints while 4,000 sleepers are loaded" with Fleet = runtime(morning) {
  start = Clock.now()
  run(1, 1, () => rush(4000, 1, 100ms, 25s, Disk { load_time: 5ms }))
  expect longest_time_unsaved(1, start) <= 2s
  expect Seen.sightings().messages.size == 4001
}

type Loaders = Int where 1 <= it <= 3
type Regulars = Int where 1 <= it <= 20
type LoadMs = Int where 1 <= it <= 8
type QuickMs = Int where 0 <= it <= 2
type StayMs = Int where 20 <= it <= 600  // This keeps the regulars awake.

test "however quick saves compare with loads, checkpoints keep up with any line of sleepers" (
  loaders: Loaders,
  most_regulars: Regulars,
  load: LoadMs,
  save: QuickMs,
  stay: StayMs,
) {
  // The regulars' saves take up to a tenth of a loader's time.
  regulars = if save == 0 { most_regulars } else { min(most_regulars, 4 / save) }
  start = Clock.now()
  disk = Disk { load_time: load * 1ms, save_time: save * 1ms }
  settings = Settings { ..morning, checkpoint_interval: 40ms, shortest_stay: stay * 1ms }
  with Fleet = runtime(settings) {
    run(1, loaders, () => rush(300, regulars, 10ms, 600ms, disk))
  }

  // Loads have the first interval to themselves, and all that they woke are then due together.
  limit = 80ms + 40ms * save / load
  for device in 1..=regulars { expect longest_time_unsaved(device, start) <= limit }
}

type SlowMs = Int where 1 <= it <= 20

test "sleepers are loaded even if checkpoints are always due" (
  loaders: Loaders,
  load: SlowMs,
  save: SlowMs,
) with Fleet = runtime(Settings { ..morning, checkpoint_interval: 1us }) {
  disk = Disk { load_time: each(0, load) * 1ms, save_time: save * 1ms }
  time_for_each = 2 * disk.load_time + 3 * disk.save_time
  run(1, loaders, () => rush(10, 20, 3 * disk.save_time, 10 * time_for_each, disk))
  expect Seen.sightings().messages.size == 30
}
