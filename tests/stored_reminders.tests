// What becomes of stored reminders in the run after a crash.

import codec
import dormant { Reminder, Settings, Storage }
import sim
import tasks
import ./rig { Disk, Seen, Unreliable, Witness, pause, pause_until, runtime }
import ./rig_bands { Bands, beside_threads, crashing_after, running, steady, stored }

with Seen = Witness {}, Storage = dormant.memory_storage()

const storing = Settings { ..steady, stores_reminders: true }

// Leaves band 1 with a stored reminder for 5 s, band 2 with one for 60 s, and band 3 with none. It
// returns at 10 s, with the time that those count from.
fn crash_with_three_bands() -> Moment {
  start = Clock.now()
  with Bands = runtime(storing) {
    crashing_after(1s, () => {
      for (device, delay) in [(1, 5s), (2, 60s), (3, 60s)] {
        dormant.send(Bands, device, :remind(1, delay))
      }

      dormant.flush(Bands, 1s)
      dormant.send(Bands, 3, :cancel(1))
      dormant.flush(Bands, 1s)
    })
  }

  pause_until(start + 10s)
  start
}

// Waits for `time`, and checks that the device has its first reminder then and not before.
fn expect_reminder_at(device: Int, time: Moment) {
  pause_until(time)
  expect Seen.numbers(device) == []
  pause(2ms)
  expect Seen.numbers(device) == [-1]
}

test "a restore brings back the reminders of silent bands, once, and wakes none for that" {
  start = crash_with_three_bands()
  with Bands = runtime(storing) {
    running(() => {
      expect dormant.restore(Bands, [1, 2, 3, 4]).is_empty()
      expect_reminder_at(1, start + 10s)
      pause_until(start + 11s)
      expect dormant.restore(Bands, [1, 2, 3, 4]).is_empty()
      pause_until(start + 60s - 1us)
      expect Bands.status().counts.wakes == 1 and Seen.save_times(2, start) == [0s]
      expect_reminder_at(2, start + 60s)
      pause_until(start + 61s)
      expect dormant.restore(Bands, [1, 2, 3, 4]).is_empty()
      pause(1h)
      expect Bands.status().counts.wakes == 2
    })
  }

  expect stored(1) == [-1] and stored(2) == [-1] and Storage.load(4) is :missing
}

type Change = untouched | moved | set_from_outside

test "a wake brings back a stored reminder, unless this run has replaced it" {
  start = crash_with_three_bands()
  change = each(Change.all)
  with Bands = runtime(storing) {
    running(() => {
      if change is :set_from_outside {
        Bands.remind(Reminder { device: 2, name: 1, due: start + 90s })
      }

      dormant.send(Bands, 2, if change is :moved { :remind(1, 80s) } else { :cancel(0) })
      pause(1s)
      if each(false, true) { expect dormant.restore(Bands, [2]).is_empty() }
      expect_reminder_at(2, start + if change is :untouched { 60s } else { 90s })
      pause(1h)
    })
  }

  expect stored(2) == [-1] and stored(1) == []
}

test "with the setting off, a stored reminder is ignored, and the next save drops it" {
  _ = crash_with_three_bands()
  for settings in [steady, storing] {
    with Bands = runtime(settings) {
      running(() => {
        expect dormant.restore(Bands, [2]).is_empty()
        dormant.send(Bands, 2, :cancel(0))
        pause(1h)
      })
    }
  }

  expect Seen.numbers(2) == []
}

test "a stored reminder stays replaced after its replacement has fired or been handed back" {
  _ = crash_with_three_bands()
  can_load = each(true, false)
  Seen.set_disk(Disk { can_load })
  with Bands = runtime(Settings { ..storing, max_stalled_mail: 0 }) {
    running(() => {
      Bands.remind(Reminder { device: 2, name: 1, due: Bands.now() })
      pause(1s)
      Seen.set_disk(Disk {})
      if each(false, true) { expect dormant.restore(Bands, [2]).is_empty() }
      dormant.send(Bands, 2, :cancel(0))
      pause(1h)
    })
  }

  expect Seen.numbers(2) + Seen.returned(2) == [-1] and Seen.returned(2).is_empty() == can_load
}

// Returns the reminders that a new run gives for device 7, if it wakes it and closes.
fn wake_and_close(settings: Settings = storing) -> List<Reminder> {
  with Bands = runtime(settings) {
    running(() => dormant.send(Bands, 7, :cancel(0)))
    dormant.close(Bands, 0s)
  }
}

test "a reminder from outside goes into the next save, but doesn't cause one" {
  (start, has_next_save) = (Clock.now(), each(true, false))
  reminder = Reminder { device: 7, name: 1, due: start + 1h }
  with Bands = runtime(Settings { ..storing, checkpoint_interval: 1s }) {
    crashing_after(1m, () => {
      dormant.send(Bands, 7, :number(1))
      pause(2s)
      Bands.remind(reminder)
      if has_next_save { dormant.send(Bands, 7, :number(2)) }
      dormant.flush(Bands, 1s)
    })
  }

  expect Seen.save_times(7, start).size == 1 + Int(has_next_save)
  expect wake_and_close() == List.filled(Int(has_next_save), reminder)
}

// Saves band 7 with reminders 2, 1 and 1 in its mail, and with 1 set once more, which is returned.
fn crash_with_fired_reminders() -> Reminder {
  next = Reminder { device: 7, name: 1, due: Clock.now() + 1h }
  with Bands = runtime(storing) {
    crashing_after(1s, () => {
      dormant.send(Bands, 7, :timed(5, 100ms))
      pause(50ms)
      for name in [2, 1, 1] { Bands.remind(Reminder { device: 7, name, due: Bands.now() }) }
      Bands.remind(next)
      dormant.flush(Bands, 1s)
    })
  }

  expect stored(7) == [5]
  next
}

test "reminders that were still in the mail come back in order, however little room there is" {
  next = crash_with_fired_reminders()
  expect wake_and_close(Settings { ..storing, max_held_mail: each(1, 2, 100) }) == [next]
  expect stored(7) == [5, -2, -1, -1]
}

test "a reminder that was still in the mail can be canceled, or saved again, while it waits for room" {
  _ = crash_with_fired_reminders()
  with Bands = runtime(Settings { ..storing, max_held_mail: 1 }) {
    crashing_after(1s, () => {
      dormant.send(Bands, 7, :cancel(2))
      dormant.flush(Bands, 1s)
    })
  }

  expect stored(7) == [5] and wake_and_close().size == 1 and stored(7) == [5, -1, -1]
}

test "a close gives no stored reminder that wasn't read, and leaves it stored" {
  start = crash_with_three_bands()
  expect wake_and_close() == []
  with Bands = runtime(storing) {
    running(() => dormant.send(Bands, 2, :cancel(0)))
    expect dormant.close(Bands, 0s) == [Reminder { device: 2, name: 1, due: start + 60s }]
  }
}

fn restore(devices: [Int]) -> List<(Int, Text)> {
  with Storage = Unreliable {} { dormant.restore(Bands, devices).into_list() }
}

test "a restore returns the devices that it couldn't read, and takes bytes with no reminders" {
  reminder = Reminder { device: 13, name: 1, due: Clock.now() + 1h }
  with Bands = runtime(storing) { running(() => dormant.send(Bands, 13, :remind(1, 1h))) }

  // A band with the number 100, as it was saved before reminders could be.
  bytes = codec.from_hex("6400000000000000" + "404b4c0000000000" + "6200000000000000" + "01")
  expect bytes is some(earlier) and Storage.save(5, 1, earlier) is :saved
  expect Storage.save(6, 1, "junk") is :saved
  Seen.add(5, 100)
  Seen.set_disk(Disk { broken: [13] })
  with Bands = runtime(storing) {
    beside_threads(() => {
      expect restore([5, 13, 13]) == [(13, "down")]
      expect restore([6]) == [(6, "these aren't the bytes of a sleeping actor")]
      dormant.send(Bands, 5, :number(5))
      Seen.set_disk(Disk {})
      expect restore([13]) == [] and dormant.close(Bands, 1s) == [reminder]
      expect restore([]) fails :closed
    })
  }

  expect stored(5) == [100, 5] and Seen.problems().is_empty()
}

test "a close's reminder comes once if it's set again before the restore" {
  start = Clock.now()
  reminder = Reminder { device: 1, name: 1, due: start + 5s }
  with Bands = runtime(storing) {
    beside_threads(() => {
      dormant.send(Bands, 1, :remind(1, 5s))
      expect dormant.close(Bands, 1s) == [reminder]
    })
  }

  pause_until(start + 10s)
  with Bands = runtime(storing) {
    running(() => {
      Bands.remind(reminder)
      expect restore([1]) == []
      pause_until(start + 70s)
      expect Seen.numbers(1) == [-1]
    })
  }
}

test "a restore only calls the storage for bytes that haven't been read, if reminders are stored" {
  stores_reminders = each(true, false)
  with Bands = runtime(Settings { ..steady, stores_reminders }) {
    running(() => {
      dormant.send(Bands, 1, :timed(1, 0s))
      pause(20s)
      expect Bands.status().awake == 0

      // With the storage down, each load that's called puts its device in the result.
      Seen.set_disk(Disk { can_load: false })
      expected: List<(Int, Text)> = if stores_reminders { [(2, "down")] } else { [] }
      expect restore([1, 2]) == expected
      Seen.set_disk(Disk {})
      loads = Storage.load.calls.size
      expect restore([1, 2]) == [] and Storage.load.calls.size == loads + Int(stores_reminders)
    })
  }
}

test "restores and a wake of one device wait for each other" {
  start = crash_with_three_bands()
  (loads_before, send_after) = (Storage.load.calls.size, each(0ms, 15ms))
  Seen.set_disk(Disk { delay: 100ms })
  with Bands = runtime(storing) {
    running(() => {
      _ = tasks.map_index(3, task => if task == 0 {
        pause(send_after)
        dormant.send(Bands, 2, :remind(1, 1s))
      } else {
        pause(task * 10ms)
        expect restore([2]) == [] and Bands.now() <= start + 10_110ms
      })

      pause_until(start + 11_212ms)
      expect Seen.numbers(2) == [-1]
      pause(1h)
    })
  }

  // A wake that comes second needs the bytes too.
  expect Storage.load.calls.size == loads_before + 1 + Int(send_after > 0s)
  expect stored(2) == [-1] and not Seen.had_overlap()
}

test "a restore that a close overtakes is refused, and leaves the reminders stored" {
  _ = crash_with_three_bands()
  Seen.set_disk(Disk { delay: 100ms })
  with Bands = runtime(storing) {
    _ = tasks.all(
      () => expect restore([2, 1]) fails :closed,
      () => {
        pause(150ms)
        expect dormant.close(Bands, 0s).map(reminder => reminder.device) == [2]
      },
    )

    expect dormant.close(Bands, 0s).size == 1
  }
}

test "a restore that's canceled returns the devices that it didn't get to" {
  _ = crash_with_three_bands()
  Seen.set_disk(Disk { delay: 100ms })
  with Bands = runtime(storing) {
    expect tasks.limit_waits(150ms, () => restore([3, 2, 4])).map(pair => pair.0) == [2, 4]
    expect restore([2, 4]) == [] and Bands.status().reminders == 1
  }
}

test "a restore whose caller panics doesn't keep a device from its mail"
    with Bands = runtime(storing) {
  Seen.set_disk(Disk { delay: 100ms })
  sim.allow_panics(1)
  running(() => {
    expect tasks.isolated(
      () => _ = tasks.all(
        () => _ = restore([7]),
        () => {
          pause(10ms)
          dormant.send(Bands, 7, :number(1))
          pause(10ms)
          if Seen.numbers(7).is_empty() { panic("a planned failure") }
        },
      )
    ) fails tasks.StopReport { .. }

    pause(2s)
    expect Seen.numbers(7) == [1]
  })
}
