// When reminders fire within one run. stored_reminders.tests has those that outlive it.

import clock { FakeClock }
import dormant { Reminder, Settings, Storage }
import tasks
import ./rig { Seen, Witness, pause, pause_until, runtime }
import ./rig_bands { Bands, Note, roomy, running, steady, stored }

with Seen = Witness {}, Storage = dormant.memory_storage()

test "a reminder wakes a sleeper on time, unless it was moved or canceled"
    with Bands = runtime(roomy) {
  running(() => {
    for name in 1..=3 { dormant.send(Bands, 7, :remind(name, 1h)) }
    pause(30m)
    dormant.send(Bands, 7, :remind(2, 2h))
    dormant.send(Bands, 7, :cancel(3))
    pause(30m - 1ms)
    expect Bands.status().awake == 0 and Seen.numbers(7).is_empty()
    pause(10ms)
    expect Seen.numbers(7) == [-1]
    pause(24h)
    expect Seen.numbers(7) == [-1, -2]
  })
}

test "other mail doesn't bring a reminder even a microsecond early" with Bands = runtime(roomy) {
  Bands.remind(Reminder { device: 7, name: 1, due: Bands.now() + 1s + 1us })
  pause(1s)
  dormant.send(Bands, 7, :number(1))
  expect Bands.status().reminders == 1 and Bands.status().held_mail == 1
}

test "setting the system's clock doesn't fire a reminder" with Clock = FakeClock.new() {
  with Bands = runtime(roomy) {
    started = Bands.now()
    Bands.remind(Reminder { device: 7, name: 1, due: started + 1h })
    Clock.jump_after(1s, 24h)
    pause(2s)
    dormant.send(Bands, 7, :number(1))
    expect Clock.now() > started + 24h and Bands.now() == started + 2s
    expect Bands.status().reminders == 1
  }
}

test "a reminder that's due gets the last room before a batch does"
    with Bands = runtime(Settings { ..roomy, max_held_mail: 1 }) {
  Bands.remind(Reminder { device: 7, name: 1, due: Bands.now() })
  var batch = Deque.of([(7, Note.number(1))])
  expect tasks.limit_waits(1s, () => dormant.send_all(Bands, edit batch)) fails :canceled
  expect batch.size == 1 and Bands.status().reminders == 0
}

test "a due reminder that's waiting for room in the mail is replaced if it's set again"
    with Bands = runtime(Settings { ..steady, max_held_mail: 1 }) {
  start = Bands.now()
  running(() => {
    dormant.send(Bands, 1, :timed(1, 3s))
    Bands.remind(Reminder { device: 2, name: 1, due: start + 1s })
    pause_until(start + 2s)
    Bands.remind(Reminder { device: 2, name: 1, due: start + 5s })
    pause_until(start + 5s)
    expect Seen.numbers(2) == []

    // A band takes a millisecond over a reminder.
    pause(1ms + 1us)
    expect Seen.numbers(2) == [-1]
    pause(1h)
  })

  expect stored(2) == [-1]
}

test "setting the next reminder from outside doesn't lose one that has come due"
    with Bands = runtime(roomy) {
  Bands.remind(Reminder { device: 7, name: 1, due: Bands.now() + 1s })

  // No worker is free to notice that it's due.
  pause(5s)
  Bands.remind(Reminder { device: 7, name: 1, due: Bands.now() + 1s })
  running(() => pause(1m))
  expect stored(7) == [-1, -1]
}
