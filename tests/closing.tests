// What a close gives back, and what it tries, when some devices can't be loaded or saved.

import dormant { NotClosed, Reminder, Settings, Storage }
import tasks
import ./rig { Disk, Seen, Witness, pause, runtime }
import ./rig_bands { Bands, beside_threads, roomy, running, stored }

with Seen = Witness {}, Storage = dormant.memory_storage()

fn failed_close(timeout: Duration) -> NotClosed {
  _ = dormant.close(Bands, timeout) catch failure { return failure }
  panic("the close worked")
}

fn in_order(reminders: [Reminder]) -> List<Reminder> {
  reminders.sorted_by(reminder => (reminder.device, reminder.name))
}

test "a failed close gives everybody's reminders, and names the devices in its way"
    with Bands = runtime(roomy) {
  due = Bands.now() + 1h
  reminders = List.filled_by(1000, index => Reminder { device: index + 1, name: 1, due })
  Seen.set_disk(Disk { broken: [2000] })
  beside_threads(() => {
    dormant.send(Bands, 2000, :number(1))
    for reminder in reverse reminders {
      dormant.send(Bands, reminder.device, :cancel(0))
      Bands.remind(reminder)
    }

    dormant.send(Bands, 7, :jam)
    failure = failed_close(1s)
    expect failure.devices == [7, 2000] and failure.reminders == reminders
    Seen.set_disk(Disk { clears_jams: true })
    expect in_order(dormant.close(Bands, 1s)) == reminders
  })

  expect stored(2000) == [1]
}

type Plight = asleep | healthy | jammed | jammed_with_mail | has_message | has_fired | in_long_turn
type Number = Int where -4 <= it <= 4
type Fleet = List<(Number, Plight)> where it.size <= 8

test "whatever state the devices are in, each close gives just the reminders that haven't fired" (
  fleet: Fleet,
) with Bands = runtime(roomy) {
  plights = Map.of(fleet, ((device, plight)) => (Int(device), plight))
  Seen.set_disk(Disk {
    broken: plights.keys().filter(device => plights.get(device) is some(:has_message | :has_fired)),
  })

  var unfired = List<Reminder>(), in_the_way: List<Int> = [9]
  dormant.send(Bands, 9, :jam)
  for device, plight in plights {
    // One of these comes due during the close.
    for (name, delay) in [(2, 1h), (1, 20ms)] {
      reminder = Reminder { device, name, due: Bands.now() + delay }
      Bands.remind(reminder)
      unfired.push(reminder)
    }

    if plight is not (:asleep | :healthy) { in_the_way.push(device) }
    match plight {
      :asleep | :in_long_turn => {}
      :healthy | :has_message => dormant.send(Bands, device, :cancel(0))
      :jammed | :jammed_with_mail => dormant.send(Bands, device, :jam)
      :has_fired => Bands.remind(Reminder { device, name: 3, due: Bands.now() })
    }
  }

  beside_threads(() => {
    pause(5ms)
    for device, plight in plights {
      if plight is :in_long_turn | :jammed_with_mail {
        // Each of these takes a millisecond.
        for number in 0..60 { dormant.send(Bands, device, :number(number)) }
      }
    }

    for timeout in [10ms, 20ms, 0ms] {
      failure = failed_close(timeout)
      expect failure.reminders == in_order(unfired) and failure.devices == in_the_way.sorted()
    }

    Seen.set_disk(Disk { clears_jams: true })
    expect in_order(dormant.close(Bands, 1m)) == in_order(unfired)
  })

  for device, plight in plights { expect stored(device).has(-3) == (plight is :has_fired) }
}

test "a failed close's message names the first ten devices" with Bands = runtime(roomy) {
  (count, rest) = each((10, ""), (12, " and 2 more"))
  for device in reverse 0..count { dormant.send(Bands, device, :number(1)) }
  details = "awake: 0, held mail: {count}, devices: 0, 1, 2, 3, 4, 5, 6, 7, 8, 9{rest}"
  expect "{failed_close(1s)}" == "the runtime didn't close in time ({details})"
}

type Job = load | sleep

// Sends device 7 a message, and returns just after this many tries at its load or sleep have
// failed.
fn fail_in_a_row(job: Job, count: Int, delay: Duration = 0s) {
  Seen.set_disk(Disk { can_load: job is not :load, can_save: job is not :sleep, delay })
  dormant.send(Bands, 7, :number(1))
  while Seen.problems().size < count { pause(10ms) }
}

test "a close works at once if the storage has recovered" with Bands = runtime(roomy) {
  job = each(Job.all)
  beside_threads(() => {
    fail_in_a_row(job, 7)
    Seen.set_disk(Disk {})
    expect dormant.close(Bands, 1s) succeeds
  })

  expect stored(7) == [1] and Seen.problems().size == 7
}

test "each close tries at once, and then after waits that double from the retry delay"
    with Bands = runtime(roomy) {
  (job, failures) = (each(Job.all), each(1..=9))
  beside_threads(() => {
    fail_in_a_row(job, failures)
    for _ in 0..2 {
      (started, earlier) = (Clock.now(), Seen.problems().size)
      expect failed_close(1s).devices == [7]
      tries = Seen.problem_times()[earlier..].map(time => time - started)
      expect tries == [0ms, 50ms, 150ms, 350ms, 750ms]
    }

    Seen.set_disk(Disk {})
    expect dormant.close(Bands, 10ms) succeeds
  })
}

type Failures = Int where 1 <= it <= 9
type Doing = waiting | trying | reading_mail
type OutageMs = Int where 0 <= it <= 500

test "how long a close takes depends on the outage that's left, and not on failures before it" (
  job: Job,
  failures: Failures,
  doing: Doing,
  outage: OutageMs,
) with Bands = runtime(roomy) {
  beside_threads(() => {
    fail_in_a_row(job, failures, delay: 10ms)
    next_try = Seen.problem_times()[failures - 1] + 50ms * min(2.pow(failures - 1), 64)
    match doing {
      :waiting => {}
      :trying => pause(next_try + 5ms - Clock.now())
      :reading_mail => dormant.send(Bands, 7, :number(2))
    }

    // Waits that double can take as long again as the outage. The rest is for the storage's delays.
    _ = tasks.all(
      () => expect dormant.close(Bands, outage * 2ms + 100ms) succeeds,
      () => {
        pause(outage * 1ms)
        Seen.set_disk(Disk {})
      },
    )
  })

  expect stored(7) == Seen.numbers(7) and stored(7).size == 1 + Int(doing is :reading_mail)
}

test "reminders that close returns can be set in the next runtime" with Bands = runtime(roomy) {
  due = Bands.now() + 1h
  beside_threads(() => {
    dormant.send(Bands, 7, :remind(1, 1h))
    expect dormant.close(Bands, 1m) == [Reminder { device: 7, name: 1, due }]
    expect dormant.send(Bands, 7, :number(1)) fails :closed
    expect Bands.remind(Reminder { device: 7, name: 1, due }) fails :closed
  })

  with Bands = runtime(roomy) {
    running(() => {
      pause(1s)
      Bands.remind(Reminder { device: 7, name: 1, due })
      pause(1h)
    })
  }

  expect stored(7) == [-1]
}

test "a close that runs out of time drops nothing" with Bands = runtime(roomy) {
  Seen.set_disk(Disk { can_save: false })

  // The failure cancels the threads.
  expect running(() => dormant.send(Bands, 7, :number(1))) fails dormant.NotClosed { .. }
  expect Bands.status().awake == 1
  Seen.set_disk(Disk {})
  running(() => {})
  expect stored(7) == [1]
}

test "closing turns away a sender that's waiting"
    with Bands = runtime(Settings { ..roomy, max_held_mail: 1 }) {
  dormant.send(Bands, 7, :number(1))
  _ = tasks.all(
    () => expect tasks.limit_waits(1m, () => dormant.send(Bands, 7, :number(2))) fails :closed,
    () => {
      pause(1s)
      expect dormant.close(Bands, 1s) fails dormant.NotClosed { .. }
    },
  )
}
