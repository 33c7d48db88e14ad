import clock { FakeClock }
import dormant { Reminder, Settings, Storage }
import tasks
import ./rig { Disk, Seen, Witness, pause, pause_until, runtime }
import ./rig_bands { Bands, Note, beside_threads, room_for, roomy, running, steady, stored }

with Seen = Witness {}, Storage = dormant.memory_storage()

test "an actor wakes for mail, sleeps when it's quiet, and wakes as it was"
    with Bands = runtime(roomy) {
  running(() => {
    dormant.send(Bands, 7, :number(1))
    pause(900ms)
    expect Seen.numbers(7) == [1] and Bands.status().awake == 1
    pause(200ms)
    expect Bands.status().awake == 0 and Bands.status().awake_bytes == 0 and stored(7) == [1]
    dormant.send(Bands, 7, :number(2))
  })

  expect stored(7) == [1, 2] and Bands.status().counts.wakes == 2 and Seen.problems().is_empty()
}

test "a steady device stays up between syncs, once its rhythm is known"
    with Bands = runtime(roomy) {
  running(() => {
    for number in 0..10 {
      dormant.send(Bands, 7, :number(number))
      pause(10s)
    }

    expect Bands.status().counts.wakes == 2 and Bands.status().awake == 1
    pause(5s)
    expect Bands.status().awake == 0
  })
}

test "mail that arrives during a slow save is delivered in order after it"
    with Bands = runtime(roomy) {
  running(() => {
    dormant.send(Bands, 7, :number(1))
    pause(500ms)
    Seen.set_disk(Disk { delay: 5s, can_save: each(true, false) })
    pause(1s)
    for number in 2..5 { dormant.send(Bands, 7, :number(number)) }
    pause(4s)
    expect Seen.numbers(7) == [1]
    pause(1s)
    expect Seen.numbers(7) == [1, 2, 3, 4] and Bands.status().counts.wakes == 1
    Seen.set_disk(Disk {})
  })
}

test "while saving fails, an actor stays up and goes on working" with Bands = runtime(roomy) {
  Seen.set_disk(Disk { can_save: false })
  running(() => {
    dormant.send(Bands, 7, :number(1))
    pause(1m)
    dormant.send(Bands, 7, :number(2))
    pause(1m)
    expect Seen.numbers(7) == [1, 2] and Bands.status().awake == 1 and stored(7).is_empty()
    expect Seen.problems()[0] == "couldn't save device 7 yet: full"
    Seen.set_disk(Disk {})
    pause(4s)
    expect Bands.status().awake == 0 and stored(7) == [1, 2]
  })
}

test "a reminder wakes a sleeper on time, unless it was moved or canceled"
    with Bands = runtime(roomy) {
  running(() => {
    for name in 1..=3 { dormant.send(Bands, 7, :remind(name, 1h)) }
    pause(30m)
    dormant.send(Bands, 7, :remind(2, 2h))
    dormant.send(Bands, 7, :cancel(3))
    pause(30m - 1ms)
    expect Bands.status().awake == 0 and Seen.numbers(7).is_empty()
    pause(10ms)
    expect Seen.numbers(7) == [-1]
    pause(24h)
    expect Seen.numbers(7) == [-1, -2]
  })
}

test "reminders that close returns can be set in the next runtime" with Bands = runtime(roomy) {
  due = Bands.now() + 1h
  beside_threads(() => {
    dormant.send(Bands, 7, :remind(1, 1h))
    expect dormant.close(Bands, 1m) == [Reminder { device: 7, name: 1, due }]
    expect dormant.send(Bands, 7, :number(1)) fails :closed
    expect Bands.remind(Reminder { device: 7, name: 1, due }) fails :closed
  })

  with Bands = runtime(roomy) {
    running(() => {
      pause(1s)
      Bands.remind(Reminder { device: 7, name: 1, due })
      pause(1h)
    })
  }

  expect stored(7) == [-1]
}

test "a sender waits while the mail is full"
    with Bands = runtime(Settings { ..roomy, max_held_mail: 2 }) {
  Seen.set_disk(Disk { can_load: false })
  running(() => {
    for number in 1..=2 { dormant.send(Bands, 7, :number(number)) }
    expect Bands.try_send(7, :number(9)) fails :full
    expect tasks.limit_waits(1m, () => dormant.send(Bands, 7, :number(9))) fails :canceled
    expect Seen.problems()[0] == "couldn't load device 7 yet: down"
    Seen.set_disk(Disk {})
    dormant.send(Bands, 7, :number(3))
  })

  expect stored(7) == [1, 2, 3]
}

test "damaged bytes are left alone, and hold up nobody else" with Bands = runtime(room_for(1)) {
  expect Storage.save(7, 1, "junk") is :saved
  running(() => {
    dormant.send(Bands, 7, :number(1))
    dormant.send(Bands, 8, :number(1))
  })

  reason = "these aren't the bytes of a sleeping actor"
  expect Seen.problems() == ["gave up on 1 letter for device 7, which can't be unpacked: {reason}"]
  expect stored(8) == [1] and Storage.load(7) is :found(1, _)
}

test "an actor that outgrows its limit is reported, and still saved"
    with Bands = runtime(room_for(1)) {
  running(() => {
    dormant.send(Bands, 7, :number(1))
    dormant.send(Bands, 7, :take_up(5000))
    dormant.send(Bands, 8, :number(1))
  })

  expect Seen.problems() == ["device 7 takes 5000 bytes, over max_actor_bytes"]
  expect stored(7) == [1] and stored(8) == [1]
}

test "a close that runs out of time drops nothing" with Bands = runtime(roomy) {
  Seen.set_disk(Disk { can_save: false })

  // The failure cancels the threads.
  expect running(() => dormant.send(Bands, 7, :number(1))) fails dormant.NotClosed { .. }
  expect Bands.status().awake == 1
  Seen.set_disk(Disk {})
  running(() => {})
  expect stored(7) == [1]
}

test "threads that are canceled during jobs hand back what they had"
    with Bands = runtime(room_for(2)) {
  Seen.set_disk(Disk { delay: 2ms })
  for device in 0..4 { dormant.send(Bands, device, :number(device)) }
  tasks.limit_waits(each(1..12) * 1ms, () => beside_threads(() => {}))
  running(() => {})
  for device in 0..4 { expect stored(device) == [device] }
}

test "a batch is sent in order, and keeps what a failure left unsent"
    with Bands = runtime(Settings { ..roomy, max_held_mail: 300 }) {
  Seen.set_disk(Disk { can_load: false })
  running(() => {
    var batch = Deque.of(List.filled_by(700, number => (number % 2, Note.number(number))))
    expect tasks.limit_waits(1s, () => dormant.send_all(Bands, edit batch)) fails :canceled
    expect batch.size == 400 and batch[0] == (0, :number(300))
    Seen.set_disk(Disk {})
    dormant.send_all(Bands, edit batch)
    expect batch.is_empty()
  })

  for device in 0..2 {
    expect stored(device) == List.filled_by(350, i => 2 * i + device)
  }
}

test "all the mail for an unreadable actor is returned" with Bands = runtime(roomy) {
  expect Storage.save(7, 1, "junk") is :saved
  dormant.send(Bands, 7, :number(1))
  Bands.remind(Reminder { device: 7, name: 4, due: Bands.now() })
  dormant.send(Bands, 7, :number(2))
  var reports = List<(List<Note>, List<Int>)>()
  tasks.limit_waits(1s, () => dormant.run_loader(Bands, problem => {
    if problem is :unreadable(7, _, mail) { reports.push((mail.messages, mail.reminders)) }
  }))

  expect reports == [([Note.number(1), Note.number(2)].list(), [4].list())]
  expect Bands.status().held_mail == 0 and Bands.status().counts.failed_loads == 1
}

test "an actor that wakes too large is reported before it runs"
    with Bands = runtime(Settings { ..roomy, max_actor_bytes: 999 }) {
  running(() => dormant.send(Bands, 7, :take_up(10)))
  expect Seen.problems() == ["device 7 takes 1000 bytes, over max_actor_bytes"]
}

test "closing turns away a sender that's waiting"
    with Bands = runtime(Settings { ..roomy, max_held_mail: 1 }) {
  dormant.send(Bands, 7, :number(1))
  _ = tasks.all(
    () => expect tasks.limit_waits(1m, () => dormant.send(Bands, 7, :number(2))) fails :closed,
    () => {
      pause(1s)
      expect dormant.close(Bands, 1s) fails dormant.NotClosed { .. }
    },
  )
}

test "slow loads are shared out among the loaders" with Bands = runtime(roomy) {
  Seen.set_disk(Disk { delay: 10ms })
  running(() => {
    for device in 0..40 { dormant.send(Bands, device, :number(1)) }
    pause(55ms)
    expect Bands.status().counts.wakes == 10
  })
}

test "other mail doesn't bring a reminder even a microsecond early" with Bands = runtime(roomy) {
  Bands.remind(Reminder { device: 7, name: 1, due: Bands.now() + 1s + 1us })
  pause(1s)
  dormant.send(Bands, 7, :number(1))
  expect Bands.status().reminders == 1 and Bands.status().held_mail == 1
}

test "setting the system's clock doesn't fire a reminder" with Clock = FakeClock.new() {
  with Bands = runtime(roomy) {
    started = Bands.now()
    Bands.remind(Reminder { device: 7, name: 1, due: started + 1h })
    Clock.jump_after(1s, 24h)
    pause(2s)
    dormant.send(Bands, 7, :number(1))
    expect Clock.now() > started + 24h and Bands.now() == started + 2s
    expect Bands.status().reminders == 1
  }
}

test "a reminder that's due gets the last room before a batch does"
    with Bands = runtime(Settings { ..roomy, max_held_mail: 1 }) {
  Bands.remind(Reminder { device: 7, name: 1, due: Bands.now() })
  var batch = Deque.of([(7, Note.number(1))])
  expect tasks.limit_waits(1s, () => dormant.send_all(Bands, edit batch)) fails :canceled
  expect batch.size == 1 and Bands.status().reminders == 0
}

test "a due reminder that's waiting for room in the mail is replaced if it's set again"
    with Bands = runtime(Settings { ..steady, max_held_mail: 1 }) {
  start = Bands.now()
  running(() => {
    dormant.send(Bands, 1, :timed(1, 3s))
    Bands.remind(Reminder { device: 2, name: 1, due: start + 1s })
    pause_until(start + 2s)
    Bands.remind(Reminder { device: 2, name: 1, due: start + 5s })
    pause_until(start + 5s)
    expect Seen.numbers(2) == []

    // A band takes a millisecond over a reminder.
    pause(1ms + 1us)
    expect Seen.numbers(2) == [-1]
    pause(1h)
  })

  expect stored(2) == [-1]
}

// Returns the text of the failure.
fn failure_of<E: Shown>(call: fn() fails E) -> Text {
  call() catch failure { return "{failure}" }
  panic("the call worked")
}

test "a refused cap and a refused message say why"
    with Bands = runtime(Settings { ..steady, max_actor_bytes: 744, max_held_mail: 1 }) {
  expect failure_of(() => Bands.set_cap(999))
    == "a cap of 999 bytes has no room for max_actor_bytes and its bookkeeping, which take 1000"
  expect Bands.try_send(1, :number(1)) succeeds
  expect failure_of(() => Bands.try_send(1, :number(2)))
    == "the runtime already holds max_held_mail letters"
}

test "a rhythm is learned from when mail arrived, and not from when it was read"
    with Bands = runtime(roomy) {
  dormant.send(Bands, 7, :number(1))
  pause(10s)
  dormant.send(Bands, 7, :number(2))
  running(() => {
    pause(10s)
    expect Bands.status().awake == 1
  })
}

test "a device whose gaps are over the longest stay sleeps between syncs"
    with Bands = runtime(Settings { ..roomy, longest_stay: 5s }) {
  running(
    () => for number in 0..3 {
      dormant.send(Bands, 7, :number(number))
      pause(10s)
      expect Bands.status().awake == 0
    }
  )
}

test "the shortest stay counts from the end of a slow turn" with Bands = runtime(roomy) {
  // Each of these takes a millisecond.
  for number in 0..200 { dormant.send(Bands, 7, :number(number)) }
  running(() => {
    pause(1150ms)
    expect Bands.status().awake == 1
    pause(100ms)
    expect Bands.status().awake == 0
  })
}

test "failed saves are counted, and tried again after the retry delay"
    with Bands = runtime(Settings { ..roomy, retry_delay: 10s }) {
  Seen.set_disk(Disk { can_save: false })
  running(() => {
    dormant.send(Bands, 7, :number(1))
    pause(10s)
    expect Bands.status().counts.failed_saves == 1
    pause(2s)
    expect Bands.status().counts.failed_saves == 2
    Seen.set_disk(Disk {})
  })
}

test "a sleeper gets its mail while the actors that fill memory get theirs faster than a save"
    with Bands = runtime(room_for(3)) {
  Seen.set_disk(Disk { delay: 50ms })
  running(() => {
    for tick in 0..100 {
      for device in 0..3 { dormant.send(Bands, device, :number(tick)) }
      if tick == 50 { dormant.send(Bands, 9, :number(1)) }
      pause(20ms)
    }

    expect Seen.numbers(9) == [1]
  })
}

test "when the storage stops answering, actors whose saves haven't begun still get their mail"
    with Bands = runtime(roomy) {
  running(() => {
    for device in 0..600 { dormant.send(Bands, device, :cancel(0)) }
    pause(500ms)
    Seen.set_disk(Disk { delay: 1h })
    pause(1s)
    for device in 0..600 { dormant.send(Bands, device, :number(1)) }

    // By now each loader's first save has timed out.
    pause(35s)
    expect Bands.status().held_mail == 0 and Seen.problems().size == 2
    Seen.set_disk(Disk {})
  })
}

test "slow turns are shared out among the workers, after many quick ones"
    with Bands = runtime(roomy) {
  running(() => {
    for device in 0..600 { dormant.send(Bands, device, :cancel(0)) }
    pause(100ms)

    // Each of these takes a millisecond.
    for device in 0..100 { dormant.send(Bands, device, :number(1)) }
    pause(55ms)
    expect Bands.status().held_mail == 0
  })
}

test "steady devices stay up in plenty of memory, even if an actor could be large"
    with Bands = runtime(Settings { max_awake_bytes: 64 << 20, max_actor_bytes: 1 << 20 }) {
  running(() => {
    for _ in 0..5 {
      for device in 0..300 { dormant.send(Bands, device, :cancel(0)) }
      pause(10s)
    }

    expect Bands.status().counts.wakes == 2 * 300
  })
}

test "setting the next reminder from outside doesn't lose one that has come due"
    with Bands = runtime(roomy) {
  Bands.remind(Reminder { device: 7, name: 1, due: Bands.now() + 1s })

  // No worker is free to notice that it's due.
  pause(5s)
  Bands.remind(Reminder { device: 7, name: 1, due: Bands.now() + 1s })
  running(() => pause(1m))
  expect stored(7) == [-1, -1]
}

test "awake actors get their mail while failed saves are slowly reported"
    with Bands = runtime(roomy) {
  Seen.set_disk(Disk { can_save: false })
  Seen.delay_reports(600, 100ms)
  running(() => {
    for device in 0..600 { dormant.send(Bands, device, :cancel(0)) }
    pause(1100ms)
    expect not Seen.problems().is_empty()
    Seen.set_disk(Disk {})
    for device in 0..600 { dormant.send(Bands, device, :cancel(0)) }
    pause(10ms)
    expect Bands.status().held_mail == 0
  })
}
