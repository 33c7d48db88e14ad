// What a sender can be refused, and what becomes of mail that its actor can't be given.

import dormant { Reminder, Settings, Storage }
import tasks
import ./rig { Disk, Seen, Witness, runtime }
import ./rig_bands { Bands, Note, beside_threads, room_for, roomy, running, steady, stored }

with Seen = Witness {}, Storage = dormant.memory_storage()

test "a sender waits while the mail is full"
    with Bands = runtime(Settings { ..roomy, max_held_mail: 2 }) {
  Seen.set_disk(Disk { can_load: false })
  running(() => {
    for number in 1..=2 { dormant.send(Bands, 7, :number(number)) }
    expect Bands.try_send(7, :number(9)) fails :full
    expect tasks.limit_waits(1m, () => dormant.send(Bands, 7, :number(9))) fails :canceled
    expect Seen.problems()[0] == "couldn't load device 7 yet: down"
    Seen.set_disk(Disk {})
    dormant.send(Bands, 7, :number(3))
  })

  expect stored(7) == [1, 2, 3]
}

test "damaged bytes are left alone, and hold up nobody else" with Bands = runtime(room_for(1)) {
  expect Storage.save(7, 1, "junk") is :saved
  running(() => {
    dormant.send(Bands, 7, :number(1))
    dormant.send(Bands, 8, :number(1))
  })

  reason = "these aren't the bytes of a sleeping actor"
  expect Seen.problems() == ["gave up on 1 letter for device 7, which can't be unpacked: {reason}"]
  expect stored(8) == [1] and Storage.load(7) is :found(1, _)
}

test "threads that are canceled during jobs hand back what they had"
    with Bands = runtime(room_for(2)) {
  Seen.set_disk(Disk { delay: 2ms })
  for device in 0..4 { dormant.send(Bands, device, :number(device)) }
  tasks.limit_waits(each(1..12) * 1ms, () => beside_threads(() => {}))
  running(() => {})
  for device in 0..4 { expect stored(device) == [device] }
}

test "a batch is sent in order, and keeps what a failure left unsent"
    with Bands = runtime(Settings { ..roomy, max_held_mail: 300 }) {
  Seen.set_disk(Disk { can_load: false })
  running(() => {
    var batch = Deque.of(List.filled_by(700, number => (number % 2, Note.number(number))))
    expect tasks.limit_waits(1s, () => dormant.send_all(Bands, edit batch)) fails :canceled
    expect batch.size == 400 and batch[0] == (0, :number(300))
    Seen.set_disk(Disk {})
    dormant.send_all(Bands, edit batch)
    expect batch.is_empty()
  })

  for device in 0..2 {
    expect stored(device) == List.filled_by(350, i => 2 * i + device)
  }
}

test "all the mail for an unreadable actor is returned" with Bands = runtime(roomy) {
  expect Storage.save(7, 1, "junk") is :saved
  dormant.send(Bands, 7, :number(1))
  Bands.remind(Reminder { device: 7, name: 4, due: Bands.now() })
  dormant.send(Bands, 7, :number(2))
  var reports = List<(List<Note>, List<Int>)>()
  tasks.limit_waits(1s, () => dormant.run_loader(Bands, problem => {
    if problem is :unreadable(7, _, mail) { reports.push((mail.messages, mail.reminders)) }
  }))

  expect reports == [([Note.number(1), Note.number(2)].list(), [4].list())]
  expect Bands.status().held_mail == 0 and Bands.status().counts.failed_loads == 1
}

// Returns the text of the failure.
fn failure_of<E: Shown>(call: fn() fails E) -> Text {
  call() catch failure { return "{failure}" }
  panic("the call worked")
}

test "a refused cap and a refused message say why"
    with Bands = runtime(Settings { ..steady, max_actor_bytes: 744, max_held_mail: 1 }) {
  expect failure_of(() => Bands.set_cap(999))
    == "a cap of 999 bytes has no room for max_actor_bytes and its bookkeeping, which take 1000"
  expect Bands.try_send(1, :number(1)) succeeds
  expect failure_of(() => Bands.try_send(1, :number(2)))
    == "the runtime already holds max_held_mail letters"
}
