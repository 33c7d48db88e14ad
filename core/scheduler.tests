// An actor here is the list of the messages that it has had.
type Inbox = List<Int>
type Bands = Scheduler<Inbox, Int>

const roomy = Limits { awake_bytes: 1000, actor_bytes: 30, mail: 100, retry_delay: 1s }

fn at(seconds: Int) -> Moment { Moment.epoch() + seconds * 1s }

fn Scheduler.expect_load(edit self, now: Moment) -> Ticket {
  some(:load(ticket)) = take @next_errand(now) else panic("no load")
  ticket
}

fn Scheduler.expect_sleep(edit self, now: Moment) -> (Ticket, State) {
  some(:sleep(ticket, state)) = take @next_errand(now) else panic("no sleep")
  (ticket, state)
}

// A reminder counts as a message with the negative of its name.
fn number_in(letter: Letter<Int>) -> Int {
  match letter {
    :message(number, _) => number
    :reminder(name) => -name
  }
}

// Does the next delivery, and returns all that its actor has had.
fn deliver(edit bands: Bands, bedtime: Moment, bytes: Size = 10) -> Inbox {
  Delivery { ticket, state, mail } = take bands.next_delivery() else panic("no delivery")
  inbox = state + mail.map(number_in)
  bands.finish_delivery(ticket, inbox, bytes, at(0), bedtime)
  inbox
}

// Wakes a device with the message 0, and leaves it idle until `bedtime`.
fn wake(edit bands: Bands, device: Int, bedtime: Moment) {
  bands.post(device, 0, at(0))
  ticket = bands.expect_load(at(0))
  bands.finish_load(ticket, [], 10)
  _ = deliver(edit bands, bedtime)
}

test "a sleeper is loaded once, however much mail it gets meanwhile" {
  var bands = Bands.new(roomy)
  bands.post(7, 1, at(0))
  bands.post(7, 2, at(0))
  ticket = bands.expect_load(at(0))
  bands.post(7, 3, at(0))
  expect ticket.device == 7 and bands.next_errand(at(0)) is none and bands.next_delivery() is none
  bands.finish_load(ticket, [], 10)
  expect deliver(edit bands, at(5)) == [1, 2, 3]
}

test "a second worker can't have an actor that's running" {
  var bands = Bands.new(roomy)
  wake(edit bands, 7, at(5))
  bands.post(7, 1, at(1))
  Delivery { ticket, state, .. } = take bands.next_delivery() else panic("no delivery")
  bands.post(7, 2, at(1))
  expect bands.next_delivery() is none and bands.next_errand(at(99)) is none
  bands.finish_delivery(ticket, state, 10, at(0), at(5))
  expect deliver(edit bands, at(5)) == [0, 2]
}

test "an actor sleeps at its bedtime, and leaves nothing behind" {
  var bands = Bands.new(roomy)
  wake(edit bands, 7, at(5))
  expect bands.next_errand(at(5) - 1us) is none
  (ticket, state) = bands.expect_sleep(at(5))
  bands.finish_sleep(ticket, state, is_saved: true, now: at(5))
  expect bands.is_empty()
  wake(edit bands, 8, at(5))
  expect bands.entries.size == 1
}

test "an actor with unread mail isn't put to sleep, even after its bedtime" {
  var bands = Bands.new(roomy)
  wake(edit bands, 7, at(5))
  bands.post(7, 1, at(6))
  expect bands.next_errand(at(99)) is none
}

test "mail that arrives while an actor is being packed is delivered in order afterward" {
  var bands = Bands.new(roomy)
  wake(edit bands, 7, at(5))
  (ticket, state) = bands.expect_sleep(at(5))
  bands.post(7, 1, at(5))
  bands.post(7, 2, at(5))
  expect bands.next_errand(at(5)) is none and bands.next_delivery() is none
  bands.finish_sleep(ticket, state, is_saved: each(true, false), now: at(5))
  expect deliver(edit bands, at(9)) == [0, 1, 2]
}

test "jobs that are put back keep their places in line" {
  var bands = Bands.new(roomy)
  for device in 0..2 { wake(edit bands, device, at(5)) }
  for device in 0..4 { bands.post(device, 1, at(1)) }
  turn = bands.next_delivery() else panic("no delivery")
  load = bands.expect_load(at(1))
  bands.post(0, 2, at(1))
  bands.put_back_delivery(turn)
  bands.put_back_errand(:load(load), at(1))
  expect deliver(edit bands, at(5)) == [0, 1, 2] and bands.expect_load(at(1)).device == 2
}

test "loads and saves take turns" {
  var bands = Bands.new(roomy)
  for device in 0..4 { wake(edit bands, device, at(5)) }
  for device in 4..8 { bands.post(device, 0, at(5)) }
  expect List.filled_by(4, _ => bands.next_errand(at(5)) is :load(_)).count(it => it) == 2
}

test "a failed save keeps the state, and is tried again after longer and longer waits" {
  var bands = Bands.new(roomy), now = at(5)
  wake(edit bands, 7, now)
  for wait in [1s, 2s, 4s, 8s, 16s, 32s, 64s, 64s] {
    (ticket, state) = bands.expect_sleep(now)
    expect state == [0]
    bands.finish_sleep(ticket, state, is_saved: false, now: now)
    now += wait
    expect bands.next_errand(now - 1us) is none
  }
}

test "an actor that couldn't be saved still gets its mail at once" {
  var bands = Bands.new(roomy)
  wake(edit bands, 7, at(5))
  (ticket, state) = bands.expect_sleep(at(5))
  bands.finish_sleep(ticket, state, is_saved: false, now: at(5))
  bands.post(7, 1, at(5))
  expect bands.next_errand(at(99)) is none
  expect deliver(edit bands, at(100)) == [0, 1]
}

test "a failed load holds the mail until a later one works" {
  var bands = Bands.new(roomy)
  bands.post(7, 1, at(0))
  failed = bands.expect_load(at(0))
  expect bands.fail_load(failed, at(0)) is none
  bands.post(7, 2, at(0))
  expect bands.next_errand(at(1) - 1us) is none
  ticket = bands.expect_load(at(1))
  bands.finish_load(ticket, [], 10)
  expect deliver(edit bands, at(9)) == [1, 2]
}

test "a load that's abandoned returns all of its mail" {
  var bands = Bands.new(roomy)
  bands.post(7, 1, at(0))
  ticket = bands.expect_load(at(0))
  bands.post(7, 2, at(0))
  expect bands.abandon_load(ticket).map(number_in) == [1, 2]
  expect bands.is_empty()
}

// This has room for three actors of 10 bytes, and for one of them to grow to 30.
const tight = Limits { ..roomy, awake_bytes: 50 }

fn full() -> Bands {
  var bands = Bands.new(tight)
  for device, bedtime in [at(30), at(10), at(20)] { wake(edit bands, device, bedtime) }
  bands
}

test "when memory is full, a sleeper takes the place of the actor that was next to sleep" {
  var bands = full()
  expect bands.next_errand(at(1)) is none
  bands.post(9, 0, at(1))
  (ticket, state) = bands.expect_sleep(at(1))
  expect ticket.device == 1 and bands.next_errand(at(1)) is none
  bands.finish_sleep(ticket, state, is_saved: true, now: at(1))
  expect bands.expect_load(at(1)).device == 9 and bands.budget.peak == 50
}

test "an actor that gets mail while it's saved to make room goes to the back of the line" {
  var bands = full()
  bands.post(9, 0, at(1))
  (ticket, state) = bands.expect_sleep(at(1))
  bands.post(1, 1, at(1))
  expect bands.finish_sleep(ticket, state, is_saved: true, now: at(1))
  expect bands.to_wake.map(id => bands.entries[id].device) == [9, 1] and bands.can_load()
}

test "when memory is full of actors with mail, a sleeper waits" {
  var bands = full()
  for device in 0..4 { bands.post(device, 1, at(1)) }
  expect bands.next_errand(at(99)) is none
}

test "if the actor that was chosen can't be saved, another makes room" {
  var bands = full()
  bands.post(9, 0, at(1))
  (ticket, state) = bands.expect_sleep(at(1))
  bands.finish_sleep(ticket, state, is_saved: false, now: at(1))
  expect bands.expect_sleep(at(1)).0.device == 2
}

test "an actor that has grown can pass those with no room, and its sleep lets them run" {
  var bands = full()
  for device in 0..3 { bands.post(device, 1, at(1)) }
  _ = deliver(edit bands, at(99), bytes: 30)
  bands.post(0, 2, at(1))
  expect bands.next_errand(at(1)) is none
  expect deliver(edit bands, at(99), bytes: 30) == [0, 1, 2]
  expect bands.next_delivery() is none
  (ticket, state) = bands.expect_sleep(at(1))
  bands.finish_sleep(ticket, state, is_saved: true, now: at(1))
  expect deliver(edit bands, at(99)) == [0, 1] and bands.budget.peak == 50
}

test "an actor that outgrows its limit is counted in full, and others sleep to make up for it" {
  var bands = full()
  bands.post(0, 1, at(1))
  _ = deliver(edit bands, at(99), bytes: 35)
  expect bands.budget.used == 55
  expect bands.expect_sleep(at(1)).0.device == 1 and bands.next_errand(at(1)) is none
}

test "a reminder costs a sleeper no entry, and wakes it when it's due" {
  var bands = Bands.new(roomy)
  bands.remind(Reminder { device: 7, name: 4, due: at(60) })
  bands.fire_reminders(at(60) - 1us)
  expect bands.is_empty()
  bands.fire_reminders(at(60))
  ticket = bands.expect_load(at(60))
  bands.finish_load(ticket, [], 10)
  expect deliver(edit bands, at(99)) == [-4] and bands.reminders.count() == 0
}

test "a reminder that comes due during the turn that moves or cancels it isn't delivered" {
  var bands = Bands.new(roomy)
  wake(edit bands, 7, at(99))
  bands.remind(Reminder { device: 7, name: 4, due: at(2) })
  bands.remind(Reminder { device: 7, name: 5, due: at(2) })
  bands.post(7, 1, at(1))
  Delivery { ticket, state, .. } = take bands.next_delivery() else panic("no delivery")
  bands.fire_reminders(at(2))
  due: Moment? = each(none, some(at(50)))
  bands.change_reminders(ticket, Map.of_pairs([(4, due)]))
  bands.finish_delivery(ticket, state, 10, at(0), at(99))
  expect deliver(edit bands, at(99)) == [0, -5] and bands.reminders.next_due() == due
}

test "a reminder waits for room in the mail" {
  var bands = Bands.new(Limits { ..roomy, mail: 1 })
  wake(edit bands, 7, at(99))
  bands.post(7, 1, at(1))
  bands.remind(Reminder { device: 7, name: 4, due: at(2) })
  bands.fire_reminders(at(3))
  expect bands.mail_room() == 0 and bands.next_reminder_time() is none
  expect deliver(edit bands, at(99)) == [0, 1] and bands.next_reminder_time() == at(2)
  bands.fire_reminders(at(3))
  expect deliver(edit bands, at(99)) == [0, 1, -4]
}

test "closing delivers the mail, and then saves without waiting for bedtime" {
  var bands = Bands.new(roomy)
  wake(edit bands, 7, at(99))
  bands.post(7, 1, at(1))
  bands.remind(Reminder { device: 7, name: 4, due: at(1) })
  bands.close()
  bands.fire_reminders(at(1))
  expect bands.next_errand_time(at(1)) is none and bands.has_delivery()
  _ = deliver(edit bands, at(99))
  expect bands.next_errand_time(at(1)) == at(1)
  expect bands.expect_sleep(at(1)).1 == [0, 1] and bands.reminders.count() == 1
}

test "an awake actor that's waiting for room gets it before a sleeper does" {
  var bands = full()
  bands.post(0, 1, at(1))
  bands.post(1, 1, at(1))
  Delivery { ticket, state, .. } = take bands.next_delivery() else panic("no delivery")
  expect bands.next_delivery() is none
  bands.post(9, 0, at(1))
  bands.finish_delivery(ticket, state, 0, at(0), at(99))
  expect bands.budget.has_room_for_load(bands.ids[9], bands.queues())
    and not bands.can_load()
    and bands.has_delivery()
}

test "a device doesn't inherit another's failures with its entry" {
  var bands = Bands.new(roomy)
  for device in [7, 8] {
    bands.post(device, 1, at(0))
    failed = bands.expect_load(at(0))
    expect bands.fail_load(failed, at(0)) is none
    ticket = bands.expect_load(at(1))
    _ = bands.abandon_load(ticket)
    expect bands.held_mail == 0
  }
}

test "a load or a save that works ends the run of failures" {
  var bands = Bands.new(roomy)

  // Each retry here comes after the first wait, of one second.
  for start in [0, 10] {
    bands.post(7, 1, at(start))
    failed = bands.expect_load(at(start))
    expect bands.fail_load(failed, at(start)) is none
    loaded = bands.expect_load(at(start + 1))
    bands.finish_load(loaded, [], 10)
    _ = deliver(edit bands, at(start + 2))
    for second in 2..=3 {
      (ticket, state) = bands.expect_sleep(at(start + second))
      bands.finish_sleep(ticket, state, is_saved: second == 3, now: at(start + second))
    }
  }

  expect bands.is_empty()
}

// Ends each sleep that's due, and returns their devices in order.
fn sleep_all(edit bands: Bands, now: Moment) -> List<Int> {
  var devices = List<Int>()
  while take bands.next_errand(now) is some(errand) {
    :sleep(ticket, state) = take errand else panic("not a sleep")
    devices.push(ticket.device)
    bands.finish_sleep(ticket, state, is_saved: true, now: now)
    bands.tighten_cap()
  }

  devices
}

test "a lower cap puts just enough actors to sleep, earliest bedtime first" {
  var bands = Bands.new(roomy)
  for device, bedtime in [30, 10, 50, 20, 40] { wake(edit bands, device, at(bedtime)) }
  bands.set_cap(39)
  expect bands.budget.cap == 50 + 2 * 30
  expect sleep_all(edit bands, at(1)) == [1, 3] and bands.next_errand_time(at(1)) == at(30)
}

test "nobody sleeps for a lower cap because of room that's only reserved" {
  var bands = full()
  bands.post(0, 1, at(1))
  Delivery { ticket, state, .. } = take bands.next_delivery() else panic("no delivery")
  bands.set_cap(30)
  expect bands.budget.cap == 50 and bands.next_errand(at(1)) is none
  bands.finish_delivery(ticket, state, 11, at(1), at(99))
  expect sleep_all(edit bands, at(1)) == [1]
}

test "a lower cap is in force at once if it has room for any one actor's turn" {
  var bands = Bands.new(roomy)
  wake(edit bands, 0, at(99))
  bands.post(0, 1, at(0))
  _ = deliver(edit bands, at(99), bytes: 25)
  wake(edit bands, 1, at(99))
  bands.set_cap(40)
  expect bands.budget.cap == 40
}

test "actors that just fit a lower cap aren't stuck if they all get mail" {
  var bands = full()
  bands.set_cap(30)
  expect bands.budget.cap == 50 and bands.next_errand(at(1)) is none
  for device in 0..3 { bands.post(device, 1, at(1)) }
  for device in 0..3 { expect deliver(edit bands, at(90 + device)) == [0, 1] }
  expect sleep_all(edit bands, at(1)) == [0, 1] and bands.budget.cap == 30
}

test "an actor that gets mail while it's saved for a lower cap still sleeps" {
  var bands = Bands.new(roomy)
  for device in 0..4 { wake(edit bands, device, at(10 + device)) }
  bands.set_cap(30)
  (ticket, state) = bands.expect_sleep(at(1))
  bands.post(0, 1, at(1))
  expect bands.finish_sleep(ticket, state, is_saved: true, now: at(1))
}

test "the only actor that could run isn't put behind others to wait for a lower cap" {
  var bands = full()
  for device, bytes in [1, 25] {
    bands.post(device, 1, at(1))
    _ = deliver(edit bands, at(99), bytes)
  }

  bands.set_cap(36)
  for device in [2, 1] { bands.post(device, 2, at(1)) }
  expect deliver(edit bands, at(100), bytes: 25) == [0, 1, 2] and bands.next_delivery() is none
  expect sleep_all(edit bands, at(1)) == [0, 1] and deliver(edit bands, at(99)) == [0, 2]
}
