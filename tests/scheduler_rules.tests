// Plays the threads and the storage around a scheduler, with many jobs under way at once that end
// in any order, and checks the rules in NOTES.md from what an outsider can see.

import random
import ../core/reminders { Reminder }
import ../core/scheduler { Delivery, Errand, Letter, Limits, Scheduler, Ticket }

const device_count = 8
const name_count = 3
const largest = 30

// An actor is the numbers of the messages that it has had, and the memory that it takes.
data Band { inbox: List<Int> = [], bytes: Size = 0 }

type Job = load(Ticket) | sleep(Ticket, Band) | checkpoint(Ticket, Band) | turn(Delivery<Band, Int>)
type Ending = done | failed | abandoned

fn Job.device(self) -> Int {
  match self {
    :load(ticket) | :sleep(ticket, _) | :checkpoint(ticket, _) => ticket.device
    :turn(delivery) => delivery.ticket.device
  }
}

// What's known of a device. Its messages are numbered from 0, so the next one is `sent`.
data Device {
  sent: Int = 0,
  sent_before_flush: Int = 0,
  unread: List<Int> = [],
  // Those that have been neither saved nor returned.
  unsaved: List<Int> = [],
  // Its reminders by name, and the names of those that have become mail.
  reminders: Map<Int, Moment> = Map(),
  fired: List<Int> = [],
  // Its actor as the last turn left it, and as the storage has it.
  latest: Band = Band {},
  stored: Band = Band {},
  is_awake: Bool = false,
  is_stalled: Bool = false,
  has_job: Bool = false,
  has_reservation: Bool = false,
  // When its oldest unsaved turn ended.
  unsaved_since: Moment? = none,
  // When it's to sleep, if it gets no mail.
  bedtime: Moment = Moment.epoch(),
  // The saves that have failed in a row, and the end of the wait after the last.
  failed_saves: Int = 0,
  retry_time: Moment = Moment.epoch(),
}

// Its unsaved messages among the first `count` that it was sent.
fn Device.unsaved_of(self, count: Int) -> List<Int> { @unsaved.filter(number => number < count) }

fn Device.give_back(edit self, mail: [Letter<Int>]) {
  @receive(mail)
  @unsaved.clear()
}

fn Device.save(edit self) {
  @unsaved = @unread
  (@stored, @unsaved_since, @failed_saves) = (@latest, none, 0)
}

fn Device.back_off(edit self, now: Moment) {
  @retry_time = now + 2.pow(min(@failed_saves, 6)) * 1s
  @failed_saves += 1
}

fn Device.letters(self) -> Int { @unread.size + @fired.size }

fn Device.memory(self) -> Int {
  max(if @is_awake { @latest.bytes } else { 0 }, if @has_reservation { largest } else { 0 })
}

// The scheduler has handed out `mail`, which has to be all that this device is owed. But if a flush
// is waiting for any of that, it has just the messages that came before the latest flush.
fn Device.receive(edit self, mail: [Letter<Int>], is_awaited: Bool = false) {
  var numbers = List<Int>(), names = List<Int>()
  for letter in mail {
    match letter {
      :message(number, _) => numbers.push(number)
      :reminder(name) => names.push(name)
    }
  }

  expect numbers == @unread.filter(number => not is_awaited or number < @sent_before_flush)
  @unread.remove_range(0, numbers.size)
  for name in names {
    @fired.remove(@fired.find(name) else panic("reminder {name} hasn't fired"))
  }

  expect is_awaited or @fired.is_empty()
}

// `sent` has how many messages each device had been sent when the flush began.
data Flush { number: Size, sent: List<Int>, is_waiting: Bool = true }

type World {
  scheduler: Scheduler<Band, Int>,
  limits: Limits,
  rng: random.Rng,
  // The most that an actor grows to.
  growth: Size = largest,
  now: Moment = Moment.epoch(),
  devices: List<Device> = List.filled(device_count, Device {}),
  jobs: List<Job> = [],
  has_flushes: Bool,
  flushes: List<Flush> = [],
  changes_cap: Bool,
  // The latest cap that was set, and the one that was last seen in force.
  wanted_cap: Size,
  cap: Size,
  // Whether a turn or a load has begun since the actors that are staying came to fit the latest.
  needs_job_room: Bool = false,
  peak: Int = 0,
  is_closing: Bool = false,
}

// Each test runs with and without an interval for checkpoints, flushes, and changes of the cap.
fn World.new(seed: u32, cap: Cap, mail: Size, stalled_mail: Size? = none) -> World {
  limits = Limits {
    awake_bytes: cap,
    actor_bytes: largest,
    mail,
    stalled_mail,
    retry_delay: 1s,
    checkpoint_interval: each(none, some(1s), some(3s)),
  }

  World {
    scheduler: Scheduler.new(limits),
    limits,
    rng: random.new(seed),
    has_flushes: each(false, true),
    changes_cap: each(false, true),
    wanted_cap: cap,
    cap,
  }
}

fn World.held_mail(self) -> Int {
  @devices.sum(device => device.letters())
    + @jobs.sum(job => if job is :turn(delivery) { delivery.mail.size } else { 0 })
}

fn World.awake_bytes(self) -> Int {
  @devices.sum(device => if device.is_awake { device.latest.bytes } else { 0 })
}

fn World.stalled_mail(self) -> Int {
  @devices.sum(device => if device.is_stalled { device.letters() } else { 0 })
}

fn World.checkpoint_time(self, number: Int) -> Moment? {
  device = @devices[number]
  since = try device.unsaved_since
  is_for_flush = @flushes.any(
    flush => device.unsaved_of(flush.sent[number]).last() is some(last)
      and device.latest.inbox.has(last)
  )
  due = if is_for_flush { since } else { since + (try @limits.checkpoint_interval) }
  if device.failed_saves > 0 { max(due, device.retry_time) } else { due }
}

fn World.is_checkpoint_due(self, device: Int) -> Bool {
  @checkpoint_time(device) is some(time) and time <= @now
}

fn World.is_sleep_due(self, device: Device) -> Bool {
  device.is_awake and device.letters() == 0 and device.bedtime <= @now
}

fn World.takes_mail(self) -> Bool { not @is_closing and @held_mail() < @limits.mail }

fn World.reminders(self) -> List<Reminder> {
  var all = List<Reminder>()
  for device, known in @devices {
    for name, due in known.reminders { all.push(Reminder { device, name, due }) }
  }

  all
}

// Compares the scheduler's counts with those that were kept out here.
fn World.check_counts(edit self) {
  memory = @devices.sum(device => device.memory())
  @peak = max(@peak, memory)
  expect @scheduler.budget.used == memory and @scheduler.budget.peak == @peak
  @check_cap(memory)
  expect @scheduler.held_mail == @held_mail() and @held_mail() <= @limits.mail
  expect @scheduler.stalled_mail == @stalled_mail()
  expect @scheduler.reminders.count() == @devices.sum(device => device.reminders.size)
  @check_flushes()
}

// The cap in force only moves toward the one that's wanted, and keeps up with the memory.
fn World.check_cap(edit self, memory: Int) {
  @scheduler.tighten_cap()
  cap = @scheduler.budget.cap
  expect @wanted_cap <= cap <= min(@cap, memory + max(@wanted_cap, 2 * largest))
  if @awake_bytes() <= @wanted_cap and not (@needs_job_room or @is_any_waiting()) {
    expect cap <= max(@wanted_cap, memory + 2 * largest)
  }

  expect memory <= cap or @growth > largest
  @cap = cap
}

fn World.set_cap(edit self, cap: Size) {
  @wanted_cap = cap
  @cap = max(@cap, @wanted_cap)
  @needs_job_room = false
  @scheduler.set_cap(@wanted_cap)
}

fn World.staying_bytes(self) -> Int {
  @awake_bytes() - @jobs.sum(job => if job is :sleep(_, band) { band.bytes } else { 0 })
}

// Whether there's a reason for an actor to sleep before its bedtime.
fn World.may_need_memory(self) -> Bool {
  @staying_bytes() > @wanted_cap
    or (@wanted_cap < @cap and @needs_job_room)
    or @is_closing
    or @growth > largest
    or @is_any_waiting()
}

// An actor keeps its place in the line for memory during a checkpoint.
fn World.is_any_waiting(self) -> Bool {
  @devices.any(device => device.letters() > 0 and not device.has_job)
    or @jobs.any(job => job is :checkpoint(ticket, _) and @devices[ticket.device].letters() > 0)
}

fn World.send(edit self) {
  number = @rng.below(device_count)
  if not @takes_mail() { return }
  edit device = @devices[number]
  @scheduler.post(number, device.sent, @now)
  device.unread.push(device.sent)
  device.unsaved.push(device.sent)
  device.sent += 1
}

// Begins a flush, or gives up on a recent one.
fn World.change_flushes(edit self) {
  index = @flushes.size - @rng.below(3)
  if index == @flushes.size {
    for edit device in @devices { device.sent_before_flush = device.sent }
    @flushes.push(Flush {
      number: @scheduler.begin_flush(@now),
      sent: @devices.map(device => device.sent),
    })
  } else if index >= 0 and replace(edit @flushes[index].is_waiting, false) {
    number = @flushes[index].number
    @scheduler.end_flush(number)
    @scheduler.recall_set_aside()
    expect @scheduler.unflushed_devices(number).sorted() == @awaited_by(@flushes[index])
  }
}

fn World.awaited_by(self, flush: Flush) -> List<Int> {
  List
    .filled_by(device_count, number => number)
    .filter(number => not @devices[number].unsaved_of(flush.sent[number]).is_empty())
}

fn World.check_flushes(edit self) {
  for index in 0..@flushes.size {
    if not @flushes[index].is_waiting { continue }
    number = @flushes[index].number
    is_done = @awaited_by(@flushes[index]).is_empty()
    expect @scheduler.is_flushed(number) == is_done
    if is_done { @scheduler.end_flush(number) }
    @flushes[index].is_waiting = not is_done
  }
}

// Some of these times have passed already, and many are the same.
fn World.some_time(edit self) -> Moment { @now + (@rng.below(8) - 2) * 1s }

fn World.remind_from_outside(edit self) {
  if @is_closing { return }
  (device, name, due) = (@rng.below(device_count), @rng.below(name_count), @some_time())
  @scheduler.remind(Reminder { device, name, due })
  @devices[device].reminders[name] = due
}

fn World.fire_reminders(edit self) {
  @scheduler.fire_reminders(@now)
  left = @scheduler.reminders.list()
  for fired in @reminders().filter(reminder => not left.has(reminder)) {
    expect not @is_closing and fired.due <= @now and left.all(other => other.due >= fired.due)
    @devices[fired.device].reminders.swap_remove(fired.name)
    @devices[fired.device].fired.push(fired.name)
  }

  expect not @takes_mail() or left.all(other => other.due > @now)
}

fn World.begin(edit self, device: Int, take job: Job) {
  expect not @devices[device].has_job
  @devices[device].has_job = true
  @devices[device].has_reservation = job is :load(_) | :turn(_)
  if @devices[device].has_reservation and @staying_bytes() <= @wanted_cap { @needs_job_room = true }
  @jobs.push(job)
}

// These two also check that a thread that sleeps until it's told to look would miss nothing.
fn World.start_turn(edit self) -> Bool {
  @fire_reminders()
  was_told = @scheduler.has_delivery()
  delivery = @scheduler.next_delivery() else {
    expect not @scheduler.has_delivery()
    return false
  }

  device = delivery.ticket.device
  expect was_told and delivery.state == @devices[device].latest
  is_awaited = @devices[device].unread.first() is some(oldest)
    and @flushes.any(flush => flush.is_waiting and oldest < flush.sent[device])
  @devices[device].receive(delivery.mail, is_awaited)
  @begin(device, :turn(delivery))
  true
}

fn World.start_errand(edit self) -> Bool {
  was_told = @scheduler.next_errand_time(@now) is some(time) and time <= @now
  errand = @scheduler.next_errand(@now) else {
    expect not (@scheduler.next_errand_time(@now) is some(time) and time <= @now)
    for number, device in @devices {
      expect device.has_job or not (@is_checkpoint_due(number) or @is_sleep_due(device))
    }

    return false
  }

  expect was_told
  is_release = errand is :release(_, _)
  match take errand {
    :load(ticket) => {
      device = ticket.device
      expect not @devices[device].is_awake and @devices[device].letters() > 0
      @begin(device, :load(ticket))
    }
    :sleep(ticket, band) | :release(ticket, band) => {
      device = ticket.device
      expect is_release == (@devices[device].unsaved_since is none)
      expect @devices[device].letters() == 0 and band == @devices[device].latest
      expect @devices[device].bedtime <= @now or @may_need_memory()
      @begin(device, :sleep(ticket, band))
    }
    :checkpoint(ticket, band) => {
      device = ticket.device
      expect @is_checkpoint_due(device) and not @is_sleep_due(@devices[device])
      expect band == @devices[device].latest
      @begin(device, :checkpoint(ticket, band))
    }
  }

  true
}

fn World.finish_any(edit self, ending: Ending) {
  if @jobs.is_empty() { return }
  @finish(@jobs.swap_remove(@rng.below(@jobs.size)), ending)
}

fn World.finish(edit self, take job: Job, ending: Ending) {
  match take job {
    :load(ticket) => {
      edit device = @devices[ticket.device]
      (device.has_job, device.has_reservation, device.is_awake) = (false, false, ending is :done)
      device.is_stalled = ending is :failed
      match ending {
        :done => @scheduler.finish_load(ticket, device.stored, device.stored.bytes)
        :failed => @fail_load(ticket)
        :abandoned => device.give_back(@scheduler.abandon_load(ticket))
      }
    }
    :sleep(ticket, band) => {
      is_room_wanted = @is_any_waiting()
        or (@wanted_cap < @cap and (@awake_bytes() > @wanted_cap or @needs_job_room))
      needs_checkpoint = @checkpoint_time(ticket.device) is not none
      edit device = @devices[ticket.device]
      is_saved = ending is :done or device.unsaved_since is none
      if is_saved {
        device.save()
      } else if device.letters() == 0 or needs_checkpoint {
        device.back_off(@now)
        device.bedtime = max(device.bedtime, device.retry_time)
      }

      is_asleep = @scheduler.finish_sleep(ticket, band, is_saved, @now)
      if not is_saved or device.letters() == 0 {
        expect is_asleep == is_saved
      } else if is_asleep {
        expect is_room_wanted
      }

      (device.has_job, device.is_awake) = (false, not is_asleep)
    }
    :checkpoint(ticket, band) => {
      edit device = @devices[ticket.device]
      if ending is :done { device.save() } else { device.back_off(@now) }
      device.has_job = false
      @scheduler.finish_checkpoint(ticket, band, ending is :done, @now)
    }
    :turn(delivery) => @finish_turn(delivery)
  }
}

fn World.fail_load(edit self, take ticket: Ticket) {
  is_over = @limits.stalled_mail is some(limit) and @stalled_mail() > limit
  edit device = @devices[ticket.device]
  returned = @scheduler.fail_load(ticket, @now)
  expect (returned is not none) == is_over
  if returned is some(mail) {
    device.give_back(mail)
    device.is_stalled = false
  }
}

// A thread hands back a job that it never began.
fn World.put_back_any(edit self) {
  if @jobs.is_empty() { return }
  job = @jobs.swap_remove(@rng.below(@jobs.size))
  edit device = @devices[job.device()]
  (device.has_job, device.has_reservation) = (false, false)
  match take job {
    :load(ticket) => @scheduler.put_back_errand(:load(ticket), @now)
    :sleep(ticket, band) => @scheduler.put_back_errand(:sleep(ticket, band), @now)
    :checkpoint(ticket, band) => @scheduler.put_back_errand(:checkpoint(ticket, band), @now)
    :turn(delivery) => {
      for letter in reverse delivery.mail {
        match letter {
          :message(message, _) => device.unread.insert(0, message)
          :reminder(name) => device.fired.push(name)
        }
      }

      @scheduler.put_back_delivery(delivery)
    }
  }
}

fn World.finish_turn(edit self, take delivery: Delivery<Band, Int>) {
  Delivery { ticket, state, mail } = take delivery
  @change_reminders(ticket)

  var band = Band { inbox: state.inbox, bytes: 1 + @rng.below(@growth) }
  for letter in mail {
    if letter is :message(number, _) { band.inbox.push(number) }
  }

  edit device = @devices[ticket.device]
  (device.latest, device.has_job, device.has_reservation) = (band, false, false)
  device.unsaved_since = device.unsaved_since else @now
  device.bedtime = @now + @rng.below(20) * 1s
  @scheduler.finish_delivery(ticket, band, band.bytes, @now, device.bedtime)
}

fn World.change_reminders(edit self, ticket: Ticket) {
  var changes = Map<Int, Moment?>()
  while @rng.below(4) == 0 {
    name = @rng.below(name_count)
    due = if @rng.below(4) == 0 { none } else { some(@some_time()) }
    changes[name] = due
    edit device = @devices[ticket.device]
    device.fired.retain(other => other != name)
    if due is some(time) {
      device.reminders[name] = time
    } else {
      device.reminders.swap_remove(name)
    }
  }

  @scheduler.change_reminders(ticket, changes)
}

// In a calm world, no job fails and no time passes.
fn World.act_at_random(edit self, steps: Int, is_calm: Bool = false) {
  for _ in 0..steps {
    match @rng.below(if is_calm { 22 } else { 27 }) {
      0..=5 => @send()
      6 => @remind_from_outside()
      7..=10 => _ = @start_turn()
      11..=14 => _ = @start_errand()
      15..=20 => @finish_any(:done)
      21 => @put_back_any()
      22..=23 => @finish_any(:failed)
      24 => @finish_any(:abandoned)
      else => @now += 1s
    }

    if @has_flushes and @rng.below(10) == 0 { @change_flushes() }
    if @changes_cap and @rng.below(25) == 0 { @set_cap(largest + @rng.below(4 * largest)) }
    @check_counts()
  }
}

// Works until nothing more can be done at this time.
fn World.work(edit self) {
  while @start_turn() or @start_errand() or not @jobs.is_empty() {
    @check_counts()
    @finish_any(:done)
    @check_counts()
  }

  @check_counts()
}

// The same, but one device's saves all fail, or else its turn never ends.
fn World.work_around(edit self, bad: Int, is_busy: Bool) {
  loop {
    has_begun = @start_turn() or @start_errand()
    @check_counts()
    if @jobs.find_where(job => not (is_busy and job is :turn(_) and job.device() == bad))
        is some(index) {
      job = @jobs.swap_remove(index)
      is_refused = not is_busy and job.device() == bad and job is not :load(_)
      @finish(job, if is_refused { :failed } else { :done })
      @check_counts()
    } else if not has_begun {
      return
    }
  }
}

// Once storage works and the retries are due, no mail is stuck, and the actors fit the latest cap.
fn World.recover(edit self) {
  @work()
  @now += 64s
  @work()
  expect @held_mail() == 0 and @awake_bytes() <= @wanted_cap
  expect @cap == @wanted_cap or not @needs_job_room
}

fn World.close(edit self) {
  @scheduler.close()
  @scheduler.restart_retries(@now)
  @is_closing = true
  for edit device in @devices {
    device.failed_saves = 0
    device.bedtime = @now
  }
}

fn World.expect_all_asleep(self) {
  expect @scheduler.is_empty() and @scheduler.budget.used == 0 and @held_mail() == 0
  expect @devices.all(device => device.stored == device.latest)
}

type Cap = Int where 30 <= it <= 200
type MailLimit = Int where 1 <= it <= 40
type StalledLimit = Int where 0 <= it <= 12

test "the rules hold, however jobs overlap and fail" (
  seed: u32,
  cap: Cap,
  mail: MailLimit,
  stalled: StalledLimit,
) {
  var world = World.new(seed, cap, mail, each(none, some(Size(stalled))))
  world.act_at_random(600)
  world.recover()

  // In the end every reminder has come, and everything is asleep in storage.
  for _ in 0..30 {
    world.now += 1m
    world.work()
  }

  world.expect_all_asleep()
  expect world.reminders().is_empty()
}

test "a close at any point loses no mail, state or reminder" (
  seed: u32,
  cap: Cap,
  mail: MailLimit,
  stalled: StalledLimit,
) {
  var world = World.new(seed, cap, mail, each(none, some(Size(stalled))))
  world.act_at_random(world.rng.below(200))
  world.close()
  world.act_at_random(world.rng.below(60))
  world.recover()
  world.expect_all_asleep()
  expect Set.of(world.scheduler.reminders.list()) == Set.of(world.reminders())
}

test "with the clock stopped, a close ends once jobs work, whatever failed before it" (
  seed: u32,
  cap: Cap,
  mail: MailLimit,
) {
  var world = World.new(seed, cap, mail)
  world.act_at_random(world.rng.below(200))
  world.close()
  world.work()
  world.expect_all_asleep()
}

test "with the clock stopped, all mail is delivered under any cap" (seed: u32, cap: Cap) {
  var world = World.new(seed, cap, 100)

  // Actors that outgrow their limit can pass the cap, but they mustn't leave mail stuck either.
  world.growth = each(largest, largest + 10)
  for _ in 0..20 {
    world.act_at_random(30, is_calm: true)
    world.work()
    expect world.held_mail() == 0 and world.awake_bytes() <= world.wanted_cap
  }
}

type AnyDevice = Int where 0 <= it < 8

test "with room for four, a device that can't be saved or is always busy holds up no other" (
  seed: u32,
  cap: Cap,
  bad: AnyDevice,
  is_busy: Bool,
) {
  var world = World.new(seed, cap, 100)
  for _ in 0..8 {
    world.act_at_random(40, is_calm: true)
    if world.wanted_cap < 4 * largest { world.set_cap(4 * largest) }
    for _ in 0..2 * device_count { world.send() }
    world.work_around(bad, is_busy)
    for number, device in world.devices { expect number == bad or device.letters() == 0 }
  }
}
