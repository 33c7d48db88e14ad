// Plays the threads and the storage around a scheduler, with many jobs under way at once that end
// in any order, and checks the rules in NOTES.md from what an outsider can see.

import random
import ../core/scheduler { Delivery, Errand, Limits, Scheduler, Ticket }

const device_count = 8
const largest = 30

// An actor is the numbers of the messages that it has had, and the memory that it takes.
data Band { inbox: List<Int> = [], bytes: Size = 0 }

type Job = load(Ticket) | save(Ticket, Band) | turn(Delivery<Band, Int>)

// What's known of a device. Its messages are numbered from 0, so the next one is `sent`.
data Device {
  sent: Int = 0,
  handled: Int = 0,
  stored: Band = Band {},
  has_job: Bool = false,
  // The memory that its actor takes, or none while it has none awake.
  awake: Size? = none,
  reminder: Moment? = none,
}

type World {
  scheduler: Scheduler<Band, Int>,
  rng: random.Rng,
  now: Moment = Moment.epoch(),
  devices: List<Device> = List.filled(device_count, Device {}),
  jobs: List<Job> = [],
}

fn World.send(edit self) {
  device = @rng.below(device_count)
  if @scheduler.mail_room() == 0 { return }
  @scheduler.post(device, @devices[device].sent, @now)
  @devices[device].sent += 1
}

fn World.begin(edit self, device: Int, take job: Job) {
  expect not @devices[device].has_job
  @devices[device].has_job = true
  @jobs.push(job)
}

// These two also check that a thread that sleeps until it's told to look would miss nothing.
fn World.start_turn(edit self) -> Bool {
  @scheduler.fire_reminders(@now)
  was_told = @scheduler.has_delivery()
  delivery = @scheduler.next_delivery() else {
    expect not @scheduler.has_delivery()
    return false
  }

  expect was_told
  device = delivery.ticket.device
  @begin(device, :turn(delivery))
  true
}

fn World.start_errand(edit self) -> Bool {
  was_told = @scheduler.next_errand_time(@now) is some(time) and time <= @now
  errand = @scheduler.next_errand(@now) else {
    expect not (@scheduler.next_errand_time(@now) is some(time) and time <= @now)
    return false
  }

  expect was_told
  match take errand {
    :load(ticket) => {
      device = ticket.device
      expect @devices[device].awake is none
      @devices[device].awake = @devices[device].stored.bytes
      @begin(device, :load(ticket))
    }
    :save(ticket, band) => {
      device = ticket.device
      expect @devices[device].handled == @devices[device].sent
      @begin(device, :save(ticket, band))
    }
  }

  true
}

fn World.finish_any(edit self, works: Bool) {
  if @jobs.is_empty() { return }
  match take @jobs.swap_remove(@rng.below(@jobs.size)) {
    :load(ticket) => {
      edit device = @devices[ticket.device]
      device.has_job = false
      if works {
        return @scheduler.finish_load(ticket, device.stored, device.stored.bytes)
      }

      device.awake = none
      @scheduler.fail_load(ticket, @now)
    }
    :save(ticket, band) => {
      edit device = @devices[ticket.device]
      device.has_job = false
      if works { device.stored = band }
      used_before = @scheduler.budget.used
      @scheduler.finish_save(ticket, band, works, @now)
      if @scheduler.budget.used < used_before {
        expect works and device.handled == device.sent
        device.awake = none
      }
    }
    :turn(delivery) => @finish_turn(delivery)
  }
}

fn World.finish_turn(edit self, take delivery: Delivery<Band, Int>) {
  Delivery { ticket, state, mail } = take delivery
  edit device = @devices[ticket.device]
  var band = state
  expect band.inbox == List.filled_by(device.handled, number => number)
  for letter in mail {
    match letter {
      :message(number, _) => {
        expect number == device.handled
        band.inbox.push(number)
        device.handled += 1
      }
      :reminder(_) => expect device.reminder.take() is some(due) and due <= @now
    }
  }

  if @rng.below(4) == 0 {
    device.reminder = if @rng.below(4) == 0 { none } else { @now + @rng.below(5) * 1s }
    @scheduler.change_reminder(ticket, 0, device.reminder)
  }

  band.bytes = 1 + @rng.below(largest)
  device.awake = band.bytes
  device.has_job = false
  @scheduler.finish_delivery(ticket, band, band.bytes, @now + @rng.below(20) * 1s)
}

// Works until nothing more can be done at this time.
fn World.work(edit self) {
  while @start_turn() or @start_errand() or not @jobs.is_empty() { @finish_any(works: true) }
}

type Cap = Int where 30 <= it <= 200
type MailLimit = Int where 1 <= it <= 40

test "the rules hold, however jobs overlap and fail" (seed: u32, cap: Cap, mail: MailLimit) {
  limits = Limits { awake_bytes: cap, actor_bytes: largest, mail, retry_delay: 1s }
  var world = World { scheduler: Scheduler.new(limits), rng: random.new(seed) }
  for _ in 0..600 {
    match world.rng.below(12) {
      0..=2 => world.send()
      3..=4 => _ = world.start_turn()
      5..=6 => _ = world.start_errand()
      7..=9 => world.finish_any(works: true)
      10 => world.finish_any(works: false)
      else => world.now += 1s
    }

    expect world.devices.sum(device => device.awake else 0) <= world.scheduler.budget.used <= cap
    expect world.devices.sum(device => device.sent - device.handled) <= mail
  }

  // Once storage works and the retries are due, no mail is stuck.
  world.work()
  world.now += 64s
  world.work()
  expect world.devices.all(device => device.handled == device.sent)

  // In the end every reminder has come, and everything is asleep in storage.
  for _ in 0..30 {
    world.now += 1m
    world.work()
  }

  expect world.scheduler.is_empty() and world.scheduler.budget.used == 0
  expect world.scheduler.held_mail == 0
  for device in world.devices {
    expect device.reminder is none and device.stored.inbox.size == device.sent
  }
}

test "with the clock stopped, all mail is delivered under any cap" (seed: u32, cap: Cap) {
  limits = Limits { awake_bytes: cap, actor_bytes: largest, mail: 100, retry_delay: 1s }
  var world = World { scheduler: Scheduler.new(limits), rng: random.new(seed) }
  for _ in 0..20 {
    for _ in 0..30 {
      match world.rng.below(5) {
        0..=1 => world.send()
        2 => _ = world.start_turn()
        3 => _ = world.start_errand()
        else => world.finish_any(works: true)
      }
    }

    world.work()
    expect world.devices.all(device => device.handled == device.sent)
  }

  expect world.scheduler.budget.peak <= cap
}
