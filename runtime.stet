// The state that all threads share: the scheduler, behind one lock.

part of dormant

// Make a locked port from this, and provide it around the threads:
//
//     locked port Bands = dormant.Runtime<Band>
//     with Bands = dormant.Runtime<Band>.new(settings) { … }
pub port type Runtime<A: Actor> {
  scheduler: Scheduler<State<A>, A.Message>,
  settings: Settings,
  clock: SteadyClock,
  bells: List<Bell>,  // One for each Role.
  counts: Counts = Counts {},
  // What each flush's caller waits on, by the number that the scheduler gave it.
  flush_keys: Map<Size, tasks.Notify> = Map(),
  // The mail whose reports haven't returned.
  handbacks: List<Handback> = [],
  ledger: Ledger?,
  // Who is restoring each device just now, and the loads that are waiting for them.
  readers: Map<Int, tasks.UnitId> = Map(),
  held_loads: List<LoaderJob<A>> = [],
  // What restores wait on, if any is waiting for a load or for another restore.
  read_ended: tasks.Notify? = none,
}
  claim every method { @settings == old @settings }
  claim @scheduler.limits.awake_bytes == @settings.max_awake_bytes
  claim every method except [set_cap] { @scheduler.budget.kept_cap(old @scheduler.budget) }
  claim @scheduler.limits.actor_bytes == @settings.max_actor_bytes + bookkeeping_bytes
  claim @scheduler.limits.mail == @settings.max_held_mail
  claim @scheduler.limits.stalled_mail == @settings.max_stalled_mail
  claim @scheduler.limits.checkpoint_interval == @settings.checkpoint_interval

// Tells the date without ever jumping, so that setting the system's clock can't fire a reminder
// early or teach a false rhythm.
data SteadyClock { started: Moment, ticks_then: MonotonicTime }

fn SteadyClock.now(self) -> Moment { @started + (Clock.monotonic() - @ticks_then) }

// The last second that a Moment can hold.
const end_of_time = Moment.from_seconds(576_460_752_303)

type Role = worker | loader | sender | closer

// Where the threads with one role wait. All of them wake by `alarm` without being rung. It's none
// if nobody has waited since the last ring, so that a busy runtime makes no system calls.
data Bell { key: tasks.Notify, alarm: Moment? = none }

pub fn Runtime.new(settings: Settings) -> Runtime<A> uses tasks, Clock {
  claim result.settings == settings and not result.scheduler.budget.was_outgrown
  claim result.scheduler.budget.wanted == settings.max_awake_bytes
    and result.scheduler.budget.highest_cap == settings.max_awake_bytes

  limits = Limits {
    awake_bytes: settings.max_awake_bytes,
    actor_bytes: settings.max_actor_bytes + bookkeeping_bytes,
    mail: settings.max_held_mail,
    stalled_mail: settings.max_stalled_mail,
    retry_delay: settings.retry_delay,
    checkpoint_interval: settings.checkpoint_interval,
  }

  Runtime {
    scheduler: Scheduler.new(limits),
    settings,
    clock: SteadyClock { started: Clock.now(), ticks_then: Clock.monotonic() },
    bells: Role.all.map(_ => Bell { key: tasks.Notify.new() }),
    ledger: if settings.stores_reminders { Ledger.new() } else { none },
  }
}

// The time that reminders go by. It began as the system's, and doesn't follow if that's set.
pub fn Runtime.now(self) -> Moment uses Clock { @clock.now() }

pub fn Runtime.status(self) -> Status {
  claim result.awake_bytes == @scheduler.budget.used
    and result.awake_bytes <= result.peak_awake_bytes
  claim result.cap == @scheduler.budget.cap
  claim result.awake_bytes <= result.cap or @scheduler.budget.was_outgrown
  claim result.peak_awake_bytes <= @scheduler.budget.highest_cap or @scheduler.budget.was_outgrown
  claim result.held_mail == @scheduler.held_mail and result.held_mail <= @settings.max_held_mail

  Status {
    awake: @counts.wakes - @counts.sleeps,
    awake_bytes: @scheduler.budget.used,
    peak_awake_bytes: @scheduler.budget.peak,
    cap: @scheduler.budget.cap,
    held_mail: @scheduler.held_mail,
    reminders: @scheduler.reminders.count(),
    counts: @counts,
  }
}

// Sets a new cap on awake actors' memory, in place of `max_awake_bytes` or an earlier call's. It
// doesn't wait, so a handler or a `report` may call it, and it works during a close.
//
// A higher cap is in force at once. For a lower one, idle actors go to sleep, earliest bedtime
// first, until the rest fit. `status().cap` trails them down.
pub fn Runtime.set_cap(edit self, cap: Size) fails CapTooSmall uses tasks, Clock {
  spec largest = old @settings.max_actor_bytes + bookkeeping_bytes

  claim fails == (cap < largest)
  claim if fails { identical(self, old self) }
  claim @scheduler.only_moved_cap(old @scheduler)
  claim if succeeds {
    @scheduler.budget.wanted == cap
      and @scheduler.budget.highest_cap == max(cap, old @scheduler.budget.highest_cap)
      and @scheduler.budget.cap <= max(cap, old @scheduler.budget.cap)
      and @scheduler.is_cap_close()
  }

  least = @scheduler.limits.actor_bytes
  if cap < least { fail CapTooSmall { cap, least } }
  @scheduler.set_cap(cap)
  @ring(@clock.now())
}

// Sends a message as `send` does, but fails with `:full` where that would wait. This is the one for
// a handler or a `report` to use, since the room that they'd wait for may depend on them.
pub fn Runtime.try_send(edit self, device: Int, take message: A.Message) fails Refusal
    uses tasks, Clock {
  claim if fails {
    @scheduler.is_closing or @scheduler.held_mail == @settings.max_held_mail
  }

  claim identical(
    @scheduler.messages(device),
    (old @scheduler).messages(device) + if succeeds { [old message] } else { [] },
  )

  if @offer(device, message) is not none { fail :full }
}

// Returns the message if there's no room for it.
internal fn Runtime.offer(edit self, device: Int, take message: A.Message) -> A.Message?
    fails Refusal uses tasks, Clock {
  claim fails == old @scheduler.is_closing
  claim if succeeds and result is some(returned) {
    identical(returned, old message) and @scheduler.held_mail == @settings.max_held_mail
  }

  // A message that's accepted joins the end of its own device's mail, once.
  claim every other: Int {
    added = if succeeds and result is none and other == device { [old message] } else { [] }
    identical(@scheduler.messages(other), (old @scheduler).messages(other) + added)
  }

  if @scheduler.is_closing { fail :closed }
  now = @catch_up()
  var refused: A.Message? = none
  if @scheduler.mail_room() > 0 { @scheduler.post(device, message, now) } else { refused = message }
  @ring(now)
  refused
}

// Takes messages from the front of `batch` while there's room, and no more than a thread's batch so
// that the lock is soon free again.
internal fn Runtime.offer_all(edit self, edit batch: Deque<(Int, A.Message)>) fails Refusal
    uses tasks, Clock {
  claim fails == old @scheduler.is_closing
  claim if succeeds and @scheduler.held_mail < @settings.max_held_mail {
    batch.is_empty() or batch.size < old batch.size
  }

  claim @took_front(old self, batch.items(), (old batch).items())

  if @scheduler.is_closing { fail :closed }
  now = @catch_up()
  for _ in 0..min(@scheduler.mail_room(), max_batch) {
    invariant @took_front(old self, batch.items(), (old batch).items())

    (device, message) = take batch.pop_front() else break
    @scheduler.post(device, message, now)
  }

  @ring(now)
}

// Whether each message that has gone from the front of a batch has joined its device's mail.
spec fn Runtime.took_front(
  self,
  before: Runtime<A>,
  left: [(Int, A.Message)],
  batch: [(Int, A.Message)],
) -> Bool {
  taken = batch.size - left.size
  taken >= 0 and identical(left, batch[taken..]) and every device: Int {
    added = batch[..taken].flat_map(pair => if pair.0 == device { [pair.1] } else { [] })
    identical(@scheduler.messages(device), before.scheduler.messages(device) + added)
  }
}

// Sets a reminder from outside an actor, such as one that `close` returned in an earlier run. It
// takes the place of any with that device and name that hasn't come due, or that's still waiting
// for room in the mail, and of any that's stored and hasn't been read. It goes into the device's
// next save, if reminders are stored, but doesn't cause one.
pub fn Runtime.remind(edit self, reminder: Reminder) fails Refusal uses tasks, Clock {
  spec key = (reminder.device, reminder.name)

  claim fails == old @scheduler.is_closing
  claim if succeeds { @scheduler.reminders.due(key) == reminder.due }
  claim if succeeds { SteadyClock.now returned _ }
  claim every SteadyClock.now(_) returned now {
    every other: (Int, Int) {
      other == key or @scheduler.kept_or_fired(old @scheduler, other, now)
    }
  }

  // One that had come due isn't lost, if there's room for it in the mail.
  claim every SteadyClock.now(_) returned now {
    if (old @scheduler).reminders.due(key) is some(due) and due <= now {
      @scheduler.letters_for(key) == (old @scheduler).letters_for(key) + 1
        or @scheduler.held_mail == @settings.max_held_mail
    }
  }

  if @scheduler.is_closing { fail :closed }
  now = @catch_up()
  @scheduler.remind(reminder)
  if edit @ledger is some(ledger) { ledger.note_set(reminder.device, reminder.name) }
  @ring(now)
}

// Each `close` calls this just once, or its retries would never back off.
internal fn Runtime.begin_close(edit self) uses tasks, Clock {
  claim @scheduler.is_closing and identical(@scheduler.reminders, old @scheduler.reminders)
  claim every device: Int { @scheduler.left_alone(old @scheduler, device) }
  claim SteadyClock.now returned _
  claim every SteadyClock.now(_) returned now { @scheduler.has_fresh_retries(now) }

  now = @clock.now()
  @scheduler.close()
  @scheduler.restart_retries(now)
  @ring(now)
}

// Returns the reminders that are left, once every actor is asleep. Until then it returns none, or
// on the last try fails with lists that are yet to be sorted.
internal fn Runtime.try_close(self, is_last_try: Bool) -> List<Reminder>? fails NotClosed {
  spec is_done = @scheduler.is_closing and @scheduler.is_empty()

  claim fails == (is_last_try and not is_done)
  claim if succeeds { (result is not none) == is_done }

  // Whether it works or fails, the caller gets every reminder.
  claim if succeeds and result is some(left) { @scheduler.reminders.are_listed_in(left) }
  claim if fails NotClosed { reminders: left, devices, .. } {
    @scheduler.reminders.are_listed_in(left) and every device: Int {
      devices.count_of(device) == Int(@scheduler.phase(device) is not :vacant)
    }
  }

  if @is_closed() { return @scheduler.reminders.list() }
  if not is_last_try { return none }
  fail NotClosed {
    status: @status(),
    reminders: @scheduler.reminders.list(),
    devices: @scheduler.devices(),
  }
}

fn Runtime.is_closed(self) -> Bool { @scheduler.is_closing and @scheduler.is_empty() }

// Returns the time, after firing the reminders that are due. So they get room before new mail does.
fn Runtime.catch_up(edit self) -> Moment {
  claim every device: Int {
    identical(@scheduler.messages(device), (old @scheduler).messages(device))
  }

  claim every key: (Int, Int) { @scheduler.kept_or_fired(old @scheduler, key, result) }
  claim every key: (Int, Int) {
    if @scheduler.reminders.due(key) is some(due) and due <= result {
      @scheduler.is_closing or @scheduler.held_mail == @settings.max_held_mail
    }
  }

  now = @clock.now()
  @scheduler.fire_reminders(now)
  now
}

// When threads with this role will next have something to do, if nothing else changes.
fn Runtime.next_time(self, role: Role, now: Moment) -> Moment {
  if @is_closed() { return now }
  time = match role {
    :worker => if @scheduler.has_delivery() { some(now) } else { @scheduler.next_reminder_time() }
    :loader if not @held_loads.is_empty() =>
      some(min(@scheduler.next_errand_time(now) else end_of_time, now + reader_check_time))
    :loader => @scheduler.next_errand_time(now)
    :sender => if @scheduler.is_closing or @scheduler.mail_room() > 0 { some(now) } else { none }
    :closer => none
  }

  time else end_of_time
}

// Wakes the threads that would sleep past their work. Every change to the scheduler ends with this.
fn Runtime.ring(edit self, now: Moment) {
  for role in Role.all {
    if @bells[Int(role)].alarm is some(alarm) and @next_time(role, now) < alarm {
      edit bell = @bells[Int(role)]
      bell.alarm = none
      bell.key.wake_all()
    }
  }
}

// Returns the key that a thread should wait on and for how long, or none if it has work now.
internal fn Runtime.listen(edit self, role: Role) -> (tasks.Notify, Duration)? uses Clock {
  now = @clock.now()
  time = @next_time(role, now)
  if time <= now { return none }
  edit bell = @bells[Int(role)]
  bell.alarm = max(bell.alarm else time, time)
  (bell.key, min(time - now, forever))
}

internal fn Runtime.timing(self) -> (SteadyClock, Stays) {
  (@clock, Stays { shortest: @settings.shortest_stay, longest: @settings.longest_stay })
}
