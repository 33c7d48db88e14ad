// Decides which actors wake, run and sleep. It has no threads, clock or storage of its own: it
// hands out jobs, and is told the time and how each job ended.
//
// A sleeper with no mail has no entry here at all.
//
// A *sleep* is the job that takes an actor out of memory, and a *checkpoint* is the one that stores
// it and leaves it awake. A *save* is either of those.

part scheduler_cap, scheduler_checkpoints, scheduler_flushes, scheduler_terms

import ./arrears { Arrears }
import ./budget { Budget }
import ./checkpoints { Checkpoints, Plan, Stage, no_flush }
import ./reminders { Reminder, Reminders }
import ./slot { Phase, Slot }
import ./timers { Timers }

// The wait before a retry doubles with each failure in a row, up to this many times.
const max_doublings = 6

pub data Limits {
  awake_bytes: Size,  // This is only the cap to start with. The budget has it from then on.
  actor_bytes: Size,
  mail: Size,
  stalled_mail: Size? = none,
  retry_delay: Duration,
  checkpoint_interval: Duration? = none,
} where actor_bytes <= awake_bytes

// The right to finish one job. It can't be copied, so no job is finished twice.
pub unique type Ticket { id: u32, pub readonly device: Int }

// A message and when it arrived, or the name of a reminder that has come due.
pub type Letter<Message: Owned> = message(Message, Moment) | reminder(Int)

fn has_message<Message: Owned>(mail: [Letter<Message>]) -> Bool {
  mail.any(letter => letter is :message(_, _))
}

// A worker's job, which is to give an actor its mail.
pub data Delivery<State: Owned, Message: Owned> {
  ticket: Ticket,
  state: State,
  mail: List<Letter<Message>>,
}

// A loader's job.
pub type Errand<State: Owned> =
  | load(Ticket)
  | sleep(Ticket, State)
  // This is the sleep of an actor that's in the storage already. It ends as one that worked.
  | release(Ticket, State)
  | checkpoint(Ticket, State)

pub fn Errand.ticket(self) -> read Ticket {
  match self {
    :load(ticket) | :sleep(ticket, _) | :release(ticket, _) | :checkpoint(ticket, _) => ticket
  }
}

fn Errand.phase(self) -> Phase {
  match self {
    :load(_) => :loading
    :sleep(_, _) | :release(_, _) => :falling_asleep
    :checkpoint(_, _) => :checkpointing
  }
}

// Every thread writes to these, so their size and order matter. The flags are beside the slot,
// which changes whenever they do.
type Entry<State: Owned, Message: Owned> {
  device: Int,
  doublings: u8 = 0,
  // This lasts from a failed load until one works or the mail is returned.
  is_stalled: Bool = false,
  has_unsaved_turn: Bool = false,
  last_message: Stage = :saved,
  // Whether it has left the line for a turn until its checkpoint ends.
  is_set_aside: Bool = false,
  slot: Slot<State, Letter<Message>>,
  bytes: Size = 0,
  letters_in_turn: Size = 0,
  // The one that its last turn gave it. It gets that back if a sleep fails or is put back, since
  // others may have gone instead by the next try, or the cap may have been raised.
  bedtime: Moment = Moment.epoch(),
}

pub type Scheduler<State: Owned, Message: Owned> {
  pub readonly limits: Limits,
  pub readonly budget: Budget,
  // The memory of the actors that are falling asleep.
  leaving: Size = 0,
  ids: Map<Int, u32> = Map(),
  entries: List<Entry<State, Message>> = [],
  vacant: List<u32> = [],
  // Sleepers with mail, and then awake actors with mail, each with the longest wait first.
  to_wake: Deque<u32> = Deque(),
  ready: Deque<u32> = Deque(),
  // Ready actors that had no room to grow. They wait apart, since the actor that last got room can
  // always run again, and letting it by is what frees memory when every actor has mail.
  cramped: Deque<u32> = Deque(),
  last_given_room: u32 = 0,
  // That one may never sleep, so room is kept for this one's turn too. If it's asleep, that's room
  // for anyone's.
  standby: u32 = 1,
  // Each new cap may have one search for the largest actors, to take the places of those two.
  may_search: Bool = false,
  // The sleeps for a lower cap that no wake has been set against.
  unspent_sleeps: Size = 0,
  // The most room that jobs have needed since the actors came to fit a lowered cap. They sleep to
  // leave that much under it, or the same traffic would be cramped once it's in force.
  job_room: Size? = none,
  // Only idle actors have a bedtime, and sleep is only ever chosen from these.
  bedtimes: Timers = Timers.new(),
  // Those whose load or sleep failed. They're in no queue and have no bedtime until this is due.
  retries: Timers = Timers.new(),
  last_sleeper: u32 = 0,
  checkpoints: Checkpoints,
  // The bedtimes of the actors that are having checkpoints, and have no mail.
  paused_bedtimes: Map<u32, Moment> = Map(),
  pub readonly reminders: Reminders = Reminders.new(),
  // The letters that are in a mailbox or in a turn that hasn't ended.
  pub readonly held_mail: Size = 0,
  // Those of them that are for stalled devices.
  pub readonly stalled_mail: Size = 0,
  pub readonly is_closing: Bool = false,
  // Loads and saves take turns, so that a flood of one can't hold up the other. Sleeps and
  // checkpoints share the saves' turns in the same way.
  saves_next: Bool = false,
  checkpoints_next: Bool = false,
  // While checkpoints are due, saves get these turns too.
  arrears: Arrears = Arrears.new(),
}
  // A device has at most one entry, which serves no other. Only the unused ones are up for reuse.
  claim @entries.size <= 1 << 32
  claim every device: Int {
    if @ids.get(device) is some(id) {
      id < @entries.size and @entries[id].device == device and @phase_at(id) is not :vacant
    }
  }
  claim every id, entry in @entries {
    entry.slot.phase is :vacant or (@ids.get(entry.device) is some(known) and known == id)
  }
  claim every id: u32 {
    @vacant.count_of(id) == Int(id < @entries.size and @phase_at(id) is :vacant)
  }
  // Only an idle actor has a bedtime. An entry with no job waits for one in exactly one place.
  claim every id: u32 {
    (@bedtimes.due(id) is not none) == (@phase_at(id) is :idle and @retries.due(id) is none)
  }
  claim every id: u32 {
    @retries.due(id) is none or @phase_at(id) is :waiting | :idle
  }
  // A checkpoint doesn't come before the retry of a sleep.
  claim every id: u32 {
    if @retries.due(id) is some(due) and @phase_at(id) is :idle {
      @checkpoints.plan(id).retry_time == due
    }
  }
  claim every id: u32 {
    @to_wake.items().count_of(id) == Int(@phase_at(id) is :waiting and @retries.due(id) is none)
  }
  claim every id: u32 {
    @ready.items().count_of(id) + @cramped.items().count_of(id) == Int(@is_in_line(id))
  }
  claim every id: u32 {
    @paused_bedtimes.has(id)
      == (@phase_at(id) is :checkpointing and @entries[id].slot.mail.is_empty())
  }
  // No actor's bedtime is sooner than the one that its last turn gave it.
  claim every id, entry in @entries {
    if @bedtime_at(u32(id)) is some(bedtime) { bedtime >= entry.bedtime }
  }
  claim every method except [finish_delivery] {
    every id, entry in old @entries { id < @entries.size and @entries[id].bedtime == entry.bedtime }
  }
  // An actor that's set aside is having its checkpoint, or has a time for it.
  claim every id: u32 {
    if id < @entries.size and @entries[id].is_set_aside {
      not @entries[id].slot.mail.is_empty()
        and (@phase_at(id) is :checkpointing
          or (@phase_at(id) is :ready and @checkpoints.plan(id).due is not none))
    }
  }
  // Each checkpoint has its timer whenever the actor is in its slot, so none is forgotten.
  claim every id: u32 {
    timer = @checkpoints.timers.due(id)
    if timer is not none or @phase_at(id) is :ready | :idle {
      @phase_at(id) is :ready | :idle | :running and timer == @checkpoints.plan(id).time()
    }
  }
  // A flush that only needs a save has a checkpoint planned, and only an unsaved actor has one.
  claim every id: u32 {
    plan = @checkpoints.plan(id)
    (plan.in_turn == no_flush or @phase_at(id) is :running)
      and (plan.handled == no_flush or plan.due is not none)
      and (plan.due is none or @has_unsaved_turn_at(id))
  }
  claim every entry in @entries {
    (entry.last_message is :unread or not has_message(entry.slot.mail))
      and (entry.last_message is not :in_turn or entry.slot.phase is :running)
      and (entry.last_message is not :handled or entry.has_unsaved_turn)
  }
  claim @checkpoints.interval == @limits.checkpoint_interval
  // The counts are those of the actors that are awake, and the letters that are held.
  claim @budget.largest == @limits.actor_bytes
  claim @budget.used == @entries.sum(entry => entry.charge(@limits.actor_bytes))
  claim @budget.used - @budget.reserved == @entries.sum(entry => entry.bytes)
  claim @leaving
    == @entries.sum(entry => if entry.slot.phase is :falling_asleep { entry.bytes } else { 0 })
  claim @held_mail == @entries.sum(entry => entry.slot.mail.size + entry.letters_in_turn)
  claim @held_mail <= @limits.mail
  claim @stalled_mail
    == @entries.sum(entry => if entry.is_stalled { entry.slot.mail.size } else { 0 })
  claim every entry in @entries {
    (entry.slot.phase is :running or entry.letters_in_turn == 0)
      and (entry.slot.phase is not (:vacant | :waiting | :loading) or entry.bytes == 0)
      and (entry.slot.phase is not (:vacant | :waiting | :loading) or not entry.has_unsaved_turn)
      and (entry.slot.phase is :waiting | :loading or not entry.is_stalled)
  }
  // So the actors fit under the cap, unless one has outgrown its limit.
  claim @budget.was_outgrown or @entries.sum(entry => entry.bytes) <= @budget.cap
  // The actor that last got room can always run again.
  claim @budget.was_outgrown or @could_run(@last_given_room)
  // With room for four, so can another, whatever that one grows to.
  claim @standby != @last_given_room
  claim @budget.was_outgrown or @could_run_standby()
  claim @budget.was_outgrown or every entry in @entries { entry.bytes <= @limits.actor_bytes }
  // What the methods leave alone.
  claim every method except [remind, change_reminders, fire_reminders] {
    identical(@reminders, old @reminders)
  }
  claim every pub method { @kept_bedtimes(old self) }
  claim every pub method except [finish_load, fail_load, abandon_load] {
    every device: Int { @is_stalled(device) == (old self).is_stalled(device) }
  }
  claim every pub method except [
    finish_delivery,
    finish_sleep,
    finish_checkpoint,
    fail_load,
    abandon_load,
    begin_flush,
  ] { @kept_unsaved(old self) }
  claim every method except [close] { @is_closing == old @is_closing }
  claim every method { @limits == old @limits }
  claim every method except [set_cap] { @budget.kept_cap(old @budget) }
  claim every method except [finish_load, finish_delivery] {
    @budget.was_outgrown == old @budget.was_outgrown
  }

pub fn Scheduler.new(limits: Limits) -> Scheduler<State, Message> {
  claim every device: Int { result.phase(device) is :vacant }
  claim result.limits == limits and not result.budget.was_outgrown

  Scheduler {
    limits,
    budget: Budget.new(limits.awake_bytes, limits.actor_bytes),
    checkpoints: Checkpoints { interval: limits.checkpoint_interval },
  }
}

// Whether every actor is asleep, with no mail.
pub fn Scheduler.is_empty(self) -> Bool {
  claim result == every device: Int { @phase(device) is :vacant and @mail(device).is_empty() }

  @ids.is_empty()
}

// Returns the devices that are awake or have mail, in no particular order.
pub fn Scheduler.devices(self) -> List<Int> {
  claim every device: Int {
    result.count_of(device) == Int(@phase(device) is not :vacant)
  }

  @ids.keys()
}

pub fn Scheduler.is_loading(self, device: Int) -> Bool {
  claim result == (@phase(device) is :loading)

  @ids.get(device) is some(id) and @entries[id].slot.phase is :loading
}

// How many more letters can be held.
pub fn Scheduler.mail_room(self) -> Size { @limits.mail - @held_mail }

// From now on no mail is taken, no reminder fires, and each actor sleeps as soon as it's idle.
pub fn Scheduler.close(edit self) {
  claim @is_closing and every device: Int { @left_alone(old self, device) }

  @is_closing = true
}

// Makes every retry due now, and has the next wait be the shortest. That also goes for a device
// that isn't waiting, or a try that's under way could fail and bring back the long wait.
pub fn Scheduler.restart_retries(edit self, now: Moment) {
  claim @has_fresh_retries(now)
  claim every device: Int { @left_alone(old self, device) }

  for id in 0..@entries.size {
    invariant every earlier in 0..id { @has_fresh_retry(u32(earlier), now) }
    invariant every device: Int { @left_alone(old self, device) }
    invariant @kept_unsaved(old self)

    edit entry = @entries[id]
    entry.doublings = 0
    if @retries.due(u32(id)) is some(due) and due > now { @retries.set(u32(id), now) }
    if @checkpoints.plan(u32(id)).retry_time is some(due) and due > now {
      @checkpoints.retry_at(u32(id), now)
      if not entry.is_being_saved() { @checkpoints.set_timer(u32(id)) }
    }
  }
}

pub fn Scheduler.post(edit self, device: Int, take message: Message, now: Moment) {
  require not @is_closing, @mail_room() > 0
  claim @only_got(old self, device, :message(old message, now)), @only_changed(old self, device)

  @enqueue(device, :message(message, now))
}

// Posts a reminder that fired in an earlier run. It's mail already, so a close doesn't stop it.
pub fn Scheduler.post_reminder(edit self, device: Int, name: Int) {
  require @mail_room() > 0
  claim @only_got(old self, device, :reminder(name)), @only_changed(old self, device)

  @enqueue(device, :reminder(name))
}

// Returns the names of the reminders in a device's mailbox, in order.
pub fn Scheduler.reminders_in_mail(self, device: Int) -> List<Int> {
  id = @ids.get(device) else return []
  @entries[id].slot.mail.filter_map(letter => if letter is :reminder(name) {
    some(name)
  } else {
    none
  })
}

pub fn Scheduler.remind(edit self, reminder: Reminder) {
  claim @only_moved(old self, (reminder.device, reminder.name), reminder.due)
  claim every device: Int { @left_alone(old self, device) }

  @reminders.set(reminder)
}

// Moves or cancels reminders, by name, for the actor whose turn is ending. If an old one came due
// during that turn, the actor mustn't get it.
pub fn Scheduler.change_reminders(edit self, ticket: Ticket, changes: Map<Int, Moment?>) {
  require @is_for_its_device(ticket)
  claim identical(
    @mail(ticket.device),
    (old self).mail(ticket.device)
      .filter(letter => not (letter is :reminder(name) and changes.has(name))),
  )
  claim every key: (Int, Int) {
    if key.0 == ticket.device and changes.get(key.1) is some(due) {
      @reminders.due(key) == due
    } else {
      @reminders.due(key) == (old self).reminders.due(key)
    }
  }

  claim @phase(ticket.device) is :running, @only_changed(old self, ticket.device)

  edit entry = @entries[ticket.id]
  letters_before = entry.slot.mail.size
  if edit @checkpoints.plans.get(ticket.id) is some(plan) {
    early = entry.slot.mail[..plan.early_letters]
    plan.early_letters -= early.count(letter => letter is :reminder(name) and changes.has(name))
  }

  entry.slot.withdraw(letter => letter is :reminder(name) and changes.has(name))
  @held_mail -= letters_before - entry.slot.mail.size
  for name, due in changes {
    invariant every key: (Int, Int) {
      if key.0 == ticket.device and not _rest.has(key.1) and changes.get(key.1) is some(changed) {
        @reminders.due(key) == changed
      } else {
        @reminders.due(key) == (old self).reminders.due(key)
      }
    }

    if due is some(time) {
      @reminders.set(Reminder { device: ticket.device, name, due: time })
    } else {
      @reminders.cancel(ticket.device, name)
    }
  }
}

// Turns the reminders that are due into mail, which wakes a sleeper as any other does. Those that
// there's no room for stay where they are, and are late.
pub fn Scheduler.fire_reminders(edit self, now: Moment) {
  claim every key: (Int, Int) { @kept_or_fired(old self, key, now) }
  claim every device: Int { @only_got_reminders(old self, device) }

  // One that's due is only left if there's no room for it, or the scheduler is closing.
  claim every key: (Int, Int) {
    if @reminders.due(key) is some(due) { due > now or @is_closing or @held_mail == @limits.mail }
  }

  while @can_fire() and @reminders.pop_due(now) is some(reminder) {
    invariant every key: (Int, Int) { @kept_or_fired(old self, key, now) }
    invariant every device: Int { @only_got_reminders(old self, device) }
    invariant @kept_bedtimes(old self), @kept_unsaved(old self)

    @enqueue(reminder.device, :reminder(reminder.name))
  }
}

fn Scheduler.can_fire(self) -> Bool { not @is_closing and @mail_room() > 0 }

// When `fire_reminders` will next have something to do, if nothing else changes.
pub fn Scheduler.next_reminder_time(self) -> Moment? {
  if @can_fire() { @reminders.next_due() } else { none }
}

fn Scheduler.enqueue(edit self, device: Int, take letter: Letter<Message>) {
  proved require @held_mail < @limits.mail
  claim @only_got(old self, device, old letter), @only_changed(old self, device)

  @held_mail += 1
  id = @ids.get(device) else {
    unused = @vacant.pop() else {
      @entries.push(Entry { device, slot: Slot.new() })
      u32(@entries.size - 1)
    }

    @entries[unused].device = device
    @ids[device] = unused
    unused
  }

  edit entry = @entries[id]
  if entry.is_stalled { @stalled_mail += 1 }
  if letter is :message(_, _) { entry.last_message = :unread }
  phase = entry.slot.phase
  entry.slot.post(letter)
  match phase {
    :vacant => @to_wake.push_back(id)
    :idle => {
      @bedtimes.cancel(id)
      @retries.cancel(id)
      @ready.push_back(id)
    }
    :checkpointing => if @paused_bedtimes.swap_remove(id) is not none { @ready.push_back(id) }
    // It's already in a queue, or the end of its job will find the mail.
    :waiting | :loading | :ready | :running | :falling_asleep => {}
  }
}

fn Scheduler.ticket(self, id: u32) -> Ticket { Ticket { id, device: @entries[id].device } }

fn Scheduler.is_for_its_device(self, ticket: Ticket) -> Bool {
  ticket.id < @entries.size and @entries[ticket.id].device == ticket.device
}

// Whether a worker should call `next_delivery`.
pub fn Scheduler.has_delivery(self) -> Bool { not @ready.is_empty() or @has_room_for_cramped() }

fn Scheduler.has_room_for_cramped(self) -> Bool {
  @cramped.first() is some(id) and @has_room_for(id, @budget.cap)
}

fn Scheduler.has_room_for(self, id: u32, cap: Size) -> Bool {
  @budget.has_room(@entries[id].bytes, @room_to_run(@standby_for(id)), cap)
}

// Which actor would be the standby if this one got room. It's the one that needs the less.
fn Scheduler.standby_for(self, id: u32) -> u32 {
  if id == @last_given_room { return @standby }
  if id != @standby and @room_to_run(@standby) < @room_to_run(@last_given_room) { return @standby }
  @last_given_room
}

fn Scheduler.room_to_run(self, id: u32) -> Size {
  if id >= @entries.size { return @budget.largest }
  max(@budget.largest - @entries[id].charge(@budget.largest), 0)
}

// Starts a turn for the next ready actor that there's room for, and reserves that room.
pub fn Scheduler.next_delivery(edit self) -> Delivery<State, Message>? {
  claim every device: Int { @bytes(device) == (old self).bytes(device) }
  claim @held_mail == old @held_mail
  claim if result is none { not @has_delivery() } else { (old self).has_delivery() }

  claim @only_started(old self, result)

  while @has_delivery() {
    invariant every device: Int { @left_alone(old self, device) }

    if take @try_next_in_line() is some(delivery) { return delivery }
  }

  none
}

// Starts the next actor's turn, or else leaves it to wait for a checkpoint or for room.
fn Scheduler.try_next_in_line(edit self) -> Delivery<State, Message>? {
  claim @only_started(old self, result), @kept_unsaved(old self), @kept_bedtimes(old self)
  claim every device: Int {
    @bytes(device) == (old self).bytes(device)
      and @is_stalled(device) == (old self).is_stalled(device)
  }

  was_cramped = @has_room_for_cramped()
  id = try if was_cramped { @cramped.first() } else { @ready.first() }
  standby = @standby_for(id)
  spare = @room_to_run(standby)
  if was_cramped { @cramped.pop_front() } else { @ready.pop_front() }
  edit entry = @entries[id]
  if entry.slot.phase is :checkpointing or @checkpoints.comes_before_turn(id) {
    entry.is_set_aside = true
  } else if @budget.try_reserve(entry.bytes, spare, @budget.cap) {
    (@last_given_room, @standby) = (id, standby)
    @budget.note_job(edit @job_room, @leaving, turn_size: entry.bytes)
    return entry.start_turn(id, edit @checkpoints)
  } else if id == @standby {
    // The cap is too small to keep its room. If that's raised, it may be the only one that can run.
    @cramped.push_front(id)
  } else {
    @cramped.push_back(id)
  }

  none
}

// Takes back a turn that a worker never began. It goes to the front of the line, with its mail.
pub fn Scheduler.put_back_delivery(edit self, take delivery: Delivery<State, Message>) {
  spec device = old delivery.ticket.device

  require @is_for_its_device(delivery.ticket)
  require @entries[delivery.ticket.id].letters_in_turn == delivery.mail.size
  claim (old self).phase(device) is :running and @phase(device) is :ready
  claim identical(@state(device), some(old delivery.state))
  claim identical(@mail(device), old delivery.mail + (old self).mail(device))
  claim @bytes(device) == (old self).bytes(device), @only_changed(old self, device)

  Delivery { ticket, state, mail } = take delivery
  edit entry = @entries[ticket.id]
  entry.settle(edit @budget, entry.bytes)
  @checkpoints.put_back_turn(ticket.id, replace(edit entry.letters_in_turn, 0))
  if entry.last_message is :in_turn or has_message(mail) { entry.last_message = :unread }
  entry.slot.put_back(state, mail)
  @checkpoints.set_timer(ticket.id)
  @ready.push_front(ticket.id)
}

// Takes an actor back from a worker. It sleeps at `bedtime`, unless it gets mail first or its
// memory is needed sooner.
pub fn Scheduler.finish_delivery(
  edit self,
  take ticket: Ticket,
  take state: State,
  bytes: Size,
  ended: Moment,
  bedtime: Moment,
) {
  spec device = old ticket.device

  require @is_for_its_device(ticket), @entries[ticket.id].slot.phase is :running
  claim (old self).phase(device) is :running and identical(@state(device), some(old state))
  claim if @mail(device).is_empty() { @bedtime(device) == bedtime }

  // The turn's checkpoint is due within the interval, and one that was due sooner isn't put off.
  claim @has_unsaved_turn(device) and @plan(device).retry_time == (old self).plan(device).retry_time
  claim if @limits.checkpoint_interval is some(interval) {
    @plan(device).is_due_by(ended + interval)
  }

  claim if (old self).plan(device).due is some(due) { @plan(device).is_due_by(due) }
  claim @plan(device).first_flush() == (old self).plan(device).first_flush()
  claim @took_size(old self, device, bytes)
  claim identical(@mail(device), (old self).mail(device)), @only_changed(old self, device)

  edit entry = @entries[ticket.id]
  entry.settle(edit @budget, bytes)
  @held_mail -= replace(edit entry.letters_in_turn, 0)
  entry.slot.give_back(state)
  entry.has_unsaved_turn = true
  entry.bedtime = bedtime
  if entry.last_message is :in_turn { entry.last_message = :handled }
  @checkpoints.end_turn(ticket.id, ended)
  @checkpoints.set_timer(ticket.id)
  if entry.slot.phase is :ready {
    @ready.push_back(ticket.id)
  } else {
    @bedtimes.set(ticket.id, bedtime)
  }
}

// When a loader should next call `next_errand`, if nothing else changes.
pub fn Scheduler.next_errand_time(self, now: Moment) -> Moment? {
  // The cap never leaves mail stuck. If nothing is on its way, a worker or a loader can go.
  claim if @held_mail > 0 and @awaits_nothing() and not @budget.was_outgrown {
    @has_delivery() or result == now
  } by {
    mail_can_move(self)
  }

  // With room for four, that holds for the others' mail while any one device has a turn, a load,
  // a checkpoint or a retry to come.
  claim every bad: u32 {
    if @has_mail_behind(bad)
        and @budget.wanted >= 4 * @limits.actor_bytes
        and not @budget.was_outgrown {
      @has_delivery() or result == now
    }
  } by {
    mail_can_pass(self, bad)
  }

  // A loader is never told to wait past a bedtime.
  claim every device: Int {
    if @bedtime(device) is some(bedtime) { result is some(time) and time <= max(bedtime, now) }
  }

  // Nor while an idle actor could sleep, and those that are staying don't fit a lowered cap.
  claim every device: Int {
    if @bedtime(device) is not none and @budget.wanted < min(@budget.cap, @staying_bytes()) {
      result == now
    }
  }

  // Nor past the checkpoint of an actor that's between turns.
  claim every device: Int {
    if @phase(device) is :ready | :idle and @plan(device).time() is some(due) {
      result is some(time) and time <= max(due, now)
    }
  }

  bedtime = @bedtimes.next_due()
  if @can_load() or (bedtime is not none and @should_sleep_early()) { return now }
  sooner(bedtime, sooner(@retries.next_due(), @checkpoints.timers.next_due()))
}

fn sooner(first: Moment?, second: Moment?) -> Moment? {
  time = first else return second
  min(time, second else time)
}

pub fn Scheduler.next_errand(edit self, now: Moment) -> Errand<State>? {
  claim every device: Int { @bytes(device) == (old self).bytes(device) }

  // A device is only woken if it has no actor and no job.
  claim if result is some(:load(ticket)) {
    (old self).phase(ticket.device) is :waiting
      and @phase(ticket.device) is :loading
      and (old self).state(ticket.device) is none
      and identical(@mail(ticket.device), (old self).mail(ticket.device))
      and @only_changed(old self, ticket.device)
  }

  // An actor with unread mail is never chosen for sleep.
  claim if result is some(:sleep(ticket, state) | :release(ticket, state)) {
    (old self).phase(ticket.device) is :idle
      and @phase(ticket.device) is :falling_asleep
      and (old self).mail(ticket.device).is_empty()
      and @mail(ticket.device).is_empty()
      and identical(some(state), (old self).state(ticket.device))
      and @state(ticket.device) is none
      and @only_changed(old self, ticket.device)
  }

  // It only sleeps without a save if it has had no turn since the last that worked.
  claim if result is some(:sleep(ticket, _) | :release(ticket, _)) {
    (result is some(:sleep(_, _))) == (old self).has_unsaved_turn(ticket.device)
  }

  // None is chosen before its bedtime, even after a sleep that failed or was put back, unless
  // closing has begun, memory is nearly full, or jobs need the room under a lowered cap.
  claim if result is some(:sleep(ticket, _) | :release(ticket, _))
      and (old self).is_before_bedtime(ticket.id, now) {
    @is_closing
      or @budget.wanted - @budget.used < max(@budget.wanted / 8, 2 * @limits.actor_bytes)
      or (@budget.wanted < @budget.cap
        and @job_room is some(room)
        and (old self).staying_bytes() + room > @budget.wanted)
  }

  // A lowered cap takes none of those that fit it, unless a turn or a wake needs room.
  claim if result is some(:sleep(ticket, _) | :release(ticket, _))
      and (old self).is_before_bedtime(ticket.id, now)
      and @budget.wanted < @budget.cap {
    @is_closing
      or @waiting() > 0
      or @job_room is not none
      or (old self).staying_bytes() > @budget.wanted
  }

  // A checkpoint only begins when it's due, and any wait for a retry is over.
  claim if result is some(:checkpoint(ticket, _)) {
    (old @checkpoints).plan(ticket.id).time() is some(time) and time <= now
  }

  // It takes the actor between turns, and leaves its mail.
  claim if result is some(:checkpoint(ticket, state)) {
    (old self).phase(ticket.device) is :ready | :idle
      and @phase(ticket.device) is :checkpointing
      and identical(some(state), (old self).state(ticket.device))
      and @state(ticket.device) is none
      and identical(@mail(ticket.device), (old self).mail(ticket.device))
      and @only_changed(old self, ticket.device)
  }

  claim if result is none {
    every device: Int { @left_alone(old self, device) }
  }

  // It only finds nothing if `next_errand_time` says to wait.
  claim if result is none and @next_errand_time(now) is some(time) { time > now }

  // After a slow report, an actor that can't be saved would be first again, every time.
  if @retries.due(@last_sleeper) is some(due) and due <= now and @next_sleeper(now) is some(id) {
    return @start_sleep(id)
  }

  @release_retries(now)
  @miss_running(now)
  if @checkpoints.first_due(now) is none { @arrears = Arrears.new() }
  @saves_next = not @saves_next or @arrears.is_save_owed()
  if @saves_next { @next_save(now) else @next_load() } else { @next_load() else @next_save(now) }
}

// Puts the devices whose retries are due back in line, for a load or for sleep.
fn Scheduler.release_retries(edit self, now: Moment) {
  claim every id: u32 {
    if @retries.due(id) is some(due) { due > now }
  }

  claim @only_released_retries(old self)

  while @retries.pop_due(now) is some(id) {
    invariant @only_released_retries(old self)

    if @entries[id].slot.phase is :waiting {
      @to_wake.push_back(id)
    } else {
      @bedtimes.set(id, max(@entries[id].bedtime, now))
      @checkpoints.end_wait(id)
    }
  }
}

// Takes in how a loader spent its latest batch.
pub fn Scheduler.add_arrears(edit self, batch: Arrears) { @arrears.add(batch) }

// Actors that are already awake get room first.
fn Scheduler.can_load(self) -> Bool {
  @to_wake.first() is some(id) and @cramped.is_empty() and @has_room_for(id, @cap_for_loads())
}

fn Scheduler.next_load(edit self) -> Errand<State>? {
  claim if result is some(errand) {
    errand is :load(_) and @only_began(old self, errand)
  } else {
    identical(self, old self) and not @can_load()
  }

  id = try @to_wake.first()
  standby = @standby_for(id)
  if not (@cramped.is_empty() and @budget.try_reserve(0, @room_to_run(standby), @cap_for_loads())) {
    return none
  }

  @to_wake.pop_front()
  (@last_given_room, @standby) = (id, standby)
  @budget.note_job(edit @job_room, @leaving, turn_size: none)
  @unspent_sleeps = max(@unspent_sleeps - sleeps_for_wake, 0)
  @entries[id].slot.start_load()
  :load(@ticket(id))
}

fn Scheduler.next_save(edit self, now: Moment) -> Errand<State>? {
  proved require if @checkpoints.first_due(now) is some(id) { @phase_at(id) is :ready | :idle }

  (sleepy, unsaved) = (@next_sleeper(now), @checkpoints.first_due(now))
  @checkpoints_next = not @checkpoints_next
  id = try if @checkpoints_next { unsaved else sleepy } else { sleepy else unsaved }
  if sleepy == id or @is_due_to_sleep(id, now) { @start_sleep(id) } else { @start_checkpoint(id) }
}

// When memory is short, the actor that would have slept soonest anyway goes first.
fn Scheduler.next_sleeper(self, now: Moment) -> u32? {
  (id, bedtime) = try @bedtimes.first()
  if bedtime <= now or @should_sleep_early() { id } else { none }
}

fn Scheduler.start_sleep(edit self, id: u32) -> Errand<State> {
  proved require @phase_at(id) is :idle
  claim result is :sleep(ticket, _) | :release(ticket, _) and ticket.id == id
  claim @only_began(old self, result)

  @last_sleeper = id
  @bedtimes.cancel(id)
  @retries.cancel(id)
  @checkpoints.timers.cancel(id)
  @leaving += @entries[id].bytes
  state = @entries[id].slot.start_sleep()
  ticket = @ticket(id)
  if @entries[id].has_unsaved_turn { :sleep(ticket, state) } else { :release(ticket, state) }
}

fn Scheduler.should_sleep_early(self) -> Bool { @is_closing or @is_memory_short(@leaving) }

// Whether it would be, even without the `leaving` bytes of some that are falling asleep.
fn Scheduler.is_memory_short(self, leaving: Size) -> Bool {
  spare = min(@room_to_run(@last_given_room), @room_to_run(@standby))
  @is_over_lower_cap(leaving) or @budget.is_tight(@waiting(), spare, leaving)
}

// How many devices are in line for room.
fn Scheduler.waiting(self) -> Size { @to_wake.size + @cramped.size }

// Takes back a load or a save that a loader never began. It isn't a failure, so it's due at once.
pub fn Scheduler.put_back_errand(edit self, take errand: Errand<State>, now: Moment) {
  spec device = old errand.ticket().device

  require @is_for_its_device(errand.ticket())
  require @entries[errand.ticket().id].slot.phase == errand.phase()
  claim if old errand is :sleep(_, state) | :release(_, state) | :checkpoint(_, state) {
    identical(@state(device), some(state))
  } else {
    (old self).phase(device) is :loading and @phase(device) is :waiting
  }

  claim @bytes(device) == (old self).bytes(device)
  claim identical(@mail(device), (old self).mail(device)), @only_changed(old self, device)

  match take errand {
    :load(ticket) => {
      edit entry = @entries[ticket.id]
      entry.settle(edit @budget, 0)
      entry.slot.fail_load()
      @to_wake.push_front(ticket.id)
    }
    :sleep(ticket, state) | :release(ticket, state) => {
      edit entry = @entries[ticket.id]
      @leaving -= entry.bytes
      entry.slot.give_back(state)
      @checkpoints.set_timer(ticket.id)
      if entry.slot.phase is :ready {
        @ready.push_back(ticket.id)
      } else {
        @bedtimes.set(ticket.id, max(entry.bedtime, now))
      }
    }
    :checkpoint(ticket, state) => @resume(ticket.id, state)
  }
}

pub fn Scheduler.finish_load(edit self, take ticket: Ticket, take state: State, bytes: Size) {
  spec device = old ticket.device

  require @is_for_its_device(ticket)
  claim (old self).phase(device) is :loading and identical(@state(device), some(old state))
  claim @took_size(old self, device, bytes), not @is_stalled(device)
  claim identical(@mail(device), (old self).mail(device)), @only_changed(old self, device)

  edit entry = @entries[ticket.id]
  entry.settle(edit @budget, bytes)
  entry.slot.finish_load(state)
  entry.forget_failed_loads(edit @stalled_mail)
  @ready.push_back(ticket.id)
}

// Holds the device's mail, and tries the load again later. But if that would leave the stalled mail
// over its limit, it gives up, and returns this device's.
pub fn Scheduler.fail_load(edit self, take ticket: Ticket, now: Moment) -> List<Letter<Message>>? {
  spec device = old ticket.device

  require @is_for_its_device(ticket), @entries[ticket.id].slot.phase is :loading
  claim (old self).phase(device) is :loading, @only_changed(old self, device)
  claim (result is not none)
    == (@limits.stalled_mail is some(limit) and (old self).stalled_mail_with(device) > limit)

  claim if result is some(mail) {
    identical(mail, (old self).mail(device)) and @phase(device) is :vacant
  } else {
    identical(@mail(device), (old self).mail(device))
      and @phase(device) is :waiting
      and @is_stalled(device)
  }

  edit entry = @entries[ticket.id]
  if not entry.is_stalled { @stalled_mail += entry.slot.mail.size }
  entry.is_stalled = true
  if @limits.stalled_mail is some(limit) and @stalled_mail > limit { return @abandon_load(ticket) }
  entry.settle(edit @budget, 0)
  entry.slot.fail_load()
  @retries.set(ticket.id, now + entry.back_off(@limits.retry_delay))
  none
}

// Ends a load that won't be tried again, and returns the mail that it was for.
pub fn Scheduler.abandon_load(edit self, take ticket: Ticket) -> List<Letter<Message>> {
  spec device = old ticket.device

  require @is_for_its_device(ticket)
  claim (old self).phase(device) is :loading and @phase(device) is :vacant
  claim identical(result, (old self).mail(device)), @only_changed(old self, device)

  edit entry = @entries[ticket.id]
  entry.settle(edit @budget, 0)
  entry.forget_failed_loads(edit @stalled_mail)
  mail = entry.slot.abandon_load()
  entry.last_message = :saved
  @checkpoints.plans.swap_remove(ticket.id)
  @held_mail -= mail.size
  @ids.swap_remove(entry.device)
  @vacant.push(ticket.id)
  mail
}

// Takes an actor back from a sleep, and returns whether it's now asleep. If mail came meanwhile, it
// stays up and is spared a load, unless others are waiting for memory. Then it goes to the back of
// their line, or a device that sends more often than a save takes would never let them in. Nor
// would it let a lowered cap come into force.
pub fn Scheduler.finish_sleep(
  edit self,
  take ticket: Ticket,
  take state: State,
  is_saved: Bool,
  now: Moment,
) -> ignorable Bool {
  spec device = old ticket.device

  require @is_for_its_device(ticket), @entries[ticket.id].slot.phase is :falling_asleep
  claim result or @bytes(device) == (old self).bytes(device)
  claim if result { is_saved }
  claim @took_save(old self, device, is_saved)
  claim if is_saved and (old self).mail(device).is_empty() { result }
  claim if (old self).waiting() == 0 and not (old self).mail(device).is_empty() {
    result == (is_saved and (old self).is_over_lower_cap(leaving: 0))
  }

  // A sleep that works makes room for whoever is waiting for it.
  claim if is_saved and (old self).has_mail_without_room() {
    @budget.used == old @budget.used - (old self).bytes(device)
  }

  claim if result {
    @phase(device) is :vacant | :waiting
  } else {
    identical(@state(device), some(old state))
  }

  claim identical(@mail(device), (old self).mail(device)), @only_changed(old self, device)

  // The other sleeps under way don't count here, since each could be leaving it to another.
  is_room_wanted =
    @is_over_lower_cap(leaving: 0) or (@waiting() > 0 and @is_memory_short(leaving: 0))
  edit entry = @entries[ticket.id]
  @leaving -= entry.bytes
  if is_saved {
    entry.note_saved()
    @checkpoints.note_saved(ticket.id)
  } else if entry.slot.mail.is_empty() or @checkpoints.plan(ticket.id).due is not none {
    // Mail calls off the sleep, but not a checkpoint.
    retry_time = now + entry.back_off(@limits.retry_delay)
    @checkpoints.retry_at(ticket.id, retry_time)
    if entry.slot.mail.is_empty() { @retries.set(ticket.id, retry_time) }
  }

  sleeps = is_saved and (entry.slot.mail.is_empty() or is_room_wanted)
  if sleeps {
    entry.slot.fall_asleep(state)
    if @budget.is_lowering() { @unspent_sleeps += 1 }
    @budget.release(replace(edit entry.bytes, 0))
  } else {
    entry.slot.give_back(state)
    @checkpoints.set_timer(ticket.id)
  }

  match entry.slot.phase {
    :vacant => {
      @ids.swap_remove(entry.device)
      @vacant.push(ticket.id)
    }
    :waiting => @to_wake.push_back(ticket.id)
    :ready => @ready.push_back(ticket.id)
    :idle => {}
    :loading | :running | :falling_asleep | :checkpointing =>
      panic("a sleep leaves no job under way")
  }

  sleeps
}

fn Entry.start_turn(edit self, id: u32, edit checkpoints: Checkpoints) -> Delivery<State, Message> {
  left = checkpoints.start_turn(id, @slot.mail.size)
  (state, mail) = @slot.start_turn(left)
  @letters_in_turn = mail.size
  if @last_message is :unread and not has_message(@slot.mail) { @last_message = :in_turn }

  Delivery { ticket: Ticket { id, device: @device }, state, mail }
}

// What an entry counts for against the cap.
fn Entry.charge(self, largest: Size) -> Size {
  if @slot.phase is :loading | :running { max(@bytes, largest) } else { @bytes }
}

// Ends the reservation for a load or a turn.
fn Entry.settle(edit self, edit budget: Budget, bytes: Size) {
  budget.settle(replace(edit @bytes, bytes), bytes)
}

fn Entry.forget_failed_loads(edit self, edit stalled_mail: Size) {
  if @is_stalled { stalled_mail -= @slot.mail.size }
  @is_stalled = false
  @doublings = 0
}

fn Entry.is_being_saved(self) -> Bool { @slot.phase is :falling_asleep | :checkpointing }

fn Entry.note_saved(edit self) {
  @doublings = 0
  @has_unsaved_turn = false
  if @last_message is :handled { @last_message = :saved }
}

// Counts a failure, and returns how long to wait before the next try.
fn Entry.back_off(edit self, delay: Duration) -> Duration {
  wait = delay * (1 << Int(@doublings))
  @doublings = min(@doublings + 1, max_doublings)
  wait
}
