// Chooses what a loader does next, which is a load, a sleep or a checkpoint.

part of scheduler

// A loader's job.
pub type Errand<State: Owned> =
  | load(Ticket)
  | sleep(Ticket, State)
  // This is the sleep of an actor that's in the storage already. It ends as one that worked.
  | release(Ticket, State)
  | checkpoint(Ticket, State)

pub fn Errand.ticket(self) -> read Ticket {
  match self {
    :load(ticket) | :sleep(ticket, _) | :release(ticket, _) | :checkpoint(ticket, _) => ticket
  }
}

fn Errand.phase(self) -> Phase {
  match self {
    :load(_) => :loading
    :sleep(_, _) | :release(_, _) => :falling_asleep
    :checkpoint(_, _) => :checkpointing
  }
}

// What keeps the errands fair. Loads and saves alternate, so that a flood of one can't hold up the
// other. Among the saves, sleeps and checkpoints alternate in the same way.
data Rotation {
  saves_next: Bool = false,
  checkpoints_next: Bool = false,
  // While checkpoints are due, saves also go first until this is paid.
  arrears: Arrears = Arrears.new(),
  // This one doesn't have two tries at sleep in a row, if another could have one.
  last_sleeper: u32 = 0,
}

// Moves on by one errand, and returns whether a save goes before a load.
fn Rotation.prefers_save(edit self, is_checkpoint_due: Bool) -> Bool {
  if not is_checkpoint_due { @arrears = Arrears.new() }
  @saves_next = not @saves_next or @arrears.is_save_owed()
  @saves_next
}

// Moves on by one save, and returns whether a checkpoint goes before a sleep.
fn Rotation.prefers_checkpoint(edit self) -> Bool {
  @checkpoints_next = not @checkpoints_next
  @checkpoints_next
}

// When a loader should next call `next_errand`, if nothing else changes.
pub fn Scheduler.next_errand_time(self, now: Moment) -> Moment? {
  // The cap never leaves mail stuck. If nothing is on its way, a worker or a loader can go.
  claim if @held_mail > 0 and @awaits_nothing() and not @budget.was_outgrown {
    @has_delivery() or result == now
  } by {
    mail_can_move(self)
  }

  // With room for four, that holds for the others' mail while any one device has a turn, a load,
  // a checkpoint or a retry to come.
  claim every bad: u32 {
    if @has_mail_behind(bad)
        and @budget.wanted >= 4 * @limits.actor_bytes
        and not @budget.was_outgrown {
      @has_delivery() or result == now
    }
  } by {
    mail_can_pass(self, bad)
  }

  // A loader is never told to wait past a bedtime.
  claim every device: Int {
    if @bedtime(device) is some(bedtime) { result is some(time) and time <= max(bedtime, now) }
  }

  // Nor while an idle actor could sleep, and those that are staying don't fit a lowered cap.
  claim every device: Int {
    if @bedtime(device) is not none and @budget.wanted < min(@budget.cap, @staying_bytes()) {
      result == now
    }
  }

  // Nor past the checkpoint of an actor that's between turns.
  claim every device: Int {
    if @phase(device) is :ready | :idle and @plan(device).time() is some(due) {
      result is some(time) and time <= max(due, now)
    }
  }

  bedtime = @bedtimes.next_due()
  if @can_load() or (bedtime is not none and @should_sleep_early()) { return now }
  sooner(bedtime, sooner(@retries.next_due(), @checkpoints.timers.next_due()))
}

fn sooner(first: Moment?, second: Moment?) -> Moment? {
  time = first else return second
  min(time, second else time)
}

pub fn Scheduler.next_errand(edit self, now: Moment) -> Errand<State>? {
  claim every device: Int { @bytes(device) == (old self).bytes(device) }

  // A device is only woken if it has no actor and no job.
  claim if result is some(:load(ticket)) {
    (old self).phase(ticket.device) is :waiting
      and @phase(ticket.device) is :loading
      and (old self).state(ticket.device) is none
      and identical(@mail(ticket.device), (old self).mail(ticket.device))
      and @only_changed(old self, ticket.device)
  }

  // An actor with unread mail is never chosen for sleep.
  claim if result is some(:sleep(ticket, state) | :release(ticket, state)) {
    (old self).phase(ticket.device) is :idle
      and @phase(ticket.device) is :falling_asleep
      and (old self).mail(ticket.device).is_empty()
      and @mail(ticket.device).is_empty()
      and identical(some(state), (old self).state(ticket.device))
      and @state(ticket.device) is none
      and @only_changed(old self, ticket.device)
  }

  // It only sleeps without a save if it has had no turn since the last that worked.
  claim if result is some(:sleep(ticket, _) | :release(ticket, _)) {
    (result is some(:sleep(_, _))) == (old self).has_unsaved_turn(ticket.device)
  }

  // None is chosen before its bedtime, even after a sleep that failed or was put back, unless
  // closing has begun, memory is nearly full, or jobs need the room under a lowered cap.
  claim if result is some(:sleep(ticket, _) | :release(ticket, _))
      and (old self).is_before_bedtime(ticket.id, now) {
    @is_closing
      or @budget.wanted - @budget.used < max(@budget.wanted / 8, 2 * @limits.actor_bytes)
      or (@budget.wanted < @budget.cap
        and @budget.lowering.job_room is some(room)
        and (old self).staying_bytes() + room > @budget.wanted)
  }

  // A lowered cap takes none of those that fit it, unless a turn or a wake needs room.
  claim if result is some(:sleep(ticket, _) | :release(ticket, _))
      and (old self).is_before_bedtime(ticket.id, now)
      and @budget.wanted < @budget.cap {
    @is_closing
      or @waiting() > 0
      or @budget.lowering.job_room is not none
      or (old self).staying_bytes() > @budget.wanted
  }

  // A checkpoint only begins when it's due, and any wait for a retry is over.
  claim if result is some(:checkpoint(ticket, _)) {
    (old @checkpoints).plan(ticket.id).time() is some(time) and time <= now
  }

  // It takes the actor between turns, and leaves its mail.
  claim if result is some(:checkpoint(ticket, state)) {
    (old self).phase(ticket.device) is :ready | :idle
      and @phase(ticket.device) is :checkpointing
      and identical(some(state), (old self).state(ticket.device))
      and @state(ticket.device) is none
      and identical(@mail(ticket.device), (old self).mail(ticket.device))
      and @only_changed(old self, ticket.device)
  }

  claim if result is none {
    every device: Int { @left_alone(old self, device) }
  }

  // It only finds nothing if `next_errand_time` says to wait.
  claim if result is none and @next_errand_time(now) is some(time) { time > now }

  @sleep_between_tries(now) else @next_in_rotation(now)
}

// After a slow report, the retry of an actor that can't be saved is always due, and it would be
// first in line every time. So the next one has its sleep before that retry is released.
fn Scheduler.sleep_between_tries(edit self, now: Moment) -> Errand<State>? {
  retry_time = try @retries.due(@rotation.last_sleeper)
  if retry_time > now { return none }
  @start_sleep(try @next_sleeper(now))
}

fn Scheduler.next_in_rotation(edit self, now: Moment) -> Errand<State>? {
  claim if result is some(errand) { @only_began(old self, errand) }
  claim if result is some(errand) { @had_reason_for(old self, errand, now) }
  claim if result is none {
    @only_released_retries(old self) and every device: Int { @left_alone(old self, device) }
  }

  claim if result is none and @next_errand_time(now) is some(time) { time > now }

  @release_retries(now)
  @miss_running(now)
  if @rotation.prefers_save(is_checkpoint_due: @checkpoints.first_due(now) is not none) {
    @next_save(now) else @next_load()
  } else {
    @next_load() else @next_save(now)
  }
}

fn Scheduler.next_save(edit self, now: Moment) -> Errand<State>? {
  proved require if @checkpoints.first_due(now) is some(id) {
    @phase_at(id) is :ready | :idle and @retries.due(id) is none
  }

  claim if result is some(errand) {
    @only_began(old self, errand) and @had_reason_for(old self, errand, now)
  } else {
    identical(self, Scheduler { ..old self, rotation: @rotation })
      and @next_sleeper(now) is none
      and @checkpoints.first_due(now) is none
  }

  (sleepy, unsaved) = (@next_sleeper(now), @checkpoints.first_due(now))
  id = try if @rotation.prefers_checkpoint() { unsaved else sleepy } else { sleepy else unsaved }
  if sleepy == id or @is_due_to_sleep(id, now) { @start_sleep(id) } else { @start_checkpoint(id) }
}

// Takes in how a loader spent its latest batch.
pub fn Scheduler.add_arrears(edit self, batch: Arrears) { @rotation.arrears.add(batch) }

// Takes back a load or a save that a loader never began. It isn't a failure, so it's due at once.
pub fn Scheduler.put_back_errand(edit self, take errand: Errand<State>, now: Moment) {
  spec device = old errand.ticket().device

  require @is_for_its_device(errand.ticket())
  require @entries[errand.ticket().id].slot.phase == errand.phase()
  claim if old errand is :sleep(_, state) | :release(_, state) | :checkpoint(_, state) {
    identical(@state(device), some(state))
  } else {
    (old self).phase(device) is :loading and @phase(device) is :waiting
  }

  claim @bytes(device) == (old self).bytes(device)
  claim identical(@mail(device), (old self).mail(device)), @only_changed(old self, device)

  match take errand {
    :load(ticket) => {
      edit entry = @entries[ticket.id]
      entry.settle(ticket.id, edit @budget, 0)
      entry.slot.fail_load()
      @to_wake.push_front(ticket.id)
    }
    :sleep(ticket, state) | :release(ticket, state) => @call_off_sleep(ticket.id, state, now)
    :checkpoint(ticket, state) => @resume(ticket.id, state)
  }
}
