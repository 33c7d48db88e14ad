// The terms that the scheduler's claims are written in. Nothing here is compiled.

part of scheduler

spec fn Scheduler.phase_at(self, id: u32) -> Phase {
  if id < @entries.size { @entries[id].slot.phase } else { :vacant }
}

// What a device is doing. A sleeper with no mail is vacant.
pub spec fn Scheduler.phase(self, device: Int) -> Phase {
  if @ids.get(device) is some(id) { @phase_at(id) } else { :vacant }
}

// A device's actor, unless it's asleep or a thread has it.
pub spec fn Scheduler.state(self, device: Int) -> State? {
  if @ids.get(device) is some(id) and id < @entries.size { @entries[id].slot.state } else { none }
}

// A device's unread mail, with the oldest first.
pub spec fn Scheduler.mail(self, device: Int) -> [Letter<Message>] {
  if @ids.get(device) is some(id) and id < @entries.size { @entries[id].slot.mail } else { [] }
}

// The same, without the reminders.
pub spec fn Scheduler.messages(self, device: Int) -> [Message] { messages_in(@mail(device)) }

spec fn messages_in<Message: Owned>(mail: [Letter<Message>]) -> [Message] {
  mail.flat_map(letter => if letter is :message(message, _) { [message] } else { [] })
}

// The memory that a device's actor took after its latest load or turn, or 0 if it's asleep.
pub spec fn Scheduler.bytes(self, device: Int) -> Int {
  if @ids.get(device) is some(id) and id < @entries.size { @entries[id].bytes } else { 0 }
}

pub spec fn Scheduler.is_stalled(self, device: Int) -> Bool {
  @ids.get(device) is some(id) and id < @entries.size and @entries[id].is_stalled
}

// How many letters are held for this device and for all the others that are stalled.
pub spec fn Scheduler.stalled_mail_with(self, device: Int) -> Int {
  @stalled_mail + if @is_stalled(device) { 0 } else { @mail(device).size }
}

// When an idle actor is to sleep, unless it's waiting to try a failed sleep again.
pub spec fn Scheduler.bedtime(self, device: Int) -> Moment? { @bedtimes.due(try @ids.get(device)) }

// Whether each actor that had a bedtime, and is still quiet, has the same one.
spec fn Scheduler.kept_bedtimes(self, before: Scheduler<State, Message>) -> Bool {
  every id: u32 {
    if before.bedtime_at(id) is some(bedtime) and @is_quiet(id) { @bedtime_at(id) == bedtime }
  }
}

spec fn Scheduler.bedtime_at(self, id: u32) -> Moment? {
  if @phase_at(id) is :checkpointing and @is_quiet(id) {
    @entries[id].bedtime
  } else {
    @bedtimes.due(id)
  }
}

spec fn Scheduler.is_before_bedtime(self, id: u32, now: Moment) -> Bool {
  id < @entries.size and @entries[id].bedtime > now
}

// Whether an actor is idle, or would be but for its checkpoint.
spec fn Scheduler.is_quiet(self, id: u32) -> Bool {
  @phase_at(id) is :idle | :checkpointing and @entries[id].slot.mail.is_empty()
}

// Whether an actor is waiting for a worker or for room.
spec fn Scheduler.is_in_line(self, id: u32) -> Bool {
  @phase_at(id) is :ready | :checkpointing and not (@is_quiet(id) or @entries[id].is_set_aside)
}

pub spec fn Scheduler.has_unsaved_turn(self, device: Int) -> Bool {
  @ids.get(device) is some(id) and @has_unsaved_turn_at(id)
}

spec fn Scheduler.has_unsaved_turn_at(self, id: u32) -> Bool {
  id < @entries.size and @entries[id].has_unsaved_turn
}

// When a device is to have a checkpoint, and which flushes are waiting for it.
pub spec fn Scheduler.plan(self, device: Int) -> Plan {
  if @ids.get(device) is some(id) { @checkpoints.plan(id) } else { Plan {} }
}

// Whether a flush is waiting for an actor's last message, or that has been saved.
spec fn Scheduler.is_covered(self, id: u32, flush: Int) -> Bool {
  plan = @checkpoints.plan(id)
  id >= @entries.size or match @entries[id].last_message {
    :unread => plan.unread <= flush
    :in_turn => plan.in_turn <= flush
    :handled => plan.handled <= flush
    :saved => true
  }
}

// Whether the same actors need saving, by the same times, and for the same flushes.
spec fn Scheduler.kept_unsaved(self, before: Scheduler<State, Message>) -> Bool {
  every id: u32 {
    @has_unsaved_turn_at(id) == before.has_unsaved_turn_at(id)
      and @checkpoints.plan(id).due == before.checkpoints.plan(id).due
      and @checkpoints.plan(id).first_flush() == before.checkpoints.plan(id).first_flush()
  }
}

// Whether a save that worked has settled just the mail that was read, and one that failed nothing.
pub spec fn Scheduler.took_save(
  self,
  before: Scheduler<State, Message>,
  device: Int,
  is_saved: Bool,
) -> Bool {
  if is_saved {
    not @has_unsaved_turn(device)
      and (@mail(device).is_empty() or @plan(device).first_flush() == before.plan(device).unread)
  } else {
    @kept_unsaved(before)
  }
}

pub spec fn Scheduler.left_alone(self, before: Scheduler<State, Message>, device: Int) -> Bool {
  @phase(device) == before.phase(device)
    and @bytes(device) == before.bytes(device)
    and identical(@state(device), before.state(device))
    and identical(@mail(device), before.mail(device))
    and @is_stalled(device) == before.is_stalled(device)
}

pub spec fn Scheduler.only_changed(self, before: Scheduler<State, Message>, device: Int) -> Bool {
  every other: Int { other == device or @left_alone(before, other) }
}

// Whether every actor, letter, bedtime and reminder is as it was, and so is the peak.
pub spec fn Scheduler.only_moved_cap(self, before: Scheduler<State, Message>) -> Bool {
  identical(@reminders, before.reminders)
    and @budget.peak == before.budget.peak
    and every device: Int {
      @left_alone(before, device) and @bedtime(device) == before.bedtime(device)
    }
}

// Whether all that happened to a device is that it got this letter, after those that it had.
pub spec fn Scheduler.only_got(
  self,
  before: Scheduler<State, Message>,
  device: Int,
  letter: Letter<Message>,
) -> Bool {
  identical(@mail(device), before.mail(device) + [letter]) and @kept_actor(before, device)
}

// The same, for any number of reminders.
pub spec fn Scheduler.only_got_reminders(
  self,
  before: Scheduler<State, Message>,
  device: Int,
) -> Bool {
  had = before.mail(device)
  has = @mail(device)
  had.size <= has.size
    and identical(@messages(device), before.messages(device))
    and @kept_actor(before, device)
    and every at, letter in has {
      if at < had.size { identical(letter, had[at]) } else { letter is :reminder(_) }
    }
}

// Whether a worker has got a device's own actor and all of its mail, and neither is left for
// another. Only while a flush is waiting may the end of the mail be left for the next turn.
pub spec fn Scheduler.only_started(
  self,
  before: Scheduler<State, Message>,
  turn: Delivery<State, Message>?,
) -> Bool {
  if turn is some(Delivery { ticket, state, mail }) {
    before.phase(ticket.device) is :ready
      and @phase(ticket.device) is :running
      and identical(some(state), before.state(ticket.device))
      and @state(ticket.device) is none
      and identical(mail + @mail(ticket.device), before.mail(ticket.device))
      and (@mail(ticket.device).is_empty() or not @checkpoints.flushes.is_empty())
      and @only_changed(before, ticket.device)
  } else {
    every device: Int { @left_alone(before, device) }
  }
}

// Whether all that happened to any device is that a loader got this errand.
spec fn Scheduler.only_began(
  self,
  before: Scheduler<State, Message>,
  errand: Errand<State>,
) -> Bool {
  device = errand.ticket().device
  @phase(device) == errand.phase()
    and @state(device) is none
    and identical(@mail(device), before.mail(device))
    and @bytes(device) == before.bytes(device)
    and @is_stalled(device) == before.is_stalled(device)
    and @only_changed(before, device)
    and @kept_unsaved(before)
    and @kept_bedtimes(before)
    and match errand {
      :load(_) => before.phase(device) is :waiting
      :sleep(_, state) | :release(_, state) => before.phase(device) is :idle
        and identical(some(state), before.state(device))
        and (errand is :sleep(_, _)) == before.has_unsaved_turn(device)
      :checkpoint(_, state) => identical(some(state), before.state(device))
    }
}

// Whether a save that has just begun was due, or was a sleep that a close or the budget called for.
spec fn Scheduler.had_reason_for(
  self,
  before: Scheduler<State, Message>,
  errand: Errand<State>,
  now: Moment,
) -> Bool {
  match errand {
    :load(_) => true
    :sleep(ticket, _) | :release(ticket, _) => @budget.used == before.budget.used
      and @budget.cap == before.budget.cap
      and @budget.lowering == before.budget.lowering
      and (not before.is_before_bedtime(ticket.id, now)
        or @is_closing
        or before.budget.needs_sleep(@waiting()))
    :checkpoint(ticket, _) => before.phase(ticket.device) is :ready | :idle
      and before.checkpoints.plan(ticket.id).time() is some(time)
      and time <= now
  }
}

spec fn Scheduler.only_released_retries(self, before: Scheduler<State, Message>) -> Bool {
  @kept_unsaved(before) and @kept_bedtimes(before) and every id: u32 {
    (before.bedtimes.due(id) is none or @bedtimes.due(id) == before.bedtimes.due(id))
      and @checkpoints.plan(id).time() == before.checkpoints.plan(id).time()
  }
}

// Whether a device's actor and job are as they were, except that mail may have put it in line.
spec fn Scheduler.kept_actor(self, before: Scheduler<State, Message>, device: Int) -> Bool {
  identical(@state(device), before.state(device))
    and @bytes(device) == before.bytes(device)
    and @is_stalled(device) == before.is_stalled(device)
    and @phase(device) == match before.phase(device) {
      :vacant if @mail(device).size > 0 => Phase.waiting
      :idle if @mail(device).size > 0 => Phase.ready
      else => before.phase(device)
    }
}

// Whether the reminder with this device and name is now set for `due`, and no other has changed.
pub spec fn Scheduler.only_moved(
  self,
  before: Scheduler<State, Message>,
  key: (Int, Int),
  due: Moment?,
) -> Bool {
  every other: (Int, Int) {
    @reminders.due(other) == if other == key { due } else { before.reminders.due(other) }
  }
}

// Whether a reminder is as it was, or else was due by `now` and has become exactly one letter.
pub spec fn Scheduler.kept_or_fired(
  self,
  before: Scheduler<State, Message>,
  key: (Int, Int),
  now: Moment,
) -> Bool {
  if @reminders.due(key) == before.reminders.due(key) {
    @letters_for(key) == before.letters_for(key)
  } else {
    before.reminders.due(key) is some(due)
      and due <= now
      and @reminders.due(key) is none
      and @letters_for(key) == before.letters_for(key) + 1
  }
}

pub spec fn Scheduler.letters_for(self, key: (Int, Int)) -> Int {
  @mail(key.0).count(letter => letter is :reminder(name) and name == key.1)
}

// Whether a load or a turn has recorded that this actor now takes `bytes`.
pub spec fn Scheduler.took_size(
  self,
  before: Scheduler<State, Message>,
  device: Int,
  bytes: Int,
) -> Bool {
  @bytes(device) == bytes
    and @budget.was_outgrown == (before.budget.was_outgrown or bytes > @limits.actor_bytes)
}

// Whether every retry is due by `now`, and any device that fails next will wait just `retry_delay`.
pub spec fn Scheduler.has_fresh_retries(self, now: Moment) -> Bool {
  every id: u32 { @has_fresh_retry(id, now) }
}

spec fn Scheduler.has_fresh_retry(self, id: u32, now: Moment) -> Bool {
  (id >= @entries.size or @entries[id].doublings == 0) and (@retries.due(id) else now) <= now
}

// What the awake actors take, apart from reservations and those that are going to sleep.
pub spec fn Scheduler.staying_bytes(self) -> Int {
  @budget.used - @budget.reserved - @budget.leaving
}

// Whether the cap in force is as near to the one that's wanted as it should be. It's nearer once
// the actors fit, unless they're making room for jobs.
pub spec fn Scheduler.is_cap_close(self) -> Bool {
  is_settled = @budget.used - @budget.reserved <= @budget.wanted
    and not @budget.is_cap_waiting_for_sleeps(@queues())
  room = max(2 * @limits.actor_bytes, if is_settled { 0 } else { @budget.wanted })
  @budget.cap <= max(@budget.wanted, @budget.used + room)
}

spec fn Scheduler.charge_at(self, id: u32) -> Int {
  if id < @entries.size { @entries[id].charge(@limits.actor_bytes) } else { 0 }
}

// Whether the budget knows what room this entry needs for a turn.
spec fn Scheduler.is_up_to_date(self, claimant: Claimant) -> Bool {
  claimant.need == max(@limits.actor_bytes - @charge_at(claimant.id), 0)
}

spec fn Scheduler.could_run(self, id: u32) -> Bool {
  @cramped.items().count_of(id) == 0
    and @budget.used - @charge_at(id) + @limits.actor_bytes <= @budget.cap
}

spec fn Scheduler.could_run_standby(self) -> Bool {
  others = @budget.used - @charge_at(@budget.favorite.id) - @charge_at(@budget.standby.id)
  (@cramped.items().count_of(@budget.standby.id) == 0 or @cramped.first() == @budget.standby.id)
    and others + 2 * @limits.actor_bytes <= max(@budget.cap, 4 * @limits.actor_bytes)
}

// Whether the next sleeper or awake actor in line is kept from its mail by the cap.
pub spec fn Scheduler.has_mail_without_room(self) -> Bool {
  free = @budget.wanted - @budget.used
  (not @to_wake.is_empty() and free < @limits.actor_bytes)
    or (@cramped.first() is some(id) and free + @entries[id].bytes < @limits.actor_bytes)
}

// Whether no job is under way, none that failed is waiting for another try, and no actor has been
// set aside for a checkpoint.
pub spec fn Scheduler.awaits_nothing(self) -> Bool {
  (every entry in @entries {
    entry.slot.phase is not (:loading | :running | :falling_asleep | :checkpointing)
      and not entry.is_set_aside
  }) and every id: u32 { @retries.due(id) is none }
}

// Whether this entry has a job under way or a retry to come, or was set aside for a checkpoint.
spec fn Scheduler.is_awaited(self, id: u32) -> Bool {
  @phase_at(id) is :loading | :running | :falling_asleep | :checkpointing
    or (id < @entries.size and @entries[id].is_set_aside)
    or @retries.due(id) is not none
}

// Whether only this entry is awaited, and another has mail. Others may wait for a try at sleep
// that's under way, since that's expected to make room.
pub spec fn Scheduler.has_mail_behind(self, bad: u32) -> Bool {
  (every id: u32 { @is_awaited(id) == (id == bad) })
    and @phase_at(bad) is not :falling_asleep
    and any id: u32 { id != bad and @phase_at(id) is :waiting | :ready }
}

// If nothing is making room for those in line, and the first has none, another actor is to sleep.
proof fn line_gets_room<State: Owned, Message: Owned>(scheduler: Scheduler<State, Message>) {
  require scheduler.budget.leaving == 0
  claim scheduler.waiting() == 0
    or scheduler.has_room_for_cramped()
    or scheduler.can_load()
    or scheduler.should_sleep_early()
}

proof fn mail_can_move<State: Owned, Message: Owned>(scheduler: Scheduler<State, Message>) {
  require scheduler.held_mail > 0, scheduler.awaits_nothing(), not scheduler.budget.was_outgrown
  claim scheduler.has_delivery()
    or scheduler.can_load()
    or (scheduler.bedtimes.first() is not none and scheduler.should_sleep_early())

  // Whoever has the mail is in a queue.
  if scheduler.ready.size + scheduler.cramped.size + scheduler.to_wake.size == 0 {
    prove every id, entry in scheduler.entries {
      scheduler.phase_at(u32(id)) is :vacant | :idle
        and entry.slot.mail.size + entry.letters_in_turn == 0
    }
  }

  prove scheduler.ready.size + scheduler.cramped.size + scheduler.to_wake.size > 0
  prove scheduler.budget.leaving == 0
  line_gets_room(scheduler)

  if scheduler.ready.size == 0 and scheduler.bedtimes.first() is none {
    prove every id: u32 {
      scheduler.cramped.items().count_of(id) > 0 or scheduler.phase_at(id) is :vacant | :waiting
    }

    if scheduler.cramped.first() is some(next) {
      // The favorite is next, or else has gone and left that room free.
      prove scheduler.phase_at(next) is :ready
      prove next == scheduler.budget.favorite.id
        or scheduler.phase_at(scheduler.budget.favorite.id) is :vacant | :waiting
      prove scheduler.has_room_for_cramped()
    } else {
      // Nobody is awake, and any cap has room for one.
      prove every id, entry in scheduler.entries {
        scheduler.phase_at(u32(id)) is :vacant | :waiting
          and entry.charge(scheduler.limits.actor_bytes) == 0
      }

      prove scheduler.budget.used == 0
    }
  }
}

proof fn mail_can_pass<State: Owned, Message: Owned>(
  scheduler: Scheduler<State, Message>,
  bad: u32,
) {
  require scheduler.has_mail_behind(bad), not scheduler.budget.was_outgrown
  require scheduler.budget.wanted >= 4 * scheduler.limits.actor_bytes
  claim scheduler.has_delivery()
    or scheduler.can_load()
    or (scheduler.bedtimes.first() is not none and scheduler.should_sleep_early())

  prove scheduler.ready.size + scheduler.cramped.size + scheduler.to_wake.size > 0
  prove every id, entry in scheduler.entries {
    scheduler.is_awaited(u32(id)) == (id == bad) and entry.slot.phase is not :falling_asleep
  }

  prove scheduler.budget.leaving == 0

  line_gets_room(scheduler)

  if scheduler.ready.size == 0 and scheduler.bedtimes.first() is none {
    prove every id: u32 {
      scheduler.is_awaited(id)
        or scheduler.cramped.items().count_of(id) > 0
        or scheduler.phase_at(id) is :vacant | :waiting
    }

    if scheduler.cramped.first() is some(next) {
      // Of the two that have room kept, one isn't the bad one. It's next, or has left that room
      // free.
      spec other = if scheduler.budget.favorite.id == bad {
        scheduler.budget.standby.id
      } else {
        scheduler.budget.favorite.id
      }

      prove not scheduler.is_awaited(other)
      prove next == other or scheduler.phase_at(other) is :vacant | :waiting
      prove scheduler.has_room_for_cramped()
    } else {
      // Only the bad one is awake.
      prove every id, entry in scheduler.entries {
        id == bad
          or (not scheduler.is_awaited(u32(id)) and entry.charge(scheduler.limits.actor_bytes) == 0)
      }

      prove scheduler.budget.used <= scheduler.limits.actor_bytes
    }
  }
}
