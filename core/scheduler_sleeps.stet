// Puts idle actors to sleep, at their bedtimes or sooner.

part of scheduler

// When memory is short, the actor that would have slept soonest anyway goes first.
fn Scheduler.next_sleeper(self, now: Moment) -> u32? {
  (id, bedtime) = try @bedtimes.first()
  if bedtime <= now or @should_sleep_early() { id } else { none }
}

fn Scheduler.should_sleep_early(self) -> Bool { @is_closing or @budget.needs_sleep(@waiting()) }

fn Scheduler.start_sleep(edit self, id: u32) -> Errand<State> {
  proved require @phase_at(id) is :idle
  claim result is :sleep(ticket, _) | :release(ticket, _) and ticket.id == id
  claim @only_began(old self, result)

  @last_sleeper = id
  @bedtimes.cancel(id)
  @retries.cancel(id)
  @checkpoints.timers.cancel(id)
  @budget.start_sleep(@entries[id].bytes)
  state = @entries[id].slot.start_sleep()
  ticket = @ticket(id)
  if @entries[id].has_unsaved_turn { :sleep(ticket, state) } else { :release(ticket, state) }
}

// Takes an actor back from a sleep, and returns whether it's now asleep. If mail came meanwhile, it
// stays up and is spared a load, unless others are waiting for memory. Then it goes to the back of
// their line, or a device that sends more often than a save takes would never let them in. Nor
// would it let a lowered cap come into force.
pub fn Scheduler.finish_sleep(
  edit self,
  take ticket: Ticket,
  take state: State,
  is_saved: Bool,
  now: Moment,
) -> ignorable Bool {
  spec device = old ticket.device

  require @is_for_its_device(ticket), @entries[ticket.id].slot.phase is :falling_asleep
  claim result or @bytes(device) == (old self).bytes(device)
  claim if result { is_saved }
  claim @took_save(old self, device, is_saved)
  claim if is_saved and (old self).mail(device).is_empty() { result }
  claim if (old self).waiting() == 0 and not (old self).mail(device).is_empty() {
    result == (is_saved and (old @budget).lower_cap_needs_sleep(leaving: 0))
  }

  // A sleep that works makes room for whoever is waiting for it.
  claim if is_saved and (old self).has_mail_without_room() {
    @budget.used == old @budget.used - (old self).bytes(device)
  }

  claim if result {
    @phase(device) is :vacant | :waiting
  } else {
    identical(@state(device), some(old state))
  }

  claim identical(@mail(device), (old self).mail(device)), @only_changed(old self, device)

  is_room_wanted = @budget.needs_sleep_despite_mail(@waiting())
  edit entry = @entries[ticket.id]
  if is_saved {
    entry.note_saved()
    @checkpoints.note_saved(ticket.id)
  } else if entry.slot.mail.is_empty() or @checkpoints.plan(ticket.id).due is not none {
    // Mail calls off the sleep, but not a checkpoint.
    retry_time = now + entry.back_off(@limits.retry_delay)
    @checkpoints.retry_at(ticket.id, retry_time)
    if entry.slot.mail.is_empty() { @retries.set(ticket.id, retry_time) }
  }

  sleeps = is_saved and (entry.slot.mail.is_empty() or is_room_wanted)
  if sleeps {
    entry.slot.fall_asleep(state)
    @budget.finish_sleep(ticket.id, replace(edit entry.bytes, 0))
  } else {
    @budget.call_off_sleep(entry.bytes)
    entry.slot.give_back(state)
    @checkpoints.set_timer(ticket.id)
  }

  match entry.slot.phase {
    :vacant => {
      @ids.swap_remove(entry.device)
      @vacant.push(ticket.id)
    }
    :waiting => @to_wake.push_back(ticket.id)
    :ready => @ready.push_back(ticket.id)
    :idle => {}
    :loading | :running | :falling_asleep | :checkpointing =>
      panic("a sleep leaves no job under way")
  }

  sleeps
}
