// Puts idle actors to sleep, at their bedtimes or sooner.

part of scheduler

// When memory is short, the actor that would have slept soonest anyway goes first.
fn Scheduler.next_sleeper(self, now: Moment) -> u32? {
  (id, bedtime) = try @bedtimes.first()
  if bedtime <= now or @should_sleep_early() { id } else { none }
}

fn Scheduler.should_sleep_early(self) -> Bool { @is_closing or @budget.needs_sleep(@waiting()) }

fn Scheduler.start_sleep(edit self, id: u32) -> Errand<State> {
  proved require @phase_at(id) is :idle
  claim result is :sleep(ticket, _) | :release(ticket, _) and ticket.id == id
  claim @only_began(old self, result)

  @rotation.last_sleeper = id
  @bedtimes.cancel(id)
  @retries.cancel(id)
  @checkpoints.timers.cancel(id)
  @budget.start_sleep(@entries[id].bytes)
  state = @entries[id].slot.start_sleep()
  ticket = @ticket(id)
  if @entries[id].has_unsaved_turn { :sleep(ticket, state) } else { :release(ticket, state) }
}

// Takes an actor back from a sleep, and returns whether it's now asleep. If mail came meanwhile, it
// stays up and is spared a load, unless others are waiting for memory. Then it goes to the back of
// their line, or a device that sends more often than a save takes would never let them in. Nor
// would it let a lowered cap come into force.
pub fn Scheduler.finish_sleep(
  edit self,
  take ticket: Ticket,
  take state: State,
  is_saved: Bool,
  now: Moment,
) -> ignorable Bool {
  spec device = old ticket.device

  require @is_for_its_device(ticket), @entries[ticket.id].slot.phase is :falling_asleep
  claim result or @bytes(device) == (old self).bytes(device)
  claim if result { is_saved }
  claim @took_save(old self, device, is_saved)
  claim if is_saved and (old self).mail(device).is_empty() { result }
  claim if (old self).waiting() == 0 and not (old self).mail(device).is_empty() {
    result == (is_saved and (old @budget).lower_cap_needs_sleep(leaving: 0))
  }

  // A sleep that works makes room for whoever is waiting for it.
  claim if is_saved and (old self).has_mail_without_room() {
    @budget.used == old @budget.used - (old self).bytes(device)
  }

  claim if result {
    @phase(device) is :vacant | :waiting
  } else {
    identical(@state(device), some(old state))
  }

  claim identical(@mail(device), (old self).mail(device)), @only_changed(old self, device)

  id = ticket.id
  if not is_saved {
    @fail_sleep(id, state, now)
    return false
  }

  // This is why a sleep makes room for whoever is waiting, even if the actor has mail again.
  prove if @has_mail_without_room() { @budget.needs_sleep_despite_mail(@waiting()) }

  @note_saved(id)
  sleeps = @entries[id].slot.mail.is_empty() or @budget.needs_sleep_despite_mail(@waiting())
  if sleeps { @fall_asleep(id, state) } else { @call_off_sleep(id, state, now) }
  sleeps
}

fn Scheduler.fall_asleep(edit self, id: u32, take state: State) {
  proved require @phase_at(id) is :falling_asleep, not @has_unsaved_turn_at(id)

  edit entry = @entries[id]
  entry.slot.fall_asleep(state)
  @budget.finish_sleep(id, replace(edit entry.bytes, 0))
  if entry.slot.phase is :waiting { return @to_wake.push_back(id) }
  @ids.swap_remove(entry.device)
  @vacant.push(id)
}

// Keeps an actor awake. It goes in line for a turn if it has mail, and otherwise has its bedtime.
fn Scheduler.call_off_sleep(edit self, id: u32, take state: State, now: Moment) {
  proved require @phase_at(id) is :falling_asleep

  edit entry = @entries[id]
  entry.stay_awake(state, edit @budget)
  @checkpoints.set_timer(id)
  if entry.slot.phase is :ready { return @ready.push_back(id) }
  @bedtimes.set(id, entry.renew_bedtime(now))
}

// Has an actor wait to try again. Mail calls off the sleep instead, but not a checkpoint's wait.
fn Scheduler.fail_sleep(edit self, id: u32, take state: State, now: Moment) {
  proved require @phase_at(id) is :falling_asleep

  if not @entries[id].slot.mail.is_empty() {
    if @checkpoints.plan(id).due is not none { @put_off_saves(id, now) }
    return @call_off_sleep(id, state, now)
  }

  retry_time = @put_off_saves(id, now)
  @entries[id].stay_awake(state, edit @budget)
  @checkpoints.set_timer(id)
  @retries.set(id, retry_time)
}

fn Entry.stay_awake(edit self, take state: State, edit budget: Budget) {
  budget.call_off_sleep(@bytes)
  @slot.give_back(state)
}

// Returns the bedtime of an actor that may sleep again. If that has passed, it's due after the
// others that already are.
fn Entry.renew_bedtime(edit self, now: Moment) -> Moment {
  @bedtime = max(@bedtime, now)
  @bedtime
}
