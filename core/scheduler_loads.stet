// Wakes the sleepers that have mail, and holds or returns that mail if a load fails.

part of scheduler

pub fn Scheduler.is_loading(self, device: Int) -> Bool {
  claim result == (@phase(device) is :loading)

  @ids.get(device) is some(id) and @entries[id].slot.phase is :loading
}

// Actors that are already awake get room first.
fn Scheduler.can_load(self) -> Bool {
  @to_wake.first() is some(id) and @cramped.is_empty() and @budget.has_room_for_load(id, @queues())
}

fn Scheduler.next_load(edit self) -> Errand<State>? {
  claim if result is some(errand) {
    errand is :load(_) and @only_began(old self, errand)
  } else {
    identical(self, old self) and not @can_load()
  }

  id = try @to_wake.first()
  if not (@cramped.is_empty() and @budget.try_grant_load(id, @queues())) { return none }
  @to_wake.pop_front()
  @entries[id].slot.start_load()
  :load(@ticket(id))
}

pub fn Scheduler.finish_load(edit self, take ticket: Ticket, take state: State, bytes: Size) {
  spec device = old ticket.device

  require @is_for_its_device(ticket)
  claim (old self).phase(device) is :loading and identical(@state(device), some(old state))
  claim @took_size(old self, device, bytes), not @is_stalled(device)
  claim identical(@mail(device), (old self).mail(device)), @only_changed(old self, device)

  edit entry = @entries[ticket.id]
  entry.settle(ticket.id, edit @budget, bytes)
  entry.slot.finish_load(state)
  entry.forget_failed_loads(edit @stalled_mail)
  @ready.push_back(ticket.id)
}

// Holds the device's mail, and tries the load again later. But if that would leave the stalled mail
// over its limit, it gives up, and returns this device's.
pub fn Scheduler.fail_load(edit self, take ticket: Ticket, now: Moment) -> List<Letter<Message>>? {
  spec device = old ticket.device

  require @is_for_its_device(ticket), @entries[ticket.id].slot.phase is :loading
  claim (old self).phase(device) is :loading, @only_changed(old self, device)
  claim (result is not none)
    == (@limits.stalled_mail is some(limit) and (old self).stalled_mail_with(device) > limit)

  claim if result is some(mail) {
    identical(mail, (old self).mail(device)) and @phase(device) is :vacant
  } else {
    identical(@mail(device), (old self).mail(device))
      and @phase(device) is :waiting
      and @is_stalled(device)
  }

  edit entry = @entries[ticket.id]
  if not entry.is_stalled { @stalled_mail += entry.slot.mail.size }
  entry.is_stalled = true
  if @limits.stalled_mail is some(limit) and @stalled_mail > limit { return @abandon_load(ticket) }
  entry.settle(ticket.id, edit @budget, 0)
  entry.slot.fail_load()
  @retries.set(ticket.id, now + entry.back_off(@limits.retry_delay))
  none
}

// Ends a load that won't be tried again, and returns the mail that it was for.
pub fn Scheduler.abandon_load(edit self, take ticket: Ticket) -> List<Letter<Message>> {
  spec device = old ticket.device

  require @is_for_its_device(ticket)
  claim (old self).phase(device) is :loading and @phase(device) is :vacant
  claim identical(result, (old self).mail(device)), @only_changed(old self, device)

  edit entry = @entries[ticket.id]
  entry.settle(ticket.id, edit @budget, 0)
  entry.forget_failed_loads(edit @stalled_mail)
  mail = entry.slot.abandon_load()
  entry.last_message = :saved
  @checkpoints.plans.swap_remove(ticket.id)
  @held_mail -= mail.size
  @ids.swap_remove(entry.device)
  @vacant.push(ticket.id)
  mail
}

fn Entry.forget_failed_loads(edit self, edit stalled_mail: Size) {
  if @is_stalled { stalled_mail -= @slot.mail.size }
  @is_stalled = false
  @doublings = 0
}
