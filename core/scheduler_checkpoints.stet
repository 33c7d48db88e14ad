// Lends actors out for checkpoints, and takes them back. One that has mail keeps its place in line
// meanwhile, and is set aside if it gets to the front too soon.

part of scheduler

// Passes over the actors that are next for a checkpoint, as long as they're in a turn.
fn Scheduler.miss_running(edit self, now: Moment) {
  claim identical(self, Scheduler { ..old self, checkpoints: @checkpoints })
  claim @checkpoints.has_plans_of(old @checkpoints)
  claim if @checkpoints.first_due(now) is some(id) {
    @phase_at(id) is :ready | :idle
      and (old @checkpoints).plan(id).time() is some(time)
      and time <= now
  }

  while @checkpoints.first_due(now) is some(id) and @entries[id].slot.phase is :running {
    invariant @checkpoints.has_plans_of(old @checkpoints)

    @checkpoints.miss(id)
  }
}

// Sleep saves an actor too, so such a one needs no checkpoint first.
fn Scheduler.is_due_to_sleep(self, id: u32, now: Moment) -> Bool {
  if @entries[id].slot.phase is not :idle { return false }
  bedtime = @bedtimes.due(id) else return true
  bedtime <= now or @is_closing
}

fn Scheduler.start_checkpoint(edit self, id: u32) -> Errand<State> {
  proved require @phase_at(id) is :ready or @bedtimes.due(id) is not none
  claim result is :checkpoint(ticket, _) and ticket.id == id
  claim @only_began(old self, result)

  @bedtimes.cancel(id)
  @checkpoints.timers.cancel(id)
  state = @entries[id].slot.start_checkpoint()
  :checkpoint(@ticket(id), state)
}

pub fn Scheduler.is_for_checkpoint(self, ticket: Ticket) -> Bool {
  @entries[ticket.id].slot.phase is :checkpointing
}

// Takes an actor back from a checkpoint. It stays awake, whether or not that worked.
pub fn Scheduler.finish_checkpoint(
  edit self,
  take ticket: Ticket,
  take state: State,
  is_saved: Bool,
  now: Moment,
) {
  spec device = old ticket.device

  require @is_for_its_device(ticket), @is_for_checkpoint(ticket)
  claim identical(@state(device), some(old state)), @bytes(device) == (old self).bytes(device)
  claim @took_save(old self, device, is_saved)
  claim identical(@mail(device), (old self).mail(device)), @only_changed(old self, device)

  if is_saved { @note_saved(ticket.id) } else { @put_off_saves(ticket.id, now) }
  @resume(ticket.id, state)
}

// Has an actor go on from where its checkpoint found it.
fn Scheduler.resume(edit self, id: u32, take state: State) {
  proved require @phase_at(id) is :checkpointing

  edit entry = @entries[id]
  entry.slot.give_back(state)
  @checkpoints.set_timer(id)
  if entry.slot.phase is :idle { @bedtimes.set(id, entry.bedtime) }
  if replace(edit entry.is_set_aside, false) { @ready.push_front(id) }
}
