// Lends actors out for checkpoints, and takes them back. One that has mail keeps its place in line
// meanwhile, and is set aside if it gets to the front too soon.

part of scheduler

fn Scheduler.next_checkpoint(edit self, now: Moment) -> Errand<State>? {
  while @checkpoints.timers.first() is some((id, due)) and due <= now {
    if @entries[id].slot.phase is not :running {
      return if @is_due_to_sleep(id, now) { @start_sleep(id) } else { @start_checkpoint(id) }
    }

    @checkpoints.miss(id)
  }

  none
}

// Sleep saves an actor too. If checkpoints went first, they could keep one awake without end.
fn Scheduler.is_due_to_sleep(self, id: u32, now: Moment) -> Bool {
  if @entries[id].slot.phase is not :idle { return false }
  bedtime = @bedtimes.due(id) else return true
  bedtime <= now or @is_closing or @next_sleeper(now) == id
}

fn Scheduler.start_checkpoint(edit self, id: u32) -> Errand<State> {
  if @bedtimes.due(id) is some(bedtime) { @paused_bedtimes[id] = bedtime }
  @bedtimes.cancel(id)
  @checkpoints.timers.cancel(id)
  state = @entries[id].slot.start_checkpoint()
  :checkpoint(@ticket(id), state)
}

pub fn Scheduler.is_for_checkpoint(self, ticket: Ticket) -> Bool {
  @entries[ticket.id].slot.phase is :checkpointing
}

// Takes an actor back from a checkpoint. It stays awake, whether or not that worked.
pub fn Scheduler.finish_checkpoint(
  edit self,
  take ticket: Ticket,
  take state: State,
  is_saved: Bool,
  now: Moment,
) {
  require @is_for_its_device(ticket), @is_for_checkpoint(ticket)

  edit entry = @entries[ticket.id]
  if is_saved {
    entry.note_saved()
    @checkpoints.note_saved(ticket.id)
  } else {
    @checkpoints.retry_at(ticket.id, now + entry.back_off(@limits.retry_delay))
  }

  @resume(ticket.id, state)
}

// Has an actor go on from where its checkpoint found it.
fn Scheduler.resume(edit self, id: u32, take state: State) {
  edit entry = @entries[id]
  entry.slot.give_back(state)
  @checkpoints.set_timer(id)
  if @paused_bedtimes.swap_remove(id) is some(bedtime) { @bedtimes.set(id, bedtime) }
  if replace(edit entry.is_set_aside, false) { @ready.push_front(id) }
}

// Returns whether an actor that has just left the line has to wait for a checkpoint.
fn Entry.try_set_aside(edit self, id: u32, checkpoints: Checkpoints) -> Bool {
  @is_set_aside = @slot.phase is :checkpointing or checkpoints.comes_before_turn(id)
  @is_set_aside
}
