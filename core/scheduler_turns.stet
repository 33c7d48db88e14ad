// Lends actors to workers, with their mail, and takes them back.

part of scheduler

// A worker's job, which is to give an actor its mail.
pub data Delivery<State: Owned, Message: Owned> {
  ticket: Ticket,
  state: State,
  mail: List<Letter<Message>>,
}

// Whether a worker should call `next_delivery`.
pub fn Scheduler.has_delivery(self) -> Bool { not @ready.is_empty() or @has_room_for_cramped() }

fn Scheduler.has_room_for_cramped(self) -> Bool {
  @cramped.first() is some(id) and @budget.has_room_for_turn(id, @entries[id].bytes)
}

// Starts a turn for the next ready actor that there's room for, and reserves that room.
pub fn Scheduler.next_delivery(edit self) -> Delivery<State, Message>? {
  claim every device: Int { @bytes(device) == (old self).bytes(device) }
  claim @held_mail == old @held_mail
  claim if result is none { not @has_delivery() } else { (old self).has_delivery() }

  claim @only_started(old self, result)

  while @has_delivery() {
    invariant every device: Int { @left_alone(old self, device) }

    if take @try_next_in_line() is some(delivery) { return delivery }
  }

  none
}

// Starts the next actor's turn, or else leaves it to wait for a checkpoint or for room.
fn Scheduler.try_next_in_line(edit self) -> Delivery<State, Message>? {
  claim @only_started(old self, result), @kept_unsaved(old self), @kept_bedtimes(old self)
  claim every device: Int {
    @bytes(device) == (old self).bytes(device)
      and @is_stalled(device) == (old self).is_stalled(device)
  }

  was_cramped = @has_room_for_cramped()
  id = try if was_cramped { @cramped.pop_front() } else { @ready.pop_front() }
  edit entry = @entries[id]
  if entry.slot.phase is :checkpointing or @checkpoints.comes_before_turn(id) {
    entry.is_set_aside = true
  } else if @budget.try_grant_turn(id, entry.bytes) {
    return entry.start_turn(id, edit @checkpoints)
  } else if id == @budget.standby.id {
    // The cap is too small to keep its room. If that's raised, it may be the only one that can run.
    @cramped.push_front(id)
  } else {
    @cramped.push_back(id)
  }

  none
}

fn Entry.start_turn(edit self, id: u32, edit checkpoints: Checkpoints) -> Delivery<State, Message> {
  left = checkpoints.start_turn(id, @slot.mail.size)
  (state, mail) = @slot.start_turn(left)
  @letters_in_turn = mail.size
  if @last_message is :unread and not has_message(@slot.mail) { @last_message = :in_turn }

  Delivery { ticket: Ticket { id, device: @device }, state, mail }
}

// Takes back a turn that a worker never began. It goes to the front of the line, with its mail.
pub fn Scheduler.put_back_delivery(edit self, take delivery: Delivery<State, Message>) {
  spec device = old delivery.ticket.device

  require @is_for_its_device(delivery.ticket)
  require @entries[delivery.ticket.id].letters_in_turn == delivery.mail.size
  claim (old self).phase(device) is :running and @phase(device) is :ready
  claim identical(@state(device), some(old delivery.state))
  claim identical(@mail(device), old delivery.mail + (old self).mail(device))
  claim @bytes(device) == (old self).bytes(device), @only_changed(old self, device)

  Delivery { ticket, state, mail } = take delivery
  edit entry = @entries[ticket.id]
  entry.settle(ticket.id, edit @budget, entry.bytes)
  @checkpoints.put_back_turn(ticket.id, replace(edit entry.letters_in_turn, 0))
  if entry.last_message is :in_turn or has_message(mail) { entry.last_message = :unread }
  entry.slot.put_back(state, mail)
  @checkpoints.set_timer(ticket.id)
  @ready.push_front(ticket.id)
}

// Takes an actor back from a worker. It sleeps at `bedtime`, unless it gets mail first or its
// memory is needed sooner.
pub fn Scheduler.finish_delivery(
  edit self,
  take ticket: Ticket,
  take state: State,
  bytes: Size,
  ended: Moment,
  bedtime: Moment,
) {
  spec device = old ticket.device

  require @is_for_its_device(ticket), @entries[ticket.id].slot.phase is :running
  claim (old self).phase(device) is :running and identical(@state(device), some(old state))
  claim if @mail(device).is_empty() { @bedtime(device) == bedtime }

  // The turn's checkpoint is due within the interval, and one that was due sooner isn't put off.
  claim @has_unsaved_turn(device) and @plan(device).retry_time == (old self).plan(device).retry_time
  claim if @limits.checkpoint_interval is some(interval) {
    @plan(device).is_due_by(ended + interval)
  }

  claim if (old self).plan(device).due is some(due) { @plan(device).is_due_by(due) }
  claim @plan(device).first_flush() == (old self).plan(device).first_flush()
  claim @took_size(old self, device, bytes)
  claim identical(@mail(device), (old self).mail(device)), @only_changed(old self, device)

  edit entry = @entries[ticket.id]
  entry.settle(ticket.id, edit @budget, bytes)
  @held_mail -= replace(edit entry.letters_in_turn, 0)
  entry.slot.give_back(state)
  entry.has_unsaved_turn = true
  entry.bedtime = bedtime
  if entry.last_message is :in_turn { entry.last_message = :handled }
  @checkpoints.end_turn(ticket.id, ended)
  @checkpoints.set_timer(ticket.id)
  if entry.slot.phase is :ready {
    @ready.push_back(ticket.id)
  } else {
    @bedtimes.set(ticket.id, bedtime)
  }
}
