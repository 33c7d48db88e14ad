// Sets reminders, and turns them into mail when they come due.

part of scheduler

pub fn Scheduler.remind(edit self, reminder: Reminder) {
  claim @only_moved(old self, (reminder.device, reminder.name), reminder.due)
  claim every device: Int { @left_alone(old self, device) }

  @reminders.set(reminder)
}

// Moves or cancels reminders, by name, for the actor whose turn is ending. If an old one came due
// during that turn, the actor mustn't get it.
pub fn Scheduler.change_reminders(edit self, ticket: Ticket, changes: Map<Int, Moment?>) {
  require @is_for_its_device(ticket)
  claim identical(
    @mail(ticket.device),
    (old self).mail(ticket.device)
      .filter(letter => not (letter is :reminder(name) and changes.has(name))),
  )
  claim every key: (Int, Int) {
    if key.0 == ticket.device and changes.get(key.1) is some(due) {
      @reminders.due(key) == due
    } else {
      @reminders.due(key) == (old self).reminders.due(key)
    }
  }

  claim @phase(ticket.device) is :running, @only_changed(old self, ticket.device)

  edit entry = @entries[ticket.id]
  letters_before = entry.slot.mail.size
  if edit @checkpoints.plans.get(ticket.id) is some(plan) {
    early = entry.slot.mail[..plan.early_letters]
    plan.early_letters -= early.count(letter => letter is :reminder(name) and changes.has(name))
  }

  entry.slot.withdraw(letter => letter is :reminder(name) and changes.has(name))
  @held_mail -= letters_before - entry.slot.mail.size
  for name, due in changes {
    invariant every key: (Int, Int) {
      if key.0 == ticket.device and not _rest.has(key.1) and changes.get(key.1) is some(changed) {
        @reminders.due(key) == changed
      } else {
        @reminders.due(key) == (old self).reminders.due(key)
      }
    }

    if due is some(time) {
      @reminders.set(Reminder { device: ticket.device, name, due: time })
    } else {
      @reminders.cancel(ticket.device, name)
    }
  }
}

// Turns the reminders that are due into mail, which wakes a sleeper as any other does. Those that
// there's no room for stay where they are, and are late.
pub fn Scheduler.fire_reminders(edit self, now: Moment) {
  claim every key: (Int, Int) { @kept_or_fired(old self, key, now) }
  claim every device: Int { @only_got_reminders(old self, device) }

  // One that's due is only left if there's no room for it, or the scheduler is closing.
  claim every key: (Int, Int) {
    if @reminders.due(key) is some(due) { due > now or @is_closing or @held_mail == @limits.mail }
  }

  while @can_fire() and @reminders.pop_due(now) is some(reminder) {
    invariant every key: (Int, Int) { @kept_or_fired(old self, key, now) }
    invariant every device: Int { @only_got_reminders(old self, device) }
    invariant @kept_bedtimes(old self), @kept_unsaved(old self)

    @enqueue(reminder.device, :reminder(reminder.name))
  }
}

fn Scheduler.can_fire(self) -> Bool { not @is_closing and @mail_room() > 0 }

// When `fire_reminders` will next have something to do, if nothing else changes.
pub fn Scheduler.next_reminder_time(self) -> Moment? {
  if @can_fire() { @reminders.next_due() } else { none }
}

// Returns the names of the reminders in a device's mailbox, in order.
pub fn Scheduler.reminders_in_mail(self, device: Int) -> List<Int> {
  id = @ids.get(device) else return []
  @entries[id].slot.mail.filter_map(letter => if letter is :reminder(name) {
    some(name)
  } else {
    none
  })
}
