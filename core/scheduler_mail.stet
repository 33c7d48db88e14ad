// Takes in letters, and gives a sleeper an entry when it gets its first.

part of scheduler

// A message and when it arrived, or the name of a reminder that has come due.
pub type Letter<Message: Owned> = message(Message, Moment) | reminder(Int)

fn has_message<Message: Owned>(mail: [Letter<Message>]) -> Bool {
  mail.any(letter => letter is :message(_, _))
}

// How many more letters can be held.
pub fn Scheduler.mail_room(self) -> Size { @limits.mail - @held_mail }

pub fn Scheduler.post(edit self, device: Int, take message: Message, now: Moment) {
  require not @is_closing, @mail_room() > 0
  claim @only_got(old self, device, :message(old message, now)), @only_changed(old self, device)

  @enqueue(device, :message(message, now))
}

// Posts a reminder that fired in an earlier run. It's mail already, so a close doesn't stop it.
pub fn Scheduler.post_reminder(edit self, device: Int, name: Int) {
  require @mail_room() > 0
  claim @only_got(old self, device, :reminder(name)), @only_changed(old self, device)

  @enqueue(device, :reminder(name))
}

fn Scheduler.enqueue(edit self, device: Int, take letter: Letter<Message>) {
  proved require @held_mail < @limits.mail
  claim @only_got(old self, device, old letter), @only_changed(old self, device)

  @held_mail += 1
  id = @ids.get(device) else {
    unused = @vacant.pop() else {
      @entries.push(Entry { device, slot: Slot.new() })
      u32(@entries.size - 1)
    }

    @entries[unused].device = device
    @ids[device] = unused
    unused
  }

  edit entry = @entries[id]
  if entry.is_stalled { @stalled_mail += 1 }
  if letter is :message(_, _) { entry.last_message = :unread }
  phase = entry.slot.phase
  entry.slot.post(letter)
  match phase {
    :vacant => @to_wake.push_back(id)
    :idle => {
      @bedtimes.cancel(id)
      @retries.cancel(id)
      @ready.push_back(id)
    }
    :checkpointing => if entry.slot.mail.size == 1 { @ready.push_back(id) }
    // It's already in a queue, or the end of its job will find the mail.
    :waiting | :loading | :ready | :running | :falling_asleep => {}
  }
}
