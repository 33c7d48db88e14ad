// How reminders get into saves, and back out of them after a restart. With `stores_reminders` off,
// there's no ledger, and none of this does anything.

part of dormant

// Gives effect to the reminders in bytes that have just been read.
fn Runtime.take_in(edit self, device: Int, found: [StoredReminder]) {
  edit ledger = @ledger else return
  for reminder in ledger.take_in(device, found) { @scheduler.remind(reminder) }
}

// Makes letters of the stored reminders that had fired, as far as there's room. Every call that
// reads bytes or makes room does this, so none is left over when the mail runs out.
fn Runtime.post_stored_letters(edit self) {
  edit ledger = @ledger else return
  while @scheduler.mail_room() > 0 and ledger.pop_letter() is some((device, name)) {
    @scheduler.post_reminder(device, name)
  }
}

// Returns the reminders for each of these errands that saves. It's called under the same lock as
// their actors were taken, so that both are from one point between turns.
fn Runtime.reminders_to_save(
  edit self,
  errands: Deque<Errand<Box<Awake<A>>>>,
) -> Map<Int, List<StoredReminder>> {
  var owed = Map<Int, List<StoredReminder>>()
  edit ledger = @ledger else return owed
  for errand in errands {
    if errand is :save(Ticket { device, .. }, _) | :checkpoint(Ticket { device, .. }, _) {
      owed[device] =
        ledger.list_for_save(device, @scheduler.reminders_in_mail(device), @scheduler.reminders)
    }
  }

  owed
}
