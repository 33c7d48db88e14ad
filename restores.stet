// How reminders get into saves, and back out of them after a restart. With `stores_reminders` off,
// there's no ledger, and none of this does anything.

part of dormant

// A caller that's stopped during a read, as by a panic in its request, can't say so. Whatever is
// waiting for that read looks again this often.
const reader_check_time = 1s

type ReadStep = skip | read | wait(tasks.Notify)

// Gives effect to these devices' stored reminders, without waking or saving an actor. It skips
// those that were never saved, and those whose bytes this run has read already. It returns the
// devices that it couldn't read, with the reasons, and can be called again for them.
//
// It calls the storage itself, for one device at a time, so to go faster, give several tasks a part
// of the list each. It fails with `:closed` once a close has begun, even partway through.
pub fn restore<A: Actor>(runtime: port Runtime<A>, devices: [Int]) -> Map<Int, Text> fails Refusal
    uses tasks, Storage {
  runtime.check_open()
  var failed = Map<Int, Text>()
  for device in devices {
    if not failed.has(device) and restore_device(runtime, device) is some(reason) {
      failed[device] = reason
    }
  }

  failed
}

// Returns the reason if the device couldn't be read.
fn restore_device<A: Actor>(runtime: port Runtime<A>, device: Int) -> Text? {
  while not tasks.is_canceled() and tasks.yield_now() {
    match runtime.begin_read(device) {
      :skip => return none
      :read => return runtime.finish_read(device, fetch(device))
      :wait(key) => _ = key.wait(reader_check_time)
    }
  }

  "the restore was canceled"
}

internal fn Runtime.check_open(self) fails Refusal {
  if @scheduler.is_closing { fail :closed }
}

// A storage needn't take two calls for one device at once, so a read and a load wait for each
// other. No save can be under way, since the device would have been read when it woke.
internal fn Runtime.begin_read(edit self, device: Int) -> ReadStep fails Refusal uses tasks {
  @check_open()
  if not (@ledger is some(ledger) and not ledger.has_read(device)) { return :skip }
  if @is_being_read(device) or @scheduler.is_loading(device) {
    key = @read_ended else tasks.Notify.new()
    @read_ended = key
    return :wait(key)
  }

  @readers[device] = tasks.current_unit()
  :read
}

fn Runtime.is_being_read(self, device: Int) -> Bool {
  @readers.get(device) is some(reader) and not reader.has_ended()
}

internal fn Runtime.finish_read(edit self, device: Int, fetched: Fetched) -> Text? fails Refusal
    uses tasks, Clock {
  @readers.swap_remove(device)

  // A close may have given its reminders already.
  if not @scheduler.is_closing and fetched is :found(record) { @take_in(device, record.reminders) }
  @post_stored_letters()
  now = @catch_up()
  @end_waits_for_reads(now)
  @ring(now)
  @check_open()
  match fetched {
    :found(_) | :missing => none
    :unavailable(reason) | :unreadable(reason) => reason
  }
}

// Returns the scheduler's next errand, after holding back any loads of devices that are being read.
fn Runtime.next_errand(edit self, now: Moment) -> LoaderJob<A>? {
  loop {
    errand = try @scheduler.next_errand(now)
    if not (errand is :load(ticket) and @is_being_read(ticket.device)) { return errand }
    @held_loads.push(errand)
  }
}

// Lets the loads and the restores go on that were waiting for a read or a load that has ended.
fn Runtime.end_waits_for_reads(edit self, now: Moment) {
  if @read_ended.take() is some(key) { key.wake_all() }
  for index in reverse 0..@held_loads.size {
    if not @is_being_read(@held_loads[index].ticket().device) {
      @scheduler.put_back_errand(@held_loads.swap_remove(index), now)
    }
  }
}

// Gives effect to the reminders in bytes that have just been read.
fn Runtime.take_in(edit self, device: Int, found: [StoredReminder]) {
  edit ledger = @ledger else return
  for reminder in ledger.take_in(device, found) { @scheduler.remind(reminder) }
}

// Makes letters of the stored reminders that had fired, as far as there's room. Every call that
// reads bytes or makes room does this, so none is left over when the mail runs out.
fn Runtime.post_stored_letters(edit self) {
  edit ledger = @ledger else return
  while @scheduler.mail_room() > 0 and ledger.pop_letter() is some((device, name)) {
    @scheduler.post_reminder(device, name)
  }
}

// Returns the reminders for each of these errands that saves. It's called under the same lock as
// their actors were taken, so that both are from one point between turns.
fn Runtime.reminders_to_save(
  edit self,
  errands: Deque<LoaderJob<A>>,
) -> Map<Int, List<StoredReminder>> {
  var owed = Map<Int, List<StoredReminder>>()
  edit ledger = @ledger else return owed
  for errand in errands {
    if errand is :sleep(Ticket { device, .. }, _) | :checkpoint(Ticket { device, .. }, _) {
      owed[device] =
        ledger.list_for_save(device, @scheduler.reminders_in_mail(device), @scheduler.reminders)
    }
  }

  owed
}
