// What a run has to know to save reminders with their actors, and to take stored ones in just once.

import sorted { SortedMap }
import ./reminders { Reminder, Reminders }
import ./stored { StoredReminder }

pub type Ledger {
  // The devices whose bytes have been read. From then on, this run knows better than the storage.
  read_devices: Set<Int> = Set(),
  // Each device and name that has been set, in order so that a save can find its device's. One
  // stays after it has fired, until a save. So for a device that hasn't been read, these are all of
  // the names whose stored reminders have been replaced.
  names: SortedMap<(Int, Int), ()> = SortedMap.new(),
  // The names of each device's stored reminders that had fired, until there's room in the mail.
  letters: Map<Int, Deque<Int>> = Map(),
}
  claim every method {
    every device: Int { @has_read(device) or not (old self).has_read(device) }
  }

pub fn Ledger.new() -> Ledger { Ledger {} }

pub fn Ledger.has_read(self, device: Int) -> Bool { @read_devices.has(device) }

pub fn Ledger.note_set(edit self, device: Int, name: Int) { _ = @names.put((device, name), ()) }

// Notes the reminders that an actor has set, moved or canceled in a turn.
pub fn Ledger.note_changes(edit self, device: Int, changes: Map<Int, Moment?>) {
  for name, due in changes {
    if due is not none { @note_set(device, name) }
  }

  if edit @letters.get(device) is some(names) { names.retain(name => not changes.has(name)) }
}

// Takes in what a device's bytes hold, and returns the reminders to set.
pub fn Ledger.take_in(edit self, device: Int, found: [StoredReminder]) -> List<Reminder> {
  // Nothing comes back a second time, or once this run has set a reminder with its name.
  claim @has_read(device)
  claim if (old self).has_read(device) { result.is_empty() and identical(@letters, old @letters) }
  claim every reminder in result {
    reminder.device == device
      and found.has(StoredReminder { name: reminder.name, due: reminder.due })
      and not (old @names).has((device, reminder.name))
  }

  if not @read_devices.add(device) { return [] }
  var timed = List<Reminder>()
  for StoredReminder { name, due } in found {
    if @names.has((device, name)) { continue }
    if due is some(time) {
      timed.push(Reminder { device, name, due: time })
    } else {
      @letters.get_or_insert(device, Deque()).push_back(name)
    }
  }

  for reminder in timed { @note_set(device, reminder.name) }
  timed
}

// Returns the device and the name of a reminder that's waiting for room in the mail.
pub fn Ledger.pop_letter(edit self) -> (Int, Int)? {
  while not @letters.is_empty() {
    device = @letters.key_at(0)
    if @letters[device].pop_front() is some(name) { return (device, name) }
    @letters.swap_remove(device)
  }

  none
}

// Returns the reminders that a device hasn't had, given the names of those in its mailbox.
pub fn Ledger.list_for_save(
  edit self,
  device: Int,
  in_mail: [Int],
  unfired: Reminders,
) -> List<StoredReminder> {
  require @has_read(device)
  claim result.size >= in_mail.size
  claim every index, name in in_mail { result[index] == StoredReminder { name, due: none } }
  claim every kept in result {
    kept.due is none or kept.due == unfired.due((device, kept.name))
  }

  var owed = in_mail.map(name => StoredReminder { name, due: none })
  if @letters.get(device) is some(waiting) {
    for name in waiting { owed.push(StoredReminder { name, due: none }) }
  }

  for name in @names_of(device) {
    if unfired.time_of(device, name) is some(due) {
      owed.push(StoredReminder { name, due })
    } else {
      _ = @names.remove((device, name))
    }
  }

  owed
}

fn Ledger.names_of(self, device: Int) -> List<Int> {
  @names.iter()
    .at_least((device, Int.min_value()))
    .at_most((device, Int.max_value()))
    .map((key, _) => key.1)
}
