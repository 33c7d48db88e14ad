// Reminders as a device's saved bytes hold them.

pub const packed_size = 16

// `due` is none if it had fired, and was still in the mail.
pub data StoredReminder { name: Int, due: Moment? }

// No Moment has this number.
const fired = Int.min_value()

pub fn pack(reminders: [StoredReminder], edit out: List<u8>) {
  for reminder in reminders {
    out.put_le_i64(reminder.name)
    out.put_le_i64(if reminder.due is some(due) { due.micros() } else { fired })
  }
}

pub fn unpack(bytes: [u8]) -> List<StoredReminder>? {
  var reminders = List<StoredReminder>()
  for index in 0..bytes.size / packed_size { reminders.push(try unpack_at(bytes, index)) }
  reminders
}

fn unpack_at(bytes: [u8], index: Size) -> StoredReminder? {
  name = Int.wrap(try bytes.le64(index * packed_size))
  micros = Int.wrap(try bytes.le64(index * packed_size + 8))
  if micros == fired { return StoredReminder { name, due: none } }
  StoredReminder { name, due: try Moment.checked_from_micros(micros) }
}
