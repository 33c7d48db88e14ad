// Reminders as a device's saved bytes hold them.

pub const packed_size = 16

// `due` is none if it had fired, and was still in the mail.
pub data StoredReminder { name: Int, due: Moment? }

// No Moment has this number.
const fired = Int.min_value()

pub fn pack(reminders: [StoredReminder], edit out: List<u8>) {
  claim out.starts_with(old out) and holds(out[old out.size..], reminders)

  for index, reminder in reminders {
    invariant out.starts_with(old out) and holds(out[old out.size..], reminders[..index])

    out.put_le_i64(reminder.name)
    out.put_le_i64(if reminder.due is some(due) { due.micros() } else { fired })
  }
}

pub fn unpack(bytes: [u8]) -> List<StoredReminder>? {
  claim if result is some(reminders) {
    reminders.size == bytes.size / packed_size
      and every index, reminder in reminders { unpack_at(bytes, index) == reminder }
  } else {
    any index in 0..bytes.size / packed_size { unpack_at(bytes, index) is none }
  }

  var reminders = List<StoredReminder>()
  for index in 0..bytes.size / packed_size { reminders.push(try unpack_at(bytes, index)) }
  reminders
}

fn unpack_at(bytes: [u8], index: Size) -> StoredReminder? {
  name = Int.wrap(try bytes.le64(index * packed_size))
  micros = Int.wrap(try bytes.le64(index * packed_size + 8))
  if micros == fired { return StoredReminder { name, due: none } }
  StoredReminder { name, due: try Moment.checked_from_micros(micros) }
}

spec fn holds(bytes: [u8], reminders: [StoredReminder]) -> Bool {
  bytes.size == reminders.size * packed_size
    and every index, reminder in reminders { unpack_at(bytes, index) == reminder }
}
