// What the tests know about the layout of a stored record. It shares nothing with records.stet, so
// that they notice if that changes.

// A record ends with the device's rhythm, and then a byte that says which layout it has.
const rhythm_size = 16
const trailer_size = rhythm_size + 1

// In this one, the reminders and then their count come just before the rhythm.
const layout_with_reminders = 2
const reminder_size = 16
const count_size = 8

// Returns the part of a record that its actor's `pack` wrote, or none if the rest isn't all there.
pub fn packed_state(record: [u8]) -> [u8]? {
  end = record.size - trailer_size
  if record.last() != layout_with_reminders { return record.slice(0, end) }
  count = try Size.of(try record.le64(end - count_size))
  record.slice(0, end - count_size - count * reminder_size)
}
