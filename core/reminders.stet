// The reminders that aren't yet in a mailbox. They're kept apart from the actors, so that they go
// on while an actor sleeps, at about 50 bytes each.

import ./timers { Timers }

// A device has at most one reminder with each name.
pub data Reminder { device: Int, name: Int, due: Moment }

// A reminder's position in `keys` is its id in `timers`.
pub type Reminders { keys: Map<(Int, Int), ()> = Map(), timers: Timers = Timers.new() }

pub fn Reminders.new() -> Reminders { Reminders {} }

pub fn Reminders.count(self) -> Size { @keys.size }

pub fn Reminders.next_due(self) -> Moment? { @timers.next_due() }

pub fn Reminders.set(edit self, reminder: Reminder) {
  id = @keys.position_or_insert((reminder.device, reminder.name), ())
  @timers.set(u32(id), reminder.due)
}

pub fn Reminders.cancel(edit self, device: Int, name: Int) {
  id = @keys.position((device, name)) else return
  @keys.swap_remove((device, name))
  @timers.cancel(u32(id))

  // The map has moved its last key into the gap.
  if id < @keys.size { @timers.rename(u32(@keys.size), u32(id)) }
}

// Removes the reminder that's due first and returns it, if it's due by `now`.
pub fn Reminders.pop_due(edit self, now: Moment) -> Reminder? {
  (id, due) = try @timers.first()
  if due > now { return none }
  (device, name) = @keys.key_at(id)
  @cancel(device, name)
  Reminder { device, name, due }
}

// Returns all of the reminders, in no particular order.
pub fn Reminders.list(self) -> List<Reminder> {
  List.filled_by(@keys.size, id => {
    (device, name) = @keys.key_at(id)
    Reminder { device, name, due: @timers.due(u32(id)) else panic("each key has a timer") }
  })
}
