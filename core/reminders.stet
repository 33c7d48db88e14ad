// The reminders that aren't yet in a mailbox. They're kept apart from the actors, so that they go
// on while an actor sleeps, at about 50 bytes each.

import ./timers { Timers }

// A device has at most one reminder with each name.
pub data Reminder { device: Int, name: Int, due: Moment }

// A reminder's position in `keys` is its id in `timers`.
pub type Reminders { keys: Map<(Int, Int), ()> = Map(), timers: Timers = Timers.new() }
  claim every id: u32 { (@timers.due(id) is not none) == (id < @keys.size) }

pub fn Reminders.new() -> Reminders {
  claim every key: (Int, Int) { result.due(key) is none }

  Reminders {}
}

// When a reminder is due, if it's set.
pub spec fn Reminders.due(self, key: (Int, Int)) -> Moment? {
  @timers.due(try u32.of(try @keys.position(key)))
}

pub fn Reminders.count(self) -> Size { @keys.size }

pub fn Reminders.time_of(self, device: Int, name: Int) -> Moment? {
  claim result == @due((device, name))

  @timers.due(u32(try @keys.position((device, name))))
}

pub fn Reminders.next_due(self) -> Moment? {
  claim every key: (Int, Int) {
    if @due(key) is some(due) { result is some(next) and next <= due }
  }

  @timers.next_due()
}

pub fn Reminders.set(edit self, reminder: Reminder) {
  claim @due((reminder.device, reminder.name)) == reminder.due
  claim every key: (Int, Int) {
    key == (reminder.device, reminder.name) or @due(key) == (old self).due(key)
  }

  id = @keys.position_or_insert((reminder.device, reminder.name), ())
  @timers.set(u32(id), reminder.due)
}

pub fn Reminders.cancel(edit self, device: Int, name: Int) {
  claim @due((device, name)) is none
  claim every key: (Int, Int) { key == (device, name) or @due(key) == (old self).due(key) }

  id = @keys.position((device, name)) else return
  @keys.swap_remove((device, name))
  @timers.cancel(u32(id))

  // The map has moved its last key into the gap.
  if id < @keys.size { @timers.rename(u32(@keys.size), u32(id)) }
}

// Removes the reminder that's due first and returns it, if it's due by `now`.
pub fn Reminders.pop_due(edit self, now: Moment) -> Reminder? {
  // It was set, it isn't early, and it can't come again. No other is lost or moved.
  claim if result is some(Reminder { device, name, due }) {
    (old self).due((device, name)) == due
      and due <= now
      and @due((device, name)) is none
      and every key: (Int, Int) { key == (device, name) or @due(key) == (old self).due(key) }
  } else {
    identical(self, old self) and every key: (Int, Int) {
      if @due(key) is some(due) { due > now }
    }
  }

  (id, due) = try @timers.first()
  if due > now { return none }
  (device, name) = @keys.key_at(id)
  @cancel(device, name)
  Reminder { device, name, due }
}

// Whether a list has each reminder once, with its time, and nothing else.
pub spec fn Reminders.are_listed_in(self, list: [Reminder]) -> Bool {
  list.size == @count()
    and (every reminder in list { @due((reminder.device, reminder.name)) == reminder.due })
    and every key: (Int, Int) {
      if @due(key) is some(due) { list.has(Reminder { device: key.0, name: key.1, due }) }
    }
}

// Returns all of the reminders, in no particular order.
pub fn Reminders.list(self) -> List<Reminder> {
  claim @are_listed_in(result)

  List.filled_by(@keys.size, id => {
    (device, name) = @keys.key_at(id)
    Reminder { device, name, due: @timers.due(u32(id)) else panic("each key has a timer") }
  })
}
