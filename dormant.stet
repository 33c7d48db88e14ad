// Gives each of millions of devices an actor, which is woken when a message arrives and packed
// back into bytes when it goes quiet. README.md has a whole program.

pub module

part jobs, memory_storage

import ./core/rhythm { Rhythm, Stays }
import ./core/scheduler { Letter }

// What the runtime adds to each awake actor's own memory, for its mailbox, timers and rhythm.
pub const bookkeeping_bytes = 256

// A device's private state, and what it does with mail. These are called on the runtime's threads,
// and never two at once for one device.
pub trait Actor: Owned {
  type Message: Owned

  // Returns the state of a device that has never been saved.
  concurrent create(device: Int) -> Self

  concurrent handle(edit self, take message: Self.Message, edit turn: Turn)
  concurrent handle_reminder(edit self, name: Int, edit turn: Turn)

  // Writes the state to `out`, which starts empty. If this fails, the actor stays awake.
  concurrent pack(self, edit out: List<u8>) fails PackError

  // Reads exactly what `pack` wrote. If this fails, the mail is returned in a `Problem`.
  concurrent unpack(bytes: [u8]) -> Self fails PackError

  // How many bytes the state takes while it's awake. This is what the cap counts.
  concurrent memory(self) -> Size
}

// Why a state couldn't be packed or unpacked.
pub data PackError { reason: Text }

// What a handler can know and do, besides change its state. A turn is all the mail that an actor
// had when a worker picked it up, and `now` is when that began.
pub type Turn {
  pub readonly device: Int,
  pub readonly now: Moment,
  reminders: List<ReminderChange> = [],
}

data ReminderChange { name: Int, due: Moment? }

// Has `handle_reminder` called with this name at `due` or soon after, even if the actor is asleep
// by then. It takes the place of any reminder with that name that the actor hasn't had yet.
pub fn Turn.remind(edit self, name: Int, due: Moment) { @change(ReminderChange { name, due }) }

pub fn Turn.cancel_reminder(edit self, name: Int) { @change(ReminderChange { name, due: none }) }

fn Turn.change(edit self, change: ReminderChange) {
  @reminders.retain(earlier => earlier.name != change.name)
  @reminders.push(change)
}

// Where sleeping actors' bytes are kept. Use `memory_storage()`, or provide your own.
//
// Loaders call it from several threads at once, each for a different device. Only one runtime may
// use a storage at a time.
pub port Storage {
  // Returns the version and the bytes that were last saved. Only answer `:missing` for a device
  // that was never saved, since it gets a new actor. After `:unavailable`, the load is tried again.
  load(device: Int) within 30s -> found(Int, List<u8>) | missing | unavailable(Text)

  // Replaces a device's bytes, in full or not at all. If it already has this version or a later
  // one, leave them and answer `:outdated`. That stops a save that timed out, and lands late, from
  // undoing a newer one.
  save(device: Int, version: Int, bytes: [u8]) keeps within 30s
    -> saved | outdated | unavailable(Text)
}
