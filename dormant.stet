// Gives each of millions of devices an actor, which is woken when a message arrives and packed
// back into bytes when it goes quiet. README.md has a whole program.

pub module

part batches, flushes, jobs, memory_storage, records, restores, runtime, threads

import tasks
import ./core/arrears { Arrears }
import ./core/ledger { Ledger }
import ./core/reminders
import ./core/rhythm { Rhythm, Stays }
import ./core/scheduler { Delivery, Errand, Limits, Scheduler, Ticket }
import ./core/shelves { Item, Shelf, header_size }
import ./core/stored { StoredReminder }

// What the runtime adds to each awake actor's own memory, for its mailbox, timers and rhythm.
pub const bookkeeping_bytes = 256

pub data Settings {
  // The cap on all awake actors' `memory()`, with `bookkeeping_bytes` more for each. `set_cap`
  // changes it while the runtime is running. Unless it has room for four of the largest, one actor
  // that can't be saved, or always has mail, can stop the others' mail.
  max_awake_bytes: Size,
  // The most that one actor's `memory()` can be. This much is reserved during each load and turn.
  max_actor_bytes: Size,
  // A quiet actor stays up for a time between these, which its device's rhythm decides. Set the
  // longest to how much idle time in memory you'd spend to avoid one wake.
  shortest_stay: Duration = 1s,
  longest_stay: Duration = 1m,
  // How many letters may be waiting or in a turn, in all. Beyond that, `send` waits.
  max_held_mail: Size = 65_536,
  // A device is stalled from when its load fails until one works or its mail is handed back. If a
  // load fails and all stalled devices then have more letters than this, that device's go to
  // `report` as `:handed_back`. Set it well under `max_held_mail`. With none, they're always held.
  max_stalled_mail: Size? = none,
  // The wait after a failed load or save. It doubles with each one in a row, up to 64 times this.
  // A call of `close` ends the waits, and starts them again from this.
  retry_delay: Duration = 50ms,
  // Once an actor's oldest unsaved turn ended this long ago, it's saved between turns, and stays
  // awake. That's a checkpoint.
  checkpoint_interval: Duration? = none,
  // Whether each save also holds the reminders that the actor hasn't had. In a later run, they take
  // effect when its bytes are first read. Without this, any that are stored are ignored, and the
  // device's next save drops them.
  stores_reminders: Bool = false,
}
  where max_actor_bytes + bookkeeping_bytes <= max_awake_bytes,
    0s <= shortest_stay <= longest_stay,
    max_held_mail >= 1 and retry_delay > 0s,
    not (checkpoint_interval is some(interval) and interval <= 0s)

// A device's private state, and what it does with mail. These are called on the runtime's threads,
// and never two at once for one device.
pub trait Actor: Owned {
  type Message: Owned

  // Returns the state of a device that has never been saved.
  concurrent create(device: Int) -> Self

  concurrent handle(edit self, take message: Self.Message, edit turn: Turn)
  concurrent handle_reminder(edit self, name: Int, edit turn: Turn)

  // Writes the state to `out`, which starts empty. If this fails, the actor stays awake.
  concurrent pack(self, edit out: List<u8>) fails PackError

  // Reads exactly what `pack` wrote. If this fails, the mail is returned in a `Problem`.
  concurrent unpack(bytes: [u8]) -> Self fails PackError

  // How many bytes the state takes while it's awake. This is what the cap counts.
  concurrent memory(self) -> Size
}

// Why a state couldn't be packed or unpacked.
pub data PackError { reason: Text }

// What a handler can know and do, besides change its state. A turn is all the mail that an actor
// had when a worker picked it up, and `now` is when that began. Mail that came after a flush began
// may be left for the next turn.
pub type Turn {
  pub readonly device: Int,
  pub readonly now: Moment,
  // The new time of each reminder that was set, or none for one that was canceled.
  reminders: Map<Int, Moment?> = Map(),
}

// Has `handle_reminder` called with this name at `due` or soon after, even if the actor is asleep
// by then. It takes the place of any reminder with that name that the actor hasn't had yet.
pub fn Turn.remind(edit self, name: Int, due: Moment) { @reminders[name] = due }

pub fn Turn.cancel_reminder(edit self, name: Int) { @reminders[name] = none }

// Where sleeping actors' bytes are kept. Use `memory_storage()`, or provide your own.
//
// Loaders and `restore` call it from several threads at once, each for a different device. Only one
// runtime may use a storage at a time.
pub port Storage {
  // Returns the version and the bytes that were last saved. Only answer `:missing` for a device
  // that was never saved, since it gets a new actor. After `:unavailable`, the load is tried again.
  load(device: Int) within 30s -> found(Int, List<u8>) | missing | unavailable(Text)

  // Replaces a device's bytes, in full or not at all. If it already has this version or a later
  // one, leave them and answer `:outdated`. That stops a save that timed out, and lands late, from
  // undoing a newer one. After any other failure, the next try has the same version.
  save(device: Int, version: Int, bytes: [u8]) keeps within 30s
    -> saved | outdated | unavailable(Text)
}

pub type Reminder = reminders.Reminder

// Either `:message(message, arrived)`, or `:reminder(name)` for a reminder that has fired.
pub type Letter<Message: Owned> = scheduler.Letter<Message>

// Why a message, a reminder or a restore wasn't accepted.
pub type Refusal = full | closed | canceled

Refusal is Shown {
  fn text(self) -> Text {
    match self {
      :full => "the runtime already holds max_held_mail letters"
      :closed => "the runtime has been closed"
      :canceled => "the sender was canceled while it waited for room"
    }
  }
}

// The failure of `set_cap`. `least` is `max_actor_bytes` with `bookkeeping_bytes` more.
pub data CapTooSmall { cap: Size, least: Size }

CapTooSmall is Shown {
  fn text(self) -> Text {
    "a cap of {@cap} bytes has no room for max_actor_bytes and its bookkeeping, which take {@least}"
  }
}

// Something that went wrong for a device, whose number comes first in each case.
pub type Problem<Message: Owned> =
  // Its mail is held, and the load will be tried again.
  | load_failed(Int, Text)
  // Its load failed with the stalled mail over `max_stalled_mail`. This is all the mail that it
  // had, in order, and it's worth sending again later. Its bytes and its other reminders stay.
  | handed_back(Int, Text, List<Letter<Message>>)
  // Its actor is still awake and unchanged, and the save will be tried again.
  | save_failed(Int, Text)
  // Its bytes couldn't be unpacked, and are left as they are. This is the mail that was for it.
  | unreadable(Int, Text, Returned<Message>)
  // Its actor takes this much, which is over `max_actor_bytes`, so the cap may have been passed.
  | too_large(Int, Size)

pub data Returned<Message: Owned> { messages: List<Message> = [], reminders: List<Int> = [] }

Problem<Message> is Shown {
  fn text(self) -> Text {
    match self {
      :load_failed(device, reason) => "couldn't load device {device} yet: {reason}"
      :handed_back(device, reason, mail) => {
        letters = mail.size.with_noun("letter", "letters")
        "handed back {letters} for device {device}, which can't be loaded now: {reason}"
      }
      :save_failed(device, reason) => "couldn't save device {device} yet: {reason}"
      :unreadable(device, reason, mail) => {
        letters = (mail.messages.size + mail.reminders.size).with_noun("letter", "letters")
        "gave up on {letters} for device {device}, which can't be unpacked: {reason}"
      }
      :too_large(device, bytes) => "device {device} takes {bytes} bytes, over max_actor_bytes"
    }
  }
}

// `awake_bytes` and its peak include the room that's reserved for loads and turns. The peak counts
// from when the runtime was made, so it may be over a cap that has been lowered.
pub data Status {
  awake: Size,
  awake_bytes: Size,
  peak_awake_bytes: Size,
  // The cap that's in force. After `set_cap` lowers it, this comes down as actors go to sleep.
  cap: Size,
  held_mail: Size,
  reminders: Size,
  counts: Counts,
}

// These count from when the runtime was made.
pub data Counts {
  wakes: Size = 0,
  sleeps: Size = 0,
  failed_loads: Size = 0,
  failed_saves: Size = 0,
  // Those that worked. One that fails counts as a failed save.
  checkpoints: Size = 0,
}

// The failure of `close`, with what was still in memory. The lists are copies, so the runtime has
// dropped nothing, and a later close gives the reminders again.
pub data NotClosed {
  status: Status,
  // Every reminder that hasn't fired, by device and then name. One that has is its device's mail.
  reminders: List<Reminder>,
  // Every device that's awake or has mail, in rising order.
  devices: List<Int>,
}

NotClosed is Shown {
  fn text(self) -> Text {
    counts = "awake: {@status.awake}, held mail: {@status.held_mail}"
    "the runtime didn't close in time ({counts}, devices: {name_first(@devices)})"
  }
}

// The failure of `flush`, with the devices that it was still waiting for, in rising order.
pub data NotFlushed { devices: List<Int> }

NotFlushed is Shown {
  fn text(self) -> Text {
    "the runtime didn't flush in time (devices: {name_first(@devices)})"
  }
}

const devices_in_message = 10

fn name_first(devices: [Int]) -> Text {
  named = devices.first_items(devices_in_message).map(device => "{device}").join(", ")
  rest = devices.size - devices_in_message
  if rest > 0 { "{named} and {rest} more" } else { named }
}
