// The actor for tests of memory and timing, with thousands of bands and any number of threads. It
// only counts its steps, and tells the witness how long its mail waited.

import dormant { Actor, PackError, Settings, Turn }
import tasks
import ./rig { Seen, note_problem, pause, run_threads, stored_actor }

// A band counts as 1,000 bytes, and the largest as 10,000.
pub const ample = Settings {
  max_awake_bytes: 100_000_000,
  max_actor_bytes: 9744,
  shortest_stay: 1h,
  longest_stay: 1h,
}

pub data Sync {
  steps: Int = 1,
  handling_time: Duration = 0s,
  new_size: Size? = none,
  // Whether the band can't be packed from then on.
  jams: Bool = false,
  // Until then, the band sends itself this again.
  busy_until: Moment? = none,
  reminder: Moment? = none,
  // The band sets this as the cap, from its handler.
  new_cap: Size? = none,
}

pub data Pedometer {
  steps: Int = 0,
  reminders_had: Int = 0,
  reminder: Moment = Moment.epoch(),
  bytes: Size = 744,
  is_jammed: Bool = false,
}

pub Pedometer is Actor {
  fn create(_device: Int) -> Pedometer { Pedometer {} }

  fn handle(edit self, take message: (Sync, Moment), edit turn: Turn) {
    (sync, sent) = message
    Seen.note_message(turn.device, Fleet.now() - sent)
    if sync.handling_time > 0s { pause(sync.handling_time) }
    @steps += sync.steps
    @bytes = sync.new_size else @bytes
    if sync.jams { @is_jammed = true }
    if sync.new_cap is some(cap) { expect Fleet.set_cap(cap) succeeds }
    if sync.reminder is some(due) {
      @reminder = due
      turn.remind(0, due)
    }

    if sync.busy_until is some(end) and turn.now < end {
      expect Fleet.try_send(turn.device, (sync, Fleet.now())) succeeds
    }
  }

  fn handle_reminder(edit self, _name: Int, edit turn: Turn) {
    @reminders_had += 1
    Seen.note_reminder(turn.now - @reminder)
  }

  fn pack(self, edit out: List<u8>) fails PackError {
    if @is_jammed { fail PackError { reason: "jammed" } }
    out.put_le_i64(@steps)
    out.put_le_i64(@reminders_had)
    out.put_le_i64(@reminder.micros())
  }

  fn unpack(bytes: [u8]) -> Pedometer {
    Pedometer {
      steps: Int.wrap(bytes.load_le64(0)),
      reminders_had: Int.wrap(bytes.load_le64(8)),
      reminder: Moment.epoch() + Int.wrap(bytes.load_le64(16)) * 1us,
    }
  }

  fn memory(self) -> Size { @bytes }
}

pub locked port Fleet = dormant.Runtime<Pedometer>

// Runs `body` beside the threads, and then stops them, which is a crash unless it closed.
pub fn run<R: Any, E>(workers: Size, loaders: Size, body: fn() -> R fails E) -> R fails E {
  tasks.cancel_when(body, () => run_threads(Fleet, workers, loaders, note_problem, () => {}))
}

pub fn send(device: Int, sync: Sync = Sync {}) { dormant.send(Fleet, device, (sync, Fleet.now())) }

// Sends these in one batch.
pub fn send_all(syncs: [(Int, Sync)]) {
  now = Fleet.now()
  var batch = Deque.of(syncs.map(((device, sync)) => (device, (sync, now))))
  dormant.send_all(Fleet, edit batch)
}

// Has these bands each handle a message, one after another, with no pause.
pub fn sync_in_order(first: Int, last: Int, sync: Sync = Sync {}) {
  for device in first..=last {
    send(device, sync)
    while Fleet.status().held_mail > 0 { pause(0s) }
  }
}

pub fn stored_steps(device: Int) -> Int { stored_actor<Pedometer>(device)?.steps else 0 }
