// A runtime for thousands of bands that count steps, with any number of threads. It notes how long
// mail waits, and its storage can hold a save back until the test lets it land.

import cores
import dormant { Actor, PackError, Settings, Storage, Turn }
import sim
import tasks
import ./rig { pause }

// A band counts as 1,000 bytes, and the largest as 10,000.
pub const ample = Settings {
  max_awake_bytes: 100_000_000,
  max_actor_bytes: 9744,
  shortest_stay: 1h,
  longest_stay: 1h,
}

pub data Sync {
  steps: Int = 1,
  handling_time: Duration = 0s,
  new_size: Size? = none,
  // Whether the band can't be packed from then on.
  jams: Bool = false,
  // Until then, the band sends itself this again.
  busy_until: Moment? = none,
  reminder: Moment? = none,
}

pub type Pedometer {
  steps: Int = 0,
  reminder: Moment = Moment.epoch(),
  bytes: Size = 744,
  is_jammed: Bool = false,
}

pub Pedometer is Actor {
  fn create(_device: Int) -> Pedometer { Pedometer {} }

  fn handle(edit self, take message: (Sync, Moment), edit turn: Turn) {
    (sync, sent) = message
    Watch.note_message(turn.device, Fleet.now() - sent)
    spend(sync.handling_time)
    @steps += sync.steps
    @bytes = sync.new_size else @bytes
    if sync.jams { @is_jammed = true }
    if sync.reminder is some(due) {
      @reminder = due
      turn.remind(0, due)
    }

    if sync.busy_until is some(end) and turn.now < end {
      expect Fleet.try_send(turn.device, (sync, Fleet.now())) succeeds
    }
  }

  fn handle_reminder(edit self, _name: Int, edit turn: Turn) {
    Watch.note_reminder(turn.now - @reminder)
  }

  fn pack(self, edit out: List<u8>) fails PackError {
    if @is_jammed { fail PackError { reason: "jammed" } }
    out.put_le_i64(@steps)
    out.put_le_i64(@reminder.micros())
  }

  // This ignores whatever follows, so that a test can give it a whole record.
  fn unpack(bytes: [u8]) -> Pedometer {
    Pedometer {
      steps: Int.wrap(bytes.load_le64(0)),
      reminder: Moment.epoch() + Int.wrap(bytes.load_le64(8)) * 1us,
    }
  }

  fn memory(self) -> Size { @bytes }
}

fn spend(time: Duration) {
  if time > 0s { pause(time) }
}

pub locked port Fleet = dormant.Runtime<Pedometer>

// Makes a runtime whose threads are resumed exactly on time.
pub fn new_fleet(settings: Settings) -> dormant.Runtime<Pedometer> {
  sim.set_max_delay(0ms)
  dormant.Runtime.new(settings)
}

pub data Conditions {
  load_time: Duration = 0s,
  save_time: Duration = 0s,
  report_time: Duration = 0s,
  can_save: Bool = true,
}

// What becomes of a save. The last two get no answer, and land at once or when the test says.
pub type Fate = answered | refused | unanswered | late

pub data LateSave { device: Int, version: Int, bytes: List<u8> }

pub data Sightings {
  // How many messages each device has handled.
  messages: Map<Int, Int> = Map(),
  longest_wait: Duration = 0s,
  reminder_delays: List<Duration> = [],
  save_times: Map<Int, List<Moment>> = Map(),
}

pub data Watcher {
  sightings: Sightings = Sightings {},
  current: Conditions = Conditions {},
  fates: Deque<Fate> = Deque(),
  late_saves: List<LateSave> = [],
}

pub locked port Watch = Watcher {
  seen,
  note_message,
  note_reminder,
  note_save,
  conditions,
  set_conditions,
  set_fates,
  next_fate,
  hold_back,
  held_back,
}

fn Watcher.seen(self) -> Sightings { @sightings }

fn Watcher.note_message(edit self, device: Int, wait: Duration) {
  @sightings.messages.increment(device)
  @sightings.longest_wait = max(@sightings.longest_wait, wait)
}

fn Watcher.note_reminder(edit self, delay: Duration) { @sightings.reminder_delays.push(delay) }

fn Watcher.note_save(edit self, device: Int, now: Moment) {
  @sightings.save_times.get_or_insert(device, []).push(now)
}

fn Watcher.conditions(self) -> Conditions { @current }

fn Watcher.set_conditions(edit self, conditions: Conditions) { @current = conditions }

// These are for the next saves, in order. The rest are answered.
fn Watcher.set_fates(edit self, take fates: List<Fate>) { @fates = Deque.of(fates) }

fn Watcher.next_fate(edit self) -> Fate {
  if @current.can_save { @fates.pop_front() else :answered } else { :refused }
}

fn Watcher.hold_back(edit self, take save: LateSave) { @late_saves.push(save) }

fn Watcher.held_back(self) -> List<LateSave> { @late_saves }

pub fn LateSave.land(self) { _ = Storage.save(@device, @version, @bytes) }

data Remote {}

Remote is Storage {
  fn load(self, device: Int) -> Storage.load {
    spend(Watch.conditions().load_time)
    Storage.load(device)
  }

  fn save(self, device: Int, version: Int, bytes: [u8]) -> Storage.save {
    spend(Watch.conditions().save_time)
    match Watch.next_fate() {
      :answered => {
        answer = Storage.save(device, version, bytes)
        if answer is :saved { Watch.note_save(device, Clock.now()) }
        return answer
      }
      :refused => {}
      :unanswered => _ = Storage.save(device, version, bytes)
      :late => Watch.hold_back(LateSave { device, version, bytes })
    }

    :unavailable("down")
  }
}

fn take_report_time() { spend(Watch.conditions().report_time) }

// Runs `body` beside the threads, and then stops them, which is a crash unless it closed.
pub fn run<R: Any, E>(workers: Size, loaders: Size, body: fn() -> R fails E) -> R fails E {
  tasks.cancel_when(body, () => cores.each(workers + loaders, thread => if thread < workers {
    dormant.run_worker(Fleet, _ => take_report_time())
  } else {
    with Storage = Remote {} { dormant.run_loader(Fleet, _ => take_report_time()) }
  }))
}

pub fn send(device: Int, sync: Sync = Sync {}) { dormant.send(Fleet, device, (sync, Fleet.now())) }

// Sends these in one batch.
pub fn send_all(syncs: [(Int, Sync)]) {
  now = Fleet.now()
  var batch = Deque.of(syncs.map(((device, sync)) => (device, (sync, now))))
  dormant.send_all(Fleet, edit batch)
}

// Has these bands each handle a message, one after another, with no pause.
pub fn sync_in_order(first: Int, last: Int, sync: Sync = Sync {}) {
  for device in first..=last {
    send(device, sync)
    while Fleet.status().held_mail > 0 { pause(0s) }
  }
}

pub fn stored_steps(device: Int) -> Int {
  :found(_, bytes) = Storage.load(device) else return 0
  Pedometer.unpack(bytes).steps
}
