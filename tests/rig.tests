// What the runtime's tests share, whatever their actor: its threads, a storage that can be slow or
// broken, and a witness to what happens. rig_bands.tests and rig_fleet.tests add the actors.

import cores
import dormant { Actor, Problem, Settings, Storage }
import sim
import tasks
import ./record_layout { packed_state }

// Makes a runtime whose threads are resumed exactly on time.
pub fn runtime<A: Actor>(settings: Settings) -> dormant.Runtime<A> {
  sim.set_max_delay(0ms)
  dormant.Runtime.new(settings)
}

// Runs `body`, the workers and the loaders, each on a thread of its own, until all have returned.
// Only the loaders find the storage unreliable.
pub fn run_threads<A: Actor, E: Copy>(
  actors: port dormant.Runtime<A>,
  workers: Size,
  loaders: Size,
  report: concurrent fn(take Problem<A.Message>),
  body: concurrent fn() fails E,
) fails E {
  cores.each(1 + workers + loaders, thread => if thread == 0 {
    body()
  } else if thread <= workers {
    dormant.run_worker(actors, report)
  } else {
    with Storage = Unreliable {} { dormant.run_loader(actors, report) }
  })
}

// Returns the actor that the storage has for a device, if it has one.
pub fn stored_actor<A: Actor>(device: Int) -> A? {
  :found(_, bytes) = Storage.load(device) else return none
  state = packed_state(bytes) else panic("device {device} has a damaged record")
  A.unpack(state) catch failure { panic("{failure.reason}") }
}

pub locked port Seen = Witness {
  numbers,
  add,
  devices,
  roll_back,
  problems,
  problem_times,
  report,
  returned,
  take_back,
  delay_reports,
  disk,
  set_disk,
  finished_senders,
  finish_sender,
  note_change,
  note_save,
  save_times,
  note_call,
  had_overlap,
  most_awake,
  sightings,
  note_message,
  note_reminder,
  set_fates,
  next_fate,
  hold_back,
  held_back,
}

pub data Disk {
  can_load: Bool = true,
  can_save: Bool = true,
  // Every call takes `delay`, and its own kind's time on top of that.
  delay: Duration = 0s,
  load_time: Duration = 0s,
  save_time: Duration = 0s,
  // These devices can't be loaded even when the rest can.
  broken: List<Int> = [],
  // Until this is set, a band that was sent `:jam` can't be packed.
  clears_jams: Bool = false,
}

// What becomes of a save. The last two get no answer, and land at once or when the test says.
pub type Fate = answered | refused | unanswered | late

pub data LateSave { device: Int, version: Int, bytes: List<u8> }

pub fn LateSave.land(self) { _ = Storage.save(@device, @version, @bytes) }

pub data Sightings {
  // How many messages each device has handled.
  messages: Map<Int, Int> = Map(),
  longest_wait: Duration = 0s,
  reminder_delays: List<Duration> = [],
}

pub data Witness {
  handled: Map<Int, List<Int>> = Map(),
  reported: List<Text> = [],
  report_times: List<Moment> = [],
  handed_back: Map<Int, List<Int>> = Map(),
  slow_reports: Int = 0,
  report_delay: Duration = 0s,
  state: Disk = Disk {},
  senders: Int = 0,
  // An actor that has changed since it was saved has to be in memory, whatever the runtime counts.
  unsaved: Set<Int> = Set(),
  most_unsaved: Size = 0,
  saves: Map<Int, List<Moment>> = Map(),
  // When the latest call of the storage for each device is to end, and whether two ever overlapped.
  call_ends: Map<Int, Moment> = Map(),
  has_overlap: Bool = false,
  sighted: Sightings = Sightings {},
  fates: Deque<Fate> = Deque(),
  late_saves: List<LateSave> = [],
}

fn Witness.numbers(self, device: Int) -> List<Int> { copy @handled.get(device) else [] }

fn Witness.add(edit self, device: Int, number: Int) {
  @handled.get_or_insert(device, []).push(number)
}

fn Witness.devices(self) -> List<Int> { @handled.keys() }

fn Witness.roll_back(edit self, device: Int, count: Size) { @handled[device].truncate(count) }

fn Witness.problems(self) -> List<Text> { @reported }

fn Witness.problem_times(self) -> List<Moment> { @report_times }

// Returns how long this report should take, if it's a slow one.
fn Witness.report(edit self, problem: Str, now: Moment) -> Duration? {
  @reported.push(problem)
  @report_times.push(now)
  if @slow_reports == 0 { return none }
  @slow_reports -= 1
  @report_delay
}

// The numbers that were handed back for a device, with reminders counted as a band counts them.
fn Witness.returned(self, device: Int) -> List<Int> { copy @handed_back.get(device) else [] }

fn Witness.take_back(edit self, device: Int, numbers: [Int]) {
  @handed_back.get_or_insert(device, []).extend(numbers)
}

fn Witness.delay_reports(edit self, count: Int, delay: Duration) {
  (@slow_reports, @report_delay) = (count, delay)
}

fn Witness.disk(self) -> Disk { @state }

fn Witness.set_disk(edit self, disk: Disk) { @state = disk }

fn Witness.finished_senders(self) -> Int { @senders }

fn Witness.finish_sender(edit self) { @senders += 1 }

fn Witness.note_change(edit self, device: Int) {
  @unsaved.add(device)
  @most_unsaved = max(@most_unsaved, @unsaved.size)
}

fn Witness.note_save(edit self, device: Int, now: Moment) {
  @unsaved.swap_remove(device)
  @saves.get_or_insert(device, []).push(now)
}

// How long after `start` each of a device's saves worked.
fn Witness.save_times(self, device: Int, start: Moment) -> List<Duration> {
  times = @saves.get(device) else return []
  times.map(time => time - start)
}

// Returns how long the call takes.
fn Witness.note_call(edit self, device: Int, now: Moment, is_load: Bool) -> Duration {
  time = @state.delay + if is_load { @state.load_time } else { @state.save_time }
  if @call_ends.put(device, now + time) is some(end) and now < end { @has_overlap = true }
  time
}

fn Witness.had_overlap(self) -> Bool { @has_overlap }

fn Witness.most_awake(self) -> Size { @most_unsaved }

fn Witness.sightings(self) -> Sightings { @sighted }

fn Witness.note_message(edit self, device: Int, wait: Duration) {
  @sighted.messages.increment(device)
  @sighted.longest_wait = max(@sighted.longest_wait, wait)
}

fn Witness.note_reminder(edit self, delay: Duration) { @sighted.reminder_delays.push(delay) }

// These are for the next saves, in order. The rest are answered.
fn Witness.set_fates(edit self, take fates: List<Fate>) { @fates = Deque.of(fates) }

fn Witness.next_fate(edit self) -> Fate {
  if @state.can_save { @fates.pop_front() else :answered } else { :refused }
}

fn Witness.hold_back(edit self, take save: LateSave) { @late_saves.push(save) }

fn Witness.held_back(self) -> List<LateSave> { @late_saves }

// Wraps a storage, and is as slow or as broken as the witness or a simulation says.
pub data Unreliable {}

pub Unreliable is Storage {
  fn load(self, device: Int) -> Storage.load {
    pause(Seen.note_call(device, Clock.now(), is_load: true))
    disk = Seen.disk()
    if disk.can_load and not disk.broken.has(device) and not sim.should_fail("load") {
      Storage.load(device)
    } else {
      :unavailable("down")
    }
  }

  fn save(self, device: Int, version: Int, bytes: [u8]) -> Storage.save {
    pause(Seen.note_call(device, Clock.now(), is_load: false))
    match Seen.next_fate() {
      :answered => if not sim.should_fail("save") {
        answer = Storage.save(device, version, bytes)
        if answer is :saved { Seen.note_save(device, Clock.now()) }
        return answer
      }
      :refused => {}
      :unanswered => _ = Storage.save(device, version, bytes)
      :late => Seen.hold_back(LateSave { device, version, bytes })
    }

    :unavailable("full")
  }
}

// Tells the witness of a problem, and takes as long over that as it says.
pub fn note_problem<Message: Owned>(take problem: Problem<Message>) {
  if Seen.report("{problem}", Clock.now()) is some(delay) { pause(delay) }
}

pub fn pause(time: Duration) { _ = tasks.sleep(time) }

pub fn pause_until(time: Moment) { pause(time - Clock.now()) }
