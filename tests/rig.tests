// A runtime on several threads, whose actors and storage tell the test what happens to them.

import cores
import dormant { Actor, Letter, PackError, Problem, Settings, Storage, Turn }
import sim
import tasks

pub const roomy = Settings { max_awake_bytes: 1 << 20, max_actor_bytes: 1000 }

// The settings that have room for exactly this many actors.
pub fn room_for(actors: Size) -> Settings {
  Settings { ..roomy, max_awake_bytes: actors * (1000 + dormant.bookkeeping_bytes) }
}

// Both stays are ten seconds.
pub const steady = Settings {
  max_awake_bytes: 64 << 20,
  max_actor_bytes: 1000,
  shortest_stay: 10s,
  longest_stay: 10s,
}

pub type Note =
  // This takes a millisecond to handle, and the next as long as it says.
  | number(Int)
  | timed(Int, Duration)
  // The band keeps the first number, and sends itself the next until it gets to the second.
  | count_up(Int, Int)
  | remind(Int, Duration)
  | cancel(Int)
  | take_up(Size)
  | jam

// An actor that keeps the numbers that it's sent. A reminder counts as the negative of its name.
pub type Band { numbers: List<Int> = [], bytes: Size = 1000, is_jammed: Bool = false }

pub Band is Actor {
  fn create(_device: Int) -> Band { Band {} }

  fn handle(edit self, take note: Note, edit turn: Turn) {
    match note {
      :number(number) => @keep(turn.device, number)
      :timed(number, time) => @keep(turn.device, number, time)
      :count_up(number, last) => {
        @keep(turn.device, number)
        if number < last {
          expect Bands.try_send(turn.device, :count_up(number + 1, last)) succeeds
        }
      }
      :remind(name, delay) => turn.remind(name, turn.now + delay)
      :cancel(name) => turn.cancel_reminder(name)
      :take_up(bytes) => @bytes = bytes
      :jam => @is_jammed = true
    }
  }

  fn handle_reminder(edit self, name: Int, edit turn: Turn) { @keep(turn.device, -name) }

  fn pack(self, edit out: List<u8>) fails PackError {
    if @is_jammed and not Seen.disk().clears_jams { fail PackError { reason: "jammed" } }
    for number in @numbers { out.put_le_i64(number) }
  }

  fn unpack(bytes: [u8]) -> Band fails PackError {
    if bytes.size % 8 != 0 { fail PackError { reason: "torn" } }
    Band { numbers: bytes.chunks(8).map(chunk => Int.wrap(chunk.load_le64(0))) }
  }

  fn memory(self) -> Size { @bytes }
}

// A second actor for the device, or a stale one, would lack something that the witness has seen.
fn Band.keep(edit self, device: Int, number: Int, time: Duration = 1ms) {
  expect Seen.numbers(device) == @numbers
  if time > 0s { pause(time) }
  expect Seen.numbers(device) == @numbers
  @numbers.push(number)
  Seen.add(device, number)
  Seen.note_change(device)
}

pub locked port Bands = dormant.Runtime<Band>

// Makes a runtime whose threads are resumed exactly on time.
pub fn runtime(settings: Settings) -> dormant.Runtime<Band> {
  sim.set_max_delay(0ms)
  dormant.Runtime.new(settings)
}

pub locked port Seen = Witness {
  numbers,
  add,
  devices,
  roll_back,
  problems,
  problem_times,
  report,
  returned,
  take_back,
  delay_reports,
  disk,
  set_disk,
  finished_senders,
  finish_sender,
  note_change,
  note_save,
  save_times,
  note_call,
  had_overlap,
  most_awake,
}

pub data Disk {
  can_load: Bool = true,
  can_save: Bool = true,
  delay: Duration = 0s,
  // These devices can't be loaded even when the rest can.
  broken: List<Int> = [],
  // Until this is set, a band that was sent `:jam` can't be packed.
  clears_jams: Bool = false,
}

pub data Witness {
  handled: Map<Int, List<Int>> = Map(),
  reported: List<Text> = [],
  report_times: List<Moment> = [],
  handed_back: Map<Int, List<Int>> = Map(),
  report_delays: List<Duration> = [],
  state: Disk = Disk {},
  senders: Int = 0,
  // An actor that has changed since it was saved has to be in memory, whatever the runtime counts.
  unsaved: Set<Int> = Set(),
  most_unsaved: Size = 0,
  saves: Map<Int, List<Moment>> = Map(),
  // When the latest call of the storage for each device is to end, and whether two ever overlapped.
  call_ends: Map<Int, Moment> = Map(),
  has_overlap: Bool = false,
}

fn Witness.numbers(self, device: Int) -> List<Int> { copy @handled.get(device) else [] }

fn Witness.add(edit self, device: Int, number: Int) {
  @handled.get_or_insert(device, []).push(number)
}

fn Witness.devices(self) -> List<Int> { @handled.keys() }

fn Witness.roll_back(edit self, device: Int, count: Size) { @handled[device].truncate(count) }

fn Witness.problems(self) -> List<Text> { @reported }

fn Witness.problem_times(self) -> List<Moment> { @report_times }

// Returns how long this report should take, if it's a slow one.
fn Witness.report(edit self, problem: Str, now: Moment) -> Duration? {
  @reported.push(problem)
  @report_times.push(now)
  @report_delays.pop()
}

// The numbers that were handed back for a device, with reminders counted as a band counts them.
fn Witness.returned(self, device: Int) -> List<Int> { copy @handed_back.get(device) else [] }

fn Witness.take_back(edit self, device: Int, numbers: [Int]) {
  @handed_back.get_or_insert(device, []).extend(numbers)
}

fn Witness.delay_reports(edit self, count: Size, delay: Duration) {
  @report_delays = List.filled(count, delay)
}

fn Witness.disk(self) -> Disk { @state }

fn Witness.set_disk(edit self, disk: Disk) { @state = disk }

fn Witness.finished_senders(self) -> Int { @senders }

fn Witness.finish_sender(edit self) { @senders += 1 }

fn Witness.note_change(edit self, device: Int) {
  @unsaved.add(device)
  @most_unsaved = max(@most_unsaved, @unsaved.size)
}

fn Witness.note_save(edit self, device: Int, now: Moment) {
  @unsaved.swap_remove(device)
  @saves.get_or_insert(device, []).push(now)
}

// How long after `start` each of a device's saves worked.
fn Witness.save_times(self, device: Int, start: Moment) -> List<Duration> {
  times = @saves.get(device) else return []
  times.map(time => time - start)
}

// Returns how long the call takes.
fn Witness.note_call(edit self, device: Int, now: Moment) -> Duration {
  if @call_ends.put(device, now + @state.delay) is some(end) and now < end { @has_overlap = true }
  @state.delay
}

fn Witness.had_overlap(self) -> Bool { @has_overlap }

fn Witness.most_awake(self) -> Size { @most_unsaved }

// Wraps a storage, and is as slow or as broken as `Seen.set_disk` or a simulation says.
pub data Unreliable {}

pub Unreliable is Storage {
  fn load(self, device: Int) -> Storage.load {
    pause(Seen.note_call(device, Clock.now()))
    disk = Seen.disk()
    if disk.can_load and not disk.broken.has(device) and not sim.should_fail("load") {
      Storage.load(device)
    } else {
      :unavailable("down")
    }
  }

  fn save(self, device: Int, version: Int, bytes: [u8]) -> Storage.save {
    pause(Seen.note_call(device, Clock.now()))
    if Seen.disk().can_save and not sim.should_fail("save") {
      answer = Storage.save(device, version, bytes)
      if answer is :saved { Seen.note_save(device, Clock.now()) }
      answer
    } else {
      :unavailable("full")
    }
  }
}

fn number_in(letter: Letter<Note>) -> Int? {
  match letter {
    :message(:number(number), _) => number
    :message(_, _) => none
    :reminder(name) => -name
  }
}

pub fn report(take problem: Problem<Note>) {
  if problem is :handed_back(device, _, mail) { Seen.take_back(device, mail.filter_map(number_in)) }
  if Seen.report("{problem}", Clock.now()) is some(delay) { pause(delay) }
}

// Runs `body` beside two workers and two loaders. It has to close the runtime, or fail.
pub fn beside_threads<E: Copy>(body: concurrent fn() fails E) fails E {
  cores.each(5, thread => match thread {
    0 => body()
    1 | 2 => dormant.run_worker(Bands, report)
    else => with Storage = Unreliable {} { dormant.run_loader(Bands, report) }
  })
}

// Runs `body` beside the threads, and then closes the runtime.
pub fn running<E: Copy>(body: concurrent fn() fails E) fails E | dormant.NotClosed {
  beside_threads(() => {
    body()
    _ = dormant.close(Bands, 24h)
  })
}

// Runs `body` beside the threads, and stops them all after `time`, with no close. Each device has
// to be left with some state that it once had, and the witness forgets the rest.
pub fn crashing_after<E: Copy>(time: Duration, body: concurrent fn() fails E) fails E {
  tasks.limit_waits(time, () => beside_threads(body))
  for device in Seen.devices() {
    kept = stored(device) catch failure { panic("{failure.reason}") }
    expect Seen.numbers(device).first_items(kept.size) == kept
    Seen.roll_back(device, kept.size)
  }
}

pub fn pause(time: Duration) { _ = tasks.sleep(time) }

pub fn pause_until(time: Moment) { pause(time - Clock.now()) }

// Returns the numbers that the storage has for a device.
pub fn stored(device: Int) -> List<Int> {
  :found(_, bytes) = Storage.load(device) else return []
  var end = bytes.size - 17
  if bytes.last() == 2 { end -= 8 + 16 * Int(bytes.load_le64(end - 8)) }
  Band.unpack(bytes[..end]).numbers
}
