// The actor for tests of what's handled, and in what order. It checks each of its letters against
// the witness, so any test that uses it would find a second actor for a device, or a stale one.

import dormant { Actor, Letter, PackError, Problem, Settings, Turn }
import tasks
import ./rig { Seen, note_problem, pause, run_threads, stored_actor }

pub const roomy = Settings { max_awake_bytes: 1 << 20, max_actor_bytes: 1000 }

// The settings that have room for exactly this many actors.
pub fn room_for(actors: Size) -> Settings {
  Settings { ..roomy, max_awake_bytes: actors * (1000 + dormant.bookkeeping_bytes) }
}

// Both stays are ten seconds.
pub const steady = Settings {
  max_awake_bytes: 64 << 20,
  max_actor_bytes: 1000,
  shortest_stay: 10s,
  longest_stay: 10s,
}

pub type Note =
  // This takes a millisecond to handle, and the next as long as it says.
  | number(Int)
  | timed(Int, Duration)
  // The band keeps the first number, and sends itself the next until it gets to the second.
  | count_up(Int, Int)
  | remind(Int, Duration)
  | cancel(Int)
  | take_up(Size)
  | jam

// An actor that keeps the numbers that it's sent. A reminder counts as the negative of its name.
pub type Band { numbers: List<Int> = [], bytes: Size = 1000, is_jammed: Bool = false }

pub Band is Actor {
  fn create(_device: Int) -> Band { Band {} }

  fn handle(edit self, take note: Note, edit turn: Turn) {
    match note {
      :number(number) => @keep(turn.device, number)
      :timed(number, time) => @keep(turn.device, number, time)
      :count_up(number, last) => {
        @keep(turn.device, number)
        if number < last {
          expect Bands.try_send(turn.device, :count_up(number + 1, last)) succeeds
        }
      }
      :remind(name, delay) => turn.remind(name, turn.now + delay)
      :cancel(name) => turn.cancel_reminder(name)
      :take_up(bytes) => @bytes = bytes
      :jam => @is_jammed = true
    }
  }

  fn handle_reminder(edit self, name: Int, edit turn: Turn) { @keep(turn.device, -name) }

  fn pack(self, edit out: List<u8>) fails PackError {
    if @is_jammed and not Seen.disk().clears_jams { fail PackError { reason: "jammed" } }
    for number in @numbers { out.put_le_i64(number) }
  }

  fn unpack(bytes: [u8]) -> Band fails PackError {
    if bytes.size % 8 != 0 { fail PackError { reason: "torn" } }
    Band { numbers: bytes.chunks(8).map(chunk => Int.wrap(chunk.load_le64(0))) }
  }

  fn memory(self) -> Size { @bytes }
}

// A second actor for the device, or a stale one, would lack something that the witness has seen.
fn Band.keep(edit self, device: Int, number: Int, time: Duration = 1ms) {
  expect Seen.numbers(device) == @numbers
  if time > 0s { pause(time) }
  expect Seen.numbers(device) == @numbers
  @numbers.push(number)
  Seen.add(device, number)
  Seen.note_change(device)
}

pub locked port Bands = dormant.Runtime<Band>

fn number_in(letter: Letter<Note>) -> Int? {
  match letter {
    :message(:number(number), _) => number
    :message(_, _) => none
    :reminder(name) => -name
  }
}

pub fn report(take problem: Problem<Note>) {
  if problem is :handed_back(device, _, mail) { Seen.take_back(device, mail.filter_map(number_in)) }
  note_problem(problem)
}

// Runs `body` beside two workers and two loaders. It has to close the runtime, or fail.
pub fn beside_threads<E: Copy>(body: concurrent fn() fails E) fails E {
  run_threads(Bands, 2, 2, report, body)
}

// Runs `body` beside the threads, and then closes the runtime.
pub fn running<E: Copy>(body: concurrent fn() fails E) fails E | dormant.NotClosed {
  beside_threads(() => {
    body()
    _ = dormant.close(Bands, 24h)
  })
}

// Runs `body` beside the threads, and stops them all after `time`, with no close. Each device has
// to be left with some state that it once had, and the witness forgets the rest.
pub fn crashing_after<E: Copy>(time: Duration, body: concurrent fn() fails E) fails E {
  tasks.limit_waits(time, () => beside_threads(body))
  for device in Seen.devices() {
    kept = stored(device)
    expect Seen.numbers(device).first_items(kept.size) == kept
    Seen.roll_back(device, kept.size)
  }
}

// Returns the numbers that the storage has for a device.
pub fn stored(device: Int) -> List<Int> { (stored_actor<Band>(device) else Band {}).numbers }
