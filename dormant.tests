import codec
import random

// An actor that keeps the numbers that it's sent. A reminder counts as the negative of its name.
type Journal { created_for: Int? = none, numbers: List<Int> = [], is_jammed: Bool = false }
type Note = number(Int) | remind(Int, Duration) | cancel(Int) | jam(Bool)

Journal is Actor {
  fn create(device: Int) -> Journal { Journal { created_for: device } }

  fn handle(edit self, take note: Note, edit turn: Turn) {
    match note {
      :number(number) => @numbers.push(number)
      :remind(name, delay) => turn.remind(name, turn.now + delay)
      :cancel(name) => turn.cancel_reminder(name)
      :jam(is_jammed) => @is_jammed = is_jammed
    }
  }

  fn handle_reminder(edit self, name: Int, edit _turn: Turn) { @numbers.push(-name) }

  fn pack(self, edit out: List<u8>) fails PackError {
    for number in @numbers { out.put_le_i64(number) }
    if @is_jammed { fail PackError { reason: "the journal is jammed" } }
  }

  fn unpack(bytes: [u8]) -> Journal fails PackError {
    if bytes.size % 8 != 0 { fail PackError { reason: "the journal is torn" } }
    Journal { numbers: bytes.chunks(8).map(chunk => Int.wrap(chunk.load_le64(0))) }
  }

  fn memory(self) -> Size { 8 * @numbers.size }
}

fn woken(device: Int) -> State<Journal> {
  :awake(awake, _) = take wake<Journal>(device) else panic("device {device} didn't wake")
  awake
}

fn read_notes(edit awake: Awake<Journal>, take mail: List<Letter<Note>>) -> Turn {
  var turn = Turn { device: 7, now: Moment.epoch() }
  awake.read_mail(mail, edit turn, Stays { shortest: 1s, longest: 1m })
  turn
}

fn letter(note: Note, seconds: Int = 0) -> Letter<Note> {
  :message(note, Moment.from_seconds(seconds))
}

test "an actor wakes with the state and the rhythm that it slept with"
    with Storage = memory_storage() {
  var before = woken(7), buffer = List<u8>()
  _ = read_notes(edit before.value, [letter(:number(1)), letter(:number(2), 5)])
  expect before.save(7, edit buffer) is none
  after = woken(7)
  expect after.actor.numbers == [1, 2]
    and after.rhythm == before.rhythm
    and after.version.number == 1
  expect woken(8).actor == Journal { created_for: 8 }
}

// A round trip would still pass if both directions changed, but no sleeper from before would wake.
test "a record has the layout that earlier runs saved" with Storage = memory_storage() {
  var awake = woken(7), buffer = List<u8>()
  _ = read_notes(edit awake.value, [letter(:number(9)), letter(:jam(false), 5)])
  expect awake.save(7, edit buffer) is none

  // The actor, its last message at 5,000,000 microseconds, a gap of 5.12 s, and the layout.
  expect Storage.load(7) is :found(1, bytes)
    and codec.hex(bytes) == "0900000000000000" + "404b4c0000000000" + "6200000000000000" + "01"
}

test "a record with reminders has its own layout" with Storage = memory_storage() {
  var awake = woken(7), buffer = List<u8>()
  _ = read_notes(edit awake.value, [letter(:number(9))])
  owed = [
    StoredReminder { name: 3, due: none },
    StoredReminder { name: -1, due: Moment.from_seconds(5) },
  ]
  expect awake.save(7, edit buffer, owed) is none

  // The actor, each reminder's name and time, their count, the rhythm and the layout.
  fields = [
    "0900000000000000", "0300000000000000", "0000000000000080", "ffffffffffffffff",
    "404b4c0000000000", "0200000000000000", "00000000000000000000000000000000", "02",
  ]
  expect Storage.load(7) is :found(1, bytes) and codec.hex(bytes) == fields.join("")
}

test "any reminders come back from a record" (packed: List<u8>, owed: List<StoredReminder>) {
  var bytes = copy packed
  add_trailer(edit bytes, Rhythm.new(), owed)
  expect read_record(1, bytes) is :found(record)
    and record.packed == packed
    and record.reminders == owed
}

test "a record whose reminder has a damaged time or count is unreadable" {
  var bytes = List<u8>()
  add_trailer(edit bytes, Rhythm.new(), [StoredReminder { name: 1, due: Moment.epoch() }])
  bytes[each(15, 16, 22, 23)] = each(u8(0x7f), 0x81)
  expect read_record(1, bytes) is :unreadable(_)
}

test "a pack that fails partway stores nothing" with Storage = memory_storage() {
  var awake = woken(7), buffer = List<u8>()
  _ = read_notes(edit awake.value, [letter(:number(1)), letter(:jam(true))])
  expect awake.save(7, edit buffer) == "the journal is jammed"
  expect Storage.save never called
}

test "only a plain yes counts as saved" with Storage = memory_storage() {
  var awake = woken(7), buffer = List<u8>()
  answer: Storage.save = each(:outdated, :unavailable("full"), :timed_out, :cut_short(:saved))
  Storage.save.answer_next(answer)
  expect awake.save(7, edit buffer) is not none
  expect awake.save(7, edit buffer) is none
  expect Storage.save.calls.map(call => call.args.version) == [1, 1 + Int(answer is :outdated)]
}

test "a try that seemed to fail, and landed, doesn't fail the next"
    with Storage = memory_storage() {
  var awake = woken(7), buffer = List<u8>()
  Storage.save.answer_next(:timed_out)
  expect awake.save(7, edit buffer) is not none
  expect Storage.save(7, 1, buffer) is :saved
  _ = read_notes(edit awake.value, [letter(:number(9))])
  expect awake.save(7, edit buffer) is none
  expect woken(7).actor.numbers == [9]
}

test "an actor isn't saved under a version that it couldn't wake from"
    with Storage = memory_storage() {
  var awake = woken(7), buffer = List<u8>()
  awake.version.number = Int.max_value() - 2
  expect awake.save(7, edit buffer) is none
  awake = woken(7)
  for _ in 0..2 {
    expect awake.save(7, edit buffer) == "no later version could be saved"
  }

  expect woken(7).version.number == Int.max_value() - 1
}

test "a load that gets no answer doesn't make a new actor" with Storage = memory_storage() {
  Storage.load.answer_next(each(:unavailable("down"), :timed_out, :cut_short(:missing)))
  expect wake<Journal>(7) is :unavailable(_)
}

fn wake_from(version: Int, bytes: [u8]) -> Woken<Journal> {
  with Storage = memory_storage() {
    expect Storage.save(7, version, bytes) is :saved
    wake<Journal>(7)
  }
}

test "damaged bytes don't make an actor" {
  trailer = List.filled(16, u8(0)) + [layout]
  expect wake_from(1, trailer) is :awake(_, [])
  expect wake_from(1, [u8(9)].list() + trailer) is :unreadable("the journal is torn")
  expect wake_from(1, trailer[1..]) is :unreadable(_)
  expect wake_from(1, trailer[..16] + [2]) is :unreadable(_)
  expect wake_from(1, []) is :unreadable(_)
  expect wake_from(Int.max_value(), trailer) is :unreadable(_)
}

test "a reminder that an earlier letter moved or canceled is skipped"
    with Storage = memory_storage() {
  var awake = woken(7)
  change: Note = each(:cancel(4), :remind(4, 1h))
  turn = read_notes(edit awake.value, [letter(change), :reminder(4), :reminder(5), letter(change)])
  expect awake.actor.numbers == [-5] and turn.reminders.size == 1
}

test "memory storage agrees with a map" (seed: u32) {
  // These devices all share a stripe.
  devices = [0, 61, 122, 183, 244, Int.min_value()]
  var rng = random.new(seed), model = Map<Int, (Int, List<u8>)>()
  with Storage = memory_storage() {
    for step in 0..60 {
      device = devices[rng.below(devices.size)]
      version = step - rng.below(8)
      bytes = rng.bytes(rng.below(3))
      if model.get(device) is some((kept, _)) and kept >= version {
        expect Storage.save(device, version, bytes) is :outdated
      } else {
        expect Storage.save(device, version, bytes) is :saved
        model[device] = (version, bytes)
      }

      for other in devices {
        answer = Storage.load(other)
        if model.get(other) is some((kept, contents)) {
          expect answer == :found(kept, contents)
        } else {
          expect answer is :missing
        }
      }
    }
  }
}

test "actors that grow leave no holes in memory storage" {
  var stripe = MemoryStorage {}
  with Storage = edit stripe {
    for size in 0..20 {
      for device in 0..50 {
        expect Storage.save(device, size, List.filled(size, u8(7))) is :saved
      }
    }
  }

  expect stripe.shelves.map((_, shelf) => (shelf.count(), Int(shelf.record_size)))
    == [(50, 16 + 19)]
}
