// Runs a fleet on real threads with everything going wrong that the runtime is meant to ride out.
//
//     stress DEVICES [CAP_CHANGES]
//
// Memory and mail are short, actors change size with each message, reminders fire all the time, and
// loads, packs and saves fail. Now and then a job is slow. The actors and the storage keep a census
// of their own, so that the check of the cap doesn't rely on the runtime's numbers.

import cores
import dormant { Actor, PackError, Problem, Reminder, Settings, Storage, Turn }
import tasks
import ../tests/record_layout { packed_state }

const threads_of_each_kind = 3
const syncing_at_once = 200
const rounds = 3
const packets_in_sync = 2
const packets_in_all = rounds * packets_in_sync

const settings = Settings {
  max_awake_bytes: 64 << 10,
  max_actor_bytes: 1000,
  shortest_stay: 1ms,
  longest_stay: 20ms,
  max_held_mail: 1000,
  retry_delay: 1ms,
}

// Counts the actors that have to be in memory, since they've woken or run since their last save.
data Headcount { sizes: Map<Int, Int> = Map(), bytes: Int = 0, most: Int = 0, fired: Int = 0 }

locked port Census = Headcount {
  woke,
  ran,
  saved,
  count_reminder,
  reminders,
  total,
  peak,
  is_empty,
}

fn Headcount.woke(edit self, device: Int, memory: Size) {
  if @sizes.has(device) { panic("device {device} has two awake actors") }
  @ran(device, memory)
}

fn Headcount.ran(edit self, device: Int, memory: Size) {
  size = memory + dormant.bookkeeping_bytes
  @bytes += size - (@sizes.put(device, size) else 0)
  @most = max(@most, @bytes)
}

fn Headcount.saved(edit self, device: Int) { @bytes -= @sizes.swap_remove(device) else 0 }

fn Headcount.count_reminder(edit self) { @fired += 1 }

fn Headcount.reminders(self) -> Int { @fired }

fn Headcount.total(self) -> Int { @bytes }

fn Headcount.peak(self) -> Int { @most }

fn Headcount.is_empty(self) -> Bool { @sizes.is_empty() }

// A packet is its number, and sets a reminder with that name. One more is set from outside.
const from_outside = packets_in_all
const reminders_in_all = packets_in_all + 1

type Band { device: Int, packets: Int = 0, owed: Map<Int, Moment> = Map() }

fn counted(take band: Band) -> Band {
  Census.woke(band.device, band.memory())
  band
}

fn is_unlucky() -> Bool { Random.below(20) == 0 }

// This is long enough for a thread to put back the rest of its batch.
fn maybe_stall() {
  if Random.below(500) == 0 { _ = tasks.sleep(1ms) }
}

Band is Actor {
  fn create(device: Int) -> Band {
    counted(Band { device, owed: Map.of_pairs([(from_outside, Moment.epoch())]) })
  }

  fn handle(edit self, take packet: Int, edit turn: Turn) {
    if turn.device != @device { panic("a packet reached the wrong band") }
    if packet != @packets { panic("a packet was lost, repeated or out of order") }
    maybe_stall()
    @packets += 1
    Census.ran(@device, @memory())

    // Some of these find the actor awake, and some have to wake it.
    due = turn.now + Random.below(30) * 1ms
    @owed[packet] = due
    turn.remind(packet, due)
  }

  fn handle_reminder(edit self, name: Int, edit turn: Turn) {
    due = @owed.swap_remove(name) else panic("a reminder came twice, or to the wrong band")
    if turn.now < due { panic("a reminder came early") }
    Census.ran(@device, @memory())
    Census.count_reminder()
  }

  fn pack(self, edit out: List<u8>) fails PackError {
    out.put_le_i64(@device)
    if is_unlucky() { fail PackError { reason: "a planned failure" } }
    out.put_le_i64(@packets)
    for name, due in @owed {
      out.put_le_i64(name)
      out.put_le_i64(due.micros())
    }
  }

  fn unpack(bytes: [u8]) -> Band {
    numbers = bytes.chunks(8).map(chunk => Int.wrap(chunk.load_le64(0)))
    owed = Map.of(numbers[2..].chunks(2).list(), pair => (pair[0], Moment.epoch() + pair[1] * 1us))
    counted(Band { device: numbers[0], packets: numbers[1], owed })
  }

  fn memory(self) -> Size {
    (@device * 37 + @packets * 401) % (settings.max_actor_bytes + 1)
  }
}

type Flaky {}

Flaky is Storage {
  fn load(self, device: Int) -> Storage.load {
    maybe_stall()
    if is_unlucky() { :unavailable("a planned failure") } else { Storage.load(device) }
  }

  fn save(self, device: Int, version: Int, bytes: [u8]) -> Storage.save {
    maybe_stall()
    if is_unlucky() { return :unavailable("a planned failure") }
    kept = match Storage.load(device) {
      :found(number, _) => number
      :missing => 0
      :unavailable(_) | :timed_out | :canceled | :malformed | :cut_short(_) =>
        panic("memory storage always answers")
    }

    if not (kept <= version <= kept + 1) { panic("a version went back, or skipped ahead") }
    answer = Storage.save(device, version, bytes)
    if answer is not :saved { return answer }
    if is_unlucky() {
      return :unavailable("a save that landed, but seemed to fail")
    }

    Census.saved(device)
    :saved
  }
}

locked port Bands = dormant.Runtime<Band>

fn sync_fleet(devices: Int, round: Int) {
  for first in 0..devices by syncing_at_once {
    for packet in round * packets_in_sync..(round + 1) * packets_in_sync {
      for device in first..min(first + syncing_at_once, devices) {
        dormant.send(Bands, device, packet)
        if packet == 0 {
          Bands.remind(Reminder { device, name: from_outside, due: Bands.now() + 10ms })
        }
      }
    }
  }
}

fn drive(devices: Int) {
  for round in 0..rounds { sync_fleet(devices, round) }
  while tasks.sleep(10ms) is :woke {
    status = Bands.status()
    if status.held_mail == 0 and status.reminders == 0 { break }
  }

  if not dormant.close(Bands, 1m).is_empty() { panic("a reminder was left over") }
}

// Sets one cap after another, and watches the census until each is about to be in force.
fn change_caps(count: Int) {
  largest = settings.max_actor_bytes + dormant.bookkeeping_bytes
  var cap = settings.max_awake_bytes
  for _ in 0..count {
    wanted = largest + Random.below(settings.max_awake_bytes - largest + 1)
    Bands.set_cap(wanted)
    cap = max(cap, wanted)
    while tasks.sleep(50us) is :woke {
      status = Bands.status()
      if not (wanted <= status.cap <= cap) { panic("the cap in force moved the wrong way") }
      cap = status.cap
      if max(Census.total(), status.awake_bytes) > cap { panic("the cap in force was passed") }
      if cap <= wanted + 2 * largest { break }
    }
  }
}

fn check_counts(devices: Int) {
  status = Bands.status()
  Console.print("{status.counts}, with at most {Census.peak()} bytes awake")
  if not Census.is_empty() { panic("an actor outlived close") }
  if Census.reminders() != devices * reminders_in_all { panic("a reminder was lost") }
  if Census.peak() > settings.max_awake_bytes { panic("the cap was passed") }
  if Census.peak() > status.peak_awake_bytes { panic("the runtime's peak is too low") }
  if Census.peak() < settings.max_awake_bytes / 2 { panic("memory was never short") }
  if min(status.counts.failed_loads, status.counts.failed_saves) == 0 { panic("nothing failed") }
}

fn check_stored(device: Int) {
  :found(_, bytes) = Storage.load(device) else panic("device {device} was never saved")
  band = Band.unpack(packed_state(bytes) else panic("device {device} has a damaged record"))
  if band.device != device or band.packets != packets_in_all or not band.owed.is_empty() {
    panic("device {device} was saved with the wrong state")
  }
}

fn report(take problem: Problem<Int>) {
  if problem is :unreadable(_, _, _) | :too_large(_, _) { panic("{problem}") }
  if problem is :save_failed(_, "the storage has a later version") { panic("{problem}") }
}

fn main() -> u8 {
  (devices, cap_changes) = match Env.args().map(arg => arg.to_int()) {
    [some(count)] => (count, 0)
    [some(count), some(changes)] => (count, changes)
    else => {
      Log.line("usage: stress DEVICES [CAP_CHANGES]")
      return 2
    }
  }

  with Census = Headcount {} {
    with Bands = dormant.Runtime<Band>.new(settings), Storage = dormant.memory_storage() {
      cores.each(2 + 2 * threads_of_each_kind, thread => if thread == 0 {
        drive(devices)
      } else if thread == 1 {
        change_caps(cap_changes)
      } else if thread < 2 + threads_of_each_kind {
        dormant.run_worker(Bands, report)
      } else {
        with Storage = Flaky {} { dormant.run_loader(Bands, report) }
      })

      check_counts(devices)
      for device in 0..devices { check_stored(device) }
    }
  }

  Console.print("every band had each packet and reminder once")
  0
}
