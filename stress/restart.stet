// Crashes a fleet on real threads, and starts it again from its storage.
//
//     restart DEVICES
//
// Each band syncs and sets a reminder, while gateways flush and some loads and saves fail. After
// the crash, two threads restore the whole fleet while every other band syncs again.

import cores
import dormant { Actor, Problem, Settings, Storage, Turn }
import tasks

const gateways = 2
const syncing_at_once = 2000

const settings = Settings {
  max_awake_bytes: 2 << 20,
  max_actor_bytes: 16,
  retry_delay: 1ms,
  checkpoint_interval: 5ms,
  stores_reminders: true,
}

// A message is the time for the band's one reminder.
type Band { syncs: Int = 0, reminders: Int = 0 }

Band is Actor {
  fn create(_device: Int) -> Band { Band {} }

  fn handle(edit self, take due: Moment, edit turn: Turn) {
    @syncs += 1
    turn.remind(0, due)
  }

  fn handle_reminder(edit self, _name: Int, edit _turn: Turn) { @reminders += 1 }

  fn pack(self, edit out: List<u8>) {
    out.put_le_i64(@syncs)
    out.put_le_i64(@reminders)
  }

  fn unpack(bytes: [u8]) -> Band {
    Band { syncs: Int.wrap(bytes.load_le64(0)), reminders: Int.wrap(bytes.load_le64(8)) }
  }

  fn memory(self) -> Size { 16 }
}

data Calls { devices: Set<Int> = Set() }

locked port UnderWay = Calls { begin, end }

fn Calls.begin(edit self, device: Int) {
  if not @devices.add(device) {
    panic("the storage had two calls at once for device {device}")
  }
}

fn Calls.end(edit self, device: Int) { @devices.swap_remove(device) }

fn is_unlucky() -> Bool { Random.below(1000) == 0 }

type Watched {}

Watched is Storage {
  fn load(self, device: Int) -> Storage.load {
    if is_unlucky() { return :unavailable("a planned failure") }
    UnderWay.begin(device)
    answer = Storage.load(device)
    UnderWay.end(device)
    answer
  }

  fn save(self, device: Int, version: Int, bytes: [u8]) -> Storage.save {
    if is_unlucky() { return :unavailable("a planned failure") }
    UnderWay.begin(device)
    answer = Storage.save(device, version, bytes)
    UnderWay.end(device)
    answer
  }
}

locked port Bands = dormant.Runtime<Band>

fn stored(device: Int) -> Band {
  :found(_, bytes) = Storage.load(device) else panic("device {device} was never saved")
  Band.unpack(bytes)
}

fn sync_and_flush(devices: [Int], due: Moment) {
  for group in devices.chunks(syncing_at_once) {
    for device in group { dormant.send(Bands, device, due) }
    dormant.flush(Bands, 1m)
    if group.any(device => stored(device).syncs != 1) { panic("a flush returned too soon") }
  }
}

fn restore_all(devices: [Int]) {
  var left = copy devices
  with Storage = Watched {} {
    while not left.is_empty() { left = dormant.restore(Bands, left).keys() }
  }
}

fn report(take problem: Problem<Moment>) {
  if problem is not (:load_failed(_, _) | :save_failed(_, _)) { panic("{problem}") }
}

fn run_thread(index: Int) {
  if index == 0 { return dormant.run_worker(Bands, report) }
  with Storage = Watched {} { dormant.run_loader(Bands, report) }
}

data Crash {}

fn run_until_crash(fleet: [Int], due: Moment) {
  cores.each(4, thread => if thread < 3 {
    run_thread(thread)
  } else {
    _ = tasks.map_index(
      gateways,
      gateway => sync_and_flush(fleet.filter(device => device % gateways == gateway), due),
    )
    fail Crash {}
  }) catch Crash(_) {}
}

// The even bands move their reminders to now. The odd ones stay silent, and keep theirs.
fn run_again(fleet: [Int], due: Moment) {
  cores.each(5, thread => match thread {
    0..=2 => run_thread(thread)
    3 => restore_all(fleet) catch :closed {}
    else => {
      for group in fleet.chunks(syncing_at_once) {
        for device in group.filter(device => device % 2 == 0) {
          dormant.send(Bands, device, Bands.now())
        }

        restore_all(group)
      }

      dormant.flush(Bands, 1m)
      left = dormant.close(Bands, 1m)
      if left.size != fleet.size / 2 or left.any(kept => kept.device % 2 == 0 or kept.due != due) {
        panic("the wrong reminders were restored")
      }
    }
  })
}

fn main() -> u8 {
  [some(count)] = Env.args().map(arg => Size.of(try arg.to_int())) else {
    Log.line("usage: restart DEVICES")
    return 2
  }

  (fleet, due) = (List.filled_by(count, device => device), Clock.now() + 1h)
  with UnderWay = Calls {}, Storage = dormant.memory_storage() {
    started = Clock.monotonic()
    with Bands = dormant.Runtime<Band>.new(settings) { run_until_crash(fleet, due) }
    crashed = Clock.monotonic()
    with Bands = dormant.Runtime<Band>.new(settings) { run_again(fleet, due) }
    Console.print(
      "crashed after {crashed - started}, and ran again in {Clock.monotonic() - crashed}"
    )
    for device in fleet {
      again = Int(device % 2 == 0)
      if stored(device) != (Band { syncs: 1 + again, reminders: again }) {
        panic("device {device} was saved with the wrong state")
      }
    }
  }

  0
}
