// Times a fleet of wristbands on real threads, and checks every one of them afterward.
//
//     bench DEVICES [WORKERS LOADERS]
//
// A few thousand bands sync at a time, with their packets mixed together. The whole fleet syncs
// twice, so that the second round wakes every actor from its bytes. Each sync moves a reminder, and
// one save in a thousand fails.

import cores
import dormant { Actor, PackError, Problem, Settings, Storage, Turn }

const syncing_at_once = 4000
const packets_in_sync = 8
const rounds = 2

const settings = Settings { max_awake_bytes: 8 << 20, max_actor_bytes: 128, retry_delay: 5ms }

data Packet { sequence: u32, steps: u32 }

type Band { packets: u32 = 0, steps_by_hour: [u32; 8] = [0; 8] }

const packed_band_size = 36

Band is Actor {
  fn create(_device: Int) -> Band { Band {} }

  fn handle(edit self, take packet: Packet, edit turn: Turn) {
    if packet.sequence != @packets { panic("a packet was lost, repeated or out of order") }
    @packets += 1
    @steps_by_hour[packet.sequence % 8] += packet.steps
    if @packets % packets_in_sync == 0 { turn.remind(0, turn.now + 1h) }
  }

  fn handle_reminder(edit self, _name: Int, edit _turn: Turn) { panic("a reminder came early") }

  fn pack(self, edit out: List<u8>) {
    out.put_le32(@packets)
    out.put_le32s(@steps_by_hour, steps => steps)
  }

  fn unpack(bytes: [u8]) -> Band fails PackError {
    if bytes.size != packed_band_size { fail PackError { reason: "not a band" } }
    var band = Band { packets: bytes.load_le32(0) }
    for hour in 0..8 { band.steps_by_hour[hour] = bytes.load_le32(4 + 4 * hour) }
    band
  }

  fn memory(self) -> Size { packed_band_size }
}

type Flaky {}

Flaky is Storage {
  forward load

  fn save(self, device: Int, version: Int, bytes: [u8]) -> Storage.save {
    if Random.below(1000) == 0 { return :unavailable("a planned failure") }
    Storage.save(device, version, bytes)
  }
}

locked port Bands = dormant.Runtime<Band>

data Wrong { what: Text }

fn steps_of(device: Int) -> u32 { u32(device % 500) }

fn sync_fleet(devices: Int, round: Int) {
  var batch = Deque<(Int, Packet)>()
  for first in 0..devices by syncing_at_once {
    for packet in 0..packets_in_sync {
      sequence = u32(round * packets_in_sync + packet)
      for device in first..min(first + syncing_at_once, devices) {
        batch.push_back((device, Packet { sequence, steps: steps_of(device) }))
      }

      dormant.send_all(Bands, edit batch)
    }
  }
}

fn drive(devices: Int) {
  started = Clock.monotonic()
  for round in 0..rounds { sync_fleet(devices, round) }
  reminders = dormant.close(Bands, 1m)
  ms = max((Clock.monotonic() - started).ms(), 1)
  status = Bands.status()
  messages = devices * rounds * packets_in_sync
  Console.print("{devices.with_commas()} devices in {ms} ms")
  Console.print("{(messages * 1000 / ms).with_commas()} messages a second")
  Console.print("{(status.counts.wakes * 1000 / ms).with_commas()} wakes and sleeps a second")
  Console.print("{status.counts.failed_saves.with_commas()} saves failed")
  Console.print("{status.peak_awake_bytes.with_commas()} bytes awake at most")
  if status.peak_awake_bytes > settings.max_awake_bytes { fail Wrong { what: "the cap" } }
  if reminders.size != devices { fail Wrong { what: "the number of reminders" } }
}

fn check_stored(device: Int) {
  :found(_, bytes) = Storage.load(device) else fail Wrong { what: "device {device} is missing" }
  band = Band.unpack(bytes[..packed_band_size])
  is_right = band.packets == rounds * packets_in_sync
    and band.steps_by_hour.all(steps => steps == rounds * steps_of(device))
  if not is_right { fail Wrong { what: "the state of device {device}" } }
}

fn report(take problem: Problem<Packet>) {
  if problem is not :save_failed(_, _) { Log.line("{problem}") }
}

fn main() -> u8 {
  (devices, workers, loaders) = match Env.args().map(arg => arg.to_int() else 0) {
    [count] => (count, 1, 2)
    [count, worker_count, loader_count] => (count, worker_count, loader_count)
    else => (0, 0, 0)
  }

  if not (1 <= devices <= 1_000_000_000 and 1 <= workers <= 100 and 1 <= loaders <= 100) {
    Log.line("usage: bench DEVICES [WORKERS LOADERS]")
    return 2
  }

  with Bands = dormant.Runtime<Band>.new(settings), Storage = dormant.memory_storage() {
    with Storage = Flaky {} {
      cores.each(1 + workers + loaders, thread => if thread == 0 {
        drive(devices)
      } else if thread <= workers {
        dormant.run_worker(Bands, report)
      } else {
        dormant.run_loader(Bands, report)
      })
    }

    for device in 0..devices { check_stored(device) }
  }

  Console.print("every band has all of its packets")
  0
}
