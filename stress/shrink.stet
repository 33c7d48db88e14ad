// Lowers the cap to a tenth of what a whole fleet of awake bands takes, on real threads, and raises
// it again.
//
//     shrink DEVICES

import cores
import dormant { Actor, PackError, Problem, Settings, Status, Storage, Turn }
import tasks

const settings = Settings {
  max_awake_bytes: 1 << 40,
  max_actor_bytes: 1000,
  shortest_stay: 1h,
  longest_stay: 1h,
}

const band_bytes = 1 + dormant.bookkeeping_bytes

type Band { syncs: u8 = 0 }

Band is Actor {
  fn create(_device: Int) -> Band { Band {} }

  fn handle(edit self, take round: u8, edit _turn: Turn) {
    if round != @syncs { panic("a band lost its state") }
    @syncs += 1
  }

  fn handle_reminder(edit self, _name: Int, edit _turn: Turn) {}

  fn pack(self, edit out: List<u8>) { out.push(@syncs) }

  fn unpack(bytes: [u8]) -> Band { Band { syncs: bytes[0] } }

  fn memory(self) -> Size { 1 }
}

locked port Bands = dormant.Runtime<Band>

fn wait_for(is_done: fn(Status) -> Bool) {
  started = Clock.monotonic()
  while not is_done(Bands.status()) {
    if Clock.monotonic() - started > 1m { panic("stuck at {Bands.status()}") }
    _ = tasks.sleep(1ms)
  }
}

fn sync_fleet(devices: Int, round: u8) {
  var batch = Deque.of(List.filled_by(devices, device => (Int(device), round)))
  dormant.send_all(Bands, edit batch)
  wait_for(status => status.held_mail == 0)
}

fn drive(devices: Int) {
  sync_fleet(devices, 0)

  // They all just fit this one, so the call has to look for the largest of them.
  called = Clock.monotonic()
  Bands.set_cap(devices * band_bytes)
  lowered = Clock.monotonic()
  Console.print("a cap that they just fit took {lowered - called} to set")

  kept = devices / 10
  Bands.set_cap(kept * band_bytes)
  wait_for(status => status.awake <= kept)
  Console.print("{devices - kept} bands took {Clock.monotonic() - lowered} to sleep")
  _ = tasks.sleep(100ms)
  if Bands.status().awake != kept { panic("the wrong number slept") }

  Bands.set_cap(settings.max_awake_bytes)
  sync_fleet(devices, 1)
  if Bands.status().awake != devices { panic("the higher cap wasn't used") }

  // This time mail flows meanwhile. Once they fit, its turns bring the cap into force exactly.
  Bands.set_cap(kept * band_bytes)
  sync_fleet(devices, 2)
  wait_for(status => status.awake <= kept)
  sync_fleet(devices, 3)
  if Bands.status().cap != kept * band_bytes { panic("the lower cap isn't in force") }
  _ = dormant.close(Bands, 1m)
}

fn report(take problem: Problem<u8>) { panic("{problem}") }

fn main() -> u8 {
  [some(devices)] = Env.args().map(arg => arg.to_int()) else {
    Log.line("usage: shrink DEVICES")
    return 2
  }

  with Bands = dormant.Runtime<Band>.new(settings), Storage = dormant.memory_storage() {
    cores.each(4, thread => match thread {
      0 => drive(devices)
      1 => dormant.run_worker(Bands, report)
      else => dormant.run_loader(Bands, report)
    })
  }

  Console.print("every band kept its state")
  0
}
