// Two wristbands report their steps and fall asleep. One syncs again, and the other is woken by a
// reminder because it hasn't.

import cores
import dormant { Actor, PackError, Problem, Settings, Storage, Turn }
import tasks

const overdue = 0  // The name of a reminder.

type Band { steps: Int = 0 }

Band is Actor {
  fn create(_device: Int) -> Band { Band {} }

  fn handle(edit self, take steps: u32, edit turn: Turn) {
    @steps += steps
    Console.print("band {turn.device} is at {@steps} steps")
    turn.remind(overdue, turn.now + 1s)  // This replaces the one from the last sync.
  }

  fn handle_reminder(edit self, _name: Int, edit turn: Turn) {
    Console.print("band {turn.device} has been quiet since {@steps} steps")
  }

  fn pack(self, edit out: List<u8>) { out.put_le_i64(@steps) }

  fn unpack(bytes: [u8]) -> Band fails PackError {
    if bytes.size != 8 { fail PackError { reason: "a band is 8 bytes" } }
    Band { steps: Int.wrap(bytes.load_le64(0)) }
  }

  fn memory(self) -> Size { 8 }
}

locked port Bands = dormant.Runtime<Band>

fn sync() {
  dormant.send(Bands, 1, 120)
  dormant.send(Bands, 2, 45)
  _ = tasks.sleep(700ms)
  Console.print("{Bands.status().awake} awake")
  dormant.send(Bands, 1, 300)
  _ = tasks.sleep(700ms)

  // This handles the mail that's left, saves every actor and ends the other threads.
  reminders = dormant.close(Bands, 30s)
  Console.print("closed with {reminders.size} reminder left")
}

fn report(take problem: Problem<u32>) { Log.line("{problem}") }

fn main() {
  settings = Settings { max_awake_bytes: 64 << 20, max_actor_bytes: 8, shortest_stay: 100ms }
  with Bands = dormant.Runtime<Band>.new(settings), Storage = dormant.memory_storage() {
    cores.each(4, thread => match thread {
      0 => sync()
      1 => dormant.run_worker(Bands, report)
      else => dormant.run_loader(Bands, report)
    })
  }
}
