# dormant
A Stet package that gives each of millions of devices an actor. An actor is woken when a message
arrives, handles one message at a time, and is packed back into bytes when it goes quiet. Awake
memory is capped, and each device's own syncing rhythm decides how long its actor stays up.

## Using it
Add it to your program with `stet add PATH/TO/THIS fleet/dormant`, and put `may use Clock, tasks`
below its entry in your package.stet. A package can't start threads, so you lend it some: at least
one worker, which runs handlers, and one loader, which wakes and saves actors.

This is demo/main.stet, which `stet build demo/main.stet -o tmp/demo` builds.

```stet
import cores
import fleet/dormant { Actor, PackError, Problem, Settings, Storage, Turn }
import tasks

const overdue = 0  // The name of a reminder.

type Band { steps: Int = 0 }

Band is Actor {
  fn create(_device: Int) -> Band { Band {} }

  fn handle(edit self, take steps: u32, edit turn: Turn) {
    @steps += steps
    Console.print("band {turn.device} is at {@steps} steps")
    turn.remind(overdue, turn.now + 1s)  // This replaces the one from the last sync.
  }

  fn handle_reminder(edit self, _name: Int, edit turn: Turn) {
    Console.print("band {turn.device} has been quiet since {@steps} steps")
  }

  fn pack(self, edit out: List<u8>) { out.put_le_i64(@steps) }

  fn unpack(bytes: [u8]) -> Band fails PackError {
    if bytes.size != 8 { fail PackError { reason: "a band is 8 bytes" } }
    Band { steps: Int.wrap(bytes.load_le64(0)) }
  }

  fn memory(self) -> Size { 8 }
}

locked port Bands = dormant.Runtime<Band>

fn sync() {
  dormant.send(Bands, 1, 120)
  dormant.send(Bands, 2, 45)
  _ = tasks.sleep(700ms)
  Console.print("{Bands.status().awake} awake")
  dormant.send(Bands, 1, 300)
  _ = tasks.sleep(700ms)

  // This handles the mail that's left, saves every actor and ends the other threads.
  reminders = dormant.close(Bands, 30s)
  Console.print("closed with {reminders.size} reminder left")
}

fn report(take problem: Problem<u32>) { Log.line("{problem}") }

fn main() {
  settings = Settings { max_awake_bytes: 64 << 20, max_actor_bytes: 8, shortest_stay: 100ms }
  with Bands = dormant.Runtime<Band>.new(settings), Storage = dormant.memory_storage() {
    cores.each(4, thread => match thread {
      0 => sync()
      1 => dormant.run_worker(Bands, report)
      else => dormant.run_loader(Bands, report)
    })
  }
}
```

| Call | What it does |
|-|-|
| `dormant.send(Bands, device, message)` | Accepts a message, from any thread. It waits while the runtime holds `max_held_mail` letters. |
| `dormant.send_all(Bands, edit batch)` | The same for a Deque of `(device, message)`, and quicker. |
| `Bands.try_send(device, message)` | Fails where `send` would wait. Use this one in a handler or in `report`. |
| `turn.remind(name, due)`, `turn.cancel_reminder(name)` | Sets, moves or cancels one of this actor's reminders. |
| `Bands.remind(reminder)`, `Bands.now()` | Sets a reminder from outside, and tells the time that reminders go by. |
| `Bands.status()` | Counts awake actors, memory, mail, reminders, wakes and failures. |
| `dormant.close(Bands, timeout)` | Handles the mail that's left, saves every actor, and returns the reminders that haven't fired. |

dormant.stet describes `Settings`, `Actor` and each `Problem` that `report` can get. To keep
sleepers in files or a database, provide its `Storage` port, which is `load` and `save`.

## How it behaves
- **The stay.** A device's last eight gaps between syncs are saved with its actor. The actor stays
  up for whichever time would have been cheapest over those, if a wake costs as much as
  `longest_stay` of idling. A band that syncs every 10 s stays up, and an hourly one sleeps after
  `shortest_stay`.
- **The cap** counts what your `memory()` reports, and 256 bytes more for each awake actor. Each
  load and turn first reserves `max_actor_bytes`, so the cap holds as long as no actor outgrows
  that. One that does is reported. Mail, reminders and packed bytes are outside the cap.
- **Failures.** If `pack` or the storage fails, the actor stays awake and the save is tried again.
  If the storage can't load, the mail is held. If `unpack` fails, the mail goes to `report`.
- **Only saved actors outlive the process.** Mail, reminders and an awake actor's changes are in
  memory, so call `close` before you exit. A panic in a handler ends the process.

## Speed
`stet build bench/main.stet -o tmp/bench && tmp/bench 10000000` syncs ten million bands twice, 4,000
at a time, under an 8 MiB cap, with one save in a thousand failing. On four cores, with one worker
and two loaders, it took 22 to 28 s. That's about 6 million messages and 750,000 wakes and sleeps
a second. It peaked at 1.9 GB, or 190 bytes a device, with each band's 36 bytes and its reminder.

The scheduler has one lock, which is the limit when handlers are this quick. More threads only help
if your handlers or your storage are slow.

## What's proved, and what's tested
These are proved, for the parts that the scheduler is built from:
- A device's slot holds no state while a thread has it, so it has none to give to a second thread.
- A slot adds mail at the end in every phase, keeps it through a load or a save, and hands it over
  whole and in order. The only letters that it drops are those that the scheduler withdraws.
- An idle slot has no unread mail. That only an idle slot is saved is checked on every call.
- A slot that's told that a save failed keeps exactly the state that it's handed back. (`pack` can
  only read the state, which the compiler checks.)
- The memory count grants a reservation exactly when it fits, and stays within the cap when an actor
  ends up no larger than its limit.
- A bedtime is between the shortest and the longest stay away.

That the scheduler and the threads use those parts rightly is only tested, so no rule in NOTES.md is
proved of the whole runtime. Reminders, the choice of stay and the memory storage are only tested.
- tests/scheduler_rules.tests checks the rules with jobs that overlap and fail in random orders.
- tests/faults.tests simulates threads that race, and storage calls that are lost or land late.
- test/fleet.sh runs two million bands on real threads, and checks each one.
