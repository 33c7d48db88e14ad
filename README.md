# dormant
A Stet package that gives each of millions of devices an actor. An actor is woken when a message
arrives, handles one message at a time, and is packed back into bytes when it goes quiet. Awake
memory is capped, and each device's own syncing rhythm decides how long its actor stays up.

## Using it
Add it to your program with `stet add PATH/TO/THIS fleet/dormant`, and put `may use Clock, tasks`
below its entry in your package.stet. A package can't start threads, so you lend it some: at least
one worker, which runs handlers, and one loader, which wakes and saves actors.

This is demo/main.stet, which `stet build demo/main.stet -o tmp/demo` builds.

```stet
import cores
import fleet/dormant { Actor, PackError, Problem, Settings, Storage, Turn }
import tasks

const overdue = 0  // The name of a reminder.

type Band { steps: Int = 0 }

Band is Actor {
  fn create(_device: Int) -> Band { Band {} }

  fn handle(edit self, take steps: u32, edit turn: Turn) {
    @steps += steps
    Console.print("band {turn.device} is at {@steps} steps")
    turn.remind(overdue, turn.now + 1s)  // This replaces the one from the last sync.
  }

  fn handle_reminder(edit self, _name: Int, edit turn: Turn) {
    Console.print("band {turn.device} has been quiet since {@steps} steps")
  }

  fn pack(self, edit out: List<u8>) { out.put_le_i64(@steps) }

  fn unpack(bytes: [u8]) -> Band fails PackError {
    if bytes.size != 8 { fail PackError { reason: "a band is 8 bytes" } }
    Band { steps: Int.wrap(bytes.load_le64(0)) }
  }

  fn memory(self) -> Size { 8 }
}

locked port Bands = dormant.Runtime<Band>

fn sync() {
  dormant.send(Bands, 1, 120)
  dormant.send(Bands, 2, 45)
  _ = tasks.sleep(700ms)
  Console.print("{Bands.status().awake} awake")
  dormant.send(Bands, 1, 300)
  _ = tasks.sleep(700ms)

  // This handles the mail that's left, saves every actor and ends the other threads.
  reminders = dormant.close(Bands, 30s)
  Console.print("closed with {reminders.size} reminder left")
}

fn report(take problem: Problem<u32>) { Log.line("{problem}") }

fn main() {
  settings = Settings { max_awake_bytes: 64 << 20, max_actor_bytes: 8, shortest_stay: 100ms }
  with Bands = dormant.Runtime<Band>.new(settings), Storage = dormant.memory_storage() {
    cores.each(4, thread => match thread {
      0 => sync()
      1 => dormant.run_worker(Bands, report)
      else => dormant.run_loader(Bands, report)
    })
  }
}
```

| Call | What it does |
|-|-|
| `dormant.send(Bands, device, message)` | Accepts a message, from any thread. It waits while the runtime holds `max_held_mail` letters. |
| `dormant.send_all(Bands, edit batch)` | The same for a Deque of `(device, message)`, and quicker. |
| `Bands.try_send(device, message)` | Fails where `send` would wait. Use this one in a handler or in `report`. |
| `turn.remind(name, due)`, `turn.cancel_reminder(name)` | Sets, moves or cancels one of this actor's reminders. |
| `Bands.remind(reminder)`, `Bands.now()` | Sets a reminder from outside, and tells the time that reminders go by. |
| `Bands.set_cap(bytes)` | Sets a new cap on awake memory, from any thread, without waiting. |
| `Bands.status()` | Counts awake actors, memory, mail, reminders, wakes, checkpoints and failures, and gives the cap that's in force. |
| `dormant.flush(Bands, timeout)` | Returns once every message accepted so far has been handled and saved, or handed back in a `report` that has returned. |
| `dormant.restore(Bands, devices)` | Brings back these devices' stored reminders, and returns a Map of those that it couldn't read, with the reasons. |
| `dormant.close(Bands, timeout)` | Handles the mail that's left, saves every actor, and returns the reminders that haven't fired. |

dormant.stet describes `Settings`, `Actor` and each `Problem` that `report` can get. To keep
sleepers in files or a database, provide its `Storage` port, which is `load` and `save`.

## Changing the cap
```stet
Bands.set_cap(256 << 20)  // For the morning rush.
Bands.set_cap(16 << 20)  // For the night.
Console.print("the actors can still take up to {Bands.status().cap} bytes")
```

The call doesn't wait, so a handler or `report` may make it, and it works during a close. The latest
cap that it accepted is the one wanted. For one under `max_actor_bytes` plus 256, it fails with
`CapTooSmall` and changes nothing.

- **A higher cap** is in force at once, and devices that were waiting for memory get the room.
- **For a lower cap,** idle actors go to sleep, earliest bedtime first, until the rest fit. If they
  fit already, none does. Mail and reminders are delivered meanwhile about as soon as under the
  lower cap, with one wake for every two sleeps at most.
- **`status().cap` is the cap in force,** and a lower one takes time. It trails `awake_bytes` down,
  by up to your new cap or two largest actors, whichever is more. So read it before you give the
  memory to another job. Actors that can't be saved, or that always have mail, hold it up.
- **It can stop up to two largest actors above your cap,** if those that fit have no room left for
  their turns. Mail for all of them at once would otherwise be stuck. The next turns and wakes make
  the room that they need by putting idle actors to sleep, and bedtimes make it too.
- **`peak_awake_bytes`** counts from the start of the run, so it may be over a lowered cap.

## Surviving a crash
By default, an actor is only saved when it goes to sleep, and reminders aren't saved at all. Turn on
checkpoints and stored reminders, and begin each run by restoring the fleet's reminders:

```stet
const settings = Settings {
  max_awake_bytes: 64 << 20,
  max_actor_bytes: 8,
  checkpoint_interval: 5s,
  stores_reminders: true,
}

fn serve(fleet: [Int]) {
  // Nothing else would read a silent band's reminders. Any that are overdue fire at once.
  for device, reason in dormant.restore(Bands, fleet) {
    Log.line("band {device} has to be restored again later: {reason}")
  }

  dormant.send(Bands, 1, 120)
  dormant.flush(Bands, 30s)
  Console.print("band 1 may discard its steps")
}
```

Run `serve` in place of `sync` above, with a `Storage` that outlives the process. Each device comes
back with the state that it had at one point between its turns, and with that point's reminders. A
save that lands late, from this run or an earlier one, can't undo a later one that worked.

A crash can still **lose**
- messages that no flush has covered, and whatever an actor did after its last save. That's about
  one interval's worth, however many sleepers are waiting to be loaded. It's more while saves are
  slow or failing, or every loader is in one slow load.
- a reminder that was set from outside, until its device is next saved. Setting one causes no save,
  even in a flush or a close.
- mail that was handed back, unless your `report` keeps it.

A crash can **repeat**
- a reminder that was handled, handed back, moved or canceled after its device's last save. It comes
  at its old time. A flush only covers messages, so it doesn't save an actor for a reminder's turn.
- what a handler did outside its actor, if the turn wasn't saved and its message is sent again.
- a message that was saved before its flush returned, if the band sends it again. Number the
  messages if that matters.

## How it behaves
- **The stay.** A device's last eight gaps between syncs are saved with its actor. The actor stays
  up for `shortest_stay`, or for one of those gaps and a quarter more, up to `longest_stay`. It
  takes whichever would have been cheapest over the eight, if a wake costs as much as `longest_stay`
  of idling. A band that syncs every 10 s stays up, and an hourly one sleeps after `shortest_stay`.
- **The cap** counts what your `memory()` reports, and 256 bytes more for each awake actor. Each
  load and turn first reserves `max_actor_bytes`, so the cap holds as long as no actor outgrows
  that. One that does is reported. If the cap has room for four of the largest, each also leaves
  room for one other actor's turn. Mail, reminders and packed bytes are outside the cap. Allow
  several times `max_actor_bytes` for each worker and loader, or their reservations alone will put
  actors to sleep early.
- **Failures.** If `pack` or the storage fails, the actor stays awake and the save is tried again.
  If that was an early sleep, it keeps its bedtime, and only sleeps sooner if memory is still short
  or a close has begun. If the storage can't load, the mail is held. If `unpack` fails, the mail
  goes to `report`.
- **Stalled mail.** A device is stalled from when its load fails until one works or its mail is
  handed back. Set `max_stalled_mail` to limit the letters, fired reminders included, that are held
  for all stalled devices. When a load fails and they're over it, counting that device's, `report`
  gets all of that device's letters in order, as `:handed_back`. Its stored bytes and its other
  reminders stay, and its next letter tries a load at once. So wait before you send them again.
- **A checkpoint** saves an actor between turns, once its oldest unsaved turn ended
  `checkpoint_interval` ago. It leaves the actor awake, with the same bedtime. One that fails is
  reported as `:save_failed`, and the actor handles its mail until the retry. An actor that has had
  no turn since its last save sleeps without another.
- **A flush** has the actors concerned checkpointed, with or without an interval. It doesn't hasten
  a retry, or wait for later mail except as the limits below say, and it may overlap other flushes
  or a close. If time runs out, it fails with `NotFlushed`, which has the devices that it was
  waiting for, in rising order.
- **Stored reminders** are all that an actor hasn't had, even if they have fired. They take effect
  when a run first reads the device's bytes, in a wake or a restore, and never a second time. One
  that's set from outside replaces the stored one with its name, even before that's read. A close
  doesn't give those that were never read. With the setting off, they're ignored, and the device's
  next save drops them.
- **A restore** calls the storage from its caller's task, for one device at a time, so give several
  tasks a part of a long list each. It's safe while mail flows, and fails once a close has begun.
- **Each call of `close`** makes the loads and saves that are waiting for a retry due at once. Their
  waits start again from `retry_delay`, and double as usual.
- **A close that runs out of time** fails with `NotClosed`. That has every reminder that hasn't
  fired, and every device that's still awake or has mail, both in rising order of device. A reminder
  that has become a letter counts as mail. They're copies, so you can call `close` again.

## Limits that you may meet
- **Only what has been saved survives a crash,** so call `close` before you exit.
- **A handler's panic ends the process,** unless its worker is inside `tasks.isolated`. Then it
  strands its actor and up to 255 others, unsaved and unreported.
- **Bytes that hold reminders can't be read by earlier versions** of this package. And an earlier
  version's late save can undo a newer one, so let its saves end before you start this one.
- **A record that the storage cuts short can be read as a whole one.**
- **A save that lands between a restore and its device's wake** leaves that device with the new
  state and the old reminders.
- **Set a close's reminders again before you call `restore`,** or an overdue one comes twice.
- **One run with `stores_reminders` off drops those of each device that it saves,** with no report.
- **With it on, canceled reminders keep their memory** until their actor's next save.
- **A lower cap leaves much of the memory with the process,** whose tables stay at their largest.
  After five million bands, 643 MB of 1,034 MB stayed, and each flush still took 30 ms.
- **If memory is short during an outage, every idle actor is tried,** and each failure is reported.
- **Mail can wait for its actor's checkpoint.** It does while that's being saved. It also waits for
  a loader if the actor is busy and next in line, or if a flush is waiting for that checkpoint, up
  to the flush's timeout.
- **One device that can't be saved or loaded fails every flush,** while it has a message that hasn't
  been saved or handed back. The devices that the failure doesn't name have been flushed.
- **A flush waits for a turn that's under way.** That can hold later mail if a later flush covers it
  too, or if the actor is waiting for a retry. One whose retry was called off by mail counts as
  waiting until its next save, so a flush can run out of time behind its later mail.
- **Each flush looks at every awake actor,** so one for each sync takes time by the square of their
  number. Later mail for sleepers also slows a flush, since they share the loaders.
- **A device that can't be loaded can stop every sender,** by filling `max_held_mail`, unless you
  set `max_stalled_mail` under that. Even then it's only checked when a load fails. So a flood can
  hold senders up until that device's next try has failed, which is due within 64 times
  `retry_delay`.
- **Two actors that can't be saved, or always have mail, can stop everybody's** mail and reminders
  when memory is nearly full. So can one, if the cap has no room for four times `max_actor_bytes`
  and its 256. Those stay awake even if they fill the cap, or a lower one that you set.
- **Mail that needs room may wait for a slow save** of an actor that's going to sleep to make it.
- **An actor that gets mail while it's being saved may still sleep,** if others are waiting for
  memory, or a lowered cap needs its room. It's woken for that mail after those others.
- **A handler's sends are refused during a close,** like anyone's. So an actor that forwards what
  it's sent can't forward its last letters.
- **Mail can be handed back during a close,** when it can't be sent again, and `report` may get it
  after `close` has returned. So wait for the loaders to return before you exit.
- **A failed close doesn't know the reminders of a turn that is still with its worker.** It
  names that device, and a later close gives them.
- **After quick jobs, one may wait for several slow ones** while other threads are idle. Of 16
  one-second jobs on 16 workers, the last began after 8 s.
- **A band that syncs just within `longest_stay` sleeps nearly every time,** as gaps are rounded up.
- **Many reminders for one moment can fill the mail,** and stop every sender until they're handled.
- **A due reminder waits while the mail is full,** and setting one with the same name replaces it.

## Speed
`stet build bench/main.stet -o tmp/bench && tmp/bench 10000000` syncs ten million bands twice, 4,000
at a time, under an 8 MiB cap, with one save in a thousand failing. On four cores, with one worker
and two loaders, it took 22 to 28 s. That's about 6 million messages and 750,000 wakes and sleeps
a second. It peaked at 1.9 GB, or 190 bytes a device, with each band's 36 bytes and its reminder.

A close that failed with ten million reminders took half a second past its timeout to list them.

Those times are from before checkpoints, flushes and stored reminders were added. With none of them
in use, it now takes about 6% longer, in the same memory. With stored reminders on, it took about
two fifths longer again, and 73 more bytes a device.

A flush looks at every awake actor, under the lock. With a million awake, that took 10 ms, and one
that had to save them all took 1.1 s.

Adding `set_cap` made no difference that could be measured, to within 4%. With a million awake, the
call took up to 7 ms under the lock, and 900,000 of them took 0.4 s to go to sleep.

Keeping spare room and bedtimes, and sharing the loaders' time, cost about 5% more. They also
doubled the time that `set_cap` can take.

The scheduler has one lock, which is the limit when handlers are this quick. More threads only help
if your handlers or your storage are slow.

## What's proved, and what's tested
The proofs are mostly about the scheduler, which holds the actors and their mail, and hands the
threads their jobs: loads, turns and saves. They hold in whatever order jobs start, end and fail,
and are checked for the actor types in this repository.

These gaps apply to every rule below.
- **The threads are only tested.** That covers the locks, the clock, waiting and waking on time, and
  the loops that take a job, run your code and bring back the outcome. So no rule in NOTES.md is
  proved all the way from `send` to your handler.
- **Nothing is proved about how soon** mail or a reminder is handled, or that it ever is.
- **Your own routines and storage are trusted.**
- That a job's outcome is for the right device and kind of job is checked on every call.

| | Proved | Not proved |
|-|-|-|
| One actor | A device is only loaded if it has no actor and no job. Only one thread at a time is given its actor. Starting or ending a job changes no other device's actor or mail. | That a thread hands back the actor that it took. |
| Mail | An accepted message joins the end of its own device's mail, once. Unless it's handed back, it's kept through loads, saves and checkpoints. A turn gets all of the mail, in order, or the front of it if a flush is waiting. A turn that's never begun returns its mail to the front. | That an unreadable actor's mail is all in its `Problem`. |
| Stalled mail | A failed load hands back its device's mail exactly when the stalled letters, counting its own, are over your limit. All of that mail goes into one `Problem`, in order, and no other device's changes. | Telling a failed load from bytes that `unpack` refuses. |
| Sleep | An actor with unread mail is never chosen for sleep. An idle actor's bedtime doesn't move, even over a checkpoint, and a sleep that fails or is put off never brings it forward. It's only chosen sooner during a close, or when the room under the latest cap is less than an eighth of it or less than two largest actors, or less than was recorded as needed for jobs while a lower cap comes into force. | That a failed sleep doesn't put a bedtime off past the retry. Also which actor goes first, the record of what jobs need, and that reserved room doesn't make memory look short. |
| Failed saves | Unless the storage answers `:saved`, the loader gets a failure and the unchanged actor. Recording that failure keeps the actor awake, as it was. | That a failed checkpoint is passed on to the scheduler as a failure. |
| Checkpoints | After a turn, a checkpoint is due within the interval, and mail, later turns and failed saves don't call it off. It never begins early, and no loader is told to wait past it while the actor is between turns. The actor stays awake, with its mail. An actor sleeps without a save exactly if it has had no turn since one was recorded as working. | That a flush or another device's job leaves all that alone, that a busy actor is ever found between turns, the times of the retries, and that checkpoints keep up while sleepers are loaded. |
| Flushes | Beginning one changes no actor or mail, and hastens no retry. It marks each device whose last message is recorded as unsaved, and the scheduler doesn't call it done while a mark is left. Mail, turns and failed saves don't take a device's mark off. | **That every message has been saved when `flush` returns.** The marks are only part of that. Also waiting for reports, not waiting for later mail, and the devices in a failure. |
| Stored reminders | A device's are only taken in the first time that its bytes are read. Each that's then set was in those bytes, with that time. Each time that's saved is that reminder's own. | That a save and a read leave none out, that one set from outside replaces the stored one, that state and reminders are from one point, and all of `restore`. |
| Waking as it slept | What's saved reads back as the same packed bytes, rhythm and reminders. Each save has the version after the one that the actor woke with, or the last that the storage answered `:saved` or `:outdated` to. A device only counts as never saved if the storage says `:missing`. | The few lines that call your `create`, `pack` and `unpack`, and carry the version over. That those versions keep a late save from undoing a flush, across runs, is only tested. |
| Memory storage | It takes a save exactly when the version is newer and the record is under 4 GiB. A load returns the latest one, whatever was saved for other devices. | That a device's calls always go to the same one of its 61 parts. |
| The counts | `awake_bytes` is the awake actors' recorded sizes, with the room reserved for loads and turns. Unless an actor has ever outgrown `max_actor_bytes`, it never passes the cap in force, nor its peak the highest cap set. `held_mail` is the letters in mailboxes and turns, and never passes its limit. | That this is the memory that the process takes. After a lower cap it can take far more. Also that the size recorded is your `memory()` plus 256, that one too large is reported, and the rest of `Status`. |
| Changing the cap | A cap is refused exactly when it has no room for one largest actor, and then nothing changes. The call changes no actor, mail, bedtime, reminder or peak. The cap in force is never under the latest one accepted, and only a call raises it. Until it's down, no loader is told to wait while the actors don't fit and one has a bedtime. If they do fit, none is chosen early meanwhile, unless a close has begun, a device is waiting for room, or a job is recorded as having begun since they fit. | That record, and that the cap in force goes on down after the call. Also that mail and reminders are on time meanwhile. |
| The cap and waiting mail | If there's mail, and no device at all has a job, a retry or a checkpoint on its way, there's work for a thread at once. With room for four largest actors, that's also so for the others' mail while any one device is in a turn, a load or a checkpoint, or awaits a retry. Both suppose that no actor has outgrown `max_actor_bytes`. A sleep that works frees the actor's memory if the next in line has no room. | That such work goes on to deliver every device's mail. So that one bad actor never stops the others is only tested in full. |
| Reminders | A reminder stays set until it's moved, canceled or due. It then becomes exactly one letter for its own device, never early, and only waits if the mail is full or a close has begun. Setting it again from outside doesn't lose one that's due, unless the mail is full. | That the scheduler is told of each reminder that a turn sets or cancels. |
| Closing | Beginning a close drops nothing, makes failed loads and sleeps due again at once, and starts their waits afresh. Whether it works or fails, it lists each unfired reminder that this run knows of, once. If it fails, it also lists each device that's awake or has mail, once, in rising order. | That a failed checkpoint is due again at once, the times of the later tries, the reminders' order, and the lines in `close` that join the proved steps. |
| The stay | A bedtime is between the shortest and the longest stay away. A new device, or one whose gaps are all over the longest stay, gets the shortest. One whose gaps are all the same, and between the two, stays up until its next sync, and at most a quarter of a gap more unless the shortest stay ends later. Any other gets the cheapest of its choices. This goes by the gaps as they're kept, and one from 2 ms to 46 days is rounded up by at most an eighth. | That each message's time reaches the rhythm, and the bedtime reaches the scheduler. |

These are the tests.
- tests/scheduler_rules.tests compares the scheduler with a model, while jobs overlap, fail and are
  abandoned in random orders, reminders are set from inside and outside, and it closes at any point.
  It does that with and without checkpoints, flushes and changes of the cap, and around one device
  that can't be saved or is always busy.
- tests/runtime.tests, checkpoints.tests, flushes.tests, restarts.tests, cap_cases.tests and
  caps.tests run examples on simulated threads and time.
- tests/crashes.tests crashes at drawn moments amid mail, flushes, restores and outages, and checks
  the state and the reminders that come back.
- tests/late_saves.tests, full_memory.tests, rush.tests and lowering.tests have examples and drawn
  cases of saves that land after crashes, one bad band in full memory, checkpoints amid a line of
  sleepers, and traffic while a lower cap comes into force.
- tests/waits.tests draws crowded and slow situations, and checks how long mail waits and that no
  stay is cut short.
- tests/stalled_mail.tests and tests/closing.tests have examples and drawn cases with devices that
  can't be loaded or saved.
- tests/faults.tests simulates threads that race, and storage calls that are lost or land late.
- test/fleet.sh runs two million bands on real threads, and checks each one.
- test/stress.sh runs 50,000 on real threads while reminders fire, sizes change, jobs stall, and
  loads, packs and saves fail. Like the simulation, it checks the cap by its own count of the
  actors. It runs again while another thread keeps changing the cap.
- test/shrink.sh lowers and raises the cap around a million awake bands, on real threads.
- test/outage.sh floods a device that can't be loaded, and closes around one that can't be saved, on
  real threads and with a million reminders.
- test/restart.sh flushes half a million bands on real threads, crashes, and restores them while
  mail flows.
