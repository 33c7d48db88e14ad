# dormant
This is a Stet package for programs that serve millions of devices, of which only a few thousand are
active at once, such as a fleet of fitness bands. It gives each device an *actor*, which is a
private state that handles one message at a time. An actor is woken when a message arrives, and is
packed back into bytes when it goes quiet. The memory of the awake actors is capped, and each
device's own syncing rhythm decides how long its actor stays up.

Most of the scheduler's rules are proved, and the threads around it are only tested. The last
section has the details. Read "Limits that can lose data" before you trust it with real data.

## A first program
This is demo/main.stet. Two bands report their steps and fall asleep. One syncs again, and the other
is woken by a reminder because it hasn't.

```stet
import cores
import dormant { Actor, PackError, Problem, Settings, Storage, Turn }
import tasks

const overdue = 0  // The name of a reminder.

type Band { steps: Int = 0 }

Band is Actor {
  fn create(_device: Int) -> Band { Band {} }

  fn handle(edit self, take steps: u32, edit turn: Turn) {
    @steps += steps
    Console.print("band {turn.device} is at {@steps} steps")
    turn.remind(overdue, turn.now + 1s)  // This replaces the one from the last sync.
  }

  fn handle_reminder(edit self, _name: Int, edit turn: Turn) {
    Console.print("band {turn.device} has been quiet since {@steps} steps")
  }

  fn pack(self, edit out: List<u8>) { out.put_le_i64(@steps) }

  fn unpack(bytes: [u8]) -> Band fails PackError {
    if bytes.size != 8 { fail PackError { reason: "a band is 8 bytes" } }
    Band { steps: Int.wrap(bytes.load_le64(0)) }
  }

  fn memory(self) -> Size { 8 }
}

locked port Bands = dormant.Runtime<Band>

fn sync() {
  dormant.send(Bands, 1, 120)
  dormant.send(Bands, 2, 45)
  _ = tasks.sleep(700ms)
  Console.print("{Bands.status().awake} awake")
  dormant.send(Bands, 1, 300)
  _ = tasks.sleep(700ms)

  // This handles the mail that's left, saves every actor and ends the other threads.
  reminders = dormant.close(Bands, 30s)
  Console.print("closed with {reminders.size} reminder left")
}

fn report(take problem: Problem<u32>) { Log.line("{problem}") }

fn main() {
  settings = Settings { max_awake_bytes: 64 << 20, max_actor_bytes: 8, shortest_stay: 100ms }
  with Bands = dormant.Runtime<Band>.new(settings), Storage = dormant.memory_storage() {
    cores.each(4, thread => match thread {
      0 => sync()
      1 => dormant.run_worker(Bands, report)
      else => dormant.run_loader(Bands, report)
    })
  }
}
```

Run it from this folder. It takes a second and a half, and its first two lines may be swapped.

```
$ stet run demo/main.stet
band 1 is at 120 steps
band 2 is at 45 steps
0 awake
band 1 is at 420 steps
band 2 has been quiet since 45 steps
closed with 1 reminder left
```

To make the same program a project of your own, beside this folder, run these from here:

```
dormant=$PWD
stet new ../bands tool empty
cd ../bands
stet add "$dormant" fleet/dormant
sed 's|import dormant|import fleet/dormant|' "$dormant/demo/main.stet" > src/main.stet
echo '  may use Clock, tasks' >> package.stet
stet run
```

## Using it
A package can't start threads, so you lend it some. It needs at least one *worker*, which runs your
handlers, and one *loader*, which wakes and saves actors. This page also uses these words.
- A *letter* is a message, or a reminder that has fired. A device's letters are its *mail*.
- A *turn* is one worker giving an actor the mail that it has.
- A *sleep* takes an actor out of memory, and a *checkpoint* stores it and leaves it awake. A *save*
  is either of those. A *job* is a turn, a load or a save.
- An actor's *bedtime* is when it will sleep if it gets no more mail.
- A *largest actor* is `max_actor_bytes`, plus the 256 bytes that the runtime adds to each one.
- Mail is *handed back* when it goes to your `report` function, and not to its actor.

| Call | What it does |
|-|-|
| `dormant.send(Bands, device, message)` | Accepts a message, from any thread. It waits while the runtime holds `max_held_mail` letters. |
| `dormant.send_all(Bands, edit batch)` | Does the same for a Deque of `(device, message)`, and is quicker. |
| `Bands.try_send(device, message)` | Fails where `send` would wait. Use this one in a handler or in `report`. |
| `turn.remind(name, due)`, `turn.cancel_reminder(name)` | Sets, moves or cancels one of this actor's reminders. |
| `Bands.remind(reminder)`, `Bands.now()` | Sets a reminder from outside, and tells the time that reminders go by. |
| `Bands.set_cap(bytes)` | Sets a new cap on awake memory, from any thread, without waiting. |
| `Bands.status()` | Counts awake actors, memory, mail, reminders, wakes, checkpoints and failures, and gives the cap that's in force. |
| `dormant.flush(Bands, timeout)` | Returns once every message accepted so far has been handled and saved, or handed back in a `report` that has returned. |
| `dormant.restore(Bands, devices)` | Brings back these devices' stored reminders, and returns a Map of those that it couldn't read, with the reasons. |
| `dormant.close(Bands, timeout)` | Handles the mail that's left, saves every actor, and returns the reminders that haven't fired. |

dormant.stet describes `Settings`, `Actor` and each `Problem` that `report` can get. To keep
sleepers in files or a database, provide its `Storage` port, which is `load` and `save`. NOTES.md
has the finer rules.

### How long an actor stays up
An actor stays up for a time between `shortest_stay` and `longest_stay`, which it chooses from its
device's last eight gaps between syncs. So by default a band that syncs every 10 s stays up, and an
hourly one sleeps after a second.

### The cap
The cap counts what your `memory()` reports, and 256 bytes more for each awake actor. Mail,
reminders and packed bytes are outside it. Each load and turn first reserves room for a largest
actor, so the cap holds as long as none outgrows that. One that does is reported. If the cap has
room for four of the largest, each load and turn also leaves room for one other actor's turn. Allow
several largest actors for each thread, or their reservations alone will put actors to sleep early.

`set_cap` doesn't wait, so a handler or `report` may call it, even during a close. It fails with
`CapTooSmall` if the cap has no room for one largest actor. A higher cap is in force at once. For a
lower one, idle actors go to sleep, earliest bedtime first, until the rest fit. Mail and reminders
are delivered meanwhile about as soon as under the lower cap.

A lower cap takes time, and can stop up to two largest actors above your number. So read
`status().cap`, which is the cap in force, before you give the memory to another program.

### When the storage fails
If `pack` or a save fails, the actor stays awake and the save is tried again. If `unpack` fails, the
mail is handed back.

If a load fails, the mail is held, and the device is *stalled* until a load works or its mail is
handed back. `max_stalled_mail` limits the letters that are held for all stalled devices. When a
load fails and they're over it, counting that device's, `report` gets all of that device's letters
in order, as `:handed_back`. Its stored bytes and its other reminders stay. Its next letter tries a
load at once, so wait before you send them again.

### Closing
A close that runs out of time fails with `NotClosed`, which has every reminder that hasn't fired,
and every device that's still awake or has mail, both in rising order of device. They're copies, so
you can call `close` again.

### Surviving a crash
By default, an actor is only saved when it goes to sleep, and reminders aren't saved at all. Turn on
checkpoints and stored reminders, and begin each run by restoring the fleet's reminders. In the
first program, replace the settings with these, call `serve([1, 2])` at the start of `sync`, and
provide a `Storage` that outlives the process.

```stet
const settings = Settings {
  max_awake_bytes: 64 << 20,
  max_actor_bytes: 8,
  checkpoint_interval: 5s,
  stores_reminders: true,
}

fn serve(fleet: [Int]) {
  // Nothing else would read a silent band's reminders. Any that are overdue fire at once.
  for device, reason in dormant.restore(Bands, fleet) {
    Log.line("band {device} has to be restored again later: {reason}")
  }

  dormant.send(Bands, 1, 120)
  dormant.flush(Bands, 30s)
  Console.print("band 1 may discard its steps")
}
```

An actor then has a checkpoint once its oldest unsaved turn ended `checkpoint_interval` ago. A flush
asks for checkpoints at once, with or without an interval. If it runs out of time, it fails with
`NotFlushed`, which has the devices that it was waiting for, in rising order. A restore reads one
device at a time, from its caller's task, so give several tasks a part of a long list each.

After a crash, each device comes back with the state that it had at one point between its turns, and
with that point's reminders. A save that lands late, from this run or an earlier one, can't undo a
later one that worked. But a crash can still **lose**
- messages that no flush has covered, and whatever an actor did after its last save. That's about
  one interval's worth, however many sleepers are waiting to be loaded. It's more while saves are
  slow or failing, or every loader is in one slow load.
- a reminder that was set from outside, until its device is next saved. Setting one causes no save,
  even in a flush or a close.
- mail that was handed back, unless your `report` keeps it.

A crash can also **repeat**
- a reminder that was handled, handed back, moved or canceled after its device's last save. It comes
  at its old time. A flush only covers messages, so it doesn't save an actor for a reminder's turn.
- what a handler did outside its actor, if the turn wasn't saved and its message is sent again.
- a message that was saved before its flush returned, if the band sends it again. Number the
  messages if that matters.

## Limits
Everybody should read the first two groups. The others only cost time or memory.

### Limits that can lose data
In a crash, or from one run to the next:
- **Only what has been saved survives a crash,** so call `close` before you exit.
- **A handler's panic ends the process,** unless its worker is inside `tasks.isolated`. Then it
  strands its actor and up to 255 others, unsaved and unreported.
- **A record that the storage cuts short can be read as a whole one.**
- **An earlier version of this package can't read bytes that hold reminders.** Its late saves can
  also undo newer ones, so let them end before you start this version.

With reminders:
- **One run with `stores_reminders` off drops those of each device that it saves,** with no report.
- **A save that lands between a restore and its device's wake** leaves that device with the new
  state and the old reminders.
- **Set a close's reminders again before you call `restore`,** or an overdue one comes twice.
- **A due reminder waits while the mail is full,** and setting one with the same name replaces it.

During a close:
- **A handler's sends are refused,** like anyone's. So an actor that forwards what it's sent can't
  forward its last letters.
- **Mail can be handed back when it can't be sent again,** and `report` may get it after `close` has
  returned. So wait for the loaders to return before you exit.
- **A failed close doesn't know the reminders of a turn that is still with its worker.** It names
  that device, and a later close gives them.

### Limits that can stop everybody
- **A device that can't be loaded can stop every sender,** by filling `max_held_mail`, unless you
  set `max_stalled_mail` under that. Even then it's only checked when a load fails. So a flood can
  hold senders up until that device's next try has failed, which is due within 64 times
  `retry_delay`.
- **Two actors that can't be saved, or always have mail, can stop everybody's mail** and reminders
  when memory is nearly full. So can one, if the cap has no room for four largest actors. Such
  actors stay awake even if they fill the cap, or a lower one that you set.
- **Many reminders for one moment can fill the mail,** and stop every sender until they're handled.
- **One device that can't be saved or loaded fails every flush,** while it has a message that hasn't
  been saved or handed back. The devices that the failure doesn't name have been flushed.

### Limits that delay mail
- **Mail can wait for its actor's checkpoint.** It does while that's being saved, and it waits for a
  loader too if the actor is busy and next in line. If a flush is waiting for the checkpoint, later
  mail waits until that has been tried or the flush has run out of time.
- **Mail that needs room may wait for a slow save** of an actor that's going to sleep to make it.
- **An actor that gets mail while it's falling asleep may still sleep,** but only if others are
  waiting for memory, or a lowered cap needs its room. It's woken for that mail after those others.
- **After quick jobs, one may wait for several slow ones** while other threads are idle. Of 16
  one-second jobs on 16 workers, the last began after 8 s.

### Limits that slow a flush
- **A flush waits for a turn that's under way.** That turn can hold later mail if a later flush
  covers it too, or if the actor is waiting for a retry. One whose retry was called off by mail
  counts as waiting until its next save, so a flush can run out of time behind its later mail.
- **Each flush looks at every awake actor,** so one for each sync takes time by the square of their
  number. Later mail for sleepers also slows a flush, since they share the loaders.

### Limits that waste memory or work
- **A lower cap leaves much of the memory with the process,** whose tables stay at their largest.
  After five million bands, 643 MB of 1,034 MB stayed, and each flush still took 30 ms.
- **With `stores_reminders` on, canceled reminders keep their memory** until their actor is saved.
- **If memory is short during an outage, every idle actor is tried,** and each failure is reported.
- **A band that syncs just within `longest_stay` sleeps nearly every time,** since its gaps are
  rounded up by as much as an eighth.

## Speed
`stet build bench/main.stet -o tmp/bench && tmp/bench 10000000` syncs ten million bands twice, 4,000
at a time, under an 8 MiB cap, with one save in a thousand failing. These figures are from a shared
machine with four cores, with one worker and two loaders.

| What | Cost |
|-|-|
| The benchmark | 29 to 49 s, or 3 to 5 million messages and 400,000 to 700,000 wakes a second |
| Its memory, with each band's 36 bytes and its reminder | 1.9 GB, or 190 bytes a device |
| The benchmark with stored reminders | 57 s and 2.7 GB |
| A flush with a million awake | 7 ms under the lock, or 0.4 s if it has to save them all |
| `set_cap` with a million awake | 9 ms under the lock, and 0.4 s for 900,000 to go to sleep |
| A failed close with ten million reminders | 0.8 s past its timeout, to list them |

The scheduler has one lock, which is the limit when handlers are this quick. More threads only help
if your handlers or your storage are slow.

## What's proved, and what's only tested
`stet prove --thorough` checks the proofs, and `stet test --thorough --scripts` runs the tests.

The proofs are mostly about the scheduler, which holds the actors and their mail, and hands the
threads their jobs. They hold in whatever order jobs start, end and fail, and are checked for the
actor types in this repository. These gaps apply to all of them.
- **The threads are only tested.** That covers the locks, the clock, waiting and waking on time, and
  the loops that take a job, run your code and bring back the outcome. So no rule in NOTES.md is
  proved all the way from `send` to your handler.
- **Nothing is proved about how soon** mail or a reminder is handled, or that it ever is.
- **Your own routines and storage are trusted.**
- That a job's outcome is for the right device and kind of job is checked on every call.

| Subject | Proved | Not proved |
|-|-|-|
| One actor | A device is only loaded if it has no actor and no job. Only one thread at a time is given its actor. Starting or ending a job changes no other device's actor or mail. | A thread hands back the actor that it took. |
| Mail | An accepted message joins the end of its own device's mail, once, and stays through loads and saves unless it's handed back. A turn gets all of the mail in order, or the front of it if a flush is waiting. A turn that never begins returns its mail to the front. | When `unpack` fails, all of the mail is in the `Problem`. |
| Stalled mail | A failed load hands back its device's mail exactly when the stalled letters, counting its own, are over your limit. All of that mail goes into one `Problem`, in order, and no other device's changes. | A failed load is told apart from bytes that `unpack` refuses. |
| Sleep | An actor with unread mail is never chosen for sleep. An idle actor's bedtime doesn't move, even over a checkpoint, and a sleep that fails or is put off never brings it forward. | A failed sleep doesn't put a bedtime off past its retry. |
| Early sleep | An actor only sleeps before its bedtime in a close, or when the latest cap has little room left. That means less than an eighth of it, less than two largest actors, or, while the cap is coming down, less than the scheduler's estimate of the room that turns and loads need. | That estimate is right. The earliest bedtime goes first. Reserved room doesn't make memory look short. |
| Failed saves | Unless the storage answers `:saved`, the loader gets a failure and the unchanged actor. The runtime then keeps that actor awake, as it was. | The scheduler is told that a failed checkpoint failed. |
| Checkpoints | After a turn, a checkpoint is due within the interval, and mail, later turns and failed saves don't call it off. It never begins early, and no loader is told to wait past it while the actor is between turns. The actor stays awake, with its mail. An actor sleeps without being stored exactly if it has had no turn since the scheduler was told of a save that worked. | A flush or another device's job leaves all that alone. A busy actor is ever found between turns. Retries are on time. Checkpoints keep up while sleepers are loaded. |
| Flushes | Beginning one changes no actor or mail, and hastens no retry. The scheduler lists each device whose last message it believes to be unsaved, and doesn't call the flush done until that list is empty. Mail, turns and failed saves take no device off the list. | **Every message has been saved when `flush` returns.** It waits for reports and not for later mail. A failure names the right devices. |
| Stored reminders | A device's are only taken in the first time that its bytes are read. Each that's then set was in those bytes, with that time. Each time that's saved is that reminder's own. | A save and a read leave none out. One set from outside replaces the stored one. State and reminders are from one point. Anything about `restore`. |
| Waking as it slept | What's saved reads back as the same packed bytes, rhythm and reminders. Each save has the version after the one that the actor woke with, or after the last that the storage answered `:saved` or `:outdated` to. A device only counts as never saved if the storage says `:missing`. | The few lines that call your `create`, `pack` and `unpack`, and carry the version over, are right. A late save from an earlier run can't undo a flush. |
| Memory storage | It takes a save exactly when the version is newer and the record is under 4 GiB. A load returns the latest one, whatever was saved for other devices. | A device's calls always go to the same one of its 61 parts. |
| The counts | `awake_bytes` is the sum of the sizes that the scheduler was given, and the room reserved for loads and turns. Unless an actor has ever outgrown `max_actor_bytes`, it never passes the cap in force, and its peak never passes the highest cap set. `held_mail` is the letters in mailboxes and turns, and never passes its limit. | The process takes only that much memory, which isn't so after a lower cap. Each size is your `memory()` plus 256. One too large is reported. The rest of `Status` is right. |
| Changing the cap | A cap is refused exactly when it has no room for one largest actor, and then nothing changes. The call changes no actor, mail, bedtime, reminder or peak. The cap in force is never under the latest one accepted, and only a call raises it. | Mail and reminders are on time while it comes down. |
| While the cap comes down | No loader is told to wait while the actors don't fit and one has a bedtime. If they do fit, none sleeps early unless a close has begun, a device is waiting for room, or the scheduler has noted that a turn or a load began since they fit. | It only notes that when it's so. The cap in force goes on down after the call. |
| The cap and waiting mail | If there's mail, and no device has a job, a retry or a checkpoint on its way, there's work for a thread at once. With room for four largest actors, that's also so for the others' mail while any one device is in a turn, a load or a checkpoint, or awaits a retry. Both suppose that no actor has outgrown `max_actor_bytes`. A sleep that works frees the actor's memory if the next in line has no room. | That work goes on to deliver every device's mail, so that one bad actor never stops the others. |
| Reminders | A reminder stays set until it's moved, canceled or due. It then becomes exactly one letter for its own device, never early, and only waits if the mail is full or a close has begun. Setting it again from outside doesn't lose one that's due, unless the mail is full. | The scheduler is told of each reminder that a turn sets or cancels. |
| Closing | Beginning a close drops nothing, makes failed loads and sleeps due again at once, and starts their waits afresh. Whether it works or fails, it lists each unfired reminder that this run knows of, once. If it fails, it also lists each device that's awake or has mail, once, in rising order. | A failed checkpoint is due again at once. The later tries are on time. The reminders are in order. `close` joins the proved steps correctly. |
| The stay | A bedtime is between the shortest and the longest stay away. A new device, or one whose gaps are all over the longest stay, gets the shortest. One whose gaps are all the same, and between the two, stays up until its next sync, and at most a quarter of a gap more unless the shortest stay ends later. Any other gets the cheapest of the choices in NOTES.md. This goes by the gaps as they're kept, and one from 2 ms to 46 days is rounded up by at most an eighth. | Each message's time reaches the rhythm, and the bedtime reaches the scheduler. |

What isn't proved is at most tested. The tests are of four kinds.
- tests/scheduler_rules.tests compares the scheduler with a model, while jobs overlap and fail in
  random orders, amid reminders, checkpoints, flushes, changes of the cap and closes.
- tests/races.tests, crashes.tests and late_saves.tests simulate threads that race, crashes at any
  moment, and storage calls that are lost or land late.
- The other tests in tests/ are named for their subjects. They run examples and generated cases on
  simulated threads and time.
- The scripts in test/ run up to two million bands on real threads, through failing saves, changes
  of the cap, an outage and a restart.
