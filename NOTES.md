# Notes

## Open questions about the spec
None.

## Rules that must always hold
1. A device never has two awake actors, and its actor handles one message at a time.
2. Every accepted message is handled once, handed back once, or still held, and never two of these.
   Those that are handled keep the order that they were accepted in, even if they arrive while the
   actor is being woken or packed.
3. An actor with unread mail is never chosen for sleep. That's about the moment of choosing, so one
   that gets mail after it was chosen may still fall asleep.
4. If saving fails, the actor's state stays in memory unchanged. Whatever put an actor to sleep,
   even a lowered cap, it wakes with the state that it fell asleep with, and gets its reminders as
   promptly as any other sleeper.
5. Awake actors never take more memory than the cap that's in force, and the cap never leaves mail
   stuck while saving works and awake actors sometimes run out of mail. If it has room for four
   largest actors, that holds for the others' mail even if one can't be saved or is always busy.
6. The cap in force is never under the latest one that was accepted, and only rises when a call
   raises it. A refused call changes nothing.
7. Within a run, a reminder reaches its device once, and never early, however wakes, saves and
   restores overlap. Once it has fired it's mail, so it may be handed back instead.
8. A close, whether it works or fails, gives the caller every reminder that hasn't fired, except
   stored ones that this run never read.
9. After a crash, each device comes back with the state that it had at one point between its turns,
   and with that same point's reminders if they're stored. The exception is a save that lands
   between a restore and its device's wake, which leaves the new state with the old reminders.
10. A flush only works once every message accepted before it has been handled and saved, or handed
    back in a report that has returned. From then on no earlier save, from this run or another,
    takes away what it covered.
11. A checkpoint never puts an actor to sleep or moves its bedtime.
12. Mail for readable bytes is only handed back when its device's load has just failed, and the
    stalled mail is over the limit that the caller set.
13. The storage never has two calls under way for one device, even during a restore.

## Other rules
These are the ones that neither SPEC.md nor README.md gives.

### Memory and sleep
- When memory is short, the idle actor with the earliest bedtime sleeps first, even before its
  shortest stay is over. That can begin when the actors take three quarters of the cap, less
  `max_actor_bytes` for each thread and one more. Awake actors with mail get room before sleepers.
- Idle actors also sleep to make the spare room that a job has to leave for one other actor's turn.
  A cap with room for between three and four largest actors keeps part of that spare room.
- If an early sleep fails, or its loader never begins it, the actor keeps its bedtime. So it's only
  tried again before then if memory is still short or a close has begun.
- An actor stays up for `shortest_stay`, or for one of its last eight gaps and a quarter more, up to
  `longest_stay`. It takes whichever would have been cheapest over the eight, if a wake costs as
  much as `longest_stay` of idling. The gaps are saved with the actor.
- Messages within `shortest_stay` of each other count as one sync. Reminders aren't syncs.

### A lowered cap
- It passes over an actor that has mail, is having a checkpoint or awaits a retry. Until it's in
  force, one sleeper may wake for every two sleeps so far.
- The cap in force trails `awake_bytes` down, by up to the new cap or two largest actors, whichever
  is more. `peak_awake_bytes` counts from the start of the run, so it may be over both.
- Actors that fit it stay awake. The cap in force may stay above it by the room that their turns
  need, until a turn, a wake or a bedtime makes that room.
- Once a turn or a load begins after the actors fit, and until the cap is in force, idle ones sleep
  to leave room for the most jobs that have run at once since then. If the cap has room for four
  largest actors, they leave room for one more turn too.

### Threads
- A thread takes up to 256 jobs at once while they're quick. After a slow one, those that it hasn't
  begun go back to the front of the line, and may wait so again.
- A thread holds no jobs while it calls `report`, so a slow one only takes up that thread. Each
  problem's letters are in order, but two loaders may report two problems in either order.
- Loads and saves take turns. But while a checkpoint is due, saves get at least three turns for
  every two loads, and as much of the loaders' time.

### Failures
- Saves that fail are tried again without end, and so are loads until their mail is handed back. A
  load that times out, or whose loader is canceled, has failed, so it can hand mail back too.
- The mail for an actor whose bytes can't be unpacked is handed back whatever the limit, since
  holding it would in time fill the runtime. The bytes stay, and the next letter tries them again.
- A save that's outdated after the same actor's last try failed is made again at once, with the next
  version. Any other that's outdated, as by an earlier run's late save, is reported and retried.
- No save has the largest Int as its version. An actor that would need it stays awake as after any
  failed save, and stored bytes that have it count as unreadable.

### Checkpoints and flushes
- If an actor is due both a checkpoint and sleep, it gets one save, which counts as a sleep.
- After any failed save, a checkpoint waits for the retry. One that fails is reported as
  `:save_failed`, and delays neither the actor's mail nor its sleep.
- A checkpoint that a flush asked for is still made, and retried, after that flush has failed.
- A flush doesn't wait for a reminder that has fired, nor for later mail except as README.md's
  limits say. It may overlap other flushes or a close.

### Reminders
- A reminder that an actor moves or cancels is never delivered at its old time, even if it was
  already in the mailbox. Reminders that are due at the same time come in any order.
- An actor's changes to its reminders take effect when its turn is handed back. So they also replace
  one with the same name that was set from outside during that turn.
- A due reminder that's waiting for room in the mail gets it before new messages do.

### Stored reminders
- They're all that an actor hasn't had, even if they have fired. They take effect when a run first
  reads the device's bytes, in a wake or a restore. With `stores_reminders` off, they're ignored.
- One that's set from outside replaces the stored one with its name, even before that's read.
- A wake whose `unpack` fails hasn't read the device's stored reminders. A restore doesn't call
  `unpack`, so it does read them.
- A restore skips a device whose bytes this run has already read, even if the storage is now down.
  It's safe while mail flows, and fails once a close has begun.
- A reminder that was saved after it fired comes back as a letter, beside any later one with its
  name, even if the clock was set back. It waits if the mail is full, and a close delivers it.

### Closing
- New mail is still refused after a close has failed. Such a close gives the reminders of a turn
  that's under way as they were before that turn.
- Each call of `close` makes every retry due at once, and starts every device's waits again from
  `retry_delay`, to double as usual. That includes a device whose load or save is under way.
