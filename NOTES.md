# Notes

## Open questions about the spec
None.

## Rules that must always hold
1. A device never has two awake actors, and its actor handles one message at a time.
2. Every accepted message is handled once, handed back once, or still held, and never two of these.
   Those that are handled keep the order that they were accepted in, even if they arrive while the
   actor is being woken or packed.
3. An actor with unread mail is never chosen for sleep. That's about the moment of choosing, so one
   that gets mail while it's being saved may still fall asleep.
4. If saving fails, the actor's state stays in memory unchanged, and an actor always wakes with the
   state that it fell asleep with.
5. Awake actors never take more memory than the cap that's in force, and the cap never leaves mail
   stuck while saving works and awake actors sometimes run out of mail.
6. Within a run, a reminder reaches its device once, and never early, however wakes, saves and
   restores overlap. Once it has fired it's mail, so it may be handed back instead.
7. Mail for readable bytes is only handed back when its device's load has just failed, and the
   stalled mail is over the limit that the caller set.
8. A close, whether it works or fails, gives the caller every reminder that hasn't fired, except
   stored ones that this run never read.
9. After a crash, each device comes back with the state that it had at one point between its turns,
   and with that same point's reminders if they're stored.
10. A flush only works once every message accepted before it has been handled and saved, or handed
    back in a report that has returned.
11. A checkpoint never puts an actor to sleep or moves its bedtime, and keeps rules 1 to 5.
12. The storage never has two calls under way for one device, even during a restore.
13. The cap in force is never under the latest one that was accepted, and only rises when a call
    raises it. A refused call changes nothing.
14. An actor that sleeps because the cap was lowered wakes with its state, and gets its reminders on
    time, as any other sleeper does.
15. Once a flush has worked, no earlier save, from this run or another, takes away what it covered.
16. Under a cap with room for four largest actors, one actor that can't be saved, or is always busy,
    never keeps the others' mail waiting for memory for good.

## Other rules
- The mail for an actor whose bytes can't be unpacked is handed back whatever the limit, since
  holding it would in time fill the runtime. The bytes stay, and the next letter tries them again.
- Saves that fail are tried again without end, and so are loads until their mail is handed back.
- A load that times out, or whose loader is canceled, has failed, so it can hand mail back too.
- Each problem's letters are in order, but two loaders may report two problems in either order.
- The cap is in bytes, as each actor reports them. Actors that can't be saved stay in memory, even
  if they fill it.
- With room for four largest actors, a load or a turn only begins if it leaves room for one other
  actor's turn, and idle actors sleep to make that. A cap between three and four keeps part of it.
- A save that's outdated after the same actor's last try failed is made again at once, with the next
  version. Any other that's outdated, as by an earlier run's late save, is reported and retried.
- No save has the largest Int as its version. An actor that would need it stays awake as after any
  failed save, and stored bytes that have it count as unreadable.
- An actor that gets mail while it's being saved stays awake, unless the save works and others are
  waiting for memory, or a lowered cap needs its room. Then it sleeps, and is woken for that mail
  after those others.
- A job may wait for a slow job in its batch, since a thread takes up to 256 at once while they're
  quick. Those that haven't begun then go back to the front of the line, and may wait so again.
- A thread holds no jobs while it calls `report`, so a slow one only takes up that thread.
- When memory is short, the idle actor with the earliest bedtime sleeps first, even before its
  shortest stay is over. That can begin when the actors take three quarters of the cap, less
  `max_actor_bytes` for each thread and one more. Awake actors with mail get room before sleepers.
- Actors that fit a lowered cap stay awake. The cap in force may stay above it by the spare room
  that their turns need, until a turn, a wake or a bedtime makes that room.
- Turns go on until a lowered cap is in force. Once a job begins after the actors fit, idle ones
  sleep to leave room for the most jobs that have run at once since then. If the cap has room for
  four largest actors, they leave room for one more turn too.
- Until a lowered cap is in force, one sleeper may wake for every two sleeps so far.
- A lowered cap passes over an actor that has mail, is having a checkpoint or awaits a retry.
- If an early sleep fails, or its loader never begins it, the actor keeps its bedtime. So it's only
  tried again before then if memory is still short or a close has begun.
- A gap between syncs is rounded up by as much as an eighth, so a device that syncs just within
  `longest_stay` may be treated as one that doesn't.
- Messages within `shortest_stay` of each other count as one sync. Reminders aren't syncs.
- A reminder that an actor moves or cancels is never delivered at its old time, even if it was
  already in the mailbox. Reminders that are due at the same time come in any order.
- An actor's changes to its reminders take effect when its turn is handed back. So they also replace
  one with the same name that was set from outside during that turn. A close that fails before then
  gives the reminders as they were, and names the device.
- A reminder that's due waits if the mail is full, and then gets room before new messages. While it
  waits, setting one with the same name replaces it.
- Once `close` has been called, all new mail is refused, a handler's too, even if `close` then
  fails.
- A close starts the waits again for every device, and not only those that are waiting for a retry.
  So if a load or a save is under way at the call and then fails, the next is `retry_delay` later.
- Loads and saves take turns. But while a checkpoint is due, saves get at least three turns for
  every two loads, and as much of the loaders' time.
- If an actor is due both a checkpoint and sleep, it gets one save, which counts as a sleep.
- After any failed save, a checkpoint waits for the retry. A failed checkpoint doesn't delay sleep.
- A flush only covers messages. It doesn't wait for a fired reminder, or save an actor for one.
- A checkpoint that a flush asked for is still made, and retried, after that flush has failed.
- A wake whose `unpack` fails hasn't read the device's stored reminders. A restore doesn't call
  `unpack`, so it does read them.
- A restore skips a device whose bytes this run has already read, even if the storage is now down.
- A reminder that was saved after it fired comes back as a letter, beside any later one with its
  name, even if the clock was set back. It waits if the mail is full, and a close delivers it.
- So that a flush needn't wait for later mail, that mail waits for the flush's checkpoint of its
  actor, until the checkpoint has been tried or the flush has run out of time.
