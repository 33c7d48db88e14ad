# Notes

## Open questions about the spec
None.

## Rules that must always hold
1. A device never has two awake actors, and its actor handles one message at a time.
2. Every accepted message is handled once, handed back once, or still held, and never two of these.
   Those that are handled keep the order that they were accepted in, even if they arrive while the
   actor is being woken or packed.
3. An actor with unread mail is never chosen for sleep. That's about the moment of choosing, so one
   that gets mail while it's being saved may still fall asleep.
4. If saving fails, the actor's state stays in memory unchanged, and an actor always wakes with the
   state that it fell asleep with.
5. Awake actors never take more memory than the cap, and the cap never leaves mail stuck while
   saving works and awake actors sometimes run out of mail.
6. A reminder reaches its device once, and never early, whether the actor is awake or asleep. Once
   it has fired it's mail, so it may be handed back instead.
7. Mail for readable bytes is only handed back when its device's load has just failed, and the
   stalled mail is over the limit that the caller set.
8. A close, whether it works or fails, gives the caller every reminder that hasn't fired.

## Other rules
- The mail for an actor whose bytes can't be unpacked is handed back whatever the limit, since
  holding it would in time fill the runtime. The bytes stay, and the next letter tries them again.
- Saves that fail are tried again without end, and so are loads until their mail is handed back.
- A load that times out, or whose loader is canceled, has failed, so it can hand mail back too.
- Each problem's letters are in order, but two loaders may report two problems in either order.
- The cap is in bytes, as each actor reports them. Actors that can't be saved stay in memory, even
  if they fill it.
- Sleepers wait while memory is full of actors that always have mail.
- For now, only what has been saved survives a crash. Mail, reminders and what an actor did since
  its last save don't.
- No save has the largest Int as its version. An actor that would need it stays awake as after any
  failed save, and stored bytes that have it count as unreadable.
- An actor that gets mail while it's being saved stays awake, unless the save works and others are
  waiting for memory. Then it sleeps, and is woken for that mail after them.
- A job may wait for one slow job in its batch, since a thread takes up to 256 at once while they're
  quick. Those that haven't begun then go back to the front of the line.
- A thread holds no jobs while it calls `report`, so a slow one only takes up that thread.
- When memory is short, the idle actor with the earliest bedtime sleeps first, even before its
  shortest stay is over. That can begin when the actors take three quarters of the cap, less
  `max_actor_bytes` for each thread. Awake actors with mail get room before sleepers do.
- A gap between syncs is rounded up by as much as an eighth, so a device that syncs just within
  `longest_stay` may be treated as one that doesn't.
- Messages within `shortest_stay` of each other count as one sync. Reminders aren't syncs.
- A reminder that an actor moves or cancels is never delivered at its old time, even if it was
  already in the mailbox. Reminders that are due at the same time come in any order.
- An actor's changes to its reminders take effect when its turn is handed back. So they also replace
  one with the same name that was set from outside during that turn. A close that fails before then
  gives the reminders as they were, and names the device.
- A reminder that's due waits if the mail is full, and then gets room before new messages. While it
  waits, setting one with the same name replaces it.
- Once `close` has been called, all new mail is refused, a handler's too, even if `close` then
  fails.
- A close starts the waits again for every device, and not only those that are waiting for a retry.
  So if a load or a save is under way at the call and then fails, the next is `retry_delay` later.
