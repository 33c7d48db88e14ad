# Notes

## Open questions about the spec
- **Does anything have to survive a crash?** The spec doesn't say so. Only packed actors go to the
  caller's storage. Mail, reminders and what an actor did since its last save are in memory.
- **Is the cap in actors or in bytes?** Bytes. The runtime can't measure a caller's state, so each
  actor reports its size, and the caller says how large one can get.
- **What if every awake actor always has mail, and memory is full?** The cap and the rule about
  unread mail both win, so sleepers wait until an actor goes quiet.

## Rules that must always hold
1. A device never has two awake actors, and its actor handles one message at a time.
2. Mail that was accepted is delivered once, in the order that it was accepted, even if it arrives
   while the actor is being woken or packed.
3. An actor with unread mail is never chosen for sleep.
4. If saving fails, the actor's state stays in memory unchanged, and an actor always wakes with the
   state that it fell asleep with.
5. Awake actors never take more memory than the cap, and the cap never leaves mail stuck while
   saving works.
6. A reminder reaches its device once, and never early, whether the actor is awake or asleep.
