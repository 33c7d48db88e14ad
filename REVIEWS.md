# Reviews

## 2027-01-08, at 0589eb3
I tried the package from callers that aren't committed, on simulated and on real threads. They
covered one bad or busy band among good ones, short outages, and lowering the cap under traffic and
around five million bands. They also had the largest caps and times, the extreme device numbers, and
numbers with round steps. In 168,000 drawn runs of cap changes amid flushes, restores, outages,
crashes and closes, no state, message or reminder was lost or repeated.

I found four bugs. Unless one says otherwise, both stays are 1 h, `max_actor_bytes` is 9,744 and
a band's `memory()` is 744. So a band counts as 1,000, and the largest as 10,000. There are four
workers and two loaders, and handlers and the storage take no time.

### Bug 1: one band that can't be saved stops every band's mail, for good
- **Input.** The cap is 100,000. Bands 1 to 91 each handle a message, one after another, and stay
  awake. Then one `send_all` has a message for each of bands 1 to 200, with band 91's first. That
  message grows band 91's `memory()` to 2,000, and makes its `pack` fail from then on.
- **Right answer.** The other 199 messages are handled, and band 91 alone stays awake, with its
  reports. That's what happens if the band only grows, or only fails to pack. README.md says that
  sleepers wait when memory is *full* of actors that can't be saved. This one takes 2% of the cap,
  the storage works, and 90 of those that wait are awake.
- **What it did.** It handled none of the 199, in 10 s on real threads or 4 minutes on simulated
  ones, and put no band to sleep. `close` failed, naming all 200.
- **Also seen** with 100 bands awake and the cap lowered from 10,000,000 to 100,000. And with every
  save working, if the band that grows instead keeps sending itself a message that takes 10 ms.

### Bug 2: while a lower cap comes into force, reminders and mail are seconds late
- **Input.** The cap is 100,000,000. Band 1 sets a reminder for 3 s, and then bands 2 to 2,000 each
  handle a message. From 1 s on, loads and saves take 20 ms, and bands 2,000 down to 1,901 get a
  message in rotation, one every 5 ms. Each takes 10 ms, which is half of what the workers can do.
  At 1 s the cap is lowered to 1,000,000, so band 1 is the first to sleep.
- **Right answer.** The ticket and rule 14 say that band 1 gets its reminder on time. README.md says
  that mail and reminders are delivered meanwhile "as when memory is full". With a cap of 1,000,000
  from the start, the reminder was 21 ms late, and no message waited over 5 ms.
- **What it did.** The reminder was 4.3 to 8.5 s late in three runs on real threads, and messages
  for awake bands waited up to 3.3 s. On simulated threads, only half of the messages sent in the
  first 5 s had been handled by then. With `max_actor_bytes` at 744, as in the ticket's cases,
  the reminder was 20 ms late.

### Bug 3: lowering the cap leaves much of the memory with the process
- **Input.** The cap is 100,000,000,000, and five million bands of 48 bytes each handle a message.
  They set no reminders, and the storage answers `:saved` and keeps nothing. The cap is then lowered
  to 1 MiB.
- **Right answer.** The process shrinks to a few megabytes. The ticket lowers the cap so that other
  jobs get the memory back, and README.md says to read `status().cap` before giving it to them. It
  names only mail, reminders and packed bytes as outside the cap, and there are none here.
- **What it did.** The status showed a cap of 1,058,496 and 3,449 awake. Resident memory went from
  1,034 MB to 643 MB, as read 15 s later. With a million bands of 1 KB, 137 MB stayed.
- **Also seen.** A flush of one message then still took 30 ms, with about 3,400 awake. README.md
  gives 10 ms for a million awake.

### Bug 4: a brief outage in full memory puts the whole fleet to sleep
- **Input.** `max_actor_bytes` is 744 and the cap is 1,000,000. Bands 1 to 1,000 each handle a
  message, and so fill it. Saves then fail for 20 ms, during which one more band gets a message.
- **Right answer.** One band sleeps, as it does with no outage, and the rest keep their hour. The
  spec has each device's rhythm decide its stay, and README.md called it proved that an actor only
  sleeps early in a close or when memory is nearly full.
- **What it did.** A second later all 1,000 had gone to sleep, and one band was awake. Raising the
  cap a hundredfold before the outage ended made no difference. With 100,000 bands, 12,765 slept.

### For the owner to decide
README.md or NOTES.md names each of these. I tried them, and they could hurt.
- **Busy bands hold up a sleeper's reminder under a lowered cap.** With the cap lowered to two
  bands' worth, and two that had mail for a minute, the third got its reminder 55 s late. The ticket
  says "on time", with no exception.
- **A lowered cap may not come into force.** With a largest actor of 100,000, a hundred quiet bands
  and the cap lowered to 100,000, `status().cap` stayed at 200,000. A caller that waits for its own
  number waits until mail or a bedtime comes. This is the open question in NOTES.md.
- **Lowering the cap in an outage tries to save every idle band.** With 1,000 awake and one too
  many, a 10 s outage had 9,000 failed saves, each of which is reported.
- **A reminder that's set from outside doesn't survive a crash, even after a flush.** With stored
  reminders and checkpoints on, a new one was lost, and one that was moved came at its old time.
- **One run with `stores_reminders` off drops the stored reminders of each band that it saves.** Off
  is the default, and `restore` then reports no failure.
- **By default, one band that can't be loaded can stop every sender,** once it has 65,536 letters.
- **One band that can't be saved fails every later flush.**
