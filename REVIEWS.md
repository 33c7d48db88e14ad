# Reviews
Bugs 1, 2, 4, 5 and 6 have since been fixed. README.md gives the other findings as limits.

## 2027-01-08, at 0589eb3
I tried the package from callers that aren't committed, on simulated and on real threads. They
covered one bad or busy band among good ones, short outages, and lowering the cap under traffic and
around five million bands. They also had the largest caps and times, the extreme device numbers, and
numbers with round steps. In 168,000 drawn runs of cap changes amid flushes, restores, outages,
crashes and closes, no state, message or reminder was lost or repeated.

I found four bugs. Unless one says otherwise, both stays are 1 h, `max_actor_bytes` is 9,744 and
a band's `memory()` is 744. So a band counts as 1,000, and the largest as 10,000. There are four
workers and two loaders, and handlers and the storage take no time.

### Bug 1: one band that can't be saved stops every band's mail, for good
- **Input.** The cap is 100,000. Bands 1 to 91 each handle a message, one after another, and stay
  awake. Then one `send_all` has a message for each of bands 1 to 200, with band 91's first. That
  message grows band 91's `memory()` to 2,000, and makes its `pack` fail from then on.
- **Right answer.** The other 199 messages are handled, and band 91 alone stays awake, with its
  reports. That's what happens if the band only grows, or only fails to pack. README.md says that
  sleepers wait when memory is *full* of actors that can't be saved. This one takes 2% of the cap,
  the storage works, and 90 of those that wait are awake.
- **What it did.** It handled none of the 199, in 10 s on real threads or 4 minutes on simulated
  ones, and put no band to sleep. `close` failed, naming all 200.
- **Also seen** with 100 bands awake and the cap lowered from 10,000,000 to 100,000. And with every
  save working, if the band that grows instead keeps sending itself a message that takes 10 ms.

### Bug 2: while a lower cap comes into force, reminders and mail are seconds late
- **Input.** The cap is 100,000,000. Band 1 sets a reminder for 3 s, and then bands 2 to 2,000 each
  handle a message. From 1 s on, loads and saves take 20 ms, and bands 2,000 down to 1,901 get a
  message in rotation, one every 5 ms. Each takes 10 ms, which is half of what the workers can do.
  At 1 s the cap is lowered to 1,000,000, so band 1 is the first to sleep.
- **Right answer.** The ticket and rule 14 say that band 1 gets its reminder on time. README.md says
  that mail and reminders are delivered meanwhile "as when memory is full". With a cap of 1,000,000
  from the start, the reminder was 21 ms late, and no message waited over 5 ms.
- **What it did.** The reminder was 4.3 to 8.5 s late in three runs on real threads, and messages
  for awake bands waited up to 3.3 s. On simulated threads, only half of the messages sent in the
  first 5 s had been handled by then. With `max_actor_bytes` at 744, as in the ticket's cases,
  the reminder was 20 ms late.

### Bug 3: lowering the cap leaves much of the memory with the process
- **Input.** The cap is 100,000,000,000, and five million bands of 48 bytes each handle a message.
  They set no reminders, and the storage answers `:saved` and keeps nothing. The cap is then lowered
  to 1 MiB.
- **Right answer.** The process shrinks to a few megabytes. The ticket lowers the cap so that other
  jobs get the memory back, and README.md says to read `status().cap` before giving it to them. It
  names only mail, reminders and packed bytes as outside the cap, and there are none here.
- **What it did.** The status showed a cap of 1,058,496 and 3,449 awake. Resident memory went from
  1,034 MB to 643 MB, as read 15 s later. With a million bands of 1 KB, 137 MB stayed.
- **Also seen.** A flush of one message then still took 30 ms, with about 3,400 awake. README.md
  gives 10 ms for a million awake.

### Bug 4: a brief outage in full memory puts the whole fleet to sleep
- **Input.** `max_actor_bytes` is 744 and the cap is 1,000,000. Bands 1 to 1,000 each handle a
  message, and so fill it. Saves then fail for 20 ms, during which one more band gets a message.
- **Right answer.** One band sleeps, as it does with no outage, and the rest keep their hour. The
  spec has each device's rhythm decide its stay, and README.md called it proved that an actor only
  sleeps early in a close or when memory is nearly full.
- **What it did.** A second later all 1,000 had gone to sleep, and one band was awake. Raising the
  cap a hundredfold before the outage ended made no difference. With 100,000 bands, 12,765 slept.

### For the owner to decide
README.md or NOTES.md names each of these. I tried them, and they could hurt.
- **Busy bands hold up a sleeper's reminder under a lowered cap.** With the cap lowered to two
  bands' worth, and two that had mail for a minute, the third got its reminder 55 s late. The ticket
  says "on time", with no exception.
- **A lowered cap may not come into force.** With a largest actor of 100,000, a hundred quiet bands
  and the cap lowered to 100,000, `status().cap` stayed at 200,000. A caller that waits for its own
  number waits until mail or a bedtime comes. This is the open question in NOTES.md.
- **Lowering the cap in an outage tries to save every idle band.** With 1,000 awake and one too
  many, a 10 s outage had 9,000 failed saves, each of which is reported.
- **A reminder that's set from outside doesn't survive a crash, even after a flush.** With stored
  reminders and checkpoints on, a new one was lost, and one that was moved came at its old time.
- **One run with `stores_reminders` off drops the stored reminders of each band that it saves.** Off
  is the default, and `restore` then reports no failure.
- **By default, one band that can't be loaded can stop every sender,** once it has 65,536 letters.
- **One band that can't be saved fails every later flush.**

## 2027-01-08, at 9366133
The review above was mostly about the cap, so I looked at restarts, checkpoints, flushes, stored
reminders and the threads, from callers that aren't committed. I found nothing wrong with
README.md's first program in a new project, 4,000 senders or 4,000 loader tasks, or 100,000 sends
and flushes with room for one actor and one letter. Bands that synced every 2 to 55 s, with jitter,
stayed up after two wakes.

I found five more bugs, and saw each on real threads. Unless one says otherwise, the settings are
the defaults, memory is ample, there's one worker and one loader, and handlers and the storage take
no time.

### Bug 5: a save that lands late, after a restart, undoes messages that were flushed
- **Input.** The checkpoint interval is 100 ms, both stays are 1 h, and band 1 is stored with 100
  steps. It gets 1 more. Its first checkpoint fails, and the retry gets no answer, but is still on
  its way to the storage. The threads are canceled, as in a crash. A new runtime sends the band
  5,000 steps, and a flush works. The old save then reaches the storage, which is
  `memory_storage()`, and the new runtime is closed.
- **Right answer.** The next run finds 5,100 steps, since a flush covered them (rule 10). The
  `Storage` port says that its versions stop "a save that timed out, and lands late, from undoing a
  newer one". This storage kept that rule, and the two runtimes never ran together.
- **What it did.** The next run found 101 steps. The flush and the close had both worked, and that
  runtime reported nothing. If the late save was the first try and not a retry, it found 5,100.

### Bug 6: while sleepers wait to be loaded, checkpoints fall further and further behind
- **Input.** The checkpoint interval is 1 s. Loads take 5 ms, and saves no time, as with a disk that
  buffers writes. Band 0 is awake, and gets a message every 100 ms. At time 0, one `send_all` has a
  message for each of 4,000 sleepers, which take 20 s to load.
- **Right answer.** Band 0 is saved about once a second. README.md says that a crash loses "about
  one interval's worth, or more while saves are slow or failing", and these are neither. With saves
  *slowed* to 1 ms, it was saved every 1.3 s.
- **What it did.** In two runs, it saved band 0 at 1 s and then not until after 20 s, so a crash
  could have lost 19 intervals' worth. In a third, it saved it at 1, 3.2, 7.6, 16.5 and 20.4 s.
- **Also seen** with two and four loaders, and 4,000 sleepers for each, where gaps passed 8 s. With
  README.md's interval of 5 s and 10,000 sleepers, the saves came at 5, 11, 23 and 48 s.

### Bug 7: after quick mail, a job waits for many slow ones while workers are idle
- **Input.** There are 16 worker threads, and both stays are 1 minute. Bands 1 to 5,000 each handle
  20 quick messages. Once those are done, one `send_all` gives bands 1 to 16 a message each, whose
  handler waits for 1 s.
- **Right answer.** All have begun after about 1 s. There's a worker for each, and README.md and
  NOTES.md say that a job may wait for *one* slow job. Without the quick mail, all 16 began at once.
- **What it did.** In three runs, only three had begun after about 1 s, and the last began after 7
  to 8 s. With four workers and four messages, the last began after 2 s.

### Bug 8: long after a failed sleep, a flush still waits for later mail
- **Input.** Band 0 gets a message at time 0. Saves fail until 1,020 ms, so its sleep at 1 s fails
  once. It then gets a message every 200 ms for 4 s, which calls off the retry. Next it gets one
  that takes 50 ms, a flush of 1 s begins, and 10 ms later it gets one that takes 3 s.
- **Right answer.** The flush works after 50 ms, as it did with no failed save. README.md says that
  a flush doesn't wait for later mail, unless a later flush covers that or the actor is waiting for
  a retry. Neither is so here.
- **What it did.** The flush failed after 1 s, naming band 0, in each of three runs.

### Bug 9: with stored reminders on, canceled ones go on taking memory
- **Input.** `stores_reminders` is on, with no checkpoint interval and no flush. A thousand bands
  stay awake, and get 10,000 messages each. Each message cancels the band's reminder, and sets one
  that's named for the message's number.
- **Right answer.** Memory stays level, since there are never more than 1,000 reminders. With the
  setting off, the process peaked at 13 MB.
- **What it did.** It peaked at 170 MB, while the status showed 1,000 reminders and 264,000 bytes.

### For the owner to decide
README.md or NOTES.md touches on each of these. I tried them, and they could hurt.
- **A handler's panic doesn't always end the process,** though README.md says so. With `run_worker`
  inside `tasks.isolated`, and started again, one bad message left its band and 255 healthy ones
  stuck, with their state unsaved. `report` got nothing, and a close failed, naming those 256.
- **A reminder can come twice after a clean close.** With stored reminders on, I called `restore`,
  and then set those that `close` had returned. One that was overdue by then was handled twice. In
  the other order it came once, and README.md says to begin each run by restoring.
- **A record that's cut short can be read as a whole one,** if its last byte happens to be 1. One
  with a single reminder, less its last 24 bytes, woke with its state and no reminder. Cut shorter,
  a list of five numbers woke with one. The storage is trusted not to do this.
- **A flush for each sync takes time by the square of the bands awake.** With stays of 1 minute and
  4,000 tasks that each send and flush, as README.md's `serve` does, 100,000 bands took 15 s and
  200,000 took 56 s. With no flushes, the 200,000 took 0.8 s.
- **Later mail for sleepers slows a flush.** With two loaders, loads of 5 ms and saves of 1 ms, a
  flush of 1,000 bands took 0.5 s, or 3.1 s if 4,000 sleepers got mail just after it began.
- **Many reminders for one moment stop every sender.** With 100,000 of them, two loaders and loads
  of 1 ms, a `send` to a band that was awake waited 19 s.
- **A band that syncs just within `longest_stay` sleeps nearly every time.** At about 58 s, 50 syncs
  took 49 wakes, against 2 at about 55 s.
