// The calls that wait: the workers' and loaders' loops, sending, and closing.

part of dormant

// A thread takes as many jobs at once as it gets through in about `batch_time`. So quick jobs share
// one use of the lock, and slow ones don't queue behind each other while other threads are free.
const batch_time = 200us
const max_batch = 256

// That's only a guess from the jobs before. After this long, it puts back those it hasn't begun.
const max_batch_time = 4 * batch_time

fn next_batch_size(jobs: Size, elapsed: Duration) -> Size {
  if elapsed > batch_time { max(jobs / 4, 1) } else { (2 * jobs).clamp(1, max_batch) }
}

// Gives actors their mail, until the runtime has closed or this task is canceled. Run it on one
// thread or more.
pub fn run_worker<A: Actor>(runtime: port Runtime<A>, report: fn(take Problem<A.Message>))
    uses tasks, Clock {
  (clock, stays) = runtime.timing()
  var done = List<Delivered<A>>(), limit: Size = 1
  var jobs = Deque<WorkerJob<A>>()
  loop {
    // A canceled thread still hands back the actors that it has.
    is_canceled = not tasks.yield_now()
    batch = runtime.trade_deliveries(done.take(), jobs, if is_canceled { 0 } else { limit })
    jobs = take batch.jobs
    for problem in take batch.problems { report(problem) }
    if batch.is_last or is_canceled { return }
    if jobs.is_empty() {
      wait_as(runtime, :worker)
      continue
    }

    started = clock.now()
    var now = started
    done.reserve(jobs.size)
    while now - started <= max_batch_time and take jobs.pop_front() is some(job) {
      Delivery { ticket, state, mail } = take job
      var awake = state, turn = Turn { device: ticket.device, now }
      awake.read_mail(mail, edit turn, stays)
      now = clock.now()
      bytes = awake.bytes()
      bedtime = awake.rhythm.bedtime(now, stays)
      done.push(Delivered { ticket, awake, bytes, ended: now, bedtime, reminders: turn.reminders })
    }

    limit = next_batch_size(done.size, now - started)
  }
}

// Wakes actors and puts them to sleep, until the runtime has closed or this task is canceled. Run
// it on one thread or more. If the storage waits, several tasks on a thread can each run it too.
pub fn run_loader<A: Actor>(runtime: port Runtime<A>, report: fn(take Problem<A.Message>))
    uses tasks, Clock, Storage {
  var done = List<Outcome<A>>(), limit: Size = 1, buffer = List<u8>()
  var jobs = Deque<LoaderJob<A>>(), arrears = Arrears.new()
  loop {
    is_canceled = not tasks.yield_now()
    batch = runtime.trade_errands(done.take(), jobs, arrears, if is_canceled { 0 } else { limit })
    jobs = take batch.jobs
    arrears = Arrears.new()
    for Report { problem, handback } in take batch.reports {
      report(problem)
      if handback is some(reported) { runtime.finish_handback(reported) }
    }

    if batch.is_last or is_canceled { return }
    if jobs.is_empty() {
      wait_as(runtime, :loader)
      continue
    }

    started = Clock.monotonic()
    var elapsed = 0s
    done.reserve(jobs.size)
    while elapsed <= max_batch_time and take jobs.pop_front() is some(errand) {
      (is_load, is_save) = (errand is :load(_), errand is :sleep(_, _) | :checkpoint(_, _))
      done.push(run_errand(errand, batch.reminders, edit buffer))
      time = Clock.monotonic() - started - elapsed
      elapsed += time
      if is_load { arrears.note_load(time) } else if is_save { arrears.note_save(time) }
    }

    limit = next_batch_size(done.size, elapsed)
  }
}

fn run_errand<A: Actor>(
  take errand: LoaderJob<A>,
  owed: Map<Int, List<StoredReminder>>,
  edit buffer: List<u8>,
) -> Outcome<A> {
  // A save hands back the actor as it was, and only counts if the storage said so this time.
  claim if old errand is :sleep(given, before) | :checkpoint(given, before) {
    result is :saved(ticket, after) | :not_saved(ticket, after, _)
      and identical(ticket, given)
      and identical(after.actor, before.actor)
      and after.rhythm == before.rhythm
      and (result is :saved(_, _))
        == (after.version.number > before.version.number and after.version.was_saved)
  }

  match take errand {
    :load(ticket) => match take wake<A>(ticket.device) {
      :awake(awake, found) => {
        bytes = awake.bytes()
        :loaded(ticket, awake, bytes, found)
      }
      :unavailable(reason) => :not_loaded(ticket, reason)
      :unreadable(reason) => :unreadable(ticket, reason)
    }
    :sleep(ticket, state) | :checkpoint(ticket, state) => {
      var awake = state
      failure = awake.save(ticket.device, edit buffer, owed.get(ticket.device) else [])
        else return :saved(ticket, awake)
      :not_saved(ticket, awake, failure)
    }
    :release(ticket, state) => :saved(ticket, state)
  }
}

// Waits until this role may have something to do. A ring that comes after `listen` isn't missed, as
// long as nothing waits between the two.
fn wait_as<A: Actor>(runtime: port Runtime<A>, role: Role) {
  if runtime.listen(role) is some((key, time)) { _ = key.wait(time) }
}

// Sends a message to a device's actor, which is woken if it's asleep. It waits while the runtime
// holds `max_held_mail` letters, and not for the message to be handled. If it fails, the message
// wasn't sent.
pub fn send<A: Actor>(runtime: port Runtime<A>, device: Int, take message: A.Message) fails Refusal
    uses tasks {
  var unsent = message
  loop {
    unsent = runtime.offer(device, unsent) else return
    wait_as(runtime, :sender)
    if tasks.is_canceled() { fail :canceled }
  }
}

// Sends each message in `batch` to its device, in order, which is quicker than a `send` for each.
// It leaves `batch` empty. If it fails, `batch` has just the messages that weren't sent.
pub fn send_all<A: Actor>(runtime: port Runtime<A>, edit batch: Deque<(Int, A.Message)>)
    fails Refusal uses tasks {
  loop {
    runtime.offer_all(edit batch)
    if batch.is_empty() { return }
    wait_as(runtime, :sender)
    if tasks.is_canceled() { fail :canceled }
  }
}

// Stops taking mail, and waits until all that was accepted has been handled and every actor is
// saved. The workers and loaders then return. The result is the reminders that haven't fired.
// Each call has failed loads and saves tried again at once, with waits that start afresh.
//
// If that takes longer than `timeout`, it fails with those reminders and the devices in its way,
// and nothing is dropped. The threads go on trying until they're canceled, and this can be called
// again.
pub fn close<A: Actor>(runtime: port Runtime<A>, timeout: Duration) -> List<Reminder>
    fails NotClosed uses tasks {
  runtime.begin_close()
  tasks.limit_waits(
    timeout,
    () => loop {
      is_last_try = tasks.is_canceled()
      left = runtime.try_close(is_last_try) catch failure { fail failure.sorted() }
      if take left is some(reminders) { return reminders }
      wait_as(runtime, :closer)
    },
  )
}

// There can be millions of reminders, so this is done without the lock.
fn NotClosed.sorted(take self) -> NotClosed {
  claim is_permutation(result.reminders, old @reminders)
  claim is_permutation(result.devices, old @devices) and result.devices.is_sorted()

  @reminders.sort_by(reminder => (reminder.device, reminder.name))
  @devices.sort()
  self
}
