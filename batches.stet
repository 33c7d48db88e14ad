// How threads trade a whole batch of finished jobs for new ones in one call, so that the runtime's
// lock is taken seldom.

part of dormant

type Delivered<A: Actor> {
  ticket: Ticket,
  awake: State<A>,
  bytes: Size,
  ended: Moment,
  bedtime: Moment,
  reminders: Map<Int, Moment?>,
}

type Outcome<A: Actor> =
  | loaded(Ticket, State<A>, Size, List<StoredReminder>)
  | not_loaded(Ticket, Text)
  | unreadable(Ticket, Text)
  | saved(Ticket, State<A>)
  | not_saved(Ticket, State<A>, Text)

// What a worker gets for its finished jobs. A thread that has something to report gets no jobs,
// since they'd wait for the caller's `report`.
type WorkerBatch<A: Actor> {
  jobs: Deque<WorkerJob<A>> = Deque(),
  problems: List<Problem<A.Message>> = [],
  is_last: Bool = false,
}

// The same for a loader.
type LoaderBatch<A: Actor> {
  jobs: Deque<LoaderJob<A>> = Deque(),
  // What to store with each device that's to be saved.
  reminders: Map<Int, List<StoredReminder>> = Map(),
  reports: List<Report<A.Message>> = [],
  is_last: Bool = false,
}

// A problem for a loader to report. If it has mail, flushes are waiting for that to return.
type Report<Message: Owned> { problem: Problem<Message>, handback: Handback? = none }

internal fn Runtime.trade_deliveries(
  edit self,
  take done: List<Delivered<A>>,
  take not_begun: Deque<WorkerJob<A>>,
  limit: Size,
) -> WorkerBatch<A> uses tasks, Clock {
  var batch = WorkerBatch<A> {}
  for delivered in take done {
    Delivered { ticket, awake, bytes, ended, bedtime, reminders } = take delivered
    @scheduler.change_reminders(ticket, reminders)
    if edit @ledger is some(ledger) { ledger.note_changes(ticket.device, reminders) }
    if @size_problem(ticket.device, bytes) is some(problem) { batch.problems.push(problem) }
    @scheduler.finish_delivery(ticket, awake, bytes, ended, bedtime)
  }

  while take not_begun.pop_back() is some(job) { @scheduler.put_back_delivery(job) }

  @scheduler.tighten_cap()
  @post_stored_letters()
  now = @catch_up()
  while batch.problems.is_empty() and @can_add_job(batch.jobs.size, limit) {
    batch.jobs.push_back(@scheduler.next_delivery() else break)
  }

  batch.is_last = @is_closed()
  @ring(now)
  batch
}

internal fn Runtime.trade_errands(
  edit self,
  take done: List<Outcome<A>>,
  take not_begun: Deque<LoaderJob<A>>,
  arrears: Arrears,
  limit: Size,
) -> LoaderBatch<A> uses tasks, Clock {
  var batch = LoaderBatch<A> {}
  now = @clock.now()
  for outcome in take done {
    if take @finish_errand(outcome, now) is some(report) { batch.reports.push(report) }
  }

  @end_done_flushes()
  @post_stored_letters()
  while take not_begun.pop_back() is some(job) { @scheduler.put_back_errand(job, now) }
  @end_waits_for_reads(now)
  @scheduler.add_arrears(arrears)
  @scheduler.tighten_cap()
  while batch.reports.is_empty() and @can_add_job(batch.jobs.size, limit) {
    batch.jobs.push_back(@next_errand(now) else break)
  }

  batch.reminders = @reminders_to_save(batch.jobs)
  batch.is_last = @is_closed()
  @ring(now)
  batch
}

fn Runtime.can_add_job(self, jobs: Size, limit: Size) -> Bool {
  jobs < limit and (jobs == 0 or @scheduler.budget.can_reserve_ahead())
}

// Tells the scheduler how a loader's job ended, and returns what the loader should report.
fn Runtime.finish_errand(edit self, take outcome: Outcome<A>, now: Moment) -> Report<A.Message>? {
  // An actor whose save failed is back in its slot, as it was.
  claim if old outcome is :not_saved(ticket, awake, _) {
    identical(@scheduler.state(ticket.device), some(awake))
  }

  claim if old outcome is :loaded(ticket, awake, bytes, _) {
    identical(@scheduler.state(ticket.device), some(awake))
      and @scheduler.bytes(ticket.device) == bytes
  }

  // No mail changes, but for that of a device whose load has just failed.
  claim every device: Int {
    identical(@scheduler.mail(device), (old @scheduler).mail(device))
      or (old outcome is :unreadable(ticket, _) | :not_loaded(ticket, _)
        and ticket.device == device)
  }

  // Over the caller's limit, all of that mail moves to one problem. Otherwise all of it is held.
  claim if old outcome is :not_loaded(Ticket { device, .. }, reason) {
    had = (old @scheduler).mail(device)
    stalled = (old @scheduler).stalled_mail_with(device)
    result is some(report)
      and if @settings.max_stalled_mail is some(limit) and stalled > limit {
        report.problem is :handed_back(owner, why, mail)
          and owner == device
          and why == reason
          and identical(mail, had)
          and @scheduler.mail(device).is_empty()
      } else {
        report.problem is :load_failed(_, _) and identical(@scheduler.mail(device), had)
      }
  }

  match take outcome {
    :loaded(ticket, awake, bytes, found) => {
      device = ticket.device
      @counts.wakes += 1
      @take_in(device, found)
      @scheduler.finish_load(ticket, awake, bytes)
      Report { problem: try @size_problem(device, bytes) }
    }
    :not_loaded(ticket, reason) => @fail_load(ticket, reason, can_retry: true, now: now)
    :unreadable(ticket, reason) => @fail_load(ticket, reason, can_retry: false, now: now)
    :saved(ticket, awake) => {
      @finish_save(ticket, awake, is_saved: true, now: now)
      none
    }
    :not_saved(ticket, awake, reason) => {
      device = ticket.device
      @counts.failed_saves += 1
      @finish_save(ticket, awake, is_saved: false, now: now)
      Report { problem: :save_failed(device, reason) }
    }
  }
}

// The device's mail goes into the report, unless the scheduler holds it for a retry.
inline fn Runtime.fail_load(
  edit self,
  take ticket: Ticket,
  take reason: Text,
  can_retry: Bool,
  now: Moment,
) -> Report<A.Message> {
  @counts.failed_loads += 1
  device = ticket.device

  // The scheduler forgets a device when it gives up its mail, so this has to be asked first.
  handback = Handback { device, first_flush: @scheduler.first_flush(device) }
  problem: Problem<A.Message> = if can_retry {
    mail = take @scheduler.fail_load(ticket, now)
      else return Report { problem: :load_failed(device, reason) }
    :handed_back(device, reason, mail)
  } else {
    :unreadable(device, reason, split_mail(@scheduler.abandon_load(ticket)))
  }

  @handbacks.push(handback)
  Report { problem, handback }
}

fn split_mail<Message: Owned>(take mail: List<Letter<Message>>) -> Returned<Message> {
  var returned = Returned<Message> {}
  for letter in take mail {
    match take letter {
      :message(message, _) => returned.messages.push(message)
      :reminder(name) => returned.reminders.push(name)
    }
  }

  returned
}

inline fn Runtime.finish_save(
  edit self,
  take ticket: Ticket,
  take awake: State<A>,
  is_saved: Bool,
  now: Moment,
) {
  if @scheduler.is_for_checkpoint(ticket) {
    @scheduler.finish_checkpoint(ticket, awake, is_saved, now)
    if is_saved { @counts.checkpoints += 1 }
  } else if @scheduler.finish_sleep(ticket, awake, is_saved, now) {
    @counts.sleeps += 1
  }
}

fn Runtime.size_problem(self, device: Int, bytes: Size) -> Problem<A.Message>? {
  if bytes <= @scheduler.budget.largest { return none }
  :too_large(device, bytes - bookkeeping_bytes)
}
