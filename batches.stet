// How threads trade a whole batch of finished jobs for new ones in one call, so that the runtime's
// lock is taken seldom.

part of dormant

type Delivered<A: Actor> {
  ticket: Ticket,
  awake: State<A>,
  bytes: Size,
  ended: Moment,
  bedtime: Moment,
  reminders: Map<Int, Moment?>,
}

type Outcome<A: Actor> =
  | loaded(Ticket, State<A>, Size, List<StoredReminder>)
  | not_loaded(Ticket, Text)
  | unreadable(Ticket, Text)
  | saved(Ticket, State<A>)
  | not_saved(Ticket, State<A>, Text)

// What a thread gets for its finished jobs.
type Batch<Job: Owned, Message: Owned> {
  jobs: Deque<Job> = Deque(),
  // What to store with each device that's to be saved.
  reminders: Map<Int, List<StoredReminder>> = Map(),
  problems: List<Problem<Message>> = [],
  // There's one of these for each problem that has mail, by its position.
  handbacks: Map<Int, Handback> = Map(),
  is_last: Bool = false,
}

internal fn Runtime.trade_deliveries(
  edit self,
  take done: List<Delivered<A>>,
  take not_begun: Deque<WorkerJob<A>>,
  limit: Size,
) -> Batch<WorkerJob<A>, A.Message> uses tasks, Clock {
  var batch = Batch<WorkerJob<A>, A.Message> {}
  for delivered in take done {
    Delivered { ticket, awake, bytes, ended, bedtime, reminders } = take delivered
    @scheduler.change_reminders(ticket, reminders)
    if edit @ledger is some(ledger) { ledger.note_changes(ticket.device, reminders) }
    @check_size(ticket.device, bytes, edit batch.problems)
    @scheduler.finish_delivery(ticket, awake, bytes, ended, bedtime)
  }

  while take not_begun.pop_back() is some(job) { @scheduler.put_back_delivery(job) }

  @scheduler.tighten_cap()
  @post_stored_letters()
  now = @catch_up()
  while @can_add_job(batch, limit) { batch.jobs.push_back(@scheduler.next_delivery() else break) }

  batch.is_last = @is_closed()
  @ring(now)
  batch
}

internal fn Runtime.trade_errands(
  edit self,
  take done: List<Outcome<A>>,
  take not_begun: Deque<LoaderJob<A>>,
  arrears: Arrears,
  limit: Size,
) -> Batch<LoaderJob<A>, A.Message> uses tasks, Clock {
  var batch = Batch<LoaderJob<A>, A.Message> {}
  now = @clock.now()
  for outcome in take done {
    @record(outcome, now, edit batch.problems, edit batch.handbacks)
  }

  @handbacks.append(batch.handbacks.values())
  @end_done_flushes()
  @post_stored_letters()
  while take not_begun.pop_back() is some(job) { @scheduler.put_back_errand(job, now) }
  @end_waits_for_reads(now)
  @scheduler.add_arrears(arrears)
  @scheduler.tighten_cap()
  while @can_add_job(batch, limit) { batch.jobs.push_back(@next_errand(now) else break) }

  batch.reminders = @reminders_to_save(batch.jobs)
  batch.is_last = @is_closed()
  @ring(now)
  batch
}

// A thread that has problems to report gets no jobs, since they'd wait for the caller's `report`.
fn Runtime.can_add_job<A: Actor, Job: Owned>(
  self,
  batch: Batch<Job, A.Message>,
  limit: Size,
) -> Bool {
  batch.problems.is_empty()
    and batch.jobs.size < limit
    and (batch.jobs.is_empty() or @scheduler.budget.can_reserve_ahead())
}

fn Runtime.record(
  edit self,
  take outcome: Outcome<A>,
  now: Moment,
  edit problems: List<Problem<A.Message>>,
  edit handbacks: Map<Int, Handback>,
) {
  // An actor whose save failed is back in its slot, as it was.
  claim if old outcome is :not_saved(ticket, awake, _) {
    identical(@scheduler.state(ticket.device), some(awake))
  }

  claim if old outcome is :loaded(ticket, awake, bytes, _) {
    identical(@scheduler.state(ticket.device), some(awake))
      and @scheduler.bytes(ticket.device) == bytes
  }

  // No mail changes, but for that of a device whose load has just failed.
  claim every device: Int {
    identical(@scheduler.mail(device), (old @scheduler).mail(device))
      or (old outcome is :unreadable(ticket, _) | :not_loaded(ticket, _)
        and ticket.device == device)
  }

  // Over the caller's limit, all of that mail moves to one problem. Otherwise all of it is held.
  claim if old outcome is :not_loaded(Ticket { device, .. }, reason) {
    had = (old @scheduler).mail(device)
    stalled = (old @scheduler).stalled_mail_with(device)
    problems.size == old problems.size + 1
      and if @settings.max_stalled_mail is some(limit) and stalled > limit {
        problems[problems.size - 1] is :handed_back(owner, why, mail)
          and owner == device
          and why == reason
          and identical(mail, had)
          and @scheduler.mail(device).is_empty()
      } else {
        problems[problems.size - 1] is :load_failed(_, _)
          and identical(@scheduler.mail(device), had)
      }
  }

  match take outcome {
    :loaded(ticket, awake, bytes, found) => {
      @counts.wakes += 1
      @take_in(ticket.device, found)
      @check_size(ticket.device, bytes, edit problems)
      @scheduler.finish_load(ticket, awake, bytes)
    }
    :not_loaded(ticket, reason) => {
      @counts.failed_loads += 1
      device = ticket.device
      first_flush = @scheduler.first_flush(device)
      mail = take @scheduler.fail_load(ticket, now)
        else return problems.push(:load_failed(device, reason))
      handbacks[problems.size] = Handback { device, first_flush }
      problems.push(:handed_back(device, reason, mail))
    }
    :unreadable(ticket, reason) => {
      @counts.failed_loads += 1
      device = ticket.device
      handbacks[problems.size] = Handback { device, first_flush: @scheduler.first_flush(device) }
      var returned = Returned<A.Message> {}
      for letter in take @scheduler.abandon_load(ticket) {
        match take letter {
          :message(message, _) => returned.messages.push(message)
          :reminder(name) => returned.reminders.push(name)
        }
      }

      problems.push(:unreadable(device, reason, returned))
    }
    :saved(ticket, awake) => @finish_save(ticket, awake, is_saved: true, now: now)
    :not_saved(ticket, awake, reason) => {
      @counts.failed_saves += 1
      problems.push(:save_failed(ticket.device, reason))
      @finish_save(ticket, awake, is_saved: false, now: now)
    }
  }
}

inline fn Runtime.finish_save(
  edit self,
  take ticket: Ticket,
  take awake: State<A>,
  is_saved: Bool,
  now: Moment,
) {
  if @scheduler.is_for_checkpoint(ticket) {
    @scheduler.finish_checkpoint(ticket, awake, is_saved, now)
    if is_saved { @counts.checkpoints += 1 }
  } else if @scheduler.finish_sleep(ticket, awake, is_saved, now) {
    @counts.sleeps += 1
  }
}

fn Runtime.check_size(self, device: Int, bytes: Size, edit problems: List<Problem<A.Message>>) {
  if bytes > @scheduler.budget.largest {
    problems.push(:too_large(device, bytes - bookkeeping_bytes))
  }
}
