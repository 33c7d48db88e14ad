// The waits after loads and saves that failed.

part of scheduler

// The wait before a retry doubles with each failure in a row, up to this many times.
const max_doublings = 6

// Counts a failure, and returns how long to wait before the next try.
fn Entry.back_off(edit self, delay: Duration) -> Duration {
  wait = delay * (1 << Int(@doublings))
  @doublings = min(@doublings + 1, max_doublings)
  wait
}

// Counts a failure, as an actor's sleep or its checkpoint ends, and returns when it may be retried.
fn Scheduler.put_off_saves(edit self, id: u32, now: Moment) -> ignorable Moment {
  proved require @phase_at(id) is :falling_asleep | :checkpointing

  retry_time = now + @entries[id].back_off(@limits.retry_delay)
  @checkpoints.retry_at(id, retry_time)
  retry_time
}

// Puts the devices whose retries are due back in line, for a load or for sleep.
fn Scheduler.release_retries(edit self, now: Moment) {
  claim every id: u32 {
    if @retries.due(id) is some(due) { due > now }
  }

  claim @only_released_retries(old self)
  claim every device: Int { @left_alone(old self, device) }

  while @retries.pop_due(now) is some(id) {
    invariant @only_released_retries(old self)
    invariant every device: Int { @left_alone(old self, device) }

    if @entries[id].slot.phase is :waiting {
      @to_wake.push_back(id)
    } else {
      @bedtimes.set(id, @entries[id].renew_bedtime(now))
      @checkpoints.end_wait(id)
    }
  }
}

// Makes every retry due now, and has the next wait be the shortest. That also goes for a device
// that isn't waiting, or a try that's under way could fail and bring back the long wait.
pub fn Scheduler.restart_retries(edit self, now: Moment) {
  claim @has_fresh_retries(now)
  claim every device: Int { @left_alone(old self, device) }

  for id in 0..@entries.size {
    invariant every earlier in 0..id { @has_fresh_retry(u32(earlier), now) }
    invariant every device: Int { @left_alone(old self, device) }
    invariant @kept_unsaved(old self)

    edit entry = @entries[id]
    entry.doublings = 0
    if @retries.due(u32(id)) is some(due) and due > now { @retries.set(u32(id), now) }
    if @checkpoints.plan(u32(id)).retry_time is some(due) and due > now {
      @checkpoints.retry_at(u32(id), now)
      if not entry.is_being_saved() { @checkpoints.set_timer(u32(id)) }
    }
  }
}
