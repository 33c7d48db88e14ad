// Has actors saved for a flush, and finds the devices that it's still waiting for. Once mail has
// been returned, waiting for its report is up to the scheduler's owner.

part of scheduler

// Returns the flush's number. It covers the messages that have been posted so far.
pub fn Scheduler.begin_flush(edit self, now: Moment) -> Size {
  claim every device: Int { @left_alone(old self, device) }
  claim every device: Int {
    @plan(device).retry_time == (old self).plan(device).retry_time
  }

  claim identical(@retries, old @retries)

  // It waits for each device's last message, at the stage where that is.
  claim result == old @checkpoints.latest_flush + 1
  claim every id in 0..@entries.size { @is_covered(u32(id), result) }

  flush = @checkpoints.begin_flush()
  for id, entry in @entries {
    invariant @checkpoints.latest_flush == flush

    @checkpoints.cover(u32(id), entry.last_message, entry.slot.mail.size, now)
    if entry.last_message is :handled and not entry.is_being_saved() {
      @checkpoints.set_timer(u32(id))
    }
  }

  flush
}

// Whether every message that a flush covers has been saved or returned.
pub fn Scheduler.is_flushed(edit self, flush: Size) -> Bool {
  claim every device: Int { @left_alone(old self, device) }
  claim if result {
    every device: Int { @plan(device).first_flush() > flush }
  }

  @checkpoints.is_flushed(flush)
}

pub fn Scheduler.finish_flush(edit self, flush: Size) { @checkpoints.end_flush(flush) }

// Ends a flush early, and returns the devices that it was waiting for. Their checkpoints are still
// made, but their later mail no longer waits for that.
pub fn Scheduler.abandon_flush(edit self, flush: Size) -> List<Int> {
  claim every device: Int { @left_alone(old self, device) }

  @checkpoints.end_flush(flush)
  for id in 0..@entries.size {
    edit entry = @entries[id]
    if entry.slot.phase is :ready and replace(edit entry.is_set_aside, false) {
      @ready.push_front(u32(id))
    }
  }

  @devices().filter(device => @first_flush(device) <= flush)
}

// The first flush that covers one of a device's unsaved messages, even if that's yet to begin.
pub fn Scheduler.first_flush(self, device: Int) -> Int {
  id = @ids.get(device) else return no_flush
  next = if @entries[id].last_message is :saved { no_flush } else { @checkpoints.latest_flush + 1 }
  min(@checkpoints.plan(id).first_flush(), next)
}
