// Has actors saved for a flush, and finds the devices that it's still waiting for. Once mail has
// been returned, waiting for its report is up to the scheduler's owner.

part of scheduler

// Returns the flush's number. It covers the messages that have been posted so far.
pub fn Scheduler.begin_flush(edit self, now: Moment) -> Size {
  claim every device: Int { @left_alone(old self, device) }
  claim every device: Int {
    @plan(device).retry_time == (old self).plan(device).retry_time
  }

  claim identical(@retries, old @retries)

  // It waits for each device's last message, at the stage where that is.
  claim result == old @checkpoints.latest_flush + 1
  claim every id in 0..@entries.size { @is_covered(u32(id), result) }

  flush = @checkpoints.begin_flush()
  for id, entry in @entries {
    invariant @checkpoints.latest_flush == flush

    @checkpoints.cover(u32(id), entry.last_message, entry.slot.mail.size, now)
    if entry.last_message is :handled and not entry.is_being_saved() {
      @checkpoints.set_timer(u32(id))
    }
  }

  flush
}

// Whether every message that a flush covers has been saved or returned.
pub fn Scheduler.is_flushed(edit self, flush: Size) -> Bool {
  claim every device: Int { @left_alone(old self, device) }
  claim if result {
    every device: Int { @plan(device).first_flush() > flush }
  }

  @checkpoints.is_flushed(flush)
}

pub fn Scheduler.oldest_flush(self) -> Size? { @checkpoints.flushes.first() }

pub fn Scheduler.is_flush_waiting(self, flush: Size) -> Bool { @checkpoints.flushes.has(flush) }

// Ends a flush, whether or not it's done. The checkpoints that it asked for are still made.
pub fn Scheduler.end_flush(edit self, flush: Size) {
  claim every device: Int { @left_alone(old self, device) }

  @checkpoints.flushes.retain(other => other != flush)
}

// Puts the actors that are waiting for checkpoints back in line for their turns. Call it after
// ending a flush that wasn't done, so that later mail no longer waits for that.
pub fn Scheduler.recall_set_aside(edit self) {
  claim every device: Int { @left_alone(old self, device) }

  for id in 0..@entries.size {
    edit entry = @entries[id]
    if entry.slot.phase is :ready and replace(edit entry.is_set_aside, false) {
      @ready.push_front(u32(id))
    }
  }
}

// Returns the devices that have an unsaved message that a flush covers.
pub fn Scheduler.unflushed_devices(self, flush: Size) -> List<Int> {
  @devices().filter(device => @first_flush(device) <= flush)
}

// The first flush that covers one of a device's unsaved messages, even if that's yet to begin.
pub fn Scheduler.first_flush(self, device: Int) -> Int {
  id = @ids.get(device) else return no_flush
  next = if @entries[id].last_message is :saved { no_flush } else { @checkpoints.latest_flush + 1 }
  min(@checkpoints.plan(id).first_flush(), next)
}
