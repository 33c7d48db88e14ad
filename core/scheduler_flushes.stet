// Has actors saved for a flush, and finds the devices that it's still waiting for. Once mail has
// been returned, waiting for its report is up to the scheduler's owner.

part of scheduler

// Returns the flush's number. It covers the messages that have been posted so far.
pub fn Scheduler.begin_flush(edit self) -> Size {
  flush = @checkpoints.begin_flush()
  for id in 0..@entries.size {
    edit entry = @entries[id]
    entry.unsaved.early_letters = entry.slot.mail.size
    if not entry.is_being_saved() { @checkpoints.plan(u32(id), entry.unsaved) }
  }

  flush
}

// Whether every message that a flush covers has been saved or returned.
pub fn Scheduler.is_flushed(edit self, flush: Size) -> Bool {
  // This is asked after every batch of saves, so it looks first where it last stopped.
  for start in [@flush_search_start, 0] {
    for id in start..@entries.size {
      if @entries[id].unsaved.oldest_round() < flush {
        @flush_search_start = id
        return false
      }
    }
  }

  true
}

pub fn Scheduler.finish_flush(edit self, flush: Size) { @checkpoints.end_flush(flush) }

// Ends a flush early, and returns the devices that it was waiting for. Their checkpoints are still
// made, but their later mail no longer waits for that.
pub fn Scheduler.abandon_flush(edit self, flush: Size) -> List<Int> {
  @checkpoints.end_flush(flush)
  for id in 0..@entries.size {
    edit entry = @entries[id]
    if entry.slot.phase is :ready and replace(edit entry.is_set_aside, false) {
      @ready.push_front(u32(id))
    }
  }

  @ids.keys().filter(device => @oldest_round(device) < flush)
}

// The round of a device's oldest message that hasn't been saved or returned.
pub fn Scheduler.oldest_round(self, device: Int) -> Int {
  if @ids.get(device) is some(id) { @entries[id].unsaved.oldest_round() } else { no_round }
}
