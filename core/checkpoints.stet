// Decides when an awake actor is saved without going to sleep.

import ./timers { Timers }

// What a crash would lose of one device.
pub data Unsaved {
  // When its oldest unsaved turn ended.
  since: Moment? = none,
  // The end of the wait after a failed save. Unlike the scheduler's retry, mail doesn't cancel it.
  retry_time: Moment? = none,
  // Whether a loader came for its checkpoint, and found it in a turn.
  was_missed: Bool = false,
}

pub fn Unsaved.end_turn(edit self, ended: Moment) { @since = @since else ended }

pub fn Unsaved.fail_save(edit self, retry_time: Moment) {
  (@retry_time, @was_missed) = (retry_time, false)
}

pub fn Unsaved.finish_save(edit self) { self = Unsaved {} }

// The ids here are those of the scheduler's entries.
pub data Checkpoints { interval: Duration?, timers: Timers = Timers.new() }

// When an actor should have a checkpoint, if it needs one.
pub fn Checkpoints.time_for(self, unsaved: Unsaved) -> Moment? {
  due = (try unsaved.since) + (try @interval)
  max(due, unsaved.retry_time else due)
}

pub fn Checkpoints.plan(edit self, id: u32, unsaved: Unsaved) {
  if @time_for(unsaved) is some(time) { @timers.set(id, time) }
}

// Whether an actor's next turn has to wait for its checkpoint. Otherwise a loader might never find
// a busy one between turns. Only the next in line waits, so a slow storage doesn't stop them all.
pub fn Checkpoints.comes_before_turn(self, id: u32, unsaved: Unsaved) -> Bool {
  unsaved.was_missed and @timers.first() is some((next, _)) and next == id
}
