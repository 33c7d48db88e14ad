// Decides when an awake actor is saved without going to sleep.
//
// Flushes are numbered from 1, and a message's round is how many had begun when it was posted. So a
// flush covers the rounds below its number.

import ./timers { Timers }

// This stands for no message, since no flush covers it.
pub const no_round = Int.max_value()

// What a crash would lose of one device.
pub data Unsaved {
  // When its oldest unsaved turn ended.
  since: Moment? = none,
  // The end of the wait after a failed save. Unlike the scheduler's retry, mail doesn't cancel it.
  retry_time: Moment? = none,
  // Whether a loader came for its checkpoint, and found it in a turn.
  was_missed: Bool = false,
  // The round of its oldest message at each stage.
  unread: Int = no_round,
  in_turn: Int = no_round,
  handled: Int = no_round,
  // All but this many of the letters in its mailbox came after the latest flush began.
  early_letters: Size = 0,
}

pub fn Unsaved.oldest_round(self) -> Int { min(@handled, min(@in_turn, @unread)) }

pub fn Unsaved.add_message(edit self, round: Int) { @unread = min(@unread, round) }

// `left` is the round of the messages that the turn leaves in the mailbox.
pub fn Unsaved.start_turn(edit self, left: Int) {
  (@in_turn, @unread, @early_letters) = (@unread, left, 0)
}

pub fn Unsaved.put_back_turn(edit self, letters: Size) {
  (@unread, @in_turn) = (min(@unread, @in_turn), no_round)
  @early_letters += letters
}

pub fn Unsaved.end_turn(edit self, ended: Moment) {
  @since = @since else ended
  (@handled, @in_turn) = (min(@handled, @in_turn), no_round)
}

pub fn Unsaved.fail_save(edit self, retry_time: Moment) {
  (@retry_time, @was_missed) = (retry_time, false)
}

pub fn Unsaved.finish_save(edit self) {
  self = Unsaved { unread: @unread, early_letters: @early_letters }
}

// The ids here are those of the scheduler's entries.
pub data Checkpoints {
  interval: Duration?,
  timers: Timers = Timers.new(),
  round: Size = 0,
  // The flushes that are still waiting, oldest first.
  flushes: List<Size> = [],
}

pub fn Checkpoints.begin_flush(edit self) -> Size {
  @round += 1
  @flushes.push(@round)
  @round
}

pub fn Checkpoints.end_flush(edit self, flush: Size) { @flushes.retain(other => other != flush) }

// Whether a flush is waiting for a message in this actor's mailbox.
pub fn Checkpoints.awaits_turn(self, unsaved: Unsaved) -> Bool {
  @flushes.last() is some(flush) and unsaved.unread < flush
}

// Whether some flush needs this actor to be saved, and none of the mail that it has yet to handle.
fn Checkpoints.is_asked_for(self, unsaved: Unsaved) -> Bool {
  unsaved.handled < min(@round, min(unsaved.in_turn, unsaved.unread))
}

// When an actor should have a checkpoint, if it needs one.
pub fn Checkpoints.time_for(self, unsaved: Unsaved) -> Moment? {
  since = try unsaved.since
  due = if @is_asked_for(unsaved) { since } else { since + (try @interval) }
  max(due, unsaved.retry_time else due)
}

pub fn Checkpoints.plan(edit self, id: u32, unsaved: Unsaved) {
  if @time_for(unsaved) is some(time) { @timers.set(id, time) }
}

// Whether an actor's next turn has to wait for its checkpoint.
pub fn Checkpoints.comes_before_turn(self, id: u32, unsaved: Unsaved) -> Bool {
  // A loader might never find a busy actor between turns. Only the next in line waits for that
  // reason, so that a slow storage doesn't stop them all.
  if unsaved.was_missed and @timers.first() is some((next, _)) and next == id { return true }

  // A flush mustn't wait for a turn of later mail, nor mail for a retry.
  @is_asked_for(unsaved)
    and unsaved.retry_time is none
    and @flushes.any(flush => unsaved.handled < flush <= unsaved.unread)
}
