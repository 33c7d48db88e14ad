// Decides when an awake actor is saved without going to sleep, and knows which flushes are waiting
// for it. The ids here are those of the scheduler's entries.
//
// Only an actor that's to have a checkpoint or a retry has a plan. Keeping one in every entry made
// a runtime with no checkpoints a fifth slower.

import ./timers { Timers }

// Flushes are numbered from 1, and each covers all that the earlier ones do. This comes after all.
pub const no_flush = Int.max_value()

// How far a message has got.
pub type Stage = unread | in_turn | handled | saved

pub data Plan {
  due: Moment? = none,
  // The end of the wait after a failed save. The comment on Scheduler says how it's used.
  retry_time: Moment? = none,
  // Whether a loader came for the checkpoint, and found the actor in a turn.
  was_missed: Bool = false,
  // For each stage, the first flush whose last message for this actor is there.
  unread: Int = no_flush,
  in_turn: Int = no_flush,
  handled: Int = no_flush,
  // If a flush is waiting for unread mail, this many letters came before the latest one began.
  early_letters: Size = 0,
}

// When the checkpoint should be made, if one is needed.
pub fn Plan.time(self) -> Moment? {
  due = try @due
  max(due, @retry_time else due)
}

// This flush and all later ones are waiting for the actor.
pub fn Plan.first_flush(self) -> Int { min(@handled, min(@in_turn, @unread)) }

pub spec fn Plan.is_due_by(self, time: Moment) -> Bool { @due is some(due) and due <= time }

fn Plan.ask_by(edit self, time: Moment) { @due = min(@due else time, time) }

pub data Checkpoints {
  interval: Duration?,
  plans: Map<u32, Plan> = Map(),
  // The plans' times, except for actors that are being saved, or were missed in their current turn.
  timers: Timers = Timers.new(),
  latest_flush: Size = 0,
  // The flushes that are still waiting, oldest first.
  flushes: List<Size> = [],
  search_start: Size = 0,
}

pub fn Checkpoints.plan(self, id: u32) -> Plan { @plans.get(id) else Plan {} }

// Whether the same actors are to be saved, at the same times and for the same flushes.
pub spec fn Checkpoints.has_plans_of(self, before: Checkpoints) -> Bool {
  every id: u32 {
    @plan(id).due == before.plan(id).due
      and @plan(id).retry_time == before.plan(id).retry_time
      and @plan(id).first_flush() == before.plan(id).first_flush()
  }
}

// Whether nothing has changed but one actor's plan.
pub spec fn Checkpoints.only_planned(self, before: Checkpoints, id: u32) -> Bool {
  identical(self, Checkpoints { ..before, plans: @plans })
    and every other: u32 { other == id or @plan(other) == before.plan(other) }
}

pub fn Checkpoints.first_due(self, now: Moment) -> u32? {
  (id, time) = try @timers.first()
  if time <= now { id } else { none }
}

pub fn Checkpoints.set_timer(edit self, id: u32) {
  claim identical(self, Checkpoints { ..old self, timers: @timers })
  claim every other: u32 {
    @timers.due(other)
      == if other == id and @plan(id).due is not none {
        @plan(id).time()
      } else {
        (old @timers).due(other)
      }
  }

  if @plans.get(id) is some(plan) and plan.time() is some(time) { @timers.set(id, time) }
}

// Notes that an actor was in a turn when its time came. The end of that sets the timer again.
pub fn Checkpoints.miss(edit self, id: u32) {
  @timers.cancel(id)
  @plans[id].was_missed = true
}

// Whether an actor's next turn has to wait for its checkpoint.
pub fn Checkpoints.comes_before_turn(self, id: u32) -> Bool {
  plan = @plans.get(id) else return false

  // A loader might never find a busy actor between turns. Only the next in line waits for that
  // reason, so that a slow storage doesn't stop them all.
  if plan.was_missed and @timers.first() is some((next, _)) and next == id { return true }

  // A flush mustn't wait for a turn of later mail, nor mail for a retry.
  plan.handled != no_flush
    and plan.retry_time is none
    and @flushes.any(flush => plan.handled <= flush < plan.unread)
}

// Returns how many of an actor's letters its turn should leave in the mailbox. A flush would have
// to wait for any later mail that was in the same turn as its own.
pub fn Checkpoints.start_turn(edit self, id: u32, letters: Size) -> Size {
  edit plan = @plans.get(id) else return 0
  plan.in_turn = replace(edit plan.unread, no_flush)
  early_letters = replace(edit plan.early_letters, 0)
  if @flushes.last() is some(flush) and plan.in_turn <= flush { letters - early_letters } else { 0 }
}

pub fn Checkpoints.put_back_turn(edit self, id: u32, letters: Size) {
  claim @has_plans_of(old self), @only_planned(old self, id)
  claim @plan(id).in_turn == no_flush and @plan(id).handled == (old self).plan(id).handled

  edit plan = @plans.get(id) else return
  (plan.unread, plan.in_turn) = (min(plan.unread, plan.in_turn), no_flush)
  plan.early_letters += letters
}

pub fn Checkpoints.end_turn(edit self, id: u32, ended: Moment) {
  spec before = (old self).plan(id)

  claim @only_planned(old self, id), @plan(id).retry_time == before.retry_time
  claim @plan(id).first_flush() == before.first_flush() and @plan(id).in_turn == no_flush
  claim @plan(id).handled == before.handled or @plan(id).is_due_by(ended)
  claim if @interval is some(interval) { @plan(id).is_due_by(ended + interval) }
  claim if before.due is some(due) { @plan(id).is_due_by(due) }

  if @interval is some(interval) { @plans.get_or_insert(id, Plan {}).ask_by(ended + interval) }
  edit plan = @plans.get(id) else return
  if plan.in_turn != no_flush { plan.ask_by(ended) }
  (plan.handled, plan.in_turn) = (min(plan.handled, plan.in_turn), no_flush)
}

pub fn Checkpoints.retry_at(edit self, id: u32, time: Moment) {
  claim @only_planned(old self, id)
  claim @plan(id) == Plan { ..(old self).plan(id), retry_time: time, was_missed: false }

  edit plan = @plans.get_or_insert(id, Plan {})
  (plan.retry_time, plan.was_missed) = (time, false)
}

// Forgets a retry's time that has come, unless a checkpoint needs it. The actor may stay up for
// long with no other try, and a flush would take it to be waiting for one.
pub fn Checkpoints.end_wait(edit self, id: u32) {
  claim @only_planned(old self, id), @plan(id).time() == (old self).plan(id).time()
  claim @plan(id) == Plan { ..(old self).plan(id), retry_time: @plan(id).retry_time }

  if edit @plans.get(id) is some(plan) and plan.time() == plan.due { plan.retry_time = none }
}

// All that's left to wait for after a save is the mail that the actor hadn't read.
pub fn Checkpoints.note_saved(edit self, id: u32) {
  claim @only_planned(old self, id)
  claim @plan(id)
    == Plan { unread: (old self).plan(id).unread, early_letters: @plan(id).early_letters }

  Plan { unread, early_letters, .. } = @plans.swap_remove(id) else return
  if unread != no_flush { @plans[id] = Plan { unread, early_letters } }
}

pub fn Checkpoints.begin_flush(edit self) -> Size {
  @latest_flush += 1
  @flushes.push(@latest_flush)
  @latest_flush
}

// Has the latest flush wait for an actor's last message, which is at this stage.
pub fn Checkpoints.cover(edit self, id: u32, stage: Stage, letters: Size, now: Moment) {
  if stage is :saved { return }
  edit plan = @plans.get_or_insert(id, Plan {})
  plan.early_letters = letters
  if stage is :unread {
    plan.unread = min(plan.unread, @latest_flush)
  } else if stage is :in_turn {
    plan.in_turn = min(plan.in_turn, @latest_flush)
  } else {
    plan.handled = min(plan.handled, @latest_flush)
    plan.ask_by(now)
  }
}

pub fn Checkpoints.is_flushed(edit self, flush: Size) -> Bool {
  // This is asked after every batch of saves, so it looks first where it last stopped.
  @search_start = @find_awaited(flush, @search_start) else @find_awaited(flush, 0) else return true
  false
}

fn Checkpoints.find_awaited(self, flush: Size, start: Size) -> Size? {
  for index in start..@plans.size {
    if @plans.value_at(index).first_flush() <= flush { return index }
  }

  none
}
