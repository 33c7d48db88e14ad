// Decides which actors wake, run and sleep. It has no threads, clock or storage of its own: it
// hands out jobs, and is told the time and how each job ended. This file has its state and the
// claims about that, and each part has one subject.
//
// A sleeper with no mail has no entry here at all.
//
// A *sleep* is the job that takes an actor out of memory, and a *checkpoint* is the one that stores
// it and leaves it awake. A *save* is either of those.

part scheduler_cap, scheduler_checkpoints, scheduler_errands, scheduler_flushes, scheduler_loads
part scheduler_mail, scheduler_reminders, scheduler_retries, scheduler_sleeps, scheduler_terms
part scheduler_turns

import ./arrears { Arrears }
import ./budget { Budget, Claimant, Queues }
import ./checkpoints { Checkpoints, Plan, Stage, no_flush }
import ./reminders { Reminder, Reminders }
import ./slot { Phase, Slot }
import ./timers { Timers }

pub data Limits {
  awake_bytes: Size,  // This is only the cap to start with. The budget has it from then on.
  actor_bytes: Size,
  mail: Size,
  stalled_mail: Size? = none,
  retry_delay: Duration,
  checkpoint_interval: Duration? = none,
} where actor_bytes <= awake_bytes

// The right to finish one job. It can't be copied, so no job is finished twice.
pub unique type Ticket { id: u32, pub readonly device: Int }

// Every thread writes to these, so their size and order matter. The flags are beside the slot,
// which changes whenever they do.
type Entry<State: Owned, Message: Owned> {
  device: Int,
  doublings: u8 = 0,
  // This lasts from a failed load until one works or the mail is returned.
  is_stalled: Bool = false,
  has_unsaved_turn: Bool = false,
  last_message: Stage = :saved,
  // Whether it has left the line for a turn until its checkpoint ends.
  is_set_aside: Bool = false,
  slot: Slot<State, Letter<Message>>,
  bytes: Size = 0,
  letters_in_turn: Size = 0,
  // The one that its last turn gave it. That outlasts a sleep that fails or is put back, since
  // others may have gone instead by the next try, or the cap may have been raised.
  bedtime: Moment = Moment.epoch(),
}

// Two kinds of time are each in two places, so that the next to come is found without a search.
//
// An actor's bedtime is `Entry.bedtime`. `bedtimes` has a copy exactly while the actor could be
// chosen for sleep, which is while it's idle and isn't waiting for a retry.
//
// The end of a wait after a failure depends on what failed.
// - For a load, it's only in `retries`.
// - For a checkpoint, it's only in the plan's `retry_time`, so it doesn't hold back a sleep.
// - For a sleep, it's in both, since it holds back the checkpoint too. Mail calls off the sleep,
//   and takes the time out of `retries`, but the plan's still holds.
pub type Scheduler<State: Owned, Message: Owned> {
  pub readonly limits: Limits,
  pub readonly budget: Budget,
  ids: Map<Int, u32> = Map(),
  entries: List<Entry<State, Message>> = [],
  vacant: List<u32> = [],
  // Sleepers with mail, and then awake actors with mail, each with the longest wait first.
  to_wake: Deque<u32> = Deque(),
  ready: Deque<u32> = Deque(),
  // Ready actors that had no room to grow. They wait apart, since the budget's favorite can
  // always run again, and letting it by is what frees memory when every actor has mail.
  cramped: Deque<u32> = Deque(),
  bedtimes: Timers = Timers.new(),
  // Those whose load or sleep failed. They're in no queue and have no bedtime until this is due.
  retries: Timers = Timers.new(),
  checkpoints: Checkpoints,
  pub readonly reminders: Reminders = Reminders.new(),
  // The letters that are in a mailbox or in a turn that hasn't ended.
  pub readonly held_mail: Size = 0,
  // Those of them that are for stalled devices.
  pub readonly stalled_mail: Size = 0,
  pub readonly is_closing: Bool = false,
  rotation: Rotation = Rotation {},
}
  // A device has at most one entry, which serves no other. Only the unused ones are up for reuse.
  claim @entries.size <= 1 << 32
  claim every device: Int {
    if @ids.get(device) is some(id) {
      id < @entries.size and @entries[id].device == device and @phase_at(id) is not :vacant
    }
  }
  claim every id, entry in @entries {
    entry.slot.phase is :vacant or (@ids.get(entry.device) is some(known) and known == id)
  }
  claim every id: u32 {
    @vacant.count_of(id) == Int(id < @entries.size and @phase_at(id) is :vacant)
  }
  // Only an idle actor has a bedtime. An entry with no job waits for one in exactly one place.
  claim every id: u32 {
    (@bedtimes.due(id) is not none) == (@phase_at(id) is :idle and @retries.due(id) is none)
  }
  claim every id: u32 {
    @retries.due(id) is none or @phase_at(id) is :waiting | :idle
  }
  // A checkpoint doesn't come before the retry of a sleep.
  claim every id: u32 {
    if @retries.due(id) is some(due) and @phase_at(id) is :idle {
      @checkpoints.plan(id).retry_time == due
    }
  }
  claim every id: u32 {
    @to_wake.items().count_of(id) == Int(@phase_at(id) is :waiting and @retries.due(id) is none)
  }
  claim every id: u32 {
    @ready.items().count_of(id) + @cramped.items().count_of(id) == Int(@is_in_line(id))
  }
  // The copies are true, and no actor's bedtime is sooner than the one that its last turn gave it.
  claim every id, entry in @entries {
    if @bedtimes.due(u32(id)) is some(bedtime) { bedtime == entry.bedtime }
  }
  claim every method except [finish_delivery] {
    every id, entry in old @entries { id < @entries.size and @entries[id].bedtime >= entry.bedtime }
  }
  // An actor that's set aside is having its checkpoint, or has a time for it.
  claim every id: u32 {
    if id < @entries.size and @entries[id].is_set_aside {
      not @entries[id].slot.mail.is_empty()
        and (@phase_at(id) is :checkpointing
          or (@phase_at(id) is :ready and @checkpoints.plan(id).due is not none))
    }
  }
  // Each checkpoint has its timer whenever the actor is in its slot, so none is forgotten.
  claim every id: u32 {
    timer = @checkpoints.timers.due(id)
    if timer is not none or @phase_at(id) is :ready | :idle {
      @phase_at(id) is :ready | :idle | :running and timer == @checkpoints.plan(id).time()
    }
  }
  // A flush that only needs a save has a checkpoint planned, and only an unsaved actor has one.
  claim every id: u32 {
    plan = @checkpoints.plan(id)
    (plan.in_turn == no_flush or @phase_at(id) is :running)
      and (plan.handled == no_flush or plan.due is not none)
      and (plan.due is none or @has_unsaved_turn_at(id))
  }
  claim every entry in @entries {
    (entry.last_message is :unread or not has_message(entry.slot.mail))
      and (entry.last_message is not :in_turn or entry.slot.phase is :running)
      and (entry.last_message is not :handled or entry.has_unsaved_turn)
  }
  claim @checkpoints.interval == @limits.checkpoint_interval
  // The counts are those of the actors that are awake, and the letters that are held.
  claim @budget.largest == @limits.actor_bytes
  claim @budget.used == @entries.sum(entry => entry.charge(@limits.actor_bytes))
  claim @budget.used - @budget.reserved == @entries.sum(entry => entry.bytes)
  claim @budget.leaving
    == @entries.sum(entry => if entry.slot.phase is :falling_asleep { entry.bytes } else { 0 })
  claim @held_mail == @entries.sum(entry => entry.slot.mail.size + entry.letters_in_turn)
  claim @held_mail <= @limits.mail
  claim @stalled_mail
    == @entries.sum(entry => if entry.is_stalled { entry.slot.mail.size } else { 0 })
  claim every entry in @entries {
    (entry.slot.phase is :running or entry.letters_in_turn == 0)
      and (entry.slot.phase is not (:vacant | :waiting | :loading) or entry.bytes == 0)
      and (entry.slot.phase is not (:vacant | :waiting | :loading) or not entry.has_unsaved_turn)
      and (entry.slot.phase is :waiting | :loading or not entry.is_stalled)
  }
  // So the actors fit under the cap, unless one has outgrown its limit.
  claim @budget.was_outgrown or @entries.sum(entry => entry.bytes) <= @budget.cap
  // The budget's favorite can always run again.
  claim @is_up_to_date(@budget.favorite) and @is_up_to_date(@budget.standby)
  claim @budget.was_outgrown or @could_run(@budget.favorite.id)
  // With room for four, so can its standby, whatever the favorite grows to.
  claim @budget.standby.id != @budget.favorite.id
  claim @budget.was_outgrown or @could_run_standby()
  claim @budget.was_outgrown or every entry in @entries { entry.bytes <= @limits.actor_bytes }
  // What the methods leave alone.
  claim every method except [remind, change_reminders, fire_reminders] {
    identical(@reminders, old @reminders)
  }
  claim every pub method { @kept_bedtimes(old self) }
  claim every pub method except [finish_load, fail_load, abandon_load] {
    every device: Int { @is_stalled(device) == (old self).is_stalled(device) }
  }
  claim every pub method except [
    finish_delivery,
    finish_sleep,
    finish_checkpoint,
    fail_load,
    abandon_load,
    begin_flush,
  ] { @kept_unsaved(old self) }
  claim every method except [close] { @is_closing == old @is_closing }
  claim every method { @limits == old @limits }
  claim every method except [set_cap] { @budget.kept_cap(old @budget) }
  claim every method except [finish_load, finish_delivery] {
    @budget.was_outgrown == old @budget.was_outgrown
  }

pub fn Scheduler.new(limits: Limits) -> Scheduler<State, Message> {
  claim every device: Int { result.phase(device) is :vacant }
  claim result.limits == limits and not result.budget.was_outgrown

  Scheduler {
    limits,
    budget: Budget.new(limits.awake_bytes, limits.actor_bytes),
    checkpoints: Checkpoints { interval: limits.checkpoint_interval },
  }
}

// Whether every actor is asleep, with no mail.
pub fn Scheduler.is_empty(self) -> Bool {
  claim result == every device: Int { @phase(device) is :vacant and @mail(device).is_empty() }

  @ids.is_empty()
}

// Returns the devices that are awake or have mail, in no particular order.
pub fn Scheduler.devices(self) -> List<Int> {
  claim every device: Int {
    result.count_of(device) == Int(@phase(device) is not :vacant)
  }

  @ids.keys()
}

// From now on no mail is taken, no reminder fires, and each actor sleeps as soon as it's idle.
pub fn Scheduler.close(edit self) {
  claim @is_closing and every device: Int { @left_alone(old self, device) }

  @is_closing = true
}

fn Scheduler.ticket(self, id: u32) -> Ticket { Ticket { id, device: @entries[id].device } }

fn Scheduler.is_for_its_device(self, ticket: Ticket) -> Bool {
  ticket.id < @entries.size and @entries[ticket.id].device == ticket.device
}

// How many devices are in line for room.
fn Scheduler.waiting(self) -> Size { @to_wake.size + @cramped.size }

fn Scheduler.queues(self) -> Queues {
  Queues { waiting: @waiting(), has_bedtimes: @bedtimes.first() is not none }
}

// What an entry counts for against the cap.
fn Entry.charge(self, largest: Size) -> Size {
  if @slot.phase is :loading | :running { max(@bytes, largest) } else { @bytes }
}

// Ends the reservation for a load or a turn.
fn Entry.settle(edit self, id: u32, edit budget: Budget, bytes: Size) {
  budget.settle(id, replace(edit @bytes, bytes), bytes)
}

fn Entry.is_being_saved(self) -> Bool { @slot.phase is :falling_asleep | :checkpointing }

// Records that the storage has an actor's state, as its sleep or its checkpoint ends.
fn Scheduler.note_saved(edit self, id: u32) {
  proved require @phase_at(id) is :falling_asleep | :checkpointing

  edit entry = @entries[id]
  entry.doublings = 0
  entry.has_unsaved_turn = false
  if entry.last_message is :handled { entry.last_message = :saved }
  @checkpoints.note_saved(id)
}
