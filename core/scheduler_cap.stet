// Changes the cap while actors are awake. One with mail can't sleep, and can't run without room to
// grow. So the cap in force always leaves room for a turn, or mail for them all would be stuck.

part of scheduler

pub fn Scheduler.set_cap(edit self, cap: Size) {
  require @limits.actor_bytes <= cap
  claim @budget.wanted == cap and @budget.cap <= max(cap, old @budget.cap)
  claim @budget.highest_cap == max(cap, old @budget.highest_cap)
  claim @budget.cap <= max(cap, @budget.used + @limits.actor_bytes), @only_moved_cap(old self)

  if not @budget.is_lowering() { @sleeps_since_load = 0 }
  @budget.want(cap)
  @may_search = true
  @tighten_cap()
}

// Brings the cap in force toward a lower one that's wanted. Call it whenever jobs have ended.
pub fn Scheduler.tighten_cap(edit self) {
  claim @budget.cap <= max(@budget.wanted, @budget.used + @limits.actor_bytes)
  claim @only_moved_cap(old self)

  if not @budget.is_lowering() { return }

  // On the way down, there's room for any actor's turn. In the end, one actor's is enough.
  @budget.tighten(@budget.largest)
  if not @budget.is_lowering() or @budget.used > @budget.wanted { return }
  if @cramped.is_empty() and replace(edit @may_search, false) { @give_room_to_largest() }
  room = @room_to_run(@last_given_room)
  if @budget.used + room <= @budget.wanted { @budget.tighten(room) }
}

// The largest actor needs the least room for a turn.
fn Scheduler.give_room_to_largest(edit self) {
  proved require @cramped.is_empty()

  id = @entries.find_max_by(entry => entry.charge(@budget.largest)) else return
  @last_given_room = u32(id)
}

fn Scheduler.room_to_run(self, id: u32) -> Size {
  max(@budget.largest - @entries[id].charge(@budget.largest), 0)
}

// Turns go on while actors leave for a lower cap, which may take long. Once the rest fit, a turn
// only passes that cap if no actor can sleep to make room for it.
fn Scheduler.cap_for_turns(self) -> Size {
  may_pass = @budget.is_lowering()
    and (@budget.has_excess() or (@leaving == 0 and @bedtimes.first() is none))
  if may_pass { @budget.cap } else { @budget.wanted }
}

// Sleepers' mail and reminders needn't wait for all of them to leave either. Two sleep for each
// that wakes, so the rest come to fit however many are in line.
fn Scheduler.cap_for_loads(self) -> Size {
  if @budget.has_excess() and @sleeps_since_load >= 2 { @budget.cap } else { @budget.wanted }
}
