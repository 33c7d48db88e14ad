// Changes the cap while actors are awake. The rules for that are the budget's.

part of scheduler

pub fn Scheduler.set_cap(edit self, cap: Size) {
  require @limits.actor_bytes <= cap
  claim @budget.wanted == cap and @budget.cap <= max(cap, old @budget.cap)
  claim @budget.highest_cap == max(cap, old @budget.highest_cap)
  claim @is_cap_close(), @only_moved_cap(old self)

  @budget.want(cap)
  @tighten_cap()
}

// Brings the cap in force toward a lower one that's wanted. Call it whenever jobs have ended.
pub fn Scheduler.tighten_cap(edit self) {
  claim @is_cap_close(), @only_moved_cap(old self)

  if not @budget.is_lowering() { return }
  if @cramped.is_empty() and @budget.begin_search() { @favor_largest() }
  @budget.tighten(@queues())
}

fn Scheduler.favor_largest(edit self) {
  // The favorite can't be one that's stuck behind others.
  proved require @cramped.is_empty()

  for id, entry in @entries {
    @budget.favor_if_larger(u32(id), entry.charge(@budget.largest))
  }
}
