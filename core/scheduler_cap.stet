// Changes the cap while actors are awake. One with mail can't sleep, and can't run without room to
// grow. So the cap in force always leaves room for turns, or mail for them all would be stuck.

part of scheduler

const sleeps_for_wake = 2

pub fn Scheduler.set_cap(edit self, cap: Size) {
  require @limits.actor_bytes <= cap
  claim @budget.wanted == cap and @budget.cap <= max(cap, old @budget.cap)
  claim @budget.highest_cap == max(cap, old @budget.highest_cap)
  claim @is_cap_close(), @only_moved_cap(old self)

  if not @budget.is_lowering() { @unspent_sleeps = 0 }
  @budget.want(cap)
  @may_search = true
  @job_room = none
  @tighten_cap()
}

// Brings the cap in force toward a lower one that's wanted. Call it whenever jobs have ended.
pub fn Scheduler.tighten_cap(edit self) {
  claim @is_cap_close(), @only_moved_cap(old self)

  if not @budget.is_lowering() { return }

  // On the way down, there's room for as many jobs as the lower cap itself could ever hold.
  @budget.tighten(@budget.used + max(@budget.wanted, 2 * @budget.largest))
  if not @budget.is_lowering() or @budget.has_excess() { return }
  if @cramped.is_empty() and replace(edit @may_search, false) { @give_room_to_largest() }
  if not @is_making_room() { @budget.tighten(@least_cap()) }
}

fn Scheduler.least_cap(self) -> Int {
  @budget.cap_needed(@room_to_run(@last_given_room), @room_to_run(@standby))
}

// Whether actors are going to sleep so that a lowered cap will have room for jobs.
fn Scheduler.is_making_room(self) -> Bool {
  if not @budget.is_lowering() or (@leaving == 0 and @bedtimes.first() is none) { return false }
  (@job_room is not none or @waiting() > 0) and @bytes_with_job_room() > @budget.wanted
}

fn Scheduler.bytes_with_job_room(self) -> Int {
  max(@least_cap(), @budget.used - @budget.reserved + (@job_room else 0))
}

// The largest actors need the least room for their turns.
fn Scheduler.give_room_to_largest(edit self) {
  proved require @cramped.is_empty()

  for index in 0..@entries.size {
    id = u32(index)
    if id != @last_given_room and @room_to_run(id) < @room_to_run(@standby) { @standby = id }
    if @room_to_run(@standby) < @room_to_run(@last_given_room) {
      (@last_given_room, @standby) = (@standby, @last_given_room)
    }
  }
}

// Whether more actors have to sleep for a lowered cap, besides those that take `leaving` bytes.
fn Scheduler.is_over_lower_cap(self, leaving: Size) -> Bool {
  if @job_room is none { return @budget.has_excess(leaving) }
  @budget.is_lowering() and @bytes_with_job_room() - leaving > @budget.wanted
}

// Sleepers' mail and reminders needn't wait for a lowered cap to come into force. Two sleep for
// each that wakes, so it gets there however many are in line.
fn Scheduler.cap_for_loads(self) -> Size {
  if @unspent_sleeps >= sleeps_for_wake { return @budget.cap }
  if @is_making_room() { 0 } else { @budget.wanted }
}

fn Scheduler.has_room_for(self, id: u32, cap: Size) -> Bool {
  @budget.has_room(@entries[id].bytes, @room_to_run(@standby_for(id)), cap)
}

// Which actor would be the standby if this one got room. It's the one that needs the less.
fn Scheduler.standby_for(self, id: u32) -> u32 {
  if id == @last_given_room { return @standby }
  if id != @standby and @room_to_run(@standby) < @room_to_run(@last_given_room) { return @standby }
  @last_given_room
}

fn Scheduler.room_to_run(self, id: u32) -> Size {
  if id >= @entries.size { return @budget.largest }
  max(@budget.largest - @entries[id].charge(@budget.largest), 0)
}

// Whether it would be, even without the `leaving` bytes of some that are falling asleep.
fn Scheduler.is_memory_short(self, leaving: Size) -> Bool {
  spare = min(@room_to_run(@last_given_room), @room_to_run(@standby))
  @is_over_lower_cap(leaving) or @budget.is_tight(@waiting(), spare, leaving)
}

// How many devices are in line for room.
fn Scheduler.waiting(self) -> Size { @to_wake.size + @cramped.size }
