// The rules about room. They count the memory that awake actors take, and decide which jobs may
// begin, when actors have to sleep early, and how a lower cap comes into force.
//
// Nobody knows an actor's size until it has been unpacked or has handled its mail, and by then it's
// too late to refuse. So a load or a turn first reserves room for the largest actor allowed, and
// returns what it didn't need.
//
// An actor with mail can't sleep, and can't run without that room. So there's always room for the
// next turn of one actor, the `favorite`, or mail for them all would be stuck. The favorite may
// keep what it gets for good, if it can't be saved or always has mail. So a job also has to leave
// spare room for the turn of a `standby`. A cap with no room for four of the largest only keeps
// what that cap would need, in case it's raised.
//
// A lower cap can't hold until actors have gone to sleep. So it's only `wanted` at first, and
// `cap`, which is the one in force, follows the memory down to it.

// The allowance is this fraction of the cap.
const allowances_in_cap = 8

// While a lower cap comes into force, one sleeper may wake for this many sleeps.
const sleeps_for_wake = 2

// One of the scheduler's entries, and the room that it would have to reserve for a turn. If it's
// asleep, that's room for anyone's.
pub data Claimant { id: u32, need: Size }

// What the budget has to know about the scheduler's queues.
pub data Queues {
  waiting: Size,       // How many devices are in line for room.
  has_bedtimes: Bool,  // Whether any actor could be chosen for sleep.
}

// What's remembered while a lower cap comes into force.
pub data Lowering {
  // Each new cap may have one search for the largest actors, to be the favorite and the standby.
  may_search: Bool = false,
  // The sleeps that no wake has been set against.
  unspent_sleeps: Size = 0,
  // The most room that jobs have needed since the actors came to fit. They sleep to leave that much
  // under the cap, or the same traffic would be cramped once it's in force.
  job_room: Size? = none,
}

pub type Budget {
  pub readonly cap: Size,
  pub readonly wanted: Size,
  pub readonly largest: Size,
  pub readonly used: Size = 0,
  pub readonly peak: Size = 0,
  // The part of `used` that's room for actors to grow into.
  pub readonly reserved: Size = 0,
  // The part of `used` that's actors that are falling asleep.
  pub readonly leaving: Size = 0,
  pub readonly favorite: Claimant,
  pub readonly standby: Claimant,
  pub readonly lowering: Lowering = Lowering {},
  // Whether an actor has ever ended up larger than the largest allowed.
  pub readonly was_outgrown: ProofOnly<Bool> = proof_only(false),
  pub readonly highest_cap: ProofOnly<Size>,
} where largest <= wanted <= cap
  claim every method { @largest == old @largest }
  claim every method except [want] { @wanted == old @wanted and @highest_cap == old @highest_cap }
  claim every method except [want, tighten, lower_cap_to] { @cap == old @cap }
  claim every method { @peak == max(old @peak, @used) }
  claim every method except [settle] { @was_outgrown == old @was_outgrown }
  claim @used <= @peak
  claim @cap <= @highest_cap
  claim @was_outgrown or (@used <= @cap and @peak <= @highest_cap)

pub fn Budget.new(cap: Size, largest: Size) -> Budget {
  require largest <= cap
  claim result.cap == cap and result.largest == largest and result.used == 0
  claim result.peak == 0 and result.reserved == 0 and not result.was_outgrown
  claim result.wanted == cap and result.highest_cap == cap

  Budget {
    cap,
    wanted: cap,
    largest,
    favorite: Claimant { id: 0, need: largest },
    standby: Claimant { id: 1, need: largest },
    highest_cap: proof_only(cap),
  }
}

// The room that an actor of this size has to reserve.
fn Budget.need(self, size: Size) -> Size { max(@largest - size, 0) }

// The least cap under which one actor can't hold up the rest.
fn Budget.roomy_cap(self) -> Int { 4 * @largest }

// How much room may be held for jobs that haven't begun, whether they're in a batch or in line.
fn Budget.allowance(self) -> Size { @wanted / allowances_in_cap }

// Which jobs may begin.

pub fn Budget.has_room_for_turn(self, id: u32, size: Size) -> Bool { @has_room(id, size, @cap) }

pub fn Budget.has_room_for_load(self, id: u32, queues: Queues) -> Bool {
  @has_room(id, 0, @cap_for_loads(queues))
}

// Reserves room for the turn of an actor that takes `size`, if there is.
pub fn Budget.try_grant_turn(edit self, id: u32, size: Size) -> Bool {
  // Steady turns would otherwise leave no room for a wake under a lowered cap.
  headroom = if @wanted >= @roomy_cap() { @need(size) } else { 0 }
  @try_grant(id, size, @cap, headroom)
}

pub fn Budget.try_grant_load(edit self, id: u32, queues: Queues) -> Bool {
  if not @try_grant(id, 0, @cap_for_loads(queues), headroom: 0) { return false }
  @lowering.unspent_sleeps = max(@lowering.unspent_sleeps - sleeps_for_wake, 0)
  true
}

// Reserves room under `limit` for a job, if there is, and makes its entry the favorite. A lowered
// cap is then to have room for all of the jobs that are under way, and `headroom` more.
fn Budget.try_grant(edit self, id: u32, size: Size, limit: Size, headroom: Size) -> Bool {
  spec needed = old @used - size + old @largest
  spec spare = (old self).standby_for(id).need

  proved require limit <= @cap
  claim result
    == (size >= @largest or (needed <= limit and needed + spare <= max(limit, 4 * @largest)))
  claim @used == if result { old @used - size + max(size, @largest) } else { old @used }
  claim result or identical(self, old self)
  claim if old @used <= @cap { @used <= @cap }
  claim @used - @reserved == old @used - old @reserved

  if not @has_room(id, size, limit) { return false }
  (need, standby) = (@need(size), @standby_for(id))
  @used += need
  @reserved += need
  @peak = max(@peak, @used)
  (@favorite, @standby) = (Claimant { id, need: 0 }, standby)
  if @is_lowering() and not @actors_exceed_lower_cap(@leaving) {
    @lowering.job_room = max(@lowering.job_room else 0, @reserved + headroom)
  }

  true
}

// Whether there's room under `limit` for an actor that now takes `size` to grow to the largest.
fn Budget.has_room(self, id: u32, size: Size, limit: Size) -> Bool {
  size >= @largest or @cap_needed(@need(size), @standby_for(id).need) <= limit
}

// The least cap that has `room` for a job, and what it has to keep of `spare`.
fn Budget.cap_needed(self, room: Size, spare: Size) -> Int {
  @used + room + if @used + room + spare > @roomy_cap() { spare } else { 0 }
}

// Which would be the standby if this entry became the favorite. It's the one that needs the less.
fn Budget.standby_for(self, id: u32) -> Claimant {
  if id == @favorite.id { return @standby }
  if id != @standby.id and @standby.need < @favorite.need { @standby } else { @favorite }
}

// Sleepers' mail and reminders needn't wait for a lowered cap to come into force. More sleep than
// wake, so it gets there however many are in line.
fn Budget.cap_for_loads(self, queues: Queues) -> Size {
  if @lowering.unspent_sleeps >= sleeps_for_wake { return @cap }
  if @is_cap_waiting_for_sleeps(queues) { 0 } else { @wanted }
}

// Whether room can be reserved for a job that has to wait for its thread. With no limit, a few
// batches could fill the cap, and put actors to sleep in empty memory.
pub fn Budget.can_reserve_ahead(self) -> Bool { @reserved < @allowance() }

// What jobs give back.

// Ends the reservation of an actor that took `before`, and now takes `after`.
pub fn Budget.settle(edit self, id: u32, before: Size, after: Size) {
  require max(before, @largest) <= @used
  claim @used == old @used - max(before, @largest) + after
  claim if old @used <= @cap and after <= @largest { @used <= @cap }
  claim @was_outgrown == (old @was_outgrown or after > @largest)
  claim @used - @reserved == old @used - old @reserved - before + after

  @reserved -= @need(before)
  @note_size(id, after)
  @was_outgrown = proof_only(@was_outgrown or after > @largest)
  @used += after - max(before, @largest)
  @peak = max(@peak, @used)
}

pub fn Budget.start_sleep(edit self, size: Size) { @leaving += size }

// Ends a sleep whose actor stays awake after all.
pub fn Budget.call_off_sleep(edit self, size: Size) { @leaving -= size }

// Ends a sleep whose actor has left memory.
pub fn Budget.finish_sleep(edit self, id: u32, size: Size) {
  require size <= @used
  claim @used == old @used - size and @reserved == old @reserved

  @leaving -= size
  @used -= size
  @note_size(id, 0)
  if @is_lowering() { @lowering.unspent_sleeps += 1 }
}

fn Budget.note_size(edit self, id: u32, size: Size) {
  if id == @favorite.id { @favorite.need = @need(size) }
  if id == @standby.id { @standby.need = @need(size) }
}

// When actors have to sleep early. Where there's a `leaving`, that many bytes count as gone.

// Whether another has to, besides those that are falling asleep.
pub fn Budget.needs_sleep(self, waiting: Size) -> Bool {
  @lower_cap_needs_sleep(@leaving) or @line_needs_sleep(waiting, @leaving)
}

// Whether one that has been saved has to, even though it got mail meanwhile. The other sleeps under
// way don't count here, since each could be leaving it to another.
pub fn Budget.needs_sleep_despite_mail(self, waiting: Size) -> Bool {
  @lower_cap_needs_sleep(leaving: 0) or (waiting > 0 and @line_needs_sleep(waiting, leaving: 0))
}

// Whether a lowered cap is too small for the actors, or for them and their jobs once any has begun.
pub fn Budget.lower_cap_needs_sleep(self, leaving: Size) -> Bool {
  if @lowering.job_room is none { return @actors_exceed_lower_cap(leaving) }
  @is_lowering() and @cap_needed_for_jobs() - leaving > @wanted
}

// Whether the `waiting` devices lack room. A long line only gets the allowance, so that sleeps
// overlap without emptying memory. With no line, this finds that an actor has outgrown the cap.
fn Budget.line_needs_sleep(self, waiting: Size, leaving: Size) -> Bool {
  if @is_lowering() and waiting == 0 { return false }
  room = min(i128(waiting) * @largest, max(@allowance(), @largest))
  spare = min(@favorite.need, @standby.need)
  @used - leaving + room > @wanted
    or (waiting > 0 and @used - leaving + @largest + spare > max(@wanted, @roomy_cap()))
}

// How a lower cap comes into force.

// Asks for a new cap. One that's higher is in force at once.
pub fn Budget.want(edit self, cap: Size) {
  require @largest <= cap
  claim @wanted == cap and @cap == max(old @cap, cap) and @highest_cap == max(old @highest_cap, cap)

  unspent_sleeps = if @is_lowering() { @lowering.unspent_sleeps } else { 0 }
  @lowering = Lowering { may_search: true, unspent_sleeps }
  @highest_cap = proof_only(max(@highest_cap, cap))
  @cap = max(@cap, cap)
  @wanted = cap
}

pub fn Budget.is_lowering(self) -> Bool { @wanted < @cap }

// Brings the cap in force as near to the one that's wanted as it can be for now.
pub fn Budget.tighten(edit self, queues: Queues) {
  // On the way down, there's room for as many jobs as the lower cap itself could ever hold.
  @lower_cap_to(@used + max(@wanted, 2 * @largest))
  if not (@actors_exceed_lower_cap(leaving: 0) or @is_cap_waiting_for_sleeps(queues)) {
    @lower_cap_to(@least_cap())
  }
}

fn Budget.lower_cap_to(edit self, least: Int) {
  proved require @used <= least

  @cap = min(@cap, max(@wanted, least))
}

// Whether the actors themselves have yet to fit. Reservations may not be needed, so don't count.
fn Budget.actors_exceed_lower_cap(self, leaving: Size) -> Bool {
  @is_lowering() and @used - @reserved - leaving > @wanted
}

// Whether a lowered cap is held back while actors go to sleep to make room for jobs under it.
pub fn Budget.is_cap_waiting_for_sleeps(self, queues: Queues) -> Bool {
  @is_lowering()
    and (@leaving > 0 or queues.has_bedtimes)
    and (@lowering.job_room is not none or queues.waiting > 0)
    and @cap_needed_for_jobs() > @wanted
}

// The least cap that keeps the favorite's room and the standby's.
fn Budget.least_cap(self) -> Int { @cap_needed(@favorite.need, @standby.need) }

fn Budget.cap_needed_for_jobs(self) -> Int {
  max(@least_cap(), @used - @reserved + (@lowering.job_room else 0))
}

// Returns whether to offer every entry to `favor_if_larger` now, which is once the actors fit. The
// largest need the least room for their turns, so the cap can then come down furthest.
pub fn Budget.begin_search(edit self) -> Bool {
  @is_lowering()
    and not @actors_exceed_lower_cap(leaving: 0)
    and replace(edit @lowering.may_search, false)
}

pub fn Budget.favor_if_larger(edit self, id: u32, size: Size) {
  need = @need(size)
  if id != @favorite.id and need < @standby.need { @standby = Claimant { id, need } }
  if @standby.need < @favorite.need { (@favorite, @standby) = (@standby, @favorite) }
}

// Whether the same cap is wanted, and the one in force hasn't risen.
pub spec fn Budget.kept_cap(self, before: Budget) -> Bool {
  @wanted == before.wanted and @cap <= before.cap and @highest_cap == before.highest_cap
}
