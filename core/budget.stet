// Counts the memory that awake actors take, against the cap.
//
// Nobody knows an actor's size until it has been unpacked or has handled its mail, and by then it's
// too late to refuse. So a load or a turn first reserves room for the largest actor allowed, and
// returns what it didn't need.
//
// An actor may then keep that room for good, if it can't be saved or always has mail. So a job also
// has to leave `spare` room, for one other actor's turn. A cap with no room for four of the largest
// only keeps what that cap would need, in case it's raised.
//
// A lower cap can't hold until actors have gone to sleep. So it's only `wanted` at first, and
// `cap`, which is the one in force, follows the memory down to it.

pub type Budget {
  pub readonly cap: Size,
  pub readonly wanted: Size,
  pub readonly largest: Size,
  pub readonly used: Size = 0,
  pub readonly peak: Size = 0,
  // The part of `used` that's room for actors to grow into.
  pub readonly reserved: Size = 0,
  // Whether an actor has ever ended up larger than the largest allowed.
  pub readonly was_outgrown: ProofOnly<Bool> = proof_only(false),
  pub readonly highest_cap: ProofOnly<Size>,
} where largest <= wanted <= cap
  claim every method { @largest == old @largest }
  claim every method except [want] { @wanted == old @wanted and @highest_cap == old @highest_cap }
  claim every method except [want, tighten] { @cap == old @cap }
  claim every method { @peak == max(old @peak, @used) }
  claim every method except [settle] { @was_outgrown == old @was_outgrown }
  claim @used <= @peak
  claim @cap <= @highest_cap
  claim @was_outgrown or (@used <= @cap and @peak <= @highest_cap)

pub fn Budget.new(cap: Size, largest: Size) -> Budget {
  require largest <= cap
  claim result.cap == cap and result.largest == largest and result.used == 0
  claim result.peak == 0 and result.reserved == 0 and not result.was_outgrown
  claim result.wanted == cap and result.highest_cap == cap

  Budget { cap, wanted: cap, largest, highest_cap: proof_only(cap) }
}

// Asks for a new cap. One that's higher is in force at once.
pub fn Budget.want(edit self, cap: Size) {
  require @largest <= cap
  claim @wanted == cap and @cap == max(old @cap, cap) and @highest_cap == max(old @highest_cap, cap)

  @highest_cap = proof_only(max(@highest_cap, cap))
  @cap = max(@cap, cap)
  @wanted = cap
}

// Brings the cap toward the one that's wanted, but not under `least`.
pub fn Budget.tighten(edit self, least: Int) {
  proved require @used <= least

  @cap = min(@cap, max(@wanted, least))
}

// The least cap under which one actor can't hold up the rest.
pub fn Budget.roomy_cap(self) -> Int { 4 * @largest }

// The least cap that has `room` for a job, and what it has to keep of `spare`.
pub fn Budget.cap_needed(self, room: Size, spare: Size) -> Int {
  @used + room + if @used + room + spare > @roomy_cap() { spare } else { 0 }
}

pub fn Budget.is_lowering(self) -> Bool { @wanted < @cap }

// Whether the actors have yet to fit a lowered cap, even without the `leaving` bytes of those that
// are falling asleep. Reservations don't count, since they may not be needed.
pub fn Budget.has_excess(self, leaving: Size = 0) -> Bool {
  @is_lowering() and @used - @reserved - leaving > @wanted
}

// Whether there's room under `limit` for an actor that now takes `size` to grow to the largest.
pub fn Budget.has_room(self, size: Size, spare: Size, limit: Size) -> Bool {
  size >= @largest or @cap_needed(@largest - size, spare) <= limit
}

// Reserves that room, if there is.
pub fn Budget.try_reserve(edit self, size: Size, spare: Size, limit: Size) -> Bool {
  spec needed = old @used - size + old @largest

  proved require limit <= @cap
  claim result
    == (size >= @largest or (needed <= limit and needed + spare <= max(limit, 4 * @largest)))
  claim @used == if result { old @used - size + max(size, @largest) } else { old @used }
  claim result or identical(self, old self)
  claim if old @used <= @cap { @used <= @cap }
  claim @used - @reserved == old @used - old @reserved

  if not @has_room(size, spare, limit) { return false }
  @used += max(@largest - size, 0)
  @reserved += max(@largest - size, 0)
  @peak = max(@peak, @used)
  true
}

// Raises `job_room` to what the jobs under way need, as one begins, if the actors that are staying
// fit a lowered cap. `turn_size` is the actor's memory, if that job is a turn.
pub fn Budget.note_job(self, edit job_room: Size?, leaving: Size, turn_size: Size?) {
  if not @is_lowering() or @has_excess(leaving) { return }
  var room = @reserved

  // Steady turns would otherwise leave no room for a wake.
  if turn_size is some(size) and @wanted >= @roomy_cap() { room += max(@largest - size, 0) }
  job_room = max(job_room else 0, room)
}

// Ends the reservation of an actor that took `before`, and now takes `after`.
pub fn Budget.settle(edit self, before: Size, after: Size) {
  require max(before, @largest) <= @used
  claim @used == old @used - max(before, @largest) + after
  claim if old @used <= @cap and after <= @largest { @used <= @cap }
  claim @was_outgrown == (old @was_outgrown or after > @largest)
  claim @used - @reserved == old @used - old @reserved - before + after

  @was_outgrown = proof_only(@was_outgrown or after > @largest)
  @used += after - max(before, @largest)
  @reserved -= max(@largest - before, 0)
  @peak = max(@peak, @used)
}

pub fn Budget.release(edit self, size: Size) {
  require size <= @used
  claim @used == old @used - size and @reserved == old @reserved

  @used -= size
}

// Whether room can be reserved for a job that has to wait for its thread. Such jobs only get an
// eighth of the cap, or a few batches could fill it, and put actors to sleep in empty memory.
pub fn Budget.can_reserve_ahead(self) -> Bool { @reserved < @wanted / 8 }

// Whether another actor should sleep early, when `waiting` devices want room and sleeps under way
// will free `leaving` bytes. A long line gets up to an eighth of the cap, so that sleeps overlap
// without emptying memory.
pub fn Budget.is_tight(self, waiting: Size, spare: Size, leaving: Size) -> Bool {
  if @is_lowering() and waiting == 0 { return @has_excess(leaving) }
  room = min(i128(waiting) * @largest, max(@wanted / 8, @largest))
  @used - leaving + room > @wanted
    or (waiting > 0 and @used - leaving + @largest + spare > max(@wanted, @roomy_cap()))
}

// Whether the same cap is wanted, and the one in force hasn't risen.
pub spec fn Budget.kept_cap(self, before: Budget) -> Bool {
  @wanted == before.wanted and @cap <= before.cap and @highest_cap == before.highest_cap
}
