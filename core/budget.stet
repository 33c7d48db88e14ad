// Counts the memory that awake actors take, against the cap.
//
// Nobody knows an actor's size until it has been unpacked or has handled its mail, and by then it's
// too late to refuse. So a load or a turn first reserves room for the largest actor allowed, and
// returns what it didn't need.

pub type Budget {
  pub readonly cap: Size,
  pub readonly largest: Size,
  pub readonly used: Size = 0,
  pub readonly peak: Size = 0,
  // The part of `used` that's room for actors to grow into.
  pub readonly reserved: Size = 0,
  // Whether an actor has ever ended up larger than the largest allowed.
  pub readonly was_outgrown: ProofOnly<Bool> = proof_only(false),
} where largest <= cap
  claim every method { @cap == old @cap and @largest == old @largest }
  claim every method { @peak == max(old @peak, @used) }
  claim every method except [settle] { @was_outgrown == old @was_outgrown }
  claim @used <= @peak
  claim @was_outgrown or @peak <= @cap

pub fn Budget.new(cap: Size, largest: Size) -> Budget {
  require largest <= cap
  claim result.cap == cap and result.largest == largest and result.used == 0
  claim result.peak == 0 and result.reserved == 0 and not result.was_outgrown

  Budget { cap, largest }
}

// Whether there's room for an actor that now takes `size` to grow to the largest.
pub fn Budget.has_room(self, size: Size) -> Bool {
  size >= @largest or @used - size + @largest <= @cap
}

// Reserves that room, if there is.
pub fn Budget.try_reserve(edit self, size: Size) -> Bool {
  claim result == (size >= @largest or old @used - size + @largest <= @cap)
  claim @used == if result { old @used - size + max(size, @largest) } else { old @used }
  claim if old @used <= @cap { @used <= @cap }
  claim @used - @reserved == old @used - old @reserved

  if not @has_room(size) { return false }
  @used += max(@largest - size, 0)
  @reserved += max(@largest - size, 0)
  @peak = max(@peak, @used)
  true
}

// Ends the reservation of an actor that took `before`, and now takes `after`.
pub fn Budget.settle(edit self, before: Size, after: Size) {
  require max(before, @largest) <= @used
  claim @used == old @used - max(before, @largest) + after
  claim if old @used <= @cap and after <= @largest { @used <= @cap }
  claim @was_outgrown == (old @was_outgrown or after > @largest)
  claim @used - @reserved == old @used - old @reserved - before + after

  @was_outgrown = proof_only(@was_outgrown or after > @largest)
  @used += after - max(before, @largest)
  @reserved -= max(@largest - before, 0)
  @peak = max(@peak, @used)
}

pub fn Budget.release(edit self, size: Size) {
  require size <= @used
  claim @used == old @used - size and @reserved == old @reserved

  @used -= size
}

// Whether room can be reserved for a job that has to wait for its thread. Such jobs only get an
// eighth of the cap, or a few batches could fill it, and put actors to sleep in empty memory.
pub fn Budget.can_reserve_ahead(self) -> Bool { @reserved < @cap / 8 }

// Whether another actor should sleep early, when `waiting` devices want room and saves under way
// will free `leaving` bytes. A long line gets up to an eighth of the cap, so that saves overlap
// without emptying memory.
pub fn Budget.is_tight(self, waiting: Size, leaving: Size) -> Bool {
  wanted = min(i128(waiting) * @largest, max(@cap / 8, @largest))
  @used - leaving + wanted > @cap
}
