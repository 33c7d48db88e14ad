// Learns how often a device syncs, and from that how long its actor should stay up.
//
// A rhythm is 16 bytes. It's saved with the actor, so a sleeper costs the runtime no memory.

pub const packed_size = 16

const gaps_kept = 8

// A gap is kept as one byte, in steps of about a tenth, from a millisecond to 46 days.
const no_gap: u8 = 0
const longest_code: u8 = 255
const tick_micros = 125

// The shortest and the longest time that an actor stays up with nothing to do.
pub data Stays { shortest: Duration, longest: Duration } where 0s <= shortest <= longest

// `gaps` has the latest gaps between syncs, with the newest in its low byte.
pub type Rhythm { last_message: Moment? = none, gaps: u64 = 0 }

pub fn Rhythm.new() -> Rhythm {
  claim result.last_message is none and every stays: Stays { result.is_rare(stays) }

  Rhythm {}
}

// Notes when a message arrived. Messages that follow each other within the shortest stay are one
// sync, or a single burst would push out everything that had been learned.
pub fn Rhythm.observe(edit self, arrived: Moment, stays: Stays) {
  claim @last_message == arrived
  claim if old @last_message is some(last) and arrived - last > stays.shortest {
    @gap(0) is some(kept)
      and is_rounded_up(kept, arrived - last)
      and every age in 1..gaps_kept { @gap(age) == (old self).gap(age - 1) }
  } else {
    @gaps == old @gaps
  }

  if @last_message is some(last) and arrived - last > stays.shortest {
    proof codes_move_up(@gaps, code_for(arrived - last))
    @gaps = (@gaps <<% 8) | u64(code_for(arrived - last))
  }

  @last_message = arrived
}

// Returns when an actor that ran out of mail at `now` should go to sleep. The stay counts from the
// device's last message, since a reminder says nothing about when the next one will come.
pub fn Rhythm.bedtime(self, now: Moment, stays: Stays) -> Moment {
  claim now + stays.shortest <= result <= now + stays.longest
  claim if @last_message is some(last) and last <= now {
    result == max(last + @best_stay(stays), now + stays.shortest)
  }

  // A device that's new, or whose gaps are all too long to wait out, gets the shortest stay.
  claim if @is_rare(stays) { result == now + stays.shortest }

  // One that syncs steadily is still up for its next sync, and for at most a quarter longer.
  claim if @last_message is some(last)
      and last <= now
      and @gap(0) is some(gap)
      and @is_steady(gap, stays) {
    last + gap <= result <= max(last + (gap + gap / 4), now + stays.shortest)
  }

  proof if @gap(0) is some(gap) and @is_steady(gap, stays) {
    waiting_pays(self, gaps_kept, gap, stays)
  }

  // The last message can be in the future, if it was saved before the clock was set back.
  last = min(@last_message else now, now)
  max(last + @best_stay(stays), now + stays.shortest)
}

// Returns the stay that would have been cheapest over the latest gaps.
fn Rhythm.best_stay(self, stays: Stays) -> Duration {
  claim stays.shortest <= result <= stays.longest
  claim result == stays.shortest or any age in 0..gaps_kept { @stay_for(age, stays) == result }
  claim @cost_of(result, stays) <= @cost_of(stays.shortest, stays)
  claim every age in 0..gaps_kept {
    if @stay_for(age, stays) is some(stay) { @cost_of(result, stays) <= @cost_of(stay, stays) }
  }

  var best = stays.shortest, best_cost = @cost_of(stays.shortest, stays)
  for age in 0..gaps_kept {
    gap = @gap(age) else break
    if gap <= stays.shortest or gap > stays.longest { continue }

    // The extra quarter is for a sync that's a little late.
    stay = min(gap + gap / 4, stays.longest)
    cost = @cost_of(stay, stays)
    if cost < best_cost { (best, best_cost) = (stay, cost) }
  }

  best
}

// The cost is the time spent awake and idle. A wake counts as much as the longest stay, since
// that's the most that the caller will spend to avoid one.
fn Rhythm.cost_of(self, stay: Duration, stays: Stays) -> Duration {
  proved require stay >= 0s
  claim result.micros() == min(@exact_cost(gaps_kept, stay, stays), 1 << 60)

  var cost = 0s
  for age in 0..gaps_kept {
    invariant cost.micros() == min(@exact_cost(age, stay, stays), 1 << 60)

    gap = @gap(age) else break
    cost += if gap <= stay { gap } else { stay + stays.longest }
  }

  cost
}

fn Rhythm.gap(self, age: Int) -> Duration? {
  require 0 <= age < gaps_kept

  code = u8.wrap(@gaps >> (8 * age))
  if code == no_gap { none } else { gap_for(code) }
}

// A code is a tiny float, with five bits of exponent and three of fraction.
fn gap_for(code: u8) -> Duration { ((8 + Int(code & 7)) << Int(code >> 3)) * tick_micros * 1us }

// Rounds up, so that a stay that covers the kept gap also covers the real one.
fn code_for(gap: Duration) -> u8 {
  claim result != no_gap and is_rounded_up(gap_for(result), gap)

  if gap <= gap_for(1) { return 1 }
  if gap >= gap_for(longest_code) { return longest_code }
  ticks = u64(gap.micros().ceil_div(tick_micros) - 1)
  exponent = Int(ticks.bit_width()) - 4
  u8(8 * exponent + Int(ticks >> exponent) - 7)
}

// No Moment has this number, so it stands for a device that has only had reminders.
const never_heard = Int.min_value()

pub fn Rhythm.pack(self, edit out: List<u8>) {
  out.put_le_i64(if @last_message is some(last) { last.micros() } else { never_heard })
  out.put_le64(@gaps)
}

// Reads a rhythm from the start of `bytes`.
pub fn Rhythm.unpack(bytes: [u8]) -> Rhythm? {
  micros = Int.wrap(try bytes.le64(0))
  gaps = try bytes.le64(8)
  if micros == never_heard { return Rhythm { gaps } }
  Rhythm { last_message: try Moment.checked_from_micros(micros), gaps }
}

// The rest is only for proofs.

// Whether `kept` is `gap`, or up to an eighth more. Only gaps from 2 ms to 46 days are that exact.
spec fn is_rounded_up(kept: Duration, gap: Duration) -> Bool {
  if 2ms <= gap <= 46 * 24h { gap <= kept <= gap + gap / 8 }
}

// The gap that was `age` syncs ago, if the rhythm goes back that far.
spec fn Rhythm.known_gap(self, age: Int) -> Duration? {
  if 0 <= age < gaps_kept and (every newer in 0..age { @gap(newer) is not none }) {
    @gap(age)
  } else {
    none
  }
}

spec fn Rhythm.is_rare(self, stays: Stays) -> Bool {
  every age in 0..gaps_kept {
    if @known_gap(age) is some(gap) { gap > stays.longest }
  }
}

spec fn Rhythm.is_steady(self, gap: Duration, stays: Stays) -> Bool {
  stays.shortest < gap < stays.longest
    and every age in 0..gaps_kept { @known_gap(age) is none or @known_gap(age) == gap }
}

// The stay that would wait out one of the gaps, if it's worth trying.
spec fn Rhythm.stay_for(self, age: Int, stays: Stays) -> Duration? {
  gap = try @known_gap(age)
  if stays.shortest < gap <= stays.longest { min(gap + gap / 4, stays.longest) } else { none }
}

// The microseconds that a stay would have cost over the latest `count` gaps.
spec fn Rhythm.exact_cost(self, count: Int, stay: Duration, stays: Stays) -> Int {
  decreases count

  if count <= 0 { return 0 }
  newer = @exact_cost(count - 1, stay, stays)
  gap = @known_gap(count - 1) else return newer
  newer + min(gap, stay).micros() + Int(stay < gap) * stays.longest.micros()
}

proof fn waiting_pays(rhythm: Rhythm, count: Int, gap: Duration, stays: Stays) {
  require 1 <= count <= gaps_kept, rhythm.gap(0) == gap, rhythm.is_steady(gap, stays)
  decreases count

  spec waiting = rhythm.exact_cost(count, min(gap + gap / 4, stays.longest), stays)
  claim waiting < rhythm.exact_cost(count, stays.shortest, stays) and waiting <= count * (1 << 42)

  if count > 1 { waiting_pays(rhythm, count - 1, gap, stays) }
}

proof fn codes_move_up(gaps: u64, code: u8) {
  spec moved = (gaps <<% 8) | u64(code)
  claim u8.wrap(moved) == code
  claim every age in 1..8 {
    u8.wrap(moved >> (8 * age)) == u8.wrap(gaps >> (8 * (age - 1)))
  } by bits
}
