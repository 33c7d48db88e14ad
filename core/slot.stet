// One device's place in the runtime, from the mail that wakes it until it's asleep again.
//
//   waiting -> loading -> ready <-> running -> idle -> falling_asleep -> vacant
//
// Mail takes an idle slot back to ready. If it comes during a sleep, that ends in ready or waiting.
// A checkpoint borrows the state of a ready or idle slot, and always gives it back.
//
// The state is lent to one thread at a time, by moving it out of the slot. Nothing here can copy
// it, since `State` isn't known to be Copy.

pub type Phase =
  | vacant
  | waiting
  | loading
  | ready
  | running
  | idle
  | falling_asleep
  | checkpointing

pub type Slot<State: Owned, Mail: Owned> {
  pub readonly phase: Phase = :vacant,
  pub readonly state: State? = none,
  pub readonly mail: List<Mail> = [],
}
  // While a thread has the state, or is making it, the slot has none to give to another.
  claim (@state is not none) == (@phase is :ready | :idle)
  // Unread mail always has a load or a turn coming.
  claim if @phase is :vacant | :idle { @mail.is_empty() }
  claim if @phase is :waiting | :loading | :ready { not @mail.is_empty() }

pub fn Slot.new() -> Slot<State, Mail> { Slot {} }

// Adds to the end of the mailbox, whatever the slot is doing.
pub fn Slot.post(edit self, take letter: Mail) {
  claim identical(@mail, old @mail + [old letter]) and identical(@state, old @state)
  claim @phase == match old @phase {
    :vacant => Phase.waiting
    :idle => Phase.ready
    else => old @phase
  }

  @mail.push(letter)
  if @phase is :vacant { @phase = :waiting } else if @phase is :idle { @phase = :ready }
}

pub fn Slot.start_load(edit self) {
  require @phase is :waiting
  claim @phase is :loading and identical(@mail, old @mail)

  @phase = :loading
}

pub fn Slot.finish_load(edit self, take state: State) {
  require @phase is :loading
  claim @phase is :ready and identical(@state, some(old state)) and identical(@mail, old @mail)

  @state = state
  @phase = :ready
}

// Keeps the mail for another try.
pub fn Slot.fail_load(edit self) {
  require @phase is :loading
  claim @phase is :waiting and identical(@mail, old @mail)

  @phase = :waiting
}

// Gives up on an actor that can't be woken, and returns its mail.
pub fn Slot.abandon_load(edit self) -> List<Mail> {
  require @phase is :loading
  claim @phase is :vacant and identical(result, old @mail)

  @phase = :vacant
  @mail.take()
}

// Lends out the state, with all of the mail so far but the last `left` letters. Those, and what
// comes later, wait for the next turn.
pub fn Slot.start_turn(edit self, left: Size = 0) -> (State, List<Mail>) {
  require @phase is :ready, left < @mail.size
  claim identical(some(result.0), old @state) and identical(result.1 + @mail, old @mail)
  claim @phase is :running and @mail.size == left

  @phase = :running
  state = @state.take() else panic("a ready slot has its state")
  later = @mail.split_off(@mail.size - left)
  (state, replace(edit @mail, later))
}

// Undoes `start_turn`, for a turn that never began.
pub fn Slot.put_back(edit self, take state: State, take unread: List<Mail>) {
  require @phase is :running, not unread.is_empty()
  claim @phase is :ready and identical(@state, some(old state))
  claim identical(@mail, old unread + old @mail)

  unread.append(@mail.take())
  @mail = unread
  @give_back(state)
}

// Takes back mail that the turn under way has made pointless.
pub fn Slot.withdraw(edit self, is_stale: fn(Mail) -> Bool) {
  require @phase is :running
  claim @phase is :running and identical(@mail, (old @mail).filter(letter => not is_stale(letter)))

  @mail.retain(letter => not is_stale(letter))
}

// Takes the state back after a turn, a checkpoint, or a sleep that failed or was called off.
pub fn Slot.give_back(edit self, take state: State) {
  require @phase is :running | :falling_asleep | :checkpointing
  claim identical(@state, some(old state)) and identical(@mail, old @mail)
  claim @phase is :ready | :idle

  @state = state
  @phase = if @mail.is_empty() { :idle } else { :ready }
}

// Lends out the state for a sleep. Only an idle slot can, and that has no unread mail.
pub fn Slot.start_sleep(edit self) -> State {
  require @phase is :idle
  claim @phase is :falling_asleep and identical(some(result), old @state) and @mail.is_empty()

  @phase = :falling_asleep
  @state.take() else panic("an idle slot has its state")
}

// Lends out the state to be packed between turns. Any mail stays where it is.
pub fn Slot.start_checkpoint(edit self) -> State {
  require @phase is :ready | :idle
  claim @phase is :checkpointing and identical(some(result), old @state)
  claim identical(@mail, old @mail)

  @phase = :checkpointing
  @state.take() else panic("a ready or idle slot has its state")
}

// Drops the state of an actor that was saved. If mail came meanwhile, it waits to be woken again.
pub fn Slot.fall_asleep(edit self, take _state: State) {
  require @phase is :falling_asleep
  claim @phase is :vacant | :waiting and identical(@mail, old @mail)

  @phase = if @mail.is_empty() { :vacant } else { :waiting }
}
