// The jobs that run the caller's code: waking an actor, giving it mail and saving it. None of them
// holds the runtime's lock.

part of dormant

// The last byte of every saved actor, in case the layout has to change.
const layout: u8 = 1
const trailer_size = rhythm.packed_size + 1

// `version` is that of the latest save that was tried.
type Awake<A: Actor> { actor: A, rhythm: Rhythm, version: Int }

type Woken<A: Actor> = awake(Box<Awake<A>>) | unavailable(Text) | unreadable(Text)

fn Awake.bytes(self) -> Size { @actor.memory() + bookkeeping_bytes }

fn wake<A: Actor>(device: Int) -> Woken<A> {
  match take Storage.load(device) {
    :found(version, bytes) => unpack<A>(version, bytes)
    :missing => :awake(Box.of(Awake { actor: A.create(device), rhythm: Rhythm.new(), version: 0 }))
    :unavailable(reason) => :unavailable(reason)

    // An answer that was cut short may be part of the bytes, or a `:missing` that isn't true.
    :timed_out | :canceled | :malformed | :cut_short(_) => :unavailable(no_answer)
  }
}

const no_answer = "the storage gave no answer"
const out_of_versions = "no later version could be saved"
const last_version = Int.max_value() - 1

fn unpack<A: Actor>(version: Int, bytes: [u8]) -> Woken<A> {
  end = bytes.size - trailer_size
  learned = if end >= 0 and bytes.last() == layout { Rhythm.unpack(bytes[end..]) } else { none }
  known = learned else return :unreadable("these aren't the bytes of a sleeping actor")
  if version > last_version { return :unreadable(out_of_versions) }
  actor = A.unpack(bytes[..end]) catch failure { return :unreadable(failure.reason) }
  :awake(Box.of(Awake { actor, rhythm: known, version }))
}

// Packs and stores the actor, and returns the reason if that fails. `buffer` is scratch space.
fn Awake.save(edit self, device: Int, edit buffer: List<u8>) -> Text? {
  if @version >= last_version { return out_of_versions }
  buffer.clear()
  @actor.pack(edit buffer) catch failure { return failure.reason }

  // The runtime's part comes last, so that `pack` can do what it likes with the list.
  @rhythm.pack(edit buffer)
  buffer.push(layout)

  // A save that seems to fail may still land, so its version is never used again.
  @version += 1
  match take Storage.save(device, @version, buffer) {
    :saved => none
    :outdated => "the storage has a later version"
    :unavailable(reason) => reason
    :timed_out | :canceled | :malformed | :cut_short(_) => no_answer
  }
}

// Gives the actor its letters, one at a time.
fn Awake.read_mail(edit self, take mail: List<Letter<A.Message>>, edit turn: Turn, stays: Stays) {
  for letter in take mail {
    match take letter {
      :message(message, arrived) => {
        @rhythm.observe(arrived, stays)
        @actor.handle(message, edit turn)
      }

      // An earlier letter of this turn may have moved or canceled it.
      :reminder(name) => if not turn.reminders.has(name) { @actor.handle_reminder(name, edit turn) }
    }
  }
}
