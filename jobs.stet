// The jobs that run the caller's code: waking an actor, giving it mail and saving it. None of them
// holds the runtime's lock.

part of dormant

type Awake<A: Actor> { actor: A, rhythm: Rhythm, version: Version }

// What the scheduler holds for an awake actor, and lends to one job at a time.
type State<A: Actor> = Box<Awake<A>>

type WorkerJob<A: Actor> = Delivery<State<A>, A.Message>
type LoaderJob<A: Actor> = Errand<State<A>>

type Woken<A: Actor> = awake(State<A>, List<StoredReminder>) | unavailable(Text) | unreadable(Text)

fn Awake.bytes(self) -> Size { @actor.memory() + bookkeeping_bytes }

fn wake<A: Actor>(device: Int) -> Woken<A> {
  match take fetch(device) {
    :found(record) => {
      actor = A.unpack(record.packed) catch failure { return :unreadable(failure.reason) }
      version = Version { number: record.version }
      :awake(Box.of(Awake { actor, rhythm: record.rhythm, version }), record.reminders)
    }
    :missing => {
      actor = A.create(device)
      :awake(Box.of(Awake { actor, rhythm: Rhythm.new(), version: Version { number: 0 } }), [])
    }
    :unavailable(reason) => :unavailable(reason)
    :unreadable(reason) => :unreadable(reason)
  }
}

// Packs the actor and stores it with the reminders in `owed`, and returns the reason if that fails.
// `buffer` is scratch space.
fn Awake.save(edit self, device: Int, edit buffer: List<u8>, owed: [StoredReminder] = []) -> Text? {
  buffer.clear()
  @actor.pack(edit buffer) catch failure { return failure.reason }
  store(device, edit @version, edit buffer, @rhythm, owed)
}

// Gives the actor its letters, one at a time.
fn Awake.read_mail(edit self, take mail: List<Letter<A.Message>>, edit turn: Turn, stays: Stays) {
  for letter in take mail {
    match take letter {
      :message(message, arrived) => {
        @rhythm.observe(arrived, stays)
        @actor.handle(message, edit turn)
      }

      // An earlier letter of this turn may have moved or canceled it.
      :reminder(name) => if not turn.reminders.has(name) { @actor.handle_reminder(name, edit turn) }
    }
  }
}
