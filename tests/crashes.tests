// Mixes mail, flushes, restores and outages, crashes at any point, and looks at what comes back.
// The actor here keeps a list of the reminders that it's owed, so its state says which must be
// stored.

import dormant { Actor, Problem, Settings, Storage, Turn }
import random
import sim
import tasks
import ./rig { Disk, Seen, Unreliable, Witness, pause, run_threads, stored_actor }

with Seen = Witness {}, Tally = Counts {}, Storage = dormant.memory_storage()

const devices = [0, 1, 2]

// Each device's messages are numbered from 0. A message also sets or cancels one reminder.
data Note { number: Int, name: Int, delay: Duration? }

type Debtor { notes: Int = 0, owed: Map<Int, Moment> = Map() }

Debtor is Actor {
  fn create(_device: Int) -> Debtor { Debtor {} }

  fn handle(edit self, take note: Note, edit turn: Turn) {
    expect note.number == @notes
    pause(1ms)
    @notes += 1
    if note.delay is some(delay) {
      @owed[note.name] = turn.now + delay
      turn.remind(note.name, turn.now + delay)
    } else {
      @owed.swap_remove(note.name)
      turn.cancel_reminder(note.name)
    }
  }

  fn handle_reminder(edit self, name: Int, edit turn: Turn) {
    // One that fired before a crash isn't early, even if the system's clock was then set back.
    expect @owed.swap_remove(name) is some(due) and due <= max(turn.now, Tally.crash_time())
  }

  fn pack(self, edit out: List<u8>) {
    out.put_le_i64(@notes)
    out.put_le_i64(@owed.size)
    for name, due in @owed {
      out.put_le_i64(name)
      out.put_le_i64(due.micros())
    }
  }

  fn unpack(bytes: [u8]) -> Debtor {
    numbers = List.filled_by(bytes.size / 8, index => Int.wrap(bytes.load_le64(8 * index)))
    pairs = numbers[2..2 + 2 * numbers[1]].chunks(2).list()
    Debtor {
      notes: numbers[0],
      owed: Map.of(pairs, pair => (pair[0], Moment.epoch() + pair[1] * 1us)),
    }
  }

  fn memory(self) -> Size { 100 }
}

locked port Debtors = dormant.Runtime<Debtor>

// How many messages each device has been sent, and how many of them a flush has vouched for.
data Counts {
  accepted: List<Int> = [0, 0, 0],
  vouched: List<Int> = [0, 0, 0],
  crashed: Moment = Moment.epoch(),
}

locked port Tally = Counts { sent, set_sent, flushed, note_flush, crash_time, note_crash }

fn Counts.sent(self) -> List<Int> { @accepted }

fn Counts.set_sent(edit self, device: Int, count: Int) { @accepted[device] = count }

fn Counts.flushed(self) -> List<Int> { @vouched }

fn Counts.note_flush(edit self, covered: [Int]) {
  for device, count in covered { @vouched[device] = max(@vouched[device], count) }
}

fn Counts.crash_time(self) -> Moment { @crashed }

fn Counts.note_crash(edit self, now: Moment) { @crashed = now }

fn saved(device: Int) -> Debtor { stored_actor<Debtor>(device) else Debtor {} }

fn send(device: Int, name: Int, delay: Duration?) {
  number = Tally.sent()[device]
  Debtors.try_send(device, Note { number, name, delay }) catch _ { return }
  Tally.set_sent(device, number + 1)
}

fn flush(timeout: Duration) {
  covered = Tally.sent()
  dormant.flush(Debtors, timeout) catch _ { return }
  Tally.note_flush(covered)
}

fn report(take problem: Problem<Note>) { expect problem is :load_failed(_, _) | :save_failed(_, _) }

fn run_debtors() {
  run_threads(Debtors, 2, 2, report, () => {})
}

fn some_settings(edit rng: random.Rng) -> Settings {
  Settings {
    max_awake_bytes: (1 + rng.below(3)) * (100 + dormant.bookkeeping_bytes),
    max_actor_bytes: 100,
    shortest_stay: rng.below(20) * 1ms,
    longest_stay: 20ms,
    max_held_mail: 1 + rng.below(12),
    retry_delay: 2ms,
    checkpoint_interval: if rng.below(3) == 0 { none } else { (1 + rng.below(8)) * 1ms },
    stores_reminders: true,
  }
}

type Caller = sender | flusher | restorer | saboteur

const callers: List<Caller> = [:sender, :flusher, :flusher, :restorer, :restorer, :saboteur]

// Goes on until it's canceled.
fn act_as(caller: Caller, seed: u32) {
  var rng = random.new(seed)
  while tasks.sleep((1 + rng.below(if caller is :sender { 6 } else { 40 })) * 500us) is :woke {
    match caller {
      :sender => {
        delay = if rng.below(4) == 0 { none } else { some(rng.below(30) * 1ms) }
        send(rng.below(devices.size), rng.below(3), delay)
      }
      :flusher => flush(rng.below(30) * 1ms)
      :restorer => with Storage = Unreliable {} {
        expect dormant.restore(Debtors, devices[rng.below(devices.size)..]) succeeds
      }
      :saboteur => Seen.set_disk(Disk {
        can_load: rng.below(4) > 0,
        can_save: rng.below(4) > 0,
        delay: rng.below(4) * 1ms,
      })
    }
  }
}

// The devices send again whatever the storage doesn't have, which mustn't be what was flushed.
fn take_stock() {
  for device in devices {
    expect Tally.flushed()[device] <= saved(device).notes <= Tally.sent()[device]
    Tally.set_sent(device, saved(device).notes)
  }
}

// In a run with nothing but a restore, each actor gets just the reminders that it's owed.
fn settle_debts(settings: Settings) {
  with Debtors = dormant.Runtime<Debtor>.new(settings) {
    expect dormant.restore(Debtors, devices).is_empty()
    tasks.limit_waits(100 * 24h, run_debtors)
  }

  for device in devices { expect saved(device).owed.is_empty() }
}

test "any crash leaves one point's state and reminders, with all that was flushed" (seed: u32) {
  sim.set_max_delay(0ms)
  var rng = random.new(seed)
  for _ in 0..3 {
    (time, seeds) = (rng.below(160) * 500us, callers.map(_ => u32(rng.below(1 << 32))))
    with Debtors = dormant.Runtime<Debtor>.new(some_settings(edit rng)) {
      _ = tasks.limit_waits(
        time,
        () => tasks.all(
          run_debtors,
          () => tasks.map_index(callers.size, index => act_as(callers[index], seeds[index])),
        ),
      )
    }

    take_stock()
    pause((4 + rng.below(10)) * 1ms)
  }

  expect not Seen.had_overlap()
  Seen.set_disk(Disk {})
  settle_debts(some_settings(edit rng))
}

test "flushes and restores hold while threads race, and storage calls are lost or late" {
  settings = Settings {
    max_awake_bytes: 2 * (100 + dormant.bookkeeping_bytes),
    max_actor_bytes: 100,
    shortest_stay: 3ms,
    checkpoint_interval: 2ms,
    stores_reminders: true,
  }

  with Debtors = dormant.Runtime<Debtor>.new(settings) {
    for device in devices { send(device, 0, 1s + device * 3ms) }
    tasks.limit_waits(1s, run_debtors)
  }

  with Debtors = dormant.Runtime<Debtor>.new(settings) {
    simulate(
      () => _ = tasks.cancel_when(
        () => _ = tasks.all(
          () => expect dormant.restore(Debtors, devices) succeeds,
          () => for name in 0..2 {
            for device in devices {
              send(device, name, if device == name { 1ms } else { 1h })
            }

            flush(1m)
          },
        ),
        run_debtors,
      )
    )

    Tally.note_crash(Debtors.now())
  }

  take_stock()
  settle_debts(settings)
}
