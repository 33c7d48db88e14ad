// Examples of changing the cap, with one worker and one loader. Every actor counts as 1,000 bytes.

import cores
import dormant { Actor, CapTooSmall, NotClosed, PackError, Settings, Storage, Turn }
import sim
import tasks
import ./rig { pause, pause_until }

with Storage = dormant.memory_storage()

type Note =
  | step
  | step_and_remind(Moment)
  // This takes a millisecond, and is sent again until that time.
  | keep_busy(Moment)
  | set_cap(Size)
  | jam

type Walker { steps: u8 = 0, reminders: u8 = 0, is_jammed: Bool = false }

Walker is Actor {
  fn create(_device: Int) -> Walker { Walker {} }

  fn handle(edit self, take note: Note, edit turn: Turn) {
    match note {
      :step => @steps += 1
      :step_and_remind(due) => {
        @steps += 1
        turn.remind(0, due)
      }
      :keep_busy(end) => {
        pause(1ms)
        if turn.now < end { expect Walkers.try_send(turn.device, note) succeeds }
      }
      :set_cap(cap) => expect Walkers.set_cap(cap) succeeds
      :jam => @is_jammed = true
    }
  }

  fn handle_reminder(edit self, _name: Int, edit _turn: Turn) { @reminders += 1 }

  fn pack(self, edit out: List<u8>) fails PackError {
    if @is_jammed { fail PackError { reason: "jammed" } }
    out.extend([@steps, @reminders])
  }

  fn unpack(bytes: [u8]) -> Walker { Walker { steps: bytes[0], reminders: bytes[1] } }

  fn memory(self) -> Size { 744 }
}

locked port Walkers = dormant.Runtime<Walker>

fn capped_at(cap: Size) -> dormant.Runtime<Walker> {
  sim.set_max_delay(0ms)
  dormant.Runtime.new(Settings { max_awake_bytes: cap, max_actor_bytes: 744, shortest_stay: 60s })
}

// Gives `body` the time that it starts at, and stops the threads after two minutes.
fn running<E: Copy>(body: concurrent fn(Moment) fails E) fails E {
  tasks.limit_waits(2m, () => cores.each(3, thread => match thread {
    0 => body(Walkers.now())
    1 => dormant.run_worker(Walkers, _ => {})
    else => dormant.run_loader(Walkers, _ => {})
  }))
}

fn send_to_a_hundred(note: Note) {
  for device in 1..=100 {
    dormant.send(Walkers, device, note)
    pause(1ms)
  }
}

fn stored(device: Int) -> Walker? {
  :found(_, bytes) = Storage.load(device) else return none
  Walker.unpack(bytes)
}

fn saved_devices() -> List<Int> { Storage.save.calls.map(call => call.args.device) }

test "a lower cap puts the earliest bedtimes to sleep until the rest fit"
    with Walkers = capped_at(1_000_000) {
  running(start => {
    send_to_a_hundred(:step)
    pause_until(start + 1s)
    Walkers.set_cap(40_000)
    pause_until(start + 2s)
    status = Walkers.status()
    expect status.cap == 40_000 and status.awake == 40 and status.awake_bytes == 40_000
    expect status.counts.sleeps == 60 and status.peak_awake_bytes == 100_000
    expect saved_devices() == List.filled_by(60, index => index + 1)
    dormant.send(Walkers, 1, :step)
    dormant.flush(Walkers, 1s)
    expect stored(1) == Walker { steps: 2 }
  })
}

test "a lower cap that the actors already fit moves no bedtime"
    with Walkers = capped_at(1_000_000) {
  running(start => {
    send_to_a_hundred(:step)
    pause_until(start + 1s)
    Walkers.set_cap(500_000)
    pause_until(start + 2s)
    status = Walkers.status()
    expect status.cap == 500_000 and status.awake == 100 and status.counts.sleeps == 0
    pause_until(start + 60s - 1us)
    expect saved_devices().is_empty()
    pause(2us)
    expect saved_devices() == [1] and Walkers.status().counts.sleeps == 1
  })
}

test "a handler raises the cap, and a device that was waiting gets the room"
    with Walkers = capped_at(1000) {
  running(start => {
    dormant.send(Walkers, 1, :keep_busy(start + 2s))
    pause_until(start + 10ms)
    dormant.send(Walkers, 2, :step_and_remind(start + 1h))
    pause_until(start + 499ms)
    expect Walkers.status().counts.wakes == 1
    dormant.send(Walkers, 1, :set_cap(10_000))
    pause_until(start + 510ms)

    // The reminder shows that band 2's message has been handled.
    status = Walkers.status()
    expect status.reminders == 1 and status.awake == 2 and status.counts.sleeps == 0
  })
}

test "a cap with no room for one actor is refused, and the latest that's accepted holds"
    with Walkers = capped_at(1_000_000) {
  running(_ => {
    expect Walkers.set_cap(999) fails CapTooSmall { cap: 999, least: 1000 }
    expect Walkers.set_cap(0) fails CapTooSmall { cap: 0, least: 1000 }
    expect Walkers.status().cap == 1_000_000
    Walkers.set_cap(1000)
    Walkers.set_cap(10_000)
    send_to_a_hundred(:step)
    status = Walkers.status()
    expect status.cap == 10_000 and status.awake == 10 and status.peak_awake_bytes == 10_000
    dormant.flush(Walkers, 1s)
    for device in 1..=100 { expect stored(device) == Walker { steps: 1 } }
  })
}

test "saved actors sleep for a lower cap without another save, and get their reminders"
    with Walkers = capped_at(1_000_000) {
  running(start => {
    send_to_a_hundred(:step_and_remind(start + 30s))
    pause_until(start + 500ms)
    dormant.flush(Walkers, 100ms)
    expect saved_devices().size == 100
    pause_until(start + 1s)
    Walkers.set_cap(40_000)
    pause_until(start + 3s)
    expect Walkers.status().counts.sleeps == 60 and saved_devices().size == 100
    Walkers.set_cap(1_000_000)
    pause_until(start + 30s - 1us)
    expect Walkers.status().awake == 40 and Walkers.status().reminders == 100
    pause(2us)
    expect Walkers.status().awake == 100 and Walkers.status().held_mail == 0
    expect dormant.close(Walkers, 1s).is_empty()
    for device in 1..=100 { expect stored(device) == Walker { steps: 1, reminders: 1 } }
  })
}

test "raising the cap lets a close get further" with Walkers = capped_at(1000) {
  running(_ => {
    dormant.send(Walkers, 7, :jam)
    pause(1ms)
    dormant.send(Walkers, 2, :step)
    expect dormant.close(Walkers, 1s) fails NotClosed { devices: [2, 7], .. }
    Walkers.set_cap(10_000)
    expect dormant.close(Walkers, 1s) fails NotClosed { devices: [7], .. }
    expect stored(2) == Walker { steps: 1 }
  })
}
