// Simulations, which vary the order of the threads, and lose, hold up or delay storage calls. In
// all of them, the rig's actors check that they're the only one awake, and aren't stale.

import cores
import dormant { Settings, Storage }
import tasks
import ./rig { Disk, Seen, Unreliable, Witness, pause }
import ./rig_bands { Band, Bands, report, room_for, running, stored }

with Seen = Witness {}, Storage = dormant.memory_storage()

const device_count = 3
const rounds = 3

// Actors sleep within milliseconds and there's room for two, so most mail meets a transition.
const hectic = Settings { ..room_for(2), shortest_stay: 2ms, longest_stay: 8ms, max_held_mail: 4 }

fn send_rounds(sender: Int) {
  for round in 0..rounds {
    for device in 0..device_count { dormant.send(Bands, device, :number(100 * sender + round)) }
    pause(5ms * sender)
  }
}

test "with senders on three threads, mail arrives once and in order, whatever fails"
    with Bands = dormant.Runtime<Band>.new(hectic), Storage = Unreliable {} {
  simulate(() => cores.each(6, thread => match thread {
    0 => {
      dormant.send(Bands, 0, :remind(1, 10ms))
      while Seen.finished_senders() < 3 or not Seen.numbers(0).has(-1) { pause(1s) }
      _ = dormant.close(Bands, 24h)
    }
    1..=3 => {
      send_rounds(thread)
      Seen.finish_sender()
    }
    else => _ =
      tasks.all(() => dormant.run_worker(Bands, _ => {}), () => dormant.run_loader(Bands, _ => {}))
  }))

  for device in 0..device_count {
    numbers = stored(device)
    expect numbers == Seen.numbers(device)
    expect numbers.count(number => number == -1) == Int(device == 0)
    for sender in 1..=3 {
      sent = List.filled_by(rounds, round => 100 * sender + round)
      expect numbers.filter(number => number / 100 == sender) == sent
    }
  }

  expect Bands.status().peak_awake_bytes <= hectic.max_awake_bytes and Seen.most_awake() <= 2
}

test "with a limit on stalled mail, each message is handled or handed back once, whatever fails"
    with Storage = Unreliable {} {
  with Bands = dormant.Runtime<Band>.new(Settings { ..hectic, max_stalled_mail: each(0, 2) }) {
    Seen.set_disk(Disk { broken: [1] })
    simulate(() => cores.each(6, thread => match thread {
      0 => {
        pause(60ms)
        Seen.set_disk(Disk {})
        while Seen.finished_senders() < 3 { pause(1s) }
        _ = dormant.close(Bands, 24h)
      }
      1..=3 => {
        send_rounds(thread)
        Seen.finish_sender()
      }
      else => _ =
        tasks.all(() => dormant.run_worker(Bands, report), () => dormant.run_loader(Bands, report))
    }))
  }

  for device in 0..device_count {
    for sender in 1..=3 {
      handled = stored(device).filter(number => number / 100 == sender)
      returned = Seen.returned(device).filter(number => number / 100 == sender)
      expect handled.is_sorted()
      expect (handled + returned).sorted() == List.filled_by(rounds, round => 100 * sender + round)
    }
  }
}

test "while senders and reports change the cap, it's never passed and no mail is lost"
    with Bands = dormant.Runtime<Band>.new(hectic), Storage = Unreliable {} {
  simulate(() => cores.each(5, thread => match thread {
    0 => {
      while Seen.finished_senders() < 2 { pause(1s) }
      _ = dormant.close(Bands, 24h)
    }
    1 | 2 => {
      for device in 0..device_count {
        dormant.send(Bands, device, :take_up(500 * device))
        make_room_for(4 - thread - device % 2)
        dormant.send(Bands, device, :number(thread))
      }

      Seen.finish_sender()
    }
    else => _ = tasks.all(
      () => dormant.run_worker(Bands, _ => {}),
      () => dormant.run_loader(Bands, _ => make_room_for(1)),
    )
  }))

  for device in 0..device_count { expect stored(device).sorted() == [1, 2] }
}

fn make_room_for(actors: Size) {
  expect Bands.set_cap(room_for(actors).max_awake_bytes) succeeds
  status = Bands.status()
  expect status.awake_bytes <= status.cap
}

test "a save that lands late doesn't undo a newer one"
    with Bands = dormant.Runtime<Band>.new(hectic) {
  simulate(() => running(() => {
    for number in 0..4 {
      dormant.send(Bands, 7, :number(number))
      pause(40s)
    }
  }))

  expect stored(7) == [0, 1, 2, 3]
}

test "a send that races with close is either refused or handled"
    with Bands = dormant.Runtime<Band>.new(hectic) {
  simulate(only: [], () => cores.each(4, thread => match thread {
    0 => {
      pause(3ms)
      _ = dormant.close(Bands, 1h)
    }
    1 => for number in 0..12 {
      dormant.send(Bands, number % 3, :number(number)) catch :closed { break }
      Seen.add(99, number)
    }
    2 => dormant.run_worker(Bands, _ => {})
    else => dormant.run_loader(Bands, _ => {})
  }))

  expect (stored(0) + stored(1) + stored(2)).sorted() == Seen.numbers(99)
}
