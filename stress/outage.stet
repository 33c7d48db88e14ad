// Runs a fleet on real threads while one device can't be loaded and another can't be saved.
//
//     outage MESSAGES REMINDERS [MAX_STALLED_MAIL]
//
// The first is sent all of the messages, and then a healthy device gets one. The second makes a
// close fail, until its storage recovers.

import cores
import dormant { Actor, Problem, Reminder, Settings, Storage, Turn }
import tasks

const healthy = 2
const unsavable = 7
const unloadable = 13

const settings = Settings { max_awake_bytes: 1 << 20, max_actor_bytes: 8 }

// Messages are numbered from 0. `ends` counts how often each was handled or handed back.
data Ledger { ends: List<Int>, returned: Int = 0, broken: List<Int> = [unsavable, unloadable] }

locked port Outage = Ledger { end, take_back, ends_of, handed_back, is_broken, repair }

fn Ledger.end(edit self, number: Int) { @ends[number] += 1 }

fn Ledger.take_back(edit self, number: Int) {
  @end(number)
  @returned += 1
}

fn Ledger.ends_of(self, number: Int) -> Int { @ends[number] }

fn Ledger.handed_back(self) -> Int { @returned }

fn Ledger.is_broken(self, device: Int) -> Bool { @broken.has(device) }

fn Ledger.repair(edit self, device: Int) { @broken.retain(other => other != device) }

type Band { latest: Int = -1 }

Band is Actor {
  fn create(_device: Int) -> Band { Band {} }

  fn handle(edit self, take number: Int, edit _turn: Turn) {
    if number <= @latest { panic("a message was repeated or out of order") }
    @latest = number
    Outage.end(number)
  }

  fn handle_reminder(edit self, _name: Int, edit _turn: Turn) { panic("a reminder came early") }

  fn pack(self, edit out: List<u8>) { out.put_le_i64(@latest) }

  fn unpack(bytes: [u8]) -> Band { Band { latest: Int.wrap(bytes.load_le64(0)) } }

  fn memory(self) -> Size { 8 }
}

type Patchy {}

Patchy is Storage {
  fn load(self, device: Int) -> Storage.load {
    if device == unloadable and Outage.is_broken(device) { return :unavailable("an outage") }
    Storage.load(device)
  }

  fn save(self, device: Int, version: Int, bytes: [u8]) -> Storage.save {
    if Outage.is_broken(device) { return :unavailable("an outage") }
    Storage.save(device, version, bytes)
  }
}

locked port Bands = dormant.Runtime<Band>

fn flood(messages: Size, has_limit: Bool) {
  started = Clock.monotonic()
  for number in 0..messages {
    // With no limit, only the end of the outage makes room.
    if not has_limit and number == settings.max_held_mail {
      _ = tasks.sleep(1s)
      Outage.repair(unloadable)
    }

    dormant.send(Bands, unloadable, number)
  }

  dormant.send(Bands, healthy, messages)
  while Outage.ends_of(messages) == 0 {
    if tasks.sleep(1ms) is not :woke { panic("the healthy device was held up") }
  }

  Console.print("the healthy device had its message after {Clock.monotonic() - started}")
  Outage.repair(unloadable)
}

fn close_twice(count: Size) {
  due = Bands.now() + 1h
  reminders = List.filled_by(count, device => Reminder { device, name: 0, due })

  // The step is a prime, so this sets each of them, in a scattered order.
  for index in 0..count { Bands.remind(reminders[index * 1_000_000_007 % count]) }

  // After this many, the next try is over three seconds away.
  while Bands.status().counts.failed_saves < 7 and tasks.sleep(10ms) is :woke {}

  started = Clock.monotonic()
  _ = dormant.close(Bands, 1s) catch failure {
    Console.print("after {Clock.monotonic() - started}, {failure}")
    if failure.devices != [unsavable] { panic("the wrong devices were named") }
    if failure.reminders != reminders { panic("the failed close lost a reminder") }
    Outage.repair(unsavable)
    again = dormant.close(Bands, 1s).sorted_by(reminder => reminder.device)
    if again != reminders { panic("the second close lost a reminder") }
    return
  }

  panic("a close worked with an actor unsaved")
}

fn report(take problem: Problem<Int>) {
  if problem is :handed_back(_, _, mail) {
    for letter in mail {
      if letter is :message(number, _) { Outage.take_back(number) }
    }
  }
}

fn main() -> u8 {
  (messages, reminders, limit) = match Env.args().map(arg => Size.of(try arg.to_int())) {
    [some(first), some(second)] => (first, second, settings.max_stalled_mail)
    [some(first), some(second), some(third)] => (first, second, some(third))
    else => {
      Log.line("usage: outage MESSAGES REMINDERS [MAX_STALLED_MAIL]")
      return 2
    }
  }

  with Outage = Ledger { ends: List.filled(messages + 2, 0) }, Storage = dormant.memory_storage() {
    with Bands = dormant.Runtime<Band>.new(Settings { ..settings, max_stalled_mail: limit }) {
      cores.each(4, thread => match thread {
        0 => {
          dormant.send(Bands, unsavable, messages + 1)
          tasks.limit_waits(1m, () => flood(messages, limit is not none))
          close_twice(reminders)
        }
        1 => dormant.run_worker(Bands, report)
        else => with Storage = Patchy {} { dormant.run_loader(Bands, report) }
      })
    }

    for number in 0..messages + 2 {
      if Outage.ends_of(number) != 1 { panic("a message was lost or repeated") }
    }

    if limit is none and Outage.handed_back() > 0 { panic("mail was handed back with no limit") }
    Console.print("{Outage.handed_back()} messages were handed back, and the rest were handled")
  }

  0
}
