// What becomes of the mail for devices that can't be loaded, and of everyone else's meanwhile.

import dormant { Reminder, Settings, Storage }
import tasks
import ./rig { Disk, Seen, Witness, pause, runtime }
import ./rig_bands { Bands, Note, beside_threads, roomy, running, stored }

with Seen = Witness {}, Storage = dormant.memory_storage()

fn limited(letters: Size?) -> Settings { Settings { ..roomy, max_stalled_mail: letters } }

fn send_numbers(device: Int, numbers: [Int]) {
  var batch = Deque.of(numbers.map(number => (device, Note.number(number))))
  dormant.send_all(Bands, edit batch)
}

fn numbers_below(count: Size) -> List<Int> { List.filled_by(count, number => number) }

test "a flood for a device that can't be loaded doesn't hold up a healthy one"
    with Bands = runtime(limited(1000)) {
  Seen.set_disk(Disk { broken: [13] })
  running(() => {
    _ = tasks.all(
      () => {
        send_numbers(13, numbers_below(70_000))
        send_numbers(2, [1])
      },
      () => {
        pause(1s)
        expect Seen.numbers(2) == [1]
        pause(7s)
        Seen.set_disk(Disk {})
      },
    )
  })

  expect Seen.returned(13) + Seen.numbers(13) == numbers_below(70_000)
}

test "with no limit, a flood is held through the outage and handled in order"
    with Bands = runtime(Settings { ..roomy, max_held_mail: 500 }) {
  Seen.set_disk(Disk { broken: [13] })
  running(() => {
    _ = tasks.all(
      () => send_numbers(13, numbers_below(700)),
      () => {
        pause(8s)
        expect Bands.status().held_mail == 500
        Seen.set_disk(Disk {})
      },
    )
  })

  expect stored(13) == numbers_below(700) and Seen.returned(13).is_empty()
}

const failed_13 = "couldn't load device 13 yet: down"

test "mail that's exactly at the limit is held" with Bands = runtime(limited(3)) {
  Seen.set_disk(Disk { broken: [13] })
  send_numbers(13, [1, 2, 3])
  running(() => {
    pause(100ms)
    Seen.set_disk(Disk {})
    pause(100ms)
    expect Seen.numbers(13) == [1, 2, 3]
  })

  expect Seen.problems() == [failed_13, failed_13]
}

test "mail over the limit is handed back at once, and the bytes and other reminders stay"
    with Bands = runtime(limited(3)) {
  later = Reminder { device: 13, name: 1, due: Bands.now() + 1h }
  before_reminder = each(0..=3)
  beside_threads(() => {
    send_numbers(13, [100])
    Bands.remind(later)
    pause(2s)
    Seen.set_disk(Disk { broken: [13], delay: 10ms })
    var mail: List<Int> = [1, 2, 3]
    send_numbers(13, mail[..before_reminder])
    Bands.remind(Reminder { device: 13, name: 9, due: Bands.now() })
    send_numbers(13, mail[before_reminder..])
    mail.insert(before_reminder, -9)
    pause(20ms)
    expect Seen.returned(13) == mail and Bands.status().held_mail == 0

    // This is sooner than a retry would be.
    Seen.set_disk(Disk {})
    send_numbers(13, [5])
    pause(5ms)
    expect Seen.numbers(13) == [100, 5]
    expect dormant.close(Bands, 1s) == [later]
  })

  expect Seen.problems() == ["handed back 4 letters for device 13, which can't be loaded now: down"]
  expect stored(13) == [100, 5] and Bands.status().counts.failed_loads == 1
}

test "only the device whose load has just failed has its mail handed back"
    with Bands = runtime(limited(3)) {
  Seen.set_disk(Disk { broken: [13, 14] })
  running(() => {
    send_numbers(13, [1, 2])
    pause(10ms)
    send_numbers(14, [3, 4])
    pause(90ms)
    handed_back = "handed back 2 letters for device 14, which can't be loaded now: down"
    expect Seen.problems() == [failed_13, handed_back, failed_13]
    expect Seen.returned(14) == [3, 4] and Bands.status().held_mail == 2
    Seen.set_disk(Disk {})
  })

  expect stored(13) == [1, 2] and stored(14).is_empty()
}

test "a limit of 0 hands back the mail of a failed load, and not of a slow one"
    with Bands = runtime(limited(0)) {
  Seen.set_disk(Disk { broken: [13], delay: 10s })
  running(() => for device in [13, 2] { send_numbers(device, [1]) })
  expect Seen.problems() == ["handed back 1 letter for device 13, which can't be loaded now: down"]
  expect Seen.returned(13) == [1] and stored(2) == [1]
}

test "a loader that's canceled during a load still reports the mail that it hands back"
    with Bands = runtime(limited(0)) {
  Seen.set_disk(Disk { delay: 10s })
  send_numbers(13, [1])
  tasks.limit_waits(1s, () => beside_threads(() => {}))
  expect Seen.returned(13) == [1] and Bands.status().held_mail == 0
}

type Limit = Int where 0 <= it < 20
type Broken = Int where 10 <= it <= 13
type Letters = Int where 1 <= it <= 30
data Burst { device: Broken, letters: Letters, are_reminders: Bool }
type Bursts = List<Burst> where it.size <= 6

// This is a little over the longest wait for a retry.
const one_retry = 3300ms

test "whatever broken devices are sent, they're within the limit after a retry, and others go on" (
  limit: Limit,
  bursts: Bursts,
) with Bands = runtime(Settings { ..limited(limit), max_held_mail: 20 }) {
  Seen.set_disk(Disk { broken: [10, 11, 12, 13] })
  running(() => {
    for round, burst in bursts {
      for number in 0..min(burst.letters, 20 - Bands.status().held_mail) {
        if burst.are_reminders {
          Bands.remind(Reminder { device: burst.device, name: number, due: Bands.now() })
        } else {
          Bands.try_send(burst.device, :number(number))
        }
      }

      pause(one_retry)
      expect Bands.status().held_mail <= limit
      Bands.try_send(2, :number(round))
      pause(2ms)
      expect Seen.numbers(2) == numbers_below(round + 1)
    }

    Seen.set_disk(Disk {})
  })
}
