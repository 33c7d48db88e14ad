// What becomes of the mail for devices that can't be loaded, and of everyone else's meanwhile.

import dormant { Reminder, Settings, Storage }
import tasks
import ./rig { Bands, Disk, Note, Seen, Witness, pause, roomy, running, runtime }

with Seen = Witness {}, Storage = dormant.memory_storage()

fn limited(letters: Size?) -> Settings { Settings { ..roomy, max_stalled_mail: letters } }

fn send_numbers(device: Int, numbers: [Int]) {
  var batch = Deque.of(numbers.map(number => (device, Note.number(number))))
  dormant.send_all(Bands, edit batch)
}

fn numbers_below(count: Size) -> List<Int> { List.filled_by(count, number => number) }

test "a flood for a device that can't be loaded doesn't hold up a healthy one"
    with Bands = runtime(limited(1000)) {
  Seen.set_disk(Disk { broken: [13] })
  running(() => {
    _ = tasks.all(
      () => {
        send_numbers(13, numbers_below(70_000))
        send_numbers(2, [1])
      },
      () => {
        pause(1s)
        expect Seen.numbers(2) == [1]
        pause(7s)
        Seen.set_disk(Disk {})
      },
    )
  })

  expect Seen.returned(13) + Seen.numbers(13) == numbers_below(70_000)
}

type Limit = Int where 0 <= it < 20
type Broken = Int where 10 <= it <= 13
type Letters = Int where 1 <= it <= 30
data Burst { device: Broken, letters: Letters, are_reminders: Bool }
type Bursts = List<Burst> where it.size <= 6

// This is a little over the longest wait for a retry.
const one_retry = 3300ms

test "whatever broken devices are sent, they're within the limit after a retry, and others go on" (
  limit: Limit,
  bursts: Bursts,
) with Bands = runtime(Settings { ..limited(limit), max_held_mail: 20 }) {
  Seen.set_disk(Disk { broken: [10, 11, 12, 13] })
  running(() => {
    for round, burst in bursts {
      for number in 0..min(burst.letters, 20 - Bands.status().held_mail) {
        if burst.are_reminders {
          Bands.remind(Reminder { device: burst.device, name: number, due: Bands.now() })
        } else {
          Bands.try_send(burst.device, :number(number))
        }
      }

      pause(one_retry)
      expect Bands.status().held_mail <= limit
      Bands.try_send(2, :number(round))
      pause(2ms)
      expect Seen.numbers(2) == numbers_below(round + 1)
    }

    Seen.set_disk(Disk {})
  })
}
