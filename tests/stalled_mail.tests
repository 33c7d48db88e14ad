// What becomes of the mail for devices that can't be loaded, and of everyone else's meanwhile.

import dormant { Settings, Storage }
import tasks
import ./rig { Bands, Disk, Note, Seen, Witness, pause, roomy, running, runtime }

with Seen = Witness {}, Storage = dormant.memory_storage()

fn limited(letters: Size?) -> Settings { Settings { ..roomy, max_stalled_mail: letters } }

fn send_numbers(device: Int, numbers: [Int]) {
  var batch = Deque.of(numbers.map(number => (device, Note.number(number))))
  dormant.send_all(Bands, edit batch)
}

fn numbers_below(count: Size) -> List<Int> { List.filled_by(count, number => number) }

test "a flood for a device that can't be loaded doesn't hold up a healthy one"
    with Bands = runtime(limited(1000)) {
  Seen.set_disk(Disk { broken: [13] })
  running(() => {
    _ = tasks.all(
      () => {
        send_numbers(13, numbers_below(70_000))
        send_numbers(2, [1])
      },
      () => {
        pause(1s)
        expect Seen.numbers(2) == [1]
        pause(7s)
        Seen.set_disk(Disk {})
      },
    )
  })
}
