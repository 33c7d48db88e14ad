// What a close gives back, and what it tries, when some devices can't be loaded or saved.

import dormant { NotClosed, Reminder, Storage }
import ./rig { Bands, Disk, Seen, Witness, beside_threads, pause, roomy, runtime, stored }

with Seen = Witness {}, Storage = dormant.memory_storage()

fn failed_close(timeout: Duration) -> NotClosed {
  _ = dormant.close(Bands, timeout) catch failure { return failure }
  panic("the close worked")
}

fn in_order(reminders: [Reminder]) -> List<Reminder> {
  reminders.sorted_by(reminder => (reminder.device, reminder.name))
}

test "a failed close gives everybody's reminders, and names the devices in its way"
    with Bands = runtime(roomy) {
  due = Bands.now() + 1h
  reminders = List.filled_by(1000, index => Reminder { device: index + 1, name: 1, due })
  Seen.set_disk(Disk { broken: [2000] })
  beside_threads(() => {
    dormant.send(Bands, 2000, :number(1))
    for device in 1..=1000 { dormant.send(Bands, device, :remind(1, 1h)) }
    dormant.send(Bands, 7, :jam)
    failure = failed_close(1s)
    expect failure.devices == [7, 2000] and failure.reminders == reminders
    Seen.set_disk(Disk { clears_jams: true })
    expect in_order(dormant.close(Bands, 1s)) == reminders
  })

  expect stored(2000) == [1]
}
