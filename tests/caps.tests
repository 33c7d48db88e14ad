// Changes the cap while the storage is slow or down, and while actors are busy.

import dormant { Storage }
import ./rig { Disk, Seen, Witness, pause, pause_until, runtime }
import ./rig_bands { Bands, running, steady, stored }

with Seen = Witness {}, Storage = dormant.memory_storage()

const largest = 1000 + dormant.bookkeeping_bytes

// Wakes these devices in order, 2 ms apart.
fn wake_in_order(count: Size) {
  for device in 0..count {
    dormant.send(Bands, device, :number(1))
    pause(2ms)
  }
}

test "a lower cap isn't in force while saves fail, and then no more sleep than it takes"
    with Bands = runtime(steady) {
  running(() => {
    wake_in_order(100)
    Seen.set_disk(Disk { can_save: false })
    Bands.set_cap(40 * largest)
    pause(1s)
    expect Bands.status().awake_bytes == 100 * largest and Bands.status().cap == 140 * largest
    Seen.set_disk(Disk {})
    pause(2s)
    expect Bands.status().awake == 40 and Bands.status().cap == 40 * largest
    for device in 0..100 { expect stored(device).is_empty() == (device >= 60) }
  })
}

test "raising the cap again calls off the sleeps that failed, and their bedtimes are as before"
    with Bands = runtime(steady) {
  start = Bands.now()
  running(() => {
    wake_in_order(10)
    Seen.set_disk(Disk { can_save: false })
    Bands.set_cap(largest)
    pause(1s)
    Bands.set_cap(10 * largest)
    Seen.set_disk(Disk {})
    pause_until(start + 11s)
  })

  for device in 0..10 {
    expect Seen.save_times(device, start) == [10s + 1ms + device * 2ms]
  }
}

test "a second cap calls off the sleeps that a loader had taken and not begun"
    with Bands = runtime(steady) {
  running(() => {
    wake_in_order(100)

    // After these quick saves, the loaders take large batches.
    dormant.flush(Bands, 1s)
    for device in 0..100 { dormant.send(Bands, device, :number(2)) }
    pause(1s)
    Seen.set_disk(Disk { delay: 10ms })
    Bands.set_cap(largest)
    pause(each(5ms, 25ms))
    Bands.set_cap(90 * largest)
    pause(2s)
    expect Bands.status().counts.sleeps == 10 and Bands.status().cap == 90 * largest
  })
}

test "reminders and mail don't wait for all of the slow saves that a lower cap needs"
    with Bands = runtime(steady) {
  start = Bands.now()
  running(() => {
    dormant.send(Bands, 0, :remind(5, 1s))
    wake_in_order(100)
    dormant.send(Bands, 99, :take_up(0))
    pause(1ms)
    Seen.set_disk(Disk { delay: 100ms })
    Bands.set_cap(10 * largest)
    dormant.send(Bands, 99, :number(2))
    pause(2ms)
    expect Seen.numbers(99) == [1, 2]

    // It waits for a loader to finish one save, and then for its own load.
    pause_until(start + 1200ms)
    expect Seen.numbers(0) == [1, -5] and stored(0) == [1] and Bands.status().awake > 80
  })
}

test "a lower cap comes into force even if sleepers are always in line"
    with Bands = runtime(steady) {
  running(() => {
    wake_in_order(100)
    Seen.set_disk(Disk { delay: 10ms })
    Bands.set_cap(10 * largest)
    for device in 100..1000 { dormant.send(Bands, device, :number(1)) }
    pause(2s)
    expect Bands.status().cap == 10 * largest and Bands.status().held_mail > 0
  })
}
