// Changes the cap while the storage is slow or down, and while actors are busy.

import dormant { Storage }
import ./rig { Bands, Disk, Seen, Witness, pause, pause_until, running, runtime, steady, stored }

with Seen = Witness {}, Storage = dormant.memory_storage()

const largest = 1000 + dormant.bookkeeping_bytes

// Wakes these devices in order, 2 ms apart.
fn wake_in_order(count: Size) {
  for device in 0..count {
    dormant.send(Bands, device, :number(1))
    pause(2ms)
  }
}

test "a lower cap isn't in force while saves fail, and then no more sleep than it takes"
    with Bands = runtime(steady) {
  running(() => {
    wake_in_order(100)
    Seen.set_disk(Disk { can_save: false })
    Bands.set_cap(40 * largest)
    pause(1s)
    expect Bands.status().awake_bytes == 100 * largest and Bands.status().cap == 101 * largest
    Seen.set_disk(Disk {})
    pause(2s)
    expect Bands.status().awake == 40 and Bands.status().cap == 40 * largest
    for device in 0..100 { expect stored(device).is_empty() == (device >= 60) }
  })
}

test "raising the cap again calls off the sleeps that failed, and their bedtimes are as before"
    with Bands = runtime(steady) {
  start = Bands.now()
  running(() => {
    wake_in_order(10)
    Seen.set_disk(Disk { can_save: false })
    Bands.set_cap(largest)
    pause(1s)
    Bands.set_cap(10 * largest)
    Seen.set_disk(Disk {})
    pause_until(start + 11s)
  })

  for device in 0..10 {
    expect Seen.save_times(device, start) == [10s + 1ms + device * 2ms]
  }
}

test "a second cap calls off the sleeps that a loader had taken and not begun"
    with Bands = runtime(steady) {
  running(() => {
    wake_in_order(100)

    // After these quick saves, the loaders take large batches.
    dormant.flush(Bands, 1s)
    for device in 0..100 { dormant.send(Bands, device, :number(2)) }
    pause(1s)
    Seen.set_disk(Disk { delay: 10ms })
    Bands.set_cap(largest)
    pause(each(5ms, 25ms))
    Bands.set_cap(90 * largest)
    pause(2s)
    expect Bands.status().counts.sleeps == 10 and Bands.status().cap == 90 * largest
  })
}
