// How long an actor stays up, and what happens if its sleep is slow or fails.

import dormant { Settings, Storage }
import ./rig { Disk, Seen, Witness, pause, runtime }
import ./rig_bands { Bands, roomy, running, stored }

with Seen = Witness {}, Storage = dormant.memory_storage()

test "an actor wakes for mail, sleeps when it's quiet, and wakes as it was"
    with Bands = runtime(roomy) {
  running(() => {
    dormant.send(Bands, 7, :number(1))
    pause(900ms)
    expect Seen.numbers(7) == [1] and Bands.status().awake == 1
    pause(200ms)
    expect Bands.status().awake == 0 and Bands.status().awake_bytes == 0 and stored(7) == [1]
    dormant.send(Bands, 7, :number(2))
  })

  expect stored(7) == [1, 2] and Bands.status().counts.wakes == 2 and Seen.problems().is_empty()
}

test "a steady device stays up between syncs, once its rhythm is known"
    with Bands = runtime(roomy) {
  running(() => {
    for number in 0..10 {
      dormant.send(Bands, 7, :number(number))
      pause(10s)
    }

    expect Bands.status().counts.wakes == 2 and Bands.status().awake == 1
    pause(5s)
    expect Bands.status().awake == 0
  })
}

test "a rhythm is learned from when mail arrived, and not from when it was read"
    with Bands = runtime(roomy) {
  dormant.send(Bands, 7, :number(1))
  pause(10s)
  dormant.send(Bands, 7, :number(2))
  running(() => {
    pause(10s)
    expect Bands.status().awake == 1
  })
}

test "a device whose gaps are over the longest stay sleeps between syncs"
    with Bands = runtime(Settings { ..roomy, longest_stay: 5s }) {
  running(
    () => for number in 0..3 {
      dormant.send(Bands, 7, :number(number))
      pause(10s)
      expect Bands.status().awake == 0
    }
  )
}

test "the shortest stay counts from the end of a slow turn" with Bands = runtime(roomy) {
  // Each of these takes a millisecond.
  for number in 0..200 { dormant.send(Bands, 7, :number(number)) }
  running(() => {
    pause(1150ms)
    expect Bands.status().awake == 1
    pause(100ms)
    expect Bands.status().awake == 0
  })
}

test "steady devices stay up in plenty of memory, even if an actor could be large"
    with Bands = runtime(Settings { max_awake_bytes: 64 << 20, max_actor_bytes: 1 << 20 }) {
  running(() => {
    for _ in 0..5 {
      for device in 0..300 { dormant.send(Bands, device, :cancel(0)) }
      pause(10s)
    }

    expect Bands.status().counts.wakes == 2 * 300
  })
}

test "mail that arrives during a slow save is delivered in order after it"
    with Bands = runtime(roomy) {
  running(() => {
    dormant.send(Bands, 7, :number(1))
    pause(500ms)
    Seen.set_disk(Disk { delay: 5s, can_save: each(true, false) })
    pause(1s)
    for number in 2..5 { dormant.send(Bands, 7, :number(number)) }
    pause(4s)
    expect Seen.numbers(7) == [1]
    pause(1s)
    expect Seen.numbers(7) == [1, 2, 3, 4] and Bands.status().counts.wakes == 1
    Seen.set_disk(Disk {})
  })
}

test "while saving fails, an actor stays up and goes on working" with Bands = runtime(roomy) {
  Seen.set_disk(Disk { can_save: false })
  running(() => {
    dormant.send(Bands, 7, :number(1))
    pause(1m)
    dormant.send(Bands, 7, :number(2))
    pause(1m)
    expect Seen.numbers(7) == [1, 2] and Bands.status().awake == 1 and stored(7).is_empty()
    expect Seen.problems()[0] == "couldn't save device 7 yet: full"
    Seen.set_disk(Disk {})
    pause(4s)
    expect Bands.status().awake == 0 and stored(7) == [1, 2]
  })
}

test "failed saves are counted, and tried again after the retry delay"
    with Bands = runtime(Settings { ..roomy, retry_delay: 10s }) {
  Seen.set_disk(Disk { can_save: false })
  running(() => {
    dormant.send(Bands, 7, :number(1))
    pause(10s)
    expect Bands.status().counts.failed_saves == 1
    pause(2s)
    expect Bands.status().counts.failed_saves == 2
    Seen.set_disk(Disk {})
  })
}
