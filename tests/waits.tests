// How long mail waits, and whether an actor's stay is cut short, while other devices are busy. The
// claims only say that some job can start, and not that a given device's turn ever comes.

import dormant { Settings, Storage }
import ./rig { Disk, Seen, Witness, pause, runtime }
import ./rig_bands { Bands, Note, room_for, roomy, running, stored }

with Seen = Witness {}, Storage = dormant.memory_storage()

type Few = Int where 1 <= it <= 3
type GapMs = Int where 10 <= it <= 60
type DelayMs = Int where 0 <= it <= 50

test "when more devices stream than fit in memory, each has its mail within a second" (
  room: Few,
  extra: Few,
  gap: GapMs,
  delay: DelayMs,
  stay: DelayMs,
  interval: GapMs,
)
    with Bands = runtime(Settings {
      ..room_for(room),
      shortest_stay: stay * 1ms,
      checkpoint_interval: each(none, some(interval * 1ms)),
    }) {
  Seen.set_disk(Disk { delay: delay * 1ms })
  ticks_in_second = 1000.ceil_div(gap)
  ticks = ticks_in_second + 10
  running(
    () => for tick in 0..ticks {
      for device in 0..room + extra {
        expect Seen.numbers(device).size > tick - ticks_in_second
        dormant.send(Bands, device, :number(tick))
      }

      pause(gap * 1ms)
    }
  )

  for device in 0..room + extra { expect stored(device) == List.filled_by(ticks, tick => tick) }
  expect Seen.most_awake() <= room
}

type Job = turn | load | sleep
type Quick = Int where 0 <= it <= 600
type Pairs = Int where 1 <= it <= 50

// The rig has two threads of each kind, and each slow job takes a millisecond.
test "however many quick jobs came first, slow ones are shared out and count as they end" (
  job: Job,
  quick: Quick,
  pairs: Pairs,
) with Bands = runtime(roomy) {
  slow = 2 * pairs
  running(() => {
    for device in 0..slow + quick { dormant.send(Bands, device, :cancel(0)) }
    pause(100ms)
    Seen.set_disk(Disk { delay: 1ms })
    match job {
      :turn => for device in 0..slow { dormant.send(Bands, device, :number(1)) }
      :load => for device in 1..=slow { dormant.send(Bands, -device, :cancel(0)) }
      :sleep => pause(900ms)
    }

    pause(2ms)
    for pair in 1..=pairs {
      pause(1ms)
      status = Bands.status()
      expect 2 * pair <= if job is :sleep { status.counts.sleeps } else { slow - status.held_mail }
    }

    Seen.set_disk(Disk {})
  })
}

type Trouble = failed_load | failed_save | unreadable | too_large

// The crowd is sleepers if the trouble comes from a load, and otherwise the actors that are awake.
test "while a thread is stuck in a report of any kind, the others deliver all of the mail" (
  trouble: Trouble,
  quick: Quick,
) with Bands = runtime(roomy) {
  first = if trouble is :failed_load | :unreadable { 1000 } else { 0 }
  crowd = List.filled_by(quick + 1, index => first + index)
  Seen.delay_reports(1, 1h)
  running(() => {
    for device in 0..=quick { dormant.send(Bands, device, :cancel(0)) }
    pause(100ms)
    match trouble {
      :failed_load => Seen.set_disk(Disk { can_load: false })
      :failed_save => Seen.set_disk(Disk { can_save: false })
      :unreadable => expect Storage.save(first, 1, "junk") is :saved
      :too_large => dormant.send(Bands, first, :take_up(5000))
    }

    for _ in 0..2 {
      for device in crowd { dormant.send(Bands, device, :cancel(0)) }
      pause(5s)
      Seen.set_disk(Disk {})
    }

    expect not Seen.problems().is_empty() and Bands.status().held_mail == 0
  })
}

type Largest = Int where 1000 <= it <= 1 << 20
type Room = Int where 20 <= it <= 400
type Devices = Int where 1 <= it <= 300

// Each of the four threads needs room for the largest actor, so the cap has to be well above that.
test "nobody sleeps before bedtime while the actors take under half of the cap" (
  largest: Largest,
  room: Room,
  most_devices: Devices,
) {
  cap = room * (largest + dormant.bookkeeping_bytes)
  devices = min(most_devices, cap / 2 / (1000 + dormant.bookkeeping_bytes))
  with Bands = runtime(Settings { max_awake_bytes: cap, max_actor_bytes: largest }) {
    running(() => {
      // First half of them wake, then the rest while those run, and then all of them run.
      for count in [devices / 2, devices, devices] {
        for device in 0..count { dormant.send(Bands, device, :take_up(device)) }
        pause(100ms)
        expect Bands.status().awake == count and Storage.save.calls.is_empty()
      }
    })
  }
}

type Bulk = plain | setting | canceling

fn bulk_mail(bulk: Bulk, count: Size) -> Deque<(Int, Note)> {
  Deque.of(List.filled_by(count, name => match bulk {
    :plain => (7, Note.take_up(10))
    :setting => (7, Note.remind(name, 1h))
    :canceling => (7, Note.cancel(name))
  }))
}

// Work that grows with the square of `count` runs into the test's limit on steps.
test "a long turn of any kind ends quickly, however much mail came during it"
    with Bands = runtime(Settings { ..roomy, max_held_mail: 1_000_000 }) {
  count = 200_000
  (first, second) = (each(Bulk.all), each(Bulk.all))
  var before = bulk_mail(first, count)

  // These make the turn last for half a second.
  for number in 0..500 { before.push_back((7, :number(number))) }
  dormant.send_all(Bands, edit before)
  running(() => {
    var during = bulk_mail(second, count)
    pause(100ms)
    dormant.send_all(Bands, edit during)
    expect Bands.status().held_mail == 500 + 2 * count
    pause(1m)
    are_set = second is :setting or (first is :setting and second is :plain)
    expect Bands.status().held_mail == 0 and Bands.status().reminders == count * Int(are_set)
  })
}

test "slow loads are shared out among the loaders" with Bands = runtime(roomy) {
  Seen.set_disk(Disk { delay: 10ms })
  running(() => {
    for device in 0..40 { dormant.send(Bands, device, :number(1)) }
    pause(55ms)
    expect Bands.status().counts.wakes == 10
  })
}

test "slow turns are shared out among the workers, after many quick ones"
    with Bands = runtime(roomy) {
  running(() => {
    for device in 0..600 { dormant.send(Bands, device, :cancel(0)) }
    pause(100ms)

    // Each of these takes a millisecond.
    for device in 0..100 { dormant.send(Bands, device, :number(1)) }
    pause(55ms)
    expect Bands.status().held_mail == 0
  })
}

test "when the storage stops answering, actors whose saves haven't begun still get their mail"
    with Bands = runtime(roomy) {
  running(() => {
    for device in 0..600 { dormant.send(Bands, device, :cancel(0)) }
    pause(500ms)
    Seen.set_disk(Disk { delay: 1h })
    pause(1s)
    for device in 0..600 { dormant.send(Bands, device, :number(1)) }

    // By now each loader's first save has timed out.
    pause(35s)
    expect Bands.status().held_mail == 0 and Seen.problems().size == 2
    Seen.set_disk(Disk {})
  })
}

test "awake actors get their mail while failed saves are slowly reported"
    with Bands = runtime(roomy) {
  Seen.set_disk(Disk { can_save: false })
  Seen.delay_reports(600, 100ms)
  running(() => {
    for device in 0..600 { dormant.send(Bands, device, :cancel(0)) }
    pause(1100ms)
    expect not Seen.problems().is_empty()
    Seen.set_disk(Disk {})
    for device in 0..600 { dormant.send(Bands, device, :cancel(0)) }
    pause(10ms)
    expect Bands.status().held_mail == 0
  })
}
