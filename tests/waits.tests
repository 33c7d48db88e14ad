// How long mail waits while other devices stay busy. The claims only say that some job can start,
// and not that a given device's turn ever comes.

import dormant { Settings, Storage }
import sim
import ./rig { Band, Bands, Disk, Seen, Witness, pause, room_for, running, stored }

with Seen = Witness {}, Storage = dormant.memory_storage()

fn runtime(settings: Settings) -> dormant.Runtime<Band> {
  sim.set_max_delay(0ms)
  dormant.Runtime.new(settings)
}

type Few = Int where 1 <= it <= 3
type GapMs = Int where 10 <= it <= 60
type DelayMs = Int where 0 <= it <= 50

test "when more devices stream than fit in memory, each has its mail within a second" (
  room: Few,
  extra: Few,
  gap: GapMs,
  delay: DelayMs,
  stay: DelayMs,
) with Bands = runtime(Settings { ..room_for(room), shortest_stay: stay * 1ms }) {
  Seen.set_disk(Disk { delay: delay * 1ms })
  ticks_in_second = 1000.ceil_div(gap)
  ticks = ticks_in_second + 10
  running(
    () => for tick in 0..ticks {
      for device in 0..room + extra {
        expect Seen.numbers(device).size > tick - ticks_in_second
        dormant.send(Bands, device, :number(tick))
      }

      pause(gap * 1ms)
    }
  )

  for device in 0..room + extra { expect stored(device) == List.filled_by(ticks, tick => tick) }
  expect Seen.most_awake() <= room
}
