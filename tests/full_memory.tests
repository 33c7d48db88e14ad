// What a failed save or a bad band costs the other bands, when memory is full.

import dormant { Settings, Storage }
import tasks
import ./fleet {
  Conditions, Fleet, Sync, Watch, Watcher, ample, new_fleet, run, send, sync_in_order,
}
import ./rig { pause }

with Watch = Watcher {}, Storage = dormant.memory_storage()

const room_for_a_thousand = Settings { ..ample, max_awake_bytes: 1_000_000, max_actor_bytes: 744 }

// Has saves fail for 20 ms, while band 1,001 needs room.
fn fill_and_fail(new_cap: Size? = none) {
  sync_in_order(1, 1000)
  Watch.set_conditions(Conditions { can_save: false })
  send(1001)
  pause(20ms)
  if new_cap is some(cap) { Fleet.set_cap(cap) }
  Watch.set_conditions(Conditions {})
  pause(1s)
  expect Watch.seen().messages.has(1001)
}

test "after a brief outage in full memory, one band sleeps to make room for one"
    with Fleet = new_fleet(room_for_a_thousand) {
  run(4, 2, () => {
    fill_and_fail()
    expect Fleet.status().awake == 1000 and Fleet.status().counts.sleeps == 1
  })
}

test "none sleeps if the cap is raised before the outage ends"
    with Fleet = new_fleet(room_for_a_thousand) {
  run(4, 2, () => {
    fill_and_fail(new_cap: 100_000_000)
    expect Fleet.status().counts.sleeps == 0
  })
}

test "a flush doesn't wait for the later mail of a band that got its bedtime back"
    with Fleet =
      new_fleet(Settings { ..room_for_a_thousand, checkpoint_interval: each(none, some(1m)) }) {
  run(4, 2, () => {
    fill_and_fail()
    send(500, Sync { handling_time: 50ms })
    _ = tasks.all(
      () => expect dormant.flush(Fleet, 1s) succeeds,
      () => {
        pause(10ms)
        expect send(500, Sync { handling_time: 3s }) succeeds
      },
    )
  })
}
