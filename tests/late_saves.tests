// Saves that reach the storage after their run has crashed.

import dormant { Settings, Storage }
import ./fleet { Fate, Fleet, Sync, Watch, Watcher, ample, new_fleet, run, send, stored_steps }
import ./rig { pause }

with Watch = Watcher {}, Storage = dormant.memory_storage()

const checkpointed = Settings { ..ample, checkpoint_interval: 100ms }

// Leaves band 1 stored with 100 steps, and a save of 101 on its way.
fn crash_with_a_late_save(failed_tries: Size) {
  with Fleet = new_fleet(checkpointed) {
    run(4, 2, () => {
      send(1, Sync { steps: 100 })
      dormant.flush(Fleet, 5s)
      Watch.set_fates(List.filled(failed_tries, Fate.refused) + [Fate.late])
      send(1)
      while Watch.held_back().is_empty() { pause(10ms) }
    })
  }
}

test "a late save from before a crash doesn't undo flushed steps" {
  crash_with_a_late_save(each(0, 1, 4))
  with Fleet = new_fleet(checkpointed) {
    run(4, 2, () => {
      send(1, Sync { steps: 5000 })
      dormant.flush(Fleet, 5s)
      Watch.held_back()[0].land()
      _ = dormant.close(Fleet, 5s)
    })
  }

  expect stored_steps(1) == 5100
}

test "a late save that lands after the next run's load doesn't stop its flush" {
  crash_with_a_late_save(each(0, 1, 4, 20))
  with Fleet = new_fleet(checkpointed) {
    run(4, 2, () => {
      send(1, Sync { steps: 5000 })
      pause(1ms)
      Watch.held_back()[0].land()
      expect stored_steps(1) == 101
      dormant.flush(Fleet, 5s)
    })
  }

  expect stored_steps(1) == 5100
}
