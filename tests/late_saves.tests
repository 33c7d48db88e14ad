// Saves that reach the storage after their run has crashed.

import dormant { Settings, Storage }
import random
import ./rig { Fate, Seen, Witness, pause, runtime }
import ./rig_fleet { Fleet, Sync, ample, run, send, stored_steps }

with Seen = Witness {}, Storage = dormant.memory_storage()

const checkpointed = Settings { ..ample, checkpoint_interval: 100ms }

// Leaves band 1 stored with 100 steps, and a save of 101 on its way.
fn crash_with_a_late_save(failed_tries: Size) {
  with Fleet = runtime(checkpointed) {
    run(4, 2, () => {
      send(1, Sync { steps: 100 })
      dormant.flush(Fleet, 5s)
      Seen.set_fates(List.filled(failed_tries, Fate.refused) + [Fate.late])
      send(1)
      while Seen.held_back().is_empty() { pause(10ms) }
    })
  }
}

test "a late save from before a crash doesn't undo flushed steps" {
  crash_with_a_late_save(each(0, 1, 4))
  with Fleet = runtime(checkpointed) {
    run(4, 2, () => {
      send(1, Sync { steps: 5000 })
      dormant.flush(Fleet, 5s)
      Seen.held_back()[0].land()
      _ = dormant.close(Fleet, 5s)
    })
  }

  expect stored_steps(1) == 5100
}

test "a late save that lands after the next run's load doesn't stop its flush" {
  crash_with_a_late_save(each(0, 1, 4, 20))
  with Fleet = runtime(checkpointed) {
    run(4, 2, () => {
      send(1, Sync { steps: 5000 })
      pause(1ms)
      Seen.held_back()[0].land()
      expect stored_steps(1) == 101
      dormant.flush(Fleet, 5s)
    })
  }

  expect stored_steps(1) == 5100
}

// Sends, flushes and sleeps while saves fail or land late, and then crashes. `flushed` is what band
// 1 had at the latest flush that worked, and the result is the same after this run.
fn run_at_random(seed: u32, steps: Int, flushed: Int) -> Int {
  var rng = random.new(seed), safe = flushed
  Seen.set_fates(List.filled_by(rng.below(8), _ => Fate.all[rng.below(Fate.all.size)]))
  for _ in 0..rng.below(12) {
    match rng.below(4) {
      0 => pause(rng.below(600) * 1ms)
      1 => if rng.choice(Seen.held_back()) is some(save) { save.land() }
      else => {
        send(1, Sync { steps })
        dormant.flush(Fleet, rng.below(200) * 1ms) catch _ { continue }
        safe = stored_steps(1)
        expect safe >= flushed + steps
      }
    }

    expect stored_steps(1) >= safe
  }

  safe
}

test "no save from any earlier try or run takes away what a flush covered" (seed: u32) {
  settings = Settings { ..each(ample, checkpointed), shortest_stay: 300ms, longest_stay: 300ms }
  var rng = random.new(seed), flushed = 0
  for number in 0..8 {
    // One message outweighs all of the earlier runs', so an earlier save has fewer steps.
    (steps, run_seed, before) = (100.pow(number), u32(rng.below(1 << 32)), flushed)
    with Fleet = runtime(settings) {
      flushed = run(1, 2, () => run_at_random(run_seed, steps, before))
    }
  }

  for save in Seen.held_back() {
    save.land()
    expect stored_steps(1) >= flushed
  }
}
