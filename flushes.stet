// Waiting until the messages that have been accepted can't be lost in a crash.

part of dormant

data Flush { number: Size, key: tasks.Notify }

// Mail that has left the scheduler in a problem, and the first flush that covers any of it.
data Handback { device: Int, first_flush: Int }

// Returns once every message that was accepted before this call has been handled and saved, or
// handed back in a `report` that has returned. Their actors have checkpoints for that, and stay
// awake. Loads and saves that have failed still wait for their retries.
//
// If that takes longer than `timeout`, it fails with the devices that it was waiting for, and
// nothing is dropped. Don't call it from a handler or from `report`, which it may be waiting for.
pub fn flush<A: Actor>(runtime: port Runtime<A>, timeout: Duration) fails NotFlushed uses tasks {
  Flush { number, key } = runtime.begin_flush()
  if key.wait_until(timeout, () => runtime.has_flushed(number)) { return }
  var devices = runtime.abandon_flush(number)
  devices.sort()
  devices.dedup()
  if not devices.is_empty() { fail NotFlushed { devices } }
}

internal fn Runtime.begin_flush(edit self) -> Flush uses tasks, Clock {
  now = @clock.now()
  begun = Flush { number: @scheduler.begin_flush(now), key: tasks.Notify.new() }
  @flushes.push_back(begun)
  @finish_flushes()
  @ring(now)
  begun
}

// A flush covers all that the earlier ones do, so they finish in order.
fn Runtime.finish_flushes(edit self) {
  while @flushes.first() is some(Flush { number, key }) and @is_flushed(number) {
    key.wake_all()
    @scheduler.finish_flush(number)
    @flushes.pop_front()
  }
}

fn Runtime.is_flushed(edit self, number: Size) -> Bool {
  @handbacks.all(handback => handback.first_flush > number) and @scheduler.is_flushed(number)
}

internal fn Runtime.has_flushed(self, number: Size) -> Bool {
  not @flushes.any(waiting => waiting.number == number)
}

// Returns the devices that the flush was waiting for, in any order and perhaps more than once.
internal fn Runtime.abandon_flush(edit self, number: Size) -> List<Int> uses tasks, Clock {
  @flushes.retain(waiting => waiting.number != number)
  unsaved = @scheduler.abandon_flush(number)
  @ring(@clock.now())
  unsaved
    + @handbacks.filter(handback => handback.first_flush <= number).map(handback => handback.device)
}

// A loader calls this once `report` has returned from a problem that had mail.
internal fn Runtime.finish_handback(edit self, handback: Handback) uses tasks {
  @handbacks.swap_remove(@handbacks.find(handback) else panic("a handback is finished once"))
  @finish_flushes()
}
