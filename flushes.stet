// Waiting until the messages that have been accepted can't be lost in a crash.

part of dormant

// Mail that has left the scheduler in a problem, and the first flush that covers any of it.
data Handback { device: Int, first_flush: Int }

// Returns once every message that was accepted before this call has been handled and saved, or
// handed back in a `report` that has returned. Their actors have checkpoints for that, and stay
// awake. Loads and saves that have failed still wait for their retries.
//
// If that takes longer than `timeout`, it fails with the devices that it was waiting for, and
// nothing is dropped. Don't call it from a handler or from `report`, which it may be waiting for.
pub fn flush<A: Actor>(runtime: port Runtime<A>, timeout: Duration) fails NotFlushed uses tasks {
  (number, key) = runtime.begin_flush()
  if key.wait_until(timeout, () => runtime.has_flushed(number)) { return }
  var devices = runtime.time_out_flush(number)
  devices.sort()
  devices.dedup()
  if not devices.is_empty() { fail NotFlushed { devices } }
}

// Returns the flush's number, and what its caller should wait on.
internal fn Runtime.begin_flush(edit self) -> (Size, tasks.Notify) uses tasks, Clock {
  now = @clock.now()
  (number, key) = (@scheduler.begin_flush(now), tasks.Notify.new())
  @flush_keys[number] = key
  @end_done_flushes()
  @ring(now)
  (number, key)
}

// Every flush ends here, whether it's done or has run out of time.
fn Runtime.end_flush(edit self, number: Size) {
  @scheduler.end_flush(number)
  if @flush_keys.swap_remove(number) is some(key) { key.wake_all() }
}

// A flush covers all that the earlier ones do, so they're done in order.
fn Runtime.end_done_flushes(edit self) {
  while @scheduler.oldest_flush() is some(number) and @is_flushed(number) { @end_flush(number) }
}

fn Runtime.is_flushed(edit self, number: Size) -> Bool {
  @handbacks.all(handback => handback.first_flush > number) and @scheduler.is_flushed(number)
}

internal fn Runtime.has_flushed(self, number: Size) -> Bool {
  not @scheduler.is_flush_waiting(number)
}

// Returns the devices that the flush was waiting for, in any order and perhaps more than once.
internal fn Runtime.time_out_flush(edit self, number: Size) -> List<Int> uses tasks, Clock {
  @end_flush(number)
  @scheduler.recall_set_aside()
  unsaved = @scheduler.unflushed_devices(number)
  @ring(@clock.now())
  unsaved
    + @handbacks.filter(handback => handback.first_flush <= number).map(handback => handback.device)
}

// A loader calls this once `report` has returned from a problem that had mail.
internal fn Runtime.finish_handback(edit self, handback: Handback) uses tasks {
  @handbacks.swap_remove(@handbacks.find(handback) else panic("a handback is finished once"))
  @end_done_flushes()
}
