// The terms that the scheduler's claims are written in. Nothing here is compiled.

part of scheduler

spec fn Scheduler.phase_at(self, id: u32) -> Phase {
  if id < @entries.size { @entries[id].slot.phase } else { :vacant }
}
