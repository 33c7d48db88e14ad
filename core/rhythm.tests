const stays = Stays { shortest: 1s, longest: 60s }

// Returns a rhythm that has seen these gaps, and the time of its last message.
fn after_gaps(gaps: [Duration]) -> (Rhythm, Moment) {
  var rhythm = Rhythm.new(), now = Moment.epoch()
  rhythm.observe(now, stays)
  for gap in gaps {
    now += gap
    rhythm.observe(now, stays)
  }

  (rhythm, now)
}

fn stay_after(gaps: [Duration]) -> Duration {
  (rhythm, now) = after_gaps(gaps)
  rhythm.bedtime(now, stays) - now
}

test "a device that's new, or that seldom syncs, gets the shortest stay" {
  expect stay_after([]) == 1s
  expect stay_after([1h, 1h, 1h]) == 1s
  expect stay_after([24h * 1000]) == 1s
}

test "a steady device stays up for its next sync, and not much longer" {
  gap = each(1001ms, 5s, 20s, 55s)
  expect gap < stay_after([gap]) <= gap * 3 / 2
  expect gap < stay_after(List.filled(20, gap)) <= gap * 3 / 2
}

test "a device that syncs in pairs stays up between the two, and not for the hour after" {
  expect 3s < stay_after([3s, 1h, 3s, 1h, 3s, 1h]) < 5s
}

test "one odd gap doesn't change the stay" {
  expect stay_after([2s, 2s, 2s, 2s, 2s, 2s, 2s, 1h]) == stay_after([2s])
  expect stay_after([1h, 1h, 1h, 1h, 1h, 1h, 1h, 50s]) == 1s
}

test "a burst of messages counts as one sync" {
  expect stay_after([10s].list() + List.filled(100, 5ms)) == stay_after([10s])
}

test "an old habit is forgotten after eight syncs" {
  expect stay_after(List.filled(50, 5s) + List.filled(8, 1h)) == 1s
}

test "a reminder doesn't restart the stay" {
  (rhythm, last) = after_gaps([20s])
  expect rhythm.bedtime(last + 5s, stays) == rhythm.bedtime(last, stays)
  expect rhythm.bedtime(last + 1h, stays) == last + 1h + 1s
}

test "a clock that was set back neither teaches a gap nor keeps an actor up" {
  (rhythm, last) = after_gaps([20s])
  expect rhythm.bedtime(last - 24h, stays) - (last - 24h) == stay_after([20s])
  expect stay_after([20s, -24h]) == stay_after([20s])
}

test "each gap gets the smallest code that covers it" {
  for code in 1..255 {
    gap = gap_for(u8(code))
    expect code_for(gap) == u8(code) and code_for(gap + 1us) == u8(code + 1)
  }
}

test "a rhythm reads back as it was packed" (rhythm: Rhythm) {
  var bytes = List<u8>()
  rhythm.pack(edit bytes)
  expect bytes.size == packed_size and Rhythm.unpack(bytes) == rhythm
  expect Rhythm.unpack(bytes[..packed_size - 1]) is none
}
