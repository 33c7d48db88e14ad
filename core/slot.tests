fn falling_asleep(state: Text) -> (Slot<Text, Int>, Text) {
  var slot = Slot<Text, Int>.new()
  slot.post(0)
  slot.start_load()
  slot.finish_load(state)
  (lent, _) = slot.start_turn()
  slot.give_back(lent)
  packed = slot.start_sleep()
  (slot, packed)
}

test "mail that comes during a load or a turn is held, in order" {
  var slot = Slot<Text, Int>.new()
  slot.post(1)
  slot.start_load()
  slot.post(2)
  slot.finish_load("band")
  (state, mail) = slot.start_turn()
  expect mail == [1, 2]
  slot.post(3)
  slot.give_back(state)
  expect slot.start_turn().1 == [3]
}

test "a quiet actor that begins a sleep either ends it, or is idle as it was" {
  sleeps = each(false, true)
  var (slot, state) = falling_asleep("band")
  if sleeps { slot.fall_asleep(state) } else { slot.give_back(state) }
  expect slot.phase == if sleeps { Phase.vacant } else { Phase.idle }
  expect sleeps or slot.state == "band"
}

test "mail that comes during a sleep is delivered after it, however the sleep ends" {
  var (slot, state) = falling_asleep("band")
  slot.post(1)
  slot.post(2)
  if each(false, true) {
    slot.fall_asleep(state)
    slot.start_load()
    slot.finish_load("band")
  } else {
    slot.give_back(state)
  }

  (kept, mail) = slot.start_turn()
  expect kept == "band" and mail == [1, 2]
}
