import random

test "memory storage agrees with a map" (seed: u32) {
  // These devices all share a stripe.
  devices = [0, 61, 122, 183, 244, Int.min_value()]
  var rng = random.new(seed), model = Map<Int, (Int, List<u8>)>()
  with Storage = memory_storage() {
    for step in 0..60 {
      device = devices[rng.below(devices.size)]
      version = step - rng.below(8)
      bytes = rng.bytes(rng.below(3))
      if model.get(device) is some((kept, _)) and kept >= version {
        expect Storage.save(device, version, bytes) is :outdated
      } else {
        expect Storage.save(device, version, bytes) is :saved
        model[device] = (version, bytes)
      }

      for other in devices {
        answer = Storage.load(other)
        if model.get(other) is some((kept, contents)) {
          expect answer == :found(kept, contents)
        } else {
          expect answer is :missing
        }
      }
    }
  }
}

test "actors that grow leave no holes in memory storage" {
  var stripe = MemoryStorage {}
  with Storage = edit stripe {
    for size in 0..20 {
      for device in 0..50 {
        expect Storage.save(device, size, List.filled(size, u8(7))) is :saved
      }
    }
  }

  expect stripe.shelves.map((_, shelf) => shelf.records.size) == [50 * (16 + 19)]
}
