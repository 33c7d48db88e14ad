// A Storage that keeps sleepers in memory, with no allocation for each.

part of dormant

// A device's number picks its stripe. This is prime, so that ids with a round step still spread.
const stripe_count = 61

type Place { record_size: u32, index: u32 }

// One stripe of the storage, with its own lock.
pub locked type MemoryStorage { places: Map<Int, Place> = Map(), shelves: Map<u32, Shelf> = Map() }
  // Each device's place has its own record, and each record is at its device's place.
  claim every device: Int {
    if @places.get(device) is some(place) {
      @shelves.get(place.record_size) is some(shelf)
        and place.index < shelf.items.size
        and shelf.items[place.index].device == device
    }
  }
  claim every size: u32 {
    if @shelves.get(size) is some(shelf) {
      shelf.record_size == size and every index, item in shelf.items {
        @places.get(item.device) is some(place)
          and place.record_size == size
          and place.index == index
      }
    }
  }

// What the stripe has for a device.
spec fn MemoryStorage.item(self, device: Int) -> Item? {
  place = try @places.get(device)
  (try @shelves.get(place.record_size)).items.get(place.index)
}

// Returns an empty storage, for `with Storage = dormant.memory_storage() { … }`.
pub fn memory_storage() -> List<MemoryStorage> {
  List.filled_by(stripe_count, _ => MemoryStorage {})
}

pub MemoryStorage is Storage {
  fn load(self, device: Int) -> Storage.load {
    claim if @item(device) is some(item) {
      result is :found(version, bytes) and version == item.version and bytes == item.bytes
    } else {
      result is :missing
    }

    place = @places.get(device) else return :missing
    shelf = @shelves[place.record_size]
    :found(shelf.version(place.index), copy shelf.bytes(place.index))
  }

  fn save(edit self, device: Int, version: Int, bytes: [u8]) -> Storage.save {
    spec is_newer = not ((old self).item(device) is some(kept) and kept.version >= version)

    claim (result is :saved) == (is_newer and header_size + bytes.size < 1 << 32)
    claim if result is :saved { @item(device) == Item { device, version, bytes } }
    claim every other: Int {
      (other == device and result is :saved) or @item(other) == (old self).item(other)
    }

    record_size = u32.of(header_size + bytes.size)
      else return :unavailable("memory storage holds up to 4 GiB for a device")

    if @places.get(device) is some(place) {
      edit current = @shelves[place.record_size]
      if version <= current.version(place.index) { return :outdated }
      if place.record_size == record_size {
        current.overwrite(place.index, version, bytes)
        return :saved
      }

      moved = current.swap_remove(place.index)
      @places[moved] = place
      if current.count() == 0 { @shelves.swap_remove(place.record_size) }
    }

    edit shelf = @shelves.get_or_insert(record_size, Shelf.new(record_size))
    @places[device] = Place { record_size, index: u32(shelf.count()) }
    shelf.push(device, version, bytes)
    :saved
  }
}
