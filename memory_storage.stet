// A Storage that keeps sleepers in memory, with no allocation for each.
//
// Records of the same size lie end to end on a shelf. When one leaves, the shelf's last record
// fills the gap, so there are no holes however the actors grow and shrink.

part of dormant

// A device's number picks its stripe. This is prime, so that ids with a round step still spread.
const stripe_count = 61

// A record is the device, the version and then the bytes.
const version_offset = 8
const bytes_offset = 16

type Place { record_size: u32, index: u32 }

// `longest` is the most that `records` has held since it last gave memory back.
type Shelf { records: List<u8> = [], longest: Size = 0 }

// One stripe of the storage, with its own lock.
pub locked type MemoryStorage { places: Map<Int, Place> = Map(), shelves: Map<u32, Shelf> = Map() }

// Returns an empty storage, for `with Storage = dormant.memory_storage() { … }`.
pub fn memory_storage() -> List<MemoryStorage> {
  List.filled_by(stripe_count, _ => MemoryStorage {})
}

pub MemoryStorage is Storage {
  fn load(self, device: Int) -> Storage.load {
    place = @places.get(device) else return :missing
    record = @shelves[place.record_size].record(place)
    :found(version_in(record), copy record[bytes_offset..])
  }

  fn save(edit self, device: Int, version: Int, bytes: [u8]) -> Storage.save {
    record_size = u32.of(bytes_offset + bytes.size)
      else return :unavailable("memory storage holds up to 4 GiB for a device")

    if @places.get(device) is some(place) {
      edit record = @shelves[place.record_size].record(place)
      if version <= version_in(record) { return :outdated }
      if place.record_size == record_size {
        record.store_le64(version_offset, u64.wrap(version))
        record[bytes_offset..].copy_from(bytes)
        return :saved
      }

      @remove(place)
    }

    edit shelf = @shelves.get_or_insert(record_size, Shelf {})
    @places[device] = Place { record_size, index: u32(shelf.records.size / record_size) }
    shelf.records.put_le_i64(device)
    shelf.records.put_le_i64(version)
    shelf.records.extend(bytes)
    shelf.longest = max(shelf.longest, shelf.records.size)
    :saved
  }
}

fn Shelf.record(self, place: Place) -> edit [u8] {
  start = Int(place.index) * place.record_size
  @records[start..start + place.record_size]
}

fn version_in(record: [u8]) -> Int { Int.wrap(record.load_le64(version_offset)) }

// Takes a record off its shelf. The caller gives its device a new place.
fn MemoryStorage.remove(edit self, place: Place) {
  edit shelf = @shelves[place.record_size]
  gap = Int(place.index) * place.record_size
  last = shelf.records.size - place.record_size
  @places[Int.wrap(shelf.records.load_le64(last))] = place
  shelf.records.copy_items(last, gap, place.record_size)
  shelf.records.truncate(last)
  if shelf.records.is_empty() {
    @shelves.swap_remove(place.record_size)
  } else if shelf.records.size < shelf.longest / 2 {
    shelf.records.shrink_to_fit()
    shelf.longest = shelf.records.size
  }
}
