// Records of the same size lie end to end on a shelf. When one leaves, the shelf's last record
// fills the gap, so there are no holes however the actors grow and shrink.

// A record is the device, the version and then the bytes.
const version_offset = 8
pub const header_size = 16

// What a record stands for.
pub data Item { device: Int, version: Int, bytes: List<u8> }

pub type Shelf {
  pub readonly record_size: u32,
  pub readonly items: ProofOnly<List<Item>> = proof_only([]),
  records: List<u8> = [],
  // The most that `records` has held since it last gave memory back.
  longest: Size = 0,
} where record_size >= header_size
  claim @records.size == start_of(@items.size, @record_size)
  claim every index, item in @items {
    holds(@records, start_of(index, @record_size), @record_size, item)
  }

pub fn Shelf.new(record_size: u32) -> Shelf {
  require record_size >= header_size
  claim result.record_size == record_size and result.items.is_empty()

  Shelf { record_size }
}

pub fn Shelf.count(self) -> Size {
  claim result == @items.size

  @records.size / @record_size
}

pub fn Shelf.version(self, index: u32) -> Int {
  claim index < @items.size and result == @items[index].version

  number_at(@records, @start(index) + version_offset)
}

pub fn Shelf.bytes(self, index: u32) -> [u8] {
  claim index < @items.size and result == @items[index].bytes

  start = @start(index)
  @records[start + header_size..start + @record_size]
}

pub fn Shelf.push(edit self, device: Int, version: Int, bytes: [u8]) {
  require header_size + bytes.size == @record_size
  claim @items == old @items + [Item { device, version, bytes }]

  @records.put_le_i64(device)
  @records.put_le_i64(version)
  @records.extend(bytes)
  @longest = max(@longest, @records.size)
  @items = proof_only(@items + [Item { device, version, bytes }])
}

pub fn Shelf.overwrite(edit self, index: u32, version: Int, bytes: [u8]) {
  require header_size + bytes.size == @record_size
  claim index < old @items.size
    and @items == (old @items).with_item_at(index, Item { ..(old @items)[index], version, bytes })

  start = @start(index)
  proof records_are_apart(index, @items.size, @record_size)
  @records.store_le64(start + version_offset, u64.wrap(version))
  @records[start + header_size..start + @record_size].copy_from(bytes)
  @items = proof_only(@items.with_item_at(index, Item { ..@items[index], version, bytes }))
}

// Removes a record, and returns the device of the last one, which has taken its place.
pub fn Shelf.swap_remove(edit self, index: u32) -> Int {
  claim index < old @items.size
    and @items == (old @items).swap_removed(index)
    and result == (old @items)[@items.size].device

  gap = @start(index)
  last = @records.size - @record_size
  proof records_are_apart(index, @items.size, @record_size)
  moved = number_at(@records, last)
  @records.copy_items(last, gap, @record_size)
  @records.truncate(last)
  @items = proof_only(@items.swap_removed(index))
  if @records.size < @longest / 2 {
    @records.shrink_to_fit()
    @longest = @records.size
  }

  moved
}

fn Shelf.start(self, index: u32) -> Size {
  require Int(index) * @record_size < @records.size
  claim index < @items.size and result == start_of(index, @record_size)

  Int(index) * @record_size
}

fn number_at(records: [u8], at: Int) -> Int { Int.wrap(records.load_le64(at)) }

// The rest is only for proofs.

spec fn start_of(index: Int, size: Int) -> Int {
  opaque
  index * size
}

spec fn holds(records: [u8], start: Int, size: Int, item: Item) -> Bool {
  0 <= start
    and size >= header_size
    and start + size <= records.size
    and Int.wrap(records.load_le64(start)) == item.device
    and Int.wrap(records.load_le64(start + version_offset)) == item.version
    and records[start + header_size..start + size] == item.bytes
}

proof fn records_are_apart(index: Int, count: Int, size: Int) {
  require size >= 0
  claim every other in 0..index { start_of(other, size) + size <= start_of(index, size) }
  claim every other in index + 1..count { start_of(index, size) + size <= start_of(other, size) }
}
