// What a sleeper's record holds, and how it gets to and from the storage. None of this runs the
// caller's actor, whose calls a proof couldn't follow.

part of dormant

// A record has what the actor packed, its rhythm, and then one of these bytes. With the second, its
// reminders and their count come before the rhythm. That's only used if it has some.
const layout: u8 = 1
const layout_with_reminders: u8 = 2
const trailer_size = rhythm.packed_size + 1
const count_size = 8

const last_version = Int.max_value() - 1

const no_answer = "the storage gave no answer"
const out_of_versions = "no later version could be saved"

// A save only ever carries the version after one that the storage is known to have. So none that's
// still on its way, from any run, is more than one ahead, and a save that works outdates them all.
type Version {
  number: Int,
  // Whether a try with the next number failed, and so may have landed or may yet.
  is_next_in_doubt: Bool = false,
  // Whether the storage said that the latest try was saved.
  was_saved: ProofOnly<Bool> = proof_only(false),
}

// `packed` is what the actor's `pack` wrote.
type Record { version: Int, packed: List<u8>, rhythm: Rhythm, reminders: List<StoredReminder> }

type Fetched = found(Record) | missing | unavailable(Text) | unreadable(Text)

fn fetch(device: Int) -> Fetched {
  claim Storage.load.calls.size == 1
  claim before Storage.load(asked) { asked == device }
  claim (result is :missing) == (Storage.load returned :missing)
  claim if result is :found(_) | :unreadable(_) { Storage.load returned :found(_, _) }

  // Whatever `store` saved comes back as it was.
  claim every Storage.load(_) returned answer {
    if answer is :found(version, bytes)
        and version <= last_version
        and split_trailer(bytes) is some((packed, known, owed)) {
      result is :found(record)
        and record.version == version
        and record.packed == packed
        and record.rhythm == known
        and record.reminders == owed
    }
  }

  match take Storage.load(device) {
    :found(version, bytes) => read_record(version, bytes)
    :missing => :missing
    :unavailable(reason) => :unavailable(reason)

    // An answer that was cut short may be part of the bytes, or a `:missing` that isn't true.
    :timed_out | :canceled | :malformed | :cut_short(_) => :unavailable(no_answer)
  }
}

fn read_record(version: Int, take bytes: List<u8>) -> Fetched {
  (packed, known, owed) =
    split_trailer(bytes) else return :unreadable("these aren't the bytes of a sleeping actor")
  if version > last_version { return :unreadable(out_of_versions) }
  end = packed.size
  bytes.truncate(end)
  :found(Record { version, packed: bytes, rhythm: known, reminders: owed })
}

// Saves the packed actor that's in `buffer`, and returns the reason if that fails.
fn store(
  device: Int,
  edit version: Version,
  edit buffer: List<u8>,
  learned: Rhythm,
  owed: [StoredReminder],
) -> Text? {
  claim (Storage.save called) == (old version.number < last_version)
  claim Storage.save.calls.size <= 1 + Int(old version.is_next_in_doubt)
  claim before Storage.save(owner, number, bytes) {
    owner == device
      and number == old version.number + 1 + Int(Storage.save returned :outdated)
      and number <= last_version
      and split_trailer(bytes) is some((packed, known, kept))
      and packed == old buffer
      and known == learned
      and kept == owed
  }

  // The version only moves on to one that the storage says that it has.
  claim version.number
    == old version.number + Storage.save.calls.count(call => call.result is :saved | :outdated)
  claim (result is none) == (Storage.save returned :saved)
  claim if version.number > old version.number {
    version.was_saved == (Storage.save returned :saved)
  }

  if version.number >= last_version { return out_of_versions }
  add_trailer(edit buffer, learned, owed)
  was_in_doubt = version.is_next_in_doubt
  var answer = version.save_next(device, buffer)

  // An earlier try landed after all, which is no reason for this one to fail.
  if answer is :outdated and was_in_doubt and version.number < last_version {
    answer = version.save_next(device, buffer)
  }

  match take answer {
    :saved => none
    :outdated => "the storage has a later version"
    :unavailable(reason) => reason
    :timed_out | :canceled | :malformed | :cut_short(_) => no_answer
  }
}

fn Version.save_next(edit self, device: Int, bytes: [u8]) -> Storage.save {
  answer = Storage.save(device, @number + 1, bytes)
  @is_next_in_doubt = answer is not (:saved | :outdated)
  if not @is_next_in_doubt { @number += 1 }
  @was_saved = proof_only(answer is :saved)
  answer
}

// The runtime's part comes last, so that `pack` can do what it likes with the list.
fn add_trailer(edit bytes: List<u8>, learned: Rhythm, owed: [StoredReminder]) {
  claim split_trailer(bytes) is some((packed, known, kept))
    and packed == old bytes
    and known == learned
    and kept == owed

  if not owed.is_empty() {
    stored.pack(owed, edit bytes)
    bytes.put_le_i64(owed.size)
  }

  learned.pack(edit bytes)
  bytes.push(if owed.is_empty() { layout } else { layout_with_reminders })
}

// Returns what the actor's `pack` wrote, its rhythm and its reminders.
fn split_trailer(bytes: [u8]) -> ([u8], Rhythm, List<StoredReminder>)? {
  end = bytes.size - trailer_size
  if end < 0 { return none }
  known = try Rhythm.unpack(bytes[end..])
  if bytes.last() == layout { return (bytes[..end], known, []) }
  if bytes.last() != layout_with_reminders { return none }
  count_start = end - count_size
  count = try Size.of(try bytes.le64(count_start))
  start = count_start - count * stored.packed_size
  if start < 0 { return none }
  (bytes[..start], known, try stored.unpack(bytes[start..count_start]))
}
