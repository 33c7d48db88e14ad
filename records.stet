// What a sleeper's record holds, and how it gets to and from the storage. None of this runs the
// caller's actor, whose calls a proof couldn't follow.

part of dormant

// The last byte of every saved actor, in case the layout has to change.
const layout: u8 = 1
const trailer_size = rhythm.packed_size + 1

const last_version = Int.max_value() - 1

const no_answer = "the storage gave no answer"
const out_of_versions = "no later version could be saved"

// The version of the latest save that was tried, and whether the storage said that it was saved.
type Version { number: Int, was_saved: ProofOnly<Bool> = proof_only(false) }

// `packed` is what the actor's `pack` wrote.
type Record { version: Int, packed: List<u8>, rhythm: Rhythm }

type Fetched = found(Record) | missing | unavailable(Text) | unreadable(Text)

fn fetch(device: Int) -> Fetched {
  claim Storage.load.calls.size == 1
  claim before Storage.load(asked) { asked == device }
  claim (result is :missing) == (Storage.load returned :missing)
  claim if result is :found(_) | :unreadable(_) { Storage.load returned :found(_, _) }

  // Whatever `store` saved comes back as it was.
  claim every Storage.load(_) returned answer {
    if answer is :found(version, bytes)
        and version <= last_version
        and split_trailer(bytes) is some((packed, known)) {
      result is :found(record)
        and record.version == version
        and record.packed == packed
        and record.rhythm == known
    }
  }

  match take Storage.load(device) {
    :found(version, bytes) => read_record(version, bytes)
    :missing => :missing
    :unavailable(reason) => :unavailable(reason)

    // An answer that was cut short may be part of the bytes, or a `:missing` that isn't true.
    :timed_out | :canceled | :malformed | :cut_short(_) => :unavailable(no_answer)
  }
}

fn read_record(version: Int, take bytes: List<u8>) -> Fetched {
  (_, known) =
    split_trailer(bytes) else return :unreadable("these aren't the bytes of a sleeping actor")
  if version > last_version { return :unreadable(out_of_versions) }
  bytes.truncate(bytes.size - trailer_size)
  :found(Record { version, packed: bytes, rhythm: known })
}

// Saves the packed actor that's in `buffer`, and returns the reason if that fails.
fn store(device: Int, edit version: Version, edit buffer: List<u8>, learned: Rhythm) -> Text? {
  claim Storage.save.calls.size == Int(old version.number < last_version)
  claim before Storage.save(owner, number, bytes) {
    owner == device
      and number == old version.number + 1
      and number <= last_version
      and split_trailer(bytes) is some((packed, known))
      and packed == old buffer
      and known == learned
  }

  // A save that seems to fail may still land, so its version is never used again.
  claim version.number == old version.number + Storage.save.calls.size
  claim (result is none) == (Storage.save returned :saved)
  claim if version.number > old version.number {
    version.was_saved == (Storage.save returned :saved)
  }

  if version.number >= last_version { return out_of_versions }
  add_trailer(edit buffer, learned)
  answer = Storage.save(device, version.number + 1, buffer)
  version = Version { number: version.number + 1, was_saved: proof_only(answer is :saved) }
  match take answer {
    :saved => none
    :outdated => "the storage has a later version"
    :unavailable(reason) => reason
    :timed_out | :canceled | :malformed | :cut_short(_) => no_answer
  }
}

// The runtime's part comes last, so that `pack` can do what it likes with the list.
fn add_trailer(edit bytes: List<u8>, learned: Rhythm) {
  claim split_trailer(bytes) is some((packed, known)) and packed == old bytes and known == learned

  learned.pack(edit bytes)
  bytes.push(layout)
}

// Returns what the actor's `pack` wrote, and its rhythm.
fn split_trailer(bytes: [u8]) -> ([u8], Rhythm)? {
  end = bytes.size - trailer_size
  if end < 0 or bytes.last() != layout { return none }
  (bytes[..end], try Rhythm.unpack(bytes[end..]))
}
