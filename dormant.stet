// Gives each of millions of devices an actor, which is woken when a message arrives and packed
// back into bytes when it goes quiet. README.md has a whole program.

pub module

part memory_storage

// Where sleeping actors' bytes are kept. Use `memory_storage()`, or provide your own.
//
// Loaders call it from several threads at once, each for a different device. Only one runtime may
// use a storage at a time.
pub port Storage {
  // Returns the version and the bytes that were last saved. Only answer `:missing` for a device
  // that was never saved, since it gets a new actor. After `:unavailable`, the load is tried again.
  load(device: Int) within 30s -> found(Int, List<u8>) | missing | unavailable(Text)

  // Replaces a device's bytes, in full or not at all. If it already has this version or a later
  // one, leave them and answer `:outdated`. That stops a save that timed out, and lands late, from
  // undoing a newer one.
  save(device: Int, version: Int, bytes: [u8]) keeps within 30s
    -> saved | outdated | unavailable(Text)
}
