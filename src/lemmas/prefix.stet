// Why a run of marks and copies from one scan affects just the names that it's meant to.
part of catalog

spec fn are_in_order(entries: [Entry]) -> Bool {
  every later in 0..entries.size {
    every earlier in 0..later { entries[earlier].at < entries[later].at }
  }
}

proof fn entries_are_in_order(files: Catalog) {
  claim every later in 0..files.entries.size {
    every earlier in 0..later { files.entries[earlier].at < files.entries[later].at }
  }
}

proof fn filter_keeps_order(entries: [Entry], is_kept: fn(Entry) -> Bool) {
  require are_in_order(entries)
  decreases entries.size

  claim are_in_order(entries.filter(is_kept))

  if entries.size > 0 { filter_keeps_order(entries[..entries.size - 1], is_kept) }
}

proof fn picks_are_in_order(files: Catalog, prefix: [u8]) {
  claim are_in_order(files.entries.filter(entry => files.is_to_restore(entry, prefix)))

  entries_are_in_order(files)
  filter_keeps_order(files.entries, entry => files.is_to_restore(entry, prefix))
}
