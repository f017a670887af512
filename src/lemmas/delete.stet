// Why a deletion takes no other name's file unreported.
part of catalog

proof fn counts_without(entries: [Entry], entry: Entry, name: [u8]) {
  require every other in entries { other.at != entry.at or other == entry }
  decreases entries.size

  spec others = entries.filter(other => other.at != entry.at)
  claim live_count(others, name)
    == live_count(entries, name)
      - if entry.is_live_as(name) { entries.count(other => other.at == entry.at) } else { 0 }

  if entries.size > 0 { counts_without(entries[..entries.size - 1], entry, name) }
}

proof fn address_is_unique(entries: [Entry], entry: Entry) {
  require are_in_order(entries)
  decreases entries.size

  claim entries.count(other => other.at == entry.at) <= 1

  if entries.size > 0 { address_is_unique(entries[..entries.size - 1], entry) }
}

// If the other entries have no pair that passes for a cut replace, deleting this one makes none.
proof fn deletion_spares_others(files: Catalog, entry: Entry, was: [u8], now: [u8]) {
  spec others = files.entries.filter(other => other.at != entry.at)

  require files.is_scan_of(was), files.entries.has(entry), entry.is_live()
  require files.has_deleted(entry, was, now)
  require every name: List<u8> { not is_lone_pair(others, name, was) }

  claim versions.only_differ_in(was, now, entry.name)

  start = files.settled_for(entry.name, was)
  settling_keeps_versions(was)
  settling_keeps_entry(files, was, entry)
  superseded_has_its_name(files, was, entry)
  next_mark_toggles(entry, start, now)
  unfold entry.is_toggled(start, now)
  entries_are_in_order(files)
  address_is_unique(files.entries, entry)
  prove every name: List<u8> {
    live_count(others, name) == versions.live_versions(was, name).size - Int(name == entry.name)
  } by {
    scan_shows_live_versions(files, was, name)
    counts_without(files.entries, entry, name)
  }

  prove every name: List<u8> {
    name == entry.name or versions.live_versions(now, name) == versions.live_versions(was, name)
  } by {
    scan_shows_live_versions(files, was, name)
    if files.superseded is none { unfold is_lone_pair(others, name, was) }
  }
}
