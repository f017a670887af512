// Why one version counts as live after each operation of a replace.
part of catalog

// A replace of this file, which is the only live one of its name, can start on these cells.
spec fn Catalog.can_start(self, outgoing: Entry, cells: [u8]) -> Bool {
  @is_scan_of(cells)
    and @entries.has(outgoing)
    and outgoing.is_live()
    and versions.can_replace(cells, outgoing.name)
    and versions.live_versions(cells, outgoing.name) == [outgoing.version_in(cells)]
}

// Both versions of a replace are marked live.
spec fn is_halfway(was: [u8], now: [u8], outgoing: Entry, new: versions.Version) -> Bool {
  opaque

  outgoing.is_live_as(new.name)
    and outgoing.is_file_of(now)
    and versions.can_replace(was, new.name)
    and versions.live_versions(was, new.name) == [outgoing.version_in(now)]
    and not new.has_damaged_name()
    and (versions.are_marked(was, now, new.name, [outgoing.version_in(now), new])
      or versions.are_marked(was, now, new.name, [new, outgoing.version_in(now)]))
}

// One of them counts until the old one is marked, and then the new one does.
proof fn last_mark_ends_replace(was: [u8], halfway: [u8], outgoing: Entry, new: versions.Version) {
  require is_halfway(was, halfway, outgoing, new)

  claim outgoing.is_file_of(halfway)
  claim versions.are_kept(was, halfway) or versions.have_only(was, halfway, new)
  claim every now: List<u8> {
    if outgoing.is_toggled(halfway, now) { versions.have_only(was, now, new) }
  } by {
    // Whichever came first on the flash, taking away the old version leaves the new.
    prove versions.marked_live(now, 0, new.name) == [new]
  }

  versions.one_version_counts(was, halfway, outgoing.version_in(halfway), new)
}

proof fn copy_gets_halfway(files: Catalog, outgoing: Entry, was: [u8], now: [u8], contents: [u8]) {
  spec name = outgoing.name

  require files.can_start(outgoing, was), layout.is_clean(was), contents.size <= flash.max_capacity

  spec start = versions.settled(was)
  spec new = versions.new_version(name, contents)
  claim if layout.has_gained(start, now, []) { versions.are_kept(was, now) }
  claim if layout.has_gained(start, now, [live_file_bytes(name, contents)]) {
    versions.have_only(was, now, new)
      and if now.size == start.size and every at in 0..files.end { now[at] == start[at] } {
        is_halfway(was, now, outgoing, new)
      }
  }

  kept = outgoing.version_in(was)
  settling_keeps_versions(was)
  settling_keeps_entry(files, was, outgoing)
  superseded_has_its_name(files, was, outgoing)
  copy_adds_version(start, now, name, contents)
  versions.one_version_counts(was, now, kept, new)
  if layout.has_gained(start, now, [live_file_bytes(name, contents)]) {
    prove versions.are_marked(was, now, name, [kept, new])
    if now.size == start.size and every at in 0..files.end { now[at] == start[at] } {
      copy_keeps_file(outgoing, start, now)
    }
  }
}

// A deleted entry is as it lies on the flash, but for its marks.
proof fn deleted_version_is_sound(files: Catalog, incoming: Entry, cells: [u8]) {
  require files.is_scan_of(cells), files.entries.has(incoming), incoming.header.state() is :deleted
  require incoming.is_intact_in(cells)

  spec file = incoming.version_in(cells)
  claim file.name == incoming.name and file == versions.new_version(file.name, file.contents)
  claim not file.has_damaged_name()

  superseded_has_its_name(files, cells, incoming)
  prove incoming.as_stored(files.superseded).is_file_of(cells)
}

proof fn restore_gets_halfway(
  files: Catalog,
  outgoing: Entry,
  incoming: Entry,
  was: [u8],
  now: [u8],
) {
  require files.can_start(outgoing, was), files.entries.has(incoming)
  require incoming.name == outgoing.name,
    incoming.header.state() is :deleted,
    incoming.is_intact_in(was)
  require if files.superseded?.at == incoming.at {
    now == was
  } else {
    incoming.has_next_mark(versions.settled(was), now)
  }

  spec new = incoming.version_in(was)
  claim is_halfway(was, now, outgoing, new)

  start = versions.settled(was)
  kept = outgoing.version_in(was)
  settling_keeps_versions(was)
  settling_keeps_entry(files, was, outgoing)
  settling_keeps_entry(files, was, incoming)
  superseded_has_its_name(files, was, outgoing)
  superseded_has_its_name(files, was, incoming)
  deleted_version_is_sound(files, incoming, was)
  if files.superseded is some(stored) and stored.at == incoming.at {
    superseded_is_marked(stored, was)
    prove versions.marked_live(was, 0, new.name) == [new, kept]
    prove versions.are_marked(was, now, new.name, [new, kept])
  } else {
    next_mark_toggles(incoming, start, now)
    next_mark_keeps_others(incoming, start, now, outgoing)
    unfold incoming.is_toggled(start, now)
    marked = versions.marked_live(now, 0, new.name)
    prove marked == [new, kept] or marked == [kept, new]
    prove versions.are_marked(was, now, new.name, marked)
  }
}
