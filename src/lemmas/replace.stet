// Why a scan finds the live versions, and what each operation of a replace does to them.
part of catalog

// From the `passed`th on, these entries are the files that are marked live under that name.
proof fn entries_are_files(entries: [Entry], end: Int, cells: [u8], passed: Int, name: [u8]) {
  require are_files_of(entries, end, cells), 0 <= passed <= entries.size
  decreases entries.size - passed

  spec from = total_span(entries[..passed])
  spec marked = versions.marked_live(cells, from, name)
  claim marked.size == live_count(entries[passed..], name)
  claim every i in passed..entries.size { versions.has_file_at(cells, from, entries[i].at) }
  claim every i in passed..entries.size {
    if entries[i].is_live_as(name) { marked.has(entries[i].version_in(cells)) }
  }

  claim every file in marked {
    any i in passed..entries.size {
      entries[i].is_live_as(name) and file == entries[i].version_in(cells)
    }
  }

  if passed < entries.size {
    entries_are_files(entries, end, cells, passed + 1, name)
    entry = entries[passed]
    prove total_span(entries[..passed + 1]) == entry.at + entry.header.span()
    rest = versions.marked_live(cells, entry.at + entry.header.span(), name)
    prove marked == if entry.is_live_as(name) { [entry.version_in(cells)] + rest } else { rest }
  }
}

proof fn first_of_pair_is_superseded(
  entries: [Entry],
  end: Int,
  cells: [u8],
  passed: Int,
  index: Int,
) {
  require are_files_of(entries, end, cells), 0 <= passed <= index < entries.size
  require entries[index].is_live(), versions.is_cut_replace(cells, entries[index].name)
  require every i in 0..index { not entries[i].is_live_as(entries[index].name) }
  decreases index - passed

  claim versions.superseded_at(cells, total_span(entries[..passed])) == entries[index].at

  entry = entries[passed]
  prove if entry.is_live() { entry.version_in(cells).name == entry.name }
  if passed < index {
    first_of_pair_is_superseded(entries, end, cells, passed + 1, index)
  }
}

// `more` is `fewer` and that version. It only says where if that has to be at one end.
spec fn has_one_more(
  more: [versions.Version],
  fewer: [versions.Version],
  file: versions.Version,
) -> Bool {
  more.size == fewer.size + 1
    and (fewer.size > 1 or more == [file] + fewer or more == fewer + [file])
}

// This file has gone from live to deleted or back, and the others and the free space are as they
// were.
spec fn Entry.is_toggled(self, was: [u8], now: [u8]) -> Bool {
  opaque

  before = versions.marked_live(was, 0, @name)
  after = versions.marked_live(now, 0, @name)
  @lies_in(was)
    and layout.is_clean(now) == layout.is_clean(was)
    and (every name: List<u8> {
      name == @name or versions.marked_live(now, 0, name) == versions.marked_live(was, 0, name)
    })
    and if @is_live() {
      has_one_more(before, after, @version_in(was))
    } else {
      has_one_more(after, before, @version_in(was))
    }
}

proof fn next_mark_is_all_that_changes(entry: Entry, was: [u8], now: [u8]) {
  require entry.lies_in(was), entry.has_next_mark(was, now)

  claim entry.header.marks < header.last_mark
  claim versions.is_remarked(was, now, entry.at, entry.header, entry.header.marks + 1)
}

proof fn next_mark_toggles(entry: Entry, was: [u8], now: [u8]) {
  require entry.is_file_of(was), entry.header.marks >= 2, entry.has_next_mark(was, now)

  claim entry.is_toggled(was, now)

  next_mark_is_all_that_changes(entry, was, now)
  marks = entry.header.marks + 1
  prove entry.version_in(was).name == entry.name
  versions.mark_affects_one_file(was, now, entry.at, entry.header, marks, entry.name)
  prove every name: List<u8> {
    name == entry.name or versions.marked_live(now, 0, name) == versions.marked_live(was, 0, name)
  } by {
    versions.mark_affects_one_file(was, now, entry.at, entry.header, marks, name)
  }
}

proof fn next_mark_keeps_others(entry: Entry, was: [u8], now: [u8], other: Entry) {
  require entry.is_file_of(was), entry.has_next_mark(was, now)
  require other.is_file_of(was), other.at != entry.at

  claim other.is_file_of(now) and other.version_in(now) == other.version_in(was)

  versions.mark_keeps_files(was, now, 0, entry.at, entry.header, entry.header.marks + 1, other.at)
  prove now[other.at..other.at + header.size] == was[other.at..other.at + header.size]
}

proof fn superseded_is_marked(entry: Entry, cells: [u8]) {
  require entry.is_superseded_in(cells)

  spec now = versions.settled(cells)
  claim now == after_program(cells, entry.at, header.encode_marks(entry.header.marks + 1), [])
  claim entry.has_next_mark(cells, now)
  claim versions.marked_live(cells, 0, entry.name)[0] == entry.version_in(cells)

  mark_is_whole_or_absent(cells, entry, [])
  versions.superseded_is_first(cells, 0, entry.name)
  versions.mark_affects_one_file(
    cells,
    now,
    entry.at,
    entry.header,
    entry.header.marks + 1,
    entry.name,
  )
}

// Marking the superseded file changes nothing that a user could see.
pub proof fn settling_keeps_versions(cells: [u8]) {
  spec now = versions.settled(cells)
  claim every name: List<u8> {
    versions.marked_live(now, 0, name) == versions.live_versions(cells, name)
  }

  claim versions.is_settled(now) and versions.settled(now) == now
  claim layout.end_of_files(now, 0) == layout.end_of_files(cells, 0)
  claim every at in layout.end_of_files(cells, 0)..cells.size { now[at] == cells[at] }
  claim versions.are_kept(cells, now) and versions.are_kept(cells, cells)

  if versions.superseded_at(cells, 0) is some(at) and layout.header_at(cells, at) is some(found) {
    pair = versions.version_at(cells, at, found).name
    versions.superseded_is_first(cells, 0, pair)
    unfold versions.settled(cells)
    end = at + header.size
    header.marks_are_stored(cells[at..end], found)
    marks_word_is_torn_cleanly(cells, at, found.marks, [])
    header.marks_can_change(cells[at..end], now[at..end], found, found.marks + 1)
    prove versions.is_remarked(cells, now, at, found, found.marks + 1)
    versions.mark_affects_one_file(cells, now, at, found, found.marks + 1, pair)
    prove every name: List<u8> {
      versions.marked_live(now, 0, name) == versions.live_versions(cells, name)
    } by {
      versions.mark_affects_one_file(cells, now, at, found, found.marks + 1, name)
    }
  } else {
    prove every name: List<u8> { not versions.is_cut_replace(cells, name) } by {
      if versions.is_cut_replace(cells, name) { versions.superseded_is_first(cells, 0, name) }
    }

    versions.nothing_to_settle(cells)
  }

  versions.nothing_to_settle(now)
}

proof fn addresses_rise(entries: [Entry], end: Int, first: Int, second: Int) {
  require lie_end_to_end(entries, end), 0 <= first < second < entries.size

  claim entries[first].at < entries[second].at
}

// With the superseded entry's next mark, the entries are those of the settled cells.
proof fn settled_entries(entries: [Entry], end: Int, cells: [u8], index: Int) {
  require are_files_of(entries, end, cells), 0 <= index < entries.size
  require entries[index].is_superseded_in(cells)

  spec now = versions.settled(cells)
  claim entries[index].with_next_mark().lies_in(now)
  claim every i, entry in entries {
    i == index or (entry.at != entries[index].at and entry.lies_in(now))
  }

  claim layout.header_at(now, end) is none and layout.end_of_files(now, 0) == end

  superseded_is_marked(entries[index], cells)
  settling_keeps_versions(cells)
  entries_are_files(entries, end, cells, 0, [])
  prove every i, entry in entries {
    i == index or (entry.at != entries[index].at and entry.lies_in(now))
  } by {
    if i != index {
      addresses_rise(entries, end, min(i, index), max(i, index))
      next_mark_keeps_others(entries[index], cells, now, entry)
    }
  }
}

// The live entries of each name are its live versions.
pub proof fn scan_shows_live_versions(files: Catalog, cells: [u8], name: [u8]) {
  require files.is_scan_of(cells)

  spec live = versions.live_versions(cells, name)
  claim live.size == live_count(files.entries, name)
  claim every entry in files.entries {
    if entry.is_live_as(name) {
      entry.is_file_of(cells) and live.has(entry.version_in(cells))
    }
  }

  now = versions.settled(cells)
  settling_keeps_versions(cells)
  entries_are_files(files.entries, files.end, now, 0, name)
  prove versions.marked_live(now, 0, name) == live
  prove files.entries[0..] == files.entries[..] and total_span(files.entries[..0]) == 0
  prove versions.marked_live(now, 0, name).size == live_count(files.entries, name)
  prove every entry in files.entries {
    if entry.is_live_as(name) {
      entry.is_file_of(cells) and live.has(entry.version_in(cells))
    }
  } by {
    settling_keeps_entry(files, cells, entry)
  }
}

proof fn settling_keeps_entry(files: Catalog, cells: [u8], entry: Entry) {
  require files.is_scan_of(cells), files.entries.has(entry)

  spec now = versions.settled(cells)
  claim entry.is_file_of(now)
  claim if files.superseded?.at != entry.at {
    entry.is_file_of(cells) and entry.version_in(now) == entry.version_in(cells)
  }

  entries_are_files(files.entries, files.end, now, 0, [])
  if files.superseded is some(earlier) and earlier.at != entry.at {
    superseded_is_marked(earlier, cells)
    next_mark_keeps_others(earlier, cells, now, entry)
  }
}

// These versions have been marked live after any others of that name, and the free space is erased.
spec fn has_added(was: [u8], now: [u8], name: [u8], added: List<versions.Version>) -> Bool {
  layout.is_clean(now) and every other: List<u8> {
    versions.marked_live(now, 0, other)
      == if other == name {
        versions.marked_live(was, 0, other) + added
      } else {
        versions.marked_live(was, 0, other)
      }
  }
}

proof fn copy_adds_version(was: [u8], now: [u8], name: [u8], contents: [u8]) {
  require name.size <= header.max_name_size, contents.size <= flash.max_capacity

  spec bytes = live_file_bytes(name, contents)
  spec new = versions.new_version(name, contents)
  claim if layout.has_gained(was, now, []) { has_added(was, now, name, []) }
  claim if layout.has_gained(was, now, [bytes]) { has_added(was, now, name, [new]) }

  if layout.has_gained(was, now, [bytes]) {
    found = Header { ..header_for(name, contents), marks: 2 }
    header.sealed_header_reads_back(found)
    prove every other: List<u8> {
      versions.marked_live(now, 0, other)
        == versions.marked_live(was, 0, other) + if other == name { [new] } else { [] }
    } by {
      versions.gained_version(was, now, bytes, found, other)
    }
  }
}

proof fn copy_keeps_file(entry: Entry, was: [u8], now: [u8]) {
  require entry.is_file_of(was), now.size == was.size
  require every at in 0..layout.end_of_files(was, 0) { now[at] == was[at] }

  claim entry.is_file_of(now) and entry.version_in(now) == entry.version_in(was)

  versions.earlier_files_are_kept(was, now, 0, entry.at, [])
}

// The entry at the superseded file's address is that file.
proof fn superseded_has_its_name(files: Catalog, cells: [u8], entry: Entry) {
  require files.is_scan_of(cells), files.entries.has(entry)

  claim if files.superseded is some(stored) and stored.at == entry.at {
    entry == stored.with_next_mark()
  }
}

// A replace of this file, which is the only live one of its name, can start on these cells.
spec fn Catalog.can_start(self, outgoing: Entry, cells: [u8]) -> Bool {
  @is_scan_of(cells)
    and @entries.has(outgoing)
    and outgoing.is_live()
    and versions.can_replace(cells, outgoing.name)
    and versions.live_versions(cells, outgoing.name) == [outgoing.version_in(cells)]
}

// Both versions of a replace are marked live.
spec fn is_halfway(was: [u8], now: [u8], outgoing: Entry, new: versions.Version) -> Bool {
  opaque

  outgoing.is_live_as(new.name)
    and outgoing.is_file_of(now)
    and versions.can_replace(was, new.name)
    and versions.live_versions(was, new.name) == [outgoing.version_in(now)]
    and not new.has_damaged_name()
    and (versions.are_marked(was, now, new.name, [outgoing.version_in(now), new])
      or versions.are_marked(was, now, new.name, [new, outgoing.version_in(now)]))
}

// One of them counts until the old one is marked, and then the new one does.
proof fn last_mark_ends_replace(was: [u8], halfway: [u8], outgoing: Entry, new: versions.Version) {
  require is_halfway(was, halfway, outgoing, new)

  claim outgoing.is_file_of(halfway)
  claim versions.are_kept(was, halfway) or versions.have_only(was, halfway, new)
  claim every now: List<u8> {
    if outgoing.is_toggled(halfway, now) { versions.have_only(was, now, new) }
  } by {
    // Whichever came first on the flash, taking away the old version leaves the new.
    prove versions.marked_live(now, 0, new.name) == [new]
  }

  versions.one_version_counts(was, halfway, outgoing.version_in(halfway), new)
}

proof fn copy_gets_halfway(files: Catalog, outgoing: Entry, was: [u8], now: [u8], contents: [u8]) {
  spec name = outgoing.name

  require files.can_start(outgoing, was), layout.is_clean(was), contents.size <= flash.max_capacity

  spec start = versions.settled(was)
  spec new = versions.new_version(name, contents)
  claim if layout.has_gained(start, now, []) { versions.are_kept(was, now) }
  claim if layout.has_gained(start, now, [live_file_bytes(name, contents)]) {
    versions.have_only(was, now, new)
      and if now.size == start.size and every at in 0..files.end { now[at] == start[at] } {
        is_halfway(was, now, outgoing, new)
      }
  }

  kept = outgoing.version_in(was)
  settling_keeps_versions(was)
  settling_keeps_entry(files, was, outgoing)
  superseded_has_its_name(files, was, outgoing)
  copy_adds_version(start, now, name, contents)
  versions.one_version_counts(was, now, kept, new)
  if layout.has_gained(start, now, [live_file_bytes(name, contents)]) {
    prove versions.are_marked(was, now, name, [kept, new])
    if now.size == start.size and every at in 0..files.end { now[at] == start[at] } {
      copy_keeps_file(outgoing, start, now)
    }
  }
}

// A deleted entry is as it lies on the flash, but for its marks.
proof fn deleted_version_is_sound(files: Catalog, incoming: Entry, cells: [u8]) {
  require files.is_scan_of(cells), files.entries.has(incoming), incoming.header.state() is :deleted
  require incoming.is_intact_in(cells)

  spec file = incoming.version_in(cells)
  claim file.name == incoming.name and file == versions.new_version(file.name, file.contents)
  claim not file.has_damaged_name()

  superseded_has_its_name(files, cells, incoming)
  prove incoming.as_stored(files.superseded).is_file_of(cells)
}

proof fn restore_gets_halfway(
  files: Catalog,
  outgoing: Entry,
  incoming: Entry,
  was: [u8],
  now: [u8],
) {
  require files.can_start(outgoing, was), files.entries.has(incoming)
  require incoming.name == outgoing.name,
    incoming.header.state() is :deleted,
    incoming.is_intact_in(was)
  require if files.superseded?.at == incoming.at {
    now == was
  } else {
    incoming.has_next_mark(versions.settled(was), now)
  }

  spec new = incoming.version_in(was)
  claim is_halfway(was, now, outgoing, new)

  start = versions.settled(was)
  kept = outgoing.version_in(was)
  settling_keeps_versions(was)
  settling_keeps_entry(files, was, outgoing)
  settling_keeps_entry(files, was, incoming)
  superseded_has_its_name(files, was, outgoing)
  superseded_has_its_name(files, was, incoming)
  deleted_version_is_sound(files, incoming, was)
  if files.superseded is some(stored) and stored.at == incoming.at {
    superseded_is_marked(stored, was)
    prove versions.marked_live(was, 0, new.name) == [new, kept]
    prove versions.are_marked(was, now, new.name, [new, kept])
  } else {
    next_mark_toggles(incoming, start, now)
    next_mark_keeps_others(incoming, start, now, outgoing)
    unfold incoming.is_toggled(start, now)
    marked = versions.marked_live(now, 0, new.name)
    prove marked == [new, kept] or marked == [kept, new]
    prove versions.are_marked(was, now, new.name, marked)
  }
}

pub proof fn live_span_is_live_bytes(files: Catalog, cells: [u8], passed: Int) {
  require files.describes(cells), 0 <= passed <= files.entries.size
  decreases files.entries.size - passed

  claim layout.live_bytes(cells, total_span(files.entries[..passed])).size
    == live_span_of(files.entries[passed..])

  if passed < files.entries.size {
    live_span_is_live_bytes(files, cells, passed + 1)
    entry = files.entries[passed]
    prove total_span(files.entries[..passed + 1]) == entry.at + entry.header.span()
  }
}

proof fn counts_without(entries: [Entry], entry: Entry, name: [u8]) {
  require every other in entries { other.at != entry.at or other == entry }
  decreases entries.size

  spec others = entries.filter(other => other.at != entry.at)
  claim live_count(others, name)
    == live_count(entries, name)
      - if entry.is_live_as(name) { entries.count(other => other.at == entry.at) } else { 0 }

  if entries.size > 0 { counts_without(entries[..entries.size - 1], entry, name) }
}

proof fn address_is_unique(entries: [Entry], entry: Entry) {
  require are_in_order(entries)
  decreases entries.size

  claim entries.count(other => other.at == entry.at) <= 1

  if entries.size > 0 { address_is_unique(entries[..entries.size - 1], entry) }
}

// If the other entries have no pair that passes for a cut replace, deleting this one makes none.
proof fn deletion_spares_others(files: Catalog, entry: Entry, was: [u8], now: [u8]) {
  spec others = files.entries.filter(other => other.at != entry.at)

  require files.is_scan_of(was), files.entries.has(entry), entry.is_live()
  require files.has_deleted(entry, was, now)
  require every name: List<u8> { not is_lone_pair(others, name, was) }

  claim versions.only_differ_in(was, now, entry.name)

  start = files.settled_for(entry.name, was)
  settling_keeps_versions(was)
  settling_keeps_entry(files, was, entry)
  superseded_has_its_name(files, was, entry)
  next_mark_toggles(entry, start, now)
  unfold entry.is_toggled(start, now)
  entries_are_in_order(files)
  address_is_unique(files.entries, entry)
  prove every name: List<u8> {
    live_count(others, name) == versions.live_versions(was, name).size - Int(name == entry.name)
  } by {
    scan_shows_live_versions(files, was, name)
    counts_without(files.entries, entry, name)
  }

  prove every name: List<u8> {
    name == entry.name or versions.live_versions(now, name) == versions.live_versions(was, name)
  } by {
    scan_shows_live_versions(files, was, name)
    if files.superseded is none { unfold is_lone_pair(others, name, was) }
  }
}
