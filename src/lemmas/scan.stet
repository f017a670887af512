// Why a scan's entries are the files in the cells, and its live ones the live versions.
part of catalog

proof fn entries_are_in_order(files: Catalog) {
  claim every later in 0..files.entries.size {
    every earlier in 0..later { files.entries[earlier].at < files.entries[later].at }
  }
}

proof fn addresses_rise(entries: [Entry], end: Int, first: Int, second: Int) {
  require lie_end_to_end(entries, end), 0 <= first < second < entries.size

  claim entries[first].at < entries[second].at
}

// From the `passed`th on, these entries are the files that are marked live under that name.
proof fn entries_are_files(entries: [Entry], end: Int, cells: [u8], passed: Int, name: [u8]) {
  require are_files_of(entries, end, cells), 0 <= passed <= entries.size
  decreases entries.size - passed

  spec from = total_span(entries[..passed])
  spec marked = versions.marked_live(cells, from, name)
  claim marked.size == live_count(entries[passed..], name)
  claim every i in passed..entries.size { versions.has_file_at(cells, from, entries[i].at) }
  claim every i in passed..entries.size {
    if entries[i].is_live_as(name) { marked.has(entries[i].version_in(cells)) }
  }

  claim every file in marked {
    any i in passed..entries.size {
      entries[i].is_live_as(name) and file == entries[i].version_in(cells)
    }
  }

  if passed < entries.size {
    entries_are_files(entries, end, cells, passed + 1, name)
    entry = entries[passed]
    prove total_span(entries[..passed + 1]) == entry.at + entry.header.span()
    rest = versions.marked_live(cells, entry.at + entry.header.span(), name)
    prove marked == if entry.is_live_as(name) { [entry.version_in(cells)] + rest } else { rest }
  }
}

pub proof fn finds_first_gap(files: Catalog, cells: [u8], passed: Int) {
  require files.describes(cells), 0 <= passed <= files.entries.size
  require every i in 0..passed { files.entries[i].is_live() }
  decreases files.entries.size - passed

  claim layout.first_gap(cells, total_span(files.entries[..passed])) == files.first_gap()

  if passed < files.entries.size and files.entries[passed].is_live() {
    finds_first_gap(files, cells, passed + 1)
  }
}

pub proof fn live_span_is_live_bytes(files: Catalog, cells: [u8], passed: Int) {
  require files.describes(cells), 0 <= passed <= files.entries.size
  decreases files.entries.size - passed

  claim layout.live_bytes(cells, total_span(files.entries[..passed])).size
    == live_span_of(files.entries[passed..])

  if passed < files.entries.size {
    live_span_is_live_bytes(files, cells, passed + 1)
    entry = files.entries[passed]
    prove total_span(files.entries[..passed + 1]) == entry.at + entry.header.span()
  }
}

proof fn first_of_pair_is_superseded(
  entries: [Entry],
  end: Int,
  cells: [u8],
  passed: Int,
  index: Int,
) {
  require are_files_of(entries, end, cells), 0 <= passed <= index < entries.size
  require entries[index].is_live(), versions.is_cut_replace(cells, entries[index].name)
  require every i in 0..index { not entries[i].is_live_as(entries[index].name) }
  decreases index - passed

  claim versions.superseded_at(cells, total_span(entries[..passed])) == entries[index].at

  entry = entries[passed]
  prove if entry.is_live() { entry.version_in(cells).name == entry.name }
  if passed < index {
    first_of_pair_is_superseded(entries, end, cells, passed + 1, index)
  }
}

proof fn superseded_is_marked(entry: Entry, cells: [u8]) {
  require entry.is_superseded_in(cells)

  spec now = versions.settled(cells)
  claim now == after_program(cells, entry.at, header.encode_marks(entry.header.marks + 1), [])
  claim entry.has_next_mark(cells, now)
  claim versions.marked_live(cells, 0, entry.name)[0] == entry.version_in(cells)

  mark_is_whole_or_absent(cells, entry, [])
  versions.superseded_is_first(cells, 0, entry.name)
  versions.mark_affects_one_file(
    cells,
    now,
    entry.at,
    entry.header,
    entry.header.marks + 1,
    entry.name,
  )
}

// Marking the superseded file changes nothing that a user could see.
pub proof fn settling_keeps_versions(cells: [u8]) {
  spec now = versions.settled(cells)
  claim every name: List<u8> {
    versions.marked_live(now, 0, name) == versions.live_versions(cells, name)
  }

  claim versions.is_settled(now) and versions.settled(now) == now
  claim layout.end_of_files(now, 0) == layout.end_of_files(cells, 0)
  claim every at in layout.end_of_files(cells, 0)..cells.size { now[at] == cells[at] }
  claim versions.are_kept(cells, now) and versions.are_kept(cells, cells)

  if versions.superseded_at(cells, 0) is some(at) and layout.header_at(cells, at) is some(found) {
    pair = versions.version_at(cells, at, found).name
    versions.superseded_is_first(cells, 0, pair)
    unfold versions.settled(cells)
    end = at + header.size
    header.marks_are_stored(cells[at..end], found)
    marks_word_is_torn_cleanly(cells, at, found.marks, [])
    header.marks_can_change(cells[at..end], now[at..end], found, found.marks + 1)
    prove versions.is_remarked(cells, now, at, found, found.marks + 1)
    versions.mark_affects_one_file(cells, now, at, found, found.marks + 1, pair)
    prove every name: List<u8> {
      versions.marked_live(now, 0, name) == versions.live_versions(cells, name)
    } by {
      versions.mark_affects_one_file(cells, now, at, found, found.marks + 1, name)
    }
  } else {
    prove every name: List<u8> { not versions.is_cut_replace(cells, name) } by {
      if versions.is_cut_replace(cells, name) { versions.superseded_is_first(cells, 0, name) }
    }

    versions.nothing_to_settle(cells)
  }

  versions.nothing_to_settle(now)
}

// With the superseded entry's next mark, the entries are those of the settled cells.
proof fn settled_entries(entries: [Entry], end: Int, cells: [u8], index: Int) {
  require are_files_of(entries, end, cells), 0 <= index < entries.size
  require entries[index].is_superseded_in(cells)

  spec now = versions.settled(cells)
  claim entries[index].with_next_mark().lies_in(now)
  claim every i, entry in entries {
    i == index or (entry.at != entries[index].at and entry.lies_in(now))
  }

  claim layout.header_at(now, end) is none and layout.end_of_files(now, 0) == end

  superseded_is_marked(entries[index], cells)
  settling_keeps_versions(cells)
  entries_are_files(entries, end, cells, 0, [])
  prove every i, entry in entries {
    i == index or (entry.at != entries[index].at and entry.lies_in(now))
  } by {
    if i != index {
      addresses_rise(entries, end, min(i, index), max(i, index))
      next_mark_keeps_others(entries[index], cells, now, entry)
    }
  }
}

// The live entries of each name are its live versions.
pub proof fn scan_shows_live_versions(files: Catalog, cells: [u8], name: [u8]) {
  require files.is_scan_of(cells)

  spec live = versions.live_versions(cells, name)
  claim live.size == live_count(files.entries, name)
  claim every entry in files.entries {
    if entry.is_live_as(name) {
      entry.is_file_of(cells) and live.has(entry.version_in(cells))
    }
  }

  now = versions.settled(cells)
  settling_keeps_versions(cells)
  entries_are_files(files.entries, files.end, now, 0, name)
  prove versions.marked_live(now, 0, name) == live
  prove files.entries[0..] == files.entries[..] and total_span(files.entries[..0]) == 0
  prove versions.marked_live(now, 0, name).size == live_count(files.entries, name)
  prove every entry in files.entries {
    if entry.is_live_as(name) {
      entry.is_file_of(cells) and live.has(entry.version_in(cells))
    }
  } by {
    settling_keeps_entry(files, cells, entry)
  }
}

proof fn settling_keeps_entry(files: Catalog, cells: [u8], entry: Entry) {
  require files.is_scan_of(cells), files.entries.has(entry)

  spec now = versions.settled(cells)
  claim entry.is_file_of(now)
  claim if files.superseded?.at != entry.at {
    entry.is_file_of(cells) and entry.version_in(now) == entry.version_in(cells)
  }

  entries_are_files(files.entries, files.end, now, 0, [])
  if files.superseded is some(earlier) and earlier.at != entry.at {
    superseded_is_marked(earlier, cells)
    next_mark_keeps_others(earlier, cells, now, entry)
  }
}

// The entry at the superseded file's address is that file.
proof fn superseded_has_its_name(files: Catalog, cells: [u8], entry: Entry) {
  require files.is_scan_of(cells), files.entries.has(entry)

  claim if files.superseded is some(stored) and stored.at == entry.at {
    entry == stored.with_next_mark()
  }
}
