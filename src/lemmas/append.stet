// Why a copy is whole or absent, wherever it's cut, and leaves the other files alone.
part of catalog

// Nothing has changed but the `size` bytes after the last file.
spec fn has_tail(was: [u8], now: [u8], size: Int) -> Bool {
  end = layout.end_of_files(was, 0)
  now.size == was.size
    and end + size <= was.size
    and (every at in 0..end { now[at] == was[at] })
    and every at in end + max(size, 0)..now.size { now[at] == flash.erased_byte }
}

// That tail is a file with this header.
spec fn ends_with(was: [u8], now: [u8], found: Header) -> Bool {
  has_tail(was, now, found.span()) and appears_at(now, found.encode(), layout.end_of_files(was, 0))
}

proof fn last_file_counts(was: [u8], now: [u8], found: Header) {
  spec end = layout.end_of_files(was, 0)

  require has_tail(was, now, found.span()), layout.header_at(now, end) == found

  claim if found.state() is :live {
    layout.has_gained(was, now, [now[end..end + found.span()]])
  } else {
    layout.has_gained(was, now, [])
  }

  claim layout.end_of_files(now, 0) == end + found.span()

  layout.files_are_kept(was, now, 0)
  next = end + found.span()
  prove layout.header_at(now, next) is none
}

proof fn unsealed_file_is_absent(was: [u8], now: [u8]) {
  spec end = layout.end_of_files(was, 0)

  require has_tail(was, now, header.size), appears_at(now, header.encode_marks(0), end)

  claim layout.has_gained(was, now, [])

  if layout.header_at(now, end) is some(found) {
    last_file_counts(was, now, found)
  } else {
    layout.files_are_kept(was, now, 0)
  }
}

proof fn sealed_file_counts(was: [u8], now: [u8], found: Header) {
  spec end = layout.end_of_files(was, 0)

  require ends_with(was, now, found), found.marks > 0

  claim if found.state() is :live {
    layout.has_gained(was, now, [now[end..end + found.span()]])
  } else {
    layout.has_gained(was, now, [])
  }

  claim layout.end_of_files(now, 0) == end + found.span()

  header.sealed_header_reads_back(found)
  last_file_counts(was, now, found)
}

// The next mark leaves that header as it was, or else with the mark.
proof fn tail_is_marked(was: [u8], cells: [u8], found: Header, noise: [u8]) {
  spec end = layout.end_of_files(was, 0)

  require ends_with(was, cells, found), found.marks < header.last_mark

  spec next = Header { ..found, marks: found.marks + 1 }
  spec now = after_program(cells, end, header.encode_marks(next.marks), noise)
  claim ends_with(was, now, next) or (not noise.is_empty() and now == cells)
  claim every at in end + header.size..now.size { now[at] == cells[at] }

  header.marks_lead(next, found.marks)
  marks_word_is_torn_cleanly(cells, end, found.marks, noise)
}

// Bytes that go into erased cells behind the header.
proof fn tail_is_filled(was: [u8], cells: [u8], found: Header, at: Int, bytes: [u8], noise: [u8]) {
  spec end = layout.end_of_files(was, 0)

  require ends_with(was, cells, found),
    end + header.size <= at,
    at + bytes.size <= end + found.span()
  require every i in at..cells.size { cells[i] == flash.erased_byte }

  spec now = after_program(cells, at, bytes, noise)
  claim ends_with(was, now, found)
  claim every i in 0..now.size { at <= i < at + bytes.size or now[i] == cells[i] }
  claim if noise.is_empty() { appears_at(now, bytes, at) }
}

proof fn tail_is_begun(was: [u8], found: Header, noise: [u8]) {
  spec end = layout.end_of_files(was, 0)

  require layout.is_clean(was), found.marks == 0, end + found.span() <= was.size

  spec now = after_program(was, end, found.encode(), noise)
  claim has_tail(was, now, header.size) and layout.has_gained(was, now, [])
  claim if noise.is_empty() { ends_with(was, now, found) }

  unfold after_program(was, end, found.encode(), noise)
  unsealed_file_is_absent(was, now)
}

// `noise` may tear any one of a copy's five operations.
proof fn copy_is_whole_or_absent(was: [u8], name: [u8], contents: [u8], noise: [u8]) {
  spec end = layout.end_of_files(was, 0)
  spec name_at = end + header.size

  require layout.is_clean(was), name.size <= header.max_name_size
  require name_at + name.size + contents.size <= was.size <= flash.max_capacity

  spec fields = header_for(name, contents)
  spec begun = after_program(was, end, fields.encode(), [])
  spec sealed = after_program(begun, end, header.encode_marks(1), [])
  spec named = after_program(sealed, name_at, name, [])
  spec filled = after_program(named, name_at + name.size, contents, [])
  spec marked = after_program(filled, end, header.encode_marks(2), noise)
  claim layout.has_gained(was, after_program(was, end, fields.encode(), noise), [])
  claim layout.has_gained(was, after_program(begun, end, header.encode_marks(1), noise), [])
  claim layout.has_gained(was, after_program(sealed, name_at, name, noise), [])
  claim layout.has_gained(was, after_program(named, name_at + name.size, contents, noise), [])
  claim layout.has_gained(was, marked, [live_file_bytes(name, contents)])
    or (not noise.is_empty() and layout.has_gained(was, marked, []))
  claim if noise.is_empty() { layout.end_of_files(marked, 0) == end + fields.span() }

  once = Header { ..fields, marks: 1 }
  twice = Header { ..fields, marks: 2 }

  // The header, and its first mark.
  tail_is_begun(was, fields, noise)
  tail_is_begun(was, fields, [])
  tail_is_marked(was, begun, fields, noise)
  tail_is_marked(was, begun, fields, [])
  half_sealed = after_program(begun, end, header.encode_marks(1), noise)
  if half_sealed != begun { sealed_file_counts(was, half_sealed, once) }

  // With one mark the file isn't live, whatever there is of its name or its contents.
  tail_is_filled(was, sealed, once, name_at, name, noise)
  tail_is_filled(was, sealed, once, name_at, name, [])
  tail_is_filled(was, named, once, name_at + name.size, contents, noise)
  tail_is_filled(was, named, once, name_at + name.size, contents, [])
  sealed_file_counts(was, after_program(sealed, name_at, name, noise), once)
  sealed_file_counts(was, after_program(named, name_at + name.size, contents, noise), once)
  sealed_file_counts(was, filled, once)

  // With the second it is, and by then it's all there.
  tail_is_marked(was, filled, once, noise)
  if ends_with(was, marked, twice) {
    prove marked[end..name_at] == twice.encode()[..]
    prove marked[name_at..name_at + name.size] == name
    prove marked[name_at + name.size..end + twice.span()] == contents

    // So the new live file is just this one.
    sealed_file_counts(was, marked, twice)
  }
}

// These versions have been marked live after any others of that name, and the free space is erased.
spec fn has_added(was: [u8], now: [u8], name: [u8], added: List<versions.Version>) -> Bool {
  layout.is_clean(now) and every other: List<u8> {
    versions.marked_live(now, 0, other)
      == if other == name {
        versions.marked_live(was, 0, other) + added
      } else {
        versions.marked_live(was, 0, other)
      }
  }
}

proof fn copy_adds_version(was: [u8], now: [u8], name: [u8], contents: [u8]) {
  require name.size <= header.max_name_size, contents.size <= flash.max_capacity

  spec bytes = live_file_bytes(name, contents)
  spec new = versions.new_version(name, contents)
  claim if layout.has_gained(was, now, []) { has_added(was, now, name, []) }
  claim if layout.has_gained(was, now, [bytes]) { has_added(was, now, name, [new]) }

  if layout.has_gained(was, now, [bytes]) {
    found = Header { ..header_for(name, contents), marks: 2 }
    header.sealed_header_reads_back(found)
    prove every other: List<u8> {
      versions.marked_live(now, 0, other)
        == versions.marked_live(was, 0, other) + if other == name { [new] } else { [] }
    } by {
      versions.gained_version(was, now, bytes, found, other)
    }
  }
}

proof fn copy_keeps_file(entry: Entry, was: [u8], now: [u8]) {
  require entry.is_file_of(was), now.size == was.size
  require every at in 0..layout.end_of_files(was, 0) { now[at] == was[at] }

  claim entry.is_file_of(now) and entry.version_in(now) == entry.version_in(was)

  versions.earlier_files_are_kept(was, now, 0, entry.at, [])
}
