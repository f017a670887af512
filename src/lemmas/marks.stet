// Why a mark is whole or absent, wherever it's cut, and changes the state of just its own file.
part of catalog

// The next mark is one bit, so it's either there or nothing has changed.
proof fn marks_word_is_torn_cleanly(was: [u8], at: Int, marks: Marks, noise: [u8]) {
  require appears_at(was, header.encode_marks(marks), at), marks < header.last_mark

  spec next = header.encode_marks(marks + 1)
  spec now = after_program(was, at, next, noise)
  spec place = marks / 8
  claim (appears_at(now, next, at) and is_one_bit_cleared(was, now, at + place))
    or (not noise.is_empty() and now == was)

  unfold after_program(was, at, next, noise)
  missed = noise.get(place) else 0
  header.next_mark_is_in_one_byte(marks, missed)
  prove every i in 0..was.size { i == at + place or now[i] == was[i] }
}

proof fn mark_is_whole_or_absent(was: [u8], entry: Entry, noise: [u8]) {
  require entry.lies_in(was), 0 < entry.header.marks < header.last_mark

  spec marks = entry.header.marks
  spec now = after_program(was, entry.at, header.encode_marks(marks + 1), noise)
  claim entry.has_next_mark(was, now) or (not noise.is_empty() and now == was)

  end = entry.at + header.size
  header.marks_are_stored(was[entry.at..end], entry.header)
  marks_word_is_torn_cleanly(was, entry.at, marks, noise)
  if is_one_bit_cleared(was, now, entry.at + marks / 8) {
    header.marks_can_change(was[entry.at..end], now[entry.at..end], entry.header, marks + 1)
  }
}

// A torn mark that gets there is the same as a whole one.
proof fn torn_mark_is_whole(was: [u8], entry: Entry, noise: [u8]) {
  require entry.lies_in(was), 0 < entry.header.marks < header.last_mark

  spec next = header.encode_marks(entry.header.marks + 1)
  spec now = after_program(was, entry.at, next, noise)
  spec whole = after_program(was, entry.at, next, [])
  claim now == whole or now == was

  header.marks_are_stored(was[entry.at..entry.at + header.size], entry.header)
  marks_word_is_torn_cleanly(was, entry.at, entry.header.marks, noise)
  marks_word_is_torn_cleanly(was, entry.at, entry.header.marks, [])
}

// `more` is `fewer` and that version. It only says where if that has to be at one end.
spec fn has_one_more(
  more: [versions.Version],
  fewer: [versions.Version],
  file: versions.Version,
) -> Bool {
  more.size == fewer.size + 1
    and (fewer.size > 1 or more == [file] + fewer or more == fewer + [file])
}

// This file has gone from live to deleted or back, and the others and the free space are as they
// were.
spec fn Entry.is_toggled(self, was: [u8], now: [u8]) -> Bool {
  opaque

  before = versions.marked_live(was, 0, @name)
  after = versions.marked_live(now, 0, @name)
  @lies_in(was)
    and layout.is_clean(now) == layout.is_clean(was)
    and (every name: List<u8> {
      name == @name or versions.marked_live(now, 0, name) == versions.marked_live(was, 0, name)
    })
    and if @is_live() {
      has_one_more(before, after, @version_in(was))
    } else {
      has_one_more(after, before, @version_in(was))
    }
}

proof fn next_mark_is_all_that_changes(entry: Entry, was: [u8], now: [u8]) {
  require entry.lies_in(was), entry.has_next_mark(was, now)

  claim entry.has_mark_left()
  claim versions.is_remarked(was, now, entry.at, entry.header, entry.header.marks + 1)
}

proof fn next_mark_toggles(entry: Entry, was: [u8], now: [u8]) {
  require entry.is_file_of(was), entry.header.marks >= 2, entry.has_next_mark(was, now)

  claim entry.is_toggled(was, now)

  next_mark_is_all_that_changes(entry, was, now)
  marks = entry.header.marks + 1
  prove entry.version_in(was).name == entry.name
  versions.mark_affects_one_file(was, now, entry.at, entry.header, marks, entry.name)
  prove every name: List<u8> {
    name == entry.name or versions.marked_live(now, 0, name) == versions.marked_live(was, 0, name)
  } by {
    versions.mark_affects_one_file(was, now, entry.at, entry.header, marks, name)
  }
}

proof fn next_mark_keeps_others(entry: Entry, was: [u8], now: [u8], other: Entry) {
  require entry.is_file_of(was), entry.has_next_mark(was, now)
  require other.is_file_of(was), other.at != entry.at

  claim other.is_file_of(now) and other.version_in(now) == other.version_in(was)

  versions.mark_keeps_files(was, now, 0, entry.at, entry.header, entry.header.marks + 1, other.at)
  prove now[other.at..other.at + header.size] == was[other.at..other.at + header.size]
}

// Every other file lies where it did, with the same header, name and contents.
spec fn Entry.leaves_others(self, was: [u8], now: [u8]) -> Bool {
  opaque

  now.size == was.size and every other: Entry {
    if other.is_file_of(was) and other.at != @at {
      other.is_file_of(now) and other.version_in(now) == other.version_in(was)
    }
  }
}

proof fn next_mark_leaves_others(entry: Entry, was: [u8], now: [u8]) {
  require entry.is_file_of(was), entry.has_next_mark(was, now)

  claim entry.leaves_others(was, now)
  claim layout.end_of_files(now, 0) == layout.end_of_files(was, 0)

  versions.mark_affects_one_file(was, now, entry.at, entry.header, entry.header.marks + 1, [])
  prove every other: Entry {
    if other.is_file_of(was) and other.at != entry.at {
      other.is_file_of(now) and other.version_in(now) == other.version_in(was)
    }
  } by {
    next_mark_keeps_others(entry, was, now, other)
  }
}
