// Why the catalog matches the cells, and what each change does to them.
part of catalog

pub proof fn finds_first_gap(files: Catalog, cells: [u8], passed: Int) {
  require files.describes(cells), 0 <= passed <= files.entries.size
  require every i in 0..passed { files.entries[i].is_live() }
  decreases files.entries.size - passed

  claim layout.first_gap(cells, total_span(files.entries[..passed])) == files.first_gap()

  if passed < files.entries.size and files.entries[passed].is_live() {
    finds_first_gap(files, cells, passed + 1)
  }
}

// The next mark is one bit, so it's either there or nothing has changed.
proof fn marks_word_is_torn_cleanly(was: [u8], at: Int, marks: Marks, noise: [u8]) {
  require appears_at(was, header.encode_marks(marks), at), marks < header.last_mark

  spec next = header.encode_marks(marks + 1)
  spec now = after_program(was, at, next, noise)
  spec place = marks / 8
  claim (appears_at(now, next, at) and is_one_bit_cleared(was, now, at + place))
    or (not noise.is_empty() and now == was)

  unfold after_program(was, at, next, noise)
  missed = noise.get(place) else 0
  header.next_mark_is_in_one_byte(marks, missed)
  prove every i in 0..was.size { i == at + place or now[i] == was[i] }
}

proof fn mark_is_whole_or_absent(was: [u8], entry: Entry, noise: [u8]) {
  require entry.lies_in(was), 0 < entry.header.marks < header.last_mark

  spec marks = entry.header.marks
  spec now = after_program(was, entry.at, header.encode_marks(marks + 1), noise)
  claim entry.has_next_mark(was, now) or (not noise.is_empty() and now == was)

  end = entry.at + header.size
  header.marks_are_stored(was[entry.at..end], entry.header)
  marks_word_is_torn_cleanly(was, entry.at, marks, noise)
  if is_one_bit_cleared(was, now, entry.at + marks / 8) {
    header.marks_can_change(was[entry.at..end], now[entry.at..end], entry.header, marks + 1)
  }
}

// A torn mark that gets there is the same as a whole one.
proof fn torn_mark_is_whole(was: [u8], entry: Entry, noise: [u8]) {
  require entry.lies_in(was), 0 < entry.header.marks < header.last_mark

  spec next = header.encode_marks(entry.header.marks + 1)
  spec now = after_program(was, entry.at, next, noise)
  spec whole = after_program(was, entry.at, next, [])
  claim now == whole or now == was

  header.marks_are_stored(was[entry.at..entry.at + header.size], entry.header)
  marks_word_is_torn_cleanly(was, entry.at, entry.header.marks, noise)
  marks_word_is_torn_cleanly(was, entry.at, entry.header.marks, [])
}
