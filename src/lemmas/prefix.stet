// Why a run of marks and copies from one scan affects just the names that it's meant to.
part of catalog

proof fn filter_keeps_order(entries: [Entry], is_kept: fn(Entry) -> Bool) {
  require are_in_order(entries)
  decreases entries.size

  claim are_in_order(entries.filter(is_kept))

  if entries.size > 0 { filter_keeps_order(entries[..entries.size - 1], is_kept) }
}

proof fn picks_are_in_order(files: Catalog, prefix: [u8]) {
  claim are_in_order(files.entries.filter(entry => files.is_to_restore(entry, prefix)))

  entries_are_in_order(files)
}

// This deleted file's name is free, the free space starts at `end`, and any copy is a true one.
spec fn Entry.is_ready(self, copied: List<u8>?, end: Int, cells: [u8]) -> Bool {
  opaque

  @is_file_of(cells)
    and @header.state() is :deleted
    and versions.live_versions(cells, @name) == []
    and layout.is_clean(cells)
    and layout.end_of_files(cells, 0) == end
    and if copied is some(contents) {
      contents.size <= flash.max_capacity
        and @version_in(cells) == versions.new_version(@name, contents)
    }
}

proof fn mark_brings_back(entry: Entry, end: Int, was: [u8], now: [u8]) {
  require entry.is_ready(none, end, was)

  claim entry.is_file_of(was) and versions.are_kept(was, was)
  claim if entry.has_next_mark(was, now) {
    versions.have_only(was, now, entry.version_in(was))
      and entry.leaves_others(was, now)
      and layout.end_of_files(now, 0) == end
  }

  if entry.has_next_mark(was, now) {
    next_mark_toggles(entry, was, now)
    next_mark_leaves_others(entry, was, now)
    prove entry.version_in(was).name == entry.name
    versions.free_name_affects_no_other(was, now, entry.name)
  }
}

proof fn copy_brings_back(entry: Entry, contents: List<u8>, end: Int, was: [u8], now: [u8]) {
  require entry.is_ready(contents, end, was)

  claim entry.is_file_of(was) and contents.size <= flash.max_capacity
  claim layout.is_clean(was) and layout.end_of_files(was, 0) == end
  claim if layout.has_gained(was, now, []) { versions.are_kept(was, now) }
  claim if layout.has_gained(was, now, [live_file_bytes(entry.name, contents)]) {
    versions.have_only(was, now, entry.version_in(was))
  }

  claim if now.size == was.size and every at in 0..end { now[at] == was[at] } {
    entry.leaves_others(was, now)
  }

  copy_adds_version(was, now, entry.name, contents)
  if layout.has_gained(was, now, [])
      or layout.has_gained(was, now, [live_file_bytes(entry.name, contents)]) {
    versions.free_name_affects_no_other(was, now, entry.name)
  }

  if now.size == was.size and every at in 0..end { now[at] == was[at] } {
    prove every other: Entry {
      if other.is_file_of(was) {
        other.is_file_of(now) and other.version_in(now) == other.version_in(was)
      }
    } by {
      copy_keeps_file(other, was, now)
    }
  }
}

// From the `done`th on, these files are as they were.
spec fn are_untouched(picked: [Entry], done: Int, was: [u8], now: [u8]) -> Bool {
  opaque

  now.size == was.size and every i, entry in picked {
    entry.is_file_of(was)
      and (i < done or (entry.is_file_of(now) and entry.version_in(now) == entry.version_in(was)))
  }
}

// These deleted files have different names, which were free.
spec fn are_restorable(picked: [Entry], cells: [u8]) -> Bool {
  opaque

  every i, entry in picked {
    entry.is_file_of(cells)
      and entry.header.state() is :deleted
      and versions.live_versions(cells, entry.name) == []
      and every earlier in 0..i { picked[earlier].name != entry.name }
  }
}

// The first `done` of them are live, and every other name is as it was.
spec fn are_back(picked: [Entry], done: Int, was: [u8], now: [u8]) -> Bool {
  opaque

  are_restorable(picked, was)
    and layout.is_clean(now)
    and (every i, entry in picked {
      entry.is_file_of(was)
        and (i >= done or versions.live_versions(now, entry.name) == [entry.version_in(was)])
    })
    and every name: List<u8> {
      versions.live_versions(now, name) == versions.live_versions(was, name)
        or any i, entry in picked { i < done and entry.name == name }
    }
}

proof fn picks_can_start(files: Catalog, picked: [Entry], prefix: [u8], cells: [u8]) {
  require files.is_scan_of(cells), layout.is_clean(cells), prefix.size >= 1, are_in_order(picked)
  require every entry in picked {
    files.entries.has(entry) and files.is_to_restore(entry, prefix)
  }

  claim are_back(picked, 0, cells, cells) and are_untouched(picked, 0, cells, cells)

  prove every entry in picked {
    entry.is_file_of(cells)
      and entry.header.state() is :deleted
      and versions.live_versions(cells, entry.name) == []
  } by {
    scan_shows_live_versions(files, cells, entry.name)
    prove live_count(files.entries, entry.name) == 0
    superseded_has_its_name(files, cells, entry)
    settling_keeps_entry(files, cells, entry)
  }
}

proof fn next_restore(
  picked: [Entry],
  done: Int,
  copied: List<u8>?,
  end: Int,
  was: [u8],
  cells: [u8],
) {
  require 0 <= done < picked.size, are_in_order(picked), layout.end_of_files(cells, 0) == end
  require are_back(picked, done, was, cells), are_untouched(picked, done, was, cells)
  require picked[done].needs(copied),
    if copied is some(contents) { picked[done].has_contents(contents, was) }

  spec entry = picked[done]
  claim entry.is_file_of(cells) and entry.is_ready(copied, end, cells)
  claim every now: List<u8> {
    if versions.are_kept(cells, now) { are_back(picked, done, was, now) }
  }

  claim every now: List<u8> {
    if versions.have_only(cells, now, entry.version_in(cells)) {
      are_back(picked, done + 1, was, now)
    }
  }

  claim every now: List<u8> {
    if entry.leaves_others(cells, now) { are_untouched(picked, done + 1, was, now) }
  }

  unfold are_back(picked, done, was, cells)
  prove entry.version_in(was).name == entry.name
  prove versions.live_versions(cells, entry.name) == []
}

// The files that a deletion takes and those that it leaves have all of their names' live files.
proof fn split_keeps_counts(entries: [Entry], prefix: [u8]) {
  decreases entries.size

  spec picked = entries.filter(entry => entry.is_live() and entry.name.starts_with(prefix))
  spec others = entries.filter(entry => not entry.name.starts_with(prefix))
  claim every name: List<u8> {
    live_count(picked, name) == if name.starts_with(prefix) { live_count(entries, name) } else { 0 }
  }

  claim every name: List<u8> {
    live_count(others, name) == if name.starts_with(prefix) { 0 } else { live_count(entries, name) }
  }

  if entries.size > 0 { split_keeps_counts(entries[..entries.size - 1], prefix) }
}

// The name would look like a cut replace if no file were live under the prefix.
spec fn is_lone_pair_outside(prefix: [u8], cells: [u8], name: [u8]) -> Bool {
  pair = versions.marked_live(cells, 0, name)
  not name.starts_with(prefix)
    and pair.size == 2
    and not pair[0].has_damaged_name()
    and not pair[1].has_damaged_name()
    and every other: List<u8> {
      other == name or other.starts_with(prefix) or versions.marked_live(cells, 0, other).size <= 1
    }
}

// Any such name looks like one already.
spec fn hides_no_pair(prefix: [u8], cells: [u8]) -> Bool {
  opaque

  every name: List<u8> {
    if is_lone_pair_outside(prefix, cells, name) { versions.is_cut_replace(cells, name) }
  }
}

proof fn no_pair_is_hidden(files: Catalog, others: [Entry], prefix: [u8], cells: [u8]) {
  require files.is_scan_of(cells),
    others == files.entries.filter(entry => not entry.name.starts_with(prefix))[..]
  require every name: List<u8> { not is_lone_pair(others, name, cells) }

  claim hides_no_pair(prefix, cells)

  if files.superseded is none {
    split_keeps_counts(files.entries, prefix)
    prove every name: List<u8> {
      versions.marked_live(cells, 0, name).size == live_count(files.entries, name)
    } by {
      scan_shows_live_versions(files, cells, name)
    }

    prove every name: List<u8> { not is_lone_pair_outside(prefix, cells, name) } by {
      scan_shows_live_versions(files, cells, name)
      if is_lone_pair_outside(prefix, cells, name) { unfold is_lone_pair(others, name, cells) }
    }
  }
}

// No name has more files marked live than it had, and those outside the prefix have the same ones.
spec fn only_loses(prefix: [u8], was: [u8], now: [u8]) -> Bool {
  opaque

  every name: List<u8> {
    if name.starts_with(prefix) {
      versions.marked_live(now, 0, name).size <= versions.marked_live(was, 0, name).size
    } else {
      versions.marked_live(now, 0, name) == versions.marked_live(was, 0, name)
    }
  }
}

proof fn others_stay_live(prefix: [u8], was: [u8], now: [u8]) {
  require now == was or (hides_no_pair(prefix, was) and only_loses(prefix, was, now))

  claim every name: List<u8> {
    name.starts_with(prefix)
      or versions.live_versions(now, name) == versions.live_versions(was, name)
  } by {
    if now != was and not name.starts_with(prefix) { unfold hides_no_pair(prefix, was) }
  }
}

// From the `done`th on, these are just the files that are marked live under the prefix.
spec fn are_left(picked: [Entry], done: Int, prefix: [u8], cells: [u8]) -> Bool {
  opaque

  0 <= done <= picked.size
    and are_in_order(picked)
    and (every i in done..picked.size { picked[i].is_file_of(cells) })
    and every name: List<u8> {
      if name.starts_with(prefix) {
        versions.marked_live(cells, 0, name).size == live_count(picked[done..], name)
      }
    }
}

proof fn deletions_can_start(files: Catalog, picked: [Entry], prefix: [u8], was: [u8]) {
  require files.is_scan_of(was)
  require picked
    == files.entries.filter(entry => entry.is_live() and entry.name.starts_with(prefix))[..]

  spec start = if files.superseded is some(entry) and entry.name.starts_with(prefix) {
    versions.settled(was)
  } else {
    was
  }

  claim only_loses(prefix, was, start) and are_left(picked, 0, prefix, start)

  settling_keeps_versions(was)
  filter_keeps_order(files.entries, entry => entry.is_live() and entry.name.starts_with(prefix))
  prove every entry in picked { entry.is_file_of(start) } by {
    settling_keeps_entry(files, was, entry)
  }

  prove every name: List<u8> {
    if versions.is_cut_replace(was, name) { files.superseded?.name == name }
  }

  prove every name: List<u8> {
    if name.starts_with(prefix) {
      versions.marked_live(start, 0, name).size == live_count(picked, name)
    }
  } by {
    scan_shows_live_versions(files, was, name)
  }
}

proof fn next_deletion(picked: [Entry], done: Int, prefix: [u8], was: [u8], cells: [u8]) {
  require 0 <= done < picked.size, picked[done].is_live(), picked[done].name.starts_with(prefix)
  require only_loses(prefix, was, cells), are_left(picked, done, prefix, cells)

  spec entry = picked[done]
  claim entry.is_file_of(cells)
  claim every now: List<u8> {
    if entry.has_next_mark(cells, now) {
      only_loses(prefix, was, now) and are_left(picked, done + 1, prefix, now)
    }
  } by {
    next_mark_toggles(entry, cells, now)
    next_mark_leaves_others(entry, cells, now)
    unfold entry.is_toggled(cells, now)
    prove every name: List<u8> {
      live_count(picked[done..], name)
        == live_count(picked[done + 1..], name) + Int(entry.name == name)
    }
  }

  unfold only_loses(prefix, was, cells)
}
