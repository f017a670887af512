// What a mark, a new file and a squeeze do to the versions that are live.
part of versions

// The versions of that name among files as `layout.live_files` gives them.
spec fn versions_among(files: [List<u8>], name: [u8]) -> List<Version> {
  file = files.first() else return []
  rest = versions_among(files[1..], name)
  found = header_at(file, 0) else return rest
  if version_at(file, 0, found).name == name { [version_at(file, 0, found)] + rest } else { rest }
}

proof fn versions_add_up(files: [List<u8>], more: [List<u8>], name: [u8]) {
  decreases files.size

  claim versions_among(files + more, name)
    == versions_among(files, name) + versions_among(more, name)

  if files.size > 0 { versions_add_up(files[1..], more, name) }
}

proof fn live_files_decide(cells: [u8], at: Int, name: [u8]) {
  decreases max(cells.size - at, 0)

  claim marked_live(cells, at, name) == versions_among(layout.live_files(cells, at), name)

  if header_at(cells, at) is some(found) { live_files_decide(cells, at + found.span(), name) }
}

// So whatever keeps the files that are marked live, as a squeeze does, keeps the live versions.
pub proof fn same_files_same_versions(was: [u8], now: [u8]) {
  require layout.live_files(now, 0) == layout.live_files(was, 0)

  claim every name: List<u8> { marked_live(now, 0, name) == marked_live(was, 0, name) } by {
    // Each side's versions follow from its files alone.
    live_files_decide(was, 0, name)
    live_files_decide(now, 0, name)
  }

  claim is_settled(now) == is_settled(was)
}

pub proof fn gained_version(was: [u8], now: [u8], file: [u8], found: Header, name: [u8]) {
  require layout.live_files(now, 0) == layout.live_files(was, 0) + [file],
    header_at(file, 0) == found

  spec new = version_at(file, 0, found)
  claim marked_live(now, 0, name)
    == marked_live(was, 0, name) + if new.name == name { [new] } else { [] }

  live_files_decide(was, 0, name)
  versions_add_up(layout.live_files(was, 0), [file], name)
}

// What lies before an address doesn't affect the files from there on.
proof fn later_files_are_kept(was: [u8], now: [u8], at: Int, name: [u8]) {
  require 0 <= at, now.size == was.size, every i in at..was.size { now[i] == was[i] }
  decreases max(was.size - at, 0)

  claim marked_live(now, at, name) == marked_live(was, at, name)
  claim layout.end_of_files(now, at) == layout.end_of_files(was, at)

  if header_at(was, at) is some(found) { later_files_are_kept(was, now, at + found.span(), name) }
}

// The versions of that name that are marked live between two addresses.
pub spec fn marked_before(cells: [u8], from: Int, to: Int, name: [u8]) -> List<Version> {
  decreases max(cells.size - from, 0)

  if from >= to { return [] }
  found = header_at(cells, from) else return []
  file = version_at(cells, from, found)
  rest = marked_before(cells, from + found.span(), to, name)
  if found.state() is :live and file.name == name { [file] + rest } else { rest }
}

// Nor does what lies from a file on affect those before it.
pub proof fn earlier_files_are_kept(was: [u8], now: [u8], from: Int, at: Int, name: [u8]) {
  require has_file_at(was, from, at), now.size == was.size, every i in 0..at { now[i] == was[i] }
  decreases max(was.size - from, 0)

  claim marked_live(now, from, name)
    == marked_before(was, from, at, name) + marked_live(now, at, name)
  claim layout.end_of_files(now, from) == layout.end_of_files(now, at)
  claim has_file_at(now, from, at) == (header_at(now, at) is not none)

  if from != at and header_at(was, from) is some(found) {
    earlier_files_are_kept(was, now, from + found.span(), at, name)
    prove now[from..from + header.size] == was[from..from + header.size]
    prove version_at(now, from, found) == version_at(was, from, found)
  }
}

// A mark adds its own file to those that are marked live, or takes it away, and affects no other.
pub proof fn mark_affects_one_file(
  was: [u8],
  now: [u8],
  at: Int,
  found: Header,
  marks: header.Marks,
  name: [u8],
) {
  require has_file_at(was, 0, at), is_remarked(was, now, at, found, marks)

  spec file = version_at(was, at, found)
  spec earlier = marked_before(was, 0, at, name)
  spec later = marked_live(was, at + found.span(), name)
  claim marked_live(was, 0, name)
    == if file.name == name and found.state() is :live {
      earlier + [file] + later
    } else {
      earlier + later
    }

  claim marked_live(now, 0, name)
    == if file.name == name and header.state_after(marks) is :live {
      earlier + [file] + later
    } else {
      earlier + later
    }

  claim layout.end_of_files(now, 0) == layout.end_of_files(was, 0)

  earlier_files_are_kept(was, was, 0, at, name)
  earlier_files_are_kept(was, now, 0, at, name)
  later_files_are_kept(was, now, at + found.span(), name)
  prove version_at(now, at, Header { ..found, marks }) == file
}

pub proof fn superseded_is_first(cells: [u8], from: Int, name: [u8]) {
  require is_cut_replace(cells, name)
  decreases max(cells.size - from, 0)

  claim match superseded_at(cells, from) {
    some(at) => has_file_at(cells, from, at)
      and header_at(cells, at) is some(found)
      and found.state() is :live
      and version_at(cells, at, found).name == name
      and marked_before(cells, from, at, name) == []
    none => marked_live(cells, from, name) == []
  }

  if header_at(cells, from) is some(found) { superseded_is_first(cells, from + found.span(), name) }
}

pub proof fn nothing_to_settle(cells: [u8]) {
  require is_settled(cells)

  claim settled(cells) == cells
}

// Nor does it move or overlap another.
pub proof fn mark_keeps_files(
  was: [u8],
  now: [u8],
  from: Int,
  at: Int,
  found: Header,
  marks: header.Marks,
  other: Int,
) {
  require is_remarked(was, now, at, found, marks), has_file_at(was, from, other)
  require has_file_at(was, from, at) or at + found.span() <= from
  decreases max(was.size - from, 0)

  claim has_file_at(now, from, other)
  claim other == at
    or at + found.span() <= other
    or (header_at(was, other) is some(file) and other + file.span() <= at)

  if header_at(was, from) is some(first) {
    if from != other {
      mark_keeps_files(was, now, from + first.span(), at, found, marks, other)
    }
  }
}

// These versions of that name are marked live, and of each other name those that were live before.
pub spec fn are_marked(was: [u8], now: [u8], name: [u8], marked: List<Version>) -> Bool {
  opaque

  layout.is_clean(now) == layout.is_clean(was) and every other: List<u8> {
    marked_live(now, 0, other) == if other == name { marked } else { live_versions(was, other) }
  }
}

// Whichever of a replace's two versions are marked live, and in either order, just one counts.
pub proof fn one_version_counts(was: [u8], now: [u8], kept: Version, new: Version) {
  spec name = new.name

  require can_replace(was, name), live_versions(was, name) == [kept], not new.has_damaged_name()

  claim if are_marked(was, now, name, [kept]) { are_kept(was, now) }
  claim if are_marked(was, now, name, [new, kept]) { are_kept(was, now) }

  claim if are_marked(was, now, name, [kept, new]) { have_only(was, now, new) }

  claim if are_marked(was, now, name, [new]) { have_only(was, now, new) }
}

// A replace can follow anything that keeps the live versions.
pub proof fn kept_versions_carry_over(was: [u8], kept: [u8], name: List<u8>) {
  require are_kept(was, kept), name.size <= header.max_name_size

  claim can_replace(kept, name) == can_replace(was, name)
  claim live_versions(kept, name) == live_versions(was, name)
  claim every now: List<u8> {
    if are_kept(kept, now) { are_kept(was, now) }
  }

  claim every now: List<u8> {
    every file: Version {
      if have_only(kept, now, file) { have_only(was, now, file) }
    }
  }
}

// Giving a free name its one file neither makes a cut replace nor hides one.
pub proof fn free_name_affects_no_other(was: [u8], now: [u8], name: [u8]) {
  require marked_live(was, 0, name).size == 0, marked_live(now, 0, name).size <= 1
  require every other: List<u8> {
    other == name or marked_live(now, 0, other) == marked_live(was, 0, other)
  }

  claim live_versions(now, name) == marked_live(now, 0, name)
  claim every other: List<u8> {
    other == name or live_versions(now, other) == live_versions(was, other)
  }
}
