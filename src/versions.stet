// Which version of a file is live, in the words that the claims use. None of this is built.
part lemmas/versions

import ./checksum
import ./chip { after_program }
import ./flash
import ./header { Header }
import ./layout { header_at }

// A file, apart from its place and its marks.
pub data Version { name: List<u8>, contents: List<u8>, checksum: u32 }

pub spec fn Version.has_damaged_name(self) -> Bool {
  opaque

  checksum.blames_name(@checksum, @name, @contents)
}

// A file that has just been copied.
pub spec fn new_version(name: [u8], contents: [u8]) -> Version {
  require name.size <= header.max_name_size, contents.size <= flash.max_capacity

  Version { name, contents, checksum: checksum.of_body(name, contents) }
}

// The file behind this header.
pub spec fn version_at(cells: [u8], at: Int, found: Header) -> Version {
  require 0 <= at, at + found.span() <= cells.size

  name_at = at + header.size
  Version {
    name: cells[name_at..name_at + found.name_size],
    contents: cells[name_at + found.name_size..at + found.span()],
    checksum: found.body_checksum,
  }
}

// The files of that name whose marks say that they're live, in order, from address `at` on.
pub spec fn marked_live(cells: [u8], at: Int, name: [u8]) -> List<Version> {
  decreases max(cells.size - at, 0)

  found = header_at(cells, at) else return []
  file = version_at(cells, at, found)
  rest = marked_live(cells, at + found.span(), name)
  if found.state() is :live and file.name == name { [file] + rest } else { rest }
}

// Just two files are marked live under one name, it's this one, and neither's name is damaged.
pub spec fn is_cut_replace(cells: [u8], name: [u8]) -> Bool {
  pair = marked_live(cells, 0, name)
  pair.size == 2
    and not pair[0].has_damaged_name()
    and not pair[1].has_damaged_name()
    and every other: List<u8> { other == name or marked_live(cells, 0, other).size <= 1 }
}

// The files of that name that count as live.
pub spec fn live_versions(cells: [u8], name: [u8]) -> List<Version> {
  marked = marked_live(cells, 0, name)
  if is_cut_replace(cells, name) { [marked[1]] } else { marked }
}

// Each name has the same live versions, and the free space is erased if it was.
pub spec fn are_kept(was: [u8], now: [u8]) -> Bool {
  opaque

  layout.is_clean(now) == layout.is_clean(was)
    and every name: List<u8> { live_versions(now, name) == live_versions(was, name) }
}

// The same, except that this is now the only live version of its name.
pub spec fn have_only(was: [u8], now: [u8], file: Version) -> Bool {
  opaque

  layout.is_clean(now) == layout.is_clean(was) and every name: List<u8> {
    live_versions(now, name) == if name == file.name { [file] } else { live_versions(was, name) }
  }
}

// Every other name has the same live versions.
pub spec fn only_differ_in(was: [u8], now: [u8], name: [u8]) -> Bool {
  opaque

  every other: List<u8> {
    other == name or live_versions(now, other) == live_versions(was, other)
  }
}

// The name has one live version, and no damage could be mistaken for a cut in replacing it.
pub spec fn can_replace(cells: [u8], name: [u8]) -> Bool {
  live = live_versions(cells, name)
  live.size == 1
    and not live[0].has_damaged_name()
    and every other: List<u8> { live_versions(cells, other).size <= 1 }
}

// The marks alone say which files are live.
pub spec fn is_settled(cells: [u8]) -> Bool {
  every name: List<u8> { not is_cut_replace(cells, name) }
}

// The address of the first file from `at` on that's marked live and is one of a cut replace's two.
pub spec fn superseded_at(cells: [u8], at: Int) -> Int? {
  decreases max(cells.size - at, 0)
  claim if result is some(first) {
    header_at(cells, first) is some(file)
      and is_cut_replace(cells, version_at(cells, first, file).name)
  }

  found = header_at(cells, at) else return none
  if found.state() is :live and is_cut_replace(cells, version_at(cells, at, found).name) {
    at
  } else {
    superseded_at(cells, at + found.span())
  }
}

// The cells once that file has been given the mark that deletes it.
pub spec fn settled(cells: [u8]) -> [u8] {
  opaque

  claim result.size == cells.size

  at = superseded_at(cells, 0) else return cells
  found = header_at(cells, at) else return cells
  if found.state() is :live {
    after_program(cells, at, header.encode_marks(found.marks + 1), [])
  } else {
    cells
  }
}

// Following the headers from `from` leads to a file at `at`.
pub spec fn has_file_at(cells: [u8], from: Int, at: Int) -> Bool {
  decreases max(cells.size - from, 0)
  claim if result {
    from <= at
      and header_at(cells, at) is some(file)
      and at + file.span() <= layout.end_of_files(cells, from)
  }

  found = header_at(cells, from) else return false
  from == at or has_file_at(cells, from + found.span(), at)
}

// The file at `at` has gone from one header to the other, and nothing has changed but its marks.
pub spec fn is_remarked(was: [u8], now: [u8], at: Int, found: Header, marks: header.Marks) -> Bool {
  now.size == was.size
    and header_at(was, at) == found
    and header_at(now, at) == Header { ..found, marks }
    and every i in 0..was.size { at <= i < at + 4 or now[i] == was[i] }
}
