// The words that the claims of several jobs use. None of this is built.
part of catalog

pub spec fn total_span(entries: [Entry]) -> Int { entries.sum(entry => entry.header.span()) }

pub spec fn live_span_of(entries: [Entry]) -> Int {
  entries.sum(entry => if entry.is_live() { Int(entry.header.span()) } else { 0 })
}

spec fn lie_end_to_end(entries: [Entry], end: Int) -> Bool {
  end == total_span(entries) and every i, entry in entries { entry.at == total_span(entries[..i]) }
}

spec fn are_in_order(entries: [Entry]) -> Bool {
  every later in 0..entries.size {
    every earlier in 0..later { entries[earlier].at < entries[later].at }
  }
}

spec fn Entry.has_its_name(self) -> Bool {
  @name.size == if @header.state() is :incomplete { 0 } else { @header.name_size }
}

pub spec fn Entry.fits_on(self, geometry: Geometry) -> Bool {
  @name.size <= @header.name_size and @at + @header.span() <= geometry.capacity()
}

pub spec fn Entry.is_live_as(self, name: [u8]) -> Bool { @is_live() and @name == name }

pub spec fn live_count(entries: [Entry], name: [u8]) -> Int {
  entries.count(entry => entry.is_live_as(name))
}

pub spec fn Catalog.first_gap(self) -> Int {
  @entries.first_where(entry => not entry.is_live())?.at else @end
}

pub spec fn Entry.lies_in(self, cells: [u8]) -> Bool {
  layout.header_at(cells, @at) == @header and appears_at(cells, @name, @at + header.size)
}

// A scan of these cells would come to this file.
pub spec fn Entry.is_file_of(self, cells: [u8]) -> Bool {
  @has_its_name() and @lies_in(cells) and versions.has_file_at(cells, 0, @at)
}

// These are all the files that lie in the cells. It takes bare entries, so that a scan can use it
// before it has a Catalog.
spec fn are_files_of(entries: [Entry], end: Int, cells: [u8]) -> Bool {
  lie_end_to_end(entries, end)
    and (every entry in entries { entry.has_its_name() and entry.lies_in(cells) })
    and layout.header_at(cells, end) is none
    and layout.end_of_files(cells, 0) == end
}

pub spec fn Entry.version_in(self, cells: [u8]) -> versions.Version {
  require @at + @header.span() <= cells.size

  versions.version_at(cells, @at, @header)
}

spec fn Entry.contents_start(self) -> Int { @at + header.size + @name.size }

spec fn Entry.contents_end(self) -> Int { @contents_start() + @header.contents_size }

spec fn Entry.contents_in(self, cells: [u8]) -> [u8] {
  if @contents_end() <= cells.size { cells[@contents_start()..@contents_end()] } else { [] }
}

// The file's name and contents in these cells match its checksum.
pub spec fn Entry.is_intact_in(self, cells: [u8]) -> Bool {
  @contents_end() <= cells.size <= flash.max_capacity
    and crc.crc32(crc.crc32(0, @name), @contents_in(cells)) == @header.body_checksum
}

// These are the file's contents in those cells, and its checksum is right.
spec fn Entry.has_contents(self, contents: [u8], cells: [u8]) -> Bool {
  @is_intact_in(cells) and contents == @contents_in(cells)
}

// The code asks `is_worn_out` instead, so that one slip can't change both it and its claims.
pub spec fn Entry.has_mark_left(self) -> Bool { @header.marks < header.last_mark }

pub spec fn Entry.with_next_mark(self) -> Entry {
  require @has_mark_left()

  Entry { ..self, header: Header { ..@header, marks: @header.marks + 1 } }
}

// Programming these bytes there gives this file its next mark.
spec fn Entry.is_next_mark(self, at: Int, bytes: [u8]) -> Bool {
  at == @at and @has_mark_left() and bytes == header.encode_marks(@header.marks + 1)[..]
}

// The only change is one cleared bit, which gives this file's header its next mark.
pub spec fn Entry.has_next_mark(self, was: [u8], now: [u8]) -> Bool {
  opaque

  @has_mark_left()
    and layout.header_at(now, @at) == Header { ..@header, marks: @header.marks + 1 }
    and any at in @at..@at + 4 { is_one_bit_cleared(was, now, at) }
}

spec fn is_one_bit_cleared(was: [u8], now: [u8], at: Int) -> Bool {
  now.size == was.size
    and 0 <= at < was.size
    and (every i in 0..was.size { i == at or now[i] == was[i] })
    and now[at] & was[at] == now[at]
    and (now[at] ^ was[at]).count_ones() == 1
}

pub spec fn Entry.is_superseded_in(self, cells: [u8]) -> Bool {
  @is_live()
    and @is_file_of(cells)
    and versions.is_cut_replace(cells, @name)
    and versions.superseded_at(cells, 0) == @at
}

// This is the file that a cut replace has superseded in these cells, or there's none.
pub spec fn is_superseded_in(superseded: Entry?, cells: [u8]) -> Bool {
  match superseded {
    some(entry) => entry.is_superseded_in(cells)
    none => versions.is_settled(cells) and versions.settled(cells) == cells
  }
}

// An entry of a catalog, with the marks that it has on the flash.
pub spec fn Entry.as_stored(self, superseded: Entry?) -> Entry {
  if superseded is some(stored) and stored.at == @at { stored } else { self }
}

// A catalog can match the cells in these four ways, each of which is built on the one before. A
// claim supposes the first that's enough for it.

// It knows where the free space starts. That's enough to check that space, or to append.
pub spec fn Catalog.ends_in(self, cells: [u8]) -> Bool {
  cells.size == @geometry.capacity() and layout.end_of_files(cells, 0) == @end
}

// It has every file too, with just the marks that are in these cells. A squeeze's plan needs that.
pub spec fn Catalog.describes(self, cells: [u8]) -> Bool {
  @ends_in(cells) and are_files_of(@entries, @end, cells)
}

// It's what `scan` gives: it describes the cells as they'd be if any superseded file had its mark.
// A job that marks a file needs that.
pub spec fn Catalog.is_scan_of(self, cells: [u8]) -> Bool {
  @ends_in(cells)
    and @describes(versions.settled(cells))
    and (every entry in @entries { entry.as_stored(@superseded).is_file_of(cells) })
    and is_superseded_in(@superseded, cells)
    and if @superseded is some(entry) { @entries.has(entry.with_next_mark()) }
}

// The reads were true too, and the free space is all erased.
// A job that both marks and appends needs that.
spec fn Catalog.is_clean_scan_of(self, cells: [u8]) -> Bool {
  reads_are_true() and @is_scan_of(cells) and layout.is_clean(cells)
}
