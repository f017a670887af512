// What the cells of the files' area mean, in the words that the claims use. None of this is built.
// Each function follows the headers from address `at`, for as long as there are any.
part lemmas/layout

import ./flash
import ./header { Header }

// The header at that address, if there's a good one whose file fits.
pub spec fn header_at(cells: [u8], at: Int) -> Header? {
  claim if result is some(found) { 0 <= at and at + found.span() <= cells.size }

  if at < 0 or at + header.size > cells.size { return none }
  :header(found) = header.decode(cells[at..at + header.size]) else return none
  if at + found.span() <= cells.size { found } else { none }
}

// Where the files end.
pub spec fn end_of_files(cells: [u8], at: Int) -> Int {
  decreases max(cells.size - at, 0)
  claim at <= result <= max(at, cells.size)

  found = header_at(cells, at) else return at
  end_of_files(cells, at + found.span())
}

// Where the first file that isn't live starts, or else where the files end.
pub spec fn first_gap(cells: [u8], at: Int) -> Int {
  decreases max(cells.size - at, 0)
  claim at <= result <= end_of_files(cells, at)

  found = header_at(cells, at) else return at
  if found.state() is :live { first_gap(cells, at + found.span()) } else { at }
}

// The live files in order, each with its header and its name.
pub spec fn live_files(cells: [u8], at: Int) -> List<List<u8>> {
  decreases max(cells.size - at, 0)

  found = header_at(cells, at) else return []
  rest = live_files(cells, at + found.span())
  if found.state() is :live { [cells[at..at + found.span()]] + rest } else { rest }
}

// Those files end to end.
pub spec fn live_bytes(cells: [u8], at: Int) -> [u8] {
  decreases max(cells.size - at, 0)
  claim result.size <= end_of_files(cells, at) - at

  found = header_at(cells, at) else return []
  rest = live_bytes(cells, at + found.span())
  if found.state() is :live { cells[at..at + found.span()] + rest } else { rest }
}

// The bytes that the files which aren't live take up.
pub spec fn recoverable(cells: [u8]) -> Int { end_of_files(cells, 0) - live_bytes(cells, 0).size }

// The flash is erased from the end of its files to the end of the sector where another header would
// end.
pub spec fn is_undamaged(cells: [u8], geometry: flash.Geometry) -> Bool {
  end = end_of_files(cells, 0)
  every at in end..min((end + header.size).round_up(geometry.sector_size), cells.size) {
    cells[at] == flash.erased_byte
  }
}

// All of the free space is erased, as on a new chip.
pub spec fn is_clean(cells: [u8]) -> Bool {
  every at in end_of_files(cells, 0)..cells.size { cells[at] == flash.erased_byte }
}

// The live files of `now` are those of `was` and then these, and its free space is erased.
pub spec fn has_gained(was: [u8], now: [u8], files: List<List<u8>>) -> Bool {
  opaque

  live_files(now, 0) == live_files(was, 0) + files and is_clean(now)
}

// What a squeeze has to leave: the live files end to end, and erased flash where the rest were.
pub spec fn squeezed(cells: [u8]) -> [u8] {
  claim result.size == cells.size

  packed = live_bytes(cells, 0)
  end = end_of_files(cells, 0)
  packed + repeated_byte(flash.erased_byte, end - packed.size) + cells[end..]
}

// That has the same live files in the same order, each in one piece, with nothing between them.
pub proof fn squeezed_has_the_live_files(cells: [u8]) {
  spec after = squeezed(cells)
  claim live_files(after, 0) == live_files(cells, 0)
  claim first_gap(after, 0) == end_of_files(after, 0)
  claim end_of_files(after, 0) == live_bytes(cells, 0).size

  before_the_gap(cells, 0)
  if first_gap(cells, 0) < end_of_files(cells, 0) { moved_files(cells, 0, after, 0) }
}

pub proof fn squeezed_is_clean(cells: [u8]) {
  require is_clean(cells)

  claim is_clean(squeezed(cells))

  squeezed_has_the_live_files(cells)
}

pub proof fn squeezed_is_undamaged(cells: [u8], geometry: flash.Geometry) {
  require cells.size == geometry.capacity(), is_undamaged(cells, geometry)

  claim is_undamaged(squeezed(cells), geometry)

  squeezed_has_the_live_files(cells)
}

// It's the same as before up to the first gap, and altogether if there's none.
pub proof fn squeezed_starts_the_same(cells: [u8]) {
  spec gap = first_gap(cells, 0)
  claim squeezed(cells)[..gap] == cells[..gap]
  claim if gap == end_of_files(cells, 0) { squeezed(cells) == cells }
  claim (gap == end_of_files(cells, 0)) == (recoverable(cells) == 0)

  before_the_gap(cells, 0)
}
