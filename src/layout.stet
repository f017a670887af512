// What the cells of the files' area mean, in the words that the claims use. None of this is built.
// Each function follows the headers from address `at`, for as long as there are any.
import ./flash
import ./header { Header }

// The header at that address, if there's a good one whose file fits.
pub spec fn header_at(cells: [u8], at: Int) -> Header? {
  claim if result is some(found) { 0 <= at and at + found.span() <= cells.size }

  if at < 0 or at + header.size > cells.size { return none }
  :header(found) = header.decode(cells[at..at + header.size]) else return none
  if at + found.span() <= cells.size { found } else { none }
}

// Where the files end.
pub spec fn end_of_files(cells: [u8], at: Int) -> Int {
  decreases max(cells.size - at, 0)
  claim at <= result <= max(at, cells.size)

  found = header_at(cells, at) else return at
  end_of_files(cells, at + found.span())
}

// Where the first file that isn't live starts, or else where the files end.
pub spec fn first_gap(cells: [u8], at: Int) -> Int {
  decreases max(cells.size - at, 0)
  claim at <= result <= end_of_files(cells, at)

  found = header_at(cells, at) else return at
  if found.state() is :live { first_gap(cells, at + found.span()) } else { at }
}

// The live files end to end, each with its header and its name.
pub spec fn live_bytes(cells: [u8], at: Int) -> [u8] {
  decreases max(cells.size - at, 0)
  claim result.size <= end_of_files(cells, at) - at

  found = header_at(cells, at) else return []
  rest = live_bytes(cells, at + found.span())
  if found.state() is :live { cells[at..at + found.span()] + rest } else { rest }
}

// The flash is erased from the end of its files to the end of the sector where another header would
// end.
pub spec fn is_undamaged(cells: [u8], geometry: flash.Geometry) -> Bool {
  end = end_of_files(cells, 0)
  every at in end..min((end + header.size).round_up(geometry.sector_size), cells.size) {
    cells[at] == flash.erased_byte
  }
}
