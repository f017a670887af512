// The inductions behind the claims about a squeezed flash.
part of layout

proof fn before_the_gap(cells: [u8], at: Int) {
  require 0 <= at <= cells.size
  decreases cells.size - at

  spec gap = first_gap(cells, at)
  spec end = end_of_files(cells, at)
  spec packed = live_bytes(cells, at)
  claim gap - at <= packed.size and packed[..gap - at] == cells[at..gap]
  claim gap == end or packed.size + header.size <= end - at

  if header_at(cells, at) is some(found) { before_the_gap(cells, at + found.span()) }
}

// Headers don't say where they are, so files read back the same wherever they're put.
proof fn moved_files(cells: [u8], at: Int, moved: [u8], to: Int) {
  spec packed = live_bytes(cells, at)

  require appears_at(moved, packed, to), header_at(moved, to + packed.size) is none
  decreases max(cells.size - at, 0)

  claim live_files(moved, to) == live_files(cells, at)
  claim first_gap(moved, to) == to + packed.size and end_of_files(moved, to) == to + packed.size

  if header_at(cells, at) is some(found) {
    if found.state() is :live {
      moved_files(cells, at + found.span(), moved, to + found.span())
    } else {
      moved_files(cells, at + found.span(), moved, to)
    }
  }
}

// What's programmed beyond the last file doesn't affect the files before it.
pub proof fn files_are_kept(was: [u8], now: [u8], at: Int) {
  spec end = end_of_files(was, at)

  require 0 <= at <= was.size, now.size == was.size, every i in 0..end { now[i] == was[i] }
  decreases was.size - at

  claim live_files(now, at) == live_files(was, at) + live_files(now, end)
  claim end_of_files(now, at) == end_of_files(now, end)

  if header_at(was, at) is some(found) {
    prove now[at..at + header.size] == was[at..at + header.size]
    files_are_kept(was, now, at + found.span())
  }
}
