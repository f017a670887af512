// Reading and damaging the cells of `f` directly, by the tests' own account of its format. An
// address runs on from the sectors through the spare, the log and the flag.
import server/scenarios { write_file }
import ../main { image_bytes }

const label_size = 32
pub const marks_size = 4
pub const header_size = 17

// The cells of `with_image`'s usual flash: in its sectors, and in all of its areas.
pub const capacity = 800
pub const cell_count = 992

pub fn cells(from: Size, to: Size) -> List<u8> {
  copy image_bytes()[label_size + from..label_size + to]
}

pub fn set_cells(at: Size, bytes: [u8]) {
  var contents = image_bytes()
  contents[label_size + at..label_size + at + bytes.size].copy_from(bytes)
  write_file("f", contents)
}

pub fn fill_cells(from: Size, to: Size, byte: u8) { set_cells(from, List.filled(to - from, byte)) }

pub fn flip_bits(at: Size, bits: u8) { set_cells(at, [cells(at, at + 1)[0] ^ bits]) }

// Where a file's header, name and contents start, and where it ends.
pub data Place { start: Size, name: Size, contents: Size, end: Size }

// Finds a file by its number in the listing. The headers before its own have to be undamaged.
pub fn place_of(number: Int) -> Place {
  start = if number == 1 { 0 } else { place_of(number - 1).end }
  sizes = cells(start + marks_size, start + header_size)
  contents = start + header_size + Int(sizes[0])
  Place { start, name: start + header_size, contents, end: contents + Int(sizes.load_le32(1)) }
}

// This flips a bit of the contents' size.
pub fn damage_header(number: Int) { flip_bits(place_of(number).start + marks_size + 1, 1) }

pub fn damage_contents(number: Int) { flip_bits(place_of(number).end - 1, 1) }

// Flips the bits that turn the first byte of a file's name from one to the other.
pub fn damage_name(number: Int, from: u8, to: u8) {
  at = place_of(number).name
  expect cells(at, at + 1) == [from]
  flip_bits(at, from ^ to)
}

// The bits of a header's first byte that first make its file live, delete it and restore it.
pub const live_mark: u8 = 0b0010
pub const deleted_mark: u8 = 0b0100
pub const restored_mark: u8 = 0b1000

pub fn flip_mark(number: Int, mark: u8) { flip_bits(place_of(number).start, mark) }

pub fn set_mark_count(number: Int, count: Int) {
  set_cells(place_of(number).start, (u32.max_value() <<% count).le_bytes())
}

pub fn size_of_sectors() -> Size { image_bytes().load_le32(8) }

fn number_of_sectors() -> Size { image_bytes().load_le32(12) }

pub fn log_start() -> Size { size_of_sectors() * (number_of_sectors() + 1) }

// This flips a bit that the plan's own checksum covers.
pub fn damage_plan() { flip_bits(log_start() + 5, 1) }

pub const staged_bit: u8 = 0b01
pub const done_bit: u8 = 0b10

pub fn flip_first_status(bit: u8) { flip_bits(log_start() + 16 + 8 * number_of_sectors(), bit) }

// A stray bit in the usual flash's last byte is reported at the start of that sector.
pub fn flip_last_free_bit() { flip_bits(capacity - 1, 1) }

pub const last_sector = 700
