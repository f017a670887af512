// The header that comes before each file's name and contents. Its numbers are little-endian.
//
//      0  marks (4)          a count, kept as the number of low bits that are clear
//      4  name size (1)
//      5  contents size (4)
//      9  body checksum (4)  CRC-32 of the name and the contents
//     13  checksum (4)       CRC-32 of bytes 4 to 12
//
// Every change to a file's state clears one more mark. That's a single bit, so it either happens or
// doesn't, whenever the power fails.
//
//     0 marks       the other fields may be half written, and nothing follows them
//     1 mark        the fields are whole, but the name and the contents may not be
//     2, 4, … 30    the file is live
//     3, 5, … 31    the file is deleted
must not panic

import crc
import ./flash

pub const size = 17
pub const max_name_size = 255
pub const last_mark = 31  // This is odd, so a live file can always be deleted.

const name_size_at = 4
const contents_size_at = 5
const body_checksum_at = 9
const checksum_at = 13

pub type Marks = Int where 0 <= it <= last_mark
pub type State = incomplete | live | deleted

pub data Header { marks: Marks, name_size: u8, contents_size: u32, body_checksum: u32 }

pub type Decoded = erased | header(Header) | damaged

// What a header with no marks counts as, whatever its other bytes say.
const unsealed = Header { marks: 0, name_size: 0, contents_size: 0, body_checksum: 0 }

pub fn state_after(marks: Marks) -> State {
  if marks < 2 { :incomplete } else if marks % 2 == 0 { :live } else { :deleted }
}

pub fn Header.state(self) -> State { state_after(@marks) }

// The bytes that the header and its file take up together.
pub fn Header.span(self) -> Size { size + Int(@name_size) + Int(@contents_size) }

fn marks_word(marks: Marks) -> u32 { u32.max_value() <<% marks }

// The first bytes of a header that has this many marks.
pub fn encode_marks(marks: Marks) -> [u8; 4] { marks_word(marks).le_bytes() }

pub fn Header.encode(self) -> [u8; size] {
  var bytes = [flash.erased_byte; size]
  bytes.store_le32(0, marks_word(@marks))
  bytes[name_size_at] = @name_size
  bytes.store_le32(contents_size_at, @contents_size)
  bytes.store_le32(body_checksum_at, @body_checksum)
  bytes.store_le32(checksum_at, crc.crc32(0, bytes[name_size_at..checksum_at]))
  bytes
}

// Returns none if the marks aren't a count.
pub fn decode_marks(bytes: [u8]) -> Marks? {
  require bytes.size == size

  word = bytes.load_le32(0)
  marks = try Marks.of(word.trailing_zeros())
  if word == marks_word(marks) { marks } else { none }
}

// Whether the header's own checksum is right. It leaves out the marks.
pub fn has_right_checksum(bytes: [u8]) -> Bool {
  require bytes.size == size

  bytes.load_le32(checksum_at) == crc.crc32(0, bytes[name_size_at..checksum_at])
}

// Reads the fields that follow the marks, without checking them.
pub fn decode_fields(bytes: [u8], marks: Marks) -> Header {
  require bytes.size == size

  Header {
    marks,
    name_size: bytes[name_size_at],
    contents_size: bytes.load_le32(contents_size_at),
    body_checksum: bytes.load_le32(body_checksum_at),
  }
}

pub fn decode(bytes: [u8]) -> Decoded {
  require bytes.size == size

  if flash.is_erased(bytes) { return :erased }
  marks = decode_marks(bytes) else return :damaged
  if marks == 0 { return :header(unsealed) }
  if has_right_checksum(bytes) { :header(decode_fields(bytes, marks)) } else { :damaged }
}

pub proof fn sealed_header_reads_back(header: Header) {
  require header.marks > 0

  claim decode(header.encode()) == :header(header)

  bytes = header.encode()
  prove marks_word(header.marks).trailing_zeros() == header.marks
  prove bytes[0] != flash.erased_byte
}

// However its other fields were torn, a header with no marks covers only itself.
pub proof fn unsealed_header_is_empty(bytes: [u8]) {
  require bytes.size == size, bytes.starts_with(encode_marks(0))

  claim decode(bytes) is :erased or decode(bytes) == :header(unsealed)
}

pub proof fn each_mark_clears_one_bit(marks: Marks) {
  require marks < last_mark

  claim marks_word(marks + 1) & ~marks_word(marks) == 0
  claim (marks_word(marks + 1) ^ marks_word(marks)).count_ones() == 1
}

pub proof fn marks_alternate(marks: Marks) {
  claim if state_after(marks) is :live { marks < last_mark and state_after(marks + 1) is :deleted }
  claim if state_after(marks) is :deleted and marks < last_mark { state_after(marks + 1) is :live }
}

pub proof fn marks_are_stored(bytes: [u8], found: Header) {
  require bytes.size == size, decode(bytes) == :header(found)

  claim every i in 0..4 { bytes[i] == encode_marks(found.marks)[i] }
}

// The marks come first, and no other byte depends on them.
pub proof fn marks_lead(header: Header, marks: Marks) {
  claim every i in 0..4 { header.encode()[i] == encode_marks(header.marks)[i] }
  claim every i in 4..size { header.encode()[i] == Header { ..header, marks }.encode()[i] }
}

// The checksum leaves out the marks, so a sealed header stays good as they change.
pub proof fn marks_can_change(was: [u8], now: [u8], found: Header, marks: Marks) {
  require was.size == size, decode(was) == :header(found), found.marks > 0, marks > 0
  require now.size == size, now[..4] == encode_marks(marks)[..], now[4..] == was[4..]

  claim decode(now) == :header(Header { ..found, marks })

  prove now.load_le32(0) == marks_word(marks)
  prove marks_word(marks).trailing_zeros() == marks
}

// Programming the next mark changes one bit of one byte, unless that's among those that are missed.
pub proof fn next_mark_is_in_one_byte(marks: Marks, missed: u8) {
  require marks < last_mark

  spec was = encode_marks(marks)
  spec next = encode_marks(marks + 1)
  spec place = marks / 8
  claim every i in 0..4 { i == place or next[i] == was[i] }
  claim next[place] & was[place] == next[place] and (next[place] ^ was[place]).count_ones() == 1

  claim was[place] & (next[place] | missed) == next[place]
    or (missed != 0 and was[place] & (next[place] | missed) == was[place])
}
