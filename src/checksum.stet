// The checksum of a file's name and contents, and what a wrong one says about the damage.
import crc

// CRC-32 works on polynomials, whose terms go from x^0 in the top bit to x^31 in the bottom one.
const one: u32 = 1 << 31
const modulus: u32 = 0xEDB8_8320

pub fn of_body(name: [u8], contents: [u8]) -> u32 { crc.crc32(crc.crc32(0, name), contents) }

fn multiply(left: u32, right: u32) -> u32 {
  var product: u32 = 0, term = right
  for power in 0..32 {
    if left & (one >> power) != 0 { product ^= term }
    term = if term & 1 == 0 { term >> 1 } else { (term >> 1) ^ modulus }
  }

  product
}

// Whether the checksum is wrong, and would be right with one byte of the name changed.
pub fn blames_name(checksum: u32, name: [u8], contents: [u8]) -> Bool {
  claim terminates
  claim never panics
  claim if of_body(name, contents) == checksum { not result }

  if of_body(name, contents) == checksum { return false }

  // The contents multiply the name's checksum by one factor and add their own, whatever the name
  // is. So a guess needn't go through them again.
  own = crc.crc32(0, contents)
  factor = crc.crc32(one, contents) ^ own
  for index in 0..name.size {
    var guess = copy name
    for byte in 0..256 {
      guess[index] = u8(byte)
      if multiply(crc.crc32(0, guess), factor) ^ own == checksum { return true }
    }
  }

  false
}
