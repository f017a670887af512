const sample = Header { marks: 2, name_size: 5, contents_size: 0x0102, body_checksum: 0xAABBCCDD }

test "a header has the documented layout" {
  expect sample.encode()
    == [0xFC, 0xFF, 0xFF, 0xFF, 5, 2, 1, 0, 0, 0xDD, 0xCC, 0xBB, 0xAA, 0xCD, 0x6E, 0x75, 0x35]
}

test "a sealed header reads back" (header: Header) {
  expect decode(header.encode()) == :header(if header.marks == 0 { unsealed } else { header })
}

test "a half-written header covers only itself" (header: Header, unwritten: [u8; size]) {
  var bytes = Header { ..header, marks: 0 }.encode()
  for i in 0..size { bytes[i] |= unwritten[i] }
  expect decode(bytes) == if flash.is_erased(bytes) { :erased } else { :header(unsealed) }
}

test "a flipped bit is noticed, unless it's the last mark or the next" {
  bit = each(0..size * 8)
  var bytes = sample.encode()
  bytes[bit / 8] ^= u8(1 << (bit % 8))
  expect decode(bytes) == match bit {
    1 => :header(Header { ..sample, marks: 1 })
    2 => :header(Header { ..sample, marks: 3 })
    else => :damaged
  }
}

expect decode([0xFF; size]) == :erased
expect decode([0; size]) == :damaged
