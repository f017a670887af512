import system { FakeDisk }
import ./chip

with Fs, Disk, FileInfo, FileControl = FakeDisk.new()

const small = Geometry { sector_size: 64, sector_count: 3 }

fn new_image() -> Image {
  create("flash.img", small)
  open_to_change("flash.img")
}

test "a new chip is erased, and programming only clears bits" {
  with Flash = new_image() {
    for area in Area.all {
      expect flash.is_erased(Flash.read(area, 0, small.size_of(area)))
    }

    Flash.program(:files, 63, [0x0F, 0x3C])
    Flash.program(:files, 63, [0xF5, 0xFF])
    expect Flash.read(:files, 62, 4) == [0xFF, 0x05, 0x3C, 0xFF]
  }
}

test "an erase sets every bit of its block, and no other" {
  blocks: List<Block> = [:sector(0), :sector(1), :sector(2), :spare, :log, :flag]
  sizes = [64, 64, 64, 64, 43, 4]
  chosen = each(0..6)
  with Flash = new_image() {
    for area in Area.all {
      Flash.program(area, 0, List.filled(small.size_of(area), u8(0)))
    }

    Flash.erase(blocks[chosen])
  }

  var expected = List<u8>()
  for index, size in sizes {
    expected.grow_by(size, if index == chosen { 0xFF } else { 0 })
  }

  expect io.read("flash.img")[label_size..] == expected
}

test "a file with a damaged label or the wrong size isn't an image" {
  create("flash.img", small)
  good = io.read("flash.img")
  var flipped = copy good
  flipped[each(0..busy_at)] ^= 1
  for contents in [flipped, copy good[..good.size - 1], good + [0xFF], []] {
    io.save("bad.img", contents)
    expect open_to_read("bad.img") fails NotAnImage {}
  }
}

test "a cut leaves an operation half done" {
  var device = new_image()
  device.cut_after = 1
  with Flash = take device {
    Flash.program(:spare, 0, [0; 64])
    expect Flash.erase(:spare) fails :power_lost
    expect Flash.read(:spare, 30, 4) == [0xFF, 0xFF, 0, 0]
    expect Flash.program(:files, 0, [1, 2, 3, 4]) fails :power_lost
    expect Flash.read(:files, 0, 4) == [1, 2, 0xFF, 0xFF]
  }
}

test "a label that describes too large a chip isn't accepted" {
  var label = encode_label(Geometry { sector_size: 1 << 24, sector_count: 128 })
  expect decode_label(label) is not none
  label.store_le32(sector_count_at, 129)
  label.store_le32(checksum_at, crc.crc32(0, label[..checksum_at]))
  expect decode_label(label) is none
}

fn spare_after_programming(was: [u8; 64], at: Size, bytes: [u8]) -> List<u8> {
  require at + bytes.size <= was.size

  tested claim if succeeds { result == chip.after_program(was, at, bytes, []) }

  with Flash = new_image() {
    Flash.program(:spare, 0, was)
    Flash.program(:spare, at, bytes)
    Flash.read(:spare, 0, was.size)
  }
}

test "the image programs as the proofs assume" (was: [u8; 64], place: u8, bytes: List<u8>) {
  at = Int(place) % was.size
  expect spare_after_programming(was, at, bytes.first_items(was.size - at)) succeeds
}
