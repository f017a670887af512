import crc
import ./fake_flash { FakeFlash }
import ./layouts { add }

const small = Geometry { sector_size: 64, sector_count: 4 }

// A live file, as it lies on the flash.
fn file_bytes(name: [u8], contents: [u8]) -> List<u8> {
  fields = header.Header {
    marks: 2,
    name_size: u8(name.size),
    contents_size: u32(contents.size),
    body_checksum: crc.crc32(0, concat([name, contents])),
  }

  concat([fields.encode(), name, contents])
}

fn addresses(geometry: Geometry) -> List<Int> {
  whole_files(Chip(geometry)).files.map(file => Int(file.entry.at))
}

test "a file is found across the end of a read, and at the very end of the sectors" {
  geometry = Geometry { sector_size: window_size + 40, sector_count: 1 }
  at = each(window_size - 20..=window_size + 22)
  with Flash = FakeFlash(geometry) {
    Flash.program(:files, at, file_bytes("a", []))
    expect addresses(geometry) == [at]
  }
}

test "a file isn't found in the spare, or if it runs on into it" with Flash = FakeFlash(small) {
  bytes = file_bytes("a", "contents")
  inside = each(0..bytes.size)
  Flash.program(:files, 256 - inside, bytes[..inside])
  Flash.program(:spare, 0, bytes[inside..])
  expect addresses(small) == []
}

test "a file inside another only shows if a flipped bit has broken that one" {
  inner = file_bytes("b", "inner")
  outer = file_bytes("a", concat([inner, "tail"]))
  at = each(0..outer.size)
  var device = FakeFlash(small)
  with Flash = edit device { Flash.program(:files, 0, outer) }
  device.areas[0][at] ^= u8(1 << each(0..8))
  with Flash = edit device {
    if at < 4 {
      expect addresses(small) == [0]
      expect contents_at(Chip(small), 0) == concat([inner, "tail"])
      expect contents_at(Chip(small), 18) fails :no_whole_file
    } else if 18 + 4 <= at < 18 + inner.size {
      expect addresses(small) == []
    } else {
      expect addresses(small) == [18]
      expect contents_at(Chip(small), 18) == "inner".bytes
      expect contents_at(Chip(small), 0) fails :no_whole_file
    }
  }
}

type Files = List<layouts.File> where it.size <= 8

test "every live and deleted file of an undamaged flash is found" (files: Files) {
  geometry = Geometry { sector_size: 100, sector_count: 16 }
  with Flash = layouts.flash_with(geometry, files) {
    chip = Chip(geometry)
    found = whole_files(chip).files
    for index, entry in catalog.scan(chip).entries {
      if entry.header.state() is :incomplete { continue }
      expect found.has(WholeFile { entry, has_damaged_marks: false })
      expect contents_at(chip, entry.at) == files[index].contents(index)
    }
  }
}

// The cut copy holds the start of a file whose contents are the very bytes that the next copy
// writes.
test "what a cut copy left can't hide the listed file after it" {
  lookalike = file_bytes("x", file_bytes("b", "kept"))
  var device = FakeFlash(small)
  device.cut = fake_flash.Cut { after: 3, tear: :second_half }
  with Flash = edit device {
    expect add(small, "a", concat([".".repeat(18), lookalike[..18]])) fails :power_lost
    add(small, "b", "kept")
    expect catalog.scan(Chip(small)).live_file("b").at == 54
    expect addresses(small) == [36, 54]
    expect contents_at(Chip(small), 54) == "kept".bytes
  }
}
