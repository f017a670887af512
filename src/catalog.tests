import ./fake_flash { Cut, FakeFlash, Tear, sample_contents }
import ./layouts { add, delete, restore }

const small = Geometry { sector_size: 64, sector_count: 4 }

fn contents_of(name: Str) -> List<u8> {
  read_contents(Chip(small), scan(Chip(small)).only_live_file(name))
}

fn states() -> List<header.State> { scan(Chip(small)).entries.map(entry => entry.header.state()) }

// This has "a" at address 0 and "b" at 28, and is erased from 56 on.
fn flash_with_two_files() -> FakeFlash {
  var device = FakeFlash(small)
  with Flash = edit device {
    add(small, "a", "first file")
    add(small, "b", "other file")
  }

  device
}

test "files lie end to end, and read back" with Flash = FakeFlash(small) {
  add(small, "ios", sample_contents(1, 100))
  add(small, "empty", [])
  add(small, "config", "hostname r1")
  expect scan(Chip(small)).entries.map(entry => Int(entry.at)) == [0, 120, 142]
  expect scan(Chip(small)).free() == 256 - 176
  expect contents_of("ios") == sample_contents(1, 100)
  expect contents_of("empty") == []
  expect contents_of("config") == "hostname r1".bytes
  expect contents_of("conf") fails :no_live_file
  expect add(small, "ios", []) fails :name_in_use
}

test "a file may fill the flash, but no more" with Flash = FakeFlash(small) {
  expect add(small, "a", sample_contents(1, 239)) fails :no_room(257, 256)
  left = each(0, 1, 16, 17)
  add(small, "a", sample_contents(1, 238 - left))
  expect contents_of("a") == sample_contents(1, 238 - left)
  expect add(small, "b", []) fails :no_room(18, _)
}

test "a copy that loses power is whole or absent, and can be made again" {
  var device = flash_with_two_files()
  cut = Cut { after: each(0..5), tear: each(Tear.all) }
  device.cut = cut
  with Flash = edit device {
    expect add(small, "c", sample_contents(3, 70)) fails :power_lost
    if scan(Chip(small)).find_live("c") is none { add(small, "c", sample_contents(3, 70)) }
    expect contents_of("c") == sample_contents(3, 70)
    expect contents_of("b") == "other file".bytes
    expect states() == [:live, :live, :live] or states() == [:live, :live, :incomplete, :live]
  }

  expect device.erased.is_empty()
}

test "damaged contents are refused" {
  var device = flash_with_two_files()
  device.areas[0][each(18..28)] ^= 0x10
  with Flash = edit device {
    expect contents_of("a") fails :bad_checksum
    expect contents_of("b") == "other file".bytes
  }
}

test "whichever bit flips, a file is read right or refused" {
  var device = flash_with_two_files()
  with Flash = edit device {
    delete(small, "a")
    add(small, "a", "newer")
  }

  for bit in 0..device.files().size * 8 {
    var flipped = copy device
    flipped.areas[0][bit / 8] ^= u8(1 << (bit % 8))
    with Flash = take flipped {
      for (name, contents) in [("a", "newer"), ("b", "other file")] {
        found = contents_of(name) catch Refusal(_) { continue }
        expect found == contents.bytes
      }
    }
  }
}

test "a damaged or wiped header stops changes, but earlier files can be read" {
  var device = flash_with_two_files()
  device.areas[0][28..45].fill(each(0, 0x55, 0xFF))
  with Flash = edit device {
    expect contents_of("a") == "first file".bytes
    expect contents_of("b") fails :damaged(28)
    expect add(small, "c", []) fails :damaged(28)
  }
}

test "a header whose file would pass the end is damage" with Flash = FakeFlash(small) {
  Flash.program(
    :files,
    0,
    Header { marks: 2, name_size: 1, contents_size: 239, body_checksum: 0 }.encode(),
  )
  expect scan(Chip(small)).is_damaged
}

test "a file isn't programmed over flash that isn't erased" with Flash = FakeFlash(small) {
  Flash.program(:files, 200, [0xFE])
  expect add(small, "a", sample_contents(1, 190)) fails :damaged(192)
  expect states() == []
}

type FreeAddress = Int where 128 <= it < 256

type NewSize = Int where 0 <= it <= 182

// The flash works before the copy, since its stray bit lies beyond the sectors that a scan checks.
test "wherever a stray bit is, a copy leaves a flash that can be changed" (
  stray_at: FreeAddress,
  size: NewSize,
  tear: Tear,
) {
  var device = flash_with_two_files()
  device.areas[0][stray_at] ^= 1
  device.cut = Cut { after: each(0..=5), tear }
  with Flash = edit device {
    add(small, "c", sample_contents(3, size)) catch e {
      // A bit that's well clear of the file is no reason to refuse it.
      if e is Refusal(_) {
        expect stray_at < 56 + 18 + size + header.size + small.sector_size
      }
    }
  }

  device.cut = none
  with Flash = edit device { expect delete(small, "b") succeeds }
}

fn count_zero_bits(device: FakeFlash) -> Int {
  device.files().sum(byte => 8 - Int(byte.count_ones()))
}

test "a deletion or a restore clears one bit, until the marks run out and the file is copied" {
  var device = flash_with_two_files()
  zero_bits = count_zero_bits(device)
  for change in 1..=29 {
    with Flash = edit device {
      if change % 2 == 1 { delete(small, "a") } else { restore(small, "a") }
      expect states() == [if change % 2 == 1 { :deleted } else { :live }, :live]
    }

    expect count_zero_bits(device) == zero_bits + change
  }

  with Flash = edit device {
    restore(small, "a")
    expect states() == [:deleted, :live, :live]
    expect contents_of("a") == "first file".bytes
  }

  expect device.erased.is_empty()
}

test "a restore takes the newest copy, or the numbered one" with Flash = flash_with_two_files() {
  delete(small, "a")
  expect delete(small, "a") fails :no_live_file
  add(small, "a", "newer")
  expect restore(small, "a", 1) fails :name_in_use
  delete(small, "a")
  restore(small, "a")
  expect contents_of("a") == "newer".bytes
  delete(small, "a")
  for number in [Int.min_value(), 0, 2, 4] {
    expect restore(small, "a", number) fails :wrong_number
  }

  restore(small, "a", 1)
  expect contents_of("a") == "first file".bytes
  expect restore(small, "c") fails :no_deleted_file
}

// A deleted file, under a name that's one bit from another's or else of another length.
data Version { name: VersionName, size: VersionSize }

type VersionName = a | c | ab

type VersionSize = Int where 0 <= it <= 8

type Versions = List<Version> where it.size <= 4

test "whichever bit flips, a restore gives the newest version or none" (versions: Versions) {
  var device = FakeFlash(small), newest = Map<Text, List<u8>>()
  for index, version in versions {
    contents = List.filled(version.size, u8(index))
    newest[version.name.name] = contents
    with Flash = edit device {
      add(small, version.name.name, contents)
      delete(small, version.name.name)
    }
  }

  for name, contents in newest {
    with Flash = copy device { expect restored_contents(name) == contents }
    for bit in 0..versions.sum(version => 17 + version.name.name.size + version.size) * 8 {
      var flipped = copy device
      flipped.areas[0][bit / 8] ^= u8(1 << (bit % 8))
      with Flash = take flipped {
        found = restored_contents(name) catch Refusal(_) { continue }
        expect found == contents
      }
    }
  }
}

fn restored_contents(name: Str) -> List<u8> {
  restore(small, name)
  contents_of(name)
}

test "an incomplete copy can't be restored" {
  var device = flash_with_two_files()
  device.cut = Cut { after: 4, tear: :nothing }
  with Flash = edit device {
    expect add(small, "c", "all but its mark") fails :power_lost
    expect restore(small, "c") fails :no_deleted_file
    expect restore(small, "c", 3) fails :wrong_number
  }
}

test "a deletion that loses power leaves a file that's live or can be restored" {
  var device = flash_with_two_files()
  device.cut = Cut { after: 0, tear: each(Tear.all) }
  with Flash = edit device {
    expect delete(small, "a") fails :power_lost
    if states() == [:deleted, :live] { restore(small, "a") }
    expect contents_of("a") == "first file".bytes
  }
}
