// Reading a file's contents, to hand them over, check them or compare them.
part of catalog

fn read_unchecked(chip: Chip, entry: Entry) -> List<u8> {
  proved require entry.fits_on(chip.geometry)

  chip.read(:files, entry.at + header.size + entry.name.size, entry.header.contents_size)
}

pub fn read_contents(chip: Chip, entry: Entry) -> List<u8> {
  proved require entry.fits_on(chip.geometry)

  // It returns what lies behind the header and the name, and only if the header's checksum is right
  // for the name and those bytes.
  claim if succeeds {
    last Flash.read(area, from, size) returned bytes
      and area is :files
      and from == entry.contents_start()
      and size == entry.header.contents_size
      and result == bytes
      and crc.crc32(crc.crc32(0, entry.name), result) == entry.header.body_checksum
  }

  claim if reads_are_true() and not fails flash.Fault(_) {
    succeeds == entry.is_intact_in(chip.files) and (fails or entry.has_contents(result, chip.files))
  }

  // It only refuses a file whose checksum is wrong.
  claim if fails Refusal(_) {
    last Flash.read returned bytes
      and crc.crc32(crc.crc32(0, entry.name), bytes) != entry.header.body_checksum
  }

  contents = read_unchecked(chip, entry)
  if checksum.of_body(entry.name, contents) != entry.header.body_checksum {
    fail Refusal.bad_checksum
  }

  contents
}

pub fn is_intact(chip: Chip, entry: Entry) -> Bool {
  proved require entry.fits_on(chip.geometry)

  claim if succeeds and reads_are_true() { result == entry.is_intact_in(chip.files) }

  _ = read_contents(chip, entry) catch Refusal(_) { return false }
  true
}

fn has_damaged_name(chip: Chip, entry: Entry) -> Bool {
  proved require entry.fits_on(chip.geometry)

  claim if succeeds
      and reads_are_true()
      and entry.is_live()
      and entry.has_its_name()
      and entry.lies_in(chip.files) {
    result == entry.version_in(chip.files).has_damaged_name()
  }

  checksum.blames_name(entry.header.body_checksum, entry.name, read_unchecked(chip, entry))
}

// Different contents can share a checksum, and damage can make them the same, so this compares
// both.
fn have_same_contents(chip: Chip, one: Entry, other: Entry) -> Bool {
  proved require one.fits_on(chip.geometry) and other.fits_on(chip.geometry)

  claim if succeeds and reads_are_true() {
    result
      == (one.header.body_checksum == other.header.body_checksum
        and one.contents_in(chip.files) == other.contents_in(chip.files))
  }

  one.header.body_checksum == other.header.body_checksum
    and read_unchecked(chip, one) == read_unchecked(chip, other)
}

// Whether the only live file with that name is sound, and has just these contents.
pub fn Catalog.already_has(self, chip: Chip, name: [u8], contents: [u8]) -> Bool {
  proved require chip.geometry == @geometry

  claim if succeeds and result and reads_are_true() and @is_scan_of(chip.files) {
    @only_live_file(name) returns entry
      and entry.is_intact_in(chip.files)
      and entry.version_in(chip.files).contents == contents
  }

  entry = @only_live_file(name) catch _ { return false }
  if entry.header.contents_size != contents.size { return false }
  stored = read_contents(chip, entry) catch Refusal(_) { return false }
  stored == contents
}
