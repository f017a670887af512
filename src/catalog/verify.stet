// Looking for the damage that a scan doesn't see, in the live files and in the free space.
part of catalog

// The live files whose checksums are wrong, or that have an earlier live file's name.
pub fn Catalog.damaged_files(self, chip: Chip) -> List<Entry> {
  proved require chip.geometry == @geometry

  var damaged = List<Entry>(), names = Set<List<u8>>()
  for entry in @entries {
    if not entry.is_live() { continue }
    if not names.add(entry.name) {
      damaged.push(entry)
      continue
    }

    _ = read_contents(chip, entry) catch Refusal(_) { damaged.push(entry) }
  }

  damaged
}

// Reads a sector's worth at a time, since the range may be most of the flash.
fn check_erased(chip: Chip, from: Address, to: Address) {
  proved require to <= chip.geometry.capacity()

  claim if reads_are_true() and not fails flash.Fault(_) {
    succeeds == every at in from..to { chip.files[at] == flash.erased_byte }
  }

  for at in from..to by chip.geometry.sector_size {
    size = min(chip.geometry.sector_size, to - at)
    if not flash.is_erased(chip.read(:files, at, size)) { fail Refusal.damaged(at) }
  }
}

pub fn Catalog.check_free_space(self, chip: Chip) {
  proved require chip.geometry == @geometry

  // It refuses just when some byte after the last file isn't erased.
  claim if reads_are_true() and @ends_in(chip.files) and not fails flash.Fault(_) {
    succeeds == layout.is_clean(chip.files)
  }

  check_erased(chip, @end, @geometry.capacity())
}

// A scan only checks a margin after the last file. A wipe that's longer than that hides the files
// beyond it, which only a check of all the free space can show.
pub fn Catalog.fully_checked(take self, chip: Chip) -> Catalog {
  proved require chip.geometry == @geometry

  claim if succeeds { result.entries == old @entries and result.end == old @end }

  // It adds damage just when some byte of the free space isn't erased.
  claim if succeeds and reads_are_true() and (old self).ends_in(chip.files) {
    result.is_damaged == (old @is_damaged or not layout.is_clean(chip.files))
  }

  @check_free_space(chip) catch Refusal(_) { @is_damaged = true }
  self
}
