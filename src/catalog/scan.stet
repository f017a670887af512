// Making a catalog by following the headers.
//
// If the power fails between a replace's two marks, both versions are marked live. The later one on
// the flash then counts as live, and the earlier one is *superseded*: it counts as deleted, though
// it still lacks that mark.
part of catalog

// Reads what lies at `at`, where the flash's files may go on as far as `limit`.
pub fn read_header(chip: Chip, at: Address, limit: Address) -> header.Decoded {
  proved require limit <= chip.geometry.capacity()

  claim if succeeds and result is :header(found) { at + found.span() <= limit }

  if limit - at < header.size { return :erased }
  decoded = header.decode(chip.read(:files, at, header.size))
  if decoded is :header(found) and found.span() > limit - at { :damaged } else { decoded }
}

fn read_entry(chip: Chip, at: Address, found: Header) -> Entry {
  proved require at + found.span() <= chip.geometry.capacity()

  name_size = if found.state() is :incomplete { 0 } else { found.name_size }
  Entry { at, header: found, name: chip.read(:files, at + header.size, name_size) }
}

pub fn is_squeeze_unfinished(chip: Chip) -> Bool {
  flash.is_flag_set(chip.read(:flag, 0, chip.geometry.size_of(:flag)))
}

// If the files end at `end`, the flash has to be erased from there up to this address. A squeeze
// erases the rest of the last sector, so that mustn't hide files behind a wiped header.
fn margin_end(geometry: Geometry, end: Address) -> Address {
  min((end + header.size).round_up(geometry.sector_size), geometry.capacity())
}

// Partway through a squeeze the headers don't line up, so there's no catalog to be had.
pub fn scan(chip: Chip) -> Catalog {
  claim if succeeds { result.geometry == chip.geometry }

  // It finds the files that are there, and says whether anything else follows them.
  claim if succeeds and reads_are_true() {
    result.is_scan_of(chip.files)
      and result.is_damaged == not layout.is_undamaged(chip.files, chip.geometry)
  }

  // It refuses just when the flag is set.
  claim if reads_are_true() {
    if flash.is_flag_set(chip.flag) { fails } else { never fails Refusal(_) }
  }

  if is_squeeze_unfinished(chip) { fail Refusal.squeeze_unfinished }
  geometry = chip.geometry
  var entries = List<Entry>(), end: Address = 0
  while read_header(chip, end, geometry.capacity()) is :header(found) {
    invariant if reads_are_true() {
      layout.end_of_files(chip.files, end) == layout.end_of_files(chip.files, 0)
        and every entry in entries { entry.lies_in(chip.files) }
    }

    entries.push(read_entry(chip, end, found))
    end += found.span()
  }

  is_damaged = not flash.is_erased(chip.read(:files, end, margin_end(geometry, end) - end))
  prove if reads_are_true() {
    every entry in entries { entry.is_file_of(chip.files) }
  } by {
    entries_are_files(entries, end, chip.files, 0, [])
  }

  var superseded: Entry? = none
  if find_superseded(chip, entries) is some(index) {
    proof if reads_are_true() { settled_entries(entries, end, chip.files, index) }
    superseded = entries[index]
    entries[index].header.marks += 1
  } else {
    proof if reads_are_true() { versions.nothing_to_settle(chip.files) }
  }

  Catalog { geometry, entries, end, is_damaged, superseded }
}

// The name of each live entry that has an earlier live entry's name.
fn repeated_names(entries: [Entry]) -> List<List<u8>> {
  claim every name: List<u8> {
    result.count_of(name) == max(live_count(entries, name) - 1, 0)
  }

  var repeats = List<List<u8>>(), names = Set<[u8]>()
  for index, entry in entries {
    invariant every name: List<u8> {
      names.has(name) == (live_count(entries[..index], name) > 0)
        and repeats.count_of(name) == max(live_count(entries[..index], name) - 1, 0)
    }

    if entry.is_live() and not names.add(entry.name) { repeats.push(entry.name) }
  }

  repeats
}

// Just two of these entries are live under one name, it's this one, and neither's name is damaged.
spec fn is_lone_pair(entries: [Entry], name: [u8], cells: [u8]) -> Bool {
  opaque

  live_count(entries, name) == 2
    and (every other: List<u8> { other == name or live_count(entries, other) <= 1 })
    and every entry in entries {
      if entry.is_live_as(name) {
        entry.has_its_name()
          and entry.lies_in(cells)
          and not entry.version_in(cells).has_damaged_name()
      }
    }
}

// A cut replace leaves one pair of files with the same name. Any more are damage, and so is a pair
// whose names only match because one has changed.
fn find_superseded(chip: Chip, entries: [Entry]) -> Size? {
  proved require every entry in entries { entry.fits_on(chip.geometry) }

  claim if succeeds and result is some(index) { index < entries.size and entries[index].is_live() }
  claim if succeeds and result is some(index) { live_count(entries, entries[index].name) == 2 }
  claim if succeeds and reads_are_true() and result is none {
    every name: List<u8> { not is_lone_pair(entries, name, chip.files) }
  }

  spec end = total_span(entries)
  claim if succeeds and reads_are_true() and are_files_of(entries, end, chip.files) {
    match result {
      some(index) => entries[index].is_superseded_in(chip.files)
      none => versions.is_settled(chip.files)
    }
  } by {
    if result is some(index) {
      entries_are_files(entries, end, chip.files, 0, entries[index].name)
      first_of_pair_is_superseded(entries, end, chip.files, 0, index)
    }
  }

  prove if are_files_of(entries, end, chip.files) {
    every name: List<u8> {
      versions.marked_live(chip.files, 0, name).size == live_count(entries, name)
    }
  } by {
    prove every name: List<u8> {
      versions.marked_live(chip.files, 0, name).size == live_count(entries, name)
    } by {
      entries_are_files(entries, end, chip.files, 0, name)
    }
  }

  repeats = repeated_names(entries)
  prove every name: List<u8> {
    if are_files_of(entries, end, chip.files) and versions.is_cut_replace(chip.files, name) {
      repeats == [name]
    }
  } by {
    prove every other in repeats { other == name } by { prove repeats.count_of(other) > 0 }
  }

  prove every name: List<u8> {
    if is_lone_pair(entries, name, chip.files) { repeats == [name] }
  } by {
    prove every other in repeats { other == name } by { prove repeats.count_of(other) > 0 }
  }

  [name] = repeats else return none
  proof if are_files_of(entries, end, chip.files) {
    entries_are_files(entries, end, chip.files, 0, name)
  }

  prove live_count(entries, name) == 2
  for index, entry in entries {
    invariant if reads_are_true() and are_files_of(entries, end, chip.files) {
      every i in 0..index {
        if entries[i].is_live_as(name) { not entries[i].version_in(chip.files).has_damaged_name() }
      }
    }

    if entry.is_live() and entry.name == name and has_damaged_name(chip, entry) { return none }
  }

  entries.find_where(entry => entry.is_live() and entry.name == name)
}
