// Finds files by their checksums alone, so that it works whatever state the other headers, the log
// and the flag are in.
import ./catalog { Entry }
import ./chip { Chip, reads_are_true }
import ./flash { Address, Flash, Geometry }
import ./header
import ./layout
import ./refusals { Refusal }

// How many addresses one read covers. It's small, since each file that's found costs another read.
const window_size = 4096

// A file with both of its checksums right. Its entry has its name whatever its state, and no marks
// if they're damaged.
pub data WholeFile { entry: Entry, has_damaged_marks: Bool }

// `superseded` is the file that the listing calls deleted after a cut replace, despite its marks.
pub data Findings { files: List<WholeFile>, superseded: Entry? }

// Returns none if the file's marks are damaged.
pub fn Findings.state_of(self, file: WholeFile) -> header.State? {
  if file.has_damaged_marks { return none }
  if @superseded?.at == file.entry.at { :deleted } else { file.entry.header.state() }
}

fn WholeFile.end(self) -> Int { @entry.at + @entry.header.span() }

// A header whose own checksum is right, followed within these cells by a name and contents whose
// checksum is right. Its marks don't matter.
spec fn whole_file_at(cells: [u8], at: Int) -> WholeFile? {
  opaque

  claim if result is some(file) {
    file.entry.at == at
      and file.entry.name.size == file.entry.header.name_size
      and file.end() <= cells.size
  }

  name_at = at + header.size
  if not (0 <= at and name_at <= cells.size <= flash.max_capacity) { return none }
  bytes = cells[at..name_at]
  marks = header.decode_marks(bytes)
  found = header.decode_fields(bytes, marks else 0)
  if not header.has_right_checksum(bytes) or at + found.span() > cells.size { return none }
  entry = Entry { at, header: found, name: cells[name_at..name_at + found.name_size] }
  if entry.is_intact_in(cells) {
    WholeFile { entry, has_damaged_marks: marks is none }
  } else {
    none
  }
}

spec fn has_no_file_in(cells: [u8], from: Int, to: Int) -> Bool {
  every at in from..to { whole_file_at(cells, at) is none }
}

// These are whole files, and each whole file that starts before `to` is one of them or starts
// inside one.
spec fn account_for(files: [WholeFile], cells: [u8], to: Int) -> Bool {
  (every file in files { whole_file_at(cells, file.entry.at) == file }) and every at in 0..to {
    whole_file_at(cells, at) is none or any file in files { file.entry.at <= at < file.end() }
  }
}

spec fn all_fit_on(files: [WholeFile], geometry: Geometry) -> Bool {
  every file in files { file.entry.fits_on(geometry) }
}

// The whole file at this address, if there is one. `bytes` are what lies where its header would.
fn file_at(chip: Chip, at: Address, bytes: [u8]) -> WholeFile? {
  proved require bytes.size == header.size

  claim if succeeds and result is some(file) {
    file.entry.at == at and file.entry.fits_on(chip.geometry)
  }

  claim if succeeds and reads_are_true() and appears_at(chip.files, bytes, at) {
    result == whole_file_at(chip.files, at)
  }

  marks = header.decode_marks(bytes)
  found = header.decode_fields(bytes, marks else 0)

  // The size goes first, since it's quicker and rules out most addresses, such as all erased ones.
  if at + found.span() > chip.geometry.capacity() { return none }
  if not header.has_right_checksum(bytes) { return none }
  entry = Entry { at, header: found, name: chip.read(:files, at + header.size, found.name_size) }
  if not catalog.is_intact(chip, entry) { return none }
  WholeFile { entry, has_damaged_marks: marks is none }
}

// The first whole file that starts in this range. It may end beyond it.
fn first_file(chip: Chip, from: Address, to: Address) -> WholeFile? {
  proved require to <= chip.geometry.capacity()

  claim if succeeds and result is some(file) {
    from <= file.entry.at < to and file.entry.fits_on(chip.geometry)
  }

  claim if succeeds and reads_are_true() {
    match result {
      some(file) => whole_file_at(chip.files, file.entry.at) == file
        and has_no_file_in(chip.files, from, file.entry.at)
      none => has_no_file_in(chip.files, from, to)
    }
  }

  for start in from..to by window_size {
    invariant if reads_are_true() { has_no_file_in(chip.files, from, start) }

    end = min(min(start + window_size, to) + header.size - 1, chip.geometry.capacity())
    window = chip.read(:files, start, end - start)
    for at in start..end - header.size + 1 {
      invariant if reads_are_true() { has_no_file_in(chip.files, from, at) }

      bytes = window[at - start..at - start + header.size]
      if file_at(chip, at, bytes) is some(file) { return file }
    }
  }

  none
}

// Adds the whole files that start in this range. After each, it goes on from that file's end.
fn search(chip: Chip, from: Address, to: Address, edit files: List<WholeFile>) {
  proved require to <= chip.geometry.capacity()

  claim if all_fit_on(old files, chip.geometry) { all_fit_on(files, chip.geometry) }
  claim if succeeds and reads_are_true() and account_for(old files, chip.files, from) {
    account_for(files, chip.files, to)
  }

  // It loses no file that was found before, and never misses one at the start of its range.
  claim every file in old files { files.has(file) }
  claim if succeeds
      and reads_are_true()
      and from < to
      and whole_file_at(chip.files, from) is some(first) {
    files.has(first)
  }

  var next = from
  while first_file(chip, next, to) is some(file) {
    invariant if reads_are_true() and account_for(old files, chip.files, from) {
      account_for(files, chip.files, next)
    }

    invariant if reads_are_true() and whole_file_at(chip.files, from) is some(first) {
      next == from or files.has(first)
    }

    next = file.end()
    files.push(file)
  }
}

// The listing's entries, or none of them if it can't be trusted, and the file that it finds
// superseded.
fn listed_entries(chip: Chip) -> (List<Entry>, Entry?) {
  claim if succeeds and reads_are_true() {
    every entry in result.0 { is_listed(entry, result.1, chip.files) }
  }

  listing = catalog.scan(chip) catch Refusal(_) { return ([], none) }
  (if listing.is_damaged { [] } else { listing.entries }, listing.superseded)
}

// A live or deleted file whose checksum is right.
spec fn is_sound(entry: Entry, cells: [u8]) -> Bool {
  entry.header.state() is not :incomplete and entry.is_intact_in(cells)
}

// What the search should find for a listed entry.
spec fn whole_file_of(entry: Entry, superseded: Entry?) -> WholeFile {
  WholeFile { entry: entry.as_stored(superseded), has_damaged_marks: false }
}

// The entry is on the flash, though if it's the superseded one, with a mark fewer.
spec fn is_listed(entry: Entry, superseded: Entry?, cells: [u8]) -> Bool {
  stored = entry.as_stored(superseded)
  stored.is_file_of(cells)
    and (stored == entry or (stored.is_live() and entry == stored.with_next_mark()))
}

proof fn listed_file_is_whole(entry: Entry, superseded: Entry?, cells: [u8]) {
  require is_listed(entry, superseded, cells), is_sound(entry, cells)

  claim whole_file_at(cells, entry.at) == whole_file_of(entry, superseded)
}

// Looks at every address from 0 up. The search starts afresh at each listed live or deleted file.
// Otherwise, what a cut copy left could pass for the start of a whole file that runs on over a real
// one, and so hide it.
pub fn whole_files(chip: Chip) -> Findings fails flash.Fault {
  claim never uses Flash except [Chip.read]
  claim if succeeds { all_fit_on(result.files, chip.geometry) }
  claim if succeeds and reads_are_true() { account_for(result.files, chip.files, chip.files.size) }

  // On an undamaged flash with no squeeze under way, it finds each of the listing's live and
  // deleted files, in the listing's state.
  claim if succeeds
      and reads_are_true()
      and not flash.is_flag_set(chip.flag)
      and layout.is_undamaged(chip.files, chip.geometry) {
    last catalog.scan returned listing
      and listing.is_scan_of(chip.files)
      and every entry in listing.entries {
        if is_sound(entry, chip.files) {
          file = whole_file_of(entry, listing.superseded)
          result.files.has(file) and result.state_of(file) == entry.header.state()
        }
      }
  }

  (entries, superseded) = listed_entries(chip)
  prove every entry in entries {
    if reads_are_true() and is_sound(entry, chip.files) {
      whole_file_at(chip.files, entry.at) == whole_file_of(entry, superseded)
    }
  } by {
    listed_file_is_whole(entry, superseded, chip.files)
  }

  var files = List<WholeFile>(), from: Address = 0
  for index, entry in entries {
    invariant index == 0 or from <= entries[index - 1].at
    invariant if reads_are_true() { account_for(files, chip.files, from) }
    invariant every passed in entries[..index] {
      if reads_are_true() and is_sound(passed, chip.files) and passed.at != from {
        files.has(whole_file_of(passed, superseded))
      }
    }

    if entry.header.state() is :incomplete { continue }
    search(chip, from, entry.at, edit files)
    from = entry.at
  }

  search(chip, from, chip.geometry.capacity(), edit files)
  Findings { files, superseded }
}

// Only a search from the start can tell whether the address lies inside another file.
pub fn contents_at(chip: Chip, address: Int) -> List<u8> {
  claim never uses Flash except [Chip.read]

  // It refuses just the addresses that aren't in the table.
  claim if reads_are_true() and not fails flash.Fault(_) {
    last whole_files returned found
      and succeeds == any file in found.files { file.entry.at == address }
  }

  files = whole_files(chip).files
  file = files.first_where(found => found.entry.at == address) else fail Refusal.no_whole_file
  catalog.read_contents(chip, file.entry)
}
