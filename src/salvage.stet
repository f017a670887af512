// Finds files by their checksums alone, so that it works whatever state the other headers, the log
// and the flag are in.
import ./catalog { Entry, Refusal }
import ./chip { Chip }
import ./flash { Address }
import ./header

// How many addresses one read covers. It's small, since each file that's found costs another read.
const window_size = 4096

// A file with both of its checksums right. Its entry has its name whatever its state, and no marks
// if they're damaged.
pub data WholeFile { entry: Entry, has_damaged_marks: Bool }

fn WholeFile.end(self) -> Int { @entry.at + @entry.header.span() }

// The whole file at this address, if there is one. `bytes` are what lies where its header would.
fn file_at(chip: Chip, at: Address, bytes: [u8]) -> WholeFile? {
  proved require bytes.size == header.size

  marks = header.decode_marks(bytes)
  found = header.decode_fields(bytes, marks else 0)

  // The size goes first, since it's quicker and rules out most addresses, such as all erased ones.
  if at + found.span() > chip.geometry.capacity() { return none }
  if not header.has_right_checksum(bytes) { return none }
  entry = Entry { at, header: found, name: chip.read(:files, at + header.size, found.name_size) }
  if not catalog.is_intact(chip, entry) { return none }
  WholeFile { entry, has_damaged_marks: marks is none }
}

// The first whole file that starts in this range. It may end beyond it.
fn first_file(chip: Chip, from: Address, to: Address) -> WholeFile? {
  proved require to <= chip.geometry.capacity()

  for start in from..to by window_size {
    end = min(min(start + window_size, to) + header.size - 1, chip.geometry.capacity())
    window = chip.read(:files, start, end - start)
    for at in start..end - header.size + 1 {
      bytes = window[at - start..at - start + header.size]
      if file_at(chip, at, bytes) is some(file) { return file }
    }
  }

  none
}

// Adds the whole files that start in this range. After each, it goes on from that file's end.
fn search(chip: Chip, from: Address, to: Address, edit files: List<WholeFile>) {
  proved require to <= chip.geometry.capacity()

  var next = from
  while first_file(chip, next, to) is some(file) {
    next = file.end()
    files.push(file)
  }
}

// The listing's live and deleted files, or none of them if it can't be trusted.
fn listed_files(chip: Chip) -> List<Entry> {
  listing = catalog.scan(chip) catch Refusal(_) { return [] }
  if listing.is_damaged { return [] }
  listing.entries.filter(entry => entry.header.state() is not :incomplete)
}

// The search starts afresh at each listed file. Otherwise, what a cut copy left could pass for the
// start of a whole file that runs on over a real one, and so hide it.
pub fn whole_files(chip: Chip) -> List<WholeFile> {
  var files = List<WholeFile>(), from: Address = 0
  for entry in listed_files(chip) {
    search(chip, from, entry.at, edit files)
    from = entry.at
  }

  search(chip, from, chip.geometry.capacity(), edit files)
  files
}

// Only a search from the start can tell whether the address lies inside another file.
pub fn contents_at(chip: Chip, address: Int) -> List<u8> {
  files = whole_files(chip)
  file = files.first_where(found => found.entry.at == address) else fail Refusal.no_whole_file
  catalog.read_contents(chip, file.entry)
}
