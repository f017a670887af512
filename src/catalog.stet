// The files on the flash. They lie end to end from address 0, each behind its header, and the rest
// is erased.
part prefix, replace, lemmas/catalog, lemmas/copy_in, lemmas/prefix, lemmas/replace

import crc
import ./checksum
import ./chip { Chip, after_program, reads_are_true }
import ./flash { Address, Flash, Geometry }
import ./header { Header, Marks }
import ./layout
import ./refusals { Refusal }
import ./versions

pub type Name = Text where 1 <= it.size <= header.max_name_size

// In a catalog, an incomplete entry's name is empty, since it may not have been written.
pub data Entry { at: Address, header: Header, name: List<u8> }

// `end` is the address after the last entry. If the flash is damaged there, the entries are just
// those that come before the damage.
pub type Catalog {
  pub readonly geometry: Geometry,
  pub readonly entries: List<Entry>,
  pub readonly end: Address,
  pub readonly is_damaged: Bool,
  // A file that a cut replace has superseded, as it lies on the flash. In `entries`, it already has
  // the mark that deletes it.
  pub readonly superseded: Entry?,
}
  claim lie_end_to_end(@entries, @end)
  claim @end <= @geometry.capacity()
  claim every entry in @entries {
    entry.has_its_name() and entry.at + entry.header.span() <= @end
  }
  claim if @superseded is some(entry) { entry.is_live() and entry.fits_on(@geometry) }

pub spec fn total_span(entries: [Entry]) -> Int { entries.sum(entry => entry.header.span()) }

pub spec fn live_span_of(entries: [Entry]) -> Int {
  entries.sum(entry => if entry.is_live() { Int(entry.header.span()) } else { 0 })
}

spec fn lie_end_to_end(entries: [Entry], end: Int) -> Bool {
  end == total_span(entries) and every i, entry in entries { entry.at == total_span(entries[..i]) }
}

spec fn Entry.has_its_name(self) -> Bool {
  @name.size == if @header.state() is :incomplete { 0 } else { @header.name_size }
}

pub spec fn Entry.fits_on(self, geometry: Geometry) -> Bool {
  @name.size <= @header.name_size and @at + @header.span() <= geometry.capacity()
}

// The catalog has every file that lies in these cells, and no other.
pub spec fn Catalog.describes(self, cells: [u8]) -> Bool {
  cells.size == @geometry.capacity()
    and (every entry in @entries { entry.lies_in(cells) })
    and layout.header_at(cells, @end) is none
    and layout.end_of_files(cells, 0) == @end
}

// The same, of a catalog that's being made.
spec fn are_files_of(entries: [Entry], end: Int, cells: [u8]) -> Bool {
  lie_end_to_end(entries, end)
    and (every entry in entries { entry.has_its_name() and entry.lies_in(cells) })
    and layout.header_at(cells, end) is none
    and layout.end_of_files(cells, 0) == end
}

// The catalog describes these cells as they'd be if any superseded file had its mark.
pub spec fn Catalog.is_scan_of(self, cells: [u8]) -> Bool {
  @ends_in(cells)
    and @describes(versions.settled(cells))
    and (every entry in @entries { entry.as_stored(@superseded).is_file_of(cells) })
    and is_superseded_in(@superseded, cells)
    and if @superseded is some(entry) { @entries.has(entry.with_next_mark()) }
}

// This is the file that a cut replace has superseded in these cells, or there's none.
pub spec fn is_superseded_in(superseded: Entry?, cells: [u8]) -> Bool {
  match superseded {
    some(entry) => entry.is_superseded_in(cells)
    none => versions.is_settled(cells) and versions.settled(cells) == cells
  }
}

// The catalog knows where the free space of these cells starts.
pub spec fn Catalog.ends_in(self, cells: [u8]) -> Bool {
  cells.size == @geometry.capacity() and layout.end_of_files(cells, 0) == @end
}

// An entry of a catalog, with the marks that it has on the flash.
pub spec fn Entry.as_stored(self, superseded: Entry?) -> Entry {
  if superseded is some(stored) and stored.at == @at { stored } else { self }
}

pub spec fn Entry.with_next_mark(self) -> Entry {
  require @header.marks < header.last_mark

  Entry { ..self, header: Header { ..@header, marks: @header.marks + 1 } }
}

// A scan of these cells would come to this file.
pub spec fn Entry.is_file_of(self, cells: [u8]) -> Bool {
  @has_its_name() and @lies_in(cells) and versions.has_file_at(cells, 0, @at)
}

pub spec fn Entry.is_superseded_in(self, cells: [u8]) -> Bool {
  @is_live()
    and @is_file_of(cells)
    and versions.is_cut_replace(cells, @name)
    and versions.superseded_at(cells, 0) == @at
}

pub spec fn Entry.version_in(self, cells: [u8]) -> versions.Version {
  require @at + @header.span() <= cells.size

  versions.version_at(cells, @at, @header)
}

pub spec fn Entry.is_live_as(self, name: [u8]) -> Bool { @is_live() and @name == name }

pub spec fn live_count(entries: [Entry], name: [u8]) -> Int {
  entries.count(entry => entry.is_live_as(name))
}

pub spec fn Entry.lies_in(self, cells: [u8]) -> Bool {
  layout.header_at(cells, @at) == @header and appears_at(cells, @name, @at + header.size)
}

pub spec fn Catalog.first_gap(self) -> Int {
  @entries.first_where(entry => not entry.is_live())?.at else @end
}

// The only change is one cleared bit, which gives this file's header its next mark.
pub spec fn Entry.has_next_mark(self, was: [u8], now: [u8]) -> Bool {
  opaque

  @header.marks < header.last_mark
    and layout.header_at(now, @at) == Header { ..@header, marks: @header.marks + 1 }
    and any at in @at..@at + 4 { is_one_bit_cleared(was, now, at) }
}

spec fn is_one_bit_cleared(was: [u8], now: [u8], at: Int) -> Bool {
  now.size == was.size
    and 0 <= at < was.size
    and (every i in 0..was.size { i == at or now[i] == was[i] })
    and now[at] & was[at] == now[at]
    and (now[at] ^ was[at]).count_ones() == 1
}

pub fn Entry.is_live(self) -> Bool { @header.state() is :live }

// Reads what lies at `at`, where the flash's files may go on as far as `limit`.
pub fn read_header(chip: Chip, at: Address, limit: Address) -> header.Decoded {
  proved require limit <= chip.geometry.capacity()

  claim if succeeds and result is :header(found) { at + found.span() <= limit }

  if limit - at < header.size { return :erased }
  decoded = header.decode(chip.read(:files, at, header.size))
  if decoded is :header(found) and found.span() > limit - at { :damaged } else { decoded }
}

fn read_entry(chip: Chip, at: Address, found: Header) -> Entry {
  proved require at + found.span() <= chip.geometry.capacity()

  name_size = if found.state() is :incomplete { 0 } else { found.name_size }
  Entry { at, header: found, name: chip.read(:files, at + header.size, name_size) }
}

pub fn is_squeeze_unfinished(chip: Chip) -> Bool {
  flash.is_flag_set(chip.read(:flag, 0, chip.geometry.size_of(:flag)))
}

// If the files end at `end`, the flash has to be erased from there up to this address. A squeeze
// erases the rest of the last sector, so that mustn't hide files behind a wiped header.
fn margin_end(geometry: Geometry, end: Address) -> Address {
  min((end + header.size).round_up(geometry.sector_size), geometry.capacity())
}

// Partway through a squeeze the headers don't line up, so there's no catalog to be had.
pub fn scan(chip: Chip) -> Catalog {
  claim if succeeds { result.geometry == chip.geometry }

  // It finds the files that are there, and says whether anything else follows them.
  claim if succeeds and reads_are_true() {
    result.is_scan_of(chip.files)
      and result.is_damaged == not layout.is_undamaged(chip.files, chip.geometry)
  }

  // It refuses just when the flag is set.
  claim if reads_are_true() {
    if flash.is_flag_set(chip.flag) { fails } else { never fails Refusal(_) }
  }

  if is_squeeze_unfinished(chip) { fail Refusal.squeeze_unfinished }
  geometry = chip.geometry
  var entries = List<Entry>(), end: Address = 0
  while read_header(chip, end, geometry.capacity()) is :header(found) {
    invariant if reads_are_true() {
      layout.end_of_files(chip.files, end) == layout.end_of_files(chip.files, 0)
        and every entry in entries { entry.lies_in(chip.files) }
    }

    entries.push(read_entry(chip, end, found))
    end += found.span()
  }

  is_damaged = not flash.is_erased(chip.read(:files, end, margin_end(geometry, end) - end))
  prove if reads_are_true() {
    every entry in entries { entry.is_file_of(chip.files) }
  } by {
    entries_are_files(entries, end, chip.files, 0, [])
  }

  var superseded: Entry? = none
  if find_superseded(chip, entries) is some(index) {
    proof if reads_are_true() { settled_entries(entries, end, chip.files, index) }
    superseded = entries[index]
    entries[index].header.marks += 1
  } else {
    proof if reads_are_true() { versions.nothing_to_settle(chip.files) }
  }

  Catalog { geometry, entries, end, is_damaged, superseded }
}

pub fn Catalog.free(self) -> Int { @geometry.capacity() - @end }

// The bytes that the live files take up.
pub fn Catalog.live_span(self) -> Int {
  claim result == live_span_of(@entries)

  @entries.sum(entry => if entry.is_live() { Int(entry.header.span()) } else { 0 })
}

// Nothing may change a flash whose entries we can't all see.
pub fn Catalog.fail_if_damaged(self) {
  if @is_damaged { fail Refusal.damaged(@end) }
}

pub fn Catalog.find_live(self, name: [u8]) -> Entry? {
  @entries.first_where(entry => entry.is_live() and entry.name == name)
}

pub fn Catalog.live_file(self, name: [u8]) -> Entry {
  if @find_live(name) is some(entry) { return entry }
  @fail_if_damaged()  // It may lie beyond the damage.
  fail Refusal.no_live_file
}

// Two live files only share a name if bits have flipped by themselves. Either may be the one that
// the user kept, so this picks neither.
pub fn Catalog.only_live_file(self, name: [u8]) -> Entry {
  claim if succeeds {
    @entries.has(result) and every entry in @entries {
      (entry.is_live() and entry.name == name) == (entry == result)
    }
  }

  found = @live_file(name)
  if @entries.any(entry => entry.is_live() and entry.name == name and entry.at != found.at) {
    fail Refusal.shared_name
  }

  found
}

// Deleted files can share a name, so a user picks one by its place in the listing, from 1. The name
// has to match too, since a squeeze changes the numbers.
pub fn Catalog.numbered_file(self, name: [u8], number: Int) -> Entry {
  if number < 1 or number > @entries.size { fail Refusal.wrong_number }
  entry = @entries[number - 1]
  if entry.name != name { fail Refusal.wrong_number }
  entry
}

fn read_unchecked(chip: Chip, entry: Entry) -> List<u8> {
  proved require entry.fits_on(chip.geometry)

  chip.read(:files, entry.at + header.size + entry.name.size, entry.header.contents_size)
}

pub fn read_contents(chip: Chip, entry: Entry) -> List<u8> {
  proved require entry.fits_on(chip.geometry)

  // It returns what lies behind the header and the name, and only if the header's checksum is right
  // for the name and those bytes.
  claim if succeeds {
    last Flash.read(area, from, size) returned bytes
      and area is :files
      and from == entry.at + header.size + entry.name.size
      and size == entry.header.contents_size
      and result == bytes
      and crc.crc32(crc.crc32(0, entry.name), result) == entry.header.body_checksum
  }

  claim if reads_are_true() and not fails flash.Fault(_) {
    succeeds == entry.is_intact_in(chip.files)
      and (fails or appears_at(chip.files, result, entry.at + header.size + entry.name.size))
  }

  // It only refuses a file whose checksum is wrong.
  claim if fails Refusal(_) {
    last Flash.read returned bytes
      and crc.crc32(crc.crc32(0, entry.name), bytes) != entry.header.body_checksum
  }

  contents = read_unchecked(chip, entry)
  if checksum.of_body(entry.name, contents) != entry.header.body_checksum {
    fail Refusal.bad_checksum
  }

  contents
}

// The file's name and contents in these cells match its checksum.
pub spec fn Entry.is_intact_in(self, cells: [u8]) -> Bool {
  from = @at + header.size + @name.size
  to = from + @header.contents_size
  to <= cells.size <= flash.max_capacity
    and crc.crc32(crc.crc32(0, @name), cells[from..to]) == @header.body_checksum
}

pub fn is_intact(chip: Chip, entry: Entry) -> Bool {
  proved require entry.fits_on(chip.geometry)

  claim if succeeds and reads_are_true() { result == entry.is_intact_in(chip.files) }

  _ = read_contents(chip, entry) catch Refusal(_) { return false }
  true
}

// The live files whose checksums are wrong, or that have an earlier live file's name.
pub fn Catalog.damaged_files(self, chip: Chip) -> List<Entry> {
  proved require chip.geometry == @geometry

  var damaged = List<Entry>(), names = Set<List<u8>>()
  for entry in @entries {
    if not entry.is_live() { continue }
    if not names.add(entry.name) {
      damaged.push(entry)
      continue
    }

    _ = read_contents(chip, entry) catch Refusal(_) { damaged.push(entry) }
  }

  damaged
}

// Reads a sector's worth at a time, since the range may be most of the flash.
fn check_erased(chip: Chip, from: Address, to: Address) {
  proved require to <= chip.geometry.capacity()

  claim if reads_are_true() and not fails flash.Fault(_) {
    succeeds == every at in from..to { chip.files[at] == flash.erased_byte }
  }

  for at in from..to by chip.geometry.sector_size {
    size = min(chip.geometry.sector_size, to - at)
    if not flash.is_erased(chip.read(:files, at, size)) { fail Refusal.damaged(at) }
  }
}

pub fn Catalog.check_free_space(self, chip: Chip) {
  proved require chip.geometry == @geometry

  // It refuses just when some byte after the last file isn't erased.
  claim if reads_are_true() and @ends_in(chip.files) and not fails flash.Fault(_) {
    succeeds == layout.is_clean(chip.files)
  }

  check_erased(chip, @end, @geometry.capacity())
}

// A scan only checks a margin after the last file. A wipe that's longer than that hides the files
// beyond it, which only a check of all the free space can show.
pub fn Catalog.fully_checked(take self, chip: Chip) -> Catalog {
  proved require chip.geometry == @geometry

  claim if succeeds { result.entries == old @entries and result.end == old @end }

  // It adds damage just when some byte of the free space isn't erased.
  claim if succeeds and reads_are_true() and (old self).ends_in(chip.files) {
    result.is_damaged == (old @is_damaged or not layout.is_clean(chip.files))
  }

  @check_free_space(chip) catch Refusal(_) { @is_damaged = true }
  self
}

// The file with that number, or else the live one with that name.
pub fn Catalog.file_to_get(take self, chip: Chip, name: [u8], number: Int?) -> Entry {
  proved require chip.geometry == @geometry

  // It only says that there's no such file if nothing can be hidden in the free space.
  claim if (fails Refusal(:no_live_file) or fails Refusal(:wrong_number))
      and reads_are_true()
      and (old self).ends_in(chip.files) {
    layout.is_clean(chip.files)
  }

  claim if succeeds {
    result.name == name
      and if number is some(chosen) {
        (old @entries).get(chosen - 1) == result
      } else {
        (old @entries).has(result) and every other in old @entries {
          (other.is_live() and other.name == name) == (other == result)
        }
      }
  }

  // Finding a file costs no read.
  claim if succeeds { Flash.read never called }

  {
    if number is some(chosen) { @numbered_file(name, chosen) } else { @only_live_file(name) }
  } catch refusal {
    if refusal is :no_live_file | :wrong_number { @fully_checked(chip).fail_if_damaged() }
    fail refusal
  }
}

fn set_marks(edit chip: Chip, at: Address, marks: Marks) {
  proved require at + header.size <= chip.geometry.capacity()

  chip.program(:files, at, header.encode_marks(marks))
}

fn add_mark(edit chip: Chip, entry: Entry) {
  proved require entry.fits_on(chip.geometry) and 0 < entry.header.marks < header.last_mark

  claim chip.only_differs_in(:files, old chip)
  claim if entry.lies_in(old chip.files) {
    entry.has_next_mark(old chip.files, chip.files) or (fails and chip.files == old chip.files)
  }

  claim if entry.lies_in(old chip.files) {
    chip.files
        == after_program(old chip.files, entry.at, header.encode_marks(entry.header.marks + 1), [])
      or (fails and chip.files == old chip.files)
  }

  claim if entry.is_file_of(old chip.files) and entry.header.marks >= 2 {
    entry.is_toggled(old chip.files, chip.files) or (fails and chip.files == old chip.files)
  } by {
    if entry.has_next_mark(old chip.files, chip.files) {
      next_mark_toggles(entry, old chip.files, chip.files)
    }
  }

  proof if entry.lies_in(chip.files) {
    torn_mark_is_whole(chip.files, entry, chip.noise)
    mark_is_whole_or_absent(chip.files, entry, [])
    mark_is_whole_or_absent(chip.files, entry, chip.noise)
  }

  set_marks(edit chip, entry.at, entry.header.marks + 1)
}

// Whether a call has programmed all of these bytes at that address of the files' area.
spec fn has_programmed(address: Int, wanted: [u8]) -> Bool {
  any Flash.program(area, at, bytes) returned _ {
    area is :files and at == address and bytes == wanted
  }
}

// A new file's header, before it has any marks.
fn header_for(name: [u8], contents: [u8]) -> Header {
  require name.size <= header.max_name_size, contents.size <= flash.max_capacity

  Header {
    marks: 0,
    name_size: u8(name.size),
    contents_size: u32(contents.size),
    body_checksum: checksum.of_body(name, contents),
  }
}

// A whole new file, as it lies on the flash.
spec fn live_file_bytes(name: [u8], contents: [u8]) -> List<u8> {
  require name.size <= header.max_name_size, contents.size <= flash.max_capacity

  Header { ..header_for(name, contents), marks: 2 }.encode() + name + contents
}

// The bytes that a new file takes up.
pub fn span_of(name: [u8], contents: [u8]) -> Int { header.size + name.size + contents.size }

// Checks that a file of this span can follow the last entry and `reserved` bytes of other new
// files.
fn Catalog.check_room(self, chip: Chip, span: Int, reserved: Address = 0) {
  proved require chip.geometry == @geometry and span >= 0

  needed = reserved + span
  if needed > @free() { fail Refusal.no_room(needed, @free()) }

  // The next scan checks the new margin, and damage there would stop every later change.
  check_erased(chip, @end + reserved, margin_end(@geometry, @end + needed))
}

// Writes a live file at `end`, which is where the flash's files end.
fn write_file(edit chip: Chip, end: Address, name: [u8], contents: [u8]) {
  proved require end + span_of(name, contents) <= chip.geometry.capacity()
  require 1 <= name.size <= header.max_name_size

  claim if layout.end_of_files(old chip.files, 0) == end and layout.is_clean(old chip.files) {
    (fails and layout.has_gained(old chip.files, chip.files, []))
      or layout.has_gained(old chip.files, chip.files, [live_file_bytes(name, contents)])
  }

  claim if succeeds
      and layout.end_of_files(old chip.files, 0) == end
      and layout.is_clean(old chip.files) {
    layout.end_of_files(chip.files, 0) == end + span_of(name, contents)
  }

  claim chip.only_differs_in(:files, old chip)
  claim every at in 0..end { chip.files[at] == old chip.files[at] }

  // The marks only say that the file is whole once its name and all its contents are there, and
  // that's the last thing that it programs.
  claim before Flash.program(_, at, bytes) {
    not has_programmed(end, header.encode_marks(2))
      and if at < end + header.size {
        at == end
          and (bytes.starts_with(header.encode_marks(0))
            or bytes == header.encode_marks(1)[..]
            or (bytes == header.encode_marks(2)[..]
              and has_programmed(at + header.size, name)
              and has_programmed(at + header.size + name.size, contents)))
      } else {
        // A scan couldn't step over these bytes if the header weren't sealed.
        has_programmed(end, header.encode_marks(1))
      }
  }

  // The first mark comes after the fields that it seals, and those describe this file.
  claim before Flash.program(_, _, bytes) {
    if Flash.program never called {
      bytes.size == header.size and bytes.starts_with(header.encode_marks(0))
    } else {
      has_programmed(end, header_for(name, contents).encode())
    }
  }

  claim if succeeds { has_programmed(end, header.encode_marks(2)) }

  proof if layout.end_of_files(chip.files, 0) == end and layout.is_clean(chip.files) {
    copy_is_whole_or_absent(chip.files, name, contents, chip.noise)
    copy_is_whole_or_absent(chip.files, name, contents, [])
  }

  // Each mark vouches for what was programmed before it.
  chip.program(:files, end, header_for(name, contents).encode())
  set_marks(edit chip, end, 1)
  chip.program(:files, end + header.size, name)
  chip.program(:files, end + header.size + name.size, contents)
  set_marks(edit chip, end, 2)
}

// Adds a live file after the last entry. The catalog is then out of date, so this consumes it.
pub fn Catalog.append(take self, edit chip: Chip, name: [u8], contents: [u8]) {
  proved require chip.geometry == @geometry
  require 1 <= name.size <= header.max_name_size

  // Wherever the power fails, the live files are as they were, or else they've gained the whole of
  // this one.
  claim if (old self).ends_in(old chip.files) and layout.is_clean(old chip.files) {
    (fails and layout.has_gained(old chip.files, chip.files, []))
      or (contents.size <= flash.max_capacity
        and layout.has_gained(old chip.files, chip.files, [live_file_bytes(name, contents)]))
  }

  // A file with room and a free name isn't refused, unless the flash is damaged.
  claim if reads_are_true()
      and (old self).ends_in(old chip.files)
      and layout.is_clean(old chip.files)
      and not old @is_damaged
      and (every entry in old @entries { not entry.is_live() or entry.name != name })
      and old @end + header.size + name.size + contents.size <= old chip.files.size {
    never fails Refusal(_)
  }

  claim if fails Refusal(_) { Flash.program never called and chip.files == old chip.files }

  // It only programs free space.
  claim before Flash.program(area, at, bytes) {
    area is :files and old @end <= at and at + bytes.size <= (old @geometry).capacity()
  }

  @fail_if_damaged()
  if @find_live(name) is not none { fail Refusal.name_in_use }
  @check_room(chip, span_of(name, contents))
  write_file(edit chip, @end, name, contents)
}

// The cells once any superseded file of that name has its mark.
spec fn Catalog.settled_for(self, name: [u8], cells: [u8]) -> [u8] {
  if @superseded?.name == name { versions.settled(cells) } else { cells }
}

// Apart from that mark, the only change is one cleared bit, which deletes this file.
spec fn Catalog.has_deleted(self, entry: Entry, was: [u8], now: [u8]) -> Bool {
  entry.has_next_mark(@settled_for(entry.name, was), now)
}

spec fn Catalog.has_not_deleted(self, name: [u8], was: [u8], now: [u8]) -> Bool {
  now == was or now == @settled_for(name, was)
}

// A version that this file has superseded is marked first, or it would come back.
fn Catalog.mark_deleted(self, edit chip: Chip, entry: Entry) {
  proved require chip.geometry == @geometry and @entries.has(entry) and entry.is_live()

  claim chip.only_differs_in(:files, old chip)
  claim if @is_scan_of(old chip.files) {
    @has_deleted(entry, old chip.files, chip.files)
      or (fails and @has_not_deleted(entry.name, old chip.files, chip.files))
  }

  claim if @is_scan_of(old chip.files) and @superseded?.name == entry.name {
    versions.live_versions(chip.files, entry.name) == []
      or (fails and versions.are_kept(old chip.files, chip.files))
  }

  proof if @is_scan_of(chip.files) {
    settling_keeps_entry(self, chip.files, entry)
    settling_keeps_versions(chip.files)
  }

  prove every now: List<u8> {
    if @is_scan_of(chip.files)
        and @superseded?.name == entry.name
        and entry.is_toggled(versions.settled(chip.files), now) {
      versions.live_versions(now, entry.name) == []
    }
  }

  if @superseded?.name == entry.name { mark_superseded(edit chip, @superseded) }
  add_mark(edit chip, entry)
}

// The deleted file's name, and the number and name of any other that stopped counting as live.
pub data Deletion { name: List<u8>, also_taken: (Int, List<u8>)? }

// Where damage has left live files sharing names, the two that are left without this one may pass
// for a cut replace. The earlier of them then counts as deleted.
fn Catalog.deletion_of(self, chip: Chip, entry: Entry) -> Deletion {
  proved require chip.geometry == @geometry and @entries.has(entry) and entry.is_live()

  claim every now: List<u8> {
    if succeeds
        and result.also_taken is none
        and reads_are_true()
        and @is_scan_of(chip.files)
        and @has_deleted(entry, chip.files, now) {
      versions.only_differ_in(chip.files, now, entry.name)
    }
  } by {
    deletion_spares_others(self, entry, chip.files, now)
  }

  others = @entries.filter(other => other.at != entry.at)
  index = find_superseded(chip, others) else return Deletion { name: entry.name, also_taken: none }
  Deletion { name: entry.name, also_taken: (@number_of(others[index]), others[index].name) }
}

pub fn Catalog.delete(take self, edit chip: Chip, name: [u8]) -> Deletion {
  proved require chip.geometry == @geometry

  // All that it programs is the next mark of a live file with that name, and before that, of a
  // version that it has superseded.
  spec has_superseded = (old @superseded)?.name == name
  claim Flash.program.calls.size <= 1 + Int(has_superseded)
  claim if succeeds { Flash.program returned _ }
  claim before Flash.program(area, at, bytes) {
    marked = if has_superseded and Flash.program never called {
      old @superseded
    } else {
      (old self).find_live(name)
    }

    area is :files
      and marked is some(entry)
      and entry.is_live()
      and entry.name == name
      and at == entry.at
      and entry.header.marks < header.last_mark
      and bytes == header.encode_marks(entry.header.marks + 1)[..]
  }

  // Wherever the power fails, it has cleared the live file's one bit or left that file alone.
  claim if (old self).is_scan_of(old chip.files) {
    ((old self).find_live(name) is some(entry)
        and (old self).has_deleted(entry, old chip.files, chip.files))
      or (fails and (old self).has_not_deleted(name, old chip.files, chip.files))
  }

  // Unless it names another file, no other name loses one.
  claim if succeeds
      and result.also_taken is none
      and reads_are_true()
      and (old self).is_scan_of(old chip.files) {
    versions.only_differ_in(old chip.files, chip.files, name)
  }

  // It never brings back the other version of a cut replace.
  claim if (old self).is_scan_of(old chip.files) and has_superseded {
    versions.live_versions(chip.files, name) == []
      or (fails and versions.are_kept(old chip.files, chip.files))
  }

  claim if not old @is_damaged and (old self).find_live(name) is not none { never fails Refusal(_) }

  @fail_if_damaged()
  entry = @live_file(name)
  deletion = @deletion_of(chip, entry)
  @mark_deleted(edit chip, entry)
  deletion
}

// Deletes a file by its number alone, since damage may have left a name that can't be typed. A
// squeeze changes the numbers, so this refuses a file that's sound.
pub fn Catalog.delete_damaged(take self, edit chip: Chip, number: Int) -> Deletion {
  proved require chip.geometry == @geometry

  spec is_broken = (old @entries).get(number - 1) is some(entry)
    and entry.is_live()
    and not entry.is_intact_in(old chip.files)

  // It takes any live file whose checksum is wrong, unless a header is damaged, and nothing else.
  claim if reads_are_true() {
    if is_broken and not old @is_damaged {
      never fails Refusal(_)
    } else {
      fails and Flash.program never called
    }
  }

  // Wherever the power fails, it has cleared that file's next mark or left that file alone.
  claim if (old self).is_scan_of(old chip.files) {
    (fails and chip.files == old chip.files)
      or ((old @entries).get(number - 1) is some(entry)
        and ((old self).has_deleted(entry, old chip.files, chip.files)
          or (fails and (old self).has_not_deleted(entry.name, old chip.files, chip.files))))
  }

  claim if succeeds
      and result.also_taken is none
      and reads_are_true()
      and (old self).is_scan_of(old chip.files) {
    versions.only_differ_in(old chip.files, chip.files, result.name)
  }

  claim chip.only_differs_in(:files, old chip)

  @fail_if_damaged()
  if number < 1 or number > @entries.size { fail Refusal.number_not_live }
  entry = @entries[number - 1]
  if not entry.is_live() { fail Refusal.number_not_live }
  if is_intact(chip, entry) { fail Refusal.not_damaged }
  deletion = @deletion_of(chip, entry)
  @mark_deleted(edit chip, entry)
  deletion
}

// The deleted file with that number, or else the newest with that name.
fn Catalog.deleted_file(self, name: [u8], number: Int?) -> Entry {
  require 1 <= name.size

  claim if succeeds {
    @entries.has(result) and result.name == name and result.header.state() is :deleted
  }

  claim if succeeds and number is some(chosen) { result == @entries[chosen - 1] }
  claim if succeeds and number is none {
    every entry in @entries {
      if entry.name == name and not entry.is_live() { entry.at <= result.at }
    }
  }

  claim succeeds == any i, entry in @entries {
    entry.name == name and not entry.is_live() and (number is none or number == i + 1)
  }

  if number is some(chosen) {
    entry = @numbered_file(name, chosen)
    if entry.is_live() { fail Refusal.number_not_deleted }
    return entry
  }

  @entries.last_where(entry => entry.name == name and not entry.is_live())
    else fail Refusal.no_deleted_file
}

// The same, if its name is free.
fn Catalog.restorable_file(self, name: [u8], number: Int?) -> Entry {
  require 1 <= name.size

  claim if succeeds {
    @entries.has(result) and result.name == name and result.header.state() is :deleted
  }

  claim if succeeds and number is some(chosen) { result == @entries[chosen - 1] }
  claim if succeeds and number is none {
    every entry in @entries {
      if entry.name == name { entry.at <= result.at }
    }
  }

  // Any deleted file can be picked, unless a live one has taken its name.
  claim fails
    == (@is_damaged
      or (any entry in @entries { entry.is_live() and entry.name == name })
      or not any i, entry in @entries {
        entry.name == name and (number is none or number == i + 1)
      })

  @fail_if_damaged()
  if @find_live(name) is not none { fail Refusal.name_in_use }
  @deleted_file(name, number)
}

// A deleted file after this one is damaged, and could have had the same name.
spec fn Catalog.may_hide_newer(self, entry: Entry, cells: [u8]) -> Bool {
  any other in @entries {
    other.at > entry.at
      and other.header.state() is :deleted
      and other.name.size == entry.name.size
      and not other.is_intact_in(cells)
  }
}

// A scan doesn't check names, so one that's damaged could hide a newer version of this file. A
// name's size can be trusted, since the header's own checksum covers it.
fn Catalog.check_is_newest(self, chip: Chip, entry: Entry) {
  proved require chip.geometry == @geometry

  claim if reads_are_true() and not fails flash.Fault(_) {
    succeeds == not @may_hide_newer(entry, chip.files)
  }

  for other in @entries {
    if other.at <= entry.at or other.header.state() is not :deleted { continue }
    if other.name.size != entry.name.size { continue }
    _ = read_contents(chip, other) catch Refusal(_) { fail Refusal.newer_file_damaged }
  }
}

// An earlier version can only have been deleted after this one if it was restored. Its third mark
// deleted it, and its fourth brought it back.
fn Entry.may_have_outlived(self, newest: Entry) -> Bool {
  @header.marks >= 4 and @header.state() is :deleted and @at < newest.at and @name == newest.name
}

spec fn Entry.contents_in(self, cells: [u8]) -> [u8] {
  from = @at + header.size + @name.size
  to = from + @header.contents_size
  if to <= cells.size { cells[from..to] } else { [] }
}

// One of these is an earlier, different version, and has been deleted more than once.
spec fn has_rival(files: [Entry], entry: Entry, cells: [u8]) -> Bool {
  any other in files {
    other.name == entry.name
      and other.at < entry.at
      and other.header.state() is :deleted
      and other.header.marks > 3
      and (other.header.body_checksum != entry.header.body_checksum
        or other.contents_in(cells) != entry.contents_in(cells))
  }
}

// Different contents can share a checksum, and damage can make them the same, so this compares
// both.
fn have_same_contents(chip: Chip, one: Entry, other: Entry) -> Bool {
  proved require one.fits_on(chip.geometry) and other.fits_on(chip.geometry)

  claim if succeeds and reads_are_true() {
    result
      == (one.header.body_checksum == other.header.body_checksum
        and one.contents_in(chip.files) == other.contents_in(chip.files))
  }

  one.header.body_checksum == other.header.body_checksum
    and read_unchecked(chip, one) == read_unchecked(chip, other)
}

// The flash doesn't record the order of deletions, so this refuses the newest file of a name if one
// of these may have been deleted after it.
fn check_went_last(chip: Chip, entry: Entry, files: [Entry]) {
  proved require entry.fits_on(chip.geometry)
  proved require every other in files { other.fits_on(chip.geometry) }

  claim if reads_are_true() and not fails flash.Fault(_) {
    succeeds == not has_rival(files, entry, chip.files)
  }

  for other in files {
    if other.may_have_outlived(entry) and not have_same_contents(chip, other, entry) {
      fail Refusal.earlier_may_be_last(entry.name)
    }
  }
}

// Without a number, it can't be told that this is the file to restore.
spec fn Catalog.is_in_doubt(self, entry: Entry, cells: [u8]) -> Bool {
  @may_hide_newer(entry, cells) or has_rival(@entries, entry, cells)
}

fn Catalog.check_choice(self, chip: Chip, entry: Entry) {
  proved require chip.geometry == @geometry and @entries.has(entry)

  claim if reads_are_true() and not fails flash.Fault(_) {
    succeeds == not @is_in_doubt(entry, chip.files)
  }

  @check_is_newest(chip, entry)
  check_went_last(chip, entry, @entries)
}

pub fn Catalog.restore(take self, edit chip: Chip, name: [u8], number: Int?) {
  proved require chip.geometry == @geometry
  require 1 <= name.size <= header.max_name_size

  // It programs the deleted file's next mark and nothing else. If there's none left, it only
  // programs free space.
  claim before Flash.program(area, at, bytes) {
    area is :files
      and (old self).restorable_file(name, number) returns entry
      and if entry.header.marks < header.last_mark {
        Flash.program never called
          and at == entry.at
          and bytes == header.encode_marks(entry.header.marks + 1)[..]
      } else {
        at >= old @end
      }
  }

  // What it appends there is that file, with its checksum checked.
  claim before Catalog.append(_, _, appended_name, contents) {
    last read_contents(_, entry) returned checked
      and (old self).restorable_file(name, number) returns chosen
      and entry == chosen
      and appended_name == name
      and contents == checked[..]
  }

  claim if succeeds { Flash.program returned _ }

  claim if fails Refusal(_) { Flash.program never called and chip.files == old chip.files }

  // It doesn't pick a file by itself while damage may hide a newer one, or an earlier one may have
  // been deleted last.
  claim if reads_are_true()
      and number is none
      and (old self).restorable_file(name, number) returns entry
      and (old self).is_in_doubt(entry, old chip.files) {
    fails and Flash.program never called
  }

  // Otherwise, while the file has a mark left, only the chip can make this fail.
  claim if (old self).restorable_file(name, number) returns entry
      and entry.header.marks < header.last_mark
      and (number is not none
        or (reads_are_true() and not (old self).is_in_doubt(entry, old chip.files))) {
    succeeds or fails flash.Fault
  }

  // And wherever the power fails, it has then cleared that one bit or changed nothing.
  claim if (old self).is_scan_of(old chip.files)
      and (old self).restorable_file(name, number) returns entry
      and entry.header.marks < header.last_mark {
    entry.has_next_mark(old chip.files, chip.files) or (fails and chip.files == old chip.files)
  }

  entry = @restorable_file(name, number)
  proof if @is_scan_of(chip.files) {
    scan_shows_live_versions(self, chip.files, name)
    settling_keeps_entry(self, chip.files, entry)
    superseded_has_its_name(self, chip.files, entry)
  }

  if number is none { @check_choice(chip, entry) }
  if entry.header.marks < header.last_mark {
    add_mark(edit chip, entry)
  } else {
    contents = read_contents(chip, entry)
    @append(edit chip, name, contents)
  }
}
