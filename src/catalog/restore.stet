// Bringing back a deleted file whose name is free, and the checks that every kind of restore makes
// if it isn't given a number.
part of catalog

// What `deleted_file` picks, if the name is free.
fn Catalog.restorable_file(self, name: [u8], number: Int?) -> Entry {
  require 1 <= name.size

  claim if succeeds {
    @deleted_file(name, number) returns picked and result == picked
  }

  claim succeeds
    == (not @is_damaged
      and (every entry in @entries { not entry.is_live_as(name) })
      and @deleted_file(name, number) returns _)

  @fail_if_damaged()
  if @find_live(name) is not none { fail Refusal.name_in_use }
  @deleted_file(name, number)
}

// A deleted file after this one is damaged, and could have had the same name.
spec fn Catalog.may_hide_newer(self, entry: Entry, cells: [u8]) -> Bool {
  any other in @entries {
    other.at > entry.at
      and other.header.state() is :deleted
      and other.name.size == entry.name.size
      and not other.is_intact_in(cells)
  }
}

// Refuses a file if a later one is damaged. A scan doesn't check names, so that could be a newer
// version. A name's size can be trusted, since the header's own checksum covers it.
fn Catalog.check_no_hidden_newer(self, chip: Chip, entry: Entry) {
  proved require chip.geometry == @geometry

  claim if reads_are_true() and not fails flash.Fault(_) {
    succeeds == not @may_hide_newer(entry, chip.files)
  }

  for other in @entries {
    if other.at <= entry.at or other.header.state() is not :deleted { continue }
    if other.name.size != entry.name.size { continue }
    _ = read_contents(chip, other) catch Refusal(_) { fail Refusal.newer_file_damaged }
  }
}

// An earlier version can only have been deleted after this one if it was restored. Its third mark
// deleted it, and its fourth brought it back.
fn Entry.may_have_outlived(self, newest: Entry) -> Bool {
  @header.marks >= 4 and @header.state() is :deleted and @at < newest.at and @name == newest.name
}

// One of these is an earlier, different version, and has been deleted more than once.
spec fn has_rival(files: [Entry], entry: Entry, cells: [u8]) -> Bool {
  any other in files {
    other.name == entry.name
      and other.at < entry.at
      and other.header.state() is :deleted
      and other.header.marks > 3
      and (other.header.body_checksum != entry.header.body_checksum
        or other.contents_in(cells) != entry.contents_in(cells))
  }
}

// The flash doesn't record the order of deletions, so this refuses the newest file of a name if one
// of these may have been deleted after it.
fn check_has_no_rival(chip: Chip, entry: Entry, files: [Entry]) {
  proved require entry.fits_on(chip.geometry)
  proved require every other in files { other.fits_on(chip.geometry) }

  claim if reads_are_true() and not fails flash.Fault(_) {
    succeeds == not has_rival(files, entry, chip.files)
  }

  for other in files {
    if other.may_have_outlived(entry) and not have_same_contents(chip, other, entry) {
      fail Refusal.earlier_may_be_last(entry.name)
    }
  }
}

// Without a number, it can't be told that this is the file to restore.
spec fn Catalog.is_in_doubt(self, entry: Entry, cells: [u8]) -> Bool {
  @may_hide_newer(entry, cells) or has_rival(@entries, entry, cells)
}

// Makes both of those checks.
fn Catalog.check_not_in_doubt(self, chip: Chip, entry: Entry) {
  proved require chip.geometry == @geometry and @entries.has(entry)

  claim if reads_are_true() and not fails flash.Fault(_) {
    succeeds == not @is_in_doubt(entry, chip.files)
  }

  @check_no_hidden_newer(chip, entry)
  check_has_no_rival(chip, entry, @entries)
}

pub fn Catalog.restore(take self, edit chip: Chip, name: [u8], number: Int?) {
  proved require chip.geometry == @geometry
  require 1 <= name.size <= header.max_name_size

  // It programs the deleted file's next mark and nothing else. If there's none left, it only
  // programs free space.
  claim before Flash.program(area, at, bytes) {
    area is :files
      and (old self).restorable_file(name, number) returns entry
      and if entry.has_mark_left() {
        Flash.program never called and entry.is_next_mark(at, bytes)
      } else {
        at >= old @end
      }
  }

  // What it appends there is that file, with its checksum checked.
  claim before Catalog.append(_, _, appended_name, contents) {
    last read_contents(_, entry) returned checked
      and (old self).restorable_file(name, number) returns chosen
      and entry == chosen
      and appended_name == name
      and contents == checked[..]
  }

  claim if succeeds { Flash.program returned _ }

  claim if fails Refusal(_) { Flash.program never called and chip.files == old chip.files }

  // It doesn't pick a file by itself while damage may hide a newer one, or an earlier one may have
  // been deleted last.
  claim if reads_are_true()
      and number is none
      and (old self).restorable_file(name, number) returns entry
      and (old self).is_in_doubt(entry, old chip.files) {
    fails and Flash.program never called
  }

  // Otherwise, while the file has a mark left, only the chip can make this fail.
  claim if (old self).restorable_file(name, number) returns entry
      and entry.has_mark_left()
      and (number is not none
        or (reads_are_true() and not (old self).is_in_doubt(entry, old chip.files))) {
    succeeds or fails flash.Fault
  }

  // And wherever the power fails, it has then cleared that one bit or changed nothing.
  claim if (old self).is_scan_of(old chip.files)
      and (old self).restorable_file(name, number) returns entry
      and entry.has_mark_left() {
    entry.has_next_mark(old chip.files, chip.files) or (fails and chip.files == old chip.files)
  }

  entry = @restorable_file(name, number)
  proof if @is_scan_of(chip.files) {
    scan_shows_live_versions(self, chip.files, name)
    settling_keeps_entry(self, chip.files, entry)
    superseded_has_its_name(self, chip.files, entry)
  }

  if number is none { @check_not_in_doubt(chip, entry) }
  if entry.is_worn_out() {
    contents = read_contents(chip, entry)
    @append(edit chip, name, contents)
  } else {
    add_mark(edit chip, entry)
  }
}
