// Replacing a file takes two marks: one makes the new version live, and then one deletes the old.
// If the power fails between them, both are marked live. The later one on the flash then counts as
// live, and the earlier one is *superseded*: it counts as deleted, though it still lacks that mark.
part of catalog

// The name of each live entry that has an earlier live entry's name.
fn repeated_names(entries: [Entry]) -> List<List<u8>> {
  claim every name: List<u8> {
    result.count_of(name) == max(live_count(entries, name) - 1, 0)
  }

  var repeats = List<List<u8>>(), names = Set<[u8]>()
  for index, entry in entries {
    invariant every name: List<u8> {
      names.has(name) == (live_count(entries[..index], name) > 0)
        and repeats.count_of(name) == max(live_count(entries[..index], name) - 1, 0)
    }

    if entry.is_live() and not names.add(entry.name) { repeats.push(entry.name) }
  }

  repeats
}

fn has_damaged_name(chip: Chip, entry: Entry) -> Bool {
  proved require entry.fits_on(chip.geometry)

  claim if succeeds
      and reads_are_true()
      and entry.is_live()
      and entry.has_its_name()
      and entry.lies_in(chip.files) {
    result == entry.version_in(chip.files).has_damaged_name()
  }

  checksum.blames_name(entry.header.body_checksum, entry.name, read_unchecked(chip, entry))
}

// Just two of these entries are live under one name, it's this one, and neither's name is damaged.
spec fn is_lone_pair(entries: [Entry], name: [u8], cells: [u8]) -> Bool {
  opaque

  live_count(entries, name) == 2
    and (every other: List<u8> { other == name or live_count(entries, other) <= 1 })
    and every entry in entries {
      if entry.is_live_as(name) {
        entry.has_its_name()
          and entry.lies_in(cells)
          and not entry.version_in(cells).has_damaged_name()
      }
    }
}

// A cut replace leaves one pair of files with the same name. Any more are damage, and so is a pair
// whose names only match because one has changed.
fn find_superseded(chip: Chip, entries: [Entry]) -> Size? {
  proved require every entry in entries { entry.fits_on(chip.geometry) }

  claim if succeeds and result is some(index) { index < entries.size and entries[index].is_live() }
  claim if succeeds and result is some(index) { live_count(entries, entries[index].name) == 2 }
  claim if succeeds and reads_are_true() and result is none {
    every name: List<u8> { not is_lone_pair(entries, name, chip.files) }
  }

  spec end = total_span(entries)
  claim if succeeds and reads_are_true() and are_files_of(entries, end, chip.files) {
    match result {
      some(index) => entries[index].is_superseded_in(chip.files)
      none => versions.is_settled(chip.files)
    }
  } by {
    if result is some(index) {
      entries_are_files(entries, end, chip.files, 0, entries[index].name)
      first_of_pair_is_superseded(entries, end, chip.files, 0, index)
    }
  }

  prove if are_files_of(entries, end, chip.files) {
    every name: List<u8> {
      versions.marked_live(chip.files, 0, name).size == live_count(entries, name)
    }
  } by {
    prove every name: List<u8> {
      versions.marked_live(chip.files, 0, name).size == live_count(entries, name)
    } by {
      entries_are_files(entries, end, chip.files, 0, name)
    }
  }

  repeats = repeated_names(entries)
  prove every name: List<u8> {
    if are_files_of(entries, end, chip.files) and versions.is_cut_replace(chip.files, name) {
      repeats == [name]
    }
  } by {
    prove every other in repeats { other == name } by { prove repeats.count_of(other) > 0 }
  }

  prove every name: List<u8> {
    if is_lone_pair(entries, name, chip.files) { repeats == [name] }
  } by {
    prove every other in repeats { other == name } by { prove repeats.count_of(other) > 0 }
  }

  [name] = repeats else return none
  proof if are_files_of(entries, end, chip.files) {
    entries_are_files(entries, end, chip.files, 0, name)
  }

  prove live_count(entries, name) == 2
  for index, entry in entries {
    invariant if reads_are_true() and are_files_of(entries, end, chip.files) {
      every i in 0..index {
        if entries[i].is_live_as(name) { not entries[i].version_in(chip.files).has_damaged_name() }
      }
    }

    if entry.is_live() and entry.name == name and has_damaged_name(chip, entry) { return none }
  }

  entries.find_where(entry => entry.is_live() and entry.name == name)
}

// Gives a superseded file the mark that it lacks. Every change that could otherwise make it count
// as live again does this first.
pub fn mark_superseded(edit chip: Chip, superseded: Entry?) {
  proved require if superseded is some(entry) { entry.fits_on(chip.geometry) and entry.is_live() }

  claim chip.only_differs_in(:files, old chip)
  claim if is_superseded_in(superseded, old chip.files) {
    chip.files == versions.settled(old chip.files) or (fails and chip.files == old chip.files)
  }

  proof if superseded is some(entry) and entry.is_superseded_in(chip.files) {
    superseded_is_marked(entry, chip.files)
  }

  if superseded is some(entry) { add_mark(edit chip, entry) }
}

// Whether the only live file with that name is sound, and has just these contents.
pub fn Catalog.already_has(self, chip: Chip, name: [u8], contents: [u8]) -> Bool {
  proved require chip.geometry == @geometry

  claim if succeeds and result and reads_are_true() and @is_scan_of(chip.files) {
    @only_live_file(name) returns entry
      and entry.is_intact_in(chip.files)
      and entry.version_in(chip.files).contents == contents
  }

  entry = @only_live_file(name) catch _ { return false }
  if entry.header.contents_size != contents.size { return false }
  stored = read_contents(chip, entry) catch Refusal(_) { return false }
  stored == contents
}

// The live file with that name. It's refused if a cut in replacing it would look like damage.
pub fn Catalog.replaceable_file(self, chip: Chip, name: [u8]) -> Entry {
  proved require chip.geometry == @geometry

  claim if succeeds {
    not @is_damaged and @entries.has(result) and result.is_live_as(name)
  }

  claim if reads_are_true() and @is_scan_of(chip.files) and not fails flash.Fault(_) {
    succeeds == (not @is_damaged and versions.can_replace(chip.files, name))
  }

  claim if succeeds and reads_are_true() and @is_scan_of(chip.files) {
    versions.live_versions(chip.files, name) == [result.version_in(chip.files)]
  }

  prove every other: List<u8> {
    if @is_scan_of(chip.files) {
      versions.live_versions(chip.files, other).size == live_count(@entries, other)
    }
  } by {
    scan_shows_live_versions(self, chip.files, other)
  }

  proof if @is_scan_of(chip.files) { scan_shows_live_versions(self, chip.files, name) }
  @fail_if_damaged()
  entry = @live_file(name)
  repeats = repeated_names(@entries)
  prove repeats.is_empty() or live_count(@entries, repeats[0]) > 1 by {
    if not repeats.is_empty() { prove repeats.count_of(repeats[0]) > 0 }
  }

  if not repeats.is_empty() { fail Refusal.names_shared }
  if has_damaged_name(chip, entry) { fail Refusal.name_damaged }
  entry
}

fn Catalog.number_of(self, entry: Entry) -> Int { @entries.count(other => other.at <= entry.at) }

// What a replace's claims suppose: this is a true scan of cells whose free space is all erased.
spec fn Catalog.is_clean_scan_of(self, cells: [u8]) -> Bool {
  reads_are_true() and @is_scan_of(cells) and layout.is_clean(cells)
}

// Appends a new version of a live file, and deletes the old one. Returns the old one's number.
pub fn Catalog.replace(take self, edit chip: Chip, name: [u8], contents: [u8]) -> Int {
  proved require chip.geometry == @geometry
  require 1 <= name.size <= header.max_name_size

  spec was = old chip.files

  claim chip.only_differs_in(:files, old chip)
  claim if fails Refusal(_) { Flash.program never called and chip.files == was }

  // Wherever the power fails, the name's one live version is the old one or the whole of the new,
  // and the other names' are as they were.
  claim if (old self).is_clean_scan_of(was) and chip.files != was {
    versions.can_replace(was, name)
  }

  claim if (old self).is_clean_scan_of(was) {
    (fails and versions.are_kept(was, chip.files))
      or (contents.size <= flash.max_capacity
        and versions.have_only(was, chip.files, versions.new_version(name, contents)))
  }

  // It isn't refused if there's room, unless the flash is damaged.
  claim if (old self).is_clean_scan_of(was)
      and not old @is_damaged
      and versions.can_replace(was, name)
      and span_of(name, contents) <= (old self).free() {
    never fails Refusal(_)
  }

  outgoing = @replaceable_file(chip, name)
  @check_room(chip, span_of(name, contents))
  proof settling_keeps_versions(was)
  prove every now: List<u8> {
    if @is_clean_scan_of(was) {
      (not layout.has_gained(versions.settled(was), now, []) or versions.are_kept(was, now))
        and (not layout.has_gained(versions.settled(was), now, [live_file_bytes(name, contents)])
          or versions.have_only(was, now, versions.new_version(name, contents)))
    }
  } by {
    copy_gets_halfway(self, outgoing, was, now, contents)
  }

  mark_superseded(edit chip, @superseded)
  write_file(edit chip, @end, name, contents)
  proof if @is_clean_scan_of(was) {
    copy_gets_halfway(self, outgoing, was, chip.files, contents)
    last_mark_ends_replace(was, chip.files, outgoing, versions.new_version(name, contents))
  }

  add_mark(edit chip, outgoing)
  @number_of(outgoing)
}

// Restores a deleted version of a live file, and deletes the live one. Returns that one's number.
pub fn Catalog.roll_back(take self, edit chip: Chip, name: [u8], number: Int?) -> Int {
  proved require chip.geometry == @geometry
  require 1 <= name.size <= header.max_name_size

  spec was = old chip.files

  claim chip.only_differs_in(:files, old chip)
  claim if fails Refusal(_) { Flash.program never called and chip.files == was }

  // Wherever the power fails, the name's one live version is the old one or the deleted one that
  // was picked, whose checksum is right. The other names' are as they were.
  claim if (old self).is_clean_scan_of(was) and chip.files != was {
    versions.can_replace(was, name)
  }

  claim if (old self).is_clean_scan_of(was) {
    (fails and versions.are_kept(was, chip.files))
      or ((old self).deleted_file(name, number) returns entry
        and entry.is_intact_in(was)
        and versions.have_only(was, chip.files, entry.version_in(was)))
  }

  claim if reads_are_true()
      and number is none
      and (old self).deleted_file(name, number) returns entry
      and (old self).is_in_doubt(entry, was) {
    fails and Flash.program never called
  }

  // It needs no room while that file has a mark left.
  claim if (old self).is_clean_scan_of(was)
      and not old @is_damaged
      and versions.can_replace(was, name)
      and (old self).deleted_file(name, number) returns entry
      and entry.is_intact_in(was)
      and entry.header.marks < header.last_mark
      and (number is not none or not (old self).is_in_doubt(entry, was)) {
    never fails Refusal(_)
  }

  outgoing = @replaceable_file(chip, name)
  incoming = @deleted_file(name, number)
  if number is none { @check_choice(chip, incoming) }
  contents = read_contents(chip, incoming)
  proof settling_keeps_versions(was)

  // What was read is that version, and giving a superseded file its mark doesn't disturb it.
  proof if @is_clean_scan_of(was) {
    settling_keeps_entry(self, was, incoming)
    deleted_version_is_sound(self, incoming, was)
    prove incoming.version_in(was).contents == contents
  }

  prove every now: List<u8> {
    if @is_clean_scan_of(was)
        and @superseded?.at != incoming.at
        and incoming.has_next_mark(versions.settled(was), now) {
      versions.are_kept(was, now) or versions.have_only(was, now, incoming.version_in(was))
    }
  } by {
    restore_gets_halfway(self, outgoing, incoming, was, now)
    last_mark_ends_replace(was, now, outgoing, incoming.version_in(was))
  }

  // A superseded file is still marked live, so trying again after a cut uses up no more restores.
  if @superseded?.at != incoming.at {
    if incoming.header.marks == header.last_mark { return @replace(edit chip, name, contents) }
    mark_superseded(edit chip, @superseded)
    add_mark(edit chip, incoming)
  }

  proof if @is_clean_scan_of(was) {
    restore_gets_halfway(self, outgoing, incoming, was, chip.files)
    last_mark_ends_replace(was, chip.files, outgoing, incoming.version_in(was))
  }

  add_mark(edit chip, outgoing)
  @number_of(outgoing)
}
