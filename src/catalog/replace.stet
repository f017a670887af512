// Replacing a live file with a new version or a deleted one. That takes two marks: one makes the
// incoming version live, and then one deletes the outgoing one. scan.stet says how a cut between
// them is read.
part of catalog

// The live file with that name. It's refused if a cut in replacing it would look like damage.
pub fn Catalog.replaceable_file(self, chip: Chip, name: [u8]) -> Entry {
  proved require chip.geometry == @geometry

  claim if succeeds {
    not @is_damaged and @entries.has(result) and result.is_live_as(name)
  }

  claim if reads_are_true() and @is_scan_of(chip.files) and not fails flash.Fault(_) {
    succeeds == (not @is_damaged and versions.can_replace(chip.files, name))
  }

  claim if succeeds and reads_are_true() and @is_scan_of(chip.files) {
    versions.live_versions(chip.files, name) == [result.version_in(chip.files)]
  }

  prove every other: List<u8> {
    if @is_scan_of(chip.files) {
      versions.live_versions(chip.files, other).size == live_count(@entries, other)
    }
  } by {
    scan_shows_live_versions(self, chip.files, other)
  }

  proof if @is_scan_of(chip.files) { scan_shows_live_versions(self, chip.files, name) }
  @fail_if_damaged()
  entry = @live_file(name)
  repeats = repeated_names(@entries)
  prove repeats.is_empty() or live_count(@entries, repeats[0]) > 1 by {
    if not repeats.is_empty() { prove repeats.count_of(repeats[0]) > 0 }
  }

  if not repeats.is_empty() { fail Refusal.duplicates_block_change }
  if has_damaged_name(chip, entry) { fail Refusal.name_damaged }
  entry
}

// Appends a new version of a live file, and deletes the old one. Returns the old one's number.
pub fn Catalog.replace(take self, edit chip: Chip, name: [u8], contents: [u8]) -> Int {
  proved require chip.geometry == @geometry
  require 1 <= name.size <= header.max_name_size

  spec was = old chip.files

  claim chip.only_differs_in(:files, old chip)
  claim if fails Refusal(_) { Flash.program never called and chip.files == was }

  // Wherever the power fails, the name's one live version is the old one or the whole of the new,
  // and the other names' are as they were.
  claim if (old self).is_clean_scan_of(was) and chip.files != was {
    versions.can_replace(was, name)
  }

  claim if (old self).is_clean_scan_of(was) {
    (fails and versions.are_kept(was, chip.files))
      or (contents.size <= flash.max_capacity
        and versions.have_only(was, chip.files, versions.new_version(name, contents)))
  }

  // It isn't refused if there's room, unless the flash is damaged.
  claim if (old self).is_clean_scan_of(was)
      and not old @is_damaged
      and versions.can_replace(was, name)
      and span_of(name, contents) <= (old self).free() {
    never fails Refusal(_)
  }

  outgoing = @replaceable_file(chip, name)
  @check_room(chip, span_of(name, contents))
  proof settling_keeps_versions(was)
  prove every now: List<u8> {
    if @is_clean_scan_of(was) {
      (not layout.has_gained(versions.settled(was), now, []) or versions.are_kept(was, now))
        and (not layout.has_gained(versions.settled(was), now, [live_file_bytes(name, contents)])
          or versions.have_only(was, now, versions.new_version(name, contents)))
    }
  } by {
    copy_gets_halfway(self, outgoing, was, now, contents)
  }

  mark_superseded(edit chip, @superseded)
  write_file(edit chip, @end, name, contents)
  proof if @is_clean_scan_of(was) {
    copy_gets_halfway(self, outgoing, was, chip.files, contents)
    last_mark_ends_replace(was, chip.files, outgoing, versions.new_version(name, contents))
  }

  add_mark(edit chip, outgoing)
  @number_of(outgoing)
}

// Restores a deleted version of a live file, and deletes the live one. Returns that one's number.
pub fn Catalog.roll_back(take self, edit chip: Chip, name: [u8], number: Int?) -> Int {
  proved require chip.geometry == @geometry
  require 1 <= name.size <= header.max_name_size

  spec was = old chip.files

  claim chip.only_differs_in(:files, old chip)
  claim if fails Refusal(_) { Flash.program never called and chip.files == was }

  // Wherever the power fails, the name's one live version is the old one or the deleted one that
  // was picked, whose checksum is right. The other names' are as they were.
  claim if (old self).is_clean_scan_of(was) and chip.files != was {
    versions.can_replace(was, name)
  }

  claim if (old self).is_clean_scan_of(was) {
    (fails and versions.are_kept(was, chip.files))
      or ((old self).deleted_file(name, number) returns entry
        and entry.is_intact_in(was)
        and versions.have_only(was, chip.files, entry.version_in(was)))
  }

  claim if reads_are_true()
      and number is none
      and (old self).deleted_file(name, number) returns entry
      and (old self).is_in_doubt(entry, was) {
    fails and Flash.program never called
  }

  // It needs no room while that file has a mark left.
  claim if (old self).is_clean_scan_of(was)
      and not old @is_damaged
      and versions.can_replace(was, name)
      and (old self).deleted_file(name, number) returns entry
      and entry.is_intact_in(was)
      and entry.has_mark_left()
      and (number is not none or not (old self).is_in_doubt(entry, was)) {
    never fails Refusal(_)
  }

  outgoing = @replaceable_file(chip, name)
  incoming = @deleted_file(name, number)
  if number is none { @check_not_in_doubt(chip, incoming) }
  contents = read_contents(chip, incoming)
  proof settling_keeps_versions(was)

  // What was read is that version, and giving a superseded file its mark doesn't disturb it.
  proof if @is_clean_scan_of(was) {
    settling_keeps_entry(self, was, incoming)
    deleted_version_is_sound(self, incoming, was)
    prove incoming.version_in(was).contents == contents
  }

  prove every now: List<u8> {
    if @is_clean_scan_of(was)
        and @superseded?.at != incoming.at
        and incoming.has_next_mark(versions.settled(was), now) {
      versions.are_kept(was, now) or versions.have_only(was, now, incoming.version_in(was))
    }
  } by {
    restore_gets_halfway(self, outgoing, incoming, was, now)
    last_mark_ends_replace(was, now, outgoing, incoming.version_in(was))
  }

  // A superseded file is still marked live, so trying again after a cut uses up no more restores.
  if @superseded?.at != incoming.at {
    if incoming.is_worn_out() { return @replace(edit chip, name, contents) }
    mark_superseded(edit chip, @superseded)
    add_mark(edit chip, incoming)
  }

  proof if @is_clean_scan_of(was) {
    restore_gets_halfway(self, outgoing, incoming, was, chip.files)
    last_mark_ends_replace(was, chip.files, outgoing, incoming.version_in(was))
  }

  add_mark(edit chip, outgoing)
  @number_of(outgoing)
}
