// Deleting one file, by its name or by its number.
part of catalog

// The cells once any superseded file of that name has its mark.
spec fn Catalog.settled_for(self, name: [u8], cells: [u8]) -> [u8] {
  if @superseded?.name == name { versions.settled(cells) } else { cells }
}

// Apart from that mark, the only change is one cleared bit, which deletes this file.
spec fn Catalog.has_deleted(self, entry: Entry, was: [u8], now: [u8]) -> Bool {
  entry.has_next_mark(@settled_for(entry.name, was), now)
}

spec fn Catalog.has_not_deleted(self, name: [u8], was: [u8], now: [u8]) -> Bool {
  now == was or now == @settled_for(name, was)
}

// A version that this file has superseded is marked first, or it would come back.
fn Catalog.mark_deleted(self, edit chip: Chip, entry: Entry) {
  proved require chip.geometry == @geometry and @entries.has(entry) and entry.is_live()

  claim chip.only_differs_in(:files, old chip)
  claim if @is_scan_of(old chip.files) {
    @has_deleted(entry, old chip.files, chip.files)
      or (fails and @has_not_deleted(entry.name, old chip.files, chip.files))
  }

  claim if @is_scan_of(old chip.files) and @superseded?.name == entry.name {
    versions.live_versions(chip.files, entry.name) == []
      or (fails and versions.are_kept(old chip.files, chip.files))
  }

  proof if @is_scan_of(chip.files) {
    settling_keeps_entry(self, chip.files, entry)
    settling_keeps_versions(chip.files)
  }

  prove every now: List<u8> {
    if @is_scan_of(chip.files)
        and @superseded?.name == entry.name
        and entry.is_toggled(versions.settled(chip.files), now) {
      versions.live_versions(now, entry.name) == []
    }
  }

  if @superseded?.name == entry.name { mark_superseded(edit chip, @superseded) }
  add_mark(edit chip, entry)
}

// The deleted file's name, and the number and name of any other that stopped counting as live.
pub data Deletion { name: List<u8>, also_taken: (Int, List<u8>)? }

// Where damage has left live files sharing names, the two that are left without this one may pass
// for a cut replace. The earlier of them then counts as deleted.
fn Catalog.deletion_of(self, chip: Chip, entry: Entry) -> Deletion {
  proved require chip.geometry == @geometry and @entries.has(entry) and entry.is_live()

  claim every now: List<u8> {
    if succeeds
        and result.also_taken is none
        and reads_are_true()
        and @is_scan_of(chip.files)
        and @has_deleted(entry, chip.files, now) {
      versions.only_differ_in(chip.files, now, entry.name)
    }
  } by {
    deletion_spares_others(self, entry, chip.files, now)
  }

  others = @entries.filter(other => other.at != entry.at)
  index = find_superseded(chip, others) else return Deletion { name: entry.name, also_taken: none }
  Deletion { name: entry.name, also_taken: (@number_of(others[index]), others[index].name) }
}

pub fn Catalog.delete(take self, edit chip: Chip, name: [u8]) -> Deletion {
  proved require chip.geometry == @geometry

  // All that it programs is the next mark of a live file with that name, and before that, of a
  // version that it has superseded.
  spec has_superseded = (old @superseded)?.name == name
  claim Flash.program.calls.size <= 1 + Int(has_superseded)
  claim if succeeds { Flash.program returned _ }
  claim before Flash.program(area, at, bytes) {
    marked = if has_superseded and Flash.program never called {
      old @superseded
    } else {
      (old self).find_live(name)
    }

    area is :files
      and marked is some(entry)
      and entry.is_live()
      and entry.name == name
      and entry.is_next_mark(at, bytes)
  }

  // Wherever the power fails, it has cleared the live file's one bit or left that file alone.
  claim if (old self).is_scan_of(old chip.files) {
    ((old self).find_live(name) is some(entry)
        and (old self).has_deleted(entry, old chip.files, chip.files))
      or (fails and (old self).has_not_deleted(name, old chip.files, chip.files))
  }

  // Unless it names another file, no other name loses one.
  claim if succeeds
      and result.also_taken is none
      and reads_are_true()
      and (old self).is_scan_of(old chip.files) {
    versions.only_differ_in(old chip.files, chip.files, name)
  }

  // It never brings back the other version of a cut replace.
  claim if (old self).is_scan_of(old chip.files) and has_superseded {
    versions.live_versions(chip.files, name) == []
      or (fails and versions.are_kept(old chip.files, chip.files))
  }

  claim if not old @is_damaged and (old self).find_live(name) is not none { never fails Refusal(_) }

  @fail_if_damaged()
  entry = @live_file(name)
  deletion = @deletion_of(chip, entry)
  @mark_deleted(edit chip, entry)
  deletion
}

// Deletes a file by its number alone, since damage may have left a name that can't be typed. A
// squeeze changes the numbers, so this refuses a file that's sound.
pub fn Catalog.delete_damaged(take self, edit chip: Chip, number: Int) -> Deletion {
  proved require chip.geometry == @geometry

  spec is_broken = (old @entries).get(number - 1) is some(entry)
    and entry.is_live()
    and not entry.is_intact_in(old chip.files)

  // It takes any live file whose checksum is wrong, unless a header is damaged, and nothing else.
  claim if reads_are_true() {
    if is_broken and not old @is_damaged {
      never fails Refusal(_)
    } else {
      fails and Flash.program never called
    }
  }

  // Wherever the power fails, it has cleared that file's next mark or left that file alone.
  claim if (old self).is_scan_of(old chip.files) {
    (fails and chip.files == old chip.files)
      or ((old @entries).get(number - 1) is some(entry)
        and ((old self).has_deleted(entry, old chip.files, chip.files)
          or (fails and (old self).has_not_deleted(entry.name, old chip.files, chip.files))))
  }

  claim if succeeds
      and result.also_taken is none
      and reads_are_true()
      and (old self).is_scan_of(old chip.files) {
    versions.only_differ_in(old chip.files, chip.files, result.name)
  }

  claim chip.only_differs_in(:files, old chip)

  @fail_if_damaged()
  if number < 1 or number > @entries.size { fail Refusal.number_not_live }
  entry = @entries[number - 1]
  if not entry.is_live() { fail Refusal.number_not_live }
  if is_intact(chip, entry) { fail Refusal.not_damaged }
  deletion = @deletion_of(chip, entry)
  @mark_deleted(edit chip, entry)
  deletion
}
