// Deleting and restoring every file whose name starts with a prefix, from one scan.
part of catalog

// Deletes each live file whose name starts with the prefix. Returns them, in the listing's order.
pub fn Catalog.delete_all(take self, edit chip: Chip, prefix: [u8]) -> List<Entry> {
  proved require chip.geometry == @geometry

  spec was = old chip.files
  spec wanted = (old @entries).filter(entry => entry.is_live() and entry.name.starts_with(prefix))

  claim chip.only_differs_in(:files, old chip)
  claim if fails Refusal(_) { Flash.program never called and chip.files == was }
  claim if succeeds { result == wanted }

  // All that it programs is those files' next marks, and that of a version that one has superseded.
  claim before Flash.program(_, at, bytes) {
    (any entry in wanted { entry.is_next_mark(at, bytes) })
      or (old @superseded is some(entry)
        and entry.name.starts_with(prefix)
        and entry.is_next_mark(at, bytes))
  }

  // Wherever the power fails, the other names have the live files that they had.
  claim if reads_are_true() and (old self).is_scan_of(was) {
    every name: List<u8> {
      name.starts_with(prefix)
        or versions.live_versions(chip.files, name) == versions.live_versions(was, name)
    }
  } by {
    others_stay_live(prefix, was, chip.files)
  }

  claim if succeeds and (old self).is_scan_of(was) {
    every name: List<u8> {
      if name.starts_with(prefix) { versions.live_versions(chip.files, name) == [] }
    }
  }

  claim if not old @is_damaged and not wanted.is_empty() and every name: List<u8> {
    name.starts_with(prefix) or live_count(old @entries, name) <= 1
  } {
    never fails Refusal(_)
  }

  @fail_if_damaged()
  picked = @entries.filter(entry => entry.is_live() and entry.name.starts_with(prefix))
  if picked.is_empty() { fail Refusal.no_live_match }

  // Two pairs of live files with shared names are damage. With one pair gone, the other would pass
  // for a cut replace, and its earlier file would count as deleted.
  others = @entries.filter(entry => not entry.name.starts_with(prefix))
  proof split_keeps_counts(@entries, prefix)
  if find_superseded(chip, others) is not none { fail Refusal.duplicates_block_change }
  proof if reads_are_true() and @is_scan_of(was) { no_pair_is_hidden(self, others, prefix, was) }
  proof if @is_scan_of(was) { deletions_can_start(self, picked, prefix, was) }

  if @superseded is some(entry) and entry.name.starts_with(prefix) {
    mark_superseded(edit chip, @superseded)
  }

  for index, entry in picked {
    invariant if @is_scan_of(was) {
      only_loses(prefix, was, chip.files) and are_left(picked, index, prefix, chip.files)
    }

    proof if @is_scan_of(was) { next_deletion(picked, index, prefix, was, chip.files) }
    add_mark(edit chip, entry)
  }

  picked
}

// The newest file of a name that starts with the prefix and has no live file.
spec fn Catalog.is_to_restore(self, entry: Entry, prefix: [u8]) -> Bool {
  entry.name.starts_with(prefix) and every other in @entries {
    if other.name == entry.name { not other.is_live() and other.at <= entry.at }
  }
}

// Those files, in the listing's order.
fn Catalog.restorable_files(self, prefix: [u8]) -> List<Entry> {
  claim result == @entries.filter(entry => @is_to_restore(entry, prefix))

  var newest = Map<[u8], Address>(), in_use = Set<[u8]>()
  for index, entry in @entries {
    invariant every name: List<u8> {
      in_use.has(name)
        == (name.starts_with(prefix) and any i in 0..index { @entries[i].is_live_as(name) })
    }

    invariant every name, at in newest {
      name.starts_with(prefix)
        and any i in 0..index { @entries[i].name == name and @entries[i].at == at }
    }

    invariant every i in 0..index {
      if @entries[i].name.starts_with(prefix) {
        newest.get(@entries[i].name) is some(at) and @entries[i].at <= at
      }
    }

    if not entry.name.starts_with(prefix) { continue }
    newest[entry.name] = entry.at
    if entry.is_live() { in_use.add(entry.name) }
  }

  prove every entry in @entries {
    (newest.get(entry.name) == entry.at and not in_use.has(entry.name))
      == @is_to_restore(entry, prefix)
  }

  @entries.filter(entry => newest.get(entry.name) == entry.at and not in_use.has(entry.name))
}

// The room that these files need in order to be restored.
spec fn copied_span(entries: [Entry]) -> Int {
  entries.sum(entry => if entry.has_mark_left() { 0 } else { Int(entry.header.span()) })
}

// A file has a copy just when its marks have run out.
spec fn Entry.needs(self, copied: List<u8>?) -> Bool {
  match copied {
    some(contents) => not @has_mark_left() and contents.size == @header.contents_size
    none => @has_mark_left()
  }
}

// Gives the first refusal that plain restores of these files would meet, one after another. If
// there's none, it returns the contents of each file whose marks have run out.
fn Catalog.check_restores(self, chip: Chip, picked: [Entry]) -> List<List<u8>?> {
  proved require chip.geometry == @geometry and are_in_order(picked)
  proved require every entry in picked { entry.fits_on(@geometry) }

  claim if succeeds {
    copied_span(picked) <= @free()
      and result.size == picked.size
      and every i, entry in picked { entry.needs(result[i]) }
  }

  claim if succeeds and reads_are_true() {
    every i, entry in picked {
      if result[i] is some(contents) { entry.has_contents(contents, chip.files) }
    }
  }

  claim if succeeds and reads_are_true() {
    every entry in picked { not @is_in_doubt(entry, chip.files) }
  }

  claim if reads_are_true() and @can_restore(picked, chip.files) { never fails Refusal(_) }

  by_name = @entries.group_by(entry => entry.name)
  var copies = List<List<u8>?>(), checked_sizes = Set<Int>(), reserved: Address = 0
  for index, entry in picked {
    invariant reserved == copied_span(picked[..index]) and reserved <= @free()
    invariant copies.size == index and every i in 0..index { picked[i].needs(copies[i]) }
    invariant if reads_are_true() {
      every i in 0..index {
        if copies[i] is some(contents) { picked[i].has_contents(contents, chip.files) }
      }
    }

    invariant every size in checked_sizes {
      any i in 0..index { picked[i].name.size == size }
    }

    invariant if reads_are_true() {
      every i in 0..index { not @is_in_doubt(picked[i], chip.files) }
    }

    prove copied_span(picked[..index + 1]) <= copied_span(picked)

    // The first check for a size of name reads every file that a later one would.
    if checked_sizes.add(entry.name.size) { @check_no_hidden_newer(chip, entry) }
    if by_name.get(entry.name) is some(namesakes) { check_has_no_rival(chip, entry, namesakes) }
    if entry.is_worn_out() {
      contents = read_contents(chip, entry)
      @check_room(chip, entry.header.span(), reserved)
      reserved += entry.header.span()
      copies.push(contents)
    } else {
      copies.push(none)
    }
  }

  copies
}

// No damage or doubt stands in the way of these files, and there's room for those that have to be
// copied.
spec fn Catalog.can_restore(self, picked: [Entry], cells: [u8]) -> Bool {
  @ends_in(cells)
    and layout.is_clean(cells)
    and copied_span(picked) <= @free()
    and every entry in picked {
      not @is_in_doubt(entry, cells) and (entry.has_mark_left() or entry.is_intact_in(cells))
    }
}

// Restores one file, by its next mark or else as a copy at `end`.
fn bring_back(edit chip: Chip, entry: Entry, copied: List<u8>?, end: Address) {
  proved require entry.fits_on(chip.geometry) and entry.header.state() is :deleted
  proved require entry.has_its_name() and entry.name.size >= 1 and entry.needs(copied)
  proved require copied is none or end + entry.header.span() <= chip.geometry.capacity()

  spec was = old chip.files

  claim chip.only_differs_in(:files, old chip)
  claim before Flash.program(_, at, bytes) {
    if copied is none { entry.is_next_mark(at, bytes) } else { at >= end }
  }

  claim if entry.is_ready(copied, end, was) {
    (fails and versions.are_kept(was, chip.files))
      or versions.have_only(was, chip.files, entry.version_in(was))
  } by {
    if copied is some(contents) {
      copy_brings_back(entry, contents, end, was, chip.files)
    } else {
      mark_brings_back(entry, end, was, chip.files)
    }
  }

  claim if succeeds and entry.is_ready(copied, end, was) {
    entry.leaves_others(was, chip.files)
      and layout.end_of_files(chip.files, 0)
        == end + if copied is none { 0 } else { entry.header.span() }
  }

  if copied is some(contents) {
    write_file(edit chip, end, entry.name, contents)
  } else {
    add_mark(edit chip, entry)
  }
}

// Restores each name that starts with the prefix and has only deleted files. Returns the files that
// it picked. They're all checked before any is restored, so that a refusal changes nothing.
pub fn Catalog.restore_all(take self, edit chip: Chip, prefix: [u8]) -> List<Entry> {
  proved require chip.geometry == @geometry
  require 1 <= prefix.size

  spec was = old chip.files
  spec wanted = (old @entries).filter(entry => (old self).is_to_restore(entry, prefix))

  claim chip.only_differs_in(:files, old chip)
  claim if fails Refusal(_) { Flash.program never called and chip.files == was }
  claim if succeeds { result == wanted }

  // On any flash, it only restores names that start with the prefix.
  claim before bring_back(_, entry, _, end) { entry.name.starts_with(prefix) and end >= old @end }
  claim never uses Flash.program except [bring_back]

  // Wherever the power fails, each name is as it was, or had no live file and has its whole file
  // back. The free space is still erased.
  claim if (old self).is_clean_scan_of(was) {
    layout.is_clean(chip.files) and every name: List<u8> {
      now = versions.live_versions(chip.files, name)
      now == versions.live_versions(was, name)
        or (name.starts_with(prefix)
          and versions.live_versions(was, name) == []
          and any entry in wanted { entry.name == name and now == [entry.version_in(was)] })
    }
  }

  claim if succeeds and (old self).is_clean_scan_of(was) {
    every entry in wanted {
      versions.live_versions(chip.files, entry.name) == [entry.version_in(was)]
    }
  }

  // It doesn't pick a file while damage may hide a newer one, or an earlier one may have been
  // deleted last.
  claim if reads_are_true() and any entry in wanted { (old self).is_in_doubt(entry, was) } {
    fails and Flash.program never called
  }

  claim if reads_are_true()
      and not old @is_damaged
      and not wanted.is_empty()
      and (old self).can_restore(wanted, was) {
    never fails Refusal(_)
  }

  @fail_if_damaged()
  picked = @restorable_files(prefix)
  if picked.is_empty() { fail Refusal.no_restorable_match }
  proof picks_are_in_order(self, prefix)
  copies = @check_restores(chip, picked)

  proof if @is_clean_scan_of(was) { picks_can_start(self, picked, prefix, was) }

  var end = @end
  for index, entry in picked {
    invariant end == @end + copied_span(picked[..index])

    invariant if @is_clean_scan_of(was) {
      are_back(picked, index, was, chip.files)
        and are_untouched(picked, index, was, chip.files)
        and layout.end_of_files(chip.files, 0) == end
    }

    prove copied_span(picked[..index + 1]) <= copied_span(picked)
    proof if @is_clean_scan_of(was) {
      next_restore(picked, index, copies[index], end, was, chip.files)
    }

    bring_back(edit chip, entry, copies[index], end)
    if copies[index] is not none { end += entry.header.span() }
  }

  picked
}
