// Deleting and restoring every file whose name starts with a prefix, from one scan.
part of catalog

// Deletes each live file whose name starts with the prefix. Returns them, in the listing's order.
pub fn Catalog.delete_all(take self, edit chip: Chip, prefix: [u8]) -> List<Entry> {
  proved require chip.geometry == @geometry

  @fail_if_damaged()
  picked = @entries.filter(entry => entry.is_live() and entry.name.starts_with(prefix))
  if picked.is_empty() { fail Refusal.no_live_match }

  // Two pairs of live files with shared names are damage. With one pair gone, the other would pass
  // for a cut replace, and its earlier file would count as deleted.
  others = @entries.filter(entry => not entry.name.starts_with(prefix))
  if find_superseded(chip, others) is not none { fail Refusal.names_shared }

  if @superseded is some(entry) and entry.name.starts_with(prefix) {
    mark_superseded(edit chip, @superseded)
  }

  for entry in picked { add_mark(edit chip, entry) }
  picked
}

// The newest file of each name that starts with the prefix and has no live file, in the listing's
// order.
fn Catalog.restorable_files(self, prefix: [u8]) -> List<Entry> {
  var newest = Map<[u8], Address>(), in_use = Set<[u8]>()
  for entry in @entries {
    if not entry.name.starts_with(prefix) { continue }
    newest[entry.name] = entry.at
    if entry.is_live() { in_use.add(entry.name) }
  }

  @entries.filter(entry => newest.get(entry.name) == entry.at and not in_use.has(entry.name))
}

// Gives the first refusal that plain restores of these files would meet, one after another. If
// there's none, it returns the contents of each file whose marks have run out.
fn Catalog.check_restores(self, chip: Chip, picked: [Entry]) -> List<List<u8>?> {
  proved require chip.geometry == @geometry

  var copies = List<List<u8>?>(), checked_sizes = Set<Int>(), reserved: Address = 0
  for entry in picked {
    // The first check for a size of name reads every file that a later one would.
    if checked_sizes.add(entry.name.size) { @check_is_newest(chip, entry) }
    if entry.header.marks < header.last_mark {
      copies.push(none)
    } else {
      contents = read_contents(chip, entry)
      @check_room(chip, entry.header.span(), reserved)
      reserved += entry.header.span()
      copies.push(contents)
    }
  }

  copies
}

// Restores each name that starts with the prefix and has only deleted files. Returns the files that
// it picked. They're all checked before any is restored, so that a refusal changes nothing.
pub fn Catalog.restore_all(take self, edit chip: Chip, prefix: [u8]) -> List<Entry> {
  proved require chip.geometry == @geometry
  require 1 <= prefix.size

  @fail_if_damaged()
  picked = @restorable_files(prefix)
  if picked.is_empty() { fail Refusal.no_restorable_match }
  copies = @check_restores(chip, picked)

  var end = @end
  for index, entry in picked {
    if copies[index] is some(contents) {
      write_file(edit chip, end, entry.name, contents)
      end += entry.header.span()
    } else {
      add_mark(edit chip, entry)
    }
  }

  picked
}
