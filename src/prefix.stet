// Deleting and restoring every file whose name starts with a prefix, from one scan.
part of catalog

// Deletes each live file whose name starts with the prefix. Returns them, in the listing's order.
pub fn Catalog.delete_all(take self, edit chip: Chip, prefix: [u8]) -> List<Entry> {
  proved require chip.geometry == @geometry

  @fail_if_damaged()
  picked = @entries.filter(entry => entry.is_live() and entry.name.starts_with(prefix))
  if picked.is_empty() { fail Refusal.no_live_match }

  // Two pairs of live files with shared names are damage. With one pair gone, the other would pass
  // for a cut replace, and its earlier file would count as deleted.
  others = @entries.filter(entry => not entry.name.starts_with(prefix))
  if find_superseded(chip, others) is not none { fail Refusal.names_shared }

  if @superseded is some(entry) and entry.name.starts_with(prefix) {
    mark_superseded(edit chip, @superseded)
  }

  for entry in picked { add_mark(edit chip, entry) }
  picked
}
