// The files on the flash. They lie end to end from address 0, each behind its header, and the rest
// is erased. A command scans them into a Catalog, and then does one job. Each job has a part in
// catalog/, and any longer proofs of it have the same name in lemmas/.
part catalog/terms, catalog/scan, catalog/lookup, catalog/contents, catalog/verify
part catalog/marks, catalog/append, catalog/delete, catalog/restore, catalog/replace, catalog/prefix
part lemmas/scan, lemmas/marks, lemmas/append, lemmas/delete, lemmas/replace, lemmas/prefix

import crc
import ./checksum
import ./chip { Chip, after_program, reads_are_true }
import ./flash { Address, Extent, Flash, Geometry }
import ./header { Header, Marks }
import ./layout
import ./refusals { Refusal }
import ./versions

pub type Name = Text where 1 <= it.size <= header.max_name_size

// In a catalog, an incomplete entry's name is empty, since it may not have been written.
pub data Entry { at: Address, header: Header, name: List<u8> }

pub fn Entry.is_live(self) -> Bool { @header.state() is :live }

// Its marks have run out, so it's deleted and can only be restored as a copy.
fn Entry.is_worn_out(self) -> Bool { @header.marks == header.last_mark }

// `end` is the address after the last entry. If the flash is damaged there, the entries are just
// those that come before the damage.
pub type Catalog {
  pub readonly geometry: Geometry,
  pub readonly entries: List<Entry>,
  pub readonly end: Address,
  pub readonly is_damaged: Bool,
  // A file that a cut replace has superseded, as it lies on the flash. In `entries`, it already has
  // the mark that deletes it.
  pub readonly superseded: Entry?,
}
  claim lie_end_to_end(@entries, @end)
  claim @end <= @geometry.capacity()
  claim every entry in @entries {
    entry.has_its_name() and entry.at + entry.header.span() <= @end
  }
  claim if @superseded is some(entry) { entry.is_live() and entry.fits_on(@geometry) }

pub fn Catalog.free(self) -> Int { @geometry.capacity() - @end }

// The bytes that the live files take up.
pub fn Catalog.live_span(self) -> Int {
  claim result == live_span_of(@entries)

  @entries.sum(entry => if entry.is_live() { Int(entry.header.span()) } else { 0 })
}

// Nothing may change a flash whose entries we can't all see.
pub fn Catalog.fail_if_damaged(self) {
  if @is_damaged { fail Refusal.damaged(@end) }
}
