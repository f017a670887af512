// Replacing a file takes two marks: one makes the new version live, and then one deletes the old.
// If the power fails between them, both are marked live. The later one on the flash then counts as
// live, and the earlier one is *superseded*: it counts as deleted, though it still lacks that mark.
part of catalog

// The live entries that have an earlier live entry's name.
fn repeats_in(entries: [Entry]) -> List<Entry> {
  var repeats = List<Entry>(), names = Set<[u8]>()
  for entry in entries {
    if entry.is_live() and not names.add(entry.name) { repeats.push(entry) }
  }

  repeats
}

fn has_damaged_name(chip: Chip, entry: Entry) -> Bool {
  proved require entry.fits_on(chip.geometry)

  at = entry.at + header.size + entry.name.size
  contents = chip.read(:files, at, entry.header.contents_size)
  checksum.blames_name(entry.header.body_checksum, entry.name, contents)
}

// A cut replace leaves one pair of files with the same name. Any more are damage, and so is a pair
// whose names only match because one has changed.
fn find_superseded(chip: Chip, entries: [Entry]) -> Size? {
  proved require every entry in entries { entry.fits_on(chip.geometry) }

  [later] = repeats_in(entries) else return none
  index = entries.find_where(entry => entry.is_live() and entry.name == later.name)
    else panic("a repeat is a live entry")
  if has_damaged_name(chip, entries[index]) or has_damaged_name(chip, later) { none } else { index }
}

// Gives a superseded file the mark that it lacks. Every change that could otherwise make it count
// as live again does this first.
pub fn mark_superseded(edit chip: Chip, superseded: Entry?) {
  proved require if superseded is some(entry) { entry.fits_on(chip.geometry) and entry.is_live() }

  if superseded is some(entry) { add_mark(edit chip, entry) }
}

// Whether the only live file with that name is sound, and has just these contents.
pub fn Catalog.already_has(self, chip: Chip, name: [u8], contents: [u8]) -> Bool {
  proved require chip.geometry == @geometry

  entry = @only_live_file(name) catch _ { return false }
  if entry.header.contents_size != contents.size { return false }
  stored = read_contents(chip, entry) catch Refusal(_) { return false }
  stored == contents
}

// The live file with that name. It's refused if a cut in replacing it would look like damage.
pub fn Catalog.replaceable_file(self, chip: Chip, name: [u8]) -> Entry {
  proved require chip.geometry == @geometry

  @fail_if_damaged()
  entry = @live_file(name)
  if not repeats_in(@entries).is_empty() { fail Refusal.names_shared }
  if has_damaged_name(chip, entry) { fail Refusal.name_damaged }
  entry
}

fn Catalog.number_of(self, entry: Entry) -> Int { @entries.count(other => other.at <= entry.at) }

// Appends a new version of a live file, and deletes the old one. Returns the old one's number.
pub fn Catalog.replace(take self, edit chip: Chip, name: [u8], contents: [u8]) -> Int {
  proved require chip.geometry == @geometry
  require 1 <= name.size <= header.max_name_size

  outgoing = @replaceable_file(chip, name)
  @check_room(chip, name, contents)
  mark_superseded(edit chip, @superseded)
  @write_file(edit chip, name, contents)
  add_mark(edit chip, outgoing)
  @number_of(outgoing)
}

// Restores a deleted version of a live file, and deletes the live one. Returns that one's number.
pub fn Catalog.roll_back(take self, edit chip: Chip, name: [u8], number: Int?) -> Int {
  proved require chip.geometry == @geometry
  require 1 <= name.size <= header.max_name_size

  outgoing = @replaceable_file(chip, name)
  incoming = @deleted_file(name, number)
  if number is none { @check_is_newest(chip, incoming) }
  contents = read_contents(chip, incoming)

  // A superseded file is still marked live, so trying again after a cut uses up no more restores.
  if @superseded?.at != incoming.at {
    if incoming.header.marks == header.last_mark { return @replace(edit chip, name, contents) }
    mark_superseded(edit chip, @superseded)
    add_mark(edit chip, incoming)
  }

  add_mark(edit chip, outgoing)
  @number_of(outgoing)
}
