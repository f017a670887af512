// The copy command's decisions: whether to add a file, replace one or leave it as it is, and
// whether to squeeze first.
import ./catalog { Catalog, Refusal }
import ./chip { Chip }
import ./header
import ./squeeze

pub data Options { replace: Bool = false, squeeze: Bool = false }

// `old_number` is the replaced version's number in the listing.
pub type Outcome = unchanged | copied(squeezed: squeeze.Outcome?, old_number: Int?)

// A squeeze drops the deleted files for good, so this first makes sure that the copy will follow.
fn check_squeeze(chip: Chip, files: Catalog, name: [u8], needed: Int, options: Options) {
  proved require chip.geometry == files.geometry

  old_span = if files.find_live(name) is none {
    0
  } else {
    files.replaceable_file(chip, name).header.span()
  }

  room = files.geometry.capacity() - files.live_span()
  if needed > room + old_span { fail Refusal.no_room(needed, files.free()) }
  if needed > room { fail Refusal.no_room_beside_old(needed, files.free()) }
  if not options.squeeze { fail Refusal.no_room_until_squeeze(needed, files.free()) }
  files.check_free_space(chip)
}

pub fn run(edit chip: Chip, name: [u8], contents: [u8], options: Options) -> Outcome {
  require 1 <= name.size <= header.max_name_size

  var files = catalog.scan(chip)
  files.fail_if_damaged()
  is_replace = files.find_live(name) is not none
  if is_replace and not options.replace { fail Refusal.name_in_use }
  if is_replace and files.already_has(chip, name, contents) { return :unchanged }

  needed = catalog.span_of(name, contents)
  var squeezed: squeeze.Outcome? = none
  if needed > files.free() {
    check_squeeze(chip, files, name, needed, options)
    squeezed = squeeze.run(edit chip)
    files = catalog.scan(chip)
  }

  if is_replace {
    return :copied(squeezed, files.replace(edit chip, name, contents))
  }

  files.append(edit chip, name, contents)
  :copied(squeezed, none)
}
