// The copy command's decisions: whether to add a file, replace one or leave it as it is.
import ./catalog { Refusal }
import ./chip { Chip }
import ./header

pub data Options { replace: Bool = false }

// `old_number` is the replaced version's number in the listing.
pub type Outcome = unchanged | copied(old_number: Int?)

pub fn run(edit chip: Chip, name: [u8], contents: [u8], options: Options) -> Outcome {
  require 1 <= name.size <= header.max_name_size

  files = catalog.scan(chip)
  files.fail_if_damaged()
  if files.find_live(name) is none {
    files.append(edit chip, name, contents)
    return :copied(none)
  }

  if not options.replace { fail Refusal.name_in_use }
  if files.already_has(chip, name, contents) { return :unchanged }
  :copied(files.replace(edit chip, name, contents))
}
