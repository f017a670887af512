// The commands that change the flash: which job each one does, and what it then says.
import ./catalog { Deletion, Entry, Name }
import ./chip { Chip }
import ./copying
import ./reports
import ./squeeze

// `copy` is a reserved word, hence `copy_in`.
pub type Change =
  | copy_in(name: Name, contents: List<u8>, options: copying.Options)
  | delete(name: Name)
  | delete_damaged(number: Int)
  | delete_all(prefix: Name)
  | restore(name: Name, number: Int?, replace: Bool)
  | restore_all(prefix: Name)
  | squeeze

pub type Done =
  | copied(name: Name, size: Size, outcome: copying.Outcome)
  | deleted(Deletion)
  | deleted_all(List<Entry>)
  | restored(name: Name, old_number: Int?)
  | restored_all(List<Entry>)
  | squeezed(squeeze.Outcome?)

pub fn Change.apply(self, edit chip: Chip) -> Done {
  match self {
    :copy_in(name, contents, options) =>
      :copied(name, contents.size, copying.run(edit chip, name, contents, options))
    :delete(name) => :deleted(catalog.scan(chip).delete(edit chip, name))
    :delete_damaged(number) => :deleted(catalog.scan(chip).delete_damaged(edit chip, number))
    :delete_all(prefix) => :deleted_all(catalog.scan(chip).delete_all(edit chip, prefix))
    :restore(name, number, replace) => :restored(name, restore(edit chip, name, number, replace))
    :restore_all(prefix) => :restored_all(catalog.scan(chip).restore_all(edit chip, prefix))
    :squeeze => :squeezed(squeeze.run(edit chip))
  }
}

// Returns the number of the version that it replaced, if it did.
fn restore(edit chip: Chip, name: Name, number: Int?, replace: Bool) -> Int? {
  files = catalog.scan(chip)
  if replace and files.find_live(name) is not none {
    return files.roll_back(edit chip, name, number)
  }

  files.restore(edit chip, name, number)
  none
}

// `erase_count` is how many erases the flash itself counted.
pub fn Done.report(self, erase_count: Int) -> Text {
  match self {
    :copied(name, size, outcome) => reports.copied(name, size, outcome, erase_count)
    :deleted(deletion) => reports.deletion(deletion)
    :deleted_all(entries) => entries.map(entry => reports.deleted(entry.name)).join("")
    :restored(name, old_number) => reports.restored(name, old_number)
    :restored_all(entries) => entries.map(entry => reports.restored(entry.name, none)).join("")
    :squeezed(outcome) => reports.squeezed(outcome, erase_count)
  }
}
