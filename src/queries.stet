// The commands that only read the flash: which job each one does, and what it finds.
import ./catalog { Catalog, Name }
import ./chip { Chip }
import ./reports
import ./salvage
import ./squeeze

pub type Query =
  | list
  | get(name: Name, number: Int?)
  | preview
  | verify
  | list_whole_files
  | salvage(address: Int)

// A listing is printed even if it ends in damage.
pub type Answer = report(Text) | damage(message: Text) | listing(Catalog) | contents(List<u8>)

pub fn Query.answer(self, chip: Chip) -> Answer {
  match self {
    :list => :listing(catalog.scan(chip).fully_checked(chip))
    :get(name, number) => {
      entry = catalog.scan(chip).file_to_get(chip, name, number)
      :contents(catalog.read_contents(chip, entry))
    }
    :preview => :report(reports.preview(squeeze.next_job(chip)))
    :verify => verify(chip)
    :list_whole_files => :report(reports.whole_files(salvage.whole_files(chip)))
    :salvage(address) => :contents(salvage.contents_at(chip, address))
  }
}

fn verify(chip: Chip) -> Answer {
  files = catalog.scan(chip)
  damaged = files.damaged_files(chip)
  if not damaged.is_empty() { return :damage(reports.damaged_files(damaged)) }
  files.check_free_space(chip)
  :report(reports.verified(files))
}
