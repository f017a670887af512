// Changing a file's state, by clearing its next mark.
part of catalog

fn set_marks(edit chip: Chip, at: Address, marks: Marks) {
  proved require at + header.size <= chip.geometry.capacity()

  chip.program(:files, at, header.encode_marks(marks))
}

fn add_mark(edit chip: Chip, entry: Entry) {
  proved require entry.fits_on(chip.geometry) and 0 < entry.header.marks < header.last_mark

  claim chip.only_differs_in(:files, old chip)
  claim if entry.lies_in(old chip.files) {
    entry.has_next_mark(old chip.files, chip.files) or (fails and chip.files == old chip.files)
  }

  claim if entry.lies_in(old chip.files) {
    chip.files
        == after_program(old chip.files, entry.at, header.encode_marks(entry.header.marks + 1), [])
      or (fails and chip.files == old chip.files)
  }

  claim if entry.is_file_of(old chip.files) and entry.header.marks >= 2 {
    entry.is_toggled(old chip.files, chip.files) or (fails and chip.files == old chip.files)
  } by {
    if entry.has_next_mark(old chip.files, chip.files) {
      next_mark_toggles(entry, old chip.files, chip.files)
    }
  }

  proof if entry.lies_in(chip.files) {
    torn_mark_is_whole(chip.files, entry, chip.noise)
    mark_is_whole_or_absent(chip.files, entry, [])
    mark_is_whole_or_absent(chip.files, entry, chip.noise)
  }

  set_marks(edit chip, entry.at, entry.header.marks + 1)
}

// Gives a superseded file the mark that it lacks. Every change that could otherwise make it count
// as live again does this first.
pub fn mark_superseded(edit chip: Chip, superseded: Entry?) {
  proved require if superseded is some(entry) { entry.fits_on(chip.geometry) and entry.is_live() }

  claim chip.only_differs_in(:files, old chip)
  claim if is_superseded_in(superseded, old chip.files) {
    chip.files == versions.settled(old chip.files) or (fails and chip.files == old chip.files)
  }

  proof if superseded is some(entry) and entry.is_superseded_in(chip.files) {
    superseded_is_marked(entry, chip.files)
  }

  if superseded is some(entry) { add_mark(edit chip, entry) }
}
