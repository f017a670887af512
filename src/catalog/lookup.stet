// Finding the file that a name or a number stands for.
part of catalog

pub fn Catalog.find_live(self, name: [u8]) -> Entry? {
  @entries.first_where(entry => entry.is_live() and entry.name == name)
}

pub fn Catalog.live_file(self, name: [u8]) -> Entry {
  if @find_live(name) is some(entry) { return entry }
  @fail_if_damaged()  // It may lie beyond the damage.
  fail Refusal.no_live_file
}

// Two live files only share a name if bits have flipped by themselves. Either may be the one that
// the user kept, so this picks neither.
pub fn Catalog.only_live_file(self, name: [u8]) -> Entry {
  claim if succeeds {
    @entries.has(result) and every entry in @entries {
      (entry.is_live() and entry.name == name) == (entry == result)
    }
  }

  found = @live_file(name)
  if @entries.any(entry => entry.is_live() and entry.name == name and entry.at != found.at) {
    fail Refusal.ambiguous_name
  }

  found
}

// Deleted files can share a name, so a user picks one by its place in the listing, from 1. The name
// has to match too, since a squeeze changes the numbers.
pub fn Catalog.numbered_file(self, name: [u8], number: Int) -> Entry {
  if number < 1 or number > @entries.size { fail Refusal.wrong_number }
  entry = @entries[number - 1]
  if entry.name != name { fail Refusal.wrong_number }
  entry
}

fn Catalog.number_of(self, entry: Entry) -> Int { @entries.count(other => other.at <= entry.at) }

// The deleted file with that number, or else the newest with that name.
fn Catalog.deleted_file(self, name: [u8], number: Int?) -> Entry {
  require 1 <= name.size

  claim if succeeds {
    @entries.has(result) and result.name == name and result.header.state() is :deleted
  }

  claim if succeeds and number is some(chosen) { result == @entries[chosen - 1] }
  claim if succeeds and number is none {
    every entry in @entries {
      if entry.name == name and not entry.is_live() { entry.at <= result.at }
    }
  }

  claim succeeds == any i, entry in @entries {
    entry.name == name and not entry.is_live() and (number is none or number == i + 1)
  }

  if number is some(chosen) {
    entry = @numbered_file(name, chosen)
    if entry.is_live() { fail Refusal.number_not_deleted }
    return entry
  }

  @entries.last_where(entry => entry.name == name and not entry.is_live())
    else fail Refusal.no_deleted_file
}

// The file with that number, or else the live one with that name.
pub fn Catalog.file_to_get(take self, chip: Chip, name: [u8], number: Int?) -> Entry {
  proved require chip.geometry == @geometry

  // It only says that there's no such file if nothing can be hidden in the free space.
  claim if (fails Refusal(:no_live_file) or fails Refusal(:wrong_number))
      and reads_are_true()
      and (old self).ends_in(chip.files) {
    layout.is_clean(chip.files)
  }

  claim if succeeds {
    result.name == name
      and if number is some(chosen) {
        (old @entries).get(chosen - 1) == result
      } else {
        (old @entries).has(result) and every other in old @entries {
          (other.is_live() and other.name == name) == (other == result)
        }
      }
  }

  // Finding a file costs no read.
  claim if succeeds { Flash.read never called }

  {
    if number is some(chosen) { @numbered_file(name, chosen) } else { @only_live_file(name) }
  } catch refusal {
    if refusal is :no_live_file | :wrong_number { @fully_checked(chip).fail_if_damaged() }
    fail refusal
  }
}

// The parts of the flash that decide which file of this name is live: the flag and the name's
// headers. Contents aren't among them, since they're there for good before their mark is begun.
pub fn Catalog.extents_that_decide(self, name: [u8]) -> List<Extent> {
  var extents: List<Extent> = [@geometry.extent_of(:flag)]
  for entry in @entries {
    if entry.name == name { extents.push((:files, entry.at, header.size)) }
  }

  extents
}
