// Builds the tests' chips from lists of files.
import ./catalog
import ./chip { Chip }
import ./fake_flash { Cut, FakeFlash, sample_contents }
import ./flash { Flash, Geometry }

// `unsealed` is a copy that lost power in its header, and `incomplete` one that lost it later.
pub type Fate = live | deleted | restored | unsealed | incomplete

// The bytes that a file takes up, with its header and its one-byte name.
pub type Span = Int where 18 <= it <= 200

pub data File { span: Span, fate: Fate }

pub fn live(span: Span) -> File { File { span, fate: :live } }

pub fn deleted(span: Span) -> File { File { span, fate: :deleted } }

pub fn name_of(index: Int) -> List<u8> { [u8('a' + index)] }

pub fn File.contents(self, index: Size) -> List<u8> { sample_contents(index, @span - 18) }

pub fn chip_with(geometry: Geometry, files: [File]) -> FakeFlash {
  var chip = FakeFlash(geometry)
  for index, file in files {
    chip.cut = match file.fate {
      :unsealed => Cut { after: 0, tear: :second_half }
      :incomplete => Cut { after: 3, tear: :scattered }
      :live | :deleted | :restored => none
    }

    name = name_of(index)
    with Flash = edit chip {
      catalog.scan(Chip(geometry))
        .append(name, file.contents(index)) catch flash.Fault(:power_lost) {}
      if file.fate is :deleted | :restored { catalog.scan(Chip(geometry)).delete(name) }
      if file.fate is :restored { catalog.scan(Chip(geometry)).restore(name, none) }
    }
  }

  chip
}
