// Builds the tests' chips from lists of files.
import ./catalog
import ./chip { Chip }
import ./fake_flash { Cut, FakeFlash, sample_contents }
import ./flash { Flash, Geometry }

// `unsealed` is a copy that lost power in its header, and `incomplete` one that lost it later.
pub type Fate = live | deleted | restored | unsealed | incomplete

// The bytes that a file takes up, with its header and its one-byte name.
pub type Span = Int where 18 <= it <= 200

pub data File { span: Span, fate: Fate }

pub fn live(span: Span) -> File { File { span, fate: :live } }

pub fn deleted(span: Span) -> File { File { span, fate: :deleted } }

pub fn name_of(index: Int) -> List<u8> { [u8('a' + index)] }

pub fn File.contents(self, index: Size) -> List<u8> { sample_contents(index, @span - 18) }

// A file of any shape, as it was put on a chip.
pub data Stored { name: List<u8>, contents: List<u8>, fate: Fate }

pub fn Stored.span(self) -> Int {
  17 + if @fate is :unsealed { 0 } else { @name.size + @contents.size }
}

pub fn Stored.is_live(self) -> Bool { @fate is :live | :restored }

pub fn stored(files: [File]) -> List<Stored> {
  List.filled_by(files.size, index => Stored {
    name: name_of(index),
    contents: files[index].contents(index),
    fate: files[index].fate,
  })
}

pub fn delete(edit chip: FakeFlash, name: [u8]) {
  var tracked = Chip(chip.geometry)
  with Flash = edit chip { _ = catalog.scan(tracked).delete(edit tracked, name) }
}

pub fn store(edit chip: FakeFlash, file: Stored) {
  chip.cut = match file.fate {
    :unsealed => Cut { after: 0, tear: :second_half }
    :incomplete => Cut { after: 3, tear: :scattered }
    :live | :deleted | :restored => none
  }

  var tracked = Chip(chip.geometry)
  with Flash = edit chip {
    catalog.scan(tracked)
      .append(edit tracked, file.name, file.contents) catch flash.Fault(:power_lost) {}
    if file.fate is :deleted | :restored {
      _ = catalog.scan(tracked).delete(edit tracked, file.name)
    }

    if file.fate is :restored { catalog.scan(tracked).restore(edit tracked, file.name, none) }
  }
}

pub fn chip_with(geometry: Geometry, files: [File]) -> FakeFlash {
  var chip = FakeFlash(geometry)
  for file in stored(files) { store(edit chip, file) }
  chip
}
