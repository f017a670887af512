// Puts files on the tests' flashes, one at a time or from a list.
import ./catalog
import ./chip { Chip }
import ./fake_flash { Cut, FakeFlash, sample_contents }
import ./flash { Flash, Geometry }

// `unsealed` is a copy that lost power in its header, and `incomplete` one that lost it later.
pub type Fate = live | deleted | restored | unsealed | incomplete

// The bytes that a file takes up, with its header and its one-byte name.
pub type Span = Int where 18 <= it <= 200

pub data File { span: Span, fate: Fate }

pub fn live(span: Span) -> File { File { span, fate: :live } }

pub fn deleted(span: Span) -> File { File { span, fate: :deleted } }

pub fn name_of(index: Int) -> List<u8> { [u8('a' + index)] }

pub fn File.contents(self, index: Size) -> List<u8> { sample_contents(index, @span - 18) }

// A file of any shape, as it was put on a chip.
pub data Stored { name: List<u8>, contents: List<u8>, fate: Fate }

pub fn Stored.span(self) -> Int {
  17 + if @fate is :unsealed { 0 } else { @name.size + @contents.size }
}

pub fn Stored.is_live(self) -> Bool { @fate is :live | :restored }

pub fn stored(files: [File]) -> List<Stored> {
  List.filled_by(files.size, index => Stored {
    name: name_of(index),
    contents: files[index].contents(index),
    fate: files[index].fate,
  })
}

// Each of these is one command, with its own scan of the flash that's in force.
pub fn add(geometry: Geometry, name: [u8], contents: [u8]) {
  var chip = Chip(geometry)
  catalog.scan(chip).append(edit chip, name, contents)
}

pub fn delete(geometry: Geometry, name: [u8]) {
  var chip = Chip(geometry)
  _ = catalog.scan(chip).delete(edit chip, name)
}

pub fn restore(geometry: Geometry, name: [u8], number: Int? = none) {
  var chip = Chip(geometry)
  catalog.scan(chip).restore(edit chip, name, number)
}

pub fn store(edit device: FakeFlash, file: Stored) {
  device.cut = match file.fate {
    :unsealed => Cut { after: 0, tear: :second_half }
    :incomplete => Cut { after: 3, tear: :scattered }
    :live | :deleted | :restored => none
  }

  geometry = device.geometry
  with Flash = edit device {
    add(geometry, file.name, file.contents) catch flash.Fault(:power_lost) {}
    if file.fate is :deleted | :restored { delete(geometry, file.name) }
    if file.fate is :restored { restore(geometry, file.name) }
  }
}

pub fn flash_with(geometry: Geometry, files: [File]) -> FakeFlash {
  var device = FakeFlash(geometry)
  for file in stored(files) { store(edit device, file) }
  device
}
