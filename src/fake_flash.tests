// A flash in memory for the tests. It's stricter than the image, and loses power in nastier ways.
// The tests call one `device`, and keep `chip` for the Chip through which the code reaches it.
import random
import ./flash { Area, Block, Fault, Flash, Geometry }

// How much of an operation gets done when the power fails during it.
pub type Tear = nothing | everything | first_half | second_half | scattered | noise

pub data FakeFlash {
  geometry: Geometry,
  areas: List<List<u8>>,
  erased: List<Block> = [],  // Every erase that was begun.
  cut: Cut? = none,
}

// The power fails in the operation that follows `after` whole ones.
pub data Cut { after: Int, tear: Tear }

pub fn FakeFlash.new(geometry: Geometry) -> FakeFlash {
  areas = Area.all.map(area => List.filled(geometry.size_of(area), u8(0xFF)))
  FakeFlash { geometry, areas }
}

pub fn FakeFlash.files(self) -> [u8] { @areas[0] }

// Moves the cells toward `wanted`, and fails partway if the power is due to.
fn FakeFlash.change(edit self, area: Area, at: Size, wanted: [u8], is_erase: Bool) {
  edit cells = @areas[Int(area)][at..at + wanted.size]
  cut = @cut else return cells.copy_from(wanted)
  if cut.after > 0 {
    @cut = Cut { ..cut, after: cut.after - 1 }
    return cells.copy_from(wanted)
  }

  var rng = random.new(u64(at + @erased.size))
  for i, byte in wanted {
    chance = u8(rng.below(256))
    done: u8 = match cut.tear {
      :nothing => 0
      :everything => 0xFF
      :first_half => if i < wanted.size / 2 { 0xFF } else { 0 }
      :second_half => if i < wanted.size / 2 { 0 } else { 0xFF }
      :scattered | :noise => chance
    }

    cells[i] = if is_erase and cut.tear is :noise {
      chance
    } else {
      (cells[i] & ~done) | (byte & done)
    }
  }

  @cut = none
  fail Fault.power_lost
}

pub FakeFlash is Flash {
  fn read(self, area: Area, at: Size, size: Size) -> List<u8> {
    copy @areas[Int(area)][at..at + size]
  }

  fn program(edit self, area: Area, at: Size, bytes: [u8]) {
    for i, byte in bytes {
      if (byte & ~@areas[Int(area)][at + i]) != 0 { panic("programming can't set a bit") }
    }

    @change(area, at, bytes, false)
  }

  fn erase(edit self, block: Block) {
    @erased.push(block)
    (area, at, size) = @geometry.extent_of(block)
    @change(area, at, List.filled(size, u8(0xFF)), true)
  }
}

// Contents that differ from file to file, and have runs that look like erased flash.
pub fn sample_contents(seed: Size, size: Size) -> List<u8> {
  var rng = random.new(u64(seed))
  List.filled_by(size, i => if (i / 20 + seed) % 4 == 0 { 0xFF } else { u8(rng.below(256)) })
}
