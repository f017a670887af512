// A chip in memory, for proofs to run the real code on. It's all that they assume about the flash,
// so it has to do whatever flash.stet allows. The program doesn't use it.
import ./flash { Area, Block, Fault, Flash, Geometry }

// The power fails in the operation that follows `after` whole ones. If that's a program, it misses
// the bits that are set in `noise`. If it's an erase, the block is left holding `noise`.
pub data Cut { after: Size, noise: List<u8> }

pub data Chip {
  geometry: Geometry,
  files: List<u8>,
  spare: List<u8>,
  log: List<u8>,
  flag: List<u8>,
  cut: Cut? = none,
  lowest_erased: Int = Int.max_value(),  // The lowest sector where an erase was ever begun.
}

pub fn Chip.new(geometry: Geometry) -> Chip {
  claim result.fits_its_geometry()

  Chip {
    geometry,
    files: List.filled(geometry.size_of(:files), flash.erased_byte),
    spare: List.filled(geometry.size_of(:spare), flash.erased_byte),
    log: List.filled(geometry.size_of(:log), flash.erased_byte),
    flag: List.filled(geometry.size_of(:flag), flash.erased_byte),
  }
}

pub spec fn Chip.fits_its_geometry(self) -> Bool {
  @files.size == @geometry.capacity()
    and @spare.size == @geometry.size_of(:spare)
    and @log.size == @geometry.size_of(:log)
    and @flag.size == @geometry.size_of(:flag)
}

// Counts an operation, and returns the noise if the power fails during it.
fn spend_power(edit cut: Cut?) -> List<u8>? {
  due = cut else return none
  if due.after == 0 { return due.noise }
  cut = Cut { after: due.after - 1, noise: due.noise }
  none
}

fn noise_at(noise: List<u8>?, index: Int, otherwise: u8) -> u8 {
  if noise is some(bytes) { bytes.get(index) else otherwise } else { otherwise }
}

fn clear_bits(edit cells: List<u8>, at: Size, bytes: [u8], noise: List<u8>?) {
  require at + bytes.size <= cells.size

  claim flash.is_after_program(old cells, cells, at, bytes, noise is none)

  for i, byte in bytes { cells[at + i] &= byte | noise_at(noise, i, 0) }
}

fn set_bits(edit cells: List<u8>, at: Size, size: Size, noise: List<u8>?) {
  require at + size <= cells.size

  claim flash.is_after_erase(old cells, cells, at, size, noise is none)

  for i in 0..size { cells[at + i] = noise_at(noise, i, flash.erased_byte) }
}

pub Chip is Flash {
  fn read(self, area: Area, at: Size, size: Size) -> List<u8> {
    match area {
      :files => copy @files[at..at + size]
      :spare => copy @spare[at..at + size]
      :log => copy @log[at..at + size]
      :flag => copy @flag[at..at + size]
    }
  }

  fn program(edit self, area: Area, at: Size, bytes: [u8]) {
    noise = spend_power(edit @cut)
    match area {
      :files => clear_bits(edit @files, at, bytes, noise)
      :spare => clear_bits(edit @spare, at, bytes, noise)
      :log => clear_bits(edit @log, at, bytes, noise)
      :flag => clear_bits(edit @flag, at, bytes, noise)
    }

    if noise is not none { fail Fault.power_lost }
  }

  fn erase(edit self, block: Block) {
    noise = spend_power(edit @cut)
    (_, at, size) = @geometry.extent_of(block)
    match block {
      :sector(number) => {
        @lowest_erased = min(@lowest_erased, number)
        set_bits(edit @files, at, size, noise)
      }
      :spare => set_bits(edit @spare, at, size, noise)
      :log => set_bits(edit @log, at, size, noise)
      :flag => set_bits(edit @flag, at, size, noise)
    }

    if noise is not none { fail Fault.power_lost }
  }
}
