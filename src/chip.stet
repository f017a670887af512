// The way to the flash. For the proofs, it also keeps a record of what the cells hold, which isn't
// built and costs nothing. A claim about a Chip is proved whatever that record starts as, so it
// covers the one that matches the real flash. This file is all that the proofs assume of the flash.
import ./flash { Area, Block, Flash, Geometry }

// It can't be copied, so nothing can go on reading through a record that's out of date.
pub unique type Chip {
  pub readonly geometry: Geometry,
  pub readonly files: ProofOnly<List<u8>>,
  pub readonly spare: ProofOnly<List<u8>>,
  pub readonly log: ProofOnly<List<u8>>,
  pub readonly flag: ProofOnly<List<u8>>,
  // How an operation is torn if it fails. This may be anything too.
  pub readonly noise: ProofOnly<List<u8>> = proof_only([]),
}
  claim @files.size == @geometry.capacity() and @spare.size == @geometry.size_of(:spare)
  claim @log.size == @geometry.size_of(:log) and @flag.size == @geometry.size_of(:flag)

pub fn Chip.new(geometry: Geometry) -> Chip {
  Chip {
    geometry,
    files: proof_only(repeated_byte(flash.erased_byte, geometry.size_of(:files))),
    spare: proof_only(repeated_byte(flash.erased_byte, geometry.size_of(:spare))),
    log: proof_only(repeated_byte(flash.erased_byte, geometry.size_of(:log))),
    flag: proof_only(repeated_byte(flash.erased_byte, geometry.size_of(:flag))),
  }
}

pub spec fn Chip.cells(self, area: Area) -> [u8] {
  match area {
    :files => @files
    :spare => @spare
    :log => @log
    :flag => @flag
  }
}

// The assumption: each read so far gave what the record had there at the time.
pub spec fn reads_are_true() -> Bool {
  every Chip.read(chip, area, at, size) returned bytes {
    at + size <= chip.cells(area).size and bytes == chip.cells(area)[at..at + size]
  }
}

// The erases so far are just these: of sectors, of the spare, and of the log or the flag.
pub spec fn has_erased(sectors: Int, spare: Int, progress: Int) -> Bool {
  Flash.erase.calls.size == sectors + spare + progress
    and Flash.erase(:spare).calls.size == spare
    and Flash.erase(:log).calls.size + Flash.erase(:flag).calls.size == progress
}

// Programming clears bits, but misses those that are set in `noise`. With no noise, it's whole.
pub spec fn after_program(cells: [u8], at: Int, bytes: [u8], noise: [u8]) -> [u8] {
  opaque

  claim result.size == cells.size

  range_list(0, cells.size).map(i => {
    if at <= i < at + bytes.size {
      cells[i] & (bytes[i - at] | (noise.get(i - at) else 0))
    } else {
      cells[i]
    }
  })
}

// An erase leaves its block holding `noise`, and then ones.
pub spec fn after_erase(cells: [u8], at: Int, size: Int, noise: [u8]) -> [u8] {
  opaque

  claim result.size == cells.size

  range_list(0, cells.size).map(i => {
    if at <= i < at + size { noise.get(i - at) else flash.erased_byte } else { cells[i] }
  })
}

// The two records are the same, except perhaps in that area.
pub spec fn Chip.only_differs_in(self, area: Area, other: Chip) -> Bool {
  @geometry == other.geometry
    and @noise == other.noise
    and (area is :files or @files == other.files)
    and (area is :spare or @spare == other.spare)
    and (area is :log or @log == other.log)
    and (area is :flag or @flag == other.flag)
}

pub fn Chip.read(self, area: Area, at: Size, size: Size) -> List<u8> {
  proved require at + size <= @geometry.size_of(area)

  claim if succeeds { result.size == size }
  claim if succeeds {
    last Flash.read(area, at, size) returned bytes and result == bytes
  }

  Flash.read(area, at, size)
}

pub fn Chip.program(edit self, area: Area, at: Size, bytes: [u8]) {
  proved require at + bytes.size <= @geometry.size_of(area)

  claim Flash.program.calls.size == 1 and succeeds == Flash.program(area, at, bytes) returned _
  claim @only_differs_in(area, old self)
  claim @cells(area)
    == after_program((old self).cells(area), at, bytes, if succeeds { [] } else { old @noise })

  spec was = @cells(area)
  @record(area, proof_only(after_program(was, at, bytes, @noise)))
  Flash.program(area, at, bytes)
  @record(area, proof_only(after_program(was, at, bytes, [])))
}

pub fn Chip.erase(edit self, block: Block) {
  proved require if block is :sector(number) { number < @geometry.sector_count }

  spec extent = (old @geometry).extent_of(block)
  claim Flash.erase.calls.size == 1 and succeeds == Flash.erase(block) returned _
  claim @only_differs_in(extent.0, old self)
  claim @cells(extent.0) == after_erase(
    (old self).cells(extent.0),
    extent.1,
    extent.2,
    if succeeds { [] } else { old @noise },
  )

  area = @geometry.extent_of(block).0
  spec was = @cells(area)
  @record(area, proof_only(after_erase(was, extent.1, extent.2, @noise)))
  Flash.erase(block)
  @record(area, proof_only(after_erase(was, extent.1, extent.2, [])))
}

fn Chip.record(edit self, area: Area, cells: ProofOnly<List<u8>>) {
  proved require cells.size == @cells(area).size

  match area {
    :files => @files = cells
    :spare => @spare = cells
    :log => @log = cells
    :flag => @flag = cells
  }
}
