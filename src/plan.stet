// What a squeeze will do. It takes one step for each sector, from the one where the first deleted
// file starts to the last that's in use. Files only move down, so a step needs nothing from the
// sectors before its own.
import crc
import ./catalog { Catalog, Entry }
import ./flash { Address, Geometry, SectorNumber }
import ./layout

// A sector's new contents start with the `run` bytes at `source`, which are the rest of a live
// file, and go on with the live files that follow it. That file's header may be gone by then, which
// is why a step has to say where it ends.
pub data Step { source: Address, run: Address }

// The files end at `old_end` before the squeeze, and at `new_end` after it.
pub data Plan {
  geometry: Geometry,
  first_sector: SectorNumber,
  old_end: Address,
  new_end: Address,
  steps: List<Step>,
}

pub type Method = through_spare | direct | erase_only

spec fn recoverable(entries: [Entry]) -> Int {
  claim result >= 0

  entries.sum(entry => if entry.is_live() { 0 } else { entry.header.span() })
}

// It has a step for each sector from its first to the last that's in use, and stays within the
// files.
pub spec fn Plan.is_well_formed(self) -> Bool {
  sector_size = @geometry.sector_size
  @first_sector * sector_size <= @new_end < @old_end <= @geometry.capacity()
    and @first_sector + @steps.size == @old_end.ceil_div(sector_size)
    and every step in @steps { step.source + step.run <= @old_end }
}

// It's a plan for a chip of this shape, and has this step.
pub spec fn Plan.has_step_on(self, geometry: Geometry, index: Int) -> Bool {
  @is_well_formed() and @geometry == geometry and 0 <= index < @steps.size
}

// The live bytes of these cells from a step's source on.
pub spec fn Step.onward(self, cells: [u8]) -> [u8] {
  require @source + @run <= cells.size

  cells[@source..@source + @run] + layout.live_bytes(cells, @source + @run)
}

// The step names the bytes that belong at address `start` and after, once the live files lie end to
// end.
pub spec fn Step.leads_to(self, cells: [u8], start: Int) -> Bool {
  packed = layout.live_bytes(cells, 0)
  0 <= start <= min(@source, packed.size)
    and @source + @run <= cells.size
    and layout.end_of_files(cells, @source + @run) == layout.end_of_files(cells, 0)
    and @onward(cells) == packed[start..]
}

// The bytes of live files that belong in a step's sector.
pub spec fn Plan.contents_of(self, cells: [u8], index: Int) -> [u8] {
  packed = layout.live_bytes(cells, 0)
  start = (@first_sector + index) * @geometry.sector_size
  if 0 <= start < packed.size {
    packed[start..min(start + @geometry.sector_size, packed.size)]
  } else {
    []
  }
}

// The checksum of the bytes that belong in the first `count` steps' sectors. It's a CRC-32C, since
// a header ends with its own CRC-32, as a file may, and another CRC-32 can't tell two of those
// apart.
pub spec fn Plan.checksum_of(self, cells: [u8], count: Int) -> u32 {
  decreases max(count, 0)

  if count <= 0 { return 0 }
  earlier = @checksum_of(cells, count - 1)
  contents = @contents_of(cells, count - 1)
  if contents.is_empty() { earlier } else { crc.crc32c_of(earlier, contents) }
}

// This is the plan for a files' area that holds these cells.
pub spec fn Plan.fits(self, cells: [u8]) -> Bool {
  opaque

  claim if result { @is_well_formed() and cells.size == @geometry.capacity() }
  claim if result { @new_end == layout.live_bytes(cells, 0).size }
  claim if result { @old_end == layout.end_of_files(cells, 0) }
  claim if result {
    layout.first_gap(cells, 0) < (@first_sector + 1) * @geometry.sector_size
  }

  sector_size = @geometry.sector_size
  @is_well_formed()
    and cells.size == @geometry.capacity()
    and @first_sector == layout.first_gap(cells, 0) / sector_size
    and @old_end == layout.end_of_files(cells, 0)
    and @new_end == layout.live_bytes(cells, 0).size
    and every i, step in @steps {
      start = (@first_sector + i) * sector_size
      start >= @new_end or step.leads_to(cells, start)
    }
}

// Returns none if there's nothing to recover.
pub fn make(files: Catalog) -> Plan? {
  claim (result is none) == files.entries.all(entry => entry.is_live())

  claim if result is some(plan) { plan.is_well_formed() }

  // It recovers all that the files which aren't live take up, and no more.
  claim if result is some(plan) {
    plan.old_end == files.end and plan.recovered() == recoverable(files.entries)
  }

  // It starts at no sector that lies wholly before the first of those.
  claim if result is some(plan) {
    plan.geometry == files.geometry
      and any entry in files.entries { not entry.is_live() and entry.at < plan.start_of(1) }
  }

  // No step takes its contents from a sector that an earlier step has rewritten.
  claim if result is some(plan) {
    every i, step in plan.steps {
      step.source >= (plan.first_sector + i) * plan.geometry.sector_size
    }
  }

  // Each step's source and run name the bytes that belong in its sector.
  claim every cells: List<u8> {
    if files.describes(cells) {
      match result {
        some(plan) => plan.fits(cells)
        none => layout.first_gap(cells, 0) == files.end
      }
    }
  }

  prove every cells: List<u8> {
    if files.describes(cells) { layout.first_gap(cells, 0) == files.first_gap() }
  } by {
    catalog.finds_first_gap(files, cells, 0)
  }

  first_gap = try files.entries.first_where(entry => not entry.is_live())
  sector_size = files.geometry.sector_size
  first_sector = first_gap.at / sector_size

  var steps = List<Step>(), new_end = 0, next_start = first_sector * sector_size
  for index, entry in files.entries {
    invariant new_end + recoverable(files.entries[..index])
      == catalog.total_span(files.entries[..index])
    invariant next_start == (first_sector + steps.size) * sector_size
    invariant every i, step in steps { step.source >= (first_sector + i) * sector_size }

    spec passed = catalog.total_span(files.entries[..index])

    invariant new_end <= next_start
    invariant steps.is_empty() or next_start < new_end + sector_size
    invariant if passed <= first_gap.at {
      new_end == passed
    } else {
      first_gap.at <= new_end < passed
    }

    invariant every step in steps { step.source + step.run <= passed }
    invariant every cells: List<u8> {
      if files.describes(cells) {
        layout.end_of_files(cells, passed) == files.end
          and new_end <= layout.live_bytes(cells, 0).size
          and layout.live_bytes(cells, 0)[new_end..] == layout.live_bytes(cells, passed)
      }
    }

    invariant every cells: List<u8> {
      if files.describes(cells) {
        every i, step in steps { step.leads_to(cells, (first_sector + i) * sector_size) }
      }
    }

    if not entry.is_live() { continue }

    // Add a step for each sector that will start within this file.
    span = entry.header.span()
    while next_start < new_end + span {
      offset = next_start - new_end
      steps.push(Step { source: entry.at + offset, run: span - offset })
      next_start += sector_size
    }

    new_end += span
  }

  steps.grow_to(files.end.ceil_div(sector_size) - first_sector, Step { source: files.end, run: 0 })
  Plan { geometry: files.geometry, first_sector, old_end: files.end, new_end, steps }
}

pub fn Plan.recovered(self) -> Int { @old_end - @new_end }

// The address of the sector that a step rewrites.
pub fn Plan.start_of(self, index: Int) -> Int { (@first_sector + index) * @geometry.sector_size }

// How many bytes of files a step leaves in its sector.
pub fn Plan.fill_of(self, index: Int) -> Size {
  (@new_end - @start_of(index)).clamp(0, @geometry.sector_size)
}

// Erasing a sector that holds some of its own new contents would lose them, so those go through the
// spare. Once the gaps add up to a sector, none does.
pub fn Plan.method_of(self, index: Int) -> Method {
  if @fill_of(index) == 0 {
    :erase_only
  } else if @steps[index].source < @start_of(index + 1) {
    :through_spare
  } else {
    :direct
  }
}

pub fn Plan.methods(self) -> List<Method> {
  List.filled_by(@steps.size, index => @method_of(index))
}
