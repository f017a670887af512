// The flash chip, as the rest of the program sees it. Erased flash reads as all ones, programming
// can only clear bits, and only erasing a whole block sets them again.
//
// If the power fails while programming, any of the bits may have been cleared. If it fails while
// erasing, the block may hold anything. An operation that has returned is permanent.
import io

pub const erased_byte: u8 = 0xFF
pub const max_capacity = 1 << 31  // Headers and the squeeze log hold addresses in 32 bits.
const max_sectors = 1 << 16

// The log has a fixed part, and room for one step for each sector.
pub const log_header_size = 16
pub const log_step_size = 9
const flag_size = 4

pub type SectorSize = Int where 64 <= it <= 1 << 24
pub type SectorCount = Int where 1 <= it <= max_sectors
pub type SectorNumber = Int where 0 <= it < max_sectors

// A position in an area, or a number of its bytes.
pub type Address = Int where 0 <= it <= max_capacity

pub data Geometry { sector_size: SectorSize, sector_count: SectorCount }
  where sector_size * sector_count <= max_capacity

// Each area has its own addresses, from 0. The log and the flag make up the progress area. They are
// two small erase blocks, like the parameter blocks of a boot-block chip.
pub type Area = files | spare | log | flag

// What can be erased: one sector of the files' area, or the whole of another area.
pub type Block = sector(SectorNumber) | spare | log | flag

// An area, an address in it and a size.
pub type Extent = (Area, Size, Size)

pub type Fault = power_lost | image_failed(io.Error)

pub port Flash {
  read(area: Area, at: Size, size: Size) readonly -> List<u8> fails Fault
    guarded claim if succeeds { result.size == size }

  program(area: Area, at: Size, bytes: [u8]) keeps fails Fault
  erase(block: Block) keeps fails Fault
}

pub fn Geometry.capacity(self) -> Address { @sector_size * @sector_count }

pub fn Geometry.size_of(self, area: Area) -> Address {
  match area {
    :files => @capacity()
    :spare => @sector_size
    :log => log_header_size + log_step_size * @sector_count
    :flag => flag_size
  }
}

pub fn Geometry.extent_of(self, block: Block) -> Extent {
  match block {
    :sector(number) => (:files, number * @sector_size, @sector_size)
    :spare => (:spare, 0, @size_of(:spare))
    :log => (:log, 0, @size_of(:log))
    :flag => (:flag, 0, @size_of(:flag))
  }
}

pub fn is_erased(bytes: [u8]) -> Bool { bytes.all(byte => byte == erased_byte) }

// It takes two cleared bits, so that one which flips by itself can't bring back an old plan.
pub fn is_flag_set(flag: [u8]) -> Bool {
  require flag.size == flag_size

  (~flag.load_le32(0)).count_ones() >= 2
}
