// The simulated chip, which keeps its cells in an image file. The file has a label that gives the
// geometry, and then the areas in order.
import crc
import io
import system { Disk }
import ./flash { Area, Block, Extent, Fault, Flash, Geometry, SectorCount, SectorSize }

// The label has the magic, the sector size, the sector count, a CRC-32 of those, and a busy byte.
const magic = "SQZFLSH1"
const sector_size_at = 8
const sector_count_at = 12
const checksum_at = 16
const busy_at = 20
const label_size = 32

const chunk_size = 1 << 20  // Long runs of the file are handled in pieces, to bound the memory.

pub type NotAnImage {}

// How far the file can be trusted to be on the host's disk. The label's busy byte is set in the
// last two.
type SaveState =
  | saved
  // This run is changing it, and syncs each operation.
  | busy
  // An earlier run was killed, or its sync failed. It may have left bytes that we can read but that
  // aren't on the disk, and a later sync needn't save those unless they're written again.
  | in_doubt

pub type Image {
  file: io.File,
  pub readonly geometry: Geometry,
  pub readonly erase_count: Int = 0,  // Since it was opened.
  // How many more operations the power lasts for, if it's going to fail.
  pub cut_after: Size? = none,
  state: SaveState = :saved,
}

fn encode_label(geometry: Geometry) -> List<u8> {
  var label = copy magic.bytes
  label.put_le32(u32(geometry.sector_size))
  label.put_le32(u32(geometry.sector_count))
  label.put_le32(crc.crc32(0, label))
  label.grow_to(label_size, 0)
  label
}

fn decode_label(label: [u8]) -> Geometry? {
  if not label.starts_with(magic) { return none }
  if label.le32(checksum_at) != crc.crc32(0, try label.slice(0, checksum_at)) { return none }
  sector_size = try SectorSize.of(try label.le32(sector_size_at))
  sector_count = try SectorCount.of(try label.le32(sector_count_at))
  if sector_size * sector_count > flash.max_capacity { return none }
  Geometry { sector_size, sector_count }
}

fn offset_of(geometry: Geometry, area: Area) -> Int {
  label_size + Area.all[..Int(area)].sum(earlier => Int(geometry.size_of(earlier)))
}

fn file_size(geometry: Geometry) -> Int { offset_of(geometry, :flag) + geometry.size_of(:flag) }

// Makes an image of an erased chip. It never replaces a file.
pub fn create(path: Path, geometry: Geometry) {
  var contents = encode_label(geometry)
  contents.grow_to(file_size(geometry), flash.erased_byte)
  io.save_new(path, contents)
}

// Waits until no other run is changing the image, and keeps such runs out until it's dropped.
pub fn open_to_read(path: Path) -> Image {
  file = io.open(path)
  file.lock(shared: true)
  recognize(file)
}

// Waits until no other run is using the image. Call `close` or `close_unchanged` when the job is
// done.
pub fn open_to_change(path: Path) -> Image {
  file = io.open_to_write(path, create: false)
  file.lock()
  var image = recognize(file)
  if image.read_file(busy_at, 1) != [0] { image.state = :in_doubt }
  image
}

fn recognize(take file: io.File) -> Image {
  label = file.read_exact(0, label_size) else fail NotAnImage {}
  geometry = decode_label(label) else fail NotAnImage {}
  if file.size() != file_size(geometry) { fail NotAnImage {} }
  Image { file, geometry }
}

fn Image.write_again(self, at: Int, size: Int) { @file.write_at(at, @read_file(at, size)) }

// Gets ready for a change. Saving the whole file again is slow, so it waits until now.
fn Image.become_busy(edit self) {
  match @state {
    :busy => return
    :saved => @file.write_at(busy_at, [1])
    :in_doubt => {
      end = file_size(@geometry)
      for at in 0..end by chunk_size { @write_again(at, min(chunk_size, end - at)) }
    }
  }

  @sync()
  @state = :busy
}

// Records that every write has reached the disk, so that the next run has no doubt.
pub fn Image.close(take self) {
  if @state is :saved { return }
  @become_busy()
  @file.write_at(busy_at, [0])
  @sync()
}

// Ends a job that changed nothing, and makes sure that the parts which its answer rests on are on
// the disk. The file stays just as it is, even its label.
pub fn Image.close_unchanged(take self, grounds: [Extent]) {
  if @state is :saved { return }
  for (area, at, size) in grounds { @write_again(@locate(area, at, size), size) }
  @sync()
}

fn Image.read_file(self, at: Int, size: Int) -> List<u8> {
  @file.read_exact(at, size) else fail @file.error(:changed)
}

fn Image.write_file(edit self, at: Int, bytes: [u8]) {
  @become_busy()
  @file.write_at(at, bytes)
}

// This blocks, as a driver does while its chip is busy. `File.sync` would make the port's calls
// wait.
fn Image.sync(self) {
  if Disk.sync(@file.handle, whole: false) is :failed(reason) { fail @file.error(reason) }
}

fn Image.locate(self, area: Area, at: Int, size: Int) -> Int {
  require 0 <= at, at + size <= @geometry.size_of(area)

  offset_of(@geometry, area) + at
}

fn Image.clear_bits(edit self, offset: Int, bytes: [u8]) {
  for start in 0..bytes.size by chunk_size {
    piece = bytes[start..min(start + chunk_size, bytes.size)]
    var cells = @read_file(offset + start, piece.size)
    for i, byte in piece { cells[i] &= byte }
    @write_file(offset + start, cells)
  }

  @sync()
}

fn Image.set_bits(edit self, offset: Int, size: Size) {
  @write_file(offset, List.filled(size, flash.erased_byte))
  @sync()
}

// Counts an operation, and returns true if the power fails halfway through it.
fn Image.loses_power(edit self) -> Bool {
  left = @cut_after else return false
  if left > 0 { @cut_after = left - 1 }
  left == 0
}

pub Image is Flash {
  fn read(self, area: Area, at: Size, size: Size) -> List<u8> {
    @read_file(@locate(area, at, size), size) catch e { fail Fault.image_failed(e) }
  }

  fn program(edit self, area: Area, at: Size, bytes: [u8]) {
    is_cut = @loses_power()
    reached = if is_cut { bytes[..bytes.size / 2] } else { bytes }
    @clear_bits(@locate(area, at, bytes.size), reached) catch e { fail Fault.image_failed(e) }
    if is_cut { fail Fault.power_lost }
  }

  fn erase(edit self, block: Block) {
    @erase_count += 1
    (area, at, size) = @geometry.extent_of(block)
    is_cut = @loses_power()
    reached = if is_cut { size / 2 } else { size }
    @set_bits(@locate(area, at, size), reached) catch e { fail Fault.image_failed(e) }
    if is_cut { fail Fault.power_lost }
  }
}
