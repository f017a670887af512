// Adding a file after the last one.
part of catalog

// Whether a call has programmed all of these bytes at that address of the files' area.
spec fn has_programmed(address: Int, wanted: [u8]) -> Bool {
  any Flash.program(area, at, bytes) returned _ {
    area is :files and at == address and bytes == wanted
  }
}

// A new file's header, before it has any marks.
fn header_for(name: [u8], contents: [u8]) -> Header {
  require name.size <= header.max_name_size, contents.size <= flash.max_capacity

  Header {
    marks: 0,
    name_size: u8(name.size),
    contents_size: u32(contents.size),
    body_checksum: checksum.of_body(name, contents),
  }
}

// A whole new file, as it lies on the flash.
spec fn live_file_bytes(name: [u8], contents: [u8]) -> List<u8> {
  require name.size <= header.max_name_size, contents.size <= flash.max_capacity

  Header { ..header_for(name, contents), marks: 2 }.encode() + name + contents
}

// The bytes that a new file takes up.
pub fn span_of(name: [u8], contents: [u8]) -> Int { header.size + name.size + contents.size }

// Checks that a file of this span can follow the last entry and `reserved` bytes of other new
// files.
fn Catalog.check_room(self, chip: Chip, span: Int, reserved: Address = 0) {
  proved require chip.geometry == @geometry and span >= 0

  needed = reserved + span
  if needed > @free() { fail Refusal.no_room(needed, @free()) }

  // The next scan checks the new margin, and damage there would stop every later change.
  check_erased(chip, @end + reserved, margin_end(@geometry, @end + needed))
}

// Writes a live file at `end`, which is where the flash's files end.
fn write_file(edit chip: Chip, end: Address, name: [u8], contents: [u8]) {
  proved require end + span_of(name, contents) <= chip.geometry.capacity()
  require 1 <= name.size <= header.max_name_size

  claim if layout.end_of_files(old chip.files, 0) == end and layout.is_clean(old chip.files) {
    (fails and layout.has_gained(old chip.files, chip.files, []))
      or layout.has_gained(old chip.files, chip.files, [live_file_bytes(name, contents)])
  }

  claim if succeeds
      and layout.end_of_files(old chip.files, 0) == end
      and layout.is_clean(old chip.files) {
    layout.end_of_files(chip.files, 0) == end + span_of(name, contents)
  }

  claim chip.only_differs_in(:files, old chip)
  claim every at in 0..end { chip.files[at] == old chip.files[at] }

  // The marks only say that the file is whole once its name and all its contents are there, and
  // that's the last thing that it programs.
  claim before Flash.program(_, at, bytes) {
    not has_programmed(end, header.encode_marks(2))
      and if at < end + header.size {
        at == end
          and (bytes.starts_with(header.encode_marks(0))
            or bytes == header.encode_marks(1)[..]
            or (bytes == header.encode_marks(2)[..]
              and has_programmed(at + header.size, name)
              and has_programmed(at + header.size + name.size, contents)))
      } else {
        // A scan couldn't step over these bytes if the header weren't sealed.
        has_programmed(end, header.encode_marks(1))
      }
  }

  // The first mark comes after the fields that it seals, and those describe this file.
  claim before Flash.program(_, _, bytes) {
    if Flash.program never called {
      bytes.size == header.size and bytes.starts_with(header.encode_marks(0))
    } else {
      has_programmed(end, header_for(name, contents).encode())
    }
  }

  claim if succeeds { has_programmed(end, header.encode_marks(2)) }

  proof if layout.end_of_files(chip.files, 0) == end and layout.is_clean(chip.files) {
    copy_is_whole_or_absent(chip.files, name, contents, chip.noise)
    copy_is_whole_or_absent(chip.files, name, contents, [])
  }

  // Each mark vouches for what was programmed before it.
  chip.program(:files, end, header_for(name, contents).encode())
  set_marks(edit chip, end, 1)
  chip.program(:files, end + header.size, name)
  chip.program(:files, end + header.size + name.size, contents)
  set_marks(edit chip, end, 2)
}

// Adds a live file after the last entry. The catalog is then out of date, so this consumes it.
pub fn Catalog.append(take self, edit chip: Chip, name: [u8], contents: [u8]) {
  proved require chip.geometry == @geometry
  require 1 <= name.size <= header.max_name_size

  // Wherever the power fails, the live files are as they were, or else they've gained the whole of
  // this one.
  claim if (old self).ends_in(old chip.files) and layout.is_clean(old chip.files) {
    (fails and layout.has_gained(old chip.files, chip.files, []))
      or (contents.size <= flash.max_capacity
        and layout.has_gained(old chip.files, chip.files, [live_file_bytes(name, contents)]))
  }

  // A file with room and a free name isn't refused, unless the flash is damaged.
  claim if reads_are_true()
      and (old self).ends_in(old chip.files)
      and layout.is_clean(old chip.files)
      and not old @is_damaged
      and (every entry in old @entries { not entry.is_live() or entry.name != name })
      and old @end + header.size + name.size + contents.size <= old chip.files.size {
    never fails Refusal(_)
  }

  claim if fails Refusal(_) { Flash.program never called and chip.files == old chip.files }

  // It only programs free space.
  claim before Flash.program(area, at, bytes) {
    area is :files and old @end <= at and at + bytes.size <= (old @geometry).capacity()
  }

  @fail_if_damaged()
  if @find_live(name) is not none { fail Refusal.name_in_use }
  @check_room(chip, span_of(name, contents))
  write_file(edit chip, @end, name, contents)
}
