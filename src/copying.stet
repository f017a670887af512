// The copy command's decisions: whether to add a file, replace one or leave it as it is, and
// whether to squeeze first.
import ./catalog { Catalog }
import ./chip { Chip, reads_are_true }
import ./flash { Flash }
import ./header
import ./layout
import ./recovery { is_idle, is_recoverable }
import ./refusals { Refusal }
import ./squeeze
import ./versions

pub data Options { replace: Bool = false, squeeze: Bool = false }

// `grounds` are the parts of the flash that say that the file is live, and `old_number` is the
// replaced version's number in the listing.
pub type Outcome =
  | unchanged(grounds: List<flash.Extent>)
  | copied(squeezed: squeeze.Outcome?, old_number: Int?)

// After a squeeze of these cells, nothing would refuse a file of that name and span.
spec fn is_worth_squeezing(cells: [u8], name: [u8], needed: Int) -> Bool {
  layout.is_clean(cells)
    and layout.live_bytes(versions.settled(cells), 0).size + needed <= cells.size
    and (versions.live_versions(cells, name).is_empty() or versions.can_replace(cells, name))
}

// A squeeze of `was` leaves the same live versions, and all of the other space erased.
proof fn squeeze_keeps_versions(was: [u8], geometry: flash.Geometry) {
  require was.size == geometry.capacity(), layout.is_clean(was)

  spec start = versions.settled(was)
  spec now = layout.squeezed(start)
  claim versions.are_kept(was, now) and layout.is_clean(now) and layout.is_undamaged(now, geometry)
  claim layout.end_of_files(now, 0) == layout.live_bytes(start, 0).size

  catalog.settling_keeps_versions(was)
  layout.squeezed_has_the_live_files(start)
  versions.same_files_same_versions(start, now)
}

// A squeeze drops the deleted files for good, so this first makes sure that the copy will follow.
fn check_squeeze(chip: Chip, files: Catalog, name: [u8], needed: Int, options: Options) {
  proved require chip.geometry == files.geometry

  claim if succeeds { options.squeeze }
  claim if succeeds and reads_are_true() and files.is_scan_of(chip.files) {
    is_worth_squeezing(chip.files, name, needed)
  }

  proof if files.is_scan_of(chip.files) {
    catalog.scan_shows_live_versions(files, chip.files, name)
    catalog.live_span_is_live_bytes(files, versions.settled(chip.files), 0)
  }

  old_span = if files.find_live(name) is none {
    0
  } else {
    files.replaceable_file(chip, name).header.span()
  }

  room = files.geometry.capacity() - files.live_span()
  if needed > room + old_span { fail Refusal.no_room(needed, files.free()) }
  if needed > room { fail Refusal.no_room_beside_old(needed, files.free()) }
  if not options.squeeze { fail Refusal.no_room_until_squeeze(needed, files.free()) }
  files.check_free_space(chip)
}

pub fn run(edit chip: Chip, name: [u8], contents: [u8], options: Options) -> Outcome {
  require 1 <= name.size <= header.max_name_size

  spec was = old chip.files

  // A refused copy changes nothing, so it never costs a deleted file. Nor does one that finds the
  // file unchanged.
  claim if (reads_are_true() and fails Refusal(_)) or (succeeds and result is :unchanged(_)) {
    Flash.program never called and Flash.erase never called
  }

  // It only squeezes if it's asked to, and the file doesn't fit as things are.
  claim before squeeze.run(_) {
    options.squeeze
      and last catalog.scan returned files
      and catalog.span_of(name, contents) > files.free()
  }

  // Wherever the power fails in a replace, the name's live version is the old one or the whole of
  // the new, or else the next squeeze can go on and keeps the old one.
  claim if reads_are_true()
      and not flash.is_flag_set(old chip.flag)
      and layout.is_clean(was)
      and not versions.live_versions(was, name).is_empty() {
    if succeeds and result is :unchanged(_) {
      chip.files == was
    } else {
      (fails and is_recoverable(chip, versions.settled(was)))
        or (not flash.is_flag_set(chip.flag)
          and ((fails and versions.are_kept(was, chip.files))
            or (contents.size <= flash.max_capacity
              and versions.have_only(was, chip.files, versions.new_version(name, contents)))))
    }
  }

  proof catalog.settling_keeps_versions(was)
  var files = catalog.scan(chip)
  files.fail_if_damaged()
  is_replace = files.find_live(name) is not none
  proof if reads_are_true() {
    catalog.scan_shows_live_versions(files, was, name)
    recovery.undamaged_is_recoverable(chip)
    prove is_replace == not versions.live_versions(was, name).is_empty()
  }

  if is_replace and not options.replace { fail Refusal.name_in_use }
  if is_replace and files.already_has(chip, name, contents) {
    return :unchanged(files.extents_that_decide(name))
  }

  needed = catalog.span_of(name, contents)
  var squeezed: squeeze.Outcome? = none
  if needed > files.free() {
    check_squeeze(chip, files, name, needed, options)
    proof if reads_are_true() {
      squeeze_keeps_versions(was, chip.geometry)
      versions.kept_versions_carry_over(was, layout.squeezed(versions.settled(was)), name)
    }

    squeezed = squeeze.run(edit chip)
    prove if reads_are_true() { is_idle(chip, layout.squeezed(versions.settled(was))) }
    files = catalog.scan(chip)
    proof if reads_are_true() {
      catalog.scan_shows_live_versions(files, chip.files, name)
      prove is_worth_squeezing(was, name, needed)
      prove files.geometry == old chip.geometry and chip.geometry == old chip.geometry
      prove layout.is_undamaged(chip.files, chip.geometry)
      prove files.end == layout.live_bytes(versions.settled(was), 0).size
      prove not files.is_damaged and needed <= files.free()
      prove is_replace or every entry in files.entries { not entry.is_live_as(name) }
    }
  }

  if is_replace {
    return :copied(squeezed, files.replace(edit chip, name, contents))
  }

  files.append(edit chip, name, contents)
  :copied(squeezed, none)
}
