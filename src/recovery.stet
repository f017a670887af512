// The states that a squeeze can be interrupted in, in the words that the claims use. None of this
// is built. Throughout, `was` is what the files' area held before the squeeze moved anything, with
// the mark of any file that a cut replace had superseded.
part lemmas/recovery

import ./catalog
import ./chip { Chip, after_erase, after_program }
import ./flash
import ./header
import ./layout
import ./plan { Plan }
import ./progress { Progress }
import ./versions

// A squeeze of `was` hasn't begun, or is under way, or is over. Whichever it is, running a squeeze
// on this chip ends with the files of `was`, squeezed.
pub spec fn is_recoverable(chip: Chip, was: [u8]) -> Bool {
  (was.size == chip.geometry.capacity() and layout.is_undamaged(was, chip.geometry))
    and versions.is_settled(was)
    and (is_due(chip, was) or is_idle(chip, layout.squeezed(was)) or is_interrupted(chip, was))
}

// No squeeze is under way, and the files' area holds these cells, but perhaps for that mark.
pub spec fn is_due(chip: Chip, was: [u8]) -> Bool {
  not flash.is_flag_set(chip.flag) and versions.settled(chip.files) == was
}

// So the claims about a squeeze cover every undamaged flash, and keep its live versions.
pub proof fn undamaged_is_recoverable(chip: Chip) {
  require not flash.is_flag_set(chip.flag), layout.is_undamaged(chip.files, chip.geometry)

  spec was = versions.settled(chip.files)
  claim is_recoverable(chip, was)
  claim every name: List<u8> {
    versions.live_versions(layout.squeezed(was), name) == versions.live_versions(chip.files, name)
  }

  catalog.settling_keeps_versions(chip.files)
  layout.squeezed_has_the_live_files(was)
  versions.same_files_same_versions(was, layout.squeezed(was))
}

// No squeeze is under way, and the files' area holds these cells.
pub spec fn is_idle(chip: Chip, cells: [u8]) -> Bool {
  not flash.is_flag_set(chip.flag) and chip.files == cells
}

pub spec fn is_interrupted(chip: Chip, was: [u8]) -> Bool {
  opaque

  any so_far: Progress {
    is_midway(chip, was, so_far.plan, so_far.done, so_far.is_staged)
  }
}

// The log says truly how far the squeeze has got, and all that the next step needs is still there.
pub spec fn is_midway(chip: Chip, was: [u8], plan: Plan, done: Int, is_staged: Bool) -> Bool {
  plan.geometry == chip.geometry
    and plan.fits(was)
    and flash.is_flag_set(chip.flag)
    and progress.records(chip.log, plan, done, is_staged)
    and progress.vouches_for(chip.log, plan, plan.checksum_of(was, plan.steps.size))
    and has_moved(chip.files, was, plan, done)
    and if is_staged {
      plan.contents_of(was, done).is_prefix_of(chip.spare)
    } else {
      is_untouched_from(chip.files, was, plan, done)
        or (done < plan.steps.size and plan.method_of(done) is not :through_spare)
    }
}

// The sectors before this step's hold what they should in the end, and those after it are as they
// were. Its own may hold anything.
pub spec fn has_moved(files: [u8], was: [u8], plan: Plan, index: Int) -> Bool {
  opaque

  plan.fits(was)
    and layout.is_undamaged(was, plan.geometry)
    and files.size == was.size
    and 0 <= index <= plan.steps.size
    and (every at in 0..min(start_of(plan, index), files.size) {
      files[at] == layout.squeezed(was)[at]
    })
    and is_untouched_from(files, was, plan, index + 1)
}

// This step's sector and those after it are as they were.
pub spec fn is_untouched_from(files: [u8], was: [u8], plan: Plan, index: Int) -> Bool {
  opaque

  files.size == was.size
    and every at in max(start_of(plan, index), 0)..files.size { files[at] == was[at] }
}

// This step's sector holds what it should in the end, and the next step can start.
pub spec fn is_rewritten(files: [u8], was: [u8], plan: Plan, index: Int) -> Bool {
  has_moved(files, was, plan, index + 1) and is_untouched_from(files, was, plan, index + 1)
}

// The step has contents, and the files from its source on are still as they were.
pub spec fn can_gather(files: [u8], was: [u8], plan: Plan, index: Int) -> Bool {
  plan.fits(was)
    and 0 <= index < plan.steps.size
    and start_of(plan, index) < plan.new_end
    and files.size == was.size
    and every at in plan.steps[index].source..was.size { files[at] == was[at] }
}

spec fn start_of(plan: Plan, index: Int) -> Int {
  (plan.first_sector + index) * plan.geometry.sector_size
}
