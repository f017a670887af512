// Slides the live files down over the gaps, one sector at a time. Each part of a step reads only
// what it doesn't change, so after a power failure it can simply be done again.
import crc
import ./catalog { Entry }
import ./chip { Chip, has_erased, reads_are_true }
import ./flash { Address, Flash, SectorNumber }
import ./layout
import ./plan { Plan }
import ./progress { Progress }
import ./recovery { can_gather, is_due, is_idle, is_interrupted, is_midway, is_recoverable }
import ./refusals { Refusal }
import ./versions

// `recovered` and `free` come from scanning the flash afterward, and not from the plan.
pub data Outcome { was_resumed: Bool, recovered: Int, free: Int }

// What a squeeze would do now: finish an interrupted one, or else start afresh. A new plan
// counts a superseded file as deleted, so that file has to be marked before anything moves.
pub data Job { progress: Progress, is_begun: Bool, superseded: Entry? = none }

pub data Erases { sectors: Int, spare: Int, progress: Int }

pub fn Erases.total(self) -> Int { @sectors + @spare + @progress }

spec fn has_made(erases: Erases) -> Bool {
  has_erased(erases.sectors, erases.spare, erases.progress)
}

// The erases that are still to come. The log is erased before the first step, and the flag after
// the last.
pub fn Job.erases(self) -> Erases {
  claim result.sectors == @progress.plan.steps.size - @progress.done
  claim result.progress == if @is_begun { 1 } else { 2 }
  claim if @progress.is_well_formed() {
    result.spare == @progress.stagings_before(@progress.plan.steps.size)
  }

  methods = @progress.plan.methods()
  left = methods[@progress.done..]
  Erases {
    sectors: left.size,
    spare: left.count(method => method is :through_spare) - Int(@progress.is_staged),
    progress: if @is_begun { 1 } else { 2 },
  }
}

// The job's plan is the one for `was`, and the chip has got just as far as the job says.
spec fn Job.suits(self, chip: Chip, was: [u8]) -> Bool {
  planned = @progress.plan
  planned.geometry == chip.geometry
    and planned.fits(was)
    and layout.is_undamaged(was, chip.geometry)
    and versions.is_settled(was)
    and if @is_begun {
      is_midway(chip, was, planned, @progress.done, @progress.is_staged)
    } else {
      is_due(chip, was) and @progress.done == 0 and not @progress.is_staged
    }
}

// The same, and no file is left to mark.
spec fn Job.is_ready(self, chip: Chip, was: [u8]) -> Bool {
  @suits(chip, was) and (@is_begun or chip.files == was)
}

spec fn Job.fits_on(self, geometry: flash.Geometry) -> Bool {
  @progress.is_well_formed()
    and @progress.plan.geometry == geometry
    and if @superseded is some(entry) {
      entry.is_live() and entry.fits_on(geometry) and not @is_begun
    }
}

// Returns none if there's nothing to squeeze.
pub fn next_job(chip: Chip) -> Job? {
  claim every was: List<u8> {
    if reads_are_true() and is_recoverable(chip, was) {
      not fails Refusal(_)
        and (fails or match result {
          some(job) => job.suits(chip, was)
          none => is_idle(chip, layout.squeezed(was))
        })
    }
  }

  // A preview shows this job, whether it's new or resumed.
  claim every was: List<u8> {
    if succeeds and result is some(job) and reads_are_true() and is_recoverable(chip, was) {
      job.progress.plan.recovered() == layout.recoverable(was)
    }
  }

  claim if succeeds and result is some(job) { job.fits_on(chip.geometry) }

  claim if succeeds and result is some(job) and reads_are_true() and not job.is_begun {
    catalog.is_superseded_in(job.superseded, chip.files)
  }

  if progress.load(chip) is some(so_far) { return Job { progress: so_far, is_begun: true } }
  new_job(chip)
}

fn new_job(chip: Chip) -> Job? {
  claim if succeeds and result is some(job) { job.fits_on(chip.geometry) }

  claim if reads_are_true() and not flash.is_flag_set(chip.flag) {
    if layout.is_undamaged(chip.files, chip.geometry) { never fails Refusal(_) } else { fails }
  }

  claim if succeeds and reads_are_true() {
    match result {
      some(job) => job.progress.plan.fits(versions.settled(chip.files))
        and catalog.is_superseded_in(job.superseded, chip.files)
      none => layout.recoverable(chip.files) == 0 and versions.settled(chip.files) == chip.files
    }
  }

  files = catalog.scan(chip)
  files.fail_if_damaged()
  proof layout.squeezed_starts_the_same(versions.settled(chip.files))
  planned = try plan.make(files)
  Job { progress: Progress { plan: planned }, is_begun: false, superseded: files.superseded }
}

pub fn run(edit chip: Chip) -> Outcome? {
  // Wherever the power fails, the next squeeze can go on. Nothing else stops one, and when it ends
  // the live files lie end to end.
  claim every was: List<u8> {
    if reads_are_true() and is_recoverable(old chip, was) {
      if succeeds {
        is_idle(chip, layout.squeezed(was))
      } else {
        fails flash.Fault(_) and is_recoverable(chip, was)
      }
    }
  }

  // No live file is lost, changed or put out of order, and there's nothing between them.
  claim every was: List<u8> {
    if succeeds and reads_are_true() and is_recoverable(old chip, was) {
      layout.live_files(chip.files, 0) == layout.live_files(was, 0)
        and layout.first_gap(chip.files, 0) == layout.end_of_files(chip.files, 0)
    }
  } by {
    layout.squeezed_has_the_live_files(was)
  }

  claim chip.geometry == old chip.geometry

  // That leaves out a flash that's damaged, which it refuses and doesn't touch.
  claim if reads_are_true()
      and not flash.is_flag_set(old chip.flag)
      and not layout.is_undamaged(old chip.files, old chip.geometry) {
    fails and Flash.erase never called and Flash.program never called
  }

  // The proofs would miss an operation that didn't go through this chip.
  claim never uses Flash except [Chip.read, Chip.program, Chip.erase]
  claim never uses Chip.new

  // It erases no sector that lay wholly before the first gap, even when it's resumed.
  claim before Flash.erase(block) {
    every was: List<u8> {
      if block is :sector(number) and reads_are_true() and is_recoverable(old chip, was) {
        layout.first_gap(was, 0) < (number + 1) * old chip.geometry.sector_size
      }
    }
  }

  // It recovers all that the files which aren't live took up, which is what a preview says too.
  claim every was: List<u8> {
    if succeeds and result is some(outcome) and reads_are_true() and is_recoverable(old chip, was) {
      outcome.recovered == layout.recoverable(was)
        and outcome.free == was.size - layout.live_bytes(was, 0).size
    }
  }

  // Even if bits have flipped, it only succeeds if the files that it finds at the end leave the
  // room that a preview of its job promised.
  claim if succeeds and result is some(outcome) {
    last next_job returned planned
      and planned is some(job)
      and last catalog.scan returned files
      and not files.is_damaged
      and job.progress.plan.old_end - files.end == job.progress.plan.recovered()
      and outcome.recovered == job.progress.plan.recovered()
  }

  // It makes just the erases that a preview would have counted.
  claim if succeeds {
    last next_job returned planned and match planned {
      some(job) => result is not none and if job.erases() returns erases { has_made(erases) }
      none => result is none and Flash.erase never called
    }
  }

  // It leaves alone every sector before the plan's first.
  claim before Flash.erase(block) {
    if block is :sector(number) {
      last next_job returned planned
        and planned is some(job)
        and number >= job.progress.plan.first_sector
    }
  }

  // A plan that's under way is never replaced.
  claim before progress.begin(_, _, _) { last progress.load returned none }

  job = try next_job(chip)
  proof catalog.settling_keeps_versions(chip.files)
  catalog.mark_superseded(edit chip, job.superseded)
  prove every was: List<u8> {
    if reads_are_true() and is_recoverable(old chip, was) { job.is_ready(chip, was) }
  }

  carry_out(edit chip, job)
  prove every was: List<u8> {
    if is_recoverable(old chip, was) {
      layout.is_undamaged(layout.squeezed(was), chip.geometry)
        and layout.end_of_files(layout.squeezed(was), 0) == layout.live_bytes(was, 0).size
    }
  } by {
    layout.squeezed_has_the_live_files(was)
    layout.squeezed_is_undamaged(was, chip.geometry)
  }

  files = catalog.scan(chip)
  if files.is_damaged or files.end != job.progress.plan.new_end { fail Refusal.damaged_in_squeeze }
  recovered = job.progress.plan.old_end - files.end
  Outcome { was_resumed: job.is_begun, recovered, free: files.free() }
}

fn carry_out(edit chip: Chip, job: Job) {
  proved require job.progress.is_well_formed() and job.progress.plan.geometry == chip.geometry

  claim chip.geometry == old chip.geometry
  claim every was: List<u8> {
    if reads_are_true() and job.is_ready(old chip, was) {
      if succeeds {
        is_idle(chip, layout.squeezed(was))
      } else {
        fails flash.Fault(_) and is_recoverable(chip, was)
      }
    }
  }

  claim if succeeds and job.erases() returns erases { has_made(erases) }

  claim before Flash.erase(block) {
    if block is :sector(number) { number >= job.progress.plan.first_sector }
  }

  // Nothing moves until the plan is in the log.
  claim before finish(_, so_far) {
    so_far == job.progress and (job.is_begun or progress.begin(plan: so_far.plan) returned _)
  }

  claim before progress.begin(_, _, _) { not job.is_begun and finish never called }
  claim never uses Flash except [planned_checksum, progress.begin, finish]

  prove every was: List<u8> {
    if job.is_ready(chip, was) {
      versions.settled(was) == was
        and recovery.has_moved(was, was, job.progress.plan, 0)
        and recovery.is_untouched_from(was, was, job.progress.plan, 0)
    }
  } by {
    versions.nothing_to_settle(was)
    recovery.nothing_has_moved(was, job.progress.plan)
  }

  if not job.is_begun {
    output_checksum = planned_checksum(chip, job.progress.plan)
    progress.begin(edit chip, job.progress.plan, output_checksum)
  }

  finish(edit chip, job.progress)
}

fn finish(edit chip: Chip, so_far: Progress) {
  proved require so_far.is_well_formed() and so_far.plan.geometry == chip.geometry

  claim chip.geometry == old chip.geometry
  claim every was: List<u8> {
    if reads_are_true() and is_midway(old chip, was, so_far.plan, so_far.done, so_far.is_staged) {
      not fails Refusal(_)
        and (is_idle(chip, layout.squeezed(was)) or (fails and is_interrupted(chip, was)))
    }
  }

  claim before Flash.erase(block) {
    if block is :sector(number) { number >= so_far.plan.first_sector + so_far.done }
  }

  // The steps are taken in order, and each is marked done after it has ended and before the next.
  claim before take_step(_, planned, index, _) {
    planned == so_far.plan
      and index == so_far.done + take_step.calls.size
      and (index == so_far.done or progress.mark_done(index: index - 1) returned _)
  }

  claim before progress.mark_done(_, planned, index) {
    planned == so_far.plan and last take_step(index: index) returned _
  }

  // The flag is only erased once every step is marked done.
  claim before Flash.erase(block) {
    if block is :flag {
      every index in so_far.done..so_far.plan.steps.size {
        progress.mark_done(index: index) returned _
      }
    }
  }

  claim if succeeds { last Flash.erase(:flag) returned _ }

  // Whatever has flipped, the log isn't given up without a word unless it accepts the sectors.
  claim before Flash.erase(block) {
    if block is :flag {
      last written_checksum returned written
        and progress.accepts_output(checksum: written) returned _
    }
  }

  claim if progress.accepts_output returned false { fails Refusal(:damaged_in_squeeze) }

  claim if succeeds {
    steps = so_far.plan.steps.size
    has_erased(sectors: steps - so_far.done, spare: so_far.stagings_before(steps), progress: 1)
  }

  for index in so_far.done..so_far.plan.steps.size {
    invariant every was: List<u8> {
      if reads_are_true() and is_midway(old chip, was, so_far.plan, so_far.done, so_far.is_staged) {
        is_midway(chip, was, so_far.plan, index, index == so_far.done and so_far.is_staged)
      }
    }

    invariant has_erased(
      sectors: index - so_far.done,
      spare: so_far.stagings_before(index),
      progress: 0,
    )
    invariant chip.geometry == old chip.geometry

    // Without this, counting the spare's erases takes a long search.
    proof progress.stagings_add_up(so_far, index)

    take_step(edit chip, so_far.plan, index, index == so_far.done and so_far.is_staged)
    progress.mark_done(edit chip, so_far.plan, index)
  }

  prove every was: List<u8> {
    if reads_are_true() and is_midway(old chip, was, so_far.plan, so_far.done, so_far.is_staged) {
      is_midway(chip, was, so_far.plan, so_far.plan.steps.size, false)
        and chip.files == layout.squeezed(was)
    }
  }

  // A status or a mark that flips looks like a real one, and can lead the steps astray.
  if not progress.accepts_output(chip, so_far.plan, written_checksum(chip, so_far.plan)) {
    // Even a cut erase may clear the flag, and then no later squeeze could give the warning.
    progress.end(edit chip) catch _ {}
    fail Refusal.damaged_in_squeeze
  }

  progress.end(edit chip)
}

// The checksum of the bytes that the steps are going to write.
fn planned_checksum(chip: Chip, planned: Plan) -> u32 {
  proved require planned.is_well_formed() and planned.geometry == chip.geometry

  claim never uses Flash except [Chip.read]
  claim if reads_are_true() and planned.fits(chip.files) {
    not fails Refusal(_)
      and (fails or result == planned.checksum_of(chip.files, planned.steps.size))
  }

  var sum: u32 = 0
  for index in 0..planned.steps.size {
    invariant if reads_are_true() and planned.fits(chip.files) {
      sum == planned.checksum_of(chip.files, index)
    }

    if planned.fill_of(index) > 0 { sum = crc.crc32c(sum, gather(chip, planned, index)) }
  }

  sum
}

// The checksum of the bytes that lie where the steps have written.
fn written_checksum(chip: Chip, planned: Plan) -> u32 {
  proved require planned.is_well_formed() and planned.geometry == chip.geometry

  claim every was: List<u8> {
    if succeeds and reads_are_true() and planned.fits(was) and chip.files == layout.squeezed(was) {
      result == planned.checksum_of(was, planned.steps.size)
    }
  }

  var sum: u32 = 0
  for index in 0..planned.steps.size {
    invariant every was: List<u8> {
      if reads_are_true() and planned.fits(was) and chip.files == layout.squeezed(was) {
        sum == planned.checksum_of(was, index)
      }
    }

    fill = planned.fill_of(index)
    if fill > 0 {
      sum = crc.crc32c(sum, chip.read(:files, planned.start_of(index), fill))
    }
  }

  sum
}

fn take_step(edit chip: Chip, planned: Plan, index: Size, is_staged: Bool) {
  proved require planned.has_step_on(chip.geometry, index)

  // Wherever the power fails, the step can be taken again. Otherwise its sector is rewritten.
  claim every was: List<u8> {
    if reads_are_true() and is_midway(old chip, was, planned, index, is_staged) {
      if succeeds {
        is_midway(chip, was, planned, index, planned.method_of(index) is :through_spare)
          and recovery.is_rewritten(chip.files, was, planned, index)
      } else {
        fails flash.Fault(_)
          and (is_midway(chip, was, planned, index, false)
            or is_midway(chip, was, planned, index, true))
      }
    }
  }

  // A step erases only its own sector, and only when the sector is to be left empty, or its new
  // contents all lie beyond it, or the log says that they're in the spare.
  claim before Flash.erase(block) {
    if block is :sector(number) {
      number == planned.first_sector + index
        and (planned.new_end <= number * planned.geometry.sector_size
          or planned.steps[index].source >= (number + 1) * planned.geometry.sector_size
          or is_staged
          or progress.mark_staged(index: index) returned _)
    }
  }

  // Once the spare may hold the only copy, it's left alone.
  claim before Flash.erase(block) {
    if block is :spare { not is_staged and progress.mark_staged never called }
  }

  // A sector is only programmed once it's erased, and with what was gathered for it or else what
  // the spare holds.
  claim before Flash.program(area, at, bytes) {
    if area is :files {
      at == (planned.first_sector + index) * old chip.geometry.sector_size
        and last Flash.erase(block) returned _
        and block is :sector(_)
        and if planned.method_of(index) is :direct {
          last gather(_, planned, index) returned gathered and bytes == gathered[..]
        } else {
          last Flash.read(:spare, 0, planned.fill_of(index)) returned kept and bytes == kept[..]
        }
    }
  }

  claim if succeeds {
    stages = planned.method_of(index) is :through_spare and not is_staged
    has_erased(sectors: 1, spare: Int(stages), progress: 0)
  }

  // A step hasn't ended until its sector is rewritten.
  claim if succeeds {
    last Flash.erase(block) returned _
      and block is :sector(_)
      and (planned.fill_of(index) == 0 or last Flash.program(area: :files) returned _)
  }

  sector = SectorNumber(planned.first_sector + index)
  match planned.method_of(index) {
    :through_spare => {
      if not is_staged { stage(edit chip, planned, index) }
      contents = chip.read(:spare, 0, planned.fill_of(index))
      rewrite(edit chip, sector, contents)
    }
    :direct => rewrite(edit chip, sector, gather(chip, planned, index))
    :erase_only => chip.erase(:sector(sector))
  }
}

fn stage(edit chip: Chip, planned: Plan, index: Size) {
  proved require planned.has_step_on(chip.geometry, index)

  claim every was: List<u8> {
    if reads_are_true()
        and is_midway(old chip, was, planned, index, false)
        and planned.method_of(index) is :through_spare {
      not fails Refusal(_)
        and (is_midway(chip, was, planned, index, true)
          or (fails and is_midway(chip, was, planned, index, false)))
    }
  }

  // The log doesn't vouch for the spare until it has been erased and filled.
  claim before progress.mark_staged(_, _, _) {
    Flash.erase(:spare) returned _
      and last gather returned gathered
      and last Flash.program(area, at, bytes) returned _
      and area is :spare
      and at == 0
      and bytes == gathered[..]
  }

  contents = gather(chip, planned, index)
  chip.erase(:spare)
  chip.program(:spare, 0, contents)
  progress.mark_staged(edit chip, planned, index)
}

fn rewrite(edit chip: Chip, sector: SectorNumber, contents: [u8]) {
  proved require sector < chip.geometry.sector_count and contents.size <= chip.geometry.sector_size

  chip.erase(:sector(sector))
  chip.program(:files, sector * chip.geometry.sector_size, contents)
}

// Collects a sector's new contents from where they lie now. Headers move with their files,
// unchanged.
fn gather(chip: Chip, planned: Plan, index: Size) -> List<u8> {
  proved require planned.has_step_on(chip.geometry, index)

  claim if succeeds { result.size <= chip.geometry.sector_size }

  // If the flash from the step's source on is as it was when the plan was made, it gathers exactly
  // the bytes that belong in the sector, whatever lies before that source by now.
  spec start = (planned.first_sector + index) * planned.geometry.sector_size
  claim every was: List<u8> {
    if reads_are_true() and can_gather(chip.files, was, planned, index) {
      not fails Refusal(_) and (fails or result == planned.contents_of(was, index))
    }
  }

  fill = planned.fill_of(index)
  step = planned.steps[index]
  var contents = chip.read(:files, step.source, min(step.run, fill))
  var at = Address(step.source + step.run)
  while contents.size < fill {
    invariant contents.size <= fill and at >= step.source
    invariant every was: List<u8> {
      if reads_are_true() and can_gather(chip.files, was, planned, index) {
        packed = layout.live_bytes(was, 0)
        contents == packed[start..start + contents.size]
          and layout.end_of_files(was, at) == planned.old_end
          and (contents.size == fill
            or layout.live_bytes(was, at) == packed[start + contents.size..])
      }
    }

    :header(found) = catalog.read_header(chip, at, planned.old_end) else fail Refusal.damaged(at)
    if found.state() is :live {
      contents.append(chip.read(:files, at, min(found.span(), fill - contents.size)))
    }

    at += found.span()
  }

  contents
}
