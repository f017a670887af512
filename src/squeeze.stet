// Slides the live files down over the gaps, one sector at a time. Each part of a step reads only
// what it doesn't change, so after a power failure it can simply be done again.
import ./catalog { Refusal }
import ./flash { Address, Flash, Geometry, SectorNumber }
import ./plan { Plan }
import ./progress { Progress }

// `recovered` and `free` come from scanning the flash afterward, and not from the plan.
pub data Outcome { was_resumed: Bool, recovered: Int, free: Int }

// What a squeeze would do now: finish an interrupted one, or else start afresh.
pub data Job { progress: Progress, is_begun: Bool }

pub data Erases { sectors: Int, spare: Int, progress: Int }

pub fn Erases.total(self) -> Int { @sectors + @spare + @progress }

// The erases that are still to come. The log is erased before the first step, and the flag after
// the last.
pub fn Job.erases(self) -> Erases {
  methods = @progress.plan.methods()
  left = methods[@progress.done..]
  Erases {
    sectors: left.size,
    spare: left.count(method => method is :through_spare) - Int(@progress.is_staged),
    progress: if @is_begun { 1 } else { 2 },
  }
}

// Returns none if there's nothing to squeeze.
pub fn next_job(geometry: Geometry) -> Job? {
  if progress.load(geometry) is some(so_far) { return Job { progress: so_far, is_begun: true } }
  files = catalog.scan(geometry)
  files.fail_if_damaged()
  Job { progress: Progress { plan: try plan.make(files) }, is_begun: false }
}

pub fn run(geometry: Geometry) -> Outcome? {
  job = try next_job(geometry)
  planned = job.progress.plan
  if not job.is_begun { progress.begin(planned) }
  finish(job.progress)

  files = catalog.scan(geometry)
  files.fail_if_damaged()
  Outcome { was_resumed: job.is_begun, recovered: planned.old_end - files.end, free: files.free() }
}

fn finish(so_far: Progress) {
  for index in so_far.done..so_far.plan.steps.size {
    take_step(so_far.plan, index, index == so_far.done and so_far.is_staged)
    progress.mark_done(so_far.plan, index)
  }

  progress.end()
}

fn take_step(planned: Plan, index: Size, is_staged: Bool) {
  sector = SectorNumber(planned.first_sector + index)
  match planned.method_of(index) {
    :through_spare => {
      if not is_staged { stage(planned, index) }
      rewrite(planned.geometry, sector, Flash.read(:spare, 0, planned.fill_of(index)))
    }
    :direct => rewrite(planned.geometry, sector, gather(planned, index))
    :erase_only => Flash.erase(:sector(sector))
  }
}

fn stage(planned: Plan, index: Size) {
  contents = gather(planned, index)
  Flash.erase(:spare)
  Flash.program(:spare, 0, contents)
  progress.mark_staged(planned, index)
}

fn rewrite(geometry: Geometry, sector: SectorNumber, contents: [u8]) {
  Flash.erase(:sector(sector))
  Flash.program(:files, sector * geometry.sector_size, contents)
}

// Collects a sector's new contents from where they lie now. Headers move with their files,
// unchanged.
fn gather(planned: Plan, index: Size) -> List<u8> {
  fill = planned.fill_of(index)
  step = planned.steps[index]
  var contents = Flash.read(:files, step.source, min(step.run, fill))
  var at = Address(step.source + step.run)
  while contents.size < fill {
    :header(found) = catalog.read_header(at, planned.old_end) else fail Refusal.damaged(at)
    if found.state() is :live {
      contents.append(Flash.read(:files, at, min(found.span(), fill - contents.size)))
    }

    at += found.span()
  }

  contents
}
