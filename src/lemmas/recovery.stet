// Why each operation of a step, whole or torn, leaves a state that a restart can go on from.
part of recovery

proof fn sector_is_rewritten(files: [u8], was: [u8], plan: Plan, index: Int) {
  spec start = start_of(plan, index)
  spec contents = plan.contents_of(was, index)

  require has_moved(files, was, plan, index), index < plan.steps.size
  require appears_at(files, contents, start)
  require every at in start + contents.size..min(start_of(plan, index + 1), files.size) {
    files[at] == flash.erased_byte
  }

  claim is_rewritten(files, was, plan, index)
}

pub proof fn sector_is_erased(
  files: [u8],
  at: Int,
  size: Int,
  noise: [u8],
  was: [u8],
  plan: Plan,
  index: Int,
) {
  about has_moved(files, was, plan, index), after_erase(files, at, size, noise)

  require has_moved(files, was, plan, index), index < plan.steps.size
  require at == start_of(plan, index), size == plan.geometry.sector_size

  spec now = after_erase(files, at, size, noise)
  claim has_moved(now, was, plan, index)
  claim if noise.is_empty() and plan.new_end <= at { is_rewritten(now, was, plan, index) }
}

pub proof fn sector_is_programmed(
  files: [u8],
  at: Int,
  size: Int,
  bytes: [u8],
  noise: [u8],
  was: [u8],
  plan: Plan,
  index: Int,
) {
  about has_moved(files, was, plan, index),
    after_program(after_erase(files, at, size, []), at, bytes, noise)

  require has_moved(files, was, plan, index), index < plan.steps.size
  require at == start_of(plan, index), size == plan.geometry.sector_size
  require bytes == plan.contents_of(was, index)

  spec blank = after_erase(files, at, size, [])
  spec now = after_program(blank, at, bytes, noise)
  claim has_moved(now, was, plan, index)
  claim if noise.is_empty() { is_rewritten(now, was, plan, index) }

  prove has_moved(now, was, plan, index)
  if noise.is_empty() { sector_is_rewritten(now, was, plan, index) }
}

pub proof fn sources_are_kept(files: [u8], was: [u8], plan: Plan, index: Int) {
  about has_moved(files, was, plan, index)

  require has_moved(files, was, plan, index),
    index < plan.steps.size,
    start_of(plan, index) < plan.new_end
  require is_untouched_from(files, was, plan, index)
    or plan.steps[index].source >= start_of(plan, index + 1)

  claim can_gather(files, was, plan, index)
}

pub proof fn midway_is_interrupted(chip: Chip, was: [u8], plan: Plan, done: Int, is_staged: Bool) {
  about is_interrupted(chip, was), progress.records(chip.log, plan, done, is_staged)

  require is_midway(chip, was, plan, done, is_staged)

  claim is_interrupted(chip, was)
}

pub proof fn nothing_has_moved(was: [u8], plan: Plan) {
  require plan.fits(was), layout.is_undamaged(was, plan.geometry)

  claim has_moved(was, was, plan, 0) and is_untouched_from(was, was, plan, 0)

  layout.squeezed_starts_the_same(was)
}

pub proof fn all_has_moved(files: [u8], was: [u8], plan: Plan) {
  about has_moved(files, was, plan, plan.steps.size)

  require has_moved(files, was, plan, plan.steps.size),
    is_untouched_from(files, was, plan, plan.steps.size)

  claim files == layout.squeezed(was)
}

// With no squeeze under way, the files show by themselves whether this one is over.
pub proof fn idle_is_before_or_after(chip: Chip, was: [u8]) {
  about is_recoverable(chip, was)

  require is_recoverable(chip, was), not flash.is_flag_set(chip.flag)

  claim layout.is_undamaged(chip.files, chip.geometry)
  spec cells = versions.settled(chip.files)
  claim cells == if layout.recoverable(cells) == 0 { layout.squeezed(was) } else { was }

  catalog.settling_keeps_versions(chip.files)
  layout.squeezed_has_the_live_files(was)
  versions.same_files_same_versions(was, layout.squeezed(was))
  versions.nothing_to_settle(layout.squeezed(was))
  layout.squeezed_is_undamaged(was, chip.geometry)
  layout.squeezed_starts_the_same(was)
  layout.squeezed_starts_the_same(layout.squeezed(was))
}
