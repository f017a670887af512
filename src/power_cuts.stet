// Runs the real code on the model chip, whose power may fail in any operation, and proves what's
// left there. The program doesn't call any of this.
import ./flash { Flash }
import ./model { Chip }
import ./plan { Plan }
import ./progress { Progress, records }

// A restart either finds no squeeze, or finds the whole plan with nothing done.
pub fn begin_on(edit chip: Chip, planned: Plan) {
  proved require chip.fits_its_geometry() and planned.geometry == chip.geometry
  proved require planned.is_well_formed() and flash.is_erased(chip.flag)

  claim flash.is_erased(chip.flag) or records(chip.log, planned, 0, false)
  claim if succeeds { not flash.is_erased(chip.flag) }

  with Flash = edit chip { progress.begin(planned) }
}

// A restart reads back the plan and the progress that were recorded.
pub fn load_on(edit chip: Chip) -> Progress? {
  proved require chip.fits_its_geometry() and not flash.is_erased(chip.flag)

  claim every logged: Progress {
    if logged.plan.geometry == old chip.geometry
        and records(old chip.log, logged.plan, logged.done, logged.is_staged) {
      succeeds and result == logged
    }
  }

  geometry = chip.geometry
  with Flash = edit chip { progress.load(geometry) }
}
