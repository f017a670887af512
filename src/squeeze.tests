import random
import ./fake_flash { Cut, FakeFlash, Tear }
import ./flash { Block, Geometry }
import ./layouts { Fate, File, chip_with, deleted, live }

type Files = List<File> where it.size <= 8

// What a squeeze has to do, worked out from the sizes of the files alone.
data Model { after: List<u8>, recovered: Int, untouched_sectors: Int }

fn span_of(file: File) -> Int {
  if file.fate is :unsealed { 17 } else { file.span }
}

fn model_of(chip: FakeFlash, files: [File]) -> Model {
  var after = List<u8>(), at = 0, first_gap = chip.files().size
  for file in files {
    if file.fate is :live | :restored {
      after.extend(chip.files()[at..at + file.span])
    } else {
      first_gap = min(first_gap, at)
    }

    at += span_of(file)
  }

  recovered = at - after.size
  after.grow_to(chip.files().size, 0xFF)
  Model { after, recovered, untouched_sectors: first_gap / chip.geometry.sector_size }
}

// The files leave less than a sector free, and the spare and the log hold an earlier squeeze's
// leftovers.
fn used_chip(sector_size: flash.SectorSize, files: [File]) -> FakeFlash {
  sector_count = max(1, files.sum(file => max(span_of(file), file.span)).ceil_div(sector_size))
  var chip = chip_with(Geometry { sector_size, sector_count }, files)
  for area in [flash.Area.spare, :log] { chip.areas[Int(area)].fill(0) }
  chip
}

fn run_on(geometry: Geometry) -> Outcome? {
  var chip = Chip(geometry)
  run(edit chip)
}

// Returns false if the power failed. Otherwise the squeeze has to do just what its preview said.
fn try_squeeze(edit chip: FakeFlash, cut: Cut?, model: Model) -> Bool {
  chip.cut = cut
  geometry = chip.geometry
  earlier_erases = chip.erased.size
  preview = with Flash = edit chip { next_job(Chip(geometry)) }
  outcome = with Flash = edit chip {
    run_on(geometry) catch flash.Fault(:power_lost) { return false }
  }

  erased = chip.erased[earlier_erases..]
  if preview is some(job) {
    expect job.progress.plan.recovered() == model.recovered
      and outcome?.recovered == model.recovered
    expect job.erases() == Erases {
      sectors: erased.count(block => block is :sector(_)),
      spare: erased.count(block => block is :spare),
      progress: erased.count(block => block is :log | :flag),
    }
  } else {
    expect outcome is none and erased.is_empty()
  }

  true
}

fn expect_squeezed(chip: FakeFlash, model: Model) {
  expect chip.files() == model.after
  expect chip.erased.all(
    block => block is not :sector(_)
      or (block is :sector(number) and number >= model.untouched_sectors)
  )
  with Flash = copy chip { expect next_job(Chip(chip.geometry)) is none }
}

// Cuts the power at each operation of a squeeze in turn, and likewise in `cuts - 1` resumed ones.
fn check_every_cut(chip: FakeFlash, model: Model, tear: Tear, cuts: Int) {
  var after = 0
  loop {
    var attempt = copy chip
    if try_squeeze(edit attempt, if cuts > 0 { Cut { after, tear } } else { none }, model) {
      return expect_squeezed(attempt, model)
    }

    check_every_cut(attempt, model, tear, cuts - 1)
    after += 1
  }
}

test "a squeeze does what the model and the preview say" (files: Files, extra_size: u8) {
  var chip = used_chip(64 + extra_size, files)
  model = model_of(chip, files)
  expect try_squeeze(edit chip, none, model)
  expect_squeezed(chip, model)
  expect chip.erased.is_empty() == (model.recovered == 0)
}

test "a squeeze resumes from a cut anywhere" (files: Files, tear: Tear) {
  chip = used_chip(64, files)
  check_every_cut(chip, model_of(chip, files), tear, 1)
}

// Headers lie across sector boundaries here, both before the squeeze and after it.
const awkward = [
  live(70),
  File { span: 20, fate: :unsealed },
  File { span: 33, fate: :restored },
  live(65),
  deleted(60),
  live(18),
  File { span: 40, fate: :incomplete },
  live(100),
]

test "a resumed squeeze can be cut anywhere too" {
  chip = used_chip(64, awkward)
  check_every_cut(chip, model_of(chip, awkward), each(Tear.all), 2)
}

test "a squeeze finishes though the power keeps failing" (files: Files, seed: u64) {
  var chip = used_chip(64, files), rng = random.new(seed)
  model = model_of(chip, files)
  var attempts = 0
  while not try_squeeze(
    edit chip,
    Cut { after: rng.below(6), tear: Tear.all[rng.below(6)] },
    model,
  ) {
    attempts += 1
    expect attempts < 1000
  }

  expect_squeezed(chip, model)
}

test "files that end on, just before or just after a sector boundary" {
  spans = [63, 64, 65, 128]
  files = [
    live(each(spans)),
    deleted(each(spans)),
    live(each(spans)),
    File { span: 64, fate: each(Fate.live, :deleted) },
  ]
  chip = used_chip(64, files)
  check_every_cut(chip, model_of(chip, files), :noise, 1)
}

test "a damaged flash isn't squeezed" {
  var chip = used_chip(64, [deleted(50), live(50), live(50)])
  chip.areas[0][105] ^= 1
  geometry = chip.geometry
  with Flash = edit chip { expect run_on(geometry) fails catalog.Refusal.damaged(100) }
  expect chip.erased.is_empty()
}
