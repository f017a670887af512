import crc
import random
import ./fake_flash { Cut, FakeFlash, Tear, sample_contents }
import ./flash { Block, Geometry }
import ./layouts { Fate, File, Stored, deleted, flash_with, live }

type Files = List<File> where it.size <= 8

// What a squeeze has to do, worked out from the sizes of the files alone.
data Model { after: List<u8>, recovered: Int, untouched_sectors: Int }

fn model_of(device: FakeFlash, files: [File]) -> Model {
  model_of_stored(device, layouts.stored(files))
}

fn model_of_stored(device: FakeFlash, files: [Stored]) -> Model {
  var after = List<u8>(), at = 0, first_gap = device.files().size
  for file in files {
    if file.is_live() {
      after.extend(device.files()[at..at + file.span()])
    } else {
      first_gap = min(first_gap, at)
    }

    at += file.span()
  }

  recovered = at - after.size
  after.grow_to(device.files().size, 0xFF)
  Model { after, recovered, untouched_sectors: first_gap / device.geometry.sector_size }
}

// The files leave less than a sector free, and the spare and the log hold an earlier squeeze's
// leftovers.
fn used_flash(sector_size: flash.SectorSize, files: [File]) -> FakeFlash {
  sector_count = max(1, files.sum(file => Int(file.span)).ceil_div(sector_size))
  var device = flash_with(Geometry { sector_size, sector_count }, files)
  for area in [flash.Area.spare, :log] { device.areas[Int(area)].fill(0) }
  device
}

fn run_on(geometry: Geometry) -> Outcome? {
  var chip = Chip(geometry)
  run(edit chip)
}

// Returns false if the power failed. Otherwise the squeeze has to do just what its preview said.
fn try_squeeze(edit device: FakeFlash, cut: Cut?, model: Model) -> Bool {
  device.cut = cut
  geometry = device.geometry
  earlier_erases = device.erased.size
  preview = with Flash = edit device { next_job(Chip(geometry)) }
  outcome = with Flash = edit device {
    run_on(geometry) catch flash.Fault(:power_lost) { return false }
  }

  erased = device.erased[earlier_erases..]
  if preview is some(job) {
    expect job.progress.plan.recovered() == model.recovered
      and outcome?.recovered == model.recovered
    expect job.erases() == Erases {
      sectors: erased.count(block => block is :sector(_)),
      spare: erased.count(block => block is :spare),
      progress: erased.count(block => block is :log | :flag),
    }
  } else {
    expect outcome is none and erased.is_empty()
  }

  true
}

fn expect_squeezed(device: FakeFlash, model: Model) {
  expect device.files() == model.after
  expect device.erased.all(
    block => block is not :sector(_)
      or (block is :sector(number) and number >= model.untouched_sectors)
  )
  with Flash = copy device { expect next_job(Chip(device.geometry)) is none }
}

// Cuts the power at each operation of a squeeze in turn, and likewise in `cuts - 1` resumed ones.
fn check_every_cut(device: FakeFlash, model: Model, tear: Tear, cuts: Int) {
  var after = 0
  loop {
    var attempt = copy device
    if try_squeeze(edit attempt, if cuts > 0 { Cut { after, tear } } else { none }, model) {
      return expect_squeezed(attempt, model)
    }

    check_every_cut(attempt, model, tear, cuts - 1)
    after += 1
  }
}

test "a squeeze does what the model and the preview say" (files: Files, extra_size: u8) {
  var device = used_flash(64 + extra_size, files)
  model = model_of(device, files)
  expect try_squeeze(edit device, none, model)
  expect_squeezed(device, model)
  expect device.erased.is_empty() == (model.recovered == 0)
}

test "a squeeze resumes from a cut anywhere" (files: Files, tear: Tear) {
  device = used_flash(64, files)
  check_every_cut(device, model_of(device, files), tear, 1)
}

// Headers lie across sector boundaries here, both before the squeeze and after it.
const awkward = [
  live(70),
  File { span: 20, fate: :unsealed },
  File { span: 33, fate: :restored },
  live(65),
  deleted(60),
  live(18),
  File { span: 40, fate: :incomplete },
  live(100),
]

test "a resumed squeeze can be cut anywhere too" {
  device = used_flash(64, awkward)
  check_every_cut(device, model_of(device, awkward), each(Tear.all), 2)
}

// Each attempt lasts for fewer than `patience` operations, and is then torn in a random way.
fn squeeze_through_cuts(edit device: FakeFlash, model: Model, seed: u64, patience: Int) {
  var rng = random.new(seed), attempts = 0
  while not try_squeeze(
    edit device,
    Cut { after: rng.below(patience), tear: Tear.all[rng.below(6)] },
    model,
  ) {
    attempts += 1
    expect attempts < 1000
  }

  device.cut = none
  expect_squeezed(device, model)
}

test "a squeeze finishes though the power keeps failing" (files: Files, seed: u64) {
  var device = used_flash(64, files)
  squeeze_through_cuts(edit device, model_of(device, files), seed, 6)
}

test "files that end on, just before or just after a sector boundary" {
  spans = [63, 64, 65, 128]
  files = [
    live(each(spans)),
    deleted(each(spans)),
    live(each(spans)),
    File { span: 64, fate: each(Fate.live, :deleted) },
  ]
  device = used_flash(64, files)
  check_every_cut(device, model_of(device, files), :noise, 1)
}

test "a damaged flash isn't squeezed" {
  var device = used_flash(64, [deleted(50), live(50), live(50)])
  device.areas[0][105] ^= 1
  geometry = device.geometry
  with Flash = edit device { expect run_on(geometry) fails Refusal.damaged(100) }
  expect device.erased.is_empty()
}

test "a flag bit that flips by itself doesn't bring back a plan that's out of date" {
  var device = used_flash(64, [deleted(50), live(50), deleted(30), live(40)])
  device.cut = Cut { after: 2, tear: :nothing }
  var chip = Chip(device.geometry)
  with Flash = edit device {
    expect run(edit chip) fails flash.Fault.power_lost
    catalog.scan(chip).restore(edit chip, "a", none)
  }

  device.areas[Int(flash.Area.flag)][each(0..4)] ^= u8(1 << each(0..8))
  model = model_of(device, [live(50), live(50), deleted(30), live(40)])
  check_every_cut(device, model, :noise, 1)
}

// A chip's life is a few rounds, each of which deletes some of the files that have survived, copies
// more, and squeezes. So each squeeze but the first finds an earlier one's real log and spare.
data Round { survivors_to_delete: u16, copies: Copies, seed: u64 }

type Rounds = List<Round> where it.size <= 3
type Copies = List<NewFile> where it.size <= 12

data NewFile { name_size: NameSize, size: ContentsSize, fate: Fate }

type NameSize = Int where 1 <= it <= 255
type ContentsSize = Int where 0 <= it <= 1200

// Plays the rounds on one chip, and hands it to `check` before each squeeze.
fn live_through<E>(geometry: Geometry, rounds: [Round], check: fn(FakeFlash, Model) fails E) {
  var device = FakeFlash(geometry), files = List<Stored>(), copied = 0
  for round in rounds {
    for index in 0..files.size {
      if (round.survivors_to_delete >> (index % 16)) % 2 == 0 { continue }
      with Flash = edit device { layouts.delete(geometry, files[index].name) }
      files[index].fate = :deleted
    }

    for new in round.copies {
      if files.sum(file => file.span()) + 17 + new.name_size + new.size > geometry.capacity() {
        continue
      }

      name = List.filled(new.name_size, u8(copied))
      files.push(Stored { name, contents: sample_contents(copied, new.size), fate: new.fate })
      layouts.store(edit device, files[files.size - 1])
      copied += 1
    }

    model = model_of_stored(device, files)
    device.erased.clear()
    check(device, model)
    squeeze_through_cuts(edit device, model, round.seed, 40)
    files.retain(file => file.is_live())
    expect_files(device, files)
  }
}

fn expect_files(device: FakeFlash, files: [Stored]) {
  with Flash = copy device {
    chip = Chip(device.geometry)
    entries = catalog.scan(chip).entries
    expect entries.map(entry => (entry.name, catalog.read_contents(chip, entry)))
      == files.map(file => (file.name, file.contents))
  }
}

test "files of any shape outlive squeeze after squeeze" (
  rounds: Rounds,
  extra_size: u8,
  extra_sectors: u8,
) {
  geometry = Geometry {
    sector_size: 64 + 3 * Int(extra_size),
    sector_count: 1 + Int(extra_sectors),
  }

  live_through(geometry, rounds, (_, _) => {})
}

test "each of a chip's squeezes resumes from a cut anywhere" (
  rounds: Rounds,
  extra_size: u8,
  tear: Tear,
) {
  geometry = Geometry { sector_size: 64 + 3 * Int(extra_size), sector_count: 8 }
  live_through(geometry, rounds, (device, model) => check_every_cut(device, model, tear, 1))
}

// Generated lists and numbers are mostly small, so this spreads them over their whole ranges.
fn spread_rounds(edit rng: random.Rng, max_size: ContentsSize) -> List<Round> {
  List.filled_by(3, _ => Round {
    survivors_to_delete: u16(rng.below(1 << 16)),
    copies: List.filled_by(rng.below(13), _ => NewFile {
      name_size: 1 + rng.below(if rng.below(4) == 0 { 255 } else { 12 }),
      size: rng.below(max_size + 1),
      fate: if rng.below(2) == 0 { :live } else { Fate.all[rng.below(5)] },
    }),
    seed: u64(rng.below(1 << 32)),
  })
}

test "a large and busy chip outlives squeeze after squeeze" (seed: u64) {
  var rng = random.new(seed)
  geometry = Geometry {
    sector_size: 64 + rng.below(1 << (rng.below(12))),
    sector_count: 1 + rng.below(100),
  }

  live_through(geometry, spread_rounds(edit rng, 1200), (_, _) => {})
}

test "each of a busy chip's squeezes resumes from a cut anywhere" (seed: u64, tear: Tear) {
  var rng = random.new(seed)
  geometry = Geometry { sector_size: 64 + rng.below(256), sector_count: 1 + rng.below(12) }
  rounds = spread_rounds(edit rng, 300)
  live_through(geometry, rounds, (device, model) => check_every_cut(device, model, tear, 1))
}

fn new_file(name_size: NameSize, size: ContentsSize, fate: Fate) -> NewFile {
  NewFile { name_size, size, fate }
}

test "a short plan follows a long one, and a long one a short one" {
  copies = [new_file(255, 0, :deleted), new_file(255, 100, :live), new_file(9, 30, :live)]
  rounds = [
    Round { survivors_to_delete: 0, copies, seed: 1 },
    Round { survivors_to_delete: 0b10, copies: [new_file(1, 0, :live)], seed: 2 },
    Round { survivors_to_delete: 0b01, copies: [new_file(40, 200, :restored)], seed: 3 },
  ]
  tear = each(Tear.all)
  geometry = Geometry { sector_size: each(97, 128), sector_count: 8 }
  live_through(geometry, rounds, (device, model) => {
    expect model.recovered > 0
    check_every_cut(device, model, tear, 1)
  })
}

// Its steps' numbers don't fit in a byte, nor its addresses in two.
test "a plan of hundreds of steps, over hundreds of files, resumes again and again" {
  var device = FakeFlash(Geometry { sector_size: 256, sector_count: 330 }), files = List<Stored>()
  for index in 0..220 {
    fate: Fate = if index % 50 == 9 { :deleted } else { :live }
    files.push(Stored {
      name: copy "file {index}".bytes,
      contents: sample_contents(index, 2 + index * 37 % 700),
      fate,
    })

    layouts.store(edit device, files[index])
  }

  expect files.sum(file => file.span()) > 300 * 256
  squeeze_through_cuts(edit device, model_of_stored(device, files), 7, 60)
  expect_files(device, files.filter(file => file.is_live()))
}

// Two to five files of few sizes, so that one can pass for another. Each ends with its own CRC-32,
// as firmware often does, which gives all the versions of a file the same header.
fn lookalikes(seed: u64, version: Size) -> List<Stored> {
  var rng = random.new(seed)
  spans = [[32], [64], [24], [32, 64], [40, 88]][rng.below(5)][..]
  List.filled_by(2 + rng.below(4), index => {
    var contents = List.filled(spans[rng.below(spans.size)] - 22, u8(16 * version + index))
    contents.put_le32(crc.crc32(0, contents))
    fate: Fate = if rng.below(2) == 0 { :live } else { Fate.all[rng.below(5)] }
    Stored { name: layouts.name_of(index), contents, fate }
  })
}

// The spare and the log are as a squeeze of the files' earlier versions left them.
fn flash_with_lookalikes(seed: u64) -> FakeFlash {
  geometry = Geometry { sector_size: 64, sector_count: 7 }
  var device = FakeFlash(geometry)
  for file in lookalikes(seed, 1) { layouts.store(edit device, file) }
  with Flash = edit device { _ = run_on(geometry) }
  device.areas[0].fill(0xFF)
  for file in lookalikes(seed, 2) { layouts.store(edit device, file) }
  device
}

// Where each file's header lies before the squeeze, and each live one's after it.
fn header_places(files: [Stored]) -> List<(Int, List<u8>)> {
  var places = List<(Int, List<u8>)>(), from = 0, to = 0
  for file in files {
    places.push((from, file.name))
    from += file.span()
    if file.is_live() {
      places.push((to, file.name))
      to += file.span()
    }
  }

  places
}

// Finishes a squeeze, through one more cut, and verifies. Returns the live files by name, or none
// if either reports damage.
fn unreported_files(take device: FakeFlash, cut: Cut?) -> List<(List<u8>, List<u8>)>? {
  geometry = device.geometry
  device.cut = cut
  with Flash = take device {
    {
      _ = run_on(geometry) catch flash.Fault(:power_lost) { run_on(geometry) }
      chip = Chip(geometry)
      files = catalog.scan(chip)
      files.check_free_space(chip)
      if not files.damaged_files(chip).is_empty() { return none }
      files.entries
        .filter(entry => entry.is_live())
        .map(entry => (entry.name, catalog.read_contents(chip, entry)))
        .sorted()
    } catch Refusal(_) {
      none
    }
  }
}

// The number of flash operations that finishing the squeeze takes, as far as it gets.
fn operations_left(take device: FakeFlash) -> Int {
  geometry = device.geometry
  device.cut = Cut { after: 1000, tear: :nothing }
  with Flash = edit device {
    _ = run_on(geometry) catch Refusal(_) { none }
  }

  1000 - (device.cut?.after else 0)
}

// The next squeeze is tried whole, and cut just as its last operation takes effect.
fn check_flip(device: FakeFlash, files: [Stored], area: flash.Area, at: Int, bit: Int) {
  var flipped = copy device
  flipped.areas[Int(area)][at] ^= u8(1 << bit)

  // A file's own mark may change its state.
  exempt = header_places(files)
    .filter(((place, _)) => area is :files and place <= at < place + 4)
    .map(((_, name)) => name)
  wanted = files
    .filter(file => file.is_live() and not exempt.has(file.name))
    .map(file => (file.name, file.contents))
  last_cut = Cut { after: operations_left(flipped) - 1, tear: :everything }
  for cut in [none, some(last_cut)] {
    found = unreported_files(flipped, cut) else continue
    expect found.filter(((name, _)) => not exempt.has(name)) == wanted
  }
}

test "after any flip in a cut squeeze, the other live files are kept or damage is reported" (
  seed: u64,
  tear: Tear,
) {
  var rng = random.new(seed)
  files = lookalikes(seed, 2)
  start = flash_with_lookalikes(seed)
  geometry = start.geometry
  for after in 0..operations_left(start) {
    var device = FakeFlash { ..start, cut: Cut { after, tear } }
    with Flash = edit device { expect run_on(geometry) fails flash.Fault.power_lost }
    if not flash.is_flag_set(device.areas[Int(flash.Area.flag)]) { continue }

    // The marks and the statuses have no checksum, so try those that count, and a few of the rest.
    for (at, _) in header_places(files) {
      for bit in 0..5 { check_flip(device, files, :files, at, bit) }
    }

    log_size = geometry.size_of(:log)
    for at in log_size - geometry.sector_count..log_size {
      for bit in 0..2 { check_flip(device, files, :log, at, bit) }
    }

    for area in flash.Area.all {
      check_flip(device, files, area, rng.below(geometry.size_of(area)), rng.below(8))
    }
  }
}
