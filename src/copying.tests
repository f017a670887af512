// Plays sessions of commands, many of them cut, against a plain model of the listing.
import random
import ./fake_flash { Cut, FakeFlash, Tear, sample_contents }
import ./flash { Geometry }
import ./salvage

const geometry = Geometry { sector_size: 64, sector_count: 5 }

// A row of the listing. An incomplete file has no name or contents.
data Row { name: List<u8>, contents: List<u8>, span: Int, is_live: Bool }

type Command =
  | copy_in(name: List<u8>, contents: List<u8>, options: Options)
  | roll_back(name: List<u8>, number: Int?)
  | delete(name: List<u8>)
  | squeeze

fn squeeze_flash() {
  var chip = Chip(geometry)
  _ = squeeze.run(edit chip)
}

fn perform(command: Command) {
  var chip = Chip(geometry)
  match command {
    :copy_in(name, contents, options) => _ = run(edit chip, name, contents, options)
    :roll_back(name, number) => {
      files = catalog.scan(chip)
      if files.find_live(name) is none {
        files.restore(edit chip, name, number)
      } else {
        _ = files.roll_back(edit chip, name, number)
      }
    }
    :delete(name) => _ = catalog.scan(chip).delete(edit chip, name)
    :squeeze => squeeze_flash()
  }
}

// The listing, with which verify, salvage and the preview have to agree.
fn checked_rows() -> List<Row> {
  chip = Chip(geometry)
  files = catalog.scan(chip).fully_checked(chip)
  expect not files.is_damaged and files.damaged_files(chip).is_empty()
  found = salvage.whole_files(chip)
  rows = files.entries.map(entry => Row {
    name: entry.name,
    contents: if entry.name.is_empty() { [] } else { catalog.read_contents(chip, entry) },
    span: entry.header.span(),
    is_live: found.files.any(file => file.entry.at == entry.at and found.state_of(file) == :live),
  })

  expect rows.map(row => row.is_live) == files.entries.map(entry => entry.is_live())
  expect (squeeze.next_job(chip)?.progress.plan.recovered() else 0)
    == rows.filter(row => not row.is_live).sum(row => row.span)
  rows
}

fn live_rows(rows: [Row]) -> List<Row> { rows.filter(row => row.is_live) }

fn with_deleted(rows: [Row], name: [u8]) -> List<Row> {
  rows.map(row => Row { ..row, is_live: row.is_live and row.name != name })
}

// The listing after a command that isn't cut, or none if it's refused. No session is long enough
// for a file's marks to run out. `were_restored` says of each row whether its marks show a restore.
fn model(rows: [Row], were_restored: [Bool], command: Command) -> List<Row>? {
  match command {
    :copy_in(name, contents, options) => {
      new = Row { name, contents, span: 17 + name.size + contents.size, is_live: true }
      if not options.replace and live_rows(rows).any(row => row.name == name) { return none }
      if rows.has(new) { return copy rows }
      kept = if options.squeeze and not fits(rows, new) { live_rows(rows) } else { copy rows }
      if fits(kept, new) { with_deleted(kept, name) + [new] } else { none }
    }
    :roll_back(name, number) => {
      newest = try rows.find_last_where(row => row.name == name and not row.is_live)
      index = (number else newest + 1) - 1
      chosen = try rows.get(index)
      if chosen.name != name or chosen.is_live { return none }
      for earlier, row in rows[..index] {
        is_rival = row.name == name and not row.is_live and row.contents != chosen.contents
        if number is none and is_rival and were_restored[earlier] { return none }
      }

      var after = with_deleted(rows, name)
      after[index].is_live = true
      after
    }
    :delete(name) => if with_deleted(rows, name) == rows { none } else { with_deleted(rows, name) }
    :squeeze => live_rows(rows)
  }
}

fn fits(rows: [Row], new: Row) -> Bool { rows.sum(row => row.span) + new.span <= 320 }

fn random_command(edit rng: random.Rng) -> Command {
  name: List<u8> = [u8('a' + 2 * rng.below(2))]
  options = Options { replace: rng.below(5) > 0, squeeze: rng.below(3) > 0 }
  match rng.below(10) {
    0..=3 => :copy_in(name, sample_contents(rng.below(2), 30 * rng.below(5)), options)
    4..=6 => :roll_back(name, none)
    7 => :roll_back(name, rng.below(6))
    8 => :delete(name)
    else => :squeeze
  }
}

fn check_command(edit device: FakeFlash, command: Command, cut: Cut?) {
  before = with Flash = edit device { checked_rows() }
  cells = copy device.areas
  entries = with Flash = edit device { catalog.scan(Chip(geometry)).entries }
  expected = model(before, entries.map(entry => entry.header.marks > 3), command)
  var was_cut = false
  device.cut = cut
  with Flash = edit device {
    perform(command) catch e {
      if e is Refusal(_) {
        expect expected is none and Flash.areas == cells
        return
      }

      was_cut = true
    }
  }

  device.cut = none
  after = with Flash = edit device {
    if catalog.is_squeeze_unfinished(Chip(geometry)) { squeeze_flash() }
    checked_rows()
  }

  wanted = expected else panic("the command wasn't refused")
  expect after == wanted
    or (was_cut
      and (live_rows(after) == live_rows(before) or live_rows(after) == live_rows(wanted)))
}

test "each command does what the model says, or nothing if it's cut or refused" (seed: u64) {
  var rng = random.new(seed), device = FakeFlash(geometry)
  for _ in 0..26 {
    command = random_command(edit rng)
    operations = if command is :copy_in(_, _, _) | :squeeze { 7 + 20 * rng.below(2) } else { 3 }
    cut = Cut { after: rng.below(operations), tear: Tear.all[rng.below(6)] }
    check_command(edit device, command, if rng.below(4) > 0 { cut } else { none })
    device.cut = none
  }
}

// Cuts each command in turn at each of its first seven operations, in each way that matters.
fn check_every_cut(device: FakeFlash, commands: [Command]) {
  command = commands.first() else return
  for after in 0..7 {
    for tear in [Tear.nothing, :everything] {
      var attempt = copy device
      check_command(edit attempt, command, Cut { after, tear })
      check_every_cut(attempt, commands[1..])
    }
  }
}

fn upgrade(name: u8, version: Size) -> Command {
  :copy_in([name], sample_contents(version, 20), Options { replace: true, squeeze: true })
}

test "any command can follow a cut replace, and be cut too" {
  var device = FakeFlash(geometry)
  for version in 0..4 {
    check_command(edit device, upgrade(u8('a' + version % 2), version), none)
  }

  first = each(upgrade('a', 5), :roll_back(['a'], none))
  second = each(
    upgrade('a', 6),
    upgrade('b', 6),
    upgrade('c', 6),
    :roll_back(['a'], none),
    :roll_back(['b'], none),
    :delete(['a']),
    :delete(['b']),
    :squeeze,
  )
  check_every_cut(device, [first, second])
}

test "a 15th restore's replace can be cut anywhere" {
  var device = FakeFlash(geometry)
  for version in 0..2 { check_command(edit device, upgrade('a', version), none) }
  for _ in 0..28 { check_command(edit device, :roll_back(['a'], none), none) }
  device.cut = Cut { after: each(0..6), tear: each(Tear.all) }
  with Flash = edit device {
    expect perform(:roll_back(['a'], none)) fails flash.Fault.power_lost
    live = live_rows(checked_rows()).map(row => row.contents)
    expect live == [sample_contents(0, 20)] or live == [sample_contents(1, 20)]
  }
}

test "without a number, a restore gives what was deleted last, or is refused" (seed: u64) {
  var rng = random.new(seed)
  var deletions = List<Int>()  // The deleted rows' indexes, in the order in which they went.
  with Flash = FakeFlash(geometry) {
    for _ in 0..40 {
      command: Command = match rng.below(12) {
        0..=2 => :copy_in(['a'], [u8(rng.below(3))], Options { replace: true })
        3..=6 => :roll_back(['a'], none)
        7 | 8 => :roll_back(['a'], 1 + rng.below(4))
        9 | 10 => :delete(['a'])
        else => :squeeze
      }

      before = checked_rows()
      perform(command) catch Refusal(_) { continue }
      after = checked_rows()
      if command is :roll_back(_, none) {
        went_last = deletions.last() else panic("nothing was deleted")
        expect live_rows(after).map(row => row.contents) == [before[went_last].contents]
      }

      deletions.retain(index => index < after.size and not after[index].is_live)
      for index, row in after {
        if not row.is_live { deletions.push_unique(index) }
      }
    }
  }
}
