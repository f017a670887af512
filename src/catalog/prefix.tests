// Compares the prefix commands with plain ones, each with its own scan, on flashes that have cut
// replaces, worn marks and flipped bits.
import random
import ../fake_flash { Cut, FakeFlash, Tear, sample_contents }

const geometry = Geometry { sector_size: 64, sector_count: 5 }
const sample_names: List<Text> = ["a", "ab", "ac", "abc", "c", "ca"]

fn listing(device: FakeFlash) -> List<Entry> {
  with Flash = copy device { scan(Chip(geometry)).entries }
}

// Writes the files' bytes directly, so that any mix of marks and names can turn up.
fn random_flash(edit rng: random.Rng) -> FakeFlash {
  var device = FakeFlash(geometry), end = 0
  for index in 0..2 + rng.below(8) {
    name = sample_names[rng.below(sample_names.size)]
    contents = sample_contents(index, rng.below(12))
    marks = [1, 2, 2, 3, 3, 29, 30, 31, 31][rng.below(9)]
    bytes = concat([Header { ..header_for(name, contents), marks }.encode(), name, contents])
    device.areas[0][end..end + bytes.size].copy_from(bytes)
    if rng.below(8) == 0 {
      device.areas[0][end + header.size + rng.below(name.size + contents.size)] ^= 1
    }

    end += bytes.size
  }

  if rng.below(3) == 0 { device.areas[0][rng.below(320)] ^= u8(1 << rng.below(3)) }
  device
}

// Returns the refusal, if there is one. A cut isn't one.
fn refusal_of(command: fn() fails Refusal | flash.Fault) -> Refusal? {
  command() catch e {
    if e is Refusal(refusal) { return refusal }
  }

  none
}

// Restores the names one after another, up to the first refusal or cut.
fn restore_each(edit device: FakeFlash, prefix: Str) -> Refusal? {
  rows = listing(device)
  var names = List<List<u8>>()
  for index, row in rows {
    if row.name.starts_with(prefix)
        and not rows.any(other => other.name == row.name and other.is_live())
        and not rows[index + 1..].any(other => other.name == row.name) {
      names.push(row.name)
    }
  }

  var chip = Chip(geometry)
  with Flash = edit device {
    refusal_of(() => {
      scan(chip).fail_if_damaged()
      if names.is_empty() { fail Refusal.no_restorable_match }
      for name in names { scan(chip).restore(edit chip, name, none) }
    })
  }
}

fn check_restore(start: FakeFlash, prefix: Str, cut: Cut?) {
  var device = FakeFlash { ..start, cut }, chip = Chip(geometry)
  refusal = with Flash = edit device {
    refusal_of(() => { _ = scan(chip).restore_all(edit chip, prefix) })
  }

  var model = copy start
  expected = restore_each(edit model, prefix)
  if expected is :no_room(span, left) {
    // The message is about the flash as it stays, without the copies that would have come first.
    free = with Flash = copy start { scan(chip).free() }
    expect refusal == :no_room(span + free - left, free)
  } else {
    expect refusal == expected
  }

  model = FakeFlash { ..start, cut }
  if expected is none { _ = restore_each(edit model, prefix) }
  expect device.areas == model.areas
}

test "restore --prefix does what plain restores would, cut or not, or else nothing" (seed: u64) {
  var rng = random.new(seed)
  for _ in 0..10 {
    start = random_flash(edit rng)
    for prefix in sample_names {
      check_restore(start, prefix, none)
      check_restore(start, prefix, Cut { after: rng.below(8), tear: Tear.all[rng.below(6)] })
    }
  }
}

fn check_deletion(start: FakeFlash, prefix: Str) {
  var device = copy start, chip = Chip(geometry)
  refusal = with Flash = edit device {
    refusal_of(() => { _ = scan(chip).delete_all(edit chip, prefix) })
  }

  var model = copy start
  before = listing(start)
  expected = with Flash = edit model {
    refusal_of(() => {
      scan(chip).fail_if_damaged()
      while scan(chip).entries.first_where(row => row.is_live() and row.name.starts_with(prefix))
          is some(row) {
        _ = scan(chip).delete(edit chip, row.name)
      }
    })
  }

  others = before.filter(row => not row.name.starts_with(prefix))
  if expected is none and model.areas == start.areas {
    expect refusal == :no_live_match
  } else if listing(model).filter(row => not row.name.starts_with(prefix)) != others {
    expect refusal == :duplicates_block_change
  } else {
    expect refusal == expected
  }

  expect device.areas == if refusal is none { model.areas } else { start.areas }
}

test "delete --prefix does what plain deletions would, unless another name would suffer" (
  seed: u64,
) {
  var rng = random.new(seed)
  for _ in 0..10 {
    start = random_flash(edit rng)
    for prefix in sample_names { check_deletion(start, prefix) }
  }
}
