import ./fake_flash { FakeFlash }
import ./layouts { deleted, flash_with, live }

const geometry = Geometry { sector_size: 100, sector_count: 5 }

// Its plan has a step in every sector: two through the spare, a direct one and two that only erase.
fn begun_squeeze() -> (FakeFlash, Plan) {
  var device = flash_with(geometry, [deleted(30), live(150), deleted(200), live(120)])
  planned = with Flash = edit device {
    plan.make(catalog.scan(Chip(geometry))) else panic("a file is deleted")
  }

  with Flash = edit device {
    expect load(Chip(geometry)) is none
    var chip = Chip(geometry)
    begin(edit chip, planned, 0x5EA1)
  }

  (device, planned)
}

test "the log gives back the plan, and how far it got" {
  (device, planned) = begun_squeeze()
  expect planned.methods() == [:through_spare, :through_spare, :direct, :erase_only, :erase_only]
  var chip = Chip(geometry)
  with Flash = take device {
    for done in 0..5 {
      expect load(Chip(geometry)) == Progress { plan: planned, done }
      if done < 2 {
        mark_staged(edit chip, planned, done)
        expect load(Chip(geometry)) == Progress { plan: planned, done, is_staged: true }
      }

      mark_done(edit chip, planned, done)
    }

    expect load(Chip(geometry)) == Progress { plan: planned, done: 5 }
    expect catalog.scan(Chip(geometry)) fails :squeeze_unfinished
    end(edit chip)
    expect load(Chip(geometry)) is none
  }
}

test "a flipped bit in the log is noticed, unless it's the one that comes next" {
  var device = begun_squeeze().0
  for at in 0..geometry.size_of(:log) {
    for bit in 0..8 {
      if at == status_at(geometry, 0) and bit == 0 { continue }
      device.areas[Int(flash.Area.log)][at] ^= u8(1 << bit)
      with Flash = edit device { expect load(Chip(geometry)) fails :damaged_log }
      device.areas[Int(flash.Area.log)][at] ^= u8(1 << bit)
    }
  }
}

test "a flipped bit in the room after the last step is ignored" {
  var device = flash_with(geometry, [live(100), deleted(30), live(150)]), chip = Chip(geometry)
  planned = with Flash = edit device { plan.make(catalog.scan(chip)) else panic("there's a gap") }
  with Flash = edit device { begin(edit chip, planned, 0x5EA1) }
  device.areas[Int(flash.Area.log)][each(32..40)] ^= u8(1 << each(0..8))
  with Flash = edit device { expect load(chip) == Progress { plan: planned } }
}
