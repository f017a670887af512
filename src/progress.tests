import ./fake_flash { FakeFlash }
import ./layouts { chip_with, deleted, live }

const geometry = Geometry { sector_size: 100, sector_count: 5 }

// Its plan has a step in every sector: two through the spare, a direct one and two that only erase.
fn begun_squeeze() -> (FakeFlash, Plan) {
  var chip = chip_with(geometry, [deleted(30), live(150), deleted(200), live(120)])
  planned = with Flash = edit chip {
    plan.make(catalog.scan(Chip(geometry))) else panic("a file is deleted")
  }

  with Flash = edit chip {
    expect load(Chip(geometry)) is none
    var tracked = Chip(geometry)
    begin(edit tracked, planned, 0x5EA1)
  }

  (chip, planned)
}

test "the log gives back the plan, and how far it got" {
  (chip, planned) = begun_squeeze()
  expect planned.methods() == [:through_spare, :through_spare, :direct, :erase_only, :erase_only]
  var tracked = Chip(geometry)
  with Flash = take chip {
    for done in 0..5 {
      expect load(Chip(geometry)) == Progress { plan: planned, done }
      if done < 2 {
        mark_staged(edit tracked, planned, done)
        expect load(Chip(geometry)) == Progress { plan: planned, done, is_staged: true }
      }

      mark_done(edit tracked, planned, done)
    }

    expect load(Chip(geometry)) == Progress { plan: planned, done: 5 }
    expect catalog.scan(Chip(geometry)) fails :squeeze_unfinished
    end(edit tracked)
    expect load(Chip(geometry)) is none
  }
}

test "a flipped bit in the log is noticed, unless it's the one that comes next" {
  var chip = begun_squeeze().0
  for at in 0..geometry.size_of(:log) {
    for bit in 0..8 {
      if at == status_at(geometry, 0) and bit == 0 { continue }
      chip.areas[Int(flash.Area.log)][at] ^= u8(1 << bit)
      with Flash = edit chip { expect load(Chip(geometry)) fails :damaged_log }
      chip.areas[Int(flash.Area.log)][at] ^= u8(1 << bit)
    }
  }
}

test "a flipped bit in the room after the last step is ignored" {
  var chip = chip_with(geometry, [live(100), deleted(30), live(150)]), tracked = Chip(geometry)
  planned = with Flash = edit chip { plan.make(catalog.scan(tracked)) else panic("there's a gap") }
  with Flash = edit chip { begin(edit tracked, planned, 0x5EA1) }
  chip.areas[Int(flash.Area.log)][each(32..40)] ^= u8(1 << each(0..8))
  with Flash = edit chip { expect load(tracked) == Progress { plan: planned } }
}
