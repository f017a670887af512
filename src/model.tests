const small = Geometry { sector_size: 64, sector_count: 2 }

test "a cut program misses the bits of the noise, and a cut erase leaves the noise" {
  var chip = Chip { ..Chip(small), cut: Cut { after: 1, noise: [0x0F, 0xF0] } }
  with Flash = edit chip {
    Flash.program(:files, 63, [0, 0, 0, 0])
    expect Flash.program(:spare, 1, [0x11, 0x11, 0x11]) fails :power_lost
    expect Flash.read(:spare, 0, 5) == [0xFF, 0x1F, 0xF1, 0x11, 0xFF]
    expect Flash.erase(:sector(1)) fails :power_lost
    expect Flash.read(:files, 63, 4) == [0, 0x0F, 0xF0, 0xFF]
  }

  expect chip.lowest_erased == 1
}
