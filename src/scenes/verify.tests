// The damage that `verify`, `list` and `get` report.
import server/scenarios { CommandResult, read_file, run_command }
import ../main { output_of, with_image }
import ./answers { damage_at, refusal }
import ./cells {
  capacity, cells, damage_contents, damage_header, fill_cells, flip_bits, flip_last_free_bit,
  header_size, last_sector, place_of, size_of_sectors,
}
import ./samples { copy_file, with_deleted_file, with_example, with_gaps }

test "verify finds damage in files, headers and free space" with scenarios {
  with_image(() => {
    copy_file("a", 100)
    copy_file("b", 100)
    expect output_of("f verify") == "Checked 2 live files and the free space. Nothing is damaged.\n"
    flip_last_free_bit()
    expect run_command("f verify") == damage_at(last_sector)
    damage_header(2)
    expect run_command("f verify") == damage_at(place_of(2).start)
    expect run_command("f list") == CommandResult {
      exit_code: 1,
      stdout: "#  state  sector  address  size  name\n1  live        0        0    82  a\n",
      stderr: damage_at(place_of(2).start).stderr,
    }

    damage_contents(1)
    expect run_command("f verify") == refusal("these files are damaged: a")
    expect run_command("f get a") == refusal("that file is damaged: its checksum is wrong")
  })
}

test "verify passes over a damaged file that's deleted" with scenarios {
  with_deleted_file(() => {
    damage_contents(1)
    expect output_of("f verify").starts_with("Checked 1 live file ")
  })
}

test "a wiped header doesn't hide files without a word" with scenarios {
  with_example(() => {
    _ = output_of("f copy old.cfg new.cfg")
    hidden = place_of(4).start
    ios = place_of(3).start
    fill_cells(ios, ios.round_up(size_of_sectors()), 0xFF)
    expect run_command("f list") == CommandResult {
      ..damage_at(ios),
      stdout: """
        #  state  sector  address   size  name
        1  live        0        0  8,893  boot.bin
        2  live        2    8,918  1,892  old.cfg

        """,
    }

    expect run_command("f get new.cfg") == damage_at(ios)
    expect run_command("f get new.cfg -n 4") == damage_at(ios)
    expect output_of("f get old.cfg") == read_file("old.cfg")
    expect output_of("f salvage {hidden.with_commas()}") == read_file("old.cfg")
    expect run_command("f delete new.cfg") == refusal("no live file has that name")
  })
}

type SectorCell = Int where 0 <= it < capacity

test "space is only called free, or a file absent, if nothing is left there" (
  wiped_to: SectorCell,
  stray_at: SectorCell?,
) with scenarios {
  number = each(1..=5)
  with_gaps(() => {
    from = place_of(number).start
    fill_cells(from, max(wiped_to, from + header_size), 0xFF)
    if stray_at is some(at) and at >= from + header_size { flip_bits(at, 1) }
    listing = run_command("f list")
    if cells(from, capacity).all(byte => byte == 0xFF) {
      expect listing.exit_code == 0 and listing.stdout.ends_with(" {capacity - from} free\n")
      expect run_command("f get e") == refusal("no live file has that name")
      expect run_command("f get e -n 5")
        == refusal("the listing has no file with that name and number")
    } else {
      expect CommandResult { ..listing, stdout: "" } == damage_at(from)
      expect not listing.stdout.contains("free")
      expect run_command("f get e") == damage_at(from)
      expect run_command("f get e -n 5") == damage_at(from)
    }
  })
}
