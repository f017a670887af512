// `salvage`.
import server/scenarios { CommandResult, read_file, run_command, write_file }
import ../main { expect_misuse, expect_no_change, output_of, prepare, with_image, without_change }
import ./answers { damaged_log, power_failure, refusal }
import ./cells {
  capacity, cell_count, cells, damage_contents, damage_header, damage_plan, fill_cells, flip_mark,
  live_mark, marks_size, place_of,
}
import ./samples { copy_file, numbered_lines, with_deleted_file, with_example, with_gaps }

test "a whole file can be salvaged when a squeeze can't go on" with scenarios {
  with_example(() => {
    _ = output_of("f delete old.cfg")
    expect run_command("f squeeze --cut-after 12") == power_failure
    damage_plan()
    expect run_command("f squeeze").exit_code == 1
    expect output_of("f salvage 0") == read_file("boot.bin")
  })
}

test "a whole file can be salvaged from beyond a damaged header" with scenarios {
  with_example(() => {
    damage_header(2)
    expect output_of("f salvage") == """
      address  state    size  name
            0  live    8,893  boot.bin
       10,834  live   13,893  ios.bin
      Found 2 whole files.

      """
    expect output_of("f salvage 10,834") == read_file("ios.bin")
    expect output_of("f salvage 10834 out") == ""
    expect read_file("out") == read_file("ios.bin")
  })
}

// A run of one byte, anywhere in the sectors, the spare, the log and the flag of `with_image`.
data Smear { at: Cell, size: SmearSize, byte: u8 }

type Cell = Int where 0 <= it < cell_count

type SmearSize = Int where 0 <= it <= 120

type Operations = Int where 0 <= it <= 24

test "whatever else is damaged, a file that's still in one piece can be had" (
  cut_after: Operations,
  smear: Smear,
) with scenarios {
  with_gaps(() => {
    // Each file's name, and all of its bytes but the marks.
    files = [("a", 1), ("b", 2), ("c", 3), ("d", 4), ("e", 5)].map(((name, number)) => {
      place = place_of(number)
      (name, cells(place.start + marks_size, place.end))
    })

    _ = run_command("f squeeze --cut-after {cut_after}")
    fill_cells(smear.at, min(smear.at + smear.size, cell_count), smear.byte)
    without_change(() => {
      sectors = cells(0, capacity)
      var count = 0
      for (name, bytes) in files {
        for at in 0..capacity - marks_size {
          if not sectors[at + marks_size..].starts_with(bytes) { continue }
          expect output_of("f salvage {at}") == read_file(name)
          count += 1
        }
      }

      expect output_of("f salvage").contains("\nFound {count} whole file")
    })
  })
}

const no_whole_file = refusal("salvage finds no whole file at that address")

test "salvage refuses an address that isn't in its table, and leaves OUT alone" with scenarios {
  with_deleted_file(() => {
    damage_contents(2)
    write_file("out", "kept")

    // File 2 starts at 130, and the free space at 280.
    for address in [
      "1", "130", "280", "799", "800", "-1", "4,294,967,296", "99999999999999999999",
    ] {
      expect_no_change("f salvage {address} out", no_whole_file)
    }

    for address in ["a", "''", ",", "0,", "0,0", "0x0", "0.0", "99999999999999999999a"] {
      expect_misuse("f salvage {address} out")
    }

    expect_misuse("f salvage 0 ./f")
    expect_misuse("f", input: "salvage 0 ../out")
    expect read_file("out") == "kept"
    _ = output_of("f salvage 0 out")
    expect read_file("out") == read_file("a")
  })
}

test "salvage works at the console, before a squeeze and partway through one" with scenarios {
  with_image(sector_size: 256, sectors: 8, () => {
    write_file("boot", "boot loader\n")
    write_file("old", "hostname old\n".repeat(6))
    write_file("ios", numbered_lines(300))
    write_file("cfg", "hostname edge-1\n")
    prepare(["copy boot", "copy old", "copy ios", "copy cfg", "delete old"])
    before_squeeze = """
      address  state     size  name
            0  live        12  boot
           33  deleted     78  old
          131  live     1,092  ios
        1,243  live        16  cfg
      Found 4 whole files.

      """
    expect run_command("f", input: "salvage\nsalvage 33\n")
      == CommandResult { stdout: before_squeeze + "hostname old\n".repeat(6) }

    expect run_command("f squeeze --cut-after 9") == power_failure
    expect run_command("f", input: "salvage\nsalvage 0\nsalvage 1,243\n") == CommandResult {
      stdout: """
        address  state  size  name
              0  live     12  boot
          1,243  live     16  cfg
        Found 2 whole files.
        boot loader
        hostname edge-1

        """,
    }

    expect run_command("f salvage 131") == no_whole_file
  })
}

test "salvage finds a file with damaged marks among junk" with scenarios {
  with_image(() => {
    label = concat(["SQZFLSH1", [64, 0, 0, 0, 1, 0, 0, 0], "p /#", [0; 12]])
    file = concat(["????", [3, 14, 0, 0, 0, '1', 0x16], "HGak*Jcfghostname r116\n"])
    write_file("bad", concat([label, "junk.", file, ".".repeat(114), [0; 4]]))
    expect run_command("bad squeeze") == damaged_log
    expect run_command("bad", input: "salvage\nsalvage 5\n") == CommandResult {
      stdout: """
        address  state    size  name
              5  unknown    14  cfg
        Found 1 whole file.
        hostname r116

        """,
    }
  })
}

test "salvage prints an empty table, and names a copy that only lacks its mark" with scenarios {
  with_image(() => {
    outcome = run_command("f", input: "salvage\nsalvage boot\n")
    expect outcome.stdout == "address  state  size  name\nFound 0 whole files.\n"
    expect outcome.exit_code == 2
    copy_file("a", 20)
    flip_mark(1, live_mark)
    expect output_of("f salvage") == """
      address  state       size  name
            0  incomplete     2  a
      Found 1 whole file.

      """
    expect output_of("f salvage 0") == "aa"
  })
}
