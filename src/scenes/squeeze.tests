// `preview` and `squeeze`.
import server/scenarios { CommandResult, read_file, run_command, write_file }
import ../main { expect_no_change, output_of, prepare, with_image, with_machine }
import ./answers { damage_at, damaged_log, power_failure, refusal, squeeze_unfinished }
import ./cells {
  damage_header, damage_plan, deleted_mark, done_bit, flip_first_status, flip_mark, log_start,
  place_of, set_cells, staged_bit,
}
import ./samples { copy_file, expect_gaps_closed, with_cut_replace, with_gaps, with_secrets }

const preview_of_gaps = """
  A squeeze will recover 150 bytes.
    sector 0     untouched
    sectors 1-2  rewritten through the spare
    sectors 3-4  rewritten directly
    sector 5     erased and freed
    sectors 6-7  already free
  It needs 9 erases: 5 of sectors, 2 of the spare and 2 in the progress area.

  """

test "a preview changes nothing" with scenarios {
  with_gaps(() => {
    expect_no_change("f preview", CommandResult { stdout: preview_of_gaps })
  })
}

test "a squeeze does what the preview said, and deleted files are then gone" with scenarios {
  with_gaps(() => {
    expect output_of("f squeeze") == "Squeezed with 9 erases: 150 bytes recovered, 350 free.\n"
    expect_gaps_closed()
    expect run_command("f restore b") == refusal("no deleted file has that name")
    expect output_of("f {each("preview", "squeeze")}") == "There's nothing to squeeze.\n"
    copy_file("g", 350)
  })
}

test "a squeeze recovers the space of a copy that lost power" with scenarios {
  with_image(() => {
    write_file("a", "a".repeat(82))
    expect run_command("f copy a --cut-after 0") == power_failure
    expect run_command("f copy a --cut-after 3") == power_failure
    _ = output_of("f copy a")
    expect output_of("f list") == """
      #  state       sector  address  size  name
      1  incomplete       0        0     0
      2  incomplete       0       17    82
      3  live             1      117    82  a
      800 bytes: 100 live, 117 recoverable, 583 free

      """
    expect output_of("f squeeze") == "Squeezed with 5 erases: 117 bytes recovered, 700 free.\n"
    expect output_of("f get a") == read_file("a")
  })
}

test "a squeeze resumes from a cut in each of its 24 operations" with scenarios {
  with_gaps(() => {
    expect run_command("f squeeze --cut-after {each(0..24)}") == power_failure
    expect output_of("f squeeze --cut-after 24").ends_with(": 150 bytes recovered, 350 free.\n")
    expect_gaps_closed()
  })
}

test "until an interrupted squeeze is finished, commands that need the listing refuse"
    with scenarios {
  with_gaps(() => {
    expect run_command("f squeeze --cut-after 12") == power_failure
    for command in [
      "list",
      "get a",
      "verify",
      "copy b",
      "delete a",
      "delete -n 1",
      "delete a --prefix",
      "restore b",
      "restore b --prefix",
      "copy a --replace",
      "restore a --replace",
    ] {
      expect_no_change("f {command}", squeeze_unfinished)
    }

    expect output_of("f preview") == """
      A squeeze was interrupted with 1 of its 5 sectors done. Finishing it will recover 150 bytes.
        sector 0     untouched
        sectors 1-2  rewritten through the spare
        sectors 3-4  rewritten directly
        sector 5     erased and freed
        sectors 6-7  already free
      It needs 5 erases: 4 of sectors, 0 of the spare and 1 in the progress area.

      """
    expect output_of("f squeeze")
      == "Finished the interrupted squeeze with 5 erases: 150 bytes recovered, 350 free.\n"
  })
}

test "after a cut replace, a squeeze recovers the other version, wherever it's cut" with scenarios {
  with_cut_replace(() => {
    _ = output_of("f delete b")
    expect run_command("f squeeze --cut-after {each(0..12)}") == power_failure
    expect output_of("f squeeze").ends_with(": 280 bytes recovered, 780 free.\n")
    expect output_of("f get a") == "aa"
  })
}

test "a squeeze that an earlier release began can be finished" with scenarios {
  // That release's plan for this image, with the first sector in the output checksum's place.
  plan: List<u32> = [0x78A2EB3D, 1, 600, 450, 100, 50, 230, 50, 450, 150, 550, 50, 600, 0]
  with_gaps(() => {
    expect run_command("f squeeze --cut-after {each(2..24)}") == power_failure
    for index, word in plan { set_cells(log_start() + 4 * index, word.le_bytes()) }
    expect output_of("f squeeze").ends_with(": 150 bytes recovered, 350 free.\n")
    expect_gaps_closed()
  })
}

test "a squeeze isn't resumed past damage that came while the power was off" with scenarios {
  is_in_log = each(true, false)
  with_gaps(() => {
    expect run_command("f squeeze --cut-after 3") == power_failure
    if is_in_log { damage_plan() } else { damage_header(3) }
    outcome = if is_in_log { damaged_log } else { damage_at(place_of(3).start) }
    expect_no_change("f squeeze", outcome)
  })
}

const squeeze_warning = refusal(
  "the flash was damaged during the squeeze, and files may be lost. "
    + "Even if verify passes, check your files yourself"
)

test "a squeeze that damage led astray doesn't report success" with scenarios {
  with_gaps(() => {
    expect run_command("f squeeze --cut-after 3") == power_failure
    flip_first_status(staged_bit)  // It now says that the spare is filled.
    expect run_command("f squeeze") == squeeze_warning
    expect run_command("f verify").exit_code == 1
  })
}

type Flip = staged | mark | done

test "a flipped status or mark doesn't cost a file of the same size without a word" with scenarios {
  (script, flip) = each(
    ("copy r1 cfg; copy r2 cfg --replace; squeeze; copy r3 cfg --replace", Flip.staged),
    ("copy r1; copy r2; copy r3; copy r4; delete r2", Flip.mark),
    ("copy b1; copy b2; copy b3; delete b1", Flip.done),
  )
  with_secrets(() => {
    prepare(script.split(';').list())
    expect run_command("f squeeze --cut-after 2") == power_failure
    match flip {
      :staged => flip_first_status(staged_bit)
      :mark => flip_mark(2, deleted_mark)
      :done => flip_first_status(done_bit)
    }

    expect run_command("f squeeze") == squeeze_warning
    _ = output_of("f list")
  })
}

test "a cut in erasing the flag doesn't swallow the squeeze's warning" with scenarios {
  with_secrets(() => {
    prepare(["copy r1", "copy r2", "copy r3", "copy r4", "delete r2"])
    expect run_command("f squeeze --cut-after 2") == power_failure
    flip_mark(2, deleted_mark)
    expect run_command("f squeeze --cut-after 6") == squeeze_warning
    expect output_of("f squeeze") == "There's nothing to squeeze.\n"
  })
}

test "previews before, during and after a cut squeeze, at the console" with scenarios {
  with_machine(() => {
    for (name, size) in [("a", 62), ("b", 12), ("c", 52), ("d", 82), ("e", 72)] {
      write_file(name, name.repeat(size - 1) + "\n")
    }

    expect run_command("f", input: """
      format --sector-size 64 --sectors 8
      copy a
      copy b
      copy c
      copy d
      copy e
      delete b
      delete d
      preview
      squeeze --cut-after 9
      """)
      == CommandResult {
        ..power_failure,
        stdout: """
          Formatted 8 sectors of 64 bytes, with a spare sector and a progress area of 92 bytes.
          Copied a, 62 bytes.
          Copied b, 12 bytes.
          Copied c, 52 bytes.
          Copied d, 82 bytes.
          Copied e, 72 bytes.
          Deleted b. It can be restored until the next squeeze.
          Deleted d. It can be restored until the next squeeze.
          A squeeze will recover 130 bytes.
            sector 0     untouched
            sectors 1-2  rewritten through the spare
            sector 3     rewritten directly
            sectors 4-5  erased and freed
            sectors 6-7  already free
          It needs 9 erases: 5 of sectors, 2 of the spare and 2 in the progress area.

          """,
      }

    expect_no_change("f restore b", squeeze_unfinished)
    expect run_command("f", input: """
      preview
      squeeze
      list
      get c
      verify
      preview
      squeeze
      restore b
      """)
      == CommandResult {
        ..refusal("no deleted file has that name"),
        stdout: """
          A squeeze was interrupted with 1 of its 5 sectors done. Finishing it will recover 130 bytes.
            sector 0     untouched
            sectors 1-2  rewritten through the spare
            sector 3     rewritten directly
            sectors 4-5  erased and freed
            sectors 6-7  already free
          It needs 6 erases: 4 of sectors, 1 of the spare and 1 in the progress area.
          Finished the interrupted squeeze with 6 erases: 130 bytes recovered, 272 free.
          #  state  sector  address  size  name
          1  live        0        0    62  a
          2  live        1       80    52  c
          3  live        2      150    72  e
          512 bytes: 240 live, 0 recoverable, 272 free
          {"c".repeat(51)}
          Checked 3 live files and the free space. Nothing is damaged.
          There's nothing to squeeze.
          There's nothing to squeeze.

          """,
      }
  })
}
