// `format`, and `copy` with and without `--squeeze`.
import server/scenarios { CommandResult, read_file, read_file_bytes, run_command, write_file }
import ../main { expect_misuse, expect_no_change, output_of, with_image, with_machine }
import ./answers { damage_at, old_version, power_failure, refusal, squeeze_unfinished }
import ./cells { damage_name, flip_bits, flip_last_free_bit, last_sector, place_of }
import ./samples { copy_file, with_deleted_file, with_gaps }

test "format never replaces a file" with scenarios {
  with_image(() => {
    expect_no_change("f format --sectors 1", refusal("\"f\": it already exists"))
  })
}

test "format refuses a geometry that's out of range" with scenarios {
  options = each(
    "--sector-size 63",
    "--sector-size 17M",
    "--sector-size big",
    "--sectors 0",
    "--sectors 65537",
    "--sector-size 16M --sectors 129",
  )
  with_image(() => {
    expect run_command("g format {options}").exit_code == 2
    expect read_file_bytes("g") is none
  })
}

test "copy, list and get" with scenarios {
  with_image(() => {
    write_file("r1.cfg", "hostname r1\n")
    expect output_of("f copy ./r1.cfg") == "Copied r1.cfg, 12 bytes.\n"
    copy_file("a", 200)
    expect output_of("f copy r1.cfg backup") == "Copied backup, 12 bytes.\n"
    expect output_of("f list") == """
      #  state  sector  address  size  name
      1  live        0        0    12  r1.cfg
      2  live        0       35   182  a
      3  live        2      235    12  backup
      800 bytes: 270 live, 0 recoverable, 530 free

      """
    expect output_of("f get backup") == "hostname r1\n"
    expect output_of("f get a out") == ""
    expect read_file("out") == "a".repeat(182)
  })
}

test "a refused command leaves the image as it was" with scenarios {
  with_image(() => {
    copy_file("a", 500)
    expect_no_change("f copy a", refusal("a live file already has that name"))
    expect_no_change(
      "f copy a b",
      refusal("no room: that needs 500 bytes, and the flash has 300 bytes free"),
    )
    expect_no_change("f copy x", refusal("\"x\": no such file or folder"))
    expect_no_change("f get b", refusal("no live file has that name"))
    expect_no_change("a list", refusal("that file isn't a flash image, or its label is damaged"))
    expect_misuse("f get a ./f")
    expect_misuse("f copy a ''")
    expect_misuse("f copy folder/")
    expect_misuse("f copy a {"n".repeat(256)}")
  })
}

test "a copy that would end beside a stray bit doesn't freeze the flash" with scenarios {
  with_deleted_file(() => {
    // The copy would end 48 bytes into the free space, which is checked 100 bytes at a time.
    free_space = place_of(2).end
    flip_bits(free_space + 110, 1)
    write_file("c", "c".repeat(30))
    expect run_command("f copy c") == damage_at(free_space + 100)
    _ = output_of("f squeeze")
    _ = output_of("f copy c")
  })
}

fn no_room(needed: Int, advice: Str) -> CommandResult {
  refusal("no room: that needs {needed} bytes, and the flash has 200 bytes free{advice}")
}

// In `with_gaps`, 200 bytes are free, a squeeze recovers 150, and c takes up 100.
test "a copy with no room says what would make it fit" with scenarios {
  (span, arguments, advice) = each(
    (201, "n", ". With --squeeze it would fit"),
    (350, "n c --replace", ". With --squeeze it would fit"),
    (351, "n c --replace", ". It would only fit without the old version"),
    (450, "n c --replace --squeeze", ". It would only fit without the old version"),
    (451, "n c --replace --squeeze", ""),
    (351, "n --replace --squeeze", ""),
  )
  with_gaps(() => {
    write_file("n", "n".repeat(span - 18))
    expect_no_change("f copy {arguments}", no_room(span, advice))
  })
}

test "copy --squeeze only squeezes if it has to" with scenarios {
  with_gaps(() => {
    write_file("n", "n".repeat(182))
    expect output_of("f copy n --squeeze") == "Copied n, 182 bytes.\n"
    write_file("o", "o".repeat(132))
    expect output_of("f copy o c --replace --squeeze")
      == "Squeezed with 11 erases: 150 bytes recovered, 150 free.\nCopied c, 132 bytes.\n"
        + old_version(2)
    expect output_of("f get c") == read_file("o")
    expect output_of("f get c -n 2") == read_file("c")
  })
}

test "copy --squeeze doesn't squeeze for a copy that would be refused" with scenarios {
  with_gaps(() => {
    write_file("n", "n".repeat(200))
    expect_no_change("f copy n c --squeeze", refusal("a live file already has that name"))
    flip_last_free_bit()
    expect_no_change("f copy n --squeeze", damage_at(last_sector))
    flip_last_free_bit()
    damage_name(1, from: 'a', to: 'c')
    expect_no_change(
      "f copy n e --replace --squeeze",
      refusal("the flash is damaged: two live files share a name. Run verify"),
    )
  })
}

test "a cut counts on through the squeeze's 24 operations and the replace's 6" with scenarios {
  cut_after = each(0..=30)
  with_gaps(() => {
    write_file("n", "n".repeat(200))
    outcome = run_command("f copy n c --replace --squeeze --cut-after {cut_after}")
    expect if cut_after < 30 { outcome == power_failure } else { outcome.exit_code == 0 }
    if 2 <= cut_after < 24 {
      expect_no_change("f copy n c --replace --squeeze", squeeze_unfinished)
      _ = output_of("f squeeze")
    }

    expect output_of("f get c") == read_file(if cut_after < 28 { "c" } else { "n" })
    _ = output_of("f verify")
  })
}

test "a cut copy is listed, made again and squeezed away, at the console" with scenarios {
  with_machine(() => {
    write_file("a", "a".repeat(61) + "\n")
    expect run_command("f", input: """
      format --sector-size 64 --sectors 4
      copy a --cut-after 3
      """)
      == CommandResult {
        ..power_failure,
        stdout: """
          Formatted 4 sectors of 64 bytes, with a spare sector and a progress area of 56 bytes.

          """,
      }

    expect run_command("f", input: """
      copy a
      list
      squeeze
      get a
      get a ../out
      verify
      """)
      == CommandResult {
        ..refusal("the console only reaches files in the working folder or below it"),
        exit_code: 2,
        stdout: """
          Copied a, 62 bytes.
          #  state       sector  address  size  name
          1  incomplete       0        0    62
          2  live             1       80    62  a
          256 bytes: 80 live, 80 recoverable, 96 free
          Squeezed with 5 erases: 80 bytes recovered, 176 free.
          {"a".repeat(61)}

          """,
      }
  })
}
