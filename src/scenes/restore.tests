// `restore`: the plain one, a rollback with `--replace`, and the doubts that refuse every kind.
import crc
import server/scenarios { CommandResult, read_file_bytes, run_command, write_file }
import ../main { expect_no_change, output_of, prepare, with_image, with_machine }
import ./answers {
  damage_at, deleted_lines, may_be_last, newer_is_damaged, old_version, power_failure, refusal,
}
import ./cells {
  cells, damage_contents, damage_header, damage_name, flip_bits, marks_size, place_of,
  set_mark_count,
}
import ./samples { copy_file, with_deleted_file, with_secrets, with_two_versions }

test "delete and restore" with scenarios {
  with_image(() => {
    copy_file("a", 100)
    expect output_of("f delete a") == "Deleted a. It can be restored until the next squeeze.\n"
    copy_file("a", 20)
    expect output_of("f list") == """
      #  state    sector  address  size  name
      1  deleted       0        0    82  a
      2  live          1      100     2  a
      800 bytes: 20 live, 100 recoverable, 680 free

      """
    expect output_of("f get a --number 1") == "a".repeat(82)
    expect run_command("f restore a") == refusal("a live file already has that name")
    expect run_command("f restore b") == refusal("no deleted file has that name")
    _ = output_of("f delete a")
    expect run_command("f restore a -n 3")
      == refusal("the listing has no file with that name and number")
    expect output_of("f restore a -n 1") == "Restored a.\n"
    expect output_of("f get a") == "a".repeat(82)
  })
}

test "restore --replace swaps the versions, and is a plain restore with no live one"
    with scenarios {
  with_two_versions(() => {
    expect output_of("f restore a --replace") == "Restored a.\n" + old_version(3)
    expect output_of("f get a") == "a".repeat(112)
    expect output_of("f restore a --replace") == "Restored a.\n" + old_version(1)
    expect output_of("f get a") == "aa"
    _ = output_of("f delete a")
    damage_contents(3)
    expect run_command("f restore a --replace") == may_be_last("a")
    expect output_of("f restore a --replace -n 3") == "Restored a.\n"
  })
}

test "restore --replace refuses all but a sound, deleted version" with scenarios {
  with_two_versions(() => {
    expect_no_change("f restore b --replace", refusal("no deleted file has that name"))
    expect_no_change(
      "f restore a --replace -n 3",
      refusal("that number is the live file's. Pick a deleted one"),
    )
    expect_no_change(
      "f restore a --replace -n {each(0, 2, 4)}",
      refusal("the listing has no file with that name and number"),
    )

    _ = output_of("f delete b")
    damage_contents(2)
    expect_no_change("f restore a --replace", newer_is_damaged)

    damage_contents(1)
    expect_no_change(
      "f restore a --replace -n 1",
      refusal("that file is damaged: its checksum is wrong"),
    )

    damage_header(3)
    expect_no_change("f restore a --replace", damage_at(place_of(3).start))
  })
}

test "a swap needs no room until a file's 15th restore" with scenarios {
  is_full = each(false, true)
  with_two_versions(() => {
    if is_full { copy_file("c", 500) }
    for _ in 0..28 { _ = output_of("f restore a --replace") }
    if is_full {
      expect_no_change(
        "f restore a --replace",
        refusal("no room: that needs 130 bytes, and the flash has 0 bytes free"),
      )
    } else {
      expect output_of("f restore a --replace") == "Restored a.\n" + old_version(3)
      expect output_of("f get a") == output_of("f salvage {place_of(4).start}")
    }
  })
}

test "a rollback on a full flash can be tried again after a cut, even at the last restore"
    with scenarios {
  with_two_versions(() => {
    copy_file("c", 500)
    for _ in 0..26 { _ = output_of("f restore a --replace") }
    set_mark_count(1, 30)  // This is the 14th restore's mark, without the one that follows it.
    expect output_of("f get a") == "aa"
    expect output_of("f restore a --replace") == "Restored a.\n" + old_version(3)
    expect output_of("f get a") == "a".repeat(112)
  })
}

test "a cut restore leaves one live version" with scenarios {
  (cut_after, contents) = each((0, "aa"), (1, "a".repeat(112)))
  with_two_versions(() => {
    expect run_command("f restore a --replace --cut-after {cut_after}") == power_failure
    expect output_of("f get a") == contents
    _ = output_of("f verify")
    _ = output_of("f delete a")
    expect run_command("f restore a -n 3 --cut-after 0") == power_failure
  })
}

test "a damaged name doesn't make a restore pass off an old version" with scenarios {
  with_deleted_file(() => {
    copy_file("a", 20)
    _ = output_of("f delete a")
    damage_name(3, from: 'a', to: 'c')
    expect_no_change("f restore a", newer_is_damaged)
    expect output_of("f restore a -n 1") == "Restored a.\n"
  })
}

const rollback = ["copy r1 cfg", "copy r2 cfg --replace", "restore cfg --replace"]

test "a restore doesn't bring back the version that was rolled back" with scenarios {
  with_secrets(() => {
    prepare(rollback)
    _ = output_of("f delete cfg")
    expect_no_change("f restore cfg {each("", "--replace", "--prefix")}", may_be_last("cfg"))
    _ = output_of("f restore cfg -n 1")
    expect output_of("f get cfg") == "secret 1\n"
  })
}

test "a restore that's in doubt is refused for the whole prefix, and for a rollback"
    with scenarios {
  with_secrets(() => {
    prepare(["copy r4 c1"])
    prepare(rollback)
    _ = output_of("f delete c --prefix")
    expect_no_change("f restore c --prefix", may_be_last("cfg"))
    expect run_command("f", input: "restore cfg -n 2\nget cfg\ncopy r3 cfg --replace\n")
      == CommandResult {
        stdout: "Restored cfg.\nsecret 1\nCopied cfg, 9 bytes.\n" + old_version(2),
      }

    expect_no_change("f restore cfg --replace", may_be_last("cfg"))
    expect output_of("f restore c --prefix") == "Restored c1.\n"
    expect output_of("f get cfg") == "secret 3\n"
    expect_no_change("f restore cfg", refusal("a live file already has that name"))
  })
}

test "an earlier version that's live, the same or never restored raises no doubt" with scenarios {
  with_secrets(() => {
    prepare(["copy r1 cfg", "copy r2 cfg --replace", "copy r3 cfg --replace"])
    for number in [3, 2] {
      expect output_of("f restore cfg --replace") == "Restored cfg.\n" + old_version(number)
    }

    expect output_of("f get cfg") == "secret 3\n"
    prepare(["copy r4 a", "delete a", "restore a", "delete a", "copy r4 a", "delete a"])
    expect output_of("f restore a") == "Restored a.\n"
    expect output_of("f list").contains("\n5  live ")
  })
}

test "damage that may hide a newer version is reported before the doubt" with scenarios {
  with_secrets(() => {
    prepare(rollback)
    prepare(["copy r3 cfh", "delete cf --prefix"])
    damage_contents(3)
    expect_no_change("f restore cfg {each("", "--prefix")}", newer_is_damaged)
  })
}

test "versions differ even if they share a checksum, or damage makes them alike" with scenarios {
  is_damaged = each(false, true)
  with_secrets(() => {
    // Contents of one size that end with their own CRC-32 all have the same checksum.
    for name in ["r1", "r2"] {
      var contents = read_file_bytes(name) else panic("there's no such file")
      if not is_damaged { contents.put_le32(crc.crc32(0, contents)) }
      write_file(name, contents)
    }

    prepare(rollback)
    _ = output_of("f delete cfg")
    (first, second) = (place_of(1), place_of(2))
    if is_damaged {
      flip_bits(first.contents + "secret ".size, '1' ^ '2')
    } else {
      expect cells(first.start + marks_size, first.name)
        == cells(second.start + marks_size, second.name)
    }

    expect_no_change("f restore cfg", may_be_last("cfg"))
  })
}

test "a file's 15th restore appends a copy, at the console" with scenarios {
  with_machine(() => {
    write_file("b", "bbbbbbbbbbb\n")
    rounds = "delete b\nrestore b\n".repeat(15)
    script = "format --sector-size 64 --sectors 2\ncopy b\n{rounds}list\nget b\n"
    opening = """
      Formatted 2 sectors of 64 bytes, with a spare sector and a progress area of 38 bytes.
      Copied b, 12 bytes.

      """
    ending = """
      #  state    sector  address  size  name
      1  deleted       0        0    12  b
      2  live          0       30    12  b
      128 bytes: 30 live, 30 recoverable, 68 free
      bbbbbbbbbbb

      """
    expect run_command("f", input: script) == CommandResult {
      stdout: opening + (deleted_lines(["b"]) + "Restored b.\n").repeat(15) + ending,
    }
  })
}
