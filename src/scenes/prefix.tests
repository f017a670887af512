// `delete` and `restore` with `--prefix`.
import server/scenarios { CommandResult, run_command, write_file }
import ../main { expect_misuse, expect_no_change, output_of, with_image, with_machine }
import ./answers { damage_at, deleted_lines, newer_is_damaged, power_failure, refusal }
import ./cells {
  capacity, cell_count, cells, damage_header, damage_name, deleted_mark, flip_bits, place_of,
  restored_mark, set_mark_count,
}
import ./samples { copy_file, copy_files, with_cut_replace, with_gaps }

const no_live_match = refusal("no live file's name starts with that")

test "delete --prefix clears one bit of each live file whose name starts with those bytes"
    with scenarios {
  with_image(() => {
    copy_files(["ab2", "a", "Ab3", "ab", "cab", "ab1", "ab4"])
    _ = output_of("f delete ab4")
    var expected = cells(0, cell_count)
    for number in [1, 4, 6] { expected[place_of(number).start] ^= deleted_mark }
    expect output_of("f delete ab --prefix") == deleted_lines(["ab2", "ab", "ab1"])
    expect cells(0, cell_count) == expected
    for prefix in ["ab", "a*", "?", ".", "b", "cabs"] {
      expect_no_change("f delete '{prefix}' --prefix", no_live_match)
    }
  })
}

test "delete --prefix refuses a number, no name and a damaged header" with scenarios {
  with_gaps(() => {
    for line in [
      "--prefix",
      "'' --prefix",
      "--prefix -n 1",
      "a --prefix -n 1",
      "a --prefix --replace",
    ] {
      expect_misuse("f delete {line}")
      expect_misuse("f", input: "delete {line}")
    }

    damage_header(5)
    for prefix in ["a", "z"] {
      expect_no_change("f delete {prefix} --prefix", damage_at(place_of(5).start))
    }
  })
}

test "after a cut replace, delete --prefix marks the other version only if it takes that name"
    with scenarios {
  with_cut_replace(() => {
    before = cells(0, place_of(1).end)
    expect output_of("f delete b --prefix") == deleted_lines(["b"])
    expect cells(0, place_of(1).end) == before
    expect output_of("f delete a --prefix") == deleted_lines(["a"])
    expect output_of("f list").count(" live  ") == 0
  })
}

test "delete --prefix takes every live file that damage has given one name" with scenarios {
  with_image(() => {
    copy_files(["a", "c", "e"])
    damage_name(2, from: 'c', to: 'a')
    damage_name(3, from: 'e', to: 'a')
    expect output_of("f delete a --prefix") == deleted_lines(["a", "a", "a"])
    expect output_of("f list").count(" live  ") == 0
  })
}

test "delete --prefix doesn't make another name's two live files pass for a cut replace"
    with scenarios {
  with_cut_replace(() => {
    copy_files(["c"])
    damage_name(4, from: 'c', to: 'b')  // Now b has two live files as well.
    expect output_of("f list").count(" live  ") == 4
    expect_no_change(
      "f delete b --prefix",
      refusal("the flash is damaged: two live files share a name. Run verify"),
    )

    expect output_of("f delete a --prefix") == deleted_lines(["a", "a"])
    expect output_of("f list").count(" live  ") == 2
  })
}

fn restored_lines(names: [Str]) -> Text { names.map(name => "Restored {name}.\n").join("") }

const no_restorable_match = refusal("no name that starts with that can be restored")

test "restore --prefix takes each free name's newest file, in the listing's order" with scenarios {
  with_image(() => {
    copy_files(["a2", "a", "A3", "ba", "a1", "a4"])
    for prefix in ["a", "A", "b"] { _ = output_of("f delete {prefix} --prefix") }
    copy_files(["a2", "a4"])
    _ = output_of("f delete a2")
    wanted = [2, 5, 7].map(number => place_of(number).start)
    expect run_command("f copy source a5 --cut-after 3") == power_failure
    var expected = cells(0, cell_count)
    for start in wanted { expected[start] ^= restored_mark }
    expect output_of("f restore a --prefix") == restored_lines(["a", "a1", "a2"])
    expect cells(0, cell_count) == expected
    for prefix in ["a", "a4", "a5", "*", "bar"] {
      expect_no_change("f restore '{prefix}' --prefix", no_restorable_match)
    }
  })
}

test "restore --prefix refuses a number, --replace, no name and a damaged header" with scenarios {
  with_gaps(() => {
    for line in ["--prefix", "'' --prefix", "b --prefix -n 2", "b --prefix --replace"] {
      expect_misuse("f restore {line}")
      expect_misuse("f", input: "restore {line}")
    }

    damage_header(5)
    for prefix in ["b", "z"] {
      expect_no_change("f restore {prefix} --prefix", damage_at(place_of(5).start))
    }
  })
}

test "restore --prefix skips the other version of a cut replace" with scenarios {
  with_cut_replace(() => expect_no_change("f restore a --prefix", no_restorable_match))
}

// Four deleted files. The marks of a22 and a4 have run out.
fn with_worn_files(scene: fn()) {
  with_image(() => {
    copy_files(["a1", "a22", "a33", "a4"])
    _ = output_of("f delete a --prefix")
    for number in [2, 4] { set_mark_count(number, 31) }
    scene()
  })
}

test "a restore --prefix that's refused at a later file changes nothing" with scenarios {
  with_worn_files(() => {
    copy_file("b", 67)

    // The copy of a4 would follow that of a22, and only it would end near the stray bit.
    second_copy = place_of(5).end + place_of(2).end - place_of(2).start
    (address, outcome) = each(
      (place_of(2).end - 1, refusal("that file is damaged: its checksum is wrong")),
      (place_of(3).end - 1, newer_is_damaged),
      (second_copy + 72, damage_at(second_copy)),
    )
    flip_bits(address, 1)
    expect_no_change("f restore a --prefix", outcome)
    expect output_of("f restore a1 --prefix") == restored_lines(["a1"])
  })
}

test "restore --prefix needs room for all of its copies" with scenarios {
  free = each(43, 44)
  with_worn_files(() => {
    copy_file("b", capacity - place_of(4).end - free)
    if free == 43 {
      expect_no_change(
        "f restore a --prefix",
        refusal("no room: that needs 44 bytes, and the flash has 43 bytes free"),
      )
    } else {
      expect output_of("f restore a --prefix") == restored_lines(["a1", "a22", "a33", "a4"])
      _ = output_of("f verify")
    }
  })
}

// A mark is one operation, and a copy is five. A cut in the last of those still sets its mark.
test "a cut counts on through all the files of a restore --prefix" with scenarios {
  cut_after = each(0..=12)
  with_worn_files(() => {
    outcome = run_command("f restore a --prefix --cut-after {cut_after}")
    expect if cut_after < 12 { outcome == power_failure } else { outcome.exit_code == 0 }
    for (name, operation) in [("a1", 0), ("a22", 5), ("a33", 6), ("a4", 11)] {
      expect run_command("f get {name}")
        == if cut_after < operation {
          refusal("no live file has that name")
        } else {
          CommandResult { stdout: name }
        }
    }

    _ = output_of("f verify")
  })
}

test "crash files are deleted and restored by a prefix at the console" with scenarios {
  with_machine(() => {
    write_file("a", "trap 1\n")
    write_file("b", "trap 22\n")
    write_file("cfg", "hostname edge-1\n")
    expect run_command("f", input: """
      format --sector-size 128 --sectors 8
      copy a crash_2
      copy cfg
      copy b crash_1
      copy a Crash_3
      copy a old_crash
      copy a crash
      delete crash --prefix
      list
      """)
      == CommandResult {
        stdout: """
          Formatted 8 sectors of 128 bytes, with a spare sector and a progress area of 92 bytes.
          Copied crash_2, 7 bytes.
          Copied cfg, 16 bytes.
          Copied crash_1, 8 bytes.
          Copied Crash_3, 7 bytes.
          Copied old_crash, 7 bytes.
          Copied crash, 7 bytes.
          Deleted crash_2. It can be restored until the next squeeze.
          Deleted crash_1. It can be restored until the next squeeze.
          Deleted crash. It can be restored until the next squeeze.
          #  state    sector  address  size  name
          1  deleted       0        0     7  crash_2
          2  live          0       31    16  cfg
          3  deleted       0       67     8  crash_1
          4  live          0       99     7  Crash_3
          5  live          1      130     7  old_crash
          6  deleted       1      163     7  crash
          1,024 bytes: 100 live, 92 recoverable, 832 free

          """,
      }

    expect_no_change("f delete crash --prefix", no_live_match)
    expect run_command("f", input: """
      copy b crash_2
      delete crash_2
      copy cfg crash
      restore cr --prefix
      get crash_2
      list
      """)
      == CommandResult {
        stdout: """
          Copied crash_2, 8 bytes.
          Deleted crash_2. It can be restored until the next squeeze.
          Copied crash, 16 bytes.
          Restored crash_1.
          Restored crash_2.
          trap 22
          #  state    sector  address  size  name
          1  deleted       0        0     7  crash_2
          2  live          0       31    16  cfg
          3  live          0       67     8  crash_1
          4  live          0       99     7  Crash_3
          5  live          1      130     7  old_crash
          6  deleted       1      163     7  crash
          7  live          1      192     8  crash_2
          8  live          1      224    16  crash
          1,024 bytes: 202 live, 60 recoverable, 762 free

          """,
      }

    expect_no_change("f restore crash --prefix", no_restorable_match)
    expect_no_change("f restore crash --prefix --replace", CommandResult {
      ..refusal("restore --prefix takes neither -n nor --replace"),
      exit_code: 2,
    })

    expect_no_change("f delete 'crash*' --prefix", no_live_match)
    expect run_command("f", input: "delete c --prefix\nrestore crash --prefix --cut-after 1\n")
      == CommandResult {
        ..power_failure,
        stdout: deleted_lines(["cfg", "crash_1", "crash_2", "crash"]),
      }

    expect run_command("f", input: """
      get crash_1
      restore cfg --prefix
      restore crash
      get crash
      delete crash_
      """)
      == CommandResult {
        ..refusal("no live file has that name"),
        stdout: "trap 22\nRestored cfg.\nRestored crash.\nhostname edge-1\n",
      }
  })
}
