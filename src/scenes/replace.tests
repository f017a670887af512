// `copy --replace`, and how the other commands read a flash on which one was cut.
import server/scenarios { CommandResult, read_file, run_command, write_file }
import ../main { expect_no_change, output_of, with_image, with_machine, without_change }
import ./answers { damage_at, old_version, power_failure, refusal }
import ./cells {
  cells, damage_contents, damage_header, damage_name, deleted_mark, flip_mark, marks_size, place_of,
  restored_mark,
}
import ./samples { copy_file, with_cut_replace, with_deleted_file }

test "copy --replace deletes the old version, even a damaged one" with scenarios {
  is_damaged = each(false, true)
  with_deleted_file(() => {
    if is_damaged { damage_contents(2) }
    write_file("new", "new")
    expect output_of("f copy new b --replace") == "Copied b, 3 bytes.\n" + old_version(2)
    expect output_of("f copy new a --replace") == "Copied a, 3 bytes.\n"
    expect output_of("f get b") == "new"
    outgoing = place_of(2).start
    expect cells(outgoing, outgoing + marks_size) == [0xF8, 0xFF, 0xFF, 0xFF]
    _ = output_of("f verify")
  })
}

test "a sound file with the same contents is left alone, and needs no room" with scenarios {
  with_image(() => {
    copy_file("a", 300)
    copy_file("b", 200)
    damage_contents(2)
    expect output_of("f copy b --replace") == "Copied b, 182 bytes.\n" + old_version(2)
    expect run_command("f copy b --replace --cut-after 0").exit_code == 0
    write_file("c", "")
    expect run_command("f copy c b --replace --cut-after 4") == power_failure
    expect_no_change("f copy a --replace", CommandResult { stdout: "a is unchanged.\n" })
    expect_no_change("f copy c b --replace", CommandResult { stdout: "b is unchanged.\n" })
  })
}

test "a replace refuses damage that a cut would be mistaken for" with scenarios {
  with_image(() => {
    for name in ["a", "c", "d"] { copy_file(name, 100) }
    damage_name(3, from: 'd', to: 'e')
    expect_no_change(
      "f copy a e --replace",
      refusal("the live file's name is damaged, so it may be another file. Delete it first"),
    )

    damage_name(2, from: 'c', to: 'a')
    for name in ["a", "e"] {
      expect_no_change(
        "f copy a {name} --replace",
        refusal("the flash is damaged: two live files share a name. Run verify"),
      )
    }

    damage_header(2)
    expect_no_change("f copy a --replace", damage_at(place_of(2).start))
  })
}

test "a cut copy --replace leaves one live version, even if the old one is damaged" with scenarios {
  cut_after = each(0..6)
  is_damaged = each(false, true)
  with_deleted_file(() => {
    if is_damaged { damage_contents(2) }
    expect run_command("f copy a b --replace --cut-after {cut_after}") == power_failure
    expect output_of("f list").count(" live  ") == 1
    if is_damaged and cut_after < 4 {
      expect run_command("f verify") == refusal("these files are damaged: b")
    } else {
      expect output_of("f get b") == read_file(if cut_after < 4 { "b" } else { "a" })
      _ = output_of("f verify")
    }
  })
}

test "after a cut replace, each command that reads takes the later version" with scenarios {
  with_cut_replace(() => {
    without_change(() => {
      expect output_of("f list") == """
        #  state    sector  address  size  name
        1  deleted       0        0   112  a
        2  live          1      130   132  b
        3  live          2      280     2  a
        800 bytes: 170 live, 130 recoverable, 500 free

        """
      expect output_of("f salvage") == """
        address  state    size  name
              0  deleted   112  a
            130  live      132  b
            280  live        2  a
        Found 3 whole files.

        """
      expect output_of("f get a") == "aa"
      expect output_of("f get a -n 1") == "a".repeat(112)
      expect output_of("f preview").starts_with("A squeeze will recover 130 bytes.\n")
      expect output_of("f verify").starts_with("Checked 2 live files ")
    })
  })
}

test "an old version that a flipped mark brings back isn't taken for the file" with scenarios {
  with_deleted_file(() => {
    copy_file("a", 20)
    flip_mark(1, each(deleted_mark, restored_mark))
    expect output_of("f get a") == "aa"
    _ = output_of("f verify")
  })
}

const ambiguous_name =
  refusal("the flash is damaged: two live files have that name. Pick one with -n")

test "flipped marks that no cut replace could leave are reported" with scenarios {
  with_deleted_file(() => {
    copy_file("a", 30)
    _ = output_of("f delete a")
    copy_file("a", 20)
    for number in [1, 3] { flip_mark(number, deleted_mark) }
    expect run_command("f get a") == ambiguous_name
    expect run_command("f verify") == refusal("these files are damaged: a, a")
    expect output_of("f get a -n 4") == "aa"
    _ = output_of("f delete a")  // This takes file 1, and the other two then look like a replace.
    expect output_of("f get a") == "aa"
    _ = output_of("f verify")
  })
}

test "a name that flips into another's doesn't pass for a cut replace" with scenarios {
  (number, own_name, name) = each((1, "a", "c"), (2, "c", "a"))
  with_image(() => {
    for each_name in ["a", "c"] { copy_file(each_name, 100) }
    damage_name(number, from: own_name[0], to: name[0])
    expect run_command("f get {name}") == ambiguous_name
    expect run_command("f verify").exit_code == 1
    expect output_of("f squeeze") == "There's nothing to squeeze.\n"
    _ = output_of("f delete -n {number}")
    expect output_of("f get {name}") == read_file(name)
  })
}

test "a cut replace is listed and deleted, and its old version restored, at the console"
    with scenarios {
  with_machine(() => {
    for number in 1..=2 { write_file("r{number}", "secret {number}\n") }
    expect run_command("f", input: """
      format --sector-size 256 --sectors 4
      copy r1 cfg
      copy r2 cfg --replace --cut-after 4
      """)
      == CommandResult {
        ..power_failure,
        stdout: """
          Formatted 4 sectors of 256 bytes, with a spare sector and a progress area of 56 bytes.
          Copied cfg, 9 bytes.

          """,
      }

    expect run_command("f", input: """
      list
      get cfg
      delete cfg
      list
      restore cfg -n 1
      get cfg
      """)
      == CommandResult {
        stdout: """
          #  state    sector  address  size  name
          1  deleted       0        0     9  cfg
          2  live          0       29     9  cfg
          1,024 bytes: 29 live, 29 recoverable, 966 free
          secret 2
          Deleted cfg. It can be restored until the next squeeze.
          #  state    sector  address  size  name
          1  deleted       0        0     9  cfg
          2  deleted       0       29     9  cfg
          1,024 bytes: 0 live, 58 recoverable, 966 free
          Restored cfg.
          secret 1

          """,
      }
  })
}
