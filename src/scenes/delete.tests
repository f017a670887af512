// `delete`, by a name or a number.
import random
import server/scenarios { run_command }
import ../main { expect_misuse, expect_no_change, output_of, prepare, with_image }
import ./answers { damage_at, deleted_lines, refusal }
import ./cells {
  cell_count, cells, damage_contents, damage_header, damage_name, deleted_mark, flip_bits,
  flip_mark, place_of,
}
import ./samples { copy_file, with_cut_replace, with_example, with_gaps, with_secrets }

test "after a cut replace, deleting the live version doesn't bring back the other" with scenarios {
  command = each("delete a", "delete -n 3")
  with_cut_replace(() => {
    if command == "delete -n 3" { damage_contents(3) }
    _ = output_of("f {command}")
    expect run_command("f get a") == refusal("no live file has that name")
    _ = output_of("f restore a -n 1")
    expect output_of("f get a") == "a".repeat(112)
  })
}

test "a file with a damaged name can be deleted by its number" with scenarios {
  with_example(() => {
    damage_name(2, from: 'o', to: 'o' | 0x80)
    expect run_command("f verify") == refusal("these files are damaged: \u{FFFD}ld.cfg")
    expect output_of("f delete -n 2")
      == "Deleted \u{FFFD}ld.cfg. It can be restored until the next squeeze.\n"
    expect output_of("f verify").starts_with("Checked 2 live files ")
  })
}

// A bit of the 600 bytes that the files of `with_gaps` take up.
type FileBit = Int where 0 <= it < 600 * 8

test "whichever bit flips, delete -n takes a live file that it broke, and no other" (bit: FileBit)
    with scenarios {
  with_gaps(() => {
    places = List.filled_by(5, index => place_of(index + 1))
    flip_bits(bit / 8, u8(1 << (bit % 8)))
    for number in 0..=6 {
      var expected = cells(0, cell_count)
      outcome = run_command("f delete -n {number}")
      if number is 1 | 3 | 5 and places[number - 1].name <= bit / 8 < places[number - 1].end {
        expect outcome.exit_code == 0
        expected[places[number - 1].start] ^= deleted_mark
        _ = output_of("f verify")
      } else {
        expect outcome.exit_code == 1 and outcome.stdout == ""
      }

      expect cells(0, cell_count) == expected
    }
  })
}

test "delete -n refuses a sound file, a wrong number, a name and a damaged header" with scenarios {
  with_gaps(() => {
    for number in [2, 3] { damage_contents(number) }
    expect_no_change(
      "f delete -n 1",
      refusal("that file's checksum is right. Delete it by its name"),
    )
    for number in [Int.min_value(), -1, 0, 2, 4, 6, Int.max_value()] {
      expect_no_change(
        "f delete -n {number}",
        refusal("the listing has no live file with that number"),
      )
    }

    for line in ["delete", "delete c -n 3"] {
      expect_misuse("f {line}")
      expect_misuse("f", input: line)
    }

    damage_header(5)
    expect run_command("f delete -n 3") == damage_at(place_of(5).start)
  })
}

fn also_deleted(number: Int, name: Str) -> Text {
  "File {number}, {name}, now counts as deleted too. It can be restored until the next squeeze.\n"
}

test "a deletion says that it leaves another name's pair looking like a cut replace"
    with scenarios {
  with_secrets(() => {
    prepare(["copy r1 a", "copy r2 a --replace", "copy r3 b", "copy r4 b --replace"])
    for number in [1, 3] { flip_mark(number, deleted_mark) }
    expect output_of("f delete a") == deleted_lines(["a"]) + also_deleted(3, "b")
    _ = output_of("f restore b --replace -n 3")
    expect output_of("f get b") == "secret 3\n"
  })
}

// The number and the name of each live file in the listing.
fn live_rows() -> List<(Int, Text)> {
  var rows = List<(Int, Text)>()
  for index, line in output_of("f list").lines() {
    if line.words().list() is [_, "live", _, _, _, name] { rows.push((index, name)) }
  }

  rows
}

test "whatever names and marks have flipped, a deletion names each file that it takes" (seed: u64)
    with scenarios {
  var rng = random.new(seed)
  with_image(() => {
    count = 3 + rng.below(4)
    for _ in 0..count {
      name = ["a", "c"][rng.below(2)]
      copy_file(name, 20)
      _ = output_of("f delete {name}")
    }

    // Most files come back, and a few have a flipped name or flipped contents.
    for number in 1..=count {
      if rng.below(6) > 0 { flip_mark(number, deleted_mark) }
      if rng.below(4) == 0 { flip_bits(place_of(number).name + rng.below(2), 'a' ^ 'c') }
    }

    while live_rows() is [_, ..] {
      before = live_rows()
      (number, name) = before[rng.below(before.size)]
      is_numbered = rng.below(2) == 0
      outcome = run_command(if is_numbered { "f delete -n {number}" } else { "f delete {name}" })
      after = live_rows()
      if outcome.exit_code != 0 {
        expect is_numbered and after == before
        continue
      }

      target = if is_numbered { number } else { before.filter(row => row.1 == name)[0].0 }
      others = before.filter(row => row.0 != target and not after.has(row))
      expect after.size == before.size - 1 - others.size
      expect outcome.stdout
        == deleted_lines([name]) + others.map(row => also_deleted(row.0, row.1)).join("")
    }
  })
}
