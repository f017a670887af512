// Kills, power cuts and disk errors on the machine that holds the image.
import server/scenarios {
  check_all_or_nothing, main_host, power_loss, read_file, read_file_bytes, run_command, write_file,
}
import ../main { output_of, with_image }
import ./answers { power_failure, squeeze_unfinished }
import ./cells { damage_contents }
import ./samples {
  copy_file, expect_gaps_closed, with_deleted_file, with_gaps, with_secrets, with_two_versions,
}

test "whatever fails on the host, a copy is whole or absent" with scenarios {
  with_image(() => {
    copy_file("a", 150)
    check_all_or_nothing("f copy a b", reads: ["f get a", "f get b"], ignored_files: ["f"])
  })
}

test "whatever fails on the host, a replace happens or doesn't" with scenarios {
  with_deleted_file(() => {
    check_all_or_nothing("f copy a b --replace", reads: ["f get b"], ignored_files: ["f"])
  })
}

test "whatever fails on the host, a deletion or a restore happens or doesn't" with scenarios {
  command = each("f delete b", "f restore a")
  with_deleted_file(() => check_all_or_nothing(command, reads: ["f list"], ignored_files: ["f"]))
}

test "whatever fails on the host, delete -n happens or doesn't" with scenarios {
  with_deleted_file(() => {
    damage_contents(2)
    check_all_or_nothing("f delete -n 2", reads: ["f list"], ignored_files: ["f"])
  })
}

test "whatever fails on the host, a rollback happens or doesn't" with scenarios {
  with_two_versions(() => {
    check_all_or_nothing("f restore a --replace", reads: ["f list"], ignored_files: ["f"])
  })
}

test "whatever fails on the host, the next squeeze finishes the job for good" with scenarios {
  with_gaps(() => {
    simulate(() => { _ = run_command("f squeeze") })
    _ = output_of("f squeeze")
    power_loss()
    expect_gaps_closed()
  })
}

// A deletion whose sync failed can still be read back. If a squeeze planned around it, and the host
// then lost it, the rest of the squeeze would meet a file that its plan has no room for. The files
// are large so that the mark shares no disk block with a later write, which would save it by luck.
test "a squeeze doesn't build on a write that never reached the host's disk" with scenarios {
  with_image(sector_size: 8192, sectors: 4, () => {
    for (name, span) in [("a", 30), ("b", 10_000), ("c", 40), ("d", 10_000)] {
      copy_file(name, span)
    }

    _ = output_of("f delete a")
    simulate(() => { _ = run_command("f delete c") })
    expect run_command("f squeeze --cut-after 3") == power_failure
    power_loss()
    _ = output_of("f squeeze")
    for name in ["b", "d"] { expect output_of("f get {name}") == read_file(name) }
    _ = output_of("f verify")
  })
}

// A write whose sync failed can still be read back, so the copy may find nothing to do. The files
// are large so that no mark shares a disk block with another, which would save it by luck.
test "a file that's called unchanged stays so if the host loses power" with scenarios {
  (command, wanted) =
    each(("copy c a --replace", "c"), ("restore a --replace", "a"), ("squeeze", "b"))
  with_image(sector_size: 8192, sectors: 3, () => {
    for name in ["a", "b", "c"] { write_file(name, name.repeat(5000)) }
    for name in ["a", "b"] { _ = output_of("f copy {name} a --replace") }
    simulate(() => { _ = run_command("f {command}") })
    outcome = run_command("f copy {wanted} a --replace")
    if outcome == squeeze_unfinished { return }
    expect outcome.exit_code == 0
    power_loss()
    expect output_of("f get a") == read_file(wanted)
  })
}

// How many writes and syncs a command makes on the host, after a cut on a flash of that size.
fn host_changes(sectors: Int, arguments: Str) -> Int {
  image = "f{sectors}"
  _ = output_of("{image} format --sectors {sectors}")
  _ = output_of("{image} copy r1")
  expect run_command("{image} copy r2 r1 --replace --cut-after 2") == power_failure
  contents = read_file_bytes(image)
  before = main_host().edit_disk(disk => disk.changes_tried)
  expect run_command("{image} {arguments}").exit_code <= 1
  expect read_file_bytes(image) == contents
  main_host().edit_disk(disk => disk.changes_tried) - before
}

test "after a cut, a command that changes nothing writes no more on a larger flash" with scenarios {
  arguments = each(
    "copy r1 --replace",
    "copy r1 --replace --squeeze",
    "copy r1",
    "delete r2",
    "delete -n 1",
    "delete x --prefix",
    "restore r2",
    "restore r1 --replace",
    "restore r --prefix",
    "list",
    "get r1",
    "preview",
    "verify",
  )
  with_secrets(() => expect host_changes(16, arguments) == host_changes(1, arguments))
}
