// Commands that run on one image at the same time.
import server/scenarios { check_concurrent, write_file }
import ../main { output_of, with_image }
import ./cells { damage_contents }
import ./samples { copy_files, with_deleted_file, with_gaps }

// Every command that writes, and three that read, for the image that `with_deleted_file` makes.
table Sharing | arguments: Str {
  copy_in     | "f copy a c"
  replace     | "f copy a b --replace"
  delete      | "f delete b"
  restore     | "f restore a"
  squeeze     | "f squeeze"
  preview     | "f preview"
  list        | "f list"
  salvage     | "f salvage"
}

test "two commands at once act as if one ran after the other" (first: Sharing, second: Sharing)
    with scenarios {
  set_time_limit(120s)
  with_deleted_file(() => check_concurrent(first.arguments, second.arguments))
}

test "a squeeze at the same time can't turn delete -n on a sound file" with scenarios {
  with_gaps(() => {
    damage_contents(3)
    check_concurrent("f delete -n 3", "f squeeze")
  })
}

test "no other command comes between a copy's squeeze and its file" with scenarios {
  set_time_limit(120s)
  other = each("f copy a g", "f restore b", "f restore c --replace", "f list")
  with_gaps(() => {
    write_file("n", "n".repeat(300))
    check_concurrent("f copy n c --replace --squeeze", other)
  })
}

test "no other command comes between the files of a prefix" with scenarios {
  set_time_limit(120s)
  command = each("f delete a --prefix", "f restore a --prefix")
  other = each("f list", "f squeeze", "f copy source a3", "f delete a --prefix")
  with_image(() => {
    copy_files(["a1", "a2", "a3", "a4"])
    for name in ["a1", "a3"] { _ = output_of("f delete {name}") }
    check_concurrent(command, other)
  })
}
