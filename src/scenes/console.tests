// The console, with scripts and at a terminal.
import server/scenarios { CommandResult, read_file, run_command, start_command, write_file }
import ../main { expect_no_change, output_of, with_image, with_machine }
import ./answers { power_failure, refusal }
import ./samples { copy_file }

test "the console runs a script" with scenarios {
  with_image(() => {
    write_file("r1.cfg", "hostname r1\n")
    script = """
      # Comments and blank lines are skipped.

      copy r1.cfg old
      copy ./r1.cfg "new one"
      delete old
      squeeze
      get 'new one' out
      exit
      delete "new one"
      """
    expect run_command("f", input: script) == CommandResult {
      stdout: """
        Copied old, 12 bytes.
        Copied new one, 12 bytes.
        Deleted old. It can be restored until the next squeeze.
        Squeezed with 4 erases: 32 bytes recovered, 764 free.

        """,
    }

    expect read_file("out") == "hostname r1\n"
  })
}

test "a script stops at the first line that fails" with scenarios {
  (line, exit_code) = each(
    ("copy missing", 1),
    ("copy ../a b", 2),
    ("get a /a", 2),
    ("get a f", 2),
    ("delete 'a", 2),
    ("reload", 2),
    ("copy a b --cut-after 0", 3),
  )
  with_image(() => {
    copy_file("a", 100)
    outcome = run_command("f", input: "{line}\ndelete a\n")
    expect outcome.exit_code == exit_code and outcome.stdout == ""
    expect output_of("f get a") == read_file("a")
  })
}

test "at a terminal, the console prompts, and goes on after a mistake" with scenarios {
  with_image(() => {
    session = start_command("f", has_terminal: true)
    session.type_text("delete a\npreview\nexit\n")
    expect session.wait_for_exit(1m) == 0
    expect session.terminal_output().contains("flash> There's nothing to squeeze.")
  })
}

test "the console ends with its input, and refuses a line that isn't UTF-8" with scenarios {
  with_image(() => {
    expect run_command("f", input: "preview").stdout == "There's nothing to squeeze.\n"
    expect run_command("f", input: [0xFF]).exit_code == 2
  })
}

test "spaces, quotes and comments don't change what a line does" with scenarios {
  word = each("list", "preview", "verify", "exit", "reload")
  line = each(" \t{word} ", "'{word}'", "{word} # It's a comment.", "{word}\r")
  with_image(() => {
    expect run_command("f", input: "{line}\npreview\n")
      == run_command("f", input: "{word}\npreview\n")
  })
}

test "exit can have a comment" with scenarios {
  with_image(() => {
    expect run_command("f", input: "exit  # All done.\npreview\n") == CommandResult {}
  })
}

// Writes a boot loader, and three versions each of a configuration and of firmware, on the host.
fn write_versions() {
  write_file("boot", "boot ".repeat(25) + "boot\n")
  write_file("v1", "hostname edge-1\n")
  write_file("v2", "hostname edge-2\n")
  write_file("v3", "hostname edge-3\nip routing\n")
  for (version, size) in [(1, 300), (2, 497), (3, 498)] {
    write_file("ios{version}", "ios 15.{version} ".repeat(60).first_bytes(size - 1) + "\n")
  }
}

test "upgrades and rollbacks at the console" with scenarios {
  with_machine(() => {
    write_versions()
    expect run_command("f", input: """
      format --sector-size 128 --sectors 8
      copy boot
      copy v1 cfg --replace
      copy ios1 ios
      copy v2 cfg --replace --squeeze
      copy v2 cfg --replace
      list
      get cfg
      """)
      == CommandResult {
        stdout: """
          Formatted 8 sectors of 128 bytes, with a spare sector and a progress area of 92 bytes.
          Copied boot, 130 bytes.
          Copied cfg, 16 bytes.
          Copied ios, 300 bytes.
          Copied cfg, 16 bytes.
          The old version is file 2. It can be restored until the next squeeze.
          cfg is unchanged.
          #  state    sector  address  size  name
          1  live          0        0   130  boot
          2  deleted       1      151    16  cfg
          3  live          1      187   300  ios
          4  live          3      507    16  cfg
          1,024 bytes: 507 live, 36 recoverable, 481 free
          hostname edge-2

          """,
      }

    expect run_command("f", input: """
      restore cfg --replace
      get cfg
      salvage
      copy v3 cfg --replace
      restore cfg --replace -n 2
      verify
      restore cfg --replace -n 2
      """)
      == CommandResult {
        ..refusal("that number is the live file's. Pick a deleted one"),
        stdout: """
          Restored cfg.
          The old version is file 4. It can be restored until the next squeeze.
          hostname edge-1
          address  state    size  name
                0  live      130  boot
              151  live       16  cfg
              187  live      300  ios
              507  deleted    16  cfg
          Found 4 whole files.
          Copied cfg, 27 bytes.
          The old version is file 2. It can be restored until the next squeeze.
          Restored cfg.
          The old version is file 5. It can be restored until the next squeeze.
          Checked 3 live files and the free space. Nothing is damaged.

          """,
      }

    free = "and the flash has 434 bytes free"
    expect_no_change(
      "f copy ios2 ios --replace",
      refusal("no room: that needs 517 bytes, {free}. With --squeeze it would fit"),
    )
    expect_no_change(
      "f copy ios3 ios --replace --squeeze",
      refusal("no room: that needs 518 bytes, {free}. It would only fit without the old version"),
    )
    expect_no_change("f copy ios2 ios --squeeze", refusal("a live file already has that name"))
    expect run_command("f", input: """
      list
      copy ios2 ios --replace --squeeze
      copy ios2 ios --replace --squeeze
      restore ios --replace
      list
      """)
      == CommandResult {
        stdout: """
          #  state    sector  address  size  name
          1  live          0        0   130  boot
          2  live          1      151    16  cfg
          3  live          1      187   300  ios
          4  deleted       3      507    16  cfg
          5  deleted       4      543    27  cfg
          1,024 bytes: 507 live, 83 recoverable, 434 free
          Squeezed with 5 erases: 83 bytes recovered, 517 free.
          Copied ios, 497 bytes.
          The old version is file 3. It can be restored until the next squeeze.
          ios is unchanged.
          Restored ios.
          The old version is file 4. It can be restored until the next squeeze.
          #  state    sector  address  size  name
          1  live          0        0   130  boot
          2  live          1      151    16  cfg
          3  live          1      187   300  ios
          4  deleted       3      507   497  ios
          1,024 bytes: 507 live, 517 recoverable, 0 free

          """,
      }
  })
}

test "an upgrade that's cut in its squeeze, at the console" with scenarios {
  with_machine(() => {
    write_versions()
    expect run_command("f", input: """
      format --sector-size 128 --sectors 8
      copy ios2 junk
      copy v1 cfg
      delete junk
      copy ios3 cfg --replace --squeeze --cut-after 5
      """)
      == CommandResult {
        ..power_failure,
        stdout: """
          Formatted 8 sectors of 128 bytes, with a spare sector and a progress area of 92 bytes.
          Copied junk, 497 bytes.
          Copied cfg, 16 bytes.
          Deleted junk. It can be restored until the next squeeze.

          """,
      }

    expect run_command("f", input: """
      squeeze
      get cfg
      copy ios3 cfg --replace --squeeze
      list
      restore cfg --replace --cut-after 0
      """)
      == CommandResult {
        ..power_failure,
        stdout: """
          Finished the interrupted squeeze with 6 erases: 518 bytes recovered, 988 free.
          hostname edge-1
          Copied cfg, 498 bytes.
          The old version is file 1. It can be restored until the next squeeze.
          #  state    sector  address  size  name
          1  deleted       0        0    16  cfg
          2  live          0       36   498  cfg
          1,024 bytes: 518 live, 36 recoverable, 470 free

          """,
      }
  })
}
