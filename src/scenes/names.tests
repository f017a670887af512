// How a name gets from the command line or the console to the flash.
import shlex
import system
import server/scenarios { run_command, write_file }
import ../main { output_of, without_change }
import ./answers { old_version }
import ./cells { cells, header_size }
import ./samples { with_secrets }

test "a default name is the same on the command line as at the console" with scenarios {
  name = "edge\u{200F}.cfg"
  with_secrets(() => {
    write_file(name, "v1\n")
    expect run_command("f", input: "copy {name}").stdout == "Copied edge\u{FFFD}.cfg, 3 bytes.\n"
    write_file(name, "v2\n")
    expect output_of("f copy ./{name} --replace")
      == "Copied edge\u{FFFD}.cfg, 3 bytes.\n" + old_version(1)
    expect output_of("f get {name}") == "v2\n"
  })
}

// What a name can be made of. `escape` is the character that stands for 0xFC in an argument.
table Piece | bytes: List<u8> {
  letter    | ['n']
  accent    | [0xC3, 0xA9]
  space     | [' ']
  quote     | ['"']
  backslash | ['\\']
  control   | [0x1B]
  direction | [0xE2, 0x80, 0x8F]
  replaced  | [0xEF, 0xBF, 0xBD]
  escape    | [0xF4, 0x8F, 0xBB, 0xBC]
  latin_1   | [0xFC]
  cut_short | [0xC3]
}

type Pieces = List<Piece> where 1 <= it.size <= 3

test "a name is stored and found as its bytes, or else refused as not UTF-8" (pieces: Pieces)
    with scenarios {
  is_given = each(false, true)
  name = pieces.flat_map(piece => piece.bytes).repeat(each(1, 20))
  argument = system.decode_file_name(name)
  path = "caf\u{10FEE9}/{argument}"
  command = shlex.join(if is_given { ["f", "copy", "r1", argument] } else { ["f", "copy", path] })
  with_secrets(() => {
    write_file(path, "secret 1\n")
    if name.utf8() is some(text) {
      expect run_command(command).exit_code == 0
      expect cells(header_size, header_size + name.size + 9) == name + "secret 1\n".bytes
      expect run_command("f", input: shlex.join(["get", text])).stdout == "secret 1\n"
      for action in ["delete", "restore", "delete --prefix", "restore --prefix"] {
        _ = output_of("f {action} {shlex.join([argument])}")
      }

      expect output_of(shlex.join(["f", "get", argument])) == "secret 1\n"
      write_file(argument, "secret 1\n")
      expect run_command("f", input: shlex.join(["copy", text, "--replace"])).stdout
        .ends_with(" is unchanged.\n")
    } else {
      without_change(() => {
        outcome = run_command(command)
        expect outcome.exit_code == 2 and outcome.stderr.contains("isn't UTF-8")
      })
    }
  })
}

test "a file whose name isn't UTF-8 can be copied under another" with scenarios {
  with_secrets(() => {
    write_file("z\u{10FEFC}rich.cfg", "v1\n")
    expect output_of("f copy z\u{10FEFC}rich.cfg zurich.cfg") == "Copied zurich.cfg, 3 bytes.\n"
  })
}

test "the names that earlier releases made of other bytes can still be reached" with scenarios {
  // These were the names of a file in Latin-1 when it was given as NAME, and by default.
  name = each("z\u{10FEFC}rich.cfg", `z\x{fc}rich.cfg`)
  with_secrets(() => {
    expect run_command("f", input: "copy r1 '{name}'").exit_code == 0
    for action in ["delete", "restore", "delete --prefix", "restore --prefix"] {
      _ = output_of("f {action} '{name}'")
    }

    expect output_of("f get '{name}'") == "secret 1\n"
  })
}
