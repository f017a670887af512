// squeezer IMAGE [COMMAND]
import cli
import ./chip { Chip }
import ./commands
import ./console
import ./flash { Flash }
import ./squeeze
import ./syntax { Command }

// Manages the files on a router's append-only flash, which is simulated in the file IMAGE. With no
// command, it opens a console that reads commands from standard input.
data Options { image: cli.File, command: Command<cli.File>? }

Options is cli.Cli { image as "IMAGE", command as "COMMAND" }

// Nothing but a squeeze erases.
claim never uses Flash.erase except [squeeze.run]

// The proofs would miss an operation that didn't go through a Chip.
claim never uses Flash except [Chip.read, Chip.program, Chip.erase]

fn main() -> u8 {
  options = cli.read<Options>("squeezer") catch e { return cli.report(e) }
  command = options.command else return console.run(options.image.path())
  commands.run(
    options.image.path(),
    command.action(:command_line, file => file.text(), file => file.path()),
  ) catch e {
    return e.report()
  }

  0
}
