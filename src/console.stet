// Reads commands from standard input, one on each line. The image is only locked while one runs.
import cli
import io
import shlex
import system
import ./commands { Failure }
import ./syntax { Command }

// Type a command, or exit to leave.
data Line { command: Command<Text> }

Line is cli.Cli { command as "COMMAND" }

// At a terminal, a failed command is followed by the next prompt. A script stops there, so that it
// can't go on to delete and squeeze the file that a failed copy was meant to replace.
pub fn run(image_path: Path) -> u8 {
  read_commands(image_path) catch e { Failure { message: "{e}" }.report() }
}

fn read_commands(image_path: Path) -> u8 {
  is_interactive = Terminal.is_terminal(:input)
  var input = io.stdin()
  loop {
    if is_interactive { io.write_stdout("flash> ") }
    line = input.read_line() else return 0
    exit_code = (run_line(image_path, line) catch e { e.report() }) else return 0
    if exit_code != 0 and not is_interactive { return exit_code }
  }
}

// Returns the line's exit code, or none if it says to leave.
fn run_line(image_path: Path, line: [u8]) -> u8? {
  text = line.utf8() else fail commands.misuse("that line isn't UTF-8")
  words =
    shlex.split(text, skip_comments: true) else fail commands.misuse("that line is unfinished")
  if words.is_empty() { return 0 }
  if words == ["exit"] { return none }
  typed = cli.parse<Line>("squeezer", words.map(word => word[..])) catch e { return cli.report(e) }
  commands.run(image_path, typed.command.action(:console, file => file, path_of))
  0
}

// A script may come from someone else, so it can only name files in the working folder or below.
fn path_of(name: Text) -> Path {
  here: Path = "."
  here.resolve_inside(system.decode_file_name(name)) catch _ {
    fail commands.misuse("the console only reaches files in the working folder or below it")
  }
}
