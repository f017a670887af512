// The machine on which the tests in scenes/ run the real main. They're filed by the job that they
// try, and share this file, scenes/answers.tests, scenes/cells.tests and scenes/samples.tests.
import server/scenarios { CommandResult, read_file_bytes, run_command }

// Runs a test's commands on a new machine, which has no files.
pub fn with_machine(scene: fn()) { scenarios.run(main, autostart: false, scene) }

// The same, once it has an empty image, `f`. Each of the samples is built on this.
pub fn with_image(sector_size: Size = 100, sectors: Size = 8, scene: fn()) {
  with_machine(() => {
    _ = output_of("f format --sector-size {sector_size} --sectors {sectors}")
    scene()
  })
}

// Runs a command that has to succeed, and returns what it printed.
pub fn output_of(arguments: Str) -> Text {
  outcome = run_command(arguments)
  expect outcome.stderr == "" and outcome.exit_code == 0
  outcome.stdout
}

// Runs commands on `f` that all have to succeed.
pub fn prepare(commands: [Str]) {
  for command in commands { _ = output_of("f {command}") }
}

pub fn image_bytes() -> List<u8> { read_file_bytes("f") else panic("there's no image") }

// Expects that these steps leave the image just as it was.
pub fn without_change(steps: fn()) {
  before = image_bytes()
  steps()
  expect image_bytes() == before
}

pub fn expect_no_change(arguments: Str, outcome: CommandResult) {
  without_change(() => { expect run_command(arguments) == outcome })
}

// Expects a mistake in the command, and that the image is just as it was.
pub fn expect_misuse(arguments: Str, input: Str = "") {
  without_change(() => { expect run_command(arguments, input: input).exit_code == 2 })
}
