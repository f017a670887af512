// These tests run the real main on a simulated machine.
import server/scenarios { CommandResult, read_file_bytes, run_command }

// Runs a command that has to succeed, and returns what it printed.
fn output_of(arguments: Str) -> Text {
  outcome = run_command(arguments)
  expect outcome.stderr == "" and outcome.exit_code == 0
  outcome.stdout
}

fn refusal(message: Str) -> CommandResult {
  CommandResult { exit_code: 1, stderr: "squeezer: {message}\n" }
}

// Runs a test's commands on a machine whose image `f` has eight sectors of 100 bytes.
fn with_image(scene: fn()) {
  scenarios.run(main, autostart: false, () => {
    _ = output_of("f format --sector-size 100 --sectors 8")
    scene()
  })
}

test "format never replaces a file" with scenarios {
  with_image(() => {
    before = read_file_bytes("f")
    expect run_command("f format --sectors 1") == refusal("\"f\": it already exists")
    expect read_file_bytes("f") == before
  })
}

test "format refuses a geometry that's out of range" with scenarios {
  options = each(
    "--sector-size 63",
    "--sector-size 17M",
    "--sector-size big",
    "--sectors 0",
    "--sectors 65537",
    "--sector-size 16M --sectors 129",
  )
  with_image(() => {
    expect run_command("g format {options}").exit_code == 2
    expect read_file_bytes("g") is none
  })
}
