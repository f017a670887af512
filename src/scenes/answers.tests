// What the program says, for the scenes of more than one job.
import server/scenarios { CommandResult }

pub fn refusal(message: Str) -> CommandResult {
  CommandResult { exit_code: 1, stderr: "squeezer: {message}\n" }
}

pub const power_failure = CommandResult { exit_code: 3, stderr: "squeezer: the power failed\n" }

pub const squeeze_unfinished = refusal("a squeeze was interrupted. Run squeeze to finish it")

const salvage_advice = "Run salvage to find the files that are whole"

pub fn damage_at(address: Int) -> CommandResult {
  refusal("the flash is damaged at or after address {address.with_commas()}. {salvage_advice}")
}

pub const damaged_log =
  refusal("a squeeze was interrupted, and its log is damaged. {salvage_advice}")

pub const newer_is_damaged =
  refusal("a newer deleted file is damaged, and may have had that name. Pick one with -n")

pub fn may_be_last(name: Str) -> CommandResult {
  refusal("{name} has an earlier version that may have been deleted last. Pick one with -n")
}

pub fn old_version(number: Int) -> Text {
  "The old version is file {number}. It can be restored until the next squeeze.\n"
}

pub fn deleted_lines(names: [Str]) -> Text {
  names.map(name => "Deleted {name}. It can be restored until the next squeeze.\n").join("")
}
