// Claims that are about the code on any flash, and so can't be made where the image provides it.
// The program doesn't use this file.
import ./chip { Chip }
import ./squeeze { Outcome }

// Whatever the flash holds, a squeeze ends and doesn't panic, if the flash's own operations do.
pub fn squeeze_any_flash(edit chip: Chip) -> Outcome? {
  claim terminates
  claim never panics

  squeeze.run(edit chip)
}
