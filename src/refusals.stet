// Why a job on the flash can be turned down. src/reports.stet has each one's words for the user.

pub type Refusal =
  // The name, prefix, number or address doesn't pick a file that suits the job.
  | name_in_use
  | no_live_file
  | no_deleted_file
  | no_live_match
  | no_restorable_match
  | no_whole_file
  | wrong_number
  | number_not_live
  | number_not_deleted
  | not_damaged
  // A restore without a number can't tell which version is meant.
  | newer_file_damaged
  | earlier_may_be_last(name: List<u8>)
  // The file doesn't fit.
  | no_room(needed: Int, free: Int)
  | no_room_until_squeeze(needed: Int, free: Int)
  | no_room_beside_old(needed: Int, free: Int)
  // A file or the flash is damaged.
  | bad_checksum
  | name_damaged
  | damaged(at: Int)
  // Damage has left live files with one name. Either it's the name that was asked for, or else the
  // change could make them pass for a cut replace.
  | ambiguous_name
  | duplicates_block_change
  // A squeeze is under way, or has gone wrong.
  | squeeze_unfinished
  | damaged_log
  | damaged_in_squeeze
