// What the commands print.
import printf
import unicode
import ./catalog { Catalog, Deletion, Entry }
import ./copying
import ./flash { Geometry }
import ./plan { Method, Plan }
import ./refusals { Refusal }
import ./salvage { Findings }
import ./squeeze { Erases, Job, Outcome }

fn bytes(count: Int) -> Text { count.with_noun("byte", "bytes") }

// An image may come from anywhere, so its names mustn't be able to control the terminal.
fn shown(name: [u8]) -> Text { printf.replace_control_chars(name.utf8_lossy()) }

pub fn formatted(geometry: Geometry) -> Text {
  sectors = geometry.sector_count.with_noun("sector", "sectors")
  progress = geometry.size_of(:log) + geometry.size_of(:flag)
  "Formatted {sectors} of {bytes(geometry.sector_size)}, "
    + "with a spare sector and a progress area of {bytes(progress)}.\n"
}

// The line about the version that was replaced, if one was.
fn old_version(number: Int?) -> Text {
  replaced = number else return ""
  "The old version is file {replaced}. It can be restored until the next squeeze.\n"
}

pub fn copied(name: [u8], size: Size, outcome: copying.Outcome, erase_count: Int) -> Text {
  :copied(squeeze, old_number) = outcome else return "{shown(name)} is unchanged.\n"
  opening = if squeeze is none { "" } else { squeezed(squeeze, erase_count) }
  opening + "Copied {shown(name)}, {bytes(size)}.\n" + old_version(old_number)
}

pub fn deleted(name: [u8]) -> Text {
  "Deleted {shown(name)}. It can be restored until the next squeeze.\n"
}

pub fn deletion(done: Deletion) -> Text {
  (number, name) = done.also_taken else return deleted(done.name)
  deleted(done.name)
    + "File {number}, {shown(name)}, now counts as deleted too. "
    + "It can be restored until the next squeeze.\n"
}

pub fn restored(name: [u8], old_number: Int?) -> Text {
  "Restored {shown(name)}.\n" + old_version(old_number)
}

pub fn listing(files: Catalog) -> Text {
  var rows: List<List<Text>> = [["#", "state", "sector", "address", "size", "name"]]
  for index, entry in files.entries {
    rows.push([
      "{index + 1}",
      entry.header.state().name,
      "{entry.at / files.geometry.sector_size}",
      entry.at.with_commas(),
      Int(entry.header.contents_size).with_commas(),
      shown(entry.name),
    ])
  }

  table_text = unicode.format_table(rows, [:right, :left, :right, :right, :right, :left])
  if files.is_damaged { return table_text }
  live = files.live_span()
  table_text
    + "{bytes(files.geometry.capacity())}: {live.with_commas()} live, "
    + "{(files.end - live).with_commas()} recoverable, {files.free().with_commas()} free\n"
}

pub fn whole_files(found: Findings) -> Text {
  var rows: List<List<Text>> = [["address", "state", "size", "name"]]
  for file in found.files {
    entry = file.entry
    rows.push([
      entry.at.with_commas(),
      if found.state_of(file) is some(state) { state.name } else { "unknown" },
      Int(entry.header.contents_size).with_commas(),
      shown(entry.name),
    ])
  }

  unicode.format_table(rows, [:right, :left, :right, :left])
    + "Found {found.files.size.with_noun("whole file", "whole files")}.\n"
}

table describe(method: Method) -> Str {
  :through_spare => "rewritten through the spare"
  :direct        => "rewritten directly"
  :erase_only    => "erased and freed"
}

fn sector_row(first: Int, count: Int, fate: Str) -> List<Text> {
  sectors = if count == 1 { "sector {first}" } else { "sectors {first}-{first + count - 1}" }
  ["  {sectors}", fate]
}

// Has a row for each run of sectors that the squeeze treats alike.
fn sector_table(plan: Plan) -> Text {
  var rows = List<List<Text>>(), sector: Int = plan.first_sector
  if sector > 0 { rows.push(sector_row(0, sector, "untouched")) }
  for run in plan.methods().chunks_by(method => method) {
    rows.push(sector_row(sector, run.size, describe(run[0])))
    sector += run.size
  }

  left = plan.geometry.sector_count - sector
  if left > 0 { rows.push(sector_row(sector, left, "already free")) }
  unicode.format_table(rows, [])
}

fn erase_counts(erases: Erases) -> Text {
  "{erases.total().with_noun("erase", "erases")}: {erases.sectors.with_commas()} of sectors, "
    + "{erases.spare.with_commas()} of the spare and {erases.progress} in the progress area"
}

const nothing_to_squeeze = "There's nothing to squeeze.\n"

pub fn preview(next: Job?) -> Text {
  job = next else return nothing_to_squeeze
  plan = job.progress.plan
  opening = if job.is_begun {
    "A squeeze was interrupted with {job.progress.done} of its {plan.steps.size} sectors done. "
      + "Finishing it"
  } else {
    "A squeeze"
  }

  "{opening} will recover {bytes(plan.recovered())}.\n"
    + sector_table(plan)
    + "It needs {erase_counts(job.erases())}.\n"
}

pub fn squeezed(outcome: Outcome?, erase_count: Int) -> Text {
  done = outcome else return nothing_to_squeeze
  opening = if done.was_resumed { "Finished the interrupted squeeze" } else { "Squeezed" }
  "{opening} with {erase_count.with_noun("erase", "erases")}: "
    + "{bytes(done.recovered)} recovered, {done.free.with_commas()} free.\n"
}

pub fn verified(files: Catalog) -> Text {
  count = files.entries.count(entry => entry.is_live())
  "Checked {count.with_noun("live file", "live files")} and the free space. Nothing is damaged.\n"
}

pub fn damaged_files(entries: [Entry]) -> Text {
  "these files are damaged: {entries.map(entry => shown(entry.name)).join(", ")}"
}

const salvage_advice = "Run salvage to find the files that are whole"

fn no_room(needed: Int, free: Int) -> Text {
  "no room: that needs {bytes(needed)}, and the flash has {bytes(free)} free"
}

pub fn refusal(refusal: Refusal) -> Text {
  match refusal {
    :name_in_use => "a live file already has that name"
    :no_live_file => "no live file has that name"
    :no_deleted_file => "no deleted file has that name"
    :no_live_match => "no live file's name starts with that"
    :no_restorable_match => "no name that starts with that can be restored"
    :no_whole_file => "salvage finds no whole file at that address"
    :wrong_number => "the listing has no file with that name and number"
    :number_not_live => "the listing has no live file with that number"
    :number_not_deleted => "that number is the live file's. Pick a deleted one"
    :not_damaged => "that file's checksum is right. Delete it by its name"
    :no_room(needed, free) => no_room(needed, free)
    :no_room_until_squeeze(needed, free) => "{no_room(needed, free)}. With --squeeze it would fit"
    :no_room_beside_old(needed, free) =>
      "{no_room(needed, free)}. It would only fit without the old version"
    :bad_checksum => "that file is damaged: its checksum is wrong"
    :ambiguous_name => "the flash is damaged: two live files have that name. Pick one with -n"
    :duplicates_block_change => "the flash is damaged: two live files share a name. Run verify"
    :name_damaged => "the live file's name is damaged, so it may be another file. Delete it first"
    :newer_file_damaged =>
      "a newer deleted file is damaged, and may have had that name. Pick one with -n"
    :earlier_may_be_last(name) =>
      "{shown(name)} has an earlier version that may have been deleted last. Pick one with -n"
    :squeeze_unfinished => "a squeeze was interrupted. Run squeeze to finish it"
    :damaged_log => "a squeeze was interrupted, and its log is damaged. {salvage_advice}"
    :damaged_in_squeeze => "the flash was damaged during the squeeze, and files may be lost. "
      + "Even if verify passes, check your files yourself"
    :damaged(at) => "the flash is damaged at or after address {at.with_commas()}. {salvage_advice}"
  }
}
