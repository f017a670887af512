// These tests run the real main on a simulated machine.
import crc
import random
import shlex
import system
import server/scenarios {
  CommandResult, check_all_or_nothing, check_concurrent, start_command, power_loss, read_file,
  read_file_bytes, run_command, write_file, main_host,
}

// Runs a command that has to succeed, and returns what it printed.
fn output_of(arguments: Str) -> Text {
  outcome = run_command(arguments)
  expect outcome.stderr == "" and outcome.exit_code == 0
  outcome.stdout
}

fn refusal(message: Str) -> CommandResult {
  CommandResult { exit_code: 1, stderr: "squeezer: {message}\n" }
}

const salvage_advice = "Run salvage to find the files that are whole"

const damaged_log = refusal("a squeeze was interrupted, and its log is damaged. {salvage_advice}")

fn damage_at(address: Int) -> CommandResult {
  refusal("the flash is damaged at or after address {address.with_commas()}. {salvage_advice}")
}

// Runs a test's commands on a new machine, which has no files.
fn with_machine(scene: fn()) { scenarios.run(main, autostart: false, scene) }

// The same, once it has an empty image, `f`. Each of the samples is built on this.
fn with_image(sector_size: Size = 100, sectors: Size = 8, scene: fn()) {
  with_machine(() => {
    _ = output_of("f format --sector-size {sector_size} --sectors {sectors}")
    scene()
  })
}

// Runs commands on `f` that all have to succeed.
fn prepare(commands: [Str]) {
  for command in commands { _ = output_of("f {command}") }
}

fn image_bytes() -> List<u8> { read_file_bytes("f") else panic("there's no image") }

// Expects that these steps leave the image just as it was.
fn without_change(steps: fn()) {
  before = image_bytes()
  steps()
  expect image_bytes() == before
}

fn expect_no_change(arguments: Str, outcome: CommandResult) {
  without_change(() => { expect run_command(arguments) == outcome })
}

// Expects a mistake in the command, and that the image is just as it was.
fn expect_misuse(arguments: Str, input: Str = "") {
  without_change(() => { expect run_command(arguments, input: input).exit_code == 2 })
}

// Copies a file that takes up `span` bytes of the flash, and is its one-letter name over and over.
fn copy_file(name: Str, span: Size) {
  write_file(name, name.repeat(span - header_size - 1))
  _ = output_of("f copy {name}")
}

// These helpers reach the cells of `f` directly, so they have their own account of its format. An
// address runs on from the sectors through the spare, the log and the flag.
const label_size = 32
const marks_size = 4
const header_size = 17

// The cells of `with_image`'s usual flash: in its sectors, and in all of its areas.
const capacity = 800
const cell_count = 992

fn cells(from: Size, to: Size) -> List<u8> {
  copy image_bytes()[label_size + from..label_size + to]
}

fn set_cells(at: Size, bytes: [u8]) {
  var contents = image_bytes()
  contents[label_size + at..label_size + at + bytes.size].copy_from(bytes)
  write_file("f", contents)
}

fn fill_cells(from: Size, to: Size, byte: u8) { set_cells(from, List.filled(to - from, byte)) }

fn flip_bits(at: Size, bits: u8) { set_cells(at, [cells(at, at + 1)[0] ^ bits]) }

// Where a file's header, name and contents start, and where it ends.
data Place { start: Size, name: Size, contents: Size, end: Size }

// Finds a file by its number in the listing. The headers before its own have to be undamaged.
fn place_of(number: Int) -> Place {
  start = if number == 1 { 0 } else { place_of(number - 1).end }
  sizes = cells(start + marks_size, start + header_size)
  contents = start + header_size + Int(sizes[0])
  Place { start, name: start + header_size, contents, end: contents + Int(sizes.load_le32(1)) }
}

// This flips a bit of the contents' size.
fn damage_header(number: Int) { flip_bits(place_of(number).start + marks_size + 1, 1) }

fn damage_contents(number: Int) { flip_bits(place_of(number).end - 1, 1) }

// Flips the bits that turn the first byte of a file's name from one to the other.
fn damage_name(number: Int, from: u8, to: u8) {
  at = place_of(number).name
  expect cells(at, at + 1) == [from]
  flip_bits(at, from ^ to)
}

// The bits of a header's first byte that first make its file live, delete it and restore it.
const live_mark: u8 = 0b0010
const deleted_mark: u8 = 0b0100
const restored_mark: u8 = 0b1000

fn flip_mark(number: Int, mark: u8) { flip_bits(place_of(number).start, mark) }

fn set_mark_count(number: Int, count: Int) {
  set_cells(place_of(number).start, (u32.max_value() <<% count).le_bytes())
}

fn size_of_sectors() -> Size { image_bytes().load_le32(8) }

fn number_of_sectors() -> Size { image_bytes().load_le32(12) }

fn log_start() -> Size { size_of_sectors() * (number_of_sectors() + 1) }

// This flips a bit that the plan's own checksum covers.
fn damage_plan() { flip_bits(log_start() + 5, 1) }

const staged_bit: u8 = 0b01
const done_bit: u8 = 0b10

fn flip_first_status(bit: u8) { flip_bits(log_start() + 16 + 8 * number_of_sectors(), bit) }

// A stray bit in the usual flash's last byte is reported at the start of that sector.
fn flip_last_free_bit() { flip_bits(capacity - 1, 1) }

const last_sector = 700

test "format never replaces a file" with scenarios {
  with_image(() => {
    expect_no_change("f format --sectors 1", refusal("\"f\": it already exists"))
  })
}

test "format refuses a geometry that's out of range" with scenarios {
  options = each(
    "--sector-size 63",
    "--sector-size 17M",
    "--sector-size big",
    "--sectors 0",
    "--sectors 65537",
    "--sector-size 16M --sectors 129",
  )
  with_image(() => {
    expect run_command("g format {options}").exit_code == 2
    expect read_file_bytes("g") is none
  })
}

test "copy, list and get" with scenarios {
  with_image(() => {
    write_file("r1.cfg", "hostname r1\n")
    expect output_of("f copy ./r1.cfg") == "Copied r1.cfg, 12 bytes.\n"
    copy_file("a", 200)
    expect output_of("f copy r1.cfg backup") == "Copied backup, 12 bytes.\n"
    expect output_of("f list") == """
      #  state  sector  address  size  name
      1  live        0        0    12  r1.cfg
      2  live        0       35   182  a
      3  live        2      235    12  backup
      800 bytes: 270 live, 0 recoverable, 530 free

      """
    expect output_of("f get backup") == "hostname r1\n"
    expect output_of("f get a out") == ""
    expect read_file("out") == "a".repeat(182)
  })
}

test "a refused command leaves the image as it was" with scenarios {
  with_image(() => {
    copy_file("a", 500)
    expect_no_change("f copy a", refusal("a live file already has that name"))
    expect_no_change(
      "f copy a b",
      refusal("no room: that needs 500 bytes, and the flash has 300 bytes free"),
    )
    expect_no_change("f copy x", refusal("\"x\": no such file or folder"))
    expect_no_change("f get b", refusal("no live file has that name"))
    expect_no_change("a list", refusal("that file isn't a flash image, or its label is damaged"))
    expect_misuse("f get a ./f")
    expect_misuse("f copy a ''")
    expect_misuse("f copy folder/")
    expect_misuse("f copy a {"n".repeat(256)}")
  })
}

test "verify finds damage in files, headers and free space" with scenarios {
  with_image(() => {
    copy_file("a", 100)
    copy_file("b", 100)
    expect output_of("f verify") == "Checked 2 live files and the free space. Nothing is damaged.\n"
    flip_last_free_bit()
    expect run_command("f verify") == damage_at(last_sector)
    damage_header(2)
    expect run_command("f verify") == damage_at(place_of(2).start)
    expect run_command("f list") == CommandResult {
      exit_code: 1,
      stdout: "#  state  sector  address  size  name\n1  live        0        0    82  a\n",
      stderr: damage_at(place_of(2).start).stderr,
    }

    damage_contents(1)
    expect run_command("f verify") == refusal("these files are damaged: a")
    expect run_command("f get a") == refusal("that file is damaged: its checksum is wrong")
  })
}

test "whatever fails on the host, a copy is whole or absent" with scenarios {
  with_image(() => {
    copy_file("a", 150)
    check_all_or_nothing("f copy a b", reads: ["f get a", "f get b"], ignored_files: ["f"])
  })
}

test "delete and restore" with scenarios {
  with_image(() => {
    copy_file("a", 100)
    expect output_of("f delete a") == "Deleted a. It can be restored until the next squeeze.\n"
    copy_file("a", 20)
    expect output_of("f list") == """
      #  state    sector  address  size  name
      1  deleted       0        0    82  a
      2  live          1      100     2  a
      800 bytes: 20 live, 100 recoverable, 680 free

      """
    expect output_of("f get a --number 1") == "a".repeat(82)
    expect run_command("f restore a") == refusal("a live file already has that name")
    expect run_command("f restore b") == refusal("no deleted file has that name")
    _ = output_of("f delete a")
    expect run_command("f restore a -n 3")
      == refusal("the listing has no file with that name and number")
    expect output_of("f restore a -n 1") == "Restored a.\n"
    expect output_of("f get a") == "a".repeat(82)
  })
}

// Every command that writes, and three that read, for the image that `with_deleted_file` makes.
table Sharing | arguments: Str {
  copy_in     | "f copy a c"
  replace     | "f copy a b --replace"
  delete      | "f delete b"
  restore     | "f restore a"
  squeeze     | "f squeeze"
  preview     | "f preview"
  list        | "f list"
  salvage     | "f salvage"
}

fn with_deleted_file(scene: fn()) {
  with_image(() => {
    copy_file("a", 130)
    copy_file("b", 150)
    _ = output_of("f delete a")
    scene()
  })
}

test "two commands at once act as if one ran after the other" (first: Sharing, second: Sharing)
    with scenarios {
  set_time_limit(120s)
  with_deleted_file(() => check_concurrent(first.arguments, second.arguments))
}

test "whatever fails on the host, a deletion or a restore happens or doesn't" with scenarios {
  command = each("f delete b", "f restore a")
  with_deleted_file(() => check_all_or_nothing(command, reads: ["f list"], ignored_files: ["f"]))
}

// This image needs each kind of step. Its live files are a, c and e.
fn with_gaps(scene: fn()) {
  with_image(() => {
    for (name, span) in [("a", 150), ("b", 30), ("c", 100), ("d", 120), ("e", 200)] {
      copy_file(name, span)
    }

    for name in ["b", "d"] { _ = output_of("f delete {name}") }
    scene()
  })
}

const preview_of_gaps = """
  A squeeze will recover 150 bytes.
    sector 0     untouched
    sectors 1-2  rewritten through the spare
    sectors 3-4  rewritten directly
    sector 5     erased and freed
    sectors 6-7  already free
  It needs 9 erases: 5 of sectors, 2 of the spare and 2 in the progress area.

  """

test "a preview changes nothing" with scenarios {
  with_gaps(() => {
    expect_no_change("f preview", CommandResult { stdout: preview_of_gaps })
  })
}

fn expect_gaps_closed() {
  expect output_of("f list") == """
    #  state  sector  address  size  name
    1  live        0        0   132  a
    2  live        1      150    82  c
    3  live        2      250   182  e
    800 bytes: 450 live, 0 recoverable, 350 free

    """
  for name in ["a", "c", "e"] { expect output_of("f get {name}") == read_file(name) }
  _ = output_of("f verify")
}

test "a squeeze does what the preview said, and deleted files are then gone" with scenarios {
  with_gaps(() => {
    expect output_of("f squeeze") == "Squeezed with 9 erases: 150 bytes recovered, 350 free.\n"
    expect_gaps_closed()
    expect run_command("f restore b") == refusal("no deleted file has that name")
    expect output_of("f {each("preview", "squeeze")}") == "There's nothing to squeeze.\n"
    copy_file("g", 350)
  })
}

test "whatever fails on the host, the next squeeze finishes the job for good" with scenarios {
  with_gaps(() => {
    simulate(() => { _ = run_command("f squeeze") })
    _ = output_of("f squeeze")
    power_loss()
    expect_gaps_closed()
  })
}

const power_failure = CommandResult { exit_code: 3, stderr: "squeezer: the power failed\n" }

test "a squeeze resumes from a cut in each of its 24 operations" with scenarios {
  with_gaps(() => {
    expect run_command("f squeeze --cut-after {each(0..24)}") == power_failure
    expect output_of("f squeeze --cut-after 24").ends_with(": 150 bytes recovered, 350 free.\n")
    expect_gaps_closed()
  })
}

test "until an interrupted squeeze is finished, commands that need the listing refuse"
    with scenarios {
  with_gaps(() => {
    expect run_command("f squeeze --cut-after 12") == power_failure
    for command in [
      "list",
      "get a",
      "verify",
      "copy b",
      "delete a",
      "delete -n 1",
      "delete a --prefix",
      "restore b",
      "restore b --prefix",
      "copy a --replace",
      "restore a --replace",
    ] {
      expect_no_change(
        "f {command}",
        refusal("a squeeze was interrupted. Run squeeze to finish it"),
      )
    }

    expect output_of("f preview") == """
      A squeeze was interrupted with 1 of its 5 sectors done. Finishing it will recover 150 bytes.
        sector 0     untouched
        sectors 1-2  rewritten through the spare
        sectors 3-4  rewritten directly
        sector 5     erased and freed
        sectors 6-7  already free
      It needs 5 erases: 4 of sectors, 0 of the spare and 1 in the progress area.

      """
    expect output_of("f squeeze")
      == "Finished the interrupted squeeze with 5 erases: 150 bytes recovered, 350 free.\n"
  })
}

test "a squeeze recovers the space of a copy that lost power" with scenarios {
  with_image(() => {
    write_file("a", "a".repeat(82))
    expect run_command("f copy a --cut-after 0") == power_failure
    expect run_command("f copy a --cut-after 3") == power_failure
    _ = output_of("f copy a")
    expect output_of("f list") == """
      #  state       sector  address  size  name
      1  incomplete       0        0     0
      2  incomplete       0       17    82
      3  live             1      117    82  a
      800 bytes: 100 live, 117 recoverable, 583 free

      """
    expect output_of("f squeeze") == "Squeezed with 5 erases: 117 bytes recovered, 700 free.\n"
    expect output_of("f get a") == read_file("a")
  })
}

// A deletion whose sync failed can still be read back. If a squeeze planned around it, and the host
// then lost it, the rest of the squeeze would meet a file that its plan has no room for. The files
// are large so that the mark shares no disk block with a later write, which would save it by luck.
test "a squeeze doesn't build on a write that never reached the host's disk" with scenarios {
  with_image(sector_size: 8192, sectors: 4, () => {
    for (name, span) in [("a", 30), ("b", 10_000), ("c", 40), ("d", 10_000)] {
      copy_file(name, span)
    }

    _ = output_of("f delete a")
    simulate(() => { _ = run_command("f delete c") })
    expect run_command("f squeeze --cut-after 3") == power_failure
    power_loss()
    _ = output_of("f squeeze")
    for name in ["b", "d"] { expect output_of("f get {name}") == read_file(name) }
    _ = output_of("f verify")
  })
}

test "the console runs a script" with scenarios {
  with_image(() => {
    write_file("r1.cfg", "hostname r1\n")
    script = """
      # Comments and blank lines are skipped.

      copy r1.cfg old
      copy ./r1.cfg "new one"
      delete old
      squeeze
      get 'new one' out
      exit
      delete "new one"
      """
    expect run_command("f", input: script) == CommandResult {
      stdout: """
        Copied old, 12 bytes.
        Copied new one, 12 bytes.
        Deleted old. It can be restored until the next squeeze.
        Squeezed with 4 erases: 32 bytes recovered, 764 free.

        """,
    }

    expect read_file("out") == "hostname r1\n"
  })
}

test "a script stops at the first line that fails" with scenarios {
  (line, exit_code) = each(
    ("copy missing", 1),
    ("copy ../a b", 2),
    ("get a /a", 2),
    ("get a f", 2),
    ("delete 'a", 2),
    ("reload", 2),
    ("copy a b --cut-after 0", 3),
  )
  with_image(() => {
    copy_file("a", 100)
    outcome = run_command("f", input: "{line}\ndelete a\n")
    expect outcome.exit_code == exit_code and outcome.stdout == ""
    expect output_of("f get a") == read_file("a")
  })
}

test "at a terminal, the console prompts, and goes on after a mistake" with scenarios {
  with_image(() => {
    session = start_command("f", has_terminal: true)
    session.type_text("delete a\npreview\nexit\n")
    expect session.wait_for_exit(1m) == 0
    expect session.terminal_output().contains("flash> There's nothing to squeeze.")
  })
}

test "the console ends with its input, and refuses a line that isn't UTF-8" with scenarios {
  with_image(() => {
    expect run_command("f", input: "preview").stdout == "There's nothing to squeeze.\n"
    expect run_command("f", input: [0xFF]).exit_code == 2
  })
}

test "an old version that a flipped mark brings back isn't taken for the file" with scenarios {
  with_deleted_file(() => {
    copy_file("a", 20)
    flip_mark(1, each(deleted_mark, restored_mark))
    expect output_of("f get a") == "aa"
    _ = output_of("f verify")
  })
}

const shared_name = refusal("the flash is damaged: two live files have that name. Pick one with -n")

test "flipped marks that no cut replace could leave are reported" with scenarios {
  with_deleted_file(() => {
    copy_file("a", 30)
    _ = output_of("f delete a")
    copy_file("a", 20)
    for number in [1, 3] { flip_mark(number, deleted_mark) }
    expect run_command("f get a") == shared_name
    expect run_command("f verify") == refusal("these files are damaged: a, a")
    expect output_of("f get a -n 4") == "aa"
    _ = output_of("f delete a")  // This takes file 1, and the other two then look like a replace.
    expect output_of("f get a") == "aa"
    _ = output_of("f verify")
  })
}

test "a name that flips into another's doesn't pass for a cut replace" with scenarios {
  (number, own_name, name) = each((1, "a", "c"), (2, "c", "a"))
  with_image(() => {
    for each_name in ["a", "c"] { copy_file(each_name, 100) }
    damage_name(number, from: own_name[0], to: name[0])
    expect run_command("f get {name}") == shared_name
    expect run_command("f verify").exit_code == 1
    expect output_of("f squeeze") == "There's nothing to squeeze.\n"
    _ = output_of("f delete -n {number}")
    expect output_of("f get {name}") == read_file(name)
  })
}

// Files 1 and 3 are both called a, and both marked live, as a cut replace leaves them.
fn with_cut_replace(scene: fn()) {
  with_deleted_file(() => {
    copy_file("a", 20)
    flip_mark(1, deleted_mark)
    scene()
  })
}

test "after a cut replace, each command that reads takes the later version" with scenarios {
  with_cut_replace(() => {
    without_change(() => {
      expect output_of("f list") == """
        #  state    sector  address  size  name
        1  deleted       0        0   112  a
        2  live          1      130   132  b
        3  live          2      280     2  a
        800 bytes: 170 live, 130 recoverable, 500 free

        """
      expect output_of("f salvage") == """
        address  state    size  name
              0  deleted   112  a
            130  live      132  b
            280  live        2  a
        Found 3 whole files.

        """
      expect output_of("f get a") == "aa"
      expect output_of("f get a -n 1") == "a".repeat(112)
      expect output_of("f preview").starts_with("A squeeze will recover 130 bytes.\n")
      expect output_of("f verify").starts_with("Checked 2 live files ")
    })
  })
}

test "after a cut replace, deleting the live version doesn't bring back the other" with scenarios {
  command = each("delete a", "delete -n 3")
  with_cut_replace(() => {
    if command == "delete -n 3" { damage_contents(3) }
    _ = output_of("f {command}")
    expect run_command("f get a") == refusal("no live file has that name")
    _ = output_of("f restore a -n 1")
    expect output_of("f get a") == "a".repeat(112)
  })
}

test "after a cut replace, a squeeze recovers the other version, wherever it's cut" with scenarios {
  with_cut_replace(() => {
    _ = output_of("f delete b")
    expect run_command("f squeeze --cut-after {each(0..12)}") == power_failure
    expect output_of("f squeeze").ends_with(": 280 bytes recovered, 780 free.\n")
    expect output_of("f get a") == "aa"
  })
}

test "verify passes over a damaged file that's deleted" with scenarios {
  with_deleted_file(() => {
    damage_contents(1)
    expect output_of("f verify").starts_with("Checked 1 live file ")
  })
}

test "a squeeze isn't resumed past damage that came while the power was off" with scenarios {
  is_in_log = each(true, false)
  with_gaps(() => {
    expect run_command("f squeeze --cut-after 3") == power_failure
    if is_in_log { damage_plan() } else { damage_header(3) }
    outcome = if is_in_log { damaged_log } else { damage_at(place_of(3).start) }
    expect_no_change("f squeeze", outcome)
  })
}

test "a damaged name doesn't make a restore pass off an old version" with scenarios {
  with_deleted_file(() => {
    copy_file("a", 20)
    _ = output_of("f delete a")
    damage_name(3, from: 'a', to: 'c')
    expect_no_change("f restore a", newer_is_damaged)
    expect output_of("f restore a -n 1") == "Restored a.\n"
  })
}

const squeeze_warning = refusal(
  "the flash was damaged during the squeeze, and files may be lost. "
    + "Even if verify passes, check your files yourself"
)

test "a squeeze that damage led astray doesn't report success" with scenarios {
  with_gaps(() => {
    expect run_command("f squeeze --cut-after 3") == power_failure
    flip_first_status(staged_bit)  // It now says that the spare is filled.
    expect run_command("f squeeze") == squeeze_warning
    expect run_command("f verify").exit_code == 1
  })
}

test "a copy that would end beside a stray bit doesn't freeze the flash" with scenarios {
  with_deleted_file(() => {
    // The copy would end 48 bytes into the free space, which is checked 100 bytes at a time.
    free_space = place_of(2).end
    flip_bits(free_space + 110, 1)
    write_file("c", "c".repeat(30))
    expect run_command("f copy c") == damage_at(free_space + 100)
    _ = output_of("f squeeze")
    _ = output_of("f copy c")
  })
}

test "spaces, quotes and comments don't change what a line does" with scenarios {
  word = each("list", "preview", "verify", "exit", "reload")
  line = each(" \t{word} ", "'{word}'", "{word} # It's a comment.", "{word}\r")
  with_image(() => {
    expect run_command("f", input: "{line}\npreview\n")
      == run_command("f", input: "{word}\npreview\n")
  })
}

test "exit can have a comment" with scenarios {
  with_image(() => {
    expect run_command("f", input: "exit  # All done.\npreview\n") == CommandResult {}
  })
}

fn numbered_lines(count: Size) -> Text { List.filled_by(count, index => "{index + 1}\n").join("") }

// README.md's example, just after its three copies. They lie at 0, 8,918 and 10,834.
fn with_example(scene: fn()) {
  with_image(sector_size: 4096, sectors: 16, () => {
    for (name, lines) in [("boot.bin", 2000), ("old.cfg", 500), ("ios.bin", 3000)] {
      write_file(name, numbered_lines(lines))
      _ = output_of("f copy {name}")
    }

    scene()
  })
}

test "a whole file can be salvaged when a squeeze can't go on" with scenarios {
  with_example(() => {
    _ = output_of("f delete old.cfg")
    expect run_command("f squeeze --cut-after 12") == power_failure
    damage_plan()
    expect run_command("f squeeze").exit_code == 1
    expect output_of("f salvage 0") == read_file("boot.bin")
  })
}

test "a whole file can be salvaged from beyond a damaged header" with scenarios {
  with_example(() => {
    damage_header(2)
    expect output_of("f salvage") == """
      address  state    size  name
            0  live    8,893  boot.bin
       10,834  live   13,893  ios.bin
      Found 2 whole files.

      """
    expect output_of("f salvage 10,834") == read_file("ios.bin")
    expect output_of("f salvage 10834 out") == ""
    expect read_file("out") == read_file("ios.bin")
  })
}

// A run of one byte, anywhere in the sectors, the spare, the log and the flag of `with_image`.
data Smear { at: Cell, size: SmearSize, byte: u8 }

type Cell = Int where 0 <= it < cell_count
type SmearSize = Int where 0 <= it <= 120
type Operations = Int where 0 <= it <= 24

test "whatever else is damaged, a file that's still in one piece can be had" (
  cut_after: Operations,
  smear: Smear,
) with scenarios {
  with_gaps(() => {
    // Each file's name, and all of its bytes but the marks.
    files = [("a", 1), ("b", 2), ("c", 3), ("d", 4), ("e", 5)].map(((name, number)) => {
      place = place_of(number)
      (name, cells(place.start + marks_size, place.end))
    })

    _ = run_command("f squeeze --cut-after {cut_after}")
    fill_cells(smear.at, min(smear.at + smear.size, cell_count), smear.byte)
    without_change(() => {
      sectors = cells(0, capacity)
      var count = 0
      for (name, bytes) in files {
        for at in 0..capacity - marks_size {
          if not sectors[at + marks_size..].starts_with(bytes) { continue }
          expect output_of("f salvage {at}") == read_file(name)
          count += 1
        }
      }

      expect output_of("f salvage").contains("\nFound {count} whole file")
    })
  })
}

const no_whole_file = refusal("salvage finds no whole file at that address")

test "salvage refuses an address that isn't in its table, and leaves OUT alone" with scenarios {
  with_deleted_file(() => {
    damage_contents(2)
    write_file("out", "kept")

    // File 2 starts at 130, and the free space at 280.
    for address in [
      "1", "130", "280", "799", "800", "-1", "4,294,967,296", "99999999999999999999",
    ] {
      expect_no_change("f salvage {address} out", no_whole_file)
    }

    for address in ["a", "''", ",", "0,", "0,0", "0x0", "0.0", "99999999999999999999a"] {
      expect_misuse("f salvage {address} out")
    }

    expect_misuse("f salvage 0 ./f")
    expect_misuse("f", input: "salvage 0 ../out")
    expect read_file("out") == "kept"
    _ = output_of("f salvage 0 out")
    expect read_file("out") == read_file("a")
  })
}

test "salvage works at the console, before a squeeze and partway through one" with scenarios {
  with_image(sector_size: 256, sectors: 8, () => {
    write_file("boot", "boot loader\n")
    write_file("old", "hostname old\n".repeat(6))
    write_file("ios", numbered_lines(300))
    write_file("cfg", "hostname edge-1\n")
    prepare(["copy boot", "copy old", "copy ios", "copy cfg", "delete old"])
    before_squeeze = """
      address  state     size  name
            0  live        12  boot
           33  deleted     78  old
          131  live     1,092  ios
        1,243  live        16  cfg
      Found 4 whole files.

      """
    expect run_command("f", input: "salvage\nsalvage 33\n")
      == CommandResult { stdout: before_squeeze + "hostname old\n".repeat(6) }

    expect run_command("f squeeze --cut-after 9") == power_failure
    expect run_command("f", input: "salvage\nsalvage 0\nsalvage 1,243\n") == CommandResult {
      stdout: """
        address  state  size  name
              0  live     12  boot
          1,243  live     16  cfg
        Found 2 whole files.
        boot loader
        hostname edge-1

        """,
    }

    expect run_command("f salvage 131") == no_whole_file
  })
}

test "salvage finds a file with damaged marks among junk" with scenarios {
  with_image(() => {
    label = concat(["SQZFLSH1", [64, 0, 0, 0, 1, 0, 0, 0], "p /#", [0; 12]])
    file = concat(["????", [3, 14, 0, 0, 0, '1', 0x16], "HGak*Jcfghostname r116\n"])
    write_file("bad", concat([label, "junk.", file, ".".repeat(114), [0; 4]]))
    expect run_command("bad squeeze") == damaged_log
    expect run_command("bad", input: "salvage\nsalvage 5\n") == CommandResult {
      stdout: """
        address  state    size  name
              5  unknown    14  cfg
        Found 1 whole file.
        hostname r116

        """,
    }
  })
}

test "salvage prints an empty table, and names a copy that only lacks its mark" with scenarios {
  with_image(() => {
    outcome = run_command("f", input: "salvage\nsalvage boot\n")
    expect outcome.stdout == "address  state  size  name\nFound 0 whole files.\n"
    expect outcome.exit_code == 2
    copy_file("a", 20)
    flip_mark(1, live_mark)
    expect output_of("f salvage") == """
      address  state       size  name
            0  incomplete     2  a
      Found 1 whole file.

      """
    expect output_of("f salvage 0") == "aa"
  })
}

test "a wiped header doesn't hide files without a word" with scenarios {
  with_example(() => {
    _ = output_of("f copy old.cfg new.cfg")
    hidden = place_of(4).start
    ios = place_of(3).start
    fill_cells(ios, ios.round_up(size_of_sectors()), 0xFF)
    expect run_command("f list") == CommandResult {
      ..damage_at(ios),
      stdout: """
        #  state  sector  address   size  name
        1  live        0        0  8,893  boot.bin
        2  live        2    8,918  1,892  old.cfg

        """,
    }

    expect run_command("f get new.cfg") == damage_at(ios)
    expect run_command("f get new.cfg -n 4") == damage_at(ios)
    expect output_of("f get old.cfg") == read_file("old.cfg")
    expect output_of("f salvage {hidden.with_commas()}") == read_file("old.cfg")
    expect run_command("f delete new.cfg") == refusal("no live file has that name")
  })
}

type SectorCell = Int where 0 <= it < capacity

test "space is only called free, or a file absent, if nothing is left there" (
  wiped_to: SectorCell,
  stray_at: SectorCell?,
) with scenarios {
  number = each(1..=5)
  with_gaps(() => {
    from = place_of(number).start
    fill_cells(from, max(wiped_to, from + header_size), 0xFF)
    if stray_at is some(at) and at >= from + header_size { flip_bits(at, 1) }
    listing = run_command("f list")
    if cells(from, capacity).all(byte => byte == 0xFF) {
      expect listing.exit_code == 0 and listing.stdout.ends_with(" {capacity - from} free\n")
      expect run_command("f get e") == refusal("no live file has that name")
      expect run_command("f get e -n 5")
        == refusal("the listing has no file with that name and number")
    } else {
      expect CommandResult { ..listing, stdout: "" } == damage_at(from)
      expect not listing.stdout.contains("free")
      expect run_command("f get e") == damage_at(from)
      expect run_command("f get e -n 5") == damage_at(from)
    }
  })
}

test "a file with a damaged name can be deleted by its number" with scenarios {
  with_example(() => {
    damage_name(2, from: 'o', to: 'o' | 0x80)
    expect run_command("f verify") == refusal("these files are damaged: \u{FFFD}ld.cfg")
    expect output_of("f delete -n 2")
      == "Deleted \u{FFFD}ld.cfg. It can be restored until the next squeeze.\n"
    expect output_of("f verify").starts_with("Checked 2 live files ")
  })
}

// A bit of the 600 bytes that the files of `with_gaps` take up.
type FileBit = Int where 0 <= it < 600 * 8

test "whichever bit flips, delete -n takes a live file that it broke, and no other" (bit: FileBit)
    with scenarios {
  with_gaps(() => {
    places = List.filled_by(5, index => place_of(index + 1))
    flip_bits(bit / 8, u8(1 << (bit % 8)))
    for number in 0..=6 {
      var expected = cells(0, cell_count)
      outcome = run_command("f delete -n {number}")
      if number is 1 | 3 | 5 and places[number - 1].name <= bit / 8 < places[number - 1].end {
        expect outcome.exit_code == 0
        expected[places[number - 1].start] ^= deleted_mark
        _ = output_of("f verify")
      } else {
        expect outcome.exit_code == 1 and outcome.stdout == ""
      }

      expect cells(0, cell_count) == expected
    }
  })
}

test "delete -n refuses a sound file, a wrong number, a name and a damaged header" with scenarios {
  with_gaps(() => {
    for number in [2, 3] { damage_contents(number) }
    expect_no_change(
      "f delete -n 1",
      refusal("that file's checksum is right. Delete it by its name"),
    )
    for number in [Int.min_value(), -1, 0, 2, 4, 6, Int.max_value()] {
      expect_no_change(
        "f delete -n {number}",
        refusal("the listing has no live file with that number"),
      )
    }

    for line in ["delete", "delete c -n 3"] {
      expect_misuse("f {line}")
      expect_misuse("f", input: line)
    }

    damage_header(5)
    expect run_command("f delete -n 3") == damage_at(place_of(5).start)
  })
}

test "whatever fails on the host, delete -n happens or doesn't" with scenarios {
  with_deleted_file(() => {
    damage_contents(2)
    check_all_or_nothing("f delete -n 2", reads: ["f list"], ignored_files: ["f"])
  })
}

test "a squeeze at the same time can't turn delete -n on a sound file" with scenarios {
  with_gaps(() => {
    damage_contents(3)
    check_concurrent("f delete -n 3", "f squeeze")
  })
}

fn old_version(number: Int) -> Text {
  "The old version is file {number}. It can be restored until the next squeeze.\n"
}

test "copy --replace deletes the old version, even a damaged one" with scenarios {
  is_damaged = each(false, true)
  with_deleted_file(() => {
    if is_damaged { damage_contents(2) }
    write_file("new", "new")
    expect output_of("f copy new b --replace") == "Copied b, 3 bytes.\n" + old_version(2)
    expect output_of("f copy new a --replace") == "Copied a, 3 bytes.\n"
    expect output_of("f get b") == "new"
    outgoing = place_of(2).start
    expect cells(outgoing, outgoing + marks_size) == [0xF8, 0xFF, 0xFF, 0xFF]
    _ = output_of("f verify")
  })
}

test "a sound file with the same contents is left alone, and needs no room" with scenarios {
  with_image(() => {
    copy_file("a", 300)
    copy_file("b", 200)
    damage_contents(2)
    expect output_of("f copy b --replace") == "Copied b, 182 bytes.\n" + old_version(2)
    expect run_command("f copy b --replace --cut-after 0").exit_code == 0
    write_file("c", "")
    expect run_command("f copy c b --replace --cut-after 4") == power_failure
    expect_no_change("f copy a --replace", CommandResult { stdout: "a is unchanged.\n" })
    expect_no_change("f copy c b --replace", CommandResult { stdout: "b is unchanged.\n" })
  })
}

test "a replace refuses damage that a cut would be mistaken for" with scenarios {
  with_image(() => {
    for name in ["a", "c", "d"] { copy_file(name, 100) }
    damage_name(3, from: 'd', to: 'e')
    expect_no_change(
      "f copy a e --replace",
      refusal("the live file's name is damaged, so it may be another file. Delete it first"),
    )

    damage_name(2, from: 'c', to: 'a')
    for name in ["a", "e"] {
      expect_no_change(
        "f copy a {name} --replace",
        refusal("the flash is damaged: two live files share a name. Run verify"),
      )
    }

    damage_header(2)
    expect_no_change("f copy a --replace", damage_at(place_of(2).start))
  })
}

test "a cut copy --replace leaves one live version, even if the old one is damaged" with scenarios {
  cut_after = each(0..6)
  is_damaged = each(false, true)
  with_deleted_file(() => {
    if is_damaged { damage_contents(2) }
    expect run_command("f copy a b --replace --cut-after {cut_after}") == power_failure
    expect output_of("f list").count(" live  ") == 1
    if is_damaged and cut_after < 4 {
      expect run_command("f verify") == refusal("these files are damaged: b")
    } else {
      expect output_of("f get b") == read_file(if cut_after < 4 { "b" } else { "a" })
      _ = output_of("f verify")
    }
  })
}

test "whatever fails on the host, a replace happens or doesn't" with scenarios {
  with_deleted_file(() => {
    check_all_or_nothing("f copy a b --replace", reads: ["f get b"], ignored_files: ["f"])
  })
}

// File 1 is a deleted version of a, and file 3 is the live one.
fn with_two_versions(scene: fn()) {
  with_deleted_file(() => {
    copy_file("a", 20)
    scene()
  })
}

test "restore --replace swaps the versions, and is a plain restore with no live one"
    with scenarios {
  with_two_versions(() => {
    expect output_of("f restore a --replace") == "Restored a.\n" + old_version(3)
    expect output_of("f get a") == "a".repeat(112)
    expect output_of("f restore a --replace") == "Restored a.\n" + old_version(1)
    expect output_of("f get a") == "aa"
    _ = output_of("f delete a")
    damage_contents(3)
    expect run_command("f restore a --replace") == may_be_last("a")
    expect output_of("f restore a --replace -n 3") == "Restored a.\n"
  })
}

test "restore --replace refuses all but a sound, deleted version" with scenarios {
  with_two_versions(() => {
    expect_no_change("f restore b --replace", refusal("no deleted file has that name"))
    expect_no_change(
      "f restore a --replace -n 3",
      refusal("that number is the live file's. Pick a deleted one"),
    )
    expect_no_change(
      "f restore a --replace -n {each(0, 2, 4)}",
      refusal("the listing has no file with that name and number"),
    )

    _ = output_of("f delete b")
    damage_contents(2)
    expect_no_change("f restore a --replace", newer_is_damaged)

    damage_contents(1)
    expect_no_change(
      "f restore a --replace -n 1",
      refusal("that file is damaged: its checksum is wrong"),
    )

    damage_header(3)
    expect_no_change("f restore a --replace", damage_at(place_of(3).start))
  })
}

test "a swap needs no room until a file's 15th restore" with scenarios {
  is_full = each(false, true)
  with_two_versions(() => {
    if is_full { copy_file("c", 500) }
    for _ in 0..28 { _ = output_of("f restore a --replace") }
    if is_full {
      expect_no_change(
        "f restore a --replace",
        refusal("no room: that needs 130 bytes, and the flash has 0 bytes free"),
      )
    } else {
      expect output_of("f restore a --replace") == "Restored a.\n" + old_version(3)
      expect output_of("f get a") == output_of("f salvage {place_of(4).start}")
    }
  })
}

test "a rollback on a full flash can be tried again after a cut, even at the last restore"
    with scenarios {
  with_two_versions(() => {
    copy_file("c", 500)
    for _ in 0..26 { _ = output_of("f restore a --replace") }
    set_mark_count(1, 30)  // This is the 14th restore's mark, without the one that follows it.
    expect output_of("f get a") == "aa"
    expect output_of("f restore a --replace") == "Restored a.\n" + old_version(3)
    expect output_of("f get a") == "a".repeat(112)
  })
}

test "a cut restore leaves one live version" with scenarios {
  (cut_after, contents) = each((0, "aa"), (1, "a".repeat(112)))
  with_two_versions(() => {
    expect run_command("f restore a --replace --cut-after {cut_after}") == power_failure
    expect output_of("f get a") == contents
    _ = output_of("f verify")
    _ = output_of("f delete a")
    expect run_command("f restore a -n 3 --cut-after 0") == power_failure
  })
}

test "whatever fails on the host, a rollback happens or doesn't" with scenarios {
  with_two_versions(() => {
    check_all_or_nothing("f restore a --replace", reads: ["f list"], ignored_files: ["f"])
  })
}

fn no_room(needed: Int, advice: Str) -> CommandResult {
  refusal("no room: that needs {needed} bytes, and the flash has 200 bytes free{advice}")
}

// In `with_gaps`, 200 bytes are free, a squeeze recovers 150, and c takes up 100.
test "a copy with no room says what would make it fit" with scenarios {
  (span, arguments, advice) = each(
    (201, "n", ". With --squeeze it would fit"),
    (350, "n c --replace", ". With --squeeze it would fit"),
    (351, "n c --replace", ". It would only fit without the old version"),
    (450, "n c --replace --squeeze", ". It would only fit without the old version"),
    (451, "n c --replace --squeeze", ""),
    (351, "n --replace --squeeze", ""),
  )
  with_gaps(() => {
    write_file("n", "n".repeat(span - 18))
    expect_no_change("f copy {arguments}", no_room(span, advice))
  })
}

test "copy --squeeze only squeezes if it has to" with scenarios {
  with_gaps(() => {
    write_file("n", "n".repeat(182))
    expect output_of("f copy n --squeeze") == "Copied n, 182 bytes.\n"
    write_file("o", "o".repeat(132))
    expect output_of("f copy o c --replace --squeeze")
      == "Squeezed with 11 erases: 150 bytes recovered, 150 free.\nCopied c, 132 bytes.\n"
        + old_version(2)
    expect output_of("f get c") == read_file("o")
    expect output_of("f get c -n 2") == read_file("c")
  })
}

test "copy --squeeze doesn't squeeze for a copy that would be refused" with scenarios {
  with_gaps(() => {
    write_file("n", "n".repeat(200))
    expect_no_change("f copy n c --squeeze", refusal("a live file already has that name"))
    flip_last_free_bit()
    expect_no_change("f copy n --squeeze", damage_at(last_sector))
    flip_last_free_bit()
    damage_name(1, from: 'a', to: 'c')
    expect_no_change(
      "f copy n e --replace --squeeze",
      refusal("the flash is damaged: two live files share a name. Run verify"),
    )
  })
}

test "a cut counts on through the squeeze's 24 operations and the replace's 6" with scenarios {
  cut_after = each(0..=30)
  with_gaps(() => {
    write_file("n", "n".repeat(200))
    outcome = run_command("f copy n c --replace --squeeze --cut-after {cut_after}")
    expect if cut_after < 30 { outcome == power_failure } else { outcome.exit_code == 0 }
    if 2 <= cut_after < 24 {
      expect_no_change(
        "f copy n c --replace --squeeze",
        refusal("a squeeze was interrupted. Run squeeze to finish it"),
      )
      _ = output_of("f squeeze")
    }

    expect output_of("f get c") == read_file(if cut_after < 28 { "c" } else { "n" })
    _ = output_of("f verify")
  })
}

test "no other command comes between a copy's squeeze and its file" with scenarios {
  set_time_limit(120s)
  other = each("f copy a g", "f restore b", "f restore c --replace", "f list")
  with_gaps(() => {
    write_file("n", "n".repeat(300))
    check_concurrent("f copy n c --replace --squeeze", other)
  })
}

// Writes a boot loader, and three versions each of a configuration and of firmware, on the host.
fn write_versions() {
  write_file("boot", "boot ".repeat(25) + "boot\n")
  write_file("v1", "hostname edge-1\n")
  write_file("v2", "hostname edge-2\n")
  write_file("v3", "hostname edge-3\nip routing\n")
  for (version, size) in [(1, 300), (2, 497), (3, 498)] {
    write_file("ios{version}", "ios 15.{version} ".repeat(60).first_bytes(size - 1) + "\n")
  }
}

test "upgrades and rollbacks at the console" with scenarios {
  with_machine(() => {
    write_versions()
    expect run_command("f", input: """
      format --sector-size 128 --sectors 8
      copy boot
      copy v1 cfg --replace
      copy ios1 ios
      copy v2 cfg --replace --squeeze
      copy v2 cfg --replace
      list
      get cfg
      """)
      == CommandResult {
        stdout: """
          Formatted 8 sectors of 128 bytes, with a spare sector and a progress area of 92 bytes.
          Copied boot, 130 bytes.
          Copied cfg, 16 bytes.
          Copied ios, 300 bytes.
          Copied cfg, 16 bytes.
          The old version is file 2. It can be restored until the next squeeze.
          cfg is unchanged.
          #  state    sector  address  size  name
          1  live          0        0   130  boot
          2  deleted       1      151    16  cfg
          3  live          1      187   300  ios
          4  live          3      507    16  cfg
          1,024 bytes: 507 live, 36 recoverable, 481 free
          hostname edge-2

          """,
      }

    expect run_command("f", input: """
      restore cfg --replace
      get cfg
      salvage
      copy v3 cfg --replace
      restore cfg --replace -n 2
      verify
      restore cfg --replace -n 2
      """)
      == CommandResult {
        ..refusal("that number is the live file's. Pick a deleted one"),
        stdout: """
          Restored cfg.
          The old version is file 4. It can be restored until the next squeeze.
          hostname edge-1
          address  state    size  name
                0  live      130  boot
              151  live       16  cfg
              187  live      300  ios
              507  deleted    16  cfg
          Found 4 whole files.
          Copied cfg, 27 bytes.
          The old version is file 2. It can be restored until the next squeeze.
          Restored cfg.
          The old version is file 5. It can be restored until the next squeeze.
          Checked 3 live files and the free space. Nothing is damaged.

          """,
      }

    free = "and the flash has 434 bytes free"
    expect_no_change(
      "f copy ios2 ios --replace",
      refusal("no room: that needs 517 bytes, {free}. With --squeeze it would fit"),
    )
    expect_no_change(
      "f copy ios3 ios --replace --squeeze",
      refusal("no room: that needs 518 bytes, {free}. It would only fit without the old version"),
    )
    expect_no_change("f copy ios2 ios --squeeze", refusal("a live file already has that name"))
    expect run_command("f", input: """
      list
      copy ios2 ios --replace --squeeze
      copy ios2 ios --replace --squeeze
      restore ios --replace
      list
      """)
      == CommandResult {
        stdout: """
          #  state    sector  address  size  name
          1  live          0        0   130  boot
          2  live          1      151    16  cfg
          3  live          1      187   300  ios
          4  deleted       3      507    16  cfg
          5  deleted       4      543    27  cfg
          1,024 bytes: 507 live, 83 recoverable, 434 free
          Squeezed with 5 erases: 83 bytes recovered, 517 free.
          Copied ios, 497 bytes.
          The old version is file 3. It can be restored until the next squeeze.
          ios is unchanged.
          Restored ios.
          The old version is file 4. It can be restored until the next squeeze.
          #  state    sector  address  size  name
          1  live          0        0   130  boot
          2  live          1      151    16  cfg
          3  live          1      187   300  ios
          4  deleted       3      507   497  ios
          1,024 bytes: 507 live, 517 recoverable, 0 free

          """,
      }
  })
}

test "an upgrade that's cut in its squeeze, at the console" with scenarios {
  with_machine(() => {
    write_versions()
    expect run_command("f", input: """
      format --sector-size 128 --sectors 8
      copy ios2 junk
      copy v1 cfg
      delete junk
      copy ios3 cfg --replace --squeeze --cut-after 5
      """)
      == CommandResult {
        ..power_failure,
        stdout: """
          Formatted 8 sectors of 128 bytes, with a spare sector and a progress area of 92 bytes.
          Copied junk, 497 bytes.
          Copied cfg, 16 bytes.
          Deleted junk. It can be restored until the next squeeze.

          """,
      }

    expect run_command("f", input: """
      squeeze
      get cfg
      copy ios3 cfg --replace --squeeze
      list
      restore cfg --replace --cut-after 0
      """)
      == CommandResult {
        ..power_failure,
        stdout: """
          Finished the interrupted squeeze with 6 erases: 518 bytes recovered, 988 free.
          hostname edge-1
          Copied cfg, 498 bytes.
          The old version is file 1. It can be restored until the next squeeze.
          #  state    sector  address  size  name
          1  deleted       0        0    16  cfg
          2  live          0       36   498  cfg
          1,024 bytes: 518 live, 36 recoverable, 470 free

          """,
      }
  })
}

// Copies files that each hold their own name.
fn copy_files(names: [Str]) {
  for name in names {
    write_file("source", name)
    _ = output_of("f copy source {name}")
  }
}

fn deleted_lines(names: [Str]) -> Text {
  names.map(name => "Deleted {name}. It can be restored until the next squeeze.\n").join("")
}

const no_live_match = refusal("no live file's name starts with that")

test "delete --prefix clears one bit of each live file whose name starts with those bytes"
    with scenarios {
  with_image(() => {
    copy_files(["ab2", "a", "Ab3", "ab", "cab", "ab1", "ab4"])
    _ = output_of("f delete ab4")
    var expected = cells(0, cell_count)
    for number in [1, 4, 6] { expected[place_of(number).start] ^= deleted_mark }
    expect output_of("f delete ab --prefix") == deleted_lines(["ab2", "ab", "ab1"])
    expect cells(0, cell_count) == expected
    for prefix in ["ab", "a*", "?", ".", "b", "cabs"] {
      expect_no_change("f delete '{prefix}' --prefix", no_live_match)
    }
  })
}

test "delete --prefix refuses a number, no name and a damaged header" with scenarios {
  with_gaps(() => {
    for line in [
      "--prefix",
      "'' --prefix",
      "--prefix -n 1",
      "a --prefix -n 1",
      "a --prefix --replace",
    ] {
      expect_misuse("f delete {line}")
      expect_misuse("f", input: "delete {line}")
    }

    damage_header(5)
    for prefix in ["a", "z"] {
      expect_no_change("f delete {prefix} --prefix", damage_at(place_of(5).start))
    }
  })
}

test "after a cut replace, delete --prefix marks the other version only if it takes that name"
    with scenarios {
  with_cut_replace(() => {
    before = cells(0, place_of(1).end)
    expect output_of("f delete b --prefix") == deleted_lines(["b"])
    expect cells(0, place_of(1).end) == before
    expect output_of("f delete a --prefix") == deleted_lines(["a"])
    expect output_of("f list").count(" live  ") == 0
  })
}

test "delete --prefix takes every live file that damage has given one name" with scenarios {
  with_image(() => {
    copy_files(["a", "c", "e"])
    damage_name(2, from: 'c', to: 'a')
    damage_name(3, from: 'e', to: 'a')
    expect output_of("f delete a --prefix") == deleted_lines(["a", "a", "a"])
    expect output_of("f list").count(" live  ") == 0
  })
}

test "delete --prefix doesn't make another name's two live files pass for a cut replace"
    with scenarios {
  with_cut_replace(() => {
    copy_files(["c"])
    damage_name(4, from: 'c', to: 'b')  // Now b has two live files as well.
    expect output_of("f list").count(" live  ") == 4
    expect_no_change(
      "f delete b --prefix",
      refusal("the flash is damaged: two live files share a name. Run verify"),
    )

    expect output_of("f delete a --prefix") == deleted_lines(["a", "a"])
    expect output_of("f list").count(" live  ") == 2
  })
}

fn restored_lines(names: [Str]) -> Text { names.map(name => "Restored {name}.\n").join("") }

const no_restorable_match = refusal("no name that starts with that can be restored")

test "restore --prefix takes each free name's newest file, in the listing's order" with scenarios {
  with_image(() => {
    copy_files(["a2", "a", "A3", "ba", "a1", "a4"])
    for prefix in ["a", "A", "b"] { _ = output_of("f delete {prefix} --prefix") }
    copy_files(["a2", "a4"])
    _ = output_of("f delete a2")
    wanted = [2, 5, 7].map(number => place_of(number).start)
    expect run_command("f copy source a5 --cut-after 3") == power_failure
    var expected = cells(0, cell_count)
    for start in wanted { expected[start] ^= restored_mark }
    expect output_of("f restore a --prefix") == restored_lines(["a", "a1", "a2"])
    expect cells(0, cell_count) == expected
    for prefix in ["a", "a4", "a5", "*", "bar"] {
      expect_no_change("f restore '{prefix}' --prefix", no_restorable_match)
    }
  })
}

test "restore --prefix refuses a number, --replace, no name and a damaged header" with scenarios {
  with_gaps(() => {
    for line in ["--prefix", "'' --prefix", "b --prefix -n 2", "b --prefix --replace"] {
      expect_misuse("f restore {line}")
      expect_misuse("f", input: "restore {line}")
    }

    damage_header(5)
    for prefix in ["b", "z"] {
      expect_no_change("f restore {prefix} --prefix", damage_at(place_of(5).start))
    }
  })
}

test "restore --prefix skips the other version of a cut replace" with scenarios {
  with_cut_replace(() => expect_no_change("f restore a --prefix", no_restorable_match))
}

// Four deleted files. The marks of a22 and a4 have run out.
fn with_worn_files(scene: fn()) {
  with_image(() => {
    copy_files(["a1", "a22", "a33", "a4"])
    _ = output_of("f delete a --prefix")
    for number in [2, 4] { set_mark_count(number, 31) }
    scene()
  })
}

test "a restore --prefix that's refused at a later file changes nothing" with scenarios {
  with_worn_files(() => {
    copy_file("b", 67)

    // The copy of a4 would follow that of a22, and only it would end near the stray bit.
    second_copy = place_of(5).end + place_of(2).end - place_of(2).start
    (address, outcome) = each(
      (place_of(2).end - 1, refusal("that file is damaged: its checksum is wrong")),
      (place_of(3).end - 1, newer_is_damaged),
      (second_copy + 72, damage_at(second_copy)),
    )
    flip_bits(address, 1)
    expect_no_change("f restore a --prefix", outcome)
    expect output_of("f restore a1 --prefix") == restored_lines(["a1"])
  })
}

test "restore --prefix needs room for all of its copies" with scenarios {
  free = each(43, 44)
  with_worn_files(() => {
    copy_file("b", capacity - place_of(4).end - free)
    if free == 43 {
      expect_no_change(
        "f restore a --prefix",
        refusal("no room: that needs 44 bytes, and the flash has 43 bytes free"),
      )
    } else {
      expect output_of("f restore a --prefix") == restored_lines(["a1", "a22", "a33", "a4"])
      _ = output_of("f verify")
    }
  })
}

// A mark is one operation, and a copy is five. A cut in the last of those still sets its mark.
test "a cut counts on through all the files of a restore --prefix" with scenarios {
  cut_after = each(0..=12)
  with_worn_files(() => {
    outcome = run_command("f restore a --prefix --cut-after {cut_after}")
    expect if cut_after < 12 { outcome == power_failure } else { outcome.exit_code == 0 }
    for (name, operation) in [("a1", 0), ("a22", 5), ("a33", 6), ("a4", 11)] {
      expect run_command("f get {name}")
        == if cut_after < operation {
          refusal("no live file has that name")
        } else {
          CommandResult { stdout: name }
        }
    }

    _ = output_of("f verify")
  })
}

test "no other command comes between the files of a prefix" with scenarios {
  set_time_limit(120s)
  command = each("f delete a --prefix", "f restore a --prefix")
  other = each("f list", "f squeeze", "f copy source a3", "f delete a --prefix")
  with_image(() => {
    copy_files(["a1", "a2", "a3", "a4"])
    for name in ["a1", "a3"] { _ = output_of("f delete {name}") }
    check_concurrent(command, other)
  })
}

test "crash files are deleted and restored by a prefix at the console" with scenarios {
  with_machine(() => {
    write_file("a", "trap 1\n")
    write_file("b", "trap 22\n")
    write_file("cfg", "hostname edge-1\n")
    expect run_command("f", input: """
      format --sector-size 128 --sectors 8
      copy a crash_2
      copy cfg
      copy b crash_1
      copy a Crash_3
      copy a old_crash
      copy a crash
      delete crash --prefix
      list
      """)
      == CommandResult {
        stdout: """
          Formatted 8 sectors of 128 bytes, with a spare sector and a progress area of 92 bytes.
          Copied crash_2, 7 bytes.
          Copied cfg, 16 bytes.
          Copied crash_1, 8 bytes.
          Copied Crash_3, 7 bytes.
          Copied old_crash, 7 bytes.
          Copied crash, 7 bytes.
          Deleted crash_2. It can be restored until the next squeeze.
          Deleted crash_1. It can be restored until the next squeeze.
          Deleted crash. It can be restored until the next squeeze.
          #  state    sector  address  size  name
          1  deleted       0        0     7  crash_2
          2  live          0       31    16  cfg
          3  deleted       0       67     8  crash_1
          4  live          0       99     7  Crash_3
          5  live          1      130     7  old_crash
          6  deleted       1      163     7  crash
          1,024 bytes: 100 live, 92 recoverable, 832 free

          """,
      }

    expect_no_change("f delete crash --prefix", no_live_match)
    expect run_command("f", input: """
      copy b crash_2
      delete crash_2
      copy cfg crash
      restore cr --prefix
      get crash_2
      list
      """)
      == CommandResult {
        stdout: """
          Copied crash_2, 8 bytes.
          Deleted crash_2. It can be restored until the next squeeze.
          Copied crash, 16 bytes.
          Restored crash_1.
          Restored crash_2.
          trap 22
          #  state    sector  address  size  name
          1  deleted       0        0     7  crash_2
          2  live          0       31    16  cfg
          3  live          0       67     8  crash_1
          4  live          0       99     7  Crash_3
          5  live          1      130     7  old_crash
          6  deleted       1      163     7  crash
          7  live          1      192     8  crash_2
          8  live          1      224    16  crash
          1,024 bytes: 202 live, 60 recoverable, 762 free

          """,
      }

    expect_no_change("f restore crash --prefix", no_restorable_match)
    expect_no_change("f restore crash --prefix --replace", CommandResult {
      ..refusal("restore --prefix takes neither -n nor --replace"),
      exit_code: 2,
    })

    expect_no_change("f delete 'crash*' --prefix", no_live_match)
    expect run_command("f", input: "delete c --prefix\nrestore crash --prefix --cut-after 1\n")
      == CommandResult {
        ..power_failure,
        stdout: deleted_lines(["cfg", "crash_1", "crash_2", "crash"]),
      }

    expect run_command("f", input: """
      get crash_1
      restore cfg --prefix
      restore crash
      get crash
      delete crash_
      """)
      == CommandResult {
        ..refusal("no live file has that name"),
        stdout: "trap 22\nRestored cfg.\nRestored crash.\nhostname edge-1\n",
      }
  })
}

// An empty image of four sectors of 256 bytes. On the host, files r1 to r4 are of one size, and so
// are b1 to b3.
fn with_secrets(scene: fn()) {
  with_image(sector_size: 256, sectors: 4, () => {
    for number in 1..=4 { write_file("r{number}", "secret {number}\n") }
    for number in 1..=3 { write_file("b{number}", "{number}".repeat(237)) }
    scene()
  })
}

type Flip = staged | mark | done

test "a flipped status or mark doesn't cost a file of the same size without a word" with scenarios {
  (script, flip) = each(
    ("copy r1 cfg; copy r2 cfg --replace; squeeze; copy r3 cfg --replace", Flip.staged),
    ("copy r1; copy r2; copy r3; copy r4; delete r2", Flip.mark),
    ("copy b1; copy b2; copy b3; delete b1", Flip.done),
  )
  with_secrets(() => {
    prepare(script.split(';').list())
    expect run_command("f squeeze --cut-after 2") == power_failure
    match flip {
      :staged => flip_first_status(staged_bit)
      :mark => flip_mark(2, deleted_mark)
      :done => flip_first_status(done_bit)
    }

    expect run_command("f squeeze") == squeeze_warning
    _ = output_of("f list")
  })
}

test "a cut in erasing the flag doesn't swallow the squeeze's warning" with scenarios {
  with_secrets(() => {
    prepare(["copy r1", "copy r2", "copy r3", "copy r4", "delete r2"])
    expect run_command("f squeeze --cut-after 2") == power_failure
    flip_mark(2, deleted_mark)
    expect run_command("f squeeze --cut-after 6") == squeeze_warning
    expect output_of("f squeeze") == "There's nothing to squeeze.\n"
  })
}

test "a squeeze that an earlier release began can be finished" with scenarios {
  // That release's plan for this image, with the first sector where the seal now lies.
  plan: List<u32> = [0x78A2EB3D, 1, 600, 450, 100, 50, 230, 50, 450, 150, 550, 50, 600, 0]
  with_gaps(() => {
    expect run_command("f squeeze --cut-after {each(2..24)}") == power_failure
    for index, word in plan { set_cells(log_start() + 4 * index, word.le_bytes()) }
    expect output_of("f squeeze").ends_with(": 150 bytes recovered, 350 free.\n")
    expect_gaps_closed()
  })
}

const newer_is_damaged =
  refusal("a newer deleted file is damaged, and may have had that name. Pick one with -n")

fn may_be_last(name: Str) -> CommandResult {
  refusal("{name} has an earlier version that may have been deleted last. Pick one with -n")
}

const rollback = ["copy r1 cfg", "copy r2 cfg --replace", "restore cfg --replace"]

test "a restore doesn't bring back the version that was rolled back" with scenarios {
  with_secrets(() => {
    prepare(rollback)
    _ = output_of("f delete cfg")
    expect_no_change("f restore cfg {each("", "--replace", "--prefix")}", may_be_last("cfg"))
    _ = output_of("f restore cfg -n 1")
    expect output_of("f get cfg") == "secret 1\n"
  })
}

test "a restore that's in doubt is refused for the whole prefix, and for a rollback"
    with scenarios {
  with_secrets(() => {
    prepare(["copy r4 c1"])
    prepare(rollback)
    _ = output_of("f delete c --prefix")
    expect_no_change("f restore c --prefix", may_be_last("cfg"))
    expect run_command("f", input: "restore cfg -n 2\nget cfg\ncopy r3 cfg --replace\n")
      == CommandResult {
        stdout: "Restored cfg.\nsecret 1\nCopied cfg, 9 bytes.\n" + old_version(2),
      }

    expect_no_change("f restore cfg --replace", may_be_last("cfg"))
    expect output_of("f restore c --prefix") == "Restored c1.\n"
    expect output_of("f get cfg") == "secret 3\n"
    expect_no_change("f restore cfg", refusal("a live file already has that name"))
  })
}

test "an earlier version that's live, the same or never restored raises no doubt" with scenarios {
  with_secrets(() => {
    prepare(["copy r1 cfg", "copy r2 cfg --replace", "copy r3 cfg --replace"])
    for number in [3, 2] {
      expect output_of("f restore cfg --replace") == "Restored cfg.\n" + old_version(number)
    }

    expect output_of("f get cfg") == "secret 3\n"
    prepare(["copy r4 a", "delete a", "restore a", "delete a", "copy r4 a", "delete a"])
    expect output_of("f restore a") == "Restored a.\n"
    expect output_of("f list").contains("\n5  live ")
  })
}

test "damage that may hide a newer version is reported before the doubt" with scenarios {
  with_secrets(() => {
    prepare(rollback)
    prepare(["copy r3 cfh", "delete cf --prefix"])
    damage_contents(3)
    expect_no_change("f restore cfg {each("", "--prefix")}", newer_is_damaged)
  })
}

test "versions differ even if they share a checksum, or damage makes them alike" with scenarios {
  is_damaged = each(false, true)
  with_secrets(() => {
    // Contents of one size that end with their own CRC-32 all have the same checksum.
    for name in ["r1", "r2"] {
      var contents = read_file_bytes(name) else panic("there's no such file")
      if not is_damaged { contents.put_le32(crc.crc32(0, contents)) }
      write_file(name, contents)
    }

    prepare(rollback)
    _ = output_of("f delete cfg")
    (first, second) = (place_of(1), place_of(2))
    if is_damaged {
      flip_bits(first.contents + "secret ".size, '1' ^ '2')
    } else {
      expect cells(first.start + marks_size, first.name)
        == cells(second.start + marks_size, second.name)
    }

    expect_no_change("f restore cfg", may_be_last("cfg"))
  })
}

test "a default name is the same on the command line as at the console" with scenarios {
  name = "edge\u{200F}.cfg"
  with_secrets(() => {
    write_file(name, "v1\n")
    expect run_command("f", input: "copy {name}").stdout == "Copied edge\u{FFFD}.cfg, 3 bytes.\n"
    write_file(name, "v2\n")
    expect output_of("f copy ./{name} --replace")
      == "Copied edge\u{FFFD}.cfg, 3 bytes.\n" + old_version(1)
    expect output_of("f get {name}") == "v2\n"
  })
}

// What a name can be made of. `escape` is the character that stands for 0xFC in an argument.
table Piece | bytes: List<u8> {
  letter    | ['n']
  accent    | [0xC3, 0xA9]
  space     | [' ']
  quote     | ['"']
  backslash | ['\\']
  control   | [0x1B]
  direction | [0xE2, 0x80, 0x8F]
  replaced  | [0xEF, 0xBF, 0xBD]
  escape    | [0xF4, 0x8F, 0xBB, 0xBC]
  latin_1   | [0xFC]
  cut_short | [0xC3]
}

type Pieces = List<Piece> where 1 <= it.size <= 3

test "a name is stored and found as its bytes, or else refused as not UTF-8" (pieces: Pieces)
    with scenarios {
  is_given = each(false, true)
  name = pieces.flat_map(piece => piece.bytes).repeat(each(1, 20))
  argument = system.decode_file_name(name)
  path = "caf\u{10FEE9}/{argument}"
  command = shlex.join(if is_given { ["f", "copy", "r1", argument] } else { ["f", "copy", path] })
  with_secrets(() => {
    write_file(path, "secret 1\n")
    if name.utf8() is some(text) {
      expect run_command(command).exit_code == 0
      expect cells(header_size, header_size + name.size + 9) == name + "secret 1\n".bytes
      expect run_command("f", input: shlex.join(["get", text])).stdout == "secret 1\n"
      for action in ["delete", "restore", "delete --prefix", "restore --prefix"] {
        _ = output_of("f {action} {shlex.join([argument])}")
      }

      expect output_of(shlex.join(["f", "get", argument])) == "secret 1\n"
      write_file(argument, "secret 1\n")
      expect run_command("f", input: shlex.join(["copy", text, "--replace"])).stdout
        .ends_with(" is unchanged.\n")
    } else {
      without_change(() => {
        outcome = run_command(command)
        expect outcome.exit_code == 2 and outcome.stderr.contains("isn't UTF-8")
      })
    }
  })
}

test "a file whose name isn't UTF-8 can be copied under another" with scenarios {
  with_secrets(() => {
    write_file("z\u{10FEFC}rich.cfg", "v1\n")
    expect output_of("f copy z\u{10FEFC}rich.cfg zurich.cfg") == "Copied zurich.cfg, 3 bytes.\n"
  })
}

test "the names that earlier releases made of other bytes can still be reached" with scenarios {
  // These were the names of a file in Latin-1 when it was given as NAME, and by default.
  name = each("z\u{10FEFC}rich.cfg", `z\x{fc}rich.cfg`)
  with_secrets(() => {
    expect run_command("f", input: "copy r1 '{name}'").exit_code == 0
    for action in ["delete", "restore", "delete --prefix", "restore --prefix"] {
      _ = output_of("f {action} '{name}'")
    }

    expect output_of("f get '{name}'") == "secret 1\n"
  })
}

fn also_deleted(number: Int, name: Str) -> Text {
  "File {number}, {name}, now counts as deleted too. It can be restored until the next squeeze.\n"
}

test "a deletion says that it leaves another name's pair looking like a cut replace"
    with scenarios {
  with_secrets(() => {
    prepare(["copy r1 a", "copy r2 a --replace", "copy r3 b", "copy r4 b --replace"])
    for number in [1, 3] { flip_mark(number, deleted_mark) }
    expect output_of("f delete a") == deleted_lines(["a"]) + also_deleted(3, "b")
    _ = output_of("f restore b --replace -n 3")
    expect output_of("f get b") == "secret 3\n"
  })
}

// The number and the name of each live file in the listing.
fn live_rows() -> List<(Int, Text)> {
  var rows = List<(Int, Text)>()
  for index, line in output_of("f list").lines() {
    if line.words().list() is [_, "live", _, _, _, name] { rows.push((index, name)) }
  }

  rows
}

test "whatever names and marks have flipped, a deletion names each file that it takes" (seed: u64)
    with scenarios {
  var rng = random.new(seed)
  with_image(() => {
    count = 3 + rng.below(4)
    for _ in 0..count {
      name = ["a", "c"][rng.below(2)]
      copy_file(name, 20)
      _ = output_of("f delete {name}")
    }

    // Most files come back, and a few have a flipped name or flipped contents.
    for number in 1..=count {
      if rng.below(6) > 0 { flip_mark(number, deleted_mark) }
      if rng.below(4) == 0 { flip_bits(place_of(number).name + rng.below(2), 'a' ^ 'c') }
    }

    while live_rows() is [_, ..] {
      before = live_rows()
      (number, name) = before[rng.below(before.size)]
      is_numbered = rng.below(2) == 0
      outcome = run_command(if is_numbered { "f delete -n {number}" } else { "f delete {name}" })
      after = live_rows()
      if outcome.exit_code != 0 {
        expect is_numbered and after == before
        continue
      }

      target = if is_numbered { number } else { before.filter(row => row.1 == name)[0].0 }
      others = before.filter(row => row.0 != target and not after.has(row))
      expect after.size == before.size - 1 - others.size
      expect outcome.stdout
        == deleted_lines([name]) + others.map(row => also_deleted(row.0, row.1)).join("")
    }
  })
}

// How many writes and syncs a command makes on the host, after a cut on a flash of that size.
fn host_changes(sectors: Int, arguments: Str) -> Int {
  image = "f{sectors}"
  _ = output_of("{image} format --sectors {sectors}")
  _ = output_of("{image} copy r1")
  expect run_command("{image} copy r2 r1 --replace --cut-after 2") == power_failure
  contents = read_file_bytes(image)
  before = main_host().edit_disk(disk => disk.changes_tried)
  expect run_command("{image} {arguments}").exit_code <= 1
  expect read_file_bytes(image) == contents
  main_host().edit_disk(disk => disk.changes_tried) - before
}

test "after a cut, a command that changes nothing writes no more on a larger flash" with scenarios {
  arguments = each(
    "copy r1 --replace",
    "copy r1 --replace --squeeze",
    "copy r1",
    "delete r2",
    "delete -n 1",
    "delete x --prefix",
    "restore r2",
    "restore r1 --replace",
    "restore r --prefix",
    "list",
    "get r1",
    "preview",
    "verify",
  )
  with_secrets(() => expect host_changes(16, arguments) == host_changes(1, arguments))
}

// A write whose sync failed can still be read back, so the copy may find nothing to do. The files
// are large so that no mark shares a disk block with another, which would save it by luck.
test "a file that's called unchanged stays so if the host loses power" with scenarios {
  (command, wanted) =
    each(("copy c a --replace", "c"), ("restore a --replace", "a"), ("squeeze", "b"))
  with_image(sector_size: 8192, sectors: 3, () => {
    for name in ["a", "b", "c"] { write_file(name, name.repeat(5000)) }
    for name in ["a", "b"] { _ = output_of("f copy {name} a --replace") }
    simulate(() => { _ = run_command("f {command}") })
    outcome = run_command("f copy {wanted} a --replace")
    if outcome == refusal("a squeeze was interrupted. Run squeeze to finish it") { return }
    expect outcome.exit_code == 0
    power_loss()
    expect output_of("f get a") == read_file(wanted)
  })
}
