// The commands: each opens the image, does its job, and says what it did.
import io
import system
import ./catalog { Name }
import ./changes { Change }
import ./chip { Chip }
import ./copying
import ./flash { Fault, Flash, Geometry }
import ./image { NotAnImage }
import ./queries { Answer, Query }
import ./refusals { Refusal }
import ./reports

// A copy only becomes a Change once its source has been read.
pub type Action =
  | format(Geometry)
  | copy_from(source: Path, name: Name, options: copying.Options, cut_after: Size?)
  | change(Change, cut_after: Size?)
  | query(Query, out: Path?)

// Why a command failed, in words for the user.
pub data Failure { message: Text, exit_code: u8 = 1 }

pub fn misuse(message: Str) -> Failure { Failure { message, exit_code: 2 } }

// Prints the message, and returns the exit code.
pub fn Failure.report(self) -> u8 {
  io.report(@exit_code, "squeezer: {system.unquoted_line(@message)}")
}

pub fn run(image_path: Path, action: Action) {
  perform(image_path, action) catch e {
    fail match e {
      Failure(failure) => failure
      Refusal(refusal) => Failure { message: reports.refusal(refusal) }
      NotAnImage(_) => Failure { message: "that file isn't a flash image, or its label is damaged" }
      Fault(:power_lost) => Failure { message: "the power failed", exit_code: 3 }
      Fault(:image_failed(error)) | io.Error(error) => Failure { message: "{error}" }
    }
  }
}

// Other files and the terminal are only used while the image is unlocked, so that a pipe from one
// command to another can't deadlock.
fn perform(image_path: Path, action: Action) {
  // The bytes that are handed over have passed their checksum, and are those of the file that was
  // asked for.
  claim before hand_over(contents, _) {
    last catalog.read_contents(_, entry) returned checked
      and contents == checked[..]
      and match action {
        :query(:get(name, number), _) => last catalog.scan returned files
          and entry.name == name.bytes
          and if number is some(chosen) {
            files.entries.get(chosen - 1) == entry
          } else {
            files.entries.has(entry) and every other in files.entries {
              (other.is_live() and other.name == name.bytes) == (other == entry)
            }
          }
        :query(:salvage(address), _) => entry.at == address
        else => false
      }
  }

  claim never uses io.save_or_print except [hand_over]

  match action {
    :format(geometry) => {
      image.create(image_path, geometry)
      io.write_stdout(reports.formatted(geometry))
    }
    :copy_from(source, name, options, cut_after) => {
      contents = io.read(source, max_bytes: flash.max_capacity)
      io.write_stdout(change_image(image_path, :copy_in(name, contents, options), cut_after))
    }
    :change(change, cut_after) => io.write_stdout(change_image(image_path, change, cut_after))
    :query(query, out) => {
      fail_if_image(out, image_path)
      match query_image(image_path, query) {
        :report(text) => io.write_stdout(text)
        :damage(message) => fail Failure { message }
        :listing(files) => {
          io.write_stdout(reports.listing(files))
          files.fail_if_damaged()
        }
        :contents(contents) => hand_over(contents, out)
      }
    }
  }
}

fn fail_if_image(out: Path?, image_path: Path) {
  if out is some(path) and io.is_same_file(path, image_path) {
    fail misuse("that would overwrite the image")
  }
}

fn hand_over(contents: [u8], out: Path?) { io.save_or_print(out, add => add(contents)) }

// Returns what to print.
fn change_image(image_path: Path, change: Change, cut_after: Size?) -> Text {
  var device = image.open_to_change(image_path)
  device.cut_after = cut_after
  var chip = Chip(device.geometry)
  done = with Flash = edit device { change.apply(edit chip) }
  report = done.report(device.erase_count)
  if done is :copied(_, _, :unchanged(grounds)) {
    device.close_unchanged(grounds)
  } else {
    device.close()
  }

  report
}

fn query_image(image_path: Path, query: Query) -> Answer {
  device = image.open_to_read(image_path)
  chip = Chip(device.geometry)
  with Flash = take device { query.answer(chip) }
}
