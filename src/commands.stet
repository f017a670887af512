// The commands: each opens the image, does its work, and says what it did.
import io
import system
import ./catalog { Name }
import ./chip { Chip }
import ./copying
import ./flash { Fault, Flash, Geometry }
import ./image { NotAnImage }
import ./refusals { Refusal }
import ./reports
import ./salvage
import ./squeeze

// `copy` is a reserved word, hence `copy_in`.
pub type Action =
  | format(Geometry)
  | copy_in(source: Path, name: Name, options: copying.Options, cut_after: Size?)
  | list
  | get(name: Name, number: Int?, out: Path?)
  | delete(name: Name)
  | delete_all(prefix: Name)
  | delete_damaged(number: Int)
  | restore(name: Name, number: Int?, replace: Bool, cut_after: Size?)
  | restore_all(prefix: Name, cut_after: Size?)
  | preview
  | squeeze(cut_after: Size?)
  | verify
  | list_whole_files
  | salvage(address: Int, out: Path?)

// Why a command failed, in words for the user.
pub data Failure { message: Text, exit_code: u8 = 1 }

pub fn misuse(message: Str) -> Failure { Failure { message, exit_code: 2 } }

// Prints the message, and returns the exit code.
pub fn Failure.report(self) -> u8 {
  io.report(@exit_code, "squeezer: {system.unquoted_line(@message)}")
}

pub fn run(image_path: Path, action: Action) {
  perform(image_path, action) catch e {
    fail match e {
      Failure(failure) => failure
      Refusal(refusal) => Failure { message: reports.refusal(refusal) }
      NotAnImage(_) => Failure { message: "that file isn't a flash image, or its label is damaged" }
      Fault(:power_lost) => Failure { message: "the power failed", exit_code: 3 }
      Fault(:image_failed(error)) | io.Error(error) => Failure { message: "{error}" }
    }
  }
}

// Other files and the terminal are only used while the image is unlocked, so that a pipe from one
// command to another can't deadlock.
fn perform(image_path: Path, action: Action) {
  // The bytes that are handed over have passed their checksum, and are those of the file that was
  // asked for.
  claim before hand_over(contents, _) {
    last catalog.read_contents(_, entry) returned checked
      and contents == checked[..]
      and match action {
        :get(name, number, _) => last catalog.scan returned files
          and entry.name == name.bytes
          and if number is some(chosen) {
            files.entries.get(chosen - 1) == entry
          } else {
            files.entries.has(entry) and every other in files.entries {
              (other.is_live() and other.name == name.bytes) == (other == entry)
            }
          }
        :salvage(address, _) => entry.at == address
        else => false
      }
  }

  claim never uses io.save_or_print except [hand_over]

  match action {
    :format(geometry) => {
      image.create(image_path, geometry)
      io.write_stdout(reports.formatted(geometry))
    }
    :copy_in(source, name, options, cut_after) => {
      contents = io.read(source, max_bytes: flash.max_capacity)
      io.write_stdout(copy_in(image_path, name, contents, options, cut_after))
    }
    :list => {
      files = scan(image_path)
      io.write_stdout(reports.listing(files))
      files.fail_if_damaged()
    }
    :get(name, number, out) => {
      fail_if_image(out, image_path)
      hand_over(get(image_path, name, number), out)
    }
    :delete(name) => io.write_stdout(delete(image_path, name))
    :delete_all(prefix) => io.write_stdout(delete_all(image_path, prefix))
    :delete_damaged(number) => io.write_stdout(delete_damaged(image_path, number))
    :restore(name, number, replace, cut_after) =>
      io.write_stdout(restore(image_path, name, number, replace, cut_after))
    :restore_all(prefix, cut_after) => io.write_stdout(restore_all(image_path, prefix, cut_after))
    :preview => io.write_stdout(preview(image_path))
    :squeeze(cut_after) => io.write_stdout(run_squeeze(image_path, cut_after))
    :verify => io.write_stdout(verify(image_path))
    :list_whole_files => io.write_stdout(list_whole_files(image_path))
    :salvage(address, out) => {
      fail_if_image(out, image_path)
      hand_over(salvage_file(image_path, address), out)
    }
  }
}

fn fail_if_image(out: Path?, image_path: Path) {
  if out is some(path) and io.is_same_file(path, image_path) {
    fail misuse("that would overwrite the image")
  }
}

fn hand_over(contents: [u8], out: Path?) { io.save_or_print(out, add => add(contents)) }

fn copy_in(
  image_path: Path,
  name: Name,
  contents: [u8],
  options: copying.Options,
  cut_after: Size?,
) -> Text {
  var device = image.open_to_change(image_path)
  device.cut_after = cut_after
  var chip = Chip(device.geometry)
  outcome = with Flash = edit device { copying.run(edit chip, name, contents, options) }
  report = reports.copied(name, contents.size, outcome, device.erase_count)
  if outcome is :unchanged(grounds) { device.close_unchanged(grounds) } else { device.close() }
  report
}

fn delete(image_path: Path, name: Name) -> Text {
  var device = image.open_to_change(image_path)
  var chip = Chip(device.geometry)
  deletion = with Flash = edit device { catalog.scan(chip).delete(edit chip, name) }
  device.close()
  reports.deletion(deletion)
}

fn delete_all(image_path: Path, prefix: Name) -> Text {
  var device = image.open_to_change(image_path)
  var chip = Chip(device.geometry)
  deleted = with Flash = edit device { catalog.scan(chip).delete_all(edit chip, prefix) }
  device.close()
  deleted.map(entry => reports.deleted(entry.name)).join("")
}

fn delete_damaged(image_path: Path, number: Int) -> Text {
  var device = image.open_to_change(image_path)
  var chip = Chip(device.geometry)
  deletion = with Flash = edit device { catalog.scan(chip).delete_damaged(edit chip, number) }
  device.close()
  reports.deletion(deletion)
}

fn restore(image_path: Path, name: Name, number: Int?, replace: Bool, cut_after: Size?) -> Text {
  var device = image.open_to_change(image_path)
  device.cut_after = cut_after
  var chip = Chip(device.geometry)
  old_number: Int? = with Flash = edit device {
    files = catalog.scan(chip)
    if replace and files.find_live(name) is not none {
      files.roll_back(edit chip, name, number)
    } else {
      files.restore(edit chip, name, number)
      none
    }
  }

  device.close()
  reports.restored(name, old_number)
}

fn restore_all(image_path: Path, prefix: Name, cut_after: Size?) -> Text {
  var device = image.open_to_change(image_path)
  device.cut_after = cut_after
  var chip = Chip(device.geometry)
  restored = with Flash = edit device { catalog.scan(chip).restore_all(edit chip, prefix) }
  device.close()
  restored.map(entry => reports.restored(entry.name, none)).join("")
}

fn scan(image_path: Path) -> catalog.Catalog {
  device = image.open_to_read(image_path)
  chip = Chip(device.geometry)
  with Flash = take device { catalog.scan(chip).fully_checked(chip) }
}

fn get(image_path: Path, name: Name, number: Int?) -> List<u8> {
  device = image.open_to_read(image_path)
  chip = Chip(device.geometry)
  with Flash = take device {
    entry = catalog.scan(chip).file_to_get(chip, name, number)
    catalog.read_contents(chip, entry)
  }
}

fn preview(image_path: Path) -> Text {
  device = image.open_to_read(image_path)
  chip = Chip(device.geometry)
  reports.preview(with Flash = take device { squeeze.next_job(chip) })
}

fn run_squeeze(image_path: Path, cut_after: Size?) -> Text {
  var device = image.open_to_change(image_path)
  device.cut_after = cut_after
  var chip = Chip(device.geometry)
  outcome = with Flash = edit device { squeeze.run(edit chip) }
  report = reports.squeezed(outcome, device.erase_count)
  device.close()
  report
}

fn verify(image_path: Path) -> Text {
  device = image.open_to_read(image_path)
  chip = Chip(device.geometry)
  with Flash = take device {
    files = catalog.scan(chip)
    damaged = files.damaged_files(chip)
    if not damaged.is_empty() { fail Failure { message: reports.damaged_files(damaged) } }
    files.check_free_space(chip)
    reports.verified(files)
  }
}

fn list_whole_files(image_path: Path) -> Text {
  device = image.open_to_read(image_path)
  chip = Chip(device.geometry)
  reports.whole_files(with Flash = take device { salvage.whole_files(chip) })
}

fn salvage_file(image_path: Path, address: Int) -> List<u8> {
  device = image.open_to_read(image_path)
  chip = Chip(device.geometry)
  with Flash = take device { salvage.contents_at(chip, address) }
}
