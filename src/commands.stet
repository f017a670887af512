// The commands: each opens the image, does its work, and says what it did.
import io
import ./catalog { Name, Refusal }
import ./flash { Fault, Flash, Geometry }
import ./image { NotAnImage }
import ./reports

// `copy` is a reserved word, hence `copy_in`.
pub type Action =
  | format(Geometry)
  | copy_in(source: Path, name: Name)
  | list
  | get(name: Name, out: Path?)
  | verify

// Why a command failed, in words for the user.
pub data Failure { message: Text, exit_code: u8 = 1 }

// The name that a file gets on the flash if the user gives none.
pub fn default_name(source: Str) -> Name {
  (_, base_name) = source.cut_last('/')
  Name.of(base_name else source)
    else fail Failure { message: "give the file a name on the flash", exit_code: 2 }
}

pub fn run(image_path: Path, action: Action) {
  perform(image_path, action) catch e {
    fail match e {
      Failure(failure) => failure
      Refusal(refusal) => Failure { message: reports.refusal(refusal) }
      NotAnImage(_) => Failure { message: "that file isn't a flash image, or its label is damaged" }
      Fault(:power_lost) => Failure { message: "the power failed", exit_code: 3 }
      Fault(:image_failed(error)) | io.Error(error) => Failure { message: "{error}" }
    }
  }
}

// Other files and the terminal are only used while the image is unlocked, so that a pipe from one
// command to another can't deadlock.
fn perform(image_path: Path, action: Action) {
  match action {
    :format(geometry) => {
      image.create(image_path, geometry)
      io.write_stdout(reports.formatted(geometry))
    }
    :copy_in(source, name) => {
      contents = io.read(source, max_bytes: flash.max_capacity)
      copy_in(image_path, name, contents)
      io.write_stdout(reports.copied(name, contents.size))
    }
    :list => {
      files = scan(image_path)
      io.write_stdout(reports.listing(files))
      files.fail_if_damaged()
    }
    :get(name, out) => {
      if out is some(path) and io.is_same_file(path, image_path) {
        fail Failure { message: "that would overwrite the image", exit_code: 2 }
      }

      contents = get(image_path, name)
      io.save_or_print(out, add => add(contents))
    }
    :verify => io.write_stdout(verify(image_path))
  }
}

fn copy_in(image_path: Path, name: Name, contents: [u8]) {
  var chip = image.open_to_change(image_path)
  geometry = chip.geometry
  with Flash = edit chip { catalog.scan(geometry).append(name, contents) }
  chip.close()
}

fn scan(image_path: Path) -> catalog.Catalog {
  chip = image.open_to_read(image_path)
  geometry = chip.geometry
  with Flash = take chip { catalog.scan(geometry) }
}

fn get(image_path: Path, name: Name) -> List<u8> {
  chip = image.open_to_read(image_path)
  geometry = chip.geometry
  with Flash = take chip {
    catalog.read_contents(catalog.scan(geometry).live_file(name))
  }
}

fn verify(image_path: Path) -> Text {
  chip = image.open_to_read(image_path)
  geometry = chip.geometry
  with Flash = take chip {
    files = catalog.scan(geometry)
    damaged = files.damaged_files()
    if not damaged.is_empty() { fail Failure { message: reports.damaged_files(damaged) } }
    files.check_free_space()
    reports.verified(files)
  }
}
