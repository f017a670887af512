// The images that the scenes of more than one job start from.
import server/scenarios { read_file, write_file }
import ../main { output_of, with_image }
import ./cells { deleted_mark, flip_mark, header_size }

// Copies a file that takes up `span` bytes of the flash, and is its one-letter name over and over.
pub fn copy_file(name: Str, span: Size) {
  write_file(name, name.repeat(span - header_size - 1))
  _ = output_of("f copy {name}")
}

// Copies files that each hold their own name.
pub fn copy_files(names: [Str]) {
  for name in names {
    write_file("source", name)
    _ = output_of("f copy source {name}")
  }
}

// File 1, a, is deleted, and file 2, b, is live.
pub fn with_deleted_file(scene: fn()) {
  with_image(() => {
    copy_file("a", 130)
    copy_file("b", 150)
    _ = output_of("f delete a")
    scene()
  })
}

// File 1 is a deleted version of a, and file 3 is the live one.
pub fn with_two_versions(scene: fn()) {
  with_deleted_file(() => {
    copy_file("a", 20)
    scene()
  })
}

// Files 1 and 3 are both called a, and both marked live, as a cut replace leaves them.
pub fn with_cut_replace(scene: fn()) {
  with_deleted_file(() => {
    copy_file("a", 20)
    flip_mark(1, deleted_mark)
    scene()
  })
}

// This image needs each kind of step. Its live files are a, c and e.
pub fn with_gaps(scene: fn()) {
  with_image(() => {
    for (name, span) in [("a", 150), ("b", 30), ("c", 100), ("d", 120), ("e", 200)] {
      copy_file(name, span)
    }

    for name in ["b", "d"] { _ = output_of("f delete {name}") }
    scene()
  })
}

pub fn expect_gaps_closed() {
  expect output_of("f list") == """
    #  state  sector  address  size  name
    1  live        0        0   132  a
    2  live        1      150    82  c
    3  live        2      250   182  e
    800 bytes: 450 live, 0 recoverable, 350 free

    """
  for name in ["a", "c", "e"] { expect output_of("f get {name}") == read_file(name) }
  _ = output_of("f verify")
}

pub fn numbered_lines(count: Size) -> Text {
  List.filled_by(count, index => "{index + 1}\n").join("")
}

// README.md's example, just after its three copies.
pub fn with_example(scene: fn()) {
  with_image(sector_size: 4096, sectors: 16, () => {
    for (name, lines) in [("boot.bin", 2000), ("old.cfg", 500), ("ios.bin", 3000)] {
      write_file(name, numbered_lines(lines))
      _ = output_of("f copy {name}")
    }

    scene()
  })
}

// An empty image of four sectors of 256 bytes. On the host, files r1 to r4 are of one size, and so
// are b1 to b3.
pub fn with_secrets(scene: fn()) {
  with_image(sector_size: 256, sectors: 4, () => {
    for number in 1..=4 { write_file("r{number}", "secret {number}\n") }
    for number in 1..=3 { write_file("b{number}", "{number}".repeat(237)) }
    scene()
  })
}
