// The commands as a user types them, on the command line or at the console's prompt.
import cli
import settings
import system
import ./catalog { Name }
import ./changes { Change }
import ./commands { Action, Failure }
import ./copying
import ./flash { Geometry, SectorCount, SectorSize }

// `HostFile` is how a file on the host is named, which differs between the two.
pub type Command<HostFile> =
  | format(Format)  // make a new image of erased flash
  | copy_in(file: HostFile, name: Text?, Copying)  // copy a file to the flash
  | list  // list the files, live or not
  | get(name: Text, out: HostFile?, Which)  // copy a file from the flash, or print it
  | delete(name: Text?, Deleting)  // mark a file as deleted
  | restore(name: Text, Restoring)  // bring back a deleted file
  | preview  // show what a squeeze would erase and recover
  | squeeze(Power)  // recover deleted files' space, or finish doing so
  | verify  // check the live files and the free space for damage
  | salvage(address: Text?, out: HostFile?)  // list the whole files on any flash, or get one

pub data Format {
  sector_size: Text = "128K",  // the size of a sector, from 64 bytes to 16M
  sectors: SectorCount = 256,  // how many sectors hold files
}

pub data Copying {
  replace: Bool,     // take the place of the live file of that name, which is then deleted
  squeeze: Bool,     // squeeze first, if the file would only fit then
  cut_after: Size?,  // lose power in the flash operation that follows N whole ones
}

pub data Restoring {
  number: Int?,      // which file of that name, by its number in the listing
  prefix: Bool,      // restore every name that starts with NAME and has no live file
  replace: Bool,     // take the place of the live file of that name, which is then deleted
  cut_after: Size?,  // lose power in the flash operation that follows N whole ones
}

pub data Which {
  number: Int?,  // which file of that name, by its number in the listing
}

pub data Deleting {
  number: Int?,  // in place of a name, a damaged file's number in the listing
  prefix: Bool,  // delete every live file whose name starts with NAME
}

pub data Power {
  cut_after: Size?,  // lose power in the flash operation that follows N whole ones
}

pub Command<HostFile: cli.Cli> is cli.Cli { copy_in as "copy" }

pub Copying is cli.Cli { cut_after as "--cut-after N" }

pub Restoring is cli.Cli { number as "-n --number N", cut_after as "--cut-after N" }

pub Which is cli.Cli { number as "-n --number N" }

pub Deleting is cli.Cli { number as "-n --number N" }

pub Power is cli.Cli { cut_after as "--cut-after N" }

pub Format is cli.Cli {
  sector_size as "--sector-size SIZE", sectors as "--sectors N"
}

fn parse_sector_size(text: Str) -> SectorSize? {
  SectorSize.of(try settings.SizeBase.binary.parse_size(text))
}

fn Format.geometry(self) -> Geometry {
  sector_size = parse_sector_size(@sector_size)
    else fail commands.misuse("--sector-size has to be a size from 64 to 16M")
  if sector_size * @sectors > flash.max_capacity {
    fail commands.misuse("the sectors can hold at most 2G in all")
  }

  Geometry { sector_size, sector_count: @sectors }
}

// Where a command was typed. The command line's words come with escapes for some of their bytes.
pub type Origin = command_line | console

// The text that was typed, or none if it isn't UTF-8.
fn Origin.typed(self, word: Str) -> Text? {
  match self {
    :command_line => system.raw_name_bytes(word).into_text()
    :console => copy word
  }
}

fn sized_name(text: Str) -> Name {
  Name.of(text) else fail commands.misuse("NAME must have 1 to 255 bytes (see --help)")
}

// The name that a copy gets on the flash: the one that's given, or else the last part of its path.
fn Origin.new_name(self, given: Text?, source: Str) -> Name {
  if given is some(word) {
    return sized_name(@typed(word) else fail commands.misuse("NAME isn't UTF-8"))
  }

  (_, base_name) = source.cut_last('/')
  text = @typed(base_name else source)
    else fail commands.misuse("that file's name isn't UTF-8, so give it another on the flash")
  Name.of(text) else fail commands.misuse("give the file a name on the flash")
}

// A name to look for. Earlier releases stored one that isn't UTF-8 with its escapes.
fn Origin.sought_name(self, word: Str) -> Name { sized_name(@typed(word) else copy word) }

// An address may have commas where the tables put them.
fn parse_address(text: Str) -> Int? {
  plain = text.replace(",", "")
  if text != plain and text != plain.with_commas() { return none }

  // One that's too long for an Int is still a number, though no file lies there.
  plain.parse_int() catch e {
    if e is :malformed { return none } else { Int.max_value() }
  }
}

fn Deleting.change(self, origin: Origin, word: Text?) -> Change {
  match (word, @number) {
    (some(name), none) if @prefix => :delete_all(origin.sought_name(name))
    _ if @prefix => fail commands.misuse("delete --prefix takes a name, and no -n")
    (some(name), none) => :delete(origin.sought_name(name))
    (none, some(number)) => :delete_damaged(number)
    else => fail commands.misuse("delete takes either a name or -n")
  }
}

fn Restoring.change(self, origin: Origin, name: Str) -> Change {
  if not @prefix { return :restore(origin.sought_name(name), @number, @replace) }
  if @number is not none or @replace {
    fail commands.misuse("restore --prefix takes neither -n nor --replace")
  }

  :restore_all(origin.sought_name(name))
}

pub fn Command.action(
  self,
  origin: Origin,
  text_of: fn(HostFile) -> Text,
  path_of: fn(HostFile) -> Path fails Failure,
) -> Action {
  match self {
    :format(format) => :format(format.geometry())
    :copy_in(file, name, how) => :copy_from(
      path_of(file),
      origin.new_name(name, text_of(file)),
      copying.Options { replace: how.replace, squeeze: how.squeeze },
      how.cut_after,
    )
    :list => :query(:list, none)
    :get(name, out, which) => :query(
      :get(origin.sought_name(name), which.number),
      if out is some(file) { path_of(file) } else { none },
    )
    :delete(name, how) => :change(how.change(origin, name), none)
    :restore(name, how) => :change(how.change(origin, name), how.cut_after)
    :preview => :query(:preview, none)
    :squeeze(power) => :change(:squeeze, power.cut_after)
    :verify => :query(:verify, none)
    :salvage(none, _) => :query(:list_whole_files, none)
    :salvage(some(text), out) => :query(
      :salvage(parse_address(text) else fail commands.misuse("ADDRESS has to be a number")),
      if out is some(file) { path_of(file) } else { none },
    )
  }
}
