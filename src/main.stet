// squeezer IMAGE COMMAND
import cli
import io
import settings
import system
import ./catalog { Name }
import ./commands { Action, Failure }
import ./flash { Geometry, SectorCount, SectorSize }

// Manages the files on a router's append-only flash, which is simulated in the file IMAGE.
data Options { image: cli.File, command: Command }

type Command =
  | format(Format)  // make a new image of erased flash
  | copy_in(file: cli.File, name: Name?, Power)  // copy a file to the flash
  | list  // list the files, live or not
  | get(name: Name, out: cli.File?, Which)  // copy a file from the flash, or print it
  | delete(name: Name)  // mark a file as deleted
  | restore(name: Name, Which)  // bring back a deleted file
  | preview  // show what a squeeze would erase and recover
  | squeeze(Power)  // recover deleted files' space, or finish doing so
  | verify  // check the live files and the free space for damage

data Format {
  sector_size: Text = "128K",  // the size of a sector, from 64 bytes to 16M
  sectors: SectorCount = 256,  // how many sectors hold files
}

data Which {
  number: Int?,  // which file of that name, by its number in the listing
}

data Power {
  cut_after: Size?,  // lose power in the flash operation that follows N whole ones
}

Options is cli.Cli { image as "IMAGE", command as "COMMAND" }

Command is cli.Cli { copy_in as "copy" }

Which is cli.Cli { number as "-n --number N" }

Power is cli.Cli { cut_after as "--cut-after N" }

Format is cli.Cli {
  sector_size as "--sector-size SIZE", sectors as "--sectors N"
}

fn parse_sector_size(text: Str) -> SectorSize? {
  SectorSize.of(try settings.SizeBase.binary.parse_size(text))
}

fn Format.geometry(self) -> Geometry {
  sector_size = parse_sector_size(@sector_size)
    else fail Failure { message: "--sector-size has to be a size from 64 to 16M", exit_code: 2 }
  if sector_size * @sectors > flash.max_capacity {
    fail Failure { message: "the sectors can hold at most 2G in all", exit_code: 2 }
  }

  Geometry { sector_size, sector_count: @sectors }
}

fn Command.action(self) -> Action {
  match self {
    :format(format) => :format(format.geometry())
    :copy_in(file, name, power) =>
      :copy_in(file.path(), name else commands.default_name(file.text()), power.cut_after)
    :list => :list
    :get(name, out, which) => :get(name, which.number, out?.path())
    :delete(name) => :delete(name)
    :restore(name, which) => :restore(name, which.number)
    :preview => :preview
    :squeeze(power) => :squeeze(power.cut_after)
    :verify => :verify
  }
}

fn main() -> u8 {
  options = cli.read<Options>("squeezer") catch e { return cli.report(e) }
  commands.run(options.image.path(), options.command.action()) catch e {
    return io.report(e.exit_code, "squeezer: {system.unquoted_line(e.message)}")
  }

  0
}
