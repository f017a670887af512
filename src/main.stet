// squeezer IMAGE COMMAND
import cli
import io
import settings
import ./flash { Geometry, SectorCount, SectorSize }
import ./image

// Manages the files on a router's append-only flash, which is simulated in the file IMAGE.
data Options { image: cli.File, command: Command }

type Command =
  | format(Format)  // make a new image of erased flash

data Format {
  sector_size: Text = "128K",  // the size of a sector, from 64 bytes to 16M
  sectors: SectorCount = 256,  // how many sectors hold files
}

Options is cli.Cli { image as "IMAGE", command as "COMMAND" }

Format is cli.Cli {
  sector_size as "--sector-size SIZE", sectors as "--sectors N"
}

fn parse_sector_size(text: Str) -> SectorSize? {
  SectorSize.of(try settings.SizeBase.binary.parse_size(text))
}

fn Format.geometry(self) -> Geometry {
  sector_size = parse_sector_size(@sector_size)
    else fail cli.invalid("squeezer", "--sector-size has to be a size from 64 to 16M")
  if sector_size * @sectors > flash.max_capacity {
    fail cli.invalid("squeezer", "the sectors can hold at most 2G in all")
  }

  Geometry { sector_size, sector_count: @sectors }
}

fn main() -> u8 {
  options = cli.read<Options>("squeezer") catch e { return cli.report(e) }
  :format(format) = options.command
  geometry = format.geometry() catch e { return cli.report(e) }
  image.create(options.image.path(), geometry) catch e { return io.report(1, "squeezer: {e}") }
  0
}
