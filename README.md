# Router Flash Squeezer

A console for a router's append-only flash, which it simulates in an image file. Files lie end to
end behind 17-byte headers. Deleting one clears a single bit, so it can still be restored. A squeeze
slides the live files down over the gaps, and can lose power anywhere without losing one of them.

Build it with `stet build -o tmp/squeezer`, and put tmp/ on your PATH. Then, in an empty folder:

    $ seq 2000 > boot.bin; seq 500 > old.cfg; seq 3000 > ios.bin
    $ squeezer flash.img format --sector-size 4K --sectors 16
    Formatted 16 sectors of 4,096 bytes, with a spare sector and a progress area of 164 bytes.
    $ for file in boot.bin old.cfg ios.bin; do squeezer flash.img copy $file; done
    Copied boot.bin, 8,893 bytes.
    Copied old.cfg, 1,892 bytes.
    Copied ios.bin, 13,893 bytes.
    $ squeezer flash.img delete old.cfg
    Deleted old.cfg. It can be restored until the next squeeze.
    $ squeezer flash.img list
    #  state    sector  address    size  name
    1  live          0        0   8,893  boot.bin
    2  deleted       2    8,918   1,892  old.cfg
    3  live          2   10,834  13,893  ios.bin
    65,536 bytes: 22,835 live, 1,916 recoverable, 40,785 free
    $ squeezer flash.img preview
    A squeeze will recover 1,916 bytes.
      sectors 0-1   untouched
      sectors 2-5   rewritten through the spare
      sector 6      erased and freed
      sectors 7-15  already free
    It needs 11 erases: 5 of sectors, 4 of the spare and 2 in the progress area.
    $ squeezer flash.img squeeze --cut-after 12
    squeezer: the power failed
    $ squeezer flash.img squeeze
    Finished the interrupted squeeze with 7 erases: 1,916 bytes recovered, 42,701 free.
    $ squeezer flash.img get ios.bin | cmp - ios.bin

| `squeezer IMAGE …` | |
|-|-|
| `format [--sector-size SIZE] [--sectors N]` | Makes a new image, by default of 256 sectors of 128K, and at most 2G |
| `copy FILE [NAME]` | Appends a file |
| `list` | Lists the files, live or not |
| `get NAME [OUT] [-n N]` | Saves or prints a file. `-n` picks one by its number in the listing, even if it's deleted |
| `delete NAME` | Marks a file as deleted |
| `restore NAME [-n N]` | Brings back the newest deleted file of that name, or the numbered one |
| `preview` | Shows what a squeeze would erase and recover |
| `squeeze` | Recovers the deleted files' space for good, or finishes an interrupted squeeze |
| `verify` | Checks the headers, the live files and the free space for damage |
| no command | Reads those commands at a `flash>` prompt or from a script, until `exit` |

`copy` and `squeeze` take `--cut-after N`, which cuts the power halfway through the flash operation
that follows N whole ones. The exit code is 1 for a refusal or a failure, 2 for a mistake in the
command, and 3 for a power cut.

## How a squeeze survives
It first writes its whole plan to the progress area: for each sector, where that sector's new
contents start. Then it rewrites the sectors in order, and clears a bit in the log after each. If a
sector holds some of its own new contents, they go to the spare first, and another bit says when
they're safely there. Whatever was interrupted can just be done again. src/header.stet and
src/progress.stet describe the formats.

A squeeze needs memory for a sector or two and the list of files. `copy`, `get` and `verify` hold a
whole file in memory, and `format` a whole image.

## What's proved, and what's tested
Proved:
- Nothing but a squeeze erases, and a copy only programs flash beyond the last file.
- A deletion programs nothing but the named file's next mark. Each mark clears one more bit. The
  next mark turns a live file into a deleted one, and a deleted one into a live one.
- A new plan's recovered bytes are exactly those of the files that aren't live. It starts at no
  sector that lies wholly before the first of them, and a squeeze erases no sector before its plan's
  first. Finding the files, and reading the plan back from the log, are only tested.
- No step of a new plan starts reading in a sector that an earlier step rewrites. A step erases its
  sector only if that's to be left empty, its new contents start beyond it, or they've been staged
  in the spare. Knowing after a restart that they were staged is only tested.
- Decoding a header never panics.

Only tested:
- That a squeeze loses no live file, leaves them end to end, and does just what its preview said.
  Generated layouts are compared with a plain model, with the power cut in every flash operation.
  One layout is also cut again in every operation of the resumed squeeze. A cut may leave an
  operation undone, done or partly done, and an erased block full of noise.
- Restoring, interrupted copies, damaged images, and commands that run at the same time.
- Kills, power cuts and disk errors on the machine that holds the image.

Checked at run time: the checksums of headers and of the log, and a file's when it's read. A bit
that flips by itself in a file's last or next mark, or in the log's last or next status, looks like
a real change of state and isn't noticed.
