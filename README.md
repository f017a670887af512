# Router Flash Squeezer

A router keeps its firmware and configurations on flash that can only be erased in large sectors.
This program is a console for such a flash, which it simulates in an image file. Files lie end to
end, and deleting one only clears a bit, called a *mark*, so the file can still be restored. To get
the space back you *squeeze* the flash, which slides the live files down over the gaps. The power
can fail anywhere in a squeeze without losing one of them.

## Squeezing a flash
Build the program with `stet build -o tmp/squeezer`, and put tmp/ on your PATH. Then run these
commands in an empty folder. They copy three files, delete one, and cut the power in the squeeze.

    $ seq 2000 > boot.bin; seq 500 > old.cfg; seq 3000 > ios.bin
    $ squeezer flash.img format --sector-size 4K --sectors 16
    Formatted 16 sectors of 4,096 bytes, with a spare sector and a progress area of 164 bytes.
    $ for file in boot.bin old.cfg ios.bin; do squeezer flash.img copy $file; done
    Copied boot.bin, 8,893 bytes.
    Copied old.cfg, 1,892 bytes.
    Copied ios.bin, 13,893 bytes.
    $ squeezer flash.img delete old.cfg
    Deleted old.cfg. It can be restored until the next squeeze.
    $ squeezer flash.img list
    #  state    sector  address    size  name
    1  live          0        0   8,893  boot.bin
    2  deleted       2    8,918   1,892  old.cfg
    3  live          2   10,834  13,893  ios.bin
    65,536 bytes: 22,835 live, 1,916 recoverable, 40,785 free
    $ squeezer flash.img preview
    A squeeze will recover 1,916 bytes.
      sectors 0-1   untouched
      sectors 2-5   rewritten through the spare
      sector 6      erased and freed
      sectors 7-15  already free
    It needs 11 erases: 5 of sectors, 4 of the spare and 2 in the progress area.
    $ squeezer flash.img squeeze --cut-after 12
    squeezer: the power failed
    $ squeezer flash.img squeeze
    Finished the interrupted squeeze with 7 erases: 1,916 bytes recovered, 42,701 free.
    $ squeezer flash.img get ios.bin | cmp - ios.bin

A squeeze first writes its plan to a log in the progress area, and then rewrites the sectors in
order, noting each one in the log. If a sector holds some of its own new contents, they go to the
spare sector first. So whatever was interrupted can just be done again.

## The commands
| `squeezer IMAGE …` | |
|-|-|
| `format [--sector-size SIZE] [--sectors N]` | Makes a new image, by default of 256 sectors of 128K, and at most 2G |
| `copy FILE [NAME] [--replace] [--squeeze]` | Appends a file. `--replace` then deletes the live one of that name. `--squeeze` squeezes first, if it would only fit then |
| `list` | Lists the files, live or not |
| `get NAME [OUT] [-n N]` | Saves or prints a file. `-n` picks one by its number in the listing, even if it's deleted |
| `delete NAME [--prefix]` | Marks a file as deleted. `--prefix` takes every live file whose name starts with NAME |
| `delete -n N` | Deletes a file by its number in the listing, but only a live one whose checksum is wrong |
| `restore NAME [-n N] [--replace]` | Brings back the newest deleted file of that name, or the numbered one. `--replace` swaps it for the live one |
| `restore NAME --prefix` | Brings back the newest deleted file of each name that starts with NAME and has no live file |
| `preview` | Shows what a squeeze would erase and recover |
| `squeeze` | Recovers the deleted files' space for good, or finishes an interrupted squeeze |
| `verify` | Checks the headers, the live files and the free space for damage |
| `salvage [ADDRESS [OUT]]` | Lists the whole files, however damaged the flash is, or saves or prints the one at that address |
| no command | Reads those commands at a `flash>` prompt or from a script, until `exit` |

`copy`, `restore` and `squeeze` take `--cut-after N`, which cuts the power halfway through the flash
operation that follows N whole ones. The exit code is 1 for a refusal or a failure, 2 for a mistake
in the command, and 3 for a power cut.

### Upgrading a file, and rolling it back
A replace leaves the name with one live file, old or new, wherever the power fails. This goes on
from the example above.

    $ seq 4000 > ios2.bin; seq 5000 > ios3.bin
    $ squeezer flash.img copy ios2.bin ios.bin --replace
    Copied ios.bin, 18,893 bytes.
    The old version is file 2. It can be restored until the next squeeze.
    $ squeezer flash.img restore ios.bin --replace
    Restored ios.bin.
    The old version is file 3. It can be restored until the next squeeze.
    $ squeezer flash.img copy ios3.bin ios.bin --replace
    squeezer: no room: that needs 23,917 bytes, and the flash has 23,784 bytes free. With --squeeze it would fit
    $ squeezer flash.img copy ios3.bin ios.bin --replace --squeeze
    Squeezed with 9 erases: 18,917 bytes recovered, 42,701 free.
    Copied ios.bin, 23,893 bytes.
    The old version is file 2. It can be restored until the next squeeze.
    $ squeezer flash.img copy ios3.bin ios.bin --replace
    ios.bin is unchanged.

### Deleting and restoring many files
With `--prefix`, NAME stands for every name that starts with exactly those bytes. If a plain
`restore` would refuse one of the files, none is restored, so use a longer prefix for the others.

    $ for n in 0412 0413 0502; do squeezer flash.img copy old.cfg crash_$n; done > /dev/null
    $ squeezer flash.img delete crash_ --prefix
    Deleted crash_0412. It can be restored until the next squeeze.
    Deleted crash_0413. It can be restored until the next squeeze.
    Deleted crash_0502. It can be restored until the next squeeze.
    $ squeezer flash.img restore crash_04 --prefix
    Restored crash_0412.
    Restored crash_0413.

### Getting files off a damaged flash
`salvage` only reads. It looks at every address for a file whose checksums are right, so it can see
past damage. Save what you need, and then format a new image. Here, `dd` overwrites a byte of
old.cfg's header.

    $ squeezer damaged.img format --sector-size 4K --sectors 16 > /dev/null
    $ for file in boot.bin old.cfg ios.bin; do squeezer damaged.img copy $file; done > /dev/null
    $ printf X | dd of=damaged.img bs=1 seek=8955 conv=notrunc 2> /dev/null
    $ squeezer damaged.img salvage
    address  state    size  name
          0  live    8,893  boot.bin
     10,834  live   13,893  ios.bin
    Found 2 whole files.
    $ squeezer damaged.img salvage 10,834 | cmp - ios.bin

## Limits
**A replace needs room for both versions.** A restore or a rollback needs none, except for a file's
15th restore, which has to copy it.

**The flash doesn't record which version was deleted last.** Without `-n`, a restore takes the last
one in the listing, but refuses if an earlier, different version was ever restored. So after you
roll back and then upgrade, pass `-n` with the number that the upgrade printed.
- A restore may be refused though the newest version did go last, even after a squeeze.
- Rolling back a cut replace that left both versions marked live adds no mark. If you then delete
  the old version, and it had never been restored before, `restore` picks the newer one.
- An earlier version whose name is damaged isn't seen.

**Some damage goes unnoticed.** Only `verify` checks all of the live files, and a checksum has
32 bits, so wrong bytes can pass by chance.
- A file's last or next mark that flips by itself looks like a real change. A live file then looks
  incomplete or deleted, or a later deleted version takes over. `verify` passes, and the next
  squeeze drops the file that was live.
- A plain restore, or one with `--prefix`, brings back a damaged file as it is.
- `get` doesn't see past a damaged header, so after a cut replace it can give the old version.
- If damage gives two files one name, and changes more than one byte of it, they can pass for a cut
  replace. The earlier one then counts as deleted.
- A bit that flips while a squeeze is interrupted can lose other files, even all of them. The
  squeeze then exits 1 with a warning. **Check your files yourself,** since `verify` can't tell that
  one is missing or old. The warning comes once, just after the last erase, so a program that's
  killed in that instant doesn't give it. A squeeze that an earlier release began may not notice.
- A squeeze doesn't check the sectors that it leaves untouched, so run `verify` after a resumed one.

**`salvage` can't reach everything.**
- It refuses an image that has a damaged label or the wrong length, even if its files are whole.
- It doesn't search the spare sector, so it misses a file that a squeeze has half moved. A file that
  has been moved may show twice, and an image that's stored in a broken file may show its own files.
- It's slow on a flash whose contents look like many headers of large files.

**The host can fail too.** After a failed sync on the machine that holds the image, a change can act
on a listing that the host has since dropped.

**Files have to fit in memory.** `copy`, `get`, `verify` and `salvage` hold a whole file, a replace
or a restore up to two, and `format` a whole image. `restore --prefix` holds all the files that it
has to copy. A squeeze only needs a sector or two. After a cut replace, each command reads both
versions and holds one, until the next squeeze or replace.

## What's proved, and what's tested
These rules are proved of the code that's built, for every geometry and every layout of files. The
proofs assume a flash that behaves as src/chip.stet says, so they don't cover bits that flip by
themselves. Most also suppose that the flash is undamaged, and the claims in the files that are
named give the exact conditions.
- Wherever the power fails in a squeeze, and however often, the next one can go on. It ends with the
  same live files, end to end and in the same order (src/squeeze.stet).
- A squeeze never erases a sector that lay wholly before the first file that wasn't live, and it
  recovers exactly the bytes that a preview works out (src/squeeze.stet). Nothing else erases.
- Wherever the power fails in a copy, a replace or a restore, each name is as it was or has all of
  its new file, once any squeeze that it began is finished. A refused one changes nothing
  (src/copying.stet and src/catalog/).
- A deletion clears one mark of its file. It takes no other name's file without reporting one, and
  `--prefix` leaves the other names alone (src/catalog/delete.stet and src/catalog/prefix.stet).
- `get` and `salvage` only hand over bytes that have passed the checksum of the file that was asked
  for (src/commands.stet). `salvage` never writes, and each whole file is found or starts inside one
  that is (src/salvage.stet).

Some things are only tested. Those include the command line, the console and all that's printed, and
that a command picks the right job and gives it the name that you meant. They include that the image
file behaves as that flash, through kills, disk errors and commands that run at the same time. Only
tests show what happens when bits flip, that `get` gives back what was copied, and that a restore
which has to copy its file succeeds. A squeeze checks as it ends that it wrote what it planned to.
