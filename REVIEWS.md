# Reviews

## 2027-01-07, at c279ab6
Two bugs, both in how a name gets from the command line to the flash. I found none in the squeeze,
the replace or the `--prefix` logic.

### What I tried
- About 1,500 random sessions of the built program against a separate model, with cuts in copies,
  replaces, restores and squeezes, worn-out files, images stored inside files, and flipped bits.
  `restore --prefix` was compared with plain restores, byte for byte.
- Odd names and prefixes, on the command line and at the console, and bad numbers and options.
- Links to the image and out of the folder, an image cut short or replaced during a console session,
  pipes from the program into itself, and four callers of `--prefix` at once.
- A full 2G flash (a cut squeeze 8 s, `salvage` up to 19 s), 65,536 sectors (a squeeze 32 s), and
  5,000 files (12 s to copy by a script, under 1 s for each `--prefix` command).

### Bugs
**1. On the command line, `copy` can give a file a default name that isn't its own. So `--replace`
misses the old version, and `get` goes on handing that out.** It happens if the file's name isn't
UTF-8, or has a direction mark (U+200E, U+200F, U+202A) or a control character other than a tab.
In bash, on a new image:

    $ n=$'edge\xe2\x80\x8f.cfg'                # Valid UTF-8, with a right-to-left mark.
    $ echo v1 > "$n"; echo "copy $n" | squeezer f.img
    $ echo v2 > "$n"; squeezer f.img copy "$n" --replace
    Copied edge\xe2\x80\x8f.cfg, 3 bytes.
    $ squeezer f.img get "$n"
    v1

The right answer is `v2`, with one live file: NOTES.md says that a name "defaults to the last part of
the file's path". Every command exits 0, and `list` shows two live files, the second with real
backslashes in its name. The console gets the name right.

It needs no console. With `n=$'z\xfcrich.cfg'` (Latin-1), `copy "$n"` succeeds, and then `get "$n"`
and `delete "$n"` say "no live file has that name". `delete $'z\xfc' --prefix` finds nothing either.
The file is stored as `z\x{fc}rich.cfg`.

**2. A NAME that isn't UTF-8 isn't taken as its bytes.** This one is minor.
- `copy x "$(printf '\xe9%.0s' $(seq 64))"` should store a 64-byte name, since NOTES.md allows 1 to
  255 bytes. It exits 2 with "NAME must have 1 to 255 bytes". With 63 it succeeds. Each such byte
  takes four on the flash: the name `$'\xff'` is stored as F4 8F BB BF.
- After `copy x é1`, `delete $'\xc3' --prefix` should delete é1, since the ticket has NAME stand for
  "every name that starts with those bytes". It exits 1 with "no live file's name starts with that".

### For the owner to decide
I saw each of these. The project's pages allow them, but they could hurt a user.
1. **One flipped mark can lose a live file with no warning.** Copy `a`, and flip bit 2 at address 0.
   `verify` says "Nothing is damaged", and the next squeeze drops `a` for good. After a rollback, one
   flip likewise revives the later version, and the squeeze drops the one that the user chose.
2. **`restore --prefix` doesn't always undo `delete --prefix`.** Copy v1 as `cfg`, replace it with
   v2, and roll back to v1. After `delete c --prefix` and `restore c --prefix`, `get cfg` gives v2,
   the version that was rolled back. Nothing says so, and a squeeze would then drop v1.
3. **A damaged header can make `get` hand over an old version, with exit 0.** Copy `a` and `z`, and
   replace `a` with `--cut-after 4`. `get a` gives the new version. Flip a bit in `z`'s header, and
   it gives the old one. `list` does report the damage.
4. **One flipped bit in the log can lose a file that had no damage.** In a cut squeeze, I cleared the
   done bit of the step under way. The resumed squeeze lost one of three live files, and only then
   reported damage.
5. **On a damaged flash, a plain `delete` can cost another name a file.** With two files marked live
   as `a` and two as `b`, `delete a` makes the earlier `b` count as deleted, and a squeeze drops it.
   `delete a --prefix` refuses that case.
6. **`restore` says "Restored" of a file whose contents are damaged,** with or without `--prefix`.
   Only a later `get` or `verify` tells.
7. **`restore --prefix` restores nothing if a later file is refused,** though the ticket has it
   restore one after another and then stop (NOTES.md's first open question). A damaged deleted `zz`
   also blocks `restore c --prefix` of an earlier `c1`, since their names are as long.
8. **`salvage` refuses an image that's one byte short or long, or whose label is damaged,** though all
   of its files are whole.
9. **One stray bit just after the last file stops every delete, copy and squeeze for good.**

## 2027-01-07, second review, at 4fe9523
Two more bugs: a loss that NOTES.md says is reported and isn't, and a slow script after a cut. The
code hasn't changed since the review above, and I didn't try its findings again.

### What I tried
- About 83,000 single flips in interrupted squeezes of three small flashes, at every cut, in the
  files, the spare, the log and the flag. Each was followed by `squeeze` and `verify`. None panicked.
- The console at a real terminal, with Ctrl-C and Ctrl-D, and scripts with CRLF, a BOM, a NUL or `#`.
- Names that look like options or commands, a 2,400-byte path, and many spellings of a size.
- Host writes that fail in a format, a replace, a squeeze and a `get`, closed and full output, a hard
  link to the image as OUT, and an image that's replaced while a command waits for its lock.
- Scripts that are run again after a cut, and `salvage` on contents that look like headers.
- Memory with two 900M versions of a file, which is as README.md says.

### Bugs
The inputs are for bash, each in an empty folder, with this to flip bits at an offset of the image:

    flip() { python3 -c "f=open('f.img','r+b'); f.seek($1); b=f.read(1)[0]; f.seek($1); f.write(bytes([b^$2]))"; }

**1. After one flipped bit in an interrupted squeeze, an undamaged live file can be lost, or turn
back into an old version, and neither `squeeze` nor `verify` reports it.** NOTES.md allows the loss,
but says "It or `verify` then reports damage", and README.md's advice is to run `verify`. So one of
the two should exit 1. Both exit 0 in the cases below, which have files of equal size, as two
versions of a config or two crash files can be. Gap 4 above is the case that does get reported.

A flipped status in the log brings back a version that an earlier squeeze had dropped:

    $ for i in 1 2 3; do echo "secret $i" > r$i; done
    $ printf '%s\n' 'format --sector-size 256 --sectors 4' 'copy r1 cfg' 'copy r2 cfg --replace' \
        squeeze 'copy r3 cfg --replace' 'squeeze --cut-after 2' | squeezer f.img
    $ flip 1360 1                              # The first step's "staged" bit.
    $ squeezer f.img squeeze
    Finished the interrupted squeeze with 2 erases: 29 bytes recovered, 995 free.
    $ squeezer f.img verify
    Checked 1 live file and the free space. Nothing is damaged.
    $ squeezer f.img get cfg
    secret 2

The live version was `secret 3`, which is now nowhere in the image. That breaks rule 7 too: "I'm
never handed wrong bytes as my file".

A flipped mark of a deleted file costs another file:

    $ for i in 1 2 3 4; do echo "secret $i" > r$i; done
    $ printf '%s\n' 'format --sector-size 256 --sectors 4' 'copy r'{1,2,3,4} 'delete r2' \
        'squeeze --cut-after 2' | squeezer f.img
    $ flip 60 4                                # r2's last mark. Its next mark, 8, does the same.
    $ squeezer f.img squeeze
    Finished the interrupted squeeze with 3 erases: 28 bytes recovered, 940 free.
    $ squeezer f.img verify
    Checked 3 live files and the free space. Nothing is damaged.

`list` then shows r1, r2 and r3. r4 is gone, and `salvage` doesn't find it.

The "done" bit can do it too. On that geometry, copy b1, b2 and b3 of 237 bytes each, delete b1, cut
the squeeze after 2, and `flip 1360 2`. Both commands exit 0, and b2 is gone.

**2. After a power cut, a script that changes nothing takes minutes on a large flash.**

    $ for i in $(seq 100); do echo "hostname r$i" > r$i.cfg; echo "copy r$i.cfg --replace"; done > sync
    $ squeezer f.img format --sectors 16384; squeezer f.img < sync
    $ time squeezer f.img < sync               # 100 lines of "is unchanged", in 0.03 s.
    $ echo new > n; squeezer f.img copy n r1.cfg --replace --cut-after 2
    $ time squeezer f.img < sync               # The same 100 lines, in 148 s.

It should take a few seconds at most: the flash holds 4K of files, and README.md says that a cut
replace needs no repair. Each line takes 1.5 s, and so does a refused `delete`. That lasts until some
command changes the flash, and the script is then quick again. On the default 32M, it takes 2.8 s.

### For the owner to decide
I saw each of these. The project's pages allow them, but they could hurt a user.
1. **`salvage` can find nothing, though the files are whole in the spare.** On the geometry above,
   copy three small files, delete the second, cut the squeeze after 6, and `flip 1312 1` in the log.
   `squeeze` refuses and says to run `salvage`, which finds 0 files. No command reaches them, not
   even the first, which didn't have to move.
2. **Ordinary contents can make `salvage` slow.** Four FF bytes, five zeros and four more FFs are a
   right header of a 16M file. A white 1024 by 768 greyscale picture with a black line, 5 pixels
   wide, in every 64 columns is full of them. After one `copy --cut-after 3` of it on a default
   flash, `salvage` takes 33 s, and not 0.04 s. It's rare in programs: I saw at most 3 in one.
3. **"Files may be lost. Run verify" can lead to "Nothing is damaged".** In bug 1's first case, cut
   after 3 instead. The squeeze does exit 1, but `verify` then passes with 0 live files, and nothing
   says which files were lost.
