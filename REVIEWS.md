# Reviews

## 2027-01-07, at c279ab6
Two bugs, both in how a name gets from the command line to the flash. I found none in the squeeze,
the replace or the `--prefix` logic.

### What I tried
- About 1,500 random sessions of the built program against a separate model, with cuts in copies,
  replaces, restores and squeezes, worn-out files, images stored inside files, and flipped bits.
  `restore --prefix` was compared with plain restores, byte for byte.
- Odd names and prefixes, on the command line and at the console, and bad numbers and options.
- Links to the image and out of the folder, an image cut short or replaced during a console session,
  pipes from the program into itself, and four callers of `--prefix` at once.
- A full 2G flash (a cut squeeze 8 s, `salvage` up to 19 s), 65,536 sectors (a squeeze 32 s), and
  5,000 files (12 s to copy by a script, under 1 s for each `--prefix` command).

### Bugs
**1. On the command line, `copy` can give a file a default name that isn't its own. So `--replace`
misses the old version, and `get` goes on handing that out.** It happens if the file's name isn't
UTF-8, or has a direction mark (U+200E, U+200F, U+202A) or a control character other than a tab.
In bash, on a new image:

    $ n=$'edge\xe2\x80\x8f.cfg'                # Valid UTF-8, with a right-to-left mark.
    $ echo v1 > "$n"; echo "copy $n" | squeezer f.img
    $ echo v2 > "$n"; squeezer f.img copy "$n" --replace
    Copied edge\xe2\x80\x8f.cfg, 3 bytes.
    $ squeezer f.img get "$n"
    v1

The right answer is `v2`, with one live file: NOTES.md says that a name "defaults to the last part of
the file's path". Every command exits 0, and `list` shows two live files, the second with real
backslashes in its name. The console gets the name right.

It needs no console. With `n=$'z\xfcrich.cfg'` (Latin-1), `copy "$n"` succeeds, and then `get "$n"`
and `delete "$n"` say "no live file has that name". `delete $'z\xfc' --prefix` finds nothing either.
The file is stored as `z\x{fc}rich.cfg`.

**2. A NAME that isn't UTF-8 isn't taken as its bytes.** This one is minor.
- `copy x "$(printf '\xe9%.0s' $(seq 64))"` should store a 64-byte name, since NOTES.md allows 1 to
  255 bytes. It exits 2 with "NAME must have 1 to 255 bytes". With 63 it succeeds. Each such byte
  takes four on the flash: the name `$'\xff'` is stored as F4 8F BB BF.
- After `copy x é1`, `delete $'\xc3' --prefix` should delete é1, since the ticket has NAME stand for
  "every name that starts with those bytes". It exits 1 with "no live file's name starts with that".

### For the owner to decide
I saw each of these. The project's pages allow them, but they could hurt a user.
1. **One flipped mark can lose a live file with no warning.** Copy `a`, and flip bit 2 at address 0.
   `verify` says "Nothing is damaged", and the next squeeze drops `a` for good. After a rollback, one
   flip likewise revives the later version, and the squeeze drops the one that the user chose.
2. **`restore --prefix` doesn't always undo `delete --prefix`.** Copy v1 as `cfg`, replace it with
   v2, and roll back to v1. After `delete c --prefix` and `restore c --prefix`, `get cfg` gives v2,
   the version that was rolled back. Nothing says so, and a squeeze would then drop v1.
3. **A damaged header can make `get` hand over an old version, with exit 0.** Copy `a` and `z`, and
   replace `a` with `--cut-after 4`. `get a` gives the new version. Flip a bit in `z`'s header, and
   it gives the old one. `list` does report the damage.
4. **One flipped bit in the log can lose a file that had no damage.** In a cut squeeze, I cleared the
   done bit of the step under way. The resumed squeeze lost one of three live files, and only then
   reported damage.
5. **On a damaged flash, a plain `delete` can cost another name a file.** With two files marked live
   as `a` and two as `b`, `delete a` makes the earlier `b` count as deleted, and a squeeze drops it.
   `delete a --prefix` refuses that case.
6. **`restore` says "Restored" of a file whose contents are damaged,** with or without `--prefix`.
   Only a later `get` or `verify` tells.
7. **`restore --prefix` restores nothing if a later file is refused,** though the ticket has it
   restore one after another and then stop (NOTES.md's first open question). A damaged deleted `zz`
   also blocks `restore c --prefix` of an earlier `c1`, since their names are as long.
8. **`salvage` refuses an image that's one byte short or long, or whose label is damaged,** though all
   of its files are whole.
9. **One stray bit just after the last file stops every delete, copy and squeeze for good.**
