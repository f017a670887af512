# Notes

## Open questions
There are none.

## Rules that must always hold
1. I never lose a live file, wherever the power fails, and however often. After a cut copy, restore
   or replace, each name is as it was or has all of its new file, so a replaced name has exactly one
   live file. After a cut squeeze, that's so once I've run `squeeze` again, which finishes it.
2. Only a squeeze erases, and never a sector that lies wholly before my first deleted or incomplete
   file. Everything else just clears bits.
3. Each of my files is in one piece, and a squeeze leaves them end to end in the same order.
4. The preview is true: a squeeze recovers exactly the bytes that it said, with the erases that it
   said if it isn't interrupted.
5. Deleting clears a single bit, and I can get the file back until the next squeeze. After a cut
   replace of that file, it first clears one of the other version's.
6. A `delete` names every file that it takes, and `delete -n` never deletes a sound file.
7. With `--prefix`, a file whose name doesn't start with NAME is never deleted or restored.
8. A refused `copy` or `restore` changes nothing, so it never costs me a deleted file.
9. Damaged flash is reported, and I'm never handed wrong bytes as my file: `get` and `salvage` only
   give bytes that passed their checksum. One flipped bit in an interrupted squeeze never costs me
   another file unreported, so the live files end as they were, or `squeeze` or `verify` exits 1. A
   file's own mark may still change its state.
10. `salvage` never changes the image. On an undamaged flash with no squeeze under way, it finds
    every live and deleted file, at its address in the listing.

## Other rules
### Names
- A name is 1 to 255 bytes of UTF-8, and defaults to the last part of the file's path, byte for
  byte. `copy` refuses any other with exit 2. Two live files can't share one, so without
  `--replace`, `copy` and `restore` refuse a name that's in use.
- Earlier releases stored a NAME that isn't UTF-8 with U+10FE00 + b for each bad byte b, so `get`,
  `delete` and `restore` look for such a NAME in that form. Any other name that they stored with
  escapes, such as `z\x{fc}rich.cfg`, is reached by typing the bytes that are on the flash.

### Copying, replacing and restoring
- A copy that lost power is listed as incomplete, with no name. It can't be restored, but otherwise
  counts as a deleted file.
- If a cut replace leaves both versions marked live, the later one in the listing is live, and the
  earlier is deleted. It gets its mark from the next squeeze, the next replace of any file, or the
  deletion of the live version. Rolling back to that very file uses up no restore.
- `copy --replace` leaves a sound file with the same contents alone. A rollback or a 15th restore
  refuses a file whose checksum is wrong.
- A restore clears one more bit of the header. A file can be restored that way 14 times, and a
  squeeze doesn't reset that. The next restore appends a copy. If there's no room for that, `get -n`
  still reads the deleted file.
- `restore` needs `-n` if a later deleted file with a name of the same length is damaged, since that
  one may be the newest version. That, or a name in use, is reported before any doubt about which
  version was deleted last.
- A restore counts two versions as different if their bytes or their stored checksums differ. So
  damage to either raises that doubt, and can't remove it.
- A "no room" message gives its advice by the sizes alone, and a restore's gives none. From
  `restore --prefix`, the bytes needed are those of every copy that it would append, up to the first
  that doesn't fit.
- `--prefix` can't be used with `-n` or `--replace`. It goes in the listing's order, no other
  command gets in between its files, and `--cut-after` counts on through all of them. A refused
  `restore --prefix` gives the first refusal that plain restores would meet.

### Squeezing
- Byte counts in the preview and the listing's totals include headers and names.
- A squeeze moves a file whose contents are damaged as it is. A resumed one only meets a damaged
  header when it gets there, if at all.
- An interrupted squeeze is only resumed by `squeeze`. Until then, commands that need the listing
  refuse and say so. It takes two cleared bits of the progress area's flag to say that a squeeze is
  under way, so one that flips by itself is ignored.
- A squeeze fails, after it has ended, if the sectors that it rewrote don't hold the bytes that it
  set out to move, or the files don't end where its plan said. So if the bytes are wrong and the
  power fails in its last erase, it gives that warning and exits 1, not 3.

### Damage
- With a damaged header, `list` and `get` still reach the files before it, unless a squeeze is
  interrupted. Nothing may change the flash, and there's no repair.
- A stray bit just after the last file, up to the end of the sector where another header would end,
  counts as a damaged header. But one in the fields that would follow the next header's marks is
  listed as an incomplete copy, which a squeeze clears.
- A copy is refused if it would cover a stray bit, or end that close to one. Nothing clears a bit
  further out in the free space, so it blocks copies there for good.
- `list`, a `get` that finds no such file, and a copy that has to squeeze check all of the free
  space. If any isn't erased, they report damage at or after the end of the listed files, and exit
  1. `list` then prints its rows and no totals.
- A name counts as damaged if its file's checksum is wrong, and would be right with one byte of the
  name changed.
- If just two files that are marked live share a name, that's taken for a cut replace, even if a
  flipped mark caused it. It's damage if more do, or if either's name is damaged. Then `verify`
  reports it, `get` needs `-n`, `delete` takes the earliest, and `delete --prefix` takes them all.
- A deletion may leave two such files that pass for a cut replace. By name or number, it goes ahead
  and says that the earlier one now counts as deleted too. `restore --replace` brings that one back.
  To keep rule 7, `delete --prefix` is refused.
- A replace is refused if the old version's name is damaged, or while any two live files share a
  name, since a cut couldn't then be told from the damage. `verify` names the file, and it can be
  deleted.
- `salvage` gives a file's state as `live`, `deleted` or `incomplete`, or `unknown` if its marks are
  damaged. After each whole file, it goes on from that file's end.
- A copy that lost power can leave bytes that pass for the start of a whole file, which runs on over
  the next real one. So if no header is damaged, `salvage` starts afresh at each live or deleted
  file, and lists both. It takes specially made contents.

### The image and the console
- An image has 1 to 65,536 sectors of 64 bytes to 16M each. The progress area takes 20 bytes, and 9
  more for each sector. A header takes 17.
- `format` never replaces a file. `get` and `salvage` replace OUT, unless that's the image.
- An ADDRESS has all of the table's commas or none. With a comma anywhere else, it isn't a number.
- A command waits while another is changing the same image.
- After a cut or a kill, the next command that changes the flash first writes the whole image file
  again, as does a `squeeze` with nothing to do. One that's refused or finds its file unchanged
  doesn't.
- The console only reaches host files in the working folder or below it. A script stops at its first
  failing line, with that line's exit code. At a terminal, the console goes on.
