# Notes

## Open questions
- **Should rolling back a cut replace count as a restore?** If the cut left both versions marked
  live, the rollback adds no mark to the old one. So after a `delete`, its marks may show no restore,
  and `restore` picks the newer version without refusing. I kept that, since the refusal goes by the
  marks, and adding them would use up a restore. README.md gives it as a limit.

## Rules that must always hold
1. I never lose a live file, wherever the power fails, and however often. Running the squeeze again
   finishes it.
2. A sector that lies wholly before my first deleted file is never erased.
3. Each of my files is in one piece, and a squeeze leaves them end to end in the same order.
4. The preview is true: a squeeze recovers exactly the bytes that it said, with the erases that it
   said if it isn't interrupted.
5. Deleting clears a single bit, and I can get the file back until the next squeeze. After a cut
   replace of that file, it first clears one of the other version's.
6. Only a squeeze erases. Everything else just clears bits, and a half-copied file never looks whole.
7. Damaged flash is reported. I'm never handed wrong bytes as my file.
8. `salvage` never changes the image, and hands over only bytes that passed their checksum.
9. On an undamaged flash with no squeeze under way, `salvage` finds every live and deleted file, at
   its address in the listing.
10. `delete -n` never deletes a sound file.
11. Wherever the power fails in a replace, and however often, the name has exactly one live file:
    all of the old version or all of the new. If it fails in the squeeze, that's so once I've
    finished it.
12. A refused `copy` or `restore` changes nothing, so it never costs me a deleted file.
13. With `--prefix`, a file whose name doesn't start with NAME is never deleted or restored.
14. Wherever the power fails in a restore, each name is as it was, or has its whole file back.
15. One flipped bit in an interrupted squeeze never costs me another file unreported: the live files
    end as they were, or `squeeze` or `verify` exits 1. A file's own mark may still change its state.
16. A `delete` names every file that it takes.

## Other rules
- A name is 1 to 255 bytes of UTF-8, and defaults to the last part of the file's path, byte for
  byte. `copy` refuses any other with exit 2. Two live files can't share one, so without
  `--replace`, `copy` and `restore` refuse a name that's in use.
- Earlier releases stored a NAME that isn't UTF-8 with U+10FE00 + b for each bad byte b, so `get`,
  `delete` and `restore` look for such a NAME in that form. Any other name that they stored with
  escapes, such as `z\x{fc}rich.cfg`, is reached by typing the bytes that are on the flash.
- If a cut replace leaves both versions marked live, the later one in the listing is live, and the
  earlier is deleted. Its mark is cleared by the next squeeze, the next replace of any file, or the
  deletion of the live version. If a replace restores that very file, it uses up no further restore.
- A replace is refused if the old version's name is damaged, or while any two live files share a
  name, since a cut couldn't then be told from the damage. That keeps rules 7 and 11. `verify` names
  the file, and it can be deleted.
- `copy --squeeze` only checks all of the free space if it has to squeeze. A "no room" message gives
  its advice by the sizes alone, and a restore's gives none.
- In a "no room" from `restore --prefix`, the bytes needed are those of every copy that it would
  append, up to the first that doesn't fit.
- `delete --prefix` takes all of the live files that damage has left with one name. To keep rule 13,
  it's refused if that would leave two files outside the prefix looking like a cut replace.
- Byte counts in the preview and the listing's totals include headers and names.
- A restore clears one more bit of the header. A file can be restored that way 14 times, and a
  squeeze doesn't reset that. The next restore appends a copy, so it needs room. If there's none,
  `get -n` still reads the deleted file.
- A restore counts two versions as different if their bytes or their stored checksums differ. So
  damage to either raises the doubt about which was deleted last, and can't settle it.
- A copy that lost power is listed as incomplete, with no name. It can't be restored, but otherwise
  counts as a deleted file, in rule 2 as well: a squeeze may start at its sector.
- A moved sector only passes through the spare if it holds some of its own new contents.
- An interrupted squeeze is only resumed by `squeeze`. Until then, commands that need the listing
  refuse and say so.
- A squeeze needn't survive a mark or a status that flips by itself. If one flips while it's
  interrupted, it can lose other live files, even all of them. The squeeze then exits 1, and
  `verify` may pass. One that an earlier release began may not notice.
- A flip of a live file's last or next mark may go unnoticed. The file then looks incomplete or
  deleted, so `verify` passes and the next squeeze drops it.
- With a damaged header, `list` and `get` still reach the files before it, unless a squeeze is
  interrupted. Nothing may change the flash. There's no repair: salvage what's left, and format a
  new image.
- `list`, and a `get` that finds no such file by name or by number, check all of the free space. If
  any isn't erased, they report damage at or after the end of the listed files, and exit 1. `list`
  then prints its rows and no totals. The commands that change the flash don't look that far,
  except for a copy that has to squeeze.
- A stray bit just after the last file, up to the end of the sector where another header would end,
  counts as a damaged header. So a copy is refused if it would end that close to one, or cover it.
- `delete -n` only takes a live file whose checksum is wrong. No other damage can be cleared, so a
  stray bit in the free space blocks copies there for good.
- If just two files that are marked live share a name, that's taken for a cut replace, even if a
  flipped mark caused it. It's damage if more do, or if either's name is damaged. Then `verify`
  reports it, `get` needs `-n`, and `delete` takes the earliest. If a `delete` by name or number
  leaves two that pass for a cut replace, it goes ahead, and says that the earlier now counts as
  deleted too. `restore --replace` brings that one back.
- A name counts as damaged if its file's checksum is wrong, and would be right with one byte of the
  name changed.
- A copy that lost power can leave bytes that pass for the start of a whole file, which runs on over
  the next real one. So if a scan finds no damage, `salvage` starts afresh at each live or deleted
  file, and lists both. It takes specially made contents.
- `restore` needs `-n` if a later deleted file with a name of the same length is damaged, since that
  one may be the newest version.
- A single flipped bit in the progress area's flag is ignored. It takes two to say that a squeeze is
  under way.
- A squeeze moves a file whose contents are damaged as it is.
- A squeeze fails, after it has ended, if the sectors that it rewrote don't hold the bytes that it
  set out to move, or the files don't end where its plan said. It only says so once. So if the bytes
  are wrong and the power fails in its last erase, it gives that warning and exits 1, not 3.
- `format` never replaces a file. `get` and `salvage` replace OUT, unless that's the image.
- An ADDRESS has all of the table's commas or none. With a comma anywhere else, it isn't a number.
- After a cut or a kill, the next command that changes the flash first writes the whole image file
  again, as does a `squeeze` with nothing to do. One that's refused or finds its file unchanged
  doesn't.
- A command waits while another is changing the same image.
- The console only reaches host files in the working folder or below it. A script stops at its first
  failing line, with that line's exit code. At a terminal, the console goes on.
- An image has 1 to 65,536 sectors of 64 bytes to 16M each. The progress area takes 20 bytes, and 9
  more for each sector.
