# Router Flash Squeezer

A console for a router's append-only flash, which it simulates in an image file. Files lie end to
end behind 17-byte headers. Deleting one clears a single bit, so it can still be restored. A squeeze
slides the live files down over the gaps, and can lose power anywhere without losing one of them.

Build it with `stet build -o tmp/squeezer`, and put tmp/ on your PATH. Then, in an empty folder:

    $ seq 2000 > boot.bin; seq 500 > old.cfg; seq 3000 > ios.bin
    $ squeezer flash.img format --sector-size 4K --sectors 16
    Formatted 16 sectors of 4,096 bytes, with a spare sector and a progress area of 164 bytes.
    $ for file in boot.bin old.cfg ios.bin; do squeezer flash.img copy $file; done
    Copied boot.bin, 8,893 bytes.
    Copied old.cfg, 1,892 bytes.
    Copied ios.bin, 13,893 bytes.
    $ squeezer flash.img delete old.cfg
    Deleted old.cfg. It can be restored until the next squeeze.
    $ squeezer flash.img list
    #  state    sector  address    size  name
    1  live          0        0   8,893  boot.bin
    2  deleted       2    8,918   1,892  old.cfg
    3  live          2   10,834  13,893  ios.bin
    65,536 bytes: 22,835 live, 1,916 recoverable, 40,785 free
    $ squeezer flash.img preview
    A squeeze will recover 1,916 bytes.
      sectors 0-1   untouched
      sectors 2-5   rewritten through the spare
      sector 6      erased and freed
      sectors 7-15  already free
    It needs 11 erases: 5 of sectors, 4 of the spare and 2 in the progress area.
    $ squeezer flash.img squeeze --cut-after 12
    squeezer: the power failed
    $ squeezer flash.img squeeze
    Finished the interrupted squeeze with 7 erases: 1,916 bytes recovered, 42,701 free.
    $ squeezer flash.img get ios.bin | cmp - ios.bin

| `squeezer IMAGE …` | |
|-|-|
| `format [--sector-size SIZE] [--sectors N]` | Makes a new image, by default of 256 sectors of 128K, and at most 2G |
| `copy FILE [NAME] [--replace] [--squeeze]` | Appends a file. `--replace` then deletes the live one of that name. `--squeeze` squeezes first, if it would only fit then |
| `list` | Lists the files, live or not |
| `get NAME [OUT] [-n N]` | Saves or prints a file. `-n` picks one by its number in the listing, even if it's deleted |
| `delete NAME [--prefix]` | Marks a file as deleted. `--prefix` takes every live file whose name starts with NAME |
| `delete -n N` | Deletes a file by its number in the listing, but only a live one whose checksum is wrong |
| `restore NAME [-n N] [--replace]` | Brings back the newest deleted file of that name, or the numbered one. `--replace` swaps it for the live one |
| `restore NAME --prefix` | Brings back the newest deleted file of each name that starts with NAME and has no live file |
| `preview` | Shows what a squeeze would erase and recover |
| `squeeze` | Recovers the deleted files' space for good, or finishes an interrupted squeeze |
| `verify` | Checks the headers, the live files and the free space for damage |
| `salvage [ADDRESS [OUT]]` | Lists the whole files, however damaged the flash is, or saves or prints the one at that address |
| no command | Reads those commands at a `flash>` prompt or from a script, until `exit` |

`copy`, `restore` and `squeeze` take `--cut-after N`, which cuts the power halfway through the flash
operation that follows N whole ones. The exit code is 1 for a refusal or a failure, 2 for a mistake
in the command, and 3 for a power cut.

## Upgrading a file, and rolling it back
A replace leaves the name with one live file, old or new, wherever the power fails. Going on from
the example above:

    $ seq 4000 > ios2.bin; seq 5000 > ios3.bin
    $ squeezer flash.img copy ios2.bin ios.bin --replace
    Copied ios.bin, 18,893 bytes.
    The old version is file 2. It can be restored until the next squeeze.
    $ squeezer flash.img restore ios.bin --replace
    Restored ios.bin.
    The old version is file 3. It can be restored until the next squeeze.
    $ squeezer flash.img copy ios3.bin ios.bin --replace
    squeezer: no room: that needs 23,917 bytes, and the flash has 23,784 bytes free. With --squeeze it would fit
    $ squeezer flash.img copy ios3.bin ios.bin --replace --squeeze
    Squeezed with 9 erases: 18,917 bytes recovered, 42,701 free.
    Copied ios.bin, 23,893 bytes.
    The old version is file 2. It can be restored until the next squeeze.
    $ squeezer flash.img copy ios3.bin ios.bin --replace
    ios.bin is unchanged.

The old version stays live until the new one is whole, so there has to be room for both. A rollback
needs none, except for a file's 15th restore. A cut replace needs no repair, but if the cut came in
its squeeze, run `squeeze` to finish that.

**The newest deleted file needn't be the last that was live.** It's just the last in the listing, and
the flash doesn't record which went last. So without `-n`, a restore is refused if an earlier deleted
file of that name has different contents, and its marks show that it was ever restored:

    squeezer: cfg has an earlier version that may have been deleted last. Pick one with -n

That goes for `--replace` and `--prefix` too. A name in use, or damage that may hide a newer version,
is reported first. So if you roll back from version 2 to 1 and then upgrade to 3, pass `-n` with the
number that the upgrade printed. The marks only tell so much:
- They don't say when a file was restored, and they outlast a squeeze. So a restore may be refused
  though the newest file did go last.
- Rolling back a cut replace that left both versions marked live adds no mark to the old version. If
  you then delete it, and it had never been restored before, `restore` picks the newer one.
- An earlier version whose name is damaged isn't seen.

A cut can leave both versions marked live. The later one in the listing then counts as live, and the
earlier as deleted. That has these limits:
- A flipped mark that leaves the flash just as a cut replace could goes unnoticed. So if one revives
  a deleted version that lies after the live one, that version takes over, `verify` passes, and the
  next squeeze drops the other.
- Two files whose names only match because one is damaged are reported, and not taken for a replace,
  so long as the damage is within one byte of the name. A replace is refused until that's dealt with.
- If damage has left more live files sharing names, a `delete` can leave just such a pair. It then
  names the earlier one, as in "File 3, b, now counts as deleted too".
- Until the next squeeze or replace, each command reads both versions to check that, and holds one
  of them in memory.

## Deleting and restoring many files
With `--prefix`, NAME stands for every name that starts with those bytes, including itself. Case
matters, and no character is special. It can't be used with `-n` or `--replace`.

    $ for n in 0412 0413 0502; do squeezer flash.img copy old.cfg crash_$n; done > /dev/null
    $ squeezer flash.img delete crash_ --prefix
    Deleted crash_0412. It can be restored until the next squeeze.
    Deleted crash_0413. It can be restored until the next squeeze.
    Deleted crash_0502. It can be restored until the next squeeze.
    $ squeezer flash.img restore crash_04 --prefix
    Restored crash_0412.
    Restored crash_0413.

Both go in the listing's order, and no other command gets in between the files. `restore` skips a
name that has a live file, and `--cut-after` counts on through all of its files. After a cut, run it
again for the rest.

**If a plain `restore` would refuse one of the files, none is restored.** You get the first such
refusal, and the flash is as it was. Use a longer prefix, or plain restores, to reach the others.

## Getting files off a damaged flash
`salvage` only reads, and works whatever state the headers, the log and the flag are in. It looks at
every address of the sectors for a *whole file*: a header whose own checksum is right, followed by a
name and contents whose checksum is right. After one, it goes on from that file's end. Here, a bit
has flipped in old.cfg's header, just after the first example's three copies:

    $ squeezer flash.img salvage
    address  state    size  name
          0  live    8,893  boot.bin
     10,834  live   13,893  ios.bin
    Found 2 whole files.
    $ squeezer flash.img salvage 10,834 | cmp - ios.bin

The state is `live`, `deleted` or `incomplete`, or `unknown` if the marks are damaged. Save what you
need, and format a new image. These are the limits:
- A file that a squeeze has half moved isn't found. The spare isn't searched.
- A file that has been moved may show twice.
- A flash image that's stored inside a broken file may show its own files.
- Each right header costs a read of its file, so a flash that's been packed with right headers of
  large, broken files is slow to search.

## How a squeeze survives
It first writes its whole plan to the progress area: for each sector, where that sector's new
contents start. Then it rewrites the sectors in order, and clears a bit in the log after each. If a
sector holds some of its own new contents, they go to the spare first, and another bit says when
they're safely there. Whatever was interrupted can just be done again. src/header.stet and
src/progress.stet describe the formats.

The log also has a checksum of all the bytes that the squeeze is going to write, and at the end it
reads them back. If a bit flipped while it was interrupted, and led it astray, it exits 1 and says
that files may be lost. **Then check your files yourself.** `verify` can still pass, since it can't
tell that a file is missing or is an old version. The warning is given once, just after the last
erase, so a program that's killed in that instant doesn't give it. A squeeze that an earlier release
began has no such checksum, and is finished without that check.

A squeeze needs memory for a sector or two and the list of files. `copy`, `get`, `verify` and
`salvage` hold a whole file in memory, a replace or a restore up to two, and `format` a whole image.
`restore --prefix` holds all the files that are at their 15th restore, and so have to be copied.

## What's proved, and what's tested
The proofs are about the code that's built, for every geometry and every layout of files. They
assume a flash that behaves as src/chip.stet says: a read gives what was last put there, a cut
program may miss any of its bits, and a cut erase may leave anything in its block. So those that
speak of what the flash holds don't cover bits that flip by themselves.

The proofs cover each job, such as a copy or a rollback, for the name and the contents that it's
given. That a command picks the right job, and gives it the name that you meant, is only tested.

Two words are used below. A *mark* is one bit of a header, and a file's next mark is cleared each
time that it changes state. A *scan* is how a command lists the files. It checks the headers and the
flash just after the last file, but not the files' contents or the rest of the free space.

Proved of a squeeze (`run` in src/squeeze.stet has the claims):
- Wherever the power fails, and however often, the next squeeze can go on, and nothing but the chip
  can make it fail. When one ends, the flash has the same live files, byte for byte and in the same
  order, end to end from address 0. After a cut replace, those are the ones that counted as live.
- A new squeeze refuses a flash on which a scan finds damage, and leaves it untouched. A resumed one
  only meets damage when it gets there, if at all.
- It never erases a sector that lay wholly before the first file that wasn't live, even when it's
  resumed.
- It recovers exactly the bytes of the files that weren't live, which is the number that a preview
  works out, before the squeeze or partway through. If it isn't cut, it makes just the erases that
  are counted from its plan. That a preview finds that same plan is only tested.
- The whole plan is in the log before the flag is set, a step is marked done only after its sector
  is rewritten, and the flag is erased only after the last step. A restart reads back the plan and
  the progress that were written.
- If no bit has flipped, its sectors match the log's checksum, so it gives no false warning.
- Whatever the flash holds, a squeeze ends and doesn't panic, so long as the chip's operations do
  the same.

Proved of a replace of either kind, on a flash whose free space is all erased (src/catalog/replace.stet and
src/copying.stet have the claims, and src/versions.stet says what "live" means in them):
- Wherever the power fails, the name has exactly one live file, which is the old version or the
  whole of the new, and every other name's is as it was. The free space is still erased, so the same
  goes for the next try. If it fails in the squeeze, the next squeeze can go on, and keeps the old
  version.
- After a cut, a scan counts just that one version as live.
- A rollback only brings in the numbered or the newest deleted file of that name, and only if its
  checksum is right. It needs no room, except for that file's 15th restore.
- A `copy --replace` that fits without a squeeze isn't refused, unless a header or a name is damaged
  or live files share a name.

Proved of `--prefix` (src/catalog/prefix.stet has the claims):
- Neither command marks or copies a file whose name doesn't start with NAME, and a refused one
  programs nothing.
- A deletion leaves no live file under the prefix. Wherever it's cut, every other name has the live
  files that it had. If any file matches, it isn't refused, unless a header is damaged or two live
  files outside the prefix share a name.
- A restore picks the newest file of each name under the prefix that has no live one, and no other.
  It's refused if damage may hide a newer one, or a different, earlier one was ever restored. If it
  picks any, it isn't otherwise refused unless the flash is damaged or its copies don't fit.
- On a flash whose free space is all erased, a restore that succeeds has brought back all of those
  files. Wherever the power fails, each name is as it was or has all of its file back, and the free
  space is still erased.

Proved of the other commands:
- A refused `copy` or `restore` programs and erases nothing, even with `--squeeze`. Nor does a copy
  that finds its file unchanged. A copy only squeezes if it's asked to and the file doesn't fit.
- Nothing but a squeeze erases, and no read, program or erase goes outside its area.
- A scan finds just the files that the headers describe, in the states that their marks give, apart
  from the earlier version of a cut replace. A header that was fully written reads back the same,
  and reading one never panics.
- A plain copy only programs flash beyond the last file, and its last mark comes after its contents.
  If the free space is all erased, a copy with room and a free name isn't refused. Wherever it's
  then cut, the live files are as they were or have gained the whole of the new one.
- A deletion clears just the named file's next mark, which makes it deleted. A cut one does that or
  nothing.
- A plain restore likewise clears one mark of the numbered or the newest deleted file of that name,
  which makes it live. With or without `--prefix`, that doesn't check its contents, so a damaged
  file comes back damaged. A 15th restore only appends a copy, after checking the file's checksum.
- Unless a `delete` by name or number reports a second file, every other name keeps its live files.
- After a cut replace, deleting the live version first marks the other, and never brings it back.
- Without `-n`, a restore or a rollback is refused if a later deleted file is damaged and its name is
  as long, or if an earlier deleted version differs and has the marks of a restore.
- `get` hands over only bytes that have passed their checksum. They're those of the numbered file,
  or else of the only live file with that name. It doesn't see past a damaged header, so after a cut
  replace that can be the old version.
- The check of the free space that `verify` and `list` make passes just when all of it is erased.
  `get` never says that there's no such file unless that check passes. If it finds the file, it
  skips the check.
- `delete -n` programs nothing unless that file is live, its checksum is wrong and a scan finds no
  damage. Then it isn't refused, and clears that file's next mark, or leaves it alone if it's cut.

Proved of `salvage`, whatever the flash holds:
- It never programs or erases, and nothing but the chip can make its search fail.
- Each file that it finds is whole, and each whole file is found or starts inside one that is.
- On an undamaged flash with no squeeze under way, it finds every live and deleted file, with the
  listing's address, state and name.
- It hands over only bytes that have passed their checksum, from the file at that address. It
  refuses just the addresses that its search didn't find.

Only tested:
- That the image file behaves as that flash, also through kills, power cuts and disk errors on the
  machine that holds it, and when commands run at the same time.
- The command line, the console, and all that's printed, including a preview's text and a squeeze's
  count of its erases.
- That `get` gives back what was copied, that a restore which has to append succeeds, and that
  `verify` names the damaged files.
- That `copy --squeeze` goes ahead whenever a squeeze would make room.
- Whether a copy finds its file unchanged, the old version's number, and the advice in "no room".
- That `restore --prefix` gives the refusal that plain restores would meet first, and that both
  `--prefix` commands otherwise leave just the bytes that plain ones would.
- That in a session with no cuts, a restore without `-n` gives what was deleted last or is refused.
- That a `delete` names the right file when it takes a second one, and notices one of the same name.
- Telling a damaged name from damaged contents. The proofs only know that a sound file has neither.
- That `salvage` lists files in order, and none from inside another (NOTES.md has one exception).
- Damage: every single flipped bit of a small flash's live and deleted files, of a log with no step
  done and of the flag, and damaged labels. Also that a stray bit in the free space can't make a
  copy leave a flash that refuses changes.
- That after one flip in an interrupted squeeze, the other live files are kept or damage is reported.
  The marks and the statuses are flipped at every cut, and other bits at random.

Tests also repeat the proved rules against a plain model. Chips with sectors of many sizes and names
of up to 255 bytes are squeezed up to three times each, with the power cut in every flash operation.
One layout is cut again in every operation of the resumed squeeze. Sessions of replaces, rollbacks,
deletions and squeezes are cut at random, and the listing, `salvage` and the preview have to agree.

Checked at run time: the checksums of headers and of the log, and a file's when it's read. Every
squeeze also checks that it recovered the bytes that it planned to, and that what it wrote has the
log's checksum, and fails if not. Like the others, that checksum has 32 bits, so wrong bytes can pass
by chance. Only `verify` checks all of the live files. It checks all of the free space too, as do
`list` and a `get` that finds no such file.

A bit that flips by itself in a file's last or next mark, or in the log's last or next status, looks
like a real change of state. It isn't noticed, unless it leaves more live files sharing names than a
cut replace could, or changes what an interrupted squeeze writes. A squeeze doesn't check the sectors
that it leaves untouched, so run `verify` after a resumed one.
