# Reviews

## 2027-01-07, at a8c05b5

One small bug, in `--to`. No wrong report or restored backup was found beyond the gap that README.md
already names.

### What was tried
- About 24,000 generated backups against an independent brute-force model: up to four saves under
  mixed firmwares, ports named late, and lines that were cut or corrupted. The statuses, candidates,
  `--names`, exit codes and restores all agreed, with random choices and with and without `--to`.
- OUT as a folder, a chain, loop or dangling link, a hard link, a device, a file descriptor, a Big5 or
  255-byte name, and the input itself. Also a closed standard output, a failing sync or rename,
  Ctrl-C while saving, 40 runs at once, and the command piped into itself.
- Badly formed, repeated and huge choices.
- 65,536 picks, clears or mistakes, 20,000 files, 2 million bad lines, and a 64 MB name after 26
  saves. None took over 3 s.

### Bug: `--to` deletes the backup that it's reading, if that's the file left by a killed run
This is unlikely to be met, but it breaks rule 7 in NOTES.md, and README.md's "It never changes a
backup that it's reading".

**Input.** Interrupt a restore while it saves. That leaves a hidden file beside OUT, which here is a
whole backup. Then restore that file to the same OUT.

    $ strace -f -o /dev/null -e inject=fsync:signal=INT:when=1 \
        tmp/main --restore --clear 5 --to restored.bak samples/office.bak
    $ tmp/main --restore --to restored.bak .restored.bak.e59bd77420d2bc17.saving~
    wrote 4 records

Copying any backup to that hidden name does as well as the first command.

**Right answer.** The file that was read is still there, unchanged, whether the restore goes ahead or
is refused. NOTES.md lets the next write remove a leftover, but rule 7 always holds.

**What it did.** It deleted that file, with no message and exit code 0. It does so too when the save
fails. With a full disk (`inject=fsync:error=ENOSPC:when=1`), it exited with 3, OUT was as before, and
the input was gone, so neither file held those records.

### For the owner to decide
Each of these was seen, and could hurt a user. None is counted as a bug.

1. **A wrong repair can't be overruled.** README.md's example still holds: with
   `#PORTS\n1|\263\134\134\134\134|1\n2|\245\134\134\134||1\n` (for printf), a `功|` that was named
   between saves is restored as 四, with exit code 0. Someone who knows better can't correct it, since
   `--pick 3=1` and `--clear 3` both give "line 3 needs no choice". Should a repaired entry take a
   choice?
2. **A backup that was cut just after a line looks whole.** The first three lines of
   samples/office.bak restore with exit code 0, and replace a good OUT with two of its four ports. The
   format has no end mark, so `wrote 2 records` is the only sign.
3. **A backup that comes through a pipe isn't protected.**
   `cat a.bak | tmp/main --restore --clear 5 --to a.bak /dev/stdin` replaces the original, with exit
   code 0. The command can't tell where a pipe's bytes came from. `< a.bak` is refused, as it should be.
4. **`--clear` on two records that lost the LF between them moves a VLAN.** `1|a|102|b|20` is flagged
   as port 1 with a name that can't have come from any saves. Clearing it writes `1||20`, which has
   port 2's VLAN, and no port 2. The report doesn't show the VLAN that will be kept.
5. **Exit code 3 doesn't always mean that OUT is as it was.** If the disk fails just after the
   replacement, the message is "can't write", but the last try is gone and OUT holds the new backup.
   NOTES.md allows this. Should the message say so?
6. **A small limit on file size causes a panic.** Under bash's `ulimit -f 200` or less, a restore ends
   with 101 and "too many open files", though OUT is untouched. Under `ulimit -f 1000`, an OUT that's
   too large gives 3, as it should.

## 2027-01-07, second review, at a0c8afc

One more small bug, with a file that's larger than memory. No wrong report or restored backup was
found. The first review's bug is still there.

### What was tried
This looked where the first review didn't.
- The report's own text, read back for 3,000 generated backups of up to five saves: the histories and
  their firmwares, the `<A55C>` notation, the counts of backslashes and the totals. Their names held
  `#PORTS`, `|10`, `<A55C>` and `" or "`. Picking by the report gave what was typed, and restoring a
  restored backup never changed it.
- File names that look like options, `--`, a forgotten value, newlines in names, and paths with `..`
  through a link or a missing folder. Links and an OUT that belong to another user.
- Output to a slow, non-blocking or appended stream, a socket and a terminal, and a run that's stopped
  and continued. No line or byte was lost.
- A backup that's removed, emptied, replaced or moved during a restore, or read from a slow pipe.
- Each file operation of a restore failing in turn, with nine kinds of error. OUT was always old or
  new. Denied access was only imitated in this way, with strace, since the session ran as root.
- Numbers of 10 million digits, a million continued lines, and a 1 GB name after 30 saves, which was
  repaired in 36 s.

### Bug: a file that's larger than memory stops the files after it
This needs a stray file, such as a disk image that `tmp/main *` picks up. No data is lost.

**Input**, on a machine with 24 GB of memory:

    $ cp samples/office.bak a.bak; cp samples/office.bak z.bak
    $ truncate -s 30G disk.img
    $ tmp/main a.bak disk.img z.bak

**Right answer.** Both backups are reported, standard error names disk.img, and the exit code is 2, as
it is for an image of 8 GB. NOTES.md says that "a file that can't be read doesn't stop the others",
and README.md gives 2 for a file that can't be read as one backup.

**What it did.** It reported a.bak, printed `stopped: Memory`, and exited with 102. It never reported
z.bak, and didn't say which file was at fault. `--restore` on disk.img gives 102 too. Even the 8 GB
image took 8 GB of memory to be refused, though its first byte shows that it isn't a backup.

### For the owner to decide
Each of these was seen, and could hurt a user. None is counted as a bug.

1. **A backup that's moved to OUT during its restore is replaced.** With a backup that takes a second
   (a 32 MB name), `mv a.bak b.bak` while `--restore --to b.bak a.bak` ran left only the restored
   backup, with exit code 0. For an ordinary backup there are just milliseconds to do it in. README.md
   says that OUT is checked against "the backup that was read", but it's checked against whatever has
   that name by then. Should rule 7 cover this?
2. **A cut backup that's given a last LF can have a wrong name and VLAN.** `1|\245\134|10|20\n` (for
   printf) is 四10 on VLAN 20. If it's cut before `|20`, and an editor then adds the LF, it's an intact
   功 on VLAN 10, with exit code 0. v3 writes those very bytes for 功, so nothing can tell. README.md
   only warns of lost ports. Should it also warn against adding the LF?
3. **A port whose name ends in half a character can't be kept.** `2|ab\245|20` "isn't a whole record",
   as rule 2 requires. Its only choice is `--clear`, which drops the port and its VLAN too, though both
   can be read by eye. Should there be a way to keep them?
