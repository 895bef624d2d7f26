# Notes

## Open questions
- Should `--to` be able to replace the very backup that's being restored? The ticket replaces any
  file at OUT, but rule 7 forbids this one, and the original couldn't be had back for another try. So
  it's refused, as an OUT that can't be used.

## Rules that always hold
1. A name is only repaired, and a candidate is only taken, if the old writer, replaying the inferred
   saves, turns it back into the damaged bytes.
2. Half of a character is never treated as a separator.
3. A name with several possible originals is flagged and left alone. Only a restore takes one of
   them, and only by the user's choice.
4. A repaired name is the name that was typed, if all of the file's names went through the same
   saves. If they didn't, it still is, unless it was typed with a `|` straight after a character
   whose second byte is a backslash.
5. A plain name comes out unchanged, and is flagged if the old reader reads it differently.
6. Every entry of a backup is listed, however damaged it is.
7. A backup that's being read is never changed, even if `--to` names it.
8. The old reader reads a restored backup as exactly the file's records, in order, each with its own
   port and VLAN, and its recovered or chosen name.
9. A restore never guesses or drops anything unasked. It prints or writes a whole backup only when
   every entry that needs a choice has the user's.
10. The report and `--names` never choose. A name that they don't repair is left as it's stored.
11. After any run, the OUT of `--to` is either just as it was or holds the whole new backup.
12. Without `--to`, no file is written.

## Other rules
- SPEC.md gives no file format and no firmware, so the old module in legacy/ defines both.
- A name that's flagged because a port may have been named between saves still has its say in the
  file's history. It's listed with the originals that fit it alone, in the order that they'd have if
  it were alone in a file. A name that's unresolved for another reason is listed with that reason.
- Firmwares may follow each other in any order, since an appliance can be downgraded.
- A Big5 character is a byte from 81 to FE, and then one from 40 to 7E or A1 to FE. That includes
  unassigned and user-defined characters.
- A name that no saves could have produced is unresolved, and has no say in the file's history.
- If a file has no one history, a damaged name with just one original by itself is repaired by its
  own saves. If it has several, or the old writer doesn't reproduce it, it's listed with the
  originals that fit it alone. Undamaged names are still plain or intact.
- A line is only a record if it ends with LF, and its port and VLAN are from 0 to 65535 with no
  leading zero. Any other line, even a blank one, is unresolved. `--names` gives it `-` for a port
  and no name.
- A file whose line ends were changed to CR LF isn't a backup.
- A file with a second `#PORTS` and LF, even in the middle of a line, is several backups that were
  joined. It's refused whole, since each has its own history.
- A port that appears twice is listed twice.
- A file that can't be read doesn't stop the others, and the exit code is the highest of theirs.
- A report's heading shows a byte of the file's name that isn't UTF-8 as `\x{a4}`, so that files with
  Big5 names can be told apart.
- A candidate that's taken is replayed by the saves that fit its name alone, since the file's history
  needn't fit it.
- If each of an entry's candidates has a `|` straight after a character like 功, `--no-bars` takes
  none, and the entry still lacks a choice. It doesn't stand in for a pick that fails its replay.
- `--no-bars` counts as a choice, so it's a mistake without `--restore`.
- LINE and N are digits, with no sign, and may have leading zeros. An N of 0 is one that the entry
  doesn't have, as is any N for an entry whose report lists no candidates.
- If the choices are well formed, every mistake in them is listed, and not just the first.
- A plain name that the old reader finds but reads differently needs a choice, unlike one that it
  missed.
- OUT can't be used if it's the backup that's being restored, by any spelling or link, even a hard
  one. That gives 3, unless the restore ends with 1 or 2 anyway.
- Nor can OUT be used if it can't be replaced in one step, as with a pipe, a device or /dev/stdout.
  /dev/null is allowed, and drops the backup.
- If OUT is a symbolic link, the file that it leads to is written, and the link stays. A file that's
  replaced keeps its permissions.
- `--to -` and an empty OUT are mistakes. If `--to` is repeated, only the last OUT is written.
- OUT's folder has to be writable, and so does any file that's already at OUT.
- If the disk fails just after OUT was replaced, so that it may not last, the exit code is 3, though
  OUT holds the whole new backup.
- A run that's killed while it writes may leave a hidden file beside OUT. The next write of OUT
  removes it, if it can.
- The count in `wrote 65536 records` has no commas.
