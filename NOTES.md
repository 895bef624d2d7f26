# Notes

## Open questions
SPEC.md gives no file format and no firmware, so the old module in legacy/ defines both.

- **Could anyone type a backslash of its own in a name?** Decided: no, and the old module refuses
  one. Otherwise every stray backslash might have been typed, and a name that was saved twice could
  never be repaired. A `|` can be typed. If real appliances do accept one, a name typed as `成功\`
  would be repaired to 成功 with no warning.
- **Can a port be renamed between saves?** SPEC.md speaks of each file's history, so all of a file's
  names are taken to have been through the same saves. If they can't have been, none is repaired.
  But a port that's named or renamed between saves can leave the very bytes that other names would
  have left with no rename. No reader can notice that, and a wrong name is then reported as repaired,
  with exit code 0. It needn't be the renamed port's, and nobody need have typed a `|`. For example:
  - Type 會議室, save under v3, name another port 四樓, and save under v3 again. The first becomes
    `愧|議室`, since typing that and 四樓, and saving once, gives the same file.
  - `功|` typed one save late becomes 四, if an older name shows both saves.

  If ports are named between saves in practice, which of these is wanted?
  - Let the file's other names settle a name that's ambiguous by itself. This is what's built.
  - Flag such a name just when its repair would put a `|` straight after a character like 功 or 愧.
    That stops the first example, and only costs the repair of names that were really typed so. A
    wrong repair would then need someone to have typed such a name, as in the second example.
  - Always flag such a name. That stops both, but 四 or 會 would often go unrepaired after two saves.

## Rules that always hold
1. A name is only repaired if the old writer, replaying the inferred saves, turns it back into the
   damaged bytes.
2. Half of a character is never treated as a separator.
3. A name with several possible originals is flagged and left alone.
4. A repaired name is the name that was typed, if all of the file's names went through the same
   saves. If they didn't, any repaired name that has several originals by itself may be wrong.
5. A plain name comes out unchanged, and is flagged if the old reader reads it differently.
6. Every entry of a backup is listed, however damaged it is.
7. A backup is never changed.

## Other rules
- Firmwares may follow each other in any order, since an appliance can be downgraded.
- A Big5 character is a byte from 81 to FE, and then one from 40 to 7E or A1 to FE. That includes
  unassigned and user-defined characters.
- A name that no saves could have produced is unresolved, and has no say in the file's history.
- If a file has no one history, each damaged name is listed with the originals that fit it alone.
  Undamaged names are still plain or intact.
- A line is only a record if it ends with LF, and its port and VLAN are from 0 to 65535 with no
  leading zero. Any other line, even a blank one, is unresolved. `--names` gives it `-` for a port
  and no name.
- A file whose line ends were changed to CR LF isn't a backup.
- A file with a second `#PORTS` and LF, even in the middle of a line, is several backups that were
  joined. It's refused whole, since each has its own history.
- A port that appears twice is listed twice.
- A file that can't be read doesn't stop the others, and the exit code is the highest of theirs.
- A report's heading shows a byte of the file's name that isn't UTF-8 as `\x{a4}`, so that files with
  Big5 names can be told apart.
