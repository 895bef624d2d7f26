// big5-repair FILE...
// big5-repair --names FILE
// big5-repair --restore [--pick LINE=N]... [--clear LINE]... [--no-bars] [--to OUT] FILE
//
// Recovers the port names in router backups. It only ever reads them, and writes no file but OUT.
import cli
import io
import system
import ./backup
import ./choices { Choice }
import ./recovery { Recovery }
import ./report
import ./restore

// Recovers the Big5 port names in router backups, and lists repairs and unresolved entries.
data Options {
  files: Files,
  names: Bool,  // print each port, its status and its name's bytes, in place of the report
  restore: Bool,  // print a new backup that the appliance loads rightly, in place of the report
  picks: List<Text>,  // restore the Nth candidate of the report's entry for LINE
  clears: List<Text>,  // restore LINE with an empty name, or drop it if it's no record
  no_bars: Bool,  // for other entries, restore the candidate with no | after a character like 功
  to: cli.File?,  // write the new backup to OUT, replacing any file there, in place of printing it
}
  where not names or files.size == 1, "--names takes one file",
    not restore or files.size == 1, "--restore takes one file",
    not (restore and names), "--restore can't be used with --names",
    restore or (picks.is_empty() and clears.is_empty() and not no_bars), "a choice needs --restore",
    restore or to is none, "--to needs --restore"

type Files = List<cli.File> where it.size > 0

Options is cli.Cli {
  files as "FILE", picks as "--pick LINE=N", clears as "--clear LINE", to as "--to OUT"
}

fn Options.choices(self) -> List<Choice> {
  @picks.map(pick => parse_pick(pick))
    + @clears.map(line => Choice { line_number: parse_line_number(line), action: :clear })
}

fn parse_pick(pick: Str) -> Choice {
  (line, some(digits)) = pick.cut('=') else fail cli.invalid("big5-repair", "--pick takes LINE=N")
  line_number = parse_line_number(line)
  n = digits.parse_digits(10)
    else fail cli.invalid("big5-repair", "line {line_number} has no such candidate")
  Choice { line_number, action: :pick(n) }
}

fn parse_line_number(line: Str) -> Size {
  if line.parse_digits(10) is some(number) and Size.of(number) is some(size) { return size }
  fail cli.invalid("big5-repair", "line {line} isn't a line of a report")
}

// With several files, the exit code is the highest of theirs.
const exit_resolved: u8 = 0
const exit_unresolved: u8 = 1
const exit_unreadable: u8 = 2
const exit_mistake: u8 = 2
const exit_output_lost: u8 = 3
const exit_unwritable: u8 = 3

// Returns none if the file can't be read as one backup, after saying why.
fn recover_file(file: cli.File) -> Recovery? {
  bytes = io.read(file.path()) catch e {
    Log.line("big5-repair: {e}")
    return none
  }

  recovery.recover(bytes) catch backup.NotABackup(reason) {
    Log.line("big5-repair: {file}: {reason.message}")
    return none
  }
}

// Prints one file's results and returns its exit code. It only fails if it can't print.
fn process(file: cli.File, names_only: Bool) -> u8 {
  // It recovers just what it read from the file.
  claim before recovery.recover(contents) { io.read(file.path()) returned contents }
  claim after io.read(_) returned contents { recovery.recover(contents) called }

  // `--names` prints each entry's row, and nothing else.
  claim if succeeds and names_only {
    every recovery.recover(_) returned recovered {
      io.printed() == recovered.entries.flat_map(entry => report.row_for(entry.finding))
    }
  }

  // The code is 0 just when the file was read, and every name is plain, intact or repaired.
  claim if succeeds {
    (result == 0) == any recovery.recover(_) returned recovered {
      every entry in recovered.entries {
        entry.finding is :plain(_) | :suspect(_, :intact | :repaired(_) | :repaired_alone(_))
      }
    }
  }

  found = recover_file(file) else return exit_unreadable
  if names_only {
    io.write_stdout(report.name_rows(found))
  } else {
    io.write_stdout("file: {system.unquoted_line(file.text())}\n{report.describe(found)}")
  }

  if found.entries.any(entry => entry.finding.status() == :unresolved) {
    exit_unresolved
  } else {
    exit_resolved
  }
}

// Prints a new backup, or writes it to `out`, and returns the exit code. It only fails if it can't
// print.
fn restore_file(file: cli.File, wanted: [Choice], no_bars: Bool, out: Path?) -> u8 {
  claim before recovery.recover(contents) { io.read(file.path()) returned contents }

  // It prints the whole backup that was asked for and gives 0, or else prints nothing.
  claim if succeeds and result == 0 and out is none {
    any recovery.recover(_) returned recovered {
      io.printed() is some(shown) and restore.is_as_asked(shown, recovered.entries, wanted, no_bars)
    }
  }

  // With `out`, it writes that same backup there, and then prints how many records it has.
  claim before replace_whole(path, bytes) {
    out == some(path) and any recovery.recover(_) returned recovered {
      restore.is_as_asked(bytes, recovered.entries, wanted, no_bars)
    }
  }

  claim before io.write_stdout(_) { out is none or replace_whole returned _ }
  claim if succeeds and result == 0 and out is not none {
    any recovery.recover(_) returned recovered {
      io.printed()
        == report.written_line(restore.asked_settings(recovered.entries, wanted, no_bars).size)
    }
  }

  // The backup that was read is never replaced, and a restore that gives 1 or 2 writes nothing.
  claim before replace_whole(path, _) { io.is_same_file(file.path(), path) returned false }
  claim if succeeds and result is 1 | 2 { replace_whole never called }

  claim if succeeds and result != 0 { io.printed() == [] }

  // Nothing holds up a whole backup but an `out` that can't be used, which gives 3.
  claim if succeeds and restore.restore returned :whole(_, _) {
    result
      == if io.is_same_file returned true or io.is_same_file failed or replace_whole failed {
        3
      } else {
        0
      }
  }

  claim if out is none { io.is_same_file never called }

  // A mistake gives 2, whatever else is lacking. So does a file that can't be read.
  claim if succeeds {
    (result != 2) == any recovery.recover(_) returned recovered {
      choices.have_no_mistake(wanted, recovered.entries)
    }
  }

  found = recover_file(file) else return exit_unreadable
  restoration = restore.restore(found, wanted, no_bars) catch choices.Mistakes(mistakes) {
    for mistake in mistakes.all {
      Log.line("big5-repair: line {mistake.line_number} {mistake.problem.message}")
    }

    return exit_mistake
  }

  match restoration {
    :whole(bytes, record_count) => {
      if out is some(path) { return write_backup(path, bytes, record_count, file.path()) }
      io.write_stdout(bytes)
      exit_resolved
    }
    :undecided(entries) => {
      io.print_error(entries.map(entry => report.describe_entry(entry)).join("\n"))
      exit_unresolved
    }
  }
}

// Writes a backup that was restored from `source`, says so, and returns the exit code. It only
// fails if it can't print.
fn write_backup(out: Path, bytes: [u8], record_count: Size, source: Path) -> u8 {
  {
    if io.is_same_file(source, out) {
      return io.report(
        exit_unwritable,
        "big5-repair: can't write {out}: it's the backup to restore",
      )
    }

    replace_whole(out, bytes)
  } catch e {
    // The failure's own path may be where a link leads, and not OUT.
    return io.report(exit_unwritable, "big5-repair: can't write {io.error(out, e.reason)}")
  }

  io.write_stdout(report.describe_written(record_count))
  exit_resolved
}

// `io.save` would write straight to a path such as /dev/stdout, where it could leave a part.
fn replace_whole(out: Path, bytes: [u8]) { io.save_with(out, add => add(bytes)) }

// Returns the exit code. It only fails if it can't print.
fn run() -> u8 {
  options = cli.read<Options>("big5-repair", prints_help: false) catch e {
    if e.reason != :help { return cli.report(e) }

    // If cli printed the help and it was lost, the runtime would choose the exit code.
    io.write_stdout(e.help.map(line => "{line.unquoted()}\n").join(""))
    return 0
  }

  if options.restore {
    wanted = options.choices() catch e { return cli.report(e) }
    return restore_file(options.files[0], wanted, options.no_bars, options.to?.path())
  }

  var exit_code = exit_resolved
  for file in options.files { exit_code = max(exit_code, process(file, options.names)) }
  exit_code
}

// No file is written but the one that a restore's `--to` names.
claim never uses files except [files.read, replace_whole]

claim before replace_whole(path, _) {
  any cli.read<Options>(_, _, _, _, _) returned options {
    options.restore and options.to?.path() == some(path)
  }
}

fn main() -> u8 {
  run() catch e {
    io.report(exit_output_lost, "big5-repair: the output is incomplete: {e}")
  }
}
