// These tests run the real main, and the real C code, on a simulated machine.
import system
import server/scenarios {
  CommandResult, main_host, read_file, read_file_bytes, run_command, start_command, write_file,
}
import ./samples { encoded }

fn with_backup(records: [Str], scene: fn()) {
  scenarios.run(main, autostart: false, () => {
    write_file("in", encoded("#PORTS\n" + records.map(record => "{record}\n").join("")))
    scene()
  })
}

fn expect_report(records: [Str], exit_code: u8, lines: [Str]) {
  with_backup(records, () => {
    expect run_command("in")
      == CommandResult { exit_code, stdout: "file: in\n{lines.join("\n")}\n" }
  })
}

test "repairs are listed with the history" with scenarios {
  expect_report(["1|uplink|1", `2|成功\\|10`, `3|愧\|議室|20`], 0, [
    "history: at least 2 saves (v1, then v3)",
    `line 2: plain: port 1 "uplink"`,
    `line 3: repaired: port 2 "<A6A8><A55C>\\" becomes "<A6A8><A55C>", less 2 backslashes`,
    `line 4: repaired: port 3 "<B75C>\|<C4B3><ABC7>" becomes "<B77C><C4B3><ABC7>", less 2 backslashes`,
    "total: 1 plain, 0 intact, 2 repaired, 0 unresolved",
  ])
}

test "a name that the old reader splits in half is read whole" with scenarios {
  expect_report(["1|四樓|1"], 0, [
    "history: at least 1 save (v2)",
    `line 2: intact: port 1 "<A57C><BCD3>"`,
    "total: 0 plain, 1 intact, 0 repaired, 0 unresolved",
  ])
}

test "unresolved entries are listed with their reasons" with scenarios {
  expect_report([`1|功\||1`, `2|a\b|1`, `3|c\`, "4|d|1"], 1, [
    "history: at least 1 save (v3), or else at least 2 saves (v1/v3, then v3)",
    `line 2: unresolved: port 1 "<A55C>\|" could be "<A55C>|" or "<A57C>"`,
    `line 3: unresolved: port 2 "a\b" can't have come from any saves`,
    `line 4: unresolved: "3|c\" isn't a whole record`,
    `line 5: unresolved: port 4 "d" is missed by the old reader`,
    "total: 0 plain, 0 intact, 0 repaired, 4 unresolved",
  ])
}

test "a file with no one history" with scenarios {
  expect_report([`1|許\|1`, `2|蓋\\\|1`], 0, [
    "history: none fits all of the names",
    `line 2: repaired: port 1 "<B35C>\" becomes "<B35C>", less 1 backslash, by its own saves`,
    `line 3: repaired: port 2 "<BB5C>\\\" becomes "<BB5C>", less 3 backslashes, by its own saves`,
    "total: 0 plain, 0 intact, 2 repaired, 0 unresolved",
  ])
}

// 會議室 was saved under v3, and then 四樓 was named and both were saved under v3 again.
test "a port that's named between saves doesn't cause a wrong repair of another" with scenarios {
  expect_report([`0|愧\|議室|10`, "1|功|樓|10"], 1, [
    "history: at least 1 save (v3)",
    `line 2: unresolved: port 0 "<B75C>\|<C4B3><ABC7>" could be "<B75C>|<C4B3><ABC7>" or "<B77C><C4B3><ABC7>", since a port may have been named between saves`,
    `line 3: repaired: port 1 "<A55C>|<BCD3>" becomes "<A57C><BCD3>", less 1 backslash`,
    "total: 0 plain, 0 intact, 1 repaired, 1 unresolved",
  ])
}

test "each file has its own history, and a bad file doesn't stop the rest" with scenarios {
  with_backup([`1|許\|1`], () => {
    write_file("older", encoded("#PORTS\n1|許\\\\\\|1\n"))
    write_file("notes", "hello\n")
    expect run_command("in missing notes older") == CommandResult {
      exit_code: 2,
      stdout: run_command("in").stdout + run_command("older").stdout,
      stderr: "big5-repair: \"missing\": no such file or folder\n"
        + "big5-repair: notes: not a backup, which begins with #PORTS and LF\n",
    }

    expect run_command("in older").exit_code == 0
    expect run_command("").exit_code == 2
  })
}

test "a report says which file it's for, even if that has a Big5 name" with scenarios {
  (name, shown): (List<u8>, Str) = each(
    (copy "會.bak".bytes, "會.bak"),
    (concat([[0xa4, 0xad, 0xbc, 0xd3], ".bak"]), `\x{a4}\x{ad}\x{bc}\x{d3}.bak`),  // 五樓
    (concat([[0xa4, 0xbb, 0xbc, 0xd3], ".bak"]), `\x{a4}\x{bb}\x{bc}\x{d3}.bak`),  // 六樓
    (copy "a\nb".bytes, `a\x0ab`),
  )
  with_backup([], () => {
    path = system.decode_file_name(name)
    write_file(path, "#PORTS\n")
    expect run_command("'{path}'").stdout.lines()[0] == "file: {shown}"
  })
}

// Both hold 會議室, after one save under v3 and after two.
test "backups that were joined into one file are refused" with scenarios {
  with_backup(["1|愧|議室|1", "#PORTS", `1|愧\|議室|1`], () => {
    expect run_command(each("in", "--names in", "--restore in")) == CommandResult {
      exit_code: 2,
      stderr: "big5-repair: in: more than one backup, so split it before each #PORTS\n",
    }
  })
}

test "whatever a command line prints, losing it has its own exit code and message" with scenarios {
  words = ["", "in", "--names", "--restore", "--help", "-h", "--version"]
  arguments = "{each(words)} {each(words)}"
  with_backup(["1|a|1"], () => {
    undisturbed = run_command(arguments)
    command = start_command(arguments)
    command.close_output()
    if undisturbed.stdout.is_empty() {
      expect command.wait_for_exit(1m) == undisturbed.exit_code
    } else {
      expect command.wait_for_exit(1m) == 3
      expect command.stderr().starts_with("big5-repair: the output is incomplete: ")
    }
  })
}

test "help is printed whole" with scenarios {
  with_backup([], () => {
    expect run_command(each("--help", "-h")) == CommandResult {
      stdout: """
        usage: big5-repair [options] FILE...
        Recovers the Big5 port names in router backups, and lists repairs and unresolved entries.
          --names        print each port, its status and its name's bytes, in place of the report
          --restore      print a new backup that the appliance loads rightly, in place of the report
          --pick LINE=N  restore the Nth candidate of the report's entry for LINE (can be repeated)
          --clear LINE   restore LINE with an empty name, or drop it if it's no record (can be repeated)
          --no-bars      for other entries, restore the candidate with no | after a character like 功
          --to OUT       write the new backup to OUT, replacing any file there, in place of printing it
          -h, --help

        """,
    }
  })
}

test "--names prints bytes, and leaves an unresolved name as it's stored" with scenarios {
  with_backup(["1|3樓|1", `2|功\||1`, "3|許|1", "noise"], () => {
    command = start_command("--names in")
    expect command.wait_for_exit(1m) == 1
    expect command.stdout_bytes()
      == encoded("1\tplain\t3樓\n2\tunresolved\t功\\|\n3\tintact\t許\n-\tunresolved\t\n")
    expect run_command("--names in in").exit_code == 2
  })
}

test "--names changes a repaired name, and none of any kind that's unresolved" with scenarios {
  (records, rows): (List<Str>, Str) = each(
    ([`7|許\|20`, `8|a\b|30`], "7\trepaired\t許\n8\tunresolved\ta\\b\n"),
    (
      [`7|許\|20`, `7|蓋\\\|30`, `8|功\||40`],
      "7\trepaired\t許\n7\trepaired\t蓋\n8\tunresolved\t功\\|\n",
    ),
    ([`x\`, "7|a|20", ""], "-\tunresolved\t\n7\tunresolved\ta\n-\tunresolved\t\n"),
  )
  with_backup(records, () => {
    command = start_command("--names in")
    expect command.wait_for_exit(1m) == 1
    expect command.stdout_bytes() == encoded(rows)
  })
}

// These backups are UTF-8 text whose bytes are read as Big5. So `丷|` is <E4B8><B77C>, which ends
// in 會, and `严\` is <E4B8><A55C>, which ends in 功.
fn expect_output(arguments: Str, records: [Str], exit_code: u8, lines: [Str]) {
  scenarios.run(main, autostart: false, () => {
    write_file("in", "#PORTS\n{records.join("\n")}\n")
    expect run_command(arguments) == CommandResult { exit_code, stdout: "{lines.join("\n")}\n" }
  })
}

test "a doubtful name is listed with the originals that fit it alone" with scenarios {
  records = [`0|丷\\|A|10`, `1|严\|B|10`]
  expect_output("in", records, 1, [
    "file: in",
    "history: at least 1 save (v3)",
    `line 2: unresolved: port 0 "<E4B8><B75C>\|A" could be "<E4B8><B75C>|A" or "<E4B8><B77C>A", since a port may have been named between saves`,
    `line 3: repaired: port 1 "<E4B8><A55C>|B" becomes "<E4B8><A57C>B", less 1 backslash`,
    "total: 0 plain, 0 intact, 1 repaired, 1 unresolved",
  ])
}

test "--names prints a doubtful name as it's stored" with scenarios {
  records = [`0|丷\\|A|10`, `1|严\|B|10`]
  expect_output("--names in", records, 1, [
    "0\tunresolved\t丷\\\\|A",
    "1\trepaired\t严|B",
  ])
}

test "a doubtful name doesn't change the history or the other entries" with scenarios {
  records = ["0|uplink|10", `1|严\\\|2|10`, `2|a\|b|10`, `3|严\\|10`]
  expect_output("in", records, 1, [
    "file: in",
    "history: at least 1 save (v1/v2)",
    `line 2: plain: port 0 "uplink"`,
    `line 3: unresolved: port 1 "<E4B8><A55C>\\|2" could be "<E4B8><A55C>|2" or "<E4B8><A57C>2", since a port may have been named between saves`,
    `line 4: repaired: port 2 "a\|b" becomes "a|b", less 1 backslash`,
    `line 5: repaired: port 3 "<E4B8><A55C>\" becomes "<E4B8><A55C>", less 1 backslash`,
    "total: 1 plain, 0 intact, 2 repaired, 1 unresolved",
  ])
}

test "a doubtful name that appears twice is flagged twice" with scenarios {
  records = [`0|丷\\\\|严\\\\||10`, `1|a\\\|b|10`, `2|丷\\\\|严\\\\||10`]
  expect_output("in", records, 1, [
    "file: in",
    "history: at least 2 saves (v3, then v3)",
    `line 2: unresolved: port 0 "<E4B8><B75C>\\\|<E4B8><A55C>\\\|" could be "<E4B8><B75C>|<E4B8><A55C>|" or "<E4B8><B77C><E4B8><A57C>", since a port may have been named between saves`,
    `line 3: repaired: port 1 "a\\\|b" becomes "a|b", less 3 backslashes`,
    `line 4: unresolved: port 2 "<E4B8><B75C>\\\|<E4B8><A55C>\\\|" could be "<E4B8><B75C>|<E4B8><A55C>|" or "<E4B8><B77C><E4B8><A57C>", since a port may have been named between saves`,
    "total: 0 plain, 0 intact, 1 repaired, 2 unresolved",
  ])
}

test "a name that the others settle as 會 is still repaired" with scenarios {
  records = [`0|丷\\|A|10`, `1|a\\\|b|10`]
  expect_output("in", records, 0, [
    "file: in",
    "history: at least 2 saves (v1/v3, then v3)",
    `line 2: repaired: port 0 "<E4B8><B75C>\|A" becomes "<E4B8><B77C>A", less 2 backslashes`,
    `line 3: repaired: port 1 "a\\\|b" becomes "a|b", less 3 backslashes`,
    "total: 0 plain, 0 intact, 2 repaired, 0 unresolved",
  ])
}

test "a name with one original by itself is repaired, whatever it holds" with scenarios {
  records = [`0|严\\|严\\\\\\||10`, `1|严\\|\\\|x|10`, `2|严\\\-\\\||10`]
  expect_output("--names in", records, 0, [
    "0\trepaired\t严|严\\|",
    "1\trepaired\t严||x",
    "2\trepaired\t严\\-|",
  ])
}

test "a name that's ambiguous in its file keeps its wording" with scenarios {
  records = [`0|严\\\||10`, `1|严\\|10`]
  expect_output("in", records, 1, [
    "file: in",
    "history: at least 1 save (v1/v2), or else at least 2 saves (v3, then v1/v2)",
    `line 2: unresolved: port 0 "<E4B8><A55C>\\|" could be "<E4B8><A55C>|" or "<E4B8><A57C>"`,
    `line 3: repaired: port 1 "<E4B8><A55C>\" becomes "<E4B8><A55C>", less 1 backslash`,
    "total: 0 plain, 0 intact, 1 repaired, 1 unresolved",
  ])
}

const renamed_ports: [Str] = [
  "1|uplink|1",
  `2|a\|b|10`,
  `3|严\\\\|20`,
  `4|严\\\|F|30`,
  `5|丷\\\|R|40`,
]

test "with no one history, just the names with one original are repaired" with scenarios {
  expect_output("in", renamed_ports, 1, [
    "file: in",
    "history: none fits all of the names",
    `line 2: plain: port 1 "uplink"`,
    `line 3: repaired: port 2 "a\|b" becomes "a|b", less 1 backslash, by its own saves`,
    `line 4: repaired: port 3 "<E4B8><A55C>\\\" becomes "<E4B8><A55C>", less 3 backslashes, by its own saves`,
    `line 5: unresolved: port 4 "<E4B8><A55C>\\|F" could be "<E4B8><A55C>|F" or "<E4B8><A57C>F", but the file has no one history`,
    `line 6: unresolved: port 5 "<E4B8><B75C>\\|R" could be "<E4B8><B75C>|R" or "<E4B8><B77C>R", but the file has no one history`,
    "total: 1 plain, 0 intact, 2 repaired, 2 unresolved",
  ])
}

test "--restore writes each record as one save under v1 does" with scenarios {
  records = ["1|uplink|1", `2|严\\\|10`, `3|丷\\|R|20`, `2|a\\\|b|65535`, "0||0"]
  expect_output("--restore in", records, 0, [
    "#PORTS",
    "1|uplink|1",
    `2|严\\|10`,
    `3|丷\|R|20`,
    `2|a\|b|65535`,
    "0||0",
  ])
}

// The command prints nothing but these lines, on standard error.
fn expect_refusal(arguments: Str, records: [Str], exit_code: u8, lines: [Str]) {
  scenarios.run(main, autostart: false, () => {
    write_file("in", "#PORTS\n{records.join("\n")}\n")
    expect run_command(arguments) == CommandResult { exit_code, stderr: "{lines.join("\n")}\n" }
  })
}

test "--restore prints no backup while entries lack a choice, and lists them" with scenarios {
  expect_refusal("--restore in", renamed_ports, 1, [
    `line 5: unresolved: port 4 "<E4B8><A55C>\\|F" could be "<E4B8><A55C>|F" or "<E4B8><A57C>F", but the file has no one history`,
    `line 6: unresolved: port 5 "<E4B8><B75C>\\|R" could be "<E4B8><B75C>|R" or "<E4B8><B77C>R", but the file has no one history`,
  ])
}

test "--restore takes one backup, and not --names" with scenarios {
  (arguments, message): (Str, Str) = each(
    ("--restore in in", "--restore takes one file"),
    ("--restore --names in", "--restore can't be used with --names"),
    ("--restore", "too few arguments"),
    ("--restore missing", "no such file or folder"),
  )
  with_backup(["1|a|1"], () => {
    result = run_command(arguments)
    expect result.exit_code == 2 and result.stdout == "" and result.stderr.contains(message)
  })
}

test "--restore lists just the entries that still lack a choice" with scenarios {
  expect_refusal("--restore --pick 5=2 in", renamed_ports, 1, [
    `line 6: unresolved: port 5 "<E4B8><B75C>\\|R" could be "<E4B8><B75C>|R" or "<E4B8><B77C>R", but the file has no one history`,
  ])
}

// Its last line has no LF.
const cut_backup = "#PORTS\n1|lab\\2|10\n2|cut\\\n3|uplink|30\n\n4|严\\\\\\\\|40\n5|end|5"

fn expect_on_cut_backup(arguments: Str, expected: CommandResult) {
  scenarios.run(main, autostart: false, () => {
    write_file("in", cut_backup)
    expect run_command(arguments) == expected
  })
}

test "--clear empties a record's name, and leaves out any other line" with scenarios {
  expect_on_cut_backup("--restore --clear 2 --clear 3 --clear 5 --clear 7 in", CommandResult {
    stdout: "#PORTS\n1||10\n3|uplink|30\n4|严\\\\|40\n",
  })
}

test "an entry with no candidates can't be picked from" with scenarios {
  expect_on_cut_backup("--restore --pick 2=1 --clear 3 --clear 5 --clear 7 in", CommandResult {
    exit_code: 2,
    stderr: "big5-repair: line 2 has no such candidate\n",
  })
}

test "every mistake is listed, and a plain name that the old reader missed needs no choice"
    with scenarios {
  expect_on_cut_backup("--restore --pick 3=1 --clear 4 --clear 8 in", CommandResult {
    exit_code: 2,
    stderr: "big5-repair: line 3 has no such candidate\n"
      + "big5-repair: line 4 needs no choice\n"
      + "big5-repair: line 8 has no entry\n",
  })
}

test "a mistake names its line, even if other entries lack a choice" with scenarios {
  (mistake, message): (Str, Str) = each(
    ("--clear 3", "line 3 needs no choice"),
    ("--pick 2=1", "line 2 needs no choice"),
    ("--clear 0", "line 0 has no entry"),
    ("--clear 1", "line 1 has no entry"),
    ("--pick 7=1", "line 7 has no entry"),
    (
      "--clear 99999999999999999999",
      "line 99999999999999999999 isn't a line of a report (see --help)",
    ),
    ("--clear 5 --clear 5", "line 5 has more than one choice"),
    ("--pick 5=1 --pick 05=1", "line 5 has more than one choice"),
    ("--clear 5 --pick 5=2", "line 5 has more than one choice"),
    ("--pick 5=0", "line 5 has no such candidate"),
    ("--pick 5=3", "line 5 has no such candidate"),
    ("--pick 5=99999999999999999999", "line 5 has no such candidate (see --help)"),
    ("--pick 5", "--pick takes LINE=N (see --help)"),
  )
  expect_refusal("--restore {mistake} in", renamed_ports, 2, ["big5-repair: {message}"])
}

test "a choice has to be well formed, and given with --restore" with scenarios {
  arguments = each(
    "--restore --pick 2",
    "--restore --pick 2=",
    "--restore --pick =1",
    "--restore --pick 2=x",
    "--restore --pick 2=-1",
    "--restore --pick 2=1=1",
    "--restore --pick +2=1",
    "--restore --clear 2=1",
    "--restore --clear=",
    "--restore --clear",
    "--pick 2=1",
    "--clear 2",
    "--names --clear 2",
    "--no-bars",
  )
  with_backup([`1|功\||1`], () => {
    result = run_command("in {arguments}")
    expect result.exit_code == 2 and result.stdout == "" and result.stderr != ""
  })
}

test "--no-bars chooses for the entries that have no choice of their own" with scenarios {
  expect_output("--restore --no-bars --pick 6=1 in", renamed_ports, 0, [
    "#PORTS",
    "1|uplink|1",
    `2|a\|b|10`,
    `3|严\\|20`,
    `4|严\|F|30`,
    `5|丷\\\|R|40`,
  ])
}

test "--no-bars can take a candidate that the file's history doesn't fit" with scenarios {
  records = [`0|丷\\|A|10`, `1|严\|B|10`]
  expect_output("--restore --no-bars in", records, 0, ["#PORTS", `0|丷\|A|10`, `1|严\|B|10`])
}

test "--no-bars is allowed when no entry needs it" with scenarios {
  expect_output("--restore --no-bars in", ["1|a|1"], 0, ["#PORTS", "1|a|1"])
}

const damaged_backup = "#PORTS\n1|uplink|1\n2|严\\\\\\|10\n3|丷\\\\|R|20\n"
const last_try = "#PORTS\n1|first try|1\n2|second port|2\n3|third port|3\n"

fn with_files(files: [(Str, Str)], scene: fn()) {
  scenarios.run(main, autostart: false, () => {
    for (name, contents) in files { write_file(name, contents) }
    scene()
  })
}

// The scene leaves every file as it was, and makes no file or folder.
fn expect_disk_unchanged(scene: fn()) {
  before = main_host().edit_disk(disk => (copy disk.files, copy disk.folders))
  scene()
  expect main_host().edit_disk(disk => (copy disk.files, copy disk.folders)) == before
}

test "--to writes a backup that reads as one save under v1" with scenarios {
  with_files([("in", damaged_backup)], () => {
    expect run_command("--restore --to new in") == CommandResult { stdout: "wrote 3 records\n" }
    expect run_command("new") == CommandResult {
      stdout: [
        "file: new",
        "history: at least 1 save (v1)",
        `line 2: plain: port 1 "uplink"`,
        `line 3: repaired: port 2 "<E4B8><A55C>\" becomes "<E4B8><A55C>", less 1 backslash`,
        `line 4: repaired: port 3 "<E4B8><B75C>|R" becomes "<E4B8><B77C>R", less 1 backslash`,
        "total: 1 plain, 0 intact, 2 repaired, 0 unresolved\n",
      ].join("\n"),
    }

    expect read_file("in") == damaged_backup
  })
}

test "--to keeps the last try until every entry has a choice" with scenarios {
  with_files([("in", "#PORTS\n7|lab\\2|10\n8|cut short\n"), ("new", last_try)], () => {
    expect run_command("--restore --clear 3 --to new in") == CommandResult {
      exit_code: 1,
      stderr: "line 2: unresolved: port 7 \"lab\\2\" can't have come from any saves\n",
    }

    expect run_command("--names new") == CommandResult {
      stdout: "1\tplain\tfirst try\n2\tplain\tsecond port\n3\tplain\tthird port\n",
    }

    expect run_command("--restore --clear 2 --clear 3 --to new in")
      == CommandResult { stdout: "wrote 1 record\n" }
    expect run_command("--names new") == CommandResult { stdout: "7\tplain\t\n" }
  })
}

test "--to writes just what would be printed, and counts its records" with scenarios {
  (records, options, line): (List<Str>, Str, Str) = each(
    ([], "", "wrote 0 records\n"),
    (["noise"], "--clear 2", "wrote 0 records\n"),
    ([`1|功\||1`], "--pick 2=1", "wrote 1 record\n"),
    ([`1|功\||1`, "", `1|a\b|2`], "--no-bars --clear 3 --clear 4", "wrote 2 records\n"),
  )
  with_backup(records, () => {
    if each(false, true) { write_file("new", last_try) }
    printing = start_command("--restore {options} in")
    expect printing.wait_for_exit(1m) == 0
    expect run_command("--restore {options} --to new in") == CommandResult { stdout: line }
    expect read_file_bytes("new") == printing.stdout_bytes()
  })
}

test "a restore that gives 1 or 2 says the same with --to, whatever OUT is" with scenarios {
  (arguments, exit_code): (Str, u8) = each(
    ("in", 1),
    ("--clear 9 in", 2),
    ("--pick 2 in", 2),
    ("--names in", 2),
    ("in in", 2),
    ("missing", 2),
    ("notes", 2),
  )
  out = each("new", "last", "missing/new", "in")
  with_files([("in", cut_backup), ("last", last_try), ("notes", "hello\n")], () => {
    expect_disk_unchanged(() => {
      result = run_command("--restore --to {out} {arguments}")
      expect result.exit_code == exit_code and result == run_command("--restore {arguments}")
    })
  })
}

test "--to needs --restore, and a name" with scenarios {
  (arguments, message): (Str, Str) = each(
    ("--to new in", "--to needs --restore"),
    ("--names --to new in", "--to needs --restore"),
    ("--restore in --to", "--to needs a value after it"),
    ("--restore --to= in", "--to: the path is empty"),
    ("--restore --to - in", "isn't accepted in place of a file"),
    ("--restore --to --no-bars in", "looks like an option"),
    ("--restore --to in", "too few arguments"),
  )
  with_files([("in", damaged_backup)], () => expect_disk_unchanged(() => {
    result = run_command(arguments)
    expect result.exit_code == 2 and result.stdout == "" and result.stderr.contains(message)
  }))
}

test "an OUT that can't be used is named, and nothing is made or changed" with scenarios {
  (out, message): (Str, Str) = each(
    ("missing/new", `"missing/new": no such file or folder`),
    ("tries", `"tries": it's a folder`),
    ("in/new", `"in/new": it isn't a folder`),
    ("in", "in: it's the backup to restore"),
    ("tries/../in", "tries/../in: it's the backup to restore"),
  )
  with_files([("in", damaged_backup), ("tries/last", last_try)], () => expect_disk_unchanged(() => {
    expect run_command("--restore --to {out} in")
      == CommandResult { exit_code: 3, stderr: "big5-repair: can't write {message}\n" }
  }))
}

test "without --to, no file is written" with scenarios {
  with_files([("in", damaged_backup)], () => expect_disk_unchanged(() => {
    expect run_command(each("in", "--names in", "--restore in")).exit_code == 0
  }))
}

test "a full disk leaves OUT as it was, and no part of a backup" with scenarios {
  with_files([("in", damaged_backup), ("last", last_try)], () => {
    out = each("new", "last")
    room = each(0, 1, 20)
    main_host().edit_disk(disk => { disk.free_bytes = room })
    expect_disk_unchanged(() => {
      expect run_command("--restore --to {out} in") == CommandResult {
        exit_code: 3,
        stderr: "big5-repair: can't write \"{out}\": the disk is full\n",
      }
    })
  })
}

test "if the line about OUT is lost, the exit code is 3, and OUT is whole" with scenarios {
  with_files([("in", damaged_backup), ("new", last_try)], () => {
    command = start_command("--restore --to new in")
    command.close_output()
    expect command.wait_for_exit(1m) == 3
    expect command.stderr().starts_with("big5-repair: the output is incomplete: ")
    expect read_file("new") == run_command("--restore in").stdout
  })
}

test "whichever change to the disk fails, OUT is old or new, and no part is left" with scenarios {
  (failing_change, exit_code, is_replaced): (Int, u8, Bool) = each(
    (0, 3, false),  // making the hidden file
    (1, 0, true),   // giving it OUT's permissions, which a save can do without
    (2, 3, false),  // writing it
    (3, 3, false),  // syncing it
    (4, 3, false),  // renaming it to OUT
    (5, 3, true),   // syncing the folder
    (6, 0, true),   // There are no more.
  )
  with_files([("in", damaged_backup), ("new", last_try)], () => {
    restored = run_command("--restore in").stdout
    main_host().edit_disk(disk => { disk.failing_changes = [failing_change] })
    expect run_command("--restore --to new in")
      == if exit_code == 0 {
        CommandResult { stdout: "wrote 3 records\n" }
      } else {
        CommandResult {
          exit_code,
          stderr: "big5-repair: can't write \"new\": the system reported an error\n",
        }
      }

    expect read_file("new") == if is_replaced { restored } else { last_try }
    expect main_host().edit_disk(disk => disk.files.keys().sorted()) == ["in", "new"]
  })
}

test "a kill, a power loss or a failing disk leaves OUT old or new" with scenarios {
  with_files([("in", damaged_backup), ("last", last_try)], () => {
    scenarios.check_all_or_nothing("--restore --to {each("new", "last")} in")
  })
}

test "two restores to one OUT at once leave one of their backups, whole" with scenarios {
  with_files([("in", damaged_backup), ("other", last_try)], () => {
    scenarios.check_concurrent("--restore --to new in", "--restore --to new other")
  })
}
