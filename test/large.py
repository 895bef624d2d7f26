#!/usr/bin/env python3
"""Runs the built program, $PROGRAM, on the largest backups. Python's own Big5 codec gives the names."""
import os
import subprocess


def saved_by_v1(name, saves):
    for _ in range(saves):
        name = name.replace(b"\\", b"\\\\").replace(b"|", b"\\|")
    return name


def expect_recovered(names, saves, doubtful=()):
    expected = []
    with open("in", "wb") as backup:
        backup.write(b"#PORTS\n")
        for port, name in enumerate([*names, *doubtful]):
            stored = saved_by_v1(name, saves)
            backup.write(b"%d|%s|1\n" % (port, stored))
            if port < len(names):
                expected.append(b"%d\t%s\t%s\n" % (port, b"plain" if stored == name else b"repaired", name))
            else:
                expected.append(b"%d\tunresolved\t%s\n" % (port, stored))

    result = subprocess.run([os.environ["PROGRAM"], "--names", "in"], capture_output=True, timeout=60)
    assert result.returncode == (1 if doubtful else 0), result.stderr
    assert result.stdout == b"".join(expected)


def backup_of(names):
    return b"#PORTS\n" + b"".join(b"%d|%s|1\n" % (port, name) for port, name in enumerate(names))


def restore(stored, options):
    with open("in", "wb") as backup:
        backup.write(backup_of(stored))
    return subprocess.run([os.environ["PROGRAM"], "--restore", *options, "in"], capture_output=True, timeout=60)


def expect_restored(stored, names, options=()):
    result = restore(stored, options)
    assert result.returncode == 0, result.stderr[:1000]
    assert result.stdout == backup_of(saved_by_v1(name, 1) for name in names)

    written = restore(stored, [*options, "--to", "new"])
    assert written.returncode == 0, written.stderr[:1000]
    assert written.stdout == b"wrote %d records\n" % len(names)
    with open("new", "rb") as backup:
        assert backup.read() == result.stdout


characters = [chr(code).encode("big5", "ignore") for code in range(0x80, 0x10000)]
characters = [character for character in characters if len(character) == 2]
assert len(characters) > 13000
success = "成功".encode("big5")

# Every character, each next to both separators.
expect_recovered(characters, saves=3)

# Every port number, each with a different damaged name.
expect_recovered([b"%d" % port + characters[port % len(characters)] + success for port in range(65536)], saves=4)

# A million backslashes in each name.
expect_recovered([success, "會議室".encode("big5")], saves=20)

# Names that have to be searched again by themselves, on all ports but one, and at that depth.
expect_recovered([success], saves=4, doubtful=[b"%d" % port + success + b"|" for port in range(65535)])
expect_recovered([success], saves=20, doubtful=[success + b"|"])

# Every port number and every character, with no one history.
names = [b"%d" % port + characters[port % len(characters)] + success for port in range(65536)]
expect_restored([saved_by_v1(name, 1 + port % 4) for port, name in enumerate(names)], names)

# A choice on every port: first none, then --no-bars, and then some of each kind.
four = "四".encode("big5")
names = [b"%d" % port + four for port in range(65536)]
stored = [saved_by_v1(name, 2 + port % 3) for port, name in enumerate(names)]
result = restore(stored, [])
assert result.returncode == 1 and result.stdout == b""
assert [line.split(b":")[0] for line in result.stderr.splitlines()] == [b"line %d" % (port + 2) for port in range(65536)]
expect_restored(stored, names, ["--no-bars"])

options = ["--no-bars"]
for port in range(0, 65536, 8):
    options += [f"--pick={port + 2}=1", f"--clear={port + 3}"]
    names[port] = b"%d" % port + "功|".encode("big5")
    names[port + 1] = b""
expect_restored(stored, names, options)

# A million backslashes, in a name that's repaired by its own saves and in one that's chosen.
expect_restored([saved_by_v1(success, 20), saved_by_v1(four, 19)], [success, four], ["--no-bars"])
