#!/bin/sh
# Tests the output and exit codes of the built program, $PROGRAM. It runs in an empty folder.
set -eu

# Runs a command, saves what it prints in the files out and err, and checks its exit code.
expect_exit() {
  expected_code=$1
  shift
  code=0
  "$@" > out 2> err || code=$?
  if [ "$code" != "$expected_code" ]; then
    echo "$*: expected exit code $expected_code, but got $code: $(cat err)"
    exit 1
  fi
}

expect_text() {
  grep -qF -- "$2" "$1" || { echo "expected '$2' in $1, but got: $(cat "$1")"; exit 1; }
}

# In octal, 263 134 is one character, and 134 alone is a backslash.
printf '#PORTS\n1|uplink|1\n2|\263\134\134\134\134|10\n' > in
cp in before
expect_exit 0 "$PROGRAM" in
diff - out <<'END'
file: in
history: at least 2 saves (v1/v2, then v1/v2)
line 2: plain: port 1 "uplink"
line 3: repaired: port 2 "<B35C>\\\" becomes "<B35C>", less 3 backslashes
total: 1 plain, 0 intact, 1 repaired, 0 unresolved
END

expect_exit 0 "$PROGRAM" --names in
printf '1\tplain\tuplink\n2\trepaired\t\263\134\n' | cmp - out

expect_exit 0 "$PROGRAM" --restore in
printf '#PORTS\n1|uplink|1\n2|\263\134\134|10\n' | cmp - out
cmp before in

mv out printed
expect_exit 0 "$PROGRAM" --restore --to new in
echo 'wrote 2 records' | cmp - out
cmp printed new

# A link is followed, even to another folder, and the file that's replaced keeps its permissions.
mkdir links
ln -s ../new links/new
echo 'last try' > new
chmod 600 new
expect_exit 0 "$PROGRAM" --restore --to=links/new in
cmp printed new
test -L links/new
ls -l new | grep -q '^-rw-------'

# These are the backup itself, or can't be replaced in one step.
ln -s in soft
ln in hard
mkfifo pipe
for unusable in in "$PWD/in" soft hard pipe /dev/stdout missing/new; do
  expect_exit 3 "$PROGRAM" --restore --to "$unusable" in
  expect_text err "$unusable"
  test ! -s out
done

expect_exit 3 "$PROGRAM" --restore --to in soft
cmp before in
test ! -e missing

expect_exit 2 "$PROGRAM" missing
expect_text err 'no such file or folder'

expect_exit 0 "$PROGRAM" --help
expect_text out usage

to_full_disk() { "$@" > /dev/full; }

for arguments in --help -h in '--names in' '--restore in' '--restore --to new in'; do
  expect_exit 3 to_full_disk "$PROGRAM" $arguments
  expect_text err 'big5-repair: the output is incomplete'
done
