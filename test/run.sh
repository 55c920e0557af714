#!/bin/sh
# Runs the built program on a real disk, for what the simulated one can't show. It starts in an
# empty folder.
set -eu

# Runs the program, saves what it prints in the files out and err, and checks its exit code.
expect_exit() {
  expected_code=$1
  shift
  code=0
  "$PROGRAM" "$@" > out 2> err || code=$?
  if [ "$code" != "$expected_code" ]; then
    echo "$*: expected exit code $expected_code, but got $code: $(cat out err)"
    exit 1
  fi
}

expect_text() {
  grep -qF -- "$2" "$1" || { echo "expected '$2' in $1, but got: $(cat "$1")"; exit 1; }
}

expect_stat() {
  [ "$(stat -c "$1" "$2")" = "$3" ] || { echo "expected $1 of $2 to be $3"; exit 1; }
}

linked=sales/region=eu/month=2027-01/day=2027-01-05,a.csv
piece=sales/region=us/month=2027-01/day=2027-01-06,b.csv
not_utf8=$(printf 'caf\351')

mkdir -p disk/sales/day=2027-01-05/region=eu disk/sales/day=2027-01-06
ln -s disk/sales sales
chmod 750 disk/sales
printf 'id\n1\n2\n' > sales/day=2027-01-05/region=eu/a.csv
printf 'id,region\n3,us\n4,%s\n5,../..\n' "$not_utf8" > sales/day=2027-01-06/b.csv
chmod 440 sales/day=2027-01-06/b.csv
inode=$(stat -c %i sales/day=2027-01-05/region=eu/a.csv)

expect_exit 0 plan sales --by region,month:day
expect_text out 'region=..%2F../month=2027-01/day=2027-01-06,b.csv (1 row)'
[ ! -e disk/sales.reshape ]
expect_exit 0 build sales/ --by region,month:day

# A file that's still being written holds up the switch.
exec 3> sales/day=2027-01-06/c.csv
printf 'id,region\n6,' >&3
expect_exit 1 switch sales
expect_text err "c.csv: it's open for writing"
printf 'us\n' >&3
exec 3>&-

# This shell is a writer that's still in one of the old tree's folders after the switch.
top=$PWD
cd sales/day=2027-01-06
(cd "$top" && expect_exit 0 switch sales)
exec 3> late.csv
cd "$top"
printf 'id,region\n7,us\n' >&3
expect_exit 1 retire sales
expect_text err "late.csv: it's open for writing"
printf '8,eu\n' >&3
exec 3>&-
expect_exit 0 retire sales
expect_text out 'included day=2027-01-06/late.csv'

[ "$(ls -A disk)" = sales ]
[ "$(cat sales/*/*/* | grep -av '^id' | cut -d, -f1 | sort | tr -d '\n')" = 12345678 ]
[ -d "sales/region=$not_utf8" ]
expect_stat %i "$linked" "$inode"
expect_stat %a "$piece" 440
expect_stat %a sales/region=us/month=2027-01 750

# An excluded file may be a pipe, lead nowhere, be open for writing or have a name that isn't UTF-8.
mkdir -p notes/k=x
printf 'id\n1\n' > notes/k=x/a.csv
printf '"' > "notes/$not_utf8"
mkfifo notes/k=x/pipe.log
ln -s nowhere notes/link.log
exec 3> notes/k=x/open.log
expect_exit 0 build notes --by k --exclude "*.log,$(printf '*\351')"
expect_exit 0 switch notes
expect_text out '4 excluded files left out'
exec 3>&-
[ "$(find notes ! -type d)" = notes/k=x/a.csv ]
expect_exit 1 retire notes --discard-hidden
[ "$(grep -ac "it's excluded" err)" = 4 ]
[ "$(find notes.reshape/standby ! -type d | wc -l)" = 5 ]

# This is the README's way to move them all.
mkdir -m 700 moved
LC_ALL=C find notes.reshape/standby ! -type d \( -name '*.log' -o -name "$not_utf8" \) -exec sh -c '
  for file; do
    to=moved/${file#*/standby/}
    mkdir -p "${to%/*}" && mv -n "$file" "$to"
  done' sh {} +
expect_exit 0 retire notes
[ -p moved/k=x/pipe.log ]
[ "$(find moved ! -type d | wc -l)" = 4 ]

expect_exit 0 --help
expect_text out usage
