#!/bin/sh
# Runs the built program without root's powers, as an ordinary member of the tree's group. It starts
# in an empty folder.
set -eu

member='setpriv --bounding-set=-all --inh-caps=-all'
touch probe
if ! chown 1001 probe || ! $member true || $member chown 1002 probe 2> err; then
  echo "this takes root, and setpriv to drop root's powers" > "$SKIP_FILE"
  exit 0
fi

# The command has to exit with 1, and name just these paths.
expect_named() {
  code=0
  $member "$PROGRAM" $1 > out 2> err || code=$?
  if [ "$code" != 1 ] || [ "$(cut -d: -f2 err | tr -d '\n')" != " $2" ]; then
    echo "$1: expected exit code 1 and $2, but got $code: $(cat out err)"
    exit 1
  fi
}

mkdir -p s/day=1
printf 'id,region\n1,eu\n2,us\n' > s/day=1/a.csv
chown -R "1001:$(id -g)" s
chmod 770 s s/day=1
chmod 640 s/day=1/a.csv
expect_named "build s --by region" "day=1/a.csv $(pwd -P)/s"
expect_named "switch s" "day=1/a.csv $(pwd -P)/s"
[ -f s/day=1/a.csv ]
"$PROGRAM" switch s > out

# Of these late files, the first is linked, the second needs a new folder, and the third is split.
late=s.reshape/standby/day=1
printf 'id,region\n3,eu\n' > $late/b.csv
printf 'id,region\n4,ap\n' > $late/c.csv
printf 'id,region\n5,eu\n6,us\n' > $late/d.csv
chown 1001 $late/*
chmod 660 $late/[bcd].csv
expect_named "retire s" "day=1/c.csv day=1/d.csv"
[ -f s/region=eu/day=1,b.csv ]

"$PROGRAM" retire s > out
[ "$(stat -c %u s s/* s/*/* | sort -u)" = 1001 ]
[ "$(cat s/*/* | grep -c '^[0-9]')" = 6 ]
