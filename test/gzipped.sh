#!/bin/sh
# Reshapes files that the real gzip made, and has it unpack the pieces. awk says what each piece
# should hold.
set -eu
export LC_ALL=C

reshape_all() {
  "$PROGRAM" build "$@" > out
  "$PROGRAM" switch "$1" > out
  "$PROGRAM" retire "$1" > out
}

# A year of daily files, and the plain piece of each for each region.
awk 'BEGIN {
  split("31 28 31 30 31 30 31 31 30 31 30 31", days)
  split("paid open void", states)
  header = "id,region,cents,state"
  for (month = 1; month <= 12; month++) {
    for (region = 0; region < 6; region++) {
      system(sprintf("mkdir -p expected/region=r%d/month=2027-%02d", region, month))
    }

    for (day = 1; day <= days[month]; day++) {
      date = sprintf("2027-%02d-%02d", month, day)
      system("mkdir -p plain/day=" date)
      file = "plain/day=" date "/part.csv"
      print header > file
      for (region = 0; region < 6; region++) {
        piece[region] = sprintf("expected/region=r%d/month=2027-%02d/day=%s,part.csv", region, month, date)
        print header > piece[region]
      }

      for (row = 0; row < 1000; row++) {
        region = int(rand() * 6)
        line = sprintf("%d,r%d,%d,%s", ++id, region, rand() * 100000, states[1 + int(rand() * 3)])
        print line > file
        print line > piece[region]
      }

      close(file)
      for (region = 0; region < 6; region++) close(piece[region])
    }
  }
}'

cp -R plain packed
gzip packed/*/part.csv

# One file has two members that share a row, and zeros after them.
first=day=2027-01-01/part.csv
{ head -c 100 "plain/$first" | gzip; tail -c +101 "plain/$first" | gzip; head -c 512 /dev/zero; } \
  > "packed/$first.gz"

# A damaged file and a twin hold up the switch.
gzip < "plain/$first" | head -c 1000 > packed/day=2027-01-02/cut.csv.gz
cp "plain/$first" "packed/$first"
code=0
"$PROGRAM" build packed --by region,month:day > out 2> err || code=$?
[ "$code" = 1 ]
grep -q '^reshape: day=2027-01-02/cut.csv.gz: .*gzip' err
grep -q "^reshape: $first.gz: .* $first," err
rm packed/day=2027-01-02/cut.csv.gz "packed/$first"

reshape_all packed --by region,month:day
reshape_all plain --by region,month:day --gzip
gzip_size=$(gzip -cn expected/*/*/* | wc -c)
for tree in packed plain; do
  [ "$(cat "$tree"/*/*/* | wc -c)" -le $((gzip_size * 5 / 4)) ]
  gzip -d "$tree"/*/*/*
  diff -r expected "$tree"
done

# A file that outgrows the buffer gives pieces of several members.
note="a long note, so that few rows fill the buffer, and the test is quick"
rows() { echo id,region,note; seq "$1" "$2" 600000 | sed "s/.*\(.\)$/&,\1,\"$note\"/"; }
mkdir large
rows 1 1 | gzip -1 > large/a.csv.gz
reshape_all large --by region
for region in $(seq 10); do
  [ "$(gzip -dc "large/region=$((region % 10))/a.csv.gz" | cksum)" = "$(rows "$region" 10 | cksum)" ]
done

# A name with no room for .gz has no twin to look for.
name=$(printf '%0255d' 0)
mkdir long
printf 'region\neu\n' > "long/$name"
reshape_all long --by region --gzip
[ -f "long/region=eu/$name" ]
