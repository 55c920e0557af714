#!/bin/sh
# Reshapes two million rows into more folders than there are file descriptors, after a kill and
# while files arrive. awk says where each row belongs.
set -eu
export LC_ALL=C

awk 'BEGIN {
  for (month = 1; month <= 4; month++) {
    folder = sprintf("sales/day=2027-%02d-15", month)
    system("mkdir -p " folder)
    file = folder "/part.csv"
    print "id,region,note" > file
    for (row = 0; row < 500000; row++) {
      line = sprintf("%d,r%d,\"some words, which make the file outgrow its buffer\"", ++id, row % 499)
      print line > file
      printf "region=r%d/month=2027-%02d %s\n", row % 499, month, line > "expected"
    }
  }
}'

ulimit -n 100
"$PROGRAM" build sales --by region,month:day > out &
sleep 0.5
kill -KILL $! 2> err || echo "the build ended before it could be killed"
wait $! || [ $? = 137 ]

mkdir sales/day=2027-05-01
for number in $(seq 100); do
  printf 'id,region\nlate%s,r1\n' "$number" > "arriving"
  mv arriving "sales/day=2027-05-01/$number.csv"
  echo "region=r1/month=2027-05 late$number,r1" >> expected
  sleep 0.01
done &
"$PROGRAM" build sales --by region,month:day > out 2> err || [ $? = 1 ]
wait

"$PROGRAM" switch sales > out
grep -q '^2,000,100 rows reconciled, in 104 of 104 files$' out
"$PROGRAM" retire sales > out
[ ! -e sales.reshape ]

awk 'FNR > 1 { split(FILENAME, part, "/"); print part[2] "/" part[3], $0 }' sales/*/*/* > actual
[ "$(sort expected | cksum)" = "$(sort actual | cksum)" ]
