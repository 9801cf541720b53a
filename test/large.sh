#!/bin/sh
# Runs the built program, $PROGRAM, on 200,000 payees of 100 payers, in an empty folder.
set -eu

# In version 2, a tenth of the payees have a new name, and another tenth are paid one cent more.
make_table() {
  awk -v version="$1" 'BEGIN {
    print "year,payer_tin,account,payee_tin,payee_name,paid,withheld"
    for (i = 0; i < 200000; i++) {
      suffix = (version == 2 && i % 10 == 1) ? " Jr" : ""
      cents = (version == 2 && i % 10 == 2) ? 99 : 98
      printf "2026,11%07d,A%d,2%08d,Payee %d%s,9999999999.%d,0\n", i % 100, i, i, i, suffix, cents
    }
  }' > table.csv
}

accept() {
  sed -n 's/^H/N/p; s/^[OAC]/A&/p' "firm/$1/submission.txt" > "firm/$1/notice.txt"
}

make_table 1
"$PROGRAM" --first firm table.csv | grep -F '200000 original, 0 amended, 0 canceled'
grep '^T110000099000000002000000000001999999999996000' firm/0001/submission.txt
accept 0001

make_table 2
"$PROGRAM" firm table.csv | grep -F '20000 original, 20000 amended, 20000 canceled; 160000 unchanged'
sed -n 's/^H/N/p; s/^[OAC]/A&/p' firm/0002/submission.txt > ack.txt
"$PROGRAM" --notice ack.txt firm table.csv | grep -Fx 'Saved firm/0002/notice.txt'
cmp ack.txt firm/0002/notice.txt
"$PROGRAM" firm table.csv | grep -F 'Nothing to file'

head -n 1 table.csv > empty.csv
code=0
"$PROGRAM" firm empty.csv 2> err || code=$?
test "$code" = 1
test "$(grep -c 'its 2,000 returns' err)" = 100
"$PROGRAM" $(sed 's/.* add //' err) firm empty.csv | grep -F '0 original, 0 amended, 200000 canceled'
