#!/bin/sh
# Files ahead with the built program, $PROGRAM, on 200,000 payees, in an empty folder.
set -eu

# In version 2, the first half of the accounts each pass to the next payee's TIN, which makes one
# long chain of related records. The second half all have one TIN, and are paid one cent more.
make_table() {
  awk -v version="$1" 'BEGIN {
    print "year,payer_tin,account,payee_tin,payee_name,paid,withheld"
    for (i = 0; i < 200000; i++) {
      tin = i < 100000 ? i + version : 999999
      cents = i < 100000 ? 0 : version
      printf "2026,11%07d,A%d,2%08d,Payee %d,1.0%d,0\n", i % 100, i, tin, i, cents
    }
  }' > table.csv
}

# Saves a notice that accepts the records which a sed address picks.
accept() {
  sed -n "s/^H/N/p; $3 s/^[OAC]/A&/p" "firm/$1/submission.txt" > "firm/$1/$2"
}

make_table 1
"$PROGRAM" --first firm table.csv
make_table 2
"$PROGRAM" --file-ahead firm table.csv | grep -Fx 'Nothing to file yet: 200000 waiting, 300000 held back.'

# One waiting record at the end of the chain holds all of it back.
accept 0001 notice.txt '/PAYEE 99999 /!'
"$PROGRAM" --file-ahead firm table.csv |
  grep -F '0 original, 100000 amended, 0 canceled; 0 unchanged and left out; 1 waiting, 200000 held back'
test "$(grep -c 'Waits for submission 0001' firm/0002/explanation.txt)" = 200000

accept 0002 notice.txt ''
accept 0001 notice-2.txt '/PAYEE 99999 /'
"$PROGRAM" firm table.csv | grep -F '100000 original, 0 amended, 100000 canceled; 100000 unchanged'
