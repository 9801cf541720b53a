#!/bin/sh
# Runs the built program, $PROGRAM, through a rejection and a dropped payer, in an empty folder.
set -eu

cat > table.csv <<'END'
year,payer_tin,account,payee_tin,payee_name,paid,withheld
2026,11-0000001,A1,200-00-0001,Ann Lee,"1,000.00",
2026,11-0000001,B2,200-00-0002,Bob Ray,2500,100
END

# Answers a submission. The second argument is a sed script that edits the notice.
answer() {
  sed -n 's/^H/N/p; s/^[OAC]/A&/p' "acme/$1/submission.txt" | sed "$2" > "acme/$1/notice.txt"
}

"$PROGRAM" --first --dry-run acme table.csv | grep -F 'Original: ANN LEE'
test ! -e acme
"$PROGRAM" --first acme table.csv | grep -F '2 original, 0 amended, 0 canceled'
test -z "$(awk 'length != 143' acme/0001/submission.txt)"

code=0
"$PROGRAM" acme table.csv 2> err || code=$?
test "$code" = 1
grep -F 'no verdict yet on 2 of 2 records' err

answer 0001 '/BOB RAY/s/^A\(.*\)/R\1NO MATCH/'
"$PROGRAM" acme table.csv | grep -F '1 original, 0 amended, 0 canceled; 1 unchanged'
grep '^O.*BOB RAY' acme/0002/submission.txt
grep -F 'NO MATCH' acme/0002/explanation.txt

answer 0002 ''
"$PROGRAM" acme table.csv | grep -F 'Nothing to file'
test "$(ls -A acme | tr '\n' ' ')" = '0001 0002 '

# The limits name the folder and the table by position, so an option's value mustn't shift them.
head -n 1 table.csv > empty.csv
code=0
"$PROGRAM" acme empty.csv 2> err || code=$?
test "$code" = 1
grep -F 'its 2 returns, add --drop-payer 110000001' err
"$PROGRAM" --drop-payer 11-0000001 acme empty.csv | grep -F '0 original, 0 amended, 2 canceled'

# The limits have to allow each notice, wherever it was downloaded.
mkdir downloads
sed -n 's/^H/N/p; /ANN LEE/s/^/A/p' acme/0003/submission.txt > 'ack (3).txt'
sed -n 's/^H/N/p; /BOB RAY/s/^/A/p' acme/0003/submission.txt > downloads/reply
"$PROGRAM" --notice 'ack (3).txt' acme --notice="$PWD/downloads/reply" empty.csv > out
test "$(head -n 2 out | tr '\n' ' ')" = 'Saved acme/0003/notice.txt Saved acme/0003/notice-2.txt '
cmp 'ack (3).txt' acme/0003/notice.txt
cmp downloads/reply acme/0003/notice-2.txt
test "$("$PROGRAM" --notice downloads/reply acme empty.csv)" = "$(tail -n 1 out)"

# A piped notice can only be read once, and a refusal still has to know it.
for options in '--first acme empty.csv' 'acme downloads/reply'; do
  code=0
  cat downloads/reply | "$PROGRAM" --notice /dev/stdin $options 2> err || code=$?
  test "$code" = 1
  test "$(tail -n 1 err)" = 'refile: /dev/stdin is already saved as acme/0003/notice-2.txt'
done
