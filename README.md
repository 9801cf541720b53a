# refile

Compares a client's current payee figures with the returns that were already filed, and writes only
the corrections that the agency needs: an original, an amended amount, or a cancellation and a
refiling for a changed identity.

    refile [--first] [--dry-run] FOLDER TABLE

`FOLDER` keeps one client's filings for one tax year. Each run that has something to file adds a
numbered folder, in the fixed-width format that [FORMAT.md](FORMAT.md) describes.

    acme/0001/submission.txt    send this to the agency
    acme/0001/explanation.txt   why each record is there, and each payer's totals
    acme/0001/notice.txt        save the agency's answer here

- Nothing more is filed until that notice is there. To withdraw a submission that you haven't sent,
  delete its folder. Keep every one that you did send, as it's the only record of what was filed.
- `--first` starts a folder, and `--dry-run` prints the explanation and writes nothing.
- `TABLE` is a UTF-8 CSV file with the columns `year`, `payer_tin`, `account`, `payee_tin`,
  `payee_name`, `paid` and `withheld`, in any order. Others are ignored. It's the client's whole
  year, so **a payee that it leaves out is canceled**.
- The exit code is 0 on success, 1 if the table or the history is refused, and 2 for a wrong
  argument or a file that can't be read or written.

## Try it
Build it with `stet build`, which writes tmp/main. Here `sed` plays the agency, and rejects Dee.

    tmp/main --first tmp/acme example/january.csv
    sed -n 's/^H/N/p; /DEE FOX/s/.*/R&TIN NOT ON FILE/p; s/^[OAC]/A&/p' \
      tmp/acme/0001/submission.txt > tmp/acme/0001/notice.txt
    tmp/main tmp/acme example/february.csv
    cat tmp/acme/0002/explanation.txt

The second submission cancels and refiles Ann, whose name changed, amends Bob's amounts, and sends
Dee again as an original. The other two payees are left out.

## How far to trust it
**Proved,** for the records and figures as they were read from the files:
- Applying the planned records to what the agency holds gives exactly the table's figures.
- A payee that the agency already has right gets no record. If all are right, no submission is made.
- An accepted record takes effect, and a rejected one has none. Whichever records are rejected, the
  agency can accept the rest, and the next plan for the same table is exactly the rejected ones.
- A rejected original is planned again as an original, with its latest figures. A rejected amendment
  or cancellation isn't turned into an original; [NOTES.md](NOTES.md) says why.
- The function that adds up each payer's records gives their exact count and sums.
- A submission is only saved once the table and the history have been read without a complaint, and
  never in a dry run.

**Checked on every run:** before it's saved, a submission's text is read back, and has to give the
planned records, with totals that match them.

**Only tested:** reading the table, the submissions and the notices; replaying them in order; the
columns of the format; the explanation sheet; and that a submission is saved whole or not at all,
leaving earlier ones alone, despite a crash, a power cut or a second run. Generated seasons of edits
and rejections are compared with a separate model of the agency.

A million payees took about 9 seconds and 1.1 GB of memory.
