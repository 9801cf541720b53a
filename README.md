# refile

An accounting firm keeps receiving changes to payment reports that it has already filed. `refile`
works out what the agency now holds, from the earlier submissions and the agency's notices, and
compares that with the client's current table of payees. It then writes the next submission, with
only the records that are needed: an original for a new payee, an amendment for a new amount, a
cancellation for a payee that's gone, and a cancellation and a refiling for a changed identity. An
explanation sheet says why each record is there.

## Try it
`stet build` writes the program to tmp/main, and that's what this page calls `refile`. Run these
commands from the top of the project. They file January's table, have `sed` play an agency that
rejects Dee, and then file February's corrections.

    stet build
    tmp/main --first tmp/acme example/january.csv
    sed -n 's/^H/N/p; /DEE FOX/s/.*/R&TIN NOT ON FILE/p; s/^[OAC]/A&/p' \
      tmp/acme/0001/submission.txt > tmp/ack.txt
    tmp/main --notice tmp/ack.txt tmp/acme example/february.csv

The two runs print these lines.

    Wrote tmp/acme/0001: 5 original, 0 amended, 0 canceled; 0 unchanged and left out
    Saved tmp/acme/0001/notice.txt
    Wrote tmp/acme/0002: 2 original, 1 amended, 1 canceled; 2 unchanged and left out

The second submission cancels and refiles Ann, whose name changed, amends Bob's amounts, and sends
Dee again as an original. The other two payees are left out. You can read the reasons in
tmp/acme/0002/explanation.txt. To start again, delete tmp/acme.

## Filing for a client

    refile [--first] [--dry-run] [--file-ahead] [--drop-payer TIN]... [--notice FILE]... FOLDER TABLE

`TABLE` is a UTF-8 CSV file with the columns `year`, `payer_tin`, `account`, `payee_tin`,
`payee_name`, `paid` and `withheld`, in any order. Other columns are ignored. Each row is a
*return*. Its *identity* is its payer, account, payee TIN and name, and its *figures* are the amount
paid and the tax withheld. The table is the client's whole year, so **a payee that it leaves out is
canceled**.

`FOLDER` keeps one client's filings for one tax year, and `--first` starts it. Each run that has
something to file adds a numbered folder, whose formats [FORMAT.md](FORMAT.md) describes.

    acme/0001/submission.txt    send this to the agency
    acme/0001/explanation.txt   why each record is there, and each payer's totals
    acme/0001/notice.txt        save the agency's answer here, by hand or with --notice
    acme/0001/notice-2.txt      and any further parts of it here, then notice-3.txt and so on

Read the sheet before you send the submission. `--dry-run` prints the sheet and writes nothing. To
withdraw the latest submission, if you haven't sent it, delete its folder. Keep every one that you
did send where it is, with all of its notices, as that's the only record of what was filed.

Three things commonly refuse a run, and a refused run writes nothing.
- The table has a mistake, or a cell that a spreadsheet or an export has damaged. That may be a TIN
  such as `12345-6789`, a name or an account such as `#N/A`, `LÃ³pez` or `Nguy?n`, an account such
  as `1.23457E+11`, an amount such as `12.400`, or more withheld than paid. [NOTES.md](NOTES.md) has
  the exact rules.
- The table leaves out a whole payer that the agency holds returns for. To cancel those returns, add
  `--drop-payer TIN` for each such payer, on that run. A payer that still has rows can't be named.
- A record is *waiting*, which means that it was sent and has no verdict yet. Nothing more is filed
  until it has one, unless you add `--file-ahead`.

The exit code is 0 on success, 1 if the table, the history, a notice or the named payers are
refused, and 2 for a wrong argument or a file that can't be read or written.

### Putting a notice away
`--notice FILE` copies a downloaded notice, byte for byte, into the folder of the submission that
its header names, and counts its verdicts on that run. Repeat the option for several. It never
replaces a notice: a further one gets the first free name, such as notice-2.txt, and one that's
there already isn't saved again. A dry run counts the verdicts, and saves nothing.

A notice is refused if it isn't sound, answers another year or a submission that the folder doesn't
have, quotes a record that wasn't in that submission, or contradicts another notice. **A run that's
refused for any reason saves no notice**, so one that leaves some records waiting needs
`--file-ahead` too. The refusal says of each that it wasn't saved, or where it's already saved.

### Filing ahead
`--file-ahead` files what's safe while the agency is still answering. It works out what's needed as
if every waiting record will be accepted. Then it *holds back* each record that's *related* to one
that's waiting or held back, which means that they have the same payee TIN, or the same payer and
account. It files the rest, and prints a line such as this.

    Wrote acme/0003: 1 original, 1 amended, 0 canceled; 1 unchanged and left out; 1 waiting, 1 held back

If nothing can be filed, it says `Nothing to file yet: 3 waiting, 1 held back.` and exits with 0.
Nothing remembers what was held back, so **run it again when more verdicts are in**.

The sheet gives each payer's "Waiting" and "Held back" as net effects. It ends with the waiting
submissions, and each held-back record with a submission that it waits for. A dry run prints those
lists even if there's nothing to file yet.

Payers that are left out are judged as if the waiting records will be accepted too, and naming one
doesn't release its held-back cancellations. Submissions may be answered in any order. But the run
is refused if two notices give opposite verdicts, or if a waiting identity was filed again later,
which means that a notice was lost.

## Limits
### Some mistakes in a table are filed
- Nothing checks that a table has all of a payer's rows, or that a new payer is this client's.
- Damage that isn't recognized is filed as it stands, such as the mark `#CALC!` or the name `Jos?`.
- A spreadsheet may drop an account's leading zeros. `007` and `7` are different accounts, so that
  would cancel the return and refile it. Format the column as text.
- A table that's cut short inside its last cell can be filed as it stands, with `4` for `40`.
- A payer whose originals were all rejected can drop out of the table unnoticed. It needs no
  `--drop-payer`, and if nothing else has changed, the run just says "Nothing to file".

### The agency can be wrong for a while
- A cancellation and its refiling go together. If only the cancellation is rejected, the agency
  holds that payment under both identities until the next submission.
- `--file-ahead` may cancel a payer's only return, with no `--drop-payer`, while it holds back that
  payer's new one. The agency then holds nothing for that payer until the new one is filed.

### A rejection can miss the sheet
- The list "Rejected last time" covers just the latest submission. If an earlier one's record is
  rejected late, and the table then drops that payee or changes their identity, no sheet mentions it.
- A notice that stops after a whole record is read as a part of the answer. If it's cut off inside
  its last reason, the shortened reason stands, even if you give the whole notice next.

### The folder needs care
- Nothing checks that the latest submission that was sent hasn't been deleted, hidden or moved out
  of the folder. If it has, its records are filed again under the same number.
- A notice or a numbered folder that links outside `FOLDER` stops the run.
- `FOLDER` can't be written as `f/.`, so write `f`.
- A plain file in `FOLDER` that's named with digits is ignored, unless it has the next submission's
  name. That stops the run until you move it.
- Submission numbers end at 9999.

### A run can be delayed or cut short
- A second run on the same folder waits for the first. It then files the table as it was before the
  wait, even if that has been replaced since.
- If a run is cut short, some notices may be saved without the submission. Run the same command
  again.
- If standard output can't be written, the exit code is 101, or 141 for a closed pipe. The notices
  and the submission may have been saved all the same.
- A million payees took up to 8 seconds and 1.5 GB of memory, filing ahead included.

## What's proved, and what's only tested
### Proved
The proofs are about runs that finish. They show that what's accepted is handled rightly, but not
that every good file is accepted. They also leave out reading the command line, the names of the
files in the folder, and what's printed. All of that is [only tested](#only-tested).

#### The table
- If it's accepted, each row that isn't blank became exactly one return, with the values of that
  row's cells. There are no other returns, and no two have one payer and account.
- If the header and the CSV itself are sound, each of those rows gives either a return or a mistake.
  One mistake is enough to refuse the table.
- No return in an accepted table has more withheld than paid, a name or an account that was
  recognized as a spreadsheet's error or as garbled, an account that was recognized as an exponent,
  or an amount that was recognized as having three digits after the point.
- What a single cell means is only tested: that `$1,200.50` is 120050 cents, that `12345-6789` isn't
  a TIN, that `#N/A` is an error, that `LÃ³pez` is garbled, or that `Payee Name` names a column.

#### What the agency holds
- It's worked out from every numbered folder, once each and in order from 0001, with all of the
  notices that were found there or given by `--notice`. If one of them is refused, nothing is filed.
  Finding the notices, putting them in order, and noticing a submission that was moved or renamed,
  are only tested.
- A submission is read as just the records that it has, by FORMAT.md's columns.
- A record counts as accepted only if a notice says `A` for that very record, figures and all, and
  none says `R`. It counts as rejected only if one says `R`, and none says `A`. It's waiting if none
  says either.
- An accepted record changes what the agency holds, and a rejected or waiting one doesn't.
- The run is refused if an identity that's waiting was filed again in a later submission.

#### Notices given by `--notice`
- Each one's verdicts are counted, by the same rules as those of a notice in the folder.
- One is only saved with a submission that it answers: it has that submission's year and number, and
  gives verdicts only on its records.
- What's saved is a file that you named, byte for byte. None is saved before the table, the history
  and the named payers have been accepted.
- That each new one does get saved, under a name that later runs will read, is only tested.
- The file in which a refusal finds one already saved has the same bytes. That it's always found,
  and is a notice of the right submission, is only tested.

#### The corrections, when nothing is waiting
- If the agency accepts the whole submission, it holds exactly the table's figures.
- A payee that the agency already has right gets no record. If all are right, no submission is made.
- Whichever records are rejected, the agency can accept the rest, and the next submission for the
  same table has exactly the rejected ones.
- A rejected original goes again as an original, with its latest figures. A rejected amendment or
  cancellation isn't turned into an original; [NOTES.md](NOTES.md) says why.

#### Filing ahead
- Without the option, nothing is filed while a record is waiting.
- Each record that would be needed once the waiting ones are accepted is either filed or held back,
  and no others are.
- No filed record is related to one that's waiting or held back, so no waiting record is sent again.
- A record is only held back if a chain of related records leads from it to a waiting one.
- Whichever of the waiting and new records the agency accepts, in any order, none is an original for
  an identity that it holds, or corrects one that it doesn't.
- Once every verdict is in, nothing is held back, and the next submission, if accepted, gives
  exactly the table's figures.

#### The new submission
- It has each record that's to be filed once, and no others, in FORMAT.md's columns. Each payer with
  a record has a totals line, with the true count and sums. Every line is 143 printable columns.
- It has the next number, and the year of the table and of the latest submission.
- It has no record for a payer that the table leaves out, unless that run named the payer. If
  nothing is waiting, then once the agency accepts all of it, no other payer has lost all of its
  returns.
- It's refused if the table is for another year, a payer is left out and not named, or a named payer
  has rows. Working out the corrections has just one other refusal: numbers end at 9999.

#### The command
- A new submission comes from the table and the folder that you named. It's saved once, in that
  folder, with the sheet that was made for it. That each goes in the right file is only tested.
- A dry run saves nothing.
- With valid arguments, a real run only exits with 0 if it saved a submission, if nothing is waiting
  and the agency agrees with the table, or if it's filing ahead and all that's needed is held back.
- It only adds to the folder, and never replaces or deletes a submission or a notice.

### Checked on every run
Before it's saved, a submission's text is read back, and has to give the planned header and records.
That also checks that it starts with one header, has one totals line after each payer's records, and
stops at an end line. The run stops if it doesn't.

### Only tested
- Tests show that good tables, submissions and notices are accepted. That includes an earlier
  submission with values that a table may not have, so that they can still be corrected.
- They show that a submission or a notice is refused if it's cut short, doesn't add up or is for
  another year, apart from the notices that are described under [Limits](#limits).
- They cover reading the command line, the names of the files in the folder, and which exit code a
  failure has.
- They check what's printed: the `Saved` lines, that it says "Nothing to file yet" while a record is
  waiting, which refusal is reported if there are several, and the lines, payers and counts that it
  names.
- What a refusal says of your notices is compared with the folder at each stage where a run can be
  refused, and its count of waiting records is compared with a model's.
- Reading amounts, TINs and names, and reporting a table's bad rows, are compared with plain models.
- Adding up a payer's records is proved, but what the explanation sheet then shows is only tested.
  Generated seasons of edits, rejections and late verdicts compare each submission, its summary and
  every line of its sheet with a separate model of the agency.
- Generated seasons are played both with `--notice` and with notices put in place by hand, and the
  two folders have to be the same, byte for byte.
- Simulations show that a submission or a notice is saved whole or not at all, leaving earlier ones
  alone, despite a crash, a power cut, a failing disk or a second run.
