# Reviews

## 2027-01-08, at f4f8efd
**No bug found.**

### What I tried, on the built program
- 600 random seasons of 16 runs, against a model that I wrote apart from the project's. They had
  late, partial, repeated and rejected verdicts, shared TINs, dropped payers, and the longest names
  and largest amounts. Each was played with `--notice` and by hand, and the folders were the same.
- Notices that were empty, cut short, for another year, given twice, piped in, reached by a link,
  oddly named or already in the folder. Linked folders, and one client's folder inside another.
- About 70 odd amounts, names, accounts, TINs and years, and tables with bare CRs or cut short.
- 400 runs killed at random and then repeated, six runs at once, and writes that failed part way.
- A million payees (7 s), 9,999 submissions over 200,000 payees (1 s), and 4,000 notices on one
  command line (13 s).

### For the owner to decide
None of these breaks a rule in README.md or NOTES.md, but each could hurt a user. I saw each one,
and the worst come first.

1. **A sent submission that's deleted or hidden is forgotten.** Send 0002 with an original for Cy,
   and delete its folder. The next run files Cy again, in a new 0002, and `--notice` will even save
   the old 0002's notice with the new one, if its records are all there. If the table has dropped Cy
   instead, the run says that the agency holds the table's figures. Likewise, `--first` with a
   mistyped folder files everyone again. Should what was sent be recorded somewhere else too?
2. **A table that's cut short is filed.** Without its last row, that payee is canceled. Cut inside
   its last cell, so that `40` withheld reads `4`, it gives an amendment. A note with an opening
   quote, and another a row below that ends with one, swallow that row, which is canceled too. Each
   exits with 0. Should cancellations, or a last line with no line end, need confirming?
3. **Damage that isn't on the list is filed.** Account `007` saved as `7`, or a name of `#CALC!`,
   cancels a good return and refiles it. `Err:502`, `#####` and `1,23457E+11` are accepted too. So
   are some names from a UTF-8 table that was opened as Latin-1 and saved again: García is canceled
   and refiled as `GARCAA`, and López as `LA3PEZ`, though José is refused. Refuse these too?
4. **A row for another client's payer is filed** as an original. Should a new payer be named, as a
   dropped one is?
5. **A partial notice can't be put away without perhaps filing something** (NOTES.md, question 1).
   Without `--file-ahead` it isn't saved. With it, the same run wrote 0002 for a new payee.
6. **"Wasn't saved" is also said of a notice that's in place.** Run `--notice ack.txt f t.csv` so
   that it saves the notice and writes 0002, and run it again. It exits with 1, as 0002 is waiting,
   and ends with `ack.txt wasn't saved`. That's also what a user sees who repeats a run that was
   killed just after 0002 appeared, and who was never told to send 0002. Say "is there already"?
7. **For a while, the agency can hold a payment twice, or nothing for a payer.** It holds Ann twice
   if it rejects her cancellation and accepts her refiling. And `--file-ahead` canceled a payer's
   only return, with no `--drop-payer`, while holding back that payer's one new original.
8. **A rejection's reason can miss the sheet.** If 0001's Bob is rejected after 0002 was written,
   and his TIN is then mended, the sheet just says "The agency has no return for this account". And
   if a download is cut off in its last reason, `BAD` stands though the whole notice, given next,
   says `BAD TIN`.

## 2027-01-08, a second look, at f90a86e
**Three small bugs.** None of them files a wrong record or loses anything.

### Bugs, worst first
Each starts from `refile --first f t.csv`, with this table.

    year,payer_tin,account,payee_tin,payee_name,paid,withheld
    2026,110000001,A1,200000001,Ann,100,
    2026,110000001,B2,200000002,Bob,200,10

1. **A notice whose number has a leading zero is read out of turn, so the sheet can give the wrong
   reason.**
   - Input: in f/0001, notice.txt accepts Ann, notice-02.txt rejects Bob with `BAD TIN`, and
     notice-3.txt rejects him again with `SEE EARLIER NOTICE`. Run `refile f t.csv`.
   - Right answer: the sheet gives `BAD TIN`, as it does if that file is named notice-2.txt.
     NOTES.md says that "N is any digits", that notices are "read in order of number", and that "the
     first reason that was given stands".
   - What it did: it exited with 0, and the sheet says `The last notice rejected the original (SEE
     EARLIER NOTICE).` And if notice-3.txt accepts Bob instead, the refusal names notice-02.txt,
     where NOTES.md says that it names the later file.
2. **A plain file whose name is all digits is taken for a submission, and stops every run.**
   - Input: put 0001's notice in place, add any file named f/1099, and run `refile f t.csv`. Or
     download that notice as f/20260001, and give it by `--notice`.
   - Right answer: the run goes ahead, as it does if the name ends in .txt. Such a file isn't a
     numbered folder, and NOTES.md says that "Other names in the folder are ignored". The ticket
     says that a notice "may have any name".
   - What it did: it exited with 1, saying `f: expected submission 0002 next, but found 1099` (or
     `20260001`). For a folder g that has only such a file, `--first` says `g has submissions
     already`, which is false.
3. **A folder that's written as `f/.` works in a dry run, but not in a real one.**
   - Input: put 0001's notice in place, change Bob's amount, and run `refile f/. t.csv`.
   - Right answer: it writes 0002, as it does for `f` or `f/./`, which are the same folder.
   - What it did: it exited with 2, saying `(an invalid path, such as one with a name that's empty,
     . or .., or contains a slash): the path or the operation is invalid`. `--first g/.` fails the
     same way, after making an empty g.

### What I tried, on the built program
- About 10,000 damaged histories, with a submission or a notice cut, shortened or changed at every
  byte, or a line lost, doubled or joined. Each was refused, or gave the very same sheet.
- 6,000 damaged tables. The 454 that were accepted had the amounts that another CSV reader found.
- 78,000 Unicode characters in a name. Byte-order marks, UTF-16, Latin-1 and cells of several lines.
- Two dozen ways to write the folder's path, names that aren't UTF-8, pipes and broken links in the
  folder, the modes of new files in a shared folder, and piping the program into itself.
- 150 runs sent SIGINT, SIGTERM or SIGHUP at random, and a table replaced while a run was waiting.
- 4 million payees at the largest amount (19 s), 500,000 payers with 50,000 dropped (4 s), 500,000
  records rejected four times (6 s), 20,000 notices in a folder (1 s), and a million bad rows (1 s).

### For the owner to decide
These are in addition to the eight above. I saw each one, and none breaks a written rule.

9. **A payer whose originals were all rejected can drop out of the table unnoticed.** File a new
   payer's only payee in 0002, have it rejected, and run with the older table that lacks that payer.
   No `--drop-payer` is asked for, and it says only "Nothing to file", in a dry run too. "Rejected
   last time" appears only if something else needs filing. Should it be printed then as well?
10. **`12.400` is filed as 12.40,** though `12.405` and `12,50` are refused. In a table that writes
    thousands with a point, that's a thousandth of the payment. Refuse three decimal places?
11. **A letter that an export turned into `?` is filed.** If Nguyễn becomes `Nguy?n`, the good return
    is canceled and refiled. Add that to the damage in item 3?
12. **A run that waits for another files the table as it was before the wait,** even if it has been
    replaced since, and exits with 0. Should the table be read after the wait?
13. **A notice or a numbered folder that's a link to outside the folder stops the run,** with 2. The
    message tells the user to edit package.stet, and README.md doesn't give this limit.
