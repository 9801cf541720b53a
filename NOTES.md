# Notes

## Open questions about the spec
None.

## Rules that must always hold
1. Whatever was filed before, and whatever was held back, once every verdict is in, one more
   submission, if accepted, leaves the agency with exactly my table's figures, to the cent.
2. A payee that the agency already has right is never filed again.
3. A rejected record never counts as filed, and a rejected original goes again as an original.
4. Whichever records the agency rejects, and in whatever order it takes the submissions that are
   out, no identity is filed twice, and nothing is amended or canceled that it doesn't hold.
5. Each payer's totals are the sums of that payer's records.
6. If my files don't show for sure what the agency holds, or my table has a mistake or a damaged
   cell, nothing is written. With `--file-ahead`, only the verdicts on waiting records may be
   unknown.
7. No submission or notice in its proper place is overlooked, and no file of mine is changed or
   replaced. A new submission appears whole, with its explanation, or not at all.
8. A payer that my table leaves out is never canceled unless I name it on that run.
9. A waiting record is never sent again, and I'm never told that the agency holds the table's
   figures while one is waiting.
10. A notice given by `--notice` leads to the same submission and sheet as one that I put in place
    by hand.
11. A notice is only ever saved with the submission that it answers.
12. What a refusal tells me about my notices is true.

## Other rules
### The table
- A row is bad if it has a *damaged cell*, which is any of these:
  - a payer's or payee's TIN that isn't written as `123456789`, `123-45-6789` or `12-3456789`
  - a name or an account that, as it would be filed, is exactly `#N/A`, `#REF!`, `#VALUE!`,
    `#NAME?`, `#DIV/0!`, `#NULL!`, `#NUM!` or `#SPILL!`
  - a name or an account that, as written, has `Â`, `Ã`, `Ä` or `Å` directly before a character that
    Latin-1 or Windows-1252 gives to a byte from hex 80 to BF, even a non-breaking space at its end
  - a name or an account that, as it would be filed, has `?` directly before a letter
  - an account that, as it would be filed, is one digit, perhaps a point and digits, then `E+` and
    digits
  - a `paid` or `withheld` with exactly three digits after the point, such as `12.400`
  - more withheld than paid, which is reported under `withheld`
- A payee with zero amounts is filed with zeros. Only removing the row cancels the return.
- Spaces around a cell, or after a dollar sign, are ignored, even non-breaking ones.
- A blank `withheld` is zero. A blank `paid`, a negative amount and a fraction of a cent are refused.
- Names and account numbers are filed in ASCII capitals, with accents and extra spaces dropped, so
  retyping one that way is no change. One that's too long, or in another script, is refused.
- Two rows with the same payer and account are refused, and never added together.
- Rows whose cells are all blank are skipped. Any other row needs as many cells as the header.
- Every bad row is reported, up to the first stray quote or other break in the CSV itself.
- A header that repeats one of the seven columns is refused.

### Corrections
- A rejected amendment or cancellation goes again as what it was, with the table's latest figures.
  The agency still holds the record that it corrects, so an original would report that payee twice.

### Payers that are left out
- Standard error has a line for each that isn't named, in TIN order, with how many returns would be
  canceled and the option to add.
- After a rejected or held-back cancellation, the payer has to be named again.
- The TIN for `--drop-payer` is written as in the table, and a malformed one is a wrong argument.
- Naming a payer that still has rows is refused even if there's nothing to file. Naming one with
  neither rows nor returns, or naming one twice, has no effect.
- A dry run refuses the same payers. A bad table, a bad history or another year is reported instead.

### The folder
- Numbered folders have to run from 0001 with no gap, and other names are ignored. A link that's
  named with digits is taken for a folder.
- A plain file with the next submission's name exits with 2, even if there's nothing to file.
- A submission.txt anywhere else in the folder, at any depth, is refused, even if it's a backup or
  another year's. Hidden folders and links aren't searched, and a folder that can't be read stops
  the run.
- A history that contradicts itself is refused, such as one with a second accepted original for an
  identity, or with a waiting record that the agency couldn't accept.

### Notices
- A submission's notices are notice.txt and every notice-N.txt beside it, where N is any digits.
  notice.txt is read first, then the others by N's value, and equal values in ASCII order of name.
  A gap is allowed. Other names are ignored.
- A further notice may repeat a verdict, and the first reason that was given stands. The refusal of
  an opposite verdict names the later file in that order. One notice can't have two verdicts on a
  record.
- A notice given by `--notice` takes the first free name even in a gap, so a lost one can be put
  back. It's read in that name's turn, on this run too, but whatever its turn, it's the one that's
  named for an opposite verdict.
- A given notice that the submission already has, byte for byte, gets no `Saved` line.
- A given notice that isn't text is refused as unsound, with 1. With `--first`, any notice is
  refused, and no folder is made. A bad table is reported instead of a bad notice.
- A refusal's lines about the given notices come last on standard error, and a dry run has none. A
  notice counts as already saved if the numbered folder that its header names has a readable notice
  with the same bytes.
- Given notices are saved one at a time, before the new submission.

### Waiting records and the sheet
- The refusal for waiting records names the earliest submission that has one, a free name for its
  notice, and `--file-ahead`. It counts that one's waiting records, allowing for any given notices,
  as `no verdict yet on 1 of 2 records`.
- While records are waiting, "unchanged" in the summary counts the rows with no waiting, held-back
  or new record.
- A held-back cancellation shows the figures that it would remove once the waiting records are
  accepted.
- If an identity's latest record was rejected, in any submission, the sheet gives the reason with
  its next record, whether that's sent or held back.
- "Sent in place of the rejected original" covers just the latest submission.
