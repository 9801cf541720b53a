# Notes

## Open questions about the spec
None.

## Rules that must always hold
1. Nothing held back is lost: once every verdict is in, one more submission, if accepted, leaves the
   agency with exactly my table's figures, to the cent.
2. A payee that the agency already has right is never filed again.
3. A rejected record never counts as filed, and a rejected original goes again as an original.
4. Whichever records the agency rejects, and in whatever order it takes the submissions that are
   out, no identity is filed twice, and nothing is amended or canceled that it doesn't hold.
5. Each payer's totals are the sums of that payer's records.
6. If my files don't show for sure what the agency holds, or my table has a mistake, nothing is
   written. With `--file-ahead`, only the verdicts on waiting records may be unknown.
7. An earlier submission or notice is never changed, and a new submission appears whole, with its
   explanation, or not at all.
8. A payer that my table leaves out is never canceled unless I name it on that run.
9. A table with a damaged cell files nothing.
10. Whatever was filed before can still be brought to exactly my table's figures.
11. A waiting record is never sent again, and I'm never told that the agency holds the table's
    figures while one is waiting.
12. A notice given by `--notice` leads to the same submission and sheet as one that I put in place
    by hand.
13. A notice is only ever saved with the submission that it answers.
14. What a refusal tells me about my notices is true.
15. No submission or notice in its proper place is overlooked, and no file of mine is replaced.

## Other rules
- A rejected amendment or cancellation goes again as what it was, with the table's latest figures.
  The agency still holds the record that it corrects, so an original would report that payee twice.
- An identity is the payer's TIN, the account, the payee's TIN and the payee's name. A change to any
  of them is a cancellation and a refiling. `007` and `7` are different accounts.
- A cancellation and its refiling go together. If only the cancellation is rejected, the agency
  holds that payment under both identities until the next submission.
- A return's figures are the amount paid and the tax withheld.
- The table is the client's whole year. Leaving out some of a payer's rows cancels them, with no
  option.
- A payer is *left out* if the table has no row for it, and the agency would hold a return for it
  after accepting every waiting record. The run is refused unless `--drop-payer` names each one.
  Standard error has a line for each that isn't named, in TIN order, with how many returns would be
  canceled and the option to add.
- `--drop-payer` counts for one run, so after a rejected or held-back cancellation the payer is
  named again. Its TIN is written as in the table, and a malformed one is a wrong argument.
- Naming a payer that still has rows is refused, even if there's nothing to file. Naming one with
  neither rows nor returns, or naming one twice, has no effect.
- A dry run refuses the same payers. A bad table, a bad history or another year is reported instead.
- A row is bad if it has a *damaged cell*, which is any of these:
  - a payer's or payee's TIN that isn't written as `123456789`, `123-45-6789` or `12-3456789`
  - a name or an account that, as it would be filed, is exactly `#N/A`, `#REF!`, `#VALUE!`,
    `#NAME?`, `#DIV/0!`, `#NULL!`, `#NUM!` or `#SPILL!`
  - a name or an account that, as written, has `Â`, `Ã`, `Ä` or `Å` directly before a character that
    Latin-1 or Windows-1252 gives to a byte from hex 80 to BF, even a non-breaking space at its end
  - a name or an account that, as it would be filed, has `?` directly before a letter
  - an account that, as it would be filed, is one digit, perhaps a point and digits, then `E+` and
    digits
  - a `paid` or `withheld` with exactly three digits after the point, such as `12.400`
  - more withheld than paid, which is reported under `withheld`
- Those rules are for the table alone. An earlier submission with such values is still read.
- A payee with zero amounts is filed with zeros. Only removing the row cancels the return.
- Spaces around a cell, or after a dollar sign, are ignored, even non-breaking ones.
- A blank `withheld` is zero. A blank `paid`, a negative amount and a fraction of a cent are refused.
- Names and account numbers are filed in ASCII capitals, with accents and extra spaces dropped, so
  retyping one that way is no change. One that's too long, or in another script, is refused.
- Two rows with the same payer and account are refused, and never added together.
- Rows whose cells are all blank are skipped. Any other row needs as many cells as the header.
- Every bad row is reported, up to the first stray quote or other break in the CSV itself.
- A header that repeats one of the seven columns is refused.
- Deleting the latest submission's folder withdraws it. Nothing else records that it was made, so if
  it had been sent, its records are filed again under the same number.
- Numbered folders have to run from 0001 with no gap. Other names in the folder are ignored, and so
  is a plain file that's named with digits. But one with the next submission's name stops the run,
  with 2, even if there's nothing to file. A link that's named with digits is taken for a folder.
- A submission.txt anywhere else in the folder, at any depth, is refused, even if it's a backup or
  another year's. Hidden folders and links aren't searched, and a folder that can't be read stops
  the run.
- A history that contradicts itself, such as a second accepted original for one identity, is refused.
- A second run on the same folder waits for the first.

### Notices in parts, and filing ahead
- A submission's notices are notice.txt and every notice-N.txt beside it, where N is any digits.
  notice.txt is read first, then the others by N's value, and equal values in ASCII order of name.
  A gap is allowed. Other names are ignored.
- A further notice may repeat a verdict, and the first reason that was given stands. An opposite
  verdict is refused, naming the later file in that order. One notice still can't have two verdicts
  on a record.
- A sent record with no verdict is *waiting*. Without `--file-ahead` it refuses the run, and the
  message names the earliest such submission, a free name for its notice, and the option. It counts
  that one's waiting records, allowing for any given notices, as `no verdict yet on 1 of 2 records`.
- A record for an identity that's waiting in an earlier submission means that a notice was lost.
  That's always refused, and so is a waiting record that the agency couldn't accept.
- The needed records are worked out as if every waiting record will be accepted.
- Two records are *related* if they have the same payee TIN, or the same payer and account. A needed
  record is *held back* if it's related to a waiting record, or to another that's held back. Naming
  its payer doesn't release it, and nothing remembers it.
- While records are waiting, the summary counts them and those held back, and "unchanged" counts the
  rows with no waiting, held-back or new record. If nothing can be filed, the run says "Nothing to
  file yet", writes nothing and exits with 0.
- While records are waiting, each payer's table has the rows "Waiting" and "Held back", as net
  effects, and the sheet ends with the waiting submissions and the held-back records. A held-back
  cancellation shows the figures that it would remove once the waiting records are accepted.
- If an identity's latest record was rejected, in any submission, the sheet gives the reason with
  its next record, whether that's sent or held back.
- "Rejected last time" and "Sent in place of the rejected original" cover just the latest
  submission.

### Notices given by `--notice`
- Each is saved under the first free name of notice.txt, notice-2.txt and so on, even in a gap. It's
  read in that name's turn, on this run too.
- One that the submission already has, byte for byte, isn't saved again and gets no `Saved` line.
- One that gives the opposite verdict to another notice is refused and named, whatever its turn.
- One that isn't text is refused as unsound, with 1. With `--first`, any notice is refused, and no
  folder is made. A bad table is reported instead of a bad notice.
- A notice that was lost can be put back this way.
- A run that's refused for any reason saves none of its notices. Unless it's a dry run, standard
  error ends with a line for each. That says where it's already saved, if the numbered folder that
  its header names has a readable notice with the same bytes, and otherwise that it wasn't saved.
- The notices are saved one at a time, each whole or not at all, before the new submission. If the
  run is cut short, the same command finishes the job.
