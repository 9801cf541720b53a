# Notes

## Open questions about the spec
1. **Should other marks of a spreadsheet be refused too?** Only those listed below are. Another
   error, such as `#CALC!` or the German `#NV`, is filed, and so is an exponent with a decimal
   comma, such as `1,23457E+11`.

## Rules that must always hold
1. Once the agency accepts the new submission, it holds exactly my table's figures, to the cent.
2. A payee that the agency already has right is never filed again.
3. A rejected record never counts as filed, and a rejected original goes again as an original.
4. Whichever records the agency rejects, no payee is filed twice under one identity, and nothing is
   amended or canceled that the agency doesn't hold.
5. Each payer's totals are the sums of that payer's records.
6. If my files don't show for sure what the agency holds, or my table has a mistake, nothing is
   written.
7. An earlier submission or notice is never changed, and a new submission appears whole, with its
   explanation, or not at all.
8. A payer that my table leaves out is never canceled unless I name it on that run.
9. A table with a damaged cell files nothing.
10. Whatever was filed before can still be brought to exactly my table's figures.

## Other rules
- A rejected amendment or cancellation goes again as what it was, with the table's latest figures.
  The agency still holds the record that it corrects, so an original would report that payee twice.
- An identity is the payer's TIN, the account, the payee's TIN and the payee's name. A change to any
  of them is a cancellation and a refiling. `007` and `7` are different accounts.
- A cancellation and its refiling go together. If only the cancellation is rejected, the agency
  holds that payment under both identities until the next submission.
- A return's figures are the amount paid and the tax withheld.
- The table is the client's whole year. Leaving out some of a payer's rows cancels them, with no
  option.
- A payer is *left out* if the agency holds a return for it, and the table has no row for it. The
  run is refused unless `--drop-payer` names each one. Standard error has a line for each that isn't
  named, in TIN order, with how many returns would be canceled and the option to add.
- `--drop-payer` counts for one run, so after a rejected cancellation the payer is named again. Its
  TIN is written as in the table, and a malformed one is a wrong argument.
- Naming a payer that still has rows is refused, even if there's nothing to file. Naming one with
  neither rows nor returns, or naming one twice, has no effect.
- A dry run refuses the same payers. A bad table, a bad history or another year is reported instead.
- A row is bad if it has a *damaged cell*, which is any of these:
  - a payer's or payee's TIN that isn't written as `123456789`, `123-45-6789` or `12-3456789`
  - a name or an account that, as it would be filed, is exactly `#N/A`, `#REF!`, `#VALUE!`,
    `#NAME?`, `#DIV/0!`, `#NULL!`, `#NUM!` or `#SPILL!`
  - an account that, as it would be filed, is one digit, perhaps a point and digits, then `E+` and
    digits
  - more withheld than paid, which is reported under `withheld`
- Those rules are for the table alone. An earlier submission with such values is still read.
- A payee with zero amounts is filed with zeros. Only removing the row cancels the return.
- Spaces around a cell, or after a dollar sign, are ignored, even non-breaking ones.
- A blank `withheld` is zero. A blank `paid`, a negative amount and a fraction of a cent are refused.
- Names and account numbers are filed in ASCII capitals, with accents and extra spaces dropped, so
  retyping one that way is no change. One that's too long, or in another script, is refused.
- Two rows with the same payer and account are refused, and never added together.
- Rows whose cells are all blank are skipped. Any other row needs as many cells as the header.
- Every bad row is reported, up to the first stray quote or other break in the CSV itself.
- A header that repeats one of the seven columns is refused.
- Deleting the latest submission's folder withdraws it. Nothing else records that it was made, so if
  it had been sent, its records are filed again under the same number.
- Numbered folders have to run from 0001 with no gap. Other names in the folder are ignored.
- A submission.txt anywhere else in the folder, at any depth, is refused, even if it's a backup or
  another year's. Hidden folders and links aren't searched, and a folder that can't be read stops
  the run.
- A history that contradicts itself, such as a second accepted original for one identity, is refused.
- A second run on the same folder waits for the first.
