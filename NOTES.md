# Notes

## Open questions about the spec
1. **Is a rejected amendment or cancellation also "sent again as an original"?** Here it isn't. The
   agency still holds the record that it was meant to correct, so an original would report that
   payee twice, and could never cancel one. A rejected original is sent again as an original, and a
   rejected amendment or cancellation as what it was, with the table's latest figures.
2. **What is a payee's identity?** Here it's the payer's TIN, the client's account number for the
   payee, the payee's TIN and the payee's name. A change to any of them is a cancellation and a
   refiling, even if only the account was renumbered. That includes a spreadsheet's saving account
   `007` as `7`, or `123456789012` as `1.23457E+11`.
3. **Which figures does a return have?** Here it has two: the amount paid and the tax withheld.
4. **Should a table that cancels a whole payer need confirming?** Here it doesn't, so a table with
   only a header, or another client's table, gives a submission that cancels every return. Only the
   summary and the sheet show it. An option such as `--drop-payer` could be required.
5. **Should something outside a submission's folder record that it was made?** Here nothing does,
   so that deleting the folder withdraws it. If the latest one that was sent is deleted, hidden or
   moved out of the client's folder, even with a link left under another name, its records are filed
   again under the same number. A list of submissions and a command to withdraw would stop that.
6. **Should a refiling wait until its cancellation is accepted?** Here they go together. If only
   the cancellation is rejected, the agency holds that payment under both identities until the next
   submission. Waiting would take two submissions for each change of identity.
7. **Should values that are well formed, but unlikely, be refused?** Here they're filed: a TIN with
   its dashes anywhere, such as the ZIP code `12345-6789`, a name or an account such as `#N/A`, and
   more tax withheld than was paid.

## Rules that must always hold
1. Once the agency accepts the new submission, it holds exactly my table's figures, to the cent.
2. A payee that the agency already has right is never filed again.
3. A rejected record never counts as filed, and a rejected original goes again as an original.
4. Whichever records the agency rejects, no payee is filed twice under one identity, and nothing is
   amended or canceled that the agency doesn't hold.
5. Each payer's totals are the sums of that payer's records.
6. If my files don't show for sure what the agency holds, or my table has a mistake, nothing is
   written.
7. An earlier submission or notice is never changed, and a new submission appears whole, with its
   explanation, or not at all.

## Other rules
- The table is the client's whole year. Whatever it leaves out is canceled, even a whole payer.
- A payee with zero amounts is filed with zeros. Only removing the row cancels the return.
- A blank `withheld` is zero. A blank `paid`, a negative amount and a fraction of a cent are refused.
- Names and account numbers are filed in ASCII capitals, with accents and extra spaces dropped, so
  retyping one that way is no change. One that's too long, or in another script, is refused.
- Two rows with the same payer and account are refused, and never added together.
- Rows whose cells are all blank are skipped. Any other row needs as many cells as the header.
- Every bad row is reported, up to the first stray quote or other break in the CSV itself.
- A header that repeats one of the seven columns is refused.
- Numbered folders have to run from 0001 with no gap. Other names in the folder are ignored.
- A submission.txt anywhere else in the folder, at any depth, is refused, even if it's a backup or
  another year's. Hidden folders and links aren't searched, and a folder that can't be read stops
  the run.
- A history that contradicts itself, such as a second accepted original for one identity, is refused.
- A second run on the same folder waits for the first.
