# Reviews

## 2027-01-08, at f4f8efd
**No bug found.**

### What I tried, on the built program
- 600 random seasons of 16 runs, against a model that I wrote apart from the project's. They had
  late, partial, repeated and rejected verdicts, shared TINs, dropped payers, and the longest names
  and largest amounts. Each was played with `--notice` and by hand, and the folders were the same.
- Notices that were empty, cut short, for another year, given twice, piped in, reached by a link,
  oddly named or already in the folder. Linked folders, and one client's folder inside another.
- About 70 odd amounts, names, accounts, TINs and years, and tables with bare CRs or cut short.
- 400 runs killed at random and then repeated, six runs at once, and writes that failed part way.
- A million payees (7 s), 9,999 submissions over 200,000 payees (1 s), and 4,000 notices on one
  command line (13 s).

### For the owner to decide
None of these breaks a rule in README.md or NOTES.md, but each could hurt a user. I saw each one,
and the worst come first.

1. **A sent submission that's deleted or hidden is forgotten.** Send 0002 with an original for Cy,
   and delete its folder. The next run files Cy again, in a new 0002, and `--notice` will even save
   the old 0002's notice with the new one, if its records are all there. If the table has dropped Cy
   instead, the run says that the agency holds the table's figures. Likewise, `--first` with a
   mistyped folder files everyone again. Should what was sent be recorded somewhere else too?
2. **A table that's cut short is filed.** Without its last row, that payee is canceled. Cut inside
   its last cell, so that `40` withheld reads `4`, it gives an amendment. A note with an opening
   quote, and another a row below that ends with one, swallow that row, which is canceled too. Each
   exits with 0. Should cancellations, or a last line with no line end, need confirming?
3. **Damage that isn't on the list is filed.** Account `007` saved as `7`, or a name of `#CALC!`,
   cancels a good return and refiles it. `Err:502`, `#####` and `1,23457E+11` are accepted too. So
   are some names from a UTF-8 table that was opened as Latin-1 and saved again: García is canceled
   and refiled as `GARCAA`, and López as `LA3PEZ`, though José is refused. Refuse these too?
4. **A row for another client's payer is filed** as an original. Should a new payer be named, as a
   dropped one is?
5. **A partial notice can't be put away without perhaps filing something** (NOTES.md, question 1).
   Without `--file-ahead` it isn't saved. With it, the same run wrote 0002 for a new payee.
6. **"Wasn't saved" is also said of a notice that's in place.** Run `--notice ack.txt f t.csv` so
   that it saves the notice and writes 0002, and run it again. It exits with 1, as 0002 is waiting,
   and ends with `ack.txt wasn't saved`. That's also what a user sees who repeats a run that was
   killed just after 0002 appeared, and who was never told to send 0002. Say "is there already"?
7. **For a while, the agency can hold a payment twice, or nothing for a payer.** It holds Ann twice
   if it rejects her cancellation and accepts her refiling. And `--file-ahead` canceled a payer's
   only return, with no `--drop-payer`, while holding back that payer's one new original.
8. **A rejection's reason can miss the sheet.** If 0001's Bob is rejected after 0002 was written,
   and his TIN is then mended, the sheet just says "The agency has no return for this account". And
   if a download is cut off in its last reason, `BAD` stands though the whole notice, given next,
   says `BAD TIN`.
