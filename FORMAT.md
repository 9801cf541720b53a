# The file formats

The agency and its formats are made up. Files are printable ASCII. Text is in capitals, with single
spaces between words, and is padded with spaces on the right. Numbers are padded with zeros on the
left, and amounts are in cents. On reading, CR LF, blank lines and missing spaces at the end of a
line are all allowed.

## A submission
Every line is 143 columns wide. There's a header, then each payer's records followed by that
payer's totals, and then an end line.

| Line | Columns | Field |
|-|-|-|
| Header | 1 | `H` |
| | 2-5 | tax year |
| | 6-9 | submission number, counting from 0001 |
| Record | 1 | `O` original, `A` amended or `C` canceled |
| | 2-10 | payer's TIN |
| | 11-30 | account number |
| | 31-39 | payee's TIN |
| | 40-119 | payee's name |
| | 120-131 | amount paid |
| | 132-143 | tax withheld |
| Payer totals | 1 | `T` |
| | 2-10 | payer's TIN |
| | 11-22 | number of this payer's records in this submission |
| | 23-46 | sum of their amounts paid |
| | 47-70 | sum of their tax withheld |
| End | 1 | `Z` |
| | 2-13 | number of records in this submission |

Columns 2-119 of a record are its *identity*, and a submission has at most one record for each.
- An **original** adds a return for an identity that the agency doesn't hold.
- An **amended** record replaces both figures of one that it holds. It gives the whole new amounts,
  and not the differences.
- A **canceled** record removes one that it holds. Its amounts are zeros.

## A notice
The agency answers each submission with one or more notices. Each has a header, and then verdicts on
some or all of the records, in any order, with at most one for each. A rejected record changes
nothing at the agency.

| Line | Columns | Field |
|-|-|-|
| Header | 1 | `N` |
| | 2-5 | tax year |
| | 6-9 | number of the submission that it answers |
| Verdict | 1 | `A` accepted or `R` rejected |
| | 2-144 | the record, exactly as it was sent |
| | 145 on | the reason for a rejection, if the agency gives one |

The first notice is saved as `notice.txt`, and further ones beside it as `notice-2.txt`,
`notice-3.txt` and so on. A further notice may repeat a verdict, but can't give the opposite one.

A record that has no verdict in any of them is *waiting*. Submissions may be answered in any order,
and no later one has a record for an identity that's waiting.
