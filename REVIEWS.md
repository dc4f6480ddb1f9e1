# Reviews

## 2027-01-09, after blank cells were accepted (e26e02b)

One small bug. I found no way to break the promise, to release a fact unapproved, or to link two calls. Unless they say otherwise, the cases below use the demo's staff list and a promise of 3, with a token for each added row.

### Bug: a cell of no-break or wide spaces is passed on as a verified name

- **Input:** add the row `sam,_,4,`, where `_` stands for a no-break space (U+00A0), which an empty cell often holds once it's been copied from a web page. U+2003 and U+3000 are accepted too.
- **Right answer:** the relay doesn't start, and exits with 2. The ticket, README.md and NOTES.md all say that a cell of spaces is refused. An ASCII space there is, and so is U+00A0 in a number column.
- **What it did:** it started. In Sam's call, `CHECK office North` gave `PREVIEW 7 office not "North"`, and Pat got `FACT office not "North"`, though no office is on record for Sam. In another call, `ASK office` gave `FACT office "South/Bath" or "_"`.
- **Likewise at a name's end,** where an ASCII space is refused. With `oli,North/York_,3,2020-01-06` and `pia,North/York,3,2020-01-06`, Oli's `CHECK office North/York` gave `FACT office not "North/York"`, though she works in York.

### For the owner to decide

1. **Should a column that's nearly all blank show its few values to everyone?** Add the columns `warning` and `bonus:number`, blank for all but Kim, who has `final written` and `25000`. `ASK bonus` shows Ann `PREVIEW 14 bonus 25000 or unknown`, even with a promise of 10. After `ASK office`, `ASK warning` gives Ann (North) `warning unknown`, and Ida (Bath) `PREVIEW 3 warning "final written" or unknown`. So Ida, whose own cell is blank, learns that Jon or Kim has a final warning. The caller stays hidden, but her colleague doesn't. You accepted that a range's ends are real values when every answer drew on at least the promised number of them. Now it can draw on one, and bands don't help.
2. **Should one blank stop every check on its topic?** This is NOTES.md's first open question. With `oli,North/York,,2020-01-06`, Ann's `CHECK grade 4` and even `CHECK grade 20` give `PREVIEW 15 grade withheld`. Pat has to `ASK`, which leaves her a crowd of 5. `ASK grade` gives both Oli and Hal `grade 7 to 9 or unknown`, so Pat can't tell a contractor from the most senior employee. It keeps the promise, but isn't the ticket's answer, and a real list is likely to meet it.
3. **Should a blank get `withheld` when a check has no safe line?** This is the second open question. With grades 3, 3, 4 and three blanks, `CHECK grade 4` gives a blank `PREVIEW 6 grade withheld`, while `ASK grade` gives her `PREVIEW 3 grade unknown`. It costs the adviser a question, and exposes nobody.
4. **Should a staff list have to end with a line break?** A file that's cut short in its very last cell is accepted. `raj,North/York,3,2020-01-06` cut after its last comma is now read as a blank, and a last number that's cut to `3` is released as 3. Cuts elsewhere in that row were refused.

The limits that you've accepted behave as README.md says. For example, Kim's `office "South/Bath"` in one call and `service 10 to 14 years` in another fit only her.

### What I tried

All of it was on the built program.

- 400 generated firms, with awkward names, ties, future dates, and columns from none to all blank. Every employee made the same call, for 82,000 previews. A separate model read the words back: each fitted exactly the crowd shown, everyone who fitted had the same answer, and each check's line fell as README.md says.
- Staff lists with a byte order mark, CRLF, empty lines, stray quotes, repeated rows, the extreme numbers and dates, and cut short. Shared, hashed and swapped tokens.
- With and without TLS: strangers, lines at and over the limit, bad bytes, half a line while a preview arrives, an approval sent twice, 2,000 pasted lines, resets, 500 calls among 10 advisers at once, and a shutdown with a question open. The log named no caller or address.
- 100,000 employees on eight topics, with promises from 2 to 10,000. It started in half a second or less with 128 MB, and no preview took over 0.1 s. With 500 approved checks, one took about 0.1 s. Times for blank and other callers were within 0.1 ms of each other.
