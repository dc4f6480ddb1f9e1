# Reviews

## 2027-01-09, after blank cells were accepted (e26e02b)

One small bug. I found no way to break the promise, to release a fact unapproved, or to link two calls. Unless they say otherwise, the cases below use the demo's staff list and a promise of 3, with a token for each added row.

### Bug: a cell of no-break or wide spaces is passed on as a verified name

- **Input:** add the row `sam,_,4,`, where `_` stands for a no-break space (U+00A0), which an empty cell often holds once it's been copied from a web page. U+2003 and U+3000 are accepted too.
- **Right answer:** the relay doesn't start, and exits with 2. The ticket, README.md and NOTES.md all say that a cell of spaces is refused. An ASCII space there is, and so is U+00A0 in a number column.
- **What it did:** it started. In Sam's call, `CHECK office North` gave `PREVIEW 7 office not "North"`, and Pat got `FACT office not "North"`, though no office is on record for Sam. In another call, `ASK office` gave `FACT office "South/Bath" or "_"`.
- **Likewise at a name's end,** where an ASCII space is refused. With `oli,North/York_,3,2020-01-06` and `pia,North/York,3,2020-01-06`, Oli's `CHECK office North/York` gave `FACT office not "North/York"`, though she works in York.

### For the owner to decide

1. **Should a column that's nearly all blank show its few values to everyone?** Add the columns `warning` and `bonus:number`, blank for all but Kim, who has `final written` and `25000`. `ASK bonus` shows Ann `PREVIEW 14 bonus 25000 or unknown`, even with a promise of 10. After `ASK office`, `ASK warning` gives Ann (North) `warning unknown`, and Ida (Bath) `PREVIEW 3 warning "final written" or unknown`. So Ida, whose own cell is blank, learns that Jon or Kim has a final warning. The caller stays hidden, but her colleague doesn't. You accepted that a range's ends are real values when every answer drew on at least the promised number of them. Now it can draw on one, and bands don't help.
2. **Should one blank stop every check on its topic?** This is NOTES.md's first open question. With `oli,North/York,,2020-01-06`, Ann's `CHECK grade 4` and even `CHECK grade 20` give `PREVIEW 15 grade withheld`. Pat has to `ASK`, which leaves her a crowd of 5. `ASK grade` gives both Oli and Hal `grade 7 to 9 or unknown`, so Pat can't tell a contractor from the most senior employee. It keeps the promise, but isn't the ticket's answer, and a real list is likely to meet it.
3. **Should a blank get `withheld` when a check has no safe line?** This is the second open question. With grades 3, 3, 4 and three blanks, `CHECK grade 4` gives a blank `PREVIEW 6 grade withheld`, while `ASK grade` gives her `PREVIEW 3 grade unknown`. It costs the adviser a question, and exposes nobody.
4. **Should a staff list have to end with a line break?** A file that's cut short in its very last cell is accepted. `raj,North/York,3,2020-01-06` cut after its last comma is now read as a blank, and a last number that's cut to `3` is released as 3. Cuts elsewhere in that row were refused.

The limits that you've accepted behave as README.md says. For example, Kim's `office "South/Bath"` in one call and `service 10 to 14 years` in another fit only her.

### What I tried

All of it was on the built program.

- 400 generated firms, with awkward names, ties, future dates, and columns from none to all blank. Every employee made the same call, for 82,000 previews. A separate model read the words back: each fitted exactly the crowd shown, everyone who fitted had the same answer, and each check's line fell as README.md says.
- Staff lists with a byte order mark, CRLF, empty lines, stray quotes, repeated rows, the extreme numbers and dates, and cut short. Shared, hashed and swapped tokens.
- With and without TLS: strangers, lines at and over the limit, bad bytes, half a line while a preview arrives, an approval sent twice, 2,000 pasted lines, resets, 500 calls among 10 advisers at once, and a shutdown with a question open. The log named no caller or address.
- 100,000 employees on eight topics, with promises from 2 to 10,000. It started in half a second or less with 128 MB, and no preview took over 0.1 s. With 500 approved checks, one took about 0.1 s. Times for blank and other callers were within 0.1 ms of each other.

## 2027-01-09, a second review of the same code (eb5cca3)

This looked where the review above didn't. It found two bugs, and neither is likely to show in a small, clean staff list. The cases use the demo's staff list and a promise of 3 unless they say otherwise.

### Bug: with a large promise, an adviser can time one `ASK` that the caller never answers

- **Input:** a promise of 500, and 100,000 employees with the columns `office` and `grade:number`. Employee n has the grade `n % 2 + 1`. Her office is `HQ` if n is under 90,000, and otherwise `Region {n % 7}/County {n % 49}/Town {n % 343}/Site {n}`. A caller with grade 2 approves `CHECK grade 2`, and then sends nothing more. The adviser sends `ASK office` once. For the next 30 ms she sends the line `x` again and again, and notes her longest wait for `ERROR bad-command`.
- **Right answer:** she learns nothing about the caller's office, since nothing is released without the preview's code (NOTES.md, rule 3). The limit that README.md gives for this needs a client that "declines hundreds of questions by itself", and here the caller declines none.
- **What it did:** the longest wait was typically 0.08 ms for a caller at HQ, whose preview is short, and 0.36 ms for one elsewhere, whose preview is up to 31 KB. With a threshold taken from 100 calls, the adviser told whether the caller was at HQ in 199 of the next 200. The callers were drawn at random, half from each kind.
- **How far it goes:** she was right in 178 of 200 calls with a promise of 250, and in 194 to 198 with 1,000, with or without TLS. With 100 it was 116, and with 10 no better than chance. That was all over loopback, and in one noisy run a promise of 1,000 gave only 69 of 100. I couldn't try a real network.

### Bug: a name that's encoded in two ways gives a false fact

This is close to the no-break space above, but these cells have no spaces.

- **Input:** add `pia,Swiss/Zürich,3,` and the same for `raj` and `sam`, with `ü` as U+00FC. Add it for `oli` too, with `u` and U+0308, which is the same text in Unicode and looks the same. In Oli's call, send `CHECK office Swiss/Zürich` with U+00FC.
- **Right answer:** `office "Swiss/Zürich"`, or else the relay refuses the list. Every released fact has to be true.
- **What it did:** Pat got `FACT office not "Swiss/Zürich"`.
- **Likewise with characters that have no width.** With `sam,North_/York,4,`, where `_` is U+200B, `CHECK office North` gave `FACT office not "North"`. So did an office cell that holds only U+200B or U+FEFF, and so looks blank.

### For the owner to decide

1. **Should places be kept for advisers when the relay is full?** Waiting callers are never dropped, so they can take every place, and then no adviser can sign in to serve them. With `ulimit -n 128`, one call and 78 waiting callers, a second adviser got `ERROR full`. NOTES.md leaves floods to the network, but one employee's token is enough for this.
2. **Should README.md say that a TLS client never sees `ERROR full`?** It's sent unencrypted before the handshake, so the client reports `WRONG_VERSION_NUMBER`, which looks like a fault in its setup. I took this as the library's way of holding off callers.
3. **Should README.md warn about a `/` in an ordinary name?** `N/A` is read as the name `A` in the group `N`. A column of `Y`, `N` and `N/A` stops the relay, with "is also a group of other names". With the offices `N/A`, `N/A` and `N/K`, `ASK office` gave `FACT office "N"`. `A/P team`, `A/R team` and `A/V team` became `"A"`.

### What I tried

All of it was on the built program, and nothing else went wrong.

- The ticket's rule that a list with no blanks is answered as before. 24,000 questions on 300 generated firms got the same replies as from a build of dbcea56.
- Waits of 16 minutes, with and without TLS: in the queue, with a question open, halfway through a line, and with a caller's connection full. No caller was dropped, and no message was lost. An adviser who stopped reading was dropped after a minute.
- TLS with a record that's split or replayed, and 5,000 waiting callers, who were served in order.
- 100,000 employees with names up to ten levels deep, and a preview of 1.5 MB. None took much over 0.1 s. 100 previews at once all arrived under a memory limit of 128 MB.
- Speech that resembles HTTP or TLS, Unicode line breaks and joiners, CRLF, and an approval that's cut off before its line break. A token's hash sent as the token, odd ids and advisers' names, and a time zone that's a day ahead of UTC.
- Staff lists in Latin-1 or UTF-16, with bare CRs, with long rows, or joined to themselves. Each was refused.
