# Notes

## Open questions
- **Is the timing that remains acceptable under rule 13?** Junk lines no longer tell an adviser anything. But if a caller's client leaves a preview of hundreds of KB unread, and it doesn't fit in her connection, the relay has nothing to write for a `SAY` or a `HANGUP`, and an adviser on loopback can time that. README.md has the figures. Only previews of equal length would remove it, and the ticket keeps them as they are, so we take it as a limit.

## Rules that must always hold
1. Everything that I've released in a call, taken together, fits at least the promised number of employees, however checks and other questions are mixed.
2. Every fact that's released about me is true.
3. Nothing about me is released unless I send back the code that came with that very preview, which shows the fact and the size of the crowd that it leaves.
4. An answer's width doesn't give me away, even to an adviser who has the staff list: everyone in my crowd would have been offered the same one.
5. Nothing that the relay tells an adviser or writes down says who I am, or ties one of my calls to another. The owner accepts the limits in README.md's "What it can't hide".
6. What's said in my call reaches only the other person in it, and can't pass for a verified fact on a client that marks where lines begin.
7. My adviser learns nothing from my codes, right or wrong.
8. No speech reaches anyone with `FACT` or `PREVIEW` in it, unless a capital from A to Z follows directly.
9. Where a check's line falls, whether it's withheld, and which side the blanks share, are the same for everyone in my crowd. Approving a side takes from my crowd only those across that line, and those whose cell is blank unless they share my side. Approving `unknown` takes only those who have a value.
10. Unless I approve it, a check tells my adviser nothing about me or my crowd. The owner accepts that its speed may hint at the crowd's size.
11. If my cell is blank, my adviser is never told that I have a value there.
12. A staff list with no blank cells, if it's still accepted, gets exactly the answers that it got before blanks were accepted.
13. A question that I leave open doesn't tell my adviser my answer. README.md's "What it can't hide" gives the differences in timing that remain.
14. No preview shows a value unless at least the promised number in my crowd have one on that topic.

## Other rules
- The relay doesn't start unless every employee has a token, and every caller's token is an employee's. Someone who can't call would hide nobody.
- Nor does it start with fewer employees than the promise, a blank or repeated id, a short row, a malformed cell (such as one of spaces), a name that's also a group (`North` beside `North/York`), or a token that's both a caller's and an adviser's. It exits with 2.
- A topic's name is made of lower-case letters, digits, `-` and `_`.
- An empty cell, quoted or not, means that nothing is on record. Its answer is `unknown`, which can't be checked for. An approved `ASK` uses up its topic even then.
- A question always gets a preview. If nothing narrower is safe, the answer to an `ASK` covers the whole crowd that remains, or is `withheld` under rule 14.
- Earlier questions get the narrower answers, so an adviser should ask first for what matters most.
- An adviser isn't shown a declined answer or a crowd's size. She may repeat a declined `ASK`, but not an approved one. She may check a topic any number of times, before or after its `ASK`.
- `APPROVE`'s refusals come in this order: `no-such-topic`, `no-call`, `not-asked`, `wrong-code`. `DECLINE` has the first three, in that order.
- A `CHECK` with nothing after the space that follows its topic has no value, so it's `bad-command`, whatever the topic.
- A check's number is read as a number column's cell is, even for years. So `+04` is answered as `4`, and `CHECK service -1` is accepted.
- A code has to be repeated exactly, with any leading zeros and no extra spaces. There's no limit on wrong ones.
- Years are whole years, on the day of the question in UTC. One from 29 February is complete on 1 March, and someone who hasn't started has 0.
- One employee may hold many calls at once. A flood of connections is for the operator's network to stop.
- Callers and advisers are each served in the order that they began to wait. Once signed in, nobody is dropped for being silent. An adviser who reads nothing for a minute while her connection is full is dropped, but a caller isn't.
- The other person sees the same `ENDED` for a hang-up as for a lost connection, and a call can't be resumed.
- `SAY` is refused with `backlog` while 64 messages are waiting to be sent to the other person, and with `bad-text` if it has a tab, another control character or a mark that changes the direction of text.
- While a question is open, it and the adviser's messages count as waiting until the caller speaks or answers, even if she has read them. A refused command does neither. Otherwise `backlog` would measure her preview, or show a wrong code.
