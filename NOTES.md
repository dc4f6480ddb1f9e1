# Notes

## Rules that must always hold
1. Everything that I've released in a call, taken together, fits at least the promised number of employees, however checks and other questions are mixed.
2. Every fact that's released about me is true. So if my cell is blank, my adviser is never told that I have a value there.
3. Nothing about me is released unless I send back the code that came with that very preview, which shows the fact and the size of the crowd that it leaves.
4. The way that my crowd is divided doesn't give me away, even to an adviser who has the staff list. An answer's width, where a check's boundary falls, whether it's withheld, and which side the blanks share, are the same whichever of us is calling. Approving a side takes from my crowd only those across the boundary, and the blanks unless they share my side. Approving `unknown` takes only those who have a value.
5. Nothing that the relay tells an adviser or writes down says who I am, or ties one of my calls to another.
6. What's said in my call reaches only the other person in it, and can't pass for a verified fact on a client that marks where lines begin. No speech reaches anyone with `FACT` or `PREVIEW` in it, unless a capital from A to Z follows directly.
7. Until I approve a preview, my adviser learns nothing from it about me or my crowd, whether I decline it or leave it open. She learns nothing from my codes, right or wrong.
8. No preview shows a value unless at least the promised number in my crowd have one on that topic.

The owner accepts the limits to rules 5 and 7 that README.md gives in "What it can't hide", including the timing that remains.

## Other rules
- The relay doesn't start unless every employee has a token, and every caller's token is an employee's. Someone who can't call would hide nobody.
- Nor does it start with fewer employees than the promise, a repeated id, a name that's also a group (`North` beside `North/York`), or a token that's both a caller's and an adviser's.
- When a file or an option stops it from starting, it exits with 2.
- A topic's name is made of lower-case letters, digits, `-` and `_`.
- A cell that's just a pair of quotes is blank too.
- A question always gets a preview. If nothing narrower is safe, the answer to an `ASK` covers the whole crowd that remains, or is `withheld` under rule 8.
- `APPROVE`'s refusals come in this order: `no-such-topic`, `no-call`, `not-asked`, `wrong-code`. `DECLINE` has the first three, in that order.
- A `CHECK` with nothing after the space that follows its topic has no value, so it's `bad-command`, whatever the topic.
- A check's number is read as a number column's cell is, even for years. So `+04` is answered as `4`, and `CHECK service -1` is accepted.
- Years are whole years, on the day of the question in UTC. One from 29 February is complete on 1 March, and someone who hasn't started has 0.
- One employee may hold many calls at once. A flood of connections is for the operator's network to stop.
- Callers and advisers are each served in the order that they began to wait. Once signed in, nobody is dropped for being silent. An adviser who reads nothing for a minute while her connection is full is dropped, but a caller isn't.
- The other person sees the same `ENDED` for a hang-up as for a lost connection, and a call can't be resumed.
- `SAY` is refused with `backlog` while 64 messages are waiting to be sent to the other person, and with `bad-text` if it has a tab, another control character or a mark that changes the direction of text.
- While a question is open, it and the adviser's messages count as waiting until the caller speaks or answers, even if she has read them. A refused command does neither. Otherwise `backlog` would measure her preview, or show a wrong code.
