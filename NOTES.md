# Notes

## Open questions
- **Must the promise hold against an adviser who reasons from how wide an answer is?** If Leeds has 50 people and York has 2, and only York's are widened to "North", then "North" fits 52 people but means York. We assume that it must, and that the adviser has the staff list. So an answer is sometimes wider than the caller alone would need: here, Leeds says "North" too.
- **Who chooses the promised number?** The operator does, for all calls, and each caller is told it as she signs in.
- **Do advisers count toward a crowd?** They do if they're on the staff list, since the spec counts employees. An adviser can rule herself out, so an operator should allow for that in the promise.
- **May one employee hold many calls at once?** Yes, though she could fill the queue that way. A limit for each person would let whoever issued her token find out that she's on a call, by running into it.

## Rules that must always hold
1. Everything that I've released in a call, taken together, fits at least the promised number of employees.
2. Every fact that's released about me is true.
3. Nothing is released until I've seen it, with the size of the crowd that it leaves, and approved it.
4. An answer's width doesn't give me away: everyone in my crowd would have been offered the same one.
5. Nothing that the relay tells an adviser or writes down says who I am, or ties one of my calls to another.
6. What's said in my call reaches only the other person in it, and can't pass for a verified fact.
