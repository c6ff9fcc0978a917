# Notes

## Open questions
- **How large is the yearly limit?** The spec doesn't say. It's 2% of a boat's number, rounded down. The operator can set another, and the committee can't, or it could widen the limit to avoid giving a reason.
- **May the committee move a boat that has too little evidence?** Taken as yes. The service never moves one, but an override or a correction can, and its reason is published.
- **What if a correction comes after next year's list is published, and before that list takes effect?** It amends both lists. Otherwise the number would jump back with no reason given.

## Rules that must always hold
1. My boat's handicap is a whole number, and never moves beyond the yearly limit without a published reason.
2. If my boat has too little evidence, or no chain of races to the reference boat, it keeps its number, unless the committee publishes a reason.
3. Once my race has started, no correction or new list changes the numbers that it's scored by.
4. No club can outvote the rest by sending in more races, and no straggler drags my boat's number along.
5. What's published is the draft that the committee reviewed, and it's never rewritten.
6. Only my club's secretaries and the committee can touch our results, and only the committee sets numbers.
