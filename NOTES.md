# Notes

## Open questions
- **Is a boat a straggler under rule 5 if it's within 10% of what's usual at some club?** The times can't tell that from one more club that sides with that one, so I took it that it isn't. It can still decide between two clubs, or tip a result that's near the line. README.md gives the limit.

## Rules that must always hold
1. My boat's handicap is a whole number, and never moves beyond the yearly limit without a published reason.
2. If my boat has too little evidence, or no chain of races to the reference boat, it keeps its number, unless the committee publishes a reason.
3. Once my race has started, no correction, withdrawal or new list changes the numbers that it's scored by.
4. No club can outvote the rest by sending in more races. A club gets no more say in my boat's number because more kinds sail in its races, and can't outvote two other clubs that agree and have more counted races between them.
5. One straggler neither drags my boat's number along nor gets other clubs' good results thrown out, however many kinds were in its race, and even if those clubs don't quite agree, unless it's on a thin link.
6. When the clubs agree that my boat's number is wrong, even far wrong, it still moves, unless rule 10 keeps it.
7. What's published is the draft that the committee reviewed, and it's never rewritten.
8. Only my club's secretaries and the committee can touch our results, and only the committee sets numbers.
9. If on every link of my boat's chain two clubs agree, and have more of its counted races than a third, the third can neither change the estimate nor get their results along that chain thrown out. With ordinary scatter, it can sway the estimate only as far as that scatter allows.
10. If every chain from my boat to the reference has a thin link, it keeps its number, unless the committee publishes a reason.
11. Every new reason has something in it that I can read.
12. No race takes a club past 500,000 results, whoever sends it.
13. If an exclusion kept a result out of a list's evidence, anyone can read why in that list, for good.
14. Excluded results have no effect on any estimate or count of evidence.
15. Only my club's secretaries and the committee see our rows.
16. Anyone can read a withdrawn correction, and why it was withdrawn, on every list that showed it, for good.
17. Withdrawing another boat's correction never changes my boat's number.
18. A dismissed admin can't set numbers or appoint anyone, unless they're appointed again.
19. No new list overrides my boat with a number that was set before its latest correction or withdrawal.

## Other rules
- The yearly limit is 2% of a boat's number, rounded down, for each list, however soon it follows the last. The operator can set another, and the committee can't.
- The committee may move a boat that has too little evidence or no chain, by an override or a correction, whose reason is published.
- A correction made while next year's list is waiting to take effect amends both lists.
- Years are calendar years in UTC. A draft is for this year or the next. Lists are published once each, in order, and a year may be skipped.
- A list takes effect within its own year, by default on 1 January, or at once if that has passed. A correction takes effect at once by default. Neither can be backdated, by the server's clock, and neither needs notice.
- "At once" is the millisecond after the change, and the reply waits for it. If the server's clock has been set back, such a number may only be in force once the clock has caught up with the last change or recorded race.
- Of the numbers that have taken effect for a boat, the last to be published applies, leaving out any that were withdrawn by then. So from its own start, a correction replaces any number that's still to come for that boat, though both stay on the record.
- A list can't take effect until every scheduled correction has, or is withdrawn. Its limit is measured from each boat's last published number, including corrections that aren't withdrawn.
- A list's entries stay as they were published, with its corrections beside them. `/handicaps` gives the two combined, and waits for any that are being saved.
- When a boat goes back from a correction that was in force, `/handicaps` gives that moment as `since`, and the withdrawal's `reason` if the number has none of its own.
- Until a boat has a published number, its races are scored by its starting number, and `/handicaps` leaves it out.
- A draft is a snapshot: results sent or withdrawn later only count once it's made again, which keeps its overrides. It has to be made again before publishing if a boat was added, a number has changed, the limit was lowered or other exclusions stand. One that's lifted and added again is another exclusion.
- A draft that an earlier release saved can be published as it is, even with a move on a thin chain, so long as no exclusion stands and no override is stale. Its list has no rows by club.
- An override is stale by the order of the changes, whatever the clock said, and even if the correction left the number alone. One that an earlier release saved goes by its time, and is stale in a tie.
- Of two drafts that are being made for one year at once, the second to finish is refused as `overtaken`, and can be asked for again.
- A chain may pass through boats that have too little evidence themselves. Stragglers, boats that didn't finish and races of one kind make no chain.
- If two chains disagree, and clubs agree on every link of both, rule 9 holds for the better raced. Two clubs that sailed most of a boat's counted races against the reference itself come before a longer chain.
- Rule 9 doesn't cover a boat's races off its chain. If only one club races a boat against some kind, another can get those races thrown out, and a boat that needs them to reach `min_races` then keeps its number.
- Caution goes by the `clubs` in a boat's evidence, so a club with nothing but stragglers or excluded results doesn't count. Rules 4 and 9 are about the estimate: one more club, even one that disagrees, may take a cautious number nearer to it.
- An exclusion of one race stands after that race is withdrawn, and covers nothing. An exclusion that's wrong in several ways gets its 400 before `duplicate_exclusion`, and that before `quota`.
- Rule 15 doesn't cover what can be worked out from a public list. An exclusion's `results` gives away how many finishes a club had, and where two clubs race a kind, each can subtract its own counts to get the other's.
- A member with no post gets 403 for a list's rows, even if there's no such list or boat. A secretary sees the rows of the clubs that they serve now, in any year's list.
- A race is sent after it has started, in 1970 or later. A club can't have two with the same name and start, or one sail twice in a kind, whatever their case or the spaces around them. To mend a race, withdraw it and send it again.
- Times are whole seconds, scaled to the most laps that a finisher sailed. Boats that tie share the better place.
- Boats and clubs can't be renamed or removed. A club's results stay when its secretary leaves.
- The last admin may leave. The operator then starts the server with an `ADMIN_NAME` that hasn't been used. Nobody can change a password.
- A dismissed admin who's appointed again is an ordinary committee member. Those whom an admin appointed keep their posts when that admin goes.
- Overrides, corrections and exclusions are published with their author's id. Only the committee can see whose that is.
- A saved reason stays as it is, even if it can't be read, and so does its override when the draft is made again or published.
- A repeat of an `Idempotency-Key` can get its first reply even after that secretary is dismissed.
- A club's results count each boat in each race, finished or not. A club that's already over its total keeps its races, and can only withdraw them until it has room.
- Other quotas: 2,000 kinds, 2,000 clubs, 2,000 races for a club in a year, 500 boats of 100 kinds in a race, 1,000 laps, 366 days of elapsed time, and 2,000 corrections to a list. A full list still takes a correction that replaces a scheduled one at once, until one that it took that way for that boat is withdrawn.
