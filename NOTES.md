# Notes

## Rules that must always hold
1. My boat's handicap is a whole number, and never moves beyond the yearly limit without a published reason.
2. If my boat has too little evidence, or no chain to the reference that's free of thin links, it keeps its number, unless the committee publishes a reason.
3. When the clubs agree that my boat's number is wrong, even far wrong, it still moves, unless rule 2 keeps it.
4. No club can outvote the rest by sending in more races, or races with more kinds in them. If on every link of my boat's chain two clubs agree, and have more of its counted races than a third, the third can neither change the estimate nor get their results along that chain thrown out. With ordinary scatter, it can sway the estimate only as far as that scatter allows.
5. One straggler neither drags my boat's number along nor gets other clubs' good results thrown out, however many kinds were in its race, and even if those clubs don't quite agree. This doesn't cover one on a thin link, or a boat that's within 10% of what's usual at some club.
6. Excluded results have no effect on any estimate or count of evidence. If an exclusion kept a result out of a list's evidence, anyone can read why in that list, for good.
7. What's published is the draft that the committee reviewed, and it's never rewritten.
8. No new list overrides my boat with a number that was set before its latest correction or withdrawal.
9. Once my race has started, no correction, withdrawal or new list changes the numbers that it's scored by.
10. Withdrawing another boat's correction never changes my boat's number.
11. Anyone can read a withdrawn correction, and why it was withdrawn, on every list that showed it, for good.
12. Every new reason has something in it that I can read.
13. Only my club's secretaries and the committee can touch our results or see our rows.
14. Only the committee sets numbers. A dismissed admin can't set them or appoint anyone, unless they're appointed again.
15. No race takes a club past 500,000 results, whoever sends it.

## Other rules

### Races
- A race can't have one sail twice in a kind. Sails, and the names of races, are compared whatever their case or the spaces around them. To mend a race, withdraw it and send it again.
- Times are whole seconds, scaled to the most laps that a finisher sailed. Boats that tie share the better place.
- Until a boat has a published number, its races are scored by its starting number, and `/handicaps` leaves it out.

### Drafts
- Years are calendar years in UTC.
- The yearly limit is rounded down, and applies to each list, however soon it follows the last. It's measured from each boat's last published number, including corrections that aren't withdrawn.
- A draft is a snapshot: results sent or withdrawn later only count once it's made again. An exclusion that's lifted and added again is another one, so it makes the draft stale.
- A chain may pass through boats that have too little evidence themselves. Stragglers, boats that didn't finish and races of one kind make no chain.
- Rule 2's thin links don't stop a draft that was saved before there was such a rule.
- If two chains disagree, and clubs agree on every link of both, rule 4 holds for the better raced. Two clubs that sailed most of a boat's counted races against the reference itself come before a longer chain.
- Rule 4 doesn't cover a boat's races off its chain. If only one club races a boat against some kind, another can get those races thrown out, and a boat that needs them to reach `min_races` then keeps its number.
- Caution goes by the `clubs` in a boat's evidence, so a club with nothing but stragglers or excluded results doesn't count.
- An override is stale by the order of the changes, whatever the clock said, and even if the correction left the number alone. One that an earlier release saved goes by its time, and is stale in a tie.
- An exclusion of one race stands after that race is withdrawn, and covers nothing. An exclusion that's wrong in several ways gets its 400 before `duplicate_exclusion`, and that before `quota`.

### Lists, corrections and withdrawals
- A year may go without a list. Neither a list nor a correction needs notice, and both go by the server's clock.
- "At once" is the millisecond after the change. If the server's clock has been set back, such a number may only be in force once the clock has caught up with the last change or recorded race.
- Of the numbers that have taken effect for a boat, the last to be published applies, leaving out any that were withdrawn by then. So from its own start, a correction replaces any number that's still to come for that boat, even a waiting list's, though both stay on the record.
- `/handicaps` waits for any list, correction or withdrawal that's being saved.
- When a boat goes back from a correction that was in force, `/handicaps` gives that moment as `since`, and the withdrawal's `reason` if the number has none of its own.

### People and privacy
- The last admin may leave. The operator then starts the server with an `ADMIN_NAME` that hasn't been used. Nobody can change a password.
- A dismissed admin who's appointed again is an ordinary committee member.
- A member with no post gets 403 for a list's rows, even if there's no such list or boat. A secretary sees the rows of the clubs that they serve now, in any year's list.
- Rule 13 doesn't cover what can be worked out from a public list. An exclusion's `results` gives away how many finishes a club had, and where two clubs race a kind, each can subtract its own counts to get the other's.
- A repeat of an `Idempotency-Key` can get its first reply even after that secretary is dismissed.
- When someone leaves or is dismissed, the results that they sent still count, and those whom they appointed keep their posts.

### Quotas
- There may be 2,000 kinds, 2,000 clubs, 2,000 races for a club in a year, 500 boats of 100 kinds in a race, 1,000 laps and 366 days of elapsed time. Boats and clubs can't be renamed or removed.
- A list may have 2,000 corrections. A full list still takes one that replaces a scheduled one at once, until one that it took that way for that boat is withdrawn.
- A club's results count each boat in each race, finished or not. A club that's over its 500,000 can only withdraw races until it has room.
