# Notes

## Open questions
- **Should a kind that only two clubs race be used to measure others?** Taken as yes, since the rules for chains stay. So either club can sway a boat further down that chain, as README.md says under "Where one club can still sway an estimate". That breaks rule 4: two clubs agreed on every link, and a third moved the estimate by 8%. Not using such kinds would stop a federation of two clubs from estimating anything that doesn't race the reference.
- **Should just two races be enough to link two kinds?** Taken as yes, for the same reason. But if one of the two had a straggler, nothing can tell which, so the present numbers decide. Where those are far wrong too, rule 5 can fail, as it can in a loop of single races. The alternative is a least number of races for each link.
- **Should a club's stored results have a total limit?** Taken as no, since the committee appoints secretaries. The quotas allow one about 10 GB. In a server of 1 GB, 6,700 of the largest races, sent in 14 s, stopped every club from sending results. A limit needs the size of the largest real club.
- **Is the yearly limit for each list, or for any twelve months?** Taken as each list. So lists that take effect on 31 December and 1 January can move a boat by twice the limit overnight.
- **May the last admin leave?** Taken as yes. The operator then starts the server with an `ADMIN_NAME` that hasn't been used. Nobody can change a password either, short of leaving and joining again.
- **Should new numbers need notice?** Taken as no. So rule 3 trusts the server's clock: if that's set back, a correction can reach a race that has started but is later than any yet sent in. A day's notice would cover that.

## Rules that must always hold
1. My boat's handicap is a whole number, and never moves beyond the yearly limit without a published reason.
2. If my boat has too little evidence, or no chain of races to the reference boat, it keeps its number, unless the committee publishes a reason.
3. Once my race has started, no correction or new list changes the numbers that it's scored by.
4. No club can outvote the rest by sending in more races. A club gets no more say in my boat's number because more kinds sail in its races, and can't outvote two other clubs that agree and have more counted races between them.
5. One straggler neither drags my boat's number along nor gets other clubs' good results thrown out, however many kinds were in its race.
6. When the clubs agree that my boat's number is wrong, even far wrong, it still moves.
7. What's published is the draft that the committee reviewed, and it's never rewritten.
8. Only my club's secretaries and the committee can touch our results, and only the committee sets numbers.

## Other rules
- The yearly limit is 2% of a boat's number, rounded down. The operator can set another, and the committee can't.
- The committee may move a boat that has too little evidence or no chain, by an override or a correction, whose reason is published.
- A correction made while next year's list is waiting to take effect amends both lists.
- Years are calendar years in UTC. A draft is for this year or the next. Lists are published once each, in order, and a year may be skipped.
- A list takes effect within its own year, by default on 1 January, or at once if that has passed. A correction takes effect at once by default. Neither can be backdated.
- Of the numbers that have taken effect for a boat, the last to be published applies. So from its own start, a correction replaces any number that's still to come for that boat, though both stay on the record.
- A list can't take effect until every scheduled correction has. Its limit is measured from each boat's last published number, corrections included.
- A list's entries stay as they were published, with its corrections beside them. `/handicaps` gives the two combined, and waits for any that are being saved.
- Until a boat has a published number, its races are scored by its starting number, and `/handicaps` leaves it out.
- A draft is a snapshot: results sent or withdrawn later only count once it's made again, which keeps its overrides. It has to be made again before publishing if a boat was added, a number has changed or the limit was lowered.
- Of two drafts that are being made for one year at once, the second to finish is refused as `overtaken`, and can be asked for again.
- A chain may pass through boats that have too little evidence themselves. Stragglers, boats that didn't finish and races of one kind make no chain.
- A race is sent after it has started, in 1970 or later. A club can't have two with the same name and start, or one sail twice in a kind, whatever their case or the spaces around them. To mend a race, withdraw it and send it again.
- Times are whole seconds, scaled to the most laps that a finisher sailed. Boats that tie share the better place.
- Boats and clubs can't be renamed or removed. A club's results stay when its secretary leaves.
- Overrides and corrections are published with their author's id. Only the committee can see whose that is.
- A saved reason stays as it is, even if it can't be read, and so does its override when the draft is made again or published.
- A repeat of an `Idempotency-Key` can get its first reply even after that secretary is dismissed.
- Quotas: 2,000 kinds, 2,000 clubs, 2,000 races for a club in a year, 500 boats of 100 kinds in a race, 1,000 laps, 366 days of elapsed time, and 2,000 corrections to a list. A full list still takes a correction that replaces a scheduled one at once.
