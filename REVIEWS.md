# Reviews

## 2027-01-08, at 720489a: one bug

### Bug: one straggler gets another club's good results thrown out, and moves or freezes a number
Register `laser` at 1000, `solo` at 1100, and clubs A, B and C. Each race has one Laser, which takes 3000 s, and one Solo. Draft with `{"reference":"laser"}`. Then C sends its only race, with a Solo at 6000 s, and the committee drafts again and publishes.

| The Solo's times | Before C's race | After it |
|-|-|-|
| A: five of 3090 s and five of 3270. B: ten of 3420 | 1099, from 20 races, with no stragglers | **1115**, from 15 races. Five of A's Lasers are now stragglers |
| A: ten of 3450 s. B: ten of 3810 | 1122, `limited`, from 20 races, with no stragglers | **1100**, `too_little_evidence`. All ten of A's Lasers are now stragglers |

**The right answer** is the earlier one, with one more straggler. The draft itself leaves C's Solo out, and uses no race of C's. Rule 5 says that one straggler neither drags a number along nor gets other clubs' good results thrown out. Its only exception is a thin link, and this one has 20 races. The second row also breaks rule 6, since both clubs find 1100 too low.

- The first row gives 1115 too if A and B have five boats of each kind in every race, and C has five Lasers.
- In the second, if C's race has a Laser at 6000 s and a Solo at 3600, it's B's ten Solos that go.
- Ordinary scatter is enough. I drew 200 seasons of ten races each at A and B, with Solos around 3300 s at both and a standard deviation of 4%. C's straggler cost the Solo races in 24, and changed its number in 31, by up to 15. With the clubs 6% apart, it did each in 156, by up to 26.

README.md warns that a third club decides between two that disagree, and that races with no agreed link can be thrown out. I still count this as a bug, since rule 5 makes no such exception, and C has no result that counts.

### What I tried
All on the built server, where the last review hadn't looked. Only the bug above came of it.
- **Earlier releases' data:** saved by builds of 707e833, f593c1c, b3d8ecc and afbc1f8, after a stop and after a kill. That included unreadable reasons, an email address as a name and a correction in the year 10000. It all opened with the same replies, old drafts were published, and old corrections were withdrawn.
- **Seasons with scatter:** 1,720 with mixed laps, non-finishers and far wrong numbers. The order of sending changed no entry or row, and excluding results was the same as never sending them. Then 4,700 in which the clubs agree, with scatter of 1% or less, each with 20 lone stragglers in turn. None cost a boat a finish.
- **Races and previews:** paging, another club's cursor or race id, and odd names, times and JSON. A preview of 100 races of 500 boats matched my own sums for times and places.
- **Accounts:** appointing odd names, joining under the name of a secretary who had left, an `ADMIN_NAME` that a member already had, and a logout followed by a kill.
- **Size:** a draft from 100,000 races of 100 kinds, among 2,000 kinds and 2,000 clubs, took 78 s, and every estimate was within 1 of the truth. One from 130,000 took 106 s. A kill or a stop during a draft left the earlier one whole.

I didn't try the turn of a year, a clock that's set back, or a full disk.

### For the owner to decide
1. **An admin can't be removed.** A second admin, added by `ADMIN_NAME`, gets 403 `outranked` for `DELETE /committee/admin`. As nobody can change a password, a former admin keeps every right until that account deletes itself.
2. **An old override undoes a newer correction.** Override the Solo to 1110 in 2028's draft, and then correct it to 1200. Publishing gets 409 `stale_draft`. The new draft keeps the override, and is published with no warning, so the Solo drops to 1110 on 1 January.
3. **The quotas allow more races than a draft can use.** With 200,000 races of 100 kinds, 2% of what the clubs may hold, drafting gets 500 for its memory limit. Nothing is lost. At 130,000, a draft for a year that's already published works for 102 s before its 409.

## 2027-01-08, at 35ee650: no bug found

### What I tried
All on the built server:
- **Withdrawals:** against scheduled corrections, waiting lists, the reference and a boat with no published number. Twelve at once, one `Idempotency-Key` six times at once and after a restart, odd reasons and odd times. Callers who were strangers, secretaries and dismissed members.
- **Storage:** 15 kills while four callers corrected and withdrew, after each of which both lists and `/handicaps` agreed. A journal cut in half, and a second server on the same data, both refuse to start.
- **Estimates:** 600 seasons built from known numbers with no scatter, each with stragglers, a lying third club and an exclusion. Every estimate was right. Then 11,000 sparse seasons, each with ten lone stragglers in turn. A straggler only swayed a moving boat's estimate, or cost another club a result, when it was on a thin link (5 below).
- **Size:** 2,000 each of kinds, overrides, exclusions, corrections and withdrawals, with reasons near the longest. A draft from 30,000 races of 100 kinds took 39 s, and other calls took under 50 ms meanwhile.

I didn't try data that an earlier release saved, or a draft from 100,000 races. A few tries at the gap for "a boat's races off its chain" didn't freeze a boat.

### For the owner to decide
README.md or NOTES.md allows each of these, but each could hurt someone. The Laser is the reference at 1000, and the Solo is listed at 1100, unless it says otherwise.

**A later list outlasts a withdrawal.** In 1 to 3 the reply is a plain 200, with no warning.
1. **The mistaken number stays.** Correct the Solo to 1200, publish 2028's list from that, and withdraw once that list is in force. The Solo keeps 1200, and 2028's list shows no correction or reason. (I saw this in an existing test, as it needs a later clock.) Before then the withdrawal gets 409, so the committee corrects the boat to 1100. If it then tries the withdrawal again, that withdraws the *good* correction, and the Solo has 1200 again.
2. **A boat moves against its evidence.** Two clubs have five races each in which the Solo sails to 1090. Correct it to 1140, publish 2028's list (1140 to 1118), and withdraw. On 1 January it rises from 1100 to 1118, with an estimate of 1090 and no reason. A mistake in the reference spreads too. With Solos sailing to 1100, correct the Laser to 1200, draft, override the Laser to 1000, publish and withdraw. The Solo goes to 1122.
3. **A scheduled number doesn't come back.** Correct the Solo to 1150 from 1 March 2028, then to 1100 at once. Publish 2028's list, and withdraw. 2027's list shows the 1150 as standing, and what replaced it as withdrawn, but the Solo has 1100 on 2 March 2028.

**One race can move numbers by the whole yearly limit, or nearly.**

4. **A second club's one slow boat.** Club A has 30 races with the Solo at 1100 against the Laser. C and D have ten each with the Topper at its own 1300 against the Solo. Both numbers are kept. B sends one race with a Solo 9% slow against the Laser. The Solo goes to 1122 and the Topper to 1326.
5. **A straggler on a thin link moves a boat that wasn't in its race.** Rule 5 reads as if it couldn't. Every boat takes 3000 s and is listed at 1000, but the Comet is listed at 1300. Club B races `byte`–`laser` 3 times, `byte`–`ok` 2, `comet`–`ok` 10, `aero`–`topper` 6, `aero`–`ok` 1 and `laser`–`comet` 1. A races `byte`–`ok` 1 and `comet`–`topper` 10. Every estimate is 1000. A then sends one race with a Comet at 4500 s and a Laser at 3000. The Topper's estimate becomes 1288, and it moves to 1020.
6. **A third club decides between two.** A and B have 20 races each, with the Solo at 1080 and 1120. One race from C, at 1150, takes it from 1100 to 1120.
7. **A copied race.** A and B have ten races each with the Solo at 1070 and 1130, and ten each with the Topper at 1300. A has one more, with the Solo at 1170 against the Topper. When C copies that one, the Solo goes from 1100 to 1122.

**The rest.**

8. **A secretary can undo the exclusion of a race.** Exclude C's race in 6. C's secretary withdraws it and sends it again, and the next draft has 1120. The list still shows the exclusion, with `results` 0. If the race is withdrawn after drafting, 1120 is still published.
9. **Two lists can come a second apart.** With 2027's starting at 23:59:59 on 31 December, the Solo goes from 1100 to 1144 by midnight, with no reason.
10. **A club that disagrees lessens caution.** With a caution of 4, two clubs at 1140 move the Solo to 1114. One race at 1100 from a third makes that 1118.
11. **An author can't be named once they leave.** After a committee member deletes their account, no route says whose id is on their corrections.
12. **A club can work out another's counts.** Where two clubs race a kind, the list's 19 races less my 7 gives their 12.
13. **A read straight after a correction can miss it.** One made "at once" starts in the next millisecond, and `/handicaps` gave the old number in 50 of 100 tries on loopback.

### What's called proved
In a scratch copy, these seven slips together left all 107 claims proved:
- A withdrawal takes effect a year late.
- The check on waiting lists counts only the reference as kept.
- `/handicaps` gives a boat's latest number, whatever `at` is.
- A race's reply gives every boat the first one's score.
- An override saves another number than the one that was sent.
- Votes skip the cap on a club's races.
- `counted_races` skips that cap too.
