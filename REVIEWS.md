# Reviews

## 2027-01-08, at 35ee650: no bug found

### What I tried
All on the built server:
- **Withdrawals:** against scheduled corrections, waiting lists, the reference and a boat with no published number. Twelve at once, one `Idempotency-Key` six times at once and after a restart, odd reasons and odd times. Callers who were strangers, secretaries and dismissed members.
- **Storage:** 15 kills while four callers corrected and withdrew, after each of which both lists and `/handicaps` agreed. A journal cut in half, and a second server on the same data, both refuse to start.
- **Estimates:** 600 seasons built from known numbers with no scatter, each with stragglers, a lying third club and an exclusion. Every estimate was right. Then 11,000 sparse seasons, each with ten lone stragglers in turn. A straggler only swayed a moving boat's estimate, or cost another club a result, when it was on a thin link (5 below).
- **Size:** 2,000 each of kinds, overrides, exclusions, corrections and withdrawals, with reasons near the longest. A draft from 30,000 races of 100 kinds took 39 s, and other calls took under 50 ms meanwhile.

I didn't try data that an earlier release saved, or a draft from 100,000 races. A few tries at the gap for "a boat's races off its chain" didn't freeze a boat.

### For the owner to decide
README.md or NOTES.md allows each of these, but each could hurt someone. The Laser is the reference at 1000, and the Solo is listed at 1100, unless it says otherwise.

**A later list outlasts a withdrawal.** In 1 to 3 the reply is a plain 200, with no warning.
1. **The mistaken number stays.** Correct the Solo to 1200, publish 2028's list from that, and withdraw once that list is in force. The Solo keeps 1200, and 2028's list shows no correction or reason. (I saw this in an existing test, as it needs a later clock.) Before then the withdrawal gets 409, so the committee corrects the boat to 1100. If it then tries the withdrawal again, that withdraws the *good* correction, and the Solo has 1200 again.
2. **A boat moves against its evidence.** Two clubs have five races each in which the Solo sails to 1090. Correct it to 1140, publish 2028's list (1140 to 1118), and withdraw. On 1 January it rises from 1100 to 1118, with an estimate of 1090 and no reason. A mistake in the reference spreads too. With Solos sailing to 1100, correct the Laser to 1200, draft, override the Laser to 1000, publish and withdraw. The Solo goes to 1122.
3. **A scheduled number doesn't come back.** Correct the Solo to 1150 from 1 March 2028, then to 1100 at once. Publish 2028's list, and withdraw. 2027's list shows the 1150 as standing, and what replaced it as withdrawn, but the Solo has 1100 on 2 March 2028.

**One race can move numbers by the whole yearly limit, or nearly.**

4. **A second club's one slow boat.** Club A has 30 races with the Solo at 1100 against the Laser. C and D have ten each with the Topper at its own 1300 against the Solo. Both numbers are kept. B sends one race with a Solo 9% slow against the Laser. The Solo goes to 1122 and the Topper to 1326.
5. **A straggler on a thin link moves a boat that wasn't in its race.** Rule 5 reads as if it couldn't. Every boat takes 3000 s and is listed at 1000, but the Comet is listed at 1300. Club B races `byte`–`laser` 3 times, `byte`–`ok` 2, `comet`–`ok` 10, `aero`–`topper` 6, `aero`–`ok` 1 and `laser`–`comet` 1. A races `byte`–`ok` 1 and `comet`–`topper` 10. Every estimate is 1000. A then sends one race with a Comet at 4500 s and a Laser at 3000. The Topper's estimate becomes 1288, and it moves to 1020.
6. **A third club decides between two.** A and B have 20 races each, with the Solo at 1080 and 1120. One race from C, at 1150, takes it from 1100 to 1120.
7. **A copied race.** A and B have ten races each with the Solo at 1070 and 1130, and ten each with the Topper at 1300. A has one more, with the Solo at 1170 against the Topper. When C copies that one, the Solo goes from 1100 to 1122.

**The rest.**

8. **A secretary can undo the exclusion of a race.** Exclude C's race in 6. C's secretary withdraws it and sends it again, and the next draft has 1120. The list still shows the exclusion, with `results` 0. If the race is withdrawn after drafting, 1120 is still published.
9. **Two lists can come a second apart.** With 2027's starting at 23:59:59 on 31 December, the Solo goes from 1100 to 1144 by midnight, with no reason.
10. **A club that disagrees lessens caution.** With a caution of 4, two clubs at 1140 move the Solo to 1114. One race at 1100 from a third makes that 1118.
11. **An author can't be named once they leave.** After a committee member deletes their account, no route says whose id is on their corrections.
12. **A club can work out another's counts.** Where two clubs race a kind, the list's 19 races less my 7 gives their 12.
13. **A read straight after a correction can miss it.** One made "at once" starts in the next millisecond, and `/handicaps` gave the old number in 50 of 100 tries on loopback.

### What's called proved
In a scratch copy, these seven slips together left all 107 claims proved:
- A withdrawal takes effect a year late.
- The check on waiting lists counts only the reference as kept.
- `/handicaps` gives a boat's latest number, whatever `at` is.
- A race's reply gives every boat the first one's score.
- An override saves another number than the one that was sent.
- Votes skip the cap on a club's races.
- `counted_races` skips that cap too.
