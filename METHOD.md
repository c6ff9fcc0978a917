# The method in full

This page has every step from the races that count to each boat's evidence. [README.md](README.md) says which races count, what its words mean, and how a number then follows from its estimate. src/method.tests is a plain version of these steps, so change the two together.

The plain stragglers go first. A rough fit to what's left then finds the other stragglers, and the fit itself gives the estimates. The rough fit is told after the fit, since it's nearly the same.

## Terms
Work with the natural logarithms of lap times and of handicaps, so that a corrected time is a time minus a handicap. Leave out races of one kind. These terms are used below:
- Under the **cap**, the busiest club counts for no more races than the next busiest, and a club that's alone counts for one. Those are the **counted races**.
- The **middle two** of an odd number of values are the same one. The **median** is halfway between them, and the **faster middle** is the lower.
- The **steady mean** of some values is their mean, once each is pulled in to within their **reach** of the median. The reach is four times their median distance from the median.
- The **range** of n values is their steady mean, give or take their reach ÷ 2√n, but no further than the values go.
- The **core** of some values is what's left once the furthest from their median has been dropped, again and again, until all are within ln 1.1 of it or no more than two are left. If the lowest and the highest tie, both go.
- Their **usual** value is the median of their core. They have none if the core has under two values, or just two that are more than ln 1.1 apart.
- One kind's **lag** behind another, in a race that had both, is its time minus the other's, with no handicaps.
- Of two kinds, or two pairs of kinds, the **better raced** is raced at more clubs, counting up to three. Ties go to more counted races, then to more races, and then to the order of their codes.

## Plain stragglers
**Plain stragglers** go first, along with any race that's then of one kind. Here a kind's time in a race is the usual value of its boats' times, or else the lowest of their core.
1. For each pair of kinds, each club votes for the usual value of its lags, once for each lag in their core. If it has none, each of those lags votes as if it were a club with one race. The cap applies.
2. A kind's **leeway** against another is the highest usual value of its lags behind it, of any club's or of the votes'. It's **agreed** if the votes have one.
3. Take the boats in a race against whose kinds a boat has an agreed leeway, or if there are none, any leeway. Add the leeway to the time of each. If there are any, put the times of all the boats of its own kind with those. It's a plain straggler if it's more than ln 1.1 behind their faster middle.
4. Take those out of the race, and repeat step 3 until it finds none.

## The fit
**The fit** starts from the present numbers. A kind's time in a race is the median of its boats' times.
1. Put each kind in a group of its own. Go through the pairs of kinds that have met, the best raced first. If a pair's kinds are in different groups, add to the smaller group's handicaps its *gap* to the larger, and join the two. If they're of one size, the pair's later code is in the "smaller".
2. Go through those joins again, in order. Add to each smaller group's handicaps its gap to all other kinds. Where the two were of one size, do that for the "larger" first.
3. Hold each kind to its chains of *tethers* from the reference, if it has any.
   - Its **tightest chain** has the least total slack. Working outward from the reference, take the last tether of each kind's. Add its lag to the handicap of the kind that it comes from, and pull this kind's in to within its slack of that.
   - Then take its **best raced chain**, which has only firm tethers, and the least total of 1 ÷ backing². Add all its lags to the reference's handicap, and pull the kind's in to within their total slack of that.

   To choose a chain, round each tether's part of the total to the nearest millionth, but not to zero. In a tie, it's the one whose last tether comes from the earliest code, after that kind's own chain.
4. Hold each kind to its races with the reference, if two or more clubs sailed those and they're more than half of its counted races, taking no more from a club than count for the kind. Take the votes on its gap to the reference alone, and pull them in to within their reach. If they're all on one side of zero, add the nearest to its handicap.

   If three or more clubs sailed those races, take their votes again. Each club has the range of its races' gaps. If the second lowest start of a range is above zero, or the second highest end is below zero, add that to the handicap too.
5. A boat's estimate is the reference's number × e^(its handicap − the reference's), to the nearest whole number. A half rounds up.

**The gap** from one side to another comes from every race that had both.
1. In each race, take a side's best raced kind, and up to nine of the next best. Stop at one that has fewer clubs (counting up to three) or under half as many counted races as the first. The side's time is the steady mean of their corrected times, or the first's if there are only two. The race's gap is one side's time minus the other's.
2. Each club votes for the steady mean of its races' gaps, once for each of those races that counts under the cap.
3. With one or two clubs, the gap is the median vote. With more, drop as many of the highest votes as the busiest club has, and as many of the lowest, and take the steady mean of the rest.

**A tether** leads from one kind to another if they've met at two or more clubs. It comes from the second's lags behind the first.
1. Each club votes for the steady mean of its lags, once for each of those races that counts under the cap. The tether's **lag** is the median vote.
2. Each club votes again, as often, for the distance from that lag to the further end of the range of its own. The **slack** is the higher of the middle two votes.
3. The clubs whose distance is at most the slack are its backers. Its **backing** is their races of the pair, capped as if no other club had any. It's **firm** if it has three or more backers, or if two clubs each have a pair of lags that are at least a third of the slack apart, or if it has no slack.
4. A kind's **scatter** is the slack of the best backed firm tether to it, or the largest of those that tie. With no firm tether, it's zero.
5. Last, loosen each tether that has only a few of the races of the kind that it leads to. Its **doubt** is 2 ÷ backing × the lesser of that kind's counted races ÷ backing and the number of tethers to that kind. If that's over 1, add to its slack (doubt² − 1) × the greater of its slack and that kind's scatter.

## The other stragglers
**The rough fit** comes before that fit, and is the same but for three things.
- It skips step 3.
- A kind's time is the faster middle of its boats', and a side's is the faster middle of up to ten of its best raced kinds, with no other stop.
- With one or two clubs, each offers the middle two of its races' gaps, or its only one. The gap is the median offer. But if there are just two offers, or the middle two are more than 2 × ln 1.1 apart, it's whichever of those is nearer to zero, or the lower in a tie.

**Any other straggler** is more than ln 1.1 behind the faster middle of its race's corrected times, by the rough fit, and isn't cleared by its witnesses. If two or more of the race's boats are of **settled** kinds, and their faster middle is later, that's used instead. The reference is settled, as is a kind that three clubs race. So is one that two clubs have raced against the reference, if after the rough fit both their votes on its gap to the reference alone are within ½ × ln 1.1 of zero.

**A boat's witnesses** come from its kind's lags behind each other kind that it has met at two or more clubs. A kind's time is as in the rough fit.
1. Take the middle two of each club's lags, as two values even if they're the same one, and find the median of them all. Each club votes for the point between its own two that's nearest to that, once for each of those races that counts under the cap.
2. If the middle two votes are at most ln 1.1 apart, the other kind is a witness, and the higher of them is the **allowance**.
3. If the boat's race has any boats of witness kinds, add the allowance to the time of each. Put the times of all the boats of its own kind with those. The boat is cleared if it's at most ln 1.1 behind their faster middle.

## The evidence
**The counts** in a boat's evidence are taken once the stragglers are out, along with any race that's then of one kind. `races`, `clubs` and `finishes` are what's left of its own, `counted_races` is its races under the cap, and `stragglers` is how many of its finishes were too slow. Its `chain` comes from the same races, and is the first that applies of `missing`, `one_club` and `thin`, as in README.md's table of findings, or else `several_clubs`. A link's races are counted at all clubs, with no cap.

**A club's row** has its part of those counts. For its `sailed_to`, take each of the club's races that's left of that kind, with kinds' times as the fit has them. From the boat's time subtract the median of the other kinds' corrected times, each by its whole-number estimate. Skip kinds with no estimate, and races with no other kind left. `sailed_to` is e to the median over those races, rounded as an estimate is. It's left out if there's no such race, or it's outside 100 to 9999.
