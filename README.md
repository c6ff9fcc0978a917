# Sailing Handicap List

An HTTP service that drafts a sailing federation's yearly boat handicaps from club results, and publishes them with the evidence behind each change.

A handicap is a whole number from 100 to 9999. A boat's corrected time is its elapsed time × 1000 ÷ its number.

## Running it

    stet build
    ADMIN_NAME=admin ADMIN_PASSWORD='a long password' tmp/main

It listens on `HOST` and `PORT` (127.0.0.1:8080), and keeps its data in the folder `DATA` (data). `YEARLY_LIMIT_PERCENT` (2) is the limit for new drafts and lists.

This takes two clubs' results through to a published list. Solos sailed to 1150, so the limit takes them from 1100 to 1122.

```sh
TOKEN=$(curl -s 127.0.0.1:8080/login --json '{"name":"admin","password":"a long password"}' |
  sed 's/.*"token":"\([^"]*\)".*/\1/')
api() { curl -s -w '\n' -X "$1" "127.0.0.1:8080$2" -H "Authorization: Bearer $TOKEN" --json "$3"; }
YEAR=$(date -u +%Y)

api POST /boats '{"code":"laser","name":"Laser","starting_number":1000}'
api POST /boats '{"code":"solo","name":"Solo","starting_number":1100}'
for club in north south; do
  api POST /clubs '{"code":"'$club'","name":"A sailing club"}'
  api POST /clubs/$club/races '{"name":"Icicle","started_at":"'$YEAR'-01-01T00:00:00Z","results":[
    {"sail":"2041","boat":"laser","seconds":3000},{"sail":"512","boat":"solo","seconds":3450}]}'
done
api PUT /drafts/$YEAR '{"reference":"laser","min_races":2}'
api POST /drafts/$YEAR/publish '{"revision":1}'
curl 127.0.0.1:8080/handicaps
```

## Routes
Bodies are JSON, `?` marks what's optional, and times are RFC 3339. A refusal is `{"error": code, "message": …}`. A write that repeats an `Idempotency-Key` header isn't done twice. A `reason` needs a visible letter or digit, in any script. Numbers that take effect at once are in force when the reply comes.

| Who | Route | What it does |
|-|-|-|
| Anyone | `GET /handicaps?at=` | The published numbers for a race that starts then, or now |
| | `GET /lists`, `GET /lists/:year` | Published lists, with their evidence, exclusions, overrides and corrections |
| | `GET /boats`, `GET /clubs` | The registers |
| | `POST /join`, `POST /login` | `{name, password}` gets a bearer token. A new account has no rights, and its name can't have an @ |
| Signed in | `POST /logout`, `DELETE /me` | Ends the session, or the account |
| A club's secretaries, and the committee | `POST /clubs/:club/races` | `{name, started_at, results: [{sail, boat, seconds?, laps?}]}`. Leave out `seconds` for a boat that didn't finish. A club may hold 500,000 results over all years, and a race that would pass that gets 409 `quota` |
| | `GET /clubs/:club/races?from=&limit=` | A page of races. Pass its `next` as `from` |
| | `GET`, `DELETE /clubs/:club/races/:id` | Scores a race by the numbers at its start, or withdraws it |
| | `GET /lists/:year/evidence/:boat` | A listed boat's evidence, club by club. A secretary gets only their own clubs' rows |
| The committee | `POST /boats`, `POST /clubs` | `{code, name}`, and a boat's `starting_number` |
| | `PUT`, `DELETE /clubs/:club/secretaries/:name` | Appoints or dismisses a secretary |
| | `GET /clubs/:club/secretaries`, `GET /committee` | Who holds each post |
| | `POST /exclusions` | `{club, race?, boat?, reason}` sets results aside |
| | `GET /exclusions`, `DELETE /exclusions/:id` | Those that stand, oldest first, or lifts one |
| | `PUT /drafts/:year` | `{reference, seasons?, min_races?, caution?}` makes the draft, or makes it again |
| | `GET /drafts/:year` | The draft and its `revision` |
| | `GET /drafts/:year/evidence/:boat` | A boat's evidence, club by club |
| | `GET /drafts/:year/preview?club=&from=&limit=` | Past races as they finished, and as they would have |
| | `PUT`, `DELETE /drafts/:year/overrides/:boat` | Sets `{number, reason}`, or clears it |
| | `POST /drafts/:year/publish` | `{revision, takes_effect?}` publishes the revision that was reviewed |
| | `POST /corrections` | `{boat, number, reason, takes_effect?}` |
| | `POST /corrections/withdraw` | `{boat, reason}` withdraws that boat's last correction that isn't already withdrawn |
| An admin | `PUT`, `DELETE /committee/:name` | Appoints or dismisses a committee member |

### Replacing an admin
Start the server with a new `ADMIN_NAME` and `ADMIN_PASSWORD`. The admin whom `ADMIN_NAME` names at this start may dismiss any other, by `DELETE /committee/:name`. Anyone else who tries gets 403, as does an admin who names themselves.

The account loses its admin and committee rights at once, even where it's signed in. It keeps any secretary's post, and its published work stays. No restart gives those rights back, since `ADMIN_NAME` gives none to an account that already exists.

### Stale overrides
If a correction of a boat has been made or withdrawn since its override was set, publishing gets 409 `stale_override` until that override is set again or cleared. Making the draft again isn't enough, as that keeps its overrides. The message names the first such boat, in order of code. Any other refusal comes first.

### Withdrawing a correction
The reply is 200 with the correction, which now has `withdrawn: {reason, by, at}`. It stays like that on every list that showed it, and still counts toward their quotas. Asking again withdraws the one before.

- **From then on,** the boat has the numbers that it would have had without that correction, including any scheduled one that it replaced, and drafts start from those. A race that has already started keeps its numbers.
- **A list that was published after the correction keeps its entry.** While that list is still to take effect, the withdrawal gets 409 `list_relies_on_it`, unless the list overrides the boat. Correct the boat instead. Once that list has taken effect, the withdrawal is recorded and changes no number.
- An unknown boat or an unreadable reason gets 400, and a boat with nothing left to withdraw gets 409 `no_correction`.

## How a draft is made
1. **Races** count from the start of the calendar year `seasons` (3) before the list's, up to now, less any results that are excluded. Times are compared by the lap.
2. **Stragglers** are left out: boats more than 10% behind a race's middle finisher on corrected time. Plain stragglers go first, and have no say in anything else. They're that far behind even by the times that are usual at the club that favors them most. The rest are judged by a rough fit to what's left, so a kind with a bad number isn't mistaken for stragglers. One of those is still kept if it was on pace with the kinds that two or more clubs have measured it against.
3. **A club's races are capped.** The busiest club counts for no more races than the next busiest, and a club that's alone counts for one.
4. **A fit** to what's left gives each boat an estimate. A club has one vote for each of its counted races, however many kinds sailed in them, and a boat is held to what the clubs agree on along its chain. [METHOD.md](METHOD.md) has the details.
5. **The number** moves toward that estimate as far as caution and the yearly limit allow. That's an entry's `drafted`, and its `finding` says what happened. Of several reasons to keep a number, the first below is given. Its `number` is the same, unless it has an `override`.

| Finding | Number | Why |
|-|-|-|
| `estimated`, `limited` | Moved | It reached its estimate, or stopped at the limit |
| `cautious` | Moved | Caution stopped it short of both |
| `reference` | Kept | It sets the scale |
| `too_little_evidence` | Kept | It has fewer than `min_races` (10) races, once its busiest club is capped as above |
| `no_chain` | Kept | No chain of races connects it to the reference |
| `rests_on_one_club` | Kept | Taking away one club's results would break every chain |
| `thin_chain` | Kept | Every chain has a link whose two kinds have met in fewer than three races, or `min_races` if that's fewer |
| `off_the_scale` | Kept | Its estimate is outside 100 to 9999 |

A draft from 100,000 races of twelve kinds takes about 2 s. One from 100,000 races of 100 kinds, drawn at random from the limits of 2,000 kinds and 2,000 clubs, takes about 140 s in a server of 2.6 GB, and saves about 40 MB of rows. That's close to the 1 GiB that making a draft may use.

### Club by club
A boat's evidence comes as `{clubs: [{club, races, counted_races, finishes, stragglers, sailed_to?}]}`, in order of code. Each club with a used finish or a straggler of that kind has a row, and the rows add up to the entry's counts. `sailed_to` is the number that the kind sailed to at that club, against the other kinds' estimates, so it shows which clubs disagree.

Rows are part of a draft's snapshot, and then stay with its list. A member with no post gets 403. An unknown year or boat gets 404, as does a draft or list that was made before rows were kept.

### Exclusions
An exclusion sets results aside without deleting them. It covers a club's results, past and future, narrowed to one race's id, one kind, or both. The reply adds its `id`, `by` and `at`. It stands, for every year's draft, until it's lifted.

- A draft treats covered results as never sent, before stragglers, caps and chains. They're still scored, previewed and counted toward quotas. A race that's withdrawn and sent again is a new race.
- A draft and its list show `exclusions`: all that stood when the draft was made, oldest first. **So the club, race, boat and reason become public.** Each has `results`, the number of finishes that it covers in the draft's seasons, even if another covers them too.
- Publishing gets 409 `stale_draft` unless exactly those still stand.
- An unknown club or boat, or a race that isn't that club's, gets 400. A repeat of a standing club, race and boat gets 409 `duplicate_exclusion`, and one past 2,000 gets 409 `quota`.

### Caution
An estimate from two or three clubs can be further out than the number that it would replace. With a `caution` from 0 to 100, a number goes `clubs` ÷ (`clubs` + `caution`) of the way to its estimate, with the distance rounded up, and then the yearly limit applies. The default is 0, which goes all the way.

**We suggest a caution of 4.** A boat that two clubs race then goes a third of the way, and one that twenty race goes five sixths. Estimates don't change, so one more club, even one that disagrees, may take a number nearer to its estimate.

### Where one club or one straggler can still sway an estimate
If two clubs agree exactly on every link of a boat's chain, and nothing else scatters, a third can neither change its estimate nor get their results along that chain thrown out. Whether or not they agree, a plain straggler leaves the draft as if it had stayed ashore, with one more straggler. These cases are left:
- **Only two clubs race a kind,** or tie it to the rest of its chain. They meet halfway. If they're more than about 20% apart, or more than 10% where one has a single race, one club's results may go as stragglers. The boat then rests on the other, and keeps its number.
- **The other clubs disagree,** if only by ordinary scatter. A third club decides between two, even with one race, unless a plain straggler spoils that race. If the two are about 10% apart or more, the other's results may then go as stragglers.
- **A slow boat is within 10% of what's usual at some club,** so the times can't say that it was slow. It has a say in the rough fit, where it can decide between two clubs as above. Even if it's then left out, it can tip other results over the line, or back. So, rarely, can a plain straggler that's only just one.
- **Two clubs agree on every link, but with scatter.** A third can move the boat within its chain's slack. For well raced links that's a little more than chance would. It can be many times that for a link with only a few of a kind's races, which also gets slack from scatter in the kind's other races. A boat that mostly races the reference itself is held to those races too, so a third club never takes it past all that the other two saw.
- **Some link of every chain has no two clubs that agree** and have most of its counted races. A club that sways a kind then sways the boats that other clubs' races measure against it. Races that have no such link can be thrown out, which freezes a boat that needs them.
- **A second club bears it out** on another chain, even by one odd race that it copies. That's held in check by the boat's best raced chain and its scatter, but a boat with no firm tether has neither.
- **Two kinds have met in just one or two races,** and one had a slow boat. The times can't say which, so it's kept, or the present numbers decide. If those are far wrong, or single races form a loop, a good result may be left out in its place. **So a straggler on a thin link can move a boat that wasn't in its race,** as far as the yearly limit allows. That takes a boat that also has a chain with no thin link, or a `min_races` under three.
- **A slow boat isn't slow enough to be left out,** and its club has only one or two races on that link. That club's vote is then out, with the same effects as above.
- **Only one club races a kind.** The estimate is that club's alone, but the number is kept.

## What's proved
The proofs cover what's worked out and what's saved. They trust the server library's store and sign-in, and don't look back at what earlier releases saved. It's only tested that a route passes on the real caller, what they sent and the operator's limit, and that its reply shows what was worked out. **So what `/handicaps` replies is only tested.**

**Drafts**
- Each entry's finding is true of its evidence, as the table above words it. Its drafted number is kept in each "Kept" case, and is otherwise as near to the estimate as caution and the limit allow.
- So without an override, no number passes the draft's limit, and a boat with too little evidence, no chain or a thin one keeps its number. Gathering the evidence, which includes finding that a chain is thin, is only tested.
- Setting an override changes no other entry. Carrying overrides into a new revision changes no finding or drafted number. Neither changes the exclusions that the draft shows.
- Every change to a draft raises its revision, and no revision is used twice in a year.
- Exclusions take from a race just the results that they cover, and each counts every finish that it covers. That a draft applies the exclusions that it shows to every race is only tested.
- The cap takes races only from the busiest club. It leaves no club more than half of the counted races, unless that club counts for just one. That votes and counts use the cap, and what that does to an estimate, is only tested.

**Lists**
- A list is that year's saved draft, unchanged, at the revision that the request names. It's only published if each number without an override is within the present limit.
- A new list has an entry for each boat. It starts from that boat's last number that isn't withdrawn, and gives the boat the listed one.
- Every new list is checked for stale overrides, and refused if it has one. That the check finds just those is only tested.
- A new list shows every exclusion that stands, with its reason, and no other.
- A published list or correction is never edited or removed, except that a correction may gain `withdrawn`, once.
- A year's rows by club change only when its draft does, and never once its list is published.
- `GET /lists/:year` builds its reply with the saved list's start, entries, exclusions and reasons, and each of its corrections.

**Corrections and withdrawals**
- A correction has the boat, number and reason that were asked for, and the start if one was given. The boat gets that number. The correction is on the list that's in force at its start, and on each later one that's already published.
- A withdrawal takes away only its boat's last standing correction, and changes no other boat's numbers or corrections. It's shown, with its reason, on every list that showed the correction.
- Once a withdrawal takes effect, the boat has the numbers that the lists and its other corrections give it. A list that's already in force keeps its entry, so the mistake can live on there. That a withdrawal takes effect at once is only tested.
- No correction ends while a number that a later list drafted for its boat is still to take effect.
- Every withdrawal is also checked, and refused if a waiting list would then move a number that it's meant to keep. That the check finds every such list is only tested.

**A boat's numbers**
- Each new number that a boat gets is in a published list, or a correction to one, with the same start, and the same reason if it has one.
- A boat's number only moves past the limit if the new number has a reason, or the old one is a correction that's withdrawn with a reason. The limit is the one that the list was drafted under. This rule is checked each time a number is added or withdrawn.
- The number that applied to a boat at a moment that's past, by the server's clock, never changes.
- A race is scored by the numbers that applied at its start. Each finisher's corrected time is right to the nearest second, for the most laps that any finisher sailed.
- Each new override, correction, withdrawal or exclusion has a reason that passed the check for a visible letter or digit.

**Who may do what**
- Only the committee alters boats, clubs, exclusions, drafts, rows, lists and corrections, or chooses secretaries. Who may join the committee, who may dismiss an admin, and that a dismissal ends their rights, is only tested.
- Only a club's secretaries and the committee change its results.
- No race is saved that leaves its club with over 500,000 results. That one which fits is accepted, and that each boat counts as one, is only tested.
- Someone who isn't on the committee is given a list's rows only once it's published, and only for clubs whose secretary they are. That they get all of their own is only tested.
- When they fetch one race, the reply or refusal doesn't depend on other clubs' races. That says nothing of how long it takes.

**Only tested:**
- That estimates, counts, stragglers, chains and rows by club follow METHOD.md, with and without exclusions, and that the rows add up to the counts. src/method.tests is a plain version of it, which is compared on generated seasons with scatter.
- On generated fleets, with and without scatter: that one club can't outvote two that agree on a boat against the reference, or cost it any of their races, that one straggler moves nothing, and that a far wrong number still moves. Without scatter: that more kinds give a club no more say against one other. The exceptions are under "Where one club or one straggler can still sway an estimate".
- On generated seasons whose clubs are up to 12% apart, with up to 4% scatter: that a boat that's 40% slow or more changes nothing but its kind's count of stragglers.
- On generated chains of two to seven links: that one club can't move a boat against two that agree on each link, or cost it their races, and that with scatter and four or more races from each club, the estimate stays within that scatter. On generated seasons, that no number moves on thin links alone.
- That the check of a reason picks out the characters that a person can read.
- That estimates are close to the truth in simulated seasons.
- That valid requests are accepted, and that `/handicaps` agrees with the lists after generated runs of the committee's work.
- That a withdrawal is refused only when it has to be, and makes no room on a full list. Also the `since` and `reason` of a number that a boat goes back to.
- That numbers fetched while a list, a correction or a withdrawal is being saved still stand afterward, and that those which take effect at once are in force by the reply.
- Who may read what, and that no other route gives away a club's races, its rows or a draft.
- Places and previews, and surviving crashes and disk faults.
