# Sailing Handicap List

This is an HTTP service that works out a sailing federation's yearly boat handicaps from its clubs' results, and publishes them with the evidence behind each change.

Different kinds of boat race together, so each kind has a **handicap**, which is a whole number from 100 to 9999. A boat's **corrected time** is its elapsed time × 1000 ÷ its number, and the lowest wins. A slower kind therefore has a higher number.

Club **secretaries** send in results. The federation's **committee** reviews the numbers and publishes them. An **admin** sits on the committee and appoints the rest of it, and the **operator** runs the server. Anyone can fetch what's published, without an account.

## How a year goes
1. **The committee registers** the kinds of boat and the clubs, and appoints each club's secretaries.
2. **Secretaries send in each race** once it's sailed.
3. **The committee asks for a draft,** which is a private proposal for the year's numbers. It names one kind as the **reference**, whose number stays fixed and sets the scale. The service estimates every other kind's number from the results, leaving out **stragglers**, which are boats more than 10% behind their race's middle finisher on corrected time. A kind needn't race the reference itself, so long as a **chain** connects them: if Toppers race Solos and Solos race Lasers, that's a chain of two **links**. Each number then moves toward its estimate, by no more than the **yearly limit** of 2%.
4. **The committee reviews the draft.** It can see each club's evidence, and preview how past races would have finished. It can set doubtful results aside by an **exclusion**, or choose a boat's number itself by an **override**. Each needs a reason, which is published. Every change gives the draft a new **revision** number.
5. **The committee publishes the revision that it reviewed,** which becomes that year's **list**. Unless another start is given, it takes effect on 1 January, or at once if that has passed. Until then it's **waiting**. A list is never rewritten.
6. **If a number proves wrong, the committee publishes a correction** with a reason. That takes effect at once, or can be **scheduled** for later, and isn't bound by the yearly limit. A mistaken correction can be **withdrawn**. Neither changes the numbers for a race that has already started.

## Running it
Build the server and start it. The first start creates the admin's account.

    stet build
    ADMIN_NAME=admin ADMIN_PASSWORD='a long password' tmp/main

It listens on `HOST` and `PORT` (127.0.0.1:8080), and keeps its data in the folder `DATA` (data). `YEARLY_LIMIT_PERCENT` (2) sets the yearly limit, which the committee can't change.

Now paste the following into another terminal, with curl 7.82 or later. The admin does every job here, to keep it short. First register two kinds and two clubs, send in a race from each club, and ask for a draft. A boat usually needs ten races to move, so this lowers that to two.

```sh
TOKEN=$(curl -s 127.0.0.1:8080/login --json '{"name":"admin","password":"a long password"}' |
  sed 's/.*"token":"\([^"]*\)".*/\1/')
api() { curl -s -w '\n' -X "$1" "127.0.0.1:8080$2" -H "Authorization: Bearer $TOKEN" --json "$3"; }
YEAR=$(date -u +%Y)

api POST /boats '{"code":"laser","name":"Laser","starting_number":1000}' > /dev/null
api POST /boats '{"code":"solo","name":"Solo","starting_number":1100}' > /dev/null
for club in north south; do
  api POST /clubs '{"code":"'$club'","name":"A sailing club"}'
  api POST /clubs/$club/races '{"name":"Icicle","started_at":"'$YEAR'-01-01T00:00:00Z","results":[
    {"sail":"2041","boat":"laser","seconds":3000},{"sail":"512","boat":"solo","seconds":3450}]}'
done > /dev/null
api PUT /drafts/$YEAR '{"reference":"laser","min_races":2}'
```

That prints the draft. Each reply is one line, which is wrapped here, and your dates will differ. The Solos sailed as if their number were 1150, so the limit takes them from 1100 to 1122.

```json
{"year":2027,"revision":1,"drafted_at":"2027-01-08T07:18:32.205965Z",
 "policy":{"reference":"laser","seasons":3,"min_races":2,"caution":0},"limit_percent":2,
 "entries":[
  {"boat":"laser","number":1000,"previous":1000,"drafted":1000,"finding":"reference",
   "evidence":{"races":2,"counted_races":2,"clubs":2,"finishes":2,"stragglers":0,
    "chain":"several_clubs","estimate":1000}},
  {"boat":"solo","number":1122,"previous":1100,"drafted":1122,"finding":"limited",
   "evidence":{"races":2,"counted_races":2,"clubs":2,"finishes":2,"stragglers":0,
    "chain":"several_clubs","estimate":1150}}],
 "exclusions":[]}
```

Publish that revision, and fetch the numbers as a club would.

```sh
api POST /drafts/$YEAR/publish '{"revision":1}' > /dev/null
curl -s -w '\n' 127.0.0.1:8080/handicaps
```

```json
{"at":"2027-01-08T07:18:32.227749Z","handicaps":[
  {"boat":"laser","number":1000,"since":"2027-01-08T07:18:32.216Z","list":2027},
  {"boat":"solo","number":1122,"since":"2027-01-08T07:18:32.216Z","list":2027}]}
```

Later the Solos get a smaller sail, so correct their number.

```sh
api POST /corrections '{"boat":"solo","number":1160,"reason":"Smaller sail"}' > /dev/null
curl -s -w '\n' 127.0.0.1:8080/handicaps
```

```json
{"at":"2027-01-08T07:18:32.248311Z","handicaps":[
  {"boat":"laser","number":1000,"since":"2027-01-08T07:18:32.216Z","list":2027},
  {"boat":"solo","number":1160,"since":"2027-01-08T07:18:32.237Z","reason":"Smaller sail"}]}
```

## Routes
Bodies are JSON, `?` marks what's optional, and times are RFC 3339. A write that repeats an `Idempotency-Key` header isn't done twice. A `reason` needs a visible letter or digit, in any script. Numbers that take effect at once are in force when the reply comes.

| Who | Route | What it does |
|-|-|-|
| Anyone | `GET /handicaps?at=` | The published numbers for a race that starts then, or now |
| | `GET /lists`, `GET /lists/:year` | Published lists, with their evidence, exclusions, overrides and corrections |
| | `GET /boats`, `GET /clubs` | The registers |
| | `GET /healthz` | Whether the server is up |
| | `POST /join`, `POST /login` | `{name, password}` gets a bearer token. A new account has no rights |
| Signed in | `POST /logout`, `DELETE /me` | Ends the session, or the account |
| A club's secretaries, and the committee | `POST /clubs/:club/races` | `{name, started_at, results: [{sail, boat, seconds?, laps?}]}`. Leave out `seconds` for a boat that didn't finish |
| | `GET /clubs/:club/races?from=&limit=` | A page of up to 100 races. Pass its `next` as `from` |
| | `GET`, `DELETE /clubs/:club/races/:id` | Scores a race by the numbers at its start, or withdraws it |
| | `GET /lists/:year/evidence/:boat` | A listed boat's evidence, club by club. A secretary gets only their own clubs' rows |
| The committee | `POST /boats`, `POST /clubs` | `{code, name}`, and a boat's `starting_number` |
| | `PUT`, `DELETE /clubs/:club/secretaries/:name` | Appoints or dismisses a secretary |
| | `GET /clubs/:club/secretaries`, `GET /committee` | Who holds each post |
| | `POST /exclusions` | `{club, race?, boat?, reason}` sets results aside. The reply adds its `id`, `by` and `at` |
| | `GET /exclusions`, `DELETE /exclusions/:id` | Those that stand, oldest first, or lifts one |
| | `PUT /drafts/:year` | `{reference, seasons?, min_races?, caution?}` makes the draft, or makes it again with the same overrides |
| | `GET /drafts/:year` | The draft and its `revision` |
| | `GET /drafts/:year/evidence/:boat` | A boat's evidence, club by club |
| | `GET /drafts/:year/preview?club=&from=&limit=` | Past races as they finished, and as they would have |
| | `PUT`, `DELETE /drafts/:year/overrides/:boat` | Sets `{number, reason}`, or clears it |
| | `POST /drafts/:year/publish` | `{revision, takes_effect?}` publishes the revision that was reviewed |
| | `POST /corrections` | `{boat, number, reason, takes_effect?}` |
| | `POST /corrections/withdraw` | `{boat, reason}` withdraws that boat's last correction that isn't already withdrawn |
| An admin | `PUT`, `DELETE /committee/:name` | Appoints or dismisses a committee member |

### Refusals
A refusal is `{"error": code, "message": …}`. A caller gets 401 without a valid token, 403 without the right post, and 400 for a value that's malformed or out of range. The codes below come with 409, unless they're marked 400. A request to publish is checked in the order of the first table.

| When publishing | What it means, and what to do |
|-|-|
| `already_published` | That year's list, or a later one, is published. Correct it instead |
| `wrong_revision` | The draft has changed since the revision that you named. Review it again |
| `stale_draft` | The limit was lowered, or the exclusions have changed. Make the draft again |
| `backdated` | The start isn't in the future. A correction can get this too |
| `bad_year` (400) | The start isn't in the list's own year |
| `stale_draft` | A boat was added, or a number has changed. Make the draft again |
| `too_early` | The list wouldn't start after every number that's already published. Start it later, or withdraw or replace the scheduled correction. This and the row above are checked together, boat by boat |
| `stale_override` | A boat has had a correction made or withdrawn since its override was set. The message names the first such boat by code. Set the override again or clear it, since making the draft again keeps it |

| Elsewhere | What it means |
|-|-|
| `unknown_boat`, `unknown_club`, `unknown_race` (400) | The body names one that isn't registered, or a race that isn't that club's |
| `bad_name` (400) | A new account's name has an @ |
| `bad_start` (400) | The race hasn't started, or started before 1970 |
| `bad_year` (400) | The draft isn't for this year or the next |
| `taken` | A boat or a club already has that code |
| `duplicate_race` | The club has a race with that name and start |
| `duplicate_exclusion` | An exclusion of the same club, race and boat already stands |
| `overtaken` | Another draft for that year was saved while this one was being made. Ask again |
| `stale_draft` | A previewed race has a boat that's newer than the draft. Make the draft again |
| `no_list` | No list has been published, so there's nothing to correct |
| `no_correction` | The boat has no correction left to withdraw |
| `list_relies_on_it` | A waiting list relies on the correction. Correct the boat instead |
| `quota` | There's no room for more. [NOTES.md](NOTES.md) has the quotas |

## How a draft is made
A draft uses the races from the start of the calendar year `seasons` (1 to 10, by default 3) before the list's, up to now, less any excluded results. It leaves out the stragglers, judging them by how each kind really sails, so that a kind with a bad number isn't mistaken for them. Each club then has one vote for each race, however many kinds sailed in it, under a **cap**: the busiest club counts for no more races than the next busiest, and a club that's alone counts for one. The votes give each kind its estimate. [METHOD.md](METHOD.md) has every step.

An entry's `drafted` is its number after the move, and its `finding` says what happened. Of several reasons to keep a number, the first below is given. Its `number` is the same as `drafted`, unless it has an `override`.

| Finding | Number | Why |
|-|-|-|
| `estimated`, `limited` | Moved | It reached its estimate, or stopped at the limit |
| `cautious` | Moved | Caution stopped it short of both |
| `reference` | Kept | It sets the scale |
| `too_little_evidence` | Kept | It has fewer than `min_races` (10) races under the cap |
| `no_chain` | Kept | No chain of races connects it to the reference |
| `rests_on_one_club` | Kept | Taking away one club's results would break every chain |
| `thin_chain` | Kept | Every chain has a **thin link**, whose two kinds have met in fewer than three races, or `min_races` if that's fewer |
| `off_the_scale` | Kept | Its estimate is outside 100 to 9999 |

### Caution
An estimate from two or three clubs can be further out than the number that it would replace. With a `caution` from 0 to 100, a number goes `clubs` ÷ (`clubs` + `caution`) of the way to its estimate, with the distance rounded up, and then the yearly limit applies. The default is 0, which goes all the way. **We suggest 4,** which takes a boat that two clubs race a third of the way. One more club, even one that disagrees, may take a number nearer to its estimate.

### Evidence club by club
A boat's **breakdown** is `{clubs: [{club, races, counted_races, finishes, stragglers, sailed_to?}]}`, with a **row** for each club that had a used finish or a straggler of that kind, in order of code. The rows add up to the entry's counts. `sailed_to` is the number that the kind sailed to at that club, so it shows which clubs disagree. The rows are saved with the draft, and stay with its list. An unknown year or boat gets 404, as does a draft or list from before rows were kept.

### Exclusions
An exclusion covers a club's results, past and future, and may be narrowed to one race, one kind or both. It stands for every year's draft until it's lifted, and 2,000 may stand at once. A draft treats covered results as never sent, but they're still scored, previewed and counted toward quotas. A race that's withdrawn and sent again is a new race.

A draft and its list show every exclusion that stood when the draft was made, oldest first, **so the club, race, boat and reason become public.** Each shows as `results` how many finishes it covers in the draft's seasons, even if another covers them too.

## Withdrawing a correction
A withdrawn correction gains `withdrawn: {reason, by, at}`. It stays on every list that showed it, and still counts toward their quotas. From then on the boat has the numbers that it would have had without it, including any scheduled one that it replaced, and drafts start from those. Asking again withdraws the correction before.

A list that was published after the correction keeps its entry. While that list is waiting, the withdrawal is refused, unless the list overrides the boat. Once it has taken effect, the withdrawal is recorded and changes no number.

## Replacing an admin
Start the server with a new `ADMIN_NAME` and `ADMIN_PASSWORD`. That admin may then dismiss any other, by `DELETE /committee/:name`, and nobody else may. The dismissed account loses its admin and committee rights at once, even where it's signed in, but keeps any secretary's post. No restart gives those rights back, since `ADMIN_NAME` gives none to an account that already exists.

## Limits
### What one club can still do
If two clubs agree exactly on every link of a boat's chain, and no other results scatter, a third can neither change the boat's estimate nor get their results along that chain thrown out. Real results are less tidy, so look at the evidence club by club in these cases.
- **Only one club races a kind.** The estimate is that club's alone, but the number is kept.
- **Only two clubs race a kind,** or a link of its chain. They meet halfway. If they're more than about 20% apart, or 10% where one has a single race, one club's results may be taken for stragglers. The boat then keeps its number.
- **Two clubs disagree,** if only by chance. A third decides between them, even with one race. If the two are about 10% apart or more, the loser's results may be taken for stragglers.
- **Two clubs agree, but their times vary from race to race.** A third can move the boat a little more than chance would, or many times that on a link with only a few of the kind's races. If the boat mostly races the reference itself, the third can't take it past all that the other two saw.
- **Every chain has a link where no two clubs agree** and have most of the races. A club that sways one kind then sways the boats that are measured against it. It can also get such races thrown out, which stops a boat that needs them from moving.
- **A second club backs it up** on another chain, even by copying one odd race. The boat's best raced chain holds that in check, unless the boat has no link on which clubs agree closely.

### What one straggler can still do
A boat that's over 10% behind even by what's usual at the club that favors it most is a **plain straggler**. It leaves the draft as if it had stayed ashore, apart from the count of stragglers. Other slow boats can matter.
- **It's within 10% of what's usual at some club.** The times can't say that it was slow, so it can decide between two clubs. Even if it's then left out, it can tip other results over the 10% line, or back. Rarely, so can a plain straggler that's only just one.
- **It's on a thin link.** With one or two races, the times can't say which boat was slow, so a good result may be left out in its place. **That can move a boat that wasn't in the race,** as far as the yearly limit allows, if that boat also has a sound chain or `min_races` is under three.
- **It isn't slow enough to be left out,** and its club has only one or two races on that link. It then skews that club's vote, with the same effects.

### Size and records
- A draft from 100,000 races of twelve kinds takes about 2 s. One from 100,000 races of 100 kinds each, among 2,000 kinds and 2,000 clubs, takes about 140 s in a server of 2.6 GB, and saves about 40 MB of rows.
- The quotas allow more races than a draft can use. One from 200,000 races of 100 kinds passes its memory limit of 1 GiB, and gets a 500. Nothing is lost.
- Overrides, corrections, withdrawals and exclusions are published with their author's id, which only the committee can match to a name. An author can't be named once their account is deleted.

## What's proved
A proof covers every input, and a test covers only those that it tries. `stet prove --thorough` checks the proofs, and `stet test --thorough --scripts` runs the tests.

The proofs cover what's worked out and what's saved. They trust the server library's store and sign-in, and don't look back at what earlier releases saved. It's only tested that a route passes on the real caller, what they sent and the operator's limit, and that its reply shows what was worked out. **So what `/handicaps` replies is only tested.**

**Drafts**
- Each entry's finding is true of its evidence, as the table above words it. Its drafted number is kept in each "Kept" case, and is otherwise as near to the estimate as caution and the limit allow.
- So without an override, no number passes the draft's limit, and a boat with too little evidence, no chain or a thin one keeps its number. Gathering the evidence, which includes finding that a chain is thin, is only tested.
- Setting an override changes no other entry. Carrying overrides into a new revision changes no finding or drafted number. Neither changes the exclusions that the draft shows.
- Every change to a draft raises its revision, and no revision is used twice in a year.
- Exclusions take from a race just the results that they cover, and each counts every finish that it covers. That a draft applies the exclusions that it shows to every race is only tested.
- The cap takes races only from the busiest club. It leaves no club more than half of the counted races, unless that club counts for just one. That votes and counts use the cap, and what that does to an estimate, is only tested.

**Lists**
- A list is that year's saved draft, unchanged, at the revision that the request names. It's only published if each number without an override is within the present limit.
- A new list has an entry for each boat. It starts from that boat's last number that isn't withdrawn, and gives the boat the listed one.
- Every new list is checked for stale overrides, and refused if it has one. That the check finds just those is only tested.
- A new list shows every exclusion that stands, with its reason, and no other.
- A published list or correction is never edited or removed, except that a correction may gain `withdrawn`, once.
- A year's rows by club change only when its draft does, and never once its list is published.
- `GET /lists/:year` builds its reply with the saved list's start, entries, exclusions and reasons, and each of its corrections.

**Corrections and withdrawals**
- A correction has the boat, number and reason that were asked for, and the start if one was given. The boat gets that number. The correction is on the list that's in force at its start, and on each later one that's already published.
- A withdrawal takes away only its boat's last standing correction, and changes no other boat's numbers or corrections. It's shown, with its reason, on every list that showed the correction.
- Once a withdrawal takes effect, the boat has the numbers that the lists and its other corrections give it. A list that's already in force keeps its entry, so the mistake can live on there. That a withdrawal takes effect at once is only tested.
- No correction ends while a number that a later list drafted for its boat is still to take effect.
- Every withdrawal is also checked, and refused if a waiting list would then move a number that it's meant to keep. That the check finds every such list is only tested.

**A boat's numbers**
- Each new number that a boat gets is in a published list, or a correction to one, with the same start, and the same reason if it has one.
- A boat's number only moves past the limit if the new number has a reason, or the old one is a correction that's withdrawn with a reason. The limit is the one that the list was drafted under. This rule is checked each time a number is added or withdrawn.
- The number that applied to a boat at a moment that's past, by the server's clock, never changes.
- A race is scored by the numbers that applied at its start. Each finisher's corrected time is right to the nearest second, for the most laps that any finisher sailed.
- Each new override, correction, withdrawal or exclusion has a reason that passed the check for a visible letter or digit.

**Who may do what**
- Only the committee alters boats, clubs, exclusions, drafts, rows, lists and corrections, or chooses secretaries. Who may join the committee, who may dismiss an admin, and that a dismissal ends their rights, is only tested.
- Only a club's secretaries and the committee change its results.
- No race is saved that leaves its club with over 500,000 results. That one which fits is accepted, and that each boat counts as one, is only tested.
- Someone who isn't on the committee is given a list's rows only once it's published, and only for clubs whose secretary they are. That they get all of their own is only tested.
- When they fetch one race, the reply or refusal doesn't depend on other clubs' races. That says nothing of how long it takes.

## What's only tested
- Estimates, counts, stragglers, chains and rows follow METHOD.md, with and without exclusions, and the rows add up to the counts. They're compared with a plain version of the method on generated seasons.
- Estimates are close to the truth in simulated seasons, a far wrong number still moves, and no number moves on thin links alone.
- Apart from the limits above, one club can't outvote two that agree, or cost a boat their races. That's tried against the reference and on chains of two to seven links. Where times vary and each club has four or more races, the estimate stays within that variation. Where they don't vary, more kinds give a club no more say against one other.
- Apart from the limits above, one straggler moves nothing. Among clubs that are up to 12% apart, with times that vary by up to 4%, a boat that's 40% slow or more changes only its kind's count of stragglers.
- The check of a reason picks out the characters that a person can read.
- Valid requests are accepted, and `/handicaps` agrees with the lists after generated runs of the committee's work.
- A withdrawal is refused only when it has to be, and makes no room on a full list. A number that a boat goes back to has the right `since` and `reason`.
- Numbers that are fetched while a list, a correction or a withdrawal is being saved still stand afterward, and those that take effect at once are in force by the reply.
- Each caller can read only what their post allows, and no other route gives away a club's races, its rows or a draft.
- Places and previews are right, and the data survives crashes and disk faults.
