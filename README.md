# Sailing Handicap List

An HTTP service that drafts a sailing federation's yearly boat handicaps from club results, and publishes them with the evidence behind each change.

A handicap is a whole number from 100 to 9999. A boat's corrected time is its elapsed time × 1000 ÷ its number.

## Running it

    stet build
    ADMIN_NAME=admin ADMIN_PASSWORD='a long password' tmp/main

It listens on `HOST` and `PORT` (127.0.0.1:8080), and keeps its data in the folder `DATA` (data). `YEARLY_LIMIT_PERCENT` (2) is the limit for new drafts.

This takes two clubs' results through to a published list. Solos sailed to 1150, so the limit takes them from 1100 to 1122.

```sh
TOKEN=$(curl -s 127.0.0.1:8080/login --json '{"name":"admin","password":"a long password"}' |
  sed 's/.*"token":"\([^"]*\)".*/\1/')
api() { curl -s -w '\n' -X "$1" "127.0.0.1:8080$2" -H "Authorization: Bearer $TOKEN" --json "$3"; }
YEAR=$(date -u +%Y)

api POST /boats '{"code":"laser","name":"Laser","starting_number":1000}'
api POST /boats '{"code":"solo","name":"Solo","starting_number":1100}'
for club in north south; do
  api POST /clubs '{"code":"'$club'","name":"A sailing club"}'
  api POST /clubs/$club/races '{"name":"Icicle","started_at":"'$YEAR'-01-01T00:00:00Z","results":[
    {"sail":"2041","boat":"laser","seconds":3000},{"sail":"512","boat":"solo","seconds":3450}]}'
done
api PUT /drafts/$YEAR '{"reference":"laser","min_races":2}'
api POST /drafts/$YEAR/publish '{"revision":1}'
curl 127.0.0.1:8080/handicaps
```

## Routes
Bodies are JSON, `?` marks what's optional, and times are RFC 3339. A refusal is `{"error": code, "message": …}`. A write that repeats an `Idempotency-Key` header isn't done twice.

| Who | Route | What it does |
|-|-|-|
| Anyone | `GET /handicaps?at=` | The published numbers for a race that starts then, or now |
| | `GET /lists`, `GET /lists/:year` | Published lists, with their evidence, overrides and corrections |
| | `GET /boats`, `GET /clubs` | The registers |
| | `POST /join`, `POST /login` | `{name, password}` gets a bearer token. A new account has no rights |
| Signed in | `POST /logout`, `DELETE /me` | Ends the session, or the account |
| A club's secretaries, and the committee | `POST /clubs/:club/races` | `{name, started_at, results: [{sail, boat, seconds?, laps?}]}`. Leave out `seconds` for a boat that didn't finish |
| | `GET /clubs/:club/races?from=&limit=` | A page of races. Pass its `next` as `from` |
| | `GET`, `DELETE /clubs/:club/races/:id` | Scores a race by the numbers at its start, or withdraws it |
| The committee | `POST /boats`, `POST /clubs` | `{code, name}`, and a boat's `starting_number` |
| | `PUT`, `DELETE /clubs/:club/secretaries/:name` | Appoints or dismisses a secretary |
| | `GET /clubs/:club/secretaries`, `GET /committee` | Who holds each post |
| | `PUT /drafts/:year` | `{reference, seasons?, min_races?}` makes the draft, or makes it again |
| | `GET /drafts/:year` | The draft and its `revision` |
| | `GET /drafts/:year/preview?club=&from=&limit=` | Past races as they finished, and as they would have |
| | `PUT`, `DELETE /drafts/:year/overrides/:boat` | Sets `{number, reason}`, or clears it |
| | `POST /drafts/:year/publish` | `{revision, takes_effect?}` publishes the revision that was reviewed |
| | `POST /corrections` | `{boat, number, reason, takes_effect?}` |
| The admin | `PUT`, `DELETE /committee/:name` | Appoints or dismisses a committee member |

## How a draft is made
1. **Races** count from the start of the calendar year `seasons` (3) before the list's, up to now. Times are compared by the lap.
2. **Stragglers** are left out: boats more than 10% behind a race's middle finisher on corrected time. That's judged by a first fit to all the results, so a kind with a bad number isn't mistaken for stragglers. A kind's time is the median of the rest.
3. **Each pair of kinds** gets a ratio. Each club votes for its median ratio once for each race, and the median vote wins. The busiest club gets no more votes than the next busiest, and a club that's alone gets one.
4. **A least-squares fit** to those ratios, weighted by their votes, places each boat against the reference.
5. **The number** moves toward that estimate as far as the yearly limit allows. Each entry's `finding` says what happened:

| Finding | Number | Why |
|-|-|-|
| `estimated`, `limited` | Moved | It reached its estimate, or stopped at the limit |
| `reference` | Kept | It sets the scale |
| `too_little_evidence` | Kept | It has fewer than `min_races` (10) races, once its busiest club is capped as above |
| `no_chain` | Kept | No chain of races connects it to the reference |
| `rests_on_one_club` | Kept | Taking away one club's results would break every chain |
| `off_the_scale` | Kept | Its estimate is outside 100 to 9999 |

A draft from 100,000 ordinary races takes about a second. One from 10 million results, at the limits of 2,000 kinds and 2,000 clubs, takes 30 s in a server of 1.6 GB.

## What's proved
- Whenever the number that applies to a boat changes, the new one is stored with a reason, or is within the limit that it was drafted under. The history refuses any other, and that's checked on every call.
- Given a boat's evidence, the draft keeps its number in each "Kept" case above. Otherwise it moves it as near to the estimate as the limit allows. Gathering the evidence is only tested.
- No route changes the number that applied to a boat at a moment that's past by the server's clock, and a race is scored by the numbers that applied at its start.
- No route edits or removes a published list or correction.
- The cap never leaves a club more than half of the votes, unless it has just one, and takes nothing from any club but the busiest. That's for one pair of kinds: a club that races more pairs has a say in more of them.
- A corrected time is right to the nearest second.

These trust the server library's store.

**Checked on every change:** only the committee alters boats, clubs, drafts and lists, and a secretary only alters their own club's results.

**Only tested:** stragglers, counts, chains (against a plain search) and estimates (against simulated seasons); places and previews; who may read what; that only the reviewed revision is published; that replies show what's stored; and surviving crashes and disk faults.
