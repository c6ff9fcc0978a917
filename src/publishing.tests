import tasks
import time
import server/saved_state
import server/scenarios { TestClient, anonymous, wait }
import ./draft { Policy }
import ./history { History }
import ./scenes {
  add_boat, federation, make_draft, publish_year, refusal_of, restart, sail_season, send_race,
  set_override, solo_on, two_clubs, with_server,
}
import ./state { Boat, Withdrawal }
import ./survey { Evidence }
import ./withdrawals

with scenarios

test "anyone can fetch the list that was reviewed, with its evidence and reasons" {
  with_server(() => {
    people = federation()
    root = people.root
    sail_season(people, 2026, [("laser", 3000), ("solo", 3450)])
    _ = make_draft(root, 2027)
    _ = set_override(root, 2027, "topper", 1400)
    reviewed = root.get("/drafts/2027")
    expect anonymous().get("/lists/2027").status() == 404

    expect scenes.publish(root, 2027, 2).status() == 201
    expect anonymous().get("/lists").int_at("lists.0.year") == 2027
    expect anonymous().get("/lists/2027").json_at("entries") == reviewed.json_at("entries")
    april = anonymous().get("/handicaps?at=2027-04-01T00:00:00Z")
    expect april.int_at("handicaps.1.number") == 1122 and april.int_at("handicaps.2.number") == 1400
    expect april.text_at("handicaps.2.reason") == "Smaller sail"
    expect anonymous().get("/handicaps?at=2027-03-01T09:00:00Z").int_at("handicaps.size") == 0

    expect make_draft(root, 2027).text_at("error") == "already_published"
    expect set_override(root, 2027, "solo", 1400).status() == 404
  })
}

test "a boat with no chain keeps its number through a new draft, another's override and publishing" {
  with_server(() => {
    people = federation()
    sail_season(people, 2026, [("solo", 3000), ("topper", 4000)])
    _ = make_draft(people.root, 2027)
    _ = set_override(people.root, 2027, "topper", 1400)
    expect publish_year(people.root, 2027).text_at("entries.1.finding") == "no_chain"

    april = anonymous().get("/handicaps?at=2027-04-01T00:00:00Z")
    expect april.int_at("handicaps.1.number") == 1100 and april.int_at("handicaps.2.number") == 1400
  })
}

test "next year's list moves on from this year's, on New Year's Day" {
  with_server(() => {
    people = federation()
    sail_season(people, 2026, [("laser", 3000), ("solo", 3450)])
    for year in [2027, 2028] { expect publish_year(people.root, year).status() == 201 }

    expect anonymous().get("/handicaps?at=2027-12-31T23:59:59Z").int_at("handicaps.1.number")
      == 1122
    expect anonymous().get("/handicaps?at=2028-01-01T00:00:00Z").int_at("handicaps.1.number")
      == 1144
  })
}

test "a list takes effect in the future, and in its own year" {
  with_server(() => {
    root = federation().root
    for (year, start, refusal) in [
      (2027, "2027-03-01T09:00:00Z", "backdated"),
      (2027, "2028-01-01T00:00:00Z", "bad_year"),
      (2028, "2027-12-31T23:59:59Z", "bad_year"),
    ] {
      revision = make_draft(root, year).int_at("revision")
      expect scenes.publish(root, year, revision, start).text_at("error") == refusal
    }
  })
}

test "a draft that lacks a boat, or that a later list has overtaken, isn't published" {
  with_server(() => {
    root = federation().root
    _ = make_draft(root, 2027)
    _ = add_boat(root, "moth", 600)
    expect scenes.publish(root, 2027, 1).text_at("error") == "stale_draft"
    expect publish_year(root, 2028).status() == 201
    expect scenes.publish(root, 2027, 1).text_at("error") == "already_published"
  })
}

test "a draft that passes a limit that's since been lowered has to be made again" {
  with_server(() => {
    people = federation()
    sail_season(people, 2026, [("laser", 3000), ("solo", 4500)])
    restart(["YEARLY_LIMIT_PERCENT=20"])
    expect make_draft(people.root, 2027).int_at("entries.1.number") == 1320

    restart(["YEARLY_LIMIT_PERCENT=2"])
    expect scenes.publish(people.root, 2027, 1).status() == 409
    expect publish_year(people.root, 2027).int_at("entries.1.number") == 1122
  })
}

test "a draft that was made again after its review isn't published as the old revision" {
  with_server(() => {
    people = federation()
    _ = make_draft(people.root, 2027)
    sail_season(people, 2026, [("laser", 3000), ("solo", 3450)])
    _ = make_draft(people.root, 2027)
    for other in [1, 3] {
      expect scenes.publish(people.root, 2027, other).text_at("error") == "wrong_revision"
    }

    expect scenes.publish(people.root, 2027, 2).status() == 201
  })
}

test "a request to publish that's wrong in several ways gets its refusals in one order" {
  with_server(() => {
    root = two_clubs()
    (last_year, corrected, after) =
      ("2026-06-01T00:00:00Z", "2028-03-01T00:00:00Z", "2028-03-02T00:00:00Z")
    expect publish_year(root, 2027).status() == 201
    _ = make_draft(root, 2028)
    expect set_override(root, 2028, "solo", 1110).int_at("revision") == 2
    expect scenes.correct(root, "solo", 1100, corrected).status() == 201
    exclusion = scenes.exclude(root, "a").text_at("id")
    expect refusal_of(scenes.publish(root, 2028, 1, last_year)) == (409, "wrong_revision")
    expect refusal_of(scenes.publish(root, 2028, 2, last_year)) == (409, "stale_draft")

    expect root.delete("/exclusions/{exclusion}").status() == 204
    expect refusal_of(scenes.publish(root, 2028, 2, last_year)) == (409, "backdated")
    expect refusal_of(scenes.publish(root, 2028, 2, "2029-01-01T00:00:00Z")) == (400, "bad_year")
    expect refusal_of(scenes.publish(root, 2028, 2)) == (409, "too_early")
    expect refusal_of(scenes.publish(root, 2028, 2, corrected)) == (409, "too_early")
    expect refusal_of(scenes.publish(root, 2028, 2, after)) == (409, "stale_override")

    expect set_override(root, 2028, "solo", 1110).int_at("revision") == 3
    expect scenes.publish(root, 2028, 3, after).status() == 201
    expect refusal_of(scenes.publish(root, 2028, 1)) == (409, "already_published")
  })
}

test "an override that races with publishing is neither lost nor slipped in" {
  with_server(() => {
    root = federation().root
    _ = make_draft(root, 2027)
    statuses = simulate(only: [], () => tasks.map_index(2, i => {
      if i == 0 { return scenes.publish(root, 2027, 1).status() }

      set_override(root, 2027, "solo", 1400).status()
    }))

    expect statuses == [201, 404] or statuses == [409, 200]
  })
}

test "a correction leaves an earlier race alone, even one whose results come in later" {
  with_server(() => {
    scenes.People { root, ann, bo } = federation()
    _ = publish_year(root, 2027)
    wait(3h)
    morning = "2027-03-01T11:00:00Z"
    sent = send_race(ann, "north", morning, [("solo", 3450)])
    used = anonymous().get("/handicaps?at={morning}").body

    expect scenes.correct(root, "solo", 1200, "2027-03-01T11:30:00Z").text_at("error")
      == "backdated"
    expect scenes.correct(root, "solo", 1200).status() == 201
    expect add_boat(root, "moth", 600).status() == 201
    wait(3h)

    expect anonymous().get("/handicaps?at={morning}").body == used
    expect ann.get("/clubs/north/races/{sent.text_at("id")}").body == sent.body
    for (start, number) in [(morning, 1100), ("2027-03-01T14:00:00Z", 1200)] {
      expect send_race(bo, "south", start, [("solo", 3450)]).int_at("results.0.score.number")
        == number
    }

    list = anonymous().get("/lists/2027")
    expect list.int_at("entries.1.number") == 1100 and list.int_at("corrections.0.number") == 1200
    expect anonymous().get("/handicaps").text_at("handicaps.1.reason") == "New rig"
  })
}

test "nor does it change the numbers that a club fetched while it was being saved" {
  with_server(() => {
    root = federation().root
    _ = publish_year(root, 2027)
    scenarios.set_disk_fault(:slow(2s))
    replies = tasks.map_index(2, i => {
      if i == 0 { return scenes.correct(root, "solo", 1200) }
      wait(1s)
      anonymous().get("/handicaps")
    })

    expect replies[0].status() == 201
    expect anonymous().get("/handicaps?at={replies[1].text_at("at")}").body == replies[1].body
  })
}

// A scene's calls take several milliseconds each. On a fast machine, several fit in one.
fn outrun_the_clock() { scenarios.main_host().set_clock_speed(5) }

test "a list or a correction that takes effect at once is there as soon as its reply is" {
  set_time_limit(120s)
  with_server(() => {
    root = federation().root
    outrun_the_clock()
    expect publish_year(root, 2027).status() == 201
    expect anonymous().get("/handicaps").int_at("handicaps.size") == 3
    for number in 1000..1200 {
      expect scenes.correct(root, "solo", number).status() == 201
      expect anonymous().get("/handicaps").int_at("handicaps.1.number") == number
    }
  })
}

type Saved = list | correction | withdrawal

test "numbers that a club was given stand, whatever was being saved and however slowly" {
  (saved, save_time) = (each(Saved.all), each(5ms, 2s, 45s, 100s))
  with_server(() => {
    (root, club) = (federation().root.with_timeout(10m), anonymous().with_timeout(10m))
    _ = make_draft(root, 2027)
    if saved is not :list { _ = publish_year(root, 2027) }
    if saved is :withdrawal { _ = scenes.correct(root, "solo", 1200) }
    wait(5m)
    scenarios.set_disk_fault(:slow(save_time))
    replies = tasks.map_index(10, i => {
      wait(save_time * i / 8)
      if i == 9 { scenarios.set_disk_fault(:ok) }
      if i > 0 { return club.get("/handicaps") }
      match saved {
        :list => scenes.publish(root, 2027, 1)
        :correction => scenes.correct(root, "solo", 1200)
        :withdrawal => scenes.withdraw(root, "solo")
      }
    })

    expect replies[0].status() == if saved is :withdrawal { 200 } else { 201 }
    for given in replies[1..] {
      // A request may only take 30 s.
      if save_time > 30s and given.status() == 504 { continue }
      expect club.get("/handicaps?at={given.text_at("at")}").body == given.body
    }
  })
}

test "a correction needs the committee, a list and a boat" {
  with_server(() => {
    scenes.People { root, ann, .. } = federation()
    expect scenes.correct(ann, "solo", 1200).status() == 403
    expect scenes.correct(root, "solo", 1200).text_at("error") == "no_list"
    expect scenes.correct(root, "ark", 1200).text_at("error") == "unknown_boat"
  })
}

test "a correction can't start at a time that clubs couldn't read" {
  with_server(() => {
    root = federation().root
    _ = publish_year(root, 2027)
    expect scenes.correct(root, "solo", 1200, "9999-12-31T23:59:59-05:00").status() == 400
  })
}

test "every time that clubs are shown is RFC 3339, at either end of the calendar and in any zone" {
  local = each("0000-01-01T00:00:00", "9999-12-31T23:59:59.999999", "9999-12-31T23:59:60")
  zone = each("Z", "+23:59", "-00:01")
  with_server(() => {
    (root, sent) = (federation().root, "{local}{zone}")
    _ = publish_year(root, 2027)
    if scenes.correct(root, "solo", 1200, sent).status() == 201 {
      expect time.parse(anonymous().get("/lists/2027").text_at("corrections.0.takes_effect"))
        is not none
    }

    given = anonymous().get("/handicaps?at={sent.percent_encode()}")
    if given.status() == 200 {
      expect time.parse(given.text_at("at")) is not none
    } else {
      expect given.text_at("field") == "at" and (zone != "Z" or local.ends_with(":60"))
    }
  })
}

test "next year's list never undoes a correction, whether it's a draft or published" {
  with_server(() => {
    root = federation().root
    _ = publish_year(root, 2027)
    _ = make_draft(root, 2028)
    _ = scenes.correct(root, "solo", 1200)
    expect scenes.publish(root, 2028, 1).text_at("error") == "stale_draft"
    expect publish_year(root, 2028).int_at("entries.1.previous") == 1200

    _ = scenes.correct(root, "solo", 1250)
    _ = scenes.correct(root, "solo", 1260, "2028-06-01T00:00:00Z")
    expect solo_on(["2028-01-01", "2028-06-01"]) == [1250, 1260]
    expect anonymous().get("/lists/2027").int_at("corrections.size") == 2
    expect anonymous().get("/lists/2028").int_at("corrections.0.number") == 1250
  })
}

test "a correction dated far ahead holds up the next list until it's replaced" {
  with_server(() => {
    root = federation().root
    _ = publish_year(root, 2027)
    _ = scenes.correct(root, "solo", 1200, "2072-06-01T00:00:00Z")
    expect publish_year(root, 2028).text_at("error") == "too_early"
    _ = scenes.correct(root, "solo", 1150, "2027-06-01T00:00:00Z")
    expect publish_year(root, 2028).status() == 201
    expect solo_on(["2073-01-01"]) == [1150]
  })
}

fn publish_solo(edit state: State, year: Year, now: Moment) {
  last = state.latest_rating("solo") else panic("it's registered")
  policy = Policy { reference: "solo" }
  state.drafts.put(
    year,
    Draft([("solo", last.number)], [Evidence { estimate: none }], policy, 2, now),
  )
  publish_draft(edit state, year, Approval { revision: 1, takes_effect: none }, 2, now)
}

fn correct_solo(
  edit state: State,
  now: Moment,
  takes_effect: Moment?,
  number: Number = 1200,
) -> Correction {
  var tx = saved_state.fake_tx("chair", now)
  make_correction(edit state, edit tx, Amendment {
    boat: "solo",
    number,
    reason: "New rig",
    takes_effect,
  })
}

const new_year = start_of_year(2027)

// The list for 2027 is published, and has room for this many more corrections.
fn nearly_full(room: Int) -> State {
  var state = State {}
  state.boats.put("solo", Boat { name: "Solo", history: History(1100) })
  publish_solo(edit state, 2027, new_year)
  first = correct_solo(edit state, new_year, none)
  var tx = saved_state.fake_tx("chair", new_year + 1m)
  for _ in 1..max_corrections - room { state.corrections.insert((2027, tx.new_id()), first) }

  state
}

test "it can be replaced even if it was the last that the list had room for" {
  var state = nearly_full(room: 1)
  _ = correct_solo(edit state, new_year + 1h, start_of_year(2072))
  expect correct_solo(edit state, new_year + 2h, none) succeeds
  expect publish_solo(edit state, 2028, new_year + 3h) succeeds
}

fn withdraw_solo(edit state: State, at: Moment) -> Correction {
  withdrawals.withdraw_last(edit state, "solo", Withdrawal { reason: "Slip", by: "chair", at })
}

test "a full list allows a withdrawal, which makes no room for another correction" {
  var state = nearly_full(room: 1)
  _ = correct_solo(edit state, new_year + 1h, start_of_year(2072))
  _ = correct_solo(edit state, new_year + 2h, none)
  for now in [new_year + 3h, new_year + 4h] {
    expect withdraw_solo(edit state, now) succeeds
    expect correct_solo(edit state, now, none) fails error.Error { code: "quota", .. }
  }

  expect state.corrections.size() == max_corrections + 1
  expect publish_solo(edit state, 2028, new_year + 4h) succeeds
}

test "twin corrections from one millisecond are withdrawn one at a time, from each list" {
  var state = State {}
  state.boats.put("solo", Boat { name: "Solo", history: History(1100) })
  for year in [2027, 2028] { publish_solo(edit state, year, new_year) }
  var tx = saved_state.fake_tx("chair", new_year)
  twin = Amendment { boat: "solo", number: 1200, reason: "New rig", takes_effect: none }
  for _ in 0..2 { _ = make_correction(edit state, edit tx, twin) }
  for expected in [[false, true, false, true], [true, true, true, true]] {
    _ = withdraw_solo(edit state, new_year)
    expect state.corrections.all().values().map(filed => filed.withdrawn is not none) == expected
  }
}

type Room = Int where 0 <= it <= 3

// Each start is some months from now, or else at once.
test "whatever corrections were sent, the quota holds and the next list can be published" (
  room: Room,
  starts: [u8?; 5],
) {
  var state = nearly_full(room), now = new_year
  for i, months in starts {
    now += 1h
    _ = correct_solo(edit state, now, months.map(count => now + month * count + 24h)) catch e {
      expect i >= room and e.code == "quota"
    }
  }

  now += 1h
  if state.latest_rating("solo") is some(last) and last.takes_effect > now {
    expect correct_solo(edit state, now, none) succeeds
  }

  expect state.corrections.size() <= max_corrections + 1
  expect publish_solo(edit state, 2028, now) succeeds
}

type Which = Int where 0 <= it <= 1
type Months = Int where 0 <= it <= 14

// A year is this one or the next, and a start is some months from now, or else the usual one.
type Step =
  | redraft(year: Which)
  | override(year: Which, boat: Which, number: Number?)
  | publish(year: Which, is_redrafted: Bool, start: Months?)
  | correct(boat: Which, number: Number, start: Months?)
  | withdraw(boat: Which)
  | restart

type Steps = List<Step> where it.size <= 10

const month = 30 * 24h
const movers = ["solo", "topper"]

// A step may be refused.
fn take_step(root: TestClient, step: Step, reason: NewReason) {
  reply = match step {
    :redraft(year) => make_draft(root, 2027 + year)
    :override(year, boat, none) => root.delete("/drafts/{2027 + year}/overrides/{movers[boat]}")
    :override(year, boat, some(number)) =>
      set_override(root, 2027 + year, movers[boat], number, reason)
    :publish(year, is_redrafted, months) => {
      reviewed = if is_redrafted {
        make_draft(root, 2027 + year)
      } else {
        root.get("/drafts/{2027 + year}")
      }

      if reviewed.status() is 404 | 409 { return }
      list = scenes.publish(root, 2027 + year, reviewed.int_at("revision"), ahead(months))
      if list.status() == 201 {
        expect list.json_at("entries") == reviewed.json_at("entries")
      }

      list
    }
    :correct(boat, number, months) =>
      scenes.correct(root, movers[boat], number, ahead(months), reason)
    :withdraw(boat) => scenes.withdraw(root, movers[boat], reason)
    :restart => return restart()
  }

  expect reply.status() < 500
}

fn ahead(months: Months?) -> Text? { months.map(count => "{Clock.now() + month * count + 1h}") }

data Shown is Json { boat: Text, number: Int, since: Moment, reason: Text? }

fn shown_at(moment: Moment) -> List<Shown> {
  json.decode<List<Shown>>(anonymous().get("/handicaps?at={moment}").json_at("handicaps"))
}

data Listed { shown: Shown, withdrawn: Withdrawal? = none }

fn Listed.has_ended(self, moment: Moment) -> Bool {
  @withdrawn is some(withdrawal) and withdrawal.at + 1ms <= moment
}

// Every number that a club can find in the lists, in the order that they were published.
fn public_record() -> List<Listed> {
  var record = List<(Moment, Listed)>()
  for year in [2027, 2028] {
    reply = anonymous().get("/lists/{year}")
    if reply.status() == 404 { continue }
    list = json.decode<lists.ListView>(reply.body)
    for entry in list.entries {
      reason: Text? = entry.override?.reason
      shown = Shown { boat: entry.boat, number: entry.number, since: list.takes_effect, reason }
      record.push((list.published_at, Listed { shown }))
    }

    for correction in list.corrections {
      Correction { boat, number, reason, takes_effect, published_at, withdrawn, .. } = correction
      shown = Shown { boat, number, since: takes_effect, reason }
      record.push((published_at, Listed { shown, withdrawn }))
    }
  }

  record.sorted_by(item => item.0).map(item => item.1)
}

// What a club would work out from the record, by going through its moments in order.
fn worked_out(record: [Listed], boat: Str, moments: [Moment]) -> Shown? {
  var in_force: Listed? = none, shown: Shown? = none
  for moment in moments {
    next: Listed? = record.last_where(listed => {
      listed.shown.boat == boat and listed.shown.since <= moment and not listed.has_ended(moment)
    })

    if next == in_force { continue }
    shown = next?.shown
    if in_force is some(last) and last.has_ended(moment) and next is some(back) {
      reason = back.shown.reason else last.withdrawn?.reason
      shown = Shown { ..back.shown, since: moment, reason }
    }

    in_force = next
  }

  shown
}

test "whatever the committee does, the lists explain every number that clubs are given" (
  steps: Steps,
) {
  set_time_limit(120s)
  with_server(() => {
    people = federation()
    sail_season(people, 2026, [("laser", 3000), ("solo", 3450)])
    for year in [2027, 2028] { _ = make_draft(people.root, year) }
    for i, step in steps {
      race_start = Clock.now()
      used = shown_at(race_start)
      take_step(people.root, step, "Reason {i}")
      expect shown_at(race_start) == used
      wait(1s)
    }

    record = public_record()
    starting: Map<Text, Int> = Map.of_pairs([("laser", 1000), ("solo", 1100), ("topper", 1300)])
    var numbers = copy starting
    changes = record.map(listed => listed.shown.since)
      + record.filter_map(listed => listed.withdrawn.map(withdrawal => withdrawal.at + 1ms))
    moments = changes.flat_map(moment => [moment - 1ms, moment]).sorted()
    for i, moment in moments {
      given = shown_at(moment)
      expect given == numbers.keys().filter_map(boat => worked_out(record, boat, moments[..i + 1]))

      // A withdrawal before its first list takes a boat back to its starting number.
      for boat, number in starting {
        if not given.any(shown => shown.boat == boat) { numbers[boat] = number }
      }

      // Only the Solo has the evidence to move.
      for shown in given {
        last = numbers[shown.boat]
        limit = if shown.boat == "solo" { last * 2 / 100 } else { 0 }
        expect shown.reason is not none or (shown.number - last).abs() <= limit
        numbers[shown.boat] = shown.number
      }
    }
  })
}

// Whatever has a date is an hour or more away.
test "whatever the committee does at once, clubs have it as soon as the reply has come" (
  steps: Steps,
) {
  set_time_limit(120s)
  with_server(() => {
    root = federation().root
    for year in [2027, 2028] { _ = make_draft(root, year) }
    outrun_the_clock()
    for i, step in steps {
      take_step(root, step, "Reason {i}")
      given = json.decode<List<Shown>>(anonymous().get("/handicaps").json_at("handicaps"))
      expect given == shown_at(Clock.now() + 1m)
    }
  })
}

type Slip = Int where 0 <= it <= 2
type Event = correct(number: Slip, start: Months?) | withdraw | publish | pass(Months)
type Events = List<Event> where it.size <= 30

// A number, in a plain model of the Solo's history.
data Span { number: Int, is_listed: Bool, start: Moment, end: Moment? = none }

fn span_at(spans: [Span], moment: Moment) -> Span {
  spans.last_where(span => span.start <= moment and moment < (span.end else (moment + 1ms)))
    else spans[0]
}

// The Solo has no evidence, so only a correction or a withdrawal may be seen to move it.
fn has_unexplained_move(spans: [Span]) -> Bool {
  spans.any(span => {
    before = span_at(spans, span.start - 1ms)
    span.is_listed and span_at(spans, span.start) == span and before.number != span.number
  })
}

test "over the years, a boat goes back unless a later list is waiting, and no list moves it" (
  events: Events,
) {
  var state = State {}, now = new_year
  state.boats.put("solo", Boat { name: "Solo", history: History(1100) })
  publish_solo(edit state, 2027, now)
  var spans: List<Span> = [Span { number: 1100, is_listed: true, start: now + 1ms }]
  for event in events {
    now += 1s
    match event {
      :pass(months) => now += month * months
      :correct(slip, months) => {
        start = months.map(count => now + month * count + 1h)
        made = correct_solo(edit state, now, start, 1100 + 15 * slip)
        spans.push(Span { number: made.number, is_listed: false, start: made.takes_effect })
      }
      :publish => {
        year = time.date(now).year + 1
        last = spans.last_where(span => span.end is none) else panic("a list never ends")
        if state.lists.has(year) { continue }
        if start_of_year(year) <= last.start {
          expect publish_solo(edit state, year, now) fails error.Error { code: "too_early", .. }
          continue
        }

        publish_solo(edit state, year, now)
        spans.push(Span { number: last.number, is_listed: true, start: start_of_year(year) })
      }
      :withdraw => {
        last = spans.find_last_where(span => not span.is_listed and span.end is none) else {
          expect withdraw_solo(edit state, now) fails error.Error { code: "no_correction", .. }
          continue
        }

        if spans[last..].any(span => span.is_listed and now < span.start) {
          expect withdraw_solo(edit state, now) fails error.Error { code: "list_relies_on_it", .. }
        } else {
          expect withdraw_solo(edit state, now).takes_effect == spans[last].start
          spans[last].end = now + 1ms
        }

        expect not has_unexplained_move(spans)
      }
    }
  }

  solo = state.boats.get("solo") else panic("it's registered")
  for change in spans.map(span => span.start) + spans.filter_map(span => span.end) {
    for moment in [change - 1ms, change] {
      expect solo.history.at(moment).number == span_at(spans, moment).number
    }
  }

  for filed in state.corrections.all().values() {
    expect filed.withdrawn.map(withdrawal => withdrawal.at + 1ms)
      == spans.first_where(span => span.start == filed.takes_effect)?.end
  }
}
