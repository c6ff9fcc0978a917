import tasks
import server/saved_state
import server/scenarios { TestClient, anonymous, wait }
import ./corrections { CorrectionRequest, make_correction }
import ./lists { ListView }
import ./scenes {
  correct, federation, make_draft, publish, publish_year, refusal_of, restart, send_race,
  set_override, solo_on, with_server,
}
import ./solo { correct_solo, listed_solo, new_year, publish_solo, withdraw_solo }

with scenarios

const november = "2027-11-01T00:00:00Z"
const december = "2027-12-01T00:00:00Z"

// This year's list is in force, with the Laser at 1000 and the Solo at 1100.
fn with_list(scene: fn(TestClient)) {
  with_server(() => {
    root = federation().root
    expect publish_year(root, 2027).status() == 201
    wait(1s)
    scene(root)
  })
}

fn corrections_of(year: Int) -> List<Correction> {
  json.decode<ListView>(anonymous().get("/lists/{year}").body).corrections
}

fn publish_overridden(root: TestClient, solo: Int) {
  _ = make_draft(root, 2028)
  expect set_override(root, 2028, "solo", solo).status() == 200
  expect publish_year(root, 2028).status() == 201
}

test "a withdrawn correction stays on the list with both reasons, and never applies" {
  with_list(root => {
    made = json.decode<Correction>(correct(root, "solo", 1200, december).body)
    entries = anonymous().get("/lists/2027").json_at("entries")
    wait(1h)
    asked_at = Clock.now().round_down(1ms)
    reply = scenes.withdraw(root, "solo")
    expect reply.status() == 200
    shown = json.decode<Correction>(reply.body)
    expect Correction { ..shown, withdrawn: none } == made
    expect shown.withdrawn is some(withdrawal)
      and withdrawal.reason == "Wrong boat"
      and withdrawal.by == made.by
      and asked_at <= withdrawal.at <= Clock.now()

    for _ in 0..2 {
      expect solo_on(["2027-12-02"]) == [1100] and corrections_of(2027) == [shown]
      expect anonymous().get("/lists/2027").json_at("entries") == entries
      restart()
    }
  })
}

test "withdrawing one boat's correction leaves another's alone" {
  with_list(root => {
    _ = correct(root, "solo", 1200)
    _ = correct(root, "laser", 1010)
    expect scenes.withdraw(root, "solo").status() == 200
    given = anonymous().get("/handicaps")
    expect given.int_at("handicaps.0.number") == 1010 and given.int_at("handicaps.1.number") == 1100
    expect not anonymous().get("/lists/2027").json_at("corrections.1").contains("withdrawn")
  })
}

test "each withdrawal takes the last correction made, and brings back what that replaced" {
  with_list(root => {
    dates = ["2027-11-02", "2027-12-02"]
    _ = correct(root, "solo", 1150, december)
    _ = correct(root, "solo", 1200, november)
    expect solo_on(dates) == [1200, 1200]
    expect scenes.withdraw(root, "solo").int_at("number") == 1200 and solo_on(dates) == [1100, 1150]
    expect scenes.withdraw(root, "solo").int_at("number") == 1150 and solo_on(dates) == [1100, 1100]
    expect refusal_of(scenes.withdraw(root, "solo")) == (409, "no_correction")
    expect corrections_of(2027).map(shown => (shown.number, shown.withdrawn is not none))
      == [(1150, true), (1200, true)]
  })
}

test "a correction that amends two lists is withdrawn from both" {
  with_list(root => {
    publish_overridden(root, 1110)
    _ = correct(root, "solo", 1200, december)
    expect solo_on(["2028-01-02"]) == [1200]
    shown = json.decode<Correction>(scenes.withdraw(root, "solo").body)
    expect shown.withdrawn is not none
    for year in [2027, 2028] { expect corrections_of(year) == [shown] }

    expect solo_on(["2027-12-02", "2028-01-02"]) == [1100, 1110]
    expect scenes.withdraw(root, "solo").text_at("error") == "no_correction"
  })
}

test "a draft that started from a withdrawn correction has to be made again" {
  with_list(root => {
    _ = correct(root, "solo", 1200, december)
    expect make_draft(root, 2028).int_at("entries.1.previous") == 1200
    _ = scenes.withdraw(root, "solo")
    expect refusal_of(publish(root, 2028, 1)) == (409, "stale_draft")
    list = publish_year(root, 2028)
    expect list.status() == 201 and list.int_at("entries.1.previous") == 1100
  })
}

test "a withdrawn correction no longer holds up the next list" {
  with_list(root => {
    _ = correct(root, "solo", 1200, "2028-03-01T00:00:00Z")
    expect publish_year(root, 2028).text_at("error") == "too_early"
    _ = scenes.withdraw(root, "solo")
    expect publish_year(root, 2028).text_at("takes_effect") == "2028-01-01T00:00:00.000Z"
    expect solo_on(["2028-03-02"]) == [1100]
  })
}

test "a withdrawal needs the committee, a boat, a reason that can be read and a correction" {
  with_list(root => {
    made = json.decode<Correction>(correct(root, "solo", 1200, december).body)
    expect scenes.withdraw(anonymous(), "solo").status() == 401
    expect scenes.withdraw(scenes.log_in("ann"), "solo").status() == 403
    expect scenes.withdraw(root, "nothing").status() == 400
    expect scenes.withdraw(root, "solo", "...").status() == 400
    expect refusal_of(scenes.withdraw(root, "laser")) == (409, "no_correction")
    expect solo_on(["2027-12-02"]) == [1200] and corrections_of(2027) == [made]
  })
}

test "a race that started under a correction keeps that number once it's withdrawn" {
  with_list(root => {
    _ = correct(root, "solo", 1200)
    wait(3h)
    morning = "2027-03-01T11:00:00Z"
    sent = send_race(root, "north", morning, [("solo", 3450)])
    used = anonymous().get("/handicaps?at={morning}").body
    expect scenes.withdraw(root, "solo").status() == 200
    wait(3h)

    expect anonymous().get("/handicaps?at={morning}").body == used
    expect root.get("/clubs/north/races/{sent.text_at("id")}").body == sent.body
    for (start, number) in [(morning, 1200), ("2027-03-01T14:00:00Z", 1100)] {
      expect send_race(root, "south", start, [("solo", 3450)]).int_at("results.0.score.number")
        == number
    }
  })
}

test "a withdrawal can't leave a waiting list to pass the limit, but may follow one in force" {
  with_list(root => {
    _ = correct(root, "solo", 1200, december)
    _ = publish_year(root, 2028)
    made = corrections_of(2027)
    expect refusal_of(scenes.withdraw(root, "solo")) == (409, "list_relies_on_it")
    expect solo_on(["2027-12-02", "2028-01-02"]) == [1200, 1200] and corrections_of(2027) == made

    scenarios.kill()
    wait(366 * 24h)
    scenarios.start([])
    expect scenes.withdraw(scenes.log_in("root"), "solo").status() == 200
    expect solo_on(["2027-12-02", "2028-06-01"]) == [1200, 1200]
    expect corrections_of(2027)[0].withdrawn is not none and corrections_of(2028).is_empty()
  })
}

test "a waiting list that overrides the boat doesn't stop a withdrawal" {
  with_list(root => {
    _ = correct(root, "solo", 1200, december)
    publish_overridden(root, 1300)
    expect scenes.withdraw(root, "solo").status() == 200
    expect solo_on(["2027-12-02", "2028-01-02"]) == [1100, 1300]
  })
}

// Two clubs find that the Solo sails to 1090, and it's corrected to 1140 by mistake.
fn with_mistake(scene: fn(TestClient)) {
  with_server(() => {
    people = federation()
    _ = publish_year(people.root, 2027)
    scenes.sail_season(people, 2026, [("laser", 3000), ("solo", 3270)])
    expect correct(people.root, "solo", 1140).status() == 201
    scene(people.root)
  })
}

test "a withdrawal can't leave a waiting list to move a boat against its evidence" {
  with_mistake(root => {
    expect scenes.solo_in(publish_year(root, 2028)) == (1090, 1118, "limited")
    expect refusal_of(scenes.withdraw(root, "solo")) == (409, "list_relies_on_it")
    expect solo_on(["2027-03-02", "2028-01-02"]) == [1140, 1118]
    _ = correct(root, "solo", 1100)
    expect solo_on(["2027-03-02", "2028-01-02"]) == [1100, 1100]
  })
}

test "a correction that goes against the evidence can be withdrawn if the list overrides the boat" {
  with_mistake(root => {
    publish_overridden(root, 1090)
    expect scenes.withdraw(root, "solo").status() == 200
    expect solo_on(["2027-03-02", "2028-01-02"]) == [1100, 1090]
  })
}

test "a withdrawal can't leave a waiting list in the way of a scheduled number" {
  with_list(root => {
    _ = correct(root, "solo", 1150, "2028-03-01T00:00:00Z")
    _ = correct(root, "solo", 1100)
    expect publish_year(root, 2028).status() == 201
    expect refusal_of(scenes.withdraw(root, "solo")) == (409, "list_relies_on_it")
    expect corrections_of(2027).map(shown => shown.withdrawn) == [none, none]
  })
}

test "a waiting list relies even on a correction that's within the limit" {
  has_evidence = each(false, true)
  with_server(() => {
    people = federation()
    root = people.root
    _ = publish_year(root, 2027)
    if has_evidence {
      scenes.sail_season(people, 2026, [("laser", 3000), ("solo", 3366)])
    }

    _ = correct(root, "solo", 1110, december)
    _ = publish_year(root, 2028)
    reply = scenes.withdraw(root, "solo")
    numbers = solo_on(["2027-12-02", "2028-01-02"])
    expect reply.text_at("error") == "list_relies_on_it"
    expect numbers == [1110, if has_evidence { 1122 } else { 1110 }]
  })
}

test "a waiting list relies on any correction that came before it, and none that came after" {
  with_list(root => {
    _ = correct(root, "solo", 1100, november)
    _ = publish_year(root, 2028)
    _ = correct(root, "solo", 1200)
    wait(1h)
    expect scenes.withdraw(root, "solo").status() == 200
    expect scenes.withdraw(root, "solo").text_at("error") == "list_relies_on_it"
    expect solo_on(["2027-12-02", "2028-01-02"]) == [1100, 1100]
  })
}

test "a withdrawal before two waiting lists needs both to override the boat" {
  overridden = each(2027, 2028)
  with_server(() => {
    scenarios.move_clock(-90 * 24h)
    expect publish_year(federation().root, 2026).status() == 201
    scenarios.move_clock(90 * 24h)
    root = scenes.log_in("root")
    _ = correct(root, "solo", 1100)
    for (year, start) in [(2027, december), (2028, "2028-01-01T00:00:00Z")] {
      _ = make_draft(root, year)
      if year == overridden { _ = set_override(root, year, "solo", 1100, "Same sail") }

      revision = root.get("/drafts/{year}").int_at("revision")
      expect publish(root, year, revision, start).status() == 201
    }

    expect scenes.withdraw(root, "solo").text_at("error") == "list_relies_on_it"
  })
}

test "once the clock is set back, a waiting list can rely on a correction that came after it" {
  var state = listed_solo()
  next_year = terms.start_of_year(2028)
  _ = correct_solo(edit state, new_year + 1h, none, 1200)
  _ = withdraw_solo(edit state, next_year + 1h)

  // This list keeps the Solo at 1100, but the 1200 applies until an hour after it starts.
  publish_solo(edit state, 2028, next_year - 3h)
  _ = correct_solo(edit state, next_year - 2h, none, 1150)
  expect withdraw_solo(edit state, next_year - 1h) fails error.Error {
    code: "list_relies_on_it",
    ..,
  }
}

test "a withdrawal can go back to a correction that has replaced a waiting list's number" {
  with_list(root => {
    _ = publish_year(root, 2028)
    for number in [1150, 1200] { _ = correct(root, "solo", number, december) }

    expect scenes.withdraw(root, "solo").status() == 200
    expect solo_on(["2027-12-02", "2028-01-02"]) == [1150, 1150]
  })
}

test "a number that a boat goes back to dates from the withdrawal, and has a reason" {
  with_list(root => {
    listed = anonymous().get("/handicaps").json_at("handicaps")
    _ = correct(root, "solo", 1250, december)
    _ = scenes.withdraw(root, "solo")
    wait(1h)
    expect anonymous().get("/handicaps").json_at("handicaps") == listed

    for number in [1150, 1200] { _ = correct(root, "solo", number) }

    wait(1h)
    for (number, reason) in [(1150, "New rig"), (1100, "Wrong boat")] {
      at = json.decode<Moment>(scenes.withdraw(root, "solo").json_at("withdrawn.at"))
      wait(1h)
      given = anonymous().get("/handicaps")
      expect given.int_at("handicaps.1.number") == number
      expect given.text_at("handicaps.1.reason") == reason
      expect given.text_at("handicaps.1.since") == "{at + 1ms}"
    }
  })
}

test "withdrawals that are sent together each take a different correction" {
  with_list(root => {
    for number in [1150, 1200] { _ = correct(root, "solo", number, december) }

    replies = simulate(only: [], () => tasks.map_index(3, _ => scenes.withdraw(root, "solo")))
    outcomes = replies.map(reply => if reply.status() == 200 {
      reply.int_at("number")
    } else {
      reply.status()
    })

    expect outcomes.sorted() == [409, 1150, 1200] and solo_on(["2027-12-02"]) == [1100]
  })
}

test "whatever fails, a withdrawal reaches both lists and the boat or none, and only once" {
  set_time_limit(120s)
  with_list(root => {
    _ = publish_year(root, 2028)
    for number in [1150, 1200] { _ = correct(root, "solo", number, december) }

    client = root.with_header("idempotency-key", "slip")
    reply = simulate(() => scenes.withdraw(client, "solo"))
    is_done = corrections_of(2027)[1].withdrawn is not none
    if reply.end is :status(200) { expect is_done }
    expect corrections_of(2028) == corrections_of(2027)
    expect solo_on(["2027-12-02"]) == [if is_done { 1150 } else { 1200 }]

    expect scenes.withdraw(client, "solo").int_at("number") == 1200
    expect solo_on(["2027-12-02"]) == [1150]
  })
}

test "twin corrections from one millisecond are withdrawn one at a time, from each list" {
  var state = listed_solo()
  publish_solo(edit state, 2028, new_year)
  var tx = saved_state.fake_tx("chair", new_year)
  twin = CorrectionRequest { boat: "solo", number: 1200, reason: "New rig", takes_effect: none }
  for _ in 0..2 { _ = make_correction(edit state, edit tx, twin) }
  for expected in [[false, true, false, true], [true, true, true, true]] {
    _ = withdraw_solo(edit state, new_year)
    expect state.corrections.all().values().map(filed => filed.withdrawn is not none) == expected
  }
}
