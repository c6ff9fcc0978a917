import time
import server/saved_state
import server/scenarios { anonymous, wait }
import ./scenes {
  add_boat, federation, make_draft, month, publish, publish_year, send_race, solo_on, with_server,
}
import ./solo { correct_solo, listed_solo, new_year, publish_solo, withdraw_solo }
import ./terms { start_of_year }

with scenarios

test "a correction leaves an earlier race alone, even one whose results come in later" {
  with_server(() => {
    scenes.People { root, ann, bo } = federation()
    _ = publish_year(root, 2027)
    wait(3h)
    morning = "2027-03-01T11:00:00Z"
    sent = send_race(ann, "north", morning, [("solo", 3450)])
    used = anonymous().get("/handicaps?at={morning}").body

    expect scenes.correct(root, "solo", 1200, "2027-03-01T11:30:00Z").text_at("error")
      == "backdated"
    expect scenes.correct(root, "solo", 1200).status() == 201
    expect add_boat(root, "moth", 600).status() == 201
    wait(3h)

    expect anonymous().get("/handicaps?at={morning}").body == used
    expect ann.get("/clubs/north/races/{sent.text_at("id")}").body == sent.body
    for (start, number) in [(morning, 1100), ("2027-03-01T14:00:00Z", 1200)] {
      expect send_race(bo, "south", start, [("solo", 3450)]).int_at("results.0.score.number")
        == number
    }

    list = anonymous().get("/lists/2027")
    expect list.int_at("entries.1.number") == 1100 and list.int_at("corrections.0.number") == 1200
    expect anonymous().get("/handicaps").text_at("handicaps.1.reason") == "New rig"
  })
}

test "a correction needs the committee, a list and a boat" {
  with_server(() => {
    scenes.People { root, ann, .. } = federation()
    expect scenes.correct(ann, "solo", 1200).status() == 403
    expect scenes.correct(root, "solo", 1200).text_at("error") == "no_list"
    expect scenes.correct(root, "ark", 1200).text_at("error") == "unknown_boat"
  })
}

test "a correction can't start at a time that clubs couldn't read" {
  with_server(() => {
    root = federation().root
    _ = publish_year(root, 2027)
    expect scenes.correct(root, "solo", 1200, "9999-12-31T23:59:59-05:00").status() == 400
  })
}

test "every time that clubs are shown is RFC 3339, at either end of the calendar and in any zone" {
  local = each("0000-01-01T00:00:00", "9999-12-31T23:59:59.999999", "9999-12-31T23:59:60")
  zone = each("Z", "+23:59", "-00:01")
  with_server(() => {
    (root, sent) = (federation().root, "{local}{zone}")
    _ = publish_year(root, 2027)
    if scenes.correct(root, "solo", 1200, sent).status() == 201 {
      expect time.parse(anonymous().get("/lists/2027").text_at("corrections.0.takes_effect"))
        is not none
    }

    given = anonymous().get("/handicaps?at={sent.percent_encode()}")
    if given.status() == 200 {
      expect time.parse(given.text_at("at")) is not none
    } else {
      expect given.text_at("field") == "at" and (zone != "Z" or local.ends_with(":60"))
    }
  })
}

test "next year's list never undoes a correction, whether it's a draft or published" {
  with_server(() => {
    root = federation().root
    _ = publish_year(root, 2027)
    _ = make_draft(root, 2028)
    _ = scenes.correct(root, "solo", 1200)
    expect publish(root, 2028, 1).text_at("error") == "stale_draft"
    expect publish_year(root, 2028).int_at("entries.1.previous") == 1200

    _ = scenes.correct(root, "solo", 1250)
    _ = scenes.correct(root, "solo", 1260, "2028-06-01T00:00:00Z")
    expect solo_on(["2028-01-01", "2028-06-01"]) == [1250, 1260]
    expect anonymous().get("/lists/2027").int_at("corrections.size") == 2
    expect anonymous().get("/lists/2028").int_at("corrections.0.number") == 1250
  })
}

test "a correction dated far ahead holds up the next list until it's replaced" {
  with_server(() => {
    root = federation().root
    _ = publish_year(root, 2027)
    _ = scenes.correct(root, "solo", 1200, "2072-06-01T00:00:00Z")
    expect publish_year(root, 2028).text_at("error") == "too_early"
    _ = scenes.correct(root, "solo", 1150, "2027-06-01T00:00:00Z")
    expect publish_year(root, 2028).status() == 201
    expect solo_on(["2073-01-01"]) == [1150]
  })
}

// The list for 2027 is published, and has room for this many more corrections.
fn nearly_full(room: Int) -> State {
  var state = listed_solo()
  first = correct_solo(edit state, new_year, none)
  var tx = saved_state.fake_tx("chair", new_year + 1m)
  for _ in 1..max_corrections - room { state.corrections.insert((2027, tx.new_id()), first) }

  state
}

test "a scheduled correction can be replaced even if it was the last that the list had room for" {
  var state = nearly_full(room: 1)
  _ = correct_solo(edit state, new_year + 1h, start_of_year(2072))
  expect correct_solo(edit state, new_year + 2h, none) succeeds
  expect publish_solo(edit state, 2028, new_year + 3h) succeeds
}

test "a full list allows a withdrawal, which makes no room for another correction" {
  var state = nearly_full(room: 1)
  _ = correct_solo(edit state, new_year + 1h, start_of_year(2072))
  _ = correct_solo(edit state, new_year + 2h, none)
  for now in [new_year + 3h, new_year + 4h] {
    expect withdraw_solo(edit state, now) succeeds
    expect correct_solo(edit state, now, none) fails error.Error { code: "quota", .. }
  }

  expect state.corrections.size() == max_corrections + 1
  expect publish_solo(edit state, 2028, new_year + 4h) succeeds
}

type Room = Int where 0 <= it <= 3

// Each start is some months from now, or else at once.
test "whatever corrections were sent, the quota holds and the next list can be published" (
  room: Room,
  starts: [u8?; 5],
) {
  var state = nearly_full(room), now = new_year
  for i, months in starts {
    now += 1h
    _ = correct_solo(edit state, now, months.map(count => now + month * count + 24h)) catch e {
      expect i >= room and e.code == "quota"
    }
  }

  now += 1h
  if state.latest_rating("solo") is some(last) and last.takes_effect > now {
    expect correct_solo(edit state, now, none) succeeds
  }

  expect state.corrections.size() <= max_corrections + 1
  expect publish_solo(edit state, 2028, now) succeeds
}
