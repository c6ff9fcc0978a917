import server/scenarios { TestClient, anonymous }
import ./scenes {
  add_boat, add_club_with_secretary, first_race, last_june, make_draft, publish, restart, send_race,
  set_override, solo_in, three_clubs, with_server,
}
import ./draft { Draft, Policy }
import ./state { PublishedList }
import ./survey { Evidence }

with scenarios

// Each row's club, races, counted races, finishes, stragglers and the number that it sailed to.
fn rows_at(client: TestClient, path: Str) -> List<Text> {
  json.decode<BreakdownView>(client.get(path).body).clubs.map(row => {
    RowView { club, races, counted_races, finishes, stragglers, sailed_to } = row
    number = if sailed_to is some(found) { "{found}" } else { "-" }
    "{club} {races} {counted_races} {finishes} {stragglers} {number}"
  })
}

test "a draft has a row for each club with a used finish or a straggler, until it's made again" {
  with_server(() => {
    scenes.People { root, ann, .. } = three_clubs()
    times = [("laser", 3000), ("laser", 3000), ("solo", 6000)]
    _ = send_race(add_club_with_secretary(root, "west", "wes"), "west", last_june, times)
    expect solo_in(make_draft(root, 2027)) == (1120, 1120, "estimated")

    (solo, laser) = ("/drafts/2027/evidence/solo", "/drafts/2027/evidence/laser")
    rows = rows_at(root, solo)
    expect rows
      == ["east 8 6 8 0 1200", "north 6 6 6 0 1110", "south 5 5 5 0 1120", "west 0 0 0 1 -"]
    expect root.get(solo).json_at("clubs.3")
      == `{"club":"west","races":0,"counted_races":0,"finishes":0,"stragglers":1}`
    expect rows_at(root, laser) == ["east 8 6 8 0 933", "north 6 6 6 0 1009", "south 5 5 5 0 1000"]

    expect ann.delete("/clubs/north/races/{first_race(ann, "north")}").status() == 204
    _ = add_club_with_secretary(root, "bay", "bea")
    _ = set_override(root, 2027, "solo", 1200)
    _ = make_draft(root, 2028)
    expect rows_at(root, solo) == rows

    _ = make_draft(root, 2027)
    expect rows_at(root, solo)[..2] == ["east 8 5 8 0 1200", "north 5 5 5 0 1110"]
  })
}

test "excluded results are in no row" {
  with_server(() => {
    root = three_clubs().root
    _ = scenes.exclude(root, "east", boat: "solo")
    _ = make_draft(root, 2027)
    expect rows_at(root, "/drafts/2027/evidence/solo")
      == ["north 6 5 6 0 1110", "south 5 5 5 0 1120"]
  })
}

test "a draft's rows are the committee's, for a year and a boat that it has" {
  with_server(() => {
    scenes.People { root, ann, .. } = three_clubs()
    _ = add_boat(root, "topper", 1300)
    _ = make_draft(root, 2027)
    _ = add_boat(root, "moth", 600)
    expect root.get("/drafts/2027/evidence/topper").body == `{"clubs":[]}`
    for path in ["2028/evidence/solo", "2027/evidence/ark", "2027/evidence/moth"] {
      expect root.get("/drafts/{path}").status() == 404
    }

    expect ann.get("/drafts/2027/evidence/solo").status() == 403
    expect anonymous().get("/drafts/2027/evidence/solo").status() == 401
  })
}

const listed_solo = "/lists/2027/evidence/solo"

test "the committee sees all of a list's rows, and a secretary those of the clubs they serve now" {
  with_server(() => {
    scenes.People { root, ann, .. } = three_clubs()
    (idle, stranger) = (add_club_with_secretary(root, "west", "wes"), scenes.sign_up("an"))
    expect scenes.publish_year(root, 2027).status() == 201
    (east, north, south) = ("east 8 6 8 0 1200", "north 6 6 6 0 1110", "south 5 5 5 0 1120")
    expect rows_at(root, listed_solo) == [east, north, south]
    expect rows_at(ann, listed_solo) == [north]
    expect idle.get(listed_solo).body == `{"clubs":[]}`
    expect stranger.get(listed_solo).status() == 403
    expect anonymous().get(listed_solo).status() == 401
    expect not anonymous().get("/lists/2027").contains("north")

    expect root.put("/clubs/east/secretaries/ann", "").status() == 204
    expect rows_at(ann, listed_solo) == [east, north]
    expect root.delete("/clubs/north/secretaries/ann").status() == 204
    expect rows_at(ann, listed_solo) == [east]
    expect root.delete("/clubs/east/secretaries/ann").status() == 204
    expect ann.get(listed_solo).status() == 403

    expect root.put("/committee/an", "").status() == 204
    expect rows_at(scenes.log_in("an"), listed_solo) == [east, north, south]
  })
}

test "a list's rows are its draft's, from when it's published and for good" {
  with_server(() => {
    scenes.People { root, ann, .. } = three_clubs()
    id = scenes.exclude(root, "east", boat: "solo").text_at("id")
    _ = make_draft(root, 2027)
    reviewed = rows_at(root, "/drafts/2027/evidence/solo")
    for client in [root, ann] { expect client.get(listed_solo).status() == 404 }

    expect ann.delete("/clubs/north/races/{first_race(ann, "north")}").status() == 204
    expect publish(root, 2027, 1).status() == 201
    expect root.get("/drafts/2027/evidence/solo").status() == 404
    expect ann.get("/lists/2027/evidence/ark").status() == 404

    expect root.delete("/exclusions/{id}").status() == 204
    expect make_draft(root, 2027).status() == 409
    expect make_draft(root, 2028).status() == 200
    restart()
    expect rows_at(root, listed_solo) == reviewed
  })
}

test "a list that an earlier release drafted has no rows" {
  now = Clock.now()
  var state = State {}
  state.lists.put(2027, PublishedList {
    draft: Draft(
      [("solo", 1100)],
      [Evidence { estimate: none }],
      Policy { reference: "solo" },
      2,
      now,
    ),
    published_at: now,
    takes_effect: now,
  })

  expect published_for(state, "chair", access.committee_role, 2027, "solo") fails error.Error {
    status: 404,
    ..,
  }
}
