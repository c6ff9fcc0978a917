import server/scenarios { TestClient, anonymous, kill, start }
import ./scenes { add_boat, add_club, first_race, send_race, solo_in, three_clubs, with_server }

with scenarios

const by_laser = `{"reference":"laser"}`

// Each row's club, races, counted races, finishes, stragglers and the number that it sailed to.
fn rows_at(client: TestClient, path: Str) -> List<Text> {
  json.decode<Rows>(client.get(path).body).clubs.map(row => {
    ClubRow { club, races, counted_races, finishes, stragglers, sailed_to } = row
    number = if sailed_to is some(found) { "{found}" } else { "-" }
    "{club} {races} {counted_races} {finishes} {stragglers} {number}"
  })
}

test "a draft has a row for each club with a used finish or a straggler, until it's made again" {
  with_server(() => {
    scenes.People { root, ann, .. } = three_clubs()
    times = [("laser", 3000), ("laser", 3000), ("solo", 6000)]
    _ = send_race(add_club(root, "west", "wes"), "west", "2026-06-01T11:00:00Z", times)
    expect solo_in(root.put("/drafts/2027", by_laser)) == (1120, 1120, "estimated")

    (solo, laser) = ("/drafts/2027/evidence/solo", "/drafts/2027/evidence/laser")
    rows = rows_at(root, solo)
    expect rows
      == ["east 8 6 8 0 1200", "north 6 6 6 0 1110", "south 5 5 5 0 1120", "west 0 0 0 1 -"]
    expect root.get(solo).json_at("clubs.3")
      == `{"club":"west","races":0,"counted_races":0,"finishes":0,"stragglers":1}`
    expect rows_at(root, laser) == ["east 8 6 8 0 933", "north 6 6 6 0 1009", "south 5 5 5 0 1000"]

    expect ann.delete("/clubs/north/races/{first_race(ann, "north")}").status() == 204
    _ = add_club(root, "bay", "bea")
    _ = root.put("/drafts/2027/overrides/solo", `{"number":1200,"reason":"Smaller sail"}`)
    _ = root.put("/drafts/2028", by_laser)
    expect rows_at(root, solo) == rows

    _ = root.put("/drafts/2027", by_laser)
    expect rows_at(root, solo)[..2] == ["east 8 5 8 0 1200", "north 5 5 5 0 1110"]
  })
}

test "excluded results are in no row" {
  with_server(() => {
    root = three_clubs().root
    _ = scenes.exclude(root, "east", boat: "solo")
    _ = root.put("/drafts/2027", by_laser)
    expect rows_at(root, "/drafts/2027/evidence/solo")
      == ["north 6 5 6 0 1110", "south 5 5 5 0 1120"]
  })
}

test "a draft's rows are the committee's, for a year and a boat that it has" {
  with_server(() => {
    scenes.People { root, ann, .. } = three_clubs()
    _ = add_boat(root, "topper", 1300)
    _ = root.put("/drafts/2027", by_laser)
    _ = add_boat(root, "moth", 600)
    expect root.get("/drafts/2027/evidence/topper").body == `{"clubs":[]}`
    for path in ["2028/evidence/solo", "2027/evidence/ark", "2027/evidence/moth"] {
      expect root.get("/drafts/{path}").status() == 404
    }

    expect ann.get("/drafts/2027/evidence/solo").status() == 403
    expect anonymous().get("/drafts/2027/evidence/solo").status() == 401
  })
}
