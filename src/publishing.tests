import tasks
import server/scenarios { anonymous }
import ./scenes { add_boat, federation, publish_year, sail_season, with_server }

with scenarios

const by_laser = `{"reference":"laser"}`
const ruling = `{"number":1400,"reason":"Smaller sail"}`

test "anyone can fetch the list that was reviewed, with its evidence and reasons" {
  with_server(() => {
    people = federation()
    root = people.root
    sail_season(people, 2026, [("laser", 3000), ("solo", 3450)])
    _ = root.put("/drafts/2027", by_laser)
    _ = root.put("/drafts/2027/overrides/topper", ruling)
    reviewed = root.get("/drafts/2027")
    expect anonymous().get("/lists/2027").status() == 404

    expect root.post("/drafts/2027/publish", `{"revision":2}`).status() == 201
    expect anonymous().get("/lists").int_at("lists.0.year") == 2027
    expect anonymous().get("/lists/2027").json_at("entries") == reviewed.json_at("entries")
    april = anonymous().get("/handicaps?at=2027-04-01T00:00:00Z")
    expect april.int_at("handicaps.1.number") == 1122 and april.int_at("handicaps.2.number") == 1400
    expect april.text_at("handicaps.2.reason") == "Smaller sail"
    expect anonymous().get("/handicaps?at=2027-03-01T09:00:00Z").int_at("handicaps.size") == 0

    expect root.put("/drafts/2027", by_laser).text_at("error") == "already_published"
    expect root.put("/drafts/2027/overrides/solo", ruling).status() == 404
  })
}

test "next year's list moves on from this year's, on New Year's Day" {
  with_server(() => {
    people = federation()
    sail_season(people, 2026, [("laser", 3000), ("solo", 3450)])
    for year in [2027, 2028] { expect publish_year(people.root, year).status() == 201 }

    expect anonymous().get("/handicaps?at=2027-12-31T23:59:59Z").int_at("handicaps.1.number")
      == 1122
    expect anonymous().get("/handicaps?at=2028-01-01T00:00:00Z").int_at("handicaps.1.number")
      == 1144
  })
}

test "a list takes effect in the future, and in its own year" {
  with_server(() => {
    root = federation().root
    for (year, start, refusal) in [
      (2027, "2027-03-01T09:00:00Z", "backdated"),
      (2027, "2028-01-01T00:00:00Z", "bad_year"),
      (2028, "2027-12-31T23:59:59Z", "bad_year"),
    ] {
      revision = root.put("/drafts/{year}", by_laser).int_at("revision")
      approval = json.object().put("revision", revision).put("takes_effect", start).finish()
      expect root.post("/drafts/{year}/publish", approval).text_at("error") == refusal
    }
  })
}

test "a draft that lacks a boat, or that a later list has overtaken, isn't published" {
  with_server(() => {
    root = federation().root
    _ = root.put("/drafts/2027", by_laser)
    _ = add_boat(root, "moth", 600)
    expect root.post("/drafts/2027/publish", `{"revision":1}`).text_at("error") == "stale_draft"
    expect publish_year(root, 2028).status() == 201
    expect root.post("/drafts/2027/publish", `{"revision":1}`).text_at("error")
      == "already_published"
  })
}

test "an override that races with publishing is neither lost nor slipped in" {
  with_server(() => {
    root = federation().root
    _ = root.put("/drafts/2027", by_laser)
    statuses = simulate(only: [], () => tasks.map_index(2, i => {
      if i == 0 {
        return root.post("/drafts/2027/publish", `{"revision":1}`).status()
      }

      root.put("/drafts/2027/overrides/solo", ruling).status()
    }))

    expect statuses == [201, 404] or statuses == [409, 200]
  })
}
