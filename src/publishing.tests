import tasks
import server/scenarios { anonymous }
import ./scenes {
  add_boat, federation, make_draft, publish_year, refusal_of, restart, sail_season, set_override,
  two_clubs, with_server,
}

with scenarios

test "anyone can fetch the list that was reviewed, with its evidence and reasons" {
  with_server(() => {
    people = federation()
    root = people.root
    sail_season(people, 2026, [("laser", 3000), ("solo", 3450)])
    _ = make_draft(root, 2027)
    _ = set_override(root, 2027, "topper", 1400)
    reviewed = root.get("/drafts/2027")
    expect anonymous().get("/lists/2027").status() == 404

    expect scenes.publish(root, 2027, 2).status() == 201
    expect anonymous().get("/lists").int_at("lists.0.year") == 2027
    expect anonymous().get("/lists/2027").json_at("entries") == reviewed.json_at("entries")
    april = anonymous().get("/handicaps?at=2027-04-01T00:00:00Z")
    expect april.int_at("handicaps.1.number") == 1122 and april.int_at("handicaps.2.number") == 1400
    expect april.text_at("handicaps.2.reason") == "Smaller sail"
    expect anonymous().get("/handicaps?at=2027-03-01T09:00:00Z").int_at("handicaps.size") == 0

    expect make_draft(root, 2027).text_at("error") == "already_published"
    expect set_override(root, 2027, "solo", 1400).status() == 404
  })
}

test "a boat with no chain keeps its number through a new draft, another's override and publishing" {
  with_server(() => {
    people = federation()
    sail_season(people, 2026, [("solo", 3000), ("topper", 4000)])
    _ = make_draft(people.root, 2027)
    _ = set_override(people.root, 2027, "topper", 1400)
    expect publish_year(people.root, 2027).text_at("entries.1.finding") == "no_chain"

    april = anonymous().get("/handicaps?at=2027-04-01T00:00:00Z")
    expect april.int_at("handicaps.1.number") == 1100 and april.int_at("handicaps.2.number") == 1400
  })
}

test "next year's list moves on from this year's, on New Year's Day" {
  with_server(() => {
    people = federation()
    sail_season(people, 2026, [("laser", 3000), ("solo", 3450)])
    for year in [2027, 2028] { expect publish_year(people.root, year).status() == 201 }

    expect anonymous().get("/handicaps?at=2027-12-31T23:59:59Z").int_at("handicaps.1.number")
      == 1122
    expect anonymous().get("/handicaps?at=2028-01-01T00:00:00Z").int_at("handicaps.1.number")
      == 1144
  })
}

test "a list takes effect in the future, and in its own year" {
  with_server(() => {
    root = federation().root
    for (year, start, refusal) in [
      (2027, "2027-03-01T09:00:00Z", "backdated"),
      (2027, "2028-01-01T00:00:00Z", "bad_year"),
      (2028, "2027-12-31T23:59:59Z", "bad_year"),
    ] {
      revision = make_draft(root, year).int_at("revision")
      expect scenes.publish(root, year, revision, start).text_at("error") == refusal
    }
  })
}

test "a draft that lacks a boat, or that a later list has overtaken, isn't published" {
  with_server(() => {
    root = federation().root
    _ = make_draft(root, 2027)
    _ = add_boat(root, "moth", 600)
    expect scenes.publish(root, 2027, 1).text_at("error") == "stale_draft"
    expect publish_year(root, 2028).status() == 201
    expect scenes.publish(root, 2027, 1).text_at("error") == "already_published"
  })
}

test "a draft that passes a limit that's since been lowered has to be made again" {
  with_server(() => {
    people = federation()
    sail_season(people, 2026, [("laser", 3000), ("solo", 4500)])
    restart(["YEARLY_LIMIT_PERCENT=20"])
    expect make_draft(people.root, 2027).int_at("entries.1.number") == 1320

    restart(["YEARLY_LIMIT_PERCENT=2"])
    expect scenes.publish(people.root, 2027, 1).status() == 409
    expect publish_year(people.root, 2027).int_at("entries.1.number") == 1122
  })
}

test "a draft that was made again after its review isn't published as the old revision" {
  with_server(() => {
    people = federation()
    _ = make_draft(people.root, 2027)
    sail_season(people, 2026, [("laser", 3000), ("solo", 3450)])
    _ = make_draft(people.root, 2027)
    for other in [1, 3] {
      expect scenes.publish(people.root, 2027, other).text_at("error") == "wrong_revision"
    }

    expect scenes.publish(people.root, 2027, 2).status() == 201
  })
}

test "a request to publish that's wrong in several ways gets its refusals in one order" {
  with_server(() => {
    root = two_clubs()
    (last_year, corrected, after) =
      ("2026-06-01T00:00:00Z", "2028-03-01T00:00:00Z", "2028-03-02T00:00:00Z")
    expect publish_year(root, 2027).status() == 201
    _ = make_draft(root, 2028)
    expect set_override(root, 2028, "solo", 1110).int_at("revision") == 2
    expect scenes.correct(root, "solo", 1100, corrected).status() == 201
    exclusion = scenes.exclude(root, "a").text_at("id")
    expect refusal_of(scenes.publish(root, 2028, 1, last_year)) == (409, "wrong_revision")
    expect refusal_of(scenes.publish(root, 2028, 2, last_year)) == (409, "stale_draft")

    expect root.delete("/exclusions/{exclusion}").status() == 204
    expect refusal_of(scenes.publish(root, 2028, 2, last_year)) == (409, "backdated")
    expect refusal_of(scenes.publish(root, 2028, 2, "2029-01-01T00:00:00Z")) == (400, "bad_year")
    expect refusal_of(scenes.publish(root, 2028, 2)) == (409, "too_early")
    expect refusal_of(scenes.publish(root, 2028, 2, corrected)) == (409, "too_early")
    expect refusal_of(scenes.publish(root, 2028, 2, after)) == (409, "stale_override")

    expect set_override(root, 2028, "solo", 1110).int_at("revision") == 3
    expect scenes.publish(root, 2028, 3, after).status() == 201
    expect refusal_of(scenes.publish(root, 2028, 1)) == (409, "already_published")
  })
}

test "an override that races with publishing is neither lost nor slipped in" {
  with_server(() => {
    root = federation().root
    _ = make_draft(root, 2027)
    statuses = simulate(only: [], () => tasks.map_index(2, i => {
      if i == 0 { return scenes.publish(root, 2027, 1).status() }

      set_override(root, 2027, "solo", 1400).status()
    }))

    expect statuses == [201, 404] or statuses == [409, 200]
  })
}
