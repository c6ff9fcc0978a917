import server/scenarios
import ./scenes {
  add_boat, federation, last_june, make_draft, send_race, set_override, with_server,
}

with scenarios

test "a preview shows the new winner, and leaves the real result alone" {
  with_server(() => {
    scenes.People { root, ann, .. } = federation()
    sent = send_race(ann, "north", last_june, [("laser", 3000), ("solo", 3450)])
    _ = make_draft(root, 2027)
    _ = set_override(root, 2027, "solo", 1200)

    shown = root.get("/drafts/2027/preview")
    expect shown.int_at("races.0.places_changed") == 2
    expect shown.json_at("races.0.results.1.as_raced")
      == `{"number":1100,"corrected_seconds":3136,"place":2}`
    expect shown.json_at("races.0.results.1.with_draft")
      == `{"number":1200,"corrected_seconds":2875,"place":1}`
    expect ann.get("/clubs/north/races/{sent.text_at("id")}").body == sent.body
    expect ann.get("/drafts/2027/preview").status() == 403
  })
}

test "a preview comes in pages or for one club, and needs every boat that raced" {
  with_server(() => {
    scenes.People { root, ann, bo } = federation()
    _ = send_race(ann, "north", last_june, [("laser", 3000)])
    _ = send_race(bo, "south", last_june, [("laser", 3000)])
    _ = make_draft(root, 2027)
    next = root.get("/drafts/2027/preview?limit=1").text_at("next")
    expect root.get("/drafts/2027/preview?from={next}").text_at("races.0.club") == "south"
    expect root.get("/drafts/2027/preview?club=south").text_at("races.0.club") == "south"
    expect root.get("/drafts/2027/preview?club=west").status() == 404

    _ = add_boat(root, "moth", 600)
    _ = send_race(bo, "south", "2026-07-01T11:00:00Z", [("moth", 2000)])
    expect root.get("/drafts/2027/preview").text_at("error") == "stale_draft"
  })
}
