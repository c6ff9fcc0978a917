import server/scenarios { kill, start }
import ./scenes { federation, sail_season, with_server }

with scenarios

const by_laser = `{"reference":"laser"}`

test "a draft moves a well-raced boat by the limit, and leaves an unraced one" {
  with_server(() => {
    people = federation()
    sail_season(people, 2026, [("laser", 3000), ("solo", 3450)])
    expect people.root.put("/drafts/2027", by_laser).status() == 200

    shown = people.root.get("/drafts/2027")
    expect shown.int_at("entries.1.drafted") == 1122
    expect shown.json_at("entries.1.evidence")
      == `{"races":10,"counted_races":10,"clubs":2,`
        + `"finishes":10,"stragglers":0,"chain":"several_clubs","estimate":1150}`
    expect shown.int_at("entries.2.drafted") == 1300
    expect shown.text_at("entries.2.finding") == "too_little_evidence"

    kill()
    start(["YEARLY_LIMIT_PERCENT=3"])
    expect people.root.put("/drafts/2027", by_laser).int_at("entries.1.drafted") == 1133
  })
}

test "boats keep their numbers once their chain to the reference is too old to count" {
  with_server(() => {
    people = federation()
    sail_season(people, 2023, [("laser", 3000), ("solo", 3450)])
    sail_season(people, 2024, [("solo", 3000), ("topper", 4000)])
    recent = people.root.put("/drafts/2027", by_laser)
    expect recent.text_at("entries.2.finding") == "no_chain"
    expect recent.int_at("entries.2.drafted") == 1300

    longer = people.root.put("/drafts/2027", `{"reference":"laser","seasons":4}`)
    expect longer.int_at("entries.2.drafted") == 1326
    expect longer.int_at("revision") == 2
  })
}

test "a draft is the committee's, for a year that's near and a registered reference" {
  with_server(() => {
    scenes.People { root, ann, .. } = federation()
    expect root.put(each("/drafts/2026", "/drafts/2029"), by_laser).text_at("error") == "bad_year"
    expect root.put("/drafts/2027", `{"reference":"ark"}`).text_at("error") == "unknown_boat"
    expect root.get("/drafts/2027").status() == 404
    expect ann.put("/drafts/2027", by_laser).status() == 403
    expect ann.get("/drafts/2027").status() == 403
  })
}

test "an override needs a reason, outlasts a new draft and can be cleared" {
  with_server(() => {
    scenes.People { root, ann, .. } = federation()
    ruling = `{"number":1200,"reason":"Smaller sail"}`
    _ = root.put("/drafts/2027", by_laser)
    for unexplained in [`{"number":1200}`, `{"number":1200,"reason":" "}`] {
      expect root.put("/drafts/2027/overrides/solo", unexplained).text_at("field") == "reason"
    }

    expect root.put("/drafts/2027/overrides/ark", ruling).status() == 404
    expect ann.put("/drafts/2027/overrides/solo", ruling).status() == 403
    expect root.put("/drafts/2027/overrides/solo", ruling).int_at("revision") == 2

    again = root.put("/drafts/2027", by_laser)
    expect again.int_at("entries.1.number") == 1200 and again.int_at("entries.1.drafted") == 1100
    expect again.text_at("entries.1.override.reason") == "Smaller sail"
    expect root.delete("/drafts/2027/overrides/solo").int_at("revision") == 4
    expect root.get("/drafts/2027").int_at("entries.1.number") == 1100
  })
}
