import tasks
import server/scenarios
import ./scenes {
  federation, last_june, make_draft, restart, sail_season, send_race, two_clubs, with_server,
}

with scenarios

test "a draft moves a well-raced boat by the limit, and leaves an unraced one" {
  with_server(() => {
    people = federation()
    sail_season(people, 2026, [("laser", 3000), ("solo", 3450)])
    expect make_draft(people.root, 2027).status() == 200

    shown = people.root.get("/drafts/2027")
    expect shown.int_at("entries.1.drafted") == 1122
    expect shown.json_at("entries.1.evidence")
      == `{"races":10,"counted_races":10,"clubs":2,`
        + `"finishes":10,"stragglers":0,"chain":"several_clubs","estimate":1150}`
    expect shown.int_at("entries.2.drafted") == 1300
    expect shown.text_at("entries.2.finding") == "too_little_evidence"

    restart(["YEARLY_LIMIT_PERCENT=3"])
    expect make_draft(people.root, 2027).int_at("entries.1.drafted") == 1133
  })
}

test "boats keep their numbers once their chain to the reference is too old to count" {
  with_server(() => {
    people = federation()
    sail_season(people, 2023, [("laser", 3000), ("solo", 3450)])
    sail_season(people, 2024, [("solo", 3000), ("topper", 4000)])
    recent = make_draft(people.root, 2027)
    expect recent.text_at("entries.2.finding") == "no_chain"
    expect recent.int_at("entries.2.drafted") == 1300

    longer = make_draft(people.root, 2027, `{"reference":"laser","seasons":4}`)
    expect longer.int_at("entries.2.drafted") == 1326
    expect longer.int_at("revision") == 2
  })
}

test "a draft is the committee's, for a year that's near and a registered reference" {
  with_server(() => {
    scenes.People { root, ann, .. } = federation()
    expect make_draft(root, each(2026, 2029)).text_at("error") == "bad_year"
    expect make_draft(root, 2027, `{"reference":"ark"}`).text_at("error") == "unknown_boat"
    expect root.get("/drafts/2027").status() == 404
    expect make_draft(ann, 2027).status() == 403
    expect ann.get("/drafts/2027").status() == 403
  })
}

test "a draft takes 1 to 10 seasons and a min_races of 1 or more, and a refusal changes nothing" {
  with_server(() => {
    root = two_clubs()
    _ = make_draft(root, 2027)
    for setting in [`"seasons":0`, `"seasons":11`, `"min_races":0`] {
      expect make_draft(root, 2027, `{"reference":"laser",` + setting + "}").status() == 400
    }

    expect root.get("/drafts/2027").int_at("revision") == 1
    widest = `{"reference":"laser","seasons":10,"min_races":1}`
    expect make_draft(root, 2027, widest).int_at("revision") == 2
  })
}

test "a slow draft doesn't replace a newer one" {
  with_server(() => {
    root = federation().root
    replies = simulate(only: [], () => tasks.map_index(3, _ => make_draft(root, 2027)))
    saved = json.decode<DraftView>(root.get("/drafts/2027").body)
    expect drafts_in(replies).all(made => made.drafted_at <= saved.drafted_at)
  })
}

test "however drafts, results and an override overlap, no revision loses what an earlier one had" {
  has_draft = each(false, true)
  with_server(() => {
    scenes.People { root, ann, .. } = federation()
    if has_draft { _ = make_draft(root, 2027) }
    replies = simulate(only: [], () => tasks.map_index(5, i => match i {
      0 => scenes.set_override(root, 2027, "solo", 1200)
      1 => send_race(ann, "north", last_june, [("laser", 3000), ("solo", 3450)])
      else => make_draft(root, 2027)
    }))

    made = drafts_in(replies[2..])
    expect not made.is_empty()
    expect made.map(one => one.drafted_at).is_sorted()
    expect made.map(one => one.entries[1].evidence.races).is_sorted()
    expect root.get("/drafts/2027/evidence/solo").int_at("clubs.size")
      == made[made.size - 1].entries[1].evidence.clubs
    if has_draft {
      expect root.get("/drafts/2027").int_at("entries.1.number") == 1200
    }

    // One that overlaps no other is saved, even if the clock has been set back.
    scenarios.move_clock(-1h)
    expect make_draft(root, 2027).int_at("entries.1.evidence.races") == 1
  })
}

// The drafts that were saved, in order. Any other has to be told that it was overtaken.
fn drafts_in(replies: [scenarios.Reply]) -> List<DraftView> {
  replies
    .filter(reply => reply.status() == 200 or reply.text_at("error") != "overtaken")
    .map(reply => json.decode<DraftView>(reply.body))
    .sorted_by(made => made.revision)
}
