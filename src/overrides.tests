// Scenes about overrides, and how a correction or a withdrawal makes one stale.
import random
import server/scenarios { Reply, TestClient, anonymous }
import ./scenes {
  correct, federation, make_draft, publish, publish_year, refusal_of, restart, set_override,
  with_server, withdraw,
}

with scenarios

test "an override needs a reason, outlasts a new draft and can be cleared" {
  with_server(() => {
    scenes.People { root, ann, .. } = federation()
    _ = make_draft(root, 2027)
    for unexplained in [`{"number":1200}`, `{"number":1200,"reason":" "}`] {
      expect root.put("/drafts/2027/overrides/solo", unexplained).text_at("field") == "reason"
    }

    expect set_override(root, 2027, "ark", 1200).status() == 404
    expect set_override(ann, 2027, "solo", 1200).status() == 403
    expect set_override(root, 2027, "solo", 1200).int_at("revision") == 2

    again = make_draft(root, 2027)
    expect again.int_at("entries.1.number") == 1200 and again.int_at("entries.1.drafted") == 1100
    expect again.text_at("entries.1.override.reason") == "Smaller sail"
    expect root.delete("/drafts/2027/overrides/solo").int_at("revision") == 4
    expect root.get("/drafts/2027").int_at("entries.1.number") == 1100
  })
}

fn override_in_2028(root: TestClient, boat: Str) {
  expect set_override(root, 2028, boat, 1110).status() == 200
}

// This year's list is in force, and next year's draft overrides the Solo.
fn with_override(scene: fn(TestClient)) {
  with_server(() => {
    root = federation().root
    _ = publish_year(root, 2027)
    _ = make_draft(root, 2028)
    override_in_2028(root, "solo")
    scene(root)
  })
}

fn publish_as_it_is(root: TestClient) -> Reply {
  publish(root, 2028, root.get("/drafts/2028").int_at("revision"))
}

fn check_stale(refusal: Reply, boat: Str) {
  expect refusal_of(refusal) == (409, "stale_override")
  expect refusal.text_at("message").contains(boat)
}

test "an override from before a correction has to be set again or cleared" {
  is_cleared = each(false, true)
  with_override(root => {
    _ = correct(root, "solo", 1200)
    expect publish_as_it_is(root).text_at("error") == "stale_draft"
    check_stale(publish_year(root, 2028), "solo")
    saved = root.get("/drafts/2028")
    expect saved.int_at("entries.1.override.number") == 1110

    restart()
    check_stale(publish_as_it_is(root), "solo")
    expect root.get("/drafts/2028").body == saved.body
    expect anonymous().get("/lists/2028").status() == 404

    if is_cleared {
      _ = root.delete("/drafts/2028/overrides/solo")
    } else {
      override_in_2028(root, "solo")
    }

    expect publish_as_it_is(root).int_at("entries.1.number") == if is_cleared { 1200 } else { 1110 }
  })
}

test "another boat's correction doesn't make an override stale" {
  with_override(root => {
    _ = correct(root, "laser", 1200)
    expect publish_year(root, 2028).int_at("entries.1.number") == 1110
  })
}

const boats = ["laser", "solo"]

type Step = set | clear | correct | schedule | withdraw | redraft | set_clock_back | restart

test "a list is refused just while an override predates its boat's last correction or withdrawal" {
  set_time_limit(120s)
  var rng = random.new(each(0..24))
  with_override(root => {
    var is_set = [false, true], is_stale = [false, false], steps_left = rng.below(25)
    while steps_left > 0 or is_stale.has(true) {
      steps_left -= 1
      (step, boat) = (Step.all[rng.below(Step.all.size)], rng.below(boats.size))
      match step {
        :set => override_in_2028(root, boats[boat])
        :clear => expect root.delete("/drafts/2028/overrides/{boats[boat]}").status() == 200
        :correct => expect correct(root, boats[boat], 1100).status() == 201
        :schedule => expect correct(root, boats[boat], 1150, "2027-12-01T00:00:00Z").status() == 201
        :withdraw => if withdraw(root, boats[boat]).status() != 200 { continue }
        :redraft => expect make_draft(root, 2028).status() == 200
        :set_clock_back => scenarios.move_clock(-10m)
        :restart => scenarios.start([])
      }

      if step is :set | :clear {
        is_set[boat] = step is :set
        is_stale[boat] = false
      }

      if step is :correct | :schedule | :withdraw { is_stale[boat] = is_set[boat] }
      if is_stale.find(true) is some(first) { check_stale(publish_year(root, 2028), boats[first]) }
    }

    expect publish_year(root, 2028).status() == 201
  })
}
