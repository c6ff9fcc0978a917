// Generated runs of the committee's work, against a plain model of what a club could work out from
// the published lists.
import json { Json }
import server/scenarios { TestClient, anonymous, wait }
import ./lists
import ./scenes {
  correct, federation, make_draft, month, outrun_the_clock, publish, restart, sail_season,
  set_override, with_server, withdraw,
}
import ./state { Correction, Withdrawal }
import ./terms { NewReason, Number }

with scenarios

type Which = Int where 0 <= it <= 1
type Months = Int where 0 <= it <= 14

// A year is this one or the next, and a start is some months from now, or else the usual one.
type Step =
  | redraft(year: Which)
  | override(year: Which, boat: Which, number: Number?)
  | publish(year: Which, is_redrafted: Bool, start: Months?)
  | correct(boat: Which, number: Number, start: Months?)
  | withdraw(boat: Which)
  | restart

type Steps = List<Step> where it.size <= 10

const movers = ["solo", "topper"]

// A step may be refused.
fn take_step(root: TestClient, step: Step, reason: NewReason) {
  reply = match step {
    :redraft(year) => make_draft(root, 2027 + year)
    :override(year, boat, none) => root.delete("/drafts/{2027 + year}/overrides/{movers[boat]}")
    :override(year, boat, some(number)) =>
      set_override(root, 2027 + year, movers[boat], number, reason)
    :publish(year, is_redrafted, months) => {
      reviewed = if is_redrafted {
        make_draft(root, 2027 + year)
      } else {
        root.get("/drafts/{2027 + year}")
      }

      if reviewed.status() is 404 | 409 { return }
      list = publish(root, 2027 + year, reviewed.int_at("revision"), ahead(months))
      if list.status() == 201 {
        expect list.json_at("entries") == reviewed.json_at("entries")
      }

      list
    }
    :correct(boat, number, months) => correct(root, movers[boat], number, ahead(months), reason)
    :withdraw(boat) => withdraw(root, movers[boat], reason)
    :restart => return restart()
  }

  expect reply.status() < 500
}

fn ahead(months: Months?) -> Text? { months.map(count => "{Clock.now() + month * count + 1h}") }

data Shown is Json { boat: Text, number: Int, since: Moment, reason: Text? }

fn shown_at(moment: Moment) -> List<Shown> {
  json.decode<List<Shown>>(anonymous().get("/handicaps?at={moment}").json_at("handicaps"))
}

data Listed { shown: Shown, withdrawn: Withdrawal? = none }

fn Listed.has_ended(self, moment: Moment) -> Bool {
  @withdrawn is some(withdrawal) and withdrawal.at + 1ms <= moment
}

// Every number that a club can find in the lists, in the order that they were published.
fn public_record() -> List<Listed> {
  var record = List<(Moment, Listed)>()
  for year in [2027, 2028] {
    reply = anonymous().get("/lists/{year}")
    if reply.status() == 404 { continue }
    list = json.decode<lists.ListView>(reply.body)
    for entry in list.entries {
      reason: Text? = entry.override?.reason
      shown = Shown { boat: entry.boat, number: entry.number, since: list.takes_effect, reason }
      record.push((list.published_at, Listed { shown }))
    }

    for correction in list.corrections {
      Correction { boat, number, reason, takes_effect, published_at, withdrawn, .. } = correction
      shown = Shown { boat, number, since: takes_effect, reason }
      record.push((published_at, Listed { shown, withdrawn }))
    }
  }

  record.sorted_by(item => item.0).map(item => item.1)
}

// What a club would work out from the record, by going through its moments in order.
fn worked_out(record: [Listed], boat: Str, moments: [Moment]) -> Shown? {
  var in_force: Listed? = none, shown: Shown? = none
  for moment in moments {
    next: Listed? = record.last_where(listed => {
      listed.shown.boat == boat and listed.shown.since <= moment and not listed.has_ended(moment)
    })

    if next == in_force { continue }
    shown = next?.shown
    if in_force is some(last) and last.has_ended(moment) and next is some(back) {
      reason = back.shown.reason else last.withdrawn?.reason
      shown = Shown { ..back.shown, since: moment, reason }
    }

    in_force = next
  }

  shown
}

test "whatever the committee does, the lists explain every number that clubs are given" (
  steps: Steps,
) {
  set_time_limit(120s)
  with_server(() => {
    people = federation()
    sail_season(people, 2026, [("laser", 3000), ("solo", 3450)])
    for year in [2027, 2028] { _ = make_draft(people.root, year) }
    for i, step in steps {
      race_start = Clock.now()
      used = shown_at(race_start)
      take_step(people.root, step, "Reason {i}")
      expect shown_at(race_start) == used
      wait(1s)
    }

    record = public_record()
    starting: Map<Text, Int> = Map.of_pairs([("laser", 1000), ("solo", 1100), ("topper", 1300)])
    var numbers = copy starting
    changes = record.map(listed => listed.shown.since)
      + record.filter_map(listed => listed.withdrawn.map(withdrawal => withdrawal.at + 1ms))
    moments = changes.flat_map(moment => [moment - 1ms, moment]).sorted()
    for i, moment in moments {
      given = shown_at(moment)
      expect given == numbers.keys().filter_map(boat => worked_out(record, boat, moments[..i + 1]))

      // A withdrawal before its first list takes a boat back to its starting number.
      for boat, number in starting {
        if not given.any(shown => shown.boat == boat) { numbers[boat] = number }
      }

      // Only the Solo has the evidence to move.
      for shown in given {
        last = numbers[shown.boat]
        limit = if shown.boat == "solo" { last * 2 / 100 } else { 0 }
        expect shown.reason is not none or (shown.number - last).abs() <= limit
        numbers[shown.boat] = shown.number
      }
    }
  })
}

// Whatever has a date is an hour or more away.
test "whatever the committee does at once, clubs have it as soon as the reply has come" (
  steps: Steps,
) {
  set_time_limit(120s)
  with_server(() => {
    root = federation().root
    for year in [2027, 2028] { _ = make_draft(root, year) }
    outrun_the_clock()
    for i, step in steps {
      take_step(root, step, "Reason {i}")
      given = json.decode<List<Shown>>(anonymous().get("/handicaps").json_at("handicaps"))
      expect given == shown_at(Clock.now() + 1m)
    }
  })
}
