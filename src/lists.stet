// What's been published, for anyone to fetch.
import error
import json { Json }
import server/http { Anyone, Request }
import server/verbs { Verbs }
import ./draft { Policy }
import ./drafts { EntryView }
import ./exclusions { ExclusionView }
import ./history { History }
import ./renumbering
import ./state { Correction, State, database }
import ./terms { DateTime, Number, Year }

pub fn add_routes(edit router: http.Router<Text>) {
  router.read("GET /lists", index)
  router.read("GET /lists/:year", show)
  router.read("GET /handicaps", handicaps)
}

data Summary is Json { year: Int, published_at: Moment, takes_effect: Moment }
data Lists is Json { lists: List<Summary> }

fn index(_: Anyone, request: Request) -> Lists {
  database.read(request, state => {
    var lists = List<Summary>()
    for row in state.lists.all() {
      list = row.value()
      lists.push(Summary {
        year: row.key(),
        published_at: list.published_at,
        takes_effect: list.takes_effect,
      })
    }

    Lists { lists }
  })
}

pub data ListView is Json {
  year: Year,
  published_at: Moment,
  takes_effect: Moment,
  drafted_at: Moment,
  policy: Policy,
  limit_percent: Int,
  entries: List<EntryView>,
  exclusions: List<ExclusionView>,
  corrections: List<Correction>,
}

pub fn view(state: State, year: Year) -> ListView {
  claim succeeds == (state.lists.row(year) is not none)
  claim if succeeds and state.lists.row(year) is some(saved) {
    result.takes_effect == saved.takes_effect
      and result.policy == saved.draft.policy
      and result.limit_percent == saved.draft.limit_percent
      and result.entries.size == saved.draft.entries.size
      and every i, entry in saved.draft.entries { result.entries[i].shows(entry) }
      and result.exclusions.size == saved.draft.exclusions.size
      and every i, applied in saved.draft.exclusions { result.exclusions[i].shows(applied) }
  }

  claim every id: Text {
    if succeeds and state.corrections.row((year, id)) is some(correction) {
      result.corrections.has(correction)
    }
  }

  list = error.found(state.lists.get(year))
  ListView {
    year,
    published_at: list.published_at,
    takes_effect: list.takes_effect,
    drafted_at: list.draft.drafted_at,
    policy: list.draft.policy,
    limit_percent: list.draft.limit_percent,
    entries: list.draft.entries.map(drafts.entry_view),
    exclusions: list.draft.exclusions.map(exclusions.applied_view),
    corrections: state.corrections.all().under(year).values(),
  }
}

fn show(_: Anyone, request: Request, year: Year) -> ListView {
  database.read(request, state => view(state, year))
}

data When is http.Query { at: DateTime? }
data Handicap is Json { boat: Text, number: Number, since: Moment, list: Year?, reason: Text? }
data Handicaps is Json { at: Moment, handicaps: List<Handicap> }

// The published numbers for a race that starts at a given moment.
fn handicaps(_: Anyone, request: Request, when: When) -> Handicaps {
  at: Moment = when.at else Clock.now()
  renumbering.wait_for_save()
  database.read(request, state => Handicaps {
    at,
    handicaps: state.boats.all()
      .to_list()
      .filter_map(((code, boat)) => handicap(code, boat.history, at)),
  })
}

// A provisional number is left out, so that registering a boat doesn't alter a past day's list.
fn handicap(boat: Str, history: History, at: Moment) -> Handicap? {
  (rating, withdrawal) = (history.at(at), history.restored_by(at))
  plain = Handicap {
    boat,
    number: rating.number,
    since: withdrawal?.at else rating.takes_effect,
    list: none,
    reason: withdrawal?.reason,
  }

  match rating.source {
    :provisional => none
    :drafted(year, _) => Handicap { ..plain, list: year }
    :overridden(year, reason) => Handicap { ..plain, list: year, reason }
    :corrected(reason) => Handicap { ..plain, reason }
  }
}
