// Generated years of lists, corrections and withdrawals, against a plain model of one boat's
// numbers.
import error
import time
import ./scenes { month }
import ./solo { correct_solo, listed_solo, new_year, publish_solo, withdraw_solo }
import ./terms { start_of_year }

type Months = Int where 0 <= it <= 14
type Slip = Int where 0 <= it <= 2
type Event = correct(number: Slip, start: Months?) | withdraw | publish | pass(Months)
type Events = List<Event> where it.size <= 30

// A number, in a plain model of the Solo's history.
data Span { number: Int, is_listed: Bool, start: Moment, end: Moment? = none }

fn span_at(spans: [Span], moment: Moment) -> Span {
  spans.last_where(span => span.start <= moment and moment < (span.end else (moment + 1ms)))
    else spans[0]
}

// The Solo has no evidence, so only a correction or a withdrawal may be seen to move it.
fn has_unexplained_move(spans: [Span]) -> Bool {
  spans.any(span => {
    before = span_at(spans, span.start - 1ms)
    span.is_listed and span_at(spans, span.start) == span and before.number != span.number
  })
}

test "over the years, withdrawals work unless a list is waiting, and no list moves a kept boat" (
  events: Events,
) {
  var state = listed_solo(), now = new_year
  var spans: List<Span> = [Span { number: 1100, is_listed: true, start: now + 1ms }]
  for event in events {
    now += 1s
    match event {
      :pass(months) => now += month * months
      :correct(slip, months) => {
        start = months.map(count => now + month * count + 1h)
        made = correct_solo(edit state, now, start, 1100 + 15 * slip)
        spans.push(Span { number: made.number, is_listed: false, start: made.takes_effect })
      }
      :publish => {
        year = time.date(now).year + 1
        last = spans.last_where(span => span.end is none) else panic("a list never ends")
        if state.lists.has(year) { continue }
        if start_of_year(year) <= last.start {
          expect publish_solo(edit state, year, now) fails error.Error { code: "too_early", .. }
          continue
        }

        publish_solo(edit state, year, now)
        spans.push(Span { number: last.number, is_listed: true, start: start_of_year(year) })
      }
      :withdraw => {
        last = spans.find_last_where(span => not span.is_listed and span.end is none) else {
          expect withdraw_solo(edit state, now) fails error.Error { code: "no_correction", .. }
          continue
        }

        if spans[last..].any(span => span.is_listed and now < span.start) {
          expect withdraw_solo(edit state, now) fails error.Error { code: "list_relies_on_it", .. }
        } else {
          expect withdraw_solo(edit state, now).takes_effect == spans[last].start
          spans[last].end = now + 1ms
        }

        expect not has_unexplained_move(spans)
      }
    }
  }

  solo = state.boats.get("solo") else panic("it's registered")
  for change in spans.map(span => span.start) + spans.filter_map(span => span.end) {
    for moment in [change - 1ms, change] {
      expect solo.history.at(moment).number == span_at(spans, moment).number
    }
  }

  for filed in state.corrections.all().values() {
    expect filed.withdrawn.map(withdrawal => withdrawal.at + 1ms)
      == spans.first_where(span => span.start == filed.takes_effect)?.end
  }
}
