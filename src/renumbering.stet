// What lists, corrections and withdrawals share. Only those three change a boat's number.
import error
import semaphore
import tasks
import ./history { Rating }
import ./state { State }

// Returns when new numbers take effect: as asked, or else at the usual time or as soon after as can
// be.
pub fn choose_start(settled: Moment, asked: Moment?, usual: Moment) -> Moment {
  claim fails == ((asked else (settled + 1ms)) <= settled)
  claim if succeeds { settled < result and (asked is none or asked == result) }

  start = asked else max(usual, settled + 1ms)
  if start <= settled {
    fail error.conflict("numbers can only take effect in the future", code: "backdated")
  }

  start
}

// Gives a boat a new number, which has to have a reason or be within the limit.
pub fn rate(edit state: State, code: Str, rating: Rating) {
  claim if succeeds { was_rated(old state, state, code, rating) }

  var boat = state.boats.get(code) else panic("only a registered boat is rated")
  if not boat.history.add(rating) {
    panic("a number with no reason was checked against the last")
  }

  state.boats.put(code, boat)
}

// Whether a boat's history has gained this rating, and no other.
pub spec fn was_rated(before: State, after: State, code: Str, rating: Rating) -> Bool {
  before.boats.row(code) is some(earlier)
    and after.boats.row(code) is some(later)
    and later.history.ratings == earlier.history.ratings + [rating]
    and later.history.latest() == rating
    and rating.ending is none
}

// New numbers can take effect as soon as their change begins, but a read only sees them once
// they're on the disk. So whoever tells a club its numbers first waits for any such save.
pub locked port Renumbering = semaphore.Semaphore

// Runs a write that gives boats new numbers. Those that take effect at once start in the next
// millisecond, so this waits for that, or a fast caller could read before then.
pub inline fn in_turn<R>(save: fn() -> R fails error.Error) -> R {
  reply = with_turn(() => save())
  wait_for_next_millisecond()
  reply
}

pub fn wait_for_save() {
  with_turn(() => {})
}

inline fn with_turn<R>(work: fn() -> R fails error.Error) -> R {
  semaphore.with_permit(Renumbering, () => work()) catch tasks.CancelReason(_) {
    fail error.unavailable("new numbers are still being saved")
  }
}

fn wait_for_next_millisecond() {
  current = Clock.now().round_down(1ms)
  while Clock.now().round_down(1ms) == current {
    if tasks.sleep(1ms) is not :woke { return }
  }
}
