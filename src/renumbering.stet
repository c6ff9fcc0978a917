// New numbers can take effect as soon as their change begins, but a read only sees them once
// they're on the disk. So whoever tells a club its numbers first waits for any such save.
import error
import semaphore
import tasks

pub locked port Renumbering = semaphore.Semaphore

// Runs a write that gives boats new numbers. Those that take effect at once start in the next
// millisecond, so this waits for that, or a fast caller could read before then.
pub inline fn in_turn<R>(save: fn() -> R fails error.Error) -> R {
  reply = with_turn(() => save())
  wait_for_next_millisecond()
  reply
}

pub fn wait_for_save() {
  with_turn(() => {})
}

inline fn with_turn<R>(work: fn() -> R fails error.Error) -> R {
  semaphore.with_permit(Renumbering, () => work()) catch tasks.CancelReason(_) {
    fail error.unavailable("new numbers are still being saved")
  }
}

fn wait_for_next_millisecond() {
  current = Clock.now().round_down(1ms)
  while Clock.now().round_down(1ms) == current {
    if tasks.sleep(1ms) is not :woke { return }
  }
}
