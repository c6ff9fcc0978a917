// New numbers can take effect as soon as their change begins, but a read only sees them once
// they're on the disk. So whoever tells a club its numbers first waits for any such save.
import error
import semaphore
import tasks

pub locked port Renumbering = semaphore.Semaphore

// Runs a write that gives boats new numbers.
pub inline fn in_turn<R>(save: fn() -> R fails error.Error) -> R {
  semaphore.with_permit(Renumbering, () => save()) catch tasks.CancelReason(_) {
    fail error.unavailable("new numbers are still being saved")
  }
}

pub fn wait_for_save() {
  in_turn(() => {})
}
