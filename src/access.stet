// Who may do what. A route that takes `Staff` is for the committee.
import error
import server/http { Staff }

pub const public_role = 0
pub const committee_role = 1

// An admin is on the committee, and appoints the rest of it.
pub const admin_role = 2

pub fn check_admin(caller: Staff<Text>) {
  claim succeeds == (caller.role >= admin_role)

  if caller.role < admin_role { fail error.forbidden("only an admin appoints the committee") }
}
