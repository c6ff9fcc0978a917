// Who may do what. A route that takes `Staff` is for the committee.
import error
import server/http { Staff }
import ./state { State }

pub const public_role = 0
pub const committee_role = 1

// An admin is on the committee, and appoints the rest of it.
pub const admin_role = 2

pub fn check_admin(caller: Staff<Text>) {
  claim succeeds == (caller.role >= admin_role)

  if caller.role < admin_role { fail error.forbidden("only an admin appoints the committee") }
}

// Admins are equals, except that the one whom the operator has named may dismiss any other. Members
// are given by their ids.
pub fn may_dismiss_admin(member: Str, role: Int, named: Str?, other: Str) -> Bool {
  role >= admin_role and named == member and other != member
}

// A club's results are for its secretaries and the committee, who may all read and change them.
pub fn check_club(state: State, member: Str, role: Int, club: Str) {
  spec is_allowed = role >= committee_role or state.secretaries.row((member, club)) is not none
  claim succeeds == (state.clubs.row(club) is not none and is_allowed)

  if not state.clubs.has(club) { fail error.not_found() }
  if role < committee_role and not state.secretaries.has((member, club)) {
    fail error.forbidden("you aren't a secretary of that club")
  }
}

// Refuses a member who's neither on the committee nor any club's secretary.
pub fn check_has_post(state: State, member: Str, role: Int) {
  if role < committee_role and state.secretaries.count_under(member) == 0 {
    fail error.forbidden("you aren't a secretary of any club")
  }
}

pub fn may_see_rows(state: State, member: Str, role: Int, club: Str) -> Bool {
  role >= committee_role or state.secretaries.has((member, club))
}
