// Who may do what. A route that takes `Staff` is for the committee.

pub const committee_role = 1

// An admin is on the committee, and appoints the rest of it.
pub const admin_role = 2
