// Whether people can create their own accounts. Any account is one of the crew, so they need an
// invitation.
pub const anyone_may_join = false
