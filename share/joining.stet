// Whether people can create their own accounts. The huts are for the club's members, so a warden
// invites each of them.
pub const anyone_may_join = false
