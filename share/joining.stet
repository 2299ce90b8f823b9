// Whether people can create their own accounts. They can't, since anyone who is in can correct a
// carton. A supervisor has to invite each of them.
pub const anyone_may_join = false
