// Whether people can create their own accounts. A factory's register isn't for the public, so the
// toolroom invites each of them.
pub const anyone_may_join = false
