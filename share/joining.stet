// An agency's budget isn't public, so a finance director has to invite each person. Someone who
// joined by themselves would also choose their own name, which `State.rules` forbids.
pub const anyone_may_join = false
