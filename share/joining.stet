// An agency's budget isn't public, so a finance director has to invite each person.
pub const anyone_may_join = false
