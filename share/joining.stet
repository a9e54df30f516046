// Whether people can apply for an account. If not, the secretary has to invite each of them.
pub const anyone_may_join = true
