// Whether people can create their own accounts. An exchange's volumes are confidential, so an
// admin has to invite each of them.
pub const anyone_may_join = false
