// Whether people can create their own accounts. The guide says who works here and where they'll be
// at noon, so an organizer has to invite each of them.
pub const anyone_may_join = false
