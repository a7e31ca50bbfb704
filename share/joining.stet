// Whether people can create their own accounts. They can't, because a trainee with a second account
// could read a scenario's demand before their real run. Instructors invite them instead.
pub const anyone_may_join = false
