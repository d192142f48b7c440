// A stranger could read the medians and bend them, so a coordinator invites each parent.
pub const anyone_may_join = false
