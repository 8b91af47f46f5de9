// A length of time that isn't negative. A point in virtual time is the Span since the run began.
pub type Span = Duration where it >= 0s
