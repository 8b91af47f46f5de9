// A length of time that isn't negative. A point in virtual time is the Span since the run began.
pub type Span = Duration where it >= 0s

// The latest time that shrinking lets an event happen. It has none unless it's given a slack.
pub type Horizon = Span?

pub fn is_past(time: Duration, horizon: Horizon) -> Bool {
  horizon is some(latest) and time > latest
}
