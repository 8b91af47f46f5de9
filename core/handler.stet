// What the user's handlers are given, and what they return.
//
// Throughout the package, D is the user's type for a node's durable state, V is for its volatile
// state, M is for messages and T is for the names of timers.

import ./draw { Delay }
import ./time { Span }

// A node's position in the setup's list of nodes.
pub type NodeId = Int

// A crash keeps `durable` and erases `volatile`.
pub data State<D: Owned, V: Owned> { durable: D, volatile: V }

// All that a node knows besides its state. `clock` is the time on the node's own clock.
pub data Context { id: NodeId, clock: Duration }

pub type Input<M: Owned, T: Owned> = message(from: NodeId, body: M) | timer(T)

pub data Outgoing<M: Owned> { to: NodeId, body: M }

pub type TimerChange<T: Owned> = set(T, Delay) | cancel(T)

// A node's new state, and what it asks the simulator to do.
pub data Reaction<D: Owned, V: Owned, M: Owned, T: Owned> {
  state: State<D, V>,
  messages: List<Outgoing<M>> = [],
  timers: List<TimerChange<T>> = [],
}

pub fn Reaction.send(edit self, to: NodeId, take body: M) { @messages.push(Outgoing { to, body }) }

// Sets a timer for a random time between `after` and `after + jitter` from now, in place of any
// that has the same name. A time in the past is due at once, as when a deadline has already gone
// by.
pub fn Reaction.set_timer(edit self, take timer: T, after: Duration, jitter: Span = 0s) {
  @timers.push(:set(timer, Delay.between(max(after, 0s), max(after + jitter, 0s))))
}

// Does nothing if the timer isn't set.
pub fn Reaction.cancel_timer(edit self, take timer: T) { @timers.push(:cancel(timer)) }

// These two are pure, so they can't read the real time or keep anything where a crash won't reach.

// Handles one message or timer.
pub type Handle<D: Owned, V: Owned, M: Owned, T: Owned> =
  pure fn(Context, take State<D, V>, Input<M, T>) -> Reaction<D, V, M, T> uses nothing

// Starts a node from its durable state, both when the run begins and after a crash.
pub type Recover<D: Owned, V: Owned, M: Owned, T: Owned> =
  pure fn(Context, take D) -> Reaction<D, V, M, T> uses nothing
