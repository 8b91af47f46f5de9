# Notes

## Rules that must always hold
1. The same setup and random numbers give me the same events and the same failure, and every run's trace replays exactly. That's so whether or not it was saved, even by an earlier version, and if it ends in a panic or was shrunk. In a replay, every handler and my check see what they'd see in a run of that setup with those numbers. So a replay either gives that run, with the handlers that I passed, or says where it left the trace. A difference in a body that `==` overlooks doesn't diverge until it changes an event, a later message or the outcome. This rule outranks speed.
2. Virtual time never runs backwards, and simultaneous events happen in the order that they were scheduled.
3. My invariants are checked after every event, and nothing happens after the first violation.
4. A crash erases all that I didn't mark durable, and nothing that I did. I mark a value by putting it in `durable`, and a handler's changes to that are saved at once and as a whole.
5. No queue holds more than its capacity, and no message vanishes without the trace saying why.
6. No message leaves or arrives on a link that's cut. One survives a partition that begins and heals during its flight.
7. A handler sees only its own id, state and clock, and its timer or its message and that message's sender. A timer never fires before its time has passed on that clock, not counting jumps.
8. An episode's end undoes only what that episode began, so joining another plan of episodes to mine never shortens an outage or a cut.
9. No drawn partition has all of my list's nodes on its side, unless the list names only one node.
10. If I choose to catch panics, one in `handle` or `recover` fails just that run, and a run without one gives the same trace. If I don't, my program needs no grant and no state that can be copied.
11. A shrunk trace is a real run of its own setup that fails in a way I asked for, and is never less simple than the original. The same trace, functions and number of tries always shrink to the same result, and shrinking never uses more tries than I allow.
12. Shrinking never makes my plan harsher, and changes nothing else in my setup. It only takes faults out, with an episode or a pair of jumps going whole, and moves the rest earlier together. Allowing for that move, no node is down, no link is cut, and no planned drift or link setting is in force, at a time when my plan didn't have it so. Where my plan had another setting in force, the setup's own link may stand only if it's no worse. A plain drift ends every earlier drift of its node, episodes included. This rule outranks taking out the faults that are past a slack's horizon.
13. With a slack, shrinking never calls my handlers or my check for an event that's later than the horizon, which is the time of my trace's last event plus the slack. That includes the replay that it begins with, which has diverged if its next event would be later.

**The one exception** is a call in which I pass `reuses_bodies: true`, so that messages which share their history replay in about the time of their run. Its replay puts the trace's body in place of each that equals it. If the two differ in a way that `==` overlooks, rules 1 and 11 may not hold for that call.

## Other rules
Neither SPEC.md nor README.md gives these.

### Starting and stopping
- Every node starts at time 0, in the order of its id, after any faults planned for time 0. One that's crashed at time 0 stays down until it's restarted, and one that's restarted at time 0 starts at that place in the plan.
- An event at exactly the time limit doesn't happen. A run that's idle or reaches its time limit has passed, even if it has had exactly its limit of events.
- A handler that sends to a node that doesn't exist fails the run, with a trace that names the first such recipient. None of that reaction's messages or timers take effect. If an invariant is broken by the same event, that's the outcome.
- A panic in `recover` that's caught is recorded as a start. The message or timer that a handler panicked on is used up.

### Faults
- Faults that are planned for the same time happen in the plan's order. Restarting a node that's up, or crashing one that's down, is an event and changes no state.
- An episode's beginning is the same event as the plain fault. Its end is a start if the node starts, a heal if it was the only partition or cut in force, and a change of drift if the clock was following it. Any other end is an event of its own, `:fault(:end(episode))`.
- An `:end` belongs to the earliest equal episode that has begun and not ended, and changes nothing if there's none. An episode with no `:end` goes on until a plain fault ends it.

### Messages
- When a node handles a message, the next one in its queue is scheduled first, then the messages that it sends, and then the timers that it sets.
- A message that didn't leave on a cut link is only dropped when it would have arrived. The reason is the first that applies: it was lost, its link is cut, its node is down, or the queue is full.
- A message in flight outlives a crash of either node.
- A node's messages to itself use the network like any other, but no partition stops them. A `:cut` from the node to itself does.
- A message keeps its place in the queue until it's handled, so a burst can overflow a queue whose service time is zero.
- `keeps_order` only orders the messages that were sent while it was set, and they can still be lost.

### Timers and clocks
- Timers don't wait in the queue. Setting one replaces any of the same name on that node, and one for the past fires at once.
- After a jump back, a handler can find that its clock reads less than the time that it set a timer for.
- A clock goes on running through a crash. A change of drift schedules that node's timers again, in the order that they were set.
- Times are whole microseconds, and stop at the ends of a Duration's range, about 36,000 years.

### Shrinking
- Two plans are compared at every time, even past the failure or the time limit, once all of that time's faults have happened. Link settings are compared for each sender and recipient. A drift is in force even while its clock follows a later episode's.
- A drift of 0 counts as no drift, so shrinking may leave one in force for longer. A link setting that equals the setup's own `link` counts as that link.
- Jumps are paired in the order that they happen. A jump, a `:begin` or an `:end` that has no partner may be taken out alone.
- While a plain fault stays at 0s, no other fault is moved all the way to 0s, where it could overtake that one.
- A message counts as lost once the trace has dropped it for that reason, so not while it's in flight. A repeat that's also lost counts twice.
- Shrinking has run out only if it had another run to try. So it can finish on its last try, or with 0 tries if there's nothing to change.
- My rule for which outcomes count is only asked about tries. If it doesn't count my trace's own outcome, that trace isn't refused.
- A fault that had to stay past the horizon goes, with no try of its own, as soon as the plan is no harsher without it. Of several that would each do, the last stays. One that a move brings to the horizon or before it is like any other.
