# faultsim
faultsim finds the schedules that break a system of communicating state machines, such as a consensus protocol or a fleet of robots. It runs your nodes in virtual time, through queues, delays, losses, crashes, partitions and clock skew, and checks your invariants after every event. The first violation stops the run with a trace, which you can replay exactly and shrink to what causes the failure.

Add it with `stet add DIR local/faultsim`, where DIR is this folder.

## Find, replay and shrink a failure
In this program, a client pays a till once, and tries again until it gets a receipt. The till remembers that it's been paid, but not durably.

```stet
import random
import local/faultsim { Context, Delay, Episodes, Link, Setup }

const client = 0
const till = 1

data Books { charges: Int = 0 }        // This survives a crash,
data Memory { is_paid: Bool = false }  // and this doesn't.
type Message = pay | receipt
type Timer = retry

type State = faultsim.State<Books, Memory>
type Reaction = faultsim.Reaction<Books, Memory, Message, Timer>

// Starts a node, when the run begins and after each crash.
fn recover(context: Context, take books: Books) -> Reaction {
  var next = Reaction { state: State { durable: books, volatile: Memory {} } }
  if context.id == client { next.set_timer(:retry, 0s) }
  next
}

fn handle(_context: Context, take state: State, input: faultsim.Input<Message, Timer>) -> Reaction {
  var next = Reaction { state }
  match input {
    :timer(:retry) => {
      next.send(till, :pay)
      next.set_timer(:retry, 100ms)
    }
    :message(from, :pay) => {
      if not next.state.volatile.is_paid { next.state.durable.charges += 1 }
      next.state.volatile.is_paid = true
      next.send(from, :receipt)
    }
    :message(_, :receipt) => next.cancel_timer(:retry)
  }

  next
}

fn check(world: faultsim.World<Books, Memory, Message, Timer>) -> Text? {
  if world.nodes[till].durable.charges > 1 { "the client was charged twice" } else { none }
}

fn main() {
  trouble = Episodes { gap: Delay.between(0s, 1s), length: Delay.exactly(20ms), until: 1s }
  for seed in 0..1000 {
    // Find: each seed gives another schedule of delays, losses and crashes.
    var rng = random.new(seed)
    setup = Setup {
      nodes: [Books {}, Books {}],
      time_limit: 10s,
      link: Link { loss: 0.2 },
      faults: trouble.crashes([till], () => rng.next()),
    }

    report = faultsim.run(setup, () => rng.next(), handle, recover, check)
    if report.passed() { continue }
    Console.print("Seed {seed} fails after {report.trace.events.size} events.")

    // Replay: the trace has all that's needed to make the same things happen again.
    again = faultsim.replay(report.trace, handle, recover, check)
    Console.print("The replay {again.trace.outcome}")

    // Shrink: look for a simpler run that fails in the same way.
    shrunk = faultsim.shrink(
      report.trace,
      handle,
      recover,
      (world, edit _history) => check(world),
      fresh_history: 0,
      max_tries: 1000,
    )
    Console.print(shrunk.report.trace.timeline())
    return
  }
}
```
Save it as src/main.stet in your project, and `stet run src/main.stet` prints this:
```text
Seed 14 fails after 13 events.
The replay failed: the client was charged twice
     0    0.000000s  node 0 starts
     1    0.000000s  node 1 starts
     2    0.000000s  node 0's timer fires: retry
                       sends #0 to node 1: pay
     3    0.006459s  node 1 queues #0
     4    0.006459s  node 1 handles #0 from node 0: pay
                       sends #1 to node 0: receipt
     5    0.007845s  node 1 crashes
     6    0.009320s  #1 to node 0 is dropped: the network lost it
     7    0.027845s  node 1 starts
     8    0.100000s  node 0's timer fires: retry
                       sends #2 to node 1: pay
     9    0.108111s  node 1 queues #2
    10    0.108111s  node 1 handles #2 from node 0: pay
                       sends #3 to node 0: receipt
failed: the client was charged twice
```
The shrunk run shows the bug. The receipt is lost, the till crashes and forgets the payment, and the client's second try is charged too.

**You write three functions.** `recover` and `handle` are given a node's id, its own clock and its own state. They return its new state, with messages to send and timers to set or cancel. They have to be pure, so the compiler refuses one that reads the real clock or changes anything outside itself. Clients and other outside actors are nodes too.

`check` sees every node, the virtual time and the latest event, and returns what's wrong or none. A node's `volatile` is none while it's down or hasn't yet started. `check` may print, or keep a history that you start afresh for each run and replay.

**To find a failure,** give `run` a setup and any function that returns 64 random bits. A run that passes vouches only for that schedule, so try many seeds.

**To replay it,** give `replay` the report's trace. It fails with `Diverged` at the first event, message or outcome that differs. A trace doesn't record the nodes' states, so to see them, print them from the replay's `check`.

**To shrink it,** give `shrink` the trace and the most runs that it may try. It returns the simplest run that it found with the same outcome, or your own if it found none, and `is_finished` is false if it ran out of tries. Its check is also given a history, which starts each run as a copy of `fresh_history`. If your check remembers nothing, any value will do.

There are two larger examples, each of which shrinks its failure and then passes a mended design. demo/election finds two leaders in a Raft-style election, with a check that keeps a history. demo/warehouse finds two robots in one aisle.

## What's proved, and what's only tested
Most of the proofs are about one part of the simulator, such as a queue, a link or a clock. **It's only tested that each part is given what you asked for:** your link settings, your queue policies, your limit on tries, and each planned fault at its time.

| About | What's proved | What's only tested |
|-|-|-|
| Setups | A setup is refused exactly when a fault or a queue names a node that it doesn't have, and before anything runs. | |
| Order | A run's events are in time order. What's due first comes next, and the earlier scheduled if two tie. Nothing that's waiting is lost unless it's called off. | The right things are scheduled, in the right order, and the right ones are called off. |
| Your `check` | `run` and `replay` call it once for each event, in order, with that event and its time. The first problem that it returns is the outcome, and no event follows. No other violation is reported. Its last call sees the nodes and messages as the report has them. | |
| Replay | A replay that succeeds had the trace's setup, events, messages and outcome, because each replay checks that as it goes. Without `reuses_bodies`, it sends just what each handler returned, and shrinking begins with such a replay, whether or not panics are caught. With it, the trace's body only replaces one that equals it. | A run's own trace is accepted, and `Diverged` names the right event. A replay shows your handlers and your check all that a run would. |
| Shrinking | It keeps to its limit on tries, says how many it made, and has only run out if it made them all. Only a trace that failed is shrunk. The result is your own run, or fails in a way that your rule counts, which by default is with the same outcome. With 0 tries it's your own run. It's never less simple, and its setup differs only in its faults. | The plan never gets harsher, keeps its order and spacing, and loses episodes and pairs whole. Shrinking finds simpler runs, gives each a fresh history, and leaves no fault to spare when it finishes. Its result replays, and is always the same. |
| A slack | Neither your handlers nor your check are called past the horizon, whether or not panics are caught. The row above still holds, except that your own run may come back with a shorter plan. | The right faults are taken out, so the shorter plan still gives your run. A try does go on as far as the horizon. |
| Handlers | `handle` and `recover` are given their node's id, clock and state, and the node keeps the state that they return. A call that panics and is caught leaves the node as it was. An event changes no other node's state, except by crashing it. | The right node gets the right message or timer, and its clock is read at the event's time. A panic is caught and is the outcome, `check` sees its event, and a run without one gives the same trace. |
| Crashes | A crash, plain or an episode's, keeps its node's durable state and erases the volatile one. The step that wipes the node keeps its clock, and leaves it no timers or queued messages. | The rest of that event leaves the clock, timers and queue alone. A timer from before the crash stays dead after a restart. |
| Queues | A queue never holds more than its capacity, and drops and serves the message that its policy says. | Each message takes its service time. |
| Partitions | A partition or a cut blocks exactly the links that it names, and healing unblocks them all. A message that leaves on a blocked link is scheduled to be dropped at once. One that arrives on a blocked link, or at a node that's down, is dropped and changes nothing. | |
| Episodes | Of the things that keep a node down, an episode's end removes only that episode, and asks for a start exactly if it was the last. A link is blocked exactly while a plain fault or a partition episode covers it, and an episode's end changes nothing that the others cover. | An end is paired with its own beginning, so joining plans never shortens an outage or a cut. A clock follows the right drift. |
| Links | When a reaction takes effect, each of its messages is recorded, and is scheduled once to arrive or be dropped. Its flight is within its link's ranges, except that on an ordered link it waits exactly until the one ahead of it is due. A message holds up no other pair of nodes, and a lost one holds up nothing. | Chances and ranges are drawn fairly, and the trace tells each message's fate. |
| Clocks | If a clock doesn't jump or change its drift meanwhile, the wait that's worked out for a timer is never too short by that clock, for times within 9,000 years. A change of drift doesn't make a clock jump. | A clock runs at the rate that its drift says, and timers really fire on time, with or without changes of skew. |

The proofs of generic code are checked with the types and functions that this package's own programs and proved.stet pass, and not with yours. Those about your check use one that writes down what it's shown and may give any answers. They're all about calls that return, so they don't rule out a panic. Some indexes and sums are checked at run time, as are the ranges of a `Delay`, a `Chance`, a `Drift` and an `Episodes`, and that a node which is down is never given an input.

Everything else is only tested. That includes that the same setup and numbers give the same run, the limits on time and events, random fault plans, timelines, and saved traces, even from an earlier version. A plain model audits every event of random systems that mix each kind of fault, link, queue and timer, and checks that nothing due was skipped. Replays and shrinks are compared with plain runs. Other tests hold the package to some of its costs, run the example above, and check that the compiler refuses an impure handler and that only catching panics needs a grant.

## The finer rules
NOTES.md has the rules that must always hold, and those for rarer cases.

### Setups and faults
| In the Setup | What it sets |
|-|-|
| `link` | It gives each message's `latency`, its chances of `loss`, `duplication` and a `stall`, and whether the link `keeps_order`. |
| `queue`, or `queues` for single nodes | It gives a queue's `capacity`, its `service_time` for each message, its `overflow` (`:drop_newest` or `:drop_oldest`) and its `discipline` (`:oldest_first`, `:newest_first` or `:random`). |
| `faults` | This is the fault plan. Add to it with `setup.plan(2s, :crash(1))`, or draw one from an `Episodes`. |
| `time_limit`, `event_limit` | These say when the run stops. One that reaches its event limit, a million by default, hasn't passed. |

| Fault | What it does |
|-|-|
| `:crash(node)` | It erases the node's volatile state, timers and queue. Messages that arrive while it's down are dropped. |
| `:restart(node)` | It calls `recover` with the durable state, if the node is down. |
| `:partition(nodes)`, `:cut(from, to)` | They cut those nodes off from the rest, or cut one link one way. A message is dropped if its link is cut as it leaves or as it arrives. |
| `:heal` | It undoes every partition and cut. |
| `:set_link(from, to, link)`, `:set_every_link(link)` | They change how later messages travel. |
| `:jump_clock(node, by)` | It moves the node's clock forward or back, and not its timers. |
| `:drift_clock(node, parts_per_million)` | It makes the node's clock and timers run fast or slow. |
| `:begin(episode)`, `:end(episode)` | They begin a crash, a partition or a drift, and undo just that. Each is an event. |

Simultaneous events happen in the order that they were scheduled, which puts faults first.

### Episodes
An `Episodes` draws trouble that comes and goes, with `crashes`, `partitions`, `clock_jumps` or `clock_drifts`. It needs a longest gap or a longest length of more than 0s, and where both are drawn as 0s, the episode lasts one microsecond. An empty list of nodes plans nothing. `partitions` cuts some of your list off from all the other nodes, but never the whole list, unless that's a single node. It counts a repeated node only at its first place. An episode of `clock_jumps` is a plain jump and a jump back.

Join plans with `+`. An episode's end undoes only what that episode began:
- A node stays down while any crash episode on it lasts. If a plain `:crash` has hit it since it last started, it stays down until a plain `:restart`.
- A link stays cut while any partition episode, plain `:partition` or plain `:cut` covers it.
- A clock follows the drift that began last among those still in force, or 0 if there's none. A plain drift ends every earlier drift of its node, and is in force until the next plain one.
- A plain `:restart` ends every outage of its node, and a plain `:heal` every cut, episodes included. Such an episode's own end then changes nothing.

### Traces and replays
A trace has the `setup`, the random numbers that were used (`draws`), every event and message, and the outcome. `trace.timeline(last: 20)` writes the end of it as text. If your durable state, messages and timers are `Bytes`, `bytes.encode(trace)` saves it.

A replay needs messages that can be compared and shown. It compares their bodies with `==`, which overlooks the order of a Map or a Set, the sign of a zero, and what a type's own `equals` leaves out. Two bodies that hold a NaN are never equal, so they match if a timeline would write them alike. That overlooks the sign of a zero, the bits of the NaN, and whatever your own `text` leaves out.

A recipient is given the body that your handler sent, so a difference that `==` overlooks diverges once it changes an event, a later message or the outcome. If it only changes a node's state, the replay succeeds, and your check and the report see the new state.

### Reusing bodies
Messages that hold earlier ones through `Frozen`, as the blocks of a consensus protocol do, can be much slower to replay than to run. So can messages that pass on a large Frozen. For those, pass `reuses_bodies: true` to `replay`, `shrink` or their catching forms. Each body that equals the trace's is then replaced by the trace's, and `==` passes over a Frozen that both sides share. You needn't ask if your block has an `equals` that compares its own fields and just its parents' ids.

**What you give up is whatever `==` overlooks in a body.** The recipient, your check and the report get the trace's version of that, and not the one that your handler sent.
- **If you've changed a handler in such a way,** the replay can succeed and show a failure that your handlers no longer have. Shrinking can then return that run, though they can't produce it. Its tries are still real runs.
- **If saving leaves out a field that your own `equals` overlooks,** a saved trace gives the recipient that field's default. With nothing changed, the replay can then diverge, panic or show other states than the run did.

You give up nothing if your messages have no such parts, or if your handlers are unchanged and the trace's bodies are as its run sent them. To see quickly what your handlers really do, run the trace's `setup` with its `draws` as the random numbers.

### Shrinking
`shrink` first replays the trace. It fails with `Diverged` if that does, and with `NotAFailure` if the trace passed or reached its event limit. It takes no random numbers, so the same arguments give the same result, which is an ordinary run that `replay` repeats.

A run is simpler if it has fewer faults in its plan, then fewer lost or repeated messages, then fewer events. A try counts if its outcome equals the original's, unless you give a pure rule of your own, such as `counts: (found, _original) => found is :violated(_)`. A try that passes or reaches its event limit never counts.

Shrinking takes faults out, with an episode or a pair of opposite jumps going whole. It moves the rest earlier together, though plain faults at 0s stay there. It also changes random choices to others that the setup allows, and leaves the rest of the setup as it was. It never makes your plan harsher:
- Allowing for the move, the plan never has a node down, a link cut, or a drift or a link setting in force when yours didn't. So a restart can be kept even though it comes after the failure, and a plain drift stays for as long as the drifts that it ended would otherwise run on.
- The setup's own link only stands in for one of your settings if it's no worse. That means no greater chance of loss, duplication or a stall, no longer a longest latency, no longer a longest stall if it can stall, and keeping order if the setting did.

**The result may not be the simplest there is.** `is_finished` only says that none of the changes that shrinking knows still helps. Where nothing is left to chance, a finished result has no single fault, episode or pair of jumps that could be taken out. With a slack, that's none whose removal would keep the failure by the horizon.

### Stopping soon after the failure
If your time limit is far past the failure, give `shrink` or `shrink_catching` a slack of 0s or more, as in `slack: 1s`. The *horizon* is the time of your trace's last event plus the slack, and is the same virtual time in every try. Your handlers and your check are never called for a later event.
- A try is given up when its next event would be later than the horizon. It uses up a try and never counts. An event at exactly the horizon still happens, unless your own limits stop it.
- Faults that are planned for later are taken out before the first try, and that uses none. So with 0 tries you get your own events, messages and outcome, with the shorter plan.
- A late fault stays if it ends an episode or a pair of jumps that began by the horizon, or if the plan would be harsher without it. No try is spent on such a fault. Each of a series of drifts or link settings can be needed to end the one before it, so those can stay by the thousand.

**A small slack can miss a simpler run that fails later.** If a run without your faults would also fail, but only five seconds later, a slack of 1s keeps the faults.

### Catching panics
With `run`, `replay` and `shrink`, a panic in one of your functions ends the program, even in one of shrinking's tries. `run_catching`, `replay_catching` and `shrink_catching` take the same arguments, but a panic in `handle` or `recover` fails just that run, with the outcome `:panicked(node)`. A run without a panic gives the same trace either way. A panic in `check` or in the random numbers still ends the program.

The event that called the handler is the trace's last. The node keeps the state that it had, so after a panic in `recover` it's still down. `check` is called after that event, and a violation there is the outcome instead. The panic's message and line aren't in the trace, but are written to standard error.

Only these three calls need a volatile state that can be copied, and the line `may use tasks` below faultsim's entry in your package.stet. They give each call of a handler its own task. If something else stops that, such as a limit on memory, they fail with its `tasks.StopReport`. In a test, call `sim.allow_panics` first.

## Costs
### Running
- With small messages and a few nodes, a run does about ten million events a second, and its trace takes about 100 bytes for each. Your `check` adds its own cost to every event.
- A change of drift takes time for each timer that its node has set. A message can take time for each partition episode in force that has both of its nodes on the side that's cut off.
- Catching panics adds about half a microsecond to each call of a handler, which can make a run of small handlers take six times as long. It also copies the node's whole state in and out, at about 80 microseconds a megabyte.
- That copying costs far more if the state is in small pieces. A run whose one node logs 20,000 short texts takes about 10 s, against 0.02 s without catching.

### Replaying a shared history
Without `reuses_bodies`, a replay compares its own copy of a shared history with the trace's along every path. The time can triple with each round, so that 21 rounds on three nodes take minutes. With it, a replay takes about as long as its run, but the time or the size can still multiply in three cases:
- `==` never passes over a Frozen that holds a float, a Map, a Set, a Deque or a type with its own `equals`, at any depth. Use integers and Lists, or give the block an `equals` that compares its own fields and just its parents' ids.
- What a node made and kept for itself isn't shared with the trace, so each message that holds it is compared in full. A chain of 10,000 such blocks on each of two nodes takes over half a second, and twice as many take four times that. It only multiplies if they reach each other by several paths. Write such an `equals`, or have the node send each block to itself and build on the one that it receives.
- Saving a trace writes a block once for each path to it, and so does a timeline. Save `Trace { ..trace, messages: [] }`, and get the whole trace back by running its `setup` with its `draws`. For a timeline, give the block a `text` that leaves out its parents.

### Shrinking's time
- With small handlers, a try takes about three times as long as a plain run, and about a kilobyte for each event. With any violation counting, the 83 failures in demo/election's first 500 seeds shrink to medians of 1 episode, no lost or repeated message and 21 events, in about 270 tries and 30 ms each.
- Without a slack, a try that doesn't fail goes on to the time limit or the event limit. A soak run of 20,000 s and 40,000 faults, which fails after 251 events, takes a minute for 1,000 tries, and half a second with a slack of 1s.
- Even with a slack, a try goes on to the event limit if your handlers keep each other busy with no wait at all, or with only a stall that needn't happen. A timer, latency, stall or service time whose range starts at 0s does let time pass.
- A change that would make the plan harsher is refused without a try, but takes time for each fault. So 5,000 plain drifts or link settings that all have to stay take about ten seconds, and twice as many take four times that.
- Without a slack, link settings that come after the failure are slow to go. With 5,000 that alternate between two chances of loss, 1,000 tries take over four minutes and leave about 4,600. A slack removes them at once.
- Without a slack, one plain crash and restart make shrinking take about two minutes in place of seconds, in a plan with 250,000 cuts and 20,000 partition episodes.
- Taking out a slack's late faults is quick, unless thousands of them are undone as they happen, or have to stay and share a time. 6,000 heals that are each followed at once by the same partition take about a second. 10,000 settings that mend a link each take about five, and twice as many take four times that.
