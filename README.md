# faultsim
Runs communicating state machines in virtual time, through queues, delays, losses, crashes, partitions and clock skew. It checks your invariants after every event, and the first violation stops the run with a trace that replays exactly, and can be shrunk to what causes the failure.

Add it with `stet add DIR local/faultsim`, where DIR is this folder.

## An example
A client pays a till once, and tries again until it gets a receipt. The till remembers that it's been paid, but not durably.

```stet
import local/faultsim { Context, Delay, Episodes, Link, Setup }
import random

const client = 0
const till = 1

data Books { charges: Int = 0 }  // This survives a crash,
data Memory { is_paid: Bool = false }  // and this doesn't.
type Message = pay | receipt
type Timer = retry

type State = faultsim.State<Books, Memory>
type Reaction = faultsim.Reaction<Books, Memory, Message, Timer>

// Starts a node, when the run begins and after each crash.
fn recover(context: Context, take books: Books) -> Reaction {
  var next = Reaction { state: State { durable: books, volatile: Memory {} } }
  if context.id == client { next.set_timer(:retry, 0s) }
  next
}

fn handle(_context: Context, take state: State, input: faultsim.Input<Message, Timer>) -> Reaction {
  var next = Reaction { state }
  match input {
    :timer(:retry) => {
      next.send(till, :pay)
      next.set_timer(:retry, 100ms)
    }
    :message(from, :pay) => {
      if not next.state.volatile.is_paid { next.state.durable.charges += 1 }
      next.state.volatile.is_paid = true
      next.send(from, :receipt)
    }
    :message(_, :receipt) => next.cancel_timer(:retry)
  }

  next
}

fn check(world: faultsim.World<Books, Memory, Message, Timer>) -> Text? {
  if world.nodes[till].durable.charges > 1 { "the client was charged twice" } else { none }
}

fn main() -> u8 {
  trouble = Episodes { gap: Delay.between(0s, 1s), length: Delay.exactly(20ms), until: 1s }
  for seed in 0..1000 {
    var rng = random.new(seed)
    setup = Setup {
      nodes: [Books {}, Books {}],
      time_limit: 10s,
      link: Link { loss: 0.2 },
      faults: trouble.crashes([till], () => rng.next()),
    }

    report = faultsim.run(setup, () => rng.next(), handle, recover, check)
    if not report.passed() {
      again = faultsim.replay(report.trace, handle, recover, check)
      Console.print(again.trace.timeline())
      return 1
    }
  }

  0
}
```
It prints a schedule that ends like this:
```
     6    0.106459s  node 1 handles #1 from node 0: pay
                       sends #2 to node 0: receipt
     7    0.107845s  node 1 crashes
     8    0.109320s  #2 to node 0 is dropped: the network lost it
     9    0.127845s  node 1 starts
    10    0.200000s  node 0's timer fires: retry
                       sends #3 to node 1: pay
    11    0.208111s  node 1 queues #3
    12    0.208111s  node 1 handles #3 from node 0: pay
                       sends #4 to node 0: receipt
failed: the client was charged twice
```

**A run that passes vouches only for that schedule,** so try many seeds. demo/election finds two leaders in a Raft-style election, and demo/warehouse finds two robots in one aisle. Each shrinks its failure, and then passes a mended design.

## What you write
- **`recover` and `handle`** get a node's id, its own clock and its own state. They return its new state, with messages to send and timers to set or cancel. They have to be pure, so the compiler refuses one that reads the real clock or changes anything outside itself.
- **`check`** sees every node, the virtual time and the latest event, and returns what's wrong or none. A node's `volatile` is none while it's down or hasn't yet started. `check` may print, or keep a history as demo/election does. Start each run and replay with a fresh one.
- **The random numbers** are any function that returns 64 random bits.

Clients and other outside actors are nodes too.

## Shrinking a failure
Most of a failed run has nothing to do with its failure. `shrink` replays the trace, and then tries simpler runs, up to as many as you allow. In the example's `main`, that's:
```stet
shrunk = faultsim.shrink(
  report.trace,
  handle,
  recover,
  (world, edit _history) => check(world),
  fresh_history: 0,
  max_tries: 1000,
)
Console.print(shrunk.report.trace.timeline())
if not shrunk.is_finished { Console.print("It ran out after {shrunk.tries} tries.") }
```
- **The check** is also given a history, which starts each run as a copy of `fresh_history`. Keep there whatever your check remembers, as demo/election does. If it remembers nothing, any value will do.
- **A try counts** if its outcome equals the original's. To use a pure rule of your own, add one such as `counts: (found, _original) => found is :violated(_)`. A try that passes or reaches its event limit never counts. If no simpler try counts, you get your own run back.
- **Simpler** means fewer faults in the plan, then fewer lost or repeated messages, then fewer events.
- **It fails** with `Diverged` if the replay does, and with `NotAFailure` if the trace passed or reached its event limit.

It takes faults out, with an episode or a pair of opposite jumps going whole. It moves the rest earlier together, though plain faults at 0s stay there. And it changes random choices to others that the setup allows. Allowing for the move, the plan never has a node down, a link cut, or a drift or a link setting in force when yours didn't, so a restart can be kept even though it comes after the failure. The rest of the setup stays as it was, and the result is an ordinary run that `replay` repeats. It takes no random numbers, so the same arguments give the same result.

Nor does it bring back what your plan had put an end to:
- **The setup's own link** only stands in for one of your settings if it's no worse. That means no greater chance of loss, duplication or a stall, no longer a longest latency, no longer a longest stall if it can stall, and keeping order if the setting did.
- **A plain drift** ends every earlier drift of its node, episodes included. So it stays for as long as they would otherwise run on.

**The result may not be the simplest there is,** even if `is_finished`, which only says that none of the changes that it knows still helps. Where nothing is left to chance, a finished result has no single fault, episode or pair of jumps that could be taken out. With a slack, that's none whose removal would keep the failure by the horizon.

Without a slack, each try is a whole run, which goes on to the time limit or the event limit if it doesn't fail. With small handlers it takes about three times as long as a plain run, and about a kilobyte for each event. A change that would make the plan harsher is refused without a try, but takes time for each fault. So 5,000 plain drifts or link settings that all have to stay take about ten seconds, and twice as many would take four times that. With any violation counting, the 83 failures in demo/election's first 500 seeds shrink to medians of 1 episode, no lost or repeated message and 21 events, in about 270 tries and 30 ms each.

### Stopping soon after the failure
If your time limit is far past the failure, give `shrink` or `shrink_catching` a slack of 0s or more:
```stet
shrunk = faultsim.shrink(
  report.trace,
  handle,
  recover,
  (world, edit _history) => check(world),
  fresh_history: 0,
  max_tries: 1000,
  slack: 1s,
)
```
The *horizon* is the time of your trace's last event plus the slack, and is the same virtual time in every try. Your handlers and your check are never called for a later event.
- **A try is given up** when its next event would be later than the horizon. It uses up a try and never counts. An event at exactly the horizon still happens, unless your own limits stop it.
- **Faults that are planned for later are taken out** before the first try, and that uses none. So with 0 tries you get your own events, messages and outcome, with the shorter plan.
- **A late fault stays** if it ends an episode or a pair of jumps that began by the horizon, or if the plan would be harsher without it. So a node that crashed before the horizon keeps its restart for as long as it keeps the crash. No try is spent on such a fault. Each of a series of drifts or link settings can be needed to end the one before it, so those can stay by the thousand.

**A small slack can miss a simpler run that fails later.** If a run without your faults would also fail, but only five seconds later, a slack of 1s keeps the faults.

A soak run of 20,000 s and 40,000 faults, which fails after 251 events, takes half a second for 1,000 tries with a slack of 1s, and a minute without. A timer, latency, stall or service time whose range starts at 0s lets time pass in every try. But if your handlers keep each other busy with no wait at all, or with only a stall that needn't happen, a try still goes on to the event limit. Taking out the late faults is quick, unless thousands of them are undone as they happen, or have to stay and share a time. 6,000 heals that are each followed at once by the same partition take about a second, 10,000 settings that mend a link each take about five, and twice as many would take four times that.

## Catching panics
With `run`, `replay` and `shrink`, a panic in one of your functions ends the program, even in one of shrinking's tries. With `run_catching`, `replay_catching` and `shrink_catching`, which take the same arguments, a panic in `handle` or `recover` fails just that run:
```stet
report = faultsim.run_catching(setup, () => rng.next(), handle, recover, check)
if report.trace.outcome is :panicked(node) {
  again = faultsim.replay_catching(report.trace, handle, recover, check)
  Console.print("Node {node} panicked with seed {seed}:\n{again.trace.timeline()}")
}
```
The event that called the handler is the trace's last. The node keeps the state that it had, so after a panic in `recover` it's still down. `check` is called after that event, and a violation there is the outcome instead. A run without a panic gives the same trace either way. The panic's message and line aren't in the trace, but are written to standard error. A panic in `check` or in the random numbers still ends the program.

These three need a volatile state that can be copied, and a grant below faultsim's entry in your package.stet:
```
  may use tasks
```
Each call of a handler gets a task of its own, and its node's whole state is copied in and out. That adds about half a microsecond to a call, which can make a run of small handlers take six times as long, and about 80 microseconds more for each megabyte of state. If that task is stopped by something else, such as a limit on memory, they fail with its `tasks.StopReport`. In a test, call `sim.allow_panics` first. A program that only calls `run`, `replay` and `shrink` needs none of this.

## What goes wrong
| In the Setup | It sets |
|-|-|
| `link` | Each message's `latency`, its chances of `loss`, `duplication` and a `stall`, and whether the link `keeps_order` |
| `queue`, or `queues` for single nodes | A queue's `capacity`, its `service_time` for each message, its `overflow` (`:drop_newest` or `:drop_oldest`) and its `discipline` (`:oldest_first`, `:newest_first` or `:random`) |
| `faults` | The fault plan. Add to it with `setup.plan(2s, :crash(1))`, or draw one from an `Episodes` with `crashes`, `partitions`, `clock_jumps` or `clock_drifts` |
| `time_limit`, `event_limit` | When the run stops. One that reaches its event limit, a million by default, hasn't passed |

| Fault | What it does |
|-|-|
| `:crash(node)` | Erases the node's volatile state, timers and queue. Messages that arrive while it's down are dropped |
| `:restart(node)` | Calls `recover` with the durable state, if the node is down |
| `:partition(nodes)`, `:cut(from, to)` | Cuts those nodes off from the rest, or cuts one link one way. A message is dropped if its link is cut as it leaves or as it arrives |
| `:heal` | Undoes every partition and cut |
| `:set_link(from, to, link)`, `:set_every_link(link)` | Changes how later messages travel |
| `:jump_clock(node, by)` | Moves the node's clock forward or back, and not its timers |
| `:drift_clock(node, parts_per_million)` | Makes the node's clock and timers run fast or slow |
| `:begin(episode)`, `:end(episode)` | Begins a crash, a partition or a drift, and undoes just that. `Episodes` plans these in pairs |

Simultaneous events happen in the order that they were scheduled, which puts faults first.

An `Episodes` needs a longest gap or a longest length of more than 0s. Where a gap and its episode are both drawn as 0s, the episode lasts one microsecond. Its `partitions` cuts some of the nodes that you list off from all the others, but never the whole list, unless that's a single node. For partitions, a node that's listed again counts only at its first place. An empty list plans nothing.

Join plans with `+`. An episode's end undoes only what that episode began:
- A node stays down while any crash episode on it lasts. If a plain `:crash` has hit it since it last started, it stays down until a plain `:restart`.
- A link stays cut while any partition episode, plain `:partition` or plain `:cut` covers it.
- A clock follows the drift that began last among those still in force, or 0 if there's none. A plain drift ends every earlier drift of its node, and is in force until the next plain one.
- A plain `:restart` ends every outage of its node, and a plain `:heal` every cut, episodes included. Such an episode's own end then changes nothing.
- An episode of `clock_jumps` is a plain jump and a jump back.

Each beginning and end is an event. A timeline writes it as the plain fault that it acted like, such as `node 1 starts`, or else as in `the episode of 10ms that crashed node 1 ends`.

## Traces
`report.trace` has the setup, the random numbers that were used, every event and message, and the outcome. `trace.timeline(last: 20)` writes the end of it as text. `replay` runs it again, and fails with `Diverged` at the first event, message or outcome that differs. Nodes' states aren't recorded, so to see them, print them from a replay's `check`. If your durable state, messages and timers are `Bytes`, `bytes.encode(trace)` saves it.

A replay needs messages that can be compared and shown. It compares their bodies with `==`, which overlooks the sign of a zero and the order of a Map or a Set. Two bodies that hold a NaN are never equal, so they match if a timeline would write them alike. That overlooks the sign of a zero too, the bits of the NaN, and whatever your own `text` leaves out.

In a replay, your handlers and your check see just what they would in a run of that setup with those random numbers. A recipient is given the body that your handler sent, so a difference that `==` overlooks diverges once it changes an event, a later message or the outcome. If it only changes a node's state, the replay succeeds, and your check and the report see the new state.

### Messages that share their history
If your messages hold earlier ones through `Frozen`, as the blocks of a consensus protocol do, a replay compares its own copy of that history with the trace's, along every path. The time can triple with each round, so that 21 rounds on three nodes take minutes. **Ask for `reuses_bodies` if a replay of such messages is much slower than its run,** or one of messages that pass on a large Frozen. `replay`, `replay_catching`, `shrink` and `shrink_catching` all take it:
```stet
again = faultsim.replay(report.trace, handle, recover, check, reuses_bodies: true)
```
Each body that equals the trace's is then replaced by the trace's, and `==` passes over a Frozen that both sides share. So the replay takes about as long as its run.

**What you give up is whatever `==` overlooks in a body:** the order of a Map or a Set, the sign of a zero, and what a type's own `equals` leaves out. The recipient, your check and the report get the trace's version of that, and not the one that your handler sent. So:
- **If you've changed a handler in such a way,** the replay can succeed and show a failure that your handlers no longer have. Shrinking can then return that run, though they can't produce it. Its tries are still real runs.
- **If saving leaves out a field that your own `equals` overlooks,** a saved trace gives the recipient that field's default. With nothing changed, the replay can then diverge, panic or show other states than the run did.

You give up nothing if your messages have no such parts, or if your handlers are unchanged and the trace's bodies are as its run sent them. To see quickly what your handlers really do, run the trace's `setup` with its `draws` as the random numbers. And you needn't ask at all if your block has an `equals` that compares its own fields and just its parents' ids.

Even with `reuses_bodies` there are three limits, in which the time or the size can multiply with each round:

| Limit | The way round it |
|-|-|
| `==` never passes over a Frozen that holds a float, a Map, a Set, a Deque or a type with its own `equals`, at any depth | Use integers and Lists. Or give the block an `equals` that compares its own fields and just its parents' ids |
| What a node made and kept for itself isn't shared with the trace, so each message that holds it is compared in full. A chain of 10,000 such blocks on each of two nodes takes over half a second, and twice as many would take four times that. It only multiplies if they reach each other by several paths | Have the node send each block to itself, and build on the one that it receives. Or write such an `equals` |
| Saving a trace writes a block once for each path to it, and so does a timeline | Save `Trace { ..trace, messages: [] }`, and get the whole trace back by running its `setup` with its `draws` as the random numbers. For a timeline, give the block a `text` that leaves out its parents |

With small messages and a few nodes, a run does about ten million events a second, and its trace takes about 100 bytes for each. Your `check` adds its own cost to every event, and a change of drift takes time for each timer that its node has set. A message can take time for each partition episode in force that has both of its nodes on the side that's cut off.

## What's proved
Most of these proofs are about one part of the simulator, such as a queue, a link or a clock. **It's only tested that each part is given what you asked for:** your link settings, your queue policies, your limit on tries, and each planned fault at its time.

| About | What's proved | Where the proof stops |
|-|-|-|
| Setups | A setup is refused exactly when a fault or a queue names a node that it doesn't have, and before anything runs | |
| Order | A run's events are in time order. Of all that's scheduled, what's due first comes next, and the earlier scheduled if two tie. Nothing that's waiting is lost unless it's called off | It's only tested that the right things are scheduled, in the right order, and that the right ones are called off |
| Your `check` | `run` and `replay` call it once for each event, in order, with that event and its time. The first problem that it returns is the outcome, and no event follows. No other violation is reported. Its last call sees the nodes and messages as the report has them | It's proved for a check that writes down what it's shown and may give any answers (proved.stet) |
| Replay | A replay that succeeds had the trace's setup, events, messages and outcome. Bodies are compared with `==`, except that two which each hold a NaN have to be written alike. Without `reuses_bodies`, a replay sends just what each handler returned, down to the sign of a zero, and shrinking begins with such a replay. That's so whether or not panics are caught. With it, the trace's body only takes the place of one that equals it | The match with the trace holds because each replay compares them as it goes. It's only tested that a replay shows your handlers and your check all that a run would. That a run's own trace is accepted, that `Diverged` names the right event, and that a shared history is quick to replay, are only tested too |
| Shrinking | It keeps to its limit on tries, says how many it made, and has only run out if it made them all. Only a trace that failed is shrunk. The result is your own run, or one that fails in a way that your rule counts, which by default is with the same outcome. With 0 tries it's your own run. It's never less simple, and its setup differs only in its faults | It's only tested that the plan never gets harsher, keeps its order and spacing, and loses episodes and pairs whole. It's also only tested that shrinking finds anything simpler, gives each run a fresh history and leaves no fault to spare when it finishes, and that its result replays and is always the same |
| A slack | Neither your handlers nor your check are called past the horizon, whether or not panics are caught. The row above still holds, except that your own run may come back with a shorter plan | It's only tested that the right faults are taken out, so that the shorter plan still gives your run, and that a try does go on as far as the horizon. The proof uses the same kind of check as for `run` |
| Handlers | `handle` and `recover` are given their node's id, clock and state, and the node keeps the state that they return. A call that panics and is caught leaves the node as it was. An event changes no other node's state, except by crashing it | It's only tested that the right node is given the right message or timer, and that its clock is read at the event's time. So is the rest of catching panics: that one is caught and is the outcome, that `check` sees its event, and that a run without one gives the same trace |
| Crashes | A crash, whether plain or an episode's, leaves its node's durable state and clock as they were, and leaves it no volatile state, timers or queued messages | The two states are proved for the whole event, and the clock, timers and queue just for the step that wipes the node. It's only tested that the rest of the event leaves those alone, and that a timer from before the crash stays dead after a restart |
| Queues | A queue never holds more than its capacity, and drops and serves the message that its policy says | Service times are only tested |
| Partitions | A partition or a cut blocks exactly the links that it names, and healing unblocks all of them. A message that leaves on a blocked link is scheduled to be dropped at that same time. One that arrives on a blocked link, or at a node that's down, is dropped and changes nothing | |
| Episodes | Of the things that keep a node down, an episode's end removes only that episode, and asks for a start exactly if it was the last. A link is blocked exactly while a plain fault or a partition episode covers it, and an episode's end changes nothing that the others cover | That an end is paired with its own beginning, and which drift a clock follows, are only tested. So it's only tested that joining plans never shortens an outage or a cut |
| Links | When a reaction takes effect, each of its messages is recorded, and is scheduled once to arrive or be dropped. Its flight is within its link's ranges, except that on an ordered link it waits exactly until the one ahead of it is due. A message holds up no other pair of nodes, and a lost one holds up nothing | That chances and ranges are drawn fairly, and that the trace then tells each message's fate, are only tested |
| Clocks | If a clock doesn't jump or change its drift meanwhile, the wait that's worked out for a timer is never too short by that clock's readings, for times within 9,000 years. A change of drift doesn't make a clock jump | That a clock runs at the rate that its drift says, and that timers really fire on time, with or without changes of skew, are only tested |

The proofs of generic code are checked with the types and functions that this package's own demos and proved.stet pass, and not with yours. They're about calls that return, so they don't rule out a panic. Some indexes and sums are checked at run time, as are the ranges of a `Delay`, a `Chance`, a `Drift` and an `Episodes`, and that a node which is down is never given an input.

## What's only tested
The last column is tested, and so is the rest: that the same setup and numbers give the same run, the limits on time and events, random fault plans, timelines and saved traces, including one from an earlier version. Tests also hold a run to its costs: timers that were called off mustn't fill the memory, and a long queue or many faults mustn't make it ten times slower. They hold shrinking to its costs too: a wait from 0s mustn't stop time in a try, and a node that joins late mustn't make it five times slower. Replays and shrinks are compared with plain runs, on messages that have each kind of part that `==` overlooks. Scripts check that the compiler refuses a handler which isn't pure, and that only catching panics needs a grant or a state that can be copied.

A plain model audits each event of random systems that mix every kind of fault, link, queue and timer. It checks that each event is allowed and comes within its range of times, that simultaneous ones come in the order that they were scheduled, and that every message is accounted for. However a run ends, it checks that nothing due was skipped. It accepts any time in a range, so other tests check that all of each range is used.
