# Reviews

## 2027-01-06, at 8b9e8e3
I called the package from a separate project, built with `stet build`. These went right:
- 4,545 random failures with repeating timers, joined episodes and tied plain faults, shrunk with 0, 3 and 200 tries. The check never saw a time past the horizon, and catching panics changed nothing. A slack of an hour gave what no slack gave, and each result with a short slack replayed once saved and could be shrunk again.
- Failures at 0s, at a microsecond and after 30,000 years, with episodes of no length, and with a slack of 0s and the longest there is.

I also changed one argument at a time to compare answers and times, and found five bugs, all in shrinking. None gave a false failure.

### Bugs, worst first
Unless one says otherwise, there are three nodes that send nothing and count their starts durably. A crash episode hits node 1 from 1 to 2 s, and the check fails when its count is 2. The numbers come from `random.new(1)`, any violation counts, the slack is 1s, and 1,000 tries are allowed.

1. **A repeating timer whose range starts at 0s stops time in shrinking's tries.** The time limit is 10 s. Node 0 calls `set_timer(0, 0s, jitter: 10ms)` when it starts, and whenever that timer fires. The run has 403 events.
   - Right: well under a second. With `1us` in place of `0s`, it takes 0.07 s to get as many faults and events. These handlers don't keep time from passing in a run, and the slack is there to keep each try short.
   - Seen: **84 s.** 436 of the tries ran to the limit of a million events, and none got past 2.003 s.
   - It also loses the simpler run. Take the ticket's case 4 (a second episode from 3 to 4 s, "thrice" at a count of 3, "late" at node 0's timer at 8 s, and a slack of 4s), and give node 2 that timer with a jitter of 1s. The plan should end up empty, with "late", since every run without faults fails so by the horizon. With `1us` it does, in a millisecond. With `0s`, the 14 events take 9 s, and it says that it's finished with **both episodes kept** and "thrice". That's the same with no slack, and with seeds 2 and 3.

2. **A slack takes minutes on a soak plan that has drift episodes and plain drifts.** The time limit is 20,000 s, and there's no crash. The plan has `clock_drifts([1, 2], 100_000, …)` with a gap and a length of exactly 500 ms until then, and `:drift_clock(0, 100 + n % 2)` at each second n from 0 to 19,999. Node 0 has a timer every 100 ms with a jitter of 10 ms, and the check fails when its clock is over 500 microseconds ahead. The run has 65 events, and 200 tries are allowed.
   - Right: seconds. It takes 5 s with no slack, and 3 s with crash episodes in place of the drift episodes. README.md says that taking out late faults is quick unless they're undone as they happen, and none is.
   - Seen: **331 s,** in which the check was called only 11,670 times.

3. **A slack takes minutes if many late restarts or link settings share a time.** There are 200 nodes and a time limit of 100 s. Every pair gets `:set_link(a, b, Link { loss: 0.3 })` at 0.5 s, and `:set_link(a, b, Link {})` at 50 s.
   - Right: about the 0.7 s that it takes with no slack, to reach 2 faults in the same 48 tries. README.md's exception doesn't apply here either.
   - Seen: **250 s,** and 175 s with 0 tries. With 100 nodes it's 11 s against 0.14 s. With 20,000 nodes, of which all but two have a plain crash at 0.5 s and a restart at 50 s, it's 53 s against 0.6 s.

4. **With no slack, link settings that all come after the failure take minutes, and most are kept.** The time limit is 20,000 s. From 10 s on there are 5,000 `:set_every_link` faults, 2 s apart, whose loss is 0.01 and 0.3 in turn. The run has five events and no message.
   - Right: just the episode, in seconds at most. None of the settings has to stay, unlike README.md's 5,000 drifts, and a try has at most 5,005 events. A slack of 1s gives that answer in 6 ms.
   - Seen: **293 s,** and it ran out with **4,596 faults** left. With 1,000 settings it takes 9 s and leaves 670. The ticket asks for the same results and tries without a slack, so a fix may need the owner's word.

5. **A slack makes a long failure six times slower to shrink, if the plan is a series of plain drifts.** The time limit is 20,000 s, and there's no crash. Node 0 has a timer every 10 ms, and `:drift_clock(0, 10_000 + n)` at 2n seconds for each n from 0 to 9,999. The check fails when its clock is over 10 s ahead. The run has 99,110 events, and 100 tries are allowed.
   - Right: no longer than the 21 s that it takes with no slack, whose tries have eight times as many events.
   - Seen: **126 s.** README.md does warn that refused changes take time, but gives about 40 s for this many drifts, and doesn't say that the run's length matters.

### For the owner to decide
These look deliberate, but could hurt a user.
- **Late faults can stay by the thousand** (NOTES.md's open question), though the ticket says to take them out and spend no try on them. In bug 2's plan, 0 tries leave all 20,000 plain drifts for a failure at 5 s. After 200 tries there are still 19,678 faults, where no slack leaves 1. README.md warns only that a small slack can miss a run that fails later. Should a series of drifts or link settings be cut off at the horizon?
- **A slack doesn't limit a try that lets no time pass.** Each such try costs a million events by default, about 0.2 s with the smallest handlers. Should shrinking give those up sooner?

### What's called proved
I made seven slips together in a copy, and `stet prove` still passed. The tests caught each of them alone. README.md now says that these are only tested:
- The setup's `link` was ignored, `:set_link` set the opposite direction, and a clock jumped the wrong way.
- A timer's handler was given its clock as it read at 0s, and a crash moved its node's clock.
- `shrink` passed on a higher limit of tries than it was given, and a slack emptied the whole plan.

## 2027-01-07, at 3a2b4f8
The code is as it was at the review above, so that one's bugs are still open. It looked at the slack, so I looked at replay, saved traces, catching panics, drawn plans and the rest of shrinking. I read faultsim.stet and core/, and called the package from a separate project, built with `stet build`. These went right:
- README.md's example prints what it shows, and the election's 83 failures shrink to its medians of episodes, events and tries. Both mended demos passed 50,000 seeds, and `stet prove deps` passes in a user's project.
- Saved traces replayed with Sets and Maps out of order, odd names for timers, and a NaN in a Map or a Frozen. No trace that was cut short could be read. Of 200,000 with one byte overwritten, none made reading, the timeline or shrinking panic.
- 50,000 caught panics took 2 MB, a handler that overflows its stack is caught as a panic, and 2,000 runs in parallel tasks gave the same timelines as one at a time.
- A run and a replay of 900,000 events, whose durable logs grew to 100,000 entries, each took under half a second.

I found four bugs. Three take minutes where seconds would do, and none gives a trace that isn't a real run.

### Bugs, worst first
The numbers come from `random.new(1)`. Unless one says otherwise, shrinking has no slack and the default rule.

1. **Shrinking a late failure takes minutes if a node joins late.** There are three nodes, and a time limit of 20,001 s. The plan has `crashes([2], …)` with a gap and a length of exactly 500 ms until 20,000 s, and then a plain `:crash(1)` at 0s and `:restart(1)` at 1 s. Node 0 has a timer every 100 ms. The check fails once that has fired 200,000 times, if node 1 first started after 0s. The run has 240,004 events, and 100 tries are allowed.
   - Right: seconds. With an episode from 0 to 1 s in place of the plain crash and restart, all 100 tries take 2.4 s, and leave as many faults and events. README.md warns of thousands of faults that all have to stay, but only two stay here.
   - Seen: **270 s** for 73 tries, and 240 s with a slack of 1s. A run a fifth as long takes 8 s.

2. **A short run can't be replayed in any useful time if its messages share their history,** as the blocks of a consensus protocol on a graph do. The message is a `Frozen<Block>`, with `data Block { round: Int, parents: List<Frozen<Block>> }`. Every 100 ms, each of three nodes makes a block whose parents are those that it has received since its last, and sends it to all three. The check fails at node 0's 21st block. The run has 424 events, and takes 0.2 ms.
   - Right: a replay in about the time of the run. SPEC.md says that any failure replays, and Frozen is how Stet shares such a value. README.md says that bodies are compared with `==`, but not that this can cost more than the run.
   - Seen: **166 s.** Failing at the 19th block takes 12 s, and at the 17th 1.8 s, so each round about triples it. Shrinking begins with the same replay. With a plain chain of 50,000 blocks that have one parent each, the run takes 19 ms and its replay 26 s.

3. **One plain crash and restart make shrinking 35 times slower, if the plan has many cuts and partition episodes.** There are 500 nodes in a line, made by `:cut(a, b)` at 0s for every pair more than 1 apart. They send nothing, and count their starts durably. The time limit is 20,000 s, and the plan has `partitions` of all the nodes, with a gap and a length of exactly 500 ms until then. A crash episode hits node 1 from 1 to 2 s, and the check fails when its count is 2. After that failure, there's a plain `:crash(2)` at 3 s and `:restart(2)` at 4 s. 1,000 tries are allowed.
   - Right: about the 3 s that it takes without those last two faults, to reach the episode alone in the same 52 tries.
   - Seen: **111 s.** With a slack of 1s it's 4.5 s.

4. **`partitions` can cut nothing if its list names a node twice,** as it may when two lists are joined. Call `partitions([0, 0, 1, 2], …)` with a gap and a length of exactly 500 ms until 1,000 s.
   - Right: no episode has all of 0, 1 and 2 on its side, since README.md says "never the whole list".
   - Seen: **199 of the 1,000 episodes** do. In a cluster of those three nodes they cut no link, and nothing says so.

The first review's bug 1 also happens with no timer. Keep its three nodes and its episode, with no slack, give the link a latency of 0s to 10 ms, and have node 0 send itself a message when it starts and whenever it handles one. Shrinking the 801 events takes 62 s, against 0.2 s if the latency starts at `1us`.

### For the owner to decide
These fit the letter of rule 12 or of README.md, but could hurt a user.
- **Shrinking takes out a fault that mends the network, and then blames the wrong thing.** The setup's `link` loses every message, and the plan has `:set_every_link(Link {})` at 1 s. Node 0 sends to node 1 at 3 s, and at its timer at 5 s the check fails if that was never handled. This passes. Add a crash episode on node 1 from 2.5 to 3.5 s, and it fails. Shrinking returns **an empty plan,** in which the network never recovers and loses the message, and the crash that caused the failure is gone. "Bad until some time, and then good" is the usual way to test that a protocol makes progress. Should the setup's own link count as harsher where the plan had replaced it?
- **It does the same with a plain drift that stops an episode's.** An episode of 500,000 parts per million begins on node 1 at 1 s, and `:drift_clock(1, 0)` stops it at 2 s. Node 0 has timers at 3 s and 5 s, and the check fails when node 1's clock is over 1 s ahead. This passes. Add a jump of 2 s at 4 s, and it fails. Shrinking drops the jump and the plain drift, and fails by letting the clock run fast for 3 s, where the plan allowed 1 s. That's so whether the episode ends at 9 s or has no `:end`, though NOTES.md says that a plain fault ends one that has none. With a plain drift in place of the episode, it keeps just the jump. Should a drift still count as in force once a plain one has replaced it?
- **Catching panics costs far more than README.md's 80 microseconds a megabyte, if the state is in small pieces.** Here a megabyte in one Text adds 0.2 ms to each call, and in Texts of 32 bytes it adds 1.2 ms. Three nodes whose durable logs and indexes grow to 12,000 short entries replay 108,000 events in 0.05 s, and in **40 s** with `replay_catching`. A run half as long takes 8 s. Is a warning enough?
