# Reviews

## 2027-01-06, at 8b9e8e3
I called the package from a separate project, built with `stet build`. These went right:
- 4,545 random failures with repeating timers, joined episodes and tied plain faults, shrunk with 0, 3 and 200 tries. The check never saw a time past the horizon, and catching panics changed nothing. A slack of an hour gave what no slack gave, and each result with a short slack replayed once saved and could be shrunk again.
- Failures at 0s, at a microsecond and after 30,000 years, with episodes of no length, and with a slack of 0s and the longest there is.

I also changed one argument at a time to compare answers and times, and found five bugs, all in shrinking. None gave a false failure.

### Bugs, worst first
Unless one says otherwise, there are three nodes that send nothing and count their starts durably. A crash episode hits node 1 from 1 to 2 s, and the check fails when its count is 2. The numbers come from `random.new(1)`, any violation counts, the slack is 1s, and 1,000 tries are allowed.

1. **A repeating timer whose range starts at 0s stops time in shrinking's tries.** The time limit is 10 s. Node 0 calls `set_timer(0, 0s, jitter: 10ms)` when it starts, and whenever that timer fires. The run has 403 events.
   - Right: well under a second. With `1us` in place of `0s`, it takes 0.07 s to get as many faults and events. These handlers don't keep time from passing in a run, and the slack is there to keep each try short.
   - Seen: **84 s.** 436 of the tries ran to the limit of a million events, and none got past 2.003 s.
   - It also loses the simpler run. Take the ticket's case 4 (a second episode from 3 to 4 s, "thrice" at a count of 3, "late" at node 0's timer at 8 s, and a slack of 4s), and give node 2 that timer with a jitter of 1s. The plan should end up empty, with "late", since every run without faults fails so by the horizon. With `1us` it does, in a millisecond. With `0s`, the 14 events take 9 s, and it says that it's finished with **both episodes kept** and "thrice". That's the same with no slack, and with seeds 2 and 3.

2. **A slack takes minutes on a soak plan that has drift episodes and plain drifts.** The time limit is 20,000 s, and there's no crash. The plan has `clock_drifts([1, 2], 100_000, …)` with a gap and a length of exactly 500 ms until then, and `:drift_clock(0, 100 + n % 2)` at each second n from 0 to 19,999. Node 0 has a timer every 100 ms with a jitter of 10 ms, and the check fails when its clock is over 500 microseconds ahead. The run has 65 events, and 200 tries are allowed.
   - Right: seconds. It takes 5 s with no slack, and 3 s with crash episodes in place of the drift episodes. README.md says that taking out late faults is quick unless they're undone as they happen, and none is.
   - Seen: **331 s,** in which the check was called only 11,670 times.

3. **A slack takes minutes if many late restarts or link settings share a time.** There are 200 nodes and a time limit of 100 s. Every pair gets `:set_link(a, b, Link { loss: 0.3 })` at 0.5 s, and `:set_link(a, b, Link {})` at 50 s.
   - Right: about the 0.7 s that it takes with no slack, to reach 2 faults in the same 48 tries. README.md's exception doesn't apply here either.
   - Seen: **250 s,** and 175 s with 0 tries. With 100 nodes it's 11 s against 0.14 s. With 20,000 nodes, of which all but two have a plain crash at 0.5 s and a restart at 50 s, it's 53 s against 0.6 s.

4. **With no slack, link settings that all come after the failure take minutes, and most are kept.** The time limit is 20,000 s. From 10 s on there are 5,000 `:set_every_link` faults, 2 s apart, whose loss is 0.01 and 0.3 in turn. The run has five events and no message.
   - Right: just the episode, in seconds at most. None of the settings has to stay, unlike README.md's 5,000 drifts, and a try has at most 5,005 events. A slack of 1s gives that answer in 6 ms.
   - Seen: **293 s,** and it ran out with **4,596 faults** left. With 1,000 settings it takes 9 s and leaves 670. The ticket asks for the same results and tries without a slack, so a fix may need the owner's word.

5. **A slack makes a long failure six times slower to shrink, if the plan is a series of plain drifts.** The time limit is 20,000 s, and there's no crash. Node 0 has a timer every 10 ms, and `:drift_clock(0, 10_000 + n)` at 2n seconds for each n from 0 to 9,999. The check fails when its clock is over 10 s ahead. The run has 99,110 events, and 100 tries are allowed.
   - Right: no longer than the 21 s that it takes with no slack, whose tries have eight times as many events.
   - Seen: **126 s.** README.md does warn that refused changes take time, but gives about 40 s for this many drifts, and doesn't say that the run's length matters.

### For the owner to decide
These look deliberate, but could hurt a user.
- **Late faults can stay by the thousand** (NOTES.md's open question), though the ticket says to take them out and spend no try on them. In bug 2's plan, 0 tries leave all 20,000 plain drifts for a failure at 5 s. After 200 tries there are still 19,678 faults, where no slack leaves 1. README.md warns only that a small slack can miss a run that fails later. Should a series of drifts or link settings be cut off at the horizon?
- **A slack doesn't limit a try that lets no time pass.** Each such try costs a million events by default, about 0.2 s with the smallest handlers. Should shrinking give those up sooner?

### What's called proved
I made seven slips together in a copy, and `stet prove` still passed. The tests caught each of them alone. README.md now says that these are only tested:
- The setup's `link` was ignored, `:set_link` set the opposite direction, and a clock jumped the wrong way.
- A timer's handler was given its clock as it read at 0s, and a crash moved its node's clock.
- `shrink` passed on a higher limit of tries than it was given, and a slack emptied the whole plan.
