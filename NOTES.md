# Notes

## Open questions
- **How is state "marked durable"?** A node's state has two parts, `durable` and `volatile`, and putting a value in the first marks it. A handler's durable changes are saved at once and as a whole, so a crash never tears a write.
- **May a handler know its own id?** The spec gives it "only its own state and skewed clock". It's also told its id and the sender of a message, as a real node would be.

## Rules that must always hold
1. The same setup and random numbers give me the same events and the same failure, and a trace replays exactly or says where it didn't.
2. Virtual time never runs backwards, and simultaneous events happen in the order that they were scheduled.
3. My invariants are checked after every event, and nothing happens after the first violation.
4. A crash erases all that I didn't mark durable, and nothing that I did.
5. No queue holds more than its capacity, and no message vanishes without the trace saying why.
6. No message crosses a partition.
7. A handler sees only its own state and its own clock, and a timer never fires early by that clock.
