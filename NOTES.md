# Notes

## Rules that must always hold

1. Muting starts only after A1, A2, B1 and B2 break in exactly that order, each within its window of the one before.
2. A beam break while the curtain is not muted always trips the line.
3. A trip stays latched until a reset arrives while every beam and lamp is clear.
4. A repeated or older sequence number from a sensor never changes the state, so it never puts off a trip.
5. Muting always ends by its maximum time.
6. The line is never muted while it is tripped.
7. Every muting cycle and every trip is logged, each trip with its cause, while the log can be written.
8. A reply reads `tripped` whenever its request leaves the line tripped.
9. The line trips only for a true cause, so a good pallet gets through while every sensor keeps reporting.
10. A supervisor that can no longer hear the beams stops answering.
11. Nothing that waited through a hold-up of more than `--max-stall` starts muting, clears a trip or counts as a sign of life.
12. Once a pallet has left the curtain, a beam break trips the line, muted or not.
13. With `--max-silence`, the line never runs while a lamp or beam is silent. A forgotten beam isn't silent.
14. A `forget` never clears a trip by itself.
15. No lamp, and no beam up to `--beams`, is ever forgotten.
16. The line never runs on while the supervisor has been behind on the sensors' port for longer than `--max-stall`.
17. Whenever a beam reports a break in a clear curtain during a trip, that trip's log says so.
18. No cycle is logged as longer than `--max-muting`.

## Other rules

- The events on each port count in their order of arrival.
- If the machine's steady clock ever goes back, the supervisor ends at once, and its silence stops the line.
- A break at the last instant of its window is in time. Muting is already over at exactly its maximum time, which runs from B2's break.
- A reset at exactly `--max-stall` after a hold-up's end is still refused.
- The supervisor has caught up when it finds nothing waiting on the sensors' port. Any datagram keeps it behind, even one that's unreadable or too long.
- Once the sensors' port has gone a quarter of `--max-stall` without catching up, the panel's queue is read at one datagram a millisecond, so that a flood there can't keep it behind.
- Muting ends when the last lamp clears. The lamps may clear in any order.
- Only one pallet passes at a time: the next one trips the line if it breaks A1 before the last has cleared every lamp.
- A lamp that reports its present level under a new number hasn't broken again, and a beam that does so doesn't start or restart a gap.
- A report that skips a number trips as `missed_event`, even if it's also a break that would trip the line.
- A report that skips a number is still a sign of life.
- No report is a sign of life while resets are refused for a hold-up. A sensor whose first report comes then is silent at once.
- A sensor falls silent one microsecond after `--max-silence`. If a window or the maximum is over by that same microsecond, it's the cause of the trip.
- Of several silent sensors, a trip names the one silent longest, and on a tie the first of A1, A2, B1, B2 and then the beams by number.
- A sensor that was healthy through a hold-up can be silent after it, until its next heartbeat.
- `sensors` lists only sensors, so just after a hold-up a reset can be refused while the list is empty.
- A beam above `--beams` needn't report before a reset, but once it does, it counts like any other until it's forgotten.
- A beam whose latest report is `broken` can't be forgotten, by rule 3, and a forgotten beam keeps its number, by rule 4.
- A forgotten beam counts again from its next newly numbered report. If that skips a number, it trips as `missed_event`, since what it skipped may have been a break.
- A `forget` works whether the line is running, muted or tripped, and even just after a hold-up. A beam that comes back while resets are refused for one is silent at once.
- A refused reset or `forget` uses up its number, so the panel has to be pressed again. A reset while the line isn't tripped does nothing else.
- A trip keeps its first cause, and later faults aren't logged as trips until it's reset.
- A second `curtain entered` in a trip is logged from exactly a second after the last. A break that waited through a hold-up is an entry during the `stalled` trip.
- A datagram that's unreadable, too long or on the wrong port gets no reply, and changes nothing unless it trips the line as `unreadable`.
- A reply that can't be sent within 1 ms is dropped, so each holds up the datagrams behind it for no longer than that.
- If either socket fails, the supervisor logs a `shutdown` trip, stops answering on both ports and exits with 1.
- Unreadable datagrams, those on the wrong port and older numbers are logged as `datagram ignored`, at most once a second for each port.
- A datagram over 512 bytes is logged as `datagram too long`, at most once an hour for each port.
- A refused reset is logged as `reset refused`, at most once a second. The line has `"reason":"stalled"` just after a hold-up, even if a sensor is broken too, and otherwise a sensor that held it off, with `"reason":"silent"` if that one is silent.
- Each `forget` that makes a beam stop counting is logged as `beam forgotten`, however close together they come. One with an older number is logged as `datagram ignored`, as a reset is, and no other is logged.
- A muting cycle that's cut off by a crash, or by a signal such as SIGHUP, has a start in the log but no end.
