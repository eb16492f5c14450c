# Notes

## Rules that must always hold

1. Muting starts only after A1, A2, B1 and B2 break in exactly that order, each within its window of the one before.
2. A beam break while the curtain is not muted always trips the line.
3. A trip stays latched until a reset arrives while every beam and lamp is clear.
4. A repeated or older sequence number from a sensor never changes the state, so it never puts off a trip.
5. Muting always ends by its maximum time.
6. The line is never muted while it is tripped.
7. Every muting cycle and every trip is logged, each trip with its cause, while the log can be written.
8. A reply reads `tripped` whenever its request leaves the line tripped.
9. The line trips only for a true cause, so a good pallet gets through while every sensor keeps reporting.
10. A supervisor that can no longer hear the beams stops answering.
11. Nothing that waited through a hold-up of more than `--max-stall` starts muting, clears a trip or counts as a sign of life.
12. Once a pallet has left the curtain, a beam break trips the line, muted or not.
13. With `--max-silence`, the line never runs while a lamp or beam is silent. A forgotten beam isn't silent.
14. A `forget` never clears a trip by itself.
15. No lamp, and no beam up to `--beams`, is ever forgotten.
16. The line never runs on while the supervisor has been behind on the sensors' port for longer than `--max-stall`.
17. Whenever a beam reports a break in a clear curtain during a trip, that trip's log says so.
18. No cycle is logged as longer than `--max-muting`.

## Other rules

- The events on each port count in their order of arrival.
- At the exact instant of a limit, a break is still within its window, a sensor isn't yet silent and a reset after a hold-up is still refused. But muting is already over, and a second `curtain entered` is logged.
- A report that skips a number trips as `missed_event`, even if it's also a break that would trip the line, or comes from a forgotten beam. It's still a sign of life.
- Of several silent sensors, a trip names the one silent longest, and on a tie the first of A1, A2, B1, B2 and then the beams by number.
- Any datagram on the sensors' port keeps the supervisor behind, even one that's unreadable or too long. Once it has been behind for a quarter of `--max-stall`, it reads the panel's queue at one datagram a millisecond, so that a flood there can't keep it behind.
- A healthy sensor can be silent after a hold-up, until its next heartbeat. One that first reports while resets are refused for a hold-up is silent at once, and so is a forgotten beam that comes back then.
- Just after a hold-up, a reset can be refused while `sensors` lists nothing.
- A break that waited through a hold-up is an entry during the `stalled` trip.
- A `forget` works whether the line is guarding, muted or tripped, and even just after a hold-up. One that's refused, or that finds nothing to forget, isn't logged.
- A reply that can't be sent within 1 ms is dropped, so each holds up the datagrams behind it for no longer than that.
- If either socket fails, the supervisor logs a `shutdown` trip and stops answering on both ports.
- Warnings are paced, apart for each port. Unreadable datagrams, those on the wrong port and older numbers are logged as `datagram ignored`, at most once a second. A datagram over 512 bytes is logged as `datagram too long`, at most once an hour.
- A refused reset is logged as `reset refused`, at most once a second. The line has `"reason":"stalled"` just after a hold-up, even if a sensor is broken too, and otherwise a sensor that held it off, with `"reason":"silent"` if that one is silent.
- A muting cycle that's cut off by a crash, or by a signal such as SIGHUP, has a start in the log but no end.
