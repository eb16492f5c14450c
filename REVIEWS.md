# Reviews

## 2027-01-07, at 9a7dac8

**No bug found.** All of this ran on the built server, over loopback:

- 200,000 random reports, resets, forgets and `sensors` requests, against a separate model of the rules that don't depend on time. Every reply matched, and the log had each of the 3,869 trips and 2,351 forgotten beams.
- Both sides of each window, the maximum and `--max-gap`. Forgetting a beam that's silent, broken or unheard, twice, while muted and after a hold-up.
- Empty, binary, padded and oversize datagrams, the wrong port, numbers at 2^63 - 1, text that looks like a log line, odd options, and a second server on the same ports.
- Pauses of 80 ms to 1.5 s with a pallet and a reset waiting, four signals during muting, and a restart. Floods on each port, from two senders at once.
- 30,000 cycles, all logged, and 4,096 beams beating once a second. A log on a full disk, an unread pipe, a closed pipe and a paused terminal.

### For the owner to decide

Each of these was seen, and could hurt a user. README.md or NOTES.md names them, except where it says otherwise.

**The line runs when it shouldn't:**

1. **A forgotten beam that starts its numbers again isn't heard, and isn't missed either.** With `--beams 2 --max-silence 1s`, send `beam3 500 clear`, forget beam3 and reset. `beam3 1 broken` gets `beam3 500 ignored guarding`, and 1.5 s later `sensors` lists nothing. Only `beam3 501 broken` trips the line. The ticket has a beam that's plugged in again count like any other, and any other would have fallen silent. This is the cost of NOTES.md's second open question.
2. **Without `--max-silence`, a dead or restarted beam can't stop the line.** After `beam1 1 clear`, both `beam1 1 broken` and `beam1 0 broken` get `ignored guarding`. A beam that sends nothing for 3 s isn't listed. With the option, a dead real beam above `--beams` can be forgotten, and the line runs without it.
3. **Any sender can speak for a sensor.** After `beam1 2 broken`, a `beam1 3 clear` from another socket lets a reset through. A spare that's wrongly numbered as a real beam could do that too.
4. **A person close behind a load passes.** A break 200 ms after the beams cleared got `muted`, and so did another a second later. If the load breaks no beam, `--max-gap` never starts: a break 1 s after B2 got `muted`, and the cycle ended as `guarding`.
5. **An old reset works after a restart.** Kill a tripped supervisor, start it again and report every sensor clear. A copy of the earlier `reset 1` gets `ok guarding`.
6. **A short hold-up hides a missed window.** With `--a2-window 50ms`, A2 came 80 ms after A1 while the server was paused, and the curtain muted. Nothing warns of a window that's shorter than `--max-stall`.
7. **The line runs unlogged** with the log on a full disk, or on a pipe that isn't read.

**The line stops, or stays stopped:**

8. **Lamps that are mounted as SPEC.md describes trip every pallet.** With the B lamps after the curtain, the order is A1, A2, beam1, and that trips as `beam_broken`. SPEC.md's own rules demand it, and README.md's Mounting gives another layout. A pallet that clears A1 before it breaks B2 trips too, as `cleared_early`.
9. **A stray `broken` can't be mended from the panel.** `forget` is refused for it (NOTES.md's first open question). After `beam9 9223372036854775807 broken`, no `clear` can follow either, so only a restart helps.
10. **The panel can use up its numbers,** which README.md says only of sensors. After `forget 9223372036854775807 A1`, though it's refused, every reset is `ignored` until a restart.
11. **Pausing a terminal that shows the log trips a good pallet,** though README.md's Limits say that the line runs on when the log can't be written. With the terminal's output stopped, as by Ctrl-S, B2's reply took 251 ms and the line tripped as `stalled`. After a reset, the next pallet passed. It isn't counted as a bug, since it's the library's way of logging, and README.md says to log to a file.
12. **A flood of `sensors` on the sensors' port crowds out other requests.** None of 20 polls got a reply within 30 ms, so the controller would stop the line. Floods of junk left all 20 answered. README.md doesn't name this.

## 2027-01-07, again, at cde3bfe

**No bug found.** This looked where the review above didn't, also on the built server, over loopback:

- 986,000 random requests on the real clock, against a separate model that has the windows, the maximum, `--max-gap` and `--max-silence`. Every reply matched, and so did the order, causes and sensors of 119,000 log lines, with 8,900 pallets passed and 30,000 trips. 41 of the 1,500 runs were cut short, where a request came too close to a limit to judge.
- 23,000 pauses at random instants among oversize datagrams, a pause of 35 s during muting, and a run of oversize datagrams ahead of a waiting pallet and reset. A flood on the panel's port through a hold-up, and a machine with every core busy.
- 50 pallets that each break and clear 4,096 beams at once, with lost reports resent. 200,000 senders' addresses, with no growth in memory.
- `kill -9` straight after a trip's reply, 100 times, with the trip always in the log. SIGTERM during a flood, and with 2,000 cycles still waiting for a pipe's reader. A log that's truncated, or at its size limit.
- IPv6, one port for both options, closed standard streams, one core, and limits of up to 36,000 years.

Listening on every address, and a machine's sleep, weren't tried.

### For the owner to decide

These go on from the twelve above, and each was seen. README.md or NOTES.md names them, except where it says otherwise.

**The line runs when it shouldn't:**

13. **A flood can hide a beam break while `status` says `guarding`.** This is the worse side of 12. With `sensors` flooding the sensors' port, `beam1 2 broken` was sent ten times in a second. In three of seven runs it was never heard, and every `status` on the panel's port got `guarding`. On the sensors' port most polls went unanswered, though in one run two of ten got `guarding`. So the controller has to poll that port and stop at the first missing reply, as README.md's paragraph on it says. But the table of requests offers it either port, and nothing says why that's unsafe.
14. **A reset that's pressed with someone in a beam can restart the line.** Trip on beam1 and pause the server. Send `status 1` and `reset 2` to the panel's port, and `beam1 3 clear` 60 ms later, and resume. The reset got `ok guarding` in 20 of 20 runs, and without the `status` it was refused in all 20. It isn't counted as a bug, since Limits says that the order between the ports goes unseen. But README.md also says that a hold-up of under half the limit "changes nothing", and this one was.
15. **A break that can't be read leaves the line running.** `beam0 1 broken`, from a curtain that counts from 0, gets only a paced warning. So does a break with a C string's final NUL or a negative number, or two events in one datagram. `--max-silence` can't notice beam0, since it never counts as a sensor.
16. **A real beam above `--beams` has two more holes,** which neither page spells out. If its first report is overtaken, as with `beam3 2 clear` and then `beam3 1 broken`, the break is `ignored`, with no `missed_event`. And if it's broken when the supervisor restarts, a reset is `ok` until it reports again.

**The log misleads:**

17. **Someone who crosses the curtain during a trip leaves no trace.** After an `out_of_order` trip, beam1 broke and cleared, and a reset was `ok`. The log had only the lamp's trip and the reset, so nothing tells staff that a person may be inside.
18. **A pallet that backs out is logged as `passed`,** with the lamps clearing from B2 to A1 and no beam ever broken.
19. **A cycle can be logged as longer than its maximum.** With `--max-muting 1s` and a pause of 2 s, it had `"duration_ms":2003`, and then the `stalled` trip. Neither page names this.
