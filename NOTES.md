# Notes

README.md explains the words that are used here.

## Rules that must always hold
1. No reading vanishes. Once it's queued, it's delivered, still in a queue, or reported as having
   left on a container, however frames are lost, repeated, delayed or reordered, and even when two
   radios pass it to each other.
2. The gateways' combined output lists each reading that reached a gateway, and lists it once.
3. Each reading that comes due is counted once, as taken or as missed in an outage.
4. An ordinary transfer, of a reading or a blank, happens only when the advertised backlog
   difference exceeds the link's penalty. It goes where the drop in backlog, weighted by link
   quality, is greatest, except that no reading goes to a neighbor that's on record as full.
5. A full radio refuses a reading without acknowledging it, so no queue outgrows its capacity.
6. No radio ever holds the same reading twice. Different radios may hold copies.
7. A radio makes blanks exactly when its stuck turns reach `patience`, never without that setting,
   and no more than it needs. A blank never takes a reading's room or removes one, and is never
   listed or counted as a reading.
8. A departing container takes on nothing more, and offers what it carries to any neighbor that has
   room and is staying. If its notice runs out by the run's end, it has left.
9. After a move or a restart, a radio sends only to neighbors that it has heard since. It keeps its
   queued readings and its notice, and no other node changes. That holds even if it's switched off,
   departing or set down on the same stack, and even for a radio that comes down a tier.
10. No frame passes through a steel container.
11. The same scenario and seed give the same report.
12. A scenario means the same whichever line endings it has, and no comment begins inside a word.

## Other rules

### Sending and receiving
- A radio sends its readings in the order that it queued them. A tie between neighbors goes to the
  one that it has known longest. A retry is a new decision about where to send.
- In a departing container's handoffs, a gateway counts as an empty radio.
- If a radio accepts the very reading that it's passing on, it keeps it even if its own transfer is
  acknowledged, and sends it again. A reading that has left a radio can come back and be queued again.
- A second's blanks and readings land in one random order, after every radio has had its turn. So an
  acknowledgment advertises a blank that landed before its reading, and not one that landed after.

### Neighbors
- A gateway sends a beacon every second.
- A neighbor that's silent for over 40 seconds is forgotten.
- A link's quality is estimated from missed beacons and acknowledgments, starting at 70%. A radio
  that has been switched off counts a neighbor's missed beacons only from the next one that it hears.
- Several restarts before a beacon call for just one beacon, and if that's lost, it counts against
  the link like any other.

### Readings
- A container's first reading comes at a random moment in its first interval. Temperatures are
  random, from -19 to -17 °C.
- A full radio gives up its own new reading, because it may hold the only copy of each of the others.
- A radio that's switched off keeps its queue.

### The report
- Delays cover delivered readings, up to their first arrival. The timeline's and the departures'
  queue figures count copies, and the totals under "Readings" don't.
- A container that leaves just as a period ends, even the last, is in that period's `queued at end`.
- `blanks sent` counts every hop, whether or not the blank arrives.
- "Most congested radios" names at most five.
- In `--containers`, a reading that's delivered at or after its container's notice counts as
  delivered, but doesn't change `stalest_s`. News goes on aging while a radio is switched off.

### Scenarios
- A gateway needs a spot that no stack ever uses. A name can't be reused, even after a departure.
- White space, between words or before a comment, is a space, a tab or a form feed.
- If a setting is given twice, the later line wins. Numbers, and times in seconds, are below 2^32.
- An `at` line at or after the end of the run is refused.
