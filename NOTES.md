# Notes

## Open questions
- Should a comment be able to hold bytes that aren't UTF-8, such as a Latin-1 `°`? "A comment may
  hold anything" is taken to mean any text, so such a scenario is refused, with exit code 1.

## Rules that must always hold
1. No reading vanishes. Once it's queued, it's delivered, still in a queue, or reported as having
   left on a container, however frames are lost, repeated, delayed or reordered, and even when two
   radios pass it to each other.
2. The gateways' combined output lists each reading that reached a gateway, and lists it once.
3. An ordinary transfer, of a reading or a blank, happens only when the advertised backlog
   difference exceeds the link's penalty. A backlog is readings plus blanks. The transfer goes where
   the drop in backlog, weighted by link quality, is greatest, except that no reading goes to a
   neighbor that's on record as full.
4. A full radio refuses a reading without acknowledging it, so no queue outgrows its capacity.
5. A departing container takes on nothing more, and offers what it carries to any neighbor that
   has room and is staying.
6. No frame passes through a steel container.
7. The same scenario and seed give the same report.
8. No radio ever holds the same reading twice. Different radios may hold copies.
9. After a move or a restart, a radio sends only to neighbors that it has heard since.
10. A blank never takes a reading's room or removes one, and is never listed or counted as a reading.
11. A radio makes blanks exactly when its stuck turns reach `patience`, and no more than it needs.
    Without `patience` there are no blanks.
12. A restart leaves the radio's queued readings and its notice as they were, and changes no other
    node.
13. Every container whose notice runs out by the run's end has left.
14. Each reading that comes due is counted once, as taken or as missed in an outage.
15. A scenario means the same whichever line endings it has, and no comment begins inside a word.

## Other rules
- A radio sends its readings in the order that it queued them. A tie between neighbors goes to the
  one that it has known longest.
- A radio that's sent a reading that it already holds acknowledges it, and the reading keeps its
  place in the queue. If the radio was passing that reading on just then, it keeps it even if that
  transfer is acknowledged, and sends it again. A full or departing radio refuses even a reading that
  it holds. A reading that has left a radio can come back and be queued again.
- A retry is a new decision about where to send.
- A link's penalty is the retries that a reading is expected to need on it, rounded down, plus the
  scenario's `penalty` if the neighbor isn't a gateway.
- Without `patience`, ordinary transfers don't flush the last readings, which are reported as still
  queued, and with `capacity 1` and `penalty 1` no ordinary transfer ever goes to a radio.
- A second's blanks and readings land in one random order, after every radio has had its turn. So an
  acknowledgment advertises a blank that landed before its reading, and not one that landed after.
- `blanks sent` counts every hop, whether or not the blank arrives.
- A full radio gives up its own new reading, because it may hold the only copy of each of the others.
  The report counts these.
- A radio sends a beacon when its count of readings, its count of blanks or its role differs from
  that in its last beacon, or in an acknowledgment since, after a restart, and at least every 10
  seconds. A gateway sends one every second. A neighbor that's silent for over 40 seconds is
  forgotten.
- A radio goes by the counts in the last beacon or acknowledgment that it heard from a neighbor.
- A link's quality is estimated from missed beacons and acknowledgments, starting at 70%. A radio
  that has been switched off counts a neighbor's missed beacons only from the next one that it hears.
- A moved container's radio forgets all its neighbors, gateways too, even if it's switched off,
  departing, or set down on the same stack. It learns of them from their next beacons, as a new radio
  would. It keeps its queue and its notice, and still knows a retry of a transfer that it accepted.
  No other radio is told, not even one that comes down a tier.
- Several restarts before a beacon call for just one beacon, and if that's lost, it counts against
  the link like any other.
- A departing container stops measuring when it gets notice. It hands off to the neighbor whose free
  room, weighted by link quality, is greatest, and a gateway counts as an empty radio. It doesn't
  prefer a gateway, which on a weak link with short notice would lose more readings than it saves.
- A radio that's switched off keeps its queue.
- A container's first reading comes at a random moment in its first interval. Temperatures are
  random, from -19 to -17 °C.
- A reading has "left undelivered" only if no gateway got it and no copy is in the yard when the run
  ends. It's put down to the last container that left with a copy.
- Delays cover delivered readings, up to their first arrival. The timeline's and the departures'
  queue figures count copies, and the totals under "Readings" don't.
- A container that leaves just as a period ends, even the last, is in that period's `queued at end`.
- In `--containers`, a reading that's delivered at or after its container's notice counts as
  delivered, but doesn't change `stalest_s`. News goes on aging while a radio is switched off.
- The report names the five radios that were full for longest, with ties going to the higher peak.
- A line that touches only a container's edge or corner isn't blocked.
- A gateway needs a spot that no stack ever uses. A name can't be reused, even after a departure.
- White space, between words or before a comment, is a space, a tab or a form feed.
- `at` as a name is a mistake in the scenario. `At`, `at1` and `5m` are legal names.
- If a setting is given twice, the later line wins. Numbers, and times in seconds, are below 2^32.
- An `at` line at or after the end of the run is refused.
