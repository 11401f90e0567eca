# Notes

## Open questions
- **Should the last few readings be flushed?** The spec forbids an ordinary transfer unless the
  backlog difference exceeds the penalty. So a radio far from a gateway always keeps a few readings,
  which move on only when newer ones arrive. The program follows the spec, and reports them as still
  queued.
- **What is a link's penalty?** The spec doesn't say. Here it's the retries that a reading is
  expected to need on that link, rounded down, plus the scenario's `penalty` (1 unless it's set) if
  the neighbor isn't a gateway.
- **Which reading gives way when a full radio measures its own temperature?** Here it's the new one,
  because the radio may hold the only copy of each of the others. The report counts these.

## Rules that must always hold
1. No reading vanishes. Once it's queued, it's delivered, still in a queue, or reported as having
   left on a container, whatever frames are lost.
2. The gateways' combined output lists each reading that reached a gateway, and lists it once.
3. An ordinary transfer happens only when the advertised backlog difference exceeds the link's
   penalty, and it goes where the drop in backlog, weighted by link quality, is greatest.
4. A full radio refuses a reading without acknowledging it, so no queue outgrows its capacity.
5. A departing container takes on nothing more, and offers what it carries to any neighbor that
   has room and is staying.
6. No frame passes through a steel container.
7. The same scenario and seed give the same report.
