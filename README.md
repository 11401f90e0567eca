# reefers

This program simulates the radios on stacked refrigerated containers ("reefers") in a port. The
radios have to get temperature readings to a gateway, while cranes keep moving the steel that blocks
their signals. They build no routes. Each just passes its readings toward shorter queues.

You describe a yard, with its crane moves and faults, in a *scenario*. The program plays it, and
reports the delays, the congestion and the readings that left the yard undelivered.

## Running it

Run these commands from the project's top folder.

    stet build
    tmp/main examples/wall.txt                # the report
    tmp/main examples/wall.txt --seed 2       # the same yard, with other frames lost
    tmp/main examples/wall.txt --readings     # the gateways' combined output, as CSV
    tmp/main examples/wall.txt --containers   # how well each reefer was heard, as CSV

In that example a wall goes up at 30m. At 50m two reefers are set down by its end, and the readings
find their way around. This is part of what the first run prints:

    Timeline
       from  delivered  median delay  queued at end
         0s        162           47s             18
        10m        180           46s             18
        20m        180           54s             18
        30m          0             -            195
        40m          0             -            256
        50m        322        15m46s             82
         1h        197         3m45s             47

With no file, the program reads the scenario from standard input. It exits with 1 for a mistake in
the scenario, 2 for a bad option or a file that can't be read, and 3 if output was lost. A day with
1,000 containers takes about 20 seconds.

## How the radios work

Each radio keeps a queue of readings, and has one *turn* each second. Radios and gateways are both
called *nodes*, and a message between two of them is a *frame*. A radio's *neighbors* are the nodes
that it has lately heard.

- A radio's **backlog** is the number of readings in its queue, plus any blanks. A gateway's backlog
  is always 0, so readings drain toward it.
- A **blank** is a unit of backlog that carries no reading. If the scenario sets `patience`, a radio
  that's *stuck* for that long, with too small a backlog to send a reading, makes [blanks](#blanks)
  to raise it. Otherwise there are none.
- A **transfer** carries one reading to a neighbor. The sender keeps the reading until the neighbor
  *acknowledges* it, so a lost acknowledgment can leave a *copy* in each. The gateways' combined
  output still lists that reading once.
- A container gets **notice** when it's told that it will leave. Until then it's *staying*. From then
  until it leaves it's *departing*: it stops measuring, accepts nothing, and *hands off* its readings
  to any staying neighbor or gateway that has room.
- A **beacon** is a frame to every node in reach. In it, and in each acknowledgment, a node
  *advertises* its counts of readings and blanks, and whether it's a gateway, a staying radio or a
  departing one. A radio sends a beacon when any of that changes, and at least every 10 seconds.
- A radio's **record** of a neighbor is what it last heard that neighbor advertise.
- A link's **quality** is the share of frames that the radio estimates will get across it. Its
  **penalty** is the retries that a reading is expected to need on it, rounded down, plus the
  scenario's `penalty` if the neighbor isn't a gateway.

A staying radio makes an *ordinary transfer* only when its backlog exceeds a neighbor's by more than
the link's penalty. Of the neighbors that qualify, it picks the one where the drop in backlog, times
the link's quality, is greatest. A full radio refuses a reading without acknowledging it.

## Scenarios

Each line is a setting or an event. A time is like `90s`, `5m` or `2h`, and a spot is `X,Y`. An event
happens at the start, unless its line begins with `at TIME`. Lines go in time order. A scenario must
be UTF-8, comments included.

A name is made of ASCII letters, digits, `-` and `_`, and nothing can be named `at`. Every word after
the spot in `reefers` and `boxes`, up to any comment, is taken as a name. So `reefers 2,0 B tier 2`
makes three reefers, called `B`, `tier` and `2`.

A `#` at the start of a line, or after white space, begins a comment, which may hold any text. Any
other `#` is a mistake, as in `C#1` or `run 2h# note`. A line, and its comment, ends with LF, CR LF or
CR alone. A scenario may mix them, and the line numbers in messages count them all.

| Setting | Default | |
|-|-|-|
| `run TIME` | `1h` | How long to simulate |
| `interval TIME` | `1m` | The time between a container's readings |
| `capacity COUNT` | `16` | How many readings a radio can queue |
| `penalty COUNT` | `1` | The penalty of a perfect link between two radios. At 0, radios can pass a reading back and forth indefinitely, even with `patience`. See the warning below |
| `patience TIME` | none | Turns on [blanks](#blanks): how long a radio is stuck before it makes some. It can't be 0 |

| Event | |
|-|-|
| `gateway NAME X,Y tier COUNT` | A gateway on a mast. Tier 1 is level with the lowest containers |
| `reefers X,Y NAME...` | Containers with radios are put on a stack, lowest first |
| `boxes X,Y NAME...` | The same, for plain steel containers |
| `move NAME to X,Y` | A crane moves a container to the top of a stack. Any above it come down a tier. Its radio forgets its neighbors, and may wait 10 seconds to hear another radio |
| `depart NAME in TIME` | A container gets notice, hands off its readings for that long, and then leaves, even if the run ends just then. With longer notice, it's still in the yard |
| `outage NAME for TIME` | A radio or a gateway is switched off |
| `restart NAME` | A reefer's radio [reboots](#restarts), and keeps its queued readings |
| `noise N% for TIME` | That share of all frames is lost |
| `lose-acks N% for TIME` | That share of acknowledgments is lost |

Faults that overlap combine, so two lines of `lose-acks 50%` lose 75% of the acknowledgments. A later
line, such as `noise 0%` or a shorter `outage`, never ends an earlier one.

Each container fills one cubic cell. A frame travels up to 4 cells in a straight line, and any
container in the way stops it. All frames arrive across 1 cell, falling to 55% across 4. A radio
makes at most one transfer a second. Frames don't collide.

A reading that comes due while its container's radio is switched off is missed. The report's Readings
end with `missed in outages` if there are any. They aren't `taken`, and neither CSV counts them. None
comes due from a container's notice on.

## Results that may surprise you

- **A diagonal wall leaks.** Frames pass where containers meet at an edge or a corner, so even a
  reefer with steel on every side and on top can reach a gateway.
- **At `penalty 0`, radios can pass a reading back and forth indefinitely, even within reach of a
  gateway, and `patience` doesn't cure this.** A radio that keeps sending is never stuck, so it makes
  no blanks. That means more traffic and more copies, and readings may arrive late or never. In one
  yard of two reefers with `patience 10s`, the longest delay grows from 37s to 1h8s. In another, none
  of a day's 192 readings arrives, though all do at `penalty 1` (test/penalty_zero.sh).
- **Without `patience`, the last readings wait for newer ones.** A transfer needs a difference in
  backlog, so a radio keeps about `penalty` readings for each hop past the first. They move on only
  when newer ones arrive, which can take many hours if readings are rare.
- **Without `patience`, a small capacity or a large penalty can leave far reefers unheard for good,**
  and not just for hours, since their queues can't hold enough to make that difference. With
  `capacity 2`, the third reefer in a row from a gateway gets none of a week's readings through
  (test/unheard_row.sh).
- **With `patience`, radios that are cut off from every gateway keep making blanks and shuffling
  readings,** so some may fill sooner. The shuffling also makes copies, which take up room.
- **With `patience`, a long gateway outage can fill the radios with copies.** In the deep block that's
  described under [Blanks](#blanks), with `patience 10s`, `at 2h outage G for 4h` leaves 2,998
  readings with no room (test/deep_block_outage.sh).
- **Copies can still take up room.** A radio never holds a reading twice, but different radios can
  each hold it. With `penalty 0` and many lost acknowledgments, that can fill the queues.

## Restarts

A radio reboots when its container is unplugged and plugged in again. `restart NAME` takes no time,
and happens at the start of its second, in the order of the lines. It's a mistake to restart a box, a
gateway, or anything that hasn't arrived or has left.

The radio keeps its queued readings, in order, and a departing one keeps its notice and goes on
handing them off. It also goes on numbering its transfers and beacons, so a neighbor still knows a
retry of a transfer that it accepted, and never takes another reading for one. Otherwise it starts
afresh:
- It knows no neighbors, not even gateways, until their next beacons. Another radio's may take 10
  seconds.
- It has no blanks, and has counted no stuck turns.
- It doesn't remember the transfers that it sent or accepted. So it takes a neighbor's retry as a new
  transfer, which makes a copy if it had already passed that reading on.
- It sends a beacon in that second, even with no news. If it's switched off, it stays off until its
  outage ends, and sends the beacon then.

No other node is told. Its neighbors go by its beacons straight away, and keep their estimates of the
link. The container measures just as it would have, and the report still covers the whole run.

## Blanks

Backlogs have to slope toward a gateway. With `patience`, radios build that slope from blanks. Take
a deep block, which is 30 stacks deep, 4 wide and 3 high, with a gateway at one end and
`interval 15m` (test/deep_block.sh). Over a day, 168 of its 360 reefers are never heard, and the
median delay is 59 minutes. With `patience 10s` all are heard, and the median is 16 seconds. That's at
the default penalty. Blanks don't ensure that every reefer is heard, and at `penalty 0` even one
that's within reach of a gateway may never be.

- **Blanks take no room,** and have no limit. A radio advertises them apart from its readings.
  Ordinary transfers compare backlogs, but no reading goes to a neighbor that's on record as full.
  Fullness, a departing container's handoffs and the report's queue figures go by readings alone.
- **Making blanks.** A radio that's switched on has a turn each second. The turn is stuck if it holds
  a reading and knows staying neighbors with room, counting gateways, but none qualifies for a
  transfer. When its stuck turns reach `patience`, it sends nothing, and makes the fewest blanks that
  would let one qualify. The count starts again only when it sends a reading, makes blanks, or is
  moved or restarted.
- **Passing them on.** A radio with blanks and no reading sends one blank on its turn, as an ordinary
  transfer, even to a full neighbor. It gives the blank up at once, with no acknowledgment or retry.
  A gateway or a departing radio discards it.
- A radio drops its blanks when it's moved or restarted, or gets notice. It keeps them while it's
  switched off.
- The report's Traffic ends with `blanks made` and `blanks sent`. No other figure counts a blank.

## Seeing who was heard

`--containers` prints CSV in place of the report, and can't be given with `--readings`. Each reefer
has a row, in the scenario's order, even if it left or was never heard.

| Column | |
|-|-|
| `container` | Its name |
| `taken` | Its own readings, including those that its radio had no room for |
| `delivered` | How many of those reached a gateway |
| `stalest_s` | The greatest age of its news, in seconds, from its arrival up to and including its notice or the run's end |

At any second, a reefer's news dates from the taking of its newest reading that was delivered before
that second, or from its arrival if there's none.

## What's proved

The compiler proves these statements for every input. They cover what the nodes do when they're
called, and a few steps of reading a scenario and working out the report. They don't rule out a panic,
or show that a reading ever reaches a gateway. They rely on some parts that are
[only tested](#whats-only-tested), such as the simulation making the right calls.

### Proved for the whole network
These hold at any size, however frames are lost, repeated, delayed or reordered.
- No reading vanishes. Once it's queued, it's in the gateways' combined output, in a radio's queue,
  or was aboard a container when that left. One that its own radio has no room for is never queued.
- The combined output lists each reading that reached a gateway, and lists it once, with the gateway
  and the time of its first arrival. Every reading there is one that its own radio queued, with the
  same temperature.
- At the end of a run, each reading that was queued and not delivered is put down as still queued if
  a copy is in the yard, and otherwise to the last container that left with one.
- A blank that arrives changes no radio's readings or its room for more, and is never listed.
- Each record of a neighbor is something that it advertised, and was true then. It may be out of
  date. An acknowledgment that came late would even replace a newer record, since it has no sequence
  number, but the simulation never delays a frame.

### Proved for each radio
**Sending**
- A staying radio sends a reading or a blank only when its backlog, less the one on record for the
  neighbor, exceeds the link's penalty. A reading goes only to a neighbor that's on record as having
  room, and a blank only from a radio with no reading.
- If any staying neighbor or gateway qualifies it does send, to one where the drop in backlog, times
  the link's quality, is greatest.
- A departing radio takes on nothing more. It offers a reading whenever it has one and knows of a
  gateway or a staying neighbor with room. It picks one whose free room, times the link's quality, is
  greatest.
- Sending leaves a reading in the queue. Each queued reading has a number, its *ticket*, which a
  transfer and its acknowledgment carry. An acknowledgment removes only the first reading, and only
  if it names that reading's ticket. No ticket is given twice.

**Receiving**
- No queue outgrows its capacity. A full or departing radio refuses a reading, without acknowledging
  it or changing at all.
- Any other radio acknowledges the reading. It queues it too, unless it already holds it, or this is
  a retry of the last transfer that it accepted from that sender and it hasn't restarted since.
- No radio holds the same reading twice. One that's sent again keeps its place in the queue.

**Blanks**
- It makes blanks exactly when its stuck turns reach `patience`, and never without that setting. It
  makes enough for a neighbor to qualify, and one fewer wouldn't do.
- Otherwise its blanks change only when it sends one, receives one while it's staying, or drops them
  all on a move, a restart or notice. None of that changes its queue.

**Moves and restarts**
- After either, it sends only to neighbors whose beacons it has heard since. It keeps its queue and
  its notice, and has no blanks or stuck turns. No other node changes.
- After a move, it still knows a retry of a transfer that it accepted.
- After a restart, it remembers no transfer that it accepted, and awaits no acknowledgment. It sends a
  beacon at its first chance, numbered straight after its last. A restart changes no sensor, and ends
  no outage.

**Knowing its neighbors**
- It skips a beacon only while its last one is under 10 seconds old, and all that it advertised then
  or since is still true.
- It has at most one record of each neighbor. A beacon makes that record, or updates it unless the
  beacon is late or a repeat. An acknowledgment only updates it.
- On its turn, it considers each of its records that's at most 40 seconds old.

### Proved for the report
- When a sensor is given its turn, a reading that's due is counted once: as missed if its radio is
  switched off, and otherwise as taken.
- A percentile is the smallest value that's at least as large as that share of the values.
- Radios are ranked by their time full, and then by their peak queue.
- Given a reefer's deliveries, its arrival and its notice, `stalest_s` is the greatest age of its
  news.

### Proved for a scenario
- Given a line's words, a comment begins at the first that begins with `#`, and no word before it is
  dropped or cut short. The line is refused if one of those has a `#`.

## What's checked in other ways

**The compiler** checks that reading a scenario, playing it and composing the output use no clock,
file or outside randomness, so the same scenario and seed give the same report.

**At run time,** the program panics unless these hold: no node's id is used twice, a sensor never
gives its radio a reading that it already holds, only a radio in the yard is restarted, and a link
that carries a transfer or an acknowledgment ends at a node that's in the yard. `--containers`
checks that a reefer's deliveries are in time order, and that neither they nor its notice come
before its arrival.

## What's only tested

- **The simulation** makes the right calls. It gives each node the scenario's settings, the right time
  and its turns, plays each event when it's due, and passes on the frames that it should. Every
  container whose notice runs out by the run's end has left.
- **Steel and faults** stop the frames that they should. The links are compared with a separate
  geometric model, while stacks move and containers leave.
- **Readings arrive,** and find ways around walls. With blanks, a deep block is heard.
- **Sensors** get their turns, and their readings come due at the right times. A container measures
  at most once a second, so no two readings share a name.
- **The records of neighbors,** which the rules for sending and for blanks go by, are rightly kept.
  Each next beacon counts as new, a record is rightly dated, and a neighbor is forgotten neither too
  soon nor too late. The estimate of a link's quality is only tested too, including that it survives
  the neighbor's restart, and so is breaking a tie between neighbors.
- **The report and the CSV** are rightly written. That covers gathering the values for the figures,
  which percentiles and radios are shown, and the other counters, none of which counts a blank as a
  reading. Each reading that wasn't delivered is counted just once.
- **A scenario** is rightly split into lines and words, and rightly read from there on. It means the
  same whichever line endings it has.

## The code

The code and its tests are in src/.
- The nodes' rules are in radio.stet, neighbors.stet, gateway.stet and ledger.stet, and know nothing
  of the simulation. nodes.stet holds all the nodes, and the claims that span them.
- network.stet plays a scenario a second at a time. It asks yard.stet who can hear whom, air.stet
  which frames arrive, and sensor.stet for readings, and it tallies what happens in counters.stet.
- scenario.stet reads the input. outcome.stet and coverage.stet work out the results, and report.stet
  writes them.
- owner_cases.tests runs the owner's cases, whose whole reports are in owner_reports/.

The scripts in test/ run the built program on large yards. To check a change, run
`stet prove --thorough` and then `stet test --thorough --scripts`.

NOTES.md has the rules that must always hold, and the finer ones that aren't given here.
