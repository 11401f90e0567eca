# reefers

Simulates radios on stacked refrigerated containers ("reefers") that get temperature readings to
gateways by backpressure, with no routes. Each radio tells its neighbors how much it has queued, and
sends where the drop in backlog, times the link's quality, is greatest. Given a scenario of crane
moves and faults, the command reports delays, congestion and the readings that left undelivered.

    stet build
    tmp/main examples/wall.txt              # the report
    tmp/main examples/wall.txt --seed 2     # the same yard, with other frames lost
    tmp/main examples/wall.txt --readings   # the gateways' combined output, as CSV

In that example a wall goes up at 30m. At 50m two reefers are set down by its end, and the readings
find their way around. This is part of the report:

    Timeline
       from  delivered  median delay  queued at end
         0s        162           47s             18
        10m        180           46s             18
        20m        180           54s             19
        30m          0             -            195
        40m          0             -            256
        50m        297        16m45s            117
         1h        223         4m24s             46

With no file it reads standard input. It exits with 1 for a mistake in the scenario, 2 for a bad
option or a file that can't be read, and 3 if output was lost. A day with 1,000 containers takes
about 20 seconds.

## Scenarios

Each line is a setting or an event, and `#` begins a comment. A time is like `90s`, `5m` or `2h`, and
a spot is `X,Y`. An event happens at the start, unless its line begins with `at TIME`. Lines go in
time order.

| Setting | Default | |
|-|-|-|
| `run TIME` | `1h` | How long to simulate |
| `interval TIME` | `1m` | The time between a container's readings |
| `capacity COUNT` | `16` | How many readings a radio can queue |
| `penalty COUNT` | `1` | The penalty of a perfect link between two radios. At 0, fewer readings wait, but radios pass them back and forth |

| Event | |
|-|-|
| `gateway NAME X,Y tier COUNT` | A gateway on a mast. Tier 1 is level with the lowest containers |
| `reefers X,Y NAME...` | Containers with radios are put on a stack, lowest first |
| `boxes X,Y NAME...` | The same, for plain steel containers |
| `move NAME to X,Y` | A crane moves a container to the top of a stack. Any above it come down a tier |
| `depart NAME in TIME` | A container hands off its readings for that long, and then leaves |
| `outage NAME for TIME` | A radio or a gateway is switched off |
| `noise N% for TIME` | That share of all frames is lost |
| `lose-acks N% for TIME` | That share of acknowledgments is lost |

Each container fills one cubic cell. A frame travels up to 4 cells in a straight line, and any
container in the way stops it. All frames arrive across 1 cell, falling to 55% across 4. A radio
makes at most one transfer a second. Frames don't collide.

## The code

The nodes' rules are in src/radio.stet, neighbors.stet, gateway.stet and ledger.stet, and know
nothing of the simulation. src/yard.stet and network.stet are the world that they run in.

## What's checked

Proved, for every state of a node and every frame that's addressed to it:
- A radio that isn't departing sends only when its backlog, less the one that it has on record for
  the neighbor, exceeds the link's penalty. If any staying neighbor qualifies it does send, to one
  with the greatest weighted drop. Keeping those records, and the size of the penalty, are only
  tested.
- No queue outgrows its capacity. A full or departing radio refuses a transfer, without
  acknowledging it or changing at all. Any other acknowledges it, and queues the reading unless it
  takes the transfer for a retry. Recognizing a retry is only tested.
- Sending leaves a reading in the queue. An acknowledgment removes only the first reading, and only
  if it names that reading's ticket.
- A departing radio offers a reading whenever it has one and knows of a staying neighbor with room.
- A gateway acknowledges a reading only once it's in the combined output, which never lists a
  reading twice. Writing that output as CSV is only tested.

Checked at the end of every run: each reading that was queued has been delivered, is still queued,
or left on a container. The program panics if one has vanished.

Only tested: that no reading vanishes between nodes when frames are lost, repeated and reordered;
that steel blocks links, against a separate geometric model; that readings find ways around walls;
that a seed repeats a run; and the scenario reader, the faults and the report's figures.
