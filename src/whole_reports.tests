// The owner's yards, each with the whole report that it has to give.
import ./outcome { play }
import ./report { summary }
import ./scenario { parse }

fn report_of(yard: Str, seed: Int) -> Text { summary(play(parse(yard), seed)) }

test "a reading that's handed back to a radio that still holds it is queued once" (seed: Int) {
  yard = """
    run 10s
    interval 1s
    reefers 0,0 A
    at 3s reefers 1,0 B
    at 3s lose-acks 100% for 1s
    at 4s depart B in 3s
    """
  expect report_of(yard, seed) == """
    Readings
      taken                 11
      delivered              0
      still queued          11
      left undelivered       0
      no room in own radio   0

    Delays
      median                 -
      95th percentile        -
      longest                -
      oldest still queued  10s

    Traffic
      transfers sent              3
      refused by full radios      0
      acknowledgments lost        1
      copies dropped at gateways  0

    Timeline
      from  delivered  median delay  queued at end
        0s          0             -              1
        1s          0             -              2
        2s          0             -              3
        3s          0             -              6
        4s          0             -              7
        5s          0             -              7
        6s          0             -              8
        7s          0             -              9
        8s          0             -             10
        9s          0             -             11

    Most congested radios
      radio  peak queue  full for  refused  no room for own
      A              11        0s        0                0
      B               2        0s        0                0

    Departures
      container  left at  held  handed off  undelivered
      B               7s     2           2            0

    Readings that left undelivered
      none

    """
}

test "a reading that's sent again after an outage isn't queued twice" (seed: Int) {
  yard = """
    run 15s
    interval 1s
    reefers 0,0 A
    at 2s reefers 1,0 B
    at 2s lose-acks 100% for 1s
    at 3s outage A for 5s
    at 10s outage B for 3s
    """
  expect report_of(yard, seed) == """
    Readings
      taken                 20
      delivered              0
      still queued          20
      left undelivered       0
      no room in own radio   0
      missed in outages      8

    Delays
      median                 -
      95th percentile        -
      longest                -
      oldest still queued  15s

    Traffic
      transfers sent              7
      refused by full radios      0
      acknowledgments lost        1
      copies dropped at gateways  0

    Timeline
      from  delivered  median delay  queued at end
        0s          0             -              2
        2s          0             -              6
        4s          0             -              8
        6s          0             -             10
        8s          0             -             13
       10s          0             -             15
       12s          0             -             18
       14s          0             -             20

    Most congested radios
      radio  peak queue  full for  refused  no room for own
      A              10        0s        0                0
      B              10        0s        0                0

    Departures
      none

    Readings that left undelivered
      none

    """
}

test "a container that's moved and given notice hands everything to the gateway beside it" (
  seed: Int,
) {
  yard = """
    run 24s
    interval 1s
    gateway G 0,0 tier 1
    gateway H 20,0 tier 1
    reefers 1,0 A
    outage G for 6s
    at 16s move A to 21,0
    at 16s depart A in 6s
    """
  expect report_of(yard, seed) == """
    Readings
      taken                 16
      delivered             16
      still queued           0
      left undelivered       0
      no room in own radio   0

    Delays
      median               6s
      95th percentile      6s
      longest              6s
      oldest still queued   -

    Traffic
      transfers sent              16
      refused by full radios       0
      acknowledgments lost         0
      copies dropped at gateways   0

    Timeline
      from  delivered  median delay  queued at end
        0s          0             -              2
        2s          0             -              4
        4s          0             -              6
        6s          2            6s              6
        8s          2            6s              6
       10s          2            6s              6
       12s          2            6s              6
       14s          2            6s              6
       16s          2            6s              4
       18s          2            6s              2
       20s          2            6s              0
       22s          0             -              0

    Most congested radios
      radio  peak queue  full for  refused  no room for own
      A               7        0s        0                0

    Departures
      container  left at  held  handed off  undelivered
      A              22s     6           6            0

    Readings that left undelivered
      none

    """
}

test "a radio that's moved while it's switched off sends nothing to its old gateway" (seed: Int) {
  yard = """
    run 10s
    interval 1s
    gateway G 0,0 tier 1
    reefers 1,0 A
    at 4s outage A for 3s
    at 5s move A to 20,0
    """
  expect report_of(yard, seed) == """
    Readings
      taken                 7
      delivered             4
      still queued          3
      left undelivered      0
      no room in own radio  0
      missed in outages     3

    Delays
      median               0s
      95th percentile      0s
      longest              0s
      oldest still queued  3s

    Traffic
      transfers sent              4
      refused by full radios      0
      acknowledgments lost        0
      copies dropped at gateways  0

    Timeline
      from  delivered  median delay  queued at end
        0s          1            0s              0
        1s          1            0s              0
        2s          1            0s              0
        3s          1            0s              0
        4s          0             -              0
        5s          0             -              0
        6s          0             -              0
        7s          0             -              1
        8s          0             -              2
        9s          0             -              3

    Most congested radios
      radio  peak queue  full for  refused  no room for own
      A               3        0s        0                0

    Departures
      none

    Readings that left undelivered
      none

    """
}

test "a radio isn't told when its neighbor is moved away" (seed: Int) {
  yard = """
    run 10s
    interval 1s
    penalty 99
    gateway G 0,0 tier 1
    reefers 1,0 B
    reefers 2,0 A
    at 4s move B to 9,9
    at 4s boxes 1,0 X
    at 4s depart A in 3s
    """
  expect report_of(yard, seed) == """
    Readings
      taken                 14
      delivered              4
      still queued           6
      left undelivered       4
      no room in own radio   0

    Delays
      median               0s
      95th percentile      0s
      longest              0s
      oldest still queued  6s

    Traffic
      transfers sent              7
      refused by full radios      0
      acknowledgments lost        0
      copies dropped at gateways  0

    Timeline
      from  delivered  median delay  queued at end
        0s          1            0s              1
        1s          1            0s              2
        2s          1            0s              3
        3s          1            0s              4
        4s          0             -              5
        5s          0             -              6
        6s          0             -              7
        7s          0             -              4
        8s          0             -              5
        9s          0             -              6

    Most congested radios
      radio  peak queue  full for  refused  no room for own
      B               6        0s        0                0
      A               4        0s        0                0

    Departures
      container  left at  held  handed off  undelivered
      A               7s     4           0            4

    Readings that left undelivered
      aboard  reading of  taken at
      A       A                 0s
      A       A                 1s
      A       A                 2s
      A       A                 3s

    """
}

test "names that only look like `at` or a time are legal" (seed: Int) {
  yard = """
    run 3s
    interval 1s
    gateway At 0,0 tier 1
    reefers 1,0 at1
    boxes 5,5 5m
    """
  expect report_of(yard, seed) == """
    Readings
      taken                 3
      delivered             3
      still queued          0
      left undelivered      0
      no room in own radio  0

    Delays
      median               0s
      95th percentile      0s
      longest              0s
      oldest still queued   -

    Traffic
      transfers sent              3
      refused by full radios      0
      acknowledgments lost        0
      copies dropped at gateways  0

    Timeline
      from  delivered  median delay  queued at end
        0s          1            0s              0
        1s          1            0s              0
        2s          1            0s              0

    Most congested radios
      radio  peak queue  full for  refused  no room for own
      at1             1        0s        0                0

    Departures
      none

    Readings that left undelivered
      none

    """
}

test "one blank lets readings past a radio with room for one" {
  yard = """
    run 1m
    interval 20s
    capacity 1
    patience 3s
    gateway G 0,0 tier 1
    reefers 1,0 R1
    reefers 2,0 R2
    """
  expect report_of(yard, seed: 1) == """
    Readings
      taken                 6
      delivered             6
      still queued          0
      left undelivered      0
      no room in own radio  0

    Delays
      median               0s
      95th percentile      5s
      longest              5s
      oldest still queued   -

    Traffic
      transfers sent              9
      refused by full radios      0
      acknowledgments lost        0
      copies dropped at gateways  0
      blanks made                 1
      blanks sent                 0

    Timeline
      from  delivered  median delay  queued at end
        0s          0             -              0
        5s          1            0s              1
       10s          1            5s              0
       15s          0             -              0
       20s          0             -              0
       25s          2            0s              0
       30s          0             -              0
       35s          0             -              0
       40s          0             -              0
       45s          2            0s              0
       50s          0             -              0
       55s          0             -              0

    Most congested radios
      radio  peak queue  full for  refused  no room for own
      R2              1        4s        0                0
      R1              1        3s        0                0

    Departures
      none

    Readings that left undelivered
      none

    """
}

test "blanks don't push readings at full neighbors" {
  yard = """
    run 30s
    interval 1s
    patience 2s
    gateway G 0,0 tier 1
    reefers 1,0 R1
    reefers 2,0 R2
    reefers 3,0 R3
    """
  expect report_of(yard, seed: 1) == """
    Readings
      taken                 90
      delivered             30
      still queued          47
      left undelivered       0
      no room in own radio  13

    Delays
      median                7s
      95th percentile      19s
      longest              27s
      oldest still queued  27s

    Traffic
      transfers sent              53
      refused by full radios       0
      acknowledgments lost         0
      copies dropped at gateways   0
      blanks made                  5
      blanks sent                  0

    Timeline
      from  delivered  median delay  queued at end
        0s          3            0s              6
        3s          3            3s             12
        6s          3            3s             18
        9s          3            4s             24
       12s          3            5s             30
       15s          3           11s             36
       18s          3            8s             42
       21s          3            9s             47
       24s          3           10s             47
       27s          3           19s             47

    Most congested radios
      radio  peak queue  full for  refused  no room for own
      R2             16        8s        0                7
      R3             16        7s        0                6
      R1             16        0s        0                0

    Departures
      none

    Readings that left undelivered
      none

    """
}

test "a row with patience, a high penalty and two outages" {
  yard = """
    run 30s
    interval 7s
    capacity 1
    penalty 3
    patience 5s
    gateway G 0,0 tier 1
    reefers 1,0 R1
    reefers 2,0 R2
    reefers 3,0 R3
    reefers 4,0 R4
    at 16s outage R4 for 1s
    at 28s outage R2 for 10s
    """
  expect report_of(yard, seed: 1) == """
    Readings
      taken                 16
      delivered              8
      still queued           1
      left undelivered       0
      no room in own radio   7
      missed in outages      1

    Delays
      median                2s
      95th percentile      12s
      longest              12s
      oldest still queued  24s

    Traffic
      transfers sent              21
      refused by full radios       2
      acknowledgments lost         0
      copies dropped at gateways   0
      blanks made                 18
      blanks sent                  1

    Timeline
      from  delivered  median delay  queued at end
        0s          1            0s              2
        3s          0             -              2
        6s          1            7s              3
        9s          2            0s              2
       12s          1           12s              1
       15s          1            1s              2
       18s          0             -              2
       21s          1            7s              2
       24s          1            2s              1
       27s          0             -              1

    Most congested radios
      radio  peak queue  full for  refused  no room for own
      R4              1       22s        0                3
      R3              1       17s        2                1
      R2              1       11s        0                1
      R1              1        6s        0                2

    Departures
      none

    Readings that left undelivered
      none

    """
}

test "a row with patience, total noise, a departure and a move" {
  yard = """
    run 1m
    interval 7s
    capacity 3
    patience 1s
    gateway G 0,0 tier 1
    reefers 1,0 R1
    reefers 2,0 R2
    reefers 3,0 R3
    reefers 4,0 R4
    at 17s noise 100% for 10s
    at 32s depart R4 in 10s
    at 46s move R2 to 2,0
    """
  expect report_of(yard, seed: 1) == """
    Readings
      taken                 31
      delivered             29
      still queued           1
      left undelivered       0
      no room in own radio   1

    Delays
      median                3s
      95th percentile      16s
      longest              17s
      oldest still queued   2s

    Traffic
      transfers sent              98
      refused by full radios       1
      acknowledgments lost         0
      copies dropped at gateways   0
      blanks made                 43
      blanks sent                 34

    Timeline
      from  delivered  median delay  queued at end
        0s          2            0s              1
        5s          1            7s              4
       10s          4            3s              1
       15s          1            1s              3
       20s          0             -              7
       25s          2            6s              6
       30s          5           11s              3
       35s          5            6s              1
       40s          2            1s              2
       45s          2            1s              0
       50s          3            1s              0
       55s          2            1s              1

    Most congested radios
      radio  peak queue  full for  refused  no room for own
      R2              3        7s        1                1
      R1              3        0s        0                0
      R3              3        0s        0                0
      R4              2        0s        0                0

    Departures
      container  left at  held  handed off  undelivered
      R4             42s     1           1            0

    Readings that left undelivered
      none

    """
}

test "a row with patience and lost acknowledgments" {
  yard = """
    run 1m
    interval 7s
    capacity 2
    patience 2s
    gateway G 0,0 tier 1
    reefers 1,0 R1
    reefers 2,0 R2
    reefers 3,0 R3
    at 21s lose-acks 100% for 3s
    at 26s noise 100% for 1s
    at 42s lose-acks 100% for 10s
    at 59s move R2 to 2,0
    """
  expect report_of(yard, seed: 1) == """
    Readings
      taken                 27
      delivered             23
      still queued           1
      left undelivered       0
      no room in own radio   3

    Delays
      median                1s
      95th percentile      10s
      longest              11s
      oldest still queued   2s

    Traffic
      transfers sent              60
      refused by full radios       0
      acknowledgments lost        13
      copies dropped at gateways   9
      blanks made                 20
      blanks sent                 35

    Timeline
      from  delivered  median delay  queued at end
        0s          2            0s              1
        5s          2            1s              2
       10s          2            1s              0
       15s          2            0s              1
       20s          2            1s              3
       25s          2            2s              1
       30s          3            1s              0
       35s          3            1s              0
       40s          1            0s              4
       45s          0             -              6
       50s          1           10s              3
       55s          3            1s              2

    Most congested radios
      radio  peak queue  full for  refused  no room for own
      R2              2       11s        0                1
      R1              2        8s        0                1
      R3              2        8s        0                1

    Departures
      none

    Readings that left undelivered
      none

    """
}

test "a restarted radio waits for its relay's next beacon" {
  yard = """
    run 84s
    interval 20s
    gateway G 0,0 tier 1
    reefers 1,0 A
    reefers 2,0 B
    at 62s restart B
    """
  expect report_of(yard, seed: 1) == """
    Readings
      taken                 8
      delivered             7
      still queued          1
      left undelivered      0
      no room in own radio  0

    Delays
      median                0s
      95th percentile      25s
      longest              25s
      oldest still queued  19s

    Traffic
      transfers sent              10
      refused by full radios       0
      acknowledgments lost         0
      copies dropped at gateways   0

    Timeline
       from  delivered  median delay  queued at end
         0s          0             -              1
         7s          1            0s              1
        14s          0             -              1
        21s          1           21s              1
        28s          1            0s              1
        35s          0             -              1
        42s          2            0s              1
        49s          0             -              1
        56s          0             -              1
       1m3s          1            0s              2
      1m10s          1           25s              1
      1m17s          0             -              1

    Most congested radios
      radio  peak queue  full for  refused  no room for own
      B               2        0s        0                0
      A               1        0s        0                0

    Departures
      none

    Readings that left undelivered
      none

    """
}

test "a row with patience, whose middle radio restarts" {
  yard = """
    run 48s
    interval 20s
    patience 3s
    gateway G 0,0 tier 1
    reefers 1,0 A
    reefers 2,0 B
    reefers 3,0 C
    at 14s restart B
    """
  expect report_of(yard, seed: 1) == """
    Readings
      taken                 7
      delivered             7
      still queued          0
      left undelivered      0
      no room in own radio  0

    Delays
      median               1s
      95th percentile      5s
      longest              5s
      oldest still queued   -

    Traffic
      transfers sent              14
      refused by full radios       0
      acknowledgments lost         0
      copies dropped at gateways   0
      blanks made                  4
      blanks sent                  1

    Timeline
      from  delivered  median delay  queued at end
        0s          0             -              0
        4s          0             -              1
        8s          2            0s              1
       12s          1            5s              0
       16s          0             -              0
       20s          0             -              0
       24s          1            1s              0
       28s          1            0s              1
       32s          1            5s              0
       36s          0             -              0
       40s          0             -              0
       44s          1            1s              0

    Most congested radios
      radio  peak queue  full for  refused  no room for own
      A               1        0s        0                0
      B               1        0s        0                0
      C               1        0s        0                0

    Departures
      none

    Readings that left undelivered
      none

    """
}

test "a moved radio learns of its neighbor early, when that restarts" {
  yard = """
    run 48s
    interval 20s
    gateway G 0,0 tier 1
    reefers 1,0 A
    reefers 2,0 B
    at 21s move B to 2,0
    at 23s restart A
    """
  expect report_of(yard, seed: 1) == """
    Readings
      taken                 5
      delivered             4
      still queued          1
      left undelivered      0
      no room in own radio  0

    Delays
      median                0s
      95th percentile      21s
      longest              21s
      oldest still queued   3s

    Traffic
      transfers sent              6
      refused by full radios      0
      acknowledgments lost        0
      copies dropped at gateways  0

    Timeline
      from  delivered  median delay  queued at end
        0s          0             -              0
        4s          0             -              1
        8s          1            0s              1
       12s          0             -              1
       16s          0             -              1
       20s          0             -              1
       24s          1           21s              1
       28s          1            0s              1
       32s          0             -              1
       36s          0             -              1
       40s          0             -              1
       44s          1           21s              1

    Most congested radios
      radio  peak queue  full for  refused  no room for own
      B               2        0s        0                0
      A               1        0s        0                0

    Departures
      none

    Readings that left undelivered
      none

    """
}

test "a relay that has restarted passes on a retry as a second copy" {
  yard = """
    run 48s
    interval 20s
    patience 1s
    gateway G 0,0 tier 1
    reefers 1,0 A
    reefers 2,0 B
    at 6s lose-acks 100% for 1s
    at 7s outage B for 7s
    at 12s restart A
    """
  expect report_of(yard, seed: 1) == """
    Readings
      taken                 5
      delivered             5
      still queued          0
      left undelivered      0
      no room in own radio  0

    Delays
      median               1s
      95th percentile      2s
      longest              2s
      oldest still queued   -

    Traffic
      transfers sent              10
      refused by full radios       0
      acknowledgments lost         1
      copies dropped at gateways   1
      blanks made                  1
      blanks sent                  0

    Timeline
      from  delivered  median delay  queued at end
        0s          0             -              0
        4s          1            2s              1
        8s          1            0s              1
       12s          0             -              0
       16s          0             -              0
       20s          0             -              0
       24s          1            1s              0
       28s          1            0s              0
       32s          0             -              0
       36s          0             -              0
       40s          0             -              0
       44s          1            1s              0

    Most congested radios
      radio  peak queue  full for  refused  no room for own
      A               1        0s        0                0
      B               1        0s        0                0

    Departures
      none

    Readings that left undelivered
      none

    """
}

test "a radio with patience is restarted while it's switched off" {
  yard = """
    run 84s
    interval 20s
    patience 5s
    gateway G 0,0 tier 1
    reefers 1,0 A
    reefers 2,0 B
    at 55s move B to 2,0
    at 67s outage B for 6s
    at 69s restart B
    """
  expect report_of(yard, seed: 1) == """
    Readings
      taken                 8
      delivered             7
      still queued          1
      left undelivered      0
      no room in own radio  0

    Delays
      median                0s
      95th percentile       6s
      longest               6s
      oldest still queued  19s

    Traffic
      transfers sent              10
      refused by full radios       0
      acknowledgments lost         0
      copies dropped at gateways   0
      blanks made                  2
      blanks sent                  0

    Timeline
       from  delivered  median delay  queued at end
         0s          0             -              1
         7s          2            0s              0
        14s          0             -              0
        21s          1            1s              0
        28s          1            0s              0
        35s          0             -              0
        42s          2            0s              0
        49s          0             -              0
        56s          0             -              0
       1m3s          1            0s              1
      1m10s          0             -              1
      1m17s          0             -              1

    Most congested radios
      radio  peak queue  full for  refused  no room for own
      A               1        0s        0                0
      B               1        0s        0                0

    Departures
      none

    Readings that left undelivered
      none

    """
}

test "a container whose notice runs out as the run ends leaves with its readings" {
  yard = """
    reefers 0,0 A
    at 59m depart A in 60s
    """
  expect report_of(yard, seed: 1) == """
    Readings
      taken                 59
      delivered              0
      still queued           0
      left undelivered      16
      no room in own radio  43

    Delays
      median               -
      95th percentile      -
      longest              -
      oldest still queued  -

    Traffic
      transfers sent              0
      refused by full radios      0
      acknowledgments lost        0
      copies dropped at gateways  0

    Timeline
      from  delivered  median delay  queued at end
        0s          0             -              5
        5m          0             -             10
       10m          0             -             15
       15m          0             -             16
       20m          0             -             16
       25m          0             -             16
       30m          0             -             16
       35m          0             -             16
       40m          0             -             16
       45m          0             -             16
       50m          0             -             16
       55m          0             -             16

    Most congested radios
      radio  peak queue  full for  refused  no room for own
      A              16    44m44s        0               43

    Departures
      container  left at  held  handed off  undelivered
      A               1h    16           0           16

    Readings that left undelivered
      aboard  reading of  taken at
      A       A                16s
      A       A              1m16s
      A       A              2m16s
      A       A              3m16s
      A       A              4m16s
      A       A              5m16s
      A       A              6m16s
      A       A              7m16s
      A       A              8m16s
      A       A              9m16s
      A       A             10m16s
      A       A             11m16s
      A       A             12m16s
      A       A             13m16s
      A       A             14m16s
      A       A             15m16s

    """
}

test "containers that leave as the run ends are still in the timeline, and a later one stays" {
  yard = """
    run 12s
    interval 1s
    penalty 99
    gateway G 0,0 tier 1
    reefers 1,0 A
    reefers 10,0 B
    reefers 11,0 C
    reefers 20,0 D
    outage G for 7s
    at 3s depart D in 10s
    at 4s depart B in 8s
    at 4s lose-acks 100% for 8s
    at 4s outage G for 7s
    at 4s depart A in 8s
    """
  expect report_of(yard, seed: 1) == """
    Readings
      taken                 23
      delivered              1
      still queued          16
      left undelivered       6
      no room in own radio   0

    Delays
      median               11s
      95th percentile      11s
      longest              11s
      oldest still queued  12s

    Traffic
      transfers sent              9
      refused by full radios      0
      acknowledgments lost        9
      copies dropped at gateways  0

    Timeline
      from  delivered  median delay  queued at end
        0s          0             -              4
        1s          0             -              8
        2s          0             -             12
        3s          0             -             15
        4s          0             -             17
        5s          0             -             18
        6s          0             -             19
        7s          0             -             20
        8s          0             -             21
        9s          0             -             22
       10s          0             -             23
       11s          1           11s             24

    Most congested radios
      radio  peak queue  full for  refused  no room for own
      C              13        0s        0                0
      A               4        0s        0                0
      B               4        0s        0                0
      D               3        0s        0                0

    Departures
      container  left at  held  handed off  undelivered
      B              12s     4           0            3
      A              12s     4           0            3

    Readings that left undelivered
      aboard  reading of  taken at
      B       B                 1s
      B       B                 2s
      B       B                 3s
      A       A                 1s
      A       A                 2s
      A       A                 3s

    """
}

test "the readings that an outage prevents are reported as missed" {
  yard = """
    gateway G 0,0 tier 1
    reefers 1,0 A
    outage A for 59m
    """
  expect report_of(yard, seed: 1) == """
    Readings
      taken                  1
      delivered              1
      still queued           0
      left undelivered       0
      no room in own radio   0
      missed in outages     59

    Delays
      median               0s
      95th percentile      0s
      longest              0s
      oldest still queued   -

    Traffic
      transfers sent              1
      refused by full radios      0
      acknowledgments lost        0
      copies dropped at gateways  0

    Timeline
      from  delivered  median delay  queued at end
        0s          0             -              0
        5m          0             -              0
       10m          0             -              0
       15m          0             -              0
       20m          0             -              0
       25m          0             -              0
       30m          0             -              0
       35m          0             -              0
       40m          0             -              0
       45m          0             -              0
       50m          0             -              0
       55m          1            0s              0

    Most congested radios
      radio  peak queue  full for  refused  no room for own
      A               1        0s        0                0

    Departures
      none

    Readings that left undelivered
      none

    """
}

test "a reading is missed once in overlapping outages, and none comes due after notice" {
  yard = """
    run 24s
    interval 1s
    capacity 4
    gateway G 0,0 tier 1
    reefers 1,0 A
    reefers 10,0 B
    at 2s outage A for 5s
    at 4s outage A for 5s
    at 6s outage B for 10s
    at 9s depart B in 3s
    at 12s outage G for 2s
    at 22s outage A for 1h
    """
  expect report_of(yard, seed: 1) == """
    Readings
      taken                 21
      delivered             13
      still queued           2
      left undelivered       4
      no room in own radio   2
      missed in outages     12

    Delays
      median               2s
      95th percentile      2s
      longest              2s
      oldest still queued  4s

    Traffic
      transfers sent              15
      refused by full radios       0
      acknowledgments lost         0
      copies dropped at gateways   0

    Timeline
      from  delivered  median delay  queued at end
        0s          2            0s              2
        2s          0             -              4
        4s          0             -              4
        6s          0             -              4
        8s          1            0s              4
       10s          2            0s              4
       12s          0             -              2
       14s          2            2s              2
       16s          2            2s              2
       18s          2            2s              2
       20s          2            2s              2
       22s          0             -              2

    Most congested radios
      radio  peak queue  full for  refused  no room for own
      B               4        9s        0                2
      A               3        0s        0                0

    Departures
      container  left at  held  handed off  undelivered
      B              12s     4           0            4

    Readings that left undelivered
      aboard  reading of  taken at
      B       B                 0s
      B       B                 1s
      B       B                 2s
      B       B                 3s

    """
}
