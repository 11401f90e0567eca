// The owner's yards, each with the whole report that it has to give for every seed.
import ./outcome { play }
import ./report { summary }
import ./scenario { parse }

fn report_of(yard: Str, seed: Int) -> Text { summary(play(parse(yard), seed)) }

test "a reading that's handed back to a radio that still holds it is queued once" (seed: Int) {
  yard = """
    run 10s
    interval 1s
    reefers 0,0 A
    at 3s reefers 1,0 B
    at 3s lose-acks 100% for 1s
    at 4s depart B in 3s
    """
  expect report_of(yard, seed) == """
    Readings
      taken                 11
      delivered              0
      still queued          11
      left undelivered       0
      no room in own radio   0

    Delays
      median                 -
      95th percentile        -
      longest                -
      oldest still queued  10s

    Traffic
      transfers sent              3
      refused by full radios      0
      acknowledgments lost        1
      copies dropped at gateways  0

    Timeline
      from  delivered  median delay  queued at end
        0s          0             -              1
        1s          0             -              2
        2s          0             -              3
        3s          0             -              6
        4s          0             -              7
        5s          0             -              7
        6s          0             -              8
        7s          0             -              9
        8s          0             -             10
        9s          0             -             11

    Most congested radios
      radio  peak queue  full for  refused  no room for own
      A              11        0s        0                0
      B               2        0s        0                0

    Departures
      container  left at  held  handed off  undelivered
      B               7s     2           2            0

    Readings that left undelivered
      none

    """
}

test "a reading that's sent again after an outage isn't queued twice" (seed: Int) {
  yard = """
    run 15s
    interval 1s
    reefers 0,0 A
    at 2s reefers 1,0 B
    at 2s lose-acks 100% for 1s
    at 3s outage A for 5s
    at 10s outage B for 3s
    """
  expect report_of(yard, seed) == """
    Readings
      taken                 20
      delivered              0
      still queued          20
      left undelivered       0
      no room in own radio   0

    Delays
      median                 -
      95th percentile        -
      longest                -
      oldest still queued  15s

    Traffic
      transfers sent              7
      refused by full radios      0
      acknowledgments lost        1
      copies dropped at gateways  0

    Timeline
      from  delivered  median delay  queued at end
        0s          0             -              2
        2s          0             -              6
        4s          0             -              8
        6s          0             -             10
        8s          0             -             13
       10s          0             -             15
       12s          0             -             18
       14s          0             -             20

    Most congested radios
      radio  peak queue  full for  refused  no room for own
      A              10        0s        0                0
      B              10        0s        0                0

    Departures
      none

    Readings that left undelivered
      none

    """
}

test "a container that's moved and given notice hands everything to the gateway beside it" (
  seed: Int,
) {
  yard = """
    run 24s
    interval 1s
    gateway G 0,0 tier 1
    gateway H 20,0 tier 1
    reefers 1,0 A
    outage G for 6s
    at 16s move A to 21,0
    at 16s depart A in 6s
    """
  expect report_of(yard, seed) == """
    Readings
      taken                 16
      delivered             16
      still queued           0
      left undelivered       0
      no room in own radio   0

    Delays
      median               6s
      95th percentile      6s
      longest              6s
      oldest still queued   -

    Traffic
      transfers sent              16
      refused by full radios       0
      acknowledgments lost         0
      copies dropped at gateways   0

    Timeline
      from  delivered  median delay  queued at end
        0s          0             -              2
        2s          0             -              4
        4s          0             -              6
        6s          2            6s              6
        8s          2            6s              6
       10s          2            6s              6
       12s          2            6s              6
       14s          2            6s              6
       16s          2            6s              4
       18s          2            6s              2
       20s          2            6s              0
       22s          0             -              0

    Most congested radios
      radio  peak queue  full for  refused  no room for own
      A               7        0s        0                0

    Departures
      container  left at  held  handed off  undelivered
      A              22s     6           6            0

    Readings that left undelivered
      none

    """
}

test "a radio that's moved while it's switched off sends nothing to its old gateway" (seed: Int) {
  yard = """
    run 10s
    interval 1s
    gateway G 0,0 tier 1
    reefers 1,0 A
    at 4s outage A for 3s
    at 5s move A to 20,0
    """
  expect report_of(yard, seed) == """
    Readings
      taken                 7
      delivered             4
      still queued          3
      left undelivered      0
      no room in own radio  0

    Delays
      median               0s
      95th percentile      0s
      longest              0s
      oldest still queued  3s

    Traffic
      transfers sent              4
      refused by full radios      0
      acknowledgments lost        0
      copies dropped at gateways  0

    Timeline
      from  delivered  median delay  queued at end
        0s          1            0s              0
        1s          1            0s              0
        2s          1            0s              0
        3s          1            0s              0
        4s          0             -              0
        5s          0             -              0
        6s          0             -              0
        7s          0             -              1
        8s          0             -              2
        9s          0             -              3

    Most congested radios
      radio  peak queue  full for  refused  no room for own
      A               3        0s        0                0

    Departures
      none

    Readings that left undelivered
      none

    """
}

test "a radio isn't told when its neighbor is moved away" (seed: Int) {
  yard = """
    run 10s
    interval 1s
    penalty 99
    gateway G 0,0 tier 1
    reefers 1,0 B
    reefers 2,0 A
    at 4s move B to 9,9
    at 4s boxes 1,0 X
    at 4s depart A in 3s
    """
  expect report_of(yard, seed) == """
    Readings
      taken                 14
      delivered              4
      still queued           6
      left undelivered       4
      no room in own radio   0

    Delays
      median               0s
      95th percentile      0s
      longest              0s
      oldest still queued  6s

    Traffic
      transfers sent              7
      refused by full radios      0
      acknowledgments lost        0
      copies dropped at gateways  0

    Timeline
      from  delivered  median delay  queued at end
        0s          1            0s              1
        1s          1            0s              2
        2s          1            0s              3
        3s          1            0s              4
        4s          0             -              5
        5s          0             -              6
        6s          0             -              7
        7s          0             -              4
        8s          0             -              5
        9s          0             -              6

    Most congested radios
      radio  peak queue  full for  refused  no room for own
      B               6        0s        0                0
      A               4        0s        0                0

    Departures
      container  left at  held  handed off  undelivered
      A               7s     4           0            4

    Readings that left undelivered
      aboard  reading of  taken at
      A       A                 0s
      A       A                 1s
      A       A                 2s
      A       A                 3s

    """
}

test "names that only look like `at` or a time are legal" (seed: Int) {
  yard = """
    run 3s
    interval 1s
    gateway At 0,0 tier 1
    reefers 1,0 at1
    boxes 5,5 5m
    """
  expect report_of(yard, seed) == """
    Readings
      taken                 3
      delivered             3
      still queued          0
      left undelivered      0
      no room in own radio  0

    Delays
      median               0s
      95th percentile      0s
      longest              0s
      oldest still queued   -

    Traffic
      transfers sent              3
      refused by full radios      0
      acknowledgments lost        0
      copies dropped at gateways  0

    Timeline
      from  delivered  median delay  queued at end
        0s          1            0s              0
        1s          1            0s              0
        2s          1            0s              0

    Most congested radios
      radio  peak queue  full for  refused  no room for own
      at1             1        0s        0                0

    Departures
      none

    Readings that left undelivered
      none

    """
}
