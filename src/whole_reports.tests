// The owner's yards, each with the whole report that it has to give for every seed.
import ./outcome { play }
import ./report { summary }
import ./scenario { parse }

fn report_of(yard: Str, seed: Int) -> Text { summary(play(parse(yard), seed)) }

test "a reading that's handed back to a radio that still holds it is queued once" (seed: Int) {
  yard = """
    run 10s
    interval 1s
    reefers 0,0 A
    at 3s reefers 1,0 B
    at 3s lose-acks 100% for 1s
    at 4s depart B in 3s
    """
  expect report_of(yard, seed) == """
    Readings
      taken                 11
      delivered              0
      still queued          11
      left undelivered       0
      no room in own radio   0

    Delays
      median                 -
      95th percentile        -
      longest                -
      oldest still queued  10s

    Traffic
      transfers sent              3
      refused by full radios      0
      acknowledgments lost        1
      copies dropped at gateways  0

    Timeline
      from  delivered  median delay  queued at end
        0s          0             -              1
        1s          0             -              2
        2s          0             -              3
        3s          0             -              6
        4s          0             -              7
        5s          0             -              7
        6s          0             -              8
        7s          0             -              9
        8s          0             -             10
        9s          0             -             11

    Most congested radios
      radio  peak queue  full for  refused  no room for own
      A              11        0s        0                0
      B               2        0s        0                0

    Departures
      container  left at  held  handed off  undelivered
      B               7s     2           2            0

    Readings that left undelivered
      none

    """
}

test "a reading that's sent again after an outage isn't queued twice" (seed: Int) {
  yard = """
    run 15s
    interval 1s
    reefers 0,0 A
    at 2s reefers 1,0 B
    at 2s lose-acks 100% for 1s
    at 3s outage A for 5s
    at 10s outage B for 3s
    """
  expect report_of(yard, seed) == """
    Readings
      taken                 20
      delivered              0
      still queued          20
      left undelivered       0
      no room in own radio   0

    Delays
      median                 -
      95th percentile        -
      longest                -
      oldest still queued  15s

    Traffic
      transfers sent              7
      refused by full radios      0
      acknowledgments lost        1
      copies dropped at gateways  0

    Timeline
      from  delivered  median delay  queued at end
        0s          0             -              2
        2s          0             -              6
        4s          0             -              8
        6s          0             -             10
        8s          0             -             13
       10s          0             -             15
       12s          0             -             18
       14s          0             -             20

    Most congested radios
      radio  peak queue  full for  refused  no room for own
      A              10        0s        0                0
      B              10        0s        0                0

    Departures
      none

    Readings that left undelivered
      none

    """
}
