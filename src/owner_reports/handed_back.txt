Readings
  taken                 11
  delivered              0
  still queued          11
  left undelivered       0
  no room in own radio   0

Delays
  median                 -
  95th percentile        -
  longest                -
  oldest still queued  10s

Traffic
  transfers sent              3
  refused by full radios      0
  acknowledgments lost        1
  copies dropped at gateways  0

Timeline
  from  delivered  median delay  queued at end
    0s          0             -              1
    1s          0             -              2
    2s          0             -              3
    3s          0             -              6
    4s          0             -              7
    5s          0             -              7
    6s          0             -              8
    7s          0             -              9
    8s          0             -             10
    9s          0             -             11

Most congested radios
  radio  peak queue  full for  refused  no room for own
  A              11        0s        0                0
  B               2        0s        0                0

Departures
  container  left at  held  handed off  undelivered
  B               7s     2           2            0

Readings that left undelivered
  none
