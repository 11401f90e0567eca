Readings
  taken                 22
  delivered              0
  still queued          18
  left undelivered       0
  no room in own radio   4
  missed in outages      2

Delays
  median                -
  95th percentile       -
  longest               -
  oldest still queued  6s

Traffic
  transfers sent              0
  refused by full radios      0
  acknowledgments lost        0
  copies dropped at gateways  0

Timeline
  from  delivered  median delay  queued at end
    0s          0             -              1
    1s          0             -              4
    2s          0             -              7
    3s          0             -             11
    4s          0             -             15
    5s          0             -             18

Most congested radios
  radio  peak queue  full for  refused  no room for own
  F               4        3s        0                2
  E               4        2s        0                1
  D               4        2s        0                1
  B               3        0s        0                0
  A               2        0s        0                0

Departures
  none

Readings that left undelivered
  none
