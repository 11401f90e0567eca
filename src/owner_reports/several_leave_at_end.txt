Readings
  taken                 23
  delivered              1
  still queued          16
  left undelivered       6
  no room in own radio   0

Delays
  median               11s
  95th percentile      11s
  longest              11s
  oldest still queued  12s

Traffic
  transfers sent              9
  refused by full radios      0
  acknowledgments lost        9
  copies dropped at gateways  0

Timeline
  from  delivered  median delay  queued at end
    0s          0             -              4
    1s          0             -              8
    2s          0             -             12
    3s          0             -             15
    4s          0             -             17
    5s          0             -             18
    6s          0             -             19
    7s          0             -             20
    8s          0             -             21
    9s          0             -             22
   10s          0             -             23
   11s          1           11s             24

Most congested radios
  radio  peak queue  full for  refused  no room for own
  C              13        0s        0                0
  A               4        0s        0                0
  B               4        0s        0                0
  D               3        0s        0                0

Departures
  container  left at  held  handed off  undelivered
  B              12s     4           0            3
  A              12s     4           0            3

Readings that left undelivered
  aboard  reading of  taken at
  B       B                 1s
  B       B                 2s
  B       B                 3s
  A       A                 1s
  A       A                 2s
  A       A                 3s
