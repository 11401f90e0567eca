Readings
  taken                 14
  delivered              4
  still queued           6
  left undelivered       4
  no room in own radio   0

Delays
  median               0s
  95th percentile      0s
  longest              0s
  oldest still queued  6s

Traffic
  transfers sent              7
  refused by full radios      0
  acknowledgments lost        0
  copies dropped at gateways  0

Timeline
  from  delivered  median delay  queued at end
    0s          1            0s              1
    1s          1            0s              2
    2s          1            0s              3
    3s          1            0s              4
    4s          0             -              5
    5s          0             -              6
    6s          0             -              7
    7s          0             -              4
    8s          0             -              5
    9s          0             -              6

Most congested radios
  radio  peak queue  full for  refused  no room for own
  B               6        0s        0                0
  A               4        0s        0                0

Departures
  container  left at  held  handed off  undelivered
  A               7s     4           0            4

Readings that left undelivered
  aboard  reading of  taken at
  A       A                 0s
  A       A                 1s
  A       A                 2s
  A       A                 3s
