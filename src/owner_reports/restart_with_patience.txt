Readings
  taken                 7
  delivered             7
  still queued          0
  left undelivered      0
  no room in own radio  0

Delays
  median               1s
  95th percentile      5s
  longest              5s
  oldest still queued   -

Traffic
  transfers sent              14
  refused by full radios       0
  acknowledgments lost         0
  copies dropped at gateways   0
  blanks made                  4
  blanks sent                  1

Timeline
  from  delivered  median delay  queued at end
    0s          0             -              0
    4s          0             -              1
    8s          2            0s              1
   12s          1            5s              0
   16s          0             -              0
   20s          0             -              0
   24s          1            1s              0
   28s          1            0s              1
   32s          1            5s              0
   36s          0             -              0
   40s          0             -              0
   44s          1            1s              0

Most congested radios
  radio  peak queue  full for  refused  no room for own
  A               1        0s        0                0
  B               1        0s        0                0
  C               1        0s        0                0

Departures
  none

Readings that left undelivered
  none
