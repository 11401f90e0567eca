Readings
  taken                 5
  delivered             5
  still queued          0
  left undelivered      0
  no room in own radio  0

Delays
  median               1s
  95th percentile      2s
  longest              2s
  oldest still queued   -

Traffic
  transfers sent              10
  refused by full radios       0
  acknowledgments lost         1
  copies dropped at gateways   1
  blanks made                  1
  blanks sent                  0

Timeline
  from  delivered  median delay  queued at end
    0s          0             -              0
    4s          1            2s              1
    8s          1            0s              1
   12s          0             -              0
   16s          0             -              0
   20s          0             -              0
   24s          1            1s              0
   28s          1            0s              0
   32s          0             -              0
   36s          0             -              0
   40s          0             -              0
   44s          1            1s              0

Most congested radios
  radio  peak queue  full for  refused  no room for own
  A               1        0s        0                0
  B               1        0s        0                0

Departures
  none

Readings that left undelivered
  none
