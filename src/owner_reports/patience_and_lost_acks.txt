Readings
  taken                 27
  delivered             23
  still queued           1
  left undelivered       0
  no room in own radio   3

Delays
  median                1s
  95th percentile      10s
  longest              11s
  oldest still queued   2s

Traffic
  transfers sent              60
  refused by full radios       0
  acknowledgments lost        13
  copies dropped at gateways   9
  blanks made                 20
  blanks sent                 35

Timeline
  from  delivered  median delay  queued at end
    0s          2            0s              1
    5s          2            1s              2
   10s          2            1s              0
   15s          2            0s              1
   20s          2            1s              3
   25s          2            2s              1
   30s          3            1s              0
   35s          3            1s              0
   40s          1            0s              4
   45s          0             -              6
   50s          1           10s              3
   55s          3            1s              2

Most congested radios
  radio  peak queue  full for  refused  no room for own
  R2              2       11s        0                1
  R1              2        8s        0                1
  R3              2        8s        0                1

Departures
  none

Readings that left undelivered
  none
