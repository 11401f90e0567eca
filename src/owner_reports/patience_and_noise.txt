Readings
  taken                 31
  delivered             29
  still queued           1
  left undelivered       0
  no room in own radio   1

Delays
  median                3s
  95th percentile      16s
  longest              17s
  oldest still queued   2s

Traffic
  transfers sent              98
  refused by full radios       1
  acknowledgments lost         0
  copies dropped at gateways   0
  blanks made                 43
  blanks sent                 34

Timeline
  from  delivered  median delay  queued at end
    0s          2            0s              1
    5s          1            7s              4
   10s          4            3s              1
   15s          1            1s              3
   20s          0             -              7
   25s          2            6s              6
   30s          5           11s              3
   35s          5            6s              1
   40s          2            1s              2
   45s          2            1s              0
   50s          3            1s              0
   55s          2            1s              1

Most congested radios
  radio  peak queue  full for  refused  no room for own
  R2              3        7s        1                1
  R1              3        0s        0                0
  R3              3        0s        0                0
  R4              2        0s        0                0

Departures
  container  left at  held  handed off  undelivered
  R4             42s     1           1            0

Readings that left undelivered
  none
