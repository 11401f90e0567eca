Readings
  taken                 8
  delivered             7
  still queued          1
  left undelivered      0
  no room in own radio  0

Delays
  median                0s
  95th percentile      25s
  longest              25s
  oldest still queued  19s

Traffic
  transfers sent              10
  refused by full radios       0
  acknowledgments lost         0
  copies dropped at gateways   0

Timeline
   from  delivered  median delay  queued at end
     0s          0             -              1
     7s          1            0s              1
    14s          0             -              1
    21s          1           21s              1
    28s          1            0s              1
    35s          0             -              1
    42s          2            0s              1
    49s          0             -              1
    56s          0             -              1
   1m3s          1            0s              2
  1m10s          1           25s              1
  1m17s          0             -              1

Most congested radios
  radio  peak queue  full for  refused  no room for own
  B               2        0s        0                0
  A               1        0s        0                0

Departures
  none

Readings that left undelivered
  none
