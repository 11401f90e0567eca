Readings
  taken                 16
  delivered              8
  still queued           1
  left undelivered       0
  no room in own radio   7
  missed in outages      1

Delays
  median                2s
  95th percentile      12s
  longest              12s
  oldest still queued  24s

Traffic
  transfers sent              21
  refused by full radios       2
  acknowledgments lost         0
  copies dropped at gateways   0
  blanks made                 18
  blanks sent                  1

Timeline
  from  delivered  median delay  queued at end
    0s          1            0s              2
    3s          0             -              2
    6s          1            7s              3
    9s          2            0s              2
   12s          1           12s              1
   15s          1            1s              2
   18s          0             -              2
   21s          1            7s              2
   24s          1            2s              1
   27s          0             -              1

Most congested radios
  radio  peak queue  full for  refused  no room for own
  R4              1       22s        0                3
  R3              1       17s        2                1
  R2              1       11s        0                1
  R1              1        6s        0                2

Departures
  none

Readings that left undelivered
  none
