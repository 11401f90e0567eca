Readings
  taken                 90
  delivered             30
  still queued          47
  left undelivered       0
  no room in own radio  13

Delays
  median                7s
  95th percentile      19s
  longest              27s
  oldest still queued  27s

Traffic
  transfers sent              53
  refused by full radios       0
  acknowledgments lost         0
  copies dropped at gateways   0
  blanks made                  5
  blanks sent                  0

Timeline
  from  delivered  median delay  queued at end
    0s          3            0s              6
    3s          3            3s             12
    6s          3            3s             18
    9s          3            4s             24
   12s          3            5s             30
   15s          3           11s             36
   18s          3            8s             42
   21s          3            9s             47
   24s          3           10s             47
   27s          3           19s             47

Most congested radios
  radio  peak queue  full for  refused  no room for own
  R2             16        8s        0                7
  R3             16        7s        0                6
  R1             16        0s        0                0

Departures
  none

Readings that left undelivered
  none
