Readings
  taken                 21
  delivered             13
  still queued           2
  left undelivered       4
  no room in own radio   2
  missed in outages     12

Delays
  median               2s
  95th percentile      2s
  longest              2s
  oldest still queued  4s

Traffic
  transfers sent              15
  refused by full radios       0
  acknowledgments lost         0
  copies dropped at gateways   0

Timeline
  from  delivered  median delay  queued at end
    0s          2            0s              2
    2s          0             -              4
    4s          0             -              4
    6s          0             -              4
    8s          1            0s              4
   10s          2            0s              4
   12s          0             -              2
   14s          2            2s              2
   16s          2            2s              2
   18s          2            2s              2
   20s          2            2s              2
   22s          0             -              2

Most congested radios
  radio  peak queue  full for  refused  no room for own
  B               4        9s        0                2
  A               3        0s        0                0

Departures
  container  left at  held  handed off  undelivered
  B              12s     4           0            4

Readings that left undelivered
  aboard  reading of  taken at
  B       B                 0s
  B       B                 1s
  B       B                 2s
  B       B                 3s
