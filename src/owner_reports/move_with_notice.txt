Readings
  taken                 16
  delivered             16
  still queued           0
  left undelivered       0
  no room in own radio   0

Delays
  median               6s
  95th percentile      6s
  longest              6s
  oldest still queued   -

Traffic
  transfers sent              16
  refused by full radios       0
  acknowledgments lost         0
  copies dropped at gateways   0

Timeline
  from  delivered  median delay  queued at end
    0s          0             -              2
    2s          0             -              4
    4s          0             -              6
    6s          2            6s              6
    8s          2            6s              6
   10s          2            6s              6
   12s          2            6s              6
   14s          2            6s              6
   16s          2            6s              4
   18s          2            6s              2
   20s          2            6s              0
   22s          0             -              0

Most congested radios
  radio  peak queue  full for  refused  no room for own
  A               7        0s        0                0

Departures
  container  left at  held  handed off  undelivered
  A              22s     6           6            0

Readings that left undelivered
  none
