Readings
  taken                 59
  delivered              0
  still queued           0
  left undelivered      16
  no room in own radio  43

Delays
  median               -
  95th percentile      -
  longest              -
  oldest still queued  -

Traffic
  transfers sent              0
  refused by full radios      0
  acknowledgments lost        0
  copies dropped at gateways  0

Timeline
  from  delivered  median delay  queued at end
    0s          0             -              5
    5m          0             -             10
   10m          0             -             15
   15m          0             -             16
   20m          0             -             16
   25m          0             -             16
   30m          0             -             16
   35m          0             -             16
   40m          0             -             16
   45m          0             -             16
   50m          0             -             16
   55m          0             -             16

Most congested radios
  radio  peak queue  full for  refused  no room for own
  A              16    44m44s        0               43

Departures
  container  left at  held  handed off  undelivered
  A               1h    16           0           16

Readings that left undelivered
  aboard  reading of  taken at
  A       A                16s
  A       A              1m16s
  A       A              2m16s
  A       A              3m16s
  A       A              4m16s
  A       A              5m16s
  A       A              6m16s
  A       A              7m16s
  A       A              8m16s
  A       A              9m16s
  A       A             10m16s
  A       A             11m16s
  A       A             12m16s
  A       A             13m16s
  A       A             14m16s
  A       A             15m16s
