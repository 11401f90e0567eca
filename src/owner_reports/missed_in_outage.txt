Readings
  taken                  1
  delivered              1
  still queued           0
  left undelivered       0
  no room in own radio   0
  missed in outages     59

Delays
  median               0s
  95th percentile      0s
  longest              0s
  oldest still queued   -

Traffic
  transfers sent              1
  refused by full radios      0
  acknowledgments lost        0
  copies dropped at gateways  0

Timeline
  from  delivered  median delay  queued at end
    0s          0             -              0
    5m          0             -              0
   10m          0             -              0
   15m          0             -              0
   20m          0             -              0
   25m          0             -              0
   30m          0             -              0
   35m          0             -              0
   40m          0             -              0
   45m          0             -              0
   50m          0             -              0
   55m          1            0s              0

Most congested radios
  radio  peak queue  full for  refused  no room for own
  A               1        0s        0                0

Departures
  none

Readings that left undelivered
  none
