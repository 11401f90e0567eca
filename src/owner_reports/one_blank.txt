Readings
  taken                 6
  delivered             6
  still queued          0
  left undelivered      0
  no room in own radio  0

Delays
  median               0s
  95th percentile      5s
  longest              5s
  oldest still queued   -

Traffic
  transfers sent              9
  refused by full radios      0
  acknowledgments lost        0
  copies dropped at gateways  0
  blanks made                 1
  blanks sent                 0

Timeline
  from  delivered  median delay  queued at end
    0s          0             -              0
    5s          1            0s              1
   10s          1            5s              0
   15s          0             -              0
   20s          0             -              0
   25s          2            0s              0
   30s          0             -              0
   35s          0             -              0
   40s          0             -              0
   45s          2            0s              0
   50s          0             -              0
   55s          0             -              0

Most congested radios
  radio  peak queue  full for  refused  no room for own
  R2              1        4s        0                0
  R1              1        3s        0                0

Departures
  none

Readings that left undelivered
  none
