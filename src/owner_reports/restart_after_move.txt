Readings
  taken                 5
  delivered             4
  still queued          1
  left undelivered      0
  no room in own radio  0

Delays
  median                0s
  95th percentile      21s
  longest              21s
  oldest still queued   3s

Traffic
  transfers sent              6
  refused by full radios      0
  acknowledgments lost        0
  copies dropped at gateways  0

Timeline
  from  delivered  median delay  queued at end
    0s          0             -              0
    4s          0             -              1
    8s          1            0s              1
   12s          0             -              1
   16s          0             -              1
   20s          0             -              1
   24s          1           21s              1
   28s          1            0s              1
   32s          0             -              1
   36s          0             -              1
   40s          0             -              1
   44s          1           21s              1

Most congested radios
  radio  peak queue  full for  refused  no room for own
  B               2        0s        0                0
  A               1        0s        0                0

Departures
  none

Readings that left undelivered
  none
