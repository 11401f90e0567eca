Readings
  taken                 20
  delivered              0
  still queued          20
  left undelivered       0
  no room in own radio   0
  missed in outages      8

Delays
  median                 -
  95th percentile        -
  longest                -
  oldest still queued  15s

Traffic
  transfers sent              7
  refused by full radios      0
  acknowledgments lost        1
  copies dropped at gateways  0

Timeline
  from  delivered  median delay  queued at end
    0s          0             -              2
    2s          0             -              6
    4s          0             -              8
    6s          0             -             10
    8s          0             -             13
   10s          0             -             15
   12s          0             -             18
   14s          0             -             20

Most congested radios
  radio  peak queue  full for  refused  no room for own
  A              10        0s        0                0
  B              10        0s        0                0

Departures
  none

Readings that left undelivered
  none
