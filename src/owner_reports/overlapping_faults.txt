Readings
  taken                 9
  delivered             6
  still queued          3
  left undelivered      0
  no room in own radio  0
  missed in outages     3

Delays
  median               0s
  95th percentile      3s
  longest              3s
  oldest still queued  3s

Traffic
  transfers sent              9
  refused by full radios      0
  acknowledgments lost        0
  copies dropped at gateways  0

Timeline
  from  delivered  median delay  queued at end
    0s          1            0s              0
    1s          0             -              0
    2s          0             -              0
    3s          0             -              0
    4s          1            0s              0
    5s          1            0s              0
    6s          0             -              1
    7s          0             -              2
    8s          0             -              3
    9s          1            3s              3
   10s          1            3s              3
   11s          1            3s              3

Most congested radios
  radio  peak queue  full for  refused  no room for own
  A               4        0s        0                0

Departures
  none

Readings that left undelivered
  none
