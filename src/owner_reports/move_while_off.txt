Readings
  taken                 7
  delivered             4
  still queued          3
  left undelivered      0
  no room in own radio  0
  missed in outages     3

Delays
  median               0s
  95th percentile      0s
  longest              0s
  oldest still queued  3s

Traffic
  transfers sent              4
  refused by full radios      0
  acknowledgments lost        0
  copies dropped at gateways  0

Timeline
  from  delivered  median delay  queued at end
    0s          1            0s              0
    1s          1            0s              0
    2s          1            0s              0
    3s          1            0s              0
    4s          0             -              0
    5s          0             -              0
    6s          0             -              0
    7s          0             -              1
    8s          0             -              2
    9s          0             -              3

Most congested radios
  radio  peak queue  full for  refused  no room for own
  A               3        0s        0                0

Departures
  none

Readings that left undelivered
  none
