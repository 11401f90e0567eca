Readings
  taken                 10
  delivered              6
  still queued           4
  left undelivered       0
  no room in own radio   0

Delays
  median               4s
  95th percentile      4s
  longest              4s
  oldest still queued  4s

Traffic
  transfers sent              6
  refused by full radios      0
  acknowledgments lost        0
  copies dropped at gateways  0

Timeline
  from  delivered  median delay  queued at end
    0s          0             -              1
    1s          0             -              2
    2s          0             -              3
    3s          0             -              4
    4s          1            4s              4
    5s          1            4s              4
    6s          1            4s              4
    7s          1            4s              4
    8s          1            4s              4
    9s          1            4s              4

Most congested radios
  radio  peak queue  full for  refused  no room for own
  A               5        0s        0                0

Departures
  none

Readings that left undelivered
  none
