Readings
  taken                 6
  delivered             0
  still queued          0
  left undelivered      6
  no room in own radio  0

Delays
  median               -
  95th percentile      -
  longest              -
  oldest still queued  -

Traffic
  transfers sent              2
  refused by full radios      0
  acknowledgments lost        2
  copies dropped at gateways  0

Timeline
  from  delivered  median delay  queued at end
    0s          0             -              1
    1s          0             -              2
    2s          0             -              3
    3s          0             -              5
    4s          0             -              6
    5s          0             -              4
    6s          0             -              4
    7s          0             -              0

Most congested radios
  radio  peak queue  full for  refused  no room for own
  B               4        0s        0                0
  A               3        0s        0                0

Departures
  container  left at  held  handed off  undelivered
  A               5s     3           0            2
  B               7s     4           0            4

Readings that left undelivered
  aboard  reading of  taken at
  A       A                 1s
  A       A                 2s
  B       A                 0s
  B       B                 3s
  B       B                 4s
  B       B                 5s
