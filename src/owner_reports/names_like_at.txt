Readings
  taken                 3
  delivered             3
  still queued          0
  left undelivered      0
  no room in own radio  0

Delays
  median               0s
  95th percentile      0s
  longest              0s
  oldest still queued   -

Traffic
  transfers sent              3
  refused by full radios      0
  acknowledgments lost        0
  copies dropped at gateways  0

Timeline
  from  delivered  median delay  queued at end
    0s          1            0s              0
    1s          1            0s              0
    2s          1            0s              0

Most congested radios
  radio  peak queue  full for  refused  no room for own
  at1             1        0s        0                0

Departures
  none

Readings that left undelivered
  none
