Readings
  taken                 8
  delivered             7
  still queued          1
  left undelivered      0
  no room in own radio  0

Delays
  median                0s
  95th percentile       6s
  longest               6s
  oldest still queued  19s

Traffic
  transfers sent              10
  refused by full radios       0
  acknowledgments lost         0
  copies dropped at gateways   0
  blanks made                  2
  blanks sent                  0

Timeline
   from  delivered  median delay  queued at end
     0s          0             -              1
     7s          2            0s              0
    14s          0             -              0
    21s          1            1s              0
    28s          1            0s              0
    35s          0             -              0
    42s          2            0s              0
    49s          0             -              0
    56s          0             -              0
   1m3s          1            0s              1
  1m10s          0             -              1
  1m17s          0             -              1

Most congested radios
  radio  peak queue  full for  refused  no room for own
  A               1        0s        0                0
  B               1        0s        0                0

Departures
  none

Readings that left undelivered
  none
