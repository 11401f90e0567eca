Readings
  taken                 447
  delivered             300
  still queued            3
  left undelivered        2
  no room in own radio  142
  missed in outages       3

Delays
  median                  5s
  95th percentile      2m27s
  longest              3m57s
  oldest still queued     5s

Traffic
  transfers sent              2129
  refused by full radios       202
  acknowledgments lost         450
  copies dropped at gateways   376
  blanks made                  265
  blanks sent                  333

Timeline
   from  delivered  median delay  queued at end
     0s         38            1s              6
    50s         34            4s             13
  1m40s         24            9s             38
  2m30s         12           45s             44
  3m20s          6          1m9s             48
  4m10s          0             -             48
     5m         11         2m34s             33
  5m50s         24           51s             24
  6m40s         52           10s              1
  7m30s         31            2s              3
  8m20s         31            2s              7
  9m10s         37            3s              4

Most congested radios
  radio  peak queue  full for  refused  no room for own
  F               6      4m7s       58               25
  K               6     3m45s       98               24
  C               6     3m29s       11               21
  A               6     3m18s        0               19
  D               6     2m51s       26               15

Departures
  container  left at  held  handed off  undelivered
  B             5m3s     6           0            2

Readings that left undelivered
  aboard  reading of  taken at
  B       B              2m48s
  B       B               3m8s
