4 episodes of bunching (13 of 13 timetabled trips recorded).
The depot started 1. For 1, the records can't tell.

#  Route        Bunched   Buses  Stops  Depot?      Origin
1  14 outbound  07:12:18      3      7  yes         late pullout at Depot Gate
2  14 outbound  08:00:52      2      2  no          long stop at Library
3  14 outbound  08:16:13      2      5  can't tell  cause not established (before Mill Road)
4  14 inbound   08:55:19      2      2  no          early turnaround at College

In a chart, the first bus to pass is on the left. = is a collapsed gap, + is a bus outside the
episode, and a small letter or ~ is an estimate.

Episode 1: route 14 outbound, 07:12:18 to 07:40:50

  Bunched   bus 4015 was 1m50s behind bus 4012 at Mill Road
  Origin    late pullout at Depot Gate
            Bus 4012 on trip 101 left at 07:05:49, 5m49s late.
            The gap went from 8m00s to 2m31s.
  Joined    bus 4020 was 1m35s behind bus 4015 at College
    due to  early follower between Mill Road and Market Square
            Bus 4020 on trip 103 gained 1m57s from 07:20:15 to 07:23:18.
            The gap went from 7m57s to 6m20s.
  Depot?    yes

  Route 14 outbound
  A is bus 4012 on trip 101
  B is bus 4015 on trip 102
  C is bus 4020 on trip 103

  Stop           First bus  Spacing (25s a column)      Gaps
  Depot Gate     07:05:49   A.....B..................C  A 2m31s B 8m04s C  ORIGIN A: late pullout
  Mill Road      07:10:28   A===B..................C    A 1m50s B 7m57s C
  Market Square  07:16:21   A=B..............C          A 55s B 6m21s C    C: early follower
  Library        07:20:14   A=b..........C              A ~14s b ~5m12s C
  Hospital       07:25:02   A=B......C                  A 45s B 3m00s C
  College        07:31:09   A=B=C                       A 2s B 1m35s C
  Park Lane      07:35:13   B=A=C                       B 22s A 33s C      B passes A
  Harbour        07:39:59   B=A=C                       B 8s A 43s C

Episode 2: route 14 outbound, 08:00:52 to 08:04:50

  Bunched   bus 4034 was 1m38s behind bus 4031 at Library
  Origin    long stop at Library
            Bus 4031 on trip 106 stood from 07:51:40 to 07:59:14, 7m34s longer than timetabled.
            The gap went from 8m49s to 1m38s.
  Depot?    no

  Route 14 outbound
  A is bus 4031 on trip 106
  B is bus 4034 on trip 107

  Stop           First bus  Spacing (20s a column)       Gaps
  Market Square  07:49:05   A.........................B  A 8m41s B
  Library        07:59:14   A====B                       A 1m38s B  ORIGIN A: long stop
  Hospital       08:03:21   A===B                        A 1m29s B
  College        08:08:16   A................B           A 5m45s B

Episode 3: route 14 outbound, 08:16:13 to 08:33:38

  Bunched   bus 4038 was 1m37s behind bus 4036 at Library
  Origin    cause not established (before Mill Road)
            Bus 4036 on trip 108 wasn't recorded until 08:06:10, 6m10s late.
            The gap went from 8m00s to 1m59s.
  Depot?    can't tell

  Route 14 outbound
  A is bus 4036 on trip 108
  B is bus 4038 on trip 109

  Stop           First bus  Spacing (5s a column)       Gaps
  Depot Gate     08:04:27   B                           B
  Mill Road      08:06:23   A........................B  A 2m05s B  ORIGIN A: cause not established; A is first recorded
  Market Square  08:11:22   A........................B  A 2m05s B
  Library        08:14:36   A==================B        A 1m37s B
  Hospital       08:18:39   A===================B       A 1m40s B
  College        08:23:41   A=================B         A 1m31s B
  Park Lane      08:27:34   A=================B         A 1m31s B
  Harbour        08:32:09   A=================B         A 1m29s B

Episode 4: route 14 inbound, 08:55:19 to 09:00:17

  Bunched   bus 4041 was 51s behind bus 4038 at College
  Origin    early turnaround at College
            Bus 4041 on trip 202 had turned short, and joined the route at 08:55:19, 6m41s early.
            The gap went from 8m00s to 51s.
  Depot?    no

  Route 14 inbound
  A is bus 4038 on trip 201
  B is bus 4041 on trip 202

  Stop       First bus  Spacing (10s a column)       Gaps
  Park Lane  08:50:38   A                            A
  College    08:54:28   A====B                       A 51s B    ORIGIN B: early turnaround; B joins after turning early
  Hospital   08:59:21   A=====B                      A 56s B
  Library    09:03:26   A.........................B  A 4m22s B
