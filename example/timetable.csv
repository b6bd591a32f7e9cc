route,direction,trip,stop,arrival,departure
14,outbound,101,Depot Gate,,07:00
14,outbound,101,Mill Road,07:04,07:04
14,outbound,101,Market Square,07:09,07:09
14,outbound,101,Library,07:12,07:12
14,outbound,101,Hospital,07:16,07:16
14,outbound,101,College,07:21,07:21
14,outbound,101,Park Lane,07:25,07:25
14,outbound,101,Harbour,07:30,
14,outbound,102,Depot Gate,,07:08
14,outbound,102,Mill Road,07:12,07:12
14,outbound,102,Market Square,07:17,07:17
14,outbound,102,Library,07:20,07:20
14,outbound,102,Hospital,07:24,07:24
14,outbound,102,College,07:29,07:29
14,outbound,102,Park Lane,07:33,07:33
14,outbound,102,Harbour,07:38,
14,outbound,103,Depot Gate,,07:16
14,outbound,103,Mill Road,07:20,07:20
14,outbound,103,Market Square,07:25,07:25
14,outbound,103,Library,07:28,07:28
14,outbound,103,Hospital,07:32,07:32
14,outbound,103,College,07:37,07:37
14,outbound,103,Park Lane,07:41,07:41
14,outbound,103,Harbour,07:46,
14,outbound,104,Depot Gate,,07:24
14,outbound,104,Mill Road,07:28,07:28
14,outbound,104,Market Square,07:33,07:33
14,outbound,104,Library,07:36,07:36
14,outbound,104,Hospital,07:40,07:40
14,outbound,104,College,07:45,07:45
14,outbound,104,Park Lane,07:49,07:49
14,outbound,104,Harbour,07:54,
14,outbound,104S,Depot Gate,,07:25
14,outbound,104S,Mill Road,07:29,07:29
14,outbound,104S,Market Square,07:34,07:34
14,outbound,104S,Library,07:37,07:37
14,outbound,104S,Hospital,07:41,07:41
14,outbound,104S,College,07:46,07:46
14,outbound,104S,Park Lane,07:50,07:50
14,outbound,104S,Harbour,07:55,
14,outbound,105,Depot Gate,,07:32
14,outbound,105,Mill Road,07:36,07:36
14,outbound,105,Market Square,07:41,07:41
14,outbound,105,Library,07:44,07:44
14,outbound,105,Hospital,07:48,07:48
14,outbound,105,College,07:53,07:53
14,outbound,105,Park Lane,07:57,07:57
14,outbound,105,Harbour,08:02,
14,outbound,106,Depot Gate,,07:40
14,outbound,106,Mill Road,07:44,07:44
14,outbound,106,Market Square,07:49,07:49
14,outbound,106,Library,07:52,07:52
14,outbound,106,Hospital,07:56,07:56
14,outbound,106,College,08:01,08:01
14,outbound,106,Park Lane,08:05,08:05
14,outbound,106,Harbour,08:10,
14,outbound,107,Depot Gate,,07:48
14,outbound,107,Mill Road,07:52,07:52
14,outbound,107,Market Square,07:57,07:57
14,outbound,107,Library,08:00,08:00
14,outbound,107,Hospital,08:04,08:04
14,outbound,107,College,08:09,08:09
14,outbound,107,Park Lane,08:13,08:13
14,outbound,107,Harbour,08:18,
14,outbound,108,Depot Gate,,07:56
14,outbound,108,Mill Road,08:00,08:00
14,outbound,108,Market Square,08:05,08:05
14,outbound,108,Library,08:08,08:08
14,outbound,108,Hospital,08:12,08:12
14,outbound,108,College,08:17,08:17
14,outbound,108,Park Lane,08:21,08:21
14,outbound,108,Harbour,08:26,
14,outbound,109,Depot Gate,,08:04
14,outbound,109,Mill Road,08:08,08:08
14,outbound,109,Market Square,08:13,08:13
14,outbound,109,Library,08:16,08:16
14,outbound,109,Hospital,08:20,08:20
14,outbound,109,College,08:25,08:25
14,outbound,109,Park Lane,08:29,08:29
14,outbound,109,Harbour,08:34,
14,outbound,110,Depot Gate,,08:20
14,outbound,110,Mill Road,08:24,08:24
14,outbound,110,Market Square,08:29,08:29
14,outbound,110,Library,08:32,08:32
14,outbound,110,Hospital,08:36,08:36
14,outbound,110,College,08:41,08:41
14,outbound,110,Park Lane,08:45,08:45
14,outbound,110,Harbour,08:50,
14,inbound,201,Harbour,,08:45
14,inbound,201,Park Lane,08:50,08:50
14,inbound,201,College,08:54,08:54
14,inbound,201,Hospital,08:59,08:59
14,inbound,201,Library,09:03,09:03
14,inbound,201,Market Square,09:06,09:06
14,inbound,201,Mill Road,09:11,09:11
14,inbound,201,Depot Gate,09:15,
14,inbound,202,Harbour,,08:53
14,inbound,202,Park Lane,08:58,08:58
14,inbound,202,College,09:02,09:02
14,inbound,202,Hospital,09:07,09:07
14,inbound,202,Library,09:11,09:11
14,inbound,202,Market Square,09:14,09:14
14,inbound,202,Mill Road,09:19,09:19
14,inbound,202,Depot Gate,09:23,
