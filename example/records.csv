trip,bus,stop,arrival,departure
101,4012,Depot Gate,,07:05:49
101,4012,Mill Road,07:09:28,07:10:28
101,4012,Market Square,07:15:04,07:16:21
101,4012,Library,07:19:05,07:20:14
101,4012,Hospital,07:24:00,07:25:02
101,4012,College,07:29:38,07:31:09
101,4012,Park Lane,07:34:56,07:35:35
101,4012,Harbour,07:40:07,
102,4015,Depot Gate,,07:08:20
102,4015,Mill Road,07:12:03,07:12:18
102,4015,Market Square,07:16:58,07:17:16
102,4015,Hospital,07:24:44,07:25:47
102,4015,College,07:30:30,07:31:11
102,4015,Park Lane,07:34:50,07:35:13
102,4015,Harbour,07:39:59,
103,4020,Depot Gate,,07:16:24
103,4020,Mill Road,07:19:56,07:20:15
103,4020,Market Square,07:23:18,07:23:37
103,4020,Library,07:25:20,07:25:40
103,4020,Hospital,07:28:26,07:28:47
103,4020,College,07:32:25,07:32:46
103,4020,Park Lane,07:35:40,07:36:08
103,4020,Harbour,07:40:50,
104,4023,Depot Gate,,07:24:25
104,4023,Mill Road,07:28:04,07:28:29
104,4023,Market Square,07:33:03,07:33:20
104,4023,Library,07:36:01,07:36:22
104,4023,Hospital,07:40:02,07:40:15
104,4023,College,07:45:01,07:45:14
104,4023,Park Lane,07:48:48,07:49:08
104,4023,Harbour,07:53:40,
104S,4090,Depot Gate,,07:25:02
104S,4090,Mill Road,07:28:46,07:29:04
104S,4090,Market Square,07:33:50,07:34:15
104S,4090,Library,07:36:57,07:37:23
104S,4090,Hospital,07:41:03,07:41:20
104S,4090,College,07:45:57,07:46:22
104S,4090,Park Lane,07:50:00,07:50:18
104S,4090,Harbour,07:54:56,
105,4027,Depot Gate,,07:32:13
105,4027,Mill Road,07:35:54,07:36:14
105,4027,Market Square,07:40:55,07:41:10
105,4027,Library,07:43:48,07:44:05
105,4027,Hospital,07:47:44,07:48:10
105,4027,Park Lane,07:56:48,07:57:02
105,4027,Harbour,08:01:41,
106,4031,Depot Gate,,07:40:12
106,4031,Mill Road,07:43:50,07:44:11
106,4031,Market Square,07:48:49,07:49:05
106,4031,Library,07:51:40,07:59:14
106,4031,Hospital,08:02:53,08:03:21
106,4031,College,08:07:55,08:08:16
106,4031,Park Lane,08:12:00,08:12:20
106,4031,Harbour,08:16:56,
107,4034,Depot Gate,,07:48:22
107,4034,Mill Road,07:52:10,07:52:33
107,4034,Market Square,07:57:20,07:57:46
107,4034,Library,08:00:29,08:00:52
107,4034,Hospital,08:04:29,08:04:50
107,4034,College,08:09:35,08:14:01
107,4034,Park Lane,08:17:43,08:18:08
107,4034,Harbour,08:22:50,
108,4036,Mill Road,08:06:10,08:06:23
108,4036,Market Square,08:11:06,08:11:22
108,4036,Library,08:14:09,08:14:36
108,4036,Hospital,08:18:17,08:18:39
108,4036,College,08:23:26,08:23:41
108,4036,Park Lane,08:27:13,08:27:34
108,4036,Harbour,08:32:09,
109,4038,Depot Gate,,08:04:27
109,4038,Mill Road,08:08:09,08:08:28
109,4038,Market Square,08:13:02,08:13:27
109,4038,Library,08:16:00,08:16:13
109,4038,Hospital,08:19:54,08:20:19
109,4038,College,08:24:53,08:25:12
109,4038,Park Lane,08:28:47,08:29:05
109,4038,Harbour,08:33:38,
110,4041,Depot Gate,,08:20:13
110,4041,Mill Road,08:24:00,08:24:20
110,4041,Market Square,08:34:00,08:34:19
110,4041,Library,08:43:51,08:44:09
110,4041,Hospital,08:47:50,08:48:15
110,4041,College,08:52:55,08:53:11
201,4038,Harbour,,08:45:24
201,4038,Park Lane,08:50:11,08:50:38
201,4038,College,08:54:14,08:54:28
201,4038,Hospital,08:59:03,08:59:21
201,4038,Library,09:03:04,09:03:26
201,4038,Market Square,09:06:05,09:06:32
201,4038,Mill Road,09:11:10,09:11:35
201,4038,Depot Gate,09:15:07,
202,4041,College,08:55:05,08:55:19
202,4041,Hospital,08:59:59,09:00:17
202,4041,Library,09:04:04,09:07:48
202,4041,Market Square,09:10:32,09:10:52
202,4041,Mill Road,09:15:39,09:15:56
202,4041,Depot Gate,09:19:30,
