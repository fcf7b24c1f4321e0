turnout       +1000 L/s  +1050 L/s  +1100 L/s  +1150 L/s  +1200 L/s  +1250 L/s  +1300 L/s  +1350 L/s  +1400 L/s  +1450 L/s  +1500 L/s  +1550 L/s  +1600 L/s  +1650 L/s  +1700 L/s  +1750 L/s  +1800 L/s  +1850 L/s  +1900 L/s  +1950 L/s  +2000 L/s  +2050 L/s  +2100 L/s  +2150 L/s  +2200 L/s  +2250 L/s  +2300 L/s  +2350 L/s  +2400 L/s  +2450 L/s  +2500 L/s  +2550 L/s  +2600 L/s  +2650 L/s  +2700 L/s  +2750 L/s  +2800 L/s  +2850 L/s  +2900 L/s  +2950 L/s  +3000 L/s  +3050 L/s  +3100 L/s  +3150 L/s  +3200 L/s  +3250 L/s  +3300 L/s  +3350 L/s  +3400 L/s  +3450 L/s  +3500 L/s  +3550 L/s  +3600 L/s  +3650 L/s  +3700 L/s  +3750 L/s  +3800 L/s  +3850 L/s  +3900 L/s  +3950 L/s  +4000 L/s  +4050 L/s  +4100 L/s  +4150 L/s  +4200 L/s  +4250 L/s
Mill Lateral    0:26:52    0:26:51    0:26:51    0:26:50    0:26:50    0:26:50    0:26:49    0:26:49    0:26:49    0:26:48    0:26:48    0:26:48    0:26:48    0:26:47    0:26:47    0:26:47    0:26:47    0:26:47    0:26:47    0:26:46    0:26:46    0:26:46    0:26:46    0:26:46    0:26:46    0:26:46    0:26:45    0:26:45    0:26:45    0:26:45    0:26:45    0:26:45    0:26:45    0:26:45    0:26:45    0:26:45    0:26:45    0:26:45    0:26:44    0:26:44    0:26:44    0:26:44    0:26:44    0:26:44    0:26:44    0:26:44    0:26:44    0:26:44    0:26:44    0:26:44    0:26:44    0:26:44    0:26:44    0:26:44    0:26:44    0:26:44    0:26:44    0:26:43    0:26:43    0:26:43    0:26:43    0:26:43    0:26:43    0:26:43    0:26:43    0:26:43
Orchard         1:04:29    1:04:24    1:04:20    1:04:15    1:04:11    1:04:07    1:04:04    1:04:00    1:03:57    1:03:54    1:03:51    1:03:48    1:03:46    1:03:43    1:03:41    1:03:38    1:03:36    1:03:34    1:03:32    1:03:30    1:03:28    1:03:27    1:03:25    1:03:23    1:03:22    1:03:20    1:03:19    1:03:17    1:03:16    1:03:14    1:03:13    1:03:12    1:03:11    1:03:09    1:03:08    1:03:07    1:03:06    1:03:05    1:03:04    1:03:03    1:03:02    1:03:01    1:03:00    1:02:59    1:02:58    1:02:57    1:02:56    1:02:56    1:02:55    1:02:54    1:02:53    1:02:52    1:02:52    1:02:51    1:02:50    1:02:50    1:02:49    1:02:48    1:02:48    1:02:47    1:02:46    1:02:46    1:02:45    1:02:44    1:02:44    1:02:43
Sand Hollow     2:14:53    2:14:38    2:14:23    2:14:10    2:13:58    2:13:46    2:13:35    2:13:24    2:13:14    2:13:04    2:12:55    2:12:46    2:12:38    2:12:30    2:12:22    2:12:14    2:12:07    2:12:00    2:11:54    2:11:47    2:11:41    2:11:35    2:11:29    2:11:24    2:11:18    2:11:13    2:11:08    2:11:03    2:10:58    2:10:53    2:10:48    2:10:44    2:10:40    2:10:35    2:10:31    2:10:27    2:10:23    2:10:19    2:10:16    2:10:12    2:10:08    2:10:05    2:10:01    2:09:58    2:09:55    2:09:52    2:09:48    2:09:45    2:09:42    2:09:39    2:09:36    2:09:33    2:09:31    2:09:28    2:09:25    2:09:22    2:09:20    2:09:17    2:09:15    2:09:12    2:09:10    2:09:07    2:09:05    2:09:03    2:09:00    2:08:58
Baker Ditch     2:56:53    2:56:31    2:56:11    2:55:52    2:55:34    2:55:17    2:55:01    2:54:46    2:54:31    2:54:18    2:54:04    2:53:52    2:53:40    2:53:28    2:53:17    2:53:06    2:52:56    2:52:45    2:52:36    2:52:26    2:52:17    2:52:09    2:52:00    2:51:52    2:51:44    2:51:36    2:51:29    2:51:21    2:51:14    2:51:07    2:51:01    2:50:54    2:50:48    2:50:41    2:50:35    2:50:29    2:50:23    2:50:18    2:50:12    2:50:07    2:50:01    2:49:56    2:49:51    2:49:46    2:49:41    2:49:37    2:49:32    2:49:27    2:49:23    2:49:18    2:49:14    2:49:10    2:49:05    2:49:01    2:48:57    2:48:53    2:48:49    2:48:45    2:48:42    2:48:38    2:48:34    2:48:31    2:48:27    2:48:24    2:48:20    2:48:17
Tail End        3:53:10    3:52:41    3:52:13    3:51:47    3:51:22    3:50:58    3:50:36    3:50:14    3:49:54    3:49:35    3:49:16    3:48:58    3:48:41    3:48:25    3:48:09    3:47:54    3:47:39    3:47:25    3:47:12    3:46:59    3:46:46    3:46:33    3:46:21    3:46:10    3:45:59    3:45:48    3:45:37    3:45:27    3:45:16    3:45:07    3:44:57    3:44:48    3:44:39    3:44:30    3:44:21    3:44:13    3:44:04    3:43:56    3:43:49    3:43:41    3:43:33    3:43:26    3:43:19    3:43:11    3:43:05    3:42:58    3:42:51    3:42:44    3:42:38    3:42:32    3:42:25    3:42:19    3:42:13    3:42:07    3:42:02    3:41:56    3:41:50    3:41:45    3:41:39    3:41:34    3:41:29    3:41:23    3:41:18    3:41:13    3:41:08    3:41:04
