date,start,length,segment
2026-12-14,06:00:00,5:02,World News
2026-12-14,06:05:02,1:52,Good Morning Lagos
2026-12-14,06:06:54,6:07,Music
2026-12-14,06:13:01,2:00,Ads
2026-12-14,06:15:01,2:12,Traffic
2026-12-14,06:17:13,6:51,Paper Review
2026-12-14,06:24:04,3:32,Music
2026-12-14,06:27:36,2:30,Ads
2026-12-14,06:30:06,2:54,Ìròyìn
2026-12-14,06:33:00,12:15,Wetin Dey Happen
2026-12-14,06:45:15,2:00,Ads
2026-12-14,06:47:15,2:03,Traffic
2026-12-14,06:49:18,4:08,Sports
2026-12-14,06:53:26,5:03,Music
2026-12-14,06:58:29,2:00,Ads
2026-12-14,07:00:29,4:53,World News
2026-12-14,07:05:22,3:48,Music
2026-12-14,07:09:10,2:50,Naira Watch
2026-12-14,07:12:00,3:00,Ads
2026-12-14,07:15:00,3:05,Traffic
2026-12-14,07:18:05,11:48,Guest Interview
2026-12-14,07:29:53,3:00,Ads
2026-12-14,07:32:53,3:08,Pidgin News
2026-12-14,07:36:01,2:30,Music
2026-12-14,07:38:31,8:00,Talk Your Own
2026-12-14,07:46:31,2:02,Traffic
2026-12-14,07:48:33,4:35,Shout-outs
2026-12-14,07:53:08,4:17,Music
2026-12-14,07:57:25,3:00,Ads
2026-12-15,06:00:00,5:04,World News
2026-12-15,06:05:04,1:37,Good Morning Lagos
2026-12-15,06:06:41,6:16,Music
2026-12-15,06:12:57,2:00,Ads
2026-12-15,06:15:00,1:54,Traffic
2026-12-15,06:16:54,5:51,Paper Review
2026-12-15,06:22:45,4:46,Music
2026-12-15,06:27:31,2:30,Ads
2026-12-15,06:30:01,3:02,Ìròyìn
2026-12-15,06:33:03,12:25,Wetin Dey Happen
2026-12-15,06:45:28,2:00,Ads
2026-12-15,06:47:28,1:54,Traffic
2026-12-15,06:49:22,4:04,Sports
2026-12-15,06:53:26,5:30,Music
2026-12-15,06:58:56,2:00,Ads
2026-12-15,07:00:56,6:32,World News
2026-12-15,07:07:28,2:30,Music
2026-12-15,07:09:58,3:02,Naira Watch
2026-12-15,07:13:00,3:00,Ads
2026-12-15,07:16:00,3:08,Traffic
2026-12-15,07:19:08,11:30,Guest Interview
2026-12-15,07:30:38,3:00,Ads
2026-12-15,07:33:38,2:50,Pidgin News
2026-12-15,07:36:28,2:30,Music
2026-12-15,07:38:58,7:58,Talk Your Own
2026-12-15,07:46:56,2:12,Traffic
2026-12-15,07:49:08,4:43,Shout-outs
2026-12-15,07:53:51,4:32,Music
2026-12-15,07:58:23,3:00,Ads
2026-12-16,06:00:00,5:06,World News
2026-12-16,06:05:06,1:59,Good Morning Lagos
2026-12-16,06:07:05,6:04,Music
2026-12-16,06:13:09,2:00,Ads
2026-12-16,06:15:09,1:51,Traffic
2026-12-16,06:17:00,5:44,Paper Review
2026-12-16,06:22:44,4:46,Music
2026-12-16,06:27:30,2:30,Ads
2026-12-16,06:30:00,2:48,Ìròyìn
2026-12-16,06:32:48,11:10,Wetin Dey Happen
2026-12-16,06:43:58,2:00,Ads
2026-12-16,06:45:58,1:54,Traffic
2026-12-16,06:47:52,3:54,Sports
2026-12-16,06:51:46,6:16,Music
2026-12-16,06:58:02,2:00,Ads
2026-12-16,07:00:02,4:49,World News
2026-12-16,07:04:51,4:06,Music
2026-12-16,07:08:57,3:00,Naira Watch
2026-12-16,07:11:57,3:00,Ads
2026-12-16,07:15:00,3:01,Traffic
2026-12-16,07:18:01,11:40,Guest Interview
2026-12-16,07:29:41,3:00,Ads
2026-12-16,07:32:41,2:54,Pidgin News
2026-12-16,07:35:35,2:30,Flood Alert
2026-12-16,07:38:05,8:12,Talk Your Own
2026-12-16,07:46:17,2:09,Traffic
2026-12-16,07:48:26,4:30,Shout-outs
2026-12-16,07:52:56,4:44,Music
2026-12-16,07:57:40,3:00,Ads
2026-12-17,06:00:00,4:48,World News
2026-12-17,06:04:48,1:48,Good Morning Lagos
2026-12-17,06:06:36,6:22,Music
2026-12-17,06:12:58,2:00,Ads
2026-12-17,06:15:00,1:51,Traffic
2026-12-17,06:16:51,7:04,Paper Review
2026-12-17,06:23:55,4:07,Music
2026-12-17,06:28:02,2:30,Ads
2026-12-17,06:30:32,2:49,Ìròyìn
2026-12-17,06:33:21,12:12,Wetin Dey Happen
2026-12-17,06:45:33,2:00,Ads
2026-12-17,06:47:33,1:53,Traffic
2026-12-17,06:49:26,8:19,Music
2026-12-17,06:58:00,2:00,Ads
2026-12-17,07:00:00,4:54,World News
2026-12-17,07:04:54,4:04,Music
2026-12-17,07:08:58,3:43,Naira Watch
2026-12-17,07:12:41,3:00,Ads
2026-12-17,07:15:41,3:12,Traffic
2026-12-17,07:18:53,11:42,Guest Interview
2026-12-17,07:30:35,3:00,Ads
2026-12-17,07:33:35,3:00,Pidgin News
2026-12-17,07:36:35,2:30,Music
2026-12-17,07:39:05,8:01,Talk Your Own
2026-12-17,07:47:06,1:54,Traffic
2026-12-17,07:49:00,4:44,Shout-outs
2026-12-17,07:53:44,3:17,Music
2026-12-17,07:57:01,3:00,Ads
2026-12-18,06:00:00,4:48,World News
2026-12-18,06:04:48,1:41,Good Morning Lagos
2026-12-18,06:06:29,6:23,Music
2026-12-18,06:12:52,2:00,Ads
2026-12-18,06:15:00,2:07,Traffic
2026-12-18,06:17:07,6:25,Paper Review
2026-12-18,06:23:32,4:21,Music
2026-12-18,06:27:53,2:30,Ads
2026-12-18,06:30:23,2:52,Ìròyìn
2026-12-18,06:33:15,11:43,Wetin Dey Happen
2026-12-18,06:44:58,2:00,Ads
2026-12-18,06:46:58,1:48,Traffic
2026-12-18,06:48:46,4:12,Sports
2026-12-18,06:52:58,5:25,Music
2026-12-18,06:58:23,2:00,Ads
2026-12-18,07:00:23,4:57,World News
2026-12-18,07:05:20,3:47,Music
2026-12-18,07:09:07,3:26,Naira Watch
2026-12-18,07:12:33,3:00,Ads
2026-12-18,07:15:33,3:06,Traffic
2026-12-18,07:18:39,10:21,Guest Interview
2026-12-18,07:29:00,3:00,Ads
2026-12-18,07:32:00,3:07,Pidgin News
2026-12-18,07:35:07,2:34,Music
2026-12-18,07:37:41,8:07,Talk Your Own
2026-12-18,07:45:48,2:02,Traffic
2026-12-18,07:47:50,4:55,Shout-outs
2026-12-18,07:52:45,4:24,Music
2026-12-18,07:57:09,3:00,Ads
