date,name,kind,compulsory,start,Firecrest,Patience,Long Shot,Jackdaw,Marigold,Sea Pink,Halcyon,Tern Again,Black Swan,Dabchick
2026-04-22,Wednesday 1,evening,no,18:30,19:22:45,19:34:28,19:27:00,19:27:30,DUTY,19:33:05,19:31:16,19:39:53,DNC,DNC
2026-05-02,Spring Cup,weekend,no,10:00,14:05:26,14:58:16,14:09:21,14:24:10,14:56:49,15:01:08,14:31:53,15:19:03,DNC,DNC
2026-05-06,Wednesday 2,evening,no,18:30,DNC,19:35:38,19:26:39,19:28:19,19:31:09,19:32:07,19:31:49,DUTY,19:22:25,19:41:48
2026-05-20,Wednesday 3,evening,no,18:30,19:30:47,19:40:37,19:34:41,19:32:39,19:40:12,DUTY,19:37:24,19:48:35,DNC,19:51:19
2026-05-30,Lightship Race,weekend,no,10:00,13:37:03,14:15:13,13:37:33,13:53:39,14:11:36,14:15:26,14:04:04,14:34:48,13:26:03,DNC
2026-06-03,Wednesday 4,evening,no,18:30,19:16:18,19:24:52,19:19:57,19:19:50,DUTY,19:24:18,19:22:45,19:30:46,19:15:32,19:33:15
2026-06-17,Wednesday 5,evening,no,18:30,19:28:59,19:43:12,19:35:19,19:37:13,19:41:33,19:40:51,DUTY,19:49:20,DNC,RET
2026-06-20,Round the Island,weekend,yes,10:00,16:41:52,18:01:07,16:52:15,DNC,DNC,DNC,17:21:55,18:30:33,16:12:19,DNC
2026-07-01,Wednesday 6,evening,no,18:30,DNC,DUTY,DNC,DNC,DNC,19:24:02,19:21:45,19:29:55,19:14:18,DNC
2026-07-11,Oyster Bank Race,weekend,no,10:00,14:17:23,15:02:38,RET,14:34:34,14:43:40,15:03:06,14:40:19,DUTY,14:08:03,15:51:06
2026-07-15,Wednesday 7,evening,no,18:30,DNC,19:36:19,19:27:42,DNC,19:30:49,19:35:13,19:30:11,19:38:30,RET,DUTY
2026-07-29,Wednesday 8,evening,no,18:30,19:23:55,19:38:19,19:28:27,DUTY,19:33:27,19:36:45,19:34:18,19:42:23,DNC,19:45:18
2026-08-07,Regatta 1,regatta,no,11:00,12:35:13,12:55:18,12:40:01,12:39:29,12:48:35,12:53:35,12:47:14,13:03:57,12:31:48,13:08:49
2026-08-08,Regatta 2,regatta,no,11:00,RET,13:08:21,12:47:00,12:47:22,12:53:59,13:03:37,12:55:58,13:13:07,12:36:29,13:16:21
2026-08-08,Regatta 3,regatta,no,14:30,16:02:27,16:22:49,16:08:47,16:05:52,16:15:46,16:23:41,16:16:34,16:29:51,15:59:41,16:35:37
2026-08-09,Regatta Final,regatta,yes,11:00,12:17:36,12:34:33,12:21:41,12:19:05,12:27:19,12:34:59,12:25:40,12:35:37,12:13:21,DNC
2026-08-12,Wednesday 9,evening,no,18:30,DNC,19:24:10,DNC,19:18:35,DUTY,19:21:16,19:19:20,19:26:11,DNC,19:30:11
2026-08-26,Wednesday 10,evening,no,18:30,19:17:02,19:31:54,DUTY,DNC,19:27:27,19:27:03,19:25:47,19:32:53,DNC,19:36:48
2026-09-05,Two Rivers Race,weekend,no,10:00,DNC,14:28:37,13:48:52,13:59:23,DNC,14:35:47,14:05:58,14:45:08,DNC,14:58:00
2026-09-26,Commodore's Cup,weekend,no,10:00,14:10:13,15:13:09,14:22:39,DNC,14:48:26,15:07:11,14:47:12,15:26:09,14:07:17,15:46:36
