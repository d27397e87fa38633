date,start,length,segment
2027-01-04,06:00:00,5:00,World News
2027-01-04,06:05:00,0:10,JIN Show opener
2027-01-04,06:05:10,1:40,Good Morning Lagos
2027-01-04,06:06:50,3:10,MUS Essence
2027-01-04,06:09:57,3:03,MUS Calm Down
2027-01-04,06:13:00,1:00,COM Noodles
2027-01-04,06:14:00,1:00,COM Bank
2027-01-04,06:15:00,2:00,Traffic
2027-01-04,06:17:00,5:50,Paper Review
2027-01-04,06:22:50,4:40,MUS Sweet Mother
2027-01-04,06:27:30,1:00,COM Malt
2027-01-04,06:28:30,0:30,COM Cement
2027-01-04,06:29:00,1:00,COM Data
2027-01-04,06:30:00,3:00,Ìròyìn
2027-01-04,06:33:00,0:15,JIN Phones
2027-01-04,06:33:15,5:00,Caller 1
2027-01-04,06:38:35,5:25,Caller 2
2027-01-04,06:44:00,1:00,COM Soap
2027-01-04,06:45:00,1:00,COM Bank
2027-01-04,06:46:00,2:00,Traffic
2027-01-04,06:48:00,4:00,Sports
2027-01-04,06:52:00,2:55,MUS Joromi
2027-01-04,06:54:55,0:05,JIN Sweeper
2027-01-04,06:55:00,3:00,MUS Ye
2027-01-04,06:58:00,1:00,COM Noodles
2027-01-04,06:59:00,1:00,COM Data
