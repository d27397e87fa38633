hour,segment,kind,start,length,min,max
6,World News,news,0:00,5:00,,
6,Good Morning Lagos,other,,2:00,1:00,2:30
6,Music,music,,7:00,4:00,
6,Ads,ads,,2:00,,
6,Traffic,traffic,15:00,2:00,,
6,Paper Review,news,,6:00,4:00,6:00
6,Music,music,,5:00,3:00,
6,Ads,ads,,2:30,,
6,Ìròyìn,news,30:00,3:00,,
6,Wetin Dey Happen,calls,,9:00,6:00,10:00
6,Ads,ads,,2:00,,
6,Traffic,traffic,45:00,2:00,,
6,Sports,other,,4:00,3:00,4:00
6,Music,music,,7:00,3:00,
6,Ads,ads,58:00,2:00,,
7,World News,news,0:00,5:00,,
7,Music,music,,4:00,3:00,
7,Naira Watch,news,,3:00,2:00,3:00
7,Ads,ads,,3:00,,
7,Traffic,traffic,15:00,3:00,,
7,Guest Interview,other,,10:00,8:00,12:00
7,Ads,ads,,3:00,,
7,Pidgin News,news,30:00,3:00,,
7,Music,music,,4:00,3:00,
7,Talk Your Own,calls,,8:00,5:00,
7,Traffic,traffic,45:00,2:00,,
7,Shout-outs,calls,,4:00,2:00,4:00
7,Music,music,,6:00,3:00,
7,Ads,ads,57:00,3:00,,
