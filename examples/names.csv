logged,segment
MUS *,Music
COM *,Ads
Caller *,Wetin Dey Happen
JIN *,
