// The plans that several of these files use.

pub const three_segments = """
  hour,segment,kind,start,length,min,max
  6,News,news,0:00,5:00,,
  6,Calls,calls,,25:00,,
  6,Music,music,,30:00,,
  """

pub const one_hour = """
  hour,segment,kind,start,length,min,max
  6,News,news,0:00,5:00,,
  6,Music,music,,25:00,10:00,
  6,Traffic,traffic,30:00,2:00,,
  6,Calls,calls,,26:00,10:00,
  6,Ads,ads,58:00,2:00,,
  """

pub const busy_hour = """
  hour,segment,kind,start,length,min,max
  6,News,news,0:00,5:00,,
  6,Music,music,,10:00,6:00,
  6,Ads,ads,,2:00,,
  6,Traffic,traffic,17:00,2:00,,
  6,Ads,ads,,2:00,,
  6,Calls,calls,,15:00,,
  6,Music,music,,10:00,,
  6,Link,other,,1:00,,
  6,Music,music,,7:00,,
  6,Sports,other,,6:00,,
  """

// The first hour of examples/plan.csv.
pub const lagos_hour = """
  hour,segment,kind,start,length,min,max
  6,World News,news,0:00,5:00,,
  6,Good Morning Lagos,other,,2:00,1:00,2:30
  6,Music,music,,7:00,4:00,
  6,Ads,ads,,2:00,,
  6,Traffic,traffic,15:00,2:00,,
  6,Paper Review,news,,6:00,4:00,6:00
  6,Music,music,,5:00,3:00,
  6,Ads,ads,,2:30,,
  6,Ìròyìn,news,30:00,3:00,,
  6,Wetin Dey Happen,calls,,9:00,6:00,10:00
  6,Ads,ads,,2:00,,
  6,Traffic,traffic,45:00,2:00,,
  6,Sports,other,,4:00,3:00,4:00
  6,Music,music,,7:00,3:00,
  6,Ads,ads,58:00,2:00,,
  """
