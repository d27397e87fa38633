import ./logs { Logbook }
import ./samples { hour_of, six }

fn playout_of(lines: Str) -> Playout {
  parse("logged,segment\n{lines}", [hour_of(6, [("Music", 3000), ("Ads", 600)])])
}

fn renamed(lines: Str, logged: Str) -> Text {
  playout = playout_of(lines) catch e { return "{e.line}: {e.message}" }
  playout.rename(Name(logged))?.text else "a jingle"
}

test renamed {
  "", "MUS Ye"                          => "MUS Ye"
  "MUS *,Music", "mus Ye"               => "Music"
  " mus   * ,MUSIC", "MUS Ye"           => "MUSIC"
  "MUS *,Music", "Musa"                 => "Musa"
  "MUS *,Music", "MUS"                  => "MUS"
  "MUS*,Music", "MUS"                   => "Music"
  "MUS,Music", "MUS Ye"                 => "MUS Ye"
  "Ye,Music", "MUS Ye"                  => "MUS Ye"
  "ab*ba,Music", "aba"                  => "aba"
  "*a*b,Music", "abab"                  => "Music"
  "* bed,\nMUS *,Music", "MUS Drum bed" => "a jingle"
  "MUS *,Music\n* bed,", "MUS Drum bed" => "Music"
  "COM *,Ads\nAds,Music", "COM Bank"    => "Ads"
  "Why?,Music", "Why?"                  => "Music"
  "Why?,Music", "Whys"                  => "Whys"
  "Spots\\*,Ads", "Spots\\Bank"         => "Ads"
  "Ìrò*,Music", "I\u{300}RÒYÌN"         => "Music"
  "I*,Music", "Ìròyìn"                  => "Ìròyìn"
  "MUS *,Music\n ,Ads", ""              => "3: logged should be a name such as MUS *, but is blank"
  "\u{2060},Ads", ""                    => "2: logged should be a name such as MUS *, but is blank"
  "COM *,Adverts", ""                   => "2: segment should be in the plan, or blank, but is 'Adverts'"
}

test "a row of 0:00 is renamed too, and skips nothing if it's a jingle" {
  var logbook = Logbook()
  logbook.add("""
    date,start,length,segment
    2027-01-04,06:00:00,0:00,MUS Ye
    2027-01-04,06:50:00,0:00,Ads
    """)
  morning = playout_of("MUS *,Music\nAds,").interpret(logbook.mornings()[0])
  expect morning.skips == [Skip { name: Name("Music"), start: six }]
  expect morning.entries.is_empty() and morning.jingles.is_empty()
}
