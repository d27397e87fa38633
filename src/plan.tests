const header = "hour,segment,kind,start,length,min,max\n"

fn timing_of(cells: Str) -> (Int?, Int, Int, Int) {
  timing = parse("{header}6,Music,music,{cells}")[0].segments[0].timing
  (timing.fixed_start.map(start => Int(start)), timing.shortest, timing.wanted, timing.longest)
}

test "a length is exact unless a min or a max loosens it" {
  expect timing_of("30:00,4:00,,") == (some(1800), 240, 240, 240)
  expect timing_of(",4:00,1:00,5:00") == (none, 60, 240, 300)
  expect timing_of(",4:00,1:00,") == (none, 60, 240, 86_400)
  expect timing_of(",4:00,,5:00") == (none, 240, 240, 300)
  expect timing_of(",,1:00,") == (none, 60, 60, 86_400)
}

test "a spreadsheet's habits are put up with" {
  drafts = parse(
    "\u{feff}Segment, Hour ,KIND,start,length,min,max,notes\r\n"
      + "\"Ìròyìn,  in brief\",07:00,News,,5:00,,,Bisi reads\r\n,,,,,,,\r\n"
      + "Ads,6,ads,, 2:00 ,,,\r\nMusic,07,music,,9:00,,,\r\n"
  )
  expect drafts.map(draft => Int(draft.number)) == [6, 7]
  expect drafts[1].segments.map(segment => segment.name.text) == ["Ìròyìn, in brief", "Music"]
  expect drafts[1].segments[0].kind == :news
}

// The proofs begin with the hours as they were read, so they'd hold of a reader that lost a row.
test "every row reaches its own hour, in order and as it was written" (
  first: (HourNumber, Kind, Timing),
  others: List<(HourNumber, Kind, Timing)>,
) {
  var text = Text(header), written = List<(HourNumber, Segment)>()
  for at, (number, kind, timing) in [first] + others {
    start = timing.fixed_start.map(seconds => times.minutes(seconds)) else ""
    lengths =
      [timing.wanted, timing.shortest, timing.longest].map(seconds => times.minutes(seconds))
    text.add("{number},Part {at},{kind.name},{start},{lengths.join(",")}\n")
    written.push((number, Segment { name: Name("Part {at}"), kind, timing }))
  }

  expect parse(text).flat_map(draft => draft.segments.map(segment => (draft.number, segment)))
    == written.sorted_by(row => row.0)
}

fn complaint(text: Str) -> Text {
  _ = parse(text) catch e { return "{e.line}: {e.message}" }
  "accepted"
}

test "a mistake is named with its line" {
  (row, message) = each(
    ("24,A,news,,1:00,,", "hour should be from 0 to 23, but is '24'"),
    ("6,\u{200b},news,,1:00,,", "segment should be a name, but is blank"),
    ("6, ,news,,1:00,,", "segment should be a name, but is blank"),
    ("6,A,gist,,1:00,,", "kind should be news, music, traffic, calls, ads or other"),
    ("6,A,news,60:00,1:00,,", "start should be minutes and seconds past the hour"),
    ("6,A,news,,5,,", "length should be minutes and seconds"),
    ("6,A,news,,1:00,0:00,", "min should be minutes and seconds"),
    ("6,A,news,,,,2:00", "give a length or a min"),
    ("6,A,news,,,3:00,2:00", "min is more than max"),
    ("6,A,news,,1:00,2:00,", "length is less than min"),
    ("6,A,news,,3:00,,2:00", "length is more than max"),
    ("6,\"A,news,,3:00,,", "a quote isn't closed"),
  )
  expect complaint("{header}6,Ident,other,,0:10,,\n{row}\n").starts_with("3: {message}")
}

test "a row with just an invisible character is blank only if that's under a heading for names" {
  (heading, message) =
    each(("logged", "accepted"), ("notes", "3: hour should be from 0 to 23, but is blank"))
  expect complaint("{heading},{header},6,Ident,other,,0:10,,\n\u{200b},,,,,,,\n") == message
}

expect complaint(header) == "1: the plan has no segments"
expect complaint("hour,segment,kind,start,length,minimum,max\n") == "1: there's no column named min"
