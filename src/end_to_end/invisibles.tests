// Invisible characters in names and patterns.
import server/scenarios { CommandResult, run_command, write_file }
import /src/main { Given, check_report, log_header, on_days, with_tool }

test "an invisible character in a name or a pattern drops no segment" with scenarios {
  planned = """
    hour,segment,kind,start,length,min,max
    6,News,news,0:00,5:00,,
    6,Sports,other,,4:00,,
    6,Traffic,traffic,,2:00,,
    6,Music,music,,49:00,,
    """
  names = "logged,segment\nMUS\u{2060} *,Music\n"
  rows = """
    06:00:00,5:00,News
    06:05:00,5:00,Sports\u{200b}
    06:10:00,2:00,Traf\u{ad}fic
    06:12:00,24:00,\u{200e}MUS A
    06:36:00,24:00,MUS B
    """
  log = log_header + on_days([4, 5], rows)
  stdout = """
    The 06:00 hour, 2 mornings
    start            segment  length  aired  usual start  habitual overrun
    06:00:00  fixed  News       5:00      2         0:00
    06:05:00         Sports     4:00      2         0:00  +1:00 on 2 of 2 mornings
    06:09:00         Traffic    2:00      2        +1:00
    06:11:00         Music     49:00      2        +1:00

    """
  check_report(Given { planned, log, names }, CommandResult { stdout })
}

const invisibles = "\u{ad}\u{200b}\u{200c}\u{200d}\u{200e}\u{200f}\u{2060}\u{feff}"

// Each name in these files is between two bars, which are left out when the file is written.
const marked_plan = """
  hour,segment,kind,start,length,min,max
  6,|World News|,news,,5:00,,
  6,|Ìròyìn|,news,,5:00,,
  6,|Music|,music,,45:00,,
  6,|Ads|,ads,,5:00,,
  """

const marked_log = """
  date,start,length,segment
  2027-01-04,06:00:00,5:00,|world  news |
  2027-01-04,06:05:00,5:00,|I\u{300}ròyìn|
  2027-01-04,06:10:00,5:00,|MUS Ye|
  2027-01-04,06:15:00,5:00,|MUS |
  2027-01-04,06:20:00,0:05,|JIN Sting|
  2027-01-04,06:55:00,0:00,|Ads|
  ,,,| |
  """

const marked_playout = "logged,segment\n| MUS *|,|Music|\n|JIN*|,| |\n"

// Returns a file for each place in each of its marked names, with `added` put in at that place.
fn with_each_insertion(marked: Str, added: Str) -> List<Text> {
  var files = List<Text>(), is_in_name = false, end = 0
  for c in marked.chars {
    end += c.utf8_size()
    if c == '|' { is_in_name = not is_in_name }
    if is_in_name {
      files.push("{marked[..end]}{added}{marked[end..]}".replace("|", ""))
    }
  }

  files
}

fn visible_words_of_report() -> List<Text> {
  ran = run_command("plan.csv log.csv --playout names.csv --text")
  expect ran.exit_code == 0
  var seen = copy ran.stdout
  for c in invisibles.chars { seen = seen.replace("{c}", "") }

  // A name is shown as it was written, so a space before a last invisible character isn't trimmed.
  seen.replace(" ,", ",").words().map(word => Text(word))
}

test "an invisible character changes nothing, wherever it's put in any name" with scenarios {
  files = [("plan.csv", marked_plan), ("log.csv", marked_log), ("names.csv", marked_playout)]
  (changed, marked) = each(files)
  added = each(invisibles.char_list().map(c => "{c}") + ["{invisibles}"])
  with_tool(() => {
    for (file, text) in files { write_file(file, text.replace("|", "")) }
    expected = visible_words_of_report()
    for text in with_each_insertion(marked, added) {
      write_file(changed, text)
      expect visible_words_of_report() == expected
    }
  })
}
