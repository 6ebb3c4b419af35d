// Play-by-play for tests to import.
import ./samples { Played, clock_text }

// Possessions only get different labels where nothing else tells them apart.
pub fn csv_of(season: [Played]) -> Text {
  var text = "team,game,quarter,clock,action,possession\n", label = false
  for index, own in season {
    if season.get(index - 1) is some(before)
        and (before.game, before.quarter) == (own.game, own.quarter) {
      label = not label
    }

    for event in own.events {
      text.add(
        "{own.team},{own.game},{own.quarter},{clock_text(event)},{event.action.label()},{label}\n"
      )
    }
  }

  text
}

// Each CSV's name and text, and what `import` prints when it's given them all.
pub data Csvs { files: List<(Text, Text)>, saved: Text }

// The second has a byte-order mark and CRLF, as a spreadsheet's may.
pub const two_seasons = Csvs {
  files: [("a.csv", "{first_csv}\n"), ("b.csv", "\u{feff}{second_csv}\n".replace("\n", "\r\n"))],
  saved: "Saved 2 seasons, with 9 possessions and 31 events.",
}

const first_csv = """
  game,quarter,clock,possession,team,action
  7,4,0:21,a,NYK,inbound
  7,4,0:15.5,a,NYK,screen
  7,4,0:15,a,NYK,drive
  7,4,0:12,a,NYK,made-two
  7,4,0:12,b,BOS,inbound
  7,4,0:04,b,BOS,screen
  7,4,0:03.5,b,BOS,switch
  7,4,0:02,b,BOS,drive
  7,4,0:00,b,BOS,made-two
  7,5,5:00,b,BOS,screen
  7,5,4:57,b,BOS,drive
  7,5,4:56,b,BOS,corner-pass
  7,5,4:55.1,b,BOS,made-three
  7,5,0:00,c,NYK,screen
  1230,1,12:00,c,NYK,drive
  1230,1,11:58,c,NYK,turnover
  1230,1,11:58,a,GS,steal
  1230,1,11:55,a,GS,made-two
  """

const second_csv = """
  action,team,note,clock,quarter,game,possession
  screen,BOS,"high, left side",07:04,2,3,1
  drive,BOS,,07:02,2,3,1
  missed-two,BOS,,07:01,2,3,1
  offensive-rebound,BOS,,07:00,2,3,1
  "screen",BOS,"the ""ghost"" kind",6:58,2,3,1
  drive,BOS,,6:57,2,3,1
  made-two,BOS,,6:54,2,3,1
  foul,BOS,,6:54,2,3,1
  made-free-throw,BOS,,6:54,2,3,1

  screen,GS,,6:40,2,3,2
  drive,GS,,6:39.2,2,3,2
  missed-two,GS,,6:38,2,3,2
  defensive-rebound,BOS,,6:37,2,3,3
  """

// These possessions run the same plays by different actions.
pub const scouted = Csvs {
  files: [("a.csv", "{scouted_csv}\n")],
  saved: "Saved 1 season, with 7 possessions and 26 events.",
}

const scouted_csv = """
  game,quarter,clock,possession,team,action
  1,1,12:00,1,BOS,inbound
  1,1,11:52,1,BOS,screen
  1,1,11:51,1,BOS,pass
  1,1,11:49,1,BOS,drive
  1,1,11:47,1,BOS,made-two
  1,1,11:40,2,NYK,screen
  1,1,11:39.5,2,NYK,switch
  1,1,11:38,2,NYK,cut
  1,1,11:36,2,NYK,corner-pass
  1,1,11:35,2,NYK,made-three
  ,,,,,
  1,1,11:20,3,BOS,screen
  1,1,11:17,3,BOS,cut
  1,1,11:16,3,BOS,missed-two
  1,1,11:15,4,NYK,defensive-rebound
  1,1,11:10,4,NYK,drive
  1,1,11:05,4,NYK,screen
  1,1,11:02,4,NYK,turnover
  1,1,10:50,5,BOS,handoff
  1,1,10:49,5,BOS,drive
  1,1,10:45,5,BOS,made-three
  1,1,10:30,6,NYK,screen
  1,1,10:28,6,NYK,drive
  1,1,10:27,6,NYK,made-two
  1,1,10:10,7,BOS,cut
  1,1,10:08.5,7,BOS,drive
  1,1,10:07,7,BOS,missed-three
  ,,
  """

pub const last_minute = Csvs {
  files: [("games.csv", "{last_minute_csv}\n")],
  saved: "Saved 1 season, with 4 possessions and 11 events.",
}

const last_minute_csv = """
  game,quarter,clock,possession,team,action
  7,4,0:40,a,NYK,screen
  7,4,0:37,a,NYK,made-three
  7,4,0:30,b,BOS,screen
  7,4,0:29,b,BOS,switch
  7,4,0:27,b,BOS,made-two
  7,4,0:20,c,NYK,screen
  7,4,0:19,c,NYK,foul
  7,4,0:15,c,NYK,made-two
  7,4,0:04,d,BOS,screen
  7,4,0:02.5,d,BOS,pass
  7,4,0:00,d,BOS,made-two
  """

// These have events on the same tick, a game that's written in two ways, and two possessions whose
// screen and drive would match if they were one.
pub const close_calls = Csvs {
  files: [("games.csv", "{close_calls_csv}\n")],
  saved: "Saved 1 season, with 8 possessions and 29 events.",
}

const close_calls_csv = """
  game,quarter,clock,possession,team,action
  007,2,9:00,1,BOS,screen
  7,2,8:56,1,BOS,drive
  7,2,8:54,1,BOS,screen
  7,2,8:53,1,BOS,cut
  7,2,8:52,1,BOS,corner-pass
  7,2,8:51,1,BOS,made-three
  7,2,8:40,2,NYK,switch
  7,2,8:40,2,NYK,screen
  7,2,8:37,2,NYK,drive
  7,2,8:37,2,NYK,switch
  7,2,8:35,2,NYK,made-two
  7,2,8:20,3,BOS,foul
  7,2,8:20,3,BOS,made-free-throw
  7,2,8:20,3,BOS,missed-free-throw
  7,2,8:19,3,BOS,offensive-rebound
  7,2,8:15,3,BOS,screen
  7,2,8:12.1,3,BOS,cut
  7,2,8:11,3,BOS,turnover
  7,2,8:11,4,NYK,steal
  7,2,8:08,4,NYK,made-three
  7,2,7:55,5,BOS,screen
  7,2,7:54.5,5,BOS,switch
  7,2,7:54,5,BOS,drive
  7,2,7:53,5,BOS,missed-two
  7,2,7:52,6,NYK,defensive-rebound
  7,2,7:45,6,NYK,screen
  7,2,7:45,7,BOS,drive
  7,2,7:43,7,BOS,missed-two
  7,2,7:30,8,NYK,turnover
  """
