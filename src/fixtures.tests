// Leagues for the other tests.
import ./season { Season }
import ./sheet

// `lines` has a team or a game on each line, as a sheet does.
pub fn season_of(settings: Str, lines: Str) -> Season {
  league = sheet.parse("LEAGUE {settings}", lines.lines().map(line => "{line}")) catch bad {
    panic("line {bad.number} of the sheet is bad: {bad.reason.name}")
  }

  Season(league)
}

// The bears are safe, the wolves are out, and the other two are after the second spot.
pub fn town() -> Season {
  season_of(
    "spots=2 win=2 ot_loss=1",
    """
      TEAM bears 30
      TEAM otters 20
      TEAM hawks 19
      TEAM wolves 10
      GAME g1 otters hawks
      GAME g2 bears otters
      GAME g3 hawks wolves
      """,
  )
}
