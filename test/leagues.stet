// The sheets that more than one file of tests uses. This is an ordinary module, so that run.stet
// can import it too. src/fixtures.tests turns them into seasons.

// The bears are safe, the wolves are out, and the other two are after the second spot.
pub const town = """
  LEAGUE spots=2 win=2 ot_loss=1
  TEAM bears 30
  TEAM otters 20
  TEAM hawks 19
  TEAM wolves 10
  GAME g1 otters hawks
  GAME g2 bears otters
  GAME g3 hawks wolves
  END
  """

// The town with these tiebreaks, each team's wins, and perhaps a MET line.
pub fn town_with_records(tiebreaks: Str, meeting: Str = "") -> Text {
  town
    .replace("ot_loss=1", "ot_loss=1 tiebreak={tiebreaks}")
    .replace("bears 30", "bears 30 15 12")
    .replace("otters 20", "otters 20 9 6")
    .replace("hawks 19", "hawks 19 8 6")
    .replace("wolves 10", "wolves 10 4 3\n{meeting}".trim_end())
}

// The hawks lead, but can't finish first: one of the two teams behind them has to win g1.
pub const hidden_elimination = """
  LEAGUE spots=1 win=2 ot_loss=1
  TEAM hawks 11
  TEAM bears 10
  TEAM otters 10
  TEAM wolves 0
  TEAM foxes 0
  GAME g1 bears otters
  GAME g2 wolves foxes
  END
  """

// The season is over, and only the tiebreaks split its three teams.
pub const all_level = """
  LEAGUE spots=2 win=2 ot_loss=1 tiebreak=head_to_head,wins
  TEAM c 20 8 8
  TEAM b 20 9 9
  TEAM a 20 7 7
  MET a b 2 2
  MET a c 4 0
  MET b c 1 3
  END
  """

// If c wins, it's level with a and b.
pub const three_way = """
  LEAGUE spots=1 win=2 tiebreak=head_to_head
  TEAM a 20
  TEAM b 20
  TEAM c 18
  TEAM d 0
  MET a b 4 2
  MET a c 0 4
  MET b c 4 0
  GAME g1 c d
  END
  """

// A sheet without its END. The hawks have finished, a point ahead of rivals who meet in round
// robins of three. At least two from each will pass them, and each round robin makes that about
// three times as long to search.
pub fn round_robins(count: Int) -> Text {
  var sheet = "LEAGUE spots={2 * count} win=2\nTEAM hawks 11\n"
  for i in 0..3 * count { sheet.add("TEAM t{i} 10\n") }
  for i in 0..3 * count { sheet.add("GAME g{i} t{i} t{i / 3 * 3 + (i + 1) % 3}\n") }

  sheet
}

// The hawks' searches here always run out of time.
pub fn hard_race() -> Text { round_robins(21) + "END" }

// Each team's points, wins and regulation wins in the crowded table.
pub const crowded_figures: List<Text> = [
  "0 0 0", "0 0 0", "4 2 2", "3 1 1", "2 1 1", "1 0 0", "2 1 1", "1 0 0", "4 2 1",
  "2 1 1", "2 1 0", "2 1 1", "4 2 1", "2 1 0", "0 0 0", "2 1 1", "2 1 1", "1 0 0",
]

// The home team and the away team in each of its games.
pub const crowded_pairs: List<(Int, Int)> =
  List.filled_by(9, i => (i, 17 - i)) + [(0, 16), (17, 15), (1, 14)]

// So many of these 18 teams can finish level that a search on head to head gets lost among them.
pub fn crowded_table(figures: [Text], spots: Int = 6) -> Text {
  var sheet = "LEAGUE spots={spots} win=2 ot_loss=1 tiebreak=wins,head_to_head\n"
  for team, record in figures { sheet.add("TEAM t{team} {record}\n") }
  for at, pair in crowded_pairs { sheet.add("GAME g{at + 1} t{pair.0} t{pair.1}\n") }

  sheet + "END"
}
