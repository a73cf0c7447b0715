import ./fixtures
import ./league { Team }

// g1 is a against b, g2 is b against c, and g3 is c against a.
fn triangle() -> League {
  lines = "TEAM a 0\nTEAM b 0\nTEAM c 0\nGAME g1 a b\nGAME g2 b c\nGAME g3 c a"
  League {
    ..fixtures.season_of("spots=1 win=3 ot_win=2 ot_loss=1 tie=1", lines).league,
    teams: [
      Team { name: "a", points: 1000, wins: 4, regulation_wins: 2 },
      Team { name: "b", points: 900, wins: 3, regulation_wins: 3 },
      Team { name: "c", points: 0 },
    ],
    meetings: [Meeting { first: 1, second: 0, to_first: 400, to_second: 200 }],
  }
}

test "an overtime win isn't one in regulation, and a tie is no win at all" {
  finals: List<Outcome?> = [:home_ot, :away, :tie]
  expect figures(triangle(), finals, :points) == [1300, 1000, 400]
  expect figures(triangle(), finals, :wins) == [5, 3, 1]
  expect figures(triangle(), finals, :regulation_wins) == [2, 3, 1]
}

test "head to head is what a team has taken from the chosen opponents, on the sheet and since" {
  finals: List<Outcome?> = [:home_ot, :away, none]
  expect figures(triangle(), finals, :head_to_head, [true, true, false]) == [400, 500, 300]
  expect taken_from_each(triangle(), finals) == [[0, 500, 0], [400, 0, 300], [0, 0, 0]]
  expect taken_from_each(triangle(), finals, unplayed: 300)
    == [[0, 500, 300], [400, 0, 300], [300, 0, 0]]
}
