import ./fixtures

const otters = 1

fn goals_reached(season: Season, team: Size, results: [Outcome]) -> List<Goal> {
  Goal.all.filter(goal => check_example(season, Question { team, goal }, results))
}

test "a team is through if it needs no tiebreak, and out if none could help" {
  season = fixtures.town()
  expect goals_reached(season, otters, [:home, :home, :home]) == [:through, :level]  // 22 to 21
  expect goals_reached(season, otters, [:home_ot, :home, :home]) == [:level, :miss]  // 22 each
  expect goals_reached(season, otters, [:away, :away, :home]) == [:miss]             // 22 to 23
}

test "results are no example if they skip a game, invent a tie or undo a final score" {
  var season = fixtures.town()
  expect goals_reached(season, otters, [:home, :home]) == []
  expect goals_reached(season, otters, [:home, :away, :tie]) == []

  _ = season.record(2, :away)
  expect goals_reached(season, otters, [:home, :away, :home]) == []
  expect goals_reached(season, otters, [:home, :away, :away]) == [:through, :level]
}
