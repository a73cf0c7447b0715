import ./fixtures

fn loads(settings: Str, goal: Goal) -> List<(Int, Int)> {
  season = fixtures.season_of("spots=1 {settings}", "TEAM a 0")
  Puzzle(season, Question { team: 0, goal }).choices
    .map(choice => (Int(choice.home), Int(choice.away)))
}

test loads {
  "win=2 ot_loss=1", :through          => [(1, 0), (0, 1)]
  "win=2 ot_loss=1", :miss             => [(0, 1), (1, 0)]
  "win=3 ot_win=2 ot_loss=1", :through => [(3, 0), (0, 3), (2, 1), (1, 2)]
  "win=3 tie=1", :through              => [(3, 0), (0, 3), (1, 1)]
  "win=3 tie=1", :miss                 => [(0, 3), (3, 0), (2, 2)]
  "win=1 loss=1", :level               => [(0, 0)]
}

test "the otters can get through if the hawks win no more than two games" {
  (season, question) = (fixtures.town(), Question { team: 1, goal: :through })
  puzzle = Puzzle(season, question)
  expect puzzle.room == [-4, 0, 2, 6] and puzzle.spare == 1
  expect puzzle.games == [Pairing { at: 2, home: 2, away: 3 }]
  expect puzzle.results(season, question, [:home]) == [:home, :away, :home]
}

test "the otters can miss if two rivals stay level with them or better" {
  (season, question) = (fixtures.town(), Question { team: 1, goal: :miss })
  puzzle = Puzzle(season, question)
  expect puzzle.room == [12, 0, 3, -8] and puzzle.spare == 1
  expect puzzle.results(season, question, [:away_ot]) == [:away, :home, :away_ot]
}
