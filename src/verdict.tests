import ./fixtures

fn lines(board: Board) -> List<Text> {
  List.filled_by(board.season.league.teams.size, team => write(board.season, team, of(board, team)))
}

test "a team that can qualify is given a result for each game that's left" {
  board = Board(fixtures.town()).after_final(1, :home) else panic("the score is new")
  expect lines(board) == [
    "CALL bears clinched by=bounds through=g1:away,g3:away",
    "CALL otters alive through=g1:home,g3:away miss=g1:away,g3:away",
    "CALL hawks alive through=g1:away,g3:home miss=g1:home,g3:away",
    "CALL wolves eliminated by=bounds",
  ]
}

test "teams that finish level for the last spot are neither through nor eliminated" {
  expect lines(Board(fixtures.season_of("spots=2 win=2", "TEAM a 9\nTEAM b 5\nTEAM c 5"))) == [
    "CALL a clinched by=bounds through=",
    "CALL b tiebreak by=bounds level=",
    "CALL c tiebreak by=bounds level=",
  ]
}

test "teams that finish level inside the playoff spots have both clinched" {
  expect lines(Board(fixtures.season_of("spots=2 win=2", "TEAM a 5\nTEAM b 5\nTEAM c 4"))) == [
    "CALL a clinched by=bounds through=",
    "CALL b clinched by=bounds through=",
    "CALL c eliminated by=bounds",
  ]
}

test "a team that the bounds can't settle waits for a search" {
  season = fixtures.season_of("spots=1 win=2", "TEAM a 10\nTEAM b 10\nTEAM c 11\nGAME g1 a b")
  expect lines(Board(season))[2] == "CALL c searching"
}
