import ./fixtures

test "a score is counted once, however often it's sent" {
  var season = fixtures.town()
  expect season.record(0, :away_ot)
  expect not season.record(0, :away_ot)
  expect season.standings() == [3000, 2100, 2100, 1000]
}

test "a score can't be changed, and a tie needs a league that has them" {
  var season = fixtures.town()
  expect season.record(1, :tie) fails :no_ties
  expect season.record(1, :home)
  expect season.record(1, :home_ot) fails :already_final
  expect season.standings() == [3200, 2000, 1900, 1000]
}

test "tenths of a point add up exactly" {
  games = List.filled_by(30, i => "GAME g{i} a b").join("\n")
  var season = fixtures.season_of("spots=1 win=0.2 ot_loss=0.1", "TEAM a 0\nTEAM b 3\n{games}")
  for game in 0..30 { _ = season.record(game, :home_ot) }

  expect season.standings() == [600, 600]
}

test "a season only follows one whose league and scores it has kept" {
  var home_win = fixtures.town(), away_win = fixtures.town()
  _ = home_win.record(0, :home)
  _ = away_win.record(0, :away)
  expect home_win.follows(fixtures.town())
  expect not fixtures.town().follows(home_win)
  expect not away_win.follows(home_win)
  expect not fixtures.hidden_elimination().follows(fixtures.town())
}

test "taking back a score leaves the season as if it had never been sent" {
  var season = fixtures.town(), without = fixtures.town()
  _ = season.record(1, :home_ot)
  _ = season.record(2, :home)
  _ = without.record(2, :home)
  season.undo(1, :home_ot)
  expect season == without
  expect season.standings() == [3000, 2000, 2100, 1000]
  expect season.record(1, :away)
}

test "only the outcome that a game has can be taken back" {
  var season = fixtures.town()
  _ = season.record(1, :home_ot)
  before = copy season
  expect season.undo(0, :home) fails :not_final
  expect season.undo(1, each(:home, :away, :away_ot)) fails :other_score
  expect season.undo(each(0, 1), :tie) fails :no_ties
  expect season == before
}
