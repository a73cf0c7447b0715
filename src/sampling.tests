import ./fixtures
import ./model

test "with at most 125 endings left, a goal is found just if one of them reaches it" (
  seed: Int,
  has_tiebreaks: Bool,
) {
  set_time_limit(120s)
  var season = fixtures.close_race(seed, has_tiebreaks), rng = random.new(seed)
  while season.finals.count(final => final is none) > 3 {
    (game, outcome) = fixtures.next_score(season, edit rng)
    _ = season.record(game, outcome)
  }

  model.expect_agreement(season, question => find_example(season, question))
}

test "one ending in 125 is found, wherever its three games are among 4,000" {
  var games = List.filled_by(3_997, i => "GAME idle{i} x y"), rng = random.new(each(0..20))
  for game in ["GAME g1 a b", "GAME g2 b c", "GAME g3 c a"] {
    games.insert(rng.below(games.size + 1), game)
  }

  // We need all three to be tied.
  teams = "TEAM us 13\nTEAM a 10\nTEAM b 10\nTEAM c 10\nTEAM x -20000\nTEAM y -20000"
  season = fixtures.season_of("spots=1 win=3 tie=1", "{teams}\n{games.join("\n")}")
  question = Question { team: 0, goal: :through }
  expect find_example(season, question) is some(results) and model.shows(season, question, results)
}
