import ./fixtures
import ./model

test "with no help from the search on points, it agrees with playing out every ending" (seed: Int) {
  season = fixtures.close_race(seed, has_tiebreaks: true)
  start = season.finals.map(final => final else :home)
  model.expect_agreement(season, question => find(season, question, start))
}

// The bears and the otters can't both stay behind us, and either would win the tiebreak.
test "games that can't matter don't slow it down" {
  var lines = "TEAM us 12 5 5\nTEAM bears 10 6 6\nTEAM otters 10 6 6\nTEAM x -900\nTEAM y -900"
  for game in 0..200 { lines.add("\nGAME g{game} x y") }

  lines.add("\nMET bears us 4 0\nMET otters us 4 0\nGAME last bears otters")
  order = fixtures.tiebreak_orders[each(0..fixtures.tiebreak_orders.size)]
  season = fixtures.season_of("spots=1 win=2 ot_loss=1 tiebreak={order}", lines)
  expect find(season, Question { team: 0, goal: :level }, List.filled(201, Outcome.home)) is none
}
