import random
import ./fixtures
import ./model

test "head to head is only among the teams that an earlier tiebreak left level" {
  lines = "TEAM a 20 9 9\nTEAM b 20 9 9\nTEAM c 20 8 8\nMET a b 1 3\nMET a c 4 0\nMET b c 0 4"
  expect write(fixtures.season_of("spots=1 win=2 tiebreak=wins,head_to_head", lines))
    == "ROW 1 b 20\nROW 2 a 20 by=head_to_head\nROW 3 c 20 by=wins\nEND"
}

test "no tiebreak lifts a team over one with a hundredth of a point more" {
  lines = "TEAM a 20 1000000 1000000\nTEAM b 20.01\nMET a b 1000000 -1000000"
  order = fixtures.tiebreak_orders[each(0..fixtures.tiebreak_orders.size)]
  expect write(fixtures.season_of("spots=1 win=2 tiebreak={order}", lines))
    == "ROW 1 b 20.01\nROW 2 a 20\nEND"
}

test "all season long, the table is the one that the plain model gives" (
  seed: Int,
  has_tiebreaks: Bool,
) {
  var season = fixtures.close_race(seed, has_tiebreaks), rng = random.new(seed)
  loop {
    var expected = List<Row>()
    for tier in model.tiers(season.league, season.finals) {
      rank = expected.size + 1
      for at, team in tier.teams {
        expected.push(Row { rank, team, split_by: if at == 0 { tier.split_by } else { none } })
      }
    }

    expect rows(season) == expected
    if not season.finals.has(none) { return }
    (game, outcome) = fixtures.next_score(season, edit rng)
    _ = season.record(game, outcome)
  }
}
