// Why a budget is kept whenever its limit is met, however it's scaled or added to others.
part of budget

// How far an outcome moves the rival's lead in the direction that the limit forbids.
spec fn strain(league: League, game: Game, team: Int, limit: Limit, outcome: Outcome) -> Int {
  awards = worth(league.scoring, limit.stat, outcome)
  swing = gain(game, awards, limit.stat, limit.among, limit.rival)
    - gain(game, awards, limit.stat, limit.among, team)
  if limit.is_above { -swing } else { swing }
}

// What the first `count` games add to the rival's lead.
spec fn lead_from(league: League, team: Int, limit: Limit, results: [Outcome], count: Int) -> Int {
  records.gained(league, as_finals(results), limit.stat, limit.among, limit.rival, 0, count)
    - records.gained(league, as_finals(results), limit.stat, limit.among, team, 0, count)
}

proof fn load_is_change_in_lead(
  league: League,
  team: Int,
  limit: Limit,
  budget: Budget,
  base: [Outcome],
  results: [Outcome],
  count: Int,
) {
  require results.size == league.games.size,
    base.size == results.size,
    budget.games.size == results.size
  require 0 <= count <= results.size
  require every at, game in league.games {
    budget.games[at][Int(results[at])]
      == strain(league, game, team, limit, results[at])
        - strain(league, game, team, limit, base[at])
  }

  spec change =
    lead_from(league, team, limit, results, count) - lead_from(league, team, limit, base, count)
  claim budget.load(results, count) == if limit.is_above { -change } else { change }

  if count > 0 {
    load_is_change_in_lead(league, team, limit, budget, base, results, count - 1)
  }
}

proof fn load_scales(budget: Budget, scaled: Budget, unit: Int, results: [Outcome], count: Int) {
  require budget.games.size == results.size,
    scaled.games.size == results.size,
    0 <= count <= results.size
  require every at, outcome in results {
    unit * scaled.games[at][Int(outcome)] <= budget.games[at][Int(outcome)]
  }

  claim unit * scaled.load(results, count) <= budget.load(results, count)

  if count > 0 { load_scales(budget, scaled, unit, results, count - 1) }
}

proof fn loads_add_up(
  a: Budget,
  b: Budget,
  weight: Int,
  total: Budget,
  results: [Outcome],
  count: Int,
) {
  require a.games.size == results.size,
    b.games.size == results.size,
    total.games.size == results.size
  require 0 <= count <= results.size
  require every at, outcome in results {
    total.games[at][Int(outcome)] == a.games[at][Int(outcome)] + weight * b.games[at][Int(outcome)]
  }

  claim total.load(results, count) == a.load(results, count) + weight * b.load(results, count)

  if count > 0 { loads_add_up(a, b, weight, total, results, count - 1) }
}
