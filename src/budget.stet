// A limit, restated so that limits on different stats can be added together. Each outcome of each
// game puts a load on a budget, and the loads have to fit in its room.
part proofs/budget

import ./league { Game, League }
import ./limit { Limit }
import ./points { Outcome, five_of }
import ./questions { Results, as_finals, completes }
import ./records { figures, gain, worth }

// A game's load for each outcome, in the order of `Outcome.all`.
pub type Loads = [Int; 5]

pub data Budget { games: List<Loads>, room: Int }

pub spec fn Budget.load(self, results: [Outcome], count: Int) -> Int {
  require count <= @games.size, count <= results.size

  range_list(0, count).sum(at => @games[at][Int(results[at])])
}

pub spec fn Budget.is_kept(self, results: [Outcome]) -> Bool {
  results.size == @games.size and @load(results, results.size) <= @room
}

pub fn Budget.new(league: League, finals: [Outcome?], team: Size, limit: Limit) -> Budget {
  require finals.size == league.games.size,
    team < league.teams.size,
    limit.rival < league.teams.size
  claim every results: Results {
    if completes(league, finals, results) and limit.is_met(league, team, results) {
      result.is_kept(results)
    }
  }

  // Loads are counted from home wins, so that they have a unit even if a loss is worth something.
  home_wins = finals.map(final => final else :home)
  totals = figures(league, home_wins.map(outcome => some(outcome)), limit.stat, limit.among)
  lead = totals[limit.rival] - totals[team]
  games = List.filled_by(finals.size, at => {
    if finals[at] is none { loads_of(league, league.games[at], team, limit) } else { [0; 5] }
  })

  budget = Budget {
    games,
    room: if limit.is_above { lead - limit.bound - 1 } else { limit.bound - lead },
  }

  prove every results: Results {
    if completes(league, finals, results) and limit.is_met(league, team, results) {
      budget.is_kept(results)
    }
  } by {
    if completes(league, finals, results) {
      load_is_change_in_lead(league, team, limit, budget, home_wins, results, results.size)
    }
  }

  budget.in_largest_unit()
}

fn loads_of(league: League, game: Game, team: Size, limit: Limit) -> Loads {
  claim every outcome: Outcome {
    result[Int(outcome)]
      == strain(league, game, team, limit, outcome) - strain(league, game, team, limit, :home)
  }

  strains = five_of(i => {
    awards = worth(league.scoring, limit.stat, Outcome.all[i])
    swing = records.gain_from(game, awards, limit.stat, limit.among, limit.rival)
      - records.gain_from(game, awards, limit.stat, limit.among, team)
    if limit.is_above { -swing } else { swing }
  })

  five_of(i => strains[i] - strains[0])
}

// As in the puzzle, this shows which room can't be used. To be below a team on points, a rival has
// to be a whole unit below it, and not just a hundredth.
fn Budget.in_largest_unit(self) -> Budget {
  claim every results: Results {
    if @is_kept(results) { result.is_kept(results) }
  }

  var unit = 0
  for loads in @games {
    for load in loads {
      if load != 0 { unit = unit.gcd(load) }
    }
  }

  if unit <= 1 { return self }
  scaled = Budget {
    games: @games.map(loads => five_of(i => loads[i].floor_div(unit))),
    room: @room.floor_div(unit),
  }

  prove every results: Results {
    if @is_kept(results) { scaled.is_kept(results) }
  } by {
    if @is_kept(results) { load_scales(self, scaled, unit, results, results.size) }
  }

  scaled
}

// Returns true if the budgets, added up with these weights, can't be kept with these picks. Then
// they can't all be kept.
pub fn are_overloaded(
  league: League,
  picks: [Outcome?],
  budgets: [Budget],
  weights: [u32],
) -> Bool {
  require weights.size == budgets.size
  claim if result {
    every results: Results {
      not (completes(league, picks, results) and all_are_kept(budgets, results))
    }
  }

  var total = Budget { games: List.filled(picks.size, [0; 5]), room: 0 }
  for at, budget in budgets {
    invariant every results: Results {
      if results.size == picks.size and all_are_kept(budgets, results) { total.is_kept(results) }
    }

    if weights[at] > 0 { total = total.plus(budget, weights[at]) }
  }

  total.least_load(league, picks) > total.room
}

pub spec fn all_are_kept(budgets: [Budget], results: [Outcome]) -> Bool {
  every budget in budgets { budget.is_kept(results) }
}

fn Budget.plus(self, other: Budget, weight: u32) -> Budget {
  require other.games.size == @games.size
  claim result.games.size == @games.size
  claim every results: Results {
    if @is_kept(results) and other.is_kept(results) { result.is_kept(results) }
  }

  games = List.filled_by(@games.size, at => {
    five_of(i => @games[at][i] + Int(weight) * other.games[at][i])
  })

  total = Budget { games, room: @room + Int(weight) * other.room }
  prove every results: Results {
    if @is_kept(results) and other.is_kept(results) { total.is_kept(results) }
  } by {
    if @is_kept(results) {
      loads_add_up(self, other, weight, total, results, results.size)
    }
  }

  total
}

fn Budget.least_load(self, league: League, picks: [Outcome?]) -> Int {
  require picks.size == @games.size
  claim every results: Results {
    if completes(league, picks, results) { result <= @load(results, results.size) }
  }

  var total = 0
  for at, loads in @games {
    invariant every results: Results {
      if completes(league, picks, results) { total <= @load(results, at) }
    }

    total += if picks[at] is some(pick) { loads[Int(pick)] } else { lightest(league, loads) }
  }

  total
}

fn lightest(league: League, loads: Loads) -> Int {
  claim every outcome: Outcome {
    if league.scoring.allows(outcome) { result <= loads[Int(outcome)] }
  }

  var least = loads[Int(Outcome.home)]
  for outcome in Outcome.all {
    if league.scoring.allows(outcome) { least = min(least, loads[Int(outcome)]) }
  }

  least
}
