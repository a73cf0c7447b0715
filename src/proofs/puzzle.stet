// Why restating a question as a puzzle loses no example.
part of puzzle

// Whether some choice is as light as this outcome, if the league allows it.
spec fn covers(choices: [Choice], scoring: Scoring, goal: Goal, outcome: Outcome) -> Bool {
  if scoring.allows(outcome) {
    any choice in choices {
      choice.is_no_heavier_than(choice_for(scoring, goal, outcome))
    }
  }
}

spec fn covers_every_outcome(choices: [Choice], scoring: Scoring, goal: Goal) -> Bool {
  every outcome: Outcome { covers(choices, scoring, goal, outcome) }
}

// The puzzle's games, out of the league's first `count`.
spec fn pairings(season: Season, team: Int, count: Int) -> [Pairing] {
  require count <= season.finals.size
  claim result.size <= max(count, 0)
  claim every pairing in result { pairing.at < count }

  if count <= 0 { return [] }
  game = season.league.games[count - 1]
  earlier = pairings(season, team, count - 1)
  if season.finals[count - 1] is none and game.home != team and game.away != team {
    earlier + [Pairing { at: count - 1, home: game.home, away: game.away }]
  } else {
    earlier
  }
}

// The choice that stands in for an outcome.
spec fn stand_in(choices: [Choice], real: Choice) -> Choice {
  claim result.is_no_heavier_than(real)
  claim if any choice in choices { choice.is_no_heavier_than(real) } { choices.has(result) }

  choices.first_where(choice => choice.is_no_heavier_than(real)) else real
}

// The choice that's taken in one of the puzzle's games, when the season ends with `results`.
spec fn taken_in(
  season: Season,
  goal: Goal,
  results: [Outcome],
  choices: [Choice],
  game: Pairing,
) -> Choice {
  stand_in(choices, choice_for(season.league.scoring, goal, results.get(game.at) else :home))
}

// How much worse for the goal a rival's first `count` games turn out than its best case.
spec fn setback(
  season: Season,
  question: Question,
  results: [Outcome],
  rival: Int,
  count: Int,
) -> Int {
  require results.size == season.finals.size, count <= results.size

  games = season.league.games
  award = bounds.best_award(season, question, rival)
  real = range_list(0, count)
    .sum(at => games[at].share(rival, season.league.scoring.awards(results[at])))
  best =
    range_list(0, count).sum(at => games[at].share(rival, season.awards(season.finals[at], award)))
  if question.goal is :miss { best - real } else { real - best }
}

proof fn load_is_within_setback(
  season: Season,
  question: Question,
  results: [Outcome],
  choices: [Choice],
  rival: Int,
  count: Int,
) {
  require can_end_with(season, results), rival != question.team, 0 <= count <= results.size
  claim pairings(season, question.team, count)
      .sum(game => game.share(rival, taken_in(season, question.goal, results, choices, game)))
    <= setback(season, question, results, rival, count)

  if count > 0 {
    load_is_within_setback(season, question, results, choices, rival, count - 1)
  }
}

proof fn the_team_has_no_load(season: Season, team: Int, count: Int) {
  require count <= season.finals.size
  claim every game in pairings(season, team, count) { game.home != team and game.away != team }
}

spec fn best_total(season: Season, question: Question, team: Int) -> Int {
  require 0 <= team < season.league.teams.size

  season.total(team, bounds.best_award(season, question, team))
}

// Whether a rival with these points counts against the goal of a team with `own` points.
spec fn is_on_wrong_side(goal: Goal, own: Int, rival: Int) -> Bool {
  match goal {
    :through => rival >= own
    :level => rival > own
    :miss => rival < own
  }
}

proof fn few_are_on_wrong_side(table: [Int], spots: Int, question: Question) {
  require question.team < table.size, on_points.is_at_goal(table, spots, question)
  claim range_list(0, table.size).count(
    rival => rival != question.team
      and is_on_wrong_side(question.goal, table[question.team], table[rival])
  ) <= if question.goal is :miss { table.size - 1 - spots } else { spots - 1 }

  rivals_are_below_or_not(table, question.team, table.size)
}

proof fn rivals_are_below_or_not(table: [Int], team: Int, count: Int) {
  require 0 <= team < table.size, 0 <= count <= table.size
  claim range_list(0, count).count(rival => rival != team and table[rival] < table[team])
      + range_list(0, count).count(rival => rival != team and table[rival] >= table[team])
    == if team < count { count - 1 } else { count }
}

proof fn an_example_is_a_solution(
  season: Season,
  question: Question,
  results: [Outcome],
  puzzle: Puzzle,
) {
  require is_example(season, question, results)
  require puzzle.games == pairings(season, question.team, season.finals.size)
  require covers_every_outcome(puzzle.choices, season.league.scoring, question.goal)
  require puzzle.room.size == season.league.teams.size
  require puzzle.spare
    == if question.goal is :miss {
      puzzle.room.size - 1 - season.league.spots
    } else {
      season.league.spots - 1
    }

  require puzzle.room[question.team] == 0
  require every rival, room in puzzle.room {
    rival == question.team
      or is_on_wrong_side(
        question.goal,
        best_total(season, question, question.team),
        best_total(season, question, rival)
          + if question.goal is :miss { -room - 1 } else { room + 1 },
      )
  }

  claim not puzzle.is_unsolvable()

  taken = puzzle.games.map(game => taken_in(season, question.goal, results, puzzle.choices, game))
  ending = final_table(season.league, results)
  the_team_has_no_load(season, question.team, results.size)
  prove puzzle.load(taken, question.team) == 0
  bounds.ends_within_bounds(season, results, question.team)
  prove every rival in 0..ending.size {
    if rival != question.team and puzzle.load(taken, rival) > puzzle.room[rival] {
      is_on_wrong_side(question.goal, ending[question.team], ending[rival])
    }
  } by {
    if rival != question.team {
      load_is_within_setback(season, question, results, puzzle.choices, rival, results.size)
      prove puzzle.load(taken, rival) == puzzle.games.sum(
        game => game.share(rival, taken_in(season, question.goal, results, puzzle.choices, game))
      )
      gain = ending[rival] - best_total(season, question, rival)
      prove setback(season, question, results, rival, results.size)
        == if question.goal is :miss { -gain } else { gain }
    }
  }

  few_are_on_wrong_side(ending, season.league.spots, question)
  prove puzzle.is_solved_by(taken)
}

proof fn a_solution_scales(puzzle: Puzzle, taken: [Choice], unit: Int, scaled: Puzzle) {
  require puzzle.is_solved_by(taken), 1 <= unit <= Int.max_value(), taken.size <= 1 << 48
  require scaled.games == puzzle.games, scaled.spare == puzzle.spare
  require scaled.room == puzzle.room.map(room => room.floor_div(unit))
  require scaled.choices == puzzle.choices.map(choice => choice.divided_by(unit))
  claim not scaled.is_unsolvable()

  lighter = taken.map(choice => choice.divided_by(unit))
  prove every team in 0..puzzle.room.size {
    unit * scaled.load(lighter, team) <= puzzle.load(taken, team)
  } by {
    sum_scaled(
      range_list(0, taken.size),
      unit,
      index => puzzle.games[index].share(team, lighter[index]),
      index => unit * puzzle.games[index].share(team, lighter[index]),
    )
  }

  prove every team, room in puzzle.room {
    if scaled.load(lighter, team) > scaled.room[team] { puzzle.load(taken, team) > room }
  }
}
