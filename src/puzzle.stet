// Each of the three questions on points alone, restated as the same puzzle.
//
// The team takes its best result in each of its own games. Every other game that's left puts a
// *load* on its two teams: the points that they gain, or for `:miss` the points that they drop. A
// rival has *room* for some load before it finishes on the wrong side of the team, and the goal is
// reached if no more than `spare` rivals go over.
part proofs/puzzle

import ./bounds
import ./on_points { final_points, final_table, is_example, is_impossible }
import ./points { Outcome, Scoring }
import ./questions { Goal, Question, Results, can_end_with }
import ./season { Season }

// An outcome, and the load that it puts on each side.
pub data Choice { outcome: Outcome, home: Size, away: Size }

// `at` is the game's position in the league's list.
pub data Pairing { at: Size, home: Size, away: Size } where home != away

pub data Puzzle {
  room: List<Int>,  // for each team, and negative for one that's already over
  spare: Int,
  games: List<Pairing>,
  choices: List<Choice>,
} where every game in games { game.home < room.size and game.away < room.size }

pub spec fn Pairing.share(self, team: Int, choice: Choice) -> Int {
  if team == @home { choice.home } else if team == @away { choice.away } else { 0 }
}

// The load on a team, given the choice that's taken in each game.
pub spec fn Puzzle.load(self, taken: [Choice], team: Int) -> Int {
  require taken.size == @games.size

  range_list(0, @games.size).sum(index => @games[index].share(team, taken[index]))
}

pub spec fn Puzzle.is_solved_by(self, taken: [Choice]) -> Bool {
  taken.size == @games.size
    and (every choice in taken { @choices.has(choice) })
    and range_list(0, @room.size).count(team => @load(taken, team) > @room[team]) <= @spare
}

pub spec fn Puzzle.is_unsolvable(self) -> Bool {
  every taken: List<Choice> { not @is_solved_by(taken) }
}

pub fn Puzzle.new(season: Season, question: Question) -> Puzzle {
  require question.team < season.league.teams.size
  claim if result.is_unsolvable() { is_impossible(season, question) }

  in_points(season, question).in_largest_unit()
}

// The puzzle in which a rival that's level on points counts against the goal. A solution to it
// reaches the goal whatever the tiebreaks say.
pub fn Puzzle.outright(season: Season, question: Question) -> Puzzle {
  require question.team < season.league.teams.size

  var puzzle = in_points(season, question)
  for team, edit room in puzzle.room {
    if question.goal is not :through and team != question.team { room -= 1 }
  }

  puzzle.in_largest_unit()
}

fn in_points(season: Season, question: Question) -> Puzzle {
  require question.team < season.league.teams.size
  claim if result.is_unsolvable() { is_impossible(season, question) }

  league = season.league
  table = bounds.best_case(season, question)
  puzzle = Puzzle {
    room: List.filled_by(table.size, team => room_in_points(table, question, team)),
    spare: if question.goal is :miss { table.size - 1 - league.spots } else { league.spots - 1 },
    games: games_between_rivals(season, question.team),
    choices: useful_choices(league.scoring, question.goal),
  }

  prove every results: Results {
    if is_example(season, question, results) { not puzzle.is_unsolvable() }
  } by {
    if is_example(season, question, results) {
      an_example_is_a_solution(season, question, results, puzzle)
    }
  }

  puzzle
}

// Counting in the largest unit that fits every choice shows which room can't be used. If a win is
// worth 2 points, then room for 3 is only room for one win.
fn Puzzle.in_largest_unit(self) -> Puzzle {
  claim if result.is_unsolvable() { @is_unsolvable() }

  var unit = 0
  for choice in @choices { unit = unit.gcd(choice.home).gcd(choice.away) }
  if unit <= 1 { return self }

  scaled = Puzzle {
    ..self,
    room: @room.map(room => room.floor_div(unit)),
    choices: @choices.map(choice => choice.divided_by(unit)),
  }

  prove every taken: List<Choice> {
    if @is_solved_by(taken) { not scaled.is_unsolvable() }
  } by {
    if @is_solved_by(taken) { a_solution_scales(self, taken, unit, scaled) }
  }

  scaled
}

fn Choice.divided_by(self, unit: Int) -> Choice {
  require unit >= 1

  Choice { ..self, home: @home / unit, away: @away / unit }
}

// Turns an outcome for each of the puzzle's games into results for the whole season.
pub fn Puzzle.results(self, season: Season, question: Question, outcomes: [Outcome]) -> Results {
  var results: Results = season.league.games.map(game => {
    if bounds.wants_home_win(question, game) { Outcome.home } else { Outcome.away }
  })

  for index, game in @games { results[game.at] = outcomes[index] }

  season.with_finals(results)
}

fn room_in_points(best_case: [Int], question: Question, team: Size) -> Int {
  if team == question.team { return 0 }
  lead = best_case[question.team] - best_case[team]
  match question.goal {
    :through => lead - 1
    :level => lead
    :miss => -lead
  }
}

fn games_between_rivals(season: Season, team: Size) -> List<Pairing> {
  claim result == pairings(season, team, season.finals.size)

  var games = List<Pairing>()
  for at, game in season.league.games {
    if season.finals[at] is none and game.home != team and game.away != team {
      games.push(Pairing { at, home: game.home, away: game.away })
    }
  }

  games
}

// Leaves out each outcome that another one beats or matches on both sides. When the loser of an
// overtime game gets an extra point, for instance, overtime never helps to keep rivals down.
fn useful_choices(scoring: Scoring, goal: Goal) -> List<Choice> {
  claim covers_every_outcome(result, scoring, goal)

  var useful = List<Choice>()
  for tried, outcome in Outcome.all {
    invariant every earlier in Outcome.all[..tried] { covers(useful, scoring, goal, earlier) }

    choice = choice_for(scoring, goal, outcome)
    if scoring.allows(outcome) and not useful.any(other => other.is_no_heavier_than(choice)) {
      useful.retain(other => not choice.is_no_heavier_than(other))
      useful.push(choice)
    }
  }

  useful
}

fn choice_for(scoring: Scoring, goal: Goal, outcome: Outcome) -> Choice {
  awards = scoring.awards(outcome)
  if goal is :miss {
    Choice { outcome, home: scoring.win - awards.home, away: scoring.win - awards.away }
  } else {
    Choice { outcome, home: awards.home - scoring.loss, away: awards.away - scoring.loss }
  }
}

pub fn Choice.is_no_heavier_than(self, other: Choice) -> Bool {
  @home <= other.home and @away <= other.away
}
