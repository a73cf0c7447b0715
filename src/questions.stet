// The three questions that are asked about each team, and what it takes to answer one yes or no.
import ./league { League }
import ./points { Outcome }
import ./season { Season }

// An outcome for each of the league's games, including those that have been played.
pub type Results = List<Outcome>

pub type Goal =
  | through  // to make the playoffs, even if it loses every tiebreak
  | level    // to make them, if it wins every tiebreak
  | miss     // to miss them, if it loses every tiebreak

// Can this team still reach this goal?
pub data Question { team: Size, goal: Goal }

// ## What the answers mean
// These and `League.total` have no `require`, since the prover can't follow a table's rows if their
// claims use a spec function that has one. `is_example` tests the team and the sizes itself.

pub spec fn final_points(league: League, results: [Outcome], team: Int) -> Int {
  league.total(team, results.map(outcome => league.scoring.awards(outcome)))
}

pub spec fn final_table(league: League, results: [Outcome]) -> [Int] {
  range_list(0, league.teams.size).map(team => final_points(league, results, team))
}

// Whether a table of every team's points has the team at its goal.
pub spec fn is_at_goal(table: [Int], spots: Int, question: Question) -> Bool {
  if question.team >= table.size { return false }
  teams = range_list(0, table.size)
  own = table[question.team]
  match question.goal {
    :through => teams.count(rival => rival != question.team and table[rival] >= own) < spots
    :level => teams.count(rival => table[rival] > own) < spots
    :miss => teams.count(rival => rival != question.team and table[rival] >= own) >= spots
  }
}

// Whether the results cover every game, in ways that the league allows, and keep every final score.
pub spec fn can_end_with(season: Season, results: [Outcome]) -> Bool {
  results.size == season.finals.size and every game in 0..results.size {
    season.league.scoring.allows(results[game])
      and (season.finals[game] else results[game]) == results[game]
  }
}

pub spec fn is_example(season: Season, question: Question, results: [Outcome]) -> Bool {
  question.team < season.league.teams.size
    and can_end_with(season, results)
    and is_at_goal(final_table(season.league, results), season.league.spots, question)
}

pub spec fn is_impossible(season: Season, question: Question) -> Bool {
  every results: Results { not is_example(season, question, results) }
}

// ## Checking an answer

pub fn reaches_goal(table: [Int], spots: Int, question: Question) -> Bool {
  require question.team < table.size
  claim result == is_at_goal(table, spots, question)

  own = table[question.team]
  ahead = table.count(total => total > own)
  ahead_or_level = table.count(total => total >= own) - 1  // The team itself isn't a rival.
  match question.goal {
    :through => ahead_or_level < spots
    :level => ahead < spots
    :miss => ahead_or_level >= spots
  }
}

// Every example goes through this, however it was found.
pub fn check_example(season: Season, question: Question, results: [Outcome]) -> Bool {
  require question.team < season.league.teams.size
  claim result == is_example(season, question, results)

  league = season.league
  if results.size != season.finals.size { return false }
  for game, outcome in results {
    if not league.scoring.allows(outcome) or (season.finals[game] else outcome) != outcome {
      return false
    }
  }

  table = league.tally(results.map(outcome => league.scoring.awards(outcome)))
  reaches_goal(table, league.spots, question)
}
