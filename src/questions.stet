// The three questions that are asked about each team, and what it takes to answer one yes or no.
import ./league { League }
import ./points { Outcome }
import ./ranking { Order, orders }
import ./season { Season }

// An outcome for each of the league's games, including those that have been played.
pub type Results = List<Outcome>

// Teams are level if the league's own tiebreaks don't split them.
pub type Goal =
  | through  // to make the playoffs, even if it's put below every team that it's level with
  | level    // to make them, if it's put above those teams
  | miss     // to miss them, if it's put below them

// Can this team still reach this goal?
pub data Question { team: Size, goal: Goal }

// ## What the answers mean
// These and `League.total` have no `require`, since the prover can't follow a table's rows if their
// claims use a spec function that has one. `is_example` tests the team and the sizes itself.

pub spec fn as_finals(results: [Outcome]) -> [Outcome?] { results.map(outcome => some(outcome)) }

// Whether the team is at its goal, given where every team stands against it.
pub spec fn is_at_goal(standing: [Order], spots: Int, question: Question) -> Bool {
  teams = range_list(0, standing.size)
  not_behind = teams.count(rival => rival != question.team and standing[rival] is not :behind(_))
  match question.goal {
    :through => not_behind < spots
    :level => teams.count(rival => rival != question.team and standing[rival] is :ahead(_)) < spots
    :miss => not_behind >= spots
  }
}

// Whether the results cover every game, in ways that the league allows, and keep every final score.
pub spec fn completes(league: League, finals: [Outcome?], results: [Outcome]) -> Bool {
  results.size == finals.size
    and finals.size == league.games.size
    and every game in 0..results.size {
      league.scoring.allows(results[game]) and (finals[game] else results[game]) == results[game]
    }
}

pub spec fn can_end_with(season: Season, results: [Outcome]) -> Bool {
  completes(season.league, season.finals, results)
}

pub spec fn ends_at_goal(league: League, question: Question, results: [Outcome]) -> Bool {
  is_at_goal(orders(league, as_finals(results), question.team), league.spots, question)
}

pub spec fn is_example(season: Season, question: Question, results: [Outcome]) -> Bool {
  question.team < season.league.teams.size
    and can_end_with(season, results)
    and ends_at_goal(season.league, question, results)
}

pub spec fn is_impossible(season: Season, question: Question) -> Bool {
  every results: Results { not is_example(season, question, results) }
}

// Whether these scores alone put the goal out of reach, however the other games end.
pub spec fn is_ruled_out_by(league: League, scores: [Outcome?], question: Question) -> Bool {
  every results: Results {
    not (completes(league, scores, results) and ends_at_goal(league, question, results))
  }
}

// **One ranking.** Once the results are in, a team's rank in TABLE is within the spots just if it's
// at least level for one. It's through just if all the teams that share its rank fit in too.
pub proof fn goals_follow_the_table(league: League, results: [Outcome], team: Size) {
  require team < league.teams.size

  spec rank = ranking.rank(league, as_finals(results), team)
  spec sharing = orders(league, as_finals(results), team).count(order => order is :level)
  spec is_through = ends_at_goal(league, Question { team, goal: :through }, results)
  claim ends_at_goal(league, Question { team, goal: :level }, results) == (rank <= league.spots)
  claim is_through == (rank + sharing - 1 <= league.spots)
  claim ends_at_goal(league, Question { team, goal: :miss }, results) == not is_through

  ranking.is_level_with_itself(league, as_finals(results), team, ranking.step_count(league))
}

// ## Checking an answer

pub fn reaches_goal(standing: [Order], spots: Int, question: Question) -> Bool {
  claim result == is_at_goal(standing, spots, question)

  var ahead = 0, not_behind = 0
  for rival, order in standing {
    if rival == question.team { continue }
    if order is :ahead(_) { ahead += 1 }
    if order is not :behind(_) { not_behind += 1 }
  }

  match question.goal {
    :through => not_behind < spots
    :level => ahead < spots
    :miss => not_behind >= spots
  }
}

// Every example goes through this, however it was found.
pub fn check_example(season: Season, question: Question, results: [Outcome]) -> Bool {
  require question.team < season.league.teams.size
  claim result == is_example(season, question, results)

  league = season.league
  if results.size != season.finals.size { return false }
  for game, outcome in results {
    if not league.scoring.allows(outcome) or (season.finals[game] else outcome) != outcome {
      return false
    }
  }

  standing = ranking.compare(league, results.map(outcome => some(outcome)), question.team)
  reaches_goal(standing, league.spots, question)
}
